// When shipped loads reach the crew, which is as early as their visits can move.
import time { Date }
import ./calendar { date_of }
import ./names { Name }
import ./network { Network }
import ./state { Arrivals, Booking, Portion, State, Visit }

pub data Trip { warehouse: Name, depot: Name, truck: Date }

// Returns none if the route has gone.
fn Trip.arrival(self, network: Network) -> Date? {
  route = try network.route(@warehouse, @depot)
  date_of(@truck.day_number() + route.transit_days)
}

// If no `portions` say which visits the load is for, it counts for each that it could be for. With
// no route, it arrives on the visit's own date.
pub fn Trip.arrivals(self, network: Network, visits: [Visit], portions: [Portion]) -> Arrivals {
  var arrivals = Arrivals()
  for at, visit in visits {
    could_be_for = not visit.basket.is_empty() and @truck < visit.date
    if could_be_for
        and (portions.is_empty() or portions.any(portion => portion.visit == visit.date)) {
      arrivals[at] = @arrival(network) else visit.date
    }
  }

  arrivals
}

// The date by which all that has shipped for the visits on `date` is there, if anything has.
pub fn latest(network: Network, state: State, order: Name, booking: Booking, date: Date) -> Date? {
  var dates = List<Date>()
  for (warehouse, truck) in state.shipped_loads(order) {
    trip = Trip { warehouse, depot: booking.depot, truck }

    // A load that wasn't saved is from an older build, and so from before any move.
    arrivals = state.load(order, warehouse, truck)?.arrivals
      else trip.arrivals(network, booking.first_visits(), [])
    for at, arrival in arrivals {
      // The route may have become slower since the load shipped.
      if booking.visits[at].date == date {
        dates.push(max(arrival, trip.arrival(network) else arrival))
      }
    }
  }

  dates.max()
}
