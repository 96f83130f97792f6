// Finds the days on which a new network file leaves a crew with more than it can do.
import time { Date }
import ./calendar { date_of }
import ./names { Name }
import ./network { Network }
import ./state { State }

pub data CrewDay { depot: Name, date: Date, orders: List<Name> }

pub CrewDay is Shown {
  fn text(self) -> Text { "{@depot} {@date} {@orders.join(" ")}" }
}

// Those from today on, by depot and then by date. Each one's orders are sorted by name.
pub fn days(network: Network, state: State, now: Moment) -> List<CrewDay> {
  var found = Map<(Name, Date), Set<Name>>()
  for name in network.depots.keys().sorted() {
    depot = network.depots[name]
    for day, booked in state.workloads_from(name, depot.time_zone.today(now)) {
      capacity = depot.crew.capacity(day)
      if booked.stops > capacity.stops or booked.collections > capacity.collections {
        found[(name, date_of(day))] = Set()
      }
    }
  }

  // Most starts needn't read every order.
  if found.is_empty() { return [] }
  state.each_booking((order, booking) => {
    for visit in booking.visits {
      if edit found.get((booking.depot, visit.date)) is some(orders) { orders.add(order) }
    }
  })

  found.map(((depot, date), orders) => CrewDay { depot, date, orders: orders.keys().sorted() })
}
