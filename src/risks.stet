// Lists the visits that may not be kept. Nothing about them is saved, so the list can't be stale.
// Each page reads the tables straight through, which is much faster than looking up visits by date.
import time { Date }
import ./arrivals
import ./names { Name }
import ./network { Network }
import ./overbooked
import ./portions
import ./protocol { Risk, RiskList, VisitAtRisk }
import ./soundness { Inspector }
import ./state { State }

// This many fit in a datagram with the longest names.
const visits_per_page = 200

// A cursor is the date and order of its page's last visit, so it holds its place whatever moves.
pub fn list(
  network: Network,
  state: State,
  cursor: Str,
  now: Moment,
  limit: Size = visits_per_page,
) -> RiskList {
  // One more than a page shows whether there's another.
  var found = Shortlist { after: read_cursor(cursor), limit: limit + 1 }
  check_picks(edit found, network, state, now)
  check_loads(edit found, network, state, now)
  check_crews(edit found, network, state, now)
  if found.visits.size <= limit { return RiskList { visits: found.visits, next: none } }

  last = found.visits[limit - 1]
  RiskList { visits: copy found.visits[..limit], next: "{last.date}/{last.order}" }
}

fn read_cursor(cursor: Str) -> (Date, Name)? {
  (date, order) = cursor.cut('/')
  (try Date.parse(date), try Name.of(try order))
}

fn check_picks(edit found: Shortlist, network: Network, state: State, now: Moment) {
  var inspector = Inspector(network, now)
  portions.each_order_with_picks(network, state, (order, picks) => {
    var goods_at_risk = List<Date>()
    for pick in picks {
      for portion in pick.portions {
        for cause in inspector.causes(network, state, pick, portion.visit) {
          found.add(portion.visit, order, cause)
          goods_at_risk.push(portion.visit)
        }
      }
    }

    if goods_at_risk.min() is some(due) {
      check_collections(edit found, network, state, order, due, now)
    }
  })
}

fn check_loads(edit found: Shortlist, network: Network, state: State, now: Moment) {
  today_at = Map.of_pairs(network.depots.map((name, depot) => (name, depot.time_zone.today(now))))
  state.each_order_with_loads((order, loads) => {
    some(:booked(booking)) = state.order(order) else return

    // A depot can leave the network once its visits are over.
    today = today_at.get(booking.depot) else return
    for visit in booking.visits {
      day = visit.date.day_number()
      if day < today { continue }
      arrival = arrivals.latest_of(network, state, order, booking, loads, visit.date, now)
      if arrival is some(first) and first <= day { continue }
      found.add(visit.date, order, :truck)
      check_collections(edit found, network, state, order, visit.date, now)
    }
  })
}

// The order's goods for the visit on `due` are at risk, whichever page that visit is on.
fn check_collections(
  edit found: Shortlist,
  network: Network,
  state: State,
  order: Name,
  due: Date,
  now: Moment,
) {
  if found.ends_before(due, order) { return }
  some(:booked(booking)) = state.order(order) else panic("an order with goods at risk is booked")
  for visit in booking.visits {
    if visit.collect
        and visit.date > due
        and visit.date.day_number() >= network.depots[booking.depot].time_zone.today(now) {
      found.add(visit.date, order, :goods)
    }
  }
}

fn check_crews(edit found: Shortlist, network: Network, state: State, now: Moment) {
  for day in overbooked.days(network, state, now) {
    for order in day.orders { found.add(day.date, order, :crew) }
  }
}

// The first `limit` visits after a cursor, by date and then by order.
data Shortlist { after: (Date, Name)?, limit: Int, visits: List<VisitAtRisk> = [] }

// It's full of visits that come before this one.
fn Shortlist.ends_before(self, date: Date, order: Name) -> Bool {
  last = @visits.get(@limit - 1) else return false
  (last.date, last.order[..]) < (date, order[..])
}

fn Shortlist.add(edit self, date: Date, order: Name, risk: Risk) {
  place = (date, order[..])
  if @after is some((last_date, last_order)) and place <= (last_date, last_order[..]) { return }
  if @ends_before(date, order) { return }

  at = @visits.partition_point(visit => (visit.date, visit.order[..]) < place)
  if at == @visits.size or (@visits[at].date, @visits[at].order[..]) != place {
    @visits.insert(at, VisitAtRisk { order, date, causes: [] })
    @visits.truncate(@limit)
  }

  @visits[at].causes = Risk.all.filter(cause => cause == risk or @visits[at].causes.has(cause))
}
