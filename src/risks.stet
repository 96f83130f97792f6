// Lists the visits that may not be kept. Nothing about them is saved, so the list can't be stale.
import time { Date }
import ./calendar { Day }
import ./names { Name }
import ./network { Network }
import ./overbooked
import ./portions
import ./protocol { Risk, RiskList, VisitAtRisk }
import ./state { Pick, State }
import ./stranded { is_stranded }

// With the longest names, a page is still no larger than a request may be.
const visits_per_page = 50

// A cursor is the date and order of its page's last visit, so it holds its place whatever moves.
pub fn list(network: Network, state: State, cursor: Str, now: Moment) -> RiskList {
  var survey = Survey { now, overbooked: overbooked.crew_days(network, state, now) }
  var visits = List<VisitAtRisk>()
  for row in state.visits_after(read_cursor(cursor)) {
    (date, order, depot) = row.walk_key()
    causes = survey.causes(network, state, order, depot, date)
    if causes.is_empty() { continue }
    if visits.size == visits_per_page {
      last = visits[visits.size - 1]
      return RiskList { visits, next: "{last.date}/{last.order}" }
    }

    visits.push(VisitAtRisk { order, date, causes })
  }

  RiskList { visits, next: none }
}

fn read_cursor(cursor: Str) -> (Date, Name)? {
  (date, order) = cursor.cut('/')
  (try Date.parse(date), try Name.of(try order))
}

// What one request has worked out, so that it projects each shelf only once.
data Survey {
  now: Moment,
  overbooked: Set<(Name, Date)>,
  short_trucks: Map<(Name, Name), Set<Day>> = Map(),  // by warehouse and item
}

fn Survey.causes(
  edit self,
  network: Network,
  state: State,
  order: Name,
  depot: Name,
  date: Date,
) -> List<Risk> {
  var is_short = false, has_no_truck = false
  for pick in portions.picks_of(network, state, order) {
    if not pick.portions.any(portion => portion.visit == date) { continue }
    today = network.warehouses[pick.warehouse].time_zone.today(@now)
    if @is_short(state, pick, today) { is_short = true }
    if pick.truck.day_number() < today or is_stranded(network, pick, date, @now) {
      has_no_truck = true
    }
  }

  var causes = List<Risk>()
  if is_short { causes.push(:stock) }
  if has_no_truck { causes.push(:truck) }
  if @overbooked.has((depot, date)) { causes.push(:crew) }
  causes
}

fn Survey.is_short(edit self, state: State, pick: Pick, today: Day) -> Bool {
  @short_trucks
    .get_or_insert_by(
      (pick.warehouse, pick.item),
      () => state.ledger(pick.warehouse, pick.item, today).short_trucks(),
    )
    .has(pick.truck.day_number())
}
