// Answers "can this visit have that day?" for moves and requotes. Nothing here changes the state,
// since each try is made on a copy.
part proofs/openings

import time { Date }
import ./arrivals { Trip }
import ./calendar { date_of, Day }
import ./catalog { Needs }
import ./crews { Diary, no_work }
import ./losses { harms_nobody }
import ./names { Name }
import ./network { Network }
import ./outlooks
import ./promise { Goods, Outlook }
import ./rejection { Rejection }
import ./soundness { misses_visit }
import ./state { Booking, Pick, State, Visit }
import ./terms { arrives_by, Setting, units_picked }

// An order's visits on `from`, and all that decides which days they can have.
pub data Rebooking {
  network: read Network,
  state: read State,
  now: Moment,
  order: Name,
  depot: Name,
  from: Date,
  visits: List<Visit>,
  // When the crew has all that has shipped for them. It's none if that's never, or if the depot has
  // left the network, as it may once its orders have been delivered.
  arrival: Day?,
  sound: List<Pick>,
}

pub spec fn Rebooking.setting(self) -> Setting { Setting.at(@network, @depot, @now) }

pub fn Rebooking.new(
  network: Network,
  state: State,
  order: Name,
  booking: Booking,
  from: Date,
  now: Moment,
) -> Rebooking {
  visits = booking.visits.filter(visit => visit.date == from)
  if visits.is_empty() { fail Rejection.no_such_visit }

  arrival = arrivals.latest(network, state, order, booking, from, now)
  sound = soundness.sound_picks(network, state, order, from, now)
  Rebooking { network, state, now, order, depot: booking.depot, from, visits, arrival, sound }
}

// A date that the visits can have, and the `goods` from which to pick what they need for it.
pub data Opening { date: Date, vacancy: Vacancy, goods: Goods }

spec fn Opening.day(self) -> Day { @date.day_number() }

// What a visit keeps when it picks everything again.
pub const no_picks: List<Pick> = []

// The first day, from `first` through `last`, that the visits can have. They pick everything again
// if that works, and otherwise keep the sound picks that are in time.
pub fn Rebooking.first_opening(self, first: Day, last: Day) -> Opening? {
  claim if result is some(opening) { first <= opening.day() <= last and @can_have(opening) }

  // No day is passed over that new picks allow, and picks are kept only if new ones won't do.
  claim if @vacate(no_picks) returns afresh {
    @skips_none(afresh, first, last, result) and @keeps_only_if_needed(afresh, first, result)
  }

  // Nor is a day that the sound picks allow.
  claim if @are_sound_picks_there_by(first)
      and @vacate(no_picks) returns afresh
      and @vacate(@sound) returns keeping {
    @skips_none(keeping, first, last, result) and @fits_either(afresh, keeping, result)
  }

  var found = @first_keeping(no_picks, first, last)

  // Each time that a sound pick arrives, there's more that the visits could keep.
  var next: Day? = first
  while next is some(start) {
    invariant next is not some(day) or day >= first
    invariant if found is some(opening) { first <= opening.day() <= last and @can_have(opening) }
    invariant if @vacate(no_picks) returns afresh {
      @skips_none(afresh, first, last, found) and @keeps_only_if_needed(afresh, first, found)
    }

    invariant if @are_sound_picks_there_by(first)
        and @vacate(no_picks) returns afresh
        and @vacate(@sound) returns keeping {
      (next == first or @skips_none(keeping, first, last, found))
        and @fits_either(afresh, keeping, found)
    }

    end = if found is some(opening) { opening.date.day_number() - 1 } else { last }
    if start > end { break }

    kept = in_time_for(@network, @sound, date_of(start))
    if not kept.is_empty() and @first_keeping(kept, start, end) is some(sooner) { found = sooner }
    next = @next_arrival_after(start)
  }

  found
}

fn in_time_for(network: Network, picks: [Pick], date: Date) -> List<Pick> {
  claim every pick in result { arrives_by(network, pick, date) }
  claim identical(result, picks) or any pick in picks { not arrives_by(network, pick, date) }

  picks.filter(pick => not misses_visit(network, pick, date))
}

fn Rebooking.next_arrival_after(self, day: Day) -> Day? {
  claim if result is some(next) { next > day }

  @sound
    .map(pick => Trip { warehouse: pick.warehouse, depot: pick.depot, truck: pick.truck })
    .filter_map(trip => trip.scheduled_arrival(@network).map(date => date.day_number()))
    .filter(arrival => arrival > day)
    .min()
}

// The first day in the range with room on the crew and the goods there, if the picks in `kept` stay
// on their trucks.
fn Rebooking.first_keeping(self, kept: [Pick], first: Day, last: Day) -> Opening? {
  proved require every pick in kept { arrives_by(@network, pick, date_of(first)) }
  claim if result is some(opening) {
    first <= opening.day() <= last and @can_have(opening) and identical(opening.vacancy.kept, kept)
  }

  claim if @vacate(kept) returns vacancy {
    @skips_none(vacancy, first, last, result)
      and if result is some(opening) { vacancy.fits(@setting(), @order, opening.day()) }
  }

  arrival = try @arrival
  vacancy = @vacate(kept)
  outlook = @outlook_for(vacancy)
  for day in max(first, max(arrival, outlook.today))..min(last, outlook.goods.last_day) + 1 {
    invariant every sooner: Day {
      sooner < first or sooner >= day or not vacancy.fits(@setting(), @order, sooner)
    }

    if can_take(outlook, @visits, vacancy.needs, day) {
      return Opening { date: date_of(day), vacancy, goods: outlook.goods }
    }
  }

  none
}

fn can_take(outlook: Outlook, visits: [Visit], needs: Needs, day: Day) -> Bool {
  claim result == allows(outlook, visits, needs, day)

  outlook.today <= day <= outlook.goods.last_day
    and outlook.diary.has_room_for(day, visits.size, visits.count(visit => visit.collect))
    and outlook.goods.cover(needs, day)
}

fn Rebooking.outlook_for(self, vacancy: Vacancy) -> Outlook {
  claim is_true_of(result, @setting(), vacancy.rest, vacancy.needs)
  claim every day: Day {
    @setting().can_take(vacancy.rest, @order, @visits, vacancy.needs, day)
      == allows(result, @visits, vacancy.needs, day)
  }

  Vacancy { needs, rest, .. } = vacancy
  depot = @network.depots[@depot]
  today = depot.time_zone.today(@now)
  last_day: Day = today + @network.horizon_days
  Outlook {
    today,
    diary: Diary { crew: depot.crew, booked: rest.workloads_from(@depot, today) },
    goods: outlooks.goods_for_order(@network, rest, @order, @depot, needs, @now, last_day),
  }
}

// Visits that have given up their place, the picks that they kept, the units that they need again,
// and the data without those units and their stops.
pub data Vacancy { visits: List<Visit>, arrival: Day?, kept: List<Pick>, needs: Needs, rest: State }

pub spec fn Vacancy.fits(self, setting: Setting, order: Name, day: Day) -> Bool {
  @arrival is some(first) and first <= day and setting.can_take(@rest, order, @visits, @needs, day)
}

pub fn Rebooking.vacate(self, kept: [Pick]) -> Vacancy {
  claim @has_left(result) and identical(result.kept, kept)

  var rest = copy @state
  needs = give_up(edit rest, @network, @order, @depot, @visits, @from, kept)
  Vacancy { visits: @visits, arrival: @arrival, kept: copy kept, needs, rest }
}

// Frees the stops of the visits on `date`, and their unshipped units that aren't in `kept`. They
// need those same units again, whatever is in their bundles now.
fn give_up(
  edit state: State,
  network: Network,
  order: Name,
  depot: Name,
  visits: [Visit],
  date: Date,
  kept: [Pick],
) -> Needs {
  claim state.only_replans(order, old state) and adds_no_stops(old state, state)
  claim every now: Moment { harms_nobody(network, old state, state, now) }
  claim every item: Name {
    units_picked(state, order, item) + (result.get(item) else 0)
      == units_picked(old state, order, item)
  }

  for visit in visits { state.remove_stop(depot, visit) }

  staying = Set.of(kept)
  lost = losses.release(edit state, network, order, (pick, visit) => {
    visit == date and not staying.has(pick)
  })

  var needs = Needs()
  for at, loss in lost {
    invariant every item: Name {
      (needs.get(item) else 0) == lost[..at].sum(done => done.units_of(item))
    }

    needs.get_or_insert(loss.item, 0) += loss.units
  }

  needs
}
