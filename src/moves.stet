// Moves an order's visits to another date. A move edits a draft of the State, which is discarded if
// it fails, so the visits never lose their old place without getting the new one.
part proofs/moves

import time { Date }
import ./arrivals { Trip }
import ./calendar { date_of, Day }
import ./catalog { Needs }
import ./crews { Diary, no_work }
import ./losses { harms_nobody }
import ./names { Name }
import ./network { Network }
import ./orders
import ./outlooks
import ./picking
import ./portions
import ./promise { Goods }
import ./protocol { Move, MoveReport }
import ./rejection { Rejection }
import ./soundness { misses_visit }
import ./state { Booking, Pick, State, Visit }
import ./terms { arrives_by, goods_stay_due, moves_just, Setting, units_picked }

spec fn is_latest(state: State, request: Move) -> Bool {
  state.order(request.order) is some(:booked(booking))
    and booking.moved is some(latest)
    and latest.revision == request.revision + 1
    and latest.from == request.from
    and (request.to is none or request.to == latest.to)
}

pub fn move(edit state: State, network: Network, request: Move, now: Moment) -> MoveReport {
  spec is_current = request.revision == (old state).revision(request.order)
  claim if succeeds {
    result.revision == request.revision + 1 and result.revision == state.revision(request.order)
  }

  claim if succeeds and request.to is some(asked) { result.date == asked }

  // There's a visit on `from`, and `moves_just` below says that it gets the reply's date.
  claim if succeeds and is_current {
    (old state).order(request.order) is some(:booked(before))
      and any visit in before.visits { visit.date == request.from }
  }

  // Without `to`, the visit isn't brought forward.
  claim if succeeds and is_current and request.to is none { result.date >= request.from }

  // Nor is a day passed over that could be kept, with new picks or with the sound ones that the
  // visit has. If there's one, only a collection stops the move.
  claim if is_current
      and request.to is none
      and (old state).order(request.order) is some(:booked(before))
      and soundness.sound_picks(network, old state, request.order, request.from, now) returns held
      and vacate(network, old state, request.order, before, request.from, [], now) returns afresh
      and vacate(
        network,
        old state,
        request.order,
        before,
        request.from,
        held,
        now,
      ) returns keeping {
    every day: Day {
      if day >= request.from.day_number()
          and (afresh.fits(Setting.at(network, before.depot, now), request.order, day)
            or keeping.fits(Setting.at(network, before.depot, now), request.order, day)) {
        if succeeds {
          result.date.day_number() <= day
        } else {
          fails Rejection.collection_too_early
            and not goods_stay_due(before.visits, request.from, date_of(day))
        }
      }
    }
  }

  // A copy that's repeated or late changes nothing, and only one of the latest move is confirmed.
  claim if not is_current {
    identical(state, old state) and succeeds == is_latest(old state, request)
  }

  // The order keeps the reply's date, for a repeat to give.
  claim if succeeds { is_latest(state, Move { ..request, to: result.date }) }

  claim if succeeds and is_current {
    (old state).order(request.order) is some(:booked(before))
      and state.order(request.order) is some(:booked(after))
      and after.is_move_of(before)
      and moves_just(before.visits, after.visits, request.from, result.date)
      and goods_stay_due(before.visits, request.from, result.date)
      and Setting.at(network, before.depot, now)
        .has_moved_stops(old state, state, before.visits, request.from, result.date)
  }

  claim if succeeds {
    every item: Name {
      units_picked(state, request.order, item) == units_picked(old state, request.order, item)
    }
  }

  // What has shipped for the visit will be there, on trucks that run.
  claim if succeeds and is_current {
    (old state).order(request.order) is some(:booked(before))
      and Setting.at(network, before.depot, now).has_loads_by(
        old state,
        request.order,
        before.visits,
        request.from,
        result.date.day_number(),
      )
  }

  // `reserve` claims that its trucks can be caught, and are in time for this day.
  claim if succeeds {
    every picking.reserve(_, _, _, _, _, due, _) returned _ { due == result.date.day_number() }
  }

  claim never uses State.add_pick except [picking.reserve]

  claim harms_nobody(network, old state, state, now)
  claim state.keeps_other_orders(request.order, old state)
  claim state.keeps_other_picks(request.order, old state)

  Move { order, revision, from, .. } = request
  booking = orders.find(state, order)
  if booking.moved is some(latest)
      and (latest.revision - 1, latest.from, latest.to)
        == (revision, from, request.to else latest.to) {
    return MoveReport { revision: latest.revision, date: latest.to }
  }

  if revision != booking.revision() { fail Rejection.stale_revision }
  visits = visits_on(booking, from)
  sound = soundness.sound_picks(network, state, order, from, now)
  to = request.to
    else next_possible_date(network, state, order, booking, from, sound, now)
    else fail Rejection.date_gone
  if collects_before_goods(booking, from, to) or delivers_after_collection(booking, from, to) {
    prove every day: Day {
      day < to.day_number() or to < from or not goods_stay_due(booking.visits, from, date_of(day))
    }

    fail Rejection.collection_too_early
  }

  kept = picks_to_keep(network, state, order, booking, from, to, sound, now)
  arrival = arrivals.latest(network, state, order, booking, from, now)
  needs = give_up(edit state, network, order, booking.depot, visits, from, kept)
  options =
    find_options(network, state, order, booking, arrival, needs, now) else fail Rejection.date_gone
  day = to.day_number()
  if not options.allow(visits, needs, day) { fail Rejection.date_gone }

  spec setting = Setting.at(network, booking.depot, now)
  picking.reserve(edit state, order, booking.depot, options.goods, needs, day, proof_only(setting))
  portions.redate(edit state, order, from, to)
  add_stops(edit state, booking.depot, visits, to)
  state.put_order(order, :booked(booking.after_move(from, to)))
  MoveReport { revision: state.revision(order), date: to }
}

// The earliest date that `move` would accept, once the other visit's collection is out of the way.
pub fn requote(network: Network, state: State, order: Name, from: Date, now: Moment) -> Date? {
  booking = orders.find(state, order)
  var first = first_possible_date(network, state, order, booking, from, [], now, date => {
    not collects_before_goods(booking, from, date)
  })

  // Each time that a sound pick arrives, there's more that the visit could keep.
  sound = soundness.sound_picks(network, state, order, from, now)
  trips =
    sound.map(pick => Trip { warehouse: pick.warehouse, depot: pick.depot, truck: pick.truck })
  for arrival in Set.of(trips.filter_map(trip => trip.scheduled_arrival(network))).keys().sorted() {
    if first is some(date) and date <= arrival { break }
    kept = in_time_for(network, sound, arrival)
    keeping = first_possible_date(network, state, order, booking, from, kept, now, date => {
      date >= arrival and not collects_before_goods(booking, from, date)
    })

    first = earlier(first, keeping)
  }

  first
}

// For a move without `to`. Every sound pick is in time for `from`, and so for any later date.
fn next_possible_date(
  network: Network,
  state: State,
  order: Name,
  booking: Booking,
  from: Date,
  sound: [Pick],
  now: Moment,
) -> Date? {
  spec setting = Setting.at(network, booking.depot, now)
  claim if succeeds and result is some(date) { date >= from }
  claim if vacate(network, state, order, booking, from, [], now) returns afresh
      and vacate(network, state, order, booking, from, sound, now) returns keeping {
    succeeds
      and (result is not some(date)
        or afresh.fits(setting, order, date.day_number())
        or keeping.fits(setting, order, date.day_number()))
      and every day: Day {
        if day >= from.day_number()
            and (afresh.fits(setting, order, day) or keeping.fits(setting, order, day)) {
          result is some(date) and date.day_number() <= day
        }
      }
  }

  earlier(
    first_possible_date(network, state, order, booking, from, [], now, date => date >= from),
    first_possible_date(network, state, order, booking, from, sound, now, date => date >= from),
  )
}

fn earlier(a: Date?, b: Date?) -> Date? {
  if a is some(first) and b is some(second) { min(first, second) } else { a else b }
}

// The sound picks that are in time for `to`, unless picking everything again works.
fn picks_to_keep(
  network: Network,
  state: State,
  order: Name,
  booking: Booking,
  from: Date,
  to: Date,
  sound: [Pick],
  now: Moment,
) -> List<Pick> {
  claim if succeeds {
    every pick in result { arrives_by(network, pick, to) }
  }

  claim if vacate(network, state, order, booking, from, [], now) returns vacancy {
    succeeds
      and if vacancy.fits(Setting.at(network, booking.depot, now), order, to.day_number()) {
        result.is_empty()
      } else {
        identical(result, sound) or any pick in sound { not arrives_by(network, pick, to) }
      }
  }

  afresh = first_possible_date(network, state, order, booking, from, [], now, date => date == to)
  if afresh is none { in_time_for(network, sound, to) } else { [] }
}

fn in_time_for(network: Network, picks: [Pick], date: Date) -> List<Pick> {
  claim every pick in result { arrives_by(network, pick, date) }
  claim identical(result, picks) or any pick in picks { not arrives_by(network, pick, date) }

  picks.filter(pick => not misses_visit(network, pick, date))
}

// The first suitable date with room on the crew for the visits on `from`, and their goods there.
// The picks in `kept` stay on their trucks, so only dates that they're in time for may be suitable.
fn first_possible_date(
  network: Network,
  state: State,
  order: Name,
  booking: Booking,
  from: Date,
  kept: [Pick],
  now: Moment,
  is_suitable: pure fn(Date) -> Bool,
) -> Date? {
  spec setting = Setting.at(network, booking.depot, now)
  claim if succeeds and result is some(date) { is_suitable(date) }
  claim if vacate(network, state, order, booking, from, kept, now) returns vacancy {
    succeeds and if result is some(date) { vacancy.fits(setting, order, date.day_number()) }
  }

  claim if succeeds and vacate(network, state, order, booking, from, kept, now) returns vacancy {
    every day: Day {
      if is_suitable(date_of(day)) and vacancy.fits(setting, order, day) {
        result is some(date) and date.day_number() <= day
      }
    }
  }

  Vacancy { visits, arrival, needs, rest } = vacate(network, state, order, booking, from, kept, now)
  options = try find_options(network, rest, order, booking, arrival, needs, now)
  for day in options.first_day..options.goods.last_day + 1 {
    invariant every sooner: Day {
      sooner >= day
        or not is_suitable(date_of(sooner))
        or not options.would_allow(visits, needs, sooner)
    }

    to = date_of(day)
    if is_suitable(to) and options.allow(visits, needs, day) { return to }
  }

  none
}

// Visits that have given up their place, what they need again, and the data without them.
data Vacancy { visits: List<Visit>, arrival: Day?, needs: Needs, rest: State }

spec fn has_arrived(arrival: Day?, day: Day) -> Bool { arrival is some(first) and first <= day }

spec fn Vacancy.fits(self, setting: Setting, order: Name, day: Day) -> Bool {
  has_arrived(@arrival, day) and setting.can_take(@rest, order, @visits, @needs, day)
}

// This works on a copy, so it reserves nothing, and frees nothing.
fn vacate(
  network: Network,
  state: State,
  order: Name,
  booking: Booking,
  from: Date,
  kept: [Pick],
  now: Moment,
) -> Vacancy {
  visits = visits_on(booking, from)
  arrival = arrivals.latest(network, state, order, booking, from, now)
  var rest = copy state
  needs = give_up(edit rest, network, order, booking.depot, visits, from, kept)
  Vacancy { visits, arrival, needs, rest }
}

fn visits_on(booking: Booking, date: Date) -> List<Visit> {
  visits = booking.visits.filter(visit => visit.date == date)
  if visits.is_empty() { fail Rejection.no_such_visit }
  visits
}

// A collection would move ahead of goods that were due before it.
fn collects_before_goods(booking: Booking, from: Date, to: Date) -> Bool {
  booking.visits.any(visit => visit.date == from and visit.collect)
    and booking.visits.any(other => not other.basket.is_empty() and to < other.date < from)
}

// Goods would move past a collection that was due after them.
fn delivers_after_collection(booking: Booking, from: Date, to: Date) -> Bool {
  booking.visits.any(visit => visit.date == from and not visit.basket.is_empty())
    and booking.visits.any(other => other.collect and from < other.date < to)
}

// Frees the stops of the visits on `date`, and their unshipped units that aren't in `kept`. They
// need those same units again, whatever is in their bundles now.
fn give_up(
  edit state: State,
  network: Network,
  order: Name,
  depot: Name,
  visits: [Visit],
  date: Date,
  kept: [Pick],
) -> Needs {
  claim state.keeps_other_picks(order, old state) and adds_no_stops(old state, state)
  claim every now: Moment { harms_nobody(network, old state, state, now) }
  claim every item: Name {
    units_picked(state, order, item) + (result.get(item) else 0)
      == units_picked(old state, order, item)
  }

  for visit in visits { state.remove_stop(depot, visit) }

  staying = Set.of(kept)
  lost = losses.release(edit state, network, order, (pick, visit) => {
    visit == date and not staying.has(pick)
  })

  var needs = Needs()
  for at, loss in lost {
    invariant every item: Name {
      (needs.get(item) else 0) == lost[..at].sum(done => done.units_of(item))
    }

    needs.get_or_insert(loss.item, 0) += loss.units
  }

  needs
}

fn add_stops(edit state: State, depot: Name, visits: [Visit], to: Date) {
  claim has_added_stops(old state, state, depot, visits, to)

  for visit in visits { state.add_stop(depot, Visit { ..copy visit, date: to }) }
}

// All that decides where visits can go, once they've given up their place.
data Options { first_day: Day, goods: Goods, diary: Diary }

// Returns none if a shipped load will never arrive, or if the depot has left the network, as it may
// once its orders have been delivered.
fn find_options(
  network: Network,
  state: State,
  order: Name,
  booking: Booking,
  arrival: Day?,
  needs: Needs,
  now: Moment,
) -> Options? {
  claim if result is some(options) {
    options.are_true_of(Setting.at(network, booking.depot, now), state, needs)
  }

  claim every visits: [Visit], day: Day {
    (result is some(options) and options.would_allow(visits, needs, day))
      == (has_arrived(arrival, day)
        and Setting.at(network, booking.depot, now).can_take(state, order, visits, needs, day))
  }

  depot = try network.depots.get(booking.depot)
  today = depot.time_zone.today(now)
  last_day: Day = today + network.horizon_days
  Options {
    first_day: max(today, try arrival),
    goods: outlooks.goods_for_order(network, state, order, booking.depot, needs, now, last_day),
    diary: Diary { crew: depot.crew, booked: state.workloads_from(booking.depot, today) },
  }
}

fn Options.allow(self, visits: [Visit], needs: Needs, day: Day) -> Bool {
  claim result == @would_allow(visits, needs, day)

  @first_day <= day <= @goods.last_day
    and @diary.has_room_for(day, visits.size, visits.count(visit => visit.collect))
    and @goods.cover(needs, day)
}
