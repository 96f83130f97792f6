// Moves an order's visits to another date. A move edits a draft of the State, which is discarded if
// it fails, so the visits never lose their old place without getting the new one.
part proofs/moves

import time { Date }
import ./calendar { date_of, Day, first_possible_day, last_possible_day }
import ./losses { harms_nobody }
import ./names { Name }
import ./network { Network }
import ./openings { no_picks, Opening, Rebooking }
import ./orders
import ./picking
import ./portions
import ./protocol { Move, MoveReport }
import ./rejection { Rejection }
import ./state { Booking, State, Visit }
import ./terms { goods_stay_due, moves_just, Setting, units_picked }

spec fn is_latest(state: State, request: Move) -> Bool {
  state.order(request.order) is some(:booked(booking))
    and booking.moved is some(latest)
    and latest.revision == request.revision + 1
    and latest.from == request.from
    and (request.to is none or request.to == latest.to)
}

pub fn move(edit state: State, network: Network, request: Move, now: Moment) -> MoveReport {
  spec is_current = request.revision == (old state).revision(request.order)
  claim if succeeds {
    result.revision == request.revision + 1 and result.revision == state.revision(request.order)
  }

  claim if succeeds and request.to is some(asked) { result.date == asked }

  // There's a visit on `from`, and `moves_just` below says that it gets the reply's date.
  claim if succeeds and is_current {
    (old state).order(request.order) is some(:booked(before))
      and any visit in before.visits { visit.date == request.from }
  }

  // Without `to`, the visit isn't brought forward.
  claim if succeeds and is_current and request.to is none { result.date >= request.from }

  // Nor is a day passed over that could be kept, with new picks or with the sound ones that the
  // visit has. If there's one, only a collection stops the move.
  claim if is_current
      and request.to is none
      and (old state).order(request.order) is some(:booked(before))
      and Rebooking(network, old state, request.order, before, request.from, now) returns moving
      and moving.vacate(no_picks) returns afresh
      and moving.vacate(moving.sound) returns keeping {
    every day: Day {
      if day >= request.from.day_number()
          and (afresh.fits(Setting.at(network, before.depot, now), request.order, day)
            or keeping.fits(Setting.at(network, before.depot, now), request.order, day)) {
        if succeeds {
          result.date.day_number() <= day
        } else {
          fails Rejection.collection_too_early
            and not goods_stay_due(before.visits, request.from, date_of(day))
        }
      }
    }
  }

  // A copy that's repeated or late changes nothing, and only one of the latest move is confirmed.
  claim if not is_current {
    identical(state, old state) and succeeds == is_latest(old state, request)
  }

  // The order keeps the reply's date, for a repeat to give.
  claim if succeeds { is_latest(state, Move { ..request, to: result.date }) }

  claim if succeeds and is_current {
    (old state).order(request.order) is some(:booked(before))
      and state.order(request.order) is some(:booked(after))
      and after.is_move_of(before)
      and moves_just(before.visits, after.visits, request.from, result.date)
      and goods_stay_due(before.visits, request.from, result.date)
      and Setting.at(network, before.depot, now)
        .has_moved_stops(old state, state, before.visits, request.from, result.date)
  }

  claim if succeeds {
    every item: Name {
      units_picked(state, request.order, item) == units_picked(old state, request.order, item)
    }
  }

  // What has shipped for the visit will be there, on trucks that run.
  claim if succeeds and is_current {
    (old state).order(request.order) is some(:booked(before))
      and Setting.at(network, before.depot, now).has_loads_by(
        old state,
        request.order,
        before.visits,
        request.from,
        result.date.day_number(),
      )
  }

  // `reserve` claims that its trucks can be caught, and are in time for this day.
  claim if succeeds {
    every picking.reserve(_, _, _, _, _, due, _) returned _ { due == result.date.day_number() }
  }

  claim never uses State.add_pick except [picking.reserve]

  claim harms_nobody(network, old state, state, now)
  claim state.keeps_other_orders(request.order, old state)
  claim state.keeps_other_picks(request.order, old state)
  claim state.keeps_shelves_and_shipments(old state)

  Move { order, revision, from, .. } = request
  booking = orders.find(state, order)
  if booking.moved is some(latest)
      and (latest.revision - 1, latest.from, latest.to)
        == (revision, from, request.to else latest.to) {
    return MoveReport { revision: latest.revision, date: latest.to }
  }

  if revision != booking.revision() { fail Rejection.stale_revision }
  rebooking = Rebooking(network, state, order, booking, from, now)
  opening = match request.to {
    some(to) => {
      check_collection(booking, from, to)
      rebooking.first_opening(to.day_number(), to.day_number()) else fail Rejection.date_gone
    }
    none => {
      first =
        rebooking.first_opening(from.day_number(), last_possible_day) else fail Rejection.date_gone
      check_collection(booking, from, first.date)
      first
    }
  }

  to = opening.date
  state = state_after(rebooking, opening)
  state.put_order(order, :booked(booking.after_move(from, to)))
  MoveReport { revision: state.revision(order), date: to }
}

// The search has already taken the visits' old stops and units away, so this gives them new ones.
fn state_after(rebooking: Rebooking, take opening: Opening) -> State {
  spec setting = rebooking.setting()
  spec before = rebooking.state
  spec date = (old opening).date
  proved require rebooking.can_have(opening)
  claim result.only_replans(rebooking.order, before)
  claim harms_nobody(rebooking.network, before, result, rebooking.now)
  claim setting.has_moved_stops(before, result, rebooking.visits, rebooking.from, date)
  claim every item: Name {
    units_picked(result, rebooking.order, item) == units_picked(before, rebooking.order, item)
  }

  Rebooking { order, depot, from, visits, .. } = rebooking
  Opening { date: to, vacancy, goods } = take opening
  day = to.day_number()
  var state = vacancy.rest
  picking.reserve(edit state, order, depot, goods, vacancy.needs, day, proof_only(setting))
  portions.redate(edit state, order, from, to)
  add_stops(edit state, depot, visits, to)
  state
}

// The earliest date that `move` would accept, once the other visit's collection is out of the way.
pub fn requote(network: Network, state: State, order: Name, from: Date, now: Moment) -> Date? {
  booking = orders.find(state, order)
  rebooking = Rebooking(network, state, order, booking, from, now)
  rebooking.first_opening(first_day_to_collect(booking, from), last_possible_day)?.date
}

fn check_collection(booking: Booking, from: Date, to: Date) {
  claim succeeds == goods_stay_due(booking.visits, from, to)
  claim succeeds or fails Rejection.collection_too_early

  if to.day_number() < first_day_to_collect(booking, from)
      or delivers_after_collection(booking, from, to) {
    fail Rejection.collection_too_early
  }
}

// If the visits on `from` collect, they can't move ahead of goods that are due before them.
fn first_day_to_collect(booking: Booking, from: Date) -> Day {
  if not booking.visits.any(visit => visit.date == from and visit.collect) {
    return first_possible_day
  }

  goods = booking.visits.filter(other => not other.basket.is_empty() and other.date < from)
  goods.map(other => other.date.day_number()).max() else first_possible_day
}

// Goods would move past a collection that was due after them.
fn delivers_after_collection(booking: Booking, from: Date, to: Date) -> Bool {
  booking.visits.any(visit => visit.date == from and not visit.basket.is_empty())
    and booking.visits.any(other => other.collect and from < other.date < to)
}

fn add_stops(edit state: State, depot: Name, visits: [Visit], to: Date) {
  claim has_added_stops(old state, state, depot, visits, to)

  for visit in visits { state.add_stop(depot, Visit { ..copy visit, date: to }) }
}
