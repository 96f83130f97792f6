// Books and cancels orders. Each function edits a draft of the State, which is discarded if it
// fails. Datagrams can be repeated or overtake each other, so each is safe to run again, and late.
part proofs/orders

import ./calendar { Day }
import ./catalog { Catalog }
import ./names { Name }
import ./network { Network, plain_code, PostalCode }
import ./outlooks
import ./picking
import ./protocol { OrderReport, Question }
import ./quotes
import ./rejection { Rejection }
import ./state { Booking, Books, State, Visit }
import ./terms { collects_after_goods, is_same_code, Setting }

spec fn is_well_formed(catalog: Catalog, visit: Visit) -> Bool {
  (visit.collect or not visit.basket.is_empty())
    and every product, _ in visit.basket { catalog.sells(product) }
}

spec fn is_bookable(setting: Setting, state: State, visits: [Visit]) -> Bool {
  (any visit in visits { not visit.basket.is_empty() })
    and (every visit in visits { is_well_formed(setting.network.catalog, visit) })
    and collects_after_goods(visits)
    and setting.can_keep_all(state, visits)
}

// What a quote offers is bookable, so `book` accepts it unless something has changed since.
pub proof fn offers_are_bookable(network: Network, state: State, question: Question, now: Moment) {
  spec setting = Setting.at(network, network.depot_for(question.postal_code) else "none", now)
  claim if quotes.quote(network, state, question, now) returns :quote(offer) {
    is_bookable(setting, state, [
      Visit { date: offer.date, basket: question.basket, collect: question.collect },
    ])
  }

  claim if quotes.quote(network, state, question, now) returns :quote(offer)
      and offer.split is some(visits) {
    is_bookable(setting, state, visits)
  }
}

// A quote holds nothing, so the dates are checked again here.
pub fn book(
  edit state: State,
  network: Network,
  order: Name,
  postal_code: PostalCode,
  visits: [Visit],
  now: Moment,
) {
  spec setting = Setting.at(network, network.depot_for(postal_code) else "none", now)
  spec is_new = (old state).order(order) is none
  claim if succeeds {
    state.order(order) is some(:booked(booking))
      and booking.first_visits() == visits
      and (not is_new
        or booking.moved is none
          and booking.postal_code == postal_code
          and booking.depot == setting.depot)
  }

  claim if succeeds and is_new {
    setting.has_goods_for(order, old state, state, visits)
      and setting.has_stops_for(old state, state, visits)
  }

  claim if succeeds and is_new { collects_after_goods(visits) }

  claim if is_new
      and network.depot_for(postal_code) is not none
      and is_bookable(setting, old state, visits) {
    succeeds
  }

  claim state.only_adds_picks_to(order, old state) and state.keeps_other_orders(order, old state)

  // A copy that's repeated or late changes nothing.
  claim if not is_new { identical(state, old state) }

  // It's confirmed however its postal code is spelled and wherever its visits have moved, and a
  // different order isn't.
  claim if (old state).order(order) is some(:booked(booking)) {
    succeeds
      == (is_same_code(booking.postal_code, postal_code) and booking.first_visits() == visits)
  }

  match state.order(order) {
    none => {}
    some(:canceled) => fail Rejection.order_canceled
    some(:booked(booking)) => {
      is_same_place = plain_code(booking.postal_code) == plain_code(postal_code)
      if is_same_place and booking.first_visits() == visits { return }
      fail Rejection.order_exists
    }
  }

  if visits.all(visit => visit.basket.is_empty()) { fail Rejection.empty_basket }
  depot = network.depot_for(postal_code) else fail Rejection.not_served
  if collects_too_early(visits) { fail Rejection.collection_too_early }

  // The earlier visit has fewer trucks to choose from, so it picks first.
  by_date = visits.sorted_by(visit => visit.date.day_number())
  prove is_permutation(by_date, visits)
  prove if setting.can_keep_all(old state, visits) { identical(by_date, visits) } by {
    permutation_sorted(by_date, visits, (a, b) => a.day() < b.day())
  }

  for at, visit in by_date {
    invariant state.only_adds_picks_to(order, old state)
    invariant setting.has_goods_for(order, old state, state, by_date[..at])
    invariant setting.has_stops_for(old state, state, by_date[..at])
    invariant leaves_the_rest(setting, (old state).books(), state.books(), by_date[..at])

    spec before = state
    proof next_visit_fits(setting, old state, state, by_date, at)
    book_visit(edit state, network, order, depot, visit, now)
    proof visits_add_up(setting, order, old state, before, state, by_date, at)
  }

  proof order_is_ignored(setting, order, old state, state, by_date, visits)
  state.put_order(order, :booked(Booking { postal_code, depot, visits: copy visits }))
}

fn collects_too_early(visits: [Visit]) -> Bool {
  claim result == not collects_after_goods(visits)

  visits.any(visit => {
    visit.collect and visits.all(other => {
      other.basket.is_empty() or visit.date.day_number() < other.date.day_number()
    })
  })
}

fn book_visit(
  edit state: State,
  network: Network,
  order: Name,
  depot: Name,
  visit: Visit,
  now: Moment,
) {
  spec setting = Setting.at(network, depot, now)
  claim state.only_adds_picks_to(order, old state)
  claim succeeds
    == (is_well_formed(network.catalog, visit)
      and setting.can_keep(old state, visit.basket, visit.collect, visit.day()))
  claim if succeeds { setting.has_goods_for(order, old state, state, [visit]) }
  claim if succeeds { setting.has_stops_for(old state, state, [visit]) }
  claim if succeeds {
    leaves_the_rest(setting, (old state).books(), state.books(), [visit])
  }

  if visit.basket.is_empty() and not visit.collect { fail Rejection.empty_basket }
  needs = network.catalog.needs(visit.basket)
  outlook = outlooks.gather(network, state, depot, needs, now)
  proof outlooks.allows_what_can_be_kept(outlook, setting, state, needs, visit.basket)
  day = visit.date.day_number()
  if not outlook.can_deliver(needs, visit.collect, day) { fail Rejection.date_gone }

  picking.reserve(edit state, order, depot, outlook.goods, needs, day, proof_only(setting))
  state.add_stop(depot, visit)
  proof one_visit(setting, visit)
}

// An unknown order is recorded as canceled too, since its booking may still be on its way.
pub fn cancel(edit state: State, order: Name) {
  claim state.order(order) is some(:canceled)
  claim state.only_drops_picks_of(order, old state)

  if state.order(order) is some(:booked(booking)) {
    for visit in booking.visits { state.remove_stop(booking.depot, visit) }
    for pick in state.picks_of(order) {
      invariant state.only_drops_picks_of(order, old state)

      state.remove_pick(order, pick)
    }
  }

  state.put_order(order, :canceled)
}

pub fn find(state: State, order: Name) -> Booking {
  match state.order(order) {
    none => fail Rejection.unknown_order
    some(:canceled) => fail Rejection.order_canceled
    some(:booked(booking)) => booking
  }
}

pub fn report(state: State, order: Name) -> OrderReport {
  booking = find(state, order)
  OrderReport {
    revision: booking.revision(),
    postal_code: booking.postal_code,
    visits: booking.visits.sorted_by(visit => visit.date),
  }
}
