// Books and cancels orders. Each function edits a draft of the State, which is discarded if it
// fails. Datagrams can be repeated or overtake each other, so each is safe to run again, and late.
import ./names { Name }
import ./network { Network, PostalCode }
import ./outlooks
import ./picking
import ./rejection { Rejection }
import ./state { Booking, State, Visit }
import ./terms { Setting }

// A quote holds nothing, so the dates are checked again here.
pub fn book(
  edit state: State,
  network: Network,
  order: Name,
  postal_code: PostalCode,
  visits: [Visit],
  now: Moment,
) {
  claim if succeeds {
    state.order(order) is some(:booked(booking))
      and booking.postal_code == postal_code
      and booking.visits == visits
  }

  claim state.only_adds_picks_to(order, old state) and state.keeps_other_orders(order, old state)

  // A copy that's repeated or late changes nothing.
  claim if (old state).order(order) is not none { identical(state, old state) }

  match state.order(order) {
    none => {}
    some(:canceled) => fail Rejection.order_canceled
    some(:booked(booking)) => {
      if booking.postal_code == postal_code and booking.visits == visits { return }
      fail Rejection.order_exists
    }
  }

  if visits.all(visit => visit.basket.is_empty()) { fail Rejection.empty_basket }
  depot = network.depot_for(postal_code) else fail Rejection.not_served

  // The earlier visit has fewer trucks to choose from, so it picks first.
  for visit in visits.sorted_by(visit => visit.date) {
    invariant state.only_adds_picks_to(order, old state)

    book_visit(edit state, network, order, depot, visit, now)
  }

  state.put_order(order, :booked(Booking { postal_code, depot, visits: copy visits }))
}

fn book_visit(
  edit state: State,
  network: Network,
  order: Name,
  depot: Name,
  visit: Visit,
  now: Moment,
) {
  claim state.only_adds_picks_to(order, old state)

  if visit.basket.is_empty() and not visit.collect { fail Rejection.empty_basket }
  needs = network.catalog.needs(visit.basket)
  outlook = outlooks.gather(network, state, depot, needs, now)
  day = visit.date.day_number()
  if not outlook.can_deliver(needs, visit.collect, day) { fail Rejection.date_gone }

  state.add_stop(depot, visit)
  picking.reserve(
    edit state,
    order,
    depot,
    outlook,
    needs,
    day,
    proof_only(Setting.at(network, depot, now)),
  )
}

// An unknown order is recorded as canceled too, since its booking may still be on its way.
pub fn cancel(edit state: State, order: Name) {
  claim state.order(order) is some(:canceled)
  claim state.only_drops_picks_of(order, old state)

  if state.order(order) is some(:booked(booking)) {
    for visit in booking.visits { state.remove_stop(booking.depot, visit) }
    for pick in state.picks_of(order) {
      invariant state.only_drops_picks_of(order, old state)

      state.remove_pick(order, pick)
    }
  }

  state.put_order(order, :canceled)
}
