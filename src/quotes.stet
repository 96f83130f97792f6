// Answers a checkout's question. It only reads the state, so asking reserves nothing.
import ./calendar { date_of, Day }
import ./network { Network }
import ./outlooks
import ./protocol { Offer, Question, Reply }
import ./rejection { Rejection }
import ./splits { Split }
import ./state { State, Visit }
import ./terms { can_keep }
import ./waits

pub fn quote(network: Network, state: State, question: Question, now: Moment) -> Reply {
  claim succeeds
    == (not question.basket.is_empty()
      and network.depot_for(question.postal_code) is not none
      and every product, _ in question.basket { network.catalog.sells(product) })

  // The date can be kept, and no earlier one can. There's no date only if none can be kept.
  claim if succeeds and network.depot_for(question.postal_code) is some(depot) {
    match result {
      :quote(offer) => can_keep(
        network,
        state,
        depot,
        now,
        question.basket,
        question.collect,
        offer.date.day_number(),
      )
        and every day: Day {
          if day < offer.date.day_number() {
            not can_keep(network, state, depot, now, question.basket, question.collect, day)
          }
        }
      :unavailable(_) => every day: Day {
        not can_keep(network, state, depot, now, question.basket, question.collect, day)
      }
      else => false
    }
  }

  if question.basket.is_empty() { fail Rejection.empty_basket }
  needs = network.catalog.needs(question.basket)
  depot = network.depot_for(question.postal_code) else fail Rejection.not_served
  outlook = outlooks.gather(network, state, depot, needs, now)
  prove every day: Day {
    outlook.allows(needs, question.collect, day)
      == can_keep(network, state, depot, now, question.basket, question.collect, day)
  } by {
    outlooks.allows_what_can_be_kept(
      outlook, network, state, depot, needs, now, question.basket, question.collect, day,
    )
  }

  day = outlook.earliest(needs, question.collect)
    else return :unavailable(waits.find_blocker(outlook, needs, question.collect))
  split = splits.find(network.catalog, outlook, question.basket, day)
  :quote(Offer {
    date: date_of(day),
    waits: waits.explain(outlook, needs, question.collect, day),
    split: split.map(parts => visits_of(parts, day, question.collect)),
  })
}

// The old mattress goes on the last visit, so that nobody is left without a bed.
fn visits_of(split: Split, together: Day, collect: Bool) -> List<Visit> {
  [
    Visit { date: date_of(split.day), basket: split.early, collect: false },
    Visit { date: date_of(together), basket: split.rest, collect },
  ]
}
