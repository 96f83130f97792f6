// Answers a checkout's question. It only reads the state, so asking reserves nothing.
import ./calendar { date_of, Day }
import ./network { Network }
import ./outlooks
import ./protocol { Offer, Question, Reply }
import ./rejection { Rejection }
import ./splits { Split }
import ./state { State, Visit }
import ./waits

pub fn quote(network: Network, state: State, question: Question, now: Moment) -> Reply {
  if question.basket.is_empty() { fail Rejection.empty_basket }
  needs = network.catalog.needs(question.basket)
  depot = network.depot_for(question.postal_code) else fail Rejection.not_served
  outlook = outlooks.gather(network, state, depot, needs, now)
  day = outlook.earliest(needs, question.collect)
    else return :unavailable(waits.find_blocker(outlook, needs, question.collect))
  split = splits.find(network.catalog, outlook, question.basket, day)
  :quote(Offer {
    date: date_of(day),
    waits: waits.explain(outlook, needs, question.collect, day),
    split: split.map(parts => visits_of(parts, day, question.collect)),
  })
}

// The old mattress goes on the last visit, so that nobody is left without a bed.
fn visits_of(split: Split, together: Day, collect: Bool) -> List<Visit> {
  [
    Visit { date: date_of(split.day), basket: split.early, collect: false },
    Visit { date: date_of(together), basket: split.rest, collect },
  ]
}
