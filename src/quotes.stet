// Answers a checkout's question. It only reads the state, so asking reserves nothing.
part proofs/quotes

import ./calendar { date_of, Day }
import ./catalog { Basket, basket_needs_each_product, Needs, units_in }
import ./crews { has_room }
import ./names { Name }
import ./network { Network }
import ./outlooks
import ./promise { Outlook }
import ./protocol { Offer, Question, Reply }
import ./rejection { Rejection }
import ./splits { Split }
import ./state { State, Visit }
import ./terms { Setting }
import ./waits

pub fn quote(network: Network, state: State, question: Question, now: Moment) -> Reply {
  claim succeeds
    == (not question.basket.is_empty()
      and network.depot_for(question.postal_code) is not none
      and every product, _ in question.basket { network.catalog.sells(product) })

  spec setting = Setting.at(network, network.depot_for(question.postal_code) else "none", now)
  spec basket = question.basket
  spec collect = question.collect

  // The date can be kept, and no earlier one can. There's no date only if none can be kept.
  claim if succeeds {
    match result {
      :quote(offer) => setting.can_keep(state, basket, collect, offer.day()) and every day: Day {
        day >= offer.day() or not setting.can_keep(state, basket, collect, day)
      }
      :unavailable(_) => every day: Day { not setting.can_keep(state, basket, collect, day) }
      else => false
    }
  }

  // A split is the same order in two visits, and both can be kept.
  claim if succeeds and result is :quote(offer) and offer.split is some(visits) {
    is_split_of(network, question, offer.day(), visits) and setting.can_keep_all(state, visits)
  }

  // There's a split if any product can come sooner, and none waits for one that's listed after it.
  claim if succeeds and result is :quote(offer) {
    every at, line in basket.entry_list() {
      every day: Day {
        if day < offer.day() and setting.can_keep_one(state, line.key, day) {
          offer.split is some([first, _])
            and splits.puts_first(basket, at, day, first.basket, first.day())
        }
      }
    }
  }

  if question.basket.is_empty() { fail Rejection.empty_basket }
  needs = network.catalog.needs(question.basket)
  depot = network.depot_for(question.postal_code) else fail Rejection.not_served
  outlook = outlooks.gather(network, state, depot, needs, now)
  proof outlooks.allows_what_can_be_kept(outlook, setting, state, needs, basket)
  day = outlook.earliest(needs, question.collect)
    else return :unavailable(waits.find_blocker(outlook, needs, question.collect))
  split = splits.find(network.catalog, outlook, question.basket, day)
  visits = split.map(parts => visits_of(parts, day, question.collect))
  proof {
    if split is some(parts) and visits is some(both) {
      split_can_be_kept(setting, state, question, outlook, needs, day, parts, both)
    }
  }

  proof parts_are_in_outlook(setting, state, basket, outlook, needs)

  :quote(Offer {
    date: date_of(day),
    waits: waits.explain(outlook, needs, question.collect, day),
    split: visits,
  })
}

spec fn is_split_of(network: Network, question: Question, together: Day, visits: [Visit]) -> Bool {
  [first, last] = visits else return false
  splits.add_up_to(network.catalog, first.basket, last.basket, question.basket)
    and not first.basket.is_empty()
    and not first.collect
    and last.day() == together
    and last.collect == question.collect
    and (last.collect or not last.basket.is_empty())
}

// The old mattress goes on the last visit, so that nobody is left without a bed.
fn visits_of(split: Split, together: Day, collect: Bool) -> List<Visit> {
  [
    Visit { date: date_of(split.day), basket: split.early, collect: false },
    Visit { date: date_of(together), basket: split.rest, collect },
  ]
}
