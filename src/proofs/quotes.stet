// Why what splits.stet finds in an Outlook is true of the saved rows.
part of quotes

proof fn split_can_be_kept(
  network: Network,
  state: State,
  name: Name,
  now: Moment,
  question: Question,
  outlook: Outlook,
  needs: Needs,
  together: Day,
  split: Split,
  visits: [Visit],
) {
  require outlooks.is_faithful(outlook, network, state, name, needs, now)
  require every item: Name {
    (needs.get(item) else 0) == network.catalog.units_needed(question.basket, item)
  }

  require can_keep(network, state, name, now, question.basket, question.collect, together)
  require not can_keep(network, state, name, now, question.basket, question.collect, split.day)
  require outlook.today <= split.day < together, has_room(outlook.diary, split.day, false)
  require not split.early.is_empty(),
    splits.add_up_to(network.catalog, split.early, split.rest, question.basket)
  require splits.can_send(network.catalog, outlook, split.early, split.day)
  require visits.size == 2
  require visits[0].date == date_of(split.day),
    identical(visits[0].basket, split.early),
    not visits[0].collect
  require visits[1].date == date_of(together),
    identical(visits[1].basket, split.rest),
    visits[1].collect == question.collect
  claim is_split_of(network, question, together, visits)
    and can_keep_all(network, state, name, now, visits)

  spec depot = network.depots[name]
  prove together <= outlook.last_day
  prove terms.is_open(network, state, name, now, false, split.day)
  prove every item: Name {
    network.catalog.units_needed(split.early, item)
      <= available(network, state.books(), depot, now, item, split.day)
  } by {
    cases needs.has(item)
  }

  prove every item: Name {
    visits[..1].sum(each => network.catalog.units_needed(each.basket, item))
      == network.catalog.units_needed(split.early, item)
  }

  prove every item: Name {
    visits[..2].sum(each => network.catalog.units_needed(each.basket, item))
      == network.catalog.units_needed(question.basket, item)
  }

  prove if split.rest.is_empty() {
    every item: Name { network.catalog.units_needed(split.rest, item) == 0 }
  }

  prove question.collect or not split.rest.is_empty()
}

proof fn part_is_in_outlook(
  network: Network,
  state: State,
  name: Name,
  now: Moment,
  question: Question,
  outlook: Outlook,
  needs: Needs,
  day: Day,
) {
  require outlooks.is_faithful(outlook, network, state, name, needs, now)
  require every item: Name {
    (needs.get(item) else 0) == network.catalog.units_needed(question.basket, item)
  }

  claim if can_keep_part(network, state, name, now, question.basket, day) {
    outlook.today <= day
      and has_room(outlook.diary, day, false)
      and any product, _ in question.basket {
        splits.can_send_one(network.catalog, outlook, product, day)
      }
  }

  prove every product, _ in question.basket {
    every item: Name {
      needs.has(item) or units_in(network.catalog, product, item) == 0
    }
  } by {
    basket_needs_each_product(network.catalog, question.basket, product, item)
  }
}
