// Why what splits.stet finds in an Outlook is true of the saved rows.
part of quotes

proof fn split_can_be_kept(
  setting: Setting,
  state: State,
  question: Question,
  outlook: Outlook,
  needs: Needs,
  together: Day,
  split: Split,
  visits: [Visit],
) {
  require outlooks.is_faithful(outlook, setting, state, needs)
  require every item: Name {
    (needs.get(item) else 0) == setting.needed(question.basket, item)
  }

  require setting.can_keep(state, question.basket, question.collect, together)
  require not setting.can_keep(state, question.basket, question.collect, split.day)
  require outlook.today <= split.day < together, has_room(outlook.diary, split.day, false)
  require not split.early.is_empty(),
    splits.add_up_to(setting.network.catalog, split.early, split.rest, question.basket)
  require splits.can_send(setting.network.catalog, outlook, split.early, split.day)
  require visits.size == 2
  require visits[0].date == date_of(split.day),
    identical(visits[0].basket, split.early),
    not visits[0].collect
  require visits[1].date == date_of(together),
    identical(visits[1].basket, split.rest),
    visits[1].collect == question.collect
  claim is_split_of(setting.network, question, together, visits)
    and setting.can_keep_all(state, visits)

  prove together <= outlook.goods.last_day
  prove every item: Name {
    setting.needed(split.early, item) <= setting.available(state.books(), item, split.day)
  }

  prove every item: Name {
    visits[..1].sum(each => setting.needed(each.basket, item)) == setting.needed(split.early, item)
  }

  prove every item: Name {
    visits[..2].sum(each => setting.needed(each.basket, item))
      == setting.needed(question.basket, item)
  }

  prove if split.rest.is_empty() {
    every item: Name { setting.needed(split.rest, item) == 0 }
  }
}

proof fn parts_are_in_outlook(
  setting: Setting,
  state: State,
  basket: Basket,
  outlook: Outlook,
  needs: Needs,
) {
  require outlooks.is_faithful(outlook, setting, state, needs)
  require every item: Name { (needs.get(item) else 0) == setting.needed(basket, item) }

  claim every line in basket.entry_list() {
    every day: Day {
      if setting.can_keep_one(state, line.key, day) {
        outlook.today <= day
          and has_room(outlook.diary, day, false)
          and splits.can_send_one(setting.network.catalog, outlook, line.key, day)
      }
    }
  }

  prove every product, _ in basket {
    every item: Name {
      needs.has(item) or units_in(setting.network.catalog, product, item) == 0
    }
  } by {
    basket_needs_each_product(setting.network.catalog, basket, product, item)
  }
}
