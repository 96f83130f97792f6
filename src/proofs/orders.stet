// Why booking an order's visits one after another does what `book` claims.
part of orders

// What the visits leave for those that come after them.
spec fn leaves_the_rest(setting: Setting, before: Books, after: Books, visits: [Visit]) -> Bool {
  every item: Name, day: Day {
    setting.available(after, item, day)
      >= setting.available(before, item, day) - setting.needed_for(visits, item)
  }
}

proof fn one_visit(setting: Setting, visit: Visit) {
  claim every item: Name {
    setting.needed_for([visit], item) == setting.needed(visit.basket, item)
  }

  claim every item: Name, day: Day {
    setting.needed_by([visit], item, day)
      == if visit.day() <= day { setting.needed(visit.basket, item) } else { 0 }
  }
}

proof fn visits_add_up(
  setting: Setting,
  order: Name,
  first: State,
  before: State,
  after: State,
  visits: [Visit],
  at: Int,
) {
  require 0 <= at < visits.size
  require setting.has_goods_for(order, first, before, visits[..at]),
    setting.has_goods_for(order, before, after, [visits[at]])
  require setting.has_stops_for(first, before, visits[..at]),
    setting.has_stops_for(before, after, [visits[at]])
  require leaves_the_rest(setting, first.books(), before.books(), visits[..at])
  require leaves_the_rest(setting, before.books(), after.books(), [visits[at]])
  claim setting.has_goods_for(order, first, after, visits[..at + 1])
  claim setting.has_stops_for(first, after, visits[..at + 1])
  claim leaves_the_rest(setting, first.books(), after.books(), visits[..at + 1])

  one_visit(setting, visits[at])
}

proof fn next_visit_fits(setting: Setting, first: State, state: State, visits: [Visit], at: Int) {
  require 0 <= at < visits.size
  require setting.has_stops_for(first, state, visits[..at])
  require leaves_the_rest(setting, first.books(), state.books(), visits[..at])
  claim if setting.can_keep_all(first, visits) {
    setting.can_keep(state, visits[at].basket, visits[at].collect, visits[at].day())
  }

  if setting.can_keep_all(first, visits) {
    prove every earlier in visits[..at] { earlier.date != visits[at].date }
    prove every item: Name {
      setting.needed_for(visits[..at + 1], item)
        == setting.needed_for(visits[..at], item) + setting.needed(visits[at].basket, item)
    }
  }
}

proof fn order_is_ignored(
  setting: Setting,
  order: Name,
  before: State,
  after: State,
  a: [Visit],
  b: [Visit],
) {
  require is_permutation(a, b)
  require setting.has_goods_for(order, before, after, a), setting.has_stops_for(before, after, a)
  claim setting.has_goods_for(order, before, after, b) and setting.has_stops_for(before, after, b)
}
