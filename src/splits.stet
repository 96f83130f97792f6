// Finds the part of a basket that can come sooner than the whole.
part proofs/splits

import ./calendar { Day }
import ./catalog { Basket, Catalog, Needs, units_in }
import ./crews { has_room }
import ./names { Name, Quantity }
import ./promise { Outlook }

// `early` comes on `day`. The rest comes when the whole basket could have, and so does the
// collection. There's stock for it then, since the two visits take no more than the whole would.
pub data Split { day: Day, early: Basket, rest: Basket }

// `parts` is what one of the product needs.
data Line { product: Name, quantity: Quantity, parts: Needs }

spec fn Line.is_from(self, catalog: Catalog) -> Bool {
  every item: Name {
    (@parts.get(item) else 0) == units_in(catalog, @product, item)
  }
}

// Nothing is added or lost, whether it's counted by product or by item.
pub spec fn add_up_to(catalog: Catalog, early: Basket, rest: Basket, basket: Basket) -> Bool {
  (every product: Name {
    (early.get(product) else 0) + (rest.get(product) else 0) == (basket.get(product) else 0)
  })
    and every item: Name {
      catalog.units_needed(early, item) + catalog.units_needed(rest, item)
        == catalog.units_needed(basket, item)
    }
}

pub spec fn can_send(catalog: Catalog, outlook: Outlook, basket: Basket, day: Day) -> Bool {
  every item: Name {
    catalog.units_needed(basket, item) <= outlook.goods.most(item, day)
  }
}

pub spec fn can_send_one(catalog: Catalog, outlook: Outlook, product: Name, day: Day) -> Bool {
  every item: Name {
    units_in(catalog, product, item) <= outlook.goods.most(item, day)
  }
}

// A first visit of `early` on `first_day` brings the basket's product at `at` by `day`, or else
// brings one that's listed before it.
pub spec fn puts_first(basket: Basket, at: Int, day: Day, early: Basket, first_day: Day) -> Bool {
  any lead, line in basket.entry_list() {
    early.has(line.key) and (lead < at or lead == at and first_day <= day)
  }
}

// A basket lists what matters most first. The split is on the earliest day for the first product
// that can come before `together`.
pub fn find(catalog: Catalog, outlook: Outlook, basket: Basket, together: Day) -> Split? {
  proved require together <= outlook.goods.last_day
  claim succeeds == every product, _ in basket { catalog.sells(product) }
  claim if succeeds and result is some(split) {
    outlook.today <= split.day < together
      and has_room(outlook.diary, split.day, false)
      and not split.early.is_empty()
      and add_up_to(catalog, split.early, split.rest, basket)
      and can_send(catalog, outlook, split.early, split.day)
  }

  claim if succeeds {
    every at, line in basket.entry_list() {
      every day in outlook.today..together {
        if has_room(outlook.diary, day, false) and can_send_one(catalog, outlook, line.key, day) {
          result is some(split) and puts_first(basket, at, day, split.early, split.day)
        }
      }
    }
  }

  lines = basket.map((product, quantity) => Line(catalog, product, quantity))
  for at, line in lines {
    invariant every done in 0..at {
      every day in outlook.today..together {
        not has_room(outlook.diary, day, false)
          or not can_send_one(catalog, outlook, basket.entry_list()[done].key, day)
      }
    }

    proof parts_are_one_product(catalog, outlook, line)
    if outlook.earliest(line.parts, false) is some(day) and day < together {
      (early, rest) = divide(outlook, lines, day, proof_only(catalog), proof_only(basket))
      prove puts_first(basket, at, day, early, day)
      return Split { day, early, rest }
    }
  }

  none
}

fn Line.new(catalog: Catalog, product: Name, quantity: Quantity) -> Line {
  claim succeeds == catalog.sells(product)
  claim if succeeds {
    result.product == product and result.quantity == quantity and result.is_from(catalog)
  }

  var one = Map<Name, Quantity>()
  one[product] = 1
  Line { product, quantity, parts: catalog.needs(one) }
}

// Returns what can be delivered on `day`, and what can't. A bundle stays whole, and products that
// share an item get it in the basket's order.
fn divide(
  outlook: Outlook,
  lines: [Line],
  day: Day,
  catalog: ProofOnly<Catalog>,
  basket: ProofOnly<Basket>,
) -> (Basket, Basket) {
  proved require lines.size == basket.size
  proved require every at, line in lines {
    line.is_from(catalog)
      and line.product == basket.entry_list()[at].key
      and line.quantity == basket.entry_list()[at].value
  }

  claim add_up_to(catalog, result.0, result.1, basket) and can_send(catalog, outlook, result.0, day)
  claim every at, line in basket.entry_list() {
    if can_send_one(catalog, outlook, line.key, day) { puts_first(basket, at, day, result.0, day) }
  }

  var early = Map<Name, Quantity>(), rest = Map<Name, Quantity>(), taken = Needs()
  spec entries = basket.entry_list()
  for at, line in lines {
    invariant early.size <= at and rest.size <= at
    invariant every product: Name {
      if early.has(product) or rest.has(product) {
        any i in 0..at { entries[i].key == product }
      }
    }

    invariant every i in 0..at {
      (early.get(entries[i].key) else 0) + (rest.get(entries[i].key) else 0) == entries[i].value
    }

    invariant every item: Name {
      (taken.get(item) else 0) == catalog.units_needed(early, item)
    }

    invariant every item: Name { (taken.get(item) else 0) <= outlook.goods.most(item, day) }
    invariant every item: Name {
      catalog.units_needed(early, item) + catalog.units_needed(rest, item)
        == entries[..at].sum(done => done.value * units_in(catalog, done.key, item))
    }

    // A product that could be sent is left out only if one before it has taken its units.
    invariant every i in 0..at {
      if can_send_one(catalog, outlook, entries[i].key, day) {
        puts_first(basket, i, day, early, day)
      }
    }

    prove not early.has(line.product) and not rest.has(line.product)
    count = line.take_units(outlook, edit taken, day)
    prove if early.is_empty() and can_send_one(catalog, outlook, line.product, day) { count > 0 }
    prove early.is_empty() or early.has(early.entry_list()[0].key)
    spec before = early
    add_line(edit early, line.product, count, catalog)
    prove every i in 0..=at {
      if puts_first(basket, i, day, before, day) { puts_first(basket, i, day, early, day) }
    }

    add_line(edit rest, line.product, line.quantity - count, catalog)
    prove every item: Name {
      entries[..at + 1].sum(done => done.value * units_in(catalog, done.key, item))
        == entries[..at].sum(done => done.value * units_in(catalog, done.key, item))
          + line.quantity * units_in(catalog, line.product, item)
    }
  }

  (early, rest)
}

fn add_line(
  edit basket: Map<Name, Quantity>,
  product: Name,
  count: Int,
  catalog: ProofOnly<Catalog>,
) {
  proved require count >= 0 and not basket.has(product)
  claim basket.size == (old basket).size + min(count, 1)
  claim (basket.get(product) else 0) == count
  claim every other: Name {
    other == product or basket.get(other) == (old basket).get(other)
  }

  claim every item: Name {
    catalog.units_needed(basket, item)
      == catalog.units_needed(old basket, item) + count * units_in(catalog, product, item)
  }

  if count > 0 { basket[product] = count }
}

// Adds to `taken` the units of as many of the product as there's stock for, and returns how many.
fn Line.take_units(self, outlook: Outlook, edit taken: Needs, day: Day) -> Int {
  proved require every item: Name { (taken.get(item) else 0) <= outlook.goods.most(item, day) }
  proved require every _, units in @parts { units >= 0 }
  claim 0 <= result <= @quantity
  claim every item: Name {
    (taken.get(item) else 0) == ((old taken).get(item) else 0) + result * (@parts.get(item) else 0)
      and (taken.get(item) else 0) <= outlook.goods.most(item, day)
  }

  claim result > 0 or any item, units in @parts {
    ((old taken).get(item) else 0) + units > outlook.goods.most(item, day)
  }

  var count: Int = @quantity
  for item, units in @parts {
    invariant every done, each in @parts {
      _rest.has(done) or (taken.get(done) else 0) + count * each <= outlook.goods.most(done, day)
    }

    count = min(count, (outlook.goods.units_for(item, day) - (taken.get(item) else 0)) / units)
  }

  for item, units in @parts { taken.get_or_insert(item, 0) += count * units }
  count
}
