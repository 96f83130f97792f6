// Finds the part of a basket that can come sooner than the whole.
import ./calendar { Day }
import ./catalog { Basket, Catalog, Needs }
import ./crews { has_room }
import ./names { Name, Quantity }
import ./promise { Outlook }

// `early` comes on `day`. The rest comes when the whole basket could have, and so does the
// collection. There's stock for it then, since the two visits take no more than the whole would.
pub data Split { day: Day, early: Basket, rest: Basket }

// `parts` is what one of the product needs.
data Line { product: Name, quantity: Quantity, parts: Needs }

// Looks for the first day before `together` on which anything can be delivered.
pub fn find(catalog: Catalog, outlook: Outlook, basket: Basket, together: Day) -> Split? {
  claim succeeds == every product, _ in basket { catalog.sells(product) }
  claim if succeeds and result is some(split) {
    outlook.today <= split.day < together and has_room(outlook.diary, split.day, false)
  }

  lines = basket.map((product, quantity) => Line {
    product,
    quantity,
    parts: catalog.needs(Map.of_pairs([(product, 1)])),
  })

  for day in outlook.today..together {
    if outlook.diary.obstacle(day, false) is not none { continue }
    (early, rest) = divide(outlook, lines, day)
    if not early.is_empty() { return Split { day, early, rest } }
  }

  none
}

// Returns what can be delivered on `day`, and what can't. A bundle stays whole, and products that
// share an item get it in the basket's order.
fn divide(outlook: Outlook, lines: [Line], day: Day) -> (Basket, Basket) {
  var early = Map<Name, Quantity>(), rest = Map<Name, Quantity>(), taken = Needs()
  for line in lines {
    var count: Int = line.quantity
    for item, units in line.parts {
      count = min(count, (outlook.units_for(item, day) - (taken.get(item) else 0)) / units)
    }

    for item, units in line.parts { taken.get_or_insert(item, 0) += count * units }
    if count > 0 { early[line.product] = count }
    if count < line.quantity { rest[line.product] = line.quantity - count }
  }

  (early, rest)
}
