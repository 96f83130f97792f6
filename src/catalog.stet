// What's for sale. Warehouses stock items, and a product is one item or a bundle of them.
import ./names { Name, Quantity }
import ./rejection { Rejection }

const max_basket_products = 50

// How many of each product the customer wants.
pub type Basket = Map<Name, Quantity>
  where it.size <= max_basket_products, "can have 50 products at most"

// How many units of each item it takes to fill a basket.
pub type Needs = Map<Name, Int>

pub data Catalog { items: Set<Name>, bundles: Map<Name, Map<Name, Quantity>> }

// How many units of an item there are in one of a product.
pub spec fn units_in(catalog: Catalog, product: Name, item: Name) -> Int {
  if catalog.bundles.get(product) is some(parts) { return parts.get(item) else 0 }
  if product == item { 1 } else { 0 }
}

// An item is counted in full, wherever in the basket it appears.
pub spec fn Catalog.units_needed(self, basket: Map<Name, Quantity>, item: Name) -> Int {
  claim result >= 0

  basket.entry_list().sum(line => line.value * units_in(self, line.key, item))
}

pub fn Catalog.sells(self, product: Name) -> Bool { @items.has(product) or @bundles.has(product) }

pub fn Catalog.needs(self, basket: Basket) -> Needs {
  claim succeeds == every product, _ in basket { @sells(product) }
  claim if succeeds {
    every item: Name { (result.get(item) else 0) == @units_needed(basket, item) }
  }

  var needs = Needs()
  lines = basket.entry_list()
  for at, line in lines {
    invariant every item: Name {
      (needs.get(item) else 0)
        == lines[..at].sum(done => done.value * units_in(self, done.key, item))
    }

    if not @sells(line.key) { fail Rejection.unknown_product }
    @add_product(edit needs, line.key, line.value)
  }

  needs
}

fn Catalog.add_product(self, edit needs: Needs, product: Name, quantity: Quantity) {
  claim every item: Name {
    (needs.get(item) else 0)
      == ((old needs).get(item) else 0) + quantity * units_in(self, product, item)
  }

  if @bundles.get(product) is some(parts) {
    for item, units in parts { needs.get_or_insert(item, 0) += quantity * units }
  } else {
    needs.get_or_insert(product, 0) += quantity
  }
}

pub proof fn basket_needs_each_product(
  catalog: Catalog,
  basket: Basket,
  product: Name,
  item: Name,
) {
  require basket.has(product)
  claim units_in(catalog, product, item) <= catalog.units_needed(basket, item)
}
