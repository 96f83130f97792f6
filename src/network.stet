// The operator's file: what's for sale, and the warehouses, trucks and crews that deliver it.
import json { Json }
import settings
import server/config
import ./calendar { TimeZone }
import ./catalog { Catalog }
import ./crews { Crew }
import ./names { Name, Quantity }
import ./rejection { Rejection }
import ./trucks { Route, Warehouse }

pub type PostalCode = Text where 1 <= it.size <= 16, "must be 1 to 16 characters"

// The form in which postal codes are compared.
pub fn plain_code(postal_code: PostalCode) -> Text { postal_code.trim().upper_ascii() }

// How many days ahead a delivery can be promised.
pub type Horizon = Int where 1 <= it <= 1_000

// Where a crew starts its day. Goods come from the first of `trucks` that has them in time.
pub data Depot {
  time_zone: TimeZone,
  postal_prefixes: List<PostalCode>,
  trucks: List<Route>,
  crew: Crew,
}

pub data NetworkFile is Json {
  horizon_days: Horizon = 365,
  items: Set<Name>,
  bundles: Map<Name, Map<Name, Quantity>> = Map(),
  warehouses: Map<Name, Warehouse>,
  depots: Map<Name, Depot>,
}

// Every name in a Network refers to something that's in it.
pub type Network {
  pub readonly horizon_days: Horizon,
  pub readonly catalog: Catalog,
  pub readonly warehouses: Map<Name, Warehouse>,
  pub readonly depots: Map<Name, Depot>,
  depot_by_prefix: Map<Text, Name>,
}
  claim every _, depot in @depots { has_sound_trucks(depot, @warehouses) }
  claim is_index_of(@depot_by_prefix, @depots)

spec fn Depot.lists(self, key: Str) -> Bool {
  any prefix in @postal_prefixes { prefix.upper_ascii() == key }
}

spec fn is_index_of(index: Map<Text, Name>, depots: Map<Name, Depot>) -> Bool {
  (every key, name in index { depots.get(name) is some(depot) and depot.lists(key) })
    and every _, depot in depots {
      every prefix in depot.postal_prefixes { index.has(prefix.upper_ascii()) }
    }
}

// Each route is from a different warehouse. With two, that warehouse's stock would be counted
// twice.
pub spec fn has_sound_trucks(depot: Depot, warehouses: Map<Name, Warehouse>) -> Bool {
  depot.trucks.all_distinct(route => route.from)
    and every route in depot.trucks { warehouses.has(route.from) }
}

pub data Mistake { message: LogLine }

pub fn Network.new(take file: NetworkFile) -> Network fails Mistake {
  catalog = Catalog { items: file.items, bundles: file.bundles }
  check_bundles(catalog)
  for name, depot in file.depots { check_trucks(name, depot, file.warehouses) }

  Network {
    horizon_days: file.horizon_days,
    catalog,
    warehouses: file.warehouses,
    depots: file.depots,
    depot_by_prefix: index_prefixes(file.depots),
  }
}

pub fn load(path: Path) -> Network {
  Network(settings.json_file<NetworkFile>(path)) catch Mistake { message } {
    fail config.invalid("--network", message)
  }
}

fn check_bundles(catalog: Catalog) {
  for bundle, parts in catalog.bundles {
    if catalog.items.has(bundle) {
      fail Mistake { message: "{bundle} is both an item and a bundle" }
    }

    if parts.is_empty() { fail Mistake { message: "the bundle {bundle} is empty" } }
    for item, _ in parts {
      if not catalog.items.has(item) {
        fail Mistake { message: "the bundle {bundle} has {item}, which isn't an item" }
      }
    }
  }
}

fn check_trucks(name: Name, depot: Depot, warehouses: Map<Name, Warehouse>) {
  claim if succeeds { has_sound_trucks(depot, warehouses) }

  var seen = Set<Name>()
  for at, route in depot.trucks {
    invariant every earlier in depot.trucks[..at] {
      seen.has(earlier.from) and warehouses.has(earlier.from)
    }

    invariant depot.trucks[..at].all_distinct(earlier => earlier.from)

    if not warehouses.has(route.from) {
      fail Mistake { message: "{name} has trucks from {route.from}, which isn't a warehouse" }
    }

    if not seen.add(route.from) {
      fail Mistake { message: "{name} lists the trucks from {route.from} twice" }
    }
  }
}

fn index_prefixes(depots: Map<Name, Depot>) -> Map<Text, Name> {
  claim if succeeds { is_index_of(result, depots) }

  var index = Map<Text, Name>()
  for name, depot in depots {
    invariant every key, owner in index { depots.get(owner) is some(found) and found.lists(key) }

    spec before = index
    for at, prefix in depot.postal_prefixes {
      invariant every key, _ in before { index.has(key) }
      invariant every done in depot.postal_prefixes[..at] { index.has(done.upper_ascii()) }

      key = prefix.upper_ascii()
      if index.has(key) {
        fail Mistake { message: "the postal prefix {prefix} is listed twice" }
      }

      index[key] = name
    }
  }

  index
}

// The depot with the longest prefix that matches. Case and surrounding spaces are ignored.
pub fn Network.depot_for(self, postal_code: PostalCode) -> Name? {
  spec plain = postal_code.trim().upper_ascii()
  claim if result is some(name) {
    @depots.get(name) is some(depot) and any size in 1..=plain.size {
      depot.lists(plain.first_bytes(size)) and every longer in size + 1..=plain.size {
        every _, other in @depots { not other.lists(plain.first_bytes(longer)) }
      }
    }
  }

  claim if result is none {
    every size in 1..=plain.size {
      every _, depot in @depots { not depot.lists(plain.first_bytes(size)) }
    }
  }

  code = plain_code(postal_code)
  for size in reverse 1..code.size + 1 {
    invariant every longer in size..code.size + 1 {
      not @depot_by_prefix.has(code.first_bytes(longer))
    }

    if @depot_by_prefix.get(code.first_bytes(size)) is some(depot) { return depot }
  }

  none
}

// The warehouse that a request about one of its shelves names.
pub fn Network.warehouse_for(self, warehouse: Name, item: Name) -> read Warehouse {
  if not @catalog.items.has(item) { fail Rejection.unknown_item }
  @warehouses.get(warehouse) else fail Rejection.unknown_warehouse
}

pub fn Network.route(self, warehouse: Name, depot: Name) -> read Route? {
  @depots[depot].trucks.first_where(route => route.from == warehouse)
}
