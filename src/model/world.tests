// The model's own copy of network.json, in which three depots compete for two warehouses' stock.
// Day 0 is Monday, March 1.
import time
import ../catalog { Basket }
import ../crews { Capacity }
import ../desk { march }

pub const horizon = 14
pub const items: [Str; 4] = ["queen", "twin", "base", "pillow"]

// `summer_hour` is when daylight saving time starts there, in hours from the start of day 0 in UTC.
pub table Site | cutoff_hour: Int | utc_offset: Int | summer_hour: Int {
  reno         | 14               | -8              | 322
  dallas       | 12               | -6              | 320
}

// A depot's clocks show the same time as those of the warehouse in `clock`.
pub table Depot | postal_code: Str | clock: Site {
  oakland       | "94110"          | :reno
  napa          | "94558"          | :reno
  austin        | "78701"          | :dallas
}

// In the order in which their stock is used.
pub table sites_of(depot: Depot) -> List<Site> {
  :oakland => [:reno, :dallas]
  :napa    => [:reno]
  :austin  => [:dallas, :reno]
}

pub table usual_transit(site: Site, depot: Depot) -> Int {
  :dallas | :oakland => 5
  :reno   | :austin  => 2
  _       | _        => 1
}

pub fn has_usual_truck(site: Site, depot: Depot, day: Int) -> Bool {
  if site is :reno and day == 10 { return false }
  match (site, depot) {
    (:reno, :oakland) => day % 7 is 0 | 3
    (:reno, :napa) => day % 7 == 3
    (:reno, :austin) => day % 7 is 0 | 3 and day != 14
    (:dallas, :oakland) => day % 7 == 2
    (:dallas, :napa) => false
    (:dallas, :austin) => day % 7 == 4
  }
}

// The crew's stops and collections.
pub fn Depot.usual_capacity(self, day: Int) -> (Int, Int) {
  if self is :austin and day == 16 { return (0, 0) }
  if self is :austin and day == 20 { return (1, 1) }
  match (self, day % 7) {
    (:oakland, 1) | (:austin, 5) => (2, 1)
    (:oakland, 2) => (2, 0)
    (:oakland, 5) => (8, 4)
    (:napa, 4) => (4, 0)
    (:austin, 2) => (1, 1)
    else => (0, 0)
  }
}

pub fn units_needed(basket: Basket, item: Str) -> Int {
  queen_sets = basket.get("queen-set") else 0
  twin_sets = basket.get("twin-set") else 0
  in_bundles = match item {
    "twin" => twin_sets
    "pillow" => 2 * queen_sets + twin_sets
    else => queen_sets
  }

  in_bundles + (basket.get(item) else 0)
}

pub fn day_of(date: time.Date) -> Int { time.days_between(march(1), date) }
pub fn date_at(day: Int) -> time.Date { march(1).plus_days(day) else panic("not a date") }

// A way in which the operator's file differs from the usual one.
pub type Upset =
  | canceled(Site, Depot, Int)
  | closed(Site, Int)
  | a_day_slower(Site, Depot)
  | no_route(Site, Depot)
  | no_days(Site, Depot)
  | crew(Depot, Int, Capacity)
