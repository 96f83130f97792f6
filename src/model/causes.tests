// What the model says that a quote waits for, or why it has no date.
import ../catalog { Basket }
import ../waits { Blocker, Cause, Wait }
import ./model { Model }
import ./world { Depot, horizon, items, Site, units_needed }

// The units of an item that a basket needs. Only those that are free by `free_by` can meet it.
data Demand { depot: Depot, item: Text, units: Int, free_by: Int }

fn Model.demand(self, depot: Depot, basket: Basket, item: Str) -> Demand {
  Demand { depot, item, units: units_needed(basket, item), free_by: @last_day() }
}

// The units at one warehouse that can meet the demand, and that the crew can have by `delivery`.
fn Model.free_from(self, site: Site, demand: Demand, delivery: Int) -> Int {
  free = max(@spare(site, demand.item, demand.free_by), 0)
  min(free, @most_from(site, demand.depot, demand.item, delivery))
}

fn Model.can_meet(self, demand: Demand, delivery: Int) -> Bool {
  Site.all.sum(site => @free_from(site, demand, delivery)) >= demand.units
}

// The first day on which enough of the item is free, anywhere, for a delivery on `together`.
fn Model.day_in_stock(self, demand: Demand, together: Int) -> Int {
  @first_day(demand.depot, day => @can_meet(Demand { ..demand, free_by: day }, together))
    else panic("no stock")
}

// The units that the crew can have on the day of `arrival`, leaving out those that would only just
// make it and aren't yet free on `day`.
fn Model.ready_from(self, site: Site, demand: Demand, arrival: Int, day: Int) -> Int {
  so_far = Demand { ..demand, free_by: min(day, demand.free_by) }
  max(@free_from(site, demand, arrival - 1), @free_from(site, so_far, arrival))
}

fn Model.is_ready(self, demand: Demand, arrival: Int, day: Int) -> Bool {
  Site.all.sum(site => @ready_from(site, demand, arrival, day)) >= demand.units
}

// On the last day that an item is blamed for, what's free of it couldn't keep the date.
pub fn is_fair(model: Model, depot: Depot, basket: Basket, together: Int, wait: Wait) -> Bool {
  item = wait.item else return true
  in_stock = model.day_in_stock(model.demand(depot, basket, item), together)
  model.today(depot.clock) + wait.days <= in_stock
}

// Every true account of the days until `together`. It follows the units that come first, unless
// that would blame an item that's in stock for the date, and then it follows those in stock first.
pub fn accounts(
  model: Model,
  depot: Depot,
  basket: Basket,
  collect: Bool,
  together: Int,
) -> List<List<Wait>> {
  demands = items.map(item => model.demand(depot, basket, item))
  in_stock =
    demands.map(demand => Demand { ..demand, free_by: model.day_in_stock(demand, together) })
  soonest = model.accounts_of(depot, demands, collect, together).filter(waits => {
    waits.all(wait => in_stock.all(demand => {
      wait.item != demand.item or model.today(depot.clock) + wait.days <= demand.free_by
    }))
  })

  if not soonest.is_empty() { return soonest }
  model.accounts_of(depot, in_stock, collect, together)
}

// There's more than one if items or trucks tie.
fn Model.accounts_of(
  self,
  depot: Depot,
  demands: [Demand],
  collect: Bool,
  together: Int,
) -> List<List<Wait>> {
  today = @today(depot.clock)
  arrival =
    @first_day(depot, day => demands.all(demand => @can_meet(demand, day))) else panic("no goods")
  ready = @first_day(depot, day => demands.all(demand => @is_ready(demand, arrival, day)))
    else panic("no stock")

  var accounts = List<List<Wait>>()
  for demand in demands {
    is_last = arrival == today
      or not @can_meet(demand, arrival - 1)
        and (ready == today or not @is_ready(demand, arrival, ready - 1))
    if not is_last { continue }

    for site in Site.all {
      sooner = @free_from(site, demand, arrival - 1)
      if arrival > today and @ready_from(site, demand, arrival, ready) == sooner { continue }

      missed_cutoff = @has_truck(site, depot, @today(site))
        and @local_hour(site) % 24 >= site.cutoff_hour
        and @is_ready(demand, arrival, @today(site))
      causes: List<Cause> = List.filled_by(together - today, at => {
        day = today + at
        if day >= arrival {
          return @obstacle(depot, collect, day) else panic("a day with room")
        }

        if day < ready { return :stock }
        if day >= arrival - @transit(site, depot) { return :transit }
        if missed_cutoff { :cutoff } else { :truck }
      })

      accounts.push(causes.group_by(cause => cause).map((cause, days) => Wait {
        cause,
        days: days.size,
        item: if cause is :stock { demand.item } else { none },
      }))
    }
  }

  accounts
}

// Whether this is what keeps a basket from having any date.
pub fn is_blocker(
  model: Model,
  depot: Depot,
  basket: Basket,
  collect: Bool,
  blocker: Blocker,
) -> Bool {
  last_day = model.today(depot.clock) + horizon
  sites = model.sites(depot)
  unmade = items.filter(item => {
    sites.sum(site => max(model.spare(site, item, last_day), 0)) < units_needed(basket, item)
  })

  if blocker.item is some(item) {
    if not unmade.is_empty() { return blocker.cause is :stock and unmade.has(item) }
    return blocker.cause is :truck and not model.has_enough(depot, basket, item, last_day)
  }

  arrival = model.first_day(depot, day => model.has_goods(depot, basket, day)) else return false
  obstacles =
    List.filled_by(last_day - arrival + 1, at => model.obstacle(depot, collect, arrival + at))
  closest_first: [Cause; 3] = [:collections_full, :crew_full, :crew_off]
  closest_first.first_where(cause => obstacles.has(cause)) == blocker.cause
}
