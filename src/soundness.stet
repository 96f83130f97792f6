// What can be wrong with a pick. One that gives its visit no cause to be at risk is sound.
import time { Date }
import ./calendar { Day }
import ./names { Name }
import ./network { Network }
import ./portions
import ./protocol { Risk }
import ./state { Pick, State }
import ./terms { arrives_by }

// The pick's truck no longer runs, or is no longer in time.
pub fn misses_visit(network: Network, pick: Pick, visit: Date) -> Bool {
  claim result == not arrives_by(network, pick, visit)

  warehouse = network.warehouses[pick.warehouse]
  truck = pick.truck.day_number()
  route = network.route(pick.warehouse, pick.depot) else return true
  not route.runs_on(warehouse, truck) or truck + route.transit_days > visit.day_number()
}

// Those of the order's visits on `date`.
pub fn sound_picks(
  network: Network,
  state: State,
  order: Name,
  date: Date,
  now: Moment,
) -> List<Pick> {
  claim every pick in result { arrives_by(network, pick, date) }

  var inspector = Inspector(network, now), sound = List<Pick>()
  for pick in portions.picks_of(network, state, order) {
    if pick.portions.any(portion => portion.visit == date)
        and inspector.causes(network, state, pick, date).is_empty() {
      sound.push(pick)
    }
  }

  sound
}

// Finds what's wrong with picks, and works out each shelf's shortages only once.
pub type Inspector {
  today_at: Map<Name, Day>,
  short_trucks: Map<(Name, Name), Set<Day>> = Map(),  // by warehouse and item
}

pub fn Inspector.new(network: Network, now: Moment) -> Inspector {
  today_at = Map.of_pairs(network.warehouses.map((name, site) => (name, site.time_zone.today(now))))
  Inspector { today_at }
}

pub fn Inspector.causes(
  edit self,
  network: Network,
  state: State,
  pick: Pick,
  visit: Date,
) -> List<Risk> {
  claim if result.is_empty() { arrives_by(network, pick, visit) }

  (today, truck) = (@today_at[pick.warehouse], pick.truck.day_number())
  is_short = @short_trucks
    .get_or_insert_by((pick.warehouse, pick.item), () => {
      state.ledger(pick.warehouse, pick.item, today).short_trucks()
    })
    .has(truck)

  var causes = List<Risk>()
  if is_short { causes.push(:stock) }
  if truck < today or misses_visit(network, pick, visit) { causes.push(:truck) }
  causes
}
