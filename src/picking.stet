// Chooses the warehouses and trucks for a visit's goods, and promises those units to its order.
part proofs/picking

import ./calendar { date_of, Day, first_possible_day, last_possible_day }
import ./catalog { Needs }
import ./names { Name }
import ./outlooks { has_true_loads }
import ./promise { Goods }
import ./state { Books, Pick, PickKey, PickRow, Portion, raises_row, State }
import ./terms { Lane, Setting, units_picked }
import ./trucks { Route }

// The order has been given just `units(item)` of each item, in time for `day`. No other order has
// lost anything by it, and no more than those units have stopped being available.
pub spec fn has_reserved(
  setting: Setting,
  order: Name,
  before: State,
  after: State,
  day: Day,
  units: pure fn(Name) -> Int,
) -> Bool {
  after.only_adds_picks_to(order, before)
    and setting.orders_stay_covered(before.books(), after.books())
    and (every item: Name {
      units_picked(after, order, item) == units_picked(before, order, item) + units(item)
    })
    and (every item: Name, due: Day {
      setting.units_in_time(after, order, item, due)
        >= setting.units_in_time(before, order, item, due)
          + if day <= due { units(item) } else { 0 }
    })
    and every item: Name, due: Day {
      setting.available(after.books(), item, due)
        >= setting.available(before.books(), item, due) - units(item)
    }
}

pub fn reserve(
  edit state: State,
  order: Name,
  depot: Name,
  goods: Goods,
  needs: Needs,
  day: Day,
  setting: ProofOnly<Setting>,
) {
  proved require day <= goods.last_day
  proved require every source in goods.sources {
    has_true_loads(source, setting, state.books(), needs, goods.last_day)
  }

  claim has_reserved(setting, order, old state, state, day, item => needs.get(item) else 0)

  picks = plan_picks(goods, depot, needs, day)
  for at, pick in picks {
    invariant every later in at..picks.size { is_spare(setting, state.books(), picks[later]) }
    invariant has_reserved(
      setting,
      order,
      old state,
      state,
      day,
      item => picks[..at].sum(done => done.units_of(item)),
    )

    spec before = state
    reserve_pick(edit state, order, pick, day, setting)
    proof reserves_add_up(setting, order, old state, before, state, day, picks, at)
  }
}

// This is `add_pick`, with what it means for a pick of spare units.
fn reserve_pick(edit state: State, order: Name, pick: Pick, day: Day, setting: ProofOnly<Setting>) {
  proved require is_spare(setting, state.books(), pick)
  proved require setting.is_in_time(pick.warehouse, pick.day(), day)
  claim has_reserved(setting, order, old state, state, day, item => pick.units_of(item))
  claim others_stay_spare(setting, (old state).books(), state.books(), pick)

  spec before = state
  state.add_pick(order, pick)
  proof pick_is_counted(setting, order, before, state, pick)
  proof spare_pick_harms_nobody(setting, before.books(), state.books(), pick)
  proof pick_is_brought(setting, order, pick, day)
}

// What has to go on which truck, for a delivery on `day`.
fn plan_picks(goods: Goods, depot: Name, needs: Needs, day: Day) -> List<Pick> {
  claim every pick in result { needs.has(pick.item) and is_from(goods, day, pick) }
  claim result.all_distinct(pick => (pick.warehouse, pick.item))
  claim every item: Name {
    result.sum(pick => pick.units_of(item)) == (needs.get(item) else 0)
  }

  var picks = List<Pick>()
  for item, units in needs {
    invariant every pick in picks {
      needs.has(pick.item) and not _rest.has(pick.item) and is_from(goods, day, pick)
    }

    picks.append(plan_item(goods, depot, item, units, day))
  }

  picks
}

fn plan_item(goods: Goods, depot: Name, item: Name, units: Int, day: Day) -> List<Pick> {
  claim every pick in result { pick.item == item and is_from(goods, day, pick) }
  claim result.all_distinct(pick => pick.warehouse)
  claim every each: Name {
    result.sum(pick => pick.units_of(each)) == if each == item { units } else { 0 }
  }

  var picks = List<Pick>()
  shares = goods.shares(item, units, day)
  for at, share in shares {
    invariant every pick in picks {
      every later in at..shares.size { goods.sources[later].warehouse != pick.warehouse }
    }

    invariant every each: Name {
      picks.sum(pick => pick.units_of(each)) == if each == item { shares[..at].sum() } else { 0 }
    }

    if share == 0 { continue }
    source = goods.sources[at]
    truck = source.trucks.last_truck_for(day) else panic("a share has a truck")
    picks.push(Pick {
      warehouse: source.warehouse,
      depot,
      item,
      truck: date_of(truck),
      units: share,
      portions: [Portion { visit: date_of(day), units: share }],
    })
  }

  picks
}
