// Which visit each of a pick's units is for. The picks that are read here always say.
import time { Date }
import ./calendar { Day }
import ./names { Name }
import ./network { Network }
import ./old_data
import ./state { Pick, Portion, State }
import ./terms { units_picked }

pub fn picks_of(network: Network, state: State, order: Name) -> List<Pick> {
  old_data.with_portions(network, state, order, state.picks_of(order))
}

// Gives each order that has any picks, with all of them.
pub fn each_order_with_picks(network: Network, state: State, look_at: fn(Name, [Pick])) {
  state.each_order_with_picks((order, picks) => {
    look_at(order, old_data.with_portions(network, state, order, picks))
  })
}

spec fn leaves_the_same(before: State, after: State) -> Bool {
  every warehouse: Name, item: Name, today: Day, day: Int {
    after.books().left_on(warehouse, item, today, day)
      == before.books().left_on(warehouse, item, today, day)
  }
}

// The units that were for the visit on `from` stay on their trucks, and are for the one on `to`.
pub fn redate(edit state: State, order: Name, from: Date, to: Date) {
  claim state.only_repicks(order, old state) and leaves_the_same(old state, state)
  claim every item: Name {
    units_picked(state, order, item) == units_picked(old state, order, item)
  }

  for pick in state.picks_of(order) {
    invariant state.only_repicks(order, old state) and leaves_the_same(old state, state)

    portions = pick.portions.map(portion => Portion {
      ..portion,
      visit: if portion.visit == from { to } else { portion.visit },
    })

    if portions != pick.portions { state.set_portions(order, pick, portions) }
  }
}
