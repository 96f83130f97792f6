// What the saved tables hold.
part of state

// A canceled order is remembered, so that a late copy of its booking doesn't bring it back.
pub type Order = booked(Booking) | canceled

pub data Booking { postal_code: PostalCode, depot: Name, visits: List<Visit>, moved: Moved? = none }

// An order's latest move, with the revision that it made, and the visits as they were first booked.
pub data Moved { revision: Size, from: Date, to: Date, first_visits: List<Visit> }

pub fn Booking.revision(self) -> Size { @moved?.revision else 0 }

pub fn Booking.first_visits(self) -> [Visit] {
  if @moved is some(moved) { moved.first_visits } else { @visits }
}

// Each visit keeps its position in the list.
pub fn Booking.after_move(self, from: Date, to: Date) -> Booking {
  Booking {
    ..self,
    visits: @visits.map(visit => Visit {
      ..visit,
      date: if visit.date == from { to } else { visit.date },
    }),
    moved: Moved { revision: @revision() + 1, from, to, first_visits: copy @first_visits() },
  }
}

// It's the next revision, and differs in nothing else but its dates.
pub fn Booking.is_move_of(self, before: Booking) -> Bool {
  @revision() == before.revision() + 1
    and @postal_code == before.postal_code
    and @depot == before.depot
    and @first_visits() == before.first_visits()
    and @visits.size == before.visits.size
    and every at, visit in @visits {
      visit.basket == before.visits[at].basket and visit.collect == before.visits[at].collect
    }
}

// One call at the customer's door.
pub data Visit { date: Date, basket: Basket, collect: Bool }

pub spec fn Visit.day(self) -> Day { @date.day_number() }

// Units that an order needs to be on a truck, and that haven't left the warehouse yet.
pub data Pick {
  warehouse: Name,
  depot: Name,
  item: Name,
  truck: Date,
  units: Size,
  portions: List<Portion> = [],  // They add up to `units`, but older builds saved none.
}

// The units of a pick that are for the visit on one date.
pub data Portion { visit: Date, units: Size }

// What an order has shipped on one truck.
pub data Load { items: Needs, arrivals: Arrivals }

// When a load reaches the crew, by the position in its booking of each visit that it's for.
pub type Arrivals = Map<Size, Date>

pub type PickKey = (Name, Name, Date, Name)  // order, warehouse, truck and item

pub fn Pick.key(self, order: Name) -> PickKey { (order, @warehouse, @truck, @item) }

data Total { units: Size }
