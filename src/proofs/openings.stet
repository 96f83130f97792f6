// What the steps of a search tell each other, and the move that uses its answer.
part of openings

spec fn adds_no_stops(before: State, after: State) -> Bool {
  every depot: Name, date: Date {
    after.workload(depot, date).stops <= before.workload(depot, date).stops
      and after.workload(depot, date).collections <= before.workload(depot, date).collections
  }
}

spec fn is_true_of(outlook: Outlook, setting: Setting, state: State, needs: Needs) -> Bool {
  depot = setting.network.depots.get(setting.depot) else return false
  today = depot.time_zone.today(setting.now)
  outlook.today == today
    and outlook.goods.last_day == today + setting.network.horizon_days
    and identical(outlook.diary.crew, depot.crew)
    and (every day: Day {
      day < today
        or (outlook.diary.booked.get(day) else no_work)
          == state.workload(setting.depot, date_of(day))
    })
    and every source in outlook.goods.sources {
      outlooks.has_true_loads(source, setting, state.books(), needs, outlook.goods.last_day)
    }
}

spec fn allows(outlook: Outlook, visits: [Visit], needs: Needs, day: Day) -> Bool {
  capacity = outlook.diary.crew.capacity(day)
  booked = outlook.diary.booked.get(day) else no_work
  collections = visits.count(visit => visit.collect)
  outlook.today <= day <= outlook.goods.last_day
    and booked.stops + visits.size <= capacity.stops
    and (collections == 0 or booked.collections + collections <= capacity.collections)
    and every item, units in needs { units <= outlook.goods.most(item, day) }
}

// The visits have given up stops and units, and that has harmed nobody.
spec fn Rebooking.has_left(self, vacancy: Vacancy) -> Bool {
  identical(vacancy.visits, @visits)
    and vacancy.arrival == @arrival
    and vacancy.rest.only_replans(@order, @state)
    and adds_no_stops(@state, vacancy.rest)
    and harms_nobody(@network, @state, vacancy.rest, @now)
    and every item: Name {
      units_picked(vacancy.rest, @order, item) + (vacancy.needs.get(item) else 0)
        == units_picked(@state, @order, item)
    }
}

// The visits can have the opening's date, the picks that they keep are in time for it, and its
// goods are true of the data that they leave.
pub spec fn Rebooking.can_have(self, opening: Opening) -> Bool {
  Opening { vacancy, goods, .. } = opening
  @has_left(vacancy)
    and vacancy.fits(@setting(), @order, opening.day())
    and (every pick in vacancy.kept { arrives_by(@network, pick, opening.date) })
    and opening.day() <= goods.last_day
    and every source in goods.sources {
      outlooks.has_true_loads(
        source,
        @setting(),
        vacancy.rest.books(),
        vacancy.needs,
        goods.last_day,
      )
    }
}

// If the vacancy fits any day from `first` through `last`, one was found that's no later.
spec fn Rebooking.skips_none(
  self,
  vacancy: Vacancy,
  first: Day,
  last: Day,
  found: Opening?,
) -> Bool {
  every day: Day {
    if first <= day <= last and vacancy.fits(@setting(), @order, day) {
      found is some(opening) and opening.day() <= day
    }
  }
}

spec fn Rebooking.are_sound_picks_there_by(self, day: Day) -> Bool {
  every pick in @sound { arrives_by(@network, pick, date_of(day)) }
}

// What was found keeps no picks if `afresh` fits its day. Otherwise it keeps all the sound ones,
// unless some of them come after `first`.
spec fn Rebooking.keeps_only_if_needed(self, afresh: Vacancy, first: Day, found: Opening?) -> Bool {
  opening = found else return true
  if afresh.fits(@setting(), @order, opening.day()) { return opening.vacancy.kept.is_empty() }
  identical(opening.vacancy.kept, @sound) or not @are_sound_picks_there_by(first)
}

spec fn Rebooking.fits_either(self, a: Vacancy, b: Vacancy, found: Opening?) -> Bool {
  opening = found else return true
  a.fits(@setting(), @order, opening.day()) or b.fits(@setting(), @order, opening.day())
}
