// What the steps of a move tell each other.
part of moves

spec fn adds_no_stops(before: State, after: State) -> Bool {
  every depot: Name, date: Date {
    after.workload(depot, date).stops <= before.workload(depot, date).stops
      and after.workload(depot, date).collections <= before.workload(depot, date).collections
  }
}

spec fn has_added_stops(
  before: State,
  after: State,
  depot: Name,
  visits: [Visit],
  to: Date,
) -> Bool {
  after.workload(depot, to).stops == before.workload(depot, to).stops + visits.size
    and after.workload(depot, to).collections
      == before.workload(depot, to).collections + visits.count(visit => visit.collect)
    and every other: Name, date: Date {
      other == depot and date == to or after.workload(other, date) == before.workload(other, date)
    }
}

spec fn Options.are_true_of(self, setting: Setting, state: State, needs: Needs) -> Bool {
  depot = setting.network.depots.get(setting.depot) else return false
  today = depot.time_zone.today(setting.now)
  @first_day >= today
    and @goods.last_day == today + setting.network.horizon_days
    and identical(@diary.crew, depot.crew)
    and (every day: Day {
      day < today
        or (@diary.booked.get(day) else no_work) == state.workload(setting.depot, date_of(day))
    })
    and every source in @goods.sources {
      outlooks.has_true_loads(source, setting, state.books(), needs, @goods.last_day)
    }
}

spec fn Options.would_allow(self, visits: [Visit], needs: Needs, day: Day) -> Bool {
  capacity = @diary.crew.capacity(day)
  booked = @diary.booked.get(day) else no_work
  collections = visits.count(visit => visit.collect)
  @first_day <= day <= @goods.last_day
    and booked.stops + visits.size <= capacity.stops
    and (collections == 0 or booked.collections + collections <= capacity.collections)
    and every item, units in needs { units <= @goods.most(item, day) }
}
