// The work that's booked for each crew on each day.
part of state

pub fn State.workloads_from(self, depot: Name, first_day: Day) -> Map<Day, Workload> {
  claim every day: Day {
    if day >= first_day {
      (result.get(day) else no_work) == @workload(depot, date_of(day))
    }
  }

  rows = @workloads.all_by(it => it.day).from((depot, first_day)).under(depot).to_list()
  prove every row in rows { row.0.0 == depot }
  prove every day: Day {
    day < first_day
      or @workloads.row((depot, date_of(day))) is none
      or any row in rows { row.0.1 == date_of(day) }
  }

  Map.of_pairs(rows.map(((key, workload)) => (key.1.day_number(), workload)))
}

pub spec fn State.workload(self, depot: Name, date: Date) -> Workload {
  @workloads.row((depot, date)) else no_work
}

pub fn State.add_stop(edit self, depot: Name, visit: Visit) { @add_to_workload(depot, visit, 1) }

pub fn State.remove_stop(edit self, depot: Name, visit: Visit) {
  @add_to_workload(depot, visit, -1)
}

fn State.add_to_workload(edit self, depot: Name, visit: Visit, change: Int) {
  key = (depot, visit.date)
  var workload = @workloads.get(key) else no_work
  workload.stops += change
  if visit.collect { workload.collections += change }
  if workload == no_work { @workloads.remove(key) } else { @workloads.put(key, workload) }
}
