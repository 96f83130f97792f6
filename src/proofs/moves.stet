// What putting a move's stops back does to the workloads.
part of moves

spec fn has_added_stops(
  before: State,
  after: State,
  depot: Name,
  visits: [Visit],
  to: Date,
) -> Bool {
  after.workload(depot, to).stops == before.workload(depot, to).stops + visits.size
    and after.workload(depot, to).collections
      == before.workload(depot, to).collections + visits.count(visit => visit.collect)
    and every other: Name, date: Date {
      other == depot and date == to or after.workload(other, date) == before.workload(other, date)
    }
}
