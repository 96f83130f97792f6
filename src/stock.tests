fn lots(pairs: [(Day, Size)]) -> List<Lot> { pairs.map(((day, units)) => Lot { day, units }) }

// The free units on days 0 to 4.
fn free(on_hand: Size, batches: [(Day, Size)], promised: [(Day, Size)]) -> List<Int> {
  projection =
    Projection(Ledger { on_hand, batches: lots(batches), promised: lots(promised) }, 0, 4)
  [0, 1, 2, 3, 4].map(day => projection.free_on(day))
}

test "a batch adds to what's free from its day on" {
  expect free(2, [(3, 10), (1, 1)], []) == [2, 3, 3, 13, 13]
  expect free(2, [(2_000_000, 10)], []) == [2, 2, 2, 2, 2]
}

test "units that a later order needs aren't free, however late it is" {
  expect free(5, [], [(3, 4)]) == [1, 1, 1, 1, 1]
  expect free(5, [], [(900, 5)]) == [0, 0, 0, 0, 0]
}

test "a batch frees the shelf only if it's in time for the later order" {
  expect free(5, [(3, 5)], [(3, 5)]) == [5, 5, 5, 5, 5]
  expect free(5, [(4, 5)], [(3, 5)]) == [0, 0, 0, 0, 5]
}

test "orders that are short or overdue get the next batch first" {
  expect free(1, [(2, 5)], [(-7, 3)]) == [0, 0, 3, 3, 3]
}
