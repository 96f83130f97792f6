import ./desk { Desk, march, visit }

fn Desk.queens(self) -> ShelfReport { report(@network, @state, "reno", "queen", @now) }

test "a shelf's report says when a batch that slips or is overdue leaves an order short" {
  var desk = Desk()
  desk.stock("reno", "queen", 0, [(4, 3)])
  desk.book("a", [visit(9, "queen*2")])
  expect desk.queens().promised == 2 and desk.queens().short_on is none

  desk.stock("reno", "queen", 0, [(9, 3)])
  expect desk.queens().short_on == march(8)

  desk.now += 24h * 9
  expect desk.queens().short_on == march(10)
}
