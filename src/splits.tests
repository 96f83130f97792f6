// quotes.tests describes the example network.
import ./desk { Desk, visit }
import ./state { Visit }

fn Desk.split(self, products: Str, collect: Bool = false) -> List<Visit>? {
  :quote(offer) = @quote(products, collect) else panic("there's no date")
  offer.split
}

test "there's no split unless it brings something sooner" {
  var desk = Desk()
  desk.stock("reno", "queen", 1)
  desk.stock("reno", "pillow", 9)
  desk.stock("reno", "base", 0, [(8, 1)])
  expect desk.split("queen pillow") is none

  // A bundle stays whole.
  expect desk.split("queen-set") is none
}

test "a split brings what's ready, and collects on the last visit" {
  var desk = Desk()
  desk.stock("reno", "queen", 2, [(8, 1)])
  desk.stock("reno", "pillow", 1)
  visits: List<Visit> = [visit(2, "queen*2 pillow"), visit(9, "queen", collect: true)]
  expect desk.split("queen*3 pillow", collect: true) == visits
  desk.book("a", visits)
}

test "an early visit doesn't give one pillow to two bundles" {
  var desk = Desk()
  for item in ["queen", "twin", "base"] { desk.stock("reno", item, 1) }
  desk.stock("reno", "pillow", 2, [(8, 2)])
  expect desk.split("twin-set queen-set pillow")
    == [visit(2, "twin-set pillow"), visit(9, "queen-set")]
  expect desk.split("queen-set twin-set") == [visit(2, "queen-set"), visit(9, "twin-set")]
}

test "when only the collection has to wait, it gets a visit of its own" {
  var desk = Desk()
  desk.stock("reno", "queen", 9)
  for order in ["a", "b"] { desk.book(order, [visit(2, "queen")]) }
  visits: List<Visit> = [visit(3, "queen"), visit(6, "", collect: true)]
  expect desk.split("queen", collect: true) == visits
  desk.book("c", visits)
}
