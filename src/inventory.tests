import sim
import ./desk { Desk, march, visit }
import ./catalog { Needs }
import ./shelves { Batch }
import ./state { Pick }

fn Desk.queens(self) -> ShelfReport { report(@network, @state, "reno", "queen", @now) }

test "a shelf's report says when a batch that slips or is overdue leaves an order short" {
  var desk = Desk()
  desk.stock("reno", "queen", 0, [(4, 3)])
  desk.book("a", [visit(9, "queen*2")])
  expect desk.queens().promised == 2 and desk.queens().short_on is none

  desk.stock("reno", "queen", 0, [(9, 3)])
  expect desk.queens().short_on == march(8)

  desk.now += 24h * 9
  expect desk.queens().short_on == march(10)
}

test "a shipment leaves the shelf once, and doesn't change what's free" {
  var desk = Desk()
  desk.stock("reno", "queen", 3)
  desk.book("a", [visit(2, "queen*2")])
  for _ in 0..2 { desk.ship("a", march(1)) }
  expect desk.queens().on_hand == 1 and desk.queens().promised == 0
  expect desk.earliest("queen") == 2 and desk.earliest("queen*2") is none

  // A count from before the shipment would put its units back.
  count = Supply { warehouse: "reno", item: "queen", version: 0, on_hand: 3, batches: [] }
  expect set_supply(edit desk.state, desk.network, count, desk.now) fails :stale_version
}

test "a cancel frees only what hasn't been shipped" {
  var desk = Desk()
  desk.stock("reno", "queen", 2)
  desk.book("a", [visit(2, "queen"), visit(9, "queen")])
  desk.ship("a", march(1))
  desk.cancel("a")
  desk.ship("a", march(1))
  expect desk.ship("a", march(8)) fails :order_canceled
  expect desk.earliest("queen") == 2 and desk.earliest("queen*2") is none
}

test "only an order's own picks can be shipped, and only from the shelf" {
  var desk = Desk()
  desk.stock("reno", "queen", 0, [(1, 1)])
  desk.book("a", [visit(2, "queen")])
  expect desk.ship("b", march(1)) fails :no_such_pick
  expect desk.ship("a", march(4)) fails :no_such_pick
  expect desk.ship("a", march(1), "dallas") fails :no_such_pick
  expect desk.ship("a", march(1)) fails :not_on_hand
}

test "a truck that no longer runs is refused after a wrong pick, and before an empty shelf" {
  var desk = Desk()
  desk.stock("reno", "queen", 0, [(4, 1)])
  desk.book("a", [visit(6, "queen")])
  (from, to) = each(
    (`"mon", "thu"]`, `"mon", "thu"], "canceled": ["2027-03-04"]`),
    (`"mon", "thu"]`, `"mon"]`),
    ("2027-07-05", "2027-03-04"),
    (`{"from": "reno", "days": ["mon", "thu"], "transit_days": 1},`, ""),
  )
  desk.edit_network(from, to)
  expect desk.ship("b", march(4)) fails :no_such_pick
  expect desk.ship("a", march(4)) fails :truck_gone
}

test "a truck can be loaded until midnight at its warehouse" {
  var desk = Desk()
  desk.stock("dallas", "queen", 2)
  for order in ["a", "b"] { desk.book(order, [visit(9, "queen")]) }

  // It's a minute to midnight on the 3rd in Dallas, which is two hours ahead of the depot.
  desk.now += 24h * 2 + 13h - 1m
  desk.ship("a", march(3), "dallas")
  desk.now += 1m
  expect desk.ship("b", march(3), "dallas") fails :truck_gone
}

test "a load can't leave early with a unit that an earlier order needs" {
  var desk = Desk()
  desk.stock("reno", "queen", 1, [(8, 1)])
  desk.book("later", [visit(9, "queen")])
  desk.book("sooner", [visit(6, "queen")])
  expect desk.ship("later", march(8)) fails :needed_sooner
  desk.ship("sooner", march(4))
}

test "a warehouse's picks are listed in pages, earliest truck first" {
  var desk = Desk()
  for item in ["queen", "base", "pillow"] { desk.stock("reno", item, 99) }
  for i in 0..8 { desk.book("{i}", [visit(6, "queen-set")]) }
  desk.book("first", [visit(2, "queen")])
  desk.book("too-late", [visit(9, "queen")])

  query = PickQuery { warehouse: "reno", through: march(4) }
  first = list_picks(desk.network, desk.state, query)
  second = list_picks(desk.network, desk.state, PickQuery { ..query, cursor: first.next else "" })
  expect first.picks[0]
    == PickLine { order: "first", truck: march(1), depot: "oakland", item: "queen", units: 1 }
  expect (first.picks + second.picks).sum(pick => pick.units) == 33 and second.next is none
}

test "a count from before a shipment is refused, even if it matches what the shipment left" {
  var desk = Desk()
  desk.stock("reno", "queen", 5)
  desk.book("a", [visit(2, "queen")])

  // One of the five is found damaged. Another ships before that count arrives, which leaves three.
  count = Supply { warehouse: "reno", item: "queen", version: 0, on_hand: 4, batches: [] }
  desk.ship("a", march(1))
  expect desk.supply(count) fails :stale_version
}

test "a count is confirmed only if nothing but its own copy has changed the shelf since it was read" {
  simulate(() => {
    var desk = Desk(), on_hand = 0
    var writes = List<Supply?>()  // Each raised the version by one. A shipment is none.
    for step in 0..40 {
      if on_hand > 0 and Sim.below(3) == 0 {
        desk.book("{step}", [visit(2, "queen")])
        desk.ship("{step}", march(1))
        desk.cancel("{step}")  // This frees the crew for the next one.
        writes.push(none)
        on_hand -= 1
        continue
      }

      // There are few different counts, so they often match the shelf by chance.
      count = Supply {
        warehouse: "reno",
        item: "queen",
        version: max(writes.size + 1 - Sim.below(4), 0),
        on_hand: Sim.below(3),
        batches: List.filled(Sim.below(2), Batch { ready: march(9), units: 1 }),
      }

      is_current = count.version == writes.size
      if is_current or writes.last() is some(some(latest)) and latest == count {
        desk.supply(count)
        expect desk.queens().batches == count.batches
      } else {
        expect desk.supply(count) fails :stale_version
      }

      if is_current {
        writes.push(count)
        on_hand = count.on_hand
      }

      expect desk.queens().on_hand == on_hand and desk.queens().version == writes.size
    }
  })
}

test "shipping the orders on one page doesn't hide the rest of their goods" {
  var desk = Desk()
  for item in ["queen", "base", "pillow"] { desk.stock("reno", item, 99) }
  for i in 0..7 { desk.book("{i}", [visit(6, "queen-set")]) }

  query = PickQuery { warehouse: "reno", through: march(4) }
  first = list_picks(desk.network, desk.state, query)
  for pick in first.picks { desk.ship(pick.order, pick.truck) }
  second = list_picks(desk.network, desk.state, PickQuery { ..query, cursor: first.next else "" })
  expect (first.picks + second.picks).count(pick => pick.item == "queen") == 7
}

// A desk that also sells this many items, named "0", "1" and so on, with plenty of each.
fn desk_with_items(count: Size) -> Desk {
  var desk = Desk()
  names = List.filled_by(count, item => "\"{item}\", ").join("")
  desk.edit_network(`"items": [`, "\"items\": [{names}")
  for item in 0..count { desk.stock("reno", "{item}", 99) }
  desk
}

test "a warehouse sees each pick once, whatever it ships between pages" {
  simulate(() => {
    var desk = desk_with_items(30), expected = List<(Text, Text)>()
    for order in 0..8 {
      // Each of these Saturdays has a truck of its own.
      visits = [6, 13, 20][Sim.below(3)..].first_items(1 + Sim.below(2)).map(day => {
        items = List.filled_by(1 + Sim.below(sim.one_of([4, 30])), item => "{item}")
        visit(day, items.join(" "))
      })

      desk.book("{order}", visits)
      for each in visits {
        for item, _ in each.basket { expected.push(("{order}", item)) }
      }
    }

    var query = PickQuery { warehouse: "reno", through: march(31) }, seen = List<(Text, Text)>()
    loop {
      page = list_picks(desk.network, desk.state, query)
      expect not page.picks.is_empty()
      for pick in page.picks {
        seen.push((pick.order, pick.item))
        if Sim.below(4) == 0 { desk.ship(pick.order, pick.truck) }
      }

      query.cursor = page.next else break
    }

    expect seen.sorted() == expected.sorted()
  })
}

test "only a load that's too long for a datagram goes on to another page" {
  items = each(200, 201)
  var desk = Desk()
  pick = Pick { warehouse: "reno", depot: "oakland", item: "queen", truck: march(1), units: 1 }
  desk.state.add_pick("a", pick)
  for item in 0..items { desk.state.add_pick("b", Pick { ..pick, item: "{item}" }) }

  var query = PickQuery { warehouse: "reno", through: march(1) }, sizes = List<Int>()
  loop {
    page = list_picks(desk.network, desk.state, query)
    sizes.push(page.picks.size)
    query.cursor = page.next else break
  }

  expected: List<Int> = if items == 200 { [1, 200] } else { [1, 200, 1] }
  expect sizes == expected
}

test "a load that's too long for a datagram is still confirmed" {
  count = each(948, 949)
  var items = Needs()
  for item in 0..count { items[item.zero_pad(64)] = 1 }
  reply = protocol.write_reply("1", :shipped(Receipt { items }))
  expect reply.starts_with(`{"result":"shipped"`) and reply.size <= 65_507
  expect reply.contains("items") == (count == 948)
}
