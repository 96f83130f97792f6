// Stock counts and shipments.
import tasks
import server/scenarios { power_loss, set_disk_fault, start }
import ../main { example_network, restart_on, set_clock, with_server, without_truck }
import ./client {
  at_risk, book, booked, cancel, is_error, move, moved, picks_at, send, ship, shipped, stock,
  stock_up, supply, visit, warehouse,
}

with scenarios

test "a shelf's supply can be sent twice, but a late copy doesn't undo a newer one" {
  with_server(() => {
    batches: List<(Str, Int)> = [("01-20", 40)]
    for _ in 0..2 {
      expect supply("queen", 0, 5, batches)
        == `"result":"shelf","version":1,"on_hand":5,"batches":[{"ready":"2027-01-20","units":40}],"promised":0`
    }

    expect supply("queen", 1, 45).contains(`"version":2,"on_hand":45`)
    expect is_error(supply("queen", 0, 5, batches), "stale_version")
    expect is_error(supply("queen", 3, 5), "stale_version")
    expect stock("queen") == `"result":"shelf","version":2,"on_hand":45,"batches":[],"promised":0`
    expect is_error(stock("queen", "waco"), "unknown_warehouse")
  })
}

test "a confirmed write survives a power failure, and one that can't be saved is reported" {
  with_server(() => {
    expect supply("queen", 0, 5).contains(`"version":1`)
    power_loss()
    start([])
    set_disk_fault(:full)
    expect is_error(supply("queen", 1, 6), "server_error")
    set_disk_fault(:ok)
    expect supply("queen", 1, 7).contains(`"version":2,"on_hand":7`)
  })
}

test "a load ships after its truck's cutoff, and a repeat is confirmed once the truck has left" {
  with_server(() => {
    stock_up("queen", 1)
    expect book("A", [visit("01-12", "queen")]) == booked
    set_clock("01-11", "15:00")
    expect ship("A", "01-11") == shipped("queen")
    set_clock("01-13", "15:00")
    expect ship("A", "01-11") == shipped("queen") and at_risk() == ""
  })
}

test "a load whose batch came after its truck's day doesn't ship, and its visit can move" {
  with_server(() => {
    stock_up("queen", 0, [("01-11", 1)])
    expect book("A", [visit("01-13", "queen")]) == booked
    set_clock("01-11", "09:00")
    expect is_error(ship("A", "01-11"), "not_on_hand")
    set_clock("01-12", "09:00")
    _ = supply("queen", 1, 1)
    expect is_error(ship("A", "01-11"), "truck_gone")
    expect stock("queen").ends_with(`"version":2,"on_hand":1,"batches":[],"promised":1`)
    expect at_risk() == "A 01-13 truck"
    expect move("A", 0, "01-13") == moved(1, "01-16") and picks_at("reno") == "A queen*1 on 14"
  })
}

test "a load doesn't ship on a canceled truck" {
  with_server(() => {
    stock_up("queen", 1)
    expect book("A", [visit("01-12", "queen")]) == booked
    expect restart_on(without_truck("01-11")) == ["stranded: A"]
    expect is_error(ship("A", "01-11"), "truck_gone")
    expect at_risk() == "A 01-12 truck"
  })
}

test "a load ships once its canceled truck is restored" {
  with_server(() => {
    stock_up("queen", 1)
    expect book("A", [visit("01-12", "queen")]) == booked
    expect restart_on(without_truck("01-11")) == ["stranded: A"]
    expect is_error(ship("A", "01-11"), "truck_gone")
    expect restart_on(example_network) == [] and at_risk() == ""
    expect ship("A", "01-11") == shipped("queen")
  })
}

test "a shipment that's sent twice at once, and races a cancel, leaves the shelf at most once" {
  with_server(() => {
    stock_up("queen", 5)
    expect book("a", [visit("01-12", "queen")]) == booked
    expect send(warehouse, `"op":"picks","warehouse":"reno","through":"2027-01-11"`)
      == `"result":"picks","picks":[{"order":"a","truck":"2027-01-11","depot":"oakland","item":"queen","units":1}]`

    replies = simulate(only: [], () => tasks.map_index(3, i => {
      if i == 1 { cancel("a", "client-{i}") } else { ship("a", "01-11", sender: "client-{i}") }
    }))

    expect replies[0] == replies[2]
    left = if replies[0] == shipped("queen") { 4 } else { 5 }
    expect stock("queen").ends_with("\"on_hand\":{left},\"batches\":[],\"promised\":0")
  })
}

test "whatever fails, a confirmed shipment is kept, and sending it again ships it once" {
  with_server(() => {
    stock_up("queen", 5)
    visits = [visit("01-12", "queen")]
    expect book("a", visits) == booked
    one_gone = `"on_hand":4,"batches":[],"promised":0`
    reply = simulate(() => ship("a", "01-11", sender: "first-try"))
    expect stock("queen").ends_with(one_gone)
      or reply != shipped("queen")
        and stock("queen").ends_with(`"on_hand":5,"batches":[],"promised":1`)

    expect ship("a", "01-11") == shipped("queen")
    power_loss()
    start([])
    expect ship("a", "01-11") == shipped("queen") and book("a", visits) == booked
    expect stock("queen").ends_with(one_gone)
  })
}
