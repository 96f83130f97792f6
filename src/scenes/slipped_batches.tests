// Recovering from a batch that slips or is withdrawn.
import server/scenarios { power_loss, start }
import ../main { example_network, restart_on, with_server }
import ./client {
  at_risk, book, booked, is_error, look_up, move, moved, offer_of, picks_at, requote, send,
  stock_up, storefront, supply, visit,
}

with scenarios

fn let_a_batch_slip(batches: [(Str, Int)] = [("02-08", 5)]) {
  stock_up("queen", 1, [("01-20", 5)])
  for order in ["B", "A"] { expect book(order, [visit("01-23", "queen")]) == booked }
  expect send(storefront, `"op":"at_risk"`) == `"result":"at_risk","visits":[]`
  _ = supply("queen", 1, 1, batches)
  expect send(storefront, `"op":"at_risk"`)
    == `"result":"at_risk","visits":[{"order":"A","date":"2027-01-23","causes":["stock"]},`
      + `{"order":"B","date":"2027-01-23","causes":["stock"]}]`
}

test "when a batch slips, moving one order saves the other" {
  with_server(() => {
    let_a_batch_slip()
    expect requote("A", "01-23") == offer_of("02-09")
    expect is_error(move("A", 0, "01-23", "01-26"), "date_gone")
    expect picks_at("reno") == "A queen*1 on 21, B queen*1 on 21"
    expect move("A", 0, "01-23", "02-09") == moved(1, "02-09")
    expect picks_at("reno") == "B queen*1 on 21, A queen*1 on 8" and at_risk() == ""
  })
}

test "when a batch slips, another warehouse can save the date" {
  with_server(() => {
    let_a_batch_slip()
    stock_up("queen", 1, site: "dallas")
    expect requote("A", "01-23") == offer_of("01-19")
    expect move("A", 0, "01-23", "01-23") == moved(1, "01-23") and at_risk() == ""
    expect picks_at("dallas") == "A queen*1 on 13" and picks_at("reno") == "B queen*1 on 21"
  })
}

test "when a batch slips, a move without a date waits for it, and saves the other order" {
  with_server(() => {
    let_a_batch_slip()
    to = each("", `,"to":null`)
    expect send(storefront, `"op":"move","order":"A","revision":0,"from":"2027-01-23"` + to)
      == `"result":"moved","revision":1,"date":"2027-02-09"`
    expect picks_at("reno") == "B queen*1 on 21, A queen*1 on 8" and at_risk() == ""
  })
}

test "a move without a date keeps the date if it can, and doesn't take a sooner one" {
  with_server(() => {
    let_a_batch_slip()
    stock_up("queen", 1, site: "dallas")
    expect requote("A", "01-23") == offer_of("01-19")
    expect move("A", 0, "01-23") == moved(1, "01-23") and at_risk() == ""
    expect picks_at("dallas") == "A queen*1 on 13" and picks_at("reno") == "B queen*1 on 21"
  })
}

test "when a batch is withdrawn, a move without a date is refused and changes nothing" {
  with_server(() => {
    let_a_batch_slip(batches: [])
    risks = at_risk()
    expect is_error(move("A", 0, "01-23"), "date_gone")
    expect look_up("A").contains(`"revision":0,`)
    expect picks_at("reno") == "A queen*1 on 21, B queen*1 on 21" and at_risk() == risks
  })
}

test "a repeated move without a date gets the same reply, though the stock has changed" {
  with_server(() => {
    let_a_batch_slip()
    expect move("A", 0, "01-23") == moved(1, "02-09")
    expect supply("queen", 2, 10).contains(`"on_hand":10`)
    expect restart_on(example_network) == []
    expect move("A", 0, "01-23") == moved(1, "02-09")
    expect move("A", 1, "02-09", "01-26") == moved(2, "01-26")
    expect is_error(move("A", 0, "01-23"), "stale_revision")
    expect is_error(move("A", 2, "01-23"), "no_such_visit")
  })
}

test "whatever fails, a move without a date keeps the date that it confirmed, and moves once" {
  with_server(() => {
    let_a_batch_slip()
    reply = simulate(() => move("A", 0, "01-23", sender: "first-try"))
    power_loss()
    start([])
    is_saved = look_up("A").contains("02-09")
    expect is_saved or not reply.contains("moved")

    // A move that's made only now can keep the old date.
    expect supply("queen", 2, 10).contains(`"on_hand":10`)
    expect move("A", 0, "01-23") == moved(1, if is_saved { "02-09" } else { "01-23" })
  })
}
