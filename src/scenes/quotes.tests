// Quotes: their dates, splits and waits.
import server/scenarios { set_disk_fault }
import ../main { set_clock, with_server }
import ./client { book, booked, is_error, quote, stock_up, supply, visit }

with scenarios

test "a quote follows the stock and the clock, and writes nothing" {
  with_server(() => {
    expect quote("queen", collect: true) == `"result":"unavailable","cause":"stock","item":"queen"`
    stock_up("queen", 1)
    set_disk_fault(:full)
    expect is_error(supply("queen", 1, 0), "server_error")
    for _ in 0..3 {
      expect quote("queen", collect: true).starts_with(`"result":"quote","date":"2027-01-12"`)
    }

    set_clock("01-11", "14:00")
    expect quote("queen", collect: true).starts_with(`"result":"quote","date":"2027-01-16"`)
  })
}

test "a split's first visit waits for the first product that can come sooner" {
  with_server(() => {
    stock_up("pillow", 20)
    stock_up("queen", 0, [("01-13", 5)])
    stock_up("base", 0, [("03-12", 5)])
    for products in ["queen base pillow*2", "base queen pillow*2"] {
      reply = quote(products, collect: true)
      expect reply.starts_with(`"result":"quote","date":"2027-03-16"`)
      expect reply.ends_with(
        `"split":[{"date":"2027-01-16","basket":{"queen":1,"pillow":2},"collect":false},`
          + `{"date":"2027-03-16","basket":{"base":1},"collect":true}]`
      )
    }

    expect quote("pillow*2 queen base", collect: true)
      .contains(`"split":[{"date":"2027-01-12","basket":{"pillow":2},"collect":false},`)
  })
}

test "news of a batch doesn't blame stock for a date that another warehouse's shelf keeps" {
  with_server(() => {
    stock_up("pillow", 8)
    stock_up("queen", 1, site: "dallas")
    for order in 0..8 { expect book("{order}", [visit("01-16", "pillow")]) == booked }

    stock_up("queen", 0, [("01-14", 1)])
    expect quote("queen")
      == `"result":"quote","date":"2027-01-19","waits":[{"cause":"truck","days":5},`
        + `{"cause":"transit","days":5},{"cause":"crew_off","days":1}]`
  })
}
