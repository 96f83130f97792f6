// Malformed requests, and who may send which.
import server/scenarios
import ../main { with_server }
import ./client {
  book, booked, is_error, quote, send, send_raw, stock, stock_up, storefront, supply, visit,
  warehouse,
}

with scenarios

test "a basket can't have a product twice, or none of one" {
  with_server(() => {
    stock_up("queen", 1)
    expect is_error(quote("queen queen", collect: true), "bad_request")
    expect is_error(quote("queen*0", collect: true), "bad_request")
  })
}

test "a malformed request is told what's wrong" {
  with_server(() => {
    expect is_error(send(warehouse, `"op":"dance"`), "bad_request")
    expect is_error(supply("queen-set", 0, 1), "unknown_item")
    expect supply("queen", 0, -1).contains("on_hand")
    expect supply("queen", 0, 1, [("02-30", 1)]).contains("batches[0].ready")
    count = `"op":"supply","warehouse":"reno","item":"queen","version":0,"on_hand":1,"batches":[]`
    expect is_error(send(warehouse, "{count},\"extra\":1"), "bad_request")
  })
}

test "a datagram that isn't a request gets no reply" {
  with_server(() => {
    expect send_raw("client", [0, 255]) == ""
    expect send_raw("client", `{"op":"supply"}`) == ""
    expect send_raw("client", `{"id":"1","result":"error","error":"bad_request"}`) == ""
  })
}

test "only the warehouse's token can change stock" {
  with_server(() => {
    request = `"op":"supply","warehouse":"reno","item":"queen","version":0,"on_hand":1,"batches":[]`
    expect is_error(send("", request), "unauthorized")
    expect is_error(send("{warehouse}x", request), "unauthorized")
    expect is_error(send(storefront, request), "forbidden")
    expect supply("queen", 0, 2).contains(`"version":1,"on_hand":2`)
  })
}

test "no request is carried out for the other role's token" {
  with_server(() => {
    stock_up("queen", 2)
    expect book("a", [visit("01-12", "queen")]) == booked
    for (token, members) in [
      (warehouse, `"op":"quote","postal_code":"94110","basket":{"queen":1},"collect":false`),
      (
        warehouse,
        `"op":"book","order":"b","postal_code":"94110","visits":[{"date":"2027-01-12","basket":{"queen":1},"collect":false}]`,
      ),
      (warehouse, `"op":"cancel","order":"a"`),
      (warehouse, `"op":"at_risk"`),
      (warehouse, `"op":"order","order":"a"`),
      (warehouse, `"op":"requote","order":"a","from":"2027-01-12"`),
      (warehouse, `"op":"move","order":"a","revision":0,"from":"2027-01-12","to":"2027-01-16"`),
      (storefront, `"op":"stock","warehouse":"reno","item":"queen"`),
      (storefront, `"op":"picks","warehouse":"reno","through":"2027-01-11"`),
      (storefront, `"op":"ship","order":"a","warehouse":"reno","truck":"2027-01-11"`),
    ] {
      expect is_error(send(token, members), "forbidden")
    }

    expect stock("queen").ends_with(`"on_hand":2,"batches":[],"promised":1`)
  })
}

test "a stranger can't get more bytes than they sent" {
  with_server(() => { expect send("guess", `"op":"supply"`) == "" })
}
