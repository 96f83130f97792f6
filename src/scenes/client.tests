// A helper for scenes, with one function for each request. A date is in 2027, as in "01-23", and
// products are written as in "queen pillow*2". A reply is its JSON members, apart from its id.
import json
import server/scenarios { udp_connect_to, write_bytes }
import ../protocol { Reply }

pub const storefront: Str = "storefront-token-for-tests"
pub const warehouse: Str = "warehouse-token-for-tests"

// Sends one datagram, and returns the reply, which is empty if there wasn't one.
pub fn send_raw(sender: Str, datagram: [u8]) -> Text {
  udp_connect_to(sender, 8090)
  write_bytes(sender, datagram, 10s).bytes().utf8_lossy()
}

// Requests that are sent at the same time each need a `sender` of their own.
pub fn send(token: Str, members: Str, sender: Str = "client") -> Text {
  id = "\"id\":\"{sender}\""
  reply = send_raw(sender, "\{{id},\"token\":\"{token}\",{members}}")
  expect reply.is_empty() or reply.contains(id)
  reply.replace(",{id}", "").trim_prefix("\{").trim_suffix("}")
}

pub fn is_error(reply: Str, name: Str) -> Bool {
  reply.starts_with("\"result\":\"error\",\"error\":\"{name}\"")
}

fn decode(reply: Str) -> Reply? { json.try_decode<Reply>("\{{reply}}") }

// This doesn't build a Basket, so that a test can send one that isn't valid.
fn basket(products: Str) -> Text {
  lines = products.words().map(word => {
    (product, quantity) = word.cut('*')
    "\"{product}\":{quantity else "1"}"
  })

  "\{{lines.join(",")}}"
}

pub fn visit(date: Str, products: Str, collect: Bool = false) -> Text {
  "\{\"date\":\"2027-{date}\",\"basket\":{basket(products)},\"collect\":{collect}}"
}

// ## The storefront's requests

pub fn quote(products: Str, collect: Bool = false) -> Text {
  question = "\"postal_code\":\"94110\",\"basket\":{basket(products)},\"collect\":{collect}"
  send(storefront, "\"op\":\"quote\",{question}")
}

pub fn book(
  order: Str,
  visits: [Text],
  postal_code: Str = "94110",
  sender: Str = "client",
) -> Text {
  booking = "\"postal_code\":\"{postal_code}\",\"visits\":[{visits.join(",")}]"
  send(storefront, "\"op\":\"book\",\"order\":\"{order}\",{booking}", sender)
}

pub const booked: Str = `"result":"booked"`

pub fn cancel(order: Str, sender: Str = "client") -> Text {
  send(storefront, "\"op\":\"cancel\",\"order\":\"{order}\"", sender)
}

pub fn look_up(order: Str) -> Text { send(storefront, "\"op\":\"order\",\"order\":\"{order}\"") }

// The whole list, as in "A 01-12 stock+truck, A 01-16 goods".
pub fn at_risk() -> Text {
  some(:at_risk(page)) = decode(send(storefront, `"op":"at_risk"`)) else panic("not a list")
  expect page.next is none
  page.visits
    .map(each => {
      causes = each.causes.map(cause => cause.name).join("+")
      "{each.order} {"{each.date}".trim_prefix("2027-")} {causes}"
    })
    .join(", ")
}

pub fn requote(order: Str, from: Str) -> Text {
  send(storefront, "\"op\":\"requote\",\"order\":\"{order}\",\"from\":\"2027-{from}\"")
}

pub fn offer_of(date: Str) -> Text { "\"result\":\"requote\",\"date\":\"2027-{date}\"" }

pub fn move(order: Str, revision: Int, from: Str, to: Str? = none, sender: Str = "client") -> Text {
  var members = "\"order\":\"{order}\",\"revision\":{revision},\"from\":\"2027-{from}\""
  if to is some(date) { members += ",\"to\":\"2027-{date}\"" }
  send(storefront, "\"op\":\"move\",{members}", sender)
}

pub fn moved(revision: Int, date: Str) -> Text {
  "\"result\":\"moved\",\"revision\":{revision},\"date\":\"2027-{date}\""
}

// ## The warehouse's requests

pub fn stock(item: Str, site: Str = "reno") -> Text {
  send(warehouse, "\"op\":\"stock\",\"warehouse\":\"{site}\",\"item\":\"{item}\"")
}

// Each batch is its date and its units.
pub fn supply(
  item: Str,
  version: Int,
  on_hand: Int,
  batches: [(Str, Int)] = [],
  site: Str = "reno",
) -> Text {
  due = batches.map(((date, units)) => "\{\"ready\":\"2027-{date}\",\"units\":{units}}").join(",")
  count = "\"version\":{version},\"on_hand\":{on_hand},\"batches\":[{due}]"
  send(warehouse, "\"op\":\"supply\",\"warehouse\":\"{site}\",\"item\":\"{item}\",{count}")
}

// A shelf's first `supply`, which has to succeed.
pub fn stock_up(item: Str, on_hand: Int, batches: [(Str, Int)] = [], site: Str = "reno") {
  expect supply(item, 0, on_hand, batches, site).contains(`"version":1`)
}

// A warehouse's picks through February 8, as in "A queen*1 on 21".
pub fn picks_at(site: Str) -> Text {
  reply = send(warehouse, "\"op\":\"picks\",\"warehouse\":\"{site}\",\"through\":\"2027-02-08\"")
  some(:picks(page)) = decode(reply) else panic("not a list")
  page.picks.map(pick => "{pick.order} {pick.item}*{pick.units} on {pick.truck.day}").join(", ")
}

pub fn ship(order: Str, truck: Str, site: Str = "reno", sender: Str = "client") -> Text {
  load = "\"order\":\"{order}\",\"warehouse\":\"{site}\",\"truck\":\"2027-{truck}\""
  send(warehouse, "\"op\":\"ship\",{load}", sender)
}

pub fn shipped(products: Str) -> Text { "\"result\":\"shipped\",\"items\":{basket(products)}" }
