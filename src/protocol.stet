// The messages. Each is one JSON object in one datagram, and README.md has examples.
import format
import json { Json }
import time
import ./access { Role }
import ./catalog { Basket, Needs }
import ./names { Name, Units }
import ./network { PostalCode }
import ./shelves { Batch }
import ./state { Visit }
import ./waits { Blocker, Wait }

pub const max_request_size = 8_192
const max_reply_size = 65_507  // the most that a datagram holds

// Versions stay within what JavaScript's numbers hold exactly.
pub type Version = Int where 0 <= it < 1 << 53

pub type Request =
  | quote(Question)
  | book(NewOrder)
  | cancel(OrderName)
  | at_risk(RiskQuery)
  | order(OrderName)
  | requote(VisitName)
  | move(Move)
  | stock(ShelfName)
  | supply(Supply)
  | picks(PickQuery)
  | ship(Shipment)

pub Request is Json { tag = :member("op") }

pub fn Request.role(self) -> Role {
  match self {
    :quote(_) | :book(_) | :cancel(_) | :at_risk(_) | :order(_) | :requote(_) | :move(_) =>
      :storefront
    :stock(_) | :supply(_) | :picks(_) | :ship(_) => :warehouse
  }
}

pub data Question { postal_code: PostalCode, basket: Basket, collect: Bool }

pub type Visits = List<Visit> where 1 <= it.size <= 2, "must have one visit, or two for a split"
pub data NewOrder { order: Name, postal_code: PostalCode, visits: Visits }
pub data OrderName { order: Name }
pub data RiskQuery { cursor: Text = "" }
pub data VisitName { order: Name, from: time.Date }

// Without `to`, the visit goes to its first possible day on or after `from`.
pub data Move { order: Name, revision: Int, from: time.Date, to: time.Date? = none }

pub data ShelfName { warehouse: Name, item: Name }

pub data Supply {
  warehouse: Name,
  item: Name,
  version: Version,
  on_hand: Units,
  batches: List<Batch>,
}

pub data PickQuery { warehouse: Name, through: time.Date, cursor: Text = "" }
pub data Shipment { order: Name, warehouse: Name, truck: time.Date }

pub type Reply =
  | quote(Offer)
  | unavailable(Blocker)
  | booked
  | canceled
  | at_risk(RiskList)
  | order(OrderReport)
  | requote(NewDate)
  | moved(MoveReport)
  | shelf(ShelfReport)
  | picks(PickList)
  | shipped(Receipt)
  | error(Problem)

pub Reply is Json { tag = :member("result") }

// `date` is for everything together. `split` can be sent back as a booking's visits.
pub data Offer { date: time.Date, waits: List<Wait>, split: List<Visit>? }

pub spec fn Offer.day(self) -> time.DayNumber { @date.day_number() }

pub data RiskList { visits: List<VisitAtRisk>, next: Text? }
pub data VisitAtRisk { order: Name, date: time.Date, causes: List<Risk> }
pub type Risk = stock | truck | crew | goods

pub data OrderReport { revision: Size, postal_code: PostalCode, visits: List<Visit> }
pub data NewDate { date: time.Date? }
pub data MoveReport { revision: Size, date: time.Date }

pub data ShelfReport {
  version: Size,
  on_hand: Units,
  batches: List<Batch>,
  promised: Int,
  short_on: time.Date?,  // The first day on which there won't be enough for the orders.
}

pub data PickList { picks: List<PickLine>, next: Text? }
pub data PickLine { order: Name, truck: time.Date, depot: Name, item: Name, units: Size }
pub data Receipt { items: Needs? }
pub data Problem { error: Text, message: Text }

// A reply repeats its request's `id`, so that the client can match them up.
pub data Header is Json { id: Name, op: Text, token: Text = "" }

data RequestMessage is Json { id: Name, token: Text, request: format.Flat<Request> }
data ReplyMessage is Json { id: Name, reply: format.Flat<Reply> }

// Returns none for anything that isn't a request. That includes our own replies, so two servers
// can't be made to answer each other forever.
pub fn read_header(datagram: [u8]) -> Header? { json.try_decode<Header>(try datagram.utf8()) }

// An unknown field is an error, since ignoring a misspelled one could give a wrong date.
pub fn read_request(datagram: [u8]) -> Request {
  json.decode_strict<RequestMessage>(datagram).request.value
}

pub fn write_reply(id: Name, take reply: Reply) -> Text {
  has_items = reply is :shipped(Receipt { items: some(_) })
  text = encode(id, reply)

  // A warehouse has to hear that its load has shipped, even if the list can't be sent.
  if has_items and text.size > max_reply_size {
    return encode(id, :shipped(Receipt { items: none }))
  }

  text
}

fn encode(id: Name, take reply: Reply) -> Text {
  json.encode(ReplyMessage { id, reply: format.Flat(reply) })
}

pub fn error_reply(error: Str, message: Str) -> Reply { :error(Problem { error, message }) }
