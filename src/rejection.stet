// Why a request was rejected. The client gets the case's name and its message.
pub table Rejection    | message: Str {
  unauthorized         | "unknown token"
  forbidden            | "that token can't make this request"
  not_served           | "no crew delivers to that postal code"
  empty_basket         | "there's nothing to deliver"
  unknown_product      | "the basket has something that's neither an item nor a bundle"
  collection_too_early | "the old mattress can't be collected before the first goods come"
  date_gone            | "that date can't be kept, so ask for a new quote"
  order_exists         | "a different order has that name"
  unknown_order        | "there's no such order"
  order_canceled       | "that order was canceled"
  stale_revision       | "that isn't the order's revision, so read the order again"
  no_such_visit        | "that order has no visit on that date"
  unknown_item         | "there's no such item"
  unknown_warehouse    | "there's no such warehouse"
  no_such_pick         | "that order has nothing on that truck"
  truck_gone           | "that truck has left or no longer runs, so keep the load on the shelf"
  not_on_hand          | "the shelf doesn't have those units, so send its supply first"
  needed_sooner        | "an order on an earlier truck needs those units"
  stale_version        | "the shelf has changed since that version, so read it again"
}
