# Mattress Delivery Promise
A UDP server that gives a checkout the earliest delivery date that the company can keep. It projects stock through factory batches and existing orders, and then follows warehouse cutoffs, truck days and crew capacity. It answers with the date for everything together, a split if that's sooner, and the causes of the wait.

## Running it
    stet build
    export STOREFRONT_TOKEN=storefront-secret WAREHOUSE_TOKEN=warehouse-secret
    tmp/main --listen 127.0.0.1:9000 --network example/network.json --data data &

Stock and orders are saved in the `--data` folder. The two tokens must differ, or the server exits with code 2. Use long random ones, and keep the server on a private network, since datagrams aren't encrypted.

This Bash session ran on the evening of Thursday, January 7, 2027, in California. On another day, change the dates to suit.

    ask() { { printf %s "$1" >&0; timeout 2 dd bs=64k count=1 status=none; echo; } <>/dev/udp/127.0.0.1/9000; }

    ask '{"id":"1","token":"warehouse-secret","op":"supply","warehouse":"reno","item":"pillow","version":0,"on_hand":20,"batches":[]}'
    ask '{"id":"2","token":"warehouse-secret","op":"supply","warehouse":"reno","item":"queen","version":0,"on_hand":0,"batches":[{"ready":"2027-01-20","units":40}]}'
    ask '{"id":"3","token":"storefront-secret","op":"quote","postal_code":"94110","basket":{"queen":1,"pillow":2},"collect":true}'
    ask '{"id":"4","token":"storefront-secret","op":"book","order":"A-1001","postal_code":"94110","visits":[{"date":"2027-01-23","basket":{"queen":1,"pillow":2},"collect":true}]}'

The quote's reply, with line breaks added, was:

    {"result":"quote","id":"3","date":"2027-01-23",
     "waits":[{"cause":"stock","days":13,"item":"queen"},{"cause":"truck","days":1},
              {"cause":"transit","days":1},{"cause":"crew_off","days":1}],
     "split":[{"date":"2027-01-12","basket":{"pillow":2},"collect":false},
              {"date":"2027-01-23","basket":{"queen":1},"collect":true}]}

## The protocol
A request is one JSON object in one datagram of up to 8,192 bytes. It has an `id`, which the reply repeats, a `token` and an `op`. Ids and other names are 1 to 64 letters, digits or any of `-_.:`. A basket has up to 50 products, and 1 to 9,999 of each. Anything that's longer than a request may be, or has no valid `id` and `op`, gets no reply. If no reply comes, send the request again, which is always safe.

| `op` | Token | Other fields | `result` |
|-|-|-|-|
| `quote` | storefront | `postal_code`, `basket`, `collect` | `quote`, with `date`, `waits` and perhaps `split`. Or `unavailable`, with a `cause` and perhaps an `item` |
| `book` | storefront | `order`, `postal_code`, and `visits`, which is one visit or a quote's `split` | `booked`. A quote reserves nothing, so this can get the error `date_gone`. Ahead of that, a new order gets `collection_too_early` if its collection is dated before its first goods |
| `cancel` | storefront | `order` | `canceled` |
| `at_risk` | storefront | for a later page, `cursor` | `at_risk`, with `visits` by date and then order, each with its `order`, `date` and `causes`, and the `next` cursor if there's more |
| `order` | storefront | `order` | `order`, with `revision`, `postal_code` and the current `visits`, by date. The revision starts at 0, and each move adds one |
| `requote` | storefront | `order`, `from` (a visit's date) | `requote`, with the earliest `date` that the visit can move to, if there's one. It reserves nothing |
| `move` | storefront | `order`, its `revision`, `from` (a visit's date), and perhaps `to` | `moved`, with the new `revision` and the visit's new `date` |
| `stock` | warehouse | `warehouse`, `item` | `shelf`, with `version`, `on_hand`, `batches`, `promised`, and `short_on` if orders will run short |
| `supply` | warehouse | `warehouse`, `item`, the `version` last seen (0 at first), `on_hand`, `batches` | `shelf`. It replaces the count and all the batches, so when a batch comes in, move its units to `on_hand`. After `stale_version`, read the shelf and count again |
| `picks` | warehouse | `warehouse`, `through` (a date), and for a later page `cursor` | `picks`, which lists what has to go on each truck, with the `next` cursor if there's more |
| `ship` | warehouse | `order`, `warehouse`, `truck` (its date) | `shipped`, with the `items` that it took off the shelf. Get this first, and load those, since a move may have changed the load since you read `picks` |

Any request can get the result `error`, with an `error` and a `message`. The errors are `bad_request`, `server_error`, and those in src/rejection.stet.

List a basket's products with what matters most first. A split's first visit is on the earliest day for the first product of which at least one can come before the `date`, and brings whatever else can come then.

A load is all of an order's picks for one truck. A page of `picks` has whole loads, so you can ship them before you ask for the next page. The exception is a load of over 200 different items: if a page has 200 lines, read on to the end of that load before you ship it. A repeated `ship` gives the same `items`. They're left out if an older build saved the shipment, or if they don't fit in a datagram, which takes over 800 different items.

A refused booking isn't remembered, so a delayed copy of it could still succeed. After `date_gone`, book the new date under the same `order`, or `cancel` that order if the customer leaves.

A refused shipment isn't remembered either. A delayed copy could succeed once the units are in, and the load would then leave `picks` with nobody told to load it. So a warehouse has to keep track of each refused load itself, and send `ship` again until it gets `shipped` or one of these:
- After `order_canceled`, drop the load.
- After `no_such_pick`, read `picks` again, since a restart or a move may have put it on another truck.
- After `truck_gone`, keep the load on the shelf, and don't put it on another truck yourself. Its truck's day has passed at your warehouse, or that truck no longer runs. The units stay promised, and the storefront sees the visit in `at_risk`. `picks` lists the load under its old truck until a move or a restart gives it another, so ship it then. If a canceled truck is restored, the same `ship` works.

`truck_gone` comes after `no_such_pick` and before `not_on_hand`. A cutoff that has passed refuses nothing, so send `ship` by the end of the truck's day. A repeat of a shipment gets `shipped` on any day.

The `waits` account for each day from today until the date:

| `cause` | The order is waiting because |
|-|-|
| `stock` | the units of `item` aren't made yet, or other orders need those that are |
| `cutoff` | today's truck would have taken it, but its cutoff has passed |
| `truck` | no truck leaves that day |
| `transit` | it's on the road |
| `crew_off`, `crew_full` | the crew doesn't work that day, or has no stops left |
| `collections_full` | the crew has a stop, but can't take an old mattress |

## Moving an order
`at_risk` lists each visit that has any of these causes, in this order. You can move the orders on one page before you ask for the next.

| Cause | The visit |
|-|-|
| `stock` | has a pick whose shelf can't cover all the picks due by that truck's day. Moving some of these may save the rest, so ask again |
| `truck` | has an unshipped pick that's stranded, or whose truck's day has passed at its warehouse. Or it's today or later at its depot, and a load that shipped for it won't be there by then |
| `crew` | is on an overbooked day, today or later |
| `goods` | collects the old mattress, today or later at its depot, and its order has a visit on an earlier date that's at risk for `stock` or `truck` |

**Act on a late shipped load by its visit's day.** Once that day is over, neither that visit nor a later collection is listed for that load.

To go on with the session above, the queens slip to February 8, and the storefront moves the order that needed one. Each `#` line is a reply.

    ask '{"id":"5","token":"warehouse-secret","op":"supply","warehouse":"reno","item":"queen","version":1,"on_hand":0,"batches":[{"ready":"2027-02-08","units":40}]}'
    # {"result":"shelf","id":"5","version":2,"on_hand":0,"batches":[{"ready":"2027-02-08","units":40}],"promised":1,"short_on":"2027-01-21"}
    ask '{"id":"6","token":"storefront-secret","op":"at_risk"}'
    # {"result":"at_risk","id":"6","visits":[{"order":"A-1001","date":"2027-01-23","causes":["stock"]}]}
    ask '{"id":"7","token":"storefront-secret","op":"order","order":"A-1001"}'
    # {"result":"order","id":"7","revision":0,"postal_code":"94110","visits":[{"date":"2027-01-23","basket":{"queen":1,"pillow":2},"collect":true}]}
    ask '{"id":"8","token":"storefront-secret","op":"move","order":"A-1001","revision":0,"from":"2027-01-23"}'
    # {"result":"moved","id":"8","revision":1,"date":"2027-02-09"}
    ask '{"id":"9","token":"storefront-secret","op":"at_risk"}'
    # {"result":"at_risk","id":"9","visits":[]}

The visit on `from`, even a past one, gives up its stop, its collection and its unshipped units, and takes them again for `to` as a booking would, so orders that are short come first. The other visit's picks stay.
- If the visit can't have a day that way, it keeps all of its *sound* picks that are in time for that day, on their trucks, and picks only the rest again. A pick is sound if, before the move, it gives its visit no cause for `at_risk`. So it can be kept after the cutoff, and ahead of a later order that's short. `requote` goes by this too.
- If `to` is left out or `null`, it's the first day, on or after `from`, on which the crew has room and the goods can be there. If there's none from today through the horizon, the error is `date_gone`.
- `to` may equal `from`, so another warehouse can save the date. That still raises the revision.
- An order's visits on one date share an `at_risk` entry and move together, with a stop each.
- Shipped units aren't picked again, and `to` can't be before they arrive. If the order has shipped a load for a truck, the one before it is used.
- Goods that were due by a collection's day must stay due by it. `requote` may offer a date after the other visit's collection, which then has to move first. If the first possible day is such a date, a move without `to` gets `collection_too_early`.
- A repeat of the order's latest move gets the same reply, even if the stock has changed. It has the same `revision` and `from`, and either no `to` or the date that the move led to. Otherwise, any revision but the current one is stale.
- Errors come in this order: `unknown_order`, `order_canceled`, `stale_revision`, `no_such_visit`, `collection_too_early`, `date_gone`. `order` and `requote` share those that apply.
- A refused move changes nothing and isn't remembered, so a delayed copy could still succeed until the order's next move.

A shipped load arrives its route's `transit_days` after its truck's day, and never sooner than it was due when it shipped. If that truck doesn't run, by today's network file, the load is taken to go on the route's next truck that does. With none, it never arrives, so its visit can't move. But if the whole route has gone and the truck's day has passed, it arrives when it was due.

**The server can't know which truck really took a load.** A load that went some other way can be listed as late and hold up a move, and so can one that left before you dropped its truck's weekday. One that missed a truck that the file says ran, or whose route you removed after its day, is taken to be on time. So leave a canceled truck in the file until its loads have been delivered.

Older builds didn't save which visit a shipped load was for. **Such a load counts for every visit that it could have been for,** which is each that brings goods and was first booked for after the truck's day, unless the visit has no bundle and its own picks still hold its whole basket. The same goes for a load of old picks that don't name their visit. So `at_risk` can list a split's first visit for an old load that was really for its second. If no route says when an old load was due, that's the date that the visit had when it shipped.

## The network file
example/network.json shows the format. The server reads the file when it starts.
- `items` are what warehouses stock, and `bundles` are products made of them.
- A warehouse takes orders for a day's trucks until its `cutoff`, and sends none on its `closed` dates.
- A depot serves the postal codes that begin with its `postal_prefixes`, and the longest match wins. Its `trucks` leave on their `days` unless `canceled`, and the crew can deliver a load `transit_days` later.
- A crew has `stops` and `collections` for each day of the `week`, which `dates` can override.
- `horizon_days`, which is optional, is how far ahead a date is offered. It's 365 by default, and 1,000 at most.

## When the schedules change
Edit the network file and restart. An unshipped load is *stranded* if its truck is dated today or later at its warehouse, and no longer runs or is no longer in time for its visit.

Before it answers anything, the server picks stranded units again, as a booking for that visit would, from any of the depot's warehouses. If the order has already shipped a load for a truck, it uses the truck before that. The order's visits, stops and other picks stay. Orders are taken by their earliest stranded truck, and then by name. Warehouses should read `picks` again after a restart, since a load may have moved or grown. The storefront should read `at_risk`, since start-up doesn't name a shipped load that has become late.

A booking saves which visit each unit is for, but older builds didn't. For their splits, the first visit gets the units of each item that arrive first, up to the most that it may still need, and the second gets the rest. Shipped units count toward the first visit only if every shipped load is in time for it, and a truck that leaves on its day or later is never for it.

The server writes a line to standard error for each thing that needs a person, and then starts:
- `stranded: ORDER` means that some of its stranded units can't be placed, so the whole order is as it was. Supply the stock or restore the truck and restart, or move or cancel the order.
- `overbooked: DEPOT DATE ORDER ORDER …` is a crew day, today or later at its depot, with more stops or collections than its capacity. All of that day's orders follow, sorted by name, and they stay booked until you move them.

## What's proved
These hold for any network, saved data and time. A date *can be kept* if the crew has room and the goods can be there, going by the stock and the schedules at that moment. src/terms.stet and src/books.stet say it exactly. An order is *short* if its shelf and the batches that are expected can't cover all that's due by its truck's day.

**Quotes**
- A quote's date can be kept for the basket, the collection and the postal code that were asked about, and no earlier one can. There's no date only if none within the horizon can be kept.
- On that date, the crew has a stop, and room for the collection. Every item can be there, in its full combined quantity, on trucks whose cutoffs haven't passed.
- Taking those units would leave no order short, at any depot, however late it's due. That order may then depend on a batch, which could slip. No overdue batch is counted, and no warehouse is counted twice.
- A split's two visits add up to the basket. The second is on the date for everything together and has the collection, and it can be kept even once the first has taken its units.
- There's a split whenever any product can come sooner. Its first visit has at least one of the first such product in the basket, on the earliest day that one can come.
- A postal code goes to the depot with the longest prefix that matches.
- A well-formed quote request is refused only if its basket is empty or has an unknown product, or no depot serves its postal code.
- A quote makes no change to the saved data, and nor do `at_risk`, `order` and `requote`.

**Orders**
- A booking's picks have exactly the units of its baskets, on trucks that can be caught and are in time for each visit. No existing order is left short by it, or any shorter than it was.
- A booking adds just its own stops and collections, and leaves those days within the crew's capacity. No other request but `move` adds picks or stops.
- No new order's collection is dated before its first goods.
- A new order for a quote's date or its split isn't turned down, if the data and the time are still the same.
- Once an order is booked or canceled, another booking under its name changes nothing. Nor does another shipment of a load that has shipped, or a stock count that's out of date.
- A booking under a booked order's name is confirmed just when it has the visits and postal code that were first booked, ignoring the code's case and surrounding spaces.
- A load ships only if its truck runs and its day hasn't passed at its warehouse, and such a truck never gets `truck_gone`.
- A stock count that's confirmed is what the shelf has. One from before a shipment took units off that shelf is refused, whatever its numbers.
- No request forgets an order or a shipment, edits an order except to move or cancel it, or changes a shelf without raising its version.
- Once an order is booked, no request but a move gives it more picks, or drops one that isn't shipped or canceled.
- A request is carried out only after its role's token has been checked, and no token has both roles. A write succeeds only after the store has accepted it.

**Moves**
- A move raises the revision by one, and changes just the date of the visits on `from`. The order keeps its baskets, its collections and its unshipped units of each item.
- No other order or its picks change, and none is left short by a move, or any shorter than it was.
- The new date is from today through the horizon, and the crew has room for the moved stops and collections. No other day gets more work.
- The units that a move picks go on trucks that can be caught and are in time. The picks that it chooses to keep are on trucks that run and are in time.
- Each load that was saved as shipping for the visit was due by the new date. Its truck or a later one runs and gets it there by then, unless its whole route has gone and its truck's day has passed.
- **That those are all of the visit's goods isn't proved.** It's only tested that a move keeps or picks again each of the visit's unshipped units and no others, that a kept pick isn't short and its truck hasn't left, and that a load is counted for the right visits, even an older build's.
- Goods that were due by a collection's day stay due by it.
- The `date` that a move gives is the one that it put the visit on, and is `to` if there was one. A repeat gives the same date.
- A move without `to` never brings a visit forward, and skips no day on which the visit could be booked afresh after giving up its stop and its units, or could keep its sound picks and pick the rest again. Finding the sound picks is only tested.
- If there's such a day, a move without `to` is refused only because its goods would come after a collection that they were due by.
- A move at any revision but the current one changes nothing, and is confirmed just when it repeats an open order's latest move.

**Picking again**
- An order that's picked again has the same units of each item, and no order is left short by it, or any shorter than it was. No visit, stop, shelf, shipment or other order's pick changes.
- Each unit that's placed goes on a truck that can be caught and is in time for the date that it's placed for. That this is its own visit's date is only tested.

**Checked at every write**

A write isn't saved if it breaks one of these rules.
- The totals of promised units and of the crews' work are the sums of the orders' picks and visits. The proofs rely on this, since they read those totals and not each order.
- No pick joins a load that has shipped.
- No order takes units that another needs. This backs up the proofs, and is more lenient, since it counts overdue batches.

**Only tested**

The proofs say nothing about a request that panics. They take the store's word for what it reads and saves, and they leave these to the tests:
- **Saving:** that confirmed writes survive crashes, and that a refused request leaves nothing behind.
- **Messages:** reading and writing JSON, which token a request needs and whether it has it, and that a write is given its request's own fields and its answer is what's sent back.
- **Dates:** a place's date and time of day, a date's weekday, a crew's capacity on a date, and that a request is given the latest data and time.
- **Quotes:** the causes of a wait or of having no date, and how much more of the basket goes in a split's first visit.
- **Orders:** which units a shipment takes off the shelf and when it may leave early, what a cancel frees, and the `stock`, `picks`, `order` and `shipped` replies.
- **Moves:** which stops and units a visit gives up or keeps, which trucks its order has shipped for, that a shipped load holds it back no longer than it must, that a move with `to` is accepted whenever it can be, the order of its errors, `requote`'s date, and what `at_risk` lists, including late loads and collections.
- **Start-up:** finding the stranded units and the overbooked days, which order goes first, the choice among trucks, and that an order is picked again whenever it can be, or else is named and left as it was.

The tests compare random histories of three depots and two warehouses with a slow model, change the schedules between restarts, race clients against each other, inject disk faults, and run the built server with the largest basket. slow/many_orders.py times a slipped batch's recovery with 100,000 orders, and `at_risk` once they have shipped.
