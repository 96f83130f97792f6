# Mattress Delivery Promise
This UDP server tells a mattress company's checkout the earliest delivery date that the company can keep.

Warehouses tell it what's on their shelves and which factory batches are coming. The storefront asks it about a basket and a postal code. The server sets aside what existing orders need, and then follows warehouse cutoffs, truck days and the delivery crew's schedule. It answers with a date for everything together, the causes of the wait, and a *split* into two visits if some of the basket can come sooner. It also books orders, tells warehouses what to load, and moves orders that can no longer be kept.

## Quote and book an order
Run these in Bash on Linux, from this folder. They work on any day. The replies shown are from January 8, 2027, so your dates will differ.

First, build the server and start it with the example's warehouses, trucks and crews, and an empty data folder. It will warn that it has no data or backup yet. `ask` sends one request and prints the reply.

```bash
stet build
export STOREFRONT_TOKEN=storefront-secret WAREHOUSE_TOKEN=warehouse-secret
tmp/main --listen 127.0.0.1:9000 --network example/network.json --data "$(mktemp -d)" &
sleep 2

ask() { { printf %s "$1" >&0; timeout 2 dd bs=64k count=1 status=none; echo; } <>/dev/udp/127.0.0.1/9000; }
in_days() { date -d "+$1 days" +%F; }
```

The Reno warehouse reports 20 pillows on its shelf, and 40 queens that will be ready in 12 days.

```bash
ask '{"id":"1","token":"warehouse-secret","op":"supply","warehouse":"reno","item":"pillow","version":0,"on_hand":20,"batches":[]}'
ask '{"id":"2","token":"warehouse-secret","op":"supply","warehouse":"reno","item":"queen","version":0,"on_hand":0,"batches":[{"ready":"'$(in_days 12)'","units":40}]}'
```

A shopper wants a queen and two pillows, and their old mattress collected.

```bash
quote=$(ask '{"id":"3","token":"storefront-secret","op":"quote","postal_code":"94110","basket":{"queen":1,"pillow":2},"collect":true}')
echo "$quote"
```

```json
{"result":"quote","id":"3","date":"2027-01-23",
 "waits":[{"cause":"stock","days":12,"item":"queen"},{"cause":"truck","days":1},
          {"cause":"transit","days":1},{"cause":"crew_off","days":1}],
 "split":[{"date":"2027-01-12","basket":{"pillow":2},"collect":false},
          {"date":"2027-01-23","basket":{"queen":1},"collect":true}]}
```

Everything can come on January 23, mostly because of the queen, or the pillows can come first. A quote reserves nothing, so the storefront books the date that the shopper accepts.

```bash
date=$(echo "$quote" | grep -oE '[0-9]{4}-[0-9]{2}-[0-9]{2}' | head -1)
ask '{"id":"4","token":"storefront-secret","op":"book","order":"A-1001","postal_code":"94110","visits":[{"date":"'$date'","basket":{"queen":1,"pillow":2},"collect":true}]}'
# {"result":"booked","id":"4"}
```

Now the queens slip. The storefront finds the order at risk, and moves it to its next possible day. The last line stops the server.

```bash
ask '{"id":"5","token":"warehouse-secret","op":"supply","warehouse":"reno","item":"queen","version":1,"on_hand":0,"batches":[{"ready":"'$(in_days 31)'","units":40}]}'
ask '{"id":"6","token":"storefront-secret","op":"at_risk"}'
# {"result":"at_risk","id":"6","visits":[{"order":"A-1001","date":"2027-01-23","causes":["stock"]}]}
ask '{"id":"7","token":"storefront-secret","op":"move","order":"A-1001","revision":0,"from":"'$date'"}'
# {"result":"moved","id":"7","revision":1,"date":"2027-02-09"}
kill $!
```

## Words used below
- A *visit* is one call at the customer's door. It takes a stop on the crew's day, and a collection too if it takes an old mattress away.
- A *pick* is an order's units of one item for one truck, and a *load* is all of an order's picks for that truck.
- A date *can be kept* if the crew has room and the goods can be there, going by the stock and the schedules at that moment.
- An order or a pick is *short* if its shelf and the expected batches can't cover all that's due by its truck's day.

## What's proved
`stet prove` shows that these hold for any network, saved data and time. src/terms.stet and src/books.stet define the terms, and `stet prove --list-claims` lists every claim.

**Quotes**
- A quote's date can be kept, and no earlier one can. There's no date only if none within the horizon can be kept.
- Each item is counted in full across bundles, and taking the units would leave no order short, however late it's due.
- A split's visits add up to the basket, and both can be kept. There's one whenever any product can come sooner.
- `quote`, `requote`, `order` and `at_risk` save nothing.

**Orders and stock**
- A booking takes exactly its own units and stops, on trucks that are in time and within the crew's capacity. Its collection isn't before its first goods.
- A new order for a quote's date or its split is accepted, if the data and the time are still the same.
- No booking, move or restart leaves an order short, or shorter than it was.
- A repeated booking, shipment or move changes nothing, and nor does a stock count from before a shipment.
- No order or shipment is forgotten, and a booked order's visits change only by being moved or canceled.
- A load ships only on a truck that runs and whose day hasn't passed.
- A request is carried out only after its role's token has been checked, and a write is confirmed only after the store has accepted it.

**Moves and restarts**
- A move puts its visit on the date in its reply, where the crew has room. The order keeps its baskets, its collections and its unshipped units, and no other order changes.
- Goods that were due by a collection's day stay due by it.
- The units that a move picks or chooses to keep are on trucks that run and are in time. The loads that were saved as shipping for the visit can be there too, or are taken to have left on a route that has since gone.
- A move without `to` never brings a visit forward. It skips no day that new picks or its sound picks allow, and if there's such a day, only a collection can stop it.
- Picking an order again at a restart keeps its units of each item, and changes nothing but its picks.

Three more rules are checked at every write, which isn't saved if it breaks one. The totals that the proofs read are the sums of the orders' picks and visits. No pick joins a load that has shipped. No order takes units that another needs, counting overdue batches.

## What's only tested
The proofs say nothing about a request that panics, and they trust the store. They leave these to the tests:
- Confirmed writes survive crashes, and a refused request leaves nothing behind.
- JSON is read and written correctly, each request needs the right token, and it's carried out with its own fields on the latest data and time. Local dates, weekdays and a crew's capacity on a date are right.
- A quote gives the right causes for its wait or for having no date, and a split's first visit brings all that it can.
- A shipment takes the right units and leaves early only when it may, and a cancel frees the right ones. The `stock`, `picks`, `order` and `shipped` replies are right.
- **All of a moved visit's goods will be there.** That takes finding which units and loads are the visit's, which of its picks are sound, and which trucks its order has shipped for.
- A move gives up the right stops, waits no longer than it must for a shipped load, accepts a `to` whenever it can, and gives its errors in order. `requote` gives the earliest date, and `at_risk` lists the right visits.
- A restart finds the stranded units and the overbooked days, and takes the orders in turn. It places each unit for its own visit, on the right truck, or else names the order and leaves it as it was.
- Data from older builds is read as described below.

`stet test --scripts` compares random histories with a slow model, races clients against each other and injects disk faults. It also runs the built server on the largest basket, and on the example above. slow/many_orders.py times the server with 100,000 orders.

## Running the server
`--data` names the folder for stock and orders, which is `data` by default. The two tokens must differ. Use long random ones, and keep the server on a private network, since datagrams aren't encrypted. The exit code is 2 for a bad setting or network file, 3 if the data is in use, 4 if it's damaged, and 1 for any other failure.

The server reads the `--network` file when it starts, and example/network.json shows the format.
- `items` are what warehouses stock, and `bundles` are products made of them.
- A warehouse takes orders for a day's trucks until its `cutoff`, and sends none on its `closed` dates.
- A depot serves the postal codes that begin with its `postal_prefixes`, and the longest match wins. Its `trucks` leave on their `days` unless `canceled`, and the crew can deliver a load `transit_days` later. A visit may combine goods from several warehouses, which are used in the order of `trucks`.
- A crew has `stops` and `collections` for each day of the `week`, which `dates` can override.
- `horizon_days` is how far ahead a date is offered. It's 365 by default, and 1,000 at most.

### When the schedules change
Edit the network file and restart. An unshipped load is *stranded* if its truck is dated today or later at its warehouse, and no longer runs or is no longer in time for its visit.

Before it answers anything, the server picks stranded units again, as a booking for that visit would, but not on a truck for which the order has shipped a load. The order's visits and other picks stay. Orders are taken by their earliest stranded truck, and then by name. The server writes a line to standard error for each thing that needs a person:
- `stranded: ORDER` means that some of its units can't be placed, so the whole order is as it was. Supply the stock or restore the truck and restart, or move or cancel the order.
- `overbooked: DEPOT DATE ORDER ORDER …` is a crew day, today or later at its depot, with more stops or collections than it can do. Its orders are sorted by name, and stay booked until you move them.

After a restart, warehouses should read `picks` again, since a load may have moved or grown. The storefront should read `at_risk`, since a shipped load that has become late isn't named.

## Requests
A request is one JSON object in one datagram of up to 8,192 bytes. It has an `id`, which the reply repeats, a `token` and an `op`. Ids and other names are 1 to 64 letters, digits or any of `-_.:`. A basket has up to 50 products, and 1 to 9,999 of each. A datagram that's too long, or has no valid `id` and `op`, gets no reply. If no reply comes, it's always safe to send the request again.

| `op` | Token | Other fields | `result` |
|-|-|-|-|
| `quote` | storefront | `postal_code`, `basket`, `collect` | `quote`, with `date`, `waits` and perhaps `split`. Or `unavailable`, with a `cause` and perhaps an `item` |
| `book` | storefront | `order`, `postal_code`, and one or two `visits`, such as a quote's `split` | `booked` |
| `cancel` | storefront | `order` | `canceled` |
| `order` | storefront | `order` | `order`, with `postal_code`, the current `visits` by date, and a `revision` that starts at 0 |
| `at_risk` | storefront | for a later page, `cursor` | `at_risk`, with `visits` by date and then order, each with its `order`, `date` and `causes`, and the `next` cursor if there's more |
| `requote` | storefront | `order`, `from` (a visit's date) | `requote`, with the earliest `date` that the visit can move to, if there's one |
| `move` | storefront | `order`, its `revision`, `from`, and perhaps `to` | `moved`, with the new `revision` and the visit's new `date` |
| `stock` | warehouse | `warehouse`, `item` | `shelf`, with `version`, `on_hand`, `batches`, `promised`, and `short_on` if orders will run short |
| `supply` | warehouse | `warehouse`, `item`, the `version` last seen (0 at first), `on_hand`, `batches` | `shelf` |
| `picks` | warehouse | `warehouse`, `through` (a date), and for a later page `cursor` | `picks`, with what has to go on each truck, and the `next` cursor if there's more |
| `ship` | warehouse | `order`, `warehouse`, `truck` (its date) | `shipped`, with the `items` that it took off the shelf |

### Quotes
List a basket's products with what matters most first. In a split, the second visit is on the quote's `date` and has the collection. The first is on the earliest day for the first product of which at least one can come sooner, and brings whatever else can come then.

The `waits` account for each day from today until the date.

| `cause` | The order is waiting because |
|-|-|
| `stock` | the units of `item` aren't made yet, or other orders need those that are |
| `cutoff` | today's truck would have taken it, but its cutoff has passed |
| `truck` | no truck leaves that day |
| `transit` | it's on the road |
| `crew_off`, `crew_full` | the crew doesn't work that day, or has no stops left |
| `collections_full` | the crew has a stop, but can't take an old mattress |

### Stock and shipping
`supply` replaces a shelf's count and all its batches, so when a batch comes in, move its units to `on_hand`. A batch's `ready` date is the first day that its units can go on a truck. After that day it's *overdue*, and isn't counted until it's received or given a new date.

Send `ship` first and then load the `items` in its reply, since a move may have changed the load since you read `picks`. You may ship ahead of the truck's day or after its cutoff, until that day ends. A repeat gets `shipped` with the same `items` on any day. They're left out if they don't fit in a datagram, which takes over 800 different items.

A page of `picks` has whole loads, so you can ship them before you ask for the next. But if a page has 200 lines, read on to the end of that load before you ship it.

### Orders at risk
When a batch slips, existing orders aren't replanned. `at_risk` lists each visit that has any of these causes, in this order. You can move the orders on one page before you ask for the next.

| Cause | The visit |
|-|-|
| `stock` | has a pick that's short. Moving some of these may save the rest, so ask again |
| `truck` | has a pick that's stranded, or whose truck's day has passed at its warehouse. Or it's today or later at its depot, and a load that shipped for it won't be there by then |
| `crew` | is on an overbooked day, today or later |
| `goods` | collects the old mattress, today or later at its depot, and its order has an earlier visit that's at risk for `stock` or `truck` |

**The storefront has to act on a late shipped load by its visit's day.** Once that day is over, neither that visit nor a later collection is listed for that load.

A shipped load arrives `transit_days` after its truck's day, and never sooner than it was due when it shipped. If the network file now says that its truck doesn't run, it's taken to go on the route's next one. With none, it never arrives, so its visit can't move. But if the whole route has gone and the truck's day has passed, it arrives when it was due.

### Moves
The visit on `from`, even a past one, gives up its stop, its collection and its unshipped units. It takes them again for `to` as a booking would, so orders that are short come first. The other visit's picks stay.
- If the visit can't have a day that way, it keeps all of its *sound* picks that are in time for that day, and picks only the rest again. A pick is sound if it gives its visit no cause for `at_risk`. So it can be kept after the cutoff, and ahead of a later order that's short. `requote` goes by this too.
- If `to` is left out or `null`, it's the first day on or after `from` that can be kept.
- `to` may equal `from`, so another warehouse can save the date. That still raises the revision.
- An order's visits on one date share an `at_risk` entry and move together, with a stop each.
- Shipped units aren't picked again, and `to` can't be before they arrive. If the order has shipped a load for a truck, the one before it is used.
- `requote` may offer a date after the other visit's collection, which then has to move first.
- A repeat of the order's latest move gets the same reply, even if the stock has changed. It has the same `revision` and `from`, and either no `to` or the date that the move led to.

## Errors
Any request can get the result `error`, with a `message` and one of these as its `error`.

| `error` | From | What it means, and what to do |
|-|-|-|
| `unauthorized`, `forbidden` | any | The token is unknown, or belongs to the other role. |
| `bad_request` | any | A field is missing, unknown or out of range, and the message says which. |
| `server_error` | a write, `at_risk` | The change may not have been saved, or the server is busy. Send it again. |
| `empty_basket` | `quote`, `book` | There are no goods, or a visit has nothing to do. |
| `unknown_product` | `quote`, `book` | The basket has something that's neither an item nor a bundle. |
| `not_served` | `quote`, `book` | No depot serves the postal code. |
| `order_exists` | `book` | A different order has that name. |
| `unknown_order` | `order`, `requote`, `move` | There's no such order. |
| `order_canceled` | those, `book`, `ship` | The order was canceled. A warehouse should drop the load. |
| `stale_revision` | `move` | That isn't the order's revision, so read the order again. |
| `no_such_visit` | `requote`, `move` | The order has no visit on `from`. |
| `collection_too_early` | `book`, `move` | The collection would come before a new order's first goods, or before goods that were due by it. That includes a move without `to` whose first possible day is too late, so move the collection first. |
| `date_gone` | `book`, `move` | The date can't be kept, or there's none within the horizon. After a booking, book a new quote's date under the same `order`, or `cancel` it if the customer leaves. |
| `unknown_item` | `stock`, `supply` | The network file has no such item. |
| `unknown_warehouse` | `stock`, `supply`, `picks` | The network file has no such warehouse. |
| `stale_version` | `supply` | The shelf has changed, so read it and count again. |
| `no_such_pick` | `ship` | The order has nothing on that truck. Read `picks` again, since a restart or a move may have put it on another. |
| `truck_gone` | `ship` | The truck's day has passed, or it no longer runs. Keep the load on the shelf, and don't put it on another truck yourself. Its units stay promised, and `picks` lists it under its old truck until a move or a restart gives it another. If the truck is restored, the same `ship` works. |
| `not_on_hand` | `ship` | The shelf doesn't have the units, so send its `supply` first. |
| `needed_sooner` | `ship` | The load can't leave early, since an earlier truck needs its units. |

If several apply to a move or a shipment, it gets the first in this table. A booking gets `collection_too_early` ahead of `date_gone`.

**A refused request changes nothing and isn't remembered,** so a delayed copy of it can still succeed. A load could then leave `picks` with nobody told to load it. So a warehouse has to keep track of each refused load, and send `ship` again until it gets `shipped`, `order_canceled`, `no_such_pick` or `truck_gone`.

## Limits
- The server can't know which truck really took a load. One that went another way, or left before you dropped its truck's weekday, can be listed as late and hold up a move. One that missed its truck, or whose route you removed after its day, is taken to be on time. So leave a canceled truck in the file until its loads have been delivered.
- A new order may get stock from the shelf when a batch covers a later order in time. If that batch slips, the later order is short.
- Only picked units are held for an order, so a new order can take a unit that would have saved a short or stranded one before you move it or restart.
- A collection that's over still holds back goods that were due by it. To move those you have to move the finished visit too, which takes another stop and collection, and `order` shows it as still to come.
- A crew has no cutoff, so `requote` and `move` can give today until midnight if the goods are at the depot.
- If two visits share a load and only one is short, only that one is at risk, but `ship` refuses the whole load. To free the other's goods, move either visit, or cancel the order and book it again.
- A repeated `ship` gets `shipped` even if the order has since been canceled, and `canceled` doesn't say that anything had shipped.
- An order stays with its depot when that stops serving its postal code. It isn't named or at risk, and it can still move.
- The server answers nothing while it picks stranded orders again, which took 16 seconds for 10,000 and three minutes for 100,000.
- Each page of `at_risk` reads every pick and shipment, so listing 100,000 visits at risk took a minute and a half.
- The server doesn't notice if its data folder is swapped while it runs, and orders that it confirms after that are missing from the new folder. Stop it first.

## Data from older builds
Data that an older build saved still opens. Those builds saved less, so the server works out the rest.
- An old pick doesn't say which visit it's for. In a split, the first visit gets the units of each item that arrive first, up to the most that it may still need, and the second gets the rest. Shipped units count toward the first visit only if every shipped load is in time for it, and a truck that leaves on its day or later is never for it.
- An old load, or a load of old picks, counts for each visit that brings goods and was first booked for after the truck's day. So `at_risk` can list a split's first visit for a load that was really for its second. An old load doesn't count for a visit that has no bundle and whose own picks still hold its whole basket.
- If no route says when an old load was due, that's the date that the visit had when it shipped.
- A repeated `ship` of an old load gets `shipped` without `items`.
