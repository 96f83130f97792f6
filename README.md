# Mattress Delivery Promise
A UDP server that gives a checkout the earliest delivery date that the company can keep. It projects stock through factory batches and existing orders, and then follows warehouse cutoffs, truck days and crew capacity. It answers with the date for everything together, a split if that's sooner, and the causes of the wait.

## Running it
    stet build
    export STOREFRONT_TOKEN=storefront-secret WAREHOUSE_TOKEN=warehouse-secret
    tmp/main --listen 127.0.0.1:9000 --network example/network.json --data data &

Stock and orders are saved in the `--data` folder. Use long random tokens, and keep the server on a private network, since datagrams aren't encrypted.

This Bash session ran on the evening of Thursday, January 7, 2027, in California. On another day, change the dates to suit.

    ask() { { printf %s "$1" >&0; timeout 2 dd bs=64k count=1 status=none; echo; } <>/dev/udp/127.0.0.1/9000; }

    ask '{"id":"1","token":"warehouse-secret","op":"supply","warehouse":"reno","item":"pillow","version":0,"on_hand":20,"batches":[]}'
    ask '{"id":"2","token":"warehouse-secret","op":"supply","warehouse":"reno","item":"queen","version":0,"on_hand":0,"batches":[{"ready":"2027-01-20","units":40}]}'
    ask '{"id":"3","token":"storefront-secret","op":"quote","postal_code":"94110","basket":{"queen":1,"pillow":2},"collect":true}'
    ask '{"id":"4","token":"storefront-secret","op":"book","order":"A-1001","postal_code":"94110","visits":[{"date":"2027-01-23","basket":{"queen":1,"pillow":2},"collect":true}]}'

The quote's reply, with line breaks added, was:

    {"result":"quote","id":"3","date":"2027-01-23",
     "waits":[{"cause":"stock","days":13,"item":"queen"},{"cause":"truck","days":1},
              {"cause":"transit","days":1},{"cause":"crew_off","days":1}],
     "split":[{"date":"2027-01-12","basket":{"pillow":2},"collect":false},
              {"date":"2027-01-23","basket":{"queen":1},"collect":true}]}

## The protocol
A request is one JSON object in one datagram of up to 8,192 bytes. It has an `id`, which the reply repeats, a `token` and an `op`. Ids and other names are 1 to 64 letters, digits or any of `-_.:`. A basket has up to 50 products, and 1 to 9,999 of each. Anything that's longer than a request may be, or has no valid `id` and `op`, gets no reply. If no reply comes, send the request again, which is always safe.

| `op` | Token | Other fields | `result` |
|-|-|-|-|
| `quote` | storefront | `postal_code`, `basket`, `collect` | `quote`, with `date`, `waits` and perhaps `split`. Or `unavailable`, with a `cause` and perhaps an `item` |
| `book` | storefront | `order`, `postal_code`, and `visits`, which is one visit or a quote's `split` | `booked`. A quote reserves nothing, so this can get the error `date_gone` |
| `cancel` | storefront | `order` | `canceled` |
| `stock` | warehouse | `warehouse`, `item` | `shelf`, with `version`, `on_hand`, `batches`, `promised`, and `short_on` if orders will run short |
| `supply` | warehouse | `warehouse`, `item`, the `version` last seen (0 at first), `on_hand`, `batches` | `shelf`. It replaces the count and all the batches, so when a batch comes in, move its units to `on_hand` |
| `picks` | warehouse | `warehouse`, `through` (a date), and for a later page `cursor` | `picks`, which lists what has to go on each truck, with the `next` cursor if there's more |
| `ship` | warehouse | `order`, `warehouse`, `truck` (its date) | `shipped`, which takes those units off the shelf. Get this before you load them |

Any request can get the result `error`, with an `error` and a `message`. The errors are `bad_request`, `server_error`, and those in src/rejection.stet.

The `waits` account for each day from today until the date:

| `cause` | The order is waiting because |
|-|-|
| `stock` | the units of `item` aren't made yet, or other orders need those that are |
| `cutoff` | today's truck would have taken it, but its cutoff has passed |
| `truck` | no truck leaves that day |
| `transit` | it's on the road |
| `crew_off`, `crew_full` | the crew doesn't work that day, or has no stops left |
| `collections_full` | the crew has a stop, but can't take an old mattress |

## The network file
example/network.json shows the format. The server reads the file when it starts.
- `items` are what warehouses stock, and `bundles` are products made of them.
- A warehouse takes orders for a day's trucks until its `cutoff`, and sends none on its `closed` dates.
- A depot serves the postal codes that begin with its `postal_prefixes`, and the longest match wins. Its `trucks` leave on their `days` unless `canceled`, and the crew can deliver a load `transit_days` later.
- A crew has `stops` and `collections` for each day of the `week`, which `dates` can override.
- `horizon_days`, which is optional, is how far ahead a date is offered. It's 365 by default, and 1,000 at most.

## What's proved
- The units that are free on a day are the most that leave enough for every existing order, however late it's due. Taking them never leaves an order short.
- A basket needs the full combined quantity of each item, across its bundles and loose items.
- The date for everything together has room on the crew's schedule, and enough free units on trucks that arrive in time. No earlier day has both.
- A split's first visit is before that date, on a day when the crew has a stop.
- Answering a quote makes no change to the saved data.
- A stock count that's out of date doesn't change a shelf.

Those are about the calculations, given their inputs. Gathering the inputs is only tested. That includes reading the orders and batches from the store, time zones and cutoffs, and which days the network file gives a truck or a crew.

Three rules are checked at every write, which isn't saved if it breaks one. No booking takes units that another order needs from the shelf or its listed batches, the promised totals match the orders' picks, and a canceled order stays canceled.

The rest is only tested: what goes in each visit of a split, the causes of a wait, booking and shipping, tokens, and that confirmed writes survive crashes and repeats. The tests compare random histories with a slow model, race clients against each other, inject disk faults, and run the built server with the largest basket.
