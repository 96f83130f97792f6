# Notes

## Rules that must always hold
1. Nobody is promised units that an existing order needs, even one that's due later.
2. An item that's in several bundles, or also ordered alone, is counted at its full combined quantity.
3. An offered day has room on the crew's schedule, for the collection too, and the goods can reach the crew by then on a truck whose cutoff hasn't passed, or that they're already picked for.
4. The date that I'm given is the earliest that can be kept.
5. Asking reserves nothing.
6. A confirmed order is never lost. A datagram that's repeated or late never books, ships or moves anything twice, or undoes a later move.
7. A split delivers just what I ordered, both of its visits can be kept, and there's one whenever anything can come sooner.
8. A booking takes just its own goods and stops, and never puts a crew over its capacity.
9. A stock count is refused if the shelf has shipped anything since the version that it names.
10. A new order's old mattress is never collected before its first goods come, and goods that were due by a collection's day stay due by it.
11. Picking again never changes an order's dates or its units of any item, and never leaves another order short, or shorter than it was. Only that and a `move` can move a pick.
12. After start-up, every stranded load has been put on trucks that can be caught and are in time, or its order has been named.
13. I'm never confirmed a date that my goods can't make. A move happens whole or not at all, and its reply has the date that my visit now has. It never changes what I ordered, overfills a crew, or leaves another order short or shorter.
14. `at_risk` lists every visit that has one of its causes, and no other. A collection that's still to come is listed whenever goods that were due before it are.
15. A move without `to` never brings my visit forward, and delays it no longer than it has to. No move delays me by giving up goods that I could have kept.
16. A load never ships on a truck whose day has passed, or that no longer runs, and shipping it never hides that it will be late.

## Other rules

### Quotes and bookings
- A wait is blamed on `stock` only until enough units of its `item` are free to keep the date, at any of the depot's warehouses, even if other units would reach the depot sooner, or a booking would take a later batch from the first of them. An item isn't blamed at all while another's slower truck is the holdup.
- A split never breaks up a bundle, but may divide a product's quantity. Products that share an item get it in the basket's order. If only the collection has to wait, the second visit has an empty basket.
- A booking may be for any day that can be kept, and not just the earliest. Orders from before the server was in use are booked the same way, and refused if they can't be kept.
- A booking may collect on the day of its first goods or later, and any goods count, even pillows.
- Orders' names are never reused, and canceling an unknown one refuses its booking if that arrives later.
- A cancel frees the crew's stops and the units that haven't shipped. Units that come back are reported by `supply`.
- Postal codes ignore case and surrounding spaces, in a repeated booking too. Inner spaces count, so the prefix "E1 " doesn't match "E14 5AB".

### Stock and loads
- An order's units are needed on the day of the last truck that's in time for its visit when they're picked, even if a later one is then added or restored. They stay promised until they're shipped or canceled, even if that truck has gone.
- A count that's the same as the one that made a shelf's current version, and names the same earlier version, is taken as a repeat, whoever sent it.
- A pick that two visits share puts both at risk if its shelf is short.
- A route with no `days` hasn't gone, so its shipped loads never arrive, even once their trucks' days have passed.
- If a shipped load's warehouse has left the network, the depot's clock says whether its truck's day has passed.

### Moves
- A move takes the units that the visit gave up, even if its bundles have changed or gone since it was booked.
- A move needs a day from today through the horizon, room on the crew and its shipped loads there, even if `to` equals `from` or everything has shipped. A visit whose depot has left the network has no such day.
- A pick that's short or late is never kept by a move, even in part, or for a day that it would be in time for.
- Once a move has put both of an order's visits on one date, they can't be parted.

### Start-up
- A truck no longer runs if it's canceled, its warehouse is closed, or its weekday or its whole route has gone.
- Picking again doesn't ask whether the crew has room, or whether the visit is still within the horizon.
- Each stranded order is tried once at each start. Units that a later order frees by moving don't help it until the next.
- An order whose new picks can't be saved is named as stranded. If a line that names an order can't be written, the server exits with code 1.
- The server won't start on a network file that has lost a warehouse, an item or a depot that an open order uses. Goods that haven't shipped keep an order open, even after its date.

### Messages
- A `cursor` that can't be read gets the first page.
- A request with an unknown token gets no reply if the refusal would be longer than the request.
