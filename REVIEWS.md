# Reviews
Bugs 1 to 3 are fixed, and questions 1, 2, 3 and 12 are settled as README.md now says. The owner settled the other questions as the program had them.

## January 8, 2027, at 39e841a
I found two bugs. In both, the server confirms a date for goods that are on no truck.

### What I tried
All of it ran against the built server.
- 650 random histories of 220 steps, against a model written for this review, with three warehouses and two depots whose dates differ, and restarts on new schedules. Every quote's date, booking, move, requote, shipment, pick, `stranded:` line and `at_risk` list agreed. That model follows README.md, so it shares the two bugs.
- A real cutoff and a real midnight, with the server running.
- Strangers, repeats, malformed and deeply nested JSON, keys given twice, extreme dates and revisions, forged cursors, and mistakes in the network file and the tokens.
- Bursts of racing bookings and moves, with the server killed among them. Nothing that was confirmed was lost or done twice.
- Data from two older builds. A second server on the same data through a link, and data files that were cut short, damaged or deleted.
- 100,000 split orders. A quote or a page of `picks` took 1 ms, a page of `at_risk` 0.3 s, and a restart 2 s.

The cases below start with no data, on the example network, on the morning of Friday, January 8, 2027. The postal code is 94110.

### Bug 1: a load that ships after its truck has left is taken to be on that truck
Change the network so that Reno's truck to Oakland runs on Fridays only, and Oakland's crew works every day. (To have a midnight soon, I also put every place in Pacific/Kwajalein, with Reno's cutoff at 23:59.)
1. Reno has no queens, and a batch of one on January 8. Book A, a queen, for January 10.
2. `ship` for A's January 8 truck gets `not_on_hand`, since the batch is late. The truck leaves.
3. On January 9, the queen comes in, and `supply` says so. `at_risk` lists A for `truck`, and `requote` gives January 16. Both are right.
4. The warehouse sends the refused `ship` again, as README.md tells it to.
5. Ask `at_risk` and `requote` again, and move A from January 10 with no `to`.

**Right answer:** January 16 is still the first date that can be kept, and the storefront should still hear of A. A warehouse gets `shipped` before it loads, so the queen was at Reno on January 9, and the next truck is on January 15. Rule 13 in NOTES.md allows a move only to a date that can be kept.

**What it did:** step 4 got `shipped`. `at_risk` then had no visits, `requote` gave January 9, and the move got `moved` with January 10. The load was no longer a pick for any truck, and a restart named nobody. Any batch that's a day late for its truck can lead here.

### Bug 2: a move counts on a load whose truck is canceled
1. Reno has one queen. Book A for January 12, which puts it on the January 11 truck.
2. Send `ship` for that truck now, as a load may ship ahead of its day.
3. Restart with the January 11 truck from Reno to Oakland canceled.
4. Move A from January 12 with no `to`.

**Right answer:** not January 12. The next truck is on January 14, so the first date that can be kept is January 16 (rule 13). A move already allows for a shipped load whose route has become slower.

**What it did:** the move got `moved` with January 12. Start-up named nobody, and `at_risk` had no visits.

It's the same with steps 2 and 3 swapped. Start-up then writes `stranded: A`, but `picks` still lists A on the canceled truck, `ship` for it gets `shipped`, and A is no longer at risk.

### For the owner to decide
I saw each of these. They follow README.md, NOTES.md or a ticket, but could hurt a customer.
1. **Should `at_risk` list a visit whose shipped load will be late?** Book A, Reno's one queen, for January 12, and restart with three transit days. A is stranded and at risk. `picks` still lists it for January 11, and once the warehouse ships that, A is no longer at risk and no restart names it. Yet `requote` gives January 16.
2. **Should a move keep a place on today's truck after the cutoff?** With a truck on Fridays only, A and B are on today's, for January 9. After the cutoff, a count finds only one queen, and `at_risk` lists both. Moving A saves B. Moving B too, as a storefront that works through the page would, delays it to January 16. A move without `to` delays a visit that has nothing wrong with it in the same way.
3. **Should a move give up units that weren't short?** A is a queen and Reno's one pillow, for January 23, and Z is a pillow for June 5. The queens slip to January 25, and the next pillows to July 1. Moving A with no `to` gives July 3, since Z takes the pillow. Had A kept it, A could have come on January 26, with Z no shorter than before. The reply doesn't say why, and the customer isn't asked.
4. **Should a split's collection move along with its goods?** This is NOTES.md's open question, and it comes up for a quote's own split whenever the first visit slips past the collection. The move gets `collection_too_early`, and moving the collection with no `to` leaves it where it is. So the storefront still needs `requote` and two moves.
5. **Should a move without `to` join two visits for good?** A queen on January 16 slipped onto its base's visit, on January 23. When the base then slipped, the queen had to wait with it until March 2.
6. **Should a refused request be able to succeed later?** A second copy of a booking, a move or a shipment succeeded once there was stock. If that copy was delayed on the network, the storefront has already told the customer no, and nothing tells it otherwise.
7. **Should pillows count as the goods that allow a collection?** Pillows and the collection on January 12, with the queen on January 23, get `booked`, and leave the customer without a bed for 11 days.
8. **Should a new order get the shelf's unit ahead of an older one?** B is booked for January 23, with one queen on hand and one due on January 20. A then gets January 12. When the batch is withdrawn, it's B that's short.
9. **Is three minutes without answers acceptable after a change of route?** With 100,000 open split orders, one more transit day stranded them all, and the server took 184 s to start. With 10,000 it took 16 s.
10. **Should the server notice that its data folder has been swapped?** I renamed the folder and put a copy in its place while the server ran. A booking was confirmed, and after a restart on the copy it was `unknown_order`. Deleting the folder is noticed, and gives `server_error`.

## January 8, 2027, a second look, at 6fd7a71
I found one small bug, in the cause that a quote gives for its wait. I found no new wrong date, lost data or panic. The code hasn't changed since the review above, so its two bugs and ten questions are still open.

### What I tried
I looked where that review didn't. All but the last ran against the built server.
- 24,000 quotes on 400 random networks, with horizons down to a day and time zones up to 25 hours apart, against a new model. About 3,100 had a date. Their `waits`, each split's first visit, the items named by `unavailable`, and the `stock` replies agreed, but for the bug below, which was in 33 quotes.
- Paging through 7,000 picks, with shipments and restarts between pages. Each was listed once.
- A disk that refused writes and then recovered. Each booking got `booked` and was kept, or got `server_error` and left nothing.
- Ten kills during a start that picked 8,000 orders again, and a slow reader of standard error. The same 3,500 orders were named as in a quiet start.
- An order of 1,000 different items from ten warehouses, 892 days ahead. A quote, a booking, a move and a restart each took under 0.5 s. With 100,000 orders, a burst of 40 `at_risk` requests didn't hold up a checkout.
- Postal codes that aren't ASCII, a repeated booking with its basket in another order, and empty, full and oversized datagrams.
- Days passing over missed and half-delivered orders, through `Desk` in a test that I didn't commit.

The cases start with no data, on the example network, with the postal code 94110. Those in January start on the morning of Friday, January 8, 2027, and those in March on Monday, March 1.

### Bug 3: a wait is blamed on stock when a unit on the shelf gives the same date
1. Reno has eight pillows, and Dallas has one queen on hand. Book eight orders of a pillow for January 16, which fills that day.
2. Quote a queen, with no collection. It gets January 19, after `truck` 5, `transit` 5 and `crew_off` 1, which is right.
3. Supply Reno with a batch of one queen on January 14, and ask for the same quote.

**Right answer:** January 19, with no wait for `stock`. NOTES.md says that a wait is blamed on `stock` "only until enough units are free to keep the date, at any of the depot's warehouses". Dallas's queen is free today, and keeps January 19.

**What it did:** January 19, after `stock` 6 for the queen, `transit` 1, `crew_off` 3 and `crew_full` 1. So news of more stock makes the product page say that the queen is out of stock for six days.

### For the owner to decide
I saw each of these. They follow README.md, NOTES.md or a ticket, but could hurt a customer. The numbers go on from the list above.

11. **Should a new order get the one unit that would save an older order's date?** A has Reno's January 20 batch, for January 23, and the January 21 truck is canceled, so A is stranded. Reno supplies a queen on hand to save it, as README.md says to. Before the restart, a checkout is offered that queen and books it for January 12. A stays stranded, and moves to January 26. Likewise, when A's batch slipped to March 1, a checkout booked Dallas's one queen for January 19, and A moved to March 2. SPEC.md says that a quote never depends on units needed for an existing order, but NOTES.md counts only the units that were picked for it.
12. **Should a collection go ahead when its goods didn't come?** A is a queen on March 2 and a collection alone on March 6. The queen is lost, and on March 5 moving it gets `date_gone`. `at_risk` lists only March 2, so nothing warns that tomorrow's crew will take the customer's only bed.
13. **Should a collection that's over still hold back other goods?** A is a quote's split: pillows on March 2, and the queen with the collection on March 6. The pillows miss their truck, and the queen ships. On March 8, moving the pillows gets `collection_too_early`, with or without `to`. The way out is to move the finished visit too, which takes a second stop and March 9's only collection, and `order` then says that the queen is still to come.
14. **Should a move give today after the crew has gone home?** A's queen has shipped, and its visit on March 2 was missed. At 23:30 on March 3, `requote` and a move without `to` both give March 3. A crew has no cutoff.
15. **Should a visit be at risk when it shares a load with one that's short?** A is pillows on January 12 and a queen on January 13, both on the January 11 truck. The queen's batch is withdrawn. `at_risk` lists only January 13, but `ship` refuses the whole load, and moving the queen gets `date_gone`. So the pillows can't leave, unless the order is canceled and booked again.
16. **Should `ship` or `cancel` say that a shipped order was canceled?** The warehouse's `shipped` reply is lost, the customer cancels, and the warehouse sends `ship` again. It gets `shipped` with the queen, which README.md tells it to load. The storefront's `canceled` doesn't say that anything had shipped.
17. **Should an order be named when its depot stops serving its postal code?** Book A, and restart without Oakland's prefix 941. A quote there gets `not_served`, but A isn't named or at risk, and moving it to January 30 gets `moved`.
18. **Is a minute and a half acceptable for the whole `at_risk` list?** With 100,000 visits at risk, its 500 pages took 88 s.
