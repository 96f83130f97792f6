# Reviews

## January 8, 2027, at 39e841a
I found two bugs. In both, the server confirms a date for goods that are on no truck.

### What I tried
All of it ran against the built server.
- 650 random histories of 220 steps, against a model written for this review, with three warehouses and two depots whose dates differ, and restarts on new schedules. Every quote's date, booking, move, requote, shipment, pick, `stranded:` line and `at_risk` list agreed. That model follows README.md, so it shares the two bugs.
- A real cutoff and a real midnight, with the server running.
- Strangers, repeats, malformed and deeply nested JSON, keys given twice, extreme dates and revisions, forged cursors, and mistakes in the network file and the tokens.
- Bursts of racing bookings and moves, with the server killed among them. Nothing that was confirmed was lost or done twice.
- Data from two older builds. A second server on the same data through a link, and data files that were cut short, damaged or deleted.
- 100,000 split orders. A quote or a page of `picks` took 1 ms, a page of `at_risk` 0.3 s, and a restart 2 s.

The cases below start with no data, on the example network, on the morning of Friday, January 8, 2027. The postal code is 94110.

### Bug 1: a load that ships after its truck has left is taken to be on that truck
Change the network so that Reno's truck to Oakland runs on Fridays only, and Oakland's crew works every day. (To have a midnight soon, I also put every place in Pacific/Kwajalein, with Reno's cutoff at 23:59.)
1. Reno has no queens, and a batch of one on January 8. Book A, a queen, for January 10.
2. `ship` for A's January 8 truck gets `not_on_hand`, since the batch is late. The truck leaves.
3. On January 9, the queen comes in, and `supply` says so. `at_risk` lists A for `truck`, and `requote` gives January 16. Both are right.
4. The warehouse sends the refused `ship` again, as README.md tells it to.
5. Ask `at_risk` and `requote` again, and move A from January 10 with no `to`.

**Right answer:** January 16 is still the first date that can be kept, and the storefront should still hear of A. A warehouse gets `shipped` before it loads, so the queen was at Reno on January 9, and the next truck is on January 15. Rule 13 in NOTES.md allows a move only to a date that can be kept.

**What it did:** step 4 got `shipped`. `at_risk` then had no visits, `requote` gave January 9, and the move got `moved` with January 10. The load was no longer a pick for any truck, and a restart named nobody. Any batch that's a day late for its truck can lead here.

### Bug 2: a move counts on a load whose truck is canceled
1. Reno has one queen. Book A for January 12, which puts it on the January 11 truck.
2. Send `ship` for that truck now, as a load may ship ahead of its day.
3. Restart with the January 11 truck from Reno to Oakland canceled.
4. Move A from January 12 with no `to`.

**Right answer:** not January 12. The next truck is on January 14, so the first date that can be kept is January 16 (rule 13). A move already allows for a shipped load whose route has become slower.

**What it did:** the move got `moved` with January 12. Start-up named nobody, and `at_risk` had no visits.

It's the same with steps 2 and 3 swapped. Start-up then writes `stranded: A`, but `picks` still lists A on the canceled truck, `ship` for it gets `shipped`, and A is no longer at risk.

### For the owner to decide
I saw each of these. They follow README.md, NOTES.md or a ticket, but could hurt a customer.
1. **Should `at_risk` list a visit whose shipped load will be late?** Book A, Reno's one queen, for January 12, and restart with three transit days. A is stranded and at risk. `picks` still lists it for January 11, and once the warehouse ships that, A is no longer at risk and no restart names it. Yet `requote` gives January 16.
2. **Should a move keep a place on today's truck after the cutoff?** With a truck on Fridays only, A and B are on today's, for January 9. After the cutoff, a count finds only one queen, and `at_risk` lists both. Moving A saves B. Moving B too, as a storefront that works through the page would, delays it to January 16. A move without `to` delays a visit that has nothing wrong with it in the same way.
3. **Should a move give up units that weren't short?** A is a queen and Reno's one pillow, for January 23, and Z is a pillow for June 5. The queens slip to January 25, and the next pillows to July 1. Moving A with no `to` gives July 3, since Z takes the pillow. Had A kept it, A could have come on January 26, with Z no shorter than before. The reply doesn't say why, and the customer isn't asked.
4. **Should a split's collection move along with its goods?** This is NOTES.md's open question, and it comes up for a quote's own split whenever the first visit slips past the collection. The move gets `collection_too_early`, and moving the collection with no `to` leaves it where it is. So the storefront still needs `requote` and two moves.
5. **Should a move without `to` join two visits for good?** A queen on January 16 slipped onto its base's visit, on January 23. When the base then slipped, the queen had to wait with it until March 2.
6. **Should a refused request be able to succeed later?** A second copy of a booking, a move or a shipment succeeded once there was stock. If that copy was delayed on the network, the storefront has already told the customer no, and nothing tells it otherwise.
7. **Should pillows count as the goods that allow a collection?** Pillows and the collection on January 12, with the queen on January 23, get `booked`, and leave the customer without a bed for 11 days.
8. **Should a new order get the shelf's unit ahead of an older one?** B is booked for January 23, with one queen on hand and one due on January 20. A then gets January 12. When the batch is withdrawn, it's B that's short.
9. **Is three minutes without answers acceptable after a change of route?** With 100,000 open split orders, one more transit day stranded them all, and the server took 184 s to start. With 10,000 it took 16 s.
10. **Should the server notice that its data folder has been swapped?** I renamed the folder and put a copy in its place while the server ran. A booking was confirmed, and after a restart on the copy it was `unknown_order`. Deleting the folder is noticed, and gives `server_error`.
