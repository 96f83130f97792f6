# Notes

## Open questions
- **May a quote use stock on the shelf when a batch will cover a later order in time?** Here it may, because SPEC.md has stock projected through batches and orders. If that batch then slips, the later order is short. The stricter reading would set shelf stock aside for every order, and quote later dates.
- **How do stock, batches and orders reach the server?** SPEC.md doesn't say. Here they're written over the same UDP protocol and saved, and the schedules come from a file.
- **Which visit of a split collects the old mattress?** Here the last, so that nobody is left without a bed.

## Rules that must always hold
1. Nobody is promised units that an existing order needs, even one that's due later.
2. An item that's in several bundles, or also ordered alone, is counted at its full combined quantity.
3. An offered day has room on the crew's schedule, for the collection too, and the goods can reach the crew by then on a truck whose cutoff hasn't passed.
4. The date that I'm given is the earliest that can be kept.
5. Asking reserves nothing.
6. A confirmed order is never lost, and a datagram that's repeated or late never books or ships anything twice.
