# Notes

## Open questions
- Is "next year" the next calendar year? It's taken to be, in UTC, so an order has to last from today through 31 December of next year.
- How large is the reserve? Economists set it for each denomination, as a percentage of the projected peak.
- What of a deposit that turns out short, or has forgeries in it? A sorting has to account for every note, so the deposit is voided and recorded again with its true count.

## Rules that must always hold
1. For each denomination, the notes printed equal those in vaults, in transit, in circulation and destroyed, exactly.
2. Unsorted deposits never count as ready to issue, and nor do worn notes or notes in transit.
3. No place gives up more notes than it holds.
4. Nothing is counted twice: a deposit is sorted once, a shipment arrives once, and a retry under the same idempotency key is recorded once.
5. The proposed order covers the projected peak plus the reserve, in the fewest whole printing batches that do.
6. A cashier moves and sees only their own branch's notes.
