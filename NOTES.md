# Notes

## Rules that must always hold
1. For each denomination, the notes printed equal those in vaults, in transit, in circulation and destroyed, exactly.
2. Unsorted deposits never count as ready to issue, and nor do worn notes or notes in transit.
3. No place gives up more notes than it holds, or than it held on the movement's day or any since.
4. Nothing is done twice, however many people try at the same time. A deposit is sorted once, a shipment arrives once, a movement is voided once, and a retry under the same idempotency key is recorded once, unless it asks for a token.
5. A refused void or correction changes nothing.
6. After a correction, every figure is what it would be had the opening been entered so at first. The journal shows both openings, but nobody ever sees the books with both counted, or neither.
7. After a cashier's void, every figure is what an admin's would have left, and the journal shows who recorded the movement and who voided it.
8. A cashier moves and sees only their own branch's notes. A refusal gives them no figure but their own vault's, and reads the same whichever day's circulation it's about.
9. Once a token's revocation or replacement has been answered, nothing is saved under it.
10. The proposed order covers the projected peak plus the reserve, in the fewest whole printing batches that do.
11. Recording or voiding a destruction never changes a life's days, or the order.
12. An uncanceled order's notes are exactly its printed, outstanding and unscheduled ones, even while printings or voids are being recorded.
13. A supply plan ships only ready notes, and never leaves a sender short on a day that it covers. If its shipments are recorded today, all are accepted, and the same request then proposes no more.
14. With nothing in transit or scheduled, a plan's `short_on` agrees with `/shortages` for the days that it covers.

## Other rules

### Recording
- A movement may be dated from 1900 through today, however late it's recorded. It gets `impossible_history` if it would take its vault's ready or worn notes below zero at the end of any day, or circulation below zero or over a trillion. So past records are loaded oldest first, with the books opened on the day that they begin.
- Checking a late movement reads every one since its day while the denomination's others wait, which is about 0.4 s for a million.
- A sorting or an arrival covers the whole of its deposit or shipment, and can't be dated before it. A deposit that turns out short, or has forgeries in it, is voided and recorded again with its true count.
- A denomination has one opening balance for circulation, and one for each vault. They count as printed, and every other movement is added to them. A second for one place gets `already_opened`, unless the first is void.
- Every printing fills a print order that isn't canceled, and an order's printings can't exceed it. An order's year is from 1900 to 9999.
- A denomination's books hold up to a trillion notes, counting those destroyed. Percentages have one decimal place and go up to 500, and only growth can be negative, down to -50.
- Branches' names, banks' names and face values are each unique.
- An empty `PATCH /branches/:id` changes nothing, and one with a `name` gets 400.

### Voids and corrections
- A void movement stays in the journal, and counts in no figure. A void is refused if the place that received the notes has had too few on any day since, or if a sorting or an arrival rests on the movement.
- A correction records a new opening even if its count and day are the same, and changes no other movement.
- A correction's day that no opening could have gets 400, before any other refusal but the caller's. A void opening gets `already_void`, and any other kind of movement `not_an_opening`.
- Otherwise a correction is refused just when it would pass the trillion, or leave its place below zero at the end of some day from the earlier of the two openings'. That's `too_few_notes` or `impossible_history`. An old overdraft in another place, or before both days, doesn't stop it.

### Cashiers
- A cashier's time to void a movement goes by when it was recorded, whatever its `day`.
- A cashier's void gets 404 if they aren't shown the movement, then 403 for an opening or a printing, `already_void`, `too_late`, and whatever would refuse an admin's. A shipment from another branch gets its 403 only if none of those applies.
- A cashier's movement or void that doesn't fit with circulation, today's or an earlier day's, gets `impossible_circulation`.
- Gaps in the ids show a cashier how many movements were recorded elsewhere.

### Forecasts
- Next year is the next calendar year, in UTC.
- A note counts toward the life on its sorting's day, so a backlog of unsorted deposits makes notes seem to last longer.
- Unlike `notes_worn`, `notes_destroyed` includes starting stock, and the empty days that a history leaves out at its start.
- In finding where the projection starts, the highest uplift applies among holidays that are under way or in their 14 days after. Today's circulation without it is rounded down. The proposal, the shortages and the plan all start from the same figure.
- A vault's rates are spread over all 365 days if it has an issue or a sorting of that denomination, not void, from before them. One that has issued nothing in those days is never shown as running short, and can spare all its whole bundles.

### Schedules and supply plans
- A schedule's total is compared with the whole order, printed or not. One with several faults gets 400 first, then 404, `canceled` and `over_order`.
- A printing fills its branch's earliest deliveries whatever its own day, even overdue ones.
- A canceled order keeps its schedule, with nothing outstanding. Its printings that are in transit are still awaited.
- What's due today isn't overdue, and meets tomorrow's demand, but can't be shipped until it's received. An overdue delivery is listed with its outstanding notes, and those aren't unscheduled.
