# Notes

## Open questions
None.

## Rules that must always hold
1. For each denomination, the notes printed equal those in vaults, in transit, in circulation and destroyed, exactly.
2. Unsorted deposits never count as ready to issue, and nor do worn notes or notes in transit.
3. No place gives up more notes than it holds, or than it held on the movement's day or any since.
4. Nothing is counted twice: a deposit is sorted once, a shipment arrives once, and a retry under the same idempotency key is recorded once. The one exception is asking for a token, which ignores any key: each request makes a new token and ends the last.
5. The proposed order covers the projected peak plus the reserve, in the fewest whole printing batches that do.
6. A cashier moves and sees only their own branch's notes. A refusal gives them no figure but their own vault's, and reads the same whichever day's circulation it's about.
7. Once a token's revocation or replacement has been answered, nothing is saved under it.
8. After an opening's count or day is corrected, every figure is what it would be had it been entered so at first, and the journal still shows both openings.
9. A refused correction changes nothing, and nobody ever sees the books with both openings counted, or neither.
10. A supply plan ships only ready notes, and never leaves a sender short on a day that it covers. If its shipments are recorded today, all are accepted, and the same request then proposes no more.
11. An uncanceled order's notes are exactly its printed, outstanding and unscheduled ones, even while printings or voids are being recorded.
12. With nothing in transit or scheduled, a plan's `short_on` agrees with `/shortages` for the days that it covers.
13. After a cashier's void, every figure is what an admin's void of that movement would have left, and the journal shows who recorded it and who voided it.
14. A refused void changes nothing, and a movement is voided only once, however many people try at the same time.
15. Recording or voiding a destruction never changes a life's days, or the order.

## Other rules

### Recording
- A movement may be dated from 1900 through today. It's refused with `impossible_history` if it would take its vault's ready or worn notes below zero at the end of any day, so past records are loaded oldest first. The same goes for leaving any day's circulation below zero or over a trillion, though for a cashier that code is `impossible_circulation`.
- A movement may be recorded however late. Checking one reads every movement since its day while the denomination's other movements wait, which is about 0.4 s for a million.
- A sorting or an arrival covers the whole of its deposit or shipment, and can't be dated before it. A deposit that turns out short, or has forgeries in it, is voided and recorded again with its true count.
- A denomination has one opening balance for circulation, and one of ready notes for each vault. They count as printed, and every other movement is added to them, so to load past records, open the books on the day that those begin.
- A second opening for one place gets `already_opened`, unless the first is void.
- Only an admin can correct an opening. That voids it and records another for the same denomination and place, even if the count and the day are the same, and changes no other movement. A day that no opening could have gets 400, before any other refusal but the caller's. Otherwise it's refused just when the outcome would leave that place below zero at the end of some day from the earlier of the two openings', or pass the trillion, with `too_few_notes` or `impossible_history`. An old overdraft in another place, or before both days, doesn't stop it. A void opening gets `already_void`, and any other kind of movement `not_an_opening`.
- Every printing fills a print order that isn't canceled, and an order's printings can't exceed it. An order's year is from 1900 to 9999.
- A void movement stays in the journal, and counts in no figure. A void is refused if the place that received the notes has had too few on any day since, or if a sorting or an arrival rests on the movement.
- A denomination's books hold up to a trillion notes, counting those destroyed. Percentages have one decimal place and go up to 500, and only growth can be negative, down to -50.
- Branches' names, banks' names and face values are each unique. A face value and a bundle size can't be changed.

### Cashiers
- A cashier may void a movement that any cashier of their branch recorded today in UTC, whatever its `day`, or a deposit there that's now unsorted, however old. Voiding their branch's shipment takes back its notes from those on their way to the other.
- A shipment's receiver may not void it, though they're shown it, since that would make notes ready in the sender's vault.
- A cashier's void gets 404 if they aren't shown the movement, then 403 for an opening or a printing, `already_void`, `too_late`, and whatever would refuse an admin's. A shipment from another branch gets its 403 only if none of those applies.
- Where an admin's void would be refused over circulation, today's or an earlier day's, a cashier's gets `impossible_circulation` and no figure.
- A cashier learns whether a movement or a void fits with circulation, since rule 3 has to refuse one that doesn't. Deposits have no cap, so by trying about 40 and voiding those that fit, they could find the exact total and leave the figures as they were. Each that fit would stay in the journal under their name. Gaps in the ids also show how many movements were recorded elsewhere.

### Forecasts
- Next year is the next calendar year, in UTC.
- The reserve is a percentage of the projected peak, which economists set for each denomination.
- Economists enter each holiday's dates and uplift, for each year. One that isn't entered isn't allowed for.
- A denomination's history covers the last 365 days, but none before its opening balance of circulation, and leaves out any days at its start that end with nothing circulating. What was sorted as worn on those empty days isn't in `notes_worn`, but what was destroyed on them is in `notes_destroyed`.
- Starting stock goes by the opening of circulation that isn't void, so correcting its day changes which deposits those are, and while there's no such opening, none is. Its notes count in `notes_destroyed` once they're destroyed.
- A note counts toward the life on its sorting's day, so a backlog of unsorted deposits makes notes seem to last longer.
- Where holidays overlap, the highest uplift applies. In finding where the projection starts, that includes the 14 days after each. If every day on record in the last 365 was a holiday or one of those, it starts from today's circulation without that uplift, rounded down, for the proposal, the shortages and the plan alike.
- The peak may fall in the rest of this year, and is never less than today's circulation.
- What's unprinted of an order for next year or any earlier one counts as on order, until it's canceled, since a late printer still owes the notes. So the proposal falls to zero once it has been placed.
- A vault's rates are taken over all of the last 365 days if it has an issue or a sorting of that denomination, not void, from before them. Otherwise they run from its first. A sorting of starting stock counts as neither. One that has issued nothing in those days is never shown as running short.

### Schedules and supply plans
- `PATCH /branches/:id` changes only `transit_days`. An empty patch changes nothing, and a `name` gets 400.
- A schedule's total is compared with the whole order, printed or not. One with several faults gets 400 first, then 404, `canceled` and `over_order`.
- A printing fills its branch's earliest deliveries whatever its own day, even overdue ones, and even if it was recorded before the schedule.
- A canceled order keeps its schedule, with nothing outstanding. Its printings that are in transit are still awaited.
- What's due today isn't overdue, and meets tomorrow's demand, but can't be shipped until it's received. An overdue delivery is listed with its outstanding notes, and those aren't unscheduled.
- A plan looks no further than its own days, so a short one may ship notes that their sender needs soon after. A vault that has issued nothing in the last 365 days can spare all its whole bundles.
