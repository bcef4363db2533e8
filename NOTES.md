# Notes

## Open questions
- Is "next year" the next calendar year? It's taken to be, in UTC, so an order has to last from today through 31 December of next year.
- How large is the reserve? Economists set it for each denomination, as a percentage of the projected peak.
- What of a deposit that turns out short, or has forgeries in it? A sorting has to account for every note, so the deposit is voided and recorded again with its true count.
- Should holiday peaks be learned from past years? They aren't: economists enter each holiday's dates and uplift, for each year. One that isn't entered isn't allowed for.
- What may a cashier learn beyond their own branch? No figure, but they do learn whether a movement fits with circulation, since rule 3 has to refuse one that doesn't. So they could close in on the total with ever smaller deposits, to within 1% in about a thousand requests, but only by having one recorded under their name. A cap on one deposit would stop that. Gaps in the ids also show how many movements were recorded elsewhere.
- How should a wrong opening balance be corrected? It has to be voided, which is refused once later movements rest on its notes, so those all have to be voided first. The alternative is an adjustment that an admin records.
- Should an order for a past year still count as coming? It does until it's canceled, so if the printer never delivers the rest, the proposal is short by that much. The alternative is for it to lapse when its year ends.
- Over how long should a quiet vault's rates be taken? From its first issue or sorting in the last 365 days, so one that issues today after a quiet year is taken to do so daily, and is ranked too soon. Taking the whole year would instead warn too late of one that has reopened.
- If the books are opened during a holiday, does the opening balance already have its uplift? It's taken not to, so the peak is too high until that holiday ends.
- How late may a movement be recorded? Any time. Checking one reads every movement since its day while the denomination's other movements wait, which is about 0.4 s for a million. Closing past periods would limit that.

## Rules that must always hold
1. For each denomination, the notes printed equal those in vaults, in transit, in circulation and destroyed, exactly.
2. Unsorted deposits never count as ready to issue, and nor do worn notes or notes in transit.
3. No place gives up more notes than it holds, or than it held on the movement's day or any since.
4. Nothing is counted twice: a deposit is sorted once, a shipment arrives once, and a retry under the same idempotency key is recorded once.
5. The proposed order covers the projected peak plus the reserve, in the fewest whole printing batches that do.
6. A cashier moves and sees only their own branch's notes. A refusal gives them no figure but their own vault's, and reads the same whichever day's circulation it's about.
7. Once a token's revocation or replacement has been answered, nothing is saved under it.

## Other rules

### Recording
- A movement may be dated from 1900 through today. It's refused with `impossible_history` if it would take its vault's ready or worn notes below zero at the end of any day, so past records are loaded oldest first. The same goes for leaving any day's circulation below zero or over a trillion, though for a cashier that code is `impossible_circulation`.
- A sorting or an arrival covers the whole of its deposit or shipment, and can't be dated before it.
- A denomination has one opening balance for circulation, and one of ready notes for each vault. They count as printed, and every other movement is added to them, so to load past records, open the books on the day that those begin. Notes that start out unsorted or worn are opened as circulating, and then deposited.
- Every printing fills a print order that isn't canceled, and an order's printings can't exceed it. An order's year is from 1900 to 9999.
- A void movement stays in the journal, and counts in no figure. A void is refused if the place that received the notes has had too few on any day since, or if a sorting or an arrival rests on the movement.
- A denomination's books hold up to a trillion notes, counting those destroyed. Percentages have one decimal place and go up to 500, and only growth can be negative, down to -50.
- Branches' names, banks' names and face values are each unique. A face value and a bundle size can't be changed.

### Forecasts
- A denomination's history starts at its opening balance of circulation, or else when its notes first circulate.
- Worn notes only count toward the life once they're destroyed, so a backlog at the shredder makes notes seem to last longer.
- Where holidays overlap, the highest uplift applies. If every day on record was a holiday, the projection starts from today's circulation.
- The peak may fall in the rest of this year, and is never less than today's circulation.
- What's unprinted of an order for next year or any earlier one counts as on order, until it's canceled. So the proposal falls to zero once it has been placed.
- A vault's rates run from its first issue or sorting in the last 365 days. One that has issued nothing in that time is never shown as running short.
