# Reviews

## 8 January 2027, at d922259

Two bugs were found, both in the forecasts, and none in the books or in cashiers' voids. Below, a bundle is 100 notes, a batch 1,000, the reserve 10% and the assumed life 1,000 days, with no growth.

### Bugs

1. **A vault whose stock starts out unsorted gets no warning that it's running short.**
   - Input: North began 29 days ago with 5,000 ready notes and 30,000 unsorted. As NOTES.md says to, open those as circulating and deposit them. So on that day, open circulation at 1,030,000 and North at 5,000, deposit 30,000, and sort them all as reusable. Issue 10 bundles on each day from then through today. No bank returns any, and 5,000 are now ready.
   - Right answer: North is short in 6 days, and a 90-day plan has it needing 85,000. It pays out 1,000 a day and gets none back. That's what the program says if the same 35,000 are opened as ready.
   - The program: `/shortages` leaves North out, and the plan has `needs` 0 and `spare` 4,000. That fits README.md's formula only by taking the starting stock for 1,000 notes a day coming back from banks.
2. **Minor: a history doesn't always start at the opening balance.**
   - Input: 100 days ago, open circulation at 1,000 and North at 50,000, deposit the 1,000, and sort them as worn. Destroy them the next day. Issue 100 bundles 30 days ago.
   - Right answer: NOTES.md says that a history "starts at its opening balance of circulation", which gives 101 days observed and a measured life of 310 days.
   - The program: `days_observed` is 31, and the life is the assumed 1,000. `notes_destroyed` is 1,000, though none were destroyed in those 31 days. The assumed life may be the more useful one here, so the owner may prefer it to the rule.

### For the owner to decide

Each was seen, and each is as README.md or NOTES.md describes.

- **A small shredding can cut the order by most of its size.** With 1,000,000 circulating for a year, and 365,000 sorted as worn but not destroyed, the order is 824 batches. Destroying 100 makes the life 3,650,000 days, "measured", and the order 101 batches. Destroying the rest restores 824. The proposal doesn't show the backlog.
- **A new vault gets almost no share of a holiday.** Two vaults each issue 1,000 a day and have 30,000 ready. North has done so for a year, and South for 10 days. A holiday draws 100,000 notes on days 5 to 8. North is short on day 5, South not until day 31, and a 20-day plan ships 10,000 out of South.
- **A holiday counts twice from the day after it ends, until its notes are back.** Circulation rose from 10,000 to 12,000 for a 20% holiday, and the same holiday is entered again 340 days ahead. If the first ends today, the peak is 12,000 and the order 9 batches. If it ended yesterday, they're 14,400 and 13.
- **A plan can empty a newly stocked vault.** One that opened today with 50,000, and has yet to issue, is told to ship all 50,000.
- **A short plan brings its sender's shortage forward.** Carrying out a 10-day plan moved it from day 21 to day 11.
- **A schedule of only what's still to come reads as already filled.** After a printing of 1,000 to North, a new schedule of another 1,000 for North has none outstanding.
- **A cashier can find the exact total in circulation, and leave the figures unchanged.** Forty trial deposits found 987,654,321, and left 12 void ones in the journal. The owner accepted such probing before cashiers could void.
- **A shipment's receiver gets 403 for voiding it,** though the ticket's words allow that. This is NOTES.md's open question.

The owner has already accepted these two. A reopened vault with five days' notes left was shown as short in 183 days. An unprinted order for 2018, as if mistyped for 2028, took the proposal from 824 batches to none.

### What was tried

All on real servers that shared one Postgres. None of it found another fault, or got a 500.

- About 24,000 random movements, late entries, corrections and voids on 120 sets of books, against a separately written model. That took in the order of a cashier's refusals, and slips stamped on each side of midnight. Each position, proposal and list of shortages matched, and each plan was carried out and then proposed no more.
- A hundred rounds each of rival voids, a void against a sorting, an arrival or printings, rival corrections, and one idempotency key sent five times at once. Also admins revoking each other, and a token revoked while its void's body was held back.
- Three kills of a server during 2,000 retried issues. Each was recorded once.
- Strangers, other roles, another branch's ids and filters, every list a page at a time, odd names, dates and decimals, 500 deliveries, and a trillion notes at the highest percentages.
- Half a million movements in 200 branches and 8 denominations. `/shortages` took under 2 s, `/proposal` about 1 s, and a late entry or its void about 0.1 s.
