# Reviews

## 8 January 2027, at d922259

Two bugs were found, both in the forecasts, and none in the books or in cashiers' voids. Below, a bundle is 100 notes, a batch 1,000, the reserve 10% and the assumed life 1,000 days, with no growth.

### Bugs

1. **A vault whose stock starts out unsorted gets no warning that it's running short.**
   - Input: North began 29 days ago with 5,000 ready notes and 30,000 unsorted. As NOTES.md says to, open those as circulating and deposit them. So on that day, open circulation at 1,030,000 and North at 5,000, deposit 30,000, and sort them all as reusable. Issue 10 bundles on each day from then through today. No bank returns any, and 5,000 are now ready.
   - Right answer: North is short in 6 days, and a 90-day plan has it needing 85,000. It pays out 1,000 a day and gets none back. That's what the program says if the same 35,000 are opened as ready.
   - The program: `/shortages` leaves North out, and the plan has `needs` 0 and `spare` 4,000. That fits README.md's formula only by taking the starting stock for 1,000 notes a day coming back from banks.
2. **Minor: a history doesn't always start at the opening balance.**
   - Input: 100 days ago, open circulation at 1,000 and North at 50,000, deposit the 1,000, and sort them as worn. Destroy them the next day. Issue 100 bundles 30 days ago.
   - Right answer: NOTES.md says that a history "starts at its opening balance of circulation", which gives 101 days observed and a measured life of 310 days.
   - The program: `days_observed` is 31, and the life is the assumed 1,000. `notes_destroyed` is 1,000, though none were destroyed in those 31 days. The assumed life may be the more useful one here, so the owner may prefer it to the rule.

### For the owner to decide

Each was seen, and each is as README.md or NOTES.md describes.

- **A small shredding can cut the order by most of its size.** With 1,000,000 circulating for a year, and 365,000 sorted as worn but not destroyed, the order is 824 batches. Destroying 100 makes the life 3,650,000 days, "measured", and the order 101 batches. Destroying the rest restores 824. The proposal doesn't show the backlog.
- **A new vault gets almost no share of a holiday.** Two vaults each issue 1,000 a day and have 30,000 ready. North has done so for a year, and South for 10 days. A holiday draws 100,000 notes on days 5 to 8. North is short on day 5, South not until day 31, and a 20-day plan ships 10,000 out of South.
- **A holiday counts twice from the day after it ends, until its notes are back.** Circulation rose from 10,000 to 12,000 for a 20% holiday, and the same holiday is entered again 340 days ahead. If the first ends today, the peak is 12,000 and the order 9 batches. If it ended yesterday, they're 14,400 and 13.
- **A plan can empty a newly stocked vault.** One that opened today with 50,000, and has yet to issue, is told to ship all 50,000.
- **A short plan brings its sender's shortage forward.** Carrying out a 10-day plan moved it from day 21 to day 11.
- **A schedule of only what's still to come reads as already filled.** After a printing of 1,000 to North, a new schedule of another 1,000 for North has none outstanding.
- **A cashier can find the exact total in circulation, and leave the figures unchanged.** Forty trial deposits found 987,654,321, and left 12 void ones in the journal. The owner accepted such probing before cashiers could void.
- **A shipment's receiver gets 403 for voiding it,** though the ticket's words allow that. This is NOTES.md's open question.

The owner has already accepted these two. A reopened vault with five days' notes left was shown as short in 183 days. An unprinted order for 2018, as if mistyped for 2028, took the proposal from 824 batches to none.

### What was tried

All on real servers that shared one Postgres. None of it found another fault, or got a 500.

- About 24,000 random movements, late entries, corrections and voids on 120 sets of books, against a separately written model. That took in the order of a cashier's refusals, and slips stamped on each side of midnight. Each position, proposal and list of shortages matched, and each plan was carried out and then proposed no more.
- A hundred rounds each of rival voids, a void against a sorting, an arrival or printings, rival corrections, and one idempotency key sent five times at once. Also admins revoking each other, and a token revoked while its void's body was held back.
- Three kills of a server during 2,000 retried issues. Each was recorded once.
- Strangers, other roles, another branch's ids and filters, every list a page at a time, odd names, dates and decimals, 500 deliveries, and a trillion notes at the highest percentages.
- Half a million movements in 200 branches and 8 denominations. `/shortages` took under 2 s, `/proposal` about 1 s, and a late entry or its void about 0.1 s.

## 8 January 2027, a second look, at 269ae28

This looked where the review above didn't. It found one bug in the order and a minor one in retries, and none in the books. The code hasn't changed, so the two bugs above still stand. The sizes and the policy are as above.

### Bugs

1. **Worn notes that were in a vault before the books began can nearly triple the order.**
   - Input: 99 days ago, 1,000,000 were circulating, and North held 150,000 ready notes and 200,000 worn. As NOTES.md says to, open the worn ones as circulating and deposit them. So on that day, open circulation at 1,200,000 and North at 150,000, deposit 200,000, sort them all as worn, and destroy them. On each day from then through today, issue 10 bundles, and deposit 1,000, sort them as worn and destroy them.
   - Right answer: a life of 1,000 days, and an order of 774 batches. Of 1,000,000 notes, 1,000 wear out each day, and the 200,000 had left circulation before the first day on record. That's what the program says if they're left out of the books.
   - The program: a "measured" life of 333 days, and 2,225 batches, with no warning. That fits README.md's formula only by taking the starting stock for wear in those 100 days. The first bug above has the same kind of input, but it's about the shortages and the plan.
2. **Minor: asking for a token isn't safe to retry, even under an idempotency key.**
   - Input: send `POST /accounts/2/token` with `Idempotency-Key: t`, and hold back its body, as a slow network might. Retry it under that key, which returns a token that works. Then let the first request finish.
   - Right answer: that token still works. README.md says that the header makes a write "safe to retry for a day", and NOTES.md's rule 4 that a retry is recorded once. Neither has an exception.
   - The program: both get 201, and the only token that the admin received now gets 401. A retry that comes after the token was revoked also gets a new one that works. A comment in the code says that this is meant, so the owner may prefer to change the two documents.

### For the owner to decide

Each was seen, and none goes against README.md or NOTES.md.

- **An opening's day can't be corrected.** Circulation opened at 1,000,000 on 2026-01-02, mistyped for 2027-01-02. After a week of destroying 1,000 a day, the life was 52,142 days, "measured", and the order 71 batches for 781. Deposits had once been 100 notes ahead of issues, so the void got `impossible_history`. A correction refuses a `day`, and a second opening gets `already_opened`.
- **A mistyped bundle size is permanent.** With 10 for 100, an issue of 5 bundles records 50 notes. The denomination can't be changed or deleted, and its face value can't be added again.
- **A branch can't be closed.** South issued 1,000 a day until it shipped all its notes to North a month ago. It tops `/shortages`, and the plan ships it 82,400.
- **A holiday in a new vault's record is taken for its daily trade.** A vault ten days old, paying out a net 500 a day, issued 200,000 for a 20% holiday that was entered. Its 90-day plan then needs 1,750,500, more than is in circulation. The other way round, books opened on a holiday's last day took its 200,000 back the day after. A month on, that vault has five days' notes left, is missing from `/shortages`, and has 4,000 `spare`.
- **A new vault can be warned of late, too.** One has issued 1,000 a day for ten days, and is short in 6. If it also sorted one note 300 days ago, that's 151. Another issued 1,000 yesterday, its first day, and has 10,000 left. Until it issues today, it's short in 21 days.
- **Notes that are lost or stolen can't be written off.** An arrival can't be for 4,900 of a shipment's 5,000, and only worn notes can be destroyed. So the missing ones go on counting toward the order, as ready or in transit.
- **A vault that's opened after it has received notes counts them twice.** North opened with 10,000 and shipped South 5,000. South's count of 5,000 was then accepted as its opening, which made 15,000 ready.
- **A holiday with a mistyped year can hide the others.** One of 20% from 2017-12-20 to 2028-12-31 was accepted. It took a real 20% holiday out of the peak, and the order from 947 batches to 724.

### What was tried

All on real servers and Postgres, except the calendar. None of it found another fault that a real user could meet.

- An upgrade from the first version, 9c73528, with about 1,000 movements and three new servers starting at once. The journal, the reports and a retry were unchanged. Then old and new servers traded side by side, and a dump and restore kept every figure.
- Over 200 database connections cut during 1,500 retried writes, some just after the commit. Each write was recorded once. A server that was frozen amid five writes held up another's for 15 s, and lost nothing.
- Retries of 14 other kinds of write, one key from two accounts, and a retry under an account's new token.
- Both sides of two New Years, and a leap day, on a simulated clock.
- Ten years of 40 branches and 8 denominations, which is 9 million movements, loaded by SQL. Each report, filter, late entry and correction took under 2 s, and 40 cashiers at once each waited at most 0.3 s.
- Nulls in patches and misspelled fields, which got 400. A misspelled name in a query is ignored, so `supply-plan?day=3` plans for 90 days.
- 78,000 movements through the routes, each of a trillion notes. After a vault had issued 26,000 trillion in a year, a 365-day plan got 500. No bank could come near that, so it isn't listed as a bug.
