# Banknote wear and replacement

A central bank has to order new notes a year ahead. This HTTP service follows its notes out to commercial banks and back to the shredder, and works out how many to order. It also shows which branch vaults would run short first, and plans what to ship to them. It keeps its data in Postgres.

Three kinds of people use it:

- **Cashiers** record what happens at their own branch. They issue bundles to banks, take deposits, sort those into reusable and worn notes, destroy the worn ones, and ship notes to other branches.
- **Economists** set each denomination's policy, enter the holidays, read the reports and place the orders.
- **Admins** add branches, banks and accounts, and correct mistakes. They may also do whatever an economist may.

## From an empty database to an order

You need `stet`, curl 7.82 or later, and an empty database on Postgres 14 or later, with its address in `DATABASE_URL`. Build the server and start it. It makes its own tables, and listens on `HOST` and `PORT`, which default to 127.0.0.1 and 8080.

    stet build
    export ADMIN_TOKEN=$(openssl rand -hex 16)
    tmp/main &
    until curl -sf -o /dev/null 127.0.0.1:8080/healthz; do sleep 1; done

    call() { curl -s -w '\n' -H "Authorization: Bearer $1" "127.0.0.1:8080$2" ${3:+--json "$3"}; }
    admin() { call "$ADMIN_TOKEN" "$@"; }

As the admin, add a branch, a bank and a denomination. Then open the books, with 5,000,000 notes in circulation and 400,000 ready in the vault, and give a cashier a token.

    admin /branches '{"name": "North"}'
    admin /banks '{"name": "Harbour Bank"}'
    admin /denominations '{"face_value": 20, "bundle_size": 1000,
      "policy": {"batch_size": 250000, "reserve_percent": 10, "assumed_life_days": 1100}}'
    admin /openings '{"denomination_id": 1, "notes": 5000000, "day": "2027-01-01"}'
    admin /openings '{"denomination_id": 1, "branch_id": 1, "notes": 400000, "day": "2027-01-01"}'
    admin /accounts '{"name": "Ann", "role": "cashier", "branch_id": 1}'
    ann=$(admin /accounts/2/token '{}' | cut -d '"' -f 4)

As the cashier, record a day's work. Each reply has the new movement's `id`, and the deposit's is 4.

    call "$ann" /issues '{"denomination_id": 1, "bank_id": 1, "bundles": 12}'
    call "$ann" /deposits '{"denomination_id": 1, "bank_id": 1, "notes": 9000}'
    call "$ann" /sortings '{"deposit_id": 4, "reusable": 7000, "worn": 2000}'
    call "$ann" /destructions '{"denomination_id": 1, "notes": 2000}'

Now ask for next year's order.

    admin /proposal

This was the answer on 8 January 2027, with line breaks added. On another day, the dates, the wear and the size of the order will differ.

```json
{"year": 2028, "items": [{
  "denomination_id": 1, "face_value": 20.00,
  "life": {"days": 1100, "source": "assumed", "days_observed": 8,
    "notes_worn": 2000, "notes_destroyed": 2000},
  "peak_day": "2027-01-08",
  "order": {
    "needed": {"peak": 5003000, "reserve": 500300, "wear": 3292884},
    "available": {"in_circulation": 5003000, "ready": 395000, "in_transit": 0, "on_order": 0},
    "batches": 14, "notes": 3500000}}]}
```

It proposes 14 batches, which is 3,500,000 notes. To see why, read it from the top:

- **`life`** is how long a note lasts. Eight days are too few to measure that, so it's the 1,100 days that the policy assumes.
- **`needed`** comes to 8,796,184. The `peak` is the most notes that will be circulating on any day from today through the end of next year, and falls on `peak_day`. With no growth and no holidays, that's today. The `reserve` is the policy's 10% of the peak, and `wear` is the notes that will wear out in that time.
- **`available`** comes to 5,398,000. It leaves out unsorted and worn notes. `on_order` is what's unprinted of the uncanceled orders for next year or any earlier one.
- **`batches`** makes up the 3,398,184 that are lacking, in whole batches of 250,000.

A proposal records nothing. Once you place the order with `POST /print-orders`, it counts as `on_order`, and the proposal falls to zero.

## Routes

Bodies are JSON, and `?` marks an optional field. A cashier always acts for their own branch.

| Who | Route | Body, or what it shows |
|-|-|-|
| Cashier | `POST /issues` | `denomination_id`, `bank_id`, `bundles`, `day?` |
| | `POST /deposits` | `denomination_id`, `bank_id`, `notes`, `day?` |
| | `POST /sortings` | `deposit_id`, `reusable`, `worn`, `day?` |
| | `POST /destructions` | `denomination_id`, `notes`, `day?` |
| | `POST /shipments` | `denomination_id`, `to_branch_id`, `notes`, `day?` |
| | `POST /arrivals` | `movement_id` of a shipment or a printing, `day?` |
| Economist | `POST /denominations` | `face_value`, `bundle_size`, `policy` |
| | `PATCH /denominations/:id/policy` | Any of `batch_size`, `reserve_percent`, `yearly_growth_percent`, `assumed_life_days` |
| | `POST /openings` | `denomination_id`, `notes`, `day?`, and `branch_id?` if they're in a vault and not in circulation |
| | `POST /holidays` | `name`, `first_day`, `last_day`, `uplift_percent`, and `denomination_id?` if it's for just one |
| | `GET /holidays`, `DELETE /holidays/:id` | |
| | `POST /print-orders` | `denomination_id`, `year`, `batches` |
| | `GET /print-orders`, `POST /print-orders/:id/cancel` | |
| | `PUT /print-orders/:id/deliveries` | `items`, which are 0 to 500 of `to_branch_id`, `due_day` and `notes`. They replace the order's whole schedule, so include those that are already printed |
| | `GET /print-orders/:id/deliveries` | The schedule, by day and then branch, with each delivery's `outstanding` notes |
| | `POST /printings` | `order_id`, `to_branch_id`, `notes`, `day?` |
| | `GET /denominations/:id/position` | Where all its notes are |
| | `GET /denominations/:id/life` | How long they last |
| | `GET /proposal` | Next year's order for each denomination, with its working |
| | `GET /shortages` | The vaults that would run short by the end of next year, soonest first |
| | `GET /denominations/:id/supply-plan` | What to ship today, for `days` from tomorrow, which is 1 to 365 and defaults to 90 |
| Admin | `POST /branches`, `POST /banks` | `name` |
| | `PATCH /branches/:id` | `transit_days`, how long notes take to reach it. That's 1 to 60, and starts at 2 |
| | `POST /accounts` | `name`, `role` (`cashier`, `economist` or `admin`), and a cashier's `branch_id` |
| | `GET /accounts`, `POST` or `DELETE /accounts/:id/token` | Account 1's token is `ADMIN_TOKEN`, so only that setting can change it |
| | `POST /movements/:id/correct` | `notes` and `day?`, an opening's true count and day. In one step, this voids it and records another for the same place. Without a `day`, it keeps its own |
| Admin or cashier | `POST /movements/:id/void` | Undoes a mistake. A cashier may void what their branch's cashiers recorded today in UTC, or an unsorted deposit there of any age. A shipment's receiver may not void it. An admin has no such limits |
| Any account | `GET /branches`, `/banks`, `/denominations`, `/vaults` | |
| | `GET /movements` | Newest first. Filter by `denomination_id`, `branch_id`, `bank_id`, `kind` or `status`. `?status=pending` is what's still to be sorted or received |
| Anyone | `GET /healthz` | |

`day` is a date such as `2027-03-01`, and except in a correction it defaults to today in UTC. Lists of records take `limit`, and `after` with the last page's `next`. Send an `Idempotency-Key` header with a write to make it safe to retry for a day. The one write that isn't safe to retry is `POST /accounts/:id/token`, which ignores the key. Each request makes a new token and ends the last.

## Entering starting stock

Open each vault with its ready notes. If it also holds unsorted or worn ones, add those to circulation's opening, and have its cashier record them as a deposit, from any bank, dated on the day of that opening. They can be sorted then or at any later time.

Every deposit dated on the day of circulation's opening is starting stock, in any branch. Its sorting moves notes as always, but counts toward neither `notes_worn` nor a vault's rates, nor the day that those run from. So a real deposit on that day is left out too. To have it count, open the books on the day before. Correcting the opening's day changes which deposits are starting stock, and while circulation has no opening, none are.

## How it forecasts

- **Life** is the average circulation divided by the notes sorted as worn per day, over its history. That's the last 365 days, or those from circulation's opening if they're fewer, leaving out any at the start that end with nothing circulating. With under 90 days of history, or none worn, it's the policy's `assumed_life_days`. It shows that count as `notes_worn`. It also shows `notes_destroyed`, which makes no difference to it.
- **Circulation** is projected for each day through 31 December of next year. It starts from the latest day that wasn't a holiday, or from today's circulation without its holiday's uplift if that's more, or if every day on record was a holiday. It grows in a straight line at the policy's rate, and rises by each holiday's uplift while that lasts, or by the highest where they overlap. Only holidays that have been entered count, so enter each year's.
  - In finding where it starts, and only there, the 14 days after a holiday count as days of that holiday, since its notes may still be out. Notes that stay out longer are taken for growth. Books that are opened in those 14 days may start low, as the uplift is taken off even if its notes are back.
- **The order** is the peak, plus the reserve, plus the notes that will wear out by the end of next year, less those that are circulating, ready, in transit or already on order. It's rounded up to whole batches.
- **A vault runs short** on the first day that its ready notes can't meet demand, if nothing reaches it. It goes on issuing notes, and sorting out reusable ones, at its rates of the last year, and meets a share of each holiday in proportion to what it has issued. A new vault's rates run from its first issue or sorting. An older one's are spread over all 365 days, however quiet.

## How it plans supply

Shipments and printings in transit are due their branch's `transit_days`, as now set, after their day. An order's printings to a branch fill that branch's deliveries, earliest first, and what remains is outstanding. If that's more than the order has unprinted, the excess comes off the end of the schedule.

A plan records nothing. In it, a vault is short just as above, except that notes in transit and outstanding deliveries also meet demand from their due day on. It has:

- **`vaults`,** with these for every branch. A date is left out if there's none.
  - `short_on` is its first short day.
  - `needs` is the fewest notes, in whole bundles, that if shipped today would keep it from being short from their due day on.
  - `spare` is the most of its ready notes, in whole bundles, that it could ship today and not be short on any of the plan's days.
  - `unmet` is its needs, less what the plan ships it, and `still_short_on` is its first short day even with those shipments.
- **`shipments`,** to send today. The vaults that are short soonest are served first, each from the vault with the most spare left, and then the next. Ties go to the lower branch id.
- **`overdue`,** what was due before today and is still awaited, with its `movement_id` or a delivery's `order_id`. No vault counts on it.
- **`unscheduled`,** the unprinted notes of uncanceled orders, of any year, that no delivery has outstanding. No vault counts on those either.

NOTES.md has the finer rules.

## Known limits

- Lost or stolen notes can't be written off, so they go on counting as ready or in transit.
- A denomination's face value and bundle size can't be changed, even if they were mistyped.
- A branch can't be closed. One that has shipped away its notes is shown as short, and a plan sends it more.
- A vault's opening is added to whatever it has already received, so counting those notes in it counts them twice.
- A mistyped year is accepted. An order for 2018 counts as on order until it's canceled, and a holiday that runs for years can hide the real ones.
- A vault's rates are spread over all the days since its first issue or sorting, up to 365. So one that has reopened, or has only just become busy, is warned of late.
- A new vault gets almost no share of a coming holiday, and a past holiday in its short record is taken for its daily trade.
- A plan may empty a vault that has yet to issue. It also looks no further than its own days, so a short plan can bring a sender's shortage forward.
- A schedule that lists only what's still to come is taken as filled by the order's earlier printings.
- A cashier can find the exact total in circulation, by trying about 40 deposits and voiding those that fit. Those stay in the journal under their name.
- A misspelled name in a query is ignored, so `supply-plan?day=3` plans for 90 days.

## What's proved, and what's only tested

The proofs start from the figures that were read from the database, and end before those are saved or written as JSON. None says that a request can't end in a panic.

These are proved:

- **The books** always balance. Only ready notes can be issued or shipped. Except by a void, notes only become ready by an opening or its correction, by arriving, or by being sorted as reusable.
- **A movement, a void or a correction** is refused by the books just when a place would have too few notes, now or on a past day, or the limit of a trillion would be passed. A route only saves books that they allowed, after asking for their lock and calling the check of its caller's token.
- **The forecasts** follow the rules above for the life, the projected circulation, the order and the day that a vault runs short. The order covers the peak, the reserve and the wear in the fewest whole batches.
- **An uncanceled order's notes** are exactly its printed, outstanding and unscheduled ones.
- **A supply plan** has each vault's figures as described above. It ships only ready notes, leaves no sender short on its days, and either meets every need or ships every spare note.
- **A cashier** only records and voids their own branch's work, and can't void what was recorded before today, unless it's an unsorted deposit. All that they can do to another vault is to send it notes, or take back those on their way. A refusal by the books reads the same whatever is in circulation or in other vaults, though for a void this relies on Postgres's checks.

At every commit, Postgres checks that the stored books balance, that no place is below zero, and that each figure equals the total of the movements that aren't void. It also checks that a deposit is sorted or a shipment received only once, and that no movement is deleted or rewritten. The trigger that keeps those totals is only tested.

Everything else is only tested. That includes:

- Reading requests and writing replies, and all the SQL. That's what finds a place's past, a denomination's history, its starting stock and each vault's rates.
- The figures that are only shown, such as `available`, and gathering the right denomination's figures into each report.
- Who a plan serves first, that its shipments are whole bundles, and that they're all accepted.
- Finding a caller's role and branch, which rows they see, that a cashier is sent the refusal described above, and that an ended token is refused.
- The other refusals and their order, retries, and people working at once.

The tests compare random books with plain models, and the scripts in test/ run two real servers on one database. To run all of the checks, use `stet prove --thorough` and then `stet test --thorough --scripts`.
