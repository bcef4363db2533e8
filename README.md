# Banknote wear and replacement

An HTTP service on Postgres that follows banknotes out to banks and back to the shredder. From what cashiers record, it derives what's circulating, estimates how long each denomination lasts, proposes next year's print order, shows which vaults would run short first, and plans what to ship to them.

## Running it

`stet build` writes the server to tmp/main. Set `DATABASE_URL` to a database on Postgres 14 or later, and it makes its own tables. It listens on `HOST` and `PORT`, which default to 127.0.0.1 and 8080.

    export ADMIN_TOKEN=$(openssl rand -hex 16)
    tmp/main &

Once it's ready, set up a branch and a denomination, issue some notes, and read the reports:

    call() { curl -s -w '\n' -H "Authorization: Bearer $1" "127.0.0.1:8080$2" ${3:+--json "$3"}; }
    admin() { call "$ADMIN_TOKEN" "$@"; }

    admin /branches '{"name": "North"}'
    admin /banks '{"name": "Harbour Bank"}'
    admin /denominations '{"face_value": 20, "bundle_size": 1000,
      "policy": {"batch_size": 250000, "reserve_percent": 10, "assumed_life_days": 1100}}'
    admin /openings '{"denomination_id": 1, "notes": 5000000, "day": "2027-01-01"}'
    admin /openings '{"denomination_id": 1, "branch_id": 1, "notes": 400000, "day": "2027-01-01"}'
    admin /accounts '{"name": "Ann", "role": "cashier", "branch_id": 1}'
    ann=$(admin /accounts/2/token '{}' | cut -d '"' -f 4)

    call "$ann" /issues '{"denomination_id": 1, "bank_id": 1, "bundles": 12}'
    call "$ann" /deposits '{"denomination_id": 1, "bank_id": 1, "notes": 9000}'
    call "$ann" /sortings '{"deposit_id": 4, "reusable": 7000, "worn": 2000}'
    call "$ann" /destructions '{"denomination_id": 1, "notes": 2000}'

    admin /denominations/1/position
    admin /proposal
    admin /shortages
    admin /denominations/1/supply-plan

## Routes

Bodies are JSON, and `?` marks an optional field. An admin may also do whatever an economist may. A cashier always acts for their own branch.

| Who | Route | Body, or what it shows |
|-|-|-|
| Cashier | `POST /issues` | `denomination_id`, `bank_id`, `bundles`, `day?` |
| | `POST /deposits` | `denomination_id`, `bank_id`, `notes`, `day?` |
| | `POST /sortings` | `deposit_id`, `reusable`, `worn`, `day?` |
| | `POST /destructions` | `denomination_id`, `notes`, `day?` |
| | `POST /shipments` | `denomination_id`, `to_branch_id`, `notes`, `day?` |
| | `POST /arrivals` | `movement_id` of a shipment or a printing, `day?` |
| Economist | `POST /denominations` | `face_value`, `bundle_size`, `policy` |
| | `PATCH /denominations/:id/policy` | Any of `batch_size`, `reserve_percent`, `yearly_growth_percent`, `assumed_life_days` |
| | `POST /openings` | `denomination_id`, `notes`, `day?`, and `branch_id?` if they're in a vault and not in circulation |
| | `POST /holidays` | `name`, `first_day`, `last_day`, `uplift_percent`, and `denomination_id?` if it's for just one |
| | `GET /holidays`, `DELETE /holidays/:id` | |
| | `POST /print-orders` | `denomination_id`, `year`, `batches` |
| | `GET /print-orders`, `POST /print-orders/:id/cancel` | |
| | `PUT /print-orders/:id/deliveries` | `items`, which are 0 to 500 of `to_branch_id`, `due_day` and `notes`. They replace the order's whole schedule, so include those that are already printed |
| | `GET /print-orders/:id/deliveries` | The schedule, by day and then branch, with each delivery's `outstanding` notes |
| | `POST /printings` | `order_id`, `to_branch_id`, `notes`, `day?` |
| | `GET /denominations/:id/position` | Where all its notes are |
| | `GET /denominations/:id/life` | How long they last |
| | `GET /proposal` | Next year's order for each denomination, with its working |
| | `GET /shortages` | The vaults that would run short by the end of next year, soonest first |
| | `GET /denominations/:id/supply-plan` | What to ship today, for `days` from tomorrow, which is 1 to 365 and defaults to 90 |
| Admin | `POST /branches`, `POST /banks` | `name` |
| | `PATCH /branches/:id` | `transit_days`, how long notes take to reach it. That's 1 to 60, and starts at 2 |
| | `POST /accounts` | `name`, `role` (`cashier`, `economist` or `admin`), and a cashier's `branch_id` |
| | `GET /accounts`, `POST` or `DELETE /accounts/:id/token` | Account 1's token is `ADMIN_TOKEN`, so only that setting can change it |
| | `POST /movements/:id/correct` | `notes` and `day?`, an opening's true count and day. In one step, this voids it and records another for the same place. Without a `day`, it keeps its own |
| Admin or cashier | `POST /movements/:id/void` | Undoes a mistake. A cashier may void what their branch's cashiers recorded today in UTC, or an unsorted deposit there of any age. A shipment's receiver may not void it. An admin has no such limits |
| Any account | `GET /branches`, `/banks`, `/denominations`, `/vaults` | |
| | `GET /movements` | Newest first. Filter by `denomination_id`, `branch_id`, `bank_id`, `kind` or `status`. `?status=pending` is what's still to be sorted or received |
| Anyone | `GET /healthz` | |

`day` is a date such as `2027-03-01`, and except in a correction it defaults to today in UTC. Lists of records take `limit`, and `after` with the last page's `next`. Send an `Idempotency-Key` header with a write to make it safe to retry for a day. The one write that isn't safe to retry is `POST /accounts/:id/token`, which ignores the key. Each request makes a new token and ends the last.

## Entering starting stock

Open each vault with its ready notes. If it also holds unsorted or worn ones, add those to circulation's opening, and have its cashier record them as a deposit, from any bank, dated on the day of that opening. They can be sorted then or at any later time.

Every deposit dated on the day of circulation's opening is starting stock, in any branch. Its sorting moves notes as always, but counts toward neither `notes_worn` nor a vault's rates, nor the day that those run from. So a real deposit on that day is left out too. To have it count, open the books on the day before.

## How it forecasts

- **Life** is the average circulation divided by the notes sorted as worn per day, over its history. That's the last 365 days, or those from circulation's opening if they're fewer, leaving out any at the start that end with nothing circulating. With under 90 days of history, or none worn, it's the policy's `assumed_life_days`. It shows that count as `notes_worn`. It also shows `notes_destroyed`, which makes no difference to it.
- **Circulation** is projected for each day through 31 December of next year. It starts from the latest day that wasn't a holiday, or from today's circulation without its holiday's uplift if that's more, or if every day on record was a holiday. It grows in a straight line at the policy's rate, and rises by each holiday's uplift while that lasts.
  - In finding where it starts, and only there, the 14 days after a holiday count as days of that holiday, since its notes may still be out. Notes that stay out longer are taken for growth. Books that are opened in those 14 days may start low, as the uplift is taken off even if its notes are back.
- **The order** is the peak, plus the reserve, plus the notes that will wear out by the end of next year, less those that are circulating, ready, in transit or already on order. It's rounded up to whole batches.
- **A vault runs short** on the first day that its ready notes can't meet demand, if nothing reaches it. It goes on issuing notes, and sorting out reusable ones, at its rates of the last year, and meets a share of each holiday in proportion to what it has issued. A new vault's rates run from its first issue or sorting. An older one's are spread over all 365 days, however quiet, so a vault that reopens is warned of late.

## How it plans supply

Shipments and printings in transit are due their branch's `transit_days`, as now set, after their day. An order's printings to a branch fill that branch's deliveries, earliest first, and what remains is outstanding. If that's more than the order has unprinted, the excess comes off the end of the schedule.

A plan records nothing. In it, a vault is short just as above, except that notes in transit and outstanding deliveries also meet demand from their due day on. It has:

- **`vaults`,** with these for every branch. A date is left out if there's none.
  - `short_on` is its first short day.
  - `needs` is the fewest notes, in whole bundles, that if shipped today would keep it from being short from their due day on.
  - `spare` is the most of its ready notes, in whole bundles, that it could ship today and not be short on any of the plan's days.
  - `unmet` is its needs, less what the plan ships it, and `still_short_on` is its first short day even with those shipments.
- **`shipments`,** to send today. The vaults that are short soonest are served first, each from the vault with the most spare left, and then the next. Ties go to the lower branch id.
- **`overdue`,** what was due before today and is still awaited, with its `movement_id` or a delivery's `order_id`. No vault counts on it.
- **`unscheduled`,** the unprinted notes of uncanceled orders, of any year, that no delivery has outstanding. No vault counts on those either.

NOTES.md has the finer rules, and any open question.

## What's proved, and what isn't

No proof sees what a SQL statement does. So each starts from the figures that were read from the database, and ends before they're saved or written as JSON. Reading a request is also only tested: for example, that bundles become the right number of notes, or that a sorting's reusable and worn counts aren't swapped. No proof says that a request can't end in a panic.

### Proved

The books:

- A denomination's books, and the position made from them, always balance: printed notes equal those in vaults, in transit, in circulation and destroyed. That the position has each figure under the right heading is only tested.
- The books allow a movement or a void just when all of these hold. Finding the past figures is only tested.
  - Each place that it takes notes from has enough now.
  - It wouldn't take its vault's ready or worn notes below zero on any day since the movement's.
  - It wouldn't take circulation below zero or over a trillion on any of those days.
- Only ready notes can be issued or shipped.
- Except by a void:
  - Notes only become ready by an opening balance or its correction, by arriving where they were sent, or by being sorted as reusable.
  - Notes only leave transit by arriving, only a sorting reduces the unsorted notes, and worn notes only leave for the shredder.
- Undoing a movement straight away leaves every place as it was.
- The books allow a correction just when its outcome keeps the opening's place at or above zero on every day from the earlier of the old day and the new, and doesn't pass the trillion. Every place then changes by just the difference that the true count would have made at first. Finding the place's past, and putting the new opening in the journal, are only tested.
- A route only saves the books after asking for their lock in the same transaction. What it saves is the result of a movement, a void or a correction that they allowed.

The forecasts, given the books, the last year's history, the holidays, the open orders and each vault's rates. Working those out, including each past day's circulation, where the history starts, the worn notes and which deposits are starting stock, is only tested.

- The life follows the formula above, rounded down to whole days, and to no less than one. The counts that are shown with it are only tested.
- In the proposal, the number of notes destroyed makes no difference to a life's days or to the notes ordered, given the same circulation, worn count and usable notes. That a destruction or its void leaves those the same is only tested.
- The projection covers just the days from today through 31 December of next year. Each day's figure follows the rule for circulation above, with that day's highest holiday, rounded up to a whole note. Today's is never less than what's circulating. It's only more if the projection starts from a day that wasn't a holiday, or in the 14 days after one.
- The order covers every one of those days and holidays, plus the reserve and the wear, in the fewest whole batches that do, without counting on unsorted or worn notes. `peak_day` is a day on which the peak falls. The figures shown as `available` are only tested.
- A vault runs short on the first day, from tomorrow, that its ready notes can't meet the demand described above. Each denomination's list has every such vault and no other, and the sort puts the soonest first. Gathering them into one report is only tested.
- A denomination's shortages ask the database for its own books, history, holidays and rates, and use those holidays. That the life, the proposal and the supply plan ask for the right denomination's is only tested.

An order's schedule, given its deliveries in order and its printings to each branch:

- Each delivery's outstanding notes follow the rule above. An uncanceled order's notes are exactly its printed, outstanding and unscheduled ones, and a canceled order has none outstanding or unscheduled. Adding up the orders for a plan is only tested.

A supply plan, given the projection and each vault's ready notes, rates, transit days and awaited notes. Finding those is only tested.

- A vault is short by the shortages' own rule, with the notes that are due from today through that day added. Overdue ones don't count.
- `short_on`, `needs`, `spare`, `unmet` and `still_short_on` are as described above.
- A vault's shipments come to no more than its ready notes, and leave it short on none of the plan's days.
- No vault is shipped more than it needs, and either every need is met or every spare note is shipped. Who is served first and by whom, and that each shipment is in whole bundles, are only tested.

Cashiers:

- A cashier only records their own branch's movements, and all that those can do to another vault is to send it notes. Finding the cashier's branch, and that what they sort or receive belongs to it, is only tested.
- A cashier can only void their own branch's work, which leaves out openings, printings and shipments from other branches. They can't void what was recorded before today, unless it's an unsorted deposit.
- Neither a cashier nor an admin can void what's already void, sorted or received.
- Those two rules refuse no other void. But that such a void then goes through, if the books allow it, is only tested. So are the order of the refusals, and finding the caller's role and branch, today's date, and the movement's status and time of recording.
- All that a cashier's void can do to another vault is to take back notes that were on their way to it.
- Whether the books refuse a cashier's movement or void depends only on their own vault and its past, and on whether it fits with circulation. The refusal reads the same whatever is in circulation or in other vaults. NOTES.md says what it still tells them.
  - For a void, this assumes what Postgres checks below: a pending shipment's notes are still in transit, and a destruction's notes are counted as destroyed.
  - That the routes send this refusal is only tested, and nothing checks how long a reply takes.

Tokens:

- The books and the tokens only change in a transaction that has called the check of its caller's token. That this check refuses an ended token, and that the other writes make it too, is only tested.

### Checked by Postgres at every commit

- The stored books balance, and no place holds fewer than zero notes.
- Every figure in them equals the total of the movements that aren't void. That includes circulation as the life's history adds it up. A trigger keeps those totals, and is only tested. The server won't upgrade a database whose books already disagree with its journal.
- Each vault's unsorted and incoming notes match its pending deposits and shipments. A sorting or an arrival covers the whole of one of those, and only once.
- A movement is never deleted or rewritten. Only its status changes, and a void is final.

### Only tested

- The other refusals, such as for a miscount, a date, or a printing beyond its order, and the queries behind the reports. Random movements, late entries, voids and corrections are compared with a plain journal, and random vaults' shortages with a plain model. test/trading_year.py runs a year of trading through two real servers, and compares the reports with a plain model.
- That after a correction every report is what the true count and day would have given, that a refused one changes nothing, and that nobody sees one half made.
- That starting stock changes no forecast. Random books that began with it are compared with the same books opened with it already sorted.
- That a cashier's void leaves the figures that an admin's would, that the journal names who recorded and who voided a movement, that a refused void changes nothing, and that only one of several at once is accepted. test/trading_year.py also races those on two real servers.
- That a plan's shipments are all accepted, that the same request then proposes no more, that `short_on` agrees with `/shortages` when nothing is awaited, and the `overdue` list. test/supply_plans.py checks those on random books, and compares each whole plan with a plain model.
- That a plan or a schedule counts no note twice while printings and voids are being recorded.
- Roles, retries, and cashiers and admins working at once. Thousands of generated requests look for one that gets a 500.
- Which rows a cashier sees. One test runs every route twice, with another branch having issued different amounts, and the cashier's replies have to be the same.
