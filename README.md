# Banknote wear and replacement

An HTTP service on Postgres that follows banknotes out to banks and back to the shredder. From what cashiers record, it derives what's circulating, estimates how long each denomination lasts, proposes next year's print order, and shows which vaults would run short first.

## Running it

`stet build` writes the server to tmp/main. Set `DATABASE_URL` to a database on Postgres 14 or later, and it makes its own tables. It listens on `HOST` and `PORT`, which default to 127.0.0.1 and 8080.

    export ADMIN_TOKEN=$(openssl rand -hex 16)
    tmp/main &

Once it's ready, set up a branch and a denomination, issue some notes, and read the reports:

    call() { curl -s -w '\n' -H "Authorization: Bearer $1" "127.0.0.1:8080$2" ${3:+--json "$3"}; }
    admin() { call "$ADMIN_TOKEN" "$@"; }

    admin /branches '{"name": "North"}'
    admin /banks '{"name": "Harbour Bank"}'
    admin /denominations '{"face_value": 20, "bundle_size": 1000,
      "policy": {"batch_size": 250000, "reserve_percent": 10, "assumed_life_days": 1100}}'
    admin /openings '{"denomination_id": 1, "notes": 5000000}'
    admin /openings '{"denomination_id": 1, "branch_id": 1, "notes": 400000}'
    admin /accounts '{"name": "Ann", "role": "cashier", "branch_id": 1}'
    ann=$(admin /accounts/2/token '{}' | cut -d '"' -f 4)

    call "$ann" /issues '{"denomination_id": 1, "bank_id": 1, "bundles": 12}'
    call "$ann" /deposits '{"denomination_id": 1, "bank_id": 1, "notes": 9000}'
    call "$ann" /sortings '{"deposit_id": 4, "reusable": 7000, "worn": 2000}'
    call "$ann" /destructions '{"denomination_id": 1, "notes": 2000}'

    admin /denominations/1/position
    admin /proposal
    admin /shortages

## Routes

Bodies are JSON, and `?` marks an optional field. An admin may also do whatever an economist may. A cashier always acts for their own branch.

| Who | Route | Body, or what it shows |
|-|-|-|
| Cashier | `POST /issues` | `denomination_id`, `bank_id`, `bundles`, `day?` |
| | `POST /deposits` | `denomination_id`, `bank_id`, `notes`, `day?` |
| | `POST /sortings` | `deposit_id`, `reusable`, `worn`, `day?` |
| | `POST /destructions` | `denomination_id`, `notes`, `day?` |
| | `POST /shipments` | `denomination_id`, `to_branch_id`, `notes`, `day?` |
| | `POST /arrivals` | `movement_id` of a shipment or a printing, `day?` |
| Economist | `POST /denominations` | `face_value`, `bundle_size`, `policy` |
| | `PATCH /denominations/:id/policy` | Any of `batch_size`, `reserve_percent`, `yearly_growth_percent`, `assumed_life_days` |
| | `POST /openings` | `denomination_id`, `notes`, `day?`, and `branch_id?` if they're in a vault and not in circulation |
| | `POST /holidays` | `name`, `first_day`, `last_day`, `uplift_percent`, and `denomination_id?` if it's for just one |
| | `GET /holidays`, `DELETE /holidays/:id` | |
| | `POST /print-orders` | `denomination_id`, `year`, `batches` |
| | `GET /print-orders`, `POST /print-orders/:id/cancel` | |
| | `POST /printings` | `order_id`, `to_branch_id`, `notes`, `day?` |
| | `GET /denominations/:id/position` | Where all its notes are |
| | `GET /denominations/:id/life` | How long they last |
| | `GET /proposal` | Next year's order for each denomination, with its working |
| | `GET /shortages` | The vaults that would run short by the end of next year, soonest first |
| Admin | `POST /branches`, `POST /banks` | `name` |
| | `POST /accounts` | `name`, `role` (`cashier`, `economist` or `admin`), and a cashier's `branch_id` |
| | `GET /accounts`, `POST` or `DELETE /accounts/:id/token` | |
| | `POST /movements/:id/void` | Undoes a mistake |
| Any account | `GET /branches`, `/banks`, `/denominations`, `/vaults` | |
| | `GET /movements` | Newest first. Filter by `denomination_id`, `branch_id`, `bank_id`, `kind` or `status`. `?status=pending` is what's still to be sorted or received |
| Anyone | `GET /healthz` | |

`day` is a date such as `2027-03-01`, and defaults to today in UTC. Lists of records take `limit`, and `after` with the last page's `next`. Send an `Idempotency-Key` header with a write to make it safe to retry for a day.

## How it forecasts

- **Life** is the average circulation divided by the notes destroyed per day, over the last 365 days. With under 90 days on record, or nothing destroyed, it's the policy's `assumed_life_days`.
- **Circulation** is projected for each day through 31 December of next year. It starts from the latest day that wasn't a holiday, grows in a straight line at the policy's rate, and rises by each holiday's uplift while that lasts.
- **The order** is the peak, plus the reserve, plus the notes that will wear out by the end of next year, less those that are circulating, ready, in transit or already on order. It's rounded up to whole batches.
- **A vault runs short** on the first day that its ready notes can't meet demand, if nothing reaches it. It goes on issuing notes, and sorting out reusable ones, at its rates of the last year, and meets a share of each holiday in proportion to what it has issued.

NOTES.md has the finer rules, and the open questions.

## What's proved, and what isn't

Proved, of the code that does the arithmetic:

- A denomination's books, and the position made from them, always balance: printed notes equal those in vaults, in transit, in circulation and destroyed.
- A transfer between two places moves exactly its notes, and is refused just when there are too few.
- The books allow an issue just when the vault has enough ready notes. A deposit makes no note ready, and a sorting makes only its reusable notes ready. Voids apart, only a sorting reduces the unsorted notes, and worn notes only leave for the shredder.
- For a given projection and life, the order covers the peak, the reserve and the wear, in the fewest whole batches that do, without counting on unsorted or worn notes.
- For a given history, the life follows the formula above, rounded down to whole days, and to no less than one.

Postgres checks at every commit that the stored books balance, that no place holds fewer than zero notes, and that each vault's unsorted and incoming notes match its pending deposits and shipments.

The rest is only tested. That includes roles, retries, cashiers working at once, sorting and receiving only once, reading the history and the open orders from the database, the projection's exact figures, and the shortages. test/trading_year.py runs a year of trading through two real servers, and compares the reports with a plain model.
