# Who Pays for Retakes

An animation studio's HTTP service, on Postgres. It matches outside vendors' shot deliveries to their bids, groups supervisors' notes into rounds, and decides what each round costs:

| A round that has | Is |
|-|-|
| Only vendor errors | `free`, and uses no included round |
| A refinement, but no change of direction | `included` while the bid has rounds left, and then `chargeable` |
| A change of direction | `chargeable`, and uses no included round |

A chargeable round costs the bid's `extra_round_cents`, if a producer approves it. A stage is payable once its notes are resolved or waived, its charges are decided, and it's accepted or cancelled. NOTES.md has the finer rules, and the questions that the spec leaves open.

## Running it
It needs Postgres 14 or later. `stet build` writes the program to tmp/main, and `stet release` writes one to ship to out/.

    export ADMIN_TOKEN=$(openssl rand -hex 16)
    DATABASE_URL=postgres://app@127.0.0.1/retakes tmp/main

It creates its tables, and listens on `HOST` and `PORT`, or 127.0.0.1:8080. `HOSTS` lists the names that it answers to. Several copies can share a database.

This takes one stage from its bid to its payment, on a new database:

```sh
post() { curl -s "127.0.0.1:${PORT:-8080}$2" -H "Authorization: Bearer $1" --json "${3:-}"; echo; }
get() { curl -s "127.0.0.1:${PORT:-8080}$2" -H "Authorization: Bearer $1"; echo; }
token() { post "$ADMIN_TOKEN" "/accounts/$1/token" | cut -d'"' -f4; }

post "$ADMIN_TOKEN" /vendors '{"name": "Kite Animation"}'
post "$ADMIN_TOKEN" /accounts '{"name": "Pat", "role": "producer"}'
post "$ADMIN_TOKEN" /accounts '{"name": "Sue", "role": "supervisor"}'
post "$ADMIN_TOKEN" /accounts '{"name": "Vi", "role": "vendor", "vendor_id": 1}'
pat=$(token 2) sue=$(token 3) vi=$(token 4)

post "$pat" /sequences '{"name": "Chase"}'
post "$pat" /sequences/1/shots '{"code": "ch_010"}'
post "$pat" /bids '{"shot": "ch_010", "vendor_id": 1, "stages": [{"name": "animation", "terms": {
  "price_cents": 100000, "included_rounds": 2, "extra_round_cents": 15000,
  "cancel_percent_before_delivery": 10, "cancel_percent_after_delivery": 50}}]}'

post "$vi" /deliveries '{"shot": "ch_010", "stage": "animation", "media": "ch_010_v1.mov"}'
post "$sue" /stages/1/notes '{"version": 1, "notes": [
  {"kind": "vendor_error", "text": "The foot slides"},
  {"kind": "change_of_direction", "text": "She should exit left"}]}'
post "$pat" /stages/1/rounds/1/approve
post "$vi" /deliveries '{"shot": "ch_010", "stage": "animation", "media": "ch_010_v2.mov", "answers": [1, 2]}'
post "$sue" /stages/1/notes/1/resolve
post "$sue" /stages/1/notes/2/resolve
post "$sue" /stages/1/accept '{"version": 2}'

post "$vi" /stages/1/invoice '{"total_cents": 115000}'
post "$pat" /stages/1/payment '{"reference": "wire 17"}'
get "$pat" /sequences/1/forecast
```

## Routes
| Who | Route | |
|-|-|-|
| Admin | `POST /vendors`, `POST /accounts`, `GET /accounts` | An account is a `producer`, `supervisor`, `vendor` or `admin` |
| | `POST`, `DELETE /accounts/:id/token` | Replaces or revokes its token |
| Producer | `GET /vendors`, `POST /sequences`, `POST /sequences/:id/shots` | |
| | `POST /bids` | Awards stages of a shot to a vendor |
| | `POST /stages/:id/rounds/:round/approve`, `/decline` | Decides on a charge |
| | `POST /stages/:id/cancel`, `/payment` | |
| | `GET /forecasts`, `GET /sequences/:id/forecast` | The likely final cost, and what's payable, invoiced and paid |
| Supervisor | `POST /stages/:id/notes`, `/accept` | Both name the latest version |
| | `POST /stages/:id/notes/:note/resolve`, `/reopen` | For a note that a version has answered |
| Producer or supervisor | `POST /stages/:id/notes/:note/waive` | |
| | `GET /sequences`, `GET /sequences/:id/shots` | |
| Vendor | `POST /deliveries` | `answers` lists the notes that it answers |
| | `POST /stages/:id/invoice` | The total is the stage's `base_cents` plus its `approved_cents` |
| All but the admin | `GET /stages` | Filters: `status`, `has_pending_charge`, `sequence_id`, `shot`, `vendor_id` |
| | `GET /stages/:id`, and its `/versions`, `/rounds`, `/notes`, `/invoice` | |
| | `GET /open-notes` | Those not yet resolved or waived. Filters: `sequence_id`, `vendor_id` |
| Anyone | `GET /healthz` | |

A stage's `status` is `awaiting_delivery`, `in_revision`, `in_review`, `awaiting_approval`, `payable`, `invoiced` or `paid`, so `GET /stages?status=payable` lists the payable ones. Its versions, rounds and notes are each numbered from 1.

A list has up to 100 `items`, and a `next` to pass as `?after=`. An action that a stage's state rules out gets 409, with a `code` such as `notes_unsettled`. To retry a write safely, send an `Idempotency-Key` header.

## What's proved, and what's tested
**Proved,** of every action on a stage (src/actions.stet, src/rules.stet):
- A round of only vendor errors is free, and so uses no included round. A change of direction is chargeable, unless it was withdrawn. No more rounds are included than the bid says, and refinements are charged only once those are used up.
- A stage is invoiced at most once, and paid at most once, after its invoice.
- It's invoiced only when every note is resolved or waived, every charge is decided, and its latest version is accepted or it's cancelled. Just then is its status `payable`, and its vendor's invoice for the right total is never refused.
- An invoice is the bid's price or cancellation fee, plus the price of each approved round. A round is approved only by a producer's approval of it, and only a producer pays or cancels.
- The terms, a closed round's cost and a decision never change, and no note is lost or changes its kind or round.
- A cancellation fee is never more than the price, and a stage that has been accepted can't be cancelled.

The proofs are about a stage as a value, and trust the caller's role. The rules about rounds and invoices are also checked before each save, and the database's keys refuse a second invoice, a second payment, or a second live award of a stage.

**Only tested:** sign-in, the other roles' limits, and that vendors can't reach each other's data; matching a delivery to its bid; which round a note joins, and when a note is answered, waived or withdrawn (against a plain model); lists and forecasts; and loading, locking and saving, with races, a lost reply, and the largest stage on two real servers.
