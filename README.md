# Who Pays for Retakes

An animation studio's HTTP service, on Postgres. It matches outside vendors' shot deliveries to their bids, groups supervisors' notes into rounds, and decides what each round costs:

| A round that has | Is |
|-|-|
| Only vendor errors | `free`, and uses no included round |
| A refinement, but no change of direction | `included` while the bid has rounds left, and then `chargeable` |
| A change of direction | `chargeable`, and uses no included round |

A chargeable round costs the bid's `extra_round_cents`, if a producer approves it. A stage is payable once its notes are resolved or waived, its charges are decided, and it's accepted or cancelled. NOTES.md has the finer rules, and any question that's still open.

**An included round can be given back** after it has closed. A refinement in it that no version has ever answered is withdrawn when it's waived. If that leaves only vendor errors, the round becomes `free`, and any open round is priced again. There's one limit: once a later round with no change of direction has closed as `chargeable`, such a note is waived but not withdrawn, and its round stays `included`.

## Running it
It needs Postgres 14 or later. `stet build` writes the program to tmp/main, and `stet release` writes one to ship to out/.

    export ADMIN_TOKEN=$(openssl rand -hex 16)
    DATABASE_URL=postgres://app@127.0.0.1/retakes tmp/main

It creates its tables, and listens on `HOST` and `PORT`, or 127.0.0.1:8080. `HOSTS` lists the names that it answers to. Several copies can share a database. Stop them all before you start a build with a new migration, since an older one may misread the stages that it saves.

This takes one stage from its bid to its payment, on a new database:

```sh
post() { curl -s "127.0.0.1:${PORT:-8080}$2" -H "Authorization: Bearer $1" --json "${3:-}"; echo; }
get() { curl -s "127.0.0.1:${PORT:-8080}$2" -H "Authorization: Bearer $1"; echo; }
token() { post "$ADMIN_TOKEN" "/accounts/$1/token" | cut -d'"' -f4; }

post "$ADMIN_TOKEN" /vendors '{"name": "Kite Animation"}'
post "$ADMIN_TOKEN" /accounts '{"name": "Pat", "role": "producer"}'
post "$ADMIN_TOKEN" /accounts '{"name": "Sue", "role": "supervisor"}'
post "$ADMIN_TOKEN" /accounts '{"name": "Vi", "role": "vendor", "vendor_id": 1}'
pat=$(token 2) sue=$(token 3) vi=$(token 4)

post "$pat" /sequences '{"name": "Chase"}'
post "$pat" /sequences/1/shots '{"code": "ch_010"}'
post "$pat" /bids '{"shot": "ch_010", "vendor_id": 1, "stages": [{"name": "animation", "terms": {
  "price_cents": 100000, "included_rounds": 2, "extra_round_cents": 15000,
  "cancel_percent_before_delivery": 10, "cancel_percent_after_delivery": 50}}]}'

post "$vi" /deliveries '{"shot": "ch_010", "stage": "animation", "media": "ch_010_v1.mov"}'
post "$sue" /stages/1/notes '{"version": 1, "notes": [
  {"kind": "vendor_error", "text": "The foot slides"},
  {"kind": "change_of_direction", "text": "She should exit left"}]}'
post "$pat" /stages/1/rounds/1/approve
post "$vi" /deliveries '{"shot": "ch_010", "stage": "animation", "media": "ch_010_v2.mov", "answers": [1, 2]}'
post "$sue" /stages/1/notes/1/resolve
post "$sue" /stages/1/notes/2/resolve
post "$sue" /stages/1/accept '{"version": 2}'

post "$vi" /stages/1/invoice '{"total_cents": 115000}'
post "$pat" /stages/1/payment '{"reference": "wire 17"}'
get "$pat" /sequences/1/forecast
```

## Routes
| Who | Route | |
|-|-|-|
| Admin | `POST /vendors`, `POST /accounts`, `GET /accounts` | An account is a `producer`, `supervisor`, `vendor` or `admin` |
| | `POST`, `DELETE /accounts/:id/token` | Replaces or revokes its token. Account 1's is `ADMIN_TOKEN`, so change that setting instead |
| Admin or producer | `GET /vendors` | |
| Producer | `POST /sequences`, `POST /sequences/:id/shots` | |
| | `POST /bids` | Awards stages of a shot to a vendor |
| | `POST /stages/:id/rounds/:round/approve`, `/decline` | Decides on a charge |
| | `POST /stages/:id/cancel` | With `{"fee_cents": N}`, it's refused if the fee would be any other sum |
| | `POST /stages/:id/payment` | |
| | `GET /forecasts`, `GET /sequences/:id/forecast` | The likely final cost, and what's payable, invoiced and paid |
| Supervisor | `POST /stages/:id/notes`, `/accept` | Both name the latest version. To go back to the one last accepted, accept `{"version": 1, "instead_of": 2}`, where 2 is the latest |
| | `POST /stages/:id/notes/:note/resolve`, `/reopen` | For a note that a version has answered |
| Producer or supervisor | `POST /stages/:id/notes/:note/waive` | |
| | `GET /sequences`, `GET /sequences/:id/shots` | |
| Vendor | `POST /deliveries` | `answers` lists the notes that it answers |
| | `POST /stages/:id/waive-fee` | Gives up a cancelled stage's fee, and returns its standing |
| | `POST /stages/:id/invoice` | The total is the stage's `base_cents` plus its `approved_cents` |
| All but the admin | `GET /stages` | Filters: `status`, `has_pending_charge`, `sequence_id`, `shot`, `vendor_id` |
| | `GET /stages/:id`, and its `/versions`, `/rounds`, `/notes`, `/invoice` | |
| | `GET /open-notes` | Those not yet resolved or waived. Filters: `sequence_id`, `vendor_id` |
| Anyone | `GET /healthz` | |

A stage's `status` is `awaiting_delivery`, `in_revision`, `in_review`, `awaiting_approval`, `payable`, `invoiced` or `paid`, so `GET /stages?status=payable` lists the payable ones. Its versions, rounds and notes are each numbered from 1.

A list has up to 100 `items`, and a `next` to pass as `?after=`. An action that a stage's state rules out gets 409, with a `code` such as `notes_unsettled`. To retry a write safely, send an `Idempotency-Key` header.

## What's proved, and what's tested
**Proved,** of every action on a stage (src/actions.stet, src/rules.stet):
- A round of only vendor errors is free, and so uses no included round. A change of direction is chargeable, unless it was withdrawn. No more rounds are included than the bid says, and a round with no change of direction is charged only once those are used up.
- A stage is invoiced at most once, by a vendor and for the total that it states. It's paid at most once, by a producer's payment after that.
- It's invoiced only when every note is resolved or waived, every charge is decided, and it's cancelled, or accepted with no version delivered since. Just then is its status `payable`, and its vendor's invoice for the right total is never refused.
- An invoice is the bid's price, or its cancellation fee unless that's waived, plus the price of each approved round. A round is approved or declined only by a producer's decision on it, and only a producer cancels. A producer can always approve a charge that's undecided.
- Only a supervisor gives notes, which start open and have the kinds and words given. Only a vendor's delivery answers an open note, and only a supervisor resolves or reopens an answered one. A note is waived only by a supervisor or a producer who waives it, or a producer who cancels its stage or declines its round. No other note changes, and a resolved or waived one never changes again.
- Only a supervisor accepts, with every note settled, and only the latest version or the one last accepted instead of it. A vendor can't make its own stage payable.
- A supervisor is never refused when resolving an answered note, waiving an unsettled one, or accepting such a version, unless the stage is cancelled or invoiced.
- A note is withdrawn only as it's waived, and then just if its round is open, or if it's an unanswered refinement in an included round and no round without a change of direction has closed as chargeable. Declining withdraws nothing. Waiving a note never raises what's owed or pending, and cancelling adds no charge but its fee.
- The terms and a decision never change. Nor does a closed round's cost, except from `included` to `free`. No note is lost or changes its kind, words or round.
- A version lists just the notes that it answered, closes their rounds, and never changes.
- A cancellation is final, its fee is never more than the price or other than the producer stated, and a stage that has been accepted can't be cancelled.
- Only a vendor waives a fee, and it can just when the stage is cancelled, isn't invoiced and hasn't had its fee waived. That's final, makes the fee 0, and changes no other sum. Nothing else changes a cancelled stage's fee.
- The amounts and the counts of notes and pending rounds in a stage's `standing` agree with its notes and rounds.

**Proved,** of all the awards of one stage of a shot (src/awards.stet): only the latest can be invoiced or paid its price. Each earlier one is cancelled, and gets only its fee, unless that's waived, and its approved charges. A stage that has been accepted is never awarded again. This proof is of a model, which runs the real actions, and supposes that a bid is refused while the stage has a live award. A unique index does that, and is tested.

**Where the proofs stop.** They're about a stage as a value. They trust the caller's role, and say nothing of which vendor it is, of routes or of SQL.

**Checked at run time.** Before each save, the server checks the stage's rounds, acceptance and invoice against `rules.is_valid`. The database's keys refuse a second invoice, a second payment, a payment with no invoice, and a second live award. `stet test` refuses a statement that updates a stage's terms, acceptance, cancellation or standing outside src/store.stet.

**Only tested:**
- Sign-in, and the roles' limits on routes that don't act on a stage. Every route is tried with a token that ends while the request is arriving.
- That vendors are kept apart. Each route is tried as another vendor (src/access.tests). A vendor's lists, pages and refusals are compared with and without another's work, on every route and on drawn work (src/privacy.tests). That doesn't cover timing, and gaps in the ids do show how many stages others were awarded (NOTES.md).
- Which round a note joins, and that a delivery, a review, a reopening, a decline or a cancellation is taken when it should be, against a plain model (src/actions.tests).
- Matching a delivery to its bid, and that each route saves what the proved actions would. Drawn work is played on the server and on the model (src/stories.tests).
- The statuses before `payable`, and the lists, filters and forecasts. They're compared with each stage's own notes, rounds and invoice, on drawn work in several sequences (src/books.tests).
- That no request gets a 500 or leaves a bad row, by a search of six fixed seeds that saves on every route that writes (src/search.tests).
- Loading, locking and saving, with races, a lost reply, rows that an earlier build saved, and the largest stage on two real servers.
