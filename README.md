# Who Pays for Retakes

An animation studio hires outside vendors to make its shots, and then asks them for changes. This HTTP service decides who pays for each round of those changes. It matches a vendor's deliveries to its bid, groups the supervisors' notes into rounds, and works out which rounds are free, included in the bid or chargeable. Producers use it to see the open notes, the stages that they can pay, and the likely final cost of each sequence. It keeps its data in Postgres.

## Try it
You need `stet`, Postgres 14 or later, `curl` 7.82 or later and `openssl`. Run every block below in one shell, from the top of a fresh checkout.

First start the server in the background. `stet run` builds it, which can take a minute, and starts a new database for it, unless you've set `DATABASE_URL`.

```sh
export ADMIN_TOKEN=$(openssl rand -hex 16)
stet run > server.log 2>&1 &
server=$!
until curl -fs "127.0.0.1:${PORT:-8080}/healthz" || ! kill -0 $server; do sleep 1; done; echo
```

If it doesn't start, server.log says why. Next, take one stage of a shot from its bid to its payment. Pat is a producer, Sue is a supervisor, and Vi works for the vendor.

```sh
post() { curl -s "127.0.0.1:${PORT:-8080}$2" -H "Authorization: Bearer $1" --json "${3:-}"; echo; }
get() { curl -s "127.0.0.1:${PORT:-8080}$2" -H "Authorization: Bearer $1"; echo; }
token() { post "$ADMIN_TOKEN" "/accounts/$1/token" | cut -d'"' -f4; }

post "$ADMIN_TOKEN" /vendors '{"name": "Kite Animation"}'
post "$ADMIN_TOKEN" /accounts '{"name": "Pat", "role": "producer"}'
post "$ADMIN_TOKEN" /accounts '{"name": "Sue", "role": "supervisor"}'
post "$ADMIN_TOKEN" /accounts '{"name": "Vi", "role": "vendor", "vendor_id": 1}'
pat=$(token 2) sue=$(token 3) vi=$(token 4)

post "$pat" /sequences '{"name": "Chase"}'
post "$pat" /sequences/1/shots '{"code": "ch_010"}'
post "$pat" /bids '{"shot": "ch_010", "vendor_id": 1, "stages": [{"name": "animation", "terms": {
  "price_cents": 100000, "included_rounds": 2, "extra_round_cents": 15000,
  "cancel_percent_before_delivery": 10, "cancel_percent_after_delivery": 50}}]}'

post "$vi" /deliveries '{"shot": "ch_010", "stage": "animation", "media": "ch_010_v1.mov"}'
post "$sue" /stages/1/notes '{"version": 1, "notes": [
  {"kind": "vendor_error", "text": "The foot slides"},
  {"kind": "change_of_direction", "text": "She should exit left"}]}'
post "$pat" /stages/1/rounds/1/approve
post "$vi" /deliveries '{"shot": "ch_010", "stage": "animation", "media": "ch_010_v2.mov", "answers": [1, 2]}'
post "$sue" /stages/1/notes/1/resolve
post "$sue" /stages/1/notes/2/resolve
post "$sue" /stages/1/accept '{"version": 2}'

post "$vi" /stages/1/invoice '{"total_cents": 115000}'
post "$pat" /stages/1/payment '{"reference": "wire 17"}'
get "$pat" /sequences/1/forecast
```

It ends with the sequence's forecast, in which `likely_final_cents` and `paid_cents` are both 115000. That's the bid's $1,000, plus $150 for the round in which Sue changed the direction.

You can go on to the [example of a change order](#change-orders). When you're done, stop the server with `kill $server`. The examples expect an empty database, so to run them again, first remove the database's folder, which server.log names.

## Running it for real
`stet build` writes the program to tmp/main, and `stet release` writes one to ship to out/. It reads these settings from the environment:

| Setting | What it is |
|-|-|
| `DATABASE_URL` | The database, such as `postgres://app@127.0.0.1/retakes`. The program creates its own tables there |
| `ADMIN_TOKEN` | The first admin's token, which needs at least 16 bytes |
| `HOST`, `PORT` | Where it listens, which is 127.0.0.1:8080 by default |
| `HOSTS` | The names that it answers to |

Several copies can share a database. Stop them all before you start a build with a new migration, since an older one may misread the stages that it saves.

## Who pays
A producer awards a *stage* of a shot, such as its animation, on the terms of a vendor's bid. The vendor delivers *versions*, and a supervisor gives *notes* on them. Each note is a vendor error, a refinement or a change of direction. A later version *answers* the note, and a supervisor then *resolves* or *reopens* it. A supervisor or a producer can instead *waive* a note that's no longer wanted. A note that's resolved or waived is *settled*, and that's final.

Each new note joins the stage's open *round*, or starts one. A round *closes* when a version answers one of its notes, or a producer decides on its charge. Only that decision closes a [change order](#change-orders), which is a round that the vendor quotes for.

A note that's waived while its round is open is also *withdrawn*, which means that it no longer affects the round's cost. Every note that isn't withdrawn *counts*, even if it has been waived. A round's cost goes by the notes that count:

| A round that has | Is |
|-|-|
| Only vendor errors | `free`, and uses no included round |
| A refinement, but no change of direction | `included` while the bid has rounds left, and then `chargeable` |
| A change of direction, whatever else it has | `chargeable`, and uses no included round |

Once a producer approves a chargeable round, it costs the *flat price*, which is the bid's `extra_round_cents`, or its quote if it's a change order. A stage is *payable* once its notes are settled, its charges are approved or declined, and a supervisor has accepted it or a producer has cancelled it. The vendor then invoices it, and a producer records the payment. Each stage shows where it has got to as its `standing`, which has its status, its counts of unsettled notes and undecided rounds, and its sums.

**Producers, check a charge before you approve it.** A change of direction that's waived after its round has closed still counts, and keeps that round `chargeable` even if nobody made the change. You decide whether to pay, by approving or declining.

### Giving a round back
An included round that has closed can still be *given back*, so that the studio can use it again. A refinement in it that no version has ever answered is withdrawn when it's waived, whether by itself or by cancelling the stage. If that leaves only vendor errors, the round becomes `free`, and any open round is priced again. A round is never given back once a version has answered one of its refinements.

There's one limit. Once a later round has closed as `chargeable` with no change of direction that counts, such a refinement is waived but not withdrawn, and its round stays `included`. It doesn't matter whether that later charge is approved, declined or undecided. The limit goes by the kinds that the later round shows now, so [re-marking](#re-marking-a-note) can lift it.

NOTES.md has the rules that must always hold, and the finer ones that this page leaves out.

## Change orders
If a stage's terms have `"change_orders": true`, a round with a change of direction that counts is a *change order*. The vendor quotes it, and a producer approves that sum, before any version may answer its refinements or changes. Its vendor errors can be answered at any time. Other chargeable rounds still cost the flat price.

This goes on from [the first example](#try-it), in the same shell, and takes a change order from its note to its invoice:

```sh
post "$pat" /bids '{"shot": "ch_010", "vendor_id": 1, "stages": [{"name": "lighting", "terms": {
  "price_cents": 800000, "included_rounds": 1, "extra_round_cents": 40000, "change_orders": true,
  "cancel_percent_before_delivery": 10, "cancel_percent_after_delivery": 50}}]}'
post "$vi" /deliveries '{"shot": "ch_010", "stage": "lighting", "media": "light_v1.mov"}'
post "$sue" /stages/2/notes '{"version": 1, "notes": [
  {"kind": "change_of_direction", "text": "Restage it at night"}]}'
get "$vi" /open-notes  # Note 1 is waiting for a quote.

post "$vi" /stages/2/rounds/1/quote '{"cents": 300000, "notes": [1]}'
post "$pat" /stages/2/rounds/1/approve '{"cents": 300000}'

post "$vi" /deliveries '{"shot": "ch_010", "stage": "lighting", "media": "light_v2.mov", "answers": [1]}'
post "$sue" /stages/2/notes/1/resolve
post "$sue" /stages/2/accept '{"version": 2}'
post "$vi" /stages/2/invoice '{"total_cents": 1100000}'
```

It ends with an invoice whose `total_cents` is 1100000, which is the bid's $8,000 plus the quote of $3,000.

- **A quote** is 0 to 10,000,000,000 cents, and names each of the round's refinements and changes of direction that count, or gets 409 `wrong_notes`. It *stands* until it lapses or a new one replaces it.
- **It lapses** for good if, before the decision, a refinement or change joins the round or is withdrawn from it, or a note is re-marked to or from a vendor error. If the last change is withdrawn or re-marked, the quote ends and the round is priced as any other. Nothing else makes it lapse, not even giving an earlier round back.
- **Approving** gets 409 `not_quoted` if no quote stands, and `wrong_amount` unless it states the quote's sum. Declining needs no quote.
- **Producers, an approval names no notes.** It takes whichever quote stands at that sum, even one that has replaced the quote that you read.
- **Until it's decided,** a change order stays open and takes new notes, and a delivery that answers one of its refinements or changes gets 409 `not_approved`. Cancelling the stage withdraws its unsettled notes.
- **A round shows** `is_change_order` and `charge_cents`, which is its quote, or else the flat price, or 0 if it's free, included or declined. It has `quote_cents` and `quoted_by` if a quote stands, or stood at the decision.
- **The flat price stands in** for a missing quote in `pending_cents`. A stage's `standing` and the forecasts count those rounds as `unquoted_rounds`.

## Re-marking a note
A supervisor can change the kind of a note that isn't resolved or waived. It keeps its number, words, round and status, and its round is priced again. In `/stages/:id/notes` it then shows `original_kind`, the kind that it was first given, and `marked_by`, the account that last re-marked it. Asking for the kind that it has changes nothing.

**Supervisors, mend a wrong kind before its round closes,** which it does when a version answers one of its notes or a producer decides on it. After that, the round's cost is final, unless it's an included round that can be given back.

Re-marking can't change a deal that's been made, so it gets the first of these 409s that applies:
- **`round_closed`** if it would change a closed round's cost, whether that round is a change order, or which notes its quote was for. But an included round is given back if its last refinement is re-marked as a vendor error, where waiving that note would have given it back.
- **`round_closed`** if it's the last refinement in an included round that any version has answered, even if it has been reopened. One that was answered and then resolved or waived still counts, so it lets the others be re-marked.
- **`round_closed`** if it's a vendor error in a declined round. That can still be answered, resolved or waived.
- **`already_answered`** if a vendor error that a version has answered would become a change order's refinement or change.

## Routes
| Who | Route | |
|-|-|-|
| Admin | `POST /vendors`, `POST /accounts`, `GET /accounts` | An account is a `producer`, `supervisor`, `vendor` or `admin` |
| | `POST`, `DELETE /accounts/:id/token` | Replaces or revokes its token. Account 1's is `ADMIN_TOKEN`, so change that setting instead |
| Admin or producer | `GET /vendors` | |
| Producer | `POST /sequences`, `POST /sequences/:id/shots` | |
| | `POST /bids` | Awards stages of a shot to a vendor |
| | `POST /stages/:id/rounds/:round/approve`, `/decline` | Decides on a charge. Approving may state the sum as `{"cents": N}`, and for a change order it has to |
| | `POST /stages/:id/cancel` | With `{"fee_cents": N}`, it's refused if the fee would be any other sum |
| | `POST /stages/:id/payment` | |
| | `GET /forecasts`, `GET /sequences/:id/forecast` | The likely final cost, and what's payable, invoiced and paid |
| Supervisor | `POST /stages/:id/notes`, `/accept` | Both name the latest version. To go back to the one last accepted, accept `{"version": 1, "instead_of": 2}`, where 2 is the latest |
| | `POST /stages/:id/notes/:note/resolve`, `/reopen` | For a note that a version has answered |
| | `POST /stages/:id/notes/:note/kind` | [Re-marks](#re-marking-a-note) a note, as with `{"kind": "refinement"}`, and returns its round |
| Producer or supervisor | `POST /stages/:id/notes/:note/waive` | |
| | `GET /sequences`, `GET /sequences/:id/shots` | |
| Vendor | `POST /deliveries` | `answers` lists the notes that it answers |
| | `POST /stages/:id/rounds/:round/quote` | Quotes a change order, and returns the round |
| | `POST /stages/:id/waive-fee` | Gives up a cancelled stage's fee, and returns its standing |
| | `POST /stages/:id/invoice` | The total is the stage's `base_cents` plus its `approved_cents` |
| All but the admin | `GET /stages` | Filters: `status`, `has_pending_charge`, `sequence_id`, `shot`, `vendor_id` |
| | `GET /stages/:id`, and its `/versions`, `/rounds`, `/notes`, `/invoice` | |
| | `GET /open-notes` | Those not yet resolved or waived. A refinement or change in an undecided chargeable round is `waiting_for` a `quote` or `approval`. Filters: `sequence_id`, `vendor_id` |
| Anyone | `GET /healthz` | |

A stage's `status` is `awaiting_delivery`, `in_revision`, `in_review`, `awaiting_approval`, `payable`, `invoiced` or `paid`, so `GET /stages?status=payable` lists the payable ones. Its versions, rounds and notes are each numbered from 1.

A list has up to 100 `items`, and a `next` to pass as `?after=`. `?limit=` asks for fewer. A query parameter that its route doesn't take gets 400 `unknown_parameter`, even with an empty value, on every route but `/healthz`. An action that a stage's state rules out gets 409, with a `code` such as `notes_unsettled`. To retry a write safely, send an `Idempotency-Key` header.

## What's proved, and what's tested
The rules about a stage's notes, rounds and money are proved, which means that the compiler has checked them for every stage and action. The routes, sign-in, lists and SQL around them are only tested. `stet prove --thorough` checks the proofs, and `stet test --thorough --scripts` runs the tests, which takes about ten minutes.

**These rules are proved** of every action on a stage. The claims are on `apply` in src/actions.stet, under the same headings, and in src/unpaid_work.stet. They use the terms in src/rules.stet. A round's notes here are those that count, with the kinds that they have now.

*What a round costs*
- A round of only vendor errors is free, and uses no included round. A round with a change of direction is chargeable.
- No more rounds are included than the bid says. A round with no change of direction is charged only once those are used up.
- Answering a note closes its round, unless that's a change order. A closed round's cost never changes, except from `included` to `free`.
- Once a version answers a refinement in an included round, that round stays `included`, and keeps a refinement that a version has answered.
- Declining leaves a round with no unsettled refinement or change of direction, and it never gains one.
- Only a producer approves or declines a charge. That decision never changes, and nor do the bid's terms.
- A producer can always decline an undecided charge. They can approve one at the flat price unless they state another sum, and a change order exactly when they state the quote that stands.

*Change orders*
- A round is a change order exactly when the terms allow them and it has a change of direction. It stays open until it's decided, and no version answers its refinements or changes before it's approved.
- Only a vendor quotes one. The quote is for all of the round's refinements and changes, and stands only while the round has exactly those. After the decision, neither the quote nor which notes it's for can change.

*Notes and versions*
- Only a supervisor gives notes. They start open, with the kinds and words given. No note is lost, or changes its words or round.
- Only a vendor's delivery answers a note, and only an open one. A version lists exactly the notes that it answered, and never changes.
- Only a supervisor resolves or reopens a note, and only an answered one. A note is waived only when a supervisor or a producer waives it, or a producer cancels its stage or declines its round.
- Nothing else changes a note but re-marking, and a resolved or waived one never changes again.
- Only a waived note is withdrawn. Waiving or cancelling withdraws it in two cases: its round is open, or it's a refinement in an included round and no version has ever answered it. The second doesn't apply while a closed chargeable round has no change of direction. Declining withdraws nothing.
- Waiving a note never raises what's owed. It raises a pending charge only if that round's quote was for the note.

*Re-marking*
- Only a supervisor changes a note's kind. That records the first kind and the supervisor, and changes nothing else about any note.
- It never changes the stage's price or its approved charges, though it can add, change or remove a pending one.
- It gives a round back only if waiving the note at that moment would have withdrawn it.
- It's never refused for an open note that no version has answered, if its round is open and the stage isn't cancelled.

*Accepting and cancelling*
- Only a supervisor accepts, and only once every note is resolved or waived. They accept the latest version, or go back to the one last accepted. A vendor can't make its own stage payable.
- A supervisor can always resolve an answered note, waive an open or answered one, and accept once none is left, unless the stage is cancelled or invoiced.
- Only a producer cancels a stage, and that's final. If they state no fee, they always can until it's first accepted. After that, nobody can.
- Cancelling adds or raises no charge but its fee, and leaves no change order to decide. The fee is never more than the price, and if the producer states a fee, it's that sum.
- Only a vendor waives the fee, which it can do once, at any time between the cancellation and the invoice. That makes the fee 0, and changes no other sum. Nothing else changes the fee.

*Invoices and payments*
- A stage is `payable` exactly when it has no invoice yet, every note is resolved or waived, every charge is decided, and it's either cancelled or accepted with no version delivered since.
- Only a payable stage is invoiced, by a vendor and for the total that it states. An invoice for the right total is then never refused.
- That total is the price, or for a cancelled stage its fee, plus each approved charge. A change order is charged at its quote, and any other round at the flat price.
- A stage is invoiced at most once. It's paid at most once, by a producer and after the invoice.
- The sums and counts in a stage's `standing` agree with its notes and rounds.

**It's also proved** that if a stage of a shot is cancelled and awarded again, only the latest award can be invoiced or paid its price. Each earlier one gets only its approved charges and its fee, though a bid may set that fee at 100%. A stage that has been accepted is never awarded again. This proof is in src/awards.stet, and is of a model that runs the real actions. It supposes that a bid is refused while the stage has an award that isn't cancelled. A unique index does that, and is only tested.

**The proofs cover only** what an action does to a stage that has been loaded. They trust the caller's role, and say nothing of which vendor is calling, of routes or of SQL.

**Some rules are also checked as it runs.** Before it saves an action, the server checks the stage's rounds, acceptance and invoice against `rules.is_valid`. The database's keys refuse a second invoice, a second payment, a payment with no invoice, and a second live award. `stet test` refuses a statement that updates a stage's terms, acceptance, cancellation or standing outside src/store.stet.

**The rest is only tested.** The tests check:
- Sign-in, and the roles' limits on routes that don't act on a stage. Every route is tried with a token that ends while the request is arriving.
- That vendors are kept apart. Each route is tried as another vendor (src/access.tests). A vendor's lists, pages and refusals are compared with and without another's work, on every route and on drawn work (src/privacy.tests). That doesn't cover timing, and gaps in the ids do show how many stages others were awarded (NOTES.md).
- Which round a note joins, and a round's `charge_cents`. That a round closes and a quote lapses no sooner than they should, and that a closed round is priced by the rounds before it. These are compared with a plain model (src/actions.tests).
- That a valid delivery, review, reopening, quote, producer's waiving of a note or cancellation at a stated fee is never refused, nor a valid re-marking beyond the case above. The same model checks these.
- Matching a delivery to its bid, and that each route saves what the proved actions would. Drawn work is played on the server and on the model (src/stories.tests).
- The statuses before `payable`, and the lists, filters, forecasts and `waiting_for`. They're compared with each stage's own notes, rounds and invoice, on drawn work in several sequences (src/books.tests).
- That every route refuses the query parameters that it doesn't take, and then changes and lists nothing (src/parameters.tests).
- That the lists of stages, notes, shots and forecasts each take under a second, with any filters, on over 22,000 stages that Postgres's statistics don't know of (test/untended.py, test/new_vendor.py). Those scripts need `psql`.
- That no request gets a 500 or leaves a bad row, by a search of six fixed seeds that saves on every route that writes, and goes back to an accepted version (src/search.tests).
- Loading, locking and saving, with races, a lost reply and rows that an earlier build saved.
- That the largest stages work on the built server, and that two copies racing to invoice and pay one do each once (the five scripts named test/largest_*.py).
