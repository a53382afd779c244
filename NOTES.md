# Notes
README.md explains the words that are used here, and has the rules that this page leaves out.

## Open questions
None.

## Rules that must always hold

### What a round costs
1. A round's cost agrees with the kinds that its notes show, leaving out withdrawn ones. A round of only vendor errors is free, and never uses up an included revision.
2. The studio gets the rounds that the bid includes, and no more: a round with no change of direction is charged only once those are used up.
3. Nobody changes the deal afterward. A bid's terms and a producer's decision are final. So is a closed round's cost, unless it's an included round that's given back, and that never happens once a version has answered one of its refinements.
4. Waiving a note, or giving a round back, never raises what the studio owes.

### Notes and the work that they ask for
5. Only the studio settles a note or accepts a version. Only a supervisor changes a note's kind, which settles no note and changes no other.
6. No version answers a change order's refinements or changes of direction before it's approved.
7. Once a round is declined, it never gains a refinement or change of direction for the vendor to make.
8. A vendor that never quotes can't stop the studio from finishing or cancelling a stage.

### Invoices and payments
9. Each stage of a shot is paid its price once, and each award of it is invoiced once and paid once.
10. Nothing is invoiced or paid until every note of the stage is resolved or waived. A stage is paid its price only for a version that a supervisor accepted, with no version delivered since that acceptance.
11. An invoice has the bid's price, or for a cancelled stage its fee, and every charge that a producer approved. It has nothing else. Only the vendor can give up the fee, and doing so changes no other sum.
12. A change order is invoiced only at a sum that its vendor quoted and a producer approved, for just the refinements and changes that it had when quoted. That sum never changes afterward.

### Requests
13. A vendor never sees or touches another vendor's work or prices.
14. A request with a query parameter that its route doesn't take changes nothing, and lists nothing.

## Other rules

### Rounds and charges
- Once a round has closed, the next note starts a new one, even on the same version. So one delivery can answer two chargeable rounds.
- A version that answers no note closes no round. One that names a note which isn't open gets 409 `note_not_open`, even if that was withdrawn from a change order.
- An approved charge is owed even if its notes are waived. A declined one is never paid, even if the vendor went ahead.
- Declining waives the round's unsettled refinements and changes of direction.

### Change orders
- If a change order's last change of direction is withdrawn, the round stays open until the next answer or decision, even if a version has answered its vendor errors already.
- A quote's refusals come in the order `not_change_order`, `already_decided`, `wrong_notes`. On a cancelled or invoiced stage, it gets `cancelled` or `already_invoiced` first.
- A refinement or change of direction that's waiting for a quote or an approval is still open, so its stage is `in_revision`.

### Re-marking
- A closed round is priced again by the included rounds that came before it, whatever later ones have used.
- Re-marking a vendor error that a version has answered as a refinement closes its round, if that's still open and no change order, as the answer would have.

### Accepting
- A note or a new version takes an accepted stage back, until it's invoiced. After the invoice, a retake needs a new stage under another name.
- Going back counts as any acceptance does, and can be repeated. If `instead_of` isn't the latest version, it gets 409 `not_latest_version`. If `version` isn't an earlier one that was last accepted, it gets `not_last_accepted`.

### Cancelling
- Cancelling waives every unsettled note, so the open round becomes free. A chargeable round that a version has closed still needs a producer's decision, even if the fee is waived.
- The fee is one of the bid's two percentages of the price, rounded down to a cent. Any delivery earns the second, even a placeholder that nobody has looked at.
- The `fee_cents` that a producer states leaves out any charges. A wrong one gets 409 `wrong_fee`, and nothing changes.
- A stage whose fee is waived shows the vendor's account as `fee_waived_by`.
- A bid can't be edited. To change its terms, cancel the stage and award it again by a new bid. Each cancelled award is owed its fee unless the vendor waives it, so the studio can pay as much as the price more than once.

### Lists and forecasts
- The likely final cost supposes that pending charges are approved and that no more notes come. It leaves out shots with no stage awarded, and counts them as `unawarded_shots`.
- Every list comes in well under a second with any of its filters, straight after work is added, and with nobody tending the database.

### Who sees what
- Supervisors see prices and charges. A vendor's people see and act on all of that vendor's stages.
- An admin is shown each token that it issues, so it could act as anyone.
- Once a token is replaced or revoked, a request that's still arriving with it is refused too. One whose transaction has already begun may finish.
- Ids come from counters. So the gaps between a vendor's stage ids show how many stages others were awarded, though not whose they are, for which shots or at what price.

### What a request may hold
- Cancelling and approving take an empty body, or a JSON object with no unknown field, and anything else gets 400. A null `fee_cents` or `cents` states no sum. Declining ignores its body.
- An unknown query parameter is refused after an unknown route's 404 or 405 and a bad token's 401, but before a role's 403 or a missing row's 404.
- Amounts are whole cents in one currency, with no tax. A payment is only recorded, and no money moves.
- A shot's code is unique across sequences. Codes and stage names have up to 64 ASCII letters, digits, `_`, `-` or `.`, and are kept in lower case.
- A bid has up to 100 stages, each with prices of up to 10,000,000,000 cents and up to 1,000 included rounds. A stage holds 500 versions and 1,000 notes. A request gives up to 100 notes, of 1 to 2,000 bytes each.

### Stages that an earlier build saved
- Such a stage goes by what it shows now. A waived note that isn't withdrawn counts, and a round whose answered refinements were all re-marked as vendor errors can be given back, despite rule 3.
- A refinement or change that an earlier build let into a declined round stays unpaid, and is answered, reopened and settled as any other. If the round is a change order, no version can answer it, so the studio waives it or re-marks it as a vendor error.
