# Notes

## Open questions
None.

## Rules that must always hold
1. A round whose only notes that count are vendor errors is free, and never uses up an included revision. Waiving a note, or giving a round back, never raises what the studio owes or changes a producer's decision.
2. The studio gets the rounds that the bid includes, and no more: a round with no change of direction is charged only once those are used up.
3. Each stage of a shot is paid its price once. Each award of it is invoiced once and paid once, and a cancelled one gets only its fee and approved charges.
4. Nothing is invoiced or paid until every note of the stage is resolved or waived. Only the studio settles a note or accepts a version. A stage is paid its price only for a version that a supervisor accepted, with no version delivered since that acceptance.
5. An invoice has the bid's price, or the cancellation fee unless that's waived, and the charges that a producer approved. It has nothing else, and leaves none of those out.
6. Nobody changes the deal afterward: a bid's terms and a producer's decision are final. So is a closed round's cost, unless an included round is given back.
7. A vendor never sees or touches another vendor's work or prices.
8. Only the vendor can give up its fee, and doing so changes no other sum.
9. A change order is invoiced only at a sum that its vendor quoted and a producer approved, for just the refinements and changes that it had when quoted. That sum never changes afterward.
10. No version answers a change order's refinements or changes of direction before it's approved.
11. A vendor that never quotes can't stop the studio from finishing or cancelling a stage.
12. Only a supervisor changes a note's kind. Doing so settles no note, and changes no other note.
13. A round's cost agrees with the kinds that its notes show, leaving out withdrawn ones.
14. Once a version answers a refinement in an included round, that round stays `included`, whatever anyone does next.
15. Once a round is declined, it never gains a refinement or change of direction for the vendor to make.
16. A request with a query parameter that its route doesn't take changes nothing, and lists nothing.

## Other rules
- A change of direction is chargeable even while included rounds remain, and even if its round has refinements too.
- A round closes when a version answers one of its notes, or a producer decides on its charge. The next note starts a new round, even on the same version, so one delivery can answer two chargeable rounds.
- Only a decision closes a change order. If its last change of direction is withdrawn, it stays open until the next answer or decision, even if a version has answered its vendor errors already.
- A quote lapses only when a refinement or change of direction joins its own round or is withdrawn from it, a note there is re-marked to or from a vendor error, or the round stops being a change order. Any other re-marking leaves it standing, as does giving an earlier round back.
- Approving a change order states only the sum and names no notes, since only the studio can change a round's notes. It takes whichever quote stands at that sum.
- A quote's refusals come in the order `not_change_order`, `already_decided`, `wrong_notes`. On a cancelled or invoiced stage, it gets `cancelled` or `already_invoiced` first.
- A refinement or change of direction that's waiting for a quote or an approval is still open, so its stage is `in_revision`.
- A note that's waived while its round is still open is withdrawn, and no longer counts toward the round's cost. After the round closes, only an included round's unanswered refinement can be, as README.md says. That goes for the notes that cancelling waives too.
- The later round that stops a round from being given back may be approved, declined or undecided. A change of direction that was withdrawn from it doesn't count as one. That limit goes by the kinds that later rounds show now, so re-marking can lift it.
- A change of direction that's waived after its round has closed keeps that round chargeable, even if nobody made it. The producer decides.
- A note that was waived and not withdrawn counts for good, even if an earlier build waived it.
- A reopened note stays in its round. A resolved or waived one is final.
- Re-marking never changes a closed round's cost, except to give an included round back. It prices a closed round by the included rounds that came before it, whatever later ones have used.
- Re-marking a vendor error that a version has answered as a refinement closes its round, if that's still open and no change order, as the answer would have.
- A stage that an earlier build saved keeps its kinds and costs, and goes by the kinds that it shows now. So if its answered refinements were all re-marked as vendor errors, their round can still be given back.
- A refinement or change that an earlier build let into a declined round stays unpaid, and is answered, reopened and settled as any other. If the round is a change order, no version can answer it, so the studio waives it or re-marks it as a vendor error.
- A version can only answer notes that are open, so a withdrawn note of a change order gets `note_not_open`. One that answers none closes no round.
- An approved charge is owed even if its notes are waived, or the stage is cancelled.
- A declined charge is never paid, even if the vendor went ahead. Declining waives the round's unsettled refinements and changes of direction.
- A stage that has no notes still isn't payable until a supervisor accepts it.
- A note or a new version takes an accepted stage back, until it's invoiced. After a new version, it has to be accepted again. After the invoice, a retake needs a new stage under another name.
- Going back counts as any acceptance does, and can be repeated. Notes still name the latest version. If `instead_of` isn't the latest, it gets 409 `not_latest_version`, and if `version` isn't an earlier one that was last accepted, `not_last_accepted`.
- Cancelling waives every unsettled note. A chargeable round that a version has closed still needs a producer's decision. An undecided change order is always open, so it becomes free.
- A cancellation fee is one of the bid's two percentages of the price, rounded down to a cent. Any delivery earns the second, even a placeholder that nobody has looked at.
- A producer who cancels may state the fee as `fee_cents`, which leaves out any charges. If the fee would be another sum, that gets 409 `wrong_fee`, and nothing changes.
- Cancelling and approving take an empty body, or a JSON object with no unknown field, and anything else gets 400. A null `fee_cents` or `cents` states no sum. Declining ignores its body.
- A cancelled stage's vendor may waive its fee, until the stage is invoiced. That's final, and the stage shows the account as `fee_waived_by`. Approved charges are still owed, and undecided ones still need a decision.
- A bid can't be edited. To change its terms, cancel the stage, which owes the fee unless the vendor waives it, and award it again.
- A cancelled stage may be awarded again, by a new bid. A fee may be 100%, so the studio can pay as much as the price more than once.
- The likely final cost supposes that pending charges are approved and that no more notes come. It leaves out shots with no stage awarded, and counts them as `unawarded_shots`.
- Supervisors see prices and charges, but not forecasts. A vendor's people see and act on that vendor's stages alone. An admin only adds and lists vendors and accounts, and issues tokens. It's shown each token that it issues, so it could act as anyone.
- Every list comes in well under a second with any of its filters, straight after work is added, and with nobody tending the database.
- An unknown query parameter is refused after an unknown route's 404 or 405 and a bad token's 401, but before a role's 403 or a missing row's 404.
- Ids come from counters. So the gaps between a vendor's stage ids show how many stages others were awarded, though not whose they are, for which shots or at what price.
- Once a token is replaced or revoked, a request that's still arriving with it is refused too. One whose transaction has already begun may finish.
- Amounts are whole cents in one currency, with no tax. A payment is only recorded, and no money moves.
- A shot's code is unique across sequences. Codes and stage names have up to 64 ASCII letters, digits, `_`, `-` or `.`, and are kept in lower case.
- A bid has up to 100 stages, each with prices of up to 10,000,000,000 cents and up to 1,000 included rounds. A stage holds 500 versions and 1,000 notes. A request gives up to 100 notes, of 2,000 bytes each.
