# Notes

## Open questions
SPEC.md leaves these open. Each has the answer that the service gives today.

- **Is a change of direction chargeable while included rounds remain?** Yes. The bid didn't cover it. Its round costs the bid's price for an extra round, and uses no included round, even if it has refinements too.
- **Where does a round end?** When a version answers one of its notes, or a producer decides on its charge. The next note starts a new round, even on the same version, so one delivery can answer two chargeable rounds.
- **Does a refinement that's waived without being answered still use an included round?** Yes, if the vendor had answered another note of its round. So a round in which the vendor only fixed its own error can use one up, and a later refinement is charged. The alternative is to give that round back, which changes a closed round's cost.
- **Is an approved charge owed if its notes are waived, or the stage is cancelled?** Yes, since the vendor may have started on the strength of the approval.
- **What if a producer won't approve a charge?** They decline it, and it's never invoiced, even if the vendor went ahead. Its unsettled refinements and changes of direction are waived, so that they can't hold up payment.
- **Is a stage payable just because nobody has given a note yet?** No. A supervisor also has to accept its latest version.
- **How large is a cancellation fee?** The bid gives two percentages of the stage's price: one before the first delivery, and one after. The fee is rounded down to a cent.
- **Does any delivery earn the larger fee?** Yes, even a placeholder that nobody has looked at, or one that arrives just as a producer cancels. The alternatives are to count only a version that a supervisor has reviewed, or to have the producer state the fee, as a vendor states its invoice's total.
- **Can a bid that was entered by mistake be withdrawn for nothing?** No. Cancelling owes the fee on the mistaken price, and that stays in the forecast, since a vendor can't invoice less. The alternative is a way to void an award, or for the vendor to waive its fee.
- **What if a vendor replaces accepted work with a bad version, and then walks away?** The stage is stuck. It can't be cancelled or awarded again, and only its latest version can be accepted. The alternative is to let a supervisor go back to the accepted version.
- **May a cancelled stage be given to a vendor again?** Yes, by a new bid. The cancelled one is paid its fee and approved charges, and the new one its price. A bid may set its fee at 100%, so the studio can pay as much as the price more than once.
- **May a vendor tell how many stages other vendors were awarded?** Today it can estimate that. All stages are numbered from one counter, so the gaps between its own ids show it, though not whose they are, for which shots or at what price. Ids of accounts, vendors and sequences are counters too. Hiding that would take random ids, which changes the API.
- **May an admin act as someone else?** In effect, yes. It's shown each token that it issues, so it could use a producer's. Preventing that would take passwords or another site's sign-in.
- **May an admin list the vendors?** No, only a producer may, though the admin needs a vendor's id to add an account for it.

## Rules that must always hold
1. A round of only vendor errors is free, and never uses up an included revision.
2. The studio gets the rounds that the bid includes, and no more: a round with no change of direction is charged only once those are used up.
3. Each stage of a shot is paid its price once. Each award of it is invoiced once and paid once, and a cancelled one gets only its fee and approved charges.
4. Nothing is invoiced or paid until every note of the stage is resolved or waived. Only the studio settles a note or accepts a version.
5. An invoice has the bid's price, or the cancellation fee, and the charges that a producer approved. It has nothing else, and leaves none of those out.
6. Nobody changes the deal afterward: a bid's terms, a closed round's cost and a producer's decision are final.
7. A vendor never sees or touches another vendor's work or prices.

## Other rules
- A note that's waived while its round is still open is withdrawn, and no longer counts toward the round's cost. After the round closes, waiving changes no cost.
- A reopened note stays in its round. A resolved or waived one is final, and a note's kind can't be changed: waive it and give another.
- A version can only answer notes that are open. One that answers none closes no round.
- A note or a new version takes an accepted stage back, until it's invoiced. A new version has to be accepted again. After the invoice, a retake needs a new stage under another name.
- Cancelling waives every unsettled note. A chargeable round that a version has answered still needs a producer's decision.
- A bid can't be edited. To change its terms, cancel the stage, which owes the fee, and award it again.
- The likely final cost supposes that pending charges are approved and that no more notes come. It leaves out shots with no stage awarded, and counts them as `unawarded_shots`.
- Supervisors see prices and charges, but not forecasts. A vendor's people see and act on that vendor's stages alone. An admin only manages vendors and accounts.
- Once a token is replaced or revoked, a request that's still arriving with it is refused too. One whose transaction has already begun may finish.
- Amounts are whole cents in one currency, with no tax. A payment is only recorded, and no money moves.
- A shot's code is unique across sequences. Codes and stage names have up to 64 ASCII letters, digits, `_`, `-` or `.`, and are kept in lower case.
- A bid has up to 100 stages, each with prices of up to 10,000,000,000 cents and up to 1,000 included rounds. A stage holds 500 versions and 1,000 notes. A request gives up to 100 notes, of 2,000 bytes each.
