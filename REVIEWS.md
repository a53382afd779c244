# Reviews

## 2027-01-08, at f3b0632
**No bug found.** This was all tried over HTTP, on real servers and Postgres:
- README.md's two examples, and 28,000 drawn actions on 400 stages, with four at once on a quarter of them. Each round's cost, the sums, the forecast and the open notes were worked out afresh after every step. Every stage could then be finished, and was invoiced and paid once in a race.
- Odd text and numbers, unknown and repeated fields, bad cursors, no token, the wrong role and another vendor.
- Two copies racing to approve and re-mark, and to accept and cancel. Three bids racing for a cancelled stage.
- 3,600 notes retried under their `Idempotency-Key`, while the server was killed four times and its database connections were cut. Each was saved once.
- 24,000 stages with 72,000 open notes, where pages took hundredths of a second. On a stage of 500 versions and 1,000 notes, 16 callers re-marked every note, and none waited much over a second.

Upgrading an earlier build's database wasn't tried.

### For the owner to decide
These follow from rules or gaps that README.md, NOTES.md or a claim gives, but each can leave the wrong side paying. Each starts with version 1 delivered, at a price of 800000, with 1 included round and 40000 for an extra one.

1. **Should a round be given back after the vendor has made a refinement in it?** Notes 1 and 2 are refinements, and version 2 answers note 1. Re-mark note 1 and then note 2 as vendor errors. The round becomes `free`, the next refinement is `included`, and the vendor's invoice is 800000, where approving a second round would have made it 840000. In the other order, re-marking note 1 gets `round_closed`. This reaches further than NOTES.md says: if note 2 is an unanswered vendor error, re-marking it as a refinement first gets around that refusal too.
2. **Should a wrong kind be past mending once its round has closed?** The ticket has any unsettled note's round priced again, but each of these gets 409 `round_closed`, though no producer has decided anything:
   - A vendor error is given as a refinement, and version 2 answers it. It can't be re-marked, so it uses the included round, and the next refinement is `chargeable`.
   - Notes 1 and 2 are given as vendor errors, and version 2 answers only note 1. Note 2 can't become a change of direction, though no version has answered it. The supervisor still has to waive it and type it again.
   - A change of direction is re-marked as a vendor error by mistake, and version 2 answers it. It can't be marked back, and approving gets `not_chargeable`, so that round can't be paid even if both sides agree.
3. **Should a declined round take new unpaid work?** Note 1 is a vendor error and note 2 a change of direction. The producer declines the round, and note 1 is then re-marked as a change of direction. The vendor's `/open-notes` shows it as open, with no `waiting_for`, just as it shows approved work. The vendor can answer it, and is owed nothing for it. With `change_orders` and no quote, that delivery is instead told that a producer has to approve first, and approving gets `already_decided`.
4. **Should re-marking lift the limit on giving a round back?** Note 1 is a vendor error and note 2 a refinement, and version 2 answers note 1. Note 3, a refinement, makes round 2 chargeable, and that's approved. By README.md, round 1 now stays `included`. But re-mark note 3 as a change of direction and waive note 2, and round 1 is `free`. The studio has its included round again, and note 3 can't be marked back.
