# Reviews
The bug that was found at 706a3ab is fixed, and NOTES.md has the owner's answers to questions 1 to 6, as rules.

## 2027-01-08, at f3b0632
**No bug found.** This was all tried over HTTP, on real servers and Postgres:
- README.md's two examples, and 28,000 drawn actions on 400 stages, with four at once on a quarter of them. Each round's cost, the sums, the forecast and the open notes were worked out afresh after every step. Every stage could then be finished, and was invoiced and paid once in a race.
- Odd text and numbers, unknown and repeated fields, bad cursors, no token, the wrong role and another vendor.
- Two copies racing to approve and re-mark, and to accept and cancel. Three bids racing for a cancelled stage.
- 3,600 notes retried under their `Idempotency-Key`, while the server was killed four times and its database connections were cut. Each was saved once.
- 24,000 stages with 72,000 open notes, where pages took hundredths of a second. On a stage of 500 versions and 1,000 notes, 16 callers re-marked every note, and none waited much over a second.

Upgrading an earlier build's database wasn't tried.

### For the owner to decide
These follow from rules or gaps that README.md, NOTES.md or a claim gives, but each can leave the wrong side paying. Each starts with version 1 delivered, at a price of 800000, with 1 included round and 40000 for an extra one.

1. **Should a round be given back after the vendor has made a refinement in it?** Notes 1 and 2 are refinements, and version 2 answers note 1. Re-mark note 1 and then note 2 as vendor errors. The round becomes `free`, the next refinement is `included`, and the vendor's invoice is 800000, where approving a second round would have made it 840000. In the other order, re-marking note 1 gets `round_closed`. This reaches further than NOTES.md says: if note 2 is an unanswered vendor error, re-marking it as a refinement first gets around that refusal too.
2. **Should a wrong kind be past mending once its round has closed?** The ticket has any unsettled note's round priced again, but each of these gets 409 `round_closed`, though no producer has decided anything:
   - A vendor error is given as a refinement, and version 2 answers it. It can't be re-marked, so it uses the included round, and the next refinement is `chargeable`.
   - Notes 1 and 2 are given as vendor errors, and version 2 answers only note 1. Note 2 can't become a change of direction, though no version has answered it. The supervisor still has to waive it and type it again.
   - A change of direction is re-marked as a vendor error by mistake, and version 2 answers it. It can't be marked back, and approving gets `not_chargeable`, so that round can't be paid even if both sides agree.
3. **Should a declined round take new unpaid work?** Note 1 is a vendor error and note 2 a change of direction. The producer declines the round, and note 1 is then re-marked as a change of direction. The vendor's `/open-notes` shows it as open, with no `waiting_for`, just as it shows approved work. The vendor can answer it, and is owed nothing for it. With `change_orders` and no quote, that delivery is instead told that a producer has to approve first, and approving gets `already_decided`.
4. **Should re-marking lift the limit on giving a round back?** Note 1 is a vendor error and note 2 a refinement, and version 2 answers note 1. Note 3, a refinement, makes round 2 chargeable, and that's approved. By README.md, round 1 now stays `included`. But re-mark note 3 as a change of direction and waive note 2, and round 1 is `free`. The studio has its included round again, and note 3 can't be marked back.

## 2027-01-08, at 706a3ab
**One bug found.** This looked where the review above didn't, on real servers and Postgres 15. These all held up:
- Upgrading. 600 stages were given drawn work on real builds of fbe394c, 4c81ccc and 2eeb42f and then on this one, both a build at a time and in one jump. Each upgrade kept every list and a stored `Idempotency-Key`, and ended the token that fbe394c stored for account 1. Every stage was then paid the right sum, and the two older builds that I tried refused the upgraded database.
- One `Idempotency-Key` across accounts, vendors and routes, odd filters and paths, other methods, and a stated fee under other content types or in chunks.
- Up to 64 callers on two copies, taking separate stages from bid to payment. Bids that race for the same 100 stages in opposite orders have one winner, though that takes 10 to 16 s.
- A stage that's locked for 40 s, a dump and restore, and paging shots under a collation that isn't by bytes.

### Bug: a new vendor can't list its open notes in a new sequence, on a large database
**Input,** all over HTTP, with autovacuum at its defaults:
1. In sequence 1, award vendor 1 five stages on each of 4,000 shots. Deliver each once, and give it 3 refinements. Wait 75 s, so that autovacuum analyzes the tables.
2. Add sequence 2, and award vendor 2 two stages on each of 330 shots there. Deliver each once, and give it 9 refinements in one request. That's just too few changes for autovacuum to analyze the tables again.
3. As vendor 2, `GET /open-notes?sequence_id=2`.

**The right answer** is the first 100 of those notes, at once. README.md offers vendors this filter. The same vendor gets those notes in 0.02 s without it, and a producer in 0.01 s with `?sequence_id=2&vendor_id=2`.

**What it did.** It answered 504 after 30 s. That was two minutes after the last write, and it did the same after the server was restarted, with `limit=1`. While the vendor had 16 of these requests open, a producer's `GET /stages/1` and vendor 1's delivery each waited 28 s.

**How far it reaches.** With 5 notes on each new stage, the page took 0.5 s for 80 shots, 3 s for 160, 8 s for 240 and 17 s for 320. With nine tenths of step 1's notes waived, step 3 took 3 s. After `analyze stage, shot, note` it took 0.01 s, so a test that analyzes after adding its rows won't see this.

A vendor's `/open-notes` with no filter also got 504, but only in a contrived case: 50,000 stages were loaded by SQL, after the tables had been analyzed with one stage in them.

### For the owner to decide
5. **Should a change of direction that nobody made keep its round chargeable?** On the terms above, note 1 is a refinement and note 2 a change of direction. Version 2 answers only note 1, and note 2 is waived. By NOTES.md it still counts, so the round stays `chargeable` with the included round unused. Approving pays 40000 for a refinement that the bid includes. Declining gets the studio that refinement for nothing, and its next one is `included` too.
6. **Should an unknown query parameter get 400, as an unknown field does?** `/stages?staus=payable` and `/stages?status[]=paid` list every stage. `POST /stages/:id/cancel?fee_cents=1` cancels for good, at a fee of 400000, where that sum in the body gets `wrong_fee`.
