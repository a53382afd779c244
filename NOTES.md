# Notes

## Open questions
SPEC.md leaves these open. Each has the answer that the service gives today.

- **Is a change of direction chargeable while included rounds remain?** Yes. The bid didn't cover it. Its round costs the bid's price for an extra round, and uses no included round, even if it has refinements too.
- **Where does a round end?** When a version answers one of its notes, or a producer decides on its charge. The next note starts a new round.
- **Is an approved charge owed if its notes are waived, or the stage is cancelled?** Yes, since the vendor may have started on the strength of the approval.
- **What if a producer won't approve a charge?** They decline it, and it's never invoiced, even if the vendor went ahead. Its unsettled refinements and changes of direction are waived, so that they can't hold up payment.
- **Is a stage payable just because nobody has given a note yet?** No. A supervisor also has to accept its latest version.
- **How large is a cancellation fee?** The bid gives two percentages of the stage's price: one before the first delivery, and one after. The fee is rounded down to a cent.
- **May a cancelled stage be given to a vendor again?** Yes, by a new bid. The cancelled one is paid its fee and approved charges, and the new one its price.

## Rules that must always hold
1. A round of only vendor errors is free, and never uses up an included revision.
2. The studio gets the rounds that the bid includes, and no more: refinements are charged only once those are used up.
3. Each stage of a shot is invoiced once and paid once.
4. Nothing is invoiced or paid until every note of the stage is resolved or waived.
5. An invoice has the bid's price, or the cancellation fee, and the charges that a producer approved. It has nothing else, and leaves none of those out.
6. Nobody changes the deal afterward: a bid's terms, a closed round's cost and a producer's decision are final.
7. A vendor never sees or touches another vendor's work or prices.
