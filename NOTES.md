# Notes

## Open questions
The brief leaves these open. Each says what the program does today.

1. **Is "points per meter" an average over the piece, or a limit on each single meter?** It's an average, as in the four-point system. A grade that allows 0.25 takes a 20 m piece with up to 5 points, wherever they are.
2. **May the last piece run to the end of a roll that isn't a whole number of meters?** Yes, since the roll's end isn't a cut. On a 52.40 m roll the last piece may end at 52.40 m. It's paid by its exact length, rounded down to the kuruş.
3. **Does a defect that only touches a cut cross it?** A defect from 9.50 to 10.00 m doesn't count after a cut at 10 m. But a spot recorded at exactly 10.00 m counts on both sides, since nobody can say which it'll end up on.
4. **Does a change of prices stop an approval too?** Yes. After any change to the buyers, a waiting plan has to be made again. Approved plans keep the prices that they were approved at.
5. **What if a defect is found after approval?** The roll is locked, so a manager withdraws the approval first. The app doesn't know whether the cloth has been cut yet.
6. **Will a buyer take any amount?** Yes. A grade has no quota and no longest piece, and a cut costs nothing and wastes no cloth.
7. **Should only an admin invite inspectors?** Today a manager can, so they can invite a second address of their own and change defects through it. They can give it a colleague's name, which is all that a roll's history shows. That account or invitation still works after the manager is disabled.
8. **Do a buyer's grades depend on the fabric?** No, every grade is offered every roll at one price. So correcting a roll's fabric or number doesn't stop its waiting plan from being approved.
9. **May a manager approve a plan that isn't the most valuable?** Yes, if it's the best for one buyer. The page shows how much less that is, but the history doesn't record the choice.
10. **Should a deleted roll leave a trace?** It leaves none. Until it's planned, any inspector can delete a colleague's roll, with its defects and its history.
11. **How many buyers will there be?** There's no limit, but other saves wait while a roll is planned. With 12 grades each, a 1,000 m roll takes about 3 s for 100 buyers, and is refused at about 350. A 100 m roll takes 0.2 s for 600.
12. **Should a late press be refused when it pauses a buyer, or changes someone's role or access?** Today the last one to arrive wins.

## Rules that always hold

### Who may do what
- Nobody sees anything without signing in, and nobody gets an account without an invitation.
- An **inspector** adds rolls, records their defects, and says when an inspection is finished. An inspector never sees a buyer, a price or what's in a plan, only that a roll has been planned or approved.
- A **manager** keeps the buyers and their grades, makes plans, approves them and withdraws approvals. A manager sees every roll, but can't change one's length or defects. Managers also invite and disable inspectors.
- An **admin** may do both jobs, and gives out roles.

### Rolls
- Every defect lies on its roll, doesn't end before it starts, and scores from one to four points.
- No two rolls have the same number.
- Nobody overwrites or removes a colleague's change without having seen it. A late Finish or Reopen is refused even if the stage has been changed back.
- A roll's history says who did what and when, and is never rewritten.

### Plans
- Pieces and scrap add up to the roll's exact length, with no gap and no overlap.
- Every cut is at a whole meter.
- Every piece meets its grade on its own: it's long enough, and has no more points than its length allows.
- A defect that crosses a cut counts fully on both sides.
- A manager replaces only the plan that they were shown.
- A plan is made from the present grades of the buyers who aren't paused. A plan for one buyer sells only to them.
- No other way of cutting the roll, for the same grades, is worth more.

### Approval
- A manager can't approve a plan if an inspector has since changed the roll's defects or its length, even if they were changed back.
- A manager can't approve a plan if the buyers or their grades have changed since.
- A manager approves only the plan that they were shown, and only for a roll whose inspection is finished.
- An approval is signed by whoever gave it.
- An approved roll and its plan don't change until a manager withdraws the approval.
- An approval that was sent before a withdrawal can't undo it.

## Other rules
- Lengths are in meters, to the centimeter, and money is in Turkish lira.
- A roll is at most 1,000 m long, with at most 1,000 defects. A buyer has from 1 to 12 grades.
- Roll numbers, buyers' names and a buyer's grades' names count as the same if they differ only in case, accents, invisible characters or the width of a gap. If two that are already saved count as the same, neither one's tag or terms can be edited until one is renamed.
- A defect's kind and note are for people. Only its place and its points affect the cuts, but any change to it means planning again.
- Of several plans that are worth the same, one with the fewest cuts is chosen.
- A buyer can be paused, and new plans then leave them out.
- The output counts a roll from the moment of its approval, and lists buyers and grades by the names that they had then.
- A search of the rolls that's over 2,000 bytes long is refused.
- A roll opens on its plan for a manager, or on its defects while it's being inspected, and stays on that tab whatever happens to it.
- A printed plan has no prices on it.
- A roll that was entered by mistake can be deleted, with its history, until a plan has been made for it.
