# Notes

## Open questions
Each says what the program does today.

1. **Should a fabric that's typed whole be suggested when 20 others that contain it come before it?** It is, in place of the 20th. "Within their limit of 20" could also mean that it may be left out then.

## Rules that always hold

### Who may do what
- Nobody sees anything without signing in, and nobody gets an account without an invitation.
- An **inspector** adds rolls, records their defects, and says when an inspection is finished. An inspector never sees a buyer, a price or what's in a plan, only that a roll has been planned or approved, and learns nothing about any order.
- A **manager** keeps the buyers, their grades and their orders, makes plans, approves them and withdraws approvals. A manager sees every roll, but can't change one's length or defects. Managers also see People, disable inspectors, and delete an inspector's invitation that hasn't been accepted.
- An **admin** may do both jobs, and gives out roles.
- Of those who sign in, only an admin adds an account, sends an invitation again, enables a disabled account or sets anyone's name. A manager who tries is told to ask an admin, nothing changes and no mail goes out.

### Rolls
- Every defect lies on its roll, doesn't end before it starts, and scores from one to four points.
- No two rolls have the same number.
- Typing a roll's number in the search, or anything that counts as the same, finds that roll.
- Nobody overwrites or removes a colleague's change without having seen it. A late Finish or Reopen is refused even if the stage has been changed back.
- Nobody finishes an inspection past a defect that they've typed, without recording or discarding it.
- A roll's history says who did what and when, and is never rewritten.
- An inspector may delete a roll only if every entry in its history is their own, and its inspection has never been finished, even if it was then reopened. Nobody deletes a planned roll.

### Orders
- An order's filled meters are exactly its pieces in approved plans, and never more than it wants, even when managers act at once.
- No two orders have the same number, open or closed. Neither a number nor a fabric is blank.
- Once an order has meters filled, only its price and meters can change, and the meters not to less than is filled.
- Nobody overwrites a colleague's change to an order without having seen it.
- Saving an order saves all that its form was given or none of it, and what's typed is never replaced unasked.
- An order stays open, even when full, until a manager closes it for good. It's never deleted.
- A buyer or a grade that has an open order can't be deleted.

### Plans
- Pieces and scrap add up to the roll's exact length, with no gap and no overlap.
- Every cut is at a whole meter.
- Every piece meets its grade on its own: it's long enough, and has no more points than its length allows. Points are averaged over the piece, so a grade that allows 0.25 a meter takes a 20 m piece with up to 5 points, wherever they are.
- A defect that crosses a cut counts fully on both sides, and so does a spot that's exactly on it. A longer one that only touches the cut doesn't cross it, so one from 9.50 to 10.00 m doesn't count after a cut at 10 m.
- A manager replaces only the plan that they were shown.
- A plan is made from the present grades of the buyers who aren't paused, and their open orders for the roll's fabric. A grade that's on order only sells to nothing but an order. A plan for one buyer sells only to them.
- A piece for an order meets its grade's present length and points, and fetches the order's price. An order's pieces together never exceed what it has left.
- Of the orders that are nearly full when a plan is made, which means that they have less left than the roll's length, it serves one at most.
- At one price, a nearly full order comes before an older one.
- For the same buyers and these rules, no cutting is worth more than a plan that can be approved.

### Approval
- A manager can't approve a plan if an inspector has since changed the roll's defects or its length, or corrected its fabric to a different one, even if they were changed back.
- A manager can't approve a plan if the buyers or their grades have changed since. An approved plan keeps the prices that it was approved at.
- Nor if an order for the roll's fabric has since been added, changed or closed, or an open one has been given meters back. An order that moves to another fabric counts for both.
- A waiting plan reserves nothing. Another roll's approval stops it only if its pieces no longer fit, and the page and the refusal then name the order and what's left. While they fit it stands, however many of its orders have become nearly full.
- Approving fills the orders. Withdrawing gives the meters back, even to a closed order, which stays closed.
- A manager approves only the plan that they were shown, and only for a roll whose inspection is finished.
- An approval is signed by whoever gave it.
- An approved roll and its plan don't change until a manager withdraws the approval, so a defect that's found late needs a withdrawal first.
- An approval that was sent before a withdrawal can't undo it.

### Suggested fabrics
- No fabric is suggested twice, however it has been spelled, and a blank one never is.
- Typing a fabric that's in use, or anything that counts as the same, finds it among the suggestions, within their limit of 20.
- Picking a suggestion saves exactly what typing it would, and text that's typed is never replaced unasked.
- An inspector isn't suggested the open orders' fabrics. What they're suggested, and how it's spelled, depends on the rolls alone.

## Other rules
- Lengths are in meters, to the centimeter, and money is in Turkish lira.
- A roll is at most 1,000 m long, with at most 1,000 defects. A buyer has from 1 to 12 grades. There's no limit on the number of buyers.
- The last piece may run to the roll's end, which isn't a cut, so on a 52.40 m roll it may end at 52.40 m. It's paid by its exact length, rounded down to the kuruş.
- A grade that isn't on order only also sells freely: it takes any amount of any fabric, at its own price.
- An order wants more than 0 and up to 1,000,000 m. Its price has a grade's limits, its fabric has a roll's, and its number has none. A paused buyer can be given one.
- Correcting a roll's number, or only how its fabric is spelled, doesn't stop its waiting plan. Nor does saving an order unchanged.
- An open order shows its buyer's and grade's present names, and a closed one those that they had when it was closed.
- If an approval locks an order's number, buyer, grade and fabric while it's being edited, they keep what was entered. While any differs from the saved one, even in spelling, Save saves nothing and says why. A button brings back the saved four, and leaves the price and the meters. A withdrawal unlocks them.
- "Edit order" shows a colleague's change to its order, and stops one Save for it, whichever page of the list the order is then on.
- Closing an order is refused once if its terms or its filled meters have changed since the manager saw them.
- The Orders page lists open orders before closed ones, and the newest first. It names an order's three newest rolls, and lists the rest on request.
- A cut costs nothing and wastes no cloth.
- Roll numbers, order numbers, fabrics, buyers' names and a buyer's grades' names count as the same if they differ only in case, accents, invisible characters or the width of a gap. If two that are already saved count as the same, neither one's tag or terms can be edited until one is renamed.
- The forms that add or edit a roll or an order suggest the fabrics that are in use now: those of the rolls and, for a manager or an admin, of the open orders. Each is spelled as on the oldest of those orders, or else as on the oldest roll. They're loaded when the form opens, and again each second while the field has the focus.
- Typing narrows the suggestions to those that contain the text, ignoring case, accents, invisible characters, the width of a gap and spaces at either end, in what's typed and in what's saved. The first 20 are shown in alphabetical order. Until something is typed, the fabric that a roll already has doesn't narrow them, so a misspelled one can be corrected by a pick.
- A suggestion is picked by mouse or keyboard, which fills the field and doesn't send the form. Any other fabric can be typed, a roll may have none, and the forms work if the suggestions fail to load.
- An invitation is refused, at its name, if that counts as the same as another account's or waiting invitation's, disabled or not. People's names are compared as buyers' are. Two who already share a name keep working, and an invitation can be sent again under its own name. Each admin whom ADMIN_EMAIL adds is called Admin.
- "Forgot your password?" works for a waiting invitation, for anyone who knows the address. It mails that address a new link in place of the admin's, with the same name, role and expiry. It sends nothing once the invitation has expired, or to someone who is disabled.
- Finish inspection changes nothing, and says why, while the form for a new defect holds a start, an end, a score or a note, in any of that browser's tabs. A kind alone doesn't count. What the form holds stays on the device, for that account, until it's recorded or discarded, or hasn't been opened for six months. It doesn't stop a colleague from finishing.
- Where marks overlap, in the list's picture of a roll or in its drawing, the highest score is on top.
- A defect's kind and note are for people. Only its place and its points affect the cuts, but any change to it means planning again.
- Of several plans that are worth the same, the one that gives most to an order with less left than the roll's length is chosen, and then one with the fewest cuts. A piece that fetches the same either way goes to an order before a free sale, and to the older order first.
- The comparison of buyers and the uncut value follow the rules for plans, with what the orders had left when the plan was made. A buyer who has no use for the roll's fabric is compared at ₺0, and a roll that no buyer wants is planned as scrap.
- A manager may approve the best plan for one buyer, though it's worth less than the best for all. The page shows how much less, but the history doesn't record the choice.
- A buyer can be paused, and new plans then leave them out.
- For pausing a buyer, and for someone's role or access, the last press to arrive wins.
- The output counts a roll from the moment of its approval, and lists buyers and grades by the names that they had then.
- A search lists the rolls that have each of its words in their number or their fabric, and ignores all that the suggestions do.
- A search of the rolls that's over 2,000 bytes long is refused.
- A roll opens on its plan for a manager, or on its defects while it's being inspected, and stays on that tab whatever happens to it.
- The cut list and the ticket show each piece's order number, buyer and grade whole, on several lines if need be, at any width from 390 px up.
- A printed plan names each piece's order, and has no prices on it.
- An admin may delete any roll that has never been planned, and a manager deletes none. A deleted roll's history goes with it, and its number is free again.
- "Delete roll" is offered only to someone who may delete that roll. An inspector who is refused is told to ask an admin, if an admin could delete it.
