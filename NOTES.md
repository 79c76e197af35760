# Notes

## Rules that always hold

### Who may do what
- Nobody sees anything without signing in, and nobody gets an account without an invitation.
- An **inspector** adds rolls, records their defects, and says when an inspection is finished. An inspector never sees a buyer, a price or what's in a plan, only that a roll has been planned or approved. They learn nothing about any order, even from which fabrics are suggested or how those are spelled.
- A **manager** keeps the buyers, their grades and their orders, makes plans, approves them and withdraws approvals. A manager sees every roll, but can't change one. Under People, a manager may disable an inspector, or delete an inspector's invitation that hasn't been accepted.
- An **admin** may do both jobs. Only an admin gives a role, invites someone, sends an invitation again, enables a disabled account or sets anyone's name. Anyone else's try changes nothing and sends no mail.

### What counts as the same
- Two numbers, fabrics or names count as the same if they differ only in case, accents, invisible characters, the width of a gap or spaces at either end.
- No roll or order is given a number that counts as the same as another's, even a closed order's. The same goes for the name of a buyer, of one of a buyer's grades, and of someone who's invited, who can't take a disabled account's or a waiting invitation's either.
- Typing anything that counts as the same as a roll's number finds that roll in the search. Typing anything that counts as the same as a fabric in use suggests that fabric. No fabric is suggested twice, and a blank one never is.

### Nobody's work is lost
- Nobody overwrites or removes a colleague's change without having seen it, and a manager approves or replaces only the plan that they were shown. A Finish, a Reopen or an approval that a colleague's has overtaken is refused, even if the colleague's has since been undone.
- What's typed is never replaced unasked, whether by a suggestion or by a colleague's change, and an order's form saves all that it holds or none of it. Picking a suggestion saves exactly what typing it would.
- Nobody finishes an inspection past a defect that they've typed, without recording or discarding it.
- A roll's history says who did what and when, and is never rewritten. An approval is signed by whoever gave it.
- Nobody deletes a roll that has been planned, and an admin may delete any other. An inspector may delete one only if every entry in its history is their own, and its inspection has never been finished, even if it was then reopened. A manager deletes none.

### Plans
- Every defect lies on its roll, doesn't end before it starts, and scores from one to four points.
- Pieces and scrap add up to the roll's exact length, with no gap and no overlap, and every cut is at a whole meter.
- Every piece meets its grade on its own: it's long enough, and has no more points than its length allows. Points are averaged over the piece, so a grade that allows 0.25 a meter takes a 20 m piece with up to 5 points, wherever they are.
- A defect that crosses a cut counts fully on both sides, and so does a spot that's exactly on it. A longer one that only touches the cut doesn't cross it, so one from 9.50 to 10.00 m doesn't count after a cut at 10 m.
- A plan is made from the present grades of the buyers who aren't paused, and their open orders for the roll's fabric. A grade that's on order only sells to nothing but an order. A plan for one buyer sells only to them.
- A piece for an order meets its grade's present length and points, and fetches the order's price. An order's pieces together never exceed what it has left.
- Of the orders that are *nearly full* when a plan is made, which means that they have less left than the roll's length, it serves one at most. At one price, a nearly full order comes before an older one.
- For the same buyers and these rules, no cutting is worth more than a plan that can be approved.

### Approval
- A plan is approved only while its roll's inspection is finished, and only if none of these has happened since it was made. The first three stop it even if they're undone.
  - An inspector has changed the roll's length or a defect, if only its kind or note, or has corrected the fabric to a different one. A new number, or another spelling of the fabric, stops nothing.
  - The buyers or their grades have changed.
  - An order for the roll's fabric has been added, changed or closed, or an open one has been given meters back. An order that moves to another fabric counts for both, and one that's saved unchanged for neither.
  - Other approvals have left an order with less than the plan gives it, since a waiting plan reserves nothing. The page and the refusal then name the order and what's left. While its pieces fit, a plan stands, however many of its orders have become nearly full.
- An approved roll and its plan, with its prices, don't change until a manager withdraws the approval. So a defect that's found late needs a withdrawal first.

### Orders
- An order's filled meters are exactly its pieces in approved plans, and never more than it wants, even when managers act at once. So a withdrawal gives the meters back, even to a closed order.
- Once an order has meters filled, only its price and meters can change, and the meters not to less than is filled.
- An order stays open, even when full, until a manager closes it for good. It's never deleted, and neither its number nor its fabric is blank.
- A buyer or a grade that has an open order can't be deleted.

## Other rules

### Rolls and defects
- While the form for a new defect holds a start, an end, a score or a note, in any of that browser's tabs, Finish inspection changes nothing and says why. A kind alone doesn't count, and nor do spaces. What the form holds stays on the device for that account, through a sign-out, until it's recorded or discarded, or hasn't been opened for six months. It doesn't stop a colleague from finishing.
- Only a defect's place and points affect the cuts. Where marks overlap, in the list's picture of a roll or in its drawing, the highest score is on top.
- A roll opens on its plan for a manager, or on its defects while it's being inspected, and stays on that tab whatever happens to it.
- A search lists the rolls that have each of its words in their number or their fabric, under any spelling that counts as the same. One that's over 2,000 bytes long is refused.
- "Delete roll" is offered only to someone who may delete that roll, and an inspector who is refused is told to ask an admin, if an admin could. The roll's history goes with it, and its number is free again.

### Plans
- The last piece may run to the roll's end, which isn't a cut, so on a 52.40 m roll it may end at 52.40 m. It's paid by its exact length, rounded down to the kuruş.
- Of several plans that are worth the same, the one that gives most to a nearly full order is chosen, and then one with the fewest cuts. A piece that fetches the same either way goes to an order before a free sale, and to the older order first.
- The comparison of buyers and the uncut value follow the rules for plans, with what the orders had left when the plan was made. There's no comparison for a single buyer. A buyer who has no use for the roll's fabric is compared at ₺0, and a roll that no buyer wants is planned as scrap.
- A manager may approve the best plan for one buyer, though it's worth less than the best for all. The page shows how much less, but the history doesn't record the choice.
- A plan that can't be approved gives one reason, which is the first of these that applies: a reopened inspection, a changed roll, changed buyers, changed orders, and too little left. It can be planned again unless the inspection is open.
- The cut list and the printed ticket show each piece's order number, buyer and grade whole, on several lines if need be, at any width from 390 px up. The ticket has no prices on it.
- The output counts a roll from the moment of its approval, and lists buyers and grades by the names that they had then.

### Orders
- An order's price has a grade's limits, its fabric has a roll's, and its number has none. A paused buyer can be given one.
- An open order shows its buyer's and grade's present names, and a closed one those that they had when it was closed.
- "Edit order" shows a colleague's change and stops one Save for it, whichever page of the list the order is then on. Closing an order is likewise refused once if its terms or its filled meters have changed.
- If an approval locks an order's number, buyer, grade and fabric while it's being edited, Save says why and saves nothing while any of them differs from the saved one, even in spelling. A button brings back the saved four, and leaves the price and the meters. A withdrawal unlocks them.
- The Orders page lists open orders before closed ones, and the newest first. It names an order's three newest rolls, and lists the rest on request.

### Suggested fabrics
- Each suggested fabric is spelled as on its oldest open order, or else, and always for an inspector, as on its oldest roll. They're loaded when the form opens, and again each second while the field has the focus. The form works if they fail to load.
- Typing narrows them to those that contain the text, under any spelling that counts as the same. The first 20 are shown in alphabetical order, and a fabric that's typed whole takes the 20th place if it would be left out. Until something is typed, the fabric that a roll already has doesn't narrow them, so a misspelled one can be corrected by a pick.
- A pick, by mouse or keyboard, fills the field and doesn't send the form. Any other fabric can be typed, and a roll may have none.

### People and names
- A manager who tries to invite someone or enable an account is told to ask an admin.
- "Forgot your password?" mails a waiting invitation's address a new link in place of the admin's, with the same name, role and expiry. It sends nothing once the invitation has expired, or to someone who is disabled.
- For pausing a buyer, and for someone's role or access, the last press to arrive wins.
- If two saved rolls, orders, buyers or grades count as the same, neither one's tag or terms can be edited until one is renamed. Two people may go on sharing a name, as all the admins whom ADMIN_EMAIL adds share "Admin", and an invitation can be sent again under its own.
