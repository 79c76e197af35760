# Kesim

A weaving mill's cutting planner. (*Kesim* is Turkish for "cutting".) Inspectors record each roll's defects, and managers enter what each buyer accepts, pays and has ordered. Kesim finds the most valuable cuts, draws the pieces and the scrap for a manager to approve, and prints the cutting ticket. It also compares the buyers for each roll, shows which rolls fill each order, keeps each roll's history, and adds up the approved plans.

**One limit on a plan:** of the orders that have less left than the roll's length, it serves one at most, whichever makes it worth the most. So a 60 m roll doesn't fill both an order of 20 m and one of 30 m. It may serve any number of larger orders.

**A roll only finds its orders if its fabric is typed right,** so the forms for rolls and orders suggest the fabrics that are in use. An inspector is suggested just the rolls' fabrics, since inspectors learn nothing about orders. Managers and admins get the open orders' too.

Kesim's other limits are these:
- Lengths are in meters, to the centimeter, and money is in Turkish lira. A cut costs nothing and wastes no cloth.
- A roll is at most 1,000 m long, with at most 1,000 defects. A buyer has from 1 to 12 grades, and an order wants up to 1,000,000 m.
- A grade that isn't on order only also sells freely: it takes any amount of any fabric, at its own price.

[NOTES.md](NOTES.md) has the rules.

## Starting it

    ADMIN_EMAIL=you@example.com ADMIN_PASSWORD=a-long-password stet run --watch

That needs Node 22.15 or later. Sign in at http://127.0.0.1:8081, add a buyer, add a roll, finish its inspection, and open its cutting plan. An admin can do all of that alone. Only an admin can invite inspectors and managers, under People, and `stet run` prints the mail that it would send them. Admins can demote or disable each other.

**The app can't tell who is behind an address.** Accounts and invitations that are already saved keep working, even those that a manager made with an earlier version, and even two of one name. So an admin should look through People once, and disable any account or delete any invitation whose address they can't vouch for.

To check a change, run `stet prove --thorough` and `stet test --thorough --scripts`. The scripts need Python 3.9 or later, and the page tests need Chromium.

## What's proved

**Cutting,** for every roll and every set of grades and orders:
- A plan's pieces and scrap follow one another and add up to the roll's exact length, and every cut is at a whole meter.
- Every piece is long enough for its grade, and within its points per meter.
- A defect that crosses a cut counts fully on both sides, and so does a spot that's exactly on it. A longer one that only touches the cut counts on its own side alone.
- An order's pieces together never exceed what it has left. A plan serves at most one *nearly full* order, which is one with less left than the roll's length.
- No other cutting that keeps those rules is worth more than the planner's.

**What's saved,** for every request that changes it, including any that's added later:
- A new plan is made from the roll's present length and defects. It sells only to buyers who aren't paused, and a plan for one buyer only to them.
- Each piece meets one of its buyer's present grades. It either goes to an open order for the roll's fabric, at the order's price, or is sold at the grade's price, if the grade isn't on order only.
- No other cutting for the same buyers that keeps the rules above is worth more.
- Those three rules hold for as long as the plan can be approved, even while other rolls fill its orders. But which orders are nearly full is judged only when the plan is made.
- A roll is approved only if its inspection is finished and its plan is *up to date*. That means that since the plan was made:
  - the roll's defects, length and fabric haven't changed, and nor have the buyers
  - no order for that fabric has been added, changed or closed, and no open one has been given meters back.
- An order's filled meters are exactly its pieces in approved plans, roll by roll.
- An order is never deleted or opened again, and a closed one only has meters given back. While an order has meters filled, only its price and its meters can be edited.
- A plan and an approval are each signed with who made them and when.
- An approved roll and its plan don't change until the approval is withdrawn.
- Each plan has a *token*, by which the page says which plan a manager is deciding on. A withdrawal or a new plan replaces it.
- A roll that has a plan isn't deleted, and nor is a plan.
- Only an admin deletes a roll whose history has someone else's entry or a finished inspection. Finishing an inspection always leaves such an entry.
- Adding or changing a roll or its plan adds an entry to the roll's history, with who did it and when. An entry is never changed, and only goes when its roll does.
- Only an inspector or an admin changes what's recorded about a roll. Only a manager or an admin changes a buyer, an order, a plan or an approval.

**Accounts.** Only an admin's call invites someone, sends an invitation again or enables an account, and nobody joins by themselves. That leaves out "Forgot your password?", by which anyone can have a new link mailed to a waiting invitation's address. It's only tested that this revives no expired invitation or disabled account.

**A manager's or an admin's decisions:**
- An approval is accepted exactly when it has the token of a waiting plan that's up to date, and whose pieces fit what its orders have left. It approves just that roll.
- A withdrawal is accepted exactly when it has the token of the plan that's approved now. It unlocks just that roll.
- A new plan replaces only the one whose token was sent, and is for the buyer who was chosen.

**What the page is sent:**
- The parts in the cut list, the drawing and the ticket are the saved plan's, in order, each with its own number, buyer, grade, order, price, points and value. They cover the roll exactly, no piece has more points than it's shown to allow, and the plan's value and meters sold are their sums. They come with that plan's token.
- The Output page's figures are the sums of the saved plans that were found for its period. Finding those is only tested. Each buyer's grade has one row, with just its own pieces. The rows add up to the value, and with the scrap, to the cloth.
- The list of fabrics has no blank one, and no two that count as the same. It has every roll's fabric under some spelling and, for a manager or an admin, every open order's.
- The step that searches the rolls keeps every roll whose number counts as the same as what's typed. Which others it keeps, and the filters, order and pages around it, are only tested.
- The marks that are made for a roll's picture in the list are one for each defect, with the higher scores after the lower.
- When an inspector asks to see something, neither the answer nor a refusal depends on the saved buyers, orders or plans, though a roll's history does say that it was planned or approved. That covers the queries listed in src/privacy.stet, which today are all that an inspector can reach.

**On the page:**
- A drawing's strips cover the roll exactly, at one scale. Each lists its marks with the higher scores after the lower.
- Typing anything that counts as the same as a fabric in the list suggests that fabric. At most 20 are suggested, each contains what's typed, and none that does is left out unless there are 20.

### Where the proofs stop
- They take Stet's store and sign-in on trust. They say nothing of a request that crashes or fails a check at run time, which saves nothing.
- Which spellings count as the same fabric or number, or as a blank one, is only tested. Every rule above that mentions a fabric or a search relies on it.
- Apart from approvals and withdrawals, it's only tested that a valid request isn't refused, such as one for a plan or for the list of fabrics.
- The rules about what's saved cover this build's changes. Rows that an earlier build saved aren't checked against them at a start.
- The proofs end with the values that the server sends or the page works out, before those are turned into words and shapes. So it's only tested that a later mark is painted over an earlier one.

## What's checked at run time

- That a plan's new token has never been its token before. Each has to sort after the last, and a save is refused if it doesn't.
- That an order never has more filled than it wants, and that an open order's buyer and grade are there.
- That no roll or order is given another's number, and that only an admin sets anyone's name.
- That a defect lies on its roll and scores from one to four points, and the other limits on what's entered.
- The rules under "What's saved" are checked on every save as well, except that a plan is the best.

The compiler checks that, apart from the server's own rules, only one function can read a saved buyer, order or plan. It's proved to refuse anyone below a manager. That leaves out the keys that orders are found by, such as their numbers and fabrics, which the proof about an inspector's queries covers. The compiler also checks that only the proved functions invite or enable, and that the ways to add an account that package.stet lists go unused. ADMIN_EMAIL still adds an admin.

## What's only tested

- How ties are broken: most to a nearly full order, the fewest cuts, an order before a free sale, and the older order first. For the first two, the planner is compared with trying every way to cut and sell short rolls.
- That other fabrics' plans stand when an order changes, and that saving one unchanged stops nothing.
- Which plans count in the output's period, what a roll is worth uncut, the comparison of buyers, the list of rolls, and what the Orders page is sent.
- That a roll, a defect, a buyer or an order is saved as it was entered.
- That nobody overwrites a colleague's change to a roll, a defect, a buyer's terms or an order, and that a late Finish or Reopen doesn't undo a newer one.
- Which names and numbers count as the same, that no two buyers share a name, and that no invitation takes someone else's.
- That a fabric which nothing uses isn't suggested, and the suggestions' spelling and order, which are compared with a model after generated changes to rolls and orders.
- That the form narrows its suggestions by what's in the field, that a pick saves what typing would, that the suggestions don't otherwise replace what's typed, and that each form is saved while they're late or lost.
- That Finish inspection stops at a defect that's typed but not recorded, and that the form keeps it, after generated entries, changes of tab or screen, reloads and colleagues' work. Only the page knows what's typed, so the server doesn't check this.
- That "Edit order" keeps what's typed, and saves all of it or none. It's compared with a model after generated entries, approvals, withdrawals and changes, on its order's page of the list and off it.
- That the cut list and the ticket show each number and name whole, for generated lengths, in windows from 390 to 1,600 px wide and at the widths of A4 and A5.
- That only an admin changes someone's role, and whom a manager may disable.
- Who is offered "Delete roll", Enable and the invitation form, and that a refused invitation sends no mail.
- That a history's entry describes its change rightly.
- That no save tells an inspector a price, a cut or anything about an order, or copies one to where they can read it, and that strangers get nothing.
- The rest of the page: the drawings, the figures, the tables and the ticket, and that Approve sends the token of the plan on the screen.
- People acting at once. Seven races are run with generated timing. One compares three callers with a model in which they take turns, and in another three calls at a time approve, withdraw, plan and change orders. Another test sends each of a roll's decisions late, after a colleague's.
- Lost replies, crashes and restarts.
- The largest roll, of 1,000 defects, with 240 grades and 50 orders on offer, and that a 300 m roll with 50 orders is planned within 3 s.
- That each screen works when the rolls outgrow a request's memory, and that a long search can't tie up the server. With 80,000 approved rolls, the list took 0.05 s and the output 0.13 s. With 80,000 new ones, a search took 0.05 s. With those and 2,000 open orders, the suggestions took 0.02 s, or 0.15 s if no two rolls shared a fabric.

## How long planning takes

There's no limit on buyers or orders, but other saves wait while a roll is planned, and a plan that needs over 10 s is refused. These times were measured with 12 grades for each buyer, and no orders.

| Buyers | 100 m, with 20 defects | 1,000 m, with 1,000 defects |
|-:|-:|-:|
| 20 | 0.01 s | 0.4 s |
| 100 | 0.03 s | 2.2 s |
| 300 | 0.10 s | 7 s |
| 350 | 0.12 s | 8.5 s |
| 600 | 0.23 s | refused |

Each order with less left than the roll's length adds a search of its own, which is slowest when it has almost that much left. These times are for that case, with 20 buyers and 50 orders for the roll's fabric. On a clean roll of 1,000 m, about 70 such orders reach the limit of 10 s.

| Orders with less left than the roll | 300 m, clean | 1,000 m, with 1,000 defects | 1,000 m, clean |
|-:|-:|-:|-:|
| 0 | 0.07 s | 0.5 s | 0.6 s |
| 10 | 0.10 s | 1.3 s | 2 s |
| 25 | 0.15 s | 2.4 s | 4 s |
| 50 | 0.25 s | 4.4 s | 7.3 s |

## Reading the code

| Where | What |
|-|-|
| share/cloth.stet, share/grade.stet | How defects count, and what a grade accepts and pays |
| src/cutting.stet, src/planner.stet | What a sound cutting is, and how the best is found. src/proofs/ has the lemmas |
| src/order.stet, src/demand.stet, src/fills.stet | What an order is, what a roll can be sold as, and how an approval fills its orders |
| share/names.stet | Which numbers, fabrics and names count as the same |
| src/fabrics.stet, site/src/suggestions.stet, site/src/fabric_field.stet | Which fabrics are in use, which of them are suggested, and the field that shows them |
| src/standing.stet | Whether a plan can still be approved |
| src/state.stet, src/rules.stet, src/access.stet | What's saved, how it may change, and who may do what |
| src/decisions.stet | The proofs of what an approval, a withdrawal and a new plan do with the plan that's named |
| src/plan_view.stet, src/output.stet, src/privacy.stet | What a manager reads, and the proof that an inspector can't |
| src/routes.stet | The files whose queries and mutations the page calls |
| site/src/app.stet | The page's screens |

The page uses Stet's look, data tables, dialogs, tabs, menus, toasts, tooltips, icons, `drafts.Autosave` for a defect that isn't recorded yet and, to suggest a fabric, the combobox. It leaves out extra/zoomable, because a long roll is wrapped into strips instead, which show all of it at once and can be printed. An order's buyer and grade are plain selects, since a mill has few.

## Putting it online
Stet's pages are experimental, and `stet doc KNOWN.pages` lists their known bugs.

For a hosting service, run `stet release --verify --target x86_64-linux-gnu` and then `stet deploy docker`, which adds a Dockerfile and out/backup. Ship everything in out/, and give it these settings. `stet doc DEPLOY BACKUPS` has the rest.
- HOST=0.0.0.0 serves other machines, and PORT is 8080 by default. HOSTS lists the names that people call it by, separated by commas, such as notes.example.com or a router's nas.lan or nas.fritz.box. The server refuses any other, apart from an address or a local name such as localhost.
- STET_BEHIND_PROXY=https says that a proxy in front of it handles TLS. With no proxy, as on a local network, set it to `none`. Passwords and cookies then travel unencrypted.
- DATA is the folder that it saves in, which has to be on a disk that lasts. After the first start, set DATA_THERE=1, so that it won't start empty if that disk is missing. Back it up with `out/backup --from FOLDER --to NEW_FOLDER`, and never with cp.
- ADMIN_EMAIL and ADMIN_PASSWORD add an admin. Use an address that's yours, since its mail can reset the password. If no admin can sign in, a new address adds another.
- SMTP is the mail relay's HOST:PORT, and SMTP_LOGIN is user:password@HOST if it needs a login. MAIL_FROM is the sender's address, and SITE_URL is where a mail's links lead.
