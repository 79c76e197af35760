# Kesim

Kesim plans how a weaving mill cuts its rolls. (*Kesim* is Turkish for "cutting".) Cloth has stains and holes, and each buyer accepts only so many. Inspectors record a roll's defects, and managers enter what each buyer accepts, pays and has ordered. Kesim then finds the cuts that bring in the most, draws them for a manager to approve, and prints the cutting ticket. It also compares the buyers for each roll, tracks how far each order is filled, keeps each roll's history, and adds up the approved plans.

[NOTES.md](NOTES.md) has the rules in full.

## Planning your first roll

You need Stet, and Node 22.15 or later. Start the app from this folder:

    ADMIN_EMAIL=you@example.com ADMIN_PASSWORD=a-long-password stet run --watch

Open http://127.0.0.1:8081, and sign in with that address and password. You're an admin, so you can do both the inspector's job and the manager's.

1. Under **Buyers**, press **New buyer**. Type `Ege` as the name, `First` as the grade, `10` as the minimum length, `0.1` as the most points per meter and `100` as the price. Press **Add buyer**.
2. Under **Rolls**, press **New roll**. Type `R-1` as the number, `Poplin` as the fabric and `30` as the length. Press **Add roll**.
3. Type `14.50` under **Starts at (m)**, and choose the kind **Hole** and **4** points. Press **Record defect**, and then **Finish inspection**.
4. Open the **Cutting plan** tab, and press **Find the best cuts**.

A piece would have to be 40 m long to carry those 4 points, so Kesim cuts the hole out, at 14 m and 15 m:

| Piece | From – to | Value |
|-|-|-:|
| 1 Ege · First | 0.00 – 14.00 m | ₺1,400.00 |
| Scrap | 14.00 – 15.00 m | – |
| 2 Ege · First | 15.00 – 30.00 m | ₺1,500.00 |

The plan is worth **₺2,900.00**, though no buyer would take the roll uncut. Press **Approve plan**. The roll is now locked, and **Print cutting ticket** gives the shop floor its cuts.

From here, you can invite inspectors and managers under **People**, and `stet run` prints the mail that it would send them. Under **Orders**, you can enter a buyer's order for so many meters of one fabric, at a price of its own. A grade that isn't marked "On order only" also sells freely, which means any amount of any fabric at the grade's price.

## Limits that a mill should know

- **A plan serves at most one *nearly full* order,** which is one that has less left than the roll's length. So a 60 m roll doesn't fill both an order of 20 m and one of 30 m. It may serve any number of larger orders.
- **A roll only finds its orders if its fabric is typed right.** To help, the forms for rolls and orders suggest the fabrics of the saved rolls. Managers and admins are also suggested those of the open orders, but inspectors aren't.
- **Kesim can't tell who is behind an email address,** and accounts that a manager made with an earlier version still work. So an admin should look through People once, and disable any account or delete any invitation that they can't vouch for. Admins can demote or disable each other.
- **Lengths are in meters, to the centimeter, and money is in Turkish lira.** Kesim assumes that a cut costs nothing and wastes no cloth.
- **A roll is at most 1,000 m long, with at most 1,000 defects.** A buyer has from 1 to 12 grades, and an order wants up to 1,000,000 m. There's no limit on the number of buyers or orders.
- **A plan that takes over 10 s is refused,** and other saves wait while a roll is planned.

Planning is slowest for long rolls, many buyers, and many nearly full orders that each have almost the roll's length left. These times were measured on one machine, with 12 grades for each buyer.

| Roll | Buyers | Nearly full orders | Time |
|-|-:|-:|-:|
| 100 m, with 20 defects | 600 | 0 | 0.23 s |
| 300 m, clean | 20 | 50 | 0.25 s |
| 1,000 m, with 1,000 defects | 20 | 0 | 0.4 s |
| 1,000 m, with 1,000 defects | 300 | 0 | 7 s |
| 1,000 m, clean | 20 | 10 | 2 s |
| 1,000 m, clean | 20 | 50 | 7.3 s |

**The times depend on the machine and on the build,** so try your longest roll on your own server. On other machines, the last of those plans was refused at 10 s. The build that `stet run --watch` makes planned about three times slower than the one from `stet build`.

## What's proved

Stet's prover has shown that these hold for every input. "The same" fabric or number means whatever Kesim counts as the same, which is itself only tested.

**The cuts are fair, and the best.** A plan's pieces and scrap add up to the roll's exact length, and every cut is at a whole meter. Every piece meets its grade on its own, and a defect that crosses a cut counts fully on both sides. A plan sells only to buyers who aren't paused, at the price of a present grade or of an open order for the roll's fabric. It gives no order more than it has left, and serves one nearly full order at most. No other cutting that keeps these rules, for the same buyers, is worth more. That stays true for as long as the plan can be approved, though which orders are nearly full is judged only when it's made.

**Only an up-to-date plan is approved.** A manager's approval is accepted exactly when it names the roll's waiting plan, the inspection is finished, the pieces still fit their orders, and the plan is up to date. A plan is out of date once the buyers or the roll's defects, length or fabric have changed, or an order for that fabric has been added, edited, closed or, while open, given meters back. An approved roll and its plan stay as they are until the approval is withdrawn, and a withdrawal is accepted exactly when it names that plan. A new plan replaces only the one that the manager named, and is for the buyer whom they chose.

**Orders add up.** An order's filled meters are exactly its pieces in approved plans. While it has any, only its price and its meters can be edited. It's never deleted, or opened again once it's closed.

**People keep to their jobs.** Only an inspector or an admin changes what's recorded about a roll, and only a manager or an admin changes a buyer, an order, a plan or an approval. Only an admin invites someone or enables an account, and nobody joins by themselves. What an inspector is told in reply to a query doesn't depend on the saved buyers, orders or plans, though a roll's history does say that it was planned or approved. That covers the queries listed in src/privacy.stet, which today are all that an inspector can reach.

**The history is kept.** Each change to a roll or its plan adds an entry that says who made it and when. An entry is never altered, and only goes when its roll is deleted. Plans and approvals are signed in the same way. A planned roll is never deleted, and only an admin deletes a roll that a colleague has worked on or that was ever finished.

**The page is sent the right figures.** The cut list, the drawing and the ticket are sent the saved plan's own parts and totals, and the drawing's strips cover the roll at one scale. The Output page's figures are the sums of the plans that were found for its period, but finding them is only tested. The list of fabrics has every roll's and, for a manager, every open order's, with no repeat or blank, and typing one of them suggests it. The step of the search that matches text keeps a roll whose number is typed. A picture's marks are listed with the higher scores last.

The proofs take Stet's store and sign-in on trust. They cover the changes that this build makes, and not rows that an earlier one saved. They say nothing of a request that crashes or fails a check, which saves nothing. They end before values are turned into words and shapes on the screen.

## What's checked on every save

The proved rules about what's saved are also checked as the server runs, except that a plan is the best. Some others are only checked in that way. A save is refused if it would overfill an order, leave an open order without its buyer or grade, repeat a roll's or an order's number, put a defect off its roll, or break a limit on what's entered. It's also refused if anyone but an admin sets a name, or if a plan would get back a *token* that it has had before. The token is how the page says which plan a manager is deciding on.

## What's only tested

- Apart from approvals and withdrawals, it's only tested that a valid request is accepted, and that it saves what was entered.
- The way that ties between plans are broken is tested, partly against a model that tries every way to cut a short roll. So are the comparison of buyers, the uncut value, and that an order's change doesn't stop another fabric's plans.
- Tests check that nobody overwrites a colleague's change unseen, also when people act at once, replies are lost or the server crashes.
- The forms are tested to keep what's typed. That includes that Finish inspection stops at an unrecorded defect, which only the page knows about, and that "Edit order" saves all that it holds or none.
- The rest of what the screens show and offer is tested: the lists, the search, the suggestions' spelling and order, the history's wording, the drawings, the cut list at each width, the ticket, and the example above.
- Tests check who may change a role or disable someone, that no two buyers or invitations take one name, and that "Forgot your password?" revives no expired invitation or disabled account. They also check that strangers get nothing, and that no save leaks a price or an order to an inspector.
- The largest roll is planned on the built server, and each screen's queries are tried with more rolls than fit in a request's memory.

To check a change, run `stet prove --thorough` and then `stet test --thorough --scripts`. The scripts need Python 3.9 or later, and the page tests need Chromium.

## Reading the code

The server is in src/, the page is in site/, and what both use is in share/.

| Where | What |
|-|-|
| share/cloth.stet, share/grade.stet | How defects count, and what a grade accepts and pays |
| share/names.stet | Which numbers, fabrics and names count as the same |
| src/cutting.stet, src/planner.stet | What a sound cutting is, and how the best is found. src/proofs/ has the lemmas |
| src/demand.stet, src/standing.stet, src/fills.stet | What a roll can be sold as, whether its plan can still be approved, and how an approval fills orders |
| src/state.stet, src/rules/, src/access.stet | What's saved, how it may change, and who may do what |
| src/decisions.stet, src/privacy.stet | The proofs about a manager's decisions, and about what an inspector can see |
| src/routes.stet, site/src/app.stet | The files that the page calls, and its screens |

The page is built from Stet's own look, tables and widgets. It leaves out extra/zoomable, because a long roll is wrapped into strips instead, which show all of it at once and can be printed. An order's buyer and grade are plain selects, since a mill has few.

## Putting it online

Stet's pages are experimental, and have been tried mostly in Chromium.

For a hosting service, run `stet release --verify --target x86_64-linux-gnu` and then `stet deploy docker`, which adds a Dockerfile and out/backup. `stet help deploy` lists the other kinds of host. Ship everything in out/, and give it these settings.
- HOST=0.0.0.0 serves other machines, and PORT is 8080 by default. HOSTS lists the names that people call it by, separated by commas, such as notes.example.com or a router's nas.lan or nas.fritz.box. The server refuses any other, apart from an address or a local name such as localhost.
- STET_BEHIND_PROXY=https says that a proxy in front of it handles TLS. With no proxy, as on a local network, set it to `none`. Passwords and cookies then travel unencrypted.
- DATA is the folder that it saves in, which has to be on a disk that lasts. After the first start, set DATA_THERE=1, so that it won't start empty if that disk is missing. Back it up with `out/backup --from FOLDER --to NEW_FOLDER`, and never with cp.
- ADMIN_EMAIL and ADMIN_PASSWORD add an admin. Use an address that's yours, since its mail can reset the password. If no admin can sign in, a new address adds another.
- SMTP is the mail relay's HOST:PORT, and SMTP_LOGIN is user:password@HOST if it needs a login. MAIL_FROM is the sender's address, and SITE_URL is where a mail's links lead.
