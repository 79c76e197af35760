# Kesim

A weaving mill's cutting planner. (*Kesim* is Turkish for "cutting".) Inspectors record each roll's defects, and managers enter what each buyer accepts and pays. Kesim finds the most valuable cuts, draws the pieces and the scrap for a manager to approve, and prints the cutting ticket. It also compares the buyers for each roll, keeps each roll's history, and adds up the approved plans.

[NOTES.md](NOTES.md) has the rules, and the questions that the brief left open.

## Starting it

    ADMIN_EMAIL=you@example.com ADMIN_PASSWORD=a-long-password stet run --watch

That needs Node 22.15 or later. Sign in at http://127.0.0.1:8081, add a buyer, add a roll, finish its inspection, and open its cutting plan. An admin can do all of that alone. Invite inspectors and managers under People, and `stet run` prints the mail that it would send them. Admins can demote or disable each other.

To check a change, run `stet prove --thorough` and `stet test --thorough --scripts`. The scripts need Python 3.9 or later, and the page tests need Chromium.

## What's proved

For every roll and every set of grades:
- The planner's pieces and scrap follow one another and add up to the roll's exact length, and every cut is at a whole meter.
- Every piece is long enough for its grade, and within its points per meter. A defect that crosses a cut counts fully on both sides.
- No other cutting that keeps those rules is worth more, for the grades that the planner was given. Gathering those grades from the buyers is only tested.

For every mutation, including any that's added later:
- A roll is approved only if its inspection is finished, and its plan was made from its present defects and length, with no change to those or to the buyers since. That an up-to-date plan can be approved is only tested.
- An approved roll and its plan don't change until the approval is withdrawn.
- Only an inspector or an admin changes what's recorded about a roll. Only a manager or an admin changes a buyer, a plan or an approval.

Apart from the server's own rules, one function can read a saved buyer or plan, and it refuses anyone below a manager. The proofs take Stet's store on trust.

## What's only tested

- That ties go to the fewest cuts. The planner is compared with trying every way to cut short rolls.
- That a manager approves only the plan that they saw, and that nobody overwrites a colleague's change.
- That no reply tells an inspector a price or a cut, and that strangers get nothing.
- That every change gets into a roll's history. That the history isn't rewritten is checked on every save.
- Everything on the page: the drawings, the figures, the comparison of buyers, the output and the ticket.
- Lost replies, people acting at once, crashes and restarts.
- The largest roll, of 1,000 defects, with 240 grades on offer. Planning it took about half a second, during which other saves wait.

## Reading the code

| Where | What |
|-|-|
| share/cloth.stet, share/grade.stet | How defects count, and what a grade accepts and pays |
| src/cutting.stet, src/planner.stet | What a sound cutting is, and how the best is found. src/proofs/ has the lemmas |
| src/state.stet, src/rules.stet, src/access.stet | What's saved, how it may change, and who may do what |
| src/routes.stet | The files whose queries and mutations the page calls |
| site/src/app.stet | The page's screens |

The page uses Stet's look, data tables, dialogs, tabs, menus, toasts, tooltips and icons. It leaves out extra/zoomable, because a long roll is wrapped into strips instead, which show all of it at once and can be printed. It leaves out the combobox too, since its only choices are among a few fixed options.

## Putting it online
Stet's pages are experimental, and `stet doc KNOWN.pages` lists their known bugs.

For a hosting service, run `stet release --verify --target x86_64-linux-gnu` and then `stet deploy docker`, which adds a Dockerfile and out/backup. Ship everything in out/, and give it these settings. `stet doc DEPLOY BACKUPS` has the rest.
- HOST=0.0.0.0 serves other machines, and PORT is 8080 by default. HOSTS lists the names that people call it by, separated by commas, such as notes.example.com or a router's nas.lan or nas.fritz.box. The server refuses any other, apart from an address or a local name such as localhost.
- STET_BEHIND_PROXY=https says that a proxy in front of it handles TLS. With no proxy, as on a local network, set it to `none`. Passwords and cookies then travel unencrypted.
- DATA is the folder that it saves in, which has to be on a disk that lasts. After the first start, set DATA_THERE=1, so that it won't start empty if that disk is missing. Back it up with `out/backup --from FOLDER --to NEW_FOLDER`, and never with cp.
- ADMIN_EMAIL and ADMIN_PASSWORD add an admin. Use an address that's yours, since its mail can reset the password. If no admin can sign in, a new address adds another.
- SMTP is the mail relay's HOST:PORT, and SMTP_LOGIN is user:password@HOST if it needs a login. MAIL_FROM is the sender's address, and SITE_URL is where a mail's links lead.
