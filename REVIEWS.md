# Reviews

## 2027-01-09, at d85bc93

Three bugs, all in the page's forms, and each seen in Chromium against the built server. I found no wrong cut or sum, no lost saved data, and nothing about an order that reached an inspector.

### Bugs, worst first

**1. A colleague's approval replaces the fabric that's typed in "Edit order".**
- Input: E-1 is open for 70 m of Poplin at ₺120, and a 50 m roll has a waiting plan for it. A manager opens Edit E-1, and types the fabric Gabardine and the price 200. A colleague approves the roll. The manager presses Save.
- Right answer: Gabardine stays in the form, and Save is refused or asks her first. NOTES.md and the ticket say that "text that's typed is never replaced unasked".
- What it did: the field went back to Poplin by itself, and the first Save was accepted. So the Poplin order now pays ₺200, the price that was meant for Gabardine. The form did say that only the price and the meters can be changed. But if the colleague also withdraws the approval before she looks, that line goes too, and the same is saved with no message at all.
- A test in src/fills.tests expects this of the order's number, so it was once meant. If the owner still wants it, the rule needs that exception.

**2. "Edit order" shows an old price and can't be saved, once its order has moved to another page of the list.**
- Input: there are 25 open orders at ₺120. A manager opens Edit on the last row, and types 90 in Meters wanted. A colleague adds an order, which moves that row to page 2, and changes that row's price to 130. The manager presses Save.
- Right answer: the form shows 130 and stops her once, and the next Save goes through. She can't check a change that she isn't shown.
- What it did: the form kept showing 120, and all four presses of Save got "this has changed since you saw it. Please check it and try again." She has to leave the form and type again. If the price is changed first, the form shows 130, goes back to 120 when the order is added, and is stuck in the same way.

**3. A fabric that's in use gets "No matches" when it's typed just as it's shown.**
- Input: the oldest roll is of `Cotton  twill`, with two spaces, and two later ones are of `Cotton twill`. In New roll, type `cotton t` or `Cotton twill`.
- Right answer: Cotton twill is suggested. Two rolls have exactly that text, and NOTES.md says that the width of a gap makes no difference to a fabric.
- What it did: `cotton` lists it, drawn with one space, but `cotton t` and `Cotton twill` get "No matches". Likewise `poplin `, with a space after it, gets "No matches" though Poplin is in use and counts as the same. What's typed is still saved.

### For the owner to decide
README.md or NOTES.md gives the rule behind each of these, and each can cost the mill something.
- **An inspector can still misspell an order's first roll.** With 70 m of Gabardine on order and no rolls, she was suggested nothing. Her 50 m of "Gabardin" was planned for ₺2,000 instead of ₺6,000, with no warning. This is the open question in NOTES.md.
- **A misspelling on an approved roll goes on being suggested,** since the roll is locked and can't be deleted. With "Popiln" approved, typing `pop` and pressing Down and Enter picks Popiln, which sorts before Poplin. Correcting it means withdrawing the approval of a roll that may have been cut.
- **A plan serves one nearly full order at most.** A clean 60 m roll, with orders for 20 m and 30 m at ₺120 and free sales at ₺40, was planned for ₺4,800. Filling both would bring ₺6,400.
- **A long roll with many nearly full orders can't be planned, and each try holds up other saves for 10 s.** With 20 buyers, a clean 1,000 m roll and orders for about 990 m, 10 orders took 6 s, 35 took over 9 s, and 50 were refused. README.md has 7.3 s for 50, measured elsewhere, so time it on the mill's own machine. An inspector's new roll waited 9.6 s behind one such try. A 300 m roll with 50 took under 1 s.
- **An admin can remove a defect from a finished roll, and then plan and approve it alone.** The history shows each step.

### What else I tried, and found right
- 400 random short rolls with orders, against a search of my own, with spots on cuts, ends between meters and orders 1 cm short. The output's rows added up to its totals.
- A 1,000 m roll with 1,000 defects and 1,000 pieces, which was planned, approved, withdrawn and printed. Tickets on A4, on A5 and from a phone had every piece and no price. The drawing's strips covered nine lengths from 0.01 to 1,000 m.
- 16 approvals at once for an order with room for two, and then a kill and a restart.
- A stranger, a manager who had just been demoted, a manager acting above their role, inviting a taken address, and ADMIN_EMAIL set to an inspector's address or an invited one.
- Picking a fabric by mouse, touch and keys, beside a colleague's edit, and through a restart. Odd and 80-character fabrics. Numbers such as `1.000` and `1,250` in Turkish and English browsers. Bad page numbers in the address.

I didn't try data that an earlier build had saved, tens of thousands of rolls, or a real mail relay.

## 2027-01-09, a second look, at c42a398

Two small bugs, each seen in Chromium against the built server. I found no wrong cut or sum, no lost saved data and no leak. The code hasn't changed since the review above, so its three bugs are still open.

### Bugs, worst first

**1. On a tablet, the cut list drops the end of an order's number, so two orders read as one.**
- Input: Ege Tekstil has a grade First, of at least 5 m, at ₺100. Order `SIP2027000123` wants 5 m at ₺130, and `SIP2027000124` wants 2,000 m at ₺120. Plan a clean 100 m roll of their fabric, in a window that's 820 px wide.
- Right answer: piece 1 reads SIP2027000123, and piece 2 reads SIP2027000124. The manager approves from this list, and NOTES.md puts no limit on a number's length.
- What it did: both rows read "Order SIP202700012", with no "…" or tooltip to show that more follows. The drawing labels piece 1 only as "1". The number was cut at each width that I tried from 780 to 940 px, and was whole at 768 and 1,024 px. With `EGE2027000000123` and `EGE2027000000124`, the grade's name was lost too. A ticket on A4 had even a 27-character number whole.

**2. The search doesn't find a roll whose number differs only by an invisible character.**
- Input: add a roll whose number is `R-77` with a zero-width space (U+200B) after the hyphen, as pasted text can have. Type `R-77` in the search of the rolls.
- Right answer: the roll is listed. NOTES.md says that numbers which differ only in invisible characters count as the same.
- What it did: no roll was listed, yet adding `R-77` was refused with "There's already a roll R-77." A plain `R-78` is missed too, if what's pasted in the search ends with U+200B or begins with U+FEFF. Direction marks and no-break spaces do no harm.

### For the owner to decide
None of these breaks a written rule, but each can cost the mill something.
- **"Finish inspection" doesn't notice a defect that's typed but not recorded.** With a 4-point stain at 25.50 m still in the form, it said that the roll "is ready for a manager". All 50 m were then planned and approved under a grade that allows no points.
- **An order that's cheaper than its grade's free price is passed over, even for the same buyer.** Ege had 500 m of First on order at ₺90, and First also sold freely at ₺100. A 50 m roll went to Ege as First at ₺100, and the order stayed empty. The way around is to make the grade on order only.
- **One press for a plan that's too slow holds up other saves for 30 s, and not just 10.** With 20 buyers, a clean 1,000 m roll and 90 orders for 900 to 989 m, the page sent the request again by itself, and the server worked on it three times. An inspector's saves each waited almost 10 s. The refusal came after 27 s, and said both "nothing was saved" and "An earlier try may have been saved".
- **A roll's history never shows the number or fabric that it was added with.** An inspector swapped the numbers of two planned rolls. One's plan was still approved, and its history said only that she "relabeled the roll as “B-2 Denim”". Nothing says that it had been A-1.
- **The comparison of buyers goes stale without saying so.** After another roll had filled most of Pazar's order, a plan that could still be approved had Pazar paying ₺4,500. Planning for them alone gave ₺2,500, and replaced that plan.
- **Two admins from ADMIN_EMAIL can't be told apart.** One approved a roll and the other withdrew that, and the history has "Admin" for both. No screen renames an account.
- **An invitation that the mail relay refuses still shows as "invited".** Only the server's log says that it wasn't sent.

### What else I tried, and found right
- Data saved by three earlier builds (24ca318, 9ec4803 and be4146f), killed and opened by this one. Sessions, plans and the output were kept, and old plans could be approved, withdrawn and made again for an order. Each old build then refused the newer data, and left it whole.
- 250,000 rolls, of which 50,000 were planned. The list, its sorts and search, the output, the orders and the suggestions each took under 0.4 s, and a restart took 1 s. Saves stayed quick with six tabs following the list.
- The comparison of buyers and the uncut value, on 300 random short rolls with orders, against a search of my own.
- A stand-in mail relay, without TLS, that was down through a kill and a restart, or that refused, put off or hung on one address among good ones. The good ones arrived.
- A journal that was cut short or had a byte changed, a second server on the same data, and DATA_THERE with an empty folder. Each refused to start.
- Two admins demoting each other at once, 60 times, and a restart after the first admin was demoted or disabled. Changing users in one browser with a second tab open, and Back after signing out. An inspector's open list was sent nothing when an order was added.
- Editing a buyer, a new order or a defect while a colleague changed or removed it. Double clicks on the planning and role buttons. Entering defects by keyboard and offline, and scrolling through 300. The order forms in five browser languages.

I didn't try `stet release`, the Docker image, a backup, a relay with TLS or any browser but Chromium.
