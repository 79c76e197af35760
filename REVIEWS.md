# Reviews

## 2027-01-09, at d85bc93

Three bugs, all in the page's forms, and each seen in Chromium against the built server. I found no wrong cut or sum, no lost saved data, and nothing about an order that reached an inspector.

### Bugs, worst first

**1. A colleague's approval replaces the fabric that's typed in "Edit order".**
- Input: E-1 is open for 70 m of Poplin at ₺120, and a 50 m roll has a waiting plan for it. A manager opens Edit E-1, and types the fabric Gabardine and the price 200. A colleague approves the roll. The manager presses Save.
- Right answer: Gabardine stays in the form, and Save is refused or asks her first. NOTES.md and the ticket say that "text that's typed is never replaced unasked".
- What it did: the field went back to Poplin by itself, and the first Save was accepted. So the Poplin order now pays ₺200, the price that was meant for Gabardine. The form did say that only the price and the meters can be changed. But if the colleague also withdraws the approval before she looks, that line goes too, and the same is saved with no message at all.
- A test in src/fills.tests expects this of the order's number, so it was once meant. If the owner still wants it, the rule needs that exception.

**2. "Edit order" shows an old price and can't be saved, once its order has moved to another page of the list.**
- Input: there are 25 open orders at ₺120. A manager opens Edit on the last row, and types 90 in Meters wanted. A colleague adds an order, which moves that row to page 2, and changes that row's price to 130. The manager presses Save.
- Right answer: the form shows 130 and stops her once, and the next Save goes through. She can't check a change that she isn't shown.
- What it did: the form kept showing 120, and all four presses of Save got "this has changed since you saw it. Please check it and try again." She has to leave the form and type again. If the price is changed first, the form shows 130, goes back to 120 when the order is added, and is stuck in the same way.

**3. A fabric that's in use gets "No matches" when it's typed just as it's shown.**
- Input: the oldest roll is of `Cotton  twill`, with two spaces, and two later ones are of `Cotton twill`. In New roll, type `cotton t` or `Cotton twill`.
- Right answer: Cotton twill is suggested. Two rolls have exactly that text, and NOTES.md says that the width of a gap makes no difference to a fabric.
- What it did: `cotton` lists it, drawn with one space, but `cotton t` and `Cotton twill` get "No matches". Likewise `poplin `, with a space after it, gets "No matches" though Poplin is in use and counts as the same. What's typed is still saved.

### For the owner to decide
README.md or NOTES.md gives the rule behind each of these, and each can cost the mill something.
- **An inspector can still misspell an order's first roll.** With 70 m of Gabardine on order and no rolls, she was suggested nothing. Her 50 m of "Gabardin" was planned for ₺2,000 instead of ₺6,000, with no warning. This is the open question in NOTES.md.
- **A misspelling on an approved roll goes on being suggested,** since the roll is locked and can't be deleted. With "Popiln" approved, typing `pop` and pressing Down and Enter picks Popiln, which sorts before Poplin. Correcting it means withdrawing the approval of a roll that may have been cut.
- **A plan serves one nearly full order at most.** A clean 60 m roll, with orders for 20 m and 30 m at ₺120 and free sales at ₺40, was planned for ₺4,800. Filling both would bring ₺6,400.
- **A long roll with many nearly full orders can't be planned, and each try holds up other saves for 10 s.** With 20 buyers, a clean 1,000 m roll and orders for about 990 m, 10 orders took 6 s, 35 took over 9 s, and 50 were refused. README.md has 7.3 s for 50, measured elsewhere, so time it on the mill's own machine. An inspector's new roll waited 9.6 s behind one such try. A 300 m roll with 50 took under 1 s.
- **An admin can remove a defect from a finished roll, and then plan and approve it alone.** The history shows each step.

### What else I tried, and found right
- 400 random short rolls with orders, against a search of my own, with spots on cuts, ends between meters and orders 1 cm short. The output's rows added up to its totals.
- A 1,000 m roll with 1,000 defects and 1,000 pieces, which was planned, approved, withdrawn and printed. Tickets on A4, on A5 and from a phone had every piece and no price. The drawing's strips covered nine lengths from 0.01 to 1,000 m.
- 16 approvals at once for an order with room for two, and then a kill and a restart.
- A stranger, a manager who had just been demoted, a manager acting above their role, inviting a taken address, and ADMIN_EMAIL set to an inspector's address or an invited one.
- Picking a fabric by mouse, touch and keys, beside a colleague's edit, and through a restart. Odd and 80-character fabrics. Numbers such as `1.000` and `1,250` in Turkish and English browsers. Bad page numbers in the address.

I didn't try data that an earlier build had saved, tens of thousands of rolls, or a real mail relay.
