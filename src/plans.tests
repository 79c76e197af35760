import calls { Edit }
import test_tabs { BrowserTab, becomes_true, css, wait }
import server/scenarios
import ./main { play }
import ./mill {
  MillRoll, add_buyer, add_roll, delete_buyer, delete_roll, ege, ege_on_order, finish, hole,
  inspector, manager, meters_covered, open_mill, open_mill_for_orders, pazar, planning, record,
  reopen,
}
import ../share/finding { Finding }
import ../share/grade { Grade }
import ./buyers { Terms }
import ./defects
import ./order { OrderTerms }

with scenarios

test "a plan sells each part of the roll to whoever pays most for it" {
  play(() => {
    roll = open_mill().flawed_roll()
    expect roll.murat.send(Server.plans.of_roll(roll.id)) is none
    roll.make_plan()
    made = roll.plan()
    expect made.parts.map(
      part => "{part.from}-{part.to} {part.sale?.buyer else "scrap"} {part.worth}"
    )
      == [
        "0.00-12.00 Ege 1200.00",
        "12.00-14.00 scrap 0.00",
        "14.00-30.00 Ege 1600.00",
        "30.00-40.50 Pazar 420.00",
      ]
    expect made.worth == 3_220 and made.sold == 38.5 and made.standing is :current
    expect made.bids.map(bid => "{bid.buyer} {bid.worth}") == ["Ege 2800.00", "Pazar 1620.00"]
    expect made.worth_uncut == 1_620
  })
}

test "a plan can be for one buyer, and leaves out one who is paused" {
  play(() => {
    mill = open_mill()
    roll = mill.flawed_roll()
    roll.make_plan(mill.pazar_id)
    expect roll.plan().worth == 1_620 and roll.plan().worth_for_everyone == 3_220

    roll.murat.send(Server.buyers.set_paused(mill.pazar_id, true))
    expect roll.make_plan(mill.pazar_id) fails e
      and e.message == "That buyer has been paused or deleted."
    roll.make_plan()
    expect roll.plan().worth == 2_800 and roll.plan().bids.size == 1
  })
}

test "a buyer with several grades makes one bid, and the highest bid comes first" {
  play(() => {
    roll = open_mill().flawed_roll()
    both = Terms { name: "Bursa", grades: [ege.grades[0], Grade { ..pazar.grades[0], id: 2 }] }
    too_long = Terms { name: "Uşak", grades: [Grade { ..ege.grades[0], min_length: 50 }] }
    for terms in [too_long, both] { _ = add_buyer(roll.murat, terms) }
    roll.make_plan()
    expect roll.plan().bids.map(bid => "{bid.buyer} {bid.sold} {bid.worth}")
      == ["Bursa 38.50 3220.00", "Ege 28.00 2800.00", "Pazar 40.50 1620.00", "Uşak 0.00 0.00"]
  })
}

test "a grade that's on order only has no free sales, though its buyer is still compared" {
  play(() => {
    mill = open_mill()
    roll = mill.flawed_roll()
    _ = roll.murat.send(Server.buyers.change(mill.ege_id, Edit.of(ege, ege_on_order)))
    roll.make_plan()
    expect roll.plan().worth == 1_620
    expect roll.plan().bids.map(bid => "{bid.buyer} {bid.worth}") == ["Pazar 1620.00", "Ege 0.00"]
    roll.make_plan(mill.ege_id)
    expect roll.plan().sold == 0
  })
}

test "a roll isn't planned until it has been inspected and there's a buyer" {
  play(() => {
    (elif, murat) = (inspector(), manager())
    id = add_roll(elif, "R-1", 30)
    expect murat.send(planning(murat, id)) fails e
      and e.message == "This roll is still being inspected."
    finish(elif, id)
    expect murat.send(planning(murat, id)) fails e
      and e.message.starts_with("There's nobody to plan for.")
  })
}

test "an inspector can't make or see a plan, or delete a roll that has one" {
  play(() => {
    MillRoll { id: roll_id, elif, murat } = open_mill().flawed_roll()
    expect elif.send(planning(murat, roll_id)) fails e and e.kind is :forbidden
    murat.send(planning(murat, roll_id))
    expect elif.send(Server.plans.of_roll(roll_id)) fails e and e.kind is :forbidden
    expect delete_roll(elif, roll_id) fails e
      and e.message == "A manager has planned this roll, so it can't be deleted."
  })
}

// ## Through the page

fn open_plan(roll: MillRoll) -> BrowserTab { roll.murat.open_tab("/rolls/{roll.id}") }

test "a manager finds the best cuts, reads them, and approves" with test_tabs {
  play(() => {
    tab = open_plan(open_mill().flawed_roll())
    tab.click("Find the best cuts")
    expect tab.texts(css(".stats > div")) == [
      "Value ₺3,220.00 ₺1,600.00 more than uncut",
      "Pieces 38.50 m 3 pieces, 3 cuts",
      "Scrap 2.00 m 4.9% of the roll",
    ]
    expect tab.texts(css(".cut-list tbody tr")) == [
      "1 Ege · First 0.00 – 12.00 m 12.00 m 0 of 1 allowed ₺100.00 ₺1,200.00",
      "Scrap 12.00 – 14.00 m 2.00 m 8 – –",
      "2 Ege · First 14.00 – 30.00 m 16.00 m 1 of 1 allowed ₺100.00 ₺1,600.00",
      "3 Pazar · Seconds 30.00 – 40.50 m 10.50 m 5 of 5 allowed ₺40.00 ₺420.00",
    ]

    tab.click("Approve plan")
    expect tab.has_text(css(".decision"), "Approved by Murat on Mar 1, 2027")
    expect tab.count(css(".bids tbody button")) == 0
    tab.click("Withdraw approval")
    tab.click("Withdraw")
    expect tab.is_visible("Approve plan")
  })
}

// Ege is the only buyer, and a 30 m roll has a 4-point hole at 14.50 m.
fn holed_roll() -> MillRoll {
  mill = open_mill()
  delete_buyer(mill.murat, mill.pazar_id)
  mill.planned_roll("R-1", 30, findings: [hole(14.5, 4)])
}

test "a hole is cut out for the only buyer, who is compared with nobody" with test_tabs {
  play(() => {
    tab = open_plan(holed_roll())
    expect tab.texts(css(".stats > div")) == [
      "Value ₺2,900.00 No buyer would take it uncut",
      "Pieces 29.00 m 2 pieces, 2 cuts",
      "Scrap 1.00 m 3.3% of the roll",
    ]
    expect tab.texts(css(".cut-list tbody tr")) == [
      "1 Ege · First 0.00 – 14.00 m 14.00 m 0 of 1 allowed ₺100.00 ₺1,400.00",
      "Scrap 14.00 – 15.00 m 1.00 m 4 – –",
      "2 Ege · First 15.00 – 30.00 m 15.00 m 0 of 1 allowed ₺100.00 ₺1,500.00",
    ]
    expect tab.count(css(".bids")) == 0
  })
}

test "a change to just a defect's note stops the plan, and is described as that" with test_tabs {
  play(() => {
    roll = holed_roll()
    noted = Edit.of(hole(14.5, 4), Finding { ..hole(14.5, 4), note: "Loom oil" })
    _ = roll.elif.send(Server.defects.correct(roll.id, 1, noted))
    expect roll.approve() fails e and e.message.starts_with("An inspector has changed this roll")

    entry = "Elif changed the note on a 4-point hole at 14.50 m."
    tab = open_plan(roll)
    expect not tab.is_visible("Approve plan") and tab.texts(css(".timeline span")) == [entry]
    tab.click("History")
    expect tab.texts(css(".timeline span"))[0] == entry
  })
}

fn expect_stopped(tab: BrowserTab, reason: Str, may_replan: Bool = true) {
  notice = "This plan can't be approved. {reason}"
  expect becomes_true(5s, () => tab.texts(css(".decision > p")) == [notice])
  expect tab.is_visible("Plan again") == may_replan
}

test "a plan that's stopped for several reasons gives just one" with test_tabs {
  play(() => {
    mill = open_mill_for_orders()
    order_id = mill.add_order("E-1", 70)
    roll = mill.planned_roll("R-1", 50)
    tab = open_plan(roll)
    mill.change_order(order_id, it => OrderTerms { ..it, price: 130 })
    expect_stopped(tab, "The orders for this fabric have changed since it was made.")
    mill.murat.send(Server.buyers.set_paused(mill.pazar_id, true))
    expect_stopped(tab, "The buyers' grades have changed since it was made.")
    record(roll.elif, roll.id, [hole(5, 1)])
    expect_stopped(tab, "An inspector has changed the roll since it was made.")
    reopen(roll.elif, roll.id)
    reopened = "An inspector has reopened the roll, and hasn't finished yet."
    expect_stopped(tab, reopened, may_replan: false)
  })
}

test "the pieces and the scrap are drawn to scale, with a color for each grade" with test_tabs {
  play(() => {
    roll = open_mill().flawed_roll()
    roll.make_plan()
    tab = open_plan(roll)
    expect meters_covered(tab, css(".part.scrap"), 40.5) == [(12, 14)]
    expect meters_covered(tab, css(".part.grade-0:not(.scrap)"), 40.5) == [(0, 12), (14, 30)]
    expect meters_covered(tab, css(".part.grade-1"), 40.5)[0].0 == 30
    expect tab.texts(css(".part.grade-1")) == ["3 Pazar · Seconds 30.00 – 40.50 m"]
    expect tab.count(css(".after-cut")) == 3 and tab.count(css(".cloth .score")) == 5
  })
}

test "a manager compares the buyers, and plans for just one" with test_tabs {
  play(() => {
    roll = open_mill().flawed_roll()
    roll.make_plan()
    tab = open_plan(roll)
    tab.click("Plan for Pazar only")
    expect tab.texts(css(".bids tbody tr")) == [
      "Ege 28.00 m ₺2,800.00 ₺420.00 Plan for them only",
      "Pazar 40.50 m ₺1,620.00 ₺1,600.00 This plan",
    ]
    expect tab.is_visible("1 piece, 0 cuts") and tab.is_visible("₺1,620.00 if sold uncut")
    tab.click("Plan for all buyers")
    expect roll.plan().worth == 3_220
  })
}

test "a new defect takes the Approve button away, until the roll is planned again" with test_tabs {
  play(() => {
    roll = open_mill().flawed_roll()
    roll.make_plan()
    tab = open_plan(roll)
    record(roll.elif, roll.id, [hole(0.5, 4)])
    expect becomes_true(5s, () => not tab.is_visible("Approve plan"))
    expect tab.has_text(css(".decision"), "An inspector has changed the roll since it was made.")
    expect tab.count(css(".cloth .score")) == 5  // The old plan is drawn with the defects it had.
    tab.click("Plan again")
    expect tab.count(css(".cloth .score")) == 6
    tab.click("Approve plan")
    expect roll.plan().worth == 3_120 and roll.plan().approved is not none
  })
}

test "an approval that's overtaken by a new defect is refused, and says why" with test_tabs {
  play(() => {
    roll = open_mill().flawed_roll()
    roll.make_plan()
    tab = open_plan(roll)
    tab.set_network(:late_request(2s))
    tab.click("Approve plan")
    record(roll.elif, roll.id, [hole(0.5, 4)])
    refusal = "An inspector has changed this roll since the plan was made. Plan it again."
    expect becomes_true(10s, () => tab.is_visible(refusal))
    expect roll.plan().approved is none
  })
}

test "a late plan doesn't replace the one that a colleague has just made" with test_tabs {
  play(() => {
    mill = open_mill()
    roll = mill.flawed_roll()
    selin = manager("Selin").open_tab("/rolls/{roll.id}")
    selin.set_network(:late_request(5s))
    selin.click("Find the best cuts")
    tab = open_plan(roll)
    tab.click("Find the best cuts")
    tab.click("Plan for Pazar only")
    wait(20s)
    expect roll.plan().only_buyer_id == mill.pazar_id
    expect selin.is_visible("A colleague has changed this plan since you saw it. Look at it again.")
  })
}

test "a manager who hasn't noticed a colleague's new plan is stopped once" with test_tabs {
  play(() => {
    mill = open_mill()
    roll = mill.flawed_roll()
    roll.make_plan()
    selin = manager("Selin").open_tab("/rolls/{roll.id}")
    roll.make_plan(mill.pazar_id)
    expect becomes_true(5s, () => selin.is_visible("This plan"))
    selin.click("Plan for Ege only")
    expect roll.plan().only_buyer_id == mill.pazar_id
    selin.click("Plan for Ege only")
    expect roll.plan().only_buyer_id == mill.ege_id

    // Her own changes don't stop her.
    record(roll.elif, roll.id, [hole(5, 1)])
    expect becomes_true(5s, () => selin.is_visible("Plan again for the same buyer"))
    selin.click("Plan again for the same buyer")
    selin.click("Plan for Pazar only")
    selin.click("Approve plan")
    expect roll.plan().only_buyer_id == mill.pazar_id and roll.plan().approved is not none
  })
}

test "an inspector gets no plan, and no way to change an approved roll" with test_tabs {
  play(() => {
    roll = open_mill().flawed_roll()
    roll.make_plan()
    roll.approve()
    tab = roll.elif.open_tab("/rolls/{roll.id}?show=plan")
    expect tab.count(css("tbody tr")) == 5 and not tab.screen().contains("₺")
    expect tab.has_text(css(".alert"), "it's locked until a manager withdraws the approval")
    expect not tab.is_visible("Cutting plan") and not tab.is_visible("Record defect")
  })
}

test "the printed ticket has the cuts and who approved them, and no money" with test_tabs {
  play(() => {
    roll = open_mill().flawed_roll()
    roll.make_plan()
    roll.approve()
    tab = open_plan(roll)
    expect tab.is_visible("Print cutting ticket")
    tab.set_printing(true)
    expect tab.texts(css("tbody tr"))[3]
      == "3 Pazar · Seconds 30.00 – 40.50 m 10.50 m 5 of 5 allowed"
    expect tab.has_text(css("main"), "Approved by Murat") and not tab.has_text(css("main"), "₺")
  })
}

test "a plan for one buyer says so, and stays theirs when it's made again" with test_tabs {
  play(() => {
    mill = open_mill()
    roll = mill.flawed_roll()
    roll.make_plan(mill.pazar_id)
    record(roll.elif, roll.id, [hole(5, 1)])
    tab = open_plan(roll)
    expect tab.is_visible("Plan for all buyers")
    tab.click("Plan again for the same buyer")
    expect tab.has_text(css(".decision"), "Planned for Pazar only, by Murat")
  })
}

test "a plan that hasn't been approved is printed as such, and with no money" with test_tabs {
  is_out_of_date = each(false, true)
  play(() => {
    roll = open_mill().flawed_roll()
    roll.make_plan()
    if is_out_of_date { record(roll.elif, roll.id, [hole(5, 1)]) }
    tab = open_plan(roll)
    expect tab.is_visible("Cut list") and not tab.is_visible("Print cutting ticket")
    tab.set_printing(true)
    warning = if is_out_of_date { "This plan can't be approved." } else { "Waiting for approval." }
    expect tab.has_text(css("main"), warning) and not tab.has_text(css("main"), "₺")
  })
}
