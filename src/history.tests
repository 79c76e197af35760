import calls { Edit, Seen }
import test_tabs { css }
import server/scenarios
import ./defects
import ./main { play }
import ./mill { add_roll, finish, hole, inspector, open_mill, record, reopen, shown, stain }
import ./rolls { Tag }

with scenarios, test_tabs

test "a roll's history says who did what, newest first" {
  play(() => {
    (elif, can) = (inspector(), inspector("Can"))
    (id, _) = (add_roll(elif, "R-1", 30), add_roll(elif, "R-2", 20))
    record(elif, id, [hole(7, 2)])
    _ = can.send(Server.defects.correct(id, 1, Edit.of(hole(7, 2), stain(7, 8, 3))))
    can.send(Server.defects.remove(id, Seen.of(shown(can, id).cloth.defects[0])))
    retagged = Tag { number: "R-3", fabric: "Twill", length: 31.5 }
    _ = elif.send(Server.rolls.correct(id, Edit.of(shown(elif, id).tag, retagged)))
    finish(elif, id)
    reopen(can, id)

    tab = elif.open_tab("/rolls/{id}")
    tab.click("History")
    expect tab.texts(css(".timeline span")) == [
      "Can reopened the inspection.",
      "Elif finished the inspection.",
      "Elif relabeled the roll as “R-3 Twill”.",
      "Elif changed the length from 30.00 m to 31.50 m.",
      "Can removed a 3-point stain at 7.00 – 8.00 m.",
      "Can changed a 2-point hole at 7.00 m to a 3-point stain at 7.00 – 8.00 m.",
      "Elif recorded a 2-point hole at 7.00 m.",
      "Elif added the roll, at 30.00 m.",
    ]
  })
}

test "a plan that's out of date lists what has happened since it was made" {
  play(() => {
    roll = open_mill().flawed_roll()
    roll.make_plan()
    record(roll.elif, roll.id, [hole(1, 1)])
    roll.make_plan()
    roll.approve()
    roll.withdraw()
    record(roll.elif, roll.id, [hole(5, 4)])
    expect roll.murat.open_tab("/rolls/{roll.id}").texts(css(".timeline span")) == [
      "Elif recorded a 4-point hole at 5.00 m.",
      "Murat withdrew the approval.",
      "Murat approved the plan.",
    ]
  })
}
