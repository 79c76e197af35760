import calls { Edit }
import test_tabs { css, wait }
import server/scenarios
import ../share/grade { Grade }
import ./buyers { Terms }
import ./main { play }
import ./mill { ege, open_mill }

with scenarios, test_tabs

test "the output adds up the approved plans, each at its own prices" {
  play(() => {
    mill = open_mill()
    roll = mill.flawed_roll()
    roll.make_plan()
    roll.approve()
    dearer = Terms { ..ege, grades: [Grade { ..ege.grades[0], price: 110 }] }
    _ = mill.murat.send(Server.buyers.change(mill.ege_id, Edit.of(ege, dearer)))
    mill.planned_roll("R-2", 20).approve()
    _ = mill.planned_roll("waiting", 20)
    withdrawn = mill.planned_roll("withdrawn", 20)
    withdrawn.approve()
    withdrawn.withdraw()

    tab = mill.murat.open_tab("/output")
    expect tab.texts(css(".stats > div")) == [
      "Value ₺5,420.00 ₺1,600.00 more than uncut",
      "Cloth 60.50 m 2 rolls",
      "Scrap 2.00 m 3.3% of the cloth",
    ]
    expect tab.texts(css("tbody tr"))
      == ["Ege First 79.3% 3 48.00 m ₺5,000.00", "Pazar Seconds 17.4% 1 10.50 m ₺420.00"]
  })
}

test "a roll counts from when it was approved, and an inspector sees none of it" {
  play(() => {
    mill = open_mill()
    roll = mill.flawed_roll()
    roll.make_plan()
    roll.approve()
    later = mill.planned_roll("R-2", 20)
    wait(144h)
    later.approve()
    wait(25h)

    rolls_in = Period.all.map(period => mill.murat.send(Server.output.totals(period)).rolls)
    expect rolls_in == [0, 1, 2, 2]
    tab = mill.murat.open_tab("/output")
    tab.click("24 hours")
    expect tab.is_visible("No plans were approved in this period.")
    expect mill.elif.send(Server.output.totals(:ever)) fails e and e.kind is :forbidden
  })
}
