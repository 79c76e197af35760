import tasks
import test_tabs { BrowserTab, becomes_true, css, open_blank_tab, role, wait }
import server/scenarios
import ./account { sign_in_by_form, signed_in }
import ./main { play }
import ./mill {
  Lag, add_roll, finish, hole, inspector, manager, meters_covered, open_mill, record, shown, stain,
  start_after,
}

with scenarios

test "a defect has to lie on its roll" {
  play(() => {
    elif = inspector()
    id = add_roll(elif, "R-1", 30.5)
    expect record(elif, id, [hole(30.51, 1)]) fails e and e.message == "This roll ends at 30.50 m."
    expect record(elif, id, [stain(30, 30.51, 1)]) fails e and e.field == "end"
    expect record(elif, id, [stain(5, 4.99, 1)]) fails e
      and e.message == "A defect can't end before it starts."
    record(elif, id, [hole(0, 1), hole(30.5, 2), stain(0, 30.5, 4)])
    expect shown(elif, id).cloth.points() == 7
  })
}

test "a score that isn't from one to four is refused, even without the page" {
  play(() => {
    elif = inspector()
    id = add_roll(elif, "R-1", 30.5)
    call = Server.defects.add(id, hole(7, 3))
    for points in [0, 5, -1] {
      body = call.body.replace(`"points":3`, "\"points\":{points}")
      expect elif.post(call.path, body).status() != 200
    }

    expect elif.post(call.path, call.body).status() == 200
    expect shown(elif, id).cloth.points() == 3
  })
}

test "a manager can't add, correct or remove a defect" {
  play(() => {
    (elif, murat) = (inspector(), manager())
    id = add_roll(elif, "R-1", 30.5)
    record(elif, id, [hole(7, 4)])
    seen = copy shown(murat, id).cloth.defects[0]
    correction = Server.defects.correct(id, seen.id, Edit.of(hole(7, 4), hole(7, 1)))
    expect record(murat, id, [hole(8, 1)]) fails e and e.kind is :forbidden
    expect murat.send(correction) fails e and e.kind is :forbidden
    expect murat.send(Server.defects.remove(id, Seen.of(seen))) fails e and e.kind is :forbidden
  })
}

test "nobody overwrites or removes a correction that they haven't seen" {
  play(() => {
    (elif, can) = (inspector(), inspector("Can"))
    id = add_roll(elif, "R-1", 30.5)
    record(elif, id, [hole(3, 1), hole(7, 2)])
    seen = copy shown(can, id).cloth.defects[1]
    _ = elif.send(Server.defects.correct(id, seen.id, Edit.of(hole(7, 2), hole(7, 4))))

    late_correction = Server.defects.correct(id, seen.id, Edit.of(hole(7, 2), hole(8, 2)))
    expect can.send(late_correction) fails e and e.code == "changed_elsewhere"
    expect can.send(Server.defects.remove(id, Seen.of(seen))) fails e
      and e.code == "changed_elsewhere"

    can.send(Server.defects.remove(id, Seen.of(shown(can, id).cloth.defects[1])))
    record(can, id, [hole(7, 2)])
    expect can.send(late_correction) fails e and e.message == "Someone has removed that defect."
    expect shown(can, id).cloth.points() == 3
  })
}

test "inspectors who record at the same time lose none of each other's defects" (lags: [Lag; 3]) {
  set_time_limit(120s)
  play(() => {
    team = [inspector(), inspector("Can"), inspector("Deniz")]
    id = add_roll(team[0], "R-1", 30.5)
    simulate(only: [], () => {
      _ = tasks.map_index(team.size, i => {
        start_after(lags[i])
        team[i].post_call(Server.defects.add(id, hole(7, 2)))
      })

      expect Set.of(shown(team[0], id).cloth.defects.map(defect => defect.id)).size == 3
    })
  })
}

test "a defect is saved once, even if the server crashes or its disk fails" {
  play(() => {
    elif = inspector()
    id = add_roll(elif, "R-1", 30.5)
    same_call = elif.with_header("idempotency-key", "first-defect")
    _ = simulate(() => same_call.post_call(Server.defects.add(id, hole(7, 2))))
    record(same_call, id, [hole(7, 2)])
    expect shown(elif, id).cloth.defects.size == 1
  })
}

// ## Through the page

fn fill_in(tab: BrowserTab, start: Str, end: Str, kind: Str, points: Str) {
  tab.type("Starts at (m)", start)
  tab.type("Ends at (m)", end)
  tab.type(role(:field, "Kind"), kind)
  tab.click(points)
}

test "defects are listed along the roll, and added up" with test_tabs {
  play(() => {
    elif = inspector()
    tab = elif.open_tab("/rolls/{add_roll(elif, "R-1", 30.5)}")
    expect tab.is_visible("No defects have been recorded.")
    fill_in(tab, "12.4", "13", "Stain", "3 points")
    tab.type("Note", "Loom oil")
    tab.click("Record defect")
    expect tab.is_focused("Starts at (m)") and tab.value("Starts at (m)") == ""
    fill_in(tab, "2", "", "Hole", "4 points")
    tab.click("Record defect")

    expect tab.texts(css("tbody tr")) == ["2.00 m Hole 4", "12.40 – 13.00 m Stain 3 Loom oil"]
    expect tab.texts(css(".stats dd")) == ["2", "7", "0.23"]  // 7 / 30.5 is 0.2295.
  })
}

test "a mistake is explained beside its field, and what was typed stays" with test_tabs {
  play(() => {
    elif = inspector()
    tab = elif.open_tab("/rolls/{add_roll(elif, "R-1", 30.5)}")
    fill_in(tab, "12", "31", "Stain", "1 point")
    tab.click("Record defect")
    expect tab.texts(css(".field-error")) == ["This roll ends at 30.50 m."]
    expect tab.value("Starts at (m)") == "12"
  })
}

test "a defect is recorded once, whatever the network does" with test_tabs {
  play(() => {
    elif = inspector()
    id = add_roll(elif, "R-1", 30.5)
    tab = elif.open_tab("/rolls/{id}")
    fill_in(tab, "12", "", "Hole", "1 point")
    tab.set_network(each(:lost_request(1), :lost_reply(1), :repeat(5s)))
    tab.click("Record defect")
    wait(45s)
    expect shown(elif, id).cloth.defects.size == 1
  })
}

test "an inspector corrects and removes a defect, and a manager only watches" with test_tabs {
  play(() => {
    elif = inspector()
    id = add_roll(elif, "R-1", 30.5)
    record(elif, id, [hole(7, 2)])
    (tab, office) = (elif.open_tab("/rolls/{id}"), manager().open_tab("/rolls/{id}"))
    expect not office.is_visible("Record defect") and office.count(css("tbody button")) == 0

    tab.click("Correct the hole at 7.00 m")
    tab.type(css("dialog [placeholder='Same spot']"), "7.25")
    tab.click("Save")
    expect becomes_true(5s, () => office.texts(css("tbody tr")) == ["7.00 – 7.25 m Hole 2"])
    tab.click("Remove the hole at 7.00 – 7.25 m")
    tab.click("Remove")
    expect tab.is_visible("No defects have been recorded.")
  })
}

test "an admin who is typing a defect keeps it when a colleague finishes" with test_tabs {
  play(() => {
    elif = inspector()
    id = add_roll(elif, "R-1", 30.5)
    tab = signed_in("admin").open_tab("/rolls/{id}")
    fill_in(tab, "12", "", "Hole", "4 points")
    finish(elif, id)
    expect becomes_true(5s, () => tab.is_visible("Reopen inspection"))
    expect tab.is_visible("Record defect")
    tab.click("Record defect")
    expect shown(elif, id).cloth.points() == 4
  })
}

test "a click on a locked roll's defect doesn't open it when the lock goes" with test_tabs {
  play(() => {
    roll = open_mill().flawed_roll()
    roll.make_plan()
    roll.approve()
    tab = roll.elif.open_tab("/rolls/{roll.id}")
    tab.click(css(".cloth .mark:last-child .score"))
    roll.withdraw()
    expect becomes_true(5s, () => tab.is_visible("Reopen inspection"))
    expect tab.count(css("dialog[open]")) == 0
  })
}

test "each defect is drawn where it is on the roll, with its score" with test_tabs {
  play(() => {
    elif = inspector()
    id = add_roll(elif, "R-1", 40)
    record(elif, id, [stain(10, 14, 3), hole(30, 4)])
    tab = elif.open_tab("/rolls/{id}")
    expect tab.texts(css(".cloth .score")) == ["3", "4"]
    expect tab.texts(css(".ruler span"))
      == ["0", "5", "10", "15", "20", "25", "30", "35", "40.00 m"]
    expect meters_covered(tab, css(".extent"), 40.0) == [(10, 14), (30, 30)]
    expect meters_covered(tab, css(".cloth .score"), 40.0) == [(12, 12), (30, 30)]
    expect meters_covered(tab, css(".ruler span", text: "25"), 40.0)[0].0 == 25

    tab.click(css(".cloth .score", text: "4"))
    expect tab.is_visible("Correct the hole at 30.00 m")
  })
}

test "where more defects meet than the drawing has lanes, the highest score is on top"
    with test_tabs {
  play(() => {
    elif = inspector()
    id = add_roll(elif, "R-1", 50)
    record(elif, id, [hole(10, 4)] + List.filled(4, hole(10.01, 1)))
    tab = elif.open_tab("/rolls/{id}")
    highest = tab.bounding_box(css(".cloth .score", text: "4"))
    expect tab.bounding_boxes(css(".cloth .score", text: "1")).any(it => it.overlaps(highest))

    // The last is painted over the rest.
    expect tab.texts(css(".cloth .score")) == ["1", "1", "1", "1", "4"]
  })
}

test "a long roll is drawn in strips that all have the same scale" with test_tabs {
  play(() => {
    elif = inspector()
    tab = elif.open_tab("/rolls/{add_roll(elif, "R-1", 90)}")
    expect tab.texts(css(".ruler .last")) == ["50.00 m", "90.00 m"]
    strips = tab.bounding_boxes(css(".cloth"))
    expect (50.0 * strips[1].width / strips[0].width).round() == 40.0
  })
}

test "an inspector whose browser is in Turkish can type a decimal comma" with test_tabs {
  play(() => {
    id = add_roll(inspector(), "R-1", 30.5)
    tab = open_blank_tab()
    tab.set_language("tr")
    tab.visit("/rolls/{id}")
    sign_in_by_form(tab, "Elif", "a-password")
    fill_in(tab, "12,4", "13,05", "Stain", "3 points")
    tab.click("Record defect")
    expect shown(signed_in("Elif"), id).cloth.defects.map(it => "{it.start} {it.end}")
      == ["12.40 13.05"]
  })
}
