// An inspection isn't finished past a defect that's typed but not recorded.
import test_tabs { BrowserTab, role }
import server/scenarios { TestClient }
import ./history
import ./main { play }
import ./mill { add_roll, inspector, shown }

with scenarios, test_tabs

const not_recorded =
  "A defect hasn't been recorded. Record it or discard it, under Defects, before you finish."

fn is_finished(who: TestClient, id: Str) -> Bool { shown(who, id).version.stage is :inspected }

// Each reads as "25.50 4".
fn recorded(who: TestClient, id: Str) -> List<Text> {
  shown(who, id).cloth.defects.map(it => "{it.start} {it.points}")
}

fn expect_finish_stopped(tab: BrowserTab, who: TestClient, id: Str) {
  (roll, entries) = (shown(who, id), who.send(Server.history.of_roll(id)).size)
  tab.click("Finish inspection")
  expect shown(who, id) == roll and who.send(Server.history.of_roll(id)).size == entries
  expect tab.is_visible(not_recorded)
}

test "a typed defect stops Finish, on the History tab too, until it's recorded" {
  play(() => {
    elif = inspector()
    id = add_roll(elif, "R-1", 50)
    tab = elif.open_tab("/rolls/{id}")
    tab.type("Starts at (m)", "25.50")
    tab.click("4 points")
    expect_finish_stopped(tab, elif, id)
    tab.click("History")
    expect not tab.is_visible("Record defect")
    expect_finish_stopped(tab, elif, id)

    tab.click(role(:tab, "Defects"))
    expect tab.value("Starts at (m)") == "25.50" and tab.is_checked("4 points")
    tab.click("Record defect")
    tab.click("Finish inspection")
    expect is_finished(elif, id) and recorded(elif, id) == ["25.50 4"]
  })
}

test "a score alone stops Finish, until it's discarded" {
  play(() => {
    elif = inspector()
    id = add_roll(elif, "R-1", 50)
    tab = elif.open_tab("/rolls/{id}")
    tab.click("2 points")
    expect_finish_stopped(tab, elif, id)
    tab.click("Discard")
    expect not tab.is_checked("2 points")
    tab.click("Finish inspection")
    expect is_finished(elif, id) and recorded(elif, id).is_empty()
  })
}

test "one press finishes a roll whose form is untouched, or has only another kind" {
  has_kind = each(true, false)
  play(() => {
    elif = inspector()
    id = add_roll(elif, "R-1", 50)
    tab = elif.open_tab("/rolls/{id}")
    if has_kind { tab.type(role(:field, "Kind"), "Hole") }
    tab.click("Finish inspection")
    expect is_finished(elif, id) and recorded(elif, id).is_empty()
  })
}
