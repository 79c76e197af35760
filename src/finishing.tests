// An inspection isn't finished past a defect that's typed but not recorded.
import test_tabs { BrowserTab, open_tab, role, wait }
import server/scenarios { TestClient }
import ./history
import ./main { play }
import ./account { sign_in_by_form, signed_in }
import ./mill { MillRoll, add_roll, finish, hole, inspector, open_mill, record, reopen, shown }

with scenarios, test_tabs

const not_recorded =
  "A defect hasn't been recorded. Record it or discard it, under Defects, before you finish."

fn is_finished(who: TestClient, id: Str) -> Bool { shown(who, id).version.stage is :inspected }

// Each reads as "25.50 4".
fn recorded(who: TestClient, id: Str) -> List<Text> {
  shown(who, id).cloth.defects.map(it => "{it.start} {it.points}")
}

fn expect_finish_stopped(tab: BrowserTab, who: TestClient, id: Str) {
  (roll, entries) = (shown(who, id), who.send(Server.history.of_roll(id)).size)
  tab.click("Finish inspection")
  expect shown(who, id) == roll and who.send(Server.history.of_roll(id)).size == entries
  expect tab.is_visible(not_recorded)
}

test "a typed defect stops Finish, on the History tab too, until it's recorded" {
  play(() => {
    elif = inspector()
    id = add_roll(elif, "R-1", 50)
    tab = elif.open_tab("/rolls/{id}")
    tab.type("Starts at (m)", "25.50")
    tab.click("4 points")
    expect_finish_stopped(tab, elif, id)
    tab.click("History")
    expect not tab.is_visible("Record defect")
    expect_finish_stopped(tab, elif, id)

    tab.click(role(:tab, "Defects"))
    expect tab.value("Starts at (m)") == "25.50" and tab.is_checked("4 points")
    tab.click("Record defect")
    tab.click("Finish inspection")
    expect is_finished(elif, id) and recorded(elif, id) == ["25.50 4"]
  })
}

test "a score alone stops Finish, until it's discarded" {
  play(() => {
    elif = inspector()
    id = add_roll(elif, "R-1", 50)
    tab = elif.open_tab("/rolls/{id}")
    tab.click("2 points")
    expect_finish_stopped(tab, elif, id)
    tab.click("Discard defect")
    expect not tab.is_checked("2 points")
    tab.click("Finish inspection")
    expect is_finished(elif, id) and recorded(elif, id).is_empty()
  })
}

test "one press finishes a roll whose form is untouched, or has only another kind" {
  has_kind = each(true, false)
  play(() => {
    elif = inspector()
    id = add_roll(elif, "R-1", 50)
    tab = elif.open_tab("/rolls/{id}")
    if has_kind { tab.type(role(:field, "Kind"), "Hole") }
    tab.click("Finish inspection")
    expect is_finished(elif, id) and recorded(elif, id).is_empty()
  })
}

test "a defect that's typed in another of her tabs stops Finish too, but only for its own roll" {
  play(() => {
    elif = inspector()
    (id, other_id) = (add_roll(elif, "R-1", 50), add_roll(elif, "R-2", 50))
    (first, second) = (elif.open_tab("/rolls/{id}"), elif.open_tab("/rolls/{id}"))
    first.click("2 points")
    expect_finish_stopped(second, elif, id)
    elif.open_tab("/rolls/{other_id}").click("Finish inspection")
    expect is_finished(elif, other_id)

    first.click("Discard defect")
    first.type(role(:field, "Kind"), "Hole")
    second.click("Finish inspection")
    expect is_finished(elif, id)
  })
}

test "a typed defect doesn't follow her to another roll in the same tab" {
  play(() => {
    elif = inspector()
    (id, other_id) = (add_roll(elif, "R-1", 50), add_roll(elif, "R-2", 50))
    tab = elif.open_tab("/rolls/{id}")
    tab.click("2 points")
    tab.click("Rolls")
    tab.click("R-2")
    tab.click("Finish inspection")
    expect is_finished(elif, other_id)
  })
}

test "a note in another of her tabs stops Finish, unless it's only spaces" {
  play(() => {
    elif = inspector()
    (id, noted_id) = (add_roll(elif, "R-1", 50), add_roll(elif, "R-2", 50))
    (first, second) = (elif.open_tab("/rolls/{id}"), elif.open_tab("/rolls/{id}"))
    first.type("Note", "   ")
    second.click("Finish inspection")
    expect is_finished(elif, id)

    for tab in [first, second] { tab.visit("/rolls/{noted_id}") }
    first.type("Note", "Loom oil")
    expect_finish_stopped(second, elif, noted_id)
  })
}

test "a typed defect waits through a sign-out, and a colleague on that browser isn't shown it" {
  play(() => {
    (elif, _) = (inspector(), inspector("Can"))
    id = add_roll(elif, "R-1", 50)
    tab = open_tab("/rolls/{id}")
    sign_in_by_form(tab, "Elif", "a-password")
    tab.type("Starts at (m)", "25.50")
    tab.click("4 points")

    for name in ["Can", "Elif"] {
      tab.click("Sign out")
      sign_in_by_form(tab, name, "a-password")
      tab.click("R-1")
      expect tab.value("Starts at (m)") == if name == "Elif" { "25.50" } else { "" }
      expect tab.is_checked("4 points") == (name == "Elif")
    }

    expect_finish_stopped(tab, elif, id)
  })
}

// ## Whatever comes between the typing and the press

// What the form for a new defect holds. Any text counts, even if it couldn't be recorded.
data Typed { start: Text = "", end: Text = "", has_score: Bool = false, note: Text = "" }

type Entry = start | bad_start | end | score | note
type Detour = history | plan | another_screen | reload | colleague_records | locked_for_a_while
type Step = enter(Entry) | erase_texts | choose_kind | detour(Detour)
type Steps = List<Step> where it.size <= 5

fn enter(tab: BrowserTab, edit typed: Typed, entry: Entry) {
  match entry {
    :start => typed.start = "25.50"
    :bad_start => typed.start = "near the end"
    :end => typed.end = "26"
    :score => typed.has_score = true
    :note => typed.note = "Loom oil"
  }

  tab.click(role(:tab, "Defects"))
  match entry {
    :start | :bad_start => tab.type("Starts at (m)", typed.start)
    :end => tab.type("Ends at (m)", typed.end)
    :score => tab.click("4 points")
    :note => tab.type("Note", typed.note)
  }
}

fn take_detour(tab: BrowserTab, roll: MillRoll, detour: Detour) {
  match detour {
    :history => tab.click("History")
    :plan => tab.click("Cutting plan")
    :another_screen => {
      tab.click("Rolls")
      tab.click("R-1")
    }
    :reload => tab.reload()
    :colleague_records => {
      record(roll.elif, roll.id, [hole(3, 1)])
      wait(1s)
    }
    :locked_for_a_while => {
      finish(roll.elif, roll.id)
      roll.make_plan()
      roll.approve()
      wait(1s)
      roll.withdraw()
      reopen(roll.elif, roll.id)
      wait(1s)
    }
  }
}

// This is an admin's page, which has all three tabs.
fn try_finishing_after(steps: [Step]) {
  mill = open_mill()
  roll = mill.roll(add_roll(mill.elif, "R-1", 50))
  tab = signed_in("admin").open_tab("/rolls/{roll.id}")
  var typed = Typed {}
  for step in steps {
    match step {
      :enter(entry) => enter(tab, edit typed, entry)
      :erase_texts => {
        tab.click(role(:tab, "Defects"))
        for label in ["Starts at (m)", "Ends at (m)", "Note"] { tab.type(label, "") }
        typed = Typed { has_score: typed.has_score }
      }
      :choose_kind => {
        tab.click(role(:tab, "Defects"))
        tab.type(role(:field, "Kind"), "Hole")
      }
      :detour(detour) => take_detour(tab, roll, detour)
    }
  }

  if typed != (Typed {}) {
    expect_finish_stopped(tab, roll.elif, roll.id)
    tab.click(role(:tab, "Defects"))
    expect typed == Typed {
      start: tab.value("Starts at (m)"),
      end: tab.value("Ends at (m)"),
      has_score: tab.is_checked("4 points"),
      note: tab.value("Note"),
    }

    tab.click("Discard defect")
  }

  // The first press after a colleague's change is stopped, to show them that.
  has_news = steps.any(it => it is :detour(:colleague_records | :locked_for_a_while))
  tab.click("Finish inspection")
  if has_news and not is_finished(roll.elif, roll.id) { tab.click("Finish inspection") }
  expect is_finished(roll.elif, roll.id)
}

test "Finish is stopped exactly while the form holds a defect, which is never lost" (steps: Steps) {
  set_time_limit(5m)
  play(() => try_finishing_after(steps))
}

test "no detour loses a score or a note" {
  set_time_limit(5m)
  (entry, detour) = (each(Entry.score, Entry.note), each(Detour.all))
  play(() => try_finishing_after([:enter(entry), :detour(detour)]))
}
