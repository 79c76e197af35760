import tasks
import test_tabs { css, role, wait }
import server/scenarios { TestClient, anonymous, kill, start }
import ./account { signed_in }
import ./defects
import ./history
import ./main { play }
import ./mill {
  Lag, add_roll, delete_roll, hole, inspector, manager, open_mill, record, shown, start_after,
}
import ./people { invited }

const poplin = Tag { number: "R-1", fabric: "Poplin", length: 30.5 }

test "an inspector adds a roll, and everyone sees it" with scenarios, test_tabs {
  play(() => {
    tab = inspector().open_tab("/")
    tab.click("New roll")
    tab.type("Roll number", "R-1")
    tab.type("Fabric", "Poplin")
    tab.type("Length (m)", "0")
    tab.click("Add roll")
    expect tab.is_visible("Enter a length above 0 and up to 1,000 m.")
    tab.type("Length (m)", "30.5")
    tab.click("Add roll")

    office = manager().open_tab("/")
    expect office.texts(css("tbody tr")) == ["R-1 Poplin 30.50 m 0 Being inspected – now"]
    expect not office.is_visible("New roll")
  })
}

test "a manager or a stranger can't add a roll" with scenarios {
  play(() => {
    expect manager().send(Server.rolls.add(poplin)) fails e
      and e.message == "Only an inspector can change what's recorded about a roll."
    expect anonymous().send(Server.rolls.add(poplin)) fails e and e.kind is :signed_out
  })
}

test "a roll's number can't be used again, however it's typed" with scenarios {
  play(() => {
    elif = inspector()
    _ = elif.send(Server.rolls.add(Tag { ..poplin, number: "IŞIK-1" }))
    for number in ["IŞIK-1", " ışık-1 ", "isik-1"] {
      again = Tag { ..poplin, number: RollNumber.of(number) else panic("that's a number") }
      expect elif.send(Server.rolls.add(again)) fails e
        and e.message == "There's already a roll IŞIK-1."
    }
  })
}

test "a roll's number can't be used again with a doubled or a pasted space" with scenarios {
  play(() => {
    elif = inspector()
    _ = add_roll(elif, "R 2", 30)
    expect add_roll(elif, "R  2", 30) fails e and e.message == "There's already a roll R 2."
    expect add_roll(elif, "R 2\u{a0}", 30) fails e and e.message == "There's already a roll R 2."
  })
}

test "a roll is added once, even if it's sent again after a restart" with scenarios {
  play(() => {
    elif = inspector()
    same_call = elif.with_header("idempotency-key", "k1")
    id = same_call.send(Server.rolls.add(poplin))
    kill()
    start([])
    expect same_call.send(Server.rolls.add(poplin)) == id
  })
}

test "an inspector corrects a roll's tag, but not so that a defect falls off"
    with scenarios, test_tabs {
  play(() => {
    elif = inspector()
    (id, _) = (add_roll(elif, "R-1", 30.5), add_roll(elif, "R-2", 20))
    record(elif, id, [hole(29, 1)])
    tab = elif.open_tab("/rolls/{id}")
    tab.click("More")
    tab.click("Edit number, fabric or length")
    tab.type("Roll number", "r-2")
    tab.click("Save")
    expect tab.is_visible("There's already a roll R-2.")
    tab.type("Roll number", "r-1")
    tab.type("Length (m)", "28.99")
    tab.click("Save")
    expect tab.is_visible("A defect is recorded past 28.99 m. Correct that first.")
    tab.type("Length (m)", "29")
    tab.click("Save")
    expect tab.is_visible("Roll r-1") and tab.is_visible("29.00 m · Poplin")
  })
}

test "an inspector finishes an inspection, reopens it, and deletes another roll"
    with scenarios, test_tabs {
  play(() => {
    elif = inspector()
    id = add_roll(elif, "R-1", 30.5)
    tab = elif.open_tab("/rolls/{id}")
    tab.click("Finish inspection")
    expect shown(elif, id).version.stage is :inspected
    tab.click("Reopen inspection")
    expect shown(elif, id).version.stage is :inspecting
    delete_roll(signed_in("admin"), id)

    slip = add_roll(elif, "R-2", 30.5)
    tab.visit("/rolls/{slip}")
    tab.click("More")
    tab.click("Delete roll")
    tab.click("Delete")
    expect tab.address() == "/" and tab.is_visible("No rolls have been recorded yet.")
    expect elif.send(Server.history.of_roll(slip)).is_empty()
    tab.visit("/rolls/{slip}")
    expect tab.is_visible("There's no such roll. It may have been deleted.")
  })
}

test "a roll isn't finished or deleted by a manager, or from a screen that's behind"
    with scenarios {
  play(() => {
    (elif, murat) = (inspector(), manager())
    id = add_roll(elif, "R-1", 30.5)
    seen = Seen.of(shown(elif, id).version)
    decisions = [Server.rolls.finish(seen), Server.rolls.reopen(seen), Server.rolls.delete(seen)]
    for decision in decisions { expect murat.send(decision) fails e and e.kind is :forbidden }
    record(elif, id, [hole(7, 1)])  // on another screen
    for decision in decisions {
      expect elif.send(decision) fails e and e.code == "changed_elsewhere"
    }
  })
}

test "a late Finish doesn't undo a colleague's reopening" with scenarios {
  play(() => {
    (elif, can) = (inspector(), inspector("Can"))
    id = add_roll(elif, "R-1", 30.5)
    late = Server.rolls.finish(Seen.of(shown(elif, id).version))
    can.send(late)
    mill.reopen(can, id)
    expect elif.send(late) fails e and e.code == "changed_elsewhere"
  })
}

test "a roll isn't deleted by someone who hasn't seen its corrected tag" with scenarios {
  play(() => {
    elif = inspector()
    id = elif.send(Server.rolls.add(poplin))
    seen = Seen.of(shown(elif, id).version)
    correction = Edit.of(poplin, Tag { ..poplin, fabric: "Twill" })
    _ = inspector("Can").send(Server.rolls.correct(id, correction))
    deleting = Server.rolls.delete(seen)
    expect signed_in("admin").send(deleting) fails e and e.code == "changed_elsewhere"
    expect elif.send(deleting) fails e and e.message == ask_an_admin
  })
}

test "a correction doesn't undo a colleague's new length unseen" with scenarios {
  play(() => {
    elif = inspector()
    id = elif.send(Server.rolls.add(poplin))
    remeasured = Tag { ..poplin, length: 28 }
    _ = inspector("Can").send(Server.rolls.correct(id, Edit.of(poplin, remeasured)))
    late = Server.rolls.correct(id, Edit.of(poplin, Tag { ..poplin, fabric: "Twill" }))
    expect elif.send(late) fails e and e.code == "changed_elsewhere"
    expect shown(elif, id).tag == remeasured
  })
}

// ## Deleting

const ask_an_admin = "You can only delete a roll that you alone have worked on, and that has never been finished. Ask an admin."

fn is_offered_delete(who: TestClient, id: Str) -> Bool {
  tab = who.open_tab("/rolls/{id}")
  expect tab.is_visible("Roll {shown(who, id).tag.number}")
  if tab.is_visible("More") { tab.click("More") }
  tab.is_visible("Delete roll")
}

test "an inspector deletes her own slip, but not a colleague's" with scenarios, test_tabs {
  play(() => {
    (ayse, elif) = (inspector("Ayse"), inspector())
    id = add_roll(ayse, "R-1", 30)
    record(ayse, id, [hole(7, 4)])
    expect delete_roll(elif, id) fails e and e.kind is :forbidden and e.message == ask_an_admin
    expect not is_offered_delete(elif, id)
    expect is_offered_delete(ayse, id)
    delete_roll(ayse, id)
    expect add_roll(elif, "R-1", 20) succeeds
  })
}

test "only an admin deletes a roll that two have worked on" with scenarios, test_tabs {
  play(() => {
    (ayse, elif, admin) = (inspector("Ayse"), inspector(), signed_in("admin"))
    id = add_roll(ayse, "R-2", 30)
    record(elif, id, [hole(7, 4)])
    elif.send(Server.defects.remove(id, Seen.of(shown(elif, id).cloth.defects[0])))
    for who in [ayse, elif] {
      expect delete_roll(who, id) fails e and e.message == ask_an_admin
      expect not is_offered_delete(who, id)
    }

    expect is_offered_delete(admin, id)
    delete_roll(admin, id)
    expect shown(ayse, id) fails e and e.kind is :not_found
  })
}

test "reopening an inspection doesn't make its roll deletable again" with scenarios, test_tabs {
  play(() => {
    ayse = inspector("Ayse")
    id = add_roll(ayse, "R-3", 30)
    mill.finish(ayse, id)
    mill.reopen(ayse, id)
    expect delete_roll(ayse, id) fails e and e.message == ask_an_admin
    expect not is_offered_delete(ayse, id)
    expect ayse.send(Server.history.of_roll(id)).map(it => it.what)
      == [:reopened, :finished, :added(30)]
    expect delete_roll(signed_in("admin"), id) succeeds
  })
}

test "nobody deletes a planned roll, or is offered that" with scenarios, test_tabs {
  set_time_limit(120s)
  is_approved = each(false, true)
  play(() => {
    (roll, admin) = (open_mill().flawed_roll(), signed_in("admin"))
    roll.make_plan()
    if is_approved { roll.approve() }
    for who in [roll.elif, roll.murat, admin] { expect not is_offered_delete(who, roll.id) }
    for who in [roll.elif, admin] {
      expect delete_roll(who, roll.id) fails e
        and e.message == "A manager has planned this roll, so it can't be deleted."
    }
  })
}

test "an inspector is told to ask an admin if a colleague joins in before she confirms"
    with scenarios, test_tabs {
  play(() => {
    (ayse, elif) = (inspector("Ayse"), inspector())
    id = add_roll(ayse, "R-1", 30)
    tab = ayse.open_tab("/rolls/{id}")
    tab.click("More")
    tab.click("Delete roll")
    record(elif, id, [hole(7, 4)])
    wait(3s)
    tab.click("Delete")
    expect tab.is_visible(
      "You can no longer delete this roll. If it hasn't been planned, ask an admin."
    )
    expect shown(ayse, id).cloth.points() == 4
  })
}

test "an inspector who has become a manager can't delete her own roll" with scenarios {
  play(() => {
    (ayse, ayse_id) = invited("Ayse")
    id = add_roll(ayse, "R-1", 30)
    signed_in("admin").send(Server.people.set_role(ayse_id, :manager))
    expect not shown(ayse, id).may_delete
    expect delete_roll(ayse, id) fails e and e.kind is :forbidden
  })
}

test "a deletion never takes a defect that a colleague records at the same time" (lags: [Lag; 2])
    with scenarios {
  set_time_limit(120s)
  play(() => {
    callers = [inspector("Ayse"), inspector()]
    id = add_roll(callers[0], "R-1", 30)
    requests = [
      Server.rolls.delete(Seen.of(shown(callers[0], id).version)),
      Server.defects.add(id, hole(7, 4)),
    ]
    statuses = simulate(only: [], () => tasks.map_index(2, i => {
      start_after(lags[i])
      callers[i].post_call(requests[i]).status()
    }))

    names = callers[1].send(Server.history.of_roll(id)).map(it => it.name)
    expect (statuses == [200, 404] and names.is_empty())
      or (statuses == [403, 200] and names == ["Elif", "Ayse"])
  })
}
