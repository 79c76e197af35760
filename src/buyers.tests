import test_tabs { BrowserTab, css }
import server/scenarios
import ../share/grade { Grade }
import ./main { play }
import ./mill { add_buyer, ege, inspector, manager, pazar }

with scenarios

test "an inspector can't see or change a buyer" {
  play(() => {
    (elif, murat) = (inspector(), manager())
    id = add_buyer(murat, ege)
    seen = Seen.of(murat.send(Server.buyers.list())[0])
    expect elif.send(Server.buyers.list()) fails e
      and e.message == "Only a manager can work with buyers, prices and plans."
    expect add_buyer(elif, ege) fails e and e.kind is :forbidden
    expect elif.send(Server.buyers.change(id, Edit.of(ege, pazar))) fails e and e.kind is :forbidden
    expect elif.send(Server.buyers.set_paused(id, true)) fails e and e.kind is :forbidden
    expect elif.send(Server.buyers.delete(seen)) fails e and e.kind is :forbidden
  })
}

test "two buyers can't share a name, and nor can a buyer's grades" {
  play(() => {
    murat = manager()
    _ = add_buyer(murat, ege)
    expect add_buyer(murat, Terms { ..pazar, name: "EGE " }) fails e
      and e.message == "There's already a buyer called Ege."
    twice = Terms { ..pazar, grades: [pazar.grades[0], Grade { ..pazar.grades[0], id: 2 }] }
    expect add_buyer(murat, twice) fails e and e.field == "grades[1].name"
  })
}

test "a manager doesn't overwrite or delete a colleague's change that they haven't seen" {
  play(() => {
    (murat, selin) = (manager(), manager("Selin"))
    id = add_buyer(murat, ege)
    seen = Seen.of(selin.send(Server.buyers.list())[0])
    _ = murat.send(Server.buyers.change(id, Edit.of(ege, pazar)))
    expect selin.send(Server.buyers.change(id, Edit.of(ege, Terms {
      ..ege,
      name: "Ege A.Ş.",
    }))) fails e and e.code == "changed_elsewhere"

    expect selin.send(Server.buyers.delete(seen)) fails e and e.code == "changed_elsewhere"
  })
}

// ## Through the page

fn fill_in(tab: BrowserTab, number: Int, texts: [Str]) {
  for i, text in texts {
    tab.type(css("[aria-label='Grade {number}'] > :nth-child({i + 1}) input"), text)
  }
}

test "a manager enters a buyer's grades, which are listed best first" with test_tabs {
  play(() => {
    tab = manager().open_tab("/")
    tab.click("Buyers")
    expect tab.has_text(css("main"), "There are no buyers yet.")
    tab.click("New buyer")
    tab.type("Buyer's name", "Ege")
    fill_in(tab, 1, ["Second", "5", "0.5", "0"])
    tab.click("Add a grade")
    fill_in(tab, 2, ["second", "22.5", "0.12", "1250.5"])
    expect tab.is_visible("A piece of 22.50 m may have 2 points.")
    tab.click("Add buyer")
    expect tab.texts(css(".field-error")) == ["Enter a price above 0 and up to 1,000,000."]
    fill_in(tab, 1, ["Second", "5", "0.5", "60"])
    tab.click("Add buyer")
    expect tab.texts(css(".field-error")) == ["This grade is listed twice."]
    fill_in(tab, 2, ["First"])
    tab.click("Add buyer")
    expect tab.texts(css("tbody tr"))
      == ["First 22.50 m 0.12 ₺1,250.50", "Second 5.00 m 0.50 ₺60.00"]
  })
}

test "a manager changes a price, pauses the buyer, and deletes them" with test_tabs {
  play(() => {
    murat = manager()
    _ = add_buyer(murat, ege)
    tab = murat.open_tab("/buyers")
    tab.click("Edit Ege")
    expect tab.is_disabled("Remove grade 1")
    tab.type("Price per meter (₺)", "110")
    tab.click("Save")
    expect tab.texts(css("tbody tr")) == ["First 10.00 m 0.10 ₺110.00"]

    tab.click("More for Ege")
    tab.click("Leave out of new plans")
    expect tab.is_visible("Paused")
    tab.click("More for Ege")
    tab.click("Delete buyer")
    tab.click("Delete")
    expect murat.send(Server.buyers.list()).is_empty()
  })
}

test "a manager marks a grade as on order only" with test_tabs {
  play(() => {
    murat = manager()
    _ = add_buyer(murat, ege)
    tab = murat.open_tab("/buyers")
    tab.click("Edit Ege")
    expect not tab.is_checked("On order only")
    tab.click("On order only")
    tab.click("Save")
    expect tab.texts(css("tbody tr")) == ["First On order only 10.00 m 0.10 ₺100.00"]
  })
}

test "an inspector who types the address is told that it's for managers" with test_tabs {
  play(() => {
    tab = inspector().open_tab("/")
    expect not tab.is_visible("Buyers")
    tab.visit("/buyers")
    expect tab.is_visible("Only a manager can work with buyers, prices and plans.")
  })
}
