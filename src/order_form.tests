// "Edit order" keeps what's typed, and saves all of it or none, whatever colleagues do meanwhile.
import calls { Edit }
import test_tabs { BrowserTab, becomes_true, css, open_blank_tab, wait }
import server/scenarios
import ../share/grade { Grade }
import ./account { sign_in_by_form }
import ./buyers { Terms }
import ./main { play }
import ./mill { Mill, MillRoll, add_buyer, ege_on_order, manager, open_mill_for_orders }
import ./order { OrderTerms }
import ./orders

with scenarios, test_tabs

const price = "Price per meter (₺)"
const take_back = "Use saved number, buyer, grade and fabric"
const is_locked = "Order E-1 has 50.00 m filled, so only its price and its meters can be changed."

fn errors(tab: BrowserTab) -> List<Text> { tab.texts(css(".form-error, .field-error")) }

// Selin has the form for E-1 open, which wants 70 m at 120. Murat can approve a 50 m roll for it.
// Her list has one order to a page, so any new one moves E-1 off it.
data Scene { mill: Mill, order_id: Text, roll: MillRoll, tab: BrowserTab }

fn start_editing() -> Scene {
  mill = open_mill_for_orders()
  first = ege_on_order.grades[0]
  two_grades = Terms { name: "Ege", grades: [first, Grade { ..first, id: 2, name: "Second" }] }
  _ = mill.murat.send(Server.buyers.change(mill.ege_id, Edit.of(ege_on_order, two_grades)))
  order_id = mill.add_order("E-1", 70)
  roll = mill.planned_roll("R-1", 50)
  tab = manager("Selin").open_tab("/orders?page_size=1")
  tab.click("Edit E-1")
  Scene { mill, order_id, roll, tab }
}

test "an approval leaves a typed fabric, and nothing is saved until she takes that back" {
  play(() => {
    Scene { mill, order_id, roll, tab } = start_editing()
    tab.type("Fabric", "Gabardine")
    tab.type(price, "200")
    roll.approve()
    wait(1s)
    expect tab.value("Fabric") == "Gabardine" and tab.value(price) == "200"
    for _ in 0..2 {
      tab.click("Save")
      expect errors(tab) == [is_locked] and mill.order(order_id).terms == mill.terms("E-1", 70)
      wait(1s)
    }

    tab.click(take_back)
    expect tab.value("Fabric") == "Poplin" and tab.value(price) == "200"
    tab.click("Save")
    order = mill.order(order_id)
    expect order.terms == mill.terms("E-1", 70, 200) and order.filled == 50
  })
}

test "an approval locks all but the price and the meters in an open form" {
  play(() => {
    Scene { mill, order_id, roll, tab } = start_editing()
    tab.type("Order number", "E-9")
    tab.type("Meters wanted", "49.99")
    roll.approve()
    expect becomes_true(5s, () => tab.is_disabled("Fabric"))
    expect tab.value("Order number") == "E-9" and tab.is_disabled("Buyer")
    wait(1s)
    tab.click(take_back)
    expect tab.value("Order number") == "E-1"
    tab.click("Save")
    expect tab.texts(css(".field-error"))
      == ["Order E-1 has 50.00 m filled, so it can't want less."]
    tab.type("Meters wanted", "50")
    tab.click("Save")
    order = mill.order(order_id)
    expect order.filled == 50 and order.left == 0
    expect order.latest_rolls.map(it => "{it.number} {it.length}") == ["R-1 50.00"]
  })
}

test "another spelling of a locked fabric stops Save too" {
  play(() => {
    Scene { mill, order_id, roll, tab } = start_editing()
    tab.type("Fabric", "poplin")
    tab.type(price, "200")
    roll.approve()
    wait(1s)
    expect tab.is_visible("It has 50.00 m filled, so only its price and its meters can be changed.")
    tab.click("Save")
    expect errors(tab) == [is_locked] and mill.order(order_id).terms == mill.terms("E-1", 70)
    wait(1s)
    tab.click(take_back)
    tab.click("Save")
    expect mill.order(order_id).terms == mill.terms("E-1", 70, 200)
  })
}

test "a price or meters that can't be read are no locked edit, and outlast taking one back" {
  field = each(price, "Meters wanted")
  play(() => {
    Scene { roll, tab, .. } = start_editing()
    tab.type("Order number", "E-9")
    tab.type(field, "lots")
    roll.approve()
    wait(1s)
    tab.click(take_back)
    expect tab.value("Order number") == "E-1" and tab.value(field) == "lots"
    expect not tab.is_visible(take_back)
  })
}

test "a locked edit is taken back in a Turkish browser too, whatever the grade's id" {
  play(() => {
    mill = open_mill_for_orders()
    grade = Grade { ..ege_on_order.grades[0], id: 1 << 50 }
    buyer_id = add_buyer(mill.murat, Terms { name: "Bursa", grades: [grade] })
    terms = OrderTerms { ..mill.terms("B-1", 1_070.5, 1_200.5), buyer_id, grade_id: grade.id }
    order_id = mill.murat.send(Server.orders.add(terms))
    roll = mill.planned_roll("R-1", 50)
    tab = open_blank_tab()
    tab.set_language("tr")
    tab.visit("/orders")
    sign_in_by_form(tab, "Murat", "a-password")
    tab.click("Edit B-1")
    tab.type("Buyer", "Pazar")
    tab.type(price, "1300,25")
    roll.approve()
    wait(1s)
    tab.click(take_back)
    expect tab.value("Grade") == "{grade.id}" and not tab.is_visible(take_back)
    tab.click("Save")
    expect mill.order(order_id).terms == OrderTerms { ..terms, price: 1_300.25 }
  })
}

test "all that she typed is saved once the approval is withdrawn" {
  play(() => {
    Scene { mill, order_id, roll, tab } = start_editing()
    tab.type("Fabric", "Gabardine")
    tab.type(price, "200")
    roll.approve()
    wait(1s)
    roll.withdraw()
    wait(1s)
    expect tab.value("Fabric") == "Gabardine" and tab.value(price) == "200"
    tab.click("Save")
    expect mill.order(order_id).terms
      == OrderTerms { ..mill.terms("E-1", 70, 200), fabric: "Gabardine" }
  })
}

test "an approval doesn't stop a new price" {
  play(() => {
    Scene { mill, order_id, roll, tab } = start_editing()
    tab.type(price, "200")
    roll.approve()
    wait(1s)
    expect not tab.is_visible(take_back)
    tab.click("Save")
    expect mill.order(order_id).terms == mill.terms("E-1", 70, 200)
  })
}

test "the form follows its order to another page of the list" {
  is_added_first = each(true, false)
  play(() => {
    mill = open_mill_for_orders()
    id = mill.add_order("E-1", 70)
    for number in 2..=25 { _ = mill.add_order("E-{number}", 70) }
    tab = manager("Selin").open_tab("/orders")
    tab.click("Edit E-1")
    tab.type("Meters wanted", "90")
    for adds in [is_added_first, not is_added_first] {
      if adds {
        _ = mill.add_order("E-26", 70)
      } else {
        mill.change_order(id, it => OrderTerms { ..it, price: 130 })
      }

      wait(1s)
    }

    expect not tab.is_visible("Edit E-1")
    expect tab.value(price) == "130.00" and tab.value("Meters wanted") == "90"
    tab.click("Save")
    expect mill.order(id).terms == mill.terms("E-1", 70, 130)
    wait(1s)
    tab.click("Save")
    expect mill.order(id).terms == mill.terms("E-1", 90, 130)
  })
}

test "an order that's closed, and so moves off the page, keeps its form but isn't saved" {
  play(() => {
    mill = open_mill_for_orders()
    (_, id) = (mill.add_order("E-1", 70), mill.add_order("E-2", 70))
    tab = manager("Selin").open_tab("/orders?page_size=1")
    tab.click("Edit E-2")
    tab.type(price, "200")
    mill.close_order(id)
    wait(1s)
    expect tab.texts(css("tbody strong"))[0] == "E-1"
    tab.click("Save")
    expect errors(tab) == ["Order E-2 has been closed."]
    expect tab.value(price) == "200" and mill.order(id).terms.price == 120
  })
}

test "a form whose order is on the page waits for nothing more" {
  play(() => {
    Scene { mill, order_id, tab, .. } = start_editing()
    tab.click("Cancel")
    tab.set_network(:late_reply(10s), only: "orders/one", optional: true)
    tab.click("Edit E-1")
    tab.type(price, "200")
    tab.click("Save")
    expect mill.order(order_id).terms.price == 200
  })
}

test "a form doesn't go back to an old price while its moved order is being fetched" {
  play(() => {
    Scene { mill, order_id, tab, .. } = start_editing()
    mill.change_order(order_id, it => OrderTerms { ..it, price: 130 })
    wait(1s)
    tab.set_network(:late_reply(10s), only: "orders/one")
    _ = mill.add_order("E-2", 70)
    wait(1s)
    expect not tab.is_visible("Edit E-1") and tab.value(price) == "130.00"
  })
}

test "nor does it go back when its order leaves the page a second time" {
  play(() => {
    Scene { mill, order_id, tab, .. } = start_editing()
    newer_id = mill.add_order("E-2", 70)
    wait(1s)
    mill.close_order(newer_id)
    mill.change_order(order_id, it => OrderTerms { ..it, price: 130 })
    wait(1s)
    expect tab.texts(css("tbody strong"))[0] == "E-1"
    tab.set_network(:late_reply(10s), only: "orders/one")
    _ = mill.add_order("E-3", 70)
    wait(1s)
    expect tab.texts(css("tbody strong"))[0] == "E-3" and tab.value(price) == "130.00"
  })
}

// ## Against a model

type Entry = number | buyer | grade | fabric | no_fabric | price
type Step = enter(Entry) | take_back | approve_or_withdraw | add_order | change_meters
type Steps = List<Step> where it.size <= 6

// The form's texts. A select has its option's value.
data Shown { number: Text, buyer: Text, grade: Text, fabric: Text, price: Text, wanted: Text }

fn Shown.new(terms: OrderTerms) -> Shown {
  Shown {
    number: terms.number,
    buyer: terms.buyer_id,
    grade: "{terms.grade_id}",
    fabric: terms.fabric,
    price: "{terms.price}",
    wanted: "{terms.wanted}",
  }
}

fn shown_in(tab: BrowserTab) -> Shown {
  Shown {
    number: tab.value("Order number"),
    buyer: tab.value("Buyer"),
    grade: tab.value("Grade"),
    fabric: tab.value("Fabric"),
    price: tab.value(price),
    wanted: tab.value("Meters wanted"),
  }
}

fn enter(scene: Scene, edit given: Shown, entry: Entry) {
  tab = scene.tab
  match entry {
    :number => {
      tab.type("Order number", "E-9")
      given.number = "E-9"
    }
    :buyer => {
      tab.type("Buyer", "Pazar")
      (given.buyer, given.grade) = (copy scene.mill.pazar_id, "1")
    }
    :grade => if given.buyer == scene.mill.ege_id {
      tab.type("Grade", "Second")
      given.grade = "2"
    }
    :fabric | :no_fabric => {
      given.fabric = if entry is :fabric { "Gabardine" } else { "" }
      tab.type("Fabric", given.fabric)
      tab.focus(price)  // This closes the suggestions, which may cover a button.
    }
    :price => {
      tab.type(price, "200.50")
      given.price = "200.50"
    }
  }
}

fn save_after(steps: [Step]) {
  scene = start_editing()
  Scene { mill, order_id, roll, tab } = scene
  var saved = Shown(mill.order(order_id).terms), is_filled = false
  var given = Shown { ..saved, price: "150.25" }
  tab.type(price, given.price)
  for number, step in steps {
    taken_back = Shown { ..saved, price: given.price, wanted: given.wanted }
    match step {
      :enter(entry) if entry is :price or not is_filled => enter(scene, edit given, entry)
      :approve_or_withdraw => {
        if is_filled {
          roll.withdraw()
        } else {
          roll.make_plan()
          roll.approve()
        }

        is_filled = not is_filled
        wait(1s)
      }
      :take_back if is_filled and given != taken_back => {
        tab.click(take_back)
        given = taken_back
      }
      :add_order => {
        _ = mill.add_order("New {number}", 70, 100)
        wait(1s)
        expect not tab.is_visible("Edit E-1")
      }
      :change_meters => {
        mill.change_order(order_id, it => OrderTerms { ..it, wanted: it.wanted + 1 })
        saved = Shown(mill.order(order_id).terms)
        given.wanted = saved.wanted
        wait(1s)
      }
      else => {}
    }

    expect shown_in(tab) == given and tab.is_disabled("Fabric") == is_filled
  }

  tab.click("Save")
  refusal = if is_filled
      and given != (Shown { ..saved, price: given.price, wanted: given.wanted }) {
    is_locked
  } else if given.fabric.is_empty() {
    "Enter a fabric of up to 80 characters."
  } else {
    // A colleague's change stops one press, to show it.
    if steps.has(:change_meters) {
      expect Shown(mill.order(order_id).terms) == saved
      wait(1s)
      tab.click("Save")
    }

    expect Shown(mill.order(order_id).terms) == given and not tab.is_visible("Save")
    return
  }

  expect errors(tab) == [refusal]
  expect shown_in(tab) == given and Shown(mill.order(order_id).terms) == saved
}

test "the form keeps all that it's given, and Save saves all of that or none" (steps: Steps) {
  set_time_limit(5m)
  play(() => save_after(steps))
}

test "each field that an approval locks keeps its entry, and stops Save" {
  set_time_limit(5m)
  entry = each(Entry.all)
  play(() => save_after([:enter(entry), :approve_or_withdraw]))
}

test "an approval and a withdrawal reach a form whose order is on another page" {
  set_time_limit(5m)
  last = each(Step.take_back, Step.approve_or_withdraw)
  play(() => save_after([:enter(:fabric), :add_order, :approve_or_withdraw, last]))
}
