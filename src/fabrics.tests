import test_server { NetworkMode, every_time }
import test_tabs { BrowserTab, becomes_true, css, wait }
import extra/data_table { Query }
import server/scenarios { TestClient, anonymous }
import ./account { signed_in }
import ./main { play }
import ./mill { Mill, add_roll, correct_fabric, delete_roll, inspector, open_mill_for_orders }
import ./order { OrderFabric, OrderTerms }
import ./state { Fabric }
import ./orders
import ./overview

with scenarios

fn suggested(who: TestClient) -> List<Text> { who.send(Server.fabrics.in_use()) }

// Returns the new rolls' ids.
fn add_rolls(who: TestClient, fabrics: [Fabric]) -> List<Text> {
  List.filled_by(fabrics.size, i => add_roll(who, "R-{i + 1}", 50, fabrics[i]))
}

// Returns the new order's id.
fn order_fabric(mill: Mill, number: Str, fabric: OrderFabric) -> Text {
  mill.murat.send(Server.orders.add(OrderTerms { ..mill.terms(number, 70), fabric }))
}

test "spellings that count as the same give one suggestion, and blank ones none" {
  play(() => {
    elif = inspector()
    expect suggested(elif).is_empty()
    _ = add_rolls(elif, [
      " ",
      "\u{a0}",
      "\u{301}",
      "\u{200b}",
      "Işık  bezi",
      "ISIK BEZİ ",
      "isik\u{a0}be\u{200b}zi",
    ])
    expect suggested(elif) == ["Işık  bezi"]
    expect suggested(anonymous()) fails e and e.kind is :signed_out
  })
}

test "an inspector is suggested nothing of an order, not even its spelling" {
  play(() => {
    mill = open_mill_for_orders()
    _ = add_rolls(mill.elif, ["poplin"])
    _ = (order_fabric(mill, "E-1", "Poplin"), order_fabric(mill, "E-2", "Gabardine"))
    expect suggested(mill.elif) == ["poplin"]
    expect suggested(each(mill.murat, signed_in("admin"))) == ["Gabardine", "Poplin"]
  })
}

// ## Against a model

// Spellings of one fabric share a rank, which is its place in the alphabet.
table Spelling | text: Str | rank: Int {
  cuha         | "Çuha"    | 0
  plain_cuha   | " cuha"   | 0
  denim        | "denim"   | 1
  loud_denim   | "DENİM"   | 1
  poplin       | "Poplin"  | 2
  quiet_poplin | "poplin " | 2
}

type Step =
  | add_roll(Spelling?)
  | correct_roll(u8, Spelling?)
  | delete_roll(u8)
  | add_order(Spelling)
  | change_order(u8, Spelling)
  | close_order(u8)

type Steps = List<Step> where it.size <= 12

// A roll or an open order.
data Use { id: Text, spelling: Spelling? }

fn first_spellings(uses: [Use]) -> List<Text> {
  spellings = uses.filter_map(it => it.spelling)
  [0, 1, 2].filter_map(
    rank => spellings.first_where(it => it.rank == rank).map(it => Text(it.text))
  )
}

test "the suggestions follow every change to the rolls and the orders" (steps: Steps) {
  set_time_limit(120s)
  play(() => {
    (mill, admin) = (open_mill_for_orders(), signed_in("admin"))
    var on_rolls = List<Use>(), on_orders = List<Use>()
    for number, step in steps {
      match step {
        :add_roll(spelling) => {
          id = add_roll(mill.elif, "R-{number}", 50, spelling?.text else "")
          on_rolls.push(Use { id, spelling })
        }
        :correct_roll(at, spelling) if not on_rolls.is_empty() => {
          edit roll = on_rolls[Int(at) % on_rolls.size]
          correct_fabric(mill.elif, roll.id, spelling?.text else "")
          roll.spelling = spelling
        }
        :delete_roll(at) if not on_rolls.is_empty() =>
          delete_roll(admin, on_rolls.remove(Int(at) % on_rolls.size).id)
        :add_order(spelling) =>
          on_orders.push(Use { id: order_fabric(mill, "E-{number}", spelling.text), spelling })
        :change_order(at, spelling) if not on_orders.is_empty() => {
          edit order = on_orders[Int(at) % on_orders.size]
          mill.change_order(order.id, it => OrderTerms { ..it, fabric: spelling.text })
          order.spelling = spelling
        }
        :close_order(at) if not on_orders.is_empty() =>
          mill.close_order(on_orders.remove(Int(at) % on_orders.size).id)
        else => {}
      }

      expect suggested(mill.murat) == first_spellings(on_orders + on_rolls)
      expect suggested(mill.elif) == first_spellings(on_rolls)
    }
  })
}

// ## Through the page

fn options(tab: BrowserTab) -> List<Text> { tab.texts(css("[role=option]")) }

fn options_for(tab: BrowserTab, typed: Str) -> List<Text> {
  tab.type("Fabric", typed)
  options(tab)
}

fn pick(tab: BrowserTab, fabric: Str) { tab.click(css("[role=option]", text: fabric)) }

// Opens the form, and fills in all but the fabric.
fn new_roll_form(who: TestClient, number: Str = "New") -> BrowserTab {
  tab = who.open_tab("/")
  tab.click("New roll")
  tab.type("Roll number", number)
  tab.type("Length (m)", "50")
  tab
}

fn edit_roll_form(who: TestClient, id: Str) -> BrowserTab {
  tab = who.open_tab("/rolls/{id}")
  tab.click("More")
  tab.click("Edit number, fabric or length")
  tab
}

// Oldest first, each as "R-1=Poplin".
fn saved_rolls(who: TestClient) -> List<Text> {
  rows = who.send(Server.overview.list(Query { sort: "added_at" })).page.rows
  rows.map(row => "{row.number}={row.fabric}")
}

test "the New roll form suggests each fabric once, and typing narrows them" with test_tabs {
  play(() => {
    elif = inspector()
    _ = add_rolls(elif, ["Poplin", "POPLİN", "denim", "Denim", "Çuha", ""])
    tab = new_roll_form(elif)
    tab.click("Fabric")
    expect options(tab) == ["Çuha", "denim", "Poplin"]
    expect options_for(tab, "PO") == ["Poplin"]
    expect options_for(tab, "cu") == ["Çuha"]
  })
}

test "a stray space or the width of a gap hides no fabric" with test_tabs {
  play(() => {
    elif = inspector()
    _ = add_rolls(elif, ["Cotton  twill", "Cotton twill", "Poplin"])
    tab = new_roll_form(elif)
    for typed in ["cotton t", "Cotton twill"] { expect options_for(tab, typed) == ["Cotton twill"] }
    expect options_for(tab, "cottont").is_empty()
    for typed in [" pop", "poplin "] { expect options_for(tab, typed) == ["Poplin"] }
    tab.press("enter")
    expect saved_rolls(elif)[3] == "New=poplin "
  })
}

test "a pick only fills the field, and a roll may have any other fabric, or none" with test_tabs {
  play(() => {
    elif = inspector()
    _ = add_rolls(elif, ["Poplin"])
    picked = new_roll_form(elif, "R-2")
    picked.type("Fabric", "pop")
    picked.press("arrowdown")
    picked.press("enter")
    expect picked.value("Fabric") == "Poplin" and saved_rolls(elif) == ["R-1=Poplin"]
    picked.click("Add roll")

    typed = new_roll_form(elif, "R-3")
    expect options_for(typed, "Pop") == ["Poplin"]
    typed.click("Add roll")
    new_roll_form(elif, "R-4").click("Add roll")
    expect saved_rolls(elif) == ["R-1=Poplin", "R-2=Poplin", "R-3=Pop", "R-4="]
  })
}

test "a correction is the same picked as typed, and takes the misspelling away" with test_tabs {
  is_picked = each(true, false)
  play(() => {
    mill = open_mill_for_orders()
    _ = add_rolls(mill.elif, ["Poplin"])
    roll = mill.planned_roll("R-2", 50, "Popiln")
    tab = edit_roll_form(mill.elif, roll.id)
    tab.click("Fabric")
    expect options(tab) == ["Popiln", "Poplin"]
    if is_picked { pick(tab, "Poplin") } else { expect options_for(tab, "Poplin") == ["Poplin"] }
    tab.click("Save")
    expect roll.approve() fails e and e.message.starts_with("An inspector has changed this roll")
    tab.click("History")
    expect tab.texts(css(".timeline span"))[0] == "Elif relabeled the roll as “R-2 Poplin”."
    expect options_for(new_roll_form(mill.elif), "pop") == ["Poplin"]
  })
}

test "the New order form spells a fabric as its oldest open order does" with test_tabs {
  play(() => {
    mill = open_mill_for_orders()
    _ = add_rolls(mill.elif, ["poplin"])
    first = order_fabric(mill, "E-1", "Poplin")
    second = order_fabric(mill, "E-2", "Gabardine")
    third = order_fabric(mill, "E-3", "GABARDINE")
    tab = mill.murat.open_tab("/orders")
    tab.click("New order")
    tab.click("Fabric")
    expect options(tab) == ["Gabardine", "Poplin"]
    mill.close_order(second)
    expect becomes_true(5s, () => options(tab) == ["GABARDINE", "Poplin"])
    mill.close_order(first)
    mill.close_order(third)
    expect becomes_true(5s, () => options(tab) == ["poplin"])
  })
}

test "an admin picks an order's fabric for its first roll, which then goes to it" with test_tabs {
  play(() => {
    (mill, admin) = (open_mill_for_orders(), signed_in("admin"))
    _ = order_fabric(mill, "E-1", "Gabardine")
    expect options_for(new_roll_form(mill.elif), "gab").is_empty()

    tab = new_roll_form(admin)
    tab.type("Fabric", "gab")
    pick(tab, "Gabardine")
    tab.click("Add roll")
    tab.click("Finish inspection")
    roll = mill.roll(admin.send(Server.overview.list(Query {})).page.rows[0].id)
    roll.make_plan()
    expect roll.cuts() == "0.00-50.00 E-1 = 6000.00"
  })
}

fn twills(first: Int, last: Int) -> List<Fabric> {
  List.filled_by(last - first + 1, i => Fabric("Twill {(first + i).zero_pad(2)}"))
}

test "the first 20 that match are shown, and a deleted roll's fabric goes" with test_tabs {
  play(() => {
    elif = inspector()
    ids = add_rolls(elif, twills(1, 25))
    tab = new_roll_form(elif)
    expect options_for(tab, "twill") == twills(1, 20)
    expect options_for(tab, "twill 2") == twills(20, 25)
    delete_roll(signed_in("admin"), ids[24])
    expect becomes_true(5s, () => options(tab) == twills(20, 24))
  })
}

test "a fabric that's typed whole is shown, though 20 longer ones come before it" with test_tabs {
  play(() => {
    elif = inspector()
    _ = add_rolls(elif, twills(1, 25).map(it => Fabric("Cotton {it}")) + ["Twill"])
    first_20 = twills(1, 20).map(it => "Cotton {it}")
    tab = new_roll_form(elif)
    expect options_for(tab, "twil") == first_20
    expect options_for(tab, "twill ") == first_20[..19] + ["Twill"]
  })
}

test "a long suggestion fits a phone" with test_tabs {
  play(() => {
    elif = inspector()
    _ = add_rolls(elif, [
      "Cotton poplin with a long description of its weave and its finish, 150 cm wide",
    ])
    tab = new_roll_form(elif)
    tab.resize(390, 800)
    expect options_for(tab, "150").size == 1
    expect not tab.overflows_horizontally(css("[role=option]"))
    expect not tab.overflows_horizontally(css("[role=listbox]"))
  })
}

// ## What's typed stays

test "typed text isn't replaced by Enter, by leaving the field or by a hover" with test_tabs {
  set_time_limit(120s)
  way = each("enter", "hover", "tab", "escape")
  play(() => {
    elif = inspector()
    _ = add_rolls(elif, ["Poplin"])
    tab = new_roll_form(elif)

    // Even text that counts as the same as a suggestion keeps its own spelling.
    expect options_for(tab, "POPLİN") == ["Poplin"]
    match way {
      "hover" => tab.hover(css("[role=option]"))
      "tab" | "escape" => {
        tab.press("arrowdown")
        tab.press(way)
      }
      else => {}
    }

    tab.press("enter")
    expect saved_rolls(elif) == ["R-1=Poplin", "New=POPLİN"]
  })
}

test "a colleague's roll changes the suggestions, but not the text or the choice" with test_tabs {
  play(() => {
    (elif, can) = (inspector(), inspector("Can"))
    _ = add_rolls(can, ["Poplin"])
    tab = new_roll_form(elif)
    tab.type("Fabric", "pop")
    tab.press("arrowdown")
    _ = add_roll(can, "R-2", 50, "Fine poplin")
    expect becomes_true(5s, () => options(tab) == ["Fine poplin", "Poplin"])
    expect tab.value("Fabric") == "pop"
    tab.press("enter")
    expect tab.value("Fabric") == "Poplin"
  })
}

test "a pick doesn't overwrite a colleague's correction unseen, nor is it replaced" with test_tabs {
  play(() => {
    (elif, can) = (inspector(), inspector("Can"))
    ids = add_rolls(elif, ["Poplin", "Popiln"])
    tab = edit_roll_form(elif, ids[1])
    tab.click("Fabric")
    pick(tab, "Poplin")
    correct_fabric(can, ids[1], "Denim")
    wait(2s)
    tab.click("Save")
    expect tab.value("Fabric") == "Poplin" and saved_rolls(elif) == ["R-1=Poplin", "R-2=Denim"]
    tab.click("Use theirs")
    expect tab.value("Fabric") == "Denim"
  })
}

test "a pick saves the same as typing, to the last space" with test_tabs {
  set_time_limit(120s)
  fabric = each(Fabric(" Çuha  150\u{a0}cm "), Fabric("007"), Fabric("ş".repeat(80)))
  play(() => {
    elif = inspector()
    _ = add_rolls(elif, [fabric])
    picked = new_roll_form(elif, "R-2")
    picked.click("Fabric")
    picked.click(css("[role=option]"))
    picked.click("Add roll")
    typed = new_roll_form(elif, "R-3")
    typed.type("Fabric", fabric)
    typed.click("Add roll")
    expect saved_rolls(elif) == ["R-1={fabric}", "R-2={fabric}", "R-3={fabric}"]
  })
}

test "a roll's fabric can be left alone or cleared, and one that's too long is refused"
    with test_tabs {
  play(() => {
    elif = inspector()
    ids = add_rolls(elif, ["Poplin", "poplin "])
    untouched = edit_roll_form(elif, ids[1])
    untouched.click("Fabric")
    untouched.press("enter")
    expect not untouched.is_visible("Save")

    tab = edit_roll_form(elif, ids[0])
    tab.type("Fabric", "x".repeat(81))
    tab.click("Save")
    expect tab.texts(css(".field-error")) == ["Describe the fabric in up to 80 characters."]
    expect tab.is_focused("Fabric")
    tab.type("Fabric", "")
    tab.click("Save")
    expect saved_rolls(elif) == ["R-1=", "R-2=poplin "]
  })
}

// ## When the suggestions don't come

test "each form is saved while its suggestions are late or lost" with test_tabs {
  set_time_limit(120s)
  (fault, pause) = each(
    (NetworkMode.late_reply(10s), 0s),
    (NetworkMode.lost_request(every_time), 0s),
    (NetworkMode.lost_request(every_time), 40s),
  )
  play(() => {
    (mill, admin) = (open_mill_for_orders(), signed_in("admin"))
    (_, order_id) = (add_rolls(mill.elif, ["Poplin"]), mill.add_order("E-1", 70))
    tab = admin.open_tab("/")

    tab.set_network(fault, only: "fabrics/in_use")
    tab.click("New roll")
    tab.type("Roll number", "R-2")
    tab.type("Length (m)", "50")
    save_fabric(tab, "Pop", fault, pause, "Add roll")
    expect saved_rolls(admin) == ["R-1=Poplin", "R-2=Pop"]

    tab.set_network(fault, only: "fabrics/in_use")
    tab.click("More")
    tab.click("Edit number, fabric or length")
    save_fabric(tab, "Popl", fault, pause, "Save")
    expect saved_rolls(admin) == ["R-1=Poplin", "R-2=Popl"]

    tab.set_network(fault, only: "fabrics/in_use")
    tab.click("Orders")
    tab.click("Edit E-1")
    save_fabric(tab, "Pop", fault, pause, "Save")
    expect mill.order(order_id).terms.fabric == "Pop"

    tab.set_network(fault, only: "fabrics/in_use")
    tab.click("New order")
    tab.type("Order number", "E-2")
    tab.type("Buyer", "Ege")
    tab.type("Price per meter (₺)", "120")
    tab.type("Meters wanted", "70")
    save_fabric(tab, "Po", fault, pause, "Add order")
    expect admin.send(Server.orders.list(Query {})).rows[0].terms.fabric == "Po"
  })
}

// A late reply holds just one request, and the field asks again when it gets the focus.
fn save_fabric(tab: BrowserTab, fabric: Str, fault: NetworkMode, pause: Duration, button: Str) {
  tab.set_network(fault, only: "fabrics/in_use")
  tab.type("Fabric", fabric)
  wait(pause)
  expect options(tab).is_empty() and not tab.is_visible("No matches")
  tab.click(button)
  expect not tab.is_visible(button)
}

test "suggestions that come after an outage leave the text as it's typed" with test_tabs {
  play(() => {
    elif = inspector()
    _ = add_rolls(elif, ["Poplin"])
    tab = elif.open_tab("/")
    tab.set_network(:lost_request(every_time), only: "fabrics/in_use")
    tab.click("New roll")
    tab.type("Fabric", "Pop")
    wait(40s)
    tab.set_network(:ok)
    expect becomes_true(10s, () => options(tab) == ["Poplin"])
    expect tab.value("Fabric") == "Pop"
  })
}
