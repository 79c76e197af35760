// "Edit order" keeps what's typed, and saves all of it or none, whatever colleagues do meanwhile.
import test_tabs { BrowserTab, css, wait }
import server/scenarios
import ./main { play }
import ./mill { Desk, Mill, manager, open_desk }
import ./order { OrderTerms }

with scenarios, test_tabs

const price = "Price per meter (₺)"
const take_back = "Use the saved number, buyer, grade and fabric"
const is_locked = "Order E-1 has 50.00 m filled, so only its price and its meters can be changed."

fn errors(tab: BrowserTab) -> List<Text> { tab.texts(css(".form-error, .field-error")) }

// Selin has the form for E-1 open, which wants 70 m at 120. Murat can approve a 50 m roll for it.
data Scene { desk: Desk, order_id: Text, roll: Mill, tab: BrowserTab }

fn start_editing() -> Scene {
  desk = open_desk()
  order_id = desk.add_order("E-1", 70)
  roll = desk.roll("R-1", 50)
  tab = manager("Selin").open_tab("/orders")
  tab.click("Edit E-1")
  Scene { desk, order_id, roll, tab }
}

test "an approval leaves a typed fabric, and nothing is saved until she takes that back" {
  play(() => {
    Scene { desk, order_id, roll, tab } = start_editing()
    tab.type("Fabric", "Gabardine")
    tab.type(price, "200")
    roll.approve()
    wait(1s)
    expect tab.value("Fabric") == "Gabardine" and tab.value(price) == "200"
    for _ in 0..2 {
      tab.click("Save")
      expect errors(tab) == [is_locked] and desk.order(order_id).terms == desk.terms("E-1", 70)
      wait(1s)
    }

    tab.click(take_back)
    expect tab.value("Fabric") == "Poplin" and tab.value(price) == "200"
    tab.click("Save")
    order = desk.order(order_id)
    expect order.terms == desk.terms("E-1", 70, 200) and order.filled == 50
  })
}

test "all that she typed is saved once the approval is withdrawn" {
  play(() => {
    Scene { desk, order_id, roll, tab } = start_editing()
    tab.type("Fabric", "Gabardine")
    tab.type(price, "200")
    roll.approve()
    wait(1s)
    roll.withdraw()
    wait(1s)
    expect tab.value("Fabric") == "Gabardine" and tab.value(price) == "200"
    tab.click("Save")
    expect desk.order(order_id).terms
      == OrderTerms { ..desk.terms("E-1", 70, 200), fabric: "Gabardine" }
  })
}

test "an approval doesn't stop a new price" {
  play(() => {
    Scene { desk, order_id, roll, tab } = start_editing()
    tab.type(price, "200")
    roll.approve()
    wait(1s)
    expect not tab.is_visible(take_back)
    tab.click("Save")
    expect desk.order(order_id).terms == desk.terms("E-1", 70, 200)
  })
}
