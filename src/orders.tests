import test_tabs { BrowserTab, css }
import server/scenarios
import ../share/grade { Grade }
import ./buyers { Terms }
import ./fabrics
import ./main { play }
import ./mill { Mill, add_roll, delete_buyer, ege_on_order, manager, open_mill_for_orders, pazar }

with scenarios

test "anything in an order can be changed while nothing is filled" {
  play(() => {
    mill = open_mill_for_orders()
    id = mill.add_order("E-1", 70)
    expect mill.order(id).names == Names { buyer: "Ege", grade: "First" }
    terms = OrderTerms {
      number: "P-1",
      buyer_id: mill.pazar_id,
      grade_id: 1,
      fabric: "Denim",
      price: 55.5,
      wanted: 1_000_000,
    }

    mill.change_order(id, _ => copy terms)
    order = mill.order(id)
    expect order.terms == terms and order.names == Names { buyer: "Pazar", grade: "Seconds" }
    expect order.filled == 0 and order.left == 1_000_000 and order.is_open
  })
}

test "an order needs a number of its own, a fabric, and one of its buyer's grades" {
  play(() => {
    mill = open_mill_for_orders()
    mill.close_order(mill.add_order("E-1", 70))
    id = mill.add_order("E-2", 70)
    fair = mill.terms("E-3", 70)
    (terms, message) = each(
      (OrderTerms { ..fair, number: " e-1" }, "There's already an order E-1."),
      (OrderTerms { ..fair, number: " \u{301}" }, "Enter a number."),
      (OrderTerms { ..fair, fabric: " \u{301}" }, "Enter a fabric."),
      (OrderTerms { ..fair, grade_id: 2 }, "Choose one of Ege's grades."),
      (OrderTerms { ..fair, buyer_id: "gone" }, "Someone has deleted that buyer."),
    )

    expect mill.murat.send(Server.orders.add(terms)) fails e and e.message == message
    expect mill.change_order(id, _ => copy terms) fails e and e.message == message
  })
}

test "numbers that are longer than an index's keys are told apart by their ends" {
  play(() => {
    (mill, long) = (open_mill_for_orders(), "x".repeat(10_000))
    _ = (mill.add_order("{long}a", 70), mill.add_order("{long}b", 70))
    expect mill.add_order("{long}A", 70) fails e and e.field == "number"
  })
}

test "a manager doesn't overwrite or close a colleague's change that they haven't seen" {
  play(() => {
    (mill, selin) = (open_mill_for_orders(), manager("Selin"))
    id = mill.add_order("E-1", 70)
    seen = mill.order(id)
    mill.change_order(id, it => OrderTerms { ..it, price: 130 })
    stale = Edit.of(seen.terms, OrderTerms { ..seen.terms, wanted: 80 })
    expect selin.send(Server.orders.change(id, stale)) fails e and e.code == "changed_elsewhere"
    expect selin.send(Server.orders.close(Seen.of(seen.version))) fails e
      and e.code == "changed_elsewhere"
  })
}

test "an order is closed for good" {
  play(() => {
    mill = open_mill_for_orders()
    id = mill.add_order("E-1", 70)
    mill.close_order(id)
    closed = "Order E-1 has been closed."
    expect mill.close_order(id) fails e and e.message == closed
    expect mill.change_order(id, it => OrderTerms { ..it, price: 130 }) fails e
      and e.message == closed
  })
}

test "a buyer or a grade isn't deleted until its orders are closed, which keep its name" {
  play(() => {
    mill = open_mill_for_orders()
    Mill { murat, ege_id, .. } = mill
    id = mill.add_order("E-1", 70)
    (first, second) = (ege_on_order.grades[0], Grade { ..pazar.grades[0], id: 2 })
    expect delete_buyer(murat, ege_id) fails e
      and e.message == "Ege's First has an open order, E-1. Close that first."
    without_first = Edit.of(ege_on_order, Terms { name: "Ege", grades: [second] })
    expect murat.send(Server.buyers.change(ege_id, without_first)) fails e
      and e.message == "Ege's First has an open order, E-1. Close that first."

    // Other grades come and go, and an open order follows a change of name.
    both = Terms { name: "Ege", grades: [second, first] }
    renamed = Terms { name: "Ege A.Ş.", grades: [Grade { ..first, name: "Top" }] }
    _ = murat.send(Server.buyers.change(ege_id, Edit.of(ege_on_order, both)))
    _ = murat.send(Server.buyers.change(ege_id, Edit.of(both, renamed)))
    expect mill.order(id).names == Names { buyer: "Ege A.Ş.", grade: "Top" }

    mill.close_order(id)
    delete_buyer(murat, ege_id)
    expect mill.order(id).names == Names { buyer: "Ege A.Ş.", grade: "Top" }
  })
}

test "open orders are listed first, the newest at the top, a page at a time" {
  play(() => {
    mill = open_mill_for_orders()
    for number in 1..=5 {
      id = mill.add_order("E-{number}", 70)
      if number % 2 == 0 { mill.close_order(id) }
    }

    pages = [1, 2].map(page => mill.murat.send(Server.orders.list(Query { page, page_size: 3 })))
    expect pages.map(it => it.rows.map(row => Text(row.terms.number)).join(" "))
      == ["E-5 E-3 E-1", "E-4 E-2"]
    expect pages[1].total == 5
  })
}

test "an inspector can't see or change an order" {
  play(() => {
    mill = open_mill_for_orders()
    ListedOrder { id, terms, version, .. } = mill.order(mill.add_order("E-1", 70))
    elif = copy mill.elif
    expect elif.send(Server.orders.list(Query {})) fails e and e.kind is :forbidden
    expect elif.send(Server.fabrics.in_use()).is_empty()
    expect elif.send(Server.orders.one(each(id, "none"))) fails e and e.kind is :forbidden
    expect elif.send(Server.orders.rolls(id)) fails e and e.kind is :forbidden
    expect elif.send(Server.orders.add(terms)) fails e and e.kind is :forbidden
    expect elif.send(Server.orders.change(each(id, "none"), Edit.of(terms, terms))) fails e
      and e.kind is :forbidden
    expect elif.send(Server.orders.close(Seen.of(version))) fails e and e.kind is :forbidden
  })
}

// ## Through the page

fn rows(tab: BrowserTab) -> List<Text> { tab.texts(css("tbody tr")) }

test "a manager enters an order, with a fabric that the form suggests" with test_tabs {
  play(() => {
    mill = open_mill_for_orders()
    for i, fabric in ["Poplin", "", "POPLİN", "Denim", "Fine poplin"] {
      _ = add_roll(mill.elif, "R-{i}", 50, fabric)
    }

    expect mill.murat.send(Server.fabrics.in_use()) == ["Denim", "Fine poplin", "Poplin"]
    tab = mill.murat.open_tab("/")
    tab.click("Orders")
    expect tab.is_visible("There are no orders yet.")
    tab.click("New order")
    tab.type("Order number", "P-1")
    tab.type("Buyer", "Pazar")
    tab.type("Price per meter (₺)", "55.5")
    tab.type("Meters wanted", each("0", "1000000.01"))
    tab.click("Add order")
    expect tab.texts(css(".field-error"))
      == ["Enter a fabric of up to 80 characters.", "Enter a length above 0 and up to 1,000,000 m."]

    tab.type("Meters wanted", "1200.25")
    tab.type("Fabric", "pop")
    expect tab.texts(css("[role=option]")) == ["Fine poplin", "Poplin"]
    tab.click(css("[role=option]", text: "Fine poplin"))
    tab.click("Add order")
    expect rows(tab)
      == ["P-1 Pazar · Seconds Fine poplin ₺55.50 1,200.25 m 0.00 m 1,200.25 m – Edit Close"]
  })
}

test "a manager changes an order, and closes it" with test_tabs {
  play(() => {
    mill = open_mill_for_orders()
    _ = (mill.add_order("E-1", 70), mill.add_order("E-2", 30))
    tab = mill.murat.open_tab("/orders")
    tab.click("Edit E-2")
    tab.type("Order number", "e-1")
    tab.click("Save")
    expect tab.texts(css(".field-error")) == ["There's already an order E-1."]
    tab.type("Order number", "E-3")
    tab.type("Fabric", "Denim")
    tab.click("Save")
    tab.click("Close E-3")
    tab.click("Close for good")
    expect rows(tab) == [
      "E-1 Ege · First Poplin ₺120.00 70.00 m 0.00 m 70.00 m – Edit Close",
      "E-3 Ege · First Denim ₺120.00 30.00 m 0.00 m 30.00 m – Closed",
    ]
  })
}

test "an inspector has no Orders page" with test_tabs {
  play(() => {
    mill = open_mill_for_orders()
    _ = mill.add_order("E-1", 70)
    tab = mill.elif.open_tab("/")
    expect not tab.is_visible("Orders")
    tab.visit("/orders")
    expect tab.is_visible("Only a manager can work with buyers, prices and plans.")
  })
}
