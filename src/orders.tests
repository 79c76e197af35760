import server/scenarios { TestClient }
import ../share/grade { Grade }
import ./buyers { Terms }
import ./main { play }
import ./mill { Desk, ege_on_order, manager, open_desk, pazar }

with scenarios

fn delete_ege(who: TestClient) {
  who.send(Server.buyers.delete(Seen.of(who.send(Server.buyers.list())[0])))
}

test "anything in an order can be changed while nothing is filled" {
  play(() => {
    desk = open_desk()
    id = desk.add_order("E-1", 70)
    expect desk.order(id).names == Names { buyer: "Ege", grade: "First" }
    terms = OrderTerms {
      number: "P-1",
      buyer_id: desk.pazar_id,
      grade_id: 1,
      fabric: "Denim",
      price: 55.5,
      wanted: 1_000_000,
    }

    desk.change_order(id, _ => copy terms)
    order = desk.order(id)
    expect order.terms == terms and order.names == Names { buyer: "Pazar", grade: "Seconds" }
    expect order.filled == 0 and order.left == 1_000_000 and order.is_open
  })
}

test "an order needs a number of its own, a fabric, and one of its buyer's grades" {
  play(() => {
    desk = open_desk()
    desk.close_order(desk.add_order("E-1", 70))
    id = desk.add_order("E-2", 70)
    fair = desk.terms("E-3", 70)
    (terms, message) = each(
      (OrderTerms { ..fair, number: " e-1" }, "There's already an order E-1."),
      (OrderTerms { ..fair, number: " \u{301}" }, "Enter a number."),
      (OrderTerms { ..fair, fabric: " \u{301}" }, "Enter a fabric."),
      (OrderTerms { ..fair, grade_id: 2 }, "Choose one of Ege's grades."),
      (OrderTerms { ..fair, buyer_id: "gone" }, "Someone has deleted that buyer."),
    )

    expect desk.murat.send(Server.orders.add(terms)) fails e and e.message == message
    expect desk.change_order(id, _ => copy terms) fails e and e.message == message
  })
}

test "a manager doesn't overwrite or close a colleague's change that they haven't seen" {
  play(() => {
    (desk, selin) = (open_desk(), manager("Selin"))
    id = desk.add_order("E-1", 70)
    seen = desk.order(id)
    desk.change_order(id, it => OrderTerms { ..it, price: 130 })
    stale = Edit.of(seen.terms, OrderTerms { ..seen.terms, wanted: 80 })
    expect selin.send(Server.orders.change(id, stale)) fails e and e.code == "changed_elsewhere"
    expect selin.send(Server.orders.close(Seen.of(seen.version))) fails e
      and e.code == "changed_elsewhere"
  })
}

test "an order is closed for good" {
  play(() => {
    desk = open_desk()
    id = desk.add_order("E-1", 70)
    desk.close_order(id)
    closed = "Order E-1 has been closed."
    expect desk.close_order(id) fails e and e.message == closed
    expect desk.change_order(id, it => OrderTerms { ..it, price: 130 }) fails e
      and e.message == closed
  })
}

test "a buyer or a grade isn't deleted until its orders are closed, which keep its name" {
  play(() => {
    desk = open_desk()
    Desk { murat, ege_id, .. } = desk
    id = desk.add_order("E-1", 70)
    (first, second) = (ege_on_order.grades[0], Grade { ..pazar.grades[0], id: 2 })
    expect delete_ege(murat) fails e
      and e.message == "Ege's First has an open order, E-1. Close that first."
    without_first = Edit.of(ege_on_order, Terms { name: "Ege", grades: [second] })
    expect murat.send(Server.buyers.change(ege_id, without_first)) fails e
      and e.message == "Ege's First has an open order, E-1. Close that first."

    // Other grades come and go, and an open order follows a change of name.
    both = Terms { name: "Ege", grades: [second, first] }
    renamed = Terms { name: "Ege A.Ş.", grades: [Grade { ..first, name: "Top" }] }
    _ = murat.send(Server.buyers.change(ege_id, Edit.of(ege_on_order, both)))
    _ = murat.send(Server.buyers.change(ege_id, Edit.of(both, renamed)))
    expect desk.order(id).names == Names { buyer: "Ege A.Ş.", grade: "Top" }

    desk.close_order(id)
    delete_ege(murat)
    expect desk.order(id).names == Names { buyer: "Ege A.Ş.", grade: "Top" }
  })
}

test "open orders are listed first, the newest at the top, a page at a time" {
  play(() => {
    desk = open_desk()
    for number in 1..=5 {
      id = desk.add_order("E-{number}", 70)
      if number % 2 == 0 { desk.close_order(id) }
    }

    pages = [1, 2].map(page => desk.murat.send(Server.orders.list(Query { page, page_size: 3 })))
    expect pages.map(it => it.rows.map(row => Text(row.terms.number)).join(" "))
      == ["E-5 E-3 E-1", "E-4 E-2"]
    expect pages[1].total == 5
  })
}

test "an inspector can't see or change an order" {
  play(() => {
    desk = open_desk()
    ListedOrder { id, terms, version, .. } = desk.order(desk.add_order("E-1", 70))
    elif = copy desk.elif
    expect elif.send(Server.orders.list(Query {})) fails e and e.kind is :forbidden
    expect elif.send(Server.orders.add(terms)) fails e and e.kind is :forbidden
    expect elif.send(Server.orders.change(each(id, "none"), Edit.of(terms, terms))) fails e
      and e.kind is :forbidden
    expect elif.send(Server.orders.close(Seen.of(version))) fails e and e.kind is :forbidden
  })
}
