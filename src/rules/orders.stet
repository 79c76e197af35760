// What an order needs, and how it may change.
part of rules

pub fn enforce_orders(before: State, after: State, edit tx: Tx) {
  tx.guard_rule("an open order's buyer and grade are there", open_orders_have_grades(before, after))

  kept_orders = tx.keeps_rule(
    "an order is kept, and so are the terms that it was filled or closed on",
    orders_are_kept(before, after),
  )
  proved require kept_orders
}

// This could be broken by saving an order, or by changing a buyer.
fn open_orders_have_grades(before: State, after: State) -> Bool {
  orders_have_grades = after.orders.all_changes(before.orders, (_, _, now) => {
    order = inside(now else return true)
    not order.is_open() or has_grade(after, order.terms.buyer_id, order.terms.grade_id)
  })

  orders_have_grades and after.buyers.all_changes(before.buyers, (id, was, _) => {
    inside(was else return true).grades.all(grade => {
      has_grade(after, id, grade.id)
        or after.orders.count_by(it => it.open_for_grade, (id, grade.id)) == 0
    })
  })
}

fn has_grade(db: State, buyer_id: Str, grade_id: Int) -> Bool {
  db.buyers.get(buyer_id) is some(stored) and inside(stored).grades.any(it => it.id == grade_id)
}

// All that can happen to a closed order is that it's given meters back.
fn orders_are_kept(before: State, after: State) -> Bool {
  after.orders.all_changes(before.orders, (_, old_order, new_order) => {
    was = inside(old_order else return true)
    now = inside(new_order else return false)
    if not was.is_open() {
      return now.terms == was.terms and now.closed_as == was.closed_as and now.filled <= was.filled
    }

    was.filled == 0
      or now.terms == OrderTerms { ..was.terms, price: now.terms.price, wanted: now.terms.wanted }
  })
}
