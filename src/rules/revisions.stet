// Each change that should stop a waiting plan raises a revision, by which that plan is known to be
// out of date.
part of rules

pub fn enforce_revisions(before: State, after: State, edit tx: Tx) {
  kept_rolls = tx.keeps_rule(
    "a change to the cloth or its fabric makes a new revision",
    rolls_are_revised(before, after),
  )
  proved require kept_rolls

  kept_buyers =
    tx.keeps_rule("a change to the buyers makes a new revision", buyers_are_revised(before, after))
  proved require kept_buyers

  kept_orders = tx.keeps_rule(
    "a change to an order makes a new revision of its fabric",
    orders_are_revised(before, after),
  )
  proved require kept_orders
}

// Another spelling of the fabric is no change.
fn rolls_are_revised(before: State, after: State) -> Bool {
  after.rolls.all_changes(before.rolls, (_, old_roll, new_roll) => {
    (some(was), some(now)) = (old_roll, new_roll) else return true
    now.revision > was.revision
      or (now.revision == was.revision
        and now.cloth == was.cloth
        and key_of_fabric(now.fabric) == key_of_fabric(was.fabric))
  })
}

fn buyers_are_revised(before: State, after: State) -> Bool {
  after.price_revision > before.price_revision
    or (after.price_revision == before.price_revision and has_same_buyers(before, after))
}

// Only filling an order, or giving meters back to a closed one, leaves its fabric's plans standing.
fn orders_are_revised(before: State, after: State) -> Bool {
  only_go_up = after.order_revisions.all_changes(
    before.order_revisions,
    (_, was, now) => (now else 0) >= (was else 0),
  )
  only_go_up and after.orders.all_changes(before.orders, (id, _, _) => {
    now = saved_order(after.orders, id) else return false
    was = saved_order(before.orders, id) else return is_revised(before, after, now)
    is_harmless(was, now) or (is_revised(before, after, was) and is_revised(before, after, now))
  })
}

fn is_harmless(was: Order, now: Order) -> Bool {
  now.terms == was.terms
    and now.closed_as == was.closed_as
    and (now.filled >= was.filled or not now.is_open())
}

fn is_revised(before: State, after: State, order: Order) -> Bool {
  after.order_revision(order.terms.fabric) > before.order_revision(order.terms.fabric)
}
