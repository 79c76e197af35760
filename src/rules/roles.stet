// Which role may change which table.
part of rules

pub fn enforce_roles(before: State, after: State, edit tx: Tx) {
  tx.guard_rule(
    "only an admin sets a name, and only a manager removes one",
    names_keep_to_roles(before, after, tx.role),
  )

  kept_rolls = tx.keeps_rule(
    "only an inspector changes a roll, and only a manager approves one",
    rolls_keep_to_roles(before, after, tx.role),
  )
  proved require kept_rolls

  kept_private_rows = tx.keeps_rule(
    "only a manager changes a buyer, an order or a plan",
    buyers_orders_and_plans_keep_to_roles(before, after, tx.role),
  )
  proved require kept_private_rows
}

// A name is removed when its invitation is deleted.
fn names_keep_to_roles(before: State, after: State, rank: Int) -> Bool {
  after.names.all_changes(before.names, (_, _, now) => {
    access.may(rank, if now is none { :manage } else { :administer })
  })
}

// The cloth, the tag and the inspection are an inspector's to change, and the approval a manager's.
fn rolls_keep_to_roles(before: State, after: State, rank: Int) -> Bool {
  after.rolls.all_changes(before.rolls, (_, was, now) => {
    access.may(rank, if is_approved(was) or is_approved(now) { :manage } else { :inspect })
  })
}

fn buyers_orders_and_plans_keep_to_roles(before: State, after: State, rank: Int) -> Bool {
  access.may(rank, :manage)
    or (has_same_buyers(before, after)
      and after.orders.all_changes(before.orders, (_, _, _) => false)
      and after.fills.all_changes(before.fills, (_, _, _) => false)
      and after.order_revisions.all_changes(before.order_revisions, (_, _, _) => false)
      and after.plans.all_changes(before.plans, (_, _, _) => false))
}
