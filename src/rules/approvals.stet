// Which plan may be approved, and what an approval locks.
part of rules

pub fn enforce_approvals(before: State, after: State, edit tx: Tx) {
  kept_current =
    tx.keeps_rule("only an up-to-date plan is approved", approved_plans_are_current(before, after))
  proved require kept_current

  kept_fixed = tx.keeps_rule(
    "an approved roll and its plan don't change",
    approved_rolls_are_fixed(before, after),
  )
  proved require kept_fixed

  kept_signed = tx.keeps_rule(
    "an approval is signed by whoever gave it",
    approvals_are_signed(before, after, own_signature(tx)),
  )
  proved require kept_signed

  kept_tokens = tx.keeps_rule(
    "a withdrawal or a change of plan replaces the plan's token",
    tokens_are_replaced(before, after),
  )
  proved require kept_tokens
}

// This doesn't ask `standing.of`, so that a slip there can't let an old plan through.
fn approved_plans_are_current(before: State, after: State) -> Bool {
  after.rolls.all_changes(before.rolls, (id, was, now) => {
    roll = now else return true
    if not is_approved(now) { return true }
    plan = saved_plan(after, id) else return false
    was?.stage == :inspected
      and plan.roll_revision == roll.revision
      and plan.cloth == roll.cloth
      and plan.price_revision == after.price_revision
      and plan.order_revision == after.order_revision(roll.fabric)
  })
}

// All that can happen to an approved roll is that the approval is withdrawn.
fn approved_rolls_are_fixed(before: State, after: State) -> Bool {
  rolls_are_fixed = after.rolls.all_changes(before.rolls, (_, old_roll, new_roll) => {
    if not is_approved(old_roll) and not is_approved(new_roll) { return true }
    (some(was), some(now)) = (old_roll, new_roll) else return false
    now == Roll { ..was, stage: now.stage } and (was.stage is :inspected or now.stage is :inspected)
  })

  rolls_are_fixed
    and after.plans.all_changes(before.plans, (id, _, _) => not is_approved(after.rolls.get(id)))
}

fn approvals_are_signed(before: State, after: State, own: Signature) -> Bool {
  after.rolls.all_changes(before.rolls, (_, _, now) => {
    some(:approved(signature)) = now?.stage else return true
    signature == own
  })
}

// A token only ever goes up, so one that has been replaced can't come back.
fn tokens_are_replaced(before: State, after: State) -> Bool {
  after.plans.all_changes(before.plans, (id, _, _) => has_later_token(before, after, id))
    and after.rolls.all_changes(before.rolls, (id, was, _) => {
      not is_approved(was) or has_later_token(before, after, id)
    })
}

fn has_later_token(before: State, after: State, roll_id: Str) -> Bool {
  was = saved_plan(before, roll_id) else return true
  saved_plan(after, roll_id) is some(now) and now.token > was.token
}
