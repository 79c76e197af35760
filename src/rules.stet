// What every change to the saved data has to keep to. `State.rules` puts these into force, and
// rules.tests breaks each one on purpose.
import server/private_rows
import ./access
import ./plan { Plan, Signature }
import ./state { Roll, State }

// The cloth, the tag and the inspection are an inspector's to change, and the approval a manager's.
pub fn rolls_keep_to_roles(before: State, after: State, rank: Int) -> Bool {
  after.rolls.all_changes(before.rolls, (_, was, now) => {
    access.may(rank, if is_approved(was) or is_approved(now) { :manage } else { :inspect })
  })
}

pub fn prices_keep_to_roles(before: State, after: State, rank: Int) -> Bool {
  access.may(rank, :manage)
    or (has_same_buyers(before, after)
      and after.plans.all_changes(before.plans, (_, _, _) => false))
}

pub fn cloth_is_revised(before: State, after: State) -> Bool {
  after.rolls.all_changes(before.rolls, (_, old_roll, new_roll) => {
    (some(was), some(now)) = (old_roll, new_roll) else return true
    now.revision > was.revision or (now.revision == was.revision and now.cloth == was.cloth)
  })
}

pub fn prices_are_revised(before: State, after: State) -> Bool {
  after.price_revision > before.price_revision
    or (after.price_revision == before.price_revision and has_same_buyers(before, after))
}

// This doesn't ask `state.standing`, so that a slip there can't let an old plan through.
pub fn approved_plans_are_current(before: State, after: State) -> Bool {
  after.rolls.all_changes(before.rolls, (id, was, now) => {
    roll = now else return true
    if not is_approved(now) { return true }
    plan = saved_plan(after, id) else return false
    was?.stage == :inspected
      and plan.roll_revision == roll.revision
      and plan.cloth == roll.cloth
      and plan.price_revision == after.price_revision
  })
}

// All that can happen to an approved roll is that the approval is withdrawn.
pub fn approved_rolls_are_fixed(before: State, after: State) -> Bool {
  rolls_are_fixed = after.rolls.all_changes(before.rolls, (_, old_roll, new_roll) => {
    if not is_approved(old_roll) and not is_approved(new_roll) { return true }
    (some(was), some(now)) = (old_roll, new_roll) else return false
    now == Roll { ..was, stage: now.stage } and (was.stage is :inspected or now.stage is :inspected)
  })

  rolls_are_fixed
    and after.plans.all_changes(before.plans, (id, _, _) => not is_approved(after.rolls.get(id)))
}

// `own` says who is making this change, and when.
pub fn approvals_are_signed(before: State, after: State, own: Signature) -> Bool {
  after.rolls.all_changes(before.rolls, (_, _, now) => {
    some(:approved(signature)) = now?.stage else return true
    signature == own
  })
}

// A token only ever goes up, so one that has been replaced can't come back.
pub fn tokens_are_replaced(before: State, after: State) -> Bool {
  after.plans.all_changes(before.plans, (id, _, _) => has_later_token(before, after, id))
    and after.rolls.all_changes(before.rolls, (id, was, _) => {
      not is_approved(was) or has_later_token(before, after, id)
    })
}

// The plan has to stay too, or its roll could be deleted in two steps.
pub fn planned_rolls_are_kept(before: State, after: State) -> Bool {
  after.rolls.all_changes(before.rolls, (id, _, now) => now is not none or not before.plans.has(id))
    and after.plans.all_changes(
      before.plans,
      (id, _, now) => now is not none and after.rolls.has(id),
    )
}

// An event is in the name of whoever made the change, and only goes when its roll is deleted.
pub fn history_is_kept(before: State, after: State, user_id: Str) -> Bool {
  after.events.all_changes(before.events, (key, was, now) => {
    if now is some(event) {
      was is none and event.user_id == user_id
    } else {
      not after.rolls.has(key.0)
    }
  })
}

fn is_approved(roll: Roll?) -> Bool { roll?.stage is some(:approved(_)) }

fn has_same_buyers(before: State, after: State) -> Bool {
  after.buyers.all_changes(before.buyers, (_, _, _) => false)
}

fn has_later_token(before: State, after: State, roll_id: Str) -> Bool {
  was = saved_plan(before, roll_id) else return true
  saved_plan(after, roll_id) is some(now) and now.token > was.token
}

fn saved_plan(db: State, roll_id: Str) -> Plan? {
  stored = try db.plans.get(roll_id)
  copy (try stored.read(private_rows.read_as(stored.owner)))
}
