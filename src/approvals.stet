// Approving a plan, and withdrawing an approval.
import calls { Seen }
import server/backend { Tx, User }
import server/private_rows { Private }
import ./access
import ./account
import ./fills
import ./history
import ./plan { Plan, Signature, next_token }
import ./plan_view { PlanToken }
import ./standing { Standing }
import ./state { State, office }

export mutation approve(user: User, edit db: State, edit tx: Tx, seen: Seen<PlanToken>) {
  roll_id = seen.value.roll_id
  var roll = access.roll_to_plan(db, user, roll_id)
  if roll.stage is :approved(signature) {
    fail calls.invalid("{account.name_of(db, signature.user_id)} has already approved this roll.")
  }

  plan = seen_plan(db, user, seen)
  if refusal(standing.of(db, user, plan, roll)) is some(reason) { fail calls.invalid(reason) }

  fills.add(edit db, user, roll_id, plan.segments)
  roll.stage = :approved(Signature { user_id: tx.user_id, at: tx.now })
  db.rolls.put(roll_id, roll)
  history.log(edit db, edit tx, roll_id, :approved)
}

fn refusal(reason: Standing) -> Text? {
  match reason {
    :current => none
    :cloth_changed => "An inspector has changed this roll since the plan was made. Plan it again."
    :reopened => "An inspector has reopened this roll. Wait until they've finished."
    :prices_changed => "The buyers' grades have changed since the plan was made. Plan it again."
    :orders_changed =>
      "The orders for this fabric have changed since the plan was made. Plan it again."
    :overfills(order, left) =>
      "Order {order} has {left} m left, which is less than this plan gives it. Plan it again."
  }
}

// The plan gets a new token, so an approval that was delayed on its way can't undo this.
export mutation withdraw(user: User, edit db: State, edit tx: Tx, seen: Seen<PlanToken>) {
  roll_id = seen.value.roll_id
  var roll = access.roll_to_plan(db, user, roll_id)
  if roll.stage is not :approved(_) { fail calls.invalid("This roll is no longer approved.") }

  var plan = seen_plan(db, user, seen)
  fills.give_back(edit db, user, roll_id, plan.segments)
  plan.token = next_token(edit tx, plan.token)
  roll.stage = :inspected
  db.plans.put(roll_id, Private(office, plan))
  db.rolls.put(roll_id, roll)
  history.log(edit db, edit tx, roll_id, :withdrawn)
}

fn seen_plan(db: State, user: User, seen: Seen<PlanToken>) -> Plan {
  roll_id = seen.value.roll_id
  plan = access.plan(db, user, roll_id) else fail calls.not_found("This roll has no plan.")
  seen.check_unchanged(PlanToken { roll_id, token: plan.token }, plan_view.changed_elsewhere)
  plan
}
