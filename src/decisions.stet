// Proves what approving, withdrawing and planning do with the plan that a manager names, which the
// store's rules can't see. Nothing calls this code. The claims aren't on the mutations themselves,
// since the rules' proofs for them then aren't found.
import calls { Seen }
import server/backend { Tx, User }
import ./access
import ./approvals
import ./plan_view { PlanToken }
import ./plans
import ./rules
import ./state { State }

pub fn approve(user: User, edit db: State, edit tx: Tx, seen: Seen<PlanToken>) {
  // The store's rules can't see what was asked for, and would be kept by refusing everything.
  claim succeeds == (access.may(user.role, :manage) and is_waiting(old db, seen.value))
  claim if succeeds {
    db.rolls.row(seen.value.roll_id)?.stage is some(:approved(_))
  }

  claim db.rolls.differs_only_at(old db.rolls, seen.value.roll_id)
  claim identical(db.plans, old db.plans)

  approvals.approve(user, edit db, edit tx, seen)
}

// A late withdrawal can't unlock a roll that has been approved anew.
pub fn withdraw(user: User, edit db: State, edit tx: Tx, seen: Seen<PlanToken>) {
  claim succeeds == (access.may(user.role, :manage) and is_approved(old db, seen.value))
  claim if succeeds { db.rolls.row(seen.value.roll_id)?.stage == :inspected }
  claim db.rolls.differs_only_at(old db.rolls, seen.value.roll_id)

  approvals.withdraw(user, edit db, edit tx, seen)
}

// A new plan replaces only the one that the manager saw, and is for the buyer whom they chose.
pub fn make(user: User, edit db: State, edit tx: Tx, seen: Seen<PlanToken>, only_buyer_id: Text?) {
  claim if succeeds {
    (rules.saved_plan(old db, seen.value.roll_id)?.token else "") == seen.value.token
  }

  claim if succeeds {
    rules.saved_plan(db, seen.value.roll_id) is some(saved) and saved.only_buyer_id == only_buyer_id
  }

  claim db.plans.differs_only_at(old db.plans, seen.value.roll_id)

  plans.make(user, edit db, edit tx, seen, only_buyer_id)
}

// The token names the roll's plan, which is up to date, fits its orders and hasn't been approved.
spec fn is_waiting(db: State, seen: PlanToken) -> Bool {
  roll = db.rolls.row(seen.roll_id) else return false
  plan = rules.saved_plan(db, seen.roll_id) else return false
  plan.token == seen.token
    and roll.stage is :inspected
    and plan.roll_revision == roll.revision
    and plan.cloth == roll.cloth
    and plan.price_revision == db.price_revision
    and plan.order_revision == db.order_revision(roll.fabric)
    and rules.fits_orders(db.orders, plan.segments)
}

spec fn is_approved(db: State, seen: PlanToken) -> Bool {
  db.rolls.row(seen.roll_id)?.stage is some(:approved(_))
    and rules.saved_plan(db, seen.roll_id)?.token == seen.token
}
