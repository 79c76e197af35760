// Proves what withdrawing and planning do with the plan that a manager names, which the store's
// rules can't see. Nothing calls this code. The claims aren't on the mutations themselves, since
// the rules' proofs for those two then aren't found.
import calls { Seen }
import server/backend { Tx, User }
import ./access
import ./approvals
import ./plan_view { PlanToken }
import ./plans
import ./rules
import ./state { State }

// A late withdrawal can't unlock a roll that has been approved anew.
pub fn withdraw(user: User, edit db: State, edit tx: Tx, seen: Seen<PlanToken>) {
  claim succeeds == (access.may(user.role, :manage) and is_approved(old db, seen.value))
  claim if succeeds { db.rolls.row(seen.value.roll_id)?.stage == :inspected }
  claim db.rolls.differs_only_at(old db.rolls, seen.value.roll_id)

  approvals.withdraw(user, edit db, edit tx, seen)
}

// A new plan replaces only the one that the manager saw, and is for the buyer whom they chose.
pub fn make(user: User, edit db: State, edit tx: Tx, seen: Seen<PlanToken>, only_buyer_id: Text?) {
  claim if succeeds {
    (rules.saved_plan(old db, seen.value.roll_id)?.token else "") == seen.value.token
  }

  claim if succeeds {
    rules.saved_plan(db, seen.value.roll_id) is some(saved) and saved.only_buyer_id == only_buyer_id
  }

  claim db.plans.differs_only_at(old db.plans, seen.value.roll_id)

  plans.make(user, edit db, edit tx, seen, only_buyer_id)
}

spec fn is_approved(db: State, seen: PlanToken) -> Bool {
  db.rolls.row(seen.roll_id)?.stage is some(:approved(_))
    and rules.saved_plan(db, seen.roll_id)?.token == seen.token
}
