// Making a roll's plan, which only managers do.
import calls { Seen }
import server/backend { Tx, User }
import server/private_rows { Private }
import ./access
import ./cutting
import ./demand { Demand }
import ./history
import ./plan
import ./plan { Plan, Signature }
import ./plan_view { PlanToken, ShownPlan }
import ./planner
import ./rules
import ./standing
import ./state { Roll, State, office }

export query of_roll(user: User, db: State, roll_id: Text) -> ShownPlan? {
  // `plan_view.shown` only answers for the plan that it's given, so this says which one that is.
  claim if succeeds {
    match (rules.saved_plan(db, roll_id), result) {
      (some(stored), some(sent)) => sent.token == PlanToken { roll_id, token: stored.token }
        and sent.cloth == stored.cloth
        and plan_view.are_shown(stored.cloth, stored.segments, sent.parts)
        and sent.worth.units == cutting.total(stored.segments)
      (none, none) => true
      else => false
    }
  }

  saved = try access.plan(db, user, roll_id)
  roll = access.roll(db, user, roll_id)
  plan_view.shown(db, roll_id, roll, saved, standing.of(db, user, saved, roll))
}

// Replaces the plan that the manager saw, if any. With `only_buyer_id`, other buyers get nothing.
export mutation make(
  user: User,
  edit db: State,
  edit tx: Tx,
  seen: Seen<PlanToken>,
  only_buyer_id: Text?,
) {
  roll_id = seen.value.roll_id
  roll = access.roll_to_plan(db, user, roll_id)
  if roll.stage is :inspecting { fail calls.invalid("This roll is still being inspected.") }
  if roll.stage is :approved(_) {
    fail calls.invalid("This roll has an approved plan. Withdraw the approval to make another.")
  }

  last_token = access.plan(db, user, roll_id)?.token else ""
  seen.check_unchanged(PlanToken { roll_id, token: last_token }, plan_view.changed_elsewhere)
  token = plan.next_token(edit tx, last_token)
  signature = Signature { user_id: tx.user_id, at: tx.now }
  made = best_plan(db, user, roll, only_buyer_id, token, signature)
  db.plans.put(roll_id, Private(office, made))
  history.log(edit db, edit tx, roll_id, :planned)
}

fn best_plan(
  db: State,
  user: User,
  roll: Roll,
  only_buyer_id: Text?,
  token: Str,
  made: Signature,
) -> Plan {
  claim if succeeds {
    result.token == token
      and result.made == made
      and result.only_buyer_id == only_buyer_id
      and result.roll_revision == roll.revision
      and result.cloth == roll.cloth
      and result.price_revision == db.price_revision
      and result.order_revision == rules.order_revision_spec(db, roll.fabric)
  }

  claim if succeeds {
    rules.keeps_to_saved_orders_spec(db.orders, roll.cloth, result.segments)
  }

  claim if succeeds {
    rules.can_be_sold_spec(db.buyers, db.orders, roll.fabric, only_buyer_id, result.segments)
  }

  claim if succeeds { rules.is_best(db.buyers, db.orders, roll.fabric, result) }

  bidders = bidders_for(db, user, only_buyer_id)
  Demand { offers, left } = demand.for_fabric(db, user, roll.fabric)
  best = planner.best_cutting(roll.cloth, offers, left)
  comparison = plan.compare(roll.cloth, bidders, offers, left, best)
  segments = if only_buyer_id is some(id) {
    planner.best_cutting(roll.cloth, plan.offers_of(id, offers), left)
  } else {
    best
  }

  Plan {
    token,
    roll_revision: roll.revision,
    price_revision: db.price_revision,
    order_revision: db.order_revision(roll.fabric),
    cloth: roll.cloth,
    only_buyer_id,
    segments,
    comparison,
    made,
  }
}

// The id and name of each buyer who isn't paused, whether or not they have any use for this roll.
fn bidders_for(db: State, user: User, only_buyer_id: Text?) -> List<(Text, Text)> {
  active = access.buyers(db, user).filter(((_, buyer)) => not buyer.is_paused)
  if active.is_empty() {
    fail calls.invalid("There's nobody to plan for. Add a buyer, or include one who is paused.")
  }

  if only_buyer_id is some(wanted) and not active.any(((id, _)) => id == wanted) {
    fail calls.invalid("That buyer has been paused or deleted.")
  }

  active.map(((id, buyer)) => (copy id, Text(buyer.name)))
}
