// Making a roll's plan, which only managers do.
import calls
import server/backend { Tx, User }
import server/private_rows { Private }
import ./access
import ./cutting { Offer }
import ./history
import ./plan
import ./plan { Plan, Signature }
import ./plan_view { ShownPlan }
import ./planner
import ./state { State, office }

export query of_roll(user: User, db: State, roll_id: Text) -> ShownPlan? {
  saved = try access.plan(db, user, roll_id)
  plan_view.shown(db, roll_id, access.roll(db, user, roll_id), saved)
}

// Replaces any plan that the roll has. With `only_buyer_id`, the other buyers get nothing.
export mutation make(user: User, edit db: State, edit tx: Tx, roll_id: Text, only_buyer_id: Text?) {
  roll = access.roll_to_plan(db, user, roll_id)
  if roll.stage is :inspecting { fail calls.invalid("This roll is still being inspected.") }
  if roll.stage is :approved(_) {
    fail calls.invalid("This roll has an approved plan. Withdraw the approval to make another.")
  }

  offers = current_offers(db, user)
  if offers.is_empty() {
    fail calls.invalid("There's nobody to plan for. Add a buyer, or include one who is paused.")
  }

  best = planner.best_cutting(roll.cloth, offers)
  comparison = plan.compare(roll.cloth, offers, best)
  segments = if only_buyer_id is some(id) {
    theirs = plan.offers_of(id, offers)
    if theirs.is_empty() { fail calls.invalid("That buyer has been paused or deleted.") }
    planner.best_cutting(roll.cloth, theirs)
  } else {
    best
  }

  made = Plan {
    token: plan.next_token(edit tx, access.plan(db, user, roll_id)?.token else ""),
    roll_revision: roll.revision,
    price_revision: db.price_revision,
    cloth: roll.cloth,
    only_buyer_id,
    segments,
    comparison,
    made: Signature { user_id: user.id, at: tx.now },
  }

  db.plans.put(roll_id, Private(office, made))
  history.log(edit db, edit tx, roll_id, :planned)
}

fn current_offers(db: State, user: User) -> List<Offer> {
  var offers = List<Offer>()
  for (buyer_id, buyer) in access.buyers(db, user) {
    if buyer.is_paused { continue }
    for grade in buyer.grades { offers.push(Offer { buyer_id, buyer: buyer.name, grade }) }
  }

  offers
}
