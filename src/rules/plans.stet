// What a new plan is made from, what it may sell, and that it's the best.
part of rules

pub fn enforce_plans(before: State, after: State, edit tx: Tx) {
  kept_new_plans = tx.keeps_rule(
    "a plan is made for the present cloth, grades and orders",
    new_plans_are_current(before, after, own_signature(tx)),
  )
  proved require kept_new_plans
}

// A plan is made from the roll, the buyers and the orders as they are now, and says so truthfully.
fn new_plans_are_current(before: State, after: State, own: Signature) -> Bool {
  after.plans.all_changes(before.plans, (id, _, _) => {
    plan = new_plan(before, after, id) else return true
    roll = after.rolls.get(id) else return false
    plan.roll_revision == roll.revision
      and plan.cloth == roll.cloth
      and plan.price_revision == after.price_revision
      and plan.order_revision == after.order_revision(roll.fabric)
      and plan.made == own
      and can_be_sold(after.buyers, after.orders, roll.fabric, plan.only_buyer_id, plan.segments)
      and keeps_to_saved_orders(after.orders, plan.cloth, plan.segments)
  })
}

// A plan that has only been given another token isn't new.
fn new_plan(before: State, after: State, roll_id: Str) -> Plan? {
  plan = try saved_plan(after, roll_id)
  if saved_plan(before, roll_id) is some(was) and plan == Plan { ..was, token: plan.token } {
    return none
  }

  plan
}

// ## What a plan may sell

fn can_be_sold(
  buyers: Buyers,
  orders: Orders,
  fabric: Str,
  only_buyer_id: Text?,
  segments: [Segment],
) -> Bool {
  claim result == can_be_sold_spec(buyers, orders, fabric, only_buyer_id, segments)

  segments.all(segment => {
    sold = segment.offer else return true
    is_on_offer(buyers, orders, fabric, sold)
      and (only_buyer_id is none or only_buyer_id == sold.buyer_id)
  })
}

// These don't ask `demand.for_fabric`, so that a slip there can't be in both.
fn is_on_offer(buyers: Buyers, orders: Orders, fabric: Str, offer: Offer) -> Bool {
  claim result == is_on_offer_spec(buyers, orders, fabric, offer)

  if not has_present_terms(buyers, orders, offer) { return false }
  order = saved_order(orders, (offer.order else return true).id) else return false
  key_of_fabric(fabric) is some(key) and key_of_fabric(order.terms.fabric) == key
}

fn has_present_terms(buyers: Buyers, orders: Orders, offer: Offer) -> Bool {
  buyer = inside(buyers.get(offer.buyer_id) else return false)
  if buyer.is_paused or buyer.name != offer.buyer { return false }
  name = offer.order else return buyer.grades.has(offer.grade) and not offer.grade.is_on_order_only
  order = saved_order(orders, name.id) else return false
  grade = buyer.grades.first_where(it => it.id == order.terms.grade_id) else return false
  order.is_open()
    and order.terms.number == name.number
    and order.terms.buyer_id == offer.buyer_id
    and offer.grade == Grade { ..grade, price: order.terms.price }
}

// ## How much it may give to orders

// In centimeters.
pub fn left_of(orders: Orders, order_id: Str) -> Int {
  order = saved_order(orders, order_id) else return 0
  order.terms.wanted.units - order.filled.units
}

// No order is given more than it has left.
pub fn fits_orders(orders: Orders, segments: [Segment]) -> Bool {
  segments.all(segment => {
    name = segment.offer?.order else return true
    segments.sum(it => it.length_for(name.id)) <= left_of(orders, name.id)
  })
}

// The pieces fit their orders, and serve one nearly full order at most. The planner's claims have
// the same rule as `cutting.keeps_to_orders`, about the amounts that the planner is given.
fn keeps_to_saved_orders(orders: Orders, cloth: Cloth, segments: [Segment]) -> Bool {
  claim result == keeps_to_saved_orders_spec(orders, cloth, segments)

  first = segments.first_where(it => is_for_nearly_full(orders, cloth, it))
  fits_orders(orders, segments)
    and segments.all(it => not is_for_nearly_full(orders, cloth, it) or it.offer == first?.offer)
}

// An order is *nearly full* if it has less left than the roll's length.
fn is_for_nearly_full(orders: Orders, cloth: Cloth, segment: Segment) -> Bool {
  segment.offer?.order is some(name) and left_of(orders, name.id) < cloth.length.units
}

// ## What's proved
// proofs/rules.stet shows that the first of these leads to `current_plans_are_best`.

pub spec fn new_plans_are_best(before: State, after: State) -> Bool {
  every id: Text {
    if saved_plan(after, id) is some(plan) {
      (saved_plan(before, id) is some(was) and is_same_plan(was, plan))
        or (after.rolls.row(id) is some(roll) and is_current_and_best(after, roll, plan))
    }
  }
}

// It may have another token.
spec fn is_same_plan(was: Plan, now: Plan) -> Bool {
  identical(now.cloth, was.cloth)
    and identical(now.segments, was.segments)
    and now.only_buyer_id == was.only_buyer_id
    and now.roll_revision == was.roll_revision
    and now.price_revision == was.price_revision
    and now.order_revision == was.order_revision
}

spec fn is_current_and_best(db: State, roll: Roll, plan: Plan) -> Bool {
  plan.roll_revision == roll.revision
    and plan.price_revision == db.price_revision
    and plan.order_revision == order_revision_spec(db, roll.fabric)
    and can_be_sold_spec(db.buyers, db.orders, roll.fabric, plan.only_buyer_id, plan.segments)
    and is_best(db.buyers, db.orders, roll.fabric, plan)
}

// For as long as a plan could be approved, it's still the best for the buyers and the orders as
// they are.
pub spec fn current_plans_are_best(db: State) -> Bool {
  every id: Text {
    if saved_plan(db, id) is some(plan) {
      db.rolls.row(id) is some(roll) and is_best_while_current(db, roll, plan)
    }
  }
}

spec fn is_best_while_current(db: State, roll: Roll, plan: Plan) -> Bool {
  if plan.price_revision > db.price_revision or plan.roll_revision > roll.revision { return false }
  if plan.roll_revision < roll.revision { return true }
  if plan.order_revision > order_revision_spec(db, roll.fabric) { return false }
  plan.price_revision < db.price_revision
    or plan.order_revision < order_revision_spec(db, roll.fabric)
    or is_current_and_best(db, roll, plan)
}

pub spec fn is_best(buyers: Buyers, orders: Orders, fabric: Str, plan: Plan) -> Bool {
  opaque
  every other: List<Segment> {
    if is_rival(buyers, orders, fabric, plan, other) {
      cutting.total(other) <= cutting.total(plan.segments)
    }
  }
}

// The plan could have had these segments instead.
spec fn is_rival(
  buyers: Buyers,
  orders: Orders,
  fabric: Str,
  plan: Plan,
  other: [Segment],
) -> Bool {
  cutting.is_cutting(plan.cloth, other)
    and can_be_sold_spec(buyers, orders, fabric, plan.only_buyer_id, other)
    and keeps_to_saved_orders_spec(orders, plan.cloth, other)
}
