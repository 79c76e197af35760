// What every change to the saved data has to keep to. `State.rules` puts these into force, and
// rules.tests breaks each one on purpose.
import server/private_rows { Private }
import ../share/cloth { Cloth }
import ../share/grade { Grade }
import ./access
import ./cutting
import ./cutting { Offer, Segment }
import ./order { Order, OrderTerms }
import ./plan { Plan, Signature }
import ./state { Roll, State, name_key }

// A name is removed when its invitation is deleted.
pub fn names_keep_to_roles(before: State, after: State, rank: Int) -> Bool {
  after.names.all_changes(before.names, (_, _, now) => {
    access.may(rank, if now is none { :manage } else { :administer })
  })
}

// The cloth, the tag and the inspection are an inspector's to change, and the approval a manager's.
pub fn rolls_keep_to_roles(before: State, after: State, rank: Int) -> Bool {
  after.rolls.all_changes(before.rolls, (_, was, now) => {
    access.may(rank, if is_approved(was) or is_approved(now) { :manage } else { :inspect })
  })
}

pub fn prices_keep_to_roles(before: State, after: State, rank: Int) -> Bool {
  access.may(rank, :manage)
    or (has_same_buyers(before, after)
      and after.orders.all_changes(before.orders, (_, _, _) => false)
      and after.fills.all_changes(before.fills, (_, _, _) => false)
      and after.order_revisions.all_changes(before.order_revisions, (_, _, _) => false)
      and after.plans.all_changes(before.plans, (_, _, _) => false))
}

pub fn orders_have_own_numbers(before: State, after: State) -> Bool {
  after.orders.all_new_values(
    before.orders,
    stored => name_key(inside(stored).terms.number),
    key => after.orders.count_by(it => it.number, key) == 1,
  )
}

// This could be broken by saving an order, or by changing a buyer.
pub fn open_orders_have_grades(before: State, after: State) -> Bool {
  orders_have_grades = after.orders.all_changes(before.orders, (_, _, now) => {
    order = inside(now else return true)
    not order.is_open() or has_grade(after, order.terms.buyer_id, order.terms.grade_id)
  })

  orders_have_grades and after.buyers.all_changes(before.buyers, (id, was, _) => {
    inside(was else return true).grades.all(grade => {
      has_grade(after, id, grade.id)
        or after.orders.count_by(it => it.open_for_grade, (id, grade.id)) == 0
    })
  })
}

fn has_grade(db: State, buyer_id: Str, grade_id: Int) -> Bool {
  db.buyers.get(buyer_id) is some(stored) and inside(stored).grades.any(it => it.id == grade_id)
}

// All that can happen to a closed order is that it's given meters back.
pub fn orders_are_kept(before: State, after: State) -> Bool {
  after.orders.all_changes(before.orders, (_, old_order, new_order) => {
    was = inside(old_order else return true)
    now = inside(new_order else return false)
    if not was.is_open() {
      return now.terms == was.terms and now.closed_as == was.closed_as and now.filled <= was.filled
    }

    was.filled == 0
      or now.terms == OrderTerms { ..was.terms, price: now.terms.price, wanted: now.terms.wanted }
  })
}

pub fn cloth_is_revised(before: State, after: State) -> Bool {
  after.rolls.all_changes(before.rolls, (_, old_roll, new_roll) => {
    (some(was), some(now)) = (old_roll, new_roll) else return true
    now.revision > was.revision
      or (now.revision == was.revision
        and now.cloth == was.cloth
        and name_key(now.fabric) == name_key(was.fabric))
  })
}

pub fn prices_are_revised(before: State, after: State) -> Bool {
  after.price_revision > before.price_revision
    or (after.price_revision == before.price_revision and has_same_buyers(before, after))
}

// Only filling an order, or giving meters back to a closed one, leaves its fabric's plans standing.
pub fn orders_are_revised(before: State, after: State) -> Bool {
  only_go_up = after.order_revisions.all_changes(
    before.order_revisions,
    (_, was, now) => (now else 0) >= (was else 0),
  )
  only_go_up and after.orders.all_changes(before.orders, (id, _, _) => {
    now = saved_order(after, id) else return false
    was = saved_order(before, id) else return is_revised(before, after, now)
    is_harmless =
      now == Order { ..was, filled: now.filled } and (now.filled >= was.filled or not now.is_open())
    is_harmless or (is_revised(before, after, was) and is_revised(before, after, now))
  })
}

fn is_revised(before: State, after: State, order: Order) -> Bool {
  after.order_revision(order.terms.fabric) > before.order_revision(order.terms.fabric)
}

// A plan is made from the roll, the buyers and the orders as they are now, and says so truthfully.
pub fn new_plans_are_current(before: State, after: State, own: Signature) -> Bool {
  after.plans.all_changes(before.plans, (id, _, _) => {
    plan = new_plan(before, after, id) else return true
    roll = after.rolls.get(id) else return false
    plan.roll_revision == roll.revision
      and plan.cloth == roll.cloth
      and plan.price_revision == after.price_revision
      and plan.order_revision == after.order_revision(roll.fabric)
      and plan.made == own
      and can_be_sold(after, roll.fabric, plan.only_buyer_id, plan.segments)
      and keeps_to_orders(after, plan.cloth, plan.segments)
  })
}

pub spec fn new_plans_are_best(before: State, after: State) -> Bool {
  every id: Text {
    if new_plan(before, after, id) is some(plan) {
      after.rolls.row(id) is some(roll) and is_best(after, roll.fabric, plan)
    }
  }
}

// For as long as a plan could be approved, it's still the best for the buyers and the orders as
// they are.
pub spec fn current_plans_are_best(db: State) -> Bool {
  every id: Text {
    if saved_plan(db, id) is some(plan) {
      db.rolls.row(id) is some(roll) and is_best_while_current(db, roll, plan)
    }
  }
}

spec fn is_best_while_current(db: State, roll: Roll, plan: Plan) -> Bool {
  if plan.price_revision < db.price_revision or plan.roll_revision < roll.revision { return true }
  plan.order_revision < db.order_revision(roll.fabric)
    or (can_be_sold(db, roll.fabric, plan.only_buyer_id, plan.segments)
      and is_best(db, roll.fabric, plan))
}

pub proof fn new_state_is_valid() { claim current_plans_are_best(State {}) }

pub spec fn is_best(db: State, fabric: Str, plan: Plan) -> Bool {
  every other: List<Segment> {
    if cutting.is_cutting(plan.cloth, other)
        and can_be_sold(db, fabric, plan.only_buyer_id, other)
        and keeps_to_orders(db, plan.cloth, other) {
      cutting.total(other) <= cutting.total(plan.segments)
    }
  }
}

pub fn can_be_sold(db: State, fabric: Str, only_buyer_id: Text?, segments: [Segment]) -> Bool {
  segments.all(segment => {
    sold = segment.offer else return true
    is_on_offer(db, fabric, sold) and (only_buyer_id is none or only_buyer_id == sold.buyer_id)
  })
}

// This doesn't ask `demand.for_fabric`, so that a slip there can't be in both.
pub fn is_on_offer(db: State, fabric: Str, offer: Offer) -> Bool {
  buyer = inside(db.buyers.get(offer.buyer_id) else return false)
  if buyer.is_paused or buyer.name != offer.buyer { return false }
  name = offer.order else return buyer.grades.has(offer.grade) and not offer.grade.is_on_order_only
  order = saved_order(db, name.id) else return false
  grade = buyer.grades.first_where(it => it.id == order.terms.grade_id) else return false
  order.is_open()
    and name_key(order.terms.fabric) == name_key(fabric)
    and order.terms.number == name.number
    and order.terms.buyer_id == offer.buyer_id
    and offer.grade == Grade { ..grade, price: order.terms.price }
}

// In centimeters.
pub fn left_of(db: State, order_id: Str) -> Int {
  order = saved_order(db, order_id) else return 0
  order.terms.wanted.units - order.filled.units
}

// No order is given more than it has left.
pub fn fits_orders(db: State, segments: [Segment]) -> Bool {
  segments.all(segment => {
    name = segment.offer?.order else return true
    segments.sum(it => it.length_for(name.id)) <= left_of(db, name.id)
  })
}

// Of the orders with less left than the roll's length, a plan serves one at most.
pub fn keeps_to_orders(db: State, cloth: Cloth, segments: [Segment]) -> Bool {
  first = segments.first_where(it => is_short(db, cloth, it))
  fits_orders(db, segments)
    and segments.all(it => not is_short(db, cloth, it) or it.offer == first?.offer)
}

fn is_short(db: State, cloth: Cloth, segment: Segment) -> Bool {
  segment.offer?.order is some(name) and left_of(db, name.id) < cloth.length.units
}

// This doesn't ask `standing.of`, so that a slip there can't let an old plan through.
pub fn approved_plans_are_current(before: State, after: State) -> Bool {
  after.rolls.all_changes(before.rolls, (id, was, now) => {
    roll = now else return true
    if not is_approved(now) { return true }
    plan = saved_plan(after, id) else return false
    was?.stage == :inspected
      and plan.roll_revision == roll.revision
      and plan.cloth == roll.cloth
      and plan.price_revision == after.price_revision
      and plan.order_revision == after.order_revision(roll.fabric)
  })
}

// This could be broken by changing a fill, or by an approval or a withdrawal.
pub fn fills_match_plans(before: State, after: State) -> Bool {
  fills_are_right =
    after.fills.all_changes(before.fills, (key, _, _) => is_fill_right(after, key.0, key.1))
  fills_are_right and after.rolls.all_changes(before.rolls, (id, _, _) => {
    (approved_segments(before, id) + approved_segments(after, id)).all(segment => {
      is_fill_right(after, (segment.offer?.order else return true).id, id)
    })
  })
}

fn is_fill_right(db: State, order_id: Str, roll_id: Str) -> Bool {
  centimeters = approved_segments(db, roll_id).sum(it => it.length_for(order_id))
  fill = inside(db.fills.get((order_id, roll_id)) else return centimeters == 0)
  fill.order_id == order_id and fill.length.units == centimeters
}

fn approved_segments(db: State, roll_id: Str) -> List<Segment> {
  if not is_approved(db.rolls.get(roll_id)) { return [] }
  saved_plan(db, roll_id)?.segments else []
}

pub fn filled_meters_add_up(before: State, after: State) -> Bool {
  after.fills.totals_match(
    before.fills,
    key: stored => inside(stored).order_id,
    amount: stored => inside(stored).length.units,
    totals: after.orders,
    totals_before: before.orders,
    total: stored => inside(stored).filled.units,
  )
}

// All that can happen to an approved roll is that the approval is withdrawn.
pub fn approved_rolls_are_fixed(before: State, after: State) -> Bool {
  rolls_are_fixed = after.rolls.all_changes(before.rolls, (_, old_roll, new_roll) => {
    if not is_approved(old_roll) and not is_approved(new_roll) { return true }
    (some(was), some(now)) = (old_roll, new_roll) else return false
    now == Roll { ..was, stage: now.stage } and (was.stage is :inspected or now.stage is :inspected)
  })

  rolls_are_fixed
    and after.plans.all_changes(before.plans, (id, _, _) => not is_approved(after.rolls.get(id)))
}

// `own` says who is making this change, and when.
pub fn approvals_are_signed(before: State, after: State, own: Signature) -> Bool {
  after.rolls.all_changes(before.rolls, (_, _, now) => {
    some(:approved(signature)) = now?.stage else return true
    signature == own
  })
}

// A token only ever goes up, so one that has been replaced can't come back.
pub fn tokens_are_replaced(before: State, after: State) -> Bool {
  after.plans.all_changes(before.plans, (id, _, _) => has_later_token(before, after, id))
    and after.rolls.all_changes(before.rolls, (id, was, _) => {
      not is_approved(was) or has_later_token(before, after, id)
    })
}

// The plan has to stay too, or its roll could be deleted in two steps.
pub fn planned_rolls_are_kept(before: State, after: State) -> Bool {
  after.rolls.all_changes(before.rolls, (id, _, now) => now is not none or not before.plans.has(id))
    and after.plans.all_changes(
      before.plans,
      (id, _, now) => now is not none and after.rolls.has(id),
    )
}

// A deletion takes the history too, so unless it's an admin's, all that may be lost is the user's
// own unfinished work.
pub fn inspections_are_kept(before: State, after: State, rank: Int, user_id: Str) -> Bool {
  after.rolls.all_changes(before.rolls, (id, _, now) => {
    if now is not none or access.may(rank, :administer) { return true }
    before.events.all().under(id).all(row => {
      row.value().user_id == user_id and row.value().what is not :finished
    })
  })
}

// The rule above goes by the history, so that has to show every inspection that was finished.
pub fn finishing_is_logged(before: State, after: State) -> Bool {
  after.rolls.all_changes(before.rolls, (id, was, now) => {
    if is_finished(was) or not is_finished(now) { return true }
    after.events.all().under(id).any(row => row.value().what is :finished)
  })
}

// An event says who made the change and when, and only goes when its roll is deleted.
pub fn history_is_kept(before: State, after: State, own: Signature) -> Bool {
  after.events.all_changes(before.events, (key, was, now) => {
    if now is some(event) {
      was is none and event.user_id == own.user_id and event.at == own.at
    } else {
      not after.rolls.has(key.0)
    }
  })
}

pub fn changes_are_logged(before: State, after: State) -> Bool {
  after.rolls.all_changes(
    before.rolls,
    (id, _, now) => now is none or has_new_event(before, after, id),
  ) and after.plans.all_changes(before.plans, (id, _, _) => has_new_event(before, after, id))
}

fn has_new_event(before: State, after: State, roll_id: Str) -> Bool {
  after.events.count_under(roll_id) > before.events.count_under(roll_id)
}

fn is_finished(roll: Roll?) -> Bool { roll?.stage is some(:inspected | :approved(_)) }

fn is_approved(roll: Roll?) -> Bool { roll?.stage is some(:approved(_)) }

fn has_same_buyers(before: State, after: State) -> Bool {
  after.buyers.all_changes(before.buyers, (_, _, _) => false)
}

fn has_later_token(before: State, after: State, roll_id: Str) -> Bool {
  was = saved_plan(before, roll_id) else return true
  saved_plan(after, roll_id) is some(now) and now.token > was.token
}

// A plan that has only been given another token isn't new.
fn new_plan(before: State, after: State, roll_id: Str) -> Plan? {
  plan = try saved_plan(after, roll_id)
  if saved_plan(before, roll_id) is some(was) and plan == Plan { ..was, token: plan.token } {
    return none
  }

  plan
}

pub fn saved_plan(db: State, roll_id: Str) -> Plan? { inside(try db.plans.get(roll_id)) }

pub fn saved_order(db: State, id: Str) -> Order? { inside(try db.orders.get(id)) }

fn inside<T: Copy>(stored: Private<T>) -> T {
  copy (stored.read(private_rows.read_as(stored.owner)) else never)
}
