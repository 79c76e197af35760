// What every change to the saved data has to keep to. `State.rules` puts these into force, and
// rules.tests breaks each one on purpose.
part proofs/rules

import server/private_rows { Private }
import server/store
import ../share/cloth { Cloth }
import ../share/grade { Grade }
import ../share/names { name_key }
import ./access
import ./cutting
import ./cutting { Offer, Segment }
import ./order { Fill, Fills, Order, OrderTerms, Orders, number_prefix }
import ./plan { Plan, Signature }
import ./state { Buyer, Roll, State, key_of_fabric }

pub type Buyers = store.Table<Text, Private<Buyer>>

// A name is removed when its invitation is deleted.
pub fn names_keep_to_roles(before: State, after: State, rank: Int) -> Bool {
  after.names.all_changes(before.names, (_, _, now) => {
    access.may(rank, if now is none { :manage } else { :administer })
  })
}

// The cloth, the tag and the inspection are an inspector's to change, and the approval a manager's.
pub fn rolls_keep_to_roles(before: State, after: State, rank: Int) -> Bool {
  after.rolls.all_changes(before.rolls, (_, was, now) => {
    access.may(rank, if is_approved(was) or is_approved(now) { :manage } else { :inspect })
  })
}

pub fn prices_keep_to_roles(before: State, after: State, rank: Int) -> Bool {
  access.may(rank, :manage)
    or (has_same_buyers(before, after)
      and after.orders.all_changes(before.orders, (_, _, _) => false)
      and after.fills.all_changes(before.fills, (_, _, _) => false)
      and after.order_revisions.all_changes(before.order_revisions, (_, _, _) => false)
      and after.plans.all_changes(before.plans, (_, _, _) => false))
}

pub fn orders_have_own_numbers(before: State, after: State) -> Bool {
  after.orders.all_new_values(
    before.orders,
    stored => Text(inside(stored).terms.number),
    number => orders_numbered(after.orders, number) == 1,
  )
}

fn orders_numbered(orders: Orders, number: Str) -> Int {
  alike = orders.all_with_key(it => it.number, number_prefix(number)).values()
  alike.count(stored => name_key(inside(stored).terms.number) == name_key(number))
}

// This could be broken by saving an order, or by changing a buyer.
pub fn open_orders_have_grades(before: State, after: State) -> Bool {
  orders_have_grades = after.orders.all_changes(before.orders, (_, _, now) => {
    order = inside(now else return true)
    not order.is_open() or has_grade(after, order.terms.buyer_id, order.terms.grade_id)
  })

  orders_have_grades and after.buyers.all_changes(before.buyers, (id, was, _) => {
    inside(was else return true).grades.all(grade => {
      has_grade(after, id, grade.id)
        or after.orders.count_by(it => it.open_for_grade, (id, grade.id)) == 0
    })
  })
}

fn has_grade(db: State, buyer_id: Str, grade_id: Int) -> Bool {
  db.buyers.get(buyer_id) is some(stored) and inside(stored).grades.any(it => it.id == grade_id)
}

// All that can happen to a closed order is that it's given meters back.
pub fn orders_are_kept(before: State, after: State) -> Bool {
  after.orders.all_changes(before.orders, (_, old_order, new_order) => {
    was = inside(old_order else return true)
    now = inside(new_order else return false)
    if not was.is_open() {
      return now.terms == was.terms and now.closed_as == was.closed_as and now.filled <= was.filled
    }

    was.filled == 0
      or now.terms == OrderTerms { ..was.terms, price: now.terms.price, wanted: now.terms.wanted }
  })
}

pub fn cloth_is_revised(before: State, after: State) -> Bool {
  after.rolls.all_changes(before.rolls, (_, old_roll, new_roll) => {
    (some(was), some(now)) = (old_roll, new_roll) else return true
    now.revision > was.revision
      or (now.revision == was.revision
        and now.cloth == was.cloth
        and key_of_fabric(now.fabric) == key_of_fabric(was.fabric))
  })
}

pub fn prices_are_revised(before: State, after: State) -> Bool {
  after.price_revision > before.price_revision
    or (after.price_revision == before.price_revision and has_same_buyers(before, after))
}

// Only filling an order, or giving meters back to a closed one, leaves its fabric's plans standing.
pub fn orders_are_revised(before: State, after: State) -> Bool {
  only_go_up = after.order_revisions.all_changes(
    before.order_revisions,
    (_, was, now) => (now else 0) >= (was else 0),
  )
  only_go_up and after.orders.all_changes(before.orders, (id, _, _) => {
    now = saved_order(after.orders, id) else return false
    was = saved_order(before.orders, id) else return is_revised(before, after, now)
    is_harmless(was, now) or (is_revised(before, after, was) and is_revised(before, after, now))
  })
}

fn is_harmless(was: Order, now: Order) -> Bool {
  now.terms == was.terms
    and now.closed_as == was.closed_as
    and (now.filled >= was.filled or not now.is_open())
}

fn is_revised(before: State, after: State, order: Order) -> Bool {
  after.order_revision(order.terms.fabric) > before.order_revision(order.terms.fabric)
}

// A plan is made from the roll, the buyers and the orders as they are now, and says so truthfully.
pub fn new_plans_are_current(before: State, after: State, own: Signature) -> Bool {
  after.plans.all_changes(before.plans, (id, _, _) => {
    plan = new_plan(before, after, id) else return true
    roll = after.rolls.get(id) else return false
    plan.roll_revision == roll.revision
      and plan.cloth == roll.cloth
      and plan.price_revision == after.price_revision
      and plan.order_revision == after.order_revision(roll.fabric)
      and plan.made == own
      and can_be_sold(after.buyers, after.orders, roll.fabric, plan.only_buyer_id, plan.segments)
      and keeps_to_orders(after.orders, plan.cloth, plan.segments)
  })
}

pub spec fn new_plans_are_best(before: State, after: State) -> Bool {
  every id: Text {
    if saved_plan(after, id) is some(plan) {
      (saved_plan(before, id) is some(was) and is_same_plan(was, plan))
        or (after.rolls.row(id) is some(roll) and is_current_and_best(after, roll, plan))
    }
  }
}

// It may have another token.
spec fn is_same_plan(was: Plan, now: Plan) -> Bool {
  identical(now.cloth, was.cloth)
    and identical(now.segments, was.segments)
    and now.only_buyer_id == was.only_buyer_id
    and now.roll_revision == was.roll_revision
    and now.price_revision == was.price_revision
    and now.order_revision == was.order_revision
}

spec fn is_current_and_best(db: State, roll: Roll, plan: Plan) -> Bool {
  plan.roll_revision == roll.revision
    and plan.price_revision == db.price_revision
    and plan.order_revision == revision_of(db, roll.fabric)
    and are_offered(db.buyers, db.orders, roll.fabric, plan.only_buyer_id, plan.segments)
    and is_best(db.buyers, db.orders, roll.fabric, plan)
}

// For as long as a plan could be approved, it's still the best for the buyers and the orders as
// they are.
pub spec fn current_plans_are_best(db: State) -> Bool {
  every id: Text {
    if saved_plan(db, id) is some(plan) {
      db.rolls.row(id) is some(roll) and is_best_while_current(db, roll, plan)
    }
  }
}

spec fn is_best_while_current(db: State, roll: Roll, plan: Plan) -> Bool {
  if plan.price_revision > db.price_revision or plan.roll_revision > roll.revision { return false }
  if plan.roll_revision < roll.revision { return true }
  if plan.order_revision > revision_of(db, roll.fabric) { return false }
  plan.price_revision < db.price_revision
    or plan.order_revision < revision_of(db, roll.fabric)
    or is_current_and_best(db, roll, plan)
}

pub proof fn new_state_is_valid() {
  claim current_plans_are_best(State {}) and fills_are_exact(State {})
}

pub spec fn is_best(buyers: Buyers, orders: Orders, fabric: Str, plan: Plan) -> Bool {
  opaque
  every other: List<Segment> {
    if is_rival(buyers, orders, fabric, plan, other) {
      cutting.total(other) <= cutting.total(plan.segments)
    }
  }
}

// The plan could have had these segments instead.
spec fn is_rival(
  buyers: Buyers,
  orders: Orders,
  fabric: Str,
  plan: Plan,
  other: [Segment],
) -> Bool {
  cutting.is_cutting(plan.cloth, other)
    and are_offered(buyers, orders, fabric, plan.only_buyer_id, other)
    and is_within_orders(orders, plan.cloth, other)
}

fn can_be_sold(
  buyers: Buyers,
  orders: Orders,
  fabric: Str,
  only_buyer_id: Text?,
  segments: [Segment],
) -> Bool {
  claim result == are_offered(buyers, orders, fabric, only_buyer_id, segments)

  segments.all(segment => {
    sold = segment.offer else return true
    is_on_offer(buyers, orders, fabric, sold)
      and (only_buyer_id is none or only_buyer_id == sold.buyer_id)
  })
}

// These don't ask `demand.for_fabric`, so that a slip there can't be in both.
fn is_on_offer(buyers: Buyers, orders: Orders, fabric: Str, offer: Offer) -> Bool {
  claim result == is_offered(buyers, orders, fabric, offer)

  if not has_present_terms(buyers, orders, offer) { return false }
  order = saved_order(orders, (offer.order else return true).id) else return false
  key_of_fabric(fabric) is some(key) and key_of_fabric(order.terms.fabric) == key
}

fn has_present_terms(buyers: Buyers, orders: Orders, offer: Offer) -> Bool {
  buyer = inside(buyers.get(offer.buyer_id) else return false)
  if buyer.is_paused or buyer.name != offer.buyer { return false }
  name = offer.order else return buyer.grades.has(offer.grade) and not offer.grade.is_on_order_only
  order = saved_order(orders, name.id) else return false
  grade = buyer.grades.first_where(it => it.id == order.terms.grade_id) else return false
  order.is_open()
    and order.terms.number == name.number
    and order.terms.buyer_id == offer.buyer_id
    and offer.grade == Grade { ..grade, price: order.terms.price }
}

// In centimeters.
pub fn left_of(orders: Orders, order_id: Str) -> Int {
  order = saved_order(orders, order_id) else return 0
  order.terms.wanted.units - order.filled.units
}

// No order is given more than it has left.
pub fn fits_orders(orders: Orders, segments: [Segment]) -> Bool {
  segments.all(segment => {
    name = segment.offer?.order else return true
    segments.sum(it => it.length_for(name.id)) <= left_of(orders, name.id)
  })
}

// Of the orders with less left than the roll's length, a plan serves one at most.
fn keeps_to_orders(orders: Orders, cloth: Cloth, segments: [Segment]) -> Bool {
  claim result == is_within_orders(orders, cloth, segments)

  first = segments.first_where(it => is_short(orders, cloth, it))
  fits_orders(orders, segments)
    and segments.all(it => not is_short(orders, cloth, it) or it.offer == first?.offer)
}

fn is_short(orders: Orders, cloth: Cloth, segment: Segment) -> Bool {
  segment.offer?.order is some(name) and left_of(orders, name.id) < cloth.length.units
}

// This doesn't ask `standing.of`, so that a slip there can't let an old plan through.
pub fn approved_plans_are_current(before: State, after: State) -> Bool {
  after.rolls.all_changes(before.rolls, (id, was, now) => {
    roll = now else return true
    if not is_approved(now) { return true }
    plan = saved_plan(after, id) else return false
    was?.stage == :inspected
      and plan.roll_revision == roll.revision
      and plan.cloth == roll.cloth
      and plan.price_revision == after.price_revision
      and plan.order_revision == after.order_revision(roll.fabric)
  })
}

// An order's filled meters are exactly its pieces in approved plans. The next two rules check that
// of each change, and this is what's proved.
pub spec fn fills_are_exact(db: State) -> Bool {
  (every order_id: Text {
    every roll_id: Text {
      filled_by(db.fills, order_id, roll_id) == approved_for(db, order_id, roll_id)
    }
  }) and are_added_up(db.orders, db.fills)
}

pub spec fn approved_for(db: State, order_id: Str, roll_id: Str) -> Int {
  plan = saved_plan(db, roll_id) else return 0
  if is_approved(db.rolls.row(roll_id)) { cutting.given(plan.segments, order_id) } else { 0 }
}

pub spec fn filled_by(fills: Fills, order_id: Str, roll_id: Str) -> Int {
  if fills.row((order_id, roll_id)) is some(stored) { inside(stored).length.units } else { 0 }
}

pub spec fn are_added_up(orders: Orders, fills: Fills) -> Bool {
  (every key: (Text, Text) {
    if fills.row(key) is some(stored) { inside(stored).order_id == key.0 }
  })
    and every id: Text {
      (saved_order(orders, id)?.filled.units else 0) == fills.sum(stored => length_for(stored, id))
    }
}

spec fn length_for(stored: Private<Fill>, order_id: Str) -> Int {
  if inside(stored).order_id == order_id { inside(stored).length.units } else { 0 }
}

// This could be broken by changing a fill, or by an approval or a withdrawal.
pub fn fills_match_plans(before: State, after: State) -> Bool {
  fills_are_right =
    after.fills.all_changes(before.fills, (key, _, _) => is_fill_right(after, key.0, key.1))
  fills_are_right and after.rolls.all_changes(before.rolls, (id, _, _) => {
    (approved_segments(before, id) + approved_segments(after, id)).all(segment => {
      is_fill_right(after, (segment.offer?.order else return true).id, id)
    })
  })
}

fn is_fill_right(db: State, order_id: Str, roll_id: Str) -> Bool {
  centimeters = approved_segments(db, roll_id).sum(it => it.length_for(order_id))
  fill = inside(db.fills.get((order_id, roll_id)) else return centimeters == 0)
  fill.order_id == order_id and fill.length.units == centimeters
}

fn approved_segments(db: State, roll_id: Str) -> List<Segment> {
  if not is_approved(db.rolls.get(roll_id)) { return [] }
  saved_plan(db, roll_id)?.segments else []
}

pub fn filled_meters_add_up(before: State, after: State) -> Bool {
  after.fills.totals_match(
    before.fills,
    key: stored => inside(stored).order_id,
    amount: stored => inside(stored).length.units,
    totals: after.orders,
    totals_before: before.orders,
    total: stored => inside(stored).filled.units,
  )
}

// All that can happen to an approved roll is that the approval is withdrawn.
pub fn approved_rolls_are_fixed(before: State, after: State) -> Bool {
  rolls_are_fixed = after.rolls.all_changes(before.rolls, (_, old_roll, new_roll) => {
    if not is_approved(old_roll) and not is_approved(new_roll) { return true }
    (some(was), some(now)) = (old_roll, new_roll) else return false
    now == Roll { ..was, stage: now.stage } and (was.stage is :inspected or now.stage is :inspected)
  })

  rolls_are_fixed
    and after.plans.all_changes(before.plans, (id, _, _) => not is_approved(after.rolls.get(id)))
}

// `own` says who is making this change, and when.
pub fn approvals_are_signed(before: State, after: State, own: Signature) -> Bool {
  after.rolls.all_changes(before.rolls, (_, _, now) => {
    some(:approved(signature)) = now?.stage else return true
    signature == own
  })
}

// A token only ever goes up, so one that has been replaced can't come back.
pub fn tokens_are_replaced(before: State, after: State) -> Bool {
  after.plans.all_changes(before.plans, (id, _, _) => has_later_token(before, after, id))
    and after.rolls.all_changes(before.rolls, (id, was, _) => {
      not is_approved(was) or has_later_token(before, after, id)
    })
}

// The plan has to stay too, or its roll could be deleted in two steps.
pub fn planned_rolls_are_kept(before: State, after: State) -> Bool {
  after.rolls.all_changes(before.rolls, (id, _, now) => now is not none or not before.plans.has(id))
    and after.plans.all_changes(
      before.plans,
      (id, _, now) => now is not none and after.rolls.has(id),
    )
}

// A deletion takes the history too, so unless it's an admin's, all that may be lost is the user's
// own unfinished work.
pub fn inspections_are_kept(before: State, after: State, rank: Int, user_id: Str) -> Bool {
  after.rolls.all_changes(before.rolls, (id, _, now) => {
    if now is not none or access.may(rank, :administer) { return true }
    before.events.all().under(id).all(row => {
      row.value().user_id == user_id and row.value().what is not :finished
    })
  })
}

// The rule above goes by the history, so that has to show every inspection that was finished.
pub fn finishing_is_logged(before: State, after: State) -> Bool {
  after.rolls.all_changes(before.rolls, (id, was, now) => {
    if is_finished(was) or not is_finished(now) { return true }
    after.events.all().under(id).any(row => row.value().what is :finished)
  })
}

// An event says who made the change and when, and only goes when its roll is deleted.
pub fn history_is_kept(before: State, after: State, own: Signature) -> Bool {
  after.events.all_changes(before.events, (key, was, now) => {
    if now is some(event) {
      was is none and event.user_id == own.user_id and event.at == own.at
    } else {
      not after.rolls.has(key.0)
    }
  })
}

pub fn changes_are_logged(before: State, after: State) -> Bool {
  after.rolls.all_changes(
    before.rolls,
    (id, _, now) => now is none or has_new_event(before, after, id),
  ) and after.plans.all_changes(before.plans, (id, _, _) => has_new_event(before, after, id))
}

fn has_new_event(before: State, after: State, roll_id: Str) -> Bool {
  after.events.count_under(roll_id) > before.events.count_under(roll_id)
}

fn is_finished(roll: Roll?) -> Bool { roll?.stage is some(:inspected | :approved(_)) }

fn is_approved(roll: Roll?) -> Bool { roll?.stage is some(:approved(_)) }

fn has_same_buyers(before: State, after: State) -> Bool {
  after.buyers.all_changes(before.buyers, (_, _, _) => false)
}

fn has_later_token(before: State, after: State, roll_id: Str) -> Bool {
  was = saved_plan(before, roll_id) else return true
  saved_plan(after, roll_id) is some(now) and now.token > was.token
}

// A plan that has only been given another token isn't new.
fn new_plan(before: State, after: State, roll_id: Str) -> Plan? {
  plan = try saved_plan(after, roll_id)
  if saved_plan(before, roll_id) is some(was) and plan == Plan { ..was, token: plan.token } {
    return none
  }

  plan
}

pub fn saved_plan(db: State, roll_id: Str) -> Plan? { inside(try db.plans.get(roll_id)) }

pub fn saved_order(orders: Orders, id: Str) -> Order? { inside(try orders.get(id)) }

fn inside<T: Copy>(stored: Private<T>) -> T {
  copy (stored.read(private_rows.read_as(stored.owner)) else never)
}
