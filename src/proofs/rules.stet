// Why a waiting plan stays the best for as long as it can be approved. None of this is compiled.
part of rules

// ## Spec twins
// A function whose name ends in `_spec` is the twin of the one without that ending, which runs and
// claims to give the same answer. Those add numbers and build keys, so a proof doesn't know that
// they return. It does for their twins, so claims use these. Don't merge a pair, or one slip would
// change both.
//
// They test sizes since a proof's text may be longer than any that code can hold.

pub spec fn order_revision_spec(db: State, fabric: Str) -> Int {
  if fabric.size > Size.max_items() { return 0 }
  if key_of_fabric(fabric) is some(key) { db.order_revisions.row(key) else 0 } else { 0 }
}

pub spec fn is_on_offer_spec(buyers: Buyers, orders: Orders, fabric: Str, offer: Offer) -> Bool {
  has_present_terms(buyers, orders, offer)
    and if offer.order is some(name) { is_open_for(orders, name.id, fabric) }
}

pub spec fn is_open_for(orders: Orders, id: Str, fabric: Str) -> Bool {
  if id.size > Size.max_items() or fabric.size > Size.max_items() { return false }
  order = saved_order(orders, id) else return false
  order.is_open()
    and key_of_fabric(fabric) is some(key)
    and key_of_fabric(order.terms.fabric) == key
}

pub spec fn can_be_sold_spec(
  buyers: Buyers,
  orders: Orders,
  fabric: Str,
  only_buyer_id: Text?,
  segments: [Segment],
) -> Bool {
  every segment in segments {
    if segment.offer is some(sold) {
      is_on_offer_spec(buyers, orders, fabric, sold)
        and (only_buyer_id is none or only_buyer_id == sold.buyer_id)
    }
  }
}

pub spec fn keeps_to_saved_orders_spec(orders: Orders, cloth: Cloth, segments: [Segment]) -> Bool {
  every segment in segments {
    if segment.offer?.order is some(name) {
      cutting.given(segments, name.id) <= left_of(orders, name.id) and every other in segments {
        if is_for_nearly_full(orders, cloth, segment) and is_for_nearly_full(orders, cloth, other) {
          other.offer == segment.offer
        }
      }
    }
  }
}

// ## The proof

// The caller has this from the other rules, so no mutation needs a proof of its own.
pub proof fn best_plans_stay_best(before: State, after: State) {
  require buyers_move_on(before, after) and orders_move_on(before, after)
  require rolls_move_on(before, after) and new_plans_are_best(before, after)
  claim if current_plans_are_best(before) { current_plans_are_best(after) }

  prove every id: Text {
    if current_plans_are_best(before) and saved_plan(after, id) is some(plan) {
      after.rolls.row(id) is some(roll) and is_best_while_current(after, roll, plan)
    }
  } by {
    if saved_plan(before, id) is some(plan)
        and saved_plan(after, id) is some(same)
        and is_same_plan(plan, same)
        and before.rolls.row(id) is some(was)
        and after.rolls.row(id) is some(now) {
      plan_stays_best(before, after, was, now, plan, same)
    }
  }
}

spec fn buyers_move_on(before: State, after: State) -> Bool {
  after.price_revision > before.price_revision
    or (after.price_revision == before.price_revision
      and every id: Text { after.buyers.row(id) == before.buyers.row(id) })
}

spec fn orders_move_on(before: State, after: State) -> Bool {
  (every key: Text {
    (after.order_revisions.row(key) else 0) >= (before.order_revisions.row(key) else 0)
  })
    and every id: Text {
      match (saved_order(before.orders, id), saved_order(after.orders, id)) {
        (some(was), some(now)) =>
          is_harmless(was, now) or (moves_on(before, after, was) and moves_on(before, after, now))
        (none, some(now)) => moves_on(before, after, now)
        (was, none) => was is none
      }
    }
}

pub spec fn moves_on(before: State, after: State, order: Order) -> Bool {
  order_revision_spec(after, order.terms.fabric) > order_revision_spec(before, order.terms.fabric)
}

spec fn rolls_move_on(before: State, after: State) -> Bool {
  every id: Text {
    if before.plans.has(id) and before.rolls.row(id) is some(was) {
      after.rolls.row(id) is some(now) and roll_moves_on(was, now)
    }
  }
}

spec fn roll_moves_on(was: Roll, now: Roll) -> Bool {
  now.revision > was.revision
    or (now.revision == was.revision and is_same_fabric(was.fabric, now.fabric))
}

spec fn is_same_fabric(was: Str, now: Str) -> Bool {
  max(was.size, now.size) <= Size.max_items() and key_of_fabric(was) == key_of_fabric(now)
}

proof fn plan_stays_best(
  before: State,
  after: State,
  was: Roll,
  now: Roll,
  plan: Plan,
  same: Plan,
) {
  require buyers_move_on(before, after) and orders_move_on(before, after)
  require roll_moves_on(was, now) and is_same_plan(plan, same)
  claim if is_best_while_current(before, was, plan) { is_best_while_current(after, now, same) }

  if now.revision == was.revision {
    prove order_revision_spec(after, now.fabric) >= order_revision_spec(before, was.fabric)
    if after.price_revision == before.price_revision
        and order_revision_spec(after, now.fabric) == order_revision_spec(before, was.fabric) {
      offers_stay(before, after, was.fabric, now.fabric)
      stays_best(before, after, was.fabric, now.fabric, plan, same)
    }
  }
}

// The same is on offer, though the orders may have less left.
spec fn has_only_filled(before: State, after: State, was: Str, now: Str) -> Bool {
  every offer: Offer {
    is_on_offer_spec(after.buyers, after.orders, now, offer)
        == is_on_offer_spec(before.buyers, before.orders, was, offer)
      and if is_on_offer_spec(after.buyers, after.orders, now, offer)
          and offer.order is some(name) {
            left_of(after.orders, name.id) <= left_of(before.orders, name.id)
          }
  }
}

proof fn offers_stay(before: State, after: State, was: Str, now: Str) {
  require buyers_move_on(before, after) and after.price_revision == before.price_revision
  require orders_move_on(before, after)
    and order_revision_spec(after, now) == order_revision_spec(before, was)
  require is_same_fabric(was, now)
  claim has_only_filled(before, after, was, now)

  prove every id: Text {
    after.buyers.row(id).map(inside) == before.buyers.row(id).map(inside)
  }

  prove every id: Text {
    if is_open_for(before.orders, id, was) or is_open_for(after.orders, id, now) {
      saved_order(before.orders, id) is some(earlier)
        and saved_order(after.orders, id) is some(later)
        and later.terms == earlier.terms
        and later.closed_as == earlier.closed_as
        and later.filled >= earlier.filled
    }
  }
}

// With less left, no cutting keeps to the orders that didn't before.
proof fn stays_best(before: State, after: State, was: Str, now: Str, plan: Plan, same: Plan) {
  require has_only_filled(before, after, was, now)
  require is_same_plan(plan, same)
  claim if can_be_sold_spec(before.buyers, before.orders, was, plan.only_buyer_id, plan.segments) {
    can_be_sold_spec(after.buyers, after.orders, now, same.only_buyer_id, same.segments)
  }

  claim if is_best(before.buyers, before.orders, was, plan) {
    is_best(after.buyers, after.orders, now, same)
  }

  prove every other: List<Segment> {
    if is_rival(after.buyers, after.orders, now, same, other) {
      is_rival(before.buyers, before.orders, was, plan, other)
    }
  }
}
