// An order's filled meters are exactly its pieces in approved plans.
part of rules

pub fn enforce_fills(before: State, after: State, edit tx: Tx) {
  tx.guard_rule(
    "each roll fills an order with just its pieces in an approved plan",
    fills_match_plans(before, after),
  )

  tx.guard_rule(
    "an order's filled meters are the sum of what its rolls fill",
    filled_meters_add_up(before, after),
  )
}

// This could be broken by changing a fill, or by an approval or a withdrawal.
fn fills_match_plans(before: State, after: State) -> Bool {
  fills_are_right =
    after.fills.all_changes(before.fills, (key, _, _) => is_fill_right(after, key.0, key.1))
  fills_are_right and after.rolls.all_changes(before.rolls, (id, _, _) => {
    (approved_segments(before, id) + approved_segments(after, id)).all(segment => {
      is_fill_right(after, (segment.offer?.order else return true).id, id)
    })
  })
}

fn is_fill_right(db: State, order_id: Str, roll_id: Str) -> Bool {
  centimeters = approved_segments(db, roll_id).sum(it => it.length_for(order_id))
  fill = inside(db.fills.get((order_id, roll_id)) else return centimeters == 0)
  fill.order_id == order_id and fill.length.units == centimeters
}

fn approved_segments(db: State, roll_id: Str) -> List<Segment> {
  if not is_approved(db.rolls.get(roll_id)) { return [] }
  saved_plan(db, roll_id)?.segments else []
}

fn filled_meters_add_up(before: State, after: State) -> Bool {
  after.fills.totals_match(
    before.fills,
    key: stored => inside(stored).order_id,
    amount: stored => inside(stored).length.units,
    totals: after.orders,
    totals_before: before.orders,
    total: stored => inside(stored).filled.units,
  )
}

// ## What's proved

// The two rules above check the rows that a change touches. This says the same of all the rows.
pub spec fn fills_are_exact(db: State) -> Bool {
  (every order_id: Text {
    every roll_id: Text {
      filled_by(db.fills, order_id, roll_id) == approved_for(db, order_id, roll_id)
    }
  }) and are_added_up(db.orders, db.fills)
}

pub spec fn approved_for(db: State, order_id: Str, roll_id: Str) -> Int {
  plan = saved_plan(db, roll_id) else return 0
  if is_approved(db.rolls.row(roll_id)) { cutting.given(plan.segments, order_id) } else { 0 }
}

pub spec fn filled_by(fills: Fills, order_id: Str, roll_id: Str) -> Int {
  if fills.row((order_id, roll_id)) is some(stored) { inside(stored).length.units } else { 0 }
}

pub spec fn are_added_up(orders: Orders, fills: Fills) -> Bool {
  (every key: (Text, Text) {
    if fills.row(key) is some(stored) { inside(stored).order_id == key.0 }
  })
    and every id: Text {
      (saved_order(orders, id)?.filled.units else 0) == fills.sum(stored => length_for(stored, id))
    }
}

spec fn length_for(stored: Private<Fill>, order_id: Str) -> Int {
  if inside(stored).order_id == order_id { inside(stored).length.units } else { 0 }
}
