// Filling orders when a plan is approved, and giving the meters back when that's withdrawn.
import server/backend { User }
import server/private_rows { Private }
import ../share/units { Meters }
import ./access
import ./cutting
import ./cutting { Segment }
import ./order { Fill, Order }
import ./state { State, office }

// The caller has made sure that the pieces fit.
pub fn add(edit db: State, user: User, roll_id: Str, segments: [Segment]) {
  for order_id, centimeters in cutting.by_order(segments) {
    (order, length) = (access.named_order(db, user, order_id), Meters.units(centimeters))
    db.orders.put(order_id, Private(office, Order { ..order, filled: order.filled + length }))
    db.fills.insert((order_id, roll_id), Private(office, Fill { order_id, length }))
  }
}

// An open order can then take more, so a waiting plan may no longer be the best.
pub fn give_back(edit db: State, user: User, roll_id: Str, segments: [Segment]) {
  for order_id, centimeters in cutting.by_order(segments) {
    (order, length) = (access.named_order(db, user, order_id), Meters.units(centimeters))
    db.orders.put(order_id, Private(office, Order { ..order, filled: order.filled - length }))
    db.fills.remove((order_id, roll_id))
    if order.is_open() { db.revise_orders(order.terms.fabric) }
  }
}
