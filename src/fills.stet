// Filling orders when a plan is approved, and giving the meters back when that's withdrawn.
import server/backend { User }
import server/private_rows { Private }
import ../share/units { Meters }
import ./access
import ./cutting
import ./cutting { Segment }
import ./order { Fill, Order }
import ./rules
import ./state { State, office }

// The caller has made sure that the pieces fit.
pub fn add(edit db: State, user: User, roll_id: Str, segments: [Segment]) {
  claim if access.may(user.role, :manage) { succeeds }
  claim if succeeds {
    keeps_books(old db, db, roll_id) and only_fills_open(old db, db)
  }

  claim if succeeds {
    every id: Text {
      rules.filled_by(db.fills, id, roll_id)
        == rules.filled_by(old db.fills, id, roll_id) + cutting.given(segments, id)
    }
  }

  totals = cutting.by_order(segments)
  for order_id, centimeters in totals {
    invariant keeps_books(old db, db, roll_id) and only_fills_open(old db, db)

    invariant every id: Text {
      rules.filled_by(db.fills, id, roll_id)
        == rules.filled_by(old db.fills, id, roll_id)
          + if _rest.has(id) { 0 } else { totals.get(id) else 0 }
    }

    add_one(edit db, user, order_id, roll_id, centimeters)
  }
}

fn add_one(edit db: State, user: User, order_id: Str, roll_id: Str, centimeters: Int) {
  claim if access.may(user.role, :manage) { succeeds }
  claim if succeeds {
    keeps_books(old db, db, roll_id) and only_fills_open(old db, db)
  }

  claim if succeeds {
    every id: Text {
      rules.filled_by(db.fills, id, roll_id)
        == rules.filled_by(old db.fills, id, roll_id) + if id == order_id { centimeters } else { 0 }
    }
  }

  (order, length) = (access.named_order(db, user, order_id), Meters.units(centimeters))
  if not order.is_open() { panic("closing an order stops its waiting plans") }
  db.orders.put(order_id, Private(office, Order { ..order, filled: order.filled + length }))
  db.fills.insert((order_id, roll_id), Private(office, Fill { order_id, length }))
}

// An open order can then take more, so a waiting plan may no longer be the best.
pub fn give_back(edit db: State, user: User, roll_id: Str, segments: [Segment]) {
  claim if access.may(user.role, :manage) { succeeds }
  claim if succeeds {
    keeps_books(old db, db, roll_id) and is_given_back(old db, db)
  }

  claim if succeeds {
    every id: Text {
      if rules.filled_by(old db.fills, id, roll_id) == cutting.given(segments, id) {
        rules.filled_by(db.fills, id, roll_id) == 0
      }
    }
  }

  totals = cutting.by_order(segments)
  for order_id, _ in totals {
    invariant keeps_books(old db, db, roll_id) and is_given_back(old db, db)
    invariant every id: Text {
      rules.filled_by(db.fills, id, roll_id)
        == if totals.has(id) and not _rest.has(id) {
          0
        } else {
          rules.filled_by(old db.fills, id, roll_id)
        }
    }

    remove_one(edit db, user, order_id, roll_id)
  }
}

fn remove_one(edit db: State, user: User, order_id: Str, roll_id: Str) {
  claim if access.may(user.role, :manage) { succeeds }
  claim if succeeds { keeps_books(old db, db, roll_id) }
  claim if succeeds { is_given_back(old db, db) }
  claim if succeeds {
    every id: Text {
      rules.filled_by(db.fills, id, roll_id)
        == if id == order_id { 0 } else { rules.filled_by(old db.fills, id, roll_id) }
    }
  }

  (order, fill) = (access.named_order(db, user, order_id), access.fill(db, user, order_id, roll_id))
  db.orders.put(order_id, Private(office, Order { ..order, filled: order.filled - fill.length }))
  db.fills.remove((order_id, roll_id))
  if order.is_open() { db.revise_orders(order.terms.fabric) }
}

// Only this roll's fills have changed, and each order's filled meters with them.
spec fn keeps_books(before: State, after: State, roll_id: Str) -> Bool {
  after.orders.has_same_origin(before.orders)
    and after.fills.has_same_origin(before.fills)
    and (if rules.are_added_up(before.orders, before.fills) {
      rules.are_added_up(after.orders, after.fills)
    })
    and (every key: (Text, Text) {
      if key.1 != roll_id { after.fills.row(key) == before.fills.row(key) }
    })
    and every id: Text {
      match (rules.saved_order(before.orders, id), rules.saved_order(after.orders, id)) {
        (some(was), some(now)) => now.terms == was.terms and now.closed_as == was.closed_as
        (none, none) => true
        else => false
      }
    }
}

// No order has more left, and a closed one has the same.
spec fn only_fills_open(before: State, after: State) -> Bool {
  every id: Text {
    if rules.saved_order(before.orders, id) is some(was)
        and rules.saved_order(after.orders, id) is some(now) {
      now.filled == was.filled or (now.filled > was.filled and was.is_open())
    }
  }
}

// No order has less left, and the fabric of an open one that has more has a new revision.
spec fn is_given_back(before: State, after: State) -> Bool {
  after.order_revisions.has_same_origin(before.order_revisions)
    and (every key: Text {
      (after.order_revisions.row(key) else 0) >= (before.order_revisions.row(key) else 0)
    })
    and every id: Text {
      if rules.saved_order(before.orders, id) is some(was)
          and rules.saved_order(after.orders, id) is some(now) {
        now.filled <= was.filled
          and (now.filled == was.filled or not was.is_open() or rules.moves_on(before, after, was))
      }
    }
}
