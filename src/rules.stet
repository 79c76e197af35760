// What every change to the saved data has to keep to. Each file in rules/ has the rules on one
// subject, and begins with a function that lists them. `State.rules` calls those, and rules.tests
// breaks each rule on purpose.
//
// A `guard_rule` is checked on every save. A `keeps_rule` is too, and the `proved require` after it
// has `stet prove` show that no mutation can break it.
part rules/roles, rules/numbers, rules/orders, rules/revisions, rules/approvals, rules/fills
part rules/history, rules/plans, proofs/rules

import server/private_rows { Private }
import server/saved_state { Tx }
import server/store
import ../share/cloth { Cloth }
import ../share/grade { Grade }
import ../share/names { key_of_fabric, name_key }
import ./access
import ./cutting
import ./cutting { Offer, Segment }
import ./order { Fill, Fills, Order, OrderTerms, Orders, number_prefix }
import ./plan { Plan, Signature }
import ./state { Buyer, Roll, State }

pub type Buyers = store.Table<Text, Private<Buyer>>

pub proof fn new_state_is_valid() {
  claim current_plans_are_best(State {}) and fills_are_exact(State {})
}

// ## What the subjects share

// Who is making this change, and when.
fn own_signature(tx: Tx) -> Signature { Signature { user_id: tx.user_id, at: tx.now } }

fn is_approved(roll: Roll?) -> Bool { roll?.stage is some(:approved(_)) }

fn has_same_buyers(before: State, after: State) -> Bool {
  after.buyers.all_changes(before.buyers, (_, _, _) => false)
}

pub fn saved_plan(db: State, roll_id: Str) -> Plan? { inside(try db.plans.get(roll_id)) }

pub fn saved_order(orders: Orders, id: Str) -> Order? { inside(try orders.get(id)) }

fn inside<T: Copy>(stored: Private<T>) -> T {
  copy (stored.read(private_rows.read_as(stored.owner)) else never)
}
