// These tests break each rule on purpose. The mutations never do, so nothing else would notice if a
// rule were weakened or removed.
import server/private_rows { Private }
import server/saved_state
import ../share/cloth { Cloth, defect }
import ./cutting { offer, scrap }
import ./history { Event }
import ./plan { Comparison, Signature }
import ./roles { Role }
import ./state { Buyer, Stage, office }

const clean = Cloth { length: 30.5 }
const holed = Cloth { length: 30.5, defects: [defect(7, 7, 4)] }
const signature = Signature { user_id: "ann", at: Moment.epoch() }
const approved = Stage.approved(signature)

const roll = Roll {
  number: "R-1",
  fabric: "Poplin",
  cloth: clean,
  stage: :inspected,
  added_at: Moment.epoch(),
}

const current_plan = Plan {
  token: "t",
  roll_revision: 1,
  price_revision: 1,
  cloth: clean,
  only_buyer_id: none,
  segments: [scrap(0, 30_50)],
  comparison: Comparison { uncut: 0, for_everyone: 0, bids: [] },
  made: signature,
}

// Returns whether the rules let Ann, in this role, make this edit to a State that has one roll.
fn is_allowed(
  role: Role,
  stage: Stage = :inspected,
  saved: Plan? = current_plan,
  make_edit: fn(edit State),
) -> Bool {
  var before = State {}
  before.rolls.insert("1", Roll { ..roll, stage })
  before.events.insert(("1", "a"), Event { what: :finished, user_id: "ann", at: Moment.epoch() })
  if saved is some(its_plan) { before.plans.insert("1", Private(office, its_plan)) }
  var after = copy before, tx = saved_state.fake_tx("ann", Moment.epoch(), role.rank())
  make_edit(edit after)
  saved_state.run_rules(before, after, edit tx)
  tx.broken_rule is none
}

fn approve(edit db: State) { db.rolls.put("1", Roll { ..roll, stage: approved }) }

test "only a manager can set someone else's name" {
  expect is_allowed(:inspector, db => db.names.put("ann", "Ann"))
  expect not is_allowed(:inspector, db => db.names.put("bo", "Bo"))
  expect is_allowed(:manager, db => db.names.put("bo", "Bo"))
}

test "only an inspector changes a roll" {
  expect is_allowed(:inspector, db => db.rolls.put("1", Roll { ..roll, fabric: "Twill" }))
  expect not is_allowed(:manager, db => db.rolls.put("1", Roll { ..roll, fabric: "Twill" }))
  expect not is_allowed(:manager, db => db.rolls.remove("1"))
}

test "only a manager approves, withdraws or plans" {
  role = each(Role.inspector, Role.manager)
  expect is_allowed(role, approve) == (role is :manager)
  expect is_allowed(role, approved, db => db.rolls.put("1", roll)) == (role is :manager)
  expect is_allowed(role, db => db.plans.remove("1")) == (role is :manager)
}

test "a change to the cloth makes a new revision" {
  expect is_allowed(:inspector, db => db.rolls.put("1", roll.with_cloth(holed)))
  expect not is_allowed(:inspector, db => db.rolls.put("1", Roll { ..roll, cloth: holed }))
  expect not is_allowed(:inspector, db => db.rolls.put("1", Roll { ..roll, revision: 0 }))
}

test "only a manager changes the buyers, and that makes a new revision" {
  (role, step) = (each(Role.inspector, Role.manager), each(0, 1))
  is_added = is_allowed(role, db => {
    db.buyers.put("1", Private(office, Buyer { name: "Ege", grades: [offer(10, 0.1, 100).grade] }))
    db.price_revision += step
  })

  expect is_added == (role is :manager and step == 1)
  expect not is_allowed(:manager, db => { db.price_revision -= 1 })
}

test "only an up-to-date plan of an inspected roll is approved" {
  expect not is_allowed(:admin, saved: none, approve)
  expect not is_allowed(:admin, stage: :inspecting, approve)
  expect not is_allowed(:admin, saved: Plan { ..current_plan, roll_revision: 0 }, approve)
  expect not is_allowed(:admin, saved: Plan { ..current_plan, cloth: holed }, approve)
  expect not is_allowed(:admin, saved: Plan { ..current_plan, price_revision: 0 }, approve)
}

test "an approved roll and its plan don't change" {
  renamed = Roll { ..roll, fabric: "Twill", stage: each(approved, Stage.inspected) }
  expect not is_allowed(:admin, approved, db => db.rolls.put("1", renamed))
  expect not is_allowed(:admin, approved, db => db.rolls.remove("1"))
  expect not is_allowed(:admin, approved, db => db.plans.remove("1"))
}

test "a roll's history is never rewritten" {
  event = Event { what: :reopened, user_id: "ann", at: Moment.epoch() }
  expect is_allowed(:admin, db => db.events.put(("1", "b"), event))
  expect not is_allowed(:admin, db => db.events.put(("1", "b"), Event { ..event, user_id: "bo" }))
  expect not is_allowed(:admin, db => db.events.put(("1", "a"), event))
  expect not is_allowed(:admin, db => db.events.remove(("1", "a")))
}
