// These tests break each rule in `State.rules` on purpose. The mutations never do, so nothing else
// would notice if a rule were weakened or removed.

const roll = Roll {
  number: "R-1",
  fabric: "Poplin",
  cloth: Cloth { length: 30.5 },
  added_at: Moment.epoch(),
}

// Returns whether the rules let Ann, in this role, make this edit to a State that has one roll.
fn is_allowed(role: Role, make_edit: fn(edit State)) -> Bool {
  var before = State {}
  before.rolls.insert("1", roll)
  var after = copy before, tx = saved_state.fake_tx("ann", Moment.epoch(), role.rank())
  make_edit(edit after)
  saved_state.run_rules(before, after, edit tx)
  tx.broken_rule is none
}

test "only a manager can set someone else's name" {
  expect is_allowed(:inspector, db => db.names.put("ann", "Ann"))
  expect not is_allowed(:inspector, db => db.names.put("bo", "Bo"))
  expect is_allowed(:manager, db => db.names.put("bo", "Bo"))
}

test "only an inspector changes a roll" {
  expect is_allowed(:inspector, db => db.rolls.put("1", Roll { ..roll, fabric: "Twill" }))
  expect not is_allowed(:manager, db => db.rolls.put("1", Roll { ..roll, fabric: "Twill" }))
  expect not is_allowed(:manager, db => db.rolls.remove("1"))
}

test "a change to the cloth makes a new revision" {
  longer = Cloth { length: 31 }
  expect is_allowed(:inspector, db => db.rolls.put("1", roll.with_cloth(longer)))
  expect not is_allowed(:inspector, db => db.rolls.put("1", Roll { ..roll, cloth: longer }))
  expect not is_allowed(:inspector, db => db.rolls.put("1", Roll { ..roll, revision: 0 }))
}

fn add_buyer(edit db: State) {
  grade = Grade { id: 1, name: "First", min_length: 10, price: 100, max_points_per_meter: 0.1 }
  db.buyers.put("1", Private(office, Buyer { name: "Ege", grades: [grade] }))
}

test "only a manager changes the buyers, and that makes a new revision" {
  role = each(Role.inspector, Role.manager)
  step = each(0, 1)
  is_added = is_allowed(role, db => {
    add_buyer(edit db)
    db.price_revision += step
  })

  expect is_added == (role is :manager and step == 1)
  expect not is_allowed(:manager, db => { db.price_revision -= 1 })
}
