// These tests break each rule on purpose. The mutations never do, so nothing else would notice if a
// rule were weakened or removed.
import server/private_rows { Private }
import ../share/cloth { defect }
import ../share/units { Length, Meters }
import ./cutting { OrderName, offer, piece, scrap }
import ./history
import ./history { Event }
import ./order { Fill, Names, Wanted }
import ./plan { Comparison, Signature }
import ./roles { Role }
import ./state { Buyer, Stage, office }

const clean = Cloth { length: 30.5 }
const holed = Cloth { length: 30.5, defects: [defect(7, 7, 4)] }
const ege = offer(10, 0.1, 100)
const pazar = Offer { ..offer(4, 0.5, 40), buyer_id: "2", buyer: "Pazar" }
const paused = Offer { ..ege, buyer_id: "3", buyer: "Bursa" }

const on_order = Offer {
  buyer_id: "5",
  buyer: "Uşak",
  grade: Grade { ..ege.grade, is_on_order_only: true },
}

const signature = Signature { user_id: "ann", at: Moment.epoch() }
const approved = Stage.approved(signature)

const roll = Roll {
  number: "R-1",
  fabric: "Poplin",
  cloth: clean,
  stage: :inspected,
  added_at: Moment.epoch(),
}

const current_plan = Plan {
  token: "t",
  roll_revision: 1,
  price_revision: 1,
  cloth: clean,
  only_buyer_id: none,
  segments: [scrap(0, 30_50)],
  comparison: Comparison { uncut: 0, for_everyone: 0, bids: [] },
  made: signature,
}

// Returns whether the rules let Ann, in this role, make this edit to a State that has one roll and
// four buyers.
fn is_allowed(
  role: Role,
  stage: Stage = :inspected,
  saved: Plan? = current_plan,
  make_edit: fn(edit State),
) -> Bool {
  broken_rule(role, stage, saved, make_edit) is none
}

// The same, but it names the first rule that's broken, so that another can't cover for it.
fn broken_rule(
  role: Role,
  stage: Stage = :inspected,
  saved: Plan? = current_plan,
  is_logged: Bool = true,
  make_edit: fn(edit State),
) -> Text? {
  broken_from(mill(stage, saved), role, is_logged, make_edit)
}

fn mill(stage: Stage, saved: Plan?) -> State {
  var before = State {}
  before.names.insert("bo", "Bo")
  before.rolls.insert("1", Roll { ..roll, stage })
  before.events.insert(("1", "a"), Event { what: :finished, user_id: "ann", at: Moment.epoch() })
  if saved is some(its_plan) { before.plans.insert("1", Private(office, its_plan)) }
  for sold in [ege, pazar, paused, on_order] {
    name = state.BuyerName.of(sold.buyer) else panic("that's a name")
    buyer = Buyer { name, grades: [sold.grade], is_paused: sold == paused }
    before.buyers.insert(sold.buyer_id, Private(office, buyer))
  }

  before
}

fn broken_from(before: State, role: Role, is_logged: Bool, make_edit: fn(edit State)) -> Text? {
  var after = copy before, tx = saved_state.fake_tx("ann", Moment.epoch(), role.rank())
  if is_logged { history.log(edit after, edit tx, "1", :reopened) }
  make_edit(edit after)
  saved_state.run_rules(before, after, edit tx)
  tx.broken_rule.map(rule => "{rule.text()}")
}

fn approve(edit db: State) { db.rolls.put("1", Roll { ..roll, stage: approved }) }

const next_plan = Plan { ..current_plan, token: "u" }

fn save_plan(edit db: State, made: Plan) { db.plans.put("1", Private(office, made)) }

fn withdraw(edit db: State) {
  db.rolls.put("1", roll)
  save_plan(edit db, next_plan)
}

test "only an admin sets a name, and only a manager removes one" {
  role = each(Role.inspector, Role.manager, Role.admin)
  for id in ["ann", "bo", "cy"] {
    expect is_allowed(role, db => db.names.put(id, "Derya")) == (role is :admin)
  }

  expect is_allowed(role, db => db.names.remove("bo")) == (role is not :inspector)
}

test "a roll isn't given another's number" {
  rule = "a roll isn't given another's number"
  expect broken_rule(:admin, db => db.rolls.put("2", Roll { ..roll, number: "r-1 " })) == rule
}

test "saved rolls that already share a number can still be worked on" {
  var before = State {}
  for id in ["1", "2"] { before.rolls.insert(id, roll) }
  var after = copy before, tx = saved_state.fake_tx("ann", Moment.epoch())
  history.log(edit after, edit tx, "1", :reopened)
  after.rolls.put("1", each(roll.with_cloth(holed), Roll { ..roll, number: "R-2" }))
  saved_state.run_rules(before, after, edit tx)
  expect tx.broken_rule is none
}

test "only an inspector changes a roll" {
  expect is_allowed(:inspector, db => db.rolls.put("1", roll.with_fabric("Twill")))
  expect not is_allowed(:manager, db => db.rolls.put("1", roll.with_fabric("Twill")))
  expect not is_allowed(:manager, saved: none, db => db.rolls.remove("1"))
}

test "only a manager approves, withdraws or plans" {
  role = each(Role.inspector, Role.manager)
  expect is_allowed(role, approve) == (role is :manager)
  expect is_allowed(role, approved, withdraw) == (role is :manager)
  expect is_allowed(role, db => save_plan(edit db, next_plan)) == (role is :manager)
}

test "a change to the cloth makes a new revision" {
  expect is_allowed(:inspector, db => db.rolls.put("1", roll.with_cloth(holed)))
  expect not is_allowed(:inspector, db => db.rolls.put("1", Roll { ..roll, cloth: holed }))
  expect not is_allowed(:inspector, db => db.rolls.put("1", Roll { ..roll, revision: 0 }))
}

test "a change to a different fabric makes a new revision" {
  expect is_allowed(:inspector, db => db.rolls.put("1", Roll { ..roll, fabric: "POPLİN" }))
  expect not is_allowed(:inspector, db => db.rolls.put("1", Roll { ..roll, fabric: "Twill" }))
}

test "only a manager changes the buyers, and that makes a new revision" {
  (role, step) = (each(Role.inspector, Role.manager), each(0, 1))
  is_added = is_allowed(role, db => {
    db.buyers.put("4", Private(office, Buyer { name: "Denizli", grades: [ege.grade] }))
    db.price_revision += step
  })

  expect is_added == (role is :manager and step == 1)
  expect not is_allowed(:manager, db => { db.price_revision -= 1 })
}

const stale = "a plan is made for the present cloth, grades and orders"

fn selling(sold: Offer, only_buyer_id: Text? = none) -> Plan {
  Plan { ..next_plan, only_buyer_id, segments: [piece(0, 30_50, sold)] }
}

test "a new plan sells only the present grades of buyers who aren't paused" {
  expect is_allowed(:manager, db => save_plan(edit db, selling(ege)))
  wrong = each(
    paused,
    on_order,
    offer(10, 0.1, 101),
    Offer { ..ege, grade: pazar.grade },
    Offer { ..ege, buyer: "Pazar" },
    Offer { ..ege, buyer_id: "deleted" },
  )
  expect broken_rule(:manager, db => save_plan(edit db, selling(wrong))) == stale
}

test "a new plan for one buyer sells only to them" {
  expect is_allowed(:manager, db => save_plan(edit db, selling(pazar, pazar.buyer_id)))
  expect broken_rule(:manager, db => save_plan(edit db, selling(ege, pazar.buyer_id))) == stale
}

test "a new plan says truthfully what it was made from, and by whom" {
  untrue = each(
    Plan { ..next_plan, roll_revision: 2 },
    Plan { ..next_plan, price_revision: 2 },
    Plan { ..next_plan, order_revision: 1 },
    Plan { ..next_plan, cloth: holed },
    Plan { ..next_plan, made: Signature { ..signature, user_id: "bo" } },
  )
  expect broken_rule(:manager, db => save_plan(edit db, untrue)) == stale
}

// ## Orders

const open_order = Order {
  terms: OrderTerms {
    number: "E-1",
    buyer_id: "1",
    grade_id: 1,
    fabric: "Poplin",
    price: 120,
    wanted: 70,
  },
}

const closed_order = Order { ..open_order, closed_as: Names { buyer: "Ege", grade: "A" } }

fn save_order(edit db: State, id: Str, saved: Order) {
  db.orders.put(id, Private(office, saved))
  db.revise_orders(saved.terms.fabric)
}

// Names the rule that's broken, if any, when a manager makes this edit to a State that has this
// order.
fn broken_by(saved: Order, make_edit: fn(edit State)) -> Text? {
  var before = mill(:inspected, current_plan)
  before.orders.insert("e", Private(office, saved))
  broken_from(before, :manager, true, make_edit)
}

test "only a manager adds an order" {
  role = each(Role.inspector, Role.manager)
  expect is_allowed(role, db => save_order(edit db, "e", open_order)) == (role is :manager)
}

test "an order isn't given another's number" {
  twin = Order { terms: OrderTerms { ..open_order.terms, number: "e-1" } }
  expect broken_by(each(open_order, closed_order), db => save_order(edit db, "f", twin))
    == "an order isn't given another's number"
}

test "an open order's buyer and grade are there" {
  rule = "an open order's buyer and grade are there"
  lost = each(
    OrderTerms { ..open_order.terms, buyer_id: "9" },
    OrderTerms { ..open_order.terms, grade_id: 9 },
  )
  expect broken_by(open_order, db => save_order(edit db, "e", Order { terms: lost })) == rule

  (saved, is_deleted) = (each(open_order, closed_order), each(true, false))
  broken = broken_by(saved, db => {
    db.buyers.put("1", Private(office, Buyer {
      name: "Ege",
      grades: [Grade { ..ege.grade, id: 2 }],
    }))

    if is_deleted { db.buyers.remove("1") }
    db.price_revision += 1
  })

  expect broken == if saved.is_open() { some(rule) } else { none }
}

test "an order is kept, and so are the terms that it was filled or closed on" {
  rule = "an order is kept, and so are the terms that it was filled or closed on"
  (dearer, denim) = (
    OrderTerms { ..open_order.terms, price: 130 },
    OrderTerms { ..open_order.terms, fabric: "Denim" },
  )
  filled = Order { ..open_order, filled: 10 }
  expect broken_by(filled, db => save_order(edit db, "e", Order { ..filled, terms: dearer }))
    is none
  expect broken_by(filled, db => save_order(edit db, "e", Order { ..filled, terms: denim })) == rule
  expect broken_by(each(open_order, closed_order), db => db.orders.remove("e")) == rule
  for changed in [
    open_order,
    Order { ..closed_order, terms: dearer },
    Order { ..closed_order, filled: 10 },
  ] {
    expect broken_by(closed_order, db => save_order(edit db, "e", changed)) == rule
  }
}

test "a change to an order makes a new revision of its fabric, and of the one that it had" {
  (revises_old, revises_new) = (each(true, false), each(true, false))
  broken = broken_by(open_order, db => {
    db.orders.put("e", Private(office, Order {
      terms: OrderTerms { ..open_order.terms, fabric: "Denim" },
    }))

    if revises_old { db.revise_orders("POPLIN") }
    if revises_new { db.revise_orders("denim") }
  })

  rule = "a change to an order makes a new revision of its fabric"
  expect broken == if revises_old and revises_new { none } else { some(rule) }
  expect broken_by(open_order, db => db.orders.put("e", Private(office, closed_order))) == rule
  expect broken_by(open_order, db => db.order_revisions.put("poplin", -1)) == rule
}

const for_e = Offer { ..offer(10, 0.1, 120), order: OrderName { id: "e", number: "E-1" } }

test "a new plan sells only to open orders for its fabric, at their prices, and within what's left" {
  expect broken_by(open_order, db => save_plan(edit db, selling(for_e))) is none
  expect broken_by(open_order, db => save_plan(edit db, selling(Offer {
    ..for_e,
    grade: ege.grade,
  }))) == stale

  unfit = each(
    closed_order,
    Order { terms: OrderTerms { ..open_order.terms, fabric: "Denim" } },
    Order { terms: OrderTerms { ..open_order.terms, number: "E-2" } },
    Order { terms: OrderTerms { ..open_order.terms, buyer_id: "2" } },
    Order { ..open_order, filled: 39.51 },
  )
  expect broken_by(unfit, db => save_plan(edit db, selling(for_e))) == stale
}

test "a new plan serves at most one order that has less left than the roll" {
  wanted = each(Wanted(30.49), Wanted(30.5))
  for_f = Offer { ..for_e, order: OrderName { id: "f", number: "E-2" } }
  broken = broken_by(Order { ..open_order, filled: 50 }, db => {
    save_order(edit db, "f", Order {
      terms: OrderTerms { ..open_order.terms, number: "E-2", wanted },
    })

    segments = [piece(0, 10_00, for_e), piece(10_00, 30_50, for_f)]
    save_plan(edit db, Plan { ..next_plan, order_revision: 1, segments })
  })

  expect broken == if wanted < 30.5 { some(stale) } else { none }
}

// Gives the order this many meters filled, and says that the roll fills this many, if any.
fn fill(edit db: State, filled: Meters, by_roll: Length?) {
  db.orders.put("e", Private(office, Order { ..open_order, filled }))
  db.fills.remove(("e", "1"))
  if by_roll is some(length) {
    db.fills.put(("e", "1"), Private(office, Fill { order_id: "e", length }))
  }
}

const unmatched = "each roll fills an order with just its pieces in an approved plan"
const miscounted = "an order's filled meters are the sum of what its rolls fill"

test "an approval fills an order with just its pieces, and nothing else does" {
  var before = mill(:inspected, selling(for_e))
  fill(edit before, 0, none)
  expect broken_from(before, :manager, true, db => {
    approve(edit db)
    fill(edit db, 30.5, 30.5)
  }) is none

  expect broken_from(before, :manager, true, approve) == unmatched
  expect broken_from(before, :manager, true, db => {
    approve(edit db)
    fill(edit db, 30, 30)
  }) == unmatched

  expect broken_from(before, :manager, true, db => fill(edit db, 30.5, 30.5)) == unmatched
  expect broken_from(before, :manager, true, db => {
    approve(edit db)
    fill(edit db, 30, 30.5)
  }) == miscounted

  expect broken_from(before, :manager, true, db => fill(edit db, 1, none)) == miscounted
}

test "a withdrawal gives all the meters back, which makes a new revision" {
  var before = mill(approved, Plan { ..selling(for_e), token: "t" })
  fill(edit before, 30.5, 30.5)
  (filled, by_roll, is_revised, rule) = each<(Meters, Length?, Bool, Text?)>(
    (0, none, true, none),
    (0, none, false, "a change to an order makes a new revision of its fabric"),
    (30.5, 30.5, true, unmatched),
    (30.5, none, true, miscounted),
  )

  expect rule == broken_from(before, :manager, true, db => {
    db.rolls.put("1", roll)
    save_plan(edit db, selling(for_e))
    fill(edit db, filled, by_roll)
    if is_revised { db.revise_orders("Poplin") }
  })
}

// ## Approvals and history

test "only an up-to-date plan of an inspected roll is approved" {
  expect not is_allowed(:admin, saved: none, approve)
  expect not is_allowed(:admin, stage: :inspecting, approve)
  expect not is_allowed(:admin, saved: Plan { ..current_plan, roll_revision: 0 }, approve)
  expect not is_allowed(:admin, saved: Plan { ..current_plan, cloth: holed }, approve)
  expect not is_allowed(:admin, saved: Plan { ..current_plan, price_revision: 0 }, approve)
  expect not is_allowed(:admin, saved: Plan { ..current_plan, order_revision: -1 }, approve)
}

test "an approved roll and its plan don't change" {
  renamed = Roll { ..roll, fabric: "POPLIN", stage: each(approved, Stage.inspected) }
  expect not is_allowed(:admin, approved, db => db.rolls.put("1", renamed))

  rule = "an approved roll and its plan don't change"
  expect broken_rule(:admin, approved, db => db.rolls.put("1", roll.with_cloth(holed))) == rule
  expect broken_rule(:admin, approved, db => db.rolls.remove("1")) == rule
  expect broken_rule(:admin, approved, db => db.plans.remove("1")) == rule
  expect broken_rule(:admin, approved, db => save_plan(edit db, next_plan)) == rule
}

test "an approval isn't given in someone else's name, or backdated" {
  forged =
    each(Signature { ..signature, user_id: "bo" }, Signature { ..signature, at: signature.at - 1s })
  expect broken_rule(:admin, db => db.rolls.put("1", Roll { ..roll, stage: :approved(forged) }))
    == "an approval is signed by whoever gave it"
}

test "a withdrawal or a change of plan takes a token that hasn't been used" {
  rule = "a withdrawal or a change of plan replaces the plan's token"
  recut = Plan { ..current_plan, segments: [scrap(0, 1_00), scrap(1_00, 30_50)] }
  expect broken_rule(:admin, approved, db => db.rolls.put("1", roll)) == rule
  expect broken_rule(:admin, db => save_plan(edit db, recut)) == rule
  expect broken_rule(:admin, saved: next_plan, db => save_plan(edit db, current_plan)) == rule
}

test "a roll can only be deleted until it has a plan" {
  rule = "a roll that has a plan isn't deleted"
  expect is_allowed(:admin, saved: none, db => db.rolls.remove("1"))
  expect broken_rule(:admin, db => db.rolls.remove("1")) == rule
  expect not is_allowed(:admin, db => db.plans.put("2", Private(office, next_plan)))
  expect not is_allowed(:admin, db => db.plans.remove("1"))
  expect not is_allowed(:admin, db => {
    db.plans.remove("1")
    db.rolls.remove("1")
  })
}

test "only an admin deletes a colleague's work, or a roll that was ever finished" {
  (role, author) = (each(Role.inspector, Role.admin), each("ann", "bo"))
  what = each(history.Happening.remeasured(30, 30.5), history.Happening.finished)
  own = Event { what: :added(30), user_id: "ann", at: Moment.epoch() }
  var before = State {}
  before.rolls.insert("1", Roll { ..roll, stage: :inspecting })
  before.events.insert(("1", "a"), own)
  before.events.insert(("1", "b"), Event { ..own, what, user_id: author })
  before.events.insert(("1", "c"), Event { ..own, what: :reopened })
  before.events.insert(("2", "a"), Event { ..own, what: :finished, user_id: "bo" })

  var after = copy before, tx = saved_state.fake_tx("ann", Moment.epoch(), role.rank())
  after.rolls.remove("1")
  if each(true, false) { history.erase(edit after, "1") }
  saved_state.run_rules(before, after, edit tx)
  expect (tx.broken_rule is none) == (role is :admin or (author == "ann" and what is not :finished))
}

test "a roll's history says that its inspection was finished" {
  what = each(history.Happening.finished, history.Happening.reopened)
  var before = State {}
  if each(true, false) {
    before.rolls.insert("1", Roll { ..roll, stage: :inspecting })
  }

  var after = copy before, tx = saved_state.fake_tx("ann", Moment.epoch())
  after.rolls.put("1", roll)
  history.log(edit after, edit tx, "1", what)
  saved_state.run_rules(before, after, edit tx)
  expect (tx.broken_rule is none) == (what is :finished)
}

test "a roll's history is never rewritten" {
  event = Event { what: :reopened, user_id: "ann", at: Moment.epoch() }
  expect is_allowed(:admin, db => db.events.put(("1", "b"), event))
  expect not is_allowed(:admin, db => db.events.put(("1", "b"), Event { ..event, user_id: "bo" }))
  expect not is_allowed(:admin, db => db.events.put(("1", "b"), Event {
    ..event,
    at: event.at - 1s,
  }))

  expect not is_allowed(:admin, db => db.events.put(("1", "a"), event))
  expect not is_allowed(:admin, db => db.events.remove(("1", "a")))
}

test "a change to a roll or its plan gets into its history" {
  rule = "a change to a roll or its plan gets into its history"
  expect broken_rule(:admin, is_logged: false, approve) == rule
  expect broken_rule(:admin, is_logged: false, db => save_plan(edit db, next_plan)) == rule
}
