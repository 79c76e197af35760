// What the server saves, and the rules that it follows. Rows are held in memory, and each change is
// synced to a log on disk before the reply is sent.
import server/members
import server/private_rows { Private }
import server/saved_state
import server/store
import ../share/cloth { Cloth }
import ../share/grade { Grade, max_grades }
import ../share/names { name_key }
import ../share/units { Meters }
import ./access
import ./history { Event }
import ./order { Fills, Orders }
import ./plan { Plan, Signature }
import ./roles { Role }
import ./rules

// A form shows the message that follows each `where`.
pub type UserName = Text
  where not it.is_blank() and it.char_count() <= 100, "Enter a name of up to 100 characters."

pub type RollNumber = Text
  where not it.is_blank() and it.char_count() <= 30, "Enter a number of up to 30 characters."

pub type Fabric = Text where it.char_count() <= 80, "Describe the fabric in up to 80 characters."

pub type Stage = inspecting | inspected | approved(Signature)

// `revision` goes up with each change to the cloth or to which fabric it is, even one that puts it
// back as it was.
// `reopenings` likewise tells a stage from the same one in an earlier round of inspection.
pub data Roll {
  number: RollNumber,
  fabric: Fabric,
  cloth: Cloth,
  revision: Int = 1,
  stage: Stage = :inspecting,
  reopenings: Int = 0,
  added_at: Moment,
}

pub fn Roll.with_cloth(self, take changed: Cloth) -> Roll {
  Roll { ..self, cloth: changed, revision: @revision + 1 }
}

// Another spelling of the same fabric makes no difference to a plan.
pub fn Roll.with_fabric(take self, take fabric: Fabric) -> Roll {
  revision = if key_of_fabric(fabric) == key_of_fabric(@fabric) { @revision } else { @revision + 1 }
  Roll { ..self, fabric, revision }
}

// What the list of rolls is searched, sorted and counted by.
pub data RollSummary {
  id: Text,
  number: Text,
  fabric: Text,
  length: Meters,
  points: Int,
  stage: Stage,
}

pub fn RollSummary.new(id: Str, roll: Roll) -> RollSummary {
  Roll { number, fabric, cloth, stage, .. } = roll
  RollSummary { id, number, fabric, length: cloth.length, points: cloth.points(), stage }
}

pub data RollIndexes { number: store.Index<Text>, approved_at: store.Index<Moment> }

pub RollIndexes is store.Indexes<Text, Roll> {
  fn add_keys(edit self, _id: Text, roll: Roll) {
    // `State.rules` keeps these unique. With `add_unique`, the server wouldn't start if a change to
    // `name_key` gave two saved rolls the same key.
    @number.add(name_key(roll.number))
    if roll.stage is :approved(signature) { @approved_at.add(signature.at) }
  }
}

// A roll whose fabric isn't given has no key, and so no order is for it.
pub fn key_of_fabric(fabric: Str) -> Text? {
  key = name_key(fabric)
  if key.is_empty() { none } else { key }
}

pub type BuyerName = Text
  where not it.is_blank() and it.char_count() <= 60, "Enter a name of up to 60 characters."

pub type Grades = List<Grade> where 1 <= it.size <= max_grades, "A buyer needs from 1 to 12 grades."

pub data Buyer { name: BuyerName, grades: Grades, is_paused: Bool = false }

pub fn Buyer.grade(self, id: Int) -> Grade? { copy (try @grades.first_where(it => it.id == id)) }

// The owner of every private row. Only access.stet can look inside one, and only for a manager.
pub const office = "office"

pub type State {
  // By user id. Show these to others, and not email addresses.
  pub names: store.Table<Text, UserName> = store.Table(),
  pub rolls: store.Table<Text, Roll, store.InMemory, RollIndexes> = store.Table(),  // by id
  pub buyers: store.Table<Text, Private<Buyer>> = store.Table(),                    // by id
  pub plans: store.Table<Text, Private<Plan>> = store.Table(),                      // by roll id
  pub orders: Orders = store.Table(),                                               // by id

  // The key is the order's id and then the roll's.
  pub fills: Fills = store.Table(),

  // The key is the roll's id and then the event's, so each roll's are together and in order.
  pub events: store.Table<(Text, Text), Event> = store.Table(),

  // This goes up with each change to the buyers, so a plan can tell that its prices are old.
  pub price_revision: Int = 1,

  // The same for each fabric's orders, by its key. Filling an order doesn't count.
  pub order_revisions: store.Table<Text, Int> = store.Table(),
}

pub fn State.order_revision(self, fabric: Str) -> Int {
  claim result == rules.revision_of(self, fabric)

  @order_revisions.get(key_of_fabric(fabric) else return 0) else 0
}

// Stops the waiting plans for an order's fabric.
pub fn State.revise_orders(edit self, fabric: Str) {
  key = key_of_fabric(fabric) else panic("an order has a fabric")
  @order_revisions.put(key, @order_revision(fabric) + 1)
}

pub State is store.Tables

pub const database = saved_state.Database<State>.new()

// Users sign in with an email address that they've shown is theirs. Their session is in a cookie.
pub const store_options: saved_state.Options = saved_state.Options {
  members: members.Options {
    token_transport: :cookie,
    names: :confirmed_emails,
    // So that an admin who leaves can be removed by another.
    top_role: Role.admin.rank(),
  },
}

pub State is saved_state.Stored {
  keeps_members = true
  keeps_jobs = true
  staff_role = Role.manager.rank()  // The lowest rank for an export that takes `Staff`.

  // This runs after every change, whichever mutation, job or sign-up made it. If a rule is broken,
  // nothing is saved. `proved require` has `stet prove` show that no mutation can break it.
  fn rules(before: State, after: State, edit tx: saved_state.Tx) {
    // A new table won't compile until it's listed here.
    State {
      names: _,
      rolls,
      buyers: _,
      plans: _,
      orders: _,
      fills: _,
      events: _,
      price_revision: _,
      order_revisions: _,
    } = after

    tx.guard_rule(
      "only an admin sets a name, and only a manager removes one",
      rules.names_keep_to_roles(before, after, tx.role),
    )

    has_own_numbers = rolls.all_new_values(
      before.rolls,
      roll => name_key(roll.number),
      key => rolls.count_by(it => it.number, key) == 1,
    )
    tx.guard_rule("a roll isn't given another's number", has_own_numbers)

    tx.guard_rule(
      "an order isn't given another's number",
      rules.orders_have_own_numbers(before, after),
    )
    tx.guard_rule(
      "an open order's buyer and grade are there",
      rules.open_orders_have_grades(before, after),
    )

    kept_orders = tx.keeps_rule(
      "an order is kept, and so are the terms that it was filled or closed on",
      rules.orders_are_kept(before, after),
    )
    proved require kept_orders

    kept_roll_roles = tx.keeps_rule(
      "only an inspector changes a roll, and only a manager approves one",
      rules.rolls_keep_to_roles(before, after, tx.role),
    )
    proved require kept_roll_roles

    kept_price_roles = tx.keeps_rule(
      "only a manager changes a buyer, an order or a plan",
      rules.prices_keep_to_roles(before, after, tx.role),
    )
    proved require kept_price_roles

    kept_cloth_revision = tx.keeps_rule(
      "a change to the cloth or its fabric makes a new revision",
      rules.cloth_is_revised(before, after),
    )
    proved require kept_cloth_revision

    kept_price_revision = tx.keeps_rule(
      "a change to the buyers makes a new revision",
      rules.prices_are_revised(before, after),
    )
    proved require kept_price_revision

    kept_order_revisions = tx.keeps_rule(
      "a change to an order makes a new revision of its fabric",
      rules.orders_are_revised(before, after),
    )
    proved require kept_order_revisions

    kept_current = tx.keeps_rule(
      "only an up-to-date plan is approved",
      rules.approved_plans_are_current(before, after),
    )
    proved require kept_current

    tx.guard_rule(
      "each roll fills an order with just its pieces in an approved plan",
      rules.fills_match_plans(before, after),
    )

    tx.guard_rule(
      "an order's filled meters are the sum of what its rolls fill",
      rules.filled_meters_add_up(before, after),
    )

    kept_fixed = tx.keeps_rule(
      "an approved roll and its plan don't change",
      rules.approved_rolls_are_fixed(before, after),
    )
    proved require kept_fixed

    own_signature = Signature { user_id: tx.user_id, at: tx.now }
    kept_signed = tx.keeps_rule(
      "an approval is signed by whoever gave it",
      rules.approvals_are_signed(before, after, own_signature),
    )
    proved require kept_signed

    kept_tokens = tx.keeps_rule(
      "a withdrawal or a change of plan replaces the plan's token",
      rules.tokens_are_replaced(before, after),
    )
    proved require kept_tokens

    kept_planned = tx.keeps_rule(
      "a roll that has a plan isn't deleted",
      rules.planned_rolls_are_kept(before, after),
    )
    proved require kept_planned

    kept_history = tx.keeps_rule(
      "a roll's history is never rewritten",
      rules.history_is_kept(before, after, own_signature),
    )
    proved require kept_history

    kept_logged = tx.keeps_rule(
      "a change to a roll or its plan gets into its history",
      rules.changes_are_logged(before, after),
    )
    proved require kept_logged

    kept_inspections = tx.keeps_rule(
      "only an admin deletes a colleague's work, or a roll that was ever finished",
      rules.inspections_are_kept(before, after, tx.role, tx.user_id),
    )
    proved require kept_inspections

    kept_finishing = tx.keeps_rule(
      "a roll's history says that its inspection was finished",
      rules.finishing_is_logged(before, after),
    )
    proved require kept_finishing

    kept_new_plans = tx.keeps_rule(
      "a plan is made for the present cloth, grades and orders",
      rules.new_plans_are_current(before, after, own_signature),
    )
    proved require kept_new_plans

    // No check could try every other cutting or read every plan, so these are proved and never run.
    // Only the tests that break a rule on purpose skip the proofs.
    if not tx.skips_proof {
      proved require if rules.fills_are_exact(before) { rules.fills_are_exact(after) }

      // This requires that each new plan is the best, and shows that a waiting one stays so.
      proof rules.best_plans_stay_best(before, after)
    }
  }
}
