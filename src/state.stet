// What the server saves, and the rules that it follows. Rows are held in memory, and each change is
// synced to a log on disk before the reply is sent.
import server/members
import server/private_rows { Private }
import server/saved_state
import server/store
import ../share/cloth { Cloth }
import ../share/grade { Grade, max_grades }
import ../share/names { key_of_fabric, name_key }
import ../share/units { Meters }
import ./access
import ./history { Event }
import ./order { Fills, Orders }
import ./plan { Plan, Signature }
import ./roles { Role }
import ./rules

// A form shows the message that follows each `where`.
pub type UserName = Text
  where not it.is_blank() and it.char_count() <= 100, "Enter a name of up to 100 characters."

pub type RollNumber = Text
  where not it.is_blank() and it.char_count() <= 30, "Enter a number of up to 30 characters."

pub type Fabric = Text where it.char_count() <= 80, "Describe the fabric in up to 80 characters."

pub type Stage = inspecting | inspected | approved(Signature)

// `revision` goes up with each change to the cloth or to which fabric it is, even one that puts it
// back as it was.
// `reopenings` likewise tells a stage from the same one in an earlier round of inspection.
pub data Roll {
  number: RollNumber,
  fabric: Fabric,
  cloth: Cloth,
  revision: Int = 1,
  stage: Stage = :inspecting,
  reopenings: Int = 0,
  added_at: Moment,
}

pub fn Roll.with_cloth(self, take changed: Cloth) -> Roll {
  Roll { ..self, cloth: changed, revision: @revision + 1 }
}

// Another spelling of the same fabric makes no difference to a plan.
pub fn Roll.with_fabric(take self, take fabric: Fabric) -> Roll {
  revision = if key_of_fabric(fabric) == key_of_fabric(@fabric) { @revision } else { @revision + 1 }
  Roll { ..self, fabric, revision }
}

// What the list of rolls is searched, sorted and counted by.
pub data RollSummary {
  id: Text,
  number: Text,
  fabric: Text,
  length: Meters,
  points: Int,
  stage: Stage,
}

pub fn RollSummary.new(id: Str, roll: Roll) -> RollSummary {
  Roll { number, fabric, cloth, stage, .. } = roll
  RollSummary { id, number, fabric, length: cloth.length, points: cloth.points(), stage }
}

pub data RollIndexes { number: store.Index<Text>, approved_at: store.Index<Moment> }

pub RollIndexes is store.Indexes<Text, Roll> {
  fn add_keys(edit self, _id: Text, roll: Roll) {
    // `State.rules` keeps these unique. With `add_unique`, the server wouldn't start if a change to
    // `name_key` gave two saved rolls the same key.
    @number.add(name_key(roll.number))
    if roll.stage is :approved(signature) { @approved_at.add(signature.at) }
  }
}

pub type BuyerName = Text
  where not it.is_blank() and it.char_count() <= 60, "Enter a name of up to 60 characters."

pub type Grades = List<Grade> where 1 <= it.size <= max_grades, "A buyer needs from 1 to 12 grades."

pub data Buyer { name: BuyerName, grades: Grades, is_paused: Bool = false }

pub fn Buyer.grade(self, id: Int) -> Grade? { copy (try @grades.first_where(it => it.id == id)) }

// The owner of every private row. Only access.stet can look inside one, and only for a manager.
pub const office = "office"

pub type State {
  // By user id. Show these to others, and not email addresses.
  pub names: store.Table<Text, UserName> = store.Table(),
  pub rolls: store.Table<Text, Roll, store.InMemory, RollIndexes> = store.Table(),  // by id
  pub buyers: store.Table<Text, Private<Buyer>> = store.Table(),                    // by id
  pub plans: store.Table<Text, Private<Plan>> = store.Table(),                      // by roll id
  pub orders: Orders = store.Table(),                                               // by id

  // The key is the order's id and then the roll's.
  pub fills: Fills = store.Table(),

  // The key is the roll's id and then the event's, so each roll's are together and in order.
  pub events: store.Table<(Text, Text), Event> = store.Table(),

  // This goes up with each change to the buyers, so a plan can tell that its prices are old.
  pub price_revision: Int = 1,

  // The same for each fabric's orders, by its key. Filling an order doesn't count.
  pub order_revisions: store.Table<Text, Int> = store.Table(),
}

pub fn State.order_revision(self, fabric: Str) -> Int {
  claim result == rules.order_revision_spec(self, fabric)

  @order_revisions.get(key_of_fabric(fabric) else return 0) else 0
}

// Stops the waiting plans for an order's fabric.
pub fn State.revise_orders(edit self, fabric: Str) {
  key = key_of_fabric(fabric) else panic("an order has a fabric")
  @order_revisions.put(key, @order_revision(fabric) + 1)
}

pub State is store.Tables

pub const database = saved_state.Database<State>.new()

// Users sign in with an email address that they've shown is theirs. Their session is in a cookie.
pub const store_options: saved_state.Options = saved_state.Options {
  members: members.Options {
    token_transport: :cookie,
    names: :confirmed_emails,
    // So that an admin who leaves can be removed by another.
    top_role: Role.admin.rank(),
  },
}

pub State is saved_state.Stored {
  keeps_members = true
  keeps_jobs = true
  staff_role = Role.manager.rank()  // The lowest rank for an export that takes `Staff`.

  // This runs after every change, whichever mutation or job made it. If a rule is broken, nothing
  // is saved.
  fn rules(before: State, after: State, edit tx: saved_state.Tx) {
    // A new table won't compile until it's listed here.
    State {
      names: _,
      rolls: _,
      buyers: _,
      plans: _,
      orders: _,
      fills: _,
      events: _,
      price_revision: _,
      order_revisions: _,
    } = after

    rules.enforce_roles(before, after, edit tx)
    rules.enforce_numbers(before, after, edit tx)
    rules.enforce_orders(before, after, edit tx)
    rules.enforce_revisions(before, after, edit tx)
    rules.enforce_approvals(before, after, edit tx)
    rules.enforce_fills(before, after, edit tx)
    rules.enforce_history(before, after, edit tx)
    rules.enforce_plans(before, after, edit tx)

    // No check could try every other cutting or read every plan, so these are proved and never run.
    // Only the tests that break a rule on purpose skip the proofs.
    if not tx.skips_proof {
      proved require if rules.fills_are_exact(before) { rules.fills_are_exact(after) }

      // This requires that each new plan is the best, and shows that a waiting one stays so.
      proof rules.best_plans_stay_best(before, after)
    }
  }
}
