// Who may do what. Queries and mutations get their rows from these functions, and don't test the
// user themselves. Stet's own code also refuses anyone below a manager in an export that takes
// `Staff`, and keeps a change to an account to those that `may_change_account` allows.
import calls
import server/backend { User }
import server/members { Member }
import server/private_rows { Private }
import ../share/names { key_of_fabric }
import ./history { Event }
import ./order { Fill, Order }
import ./plan { Plan }
import ./roles
import ./roles { Role }
import ./rules
import ./state { Buyer, Roll, RollSummary, State }

pub type Job = inspect | manage | administer | give_roles

// Whoever answers for a roll's value can't improve it by taking a defect away, so a manager doesn't
// inspect.
table does(role: Role, job: Job) -> Bool {
  :admin     | _        => true
  :inspector | :inspect => true
  :manager   | :manage  => true
  _          | _        => false
}

pub fn may(rank: Int, job: Job) -> Bool {
  // The rules and the mutations both ask this, so only these claims would notice a slip in it.
  claim if job is :manage { result == (rank >= Role.manager.rank()) }
  claim if job is :administer | :give_roles { result == (rank >= Role.admin.rank()) }
  claim if job is :inspect {
    result == (rank < Role.manager.rank() or rank >= Role.admin.rank())
  }

  does(roles.with_rank(rank), job)
}

table refusal(job: Job) -> Str {
  :inspect    => "Only an inspector can change what's recorded about a roll."
  :manage     => "Only a manager can work with buyers, prices and plans."
  :administer => "Only an admin can invite someone or enable an account. Ask an admin."
  :give_roles => "You aren't allowed to do that."
}

pub fn permit(user: User, job: Job) {
  if not may(user.role, job) { fail calls.forbidden(refusal(job)) }
}

// Anyone may change the account of someone below them, and admins each other's, but nobody their
// own.
pub fn may_change_account(user: User, member: Member) -> Bool {
  member.role < user.role
    or (member.role == user.role and may(user.role, :administer) and member.id != user.id)
}

// Everyone at the mill may see every roll. All of them wouldn't fit in a request's memory, so this
// gives just their summaries, oldest first.
pub fn roll_summaries(db: State, _user: User) -> List<RollSummary> {
  db.rolls.all().map(row => RollSummary(row.key(), row.value()))
}

pub fn roll(db: State, _user: User, id: Str) -> Roll {
  db.rolls.get(id) else fail calls.not_found("There's no such roll. It may have been deleted.")
}

// These come with their ids, newest first.
pub fn events(db: State, _user: User, roll_id: Str) -> List<(Text, Event)> {
  db.events.all().under(roll_id).reversed().map(row => (row.key().1, row.value()))
}

// Returns the roll if `user` may change what's recorded about it.
pub fn roll_to_inspect(db: State, user: User, id: Str) -> Roll {
  permit(user, :inspect)
  saved = roll(db, user, id)
  if saved.stage is :approved(_) {
    fail calls.invalid("This roll's plan has been approved. Ask a manager to withdraw that first.")
  }

  saved
}

// A planned roll has been finished, so the answer for an inspector needn't look at the plans.
pub fn may_delete_roll(db: State, user: User, id: Str) -> Bool {
  if may(user.role, :administer) { return not db.plans.has(id) }
  may(user.role, :inspect) and db.events.all().under(id).all(row => is_own_draft(row.value(), user))
}

fn is_own_draft(event: Event, user: User) -> Bool {
  event.user_id == user.id and event.what is not :finished
}

// Returns the roll if `user` may delete it.
pub fn roll_to_delete(db: State, user: User, id: Str) -> Roll {
  permit(user, :inspect)
  saved = roll(db, user, id)
  if db.plans.has(id) or saved.stage is :approved(_) {
    fail calls.invalid("A manager has planned this roll, so it can't be deleted.")
  }

  if not may_delete_roll(db, user, id) {
    fail calls.forbidden(
      "You can only delete a roll that you alone have worked on, and that has never been finished. Ask an admin."
    )
  }

  saved
}

// Looks inside a row that has prices in it.
pub fn unseal<T: Copy>(user: User, stored: Private<T>) -> T {
  claim if succeeds { user.role >= Role.manager.rank() }

  permit(user, :manage)
  copy (stored.read(private_rows.read_as(stored.owner)) else never)
}

// These come with their ids, oldest first.
pub fn buyers(db: State, user: User) -> List<(Text, Buyer)> {
  permit(user, :manage)
  db.buyers.all().to_list().map(((id, stored)) => (copy id, unseal(user, stored)))
}

pub fn buyer(db: State, user: User, id: Str) -> Buyer {
  permit(user, :manage)
  unseal(user, db.buyers.get(id) else fail calls.not_found("Someone has deleted that buyer."))
}

// The open orders' fabrics and then the rolls', oldest first. An inspector learns nothing about any
// order, and so is given just the rolls'.
pub fn fabrics(db: State, user: User) -> List<Text> {
  claim if user.role < Role.manager.rank() {
    succeeds and result == db.rolls.entries().map(((_, saved)) => saved.fabric)
  }

  claim if succeeds {
    every id: Text {
      if db.rolls.get(id) is some(saved) { result.has(saved.fabric) }
    }
  }

  claim if succeeds and user.role >= Role.manager.rank() {
    every id: Text {
      if rules.saved_order(db.orders, id) is some(saved) and saved.is_open() {
        result.has(saved.terms.fabric)
      }
    }
  }

  on_rolls = db.rolls.all().keys().map(id => Text(roll(db, user, id).fabric))
  if not may(user.role, :manage) { return on_rolls }
  open_ids = db.orders.all_with_key(it => it.stage, 1).keys()
  open_ids.map(id => Text(order(db, user, id).terms.fabric)) + on_rolls
}

// The open orders come first, and the newest first among those and among the rest.
pub fn order_ids(db: State, user: User) -> List<Text> {
  permit(user, :manage)
  db.orders.all_by(it => it.stage).reversed().keys()
}

pub fn order(db: State, user: User, id: Str) -> Order {
  permit(user, :manage)
  unseal(user, db.orders.get(id) else fail calls.not_found("There's no such order."))
}

// For an order that a plan names.
pub fn named_order(db: State, user: User, id: Str) -> Order {
  permit(user, :manage)
  unseal(user, db.orders.get(id) else panic("an order is never deleted"))
}

// For an order that the roll's approved plan names.
pub fn fill(db: State, user: User, order_id: Str, roll_id: Str) -> Fill {
  permit(user, :manage)
  unseal(user, db.fills.get((order_id, roll_id)) else panic("an approval fills its orders"))
}

pub fn fill_count(db: State, user: User, order_id: Str) -> Int {
  permit(user, :manage)
  db.fills.count_under(order_id)
}

// These come with their rolls' ids, the newest roll first.
pub fn fills(db: State, user: User, order_id: Str, limit: Int) -> List<(Text, Fill)> {
  permit(user, :manage)
  newest = db.fills.all().under(order_id).reversed().limit(limit).to_list()
  newest.map(((key, stored)) => (copy key.1, unseal(user, stored)))
}

// The oldest comes first.
pub fn open_order_ids(db: State, user: User, fabric: Str) -> List<Text> {
  claim if succeeds {
    every id: Text { result.has(id) == rules.is_open_for(db.orders, id, fabric) }
  }

  permit(user, :manage)
  db.orders.all_with_key(it => it.open_for_fabric, key_of_fabric(fabric) else return []).keys()
}

// The oldest of the grade's open orders.
pub fn open_order_of(db: State, user: User, buyer_id: Str, grade_id: Int) -> Order? {
  permit(user, :manage)
  found = db.orders.all_with_key(it => it.open_for_grade, (buyer_id, grade_id)).limit(1).values()
  unseal(user, try found.first())
}

// Returns the roll if `user` may plan it, or decide on its plan.
pub fn roll_to_plan(db: State, user: User, id: Str) -> Roll {
  permit(user, :manage)
  roll(db, user, id)
}

pub fn plan(db: State, user: User, roll_id: Str) -> Plan? {
  permit(user, :manage)
  unseal(user, try db.plans.get(roll_id))
}

// With no `since`, this gives them all.
pub fn approved_roll_ids(db: State, user: User, since: Moment?) -> List<Text> {
  permit(user, :manage)
  db.rolls.all_by(it => it.approved_at).after(since).keys()
}
