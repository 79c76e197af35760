// Proves that an inspector's queries give away nothing about buyers, orders or plans. Nothing calls
// this code.
import extra/data_table { Query }
import server/backend { Now, User }
import ./account
import ./buyers
import ./fabrics
import ./history
import ./orders
import ./output
import ./output { Period }
import ./overview
import ./plans
import ./roles { Role }
import ./rolls
import ./state { State }

// Every query that an inspector can reach, with its arguments. Add a case for each new one.
pub type Question =
  | me
  | roll(id: Text)
  | roll_list(Query)
  | history(id: Text)
  | buyers
  | orders(Query)
  | order(id: Text)
  | order_rolls(id: Text)
  | fabrics
  | plan(id: Text)
  | output(Period)

// Two mills that have the same names, rolls and history give an inspector the same reply or the
// same refusal, whatever their buyers, orders and plans.
pub fn secrets_change_no_reply(
  user: User,
  db: State,
  edit other: State,
  now: Now,
  question: Question,
) -> ProofOnly<Bool> fails nothing {
  claim result

  if user.role >= Role.manager.rank() { return proof_only(true) }
  other.names = copy db.names
  other.rolls = copy db.rolls
  other.events = copy db.events

  match question {
    :me => agree(db, other, it => account.me(user, it))
    :roll(id) => agree(db, other, it => rolls.one(user, it, id))
    :roll_list(query) => agree(db, other, it => overview.list(user, it, query))
    :history(id) => agree(db, other, it => history.of_roll(user, it, id))
    :buyers => agree(db, other, it => buyers.list(user, it))
    :orders(query) => agree(db, other, it => orders.list(user, it, query))
    :order(id) => agree(db, other, it => orders.one(user, it, id))
    :order_rolls(id) => agree(db, other, it => orders.rolls(user, it, id))
    :fabrics => agree(db, other, it => fabrics.in_use(user, it))
    :plan(id) => agree(db, other, it => plans.of_roll(user, it, id))
    :output(period) => agree(db, other, it => output.totals(user, it, now, period))
  }
}

type Outcome<T, E> = replied(T) | refused(E)

fn outcome<T: Owned, E>(db: State, ask: fn(State) -> T fails E) -> Outcome<T, E> {
  :replied(ask(db) catch refusal { return :refused(refusal) })
}

fn agree<T: Owned, E>(one: State, other: State, ask: fn(State) -> T fails E) -> ProofOnly<Bool> {
  first = outcome(one, ask)
  second = outcome(other, ask)
  proof_only(identical(first, second))
}
