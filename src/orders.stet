// The buyers' orders, which only managers see.
import calls { Edit, Seen }
import fields
import extra/data_table { Query, ServerPage }
import server/backend { Tx, User }
import server/private_rows { Private }
import ../share/names { key_of_fabric, name_key }
import ../share/order_lock
import ../share/units { Meters }
import ./access
import ./order { Names, Order, OrderTerms, number_prefix }
import ./state { State, office }

// What the decision to close an order depends on.
pub data OrderVersion { id: Text, terms: OrderTerms, filled: Meters }

fn OrderVersion.new(id: Str, order: Order) -> OrderVersion {
  OrderVersion { id, terms: order.terms, filled: order.filled }
}

// A roll, and how much of an order it fills.
pub data Filling { key roll_id: Text, number: Text, length: Meters }

pub Filling is fields.Fields

const rolls_listed = 3

// `latest_rolls` has the newest few of the rolls that fill it.
pub data ListedOrder {
  key id: Text,
  terms: OrderTerms,
  names: Names,
  filled: Meters,
  left: Meters,
  latest_rolls: List<Filling>,
  roll_count: Int,
  is_open: Bool,
  version: OrderVersion,
}

pub ListedOrder is fields.Fields

// Orders are kept for good, so this sends a page at a time. Of the query, it reads only which page.
export query list(user: User, db: State, query: Query) -> ServerPage<ListedOrder> {
  found = query.page_of(access.order_ids(db, user))
  ServerPage { rows: found.rows.map(id => listed(db, user, id)), total: found.total, query }
}

export query one(user: User, db: State, id: Text) -> ListedOrder { listed(db, user, id) }

fn listed(db: State, user: User, id: Str) -> ListedOrder {
  order = access.order(db, user, id)
  ListedOrder {
    id,
    terms: order.terms,
    names: order.closed_as else present_names(db, user, order.terms),
    filled: order.filled,
    left: order.left(),
    latest_rolls: fillings(db, user, id, rolls_listed),
    roll_count: access.fill_count(db, user, id),
    is_open: order.is_open(),
    version: OrderVersion(id, order),
  }
}

// All the rolls that fill the order, newest first.
export query rolls(user: User, db: State, id: Text) -> List<Filling> {
  fillings(db, user, id, access.fill_count(db, user, id))
}

fn fillings(db: State, user: User, order_id: Str, limit: Int) -> List<Filling> {
  access.fills(db, user, order_id, limit).map(((roll_id, fill)) => Filling {
    roll_id,
    number: access.roll(db, user, roll_id).number,
    length: fill.length,
  })
}

export mutation add(user: User, edit db: State, edit tx: Tx, terms: OrderTerms) -> Text {
  access.permit(user, :manage)
  id = tx.new_id()
  check_terms(db, user, id, terms)
  db.orders.insert(id, Private(office, Order { terms }))
  db.revise_orders(terms.fabric)
  id
}

// Saving the form as it was mustn't make a new revision, which would spoil the waiting plans.
export mutation change(
  user: User,
  edit db: State,
  id: Text,
  edited: Edit<OrderTerms>,
) -> OrderTerms {
  saved = open_order(db, user, id)
  terms = edited.over(saved.terms)
  if terms == saved.terms { return terms }
  check_keeps_fills(saved, terms)
  check_terms(db, user, id, terms)
  db.orders.put(id, Private(office, Order { ..saved, terms }))
  db.revise_orders(saved.terms.fabric)
  db.revise_orders(terms.fabric)
  terms
}

export mutation close(user: User, edit db: State, seen: Seen<OrderVersion>) {
  id = seen.value.id
  saved = open_order(db, user, id)
  seen.check_unchanged(OrderVersion(id, saved))
  closed_as = present_names(db, user, saved.terms)
  db.orders.put(id, Private(office, Order { ..saved, closed_as }))
  db.revise_orders(saved.terms.fabric)
}

fn open_order(db: State, user: User, id: Str) -> Order {
  order = access.order(db, user, id)
  if not order.is_open() {
    fail calls.invalid("Order {order.terms.number} has been closed.")
  }

  order
}

// This refuses terms whose buyer or grade isn't there.
fn present_names(db: State, user: User, terms: OrderTerms) -> Names {
  buyer = access.buyer(db, user, terms.buyer_id)
  grade = buyer.grade(terms.grade_id)
    else fail calls.invalid("Choose one of {buyer.name}'s grades.", field: "grade_id")
  Names { buyer: buyer.name, grade: grade.name }
}

fn check_terms(db: State, user: User, own_id: Str, terms: OrderTerms) {
  // Some text that isn't blank, such as a lone accent, still counts as the same as none.
  if name_key(terms.number).is_empty() { fail calls.invalid("Enter a number.", field: "number") }
  if key_of_fabric(terms.fabric) is none { fail calls.invalid("Enter a fabric.", field: "fabric") }
  for id in db.orders.all_with_key(it => it.number, number_prefix(terms.number)).keys() {
    taken = access.order(db, user, id).terms.number
    if id != own_id and name_key(taken) == name_key(terms.number) {
      fail calls.invalid("There's already an order {taken}.", field: "number")
    }
  }

  _ = present_names(db, user, terms)
}

fn check_keeps_fills(saved: Order, terms: OrderTerms) {
  if saved.filled == 0 { return }
  (number, filled) = (saved.terms.number, "{saved.filled} m")
  has_locked_edit = with_unlocked_from(terms, saved.terms) != saved.terms
  if has_locked_edit { fail calls.invalid(order_lock.refusal(number, filled)) }
  if terms.wanted < saved.filled {
    fail calls.invalid(
      "Order {number} has {filled} filled, so it can't want less.",
      field: "wanted",
    )
  }
}

// The locked terms of one order, with the price and the meters of another. The form has the same
// for its draft, in order_forms.stet.
fn with_unlocked_from(terms: OrderTerms, other: OrderTerms) -> OrderTerms {
  OrderTerms { ..terms, price: other.price, wanted: other.wanted }
}
