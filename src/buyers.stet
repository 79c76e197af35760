// The mill's buyers and their grades, which only managers see.
import calls { Edit, Seen }
import server/backend { Tx, User }
import server/private_rows { Private }
import ../share/grade { Grade }
import ../share/names { name_key }
import ./access
import ./state { Buyer, BuyerName, Grades, State, office }

pub data Terms { name: BuyerName, grades: Grades }
pub data ListedBuyer { key id: Text, terms: Terms, is_paused: Bool }

fn Terms.new(buyer: Buyer) -> Terms { Terms { name: buyer.name, grades: buyer.grades } }

fn ListedBuyer.new(id: Str, buyer: Buyer) -> ListedBuyer {
  ListedBuyer { id, terms: Terms(buyer), is_paused: buyer.is_paused }
}

export query list(user: User, db: State) -> List<ListedBuyer> {
  access.buyers(db, user).map(((id, buyer)) => ListedBuyer(id, buyer))
}

export mutation add(user: User, edit db: State, edit tx: Tx, terms: Terms) -> Text {
  access.permit(user, :manage)
  id = tx.new_id()
  check_names(db, user, id, terms)
  save(edit db, id, Buyer { name: terms.name, grades: terms.grades })
  id
}

// Saving the form as it was mustn't make a new revision, which would spoil every waiting plan.
export mutation change(user: User, edit db: State, id: Text, edited: Edit<Terms>) -> Terms {
  saved = access.buyer(db, user, id)
  terms = edited.over(Terms(saved))
  check_names(db, user, id, terms)
  check_no_orders_lost(db, user, id, saved, kept: terms.grades)
  if terms != Terms(saved) {
    save(edit db, id, Buyer { ..saved, name: terms.name, grades: terms.grades })
  }

  terms
}

export mutation set_paused(user: User, edit db: State, id: Text, is_paused: Bool) {
  saved = access.buyer(db, user, id)
  if is_paused != saved.is_paused { save(edit db, id, Buyer { ..saved, is_paused }) }
}

export mutation delete(user: User, edit db: State, seen: Seen<ListedBuyer>) {
  id = seen.value.id
  saved = access.buyer(db, user, id)
  check_no_orders_lost(db, user, id, saved, kept: [])
  seen.check_unchanged(ListedBuyer(id, saved))
  db.buyers.remove(id)
  db.price_revision += 1
}

fn save(edit db: State, id: Str, take buyer: Buyer) {
  db.buyers.put(id, Private(office, buyer))
  db.price_revision += 1
}

fn check_no_orders_lost(db: State, user: User, id: Str, saved: Buyer, kept: [Grade]) {
  for grade in saved.grades {
    if kept.any(it => it.id == grade.id) { continue }
    order = access.open_order_of(db, user, id, grade.id) else continue
    fail calls.invalid(
      "{saved.name}'s {grade.name} has an open order, {order.terms.number}. Close that first."
    )
  }
}

// A cutting ticket names each piece's buyer and grade, so those have to tell them apart.
fn check_names(db: State, user: User, own_id: Str, terms: Terms) {
  for (id, other) in access.buyers(db, user) {
    if id != own_id and name_key(other.name) == name_key(terms.name) {
      fail calls.invalid("There's already a buyer called {other.name}.", field: "name")
    }
  }

  for i, grade in terms.grades {
    if terms.grades[..i].any(it => it.id == grade.id or name_key(it.name) == name_key(grade.name)) {
      fail calls.invalid("This grade is listed twice.", field: "grades[{i}].name")
    }
  }
}
