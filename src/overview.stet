// The list of rolls. A mill gathers thousands, so the server sends a page of them at a time.
import calls
import fields
import extra/data_table { Query, ServerPage }
import extra/text_order
import server/backend { User }
import ../share/cloth { Defect }
import ../share/names { name_key }
import ../share/units { Lira, Meters }
import ./access
import ./cutting
import ./standing
import ./state { RollSummary, State }

// A manager is told whether an inspected roll is `to_plan` or `to_approve`.
pub type Status = inspecting | inspected | to_plan | to_approve | approved

// A defect in a roll's thumbnail.
pub data Speck { at: Meters, points: Int }

// Only a manager is sent `worth`, and only if the plan is approved or could be.
pub data ListedRoll {
  id: Text,
  number: Text,
  fabric: Text,
  length: Meters,
  points: Int,
  specks: List<Speck>,
  status: Status,
  worth: Lira?,
  added_at: Moment,
}

pub ListedRoll is fields.Fields

pub data StatusCount { key status: Status, rolls: Int, length: Meters }

// `counts` is for all the rolls, whatever the search and the filter.
pub data Overview { page: ServerPage<ListedRoll>, counts: List<StatusCount> }

data Entry { roll: RollSummary, status: Status }

// Reading a query takes time that grows with the square of its length. This is over four times the
// most bytes that a roll's number and fabric can have.
pub const max_query_bytes = 2_000

export query list(user: User, db: State, query: Query) -> Overview {
  if [query.search.size, query.filter.size, query.sort.size].any(size => size > max_query_bytes) {
    fail calls.invalid("That search is too long.")
  }

  rolls = access.roll_summaries(db, user)
  reached = rolls.map(roll => status_of(db, user, roll))
  (found, counts) = search(rolls, reached, user, query)
  rows = found.rows.map(entry => listed(db, user, entry))
  Overview { page: ServerPage { rows, total: found.total, query }, counts }
}

// `reached` has each roll's status. This isn't given the State, so a price can't affect a count or
// an order.
fn search(
  take rolls: List<RollSummary>,
  reached: [Status],
  user: User,
  query: Query,
) -> (ServerPage<Entry>, List<StatusCount>) {
  var entries = List<Entry>()
  for i, roll in take rolls { entries.push(Entry { roll, status: reached[i] }) }

  counts = statuses(user).map(status => StatusCount {
    status,
    rolls: entries.count(entry => entry.status == status),
    length: entries.sum(entry => if entry.status == status { entry.roll.length } else { 0 }),
  })

  narrow(edit entries, query)
  sort(edit entries, query.order("-added_at"))
  (query.page_of(entries), counts)
}

fn statuses(user: User) -> List<Status> {
  if access.may(user.role, :manage) {
    [:inspecting, :to_plan, :to_approve, :approved]
  } else {
    [:inspecting, :inspected, :approved]
  }
}

fn status_of(db: State, user: User, roll: RollSummary) -> Status {
  if roll.stage is :inspecting { return :inspecting }
  if roll.stage is :approved(_) { return :approved }
  if not access.may(user.role, :manage) { return :inspected }
  plan = access.plan(db, user, roll.id) else return :to_plan
  is_current = standing.of(db, user, plan, access.roll(db, user, roll.id)) is :current
  if is_current { :to_approve } else { :to_plan }
}

// The query is read once, and not for each roll.
fn narrow(edit entries: List<Entry>, query: Query) {
  checked = query.filter_values("status")
  wanted = Status.all.filter(status => checked.is_empty() or checked.has(status.name))
  entries.retain(entry => wanted.has(entry.status))
  keep_matches(edit entries, query.search)
}

// Keeps the rolls that have each of the words in their number or their fabric.
fn keep_matches(edit entries: List<Entry>, typed: Str) {
  // Typing a roll's number, or anything that counts as the same, finds that roll.
  claim every entry in old entries {
    if name_key(entry.roll.number) == name_key(typed) { entries.has(entry) }
  }

  words = Set.of(name_key(typed).words().list().map(word => Text(word)))
  if words.is_empty() { return }
  entries.retain(entry => {
    (number, fabric) = (name_key(entry.roll.number), name_key(entry.roll.fabric))
    words.all(word => number.contains(word) or fabric.contains(word))
  })
}

// The entries come oldest first.
fn sort(edit entries: List<Entry>, order: data_table.Sort) {
  match order.field {
    "number" => text_order.sort_by(edit entries, entry => entry.roll.number)
    "fabric" => text_order.sort_by(edit entries, entry => entry.roll.fabric)
    "length" => entries.sort_by(entry => entry.roll.length)
    "points" => entries.sort_by(entry => entry.roll.points)
    "status" => entries.sort_by(entry => Int(entry.status))
    else => {}
  }

  if order.is_descending { entries.reverse() }
}

fn listed(db: State, user: User, entry: Entry) -> ListedRoll {
  (id, status) = (entry.roll.id, entry.status)
  roll = access.roll(db, user, id)
  has_worth = access.may(user.role, :manage) and status is :to_approve | :approved
  plan = if has_worth { access.plan(db, user, id) } else { none }
  ListedRoll {
    id,
    number: roll.number,
    fabric: roll.fabric,
    length: roll.cloth.length,
    points: roll.cloth.points(),
    specks: specks(roll.cloth.defects),
    status,
    worth: plan.map(it => Lira.units(cutting.worth(it.segments))),
    added_at: roll.added_at,
  }
}

// These are painted in order, each over the ones before it.
fn specks(defects: [Defect]) -> List<Speck> {
  claim is_permutation(result, defects.map(it => Speck { at: it.start, points: it.points }))

  // No speck is painted over one with a higher score.
  claim every later in 0..result.size {
    every earlier in 0..later { result[earlier].points <= result[later].points }
  }

  defects
    .map(defect => Speck { at: defect.start, points: defect.points })
    .sorted_by(it => it.points)
}
