// What the scenes share: the mill's people, and short ways to do their everyday work.
import calls { Edit, ExportCall, Seen }
import test_tabs { BrowserTab, css }
import extra/data_table { Query }
import server/scenarios { TestClient, wait }
import ../share/cloth { Points }
import ../share/units { Length, Position }
import ../share/finding { Finding }
import ../share/grade { Grade, Price }
import ./approvals
import ./buyers { Terms }
import ./defects
import ./order { OrderTerms, Wanted }
import ./orders { ListedOrder }
import ./people { invited }
import ./plan_view { PlanToken, ShownPlan }
import ./plans
import ./rolls { ShownRoll, Tag }
import ./state { Fabric, RollNumber }

pub fn inspector(name: Str = "Elif") -> TestClient { invited(name, :inspector).0 }
pub fn manager(name: Str = "Murat") -> TestClient { invited(name, :manager).0 }

// Returns the new roll's id.
pub fn add_roll(
  who: TestClient,
  number: RollNumber,
  length: Length,
  fabric: Fabric = "Poplin",
) -> Text {
  who.send(Server.rolls.add(Tag { number, fabric, length }))
}

pub fn stain(start: Position, end: Position, points: Points) -> Finding {
  Finding { start, end, points, kind: :stain }
}

pub fn hole(at: Position, points: Points) -> Finding {
  Finding { start: at, end: none, points, kind: :hole }
}

pub fn record(who: TestClient, roll_id: Str, findings: [Finding]) {
  for finding in findings { who.send(Server.defects.add(roll_id, finding)) }
}

pub fn shown(who: TestClient, roll_id: Str) -> ShownRoll { who.send(Server.rolls.one(roll_id)) }

pub fn correct_fabric(who: TestClient, roll_id: Str, fabric: Fabric) {
  tag = shown(who, roll_id).tag
  _ = who.send(Server.rolls.correct(roll_id, Edit.of(tag, Tag { ..tag, fabric })))
}

// Measures parts of a drawing that has one strip, to the nearest meter.
pub fn meters_covered(tab: BrowserTab, parts: Str, roll_length: F64) -> List<(Int, Int)> {
  cloth = tab.bounding_box(css(".cloth"))
  tab.bounding_boxes(parts).map(part => {
    from = (part.x - cloth.x) / cloth.width * roll_length
    to = from + part.width / cloth.width * roll_length
    (from.round().to_int_clamped(-1, 9_999), to.round().to_int_clamped(-1, 9_999))
  })
}

pub fn finish(who: TestClient, roll_id: Str) {
  who.send(Server.rolls.finish(Seen.of(shown(who, roll_id).version)))
}

pub fn reopen(who: TestClient, roll_id: Str) {
  who.send(Server.rolls.reopen(Seen.of(shown(who, roll_id).version)))
}

pub fn delete_roll(who: TestClient, roll_id: Str) {
  who.send(Server.rolls.delete(Seen.of(shown(who, roll_id).version)))
}

// How many milliseconds late a caller is in a race. A long scene is only tried in about ten orders,
// but one whose lags are generated gets a new order with each of its hundreds of inputs.
pub type Lag = Int where 0 <= it <= 2

pub fn start_after(lag: Lag) {
  if lag > 0 { wait(1ms * lag) }
}

// Ege pays well for long, nearly clean pieces.
pub const ege = Terms {
  name: "Ege",
  grades: [Grade { id: 1, name: "First", min_length: 10, price: 100, max_points_per_meter: 0.1 }],
}

// Pazar takes short pieces with more defects, for less.
pub const pazar = Terms {
  name: "Pazar",
  grades: [Grade { id: 1, name: "Seconds", min_length: 4, price: 40, max_points_per_meter: 0.5 }],
}

pub const ege_on_order = Terms {
  ..ege,
  grades: [Grade { ..ege.grades[0], is_on_order_only: true }],
}

const pazar_by_the_meter = Terms {
  ..pazar,
  grades: [Grade { ..pazar.grades[0], min_length: 1, max_points_per_meter: 1 }],
}

// Returns the new buyer's id.
pub fn add_buyer(who: TestClient, terms: Terms) -> Text { who.send(Server.buyers.add(terms)) }

pub fn delete_buyer(who: TestClient, id: Str) {
  listed = who.send(Server.buyers.list())
  buyer = listed.first_where(it => it.id == id) else panic("that buyer isn't listed")
  who.send(Server.buyers.delete(Seen.of(buyer)))
}

// The call that a manager's screen would make now, to plan this roll.
pub fn planning(who: TestClient, roll_id: Str, only_buyer_id: Text? = none) -> ExportCall<()> {
  seen = who.send(Server.plans.of_roll(roll_id))?.token else PlanToken { roll_id }
  Server.plans.make(Seen.of(seen), only_buyer_id)
}

// ## A mill

// An inspector, a manager and two buyers. It starts with no rolls or orders.
pub data Mill { elif: TestClient, murat: TestClient, ege_id: Text, pazar_id: Text }

pub fn open_mill() -> Mill { open_with(ege, pazar) }

// Here Ege buys on order only, and Pazar takes almost anything for 40.
pub fn open_mill_for_orders() -> Mill { open_with(ege_on_order, pazar_by_the_meter) }

fn open_with(for_ege: Terms, for_pazar: Terms) -> Mill {
  (elif, murat) = (inspector(), manager())
  (ege_id, pazar_id) = (add_buyer(murat, for_ege), add_buyer(murat, for_pazar))
  Mill { elif, murat, ege_id, pazar_id }
}

// ## Its rolls

// One roll, with the inspector and the manager who work on it.
pub data MillRoll { id: Text, elif: TestClient, murat: TestClient }

pub fn Mill.roll(self, id: Str) -> MillRoll { MillRoll { id, elif: @elif, murat: @murat } }

pub fn Mill.inspected_roll(
  self,
  number: RollNumber,
  length: Length,
  fabric: Fabric = "Poplin",
  findings: [Finding] = [],
) -> MillRoll {
  id = add_roll(@elif, number, length, fabric)
  record(@elif, id, findings)
  finish(@elif, id)
  @roll(id)
}

pub fn Mill.planned_roll(
  self,
  number: RollNumber,
  length: Length,
  fabric: Fabric = "Poplin",
  findings: [Finding] = [],
) -> MillRoll {
  roll = @inspected_roll(number, length, fabric, findings)
  roll.make_plan()
  roll
}

// R-1 has been inspected, and is 40.50 m long. At `open_mill`, its best plan is worth 3,220:
// - 0 to 12 m is clean, and goes to Ege for 1,200.
// - 12 to 14 m has eight points, and is scrap.
// - 14 to 30 m has one point, and goes to Ege for 1,600.
// - The last 10.50 m has five points, and goes to Pazar for 420.
pub fn Mill.flawed_roll(self) -> MillRoll {
  findings = [hole(12.2, 4), stain(13, 14, 4), hole(20.5, 1), stain(30, 33, 4), hole(36.5, 1)]
  @inspected_roll("R-1", 40.5, findings: findings)
}

pub fn MillRoll.make_plan(self, only_buyer_id: Text? = none) {
  @murat.send(planning(@murat, @id, only_buyer_id))
}

pub fn MillRoll.plan(self) -> ShownPlan {
  @murat.send(Server.plans.of_roll(@id)) else panic("the roll has no plan")
}

// Approves the plan as it is now.
pub fn MillRoll.approve(self) {
  @murat.send(Server.approvals.approve(Seen.of(@plan().token)))
}

// The call that a manager's screen would make now, to withdraw the approval.
pub fn MillRoll.withdrawal(self) -> ExportCall<()> {
  Server.approvals.withdraw(Seen.of(@plan().token))
}

pub fn MillRoll.withdraw(self) { @murat.send(@withdrawal()) }

// Reads as "0.00-20.00 E-1, 20.00-50.00 Pazar = 3600.00", with the buyer's name for a free sale.
pub fn MillRoll.cuts(self) -> Text {
  made = @plan()
  parts = made.parts.map(
    part => "{part.from}-{part.to} {part.sale?.order else part.sale?.buyer else "scrap"}"
  )
  "{parts.join(", ")} = {made.worth}"
}

// ## Its orders

// An order for Ege's First, in poplin.
pub fn Mill.terms(self, number: Str, wanted: Wanted, price: Price = 120) -> OrderTerms {
  OrderTerms { number, buyer_id: @ege_id, grade_id: 1, fabric: "Poplin", price, wanted }
}

// Returns the new order's id.
pub fn Mill.add_order(self, number: Str, wanted: Wanted, price: Price = 120) -> Text {
  @murat.send(Server.orders.add(@terms(number, wanted, price)))
}

pub fn Mill.order(self, id: Str) -> ListedOrder {
  listed = @murat.send(Server.orders.list(Query { page_size: 100 })).rows
  copy (listed.first_where(it => it.id == id) else panic("that order isn't listed"))
}

pub fn Mill.change_order(self, id: Str, change: fn(OrderTerms) -> OrderTerms) {
  terms = @order(id).terms
  _ = @murat.send(Server.orders.change(id, Edit.of(terms, change(terms))))
}

pub fn Mill.close_order(self, id: Str) {
  @murat.send(Server.orders.close(Seen.of(@order(id).version)))
}
