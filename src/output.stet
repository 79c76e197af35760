// What the approved plans add up to, at the prices that they were approved at.
import fields
import server/backend { Now, User }
import ../share/units { Lira, Meters }
import ./access
import ./cutting { Segment }
import ./plan { Plan }
import ./rules
import ./state { State }

// A period reaches back from now, so it's the same in every time zone.
pub type Period = day | week | month | ever

table reach(period: Period) -> Duration? {
  :day   => 24h
  :week  => 168h
  :month => 720h
  :ever  => none
}

pub data GradeTotal {
  buyer: Text,
  grade: Text,
  pieces: Int = 0,
  length: Meters = 0,
  worth: Lira = 0,
}

pub GradeTotal is fields.Fields

// `gain` is how much more the rolls bring in than if each had been sold uncut.
pub data Output {
  rolls: Int = 0,
  length: Meters = 0,
  scrap: Meters = 0,
  worth: Lira = 0,
  gain: Lira = 0,
  grades: List<GradeTotal> = [],
}

export query totals(user: User, db: State, now: Now, period: Period) -> Output {
  add_up(db, user, access.approved_roll_ids(db, user, since: reach(period).map(back => now - back)))
}

// The plans wouldn't all fit in a request's memory, so this reads one at a time.
fn add_up(db: State, user: User, roll_ids: [Text]) -> Output {
  claim if access.may(user.role, :manage) { succeeds }
  claim if succeeds { is_sum_of(result, db, roll_ids) and is_consistent(result) }

  var output = Output {}
  for done, id in roll_ids {
    invariant is_sum_of(output, db, roll_ids[..done]) and is_consistent(output)

    output.add_plan(access.plan(db, user, id) else panic("an approved roll has a plan"))
  }

  output
}

fn Output.add_plan(edit self, plan: Plan) {
  claim @rolls == old @rolls + 1
  claim @length.units == (old @length).units + plan.cloth.length.units
  claim @worth.units == (old @worth).units + cutting.total(plan.segments)
  claim @gain.units == (old @gain).units + cutting.total(plan.segments) - plan.comparison.uncut
  claim @scrap.units == (old @scrap).units + plan.segments.sum(it => scrap_in(it))
  claim if is_consistent(old self) { is_consistent(self) }
  claim every cell: Cell {
    cell.in_rows(@grades) == cell.in_rows(old @grades) + cell.in_plan(plan)
  }

  @rolls += 1
  @length += plan.cloth.length
  @gain += Lira.units(cutting.worth(plan.segments) - plan.comparison.uncut)
  spec earlier = self
  for i, segment in plan.segments {
    invariant @scrap.units + @grades.sum(row => row.length.units)
      == earlier.scrap.units
        + earlier.grades.sum(row => row.length.units)
        + plan.segments[..i].sum(it => it.length())
    invariant if are_distinct(earlier.grades) { are_distinct(@grades) }
    invariant every cell: Cell {
      cell.in_rows(@grades)
        == cell.in_rows(earlier.grades) + plan.segments[..i].sum(it => cell.share_of(it))
    }

    @add(segment)
  }
}

fn Output.add(edit self, segment: Segment) {
  claim @rolls == old @rolls and @length == old @length and @gain == old @gain
  claim @worth.units == (old @worth).units + segment.worth()
  claim @scrap.units == (old @scrap).units + scrap_in(segment)
  claim @grades.sum(row => row.worth.units)
    == (old @grades).sum(row => row.worth.units) + segment.worth()
  claim @grades.sum(row => row.length.units)
    == (old @grades).sum(row => row.length.units) + segment.length() - scrap_in(segment)
  claim if are_distinct(old @grades) { are_distinct(@grades) }
  claim every cell: Cell {
    cell.in_rows(@grades) == cell.in_rows(old @grades) + cell.share_of(segment)
  }

  (length, worth) = (Meters.units(segment.length()), Lira.units(segment.worth()))
  offer = segment.offer else {
    @scrap += length
    return
  }

  (buyer, grade) = (offer.buyer, offer.grade.name)
  index = @grades.find_where(it => it.buyer == buyer and it.grade == grade) else @grades.size
  if index == @grades.size { @grades.push(GradeTotal { buyer, grade }) }
  edit total = @grades[index]
  total.pieces += 1
  total.length += length
  total.worth += worth
  @worth += worth
}

// ## What the claims above are written in

// Each figure is the sum of these rolls' saved plans, and a row has just the pieces that were sold
// under its name.
spec fn is_sum_of(output: Output, db: State, roll_ids: [Text]) -> Bool {
  output.rolls == roll_ids.size
    and output.length.units == sum_plans(db, roll_ids, plan => plan.cloth.length.units)
    and output.worth.units == sum_plans(db, roll_ids, plan => cutting.total(plan.segments))
    and output.gain.units
      == output.worth.units - sum_plans(db, roll_ids, plan => plan.comparison.uncut)
    and output.scrap.units == sum_plans(db, roll_ids, plan => plan.segments.sum(it => scrap_in(it)))
    and every cell: Cell {
      cell.in_rows(output.grades) == sum_plans(db, roll_ids, plan => cell.in_plan(plan))
    }
}

spec fn sum_plans(db: State, roll_ids: [Text], figure: fn(Plan) -> Int) -> Int {
  roll_ids.sum(id => if rules.saved_plan(db, id) is some(plan) { figure(plan) } else { 0 })
}

// No cloth and no money goes missing between the figures and the rows, and a grade has one row.
spec fn is_consistent(output: Output) -> Bool {
  output.length.units == output.scrap.units + output.grades.sum(row => row.length.units)
    and output.worth.units == output.grades.sum(row => row.worth.units)
    and are_distinct(output.grades)
}

type Column = pieces | length | worth

// One figure in the table of grades.
data Cell { buyer: Text, grade: Text, column: Column }

spec fn Cell.in_rows(self, rows: [GradeTotal]) -> Int { rows.sum(row => @in_row(row)) }

spec fn Cell.in_row(self, row: GradeTotal) -> Int {
  if row.buyer != @buyer or row.grade != @grade { return 0 }
  match @column {
    :pieces => row.pieces
    :length => row.length.units
    :worth => row.worth.units
  }
}

spec fn Cell.in_plan(self, plan: Plan) -> Int { plan.segments.sum(segment => @share_of(segment)) }

spec fn Cell.share_of(self, segment: Segment) -> Int {
  sold = segment.offer else return 0
  if sold.buyer != @buyer or sold.grade.name != @grade { return 0 }
  match @column {
    :pieces => 1
    :length => segment.length()
    :worth => segment.worth()
  }
}

spec fn scrap_in(segment: Segment) -> Int {
  if segment.offer is none { segment.length() } else { 0 }
}

spec fn are_distinct(rows: [GradeTotal]) -> Bool {
  every i in 0..rows.size {
    every j in 0..i {
      rows[i].buyer != rows[j].buyer or rows[i].grade != rows[j].grade
    }
  }
}
