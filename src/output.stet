// What the approved plans add up to, at the prices that they were approved at.
import fields
import server/backend { Now, User }
import ../share/units { Lira, Meters }
import ./access
import ./cutting { Segment }
import ./plan { Plan }
import ./state { State }

// A period reaches back from now, so it's the same in every time zone.
pub type Period = day | week | month | ever

table reach(period: Period) -> Duration? {
  :day   => 24h
  :week  => 168h
  :month => 720h
  :ever  => none
}

pub data GradeTotal {
  buyer: Text,
  grade: Text,
  pieces: Int = 0,
  length: Meters = 0,
  worth: Lira = 0,
}

pub GradeTotal is fields.Fields

// `gain` is how much more the rolls bring in than if each had been sold uncut.
pub data Output {
  rolls: Int = 0,
  length: Meters = 0,
  scrap: Meters = 0,
  worth: Lira = 0,
  gain: Lira = 0,
  grades: List<GradeTotal> = [],
}

export query totals(user: User, db: State, now: Now, period: Period) -> Output {
  add_up(access.approved_plans(db, user, since: reach(period).map(back => now - back)))
}

fn add_up(plans: [Plan]) -> Output {
  claim result.rolls == plans.size
  claim result.length.units == plans.sum(plan => plan.cloth.length.units)
  claim result.worth.units == plans.sum(plan => cutting.total(plan.segments))
  claim result.gain.units == result.worth.units - plans.sum(plan => plan.comparison.uncut)
  claim result.scrap.units == plans.sum(plan => plan.segments.sum(it => scrap_in(it)))

  // No cloth and no money goes missing between the figures and the rows.
  claim result.length.units == result.scrap.units + result.grades.sum(row => row.length.units)
  claim result.worth.units == result.grades.sum(row => row.worth.units)

  // A grade has one row, which has just the pieces that were sold under its name.
  claim are_distinct(result.grades)
  claim every cell: Cell { cell.in_rows(result.grades) == cell.in_plans(plans) }

  var output = Output {}
  for done, plan in plans {
    invariant output.length.units == output.scrap.units + output.grades.sum(row => row.length.units)
    invariant are_distinct(output.grades)
    invariant every cell: Cell { cell.in_rows(output.grades) == cell.in_plans(plans[..done]) }

    output.rolls += 1
    output.length += plan.cloth.length
    output.gain += Lira.units(cutting.worth(plan.segments) - plan.comparison.uncut)
    spec earlier = output
    for i, segment in plan.segments {
      invariant output.scrap.units + output.grades.sum(row => row.length.units)
        == earlier.length.units
          - plan.cloth.length.units
          + plan.segments[..i].sum(it => it.length())
      invariant are_distinct(output.grades)
      invariant every cell: Cell {
        cell.in_rows(output.grades)
          == cell.in_rows(earlier.grades) + plan.segments[..i].sum(it => cell.share_of(it))
      }

      output.add(segment)
    }
  }

  output
}

fn Output.add(edit self, segment: Segment) {
  claim @rolls == old @rolls and @length == old @length and @gain == old @gain
  claim @worth.units == (old @worth).units + segment.worth()
  claim @scrap.units == (old @scrap).units + scrap_in(segment)
  claim @grades.sum(row => row.worth.units)
    == (old @grades).sum(row => row.worth.units) + segment.worth()
  claim @grades.sum(row => row.length.units)
    == (old @grades).sum(row => row.length.units) + segment.length() - scrap_in(segment)
  claim if are_distinct(old @grades) { are_distinct(@grades) }
  claim every cell: Cell {
    cell.in_rows(@grades) == cell.in_rows(old @grades) + cell.share_of(segment)
  }

  (length, worth) = (Meters.units(segment.length()), Lira.units(segment.worth()))
  offer = segment.offer else {
    @scrap += length
    return
  }

  (buyer, grade) = (offer.buyer, offer.grade.name)
  index = @grades.find_where(it => it.buyer == buyer and it.grade == grade) else @grades.size
  if index == @grades.size { @grades.push(GradeTotal { buyer, grade }) }
  edit total = @grades[index]
  total.pieces += 1
  total.length += length
  total.worth += worth
  @worth += worth
}

// ## What the claims above are written in

type Column = pieces | length | worth

// One figure in the table of grades.
data Cell { buyer: Text, grade: Text, column: Column }

spec fn Cell.in_rows(self, rows: [GradeTotal]) -> Int { rows.sum(row => @in_row(row)) }

spec fn Cell.in_row(self, row: GradeTotal) -> Int {
  if row.buyer != @buyer or row.grade != @grade { return 0 }
  match @column {
    :pieces => row.pieces
    :length => row.length.units
    :worth => row.worth.units
  }
}

spec fn Cell.in_plans(self, plans: [Plan]) -> Int {
  plans.sum(plan => plan.segments.sum(segment => @share_of(segment)))
}

spec fn Cell.share_of(self, segment: Segment) -> Int {
  sold = segment.offer else return 0
  if sold.buyer != @buyer or sold.grade.name != @grade { return 0 }
  match @column {
    :pieces => 1
    :length => segment.length()
    :worth => segment.worth()
  }
}

spec fn scrap_in(segment: Segment) -> Int {
  if segment.offer is none { segment.length() } else { 0 }
}

spec fn are_distinct(rows: [GradeTotal]) -> Bool {
  every i in 0..rows.size {
    every j in 0..i {
      rows[i].buyer != rows[j].buyer or rows[i].grade != rows[j].grade
    }
  }
}
