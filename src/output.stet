// What the approved plans add up to, at the prices that they were approved at.
import fields
import server/backend { Now, User }
import ../share/units { Lira, Meters }
import ./access
import ./cutting { Segment }
import ./state { State }

// A period reaches back from now, so it's the same in every time zone.
pub type Period = day | week | month | ever

table reach(period: Period) -> Duration? {
  :day   => 24h
  :week  => 168h
  :month => 720h
  :ever  => none
}

pub data GradeTotal {
  buyer: Text,
  grade: Text,
  pieces: Int = 0,
  length: Meters = 0,
  worth: Lira = 0,
}

pub GradeTotal is fields.Fields

// `gain` is how much more the rolls bring in than if each had been sold uncut.
pub data Output {
  rolls: Int = 0,
  length: Meters = 0,
  scrap: Meters = 0,
  worth: Lira = 0,
  gain: Lira = 0,
  grades: List<GradeTotal> = [],
}

export query totals(user: User, db: State, now: Now, period: Period) -> Output {
  var output = Output {}
  for plan in access.approved_plans(db, user, since: reach(period).map(back => now - back)) {
    output.rolls += 1
    output.length += plan.cloth.length
    output.gain += Lira.units(cutting.worth(plan.segments) - plan.comparison.uncut)
    for segment in plan.segments { output.add(segment) }
  }

  output
}

fn Output.add(edit self, segment: Segment) {
  (length, worth) = (Meters.units(segment.length()), Lira.units(segment.worth()))
  offer = segment.offer else {
    @scrap += length
    return
  }

  (buyer, grade) = (offer.buyer, offer.grade.name)
  index = @grades.find_where(it => it.buyer == buyer and it.grade == grade) else @grades.size
  if index == @grades.size { @grades.push(GradeTotal { buyer, grade }) }
  edit total = @grades[index]
  total.pieces += 1
  total.length += length
  total.worth += worth
  @worth += worth
}
