// Finds the most valuable way to cut a roll.
//
// A roll can be cut at its *marks*, which are its whole meters. Its end is the last mark, whether
// or not that's a whole meter. The best way to cut from a mark onward is some first segment, and
// then the best way from where that ends. So the planner works back from the end of the roll.
import ../share/cloth { Cloth }
import ./cutting { Centimeters, Offer, Segment }

// Of the ways that are worth the most, this gives one with the fewest cuts.
pub fn best_cutting(cloth: Cloth, offers: [Offer]) -> List<Segment> {
  steps = best_steps(cloth, offers)
  var segments = List<Segment>(), mark = 0
  while mark < last_mark(cloth) {
    step = steps[mark]
    segments.push(Segment {
      from: position(cloth, mark),
      to: position(cloth, step.to),
      offer: if step.offer is some(index) { offers[index] } else { none },
    })

    mark = step.to
  }

  segments
}

fn last_mark(cloth: Cloth) -> Int { cloth.length.units.ceil_div(100) }
fn position(cloth: Cloth, mark: Int) -> Centimeters { min(mark * 100, cloth.length.units) }

// The best way to go on from a mark: a segment up to the mark `to`, sold under the offer with that
// index. `worth` and `segment_count` are for all the rest of the roll.
data Step { to: Int, offer: Int?, worth: Int, segment_count: Int }

fn Step.beats(self, other: Step) -> Bool {
  @worth > other.worth or (@worth == other.worth and @segment_count < other.segment_count)
}

// Returns a step for each mark.
fn best_steps(cloth: Cloth, offers: [Offer]) -> List<Step> {
  (last, tally) = (last_mark(cloth), Tally(cloth))
  var steps = List.filled(last + 1, Step { to: last, offer: none, worth: 0, segment_count: 0 })
  for mark in reverse 0..last { steps[mark] = best_step(cloth, offers, tally, steps, mark) }
  steps
}

// This uses the steps of the later marks.
fn best_step(cloth: Cloth, offers: [Offer], tally: Tally, steps: [Step], from: Int) -> Step {
  var best = Step { to: last_mark(cloth), offer: none, worth: 0, segment_count: 1 }
  for to in from + 1..steps.size {
    length = position(cloth, to) - position(cloth, from)
    (offer, worth) = best_offer(offers, length, tally.points_between(from, to))
    rest = steps[to]
    step = Step { to, offer, worth: worth + rest.worth, segment_count: 1 + rest.segment_count }
    if step.beats(best) { best = step }
  }

  best
}

// Returns the index of the offer that pays the most for a piece, and what it pays.
fn best_offer(offers: [Offer], length: Int, points: Int) -> (Int?, Int) {
  var best: Int? = none, most = 0
  for index, offer in offers {
    if offer.grade.accepts(length, points) and offer.grade.worth(length) > most {
      (best, most) = (index, offer.grade.worth(length))
    }
  }

  (best, most)
}

// The points before and after each mark, so that those between two marks take no counting.
data Tally { up_to: List<Int>, onward: List<Int>, total: Int }

fn Tally.new(cloth: Cloth) -> Tally {
  (count, end) = (last_mark(cloth) + 1, cloth.length.units)
  Tally {
    up_to: List.filled_by(count, mark => cloth.points_between(0, position(cloth, mark))),
    onward: List.filled_by(count, mark => cloth.points_between(position(cloth, mark), end)),
    total: cloth.points(),
  }
}

// A defect between the marks is in both lists, and any other is in just one.
fn Tally.points_between(self, from: Int, to: Int) -> Int { @up_to[to] + @onward[from] - @total }
