// Finds the most valuable way to cut a roll.
//
// A roll can be cut at its *marks*, which are its whole meters. Its end is the last mark, whether
// or not that's a whole meter. The best way to cut from a mark onward is some first segment, and
// then the best way from where that ends. So the planner works back from the end of the roll.
part proofs/planner

import ../share/cloth { Cloth, Defect }
import ./cutting
import ./cutting { Centimeters, Offer, Segment, is_begun, is_cutting, sells_only }

// Of the ways that are worth the most, this gives one with the fewest cuts.
pub fn best_cutting(cloth: Cloth, offers: [Offer]) -> List<Segment> {
  claim is_cutting(cloth, result) and sells_only(result, offers)

  // No other sound way to cut the roll for these offers is worth more.
  claim every other: List<Segment> {
    if is_cutting(cloth, other) and sells_only(other, offers) {
      cutting.total(other) <= cutting.total(result)
    }
  }

  steps = best_steps(cloth, offers)
  var segments = List<Segment>(), mark = 0
  while mark < last_mark(cloth) {
    invariant 0 <= mark <= last_mark(cloth)
    invariant is_begun(cloth, segments, position(cloth, mark)) and sells_only(segments, offers)
    invariant cutting.total(segments) + steps[mark].worth == steps[0].worth

    step = steps[mark]
    prove is_possible(cloth, offers, steps, mark, step)
    segments.push(Segment {
      from: position(cloth, mark),
      to: position(cloth, step.to),
      offer: if step.offer is some(index) { offers[index] } else { none },
    })

    mark = step.to
  }

  prove every other: List<Segment> {
    if is_cutting(cloth, other) and sells_only(other, offers) {
      cutting.total(other) <= steps[0].worth
    }
  } by {
    none_is_better(cloth, offers, steps, other, other.size)
  }

  segments
}

// What the best offer for the whole roll in one piece comes to, in kuruş.
pub fn worth_uncut(cloth: Cloth, offers: [Offer]) -> Int {
  best_offer(offers, cloth.length.units, cloth.points()).1
}

fn last_mark(cloth: Cloth) -> Int { cloth.length.units.ceil_div(100) }
fn position(cloth: Cloth, mark: Int) -> Centimeters { min(mark * 100, cloth.length.units) }

// The best way to go on from a mark: a segment up to the mark `to`, sold under the offer with that
// index. `worth` and `segment_count` are for all the rest of the roll.
data Step { to: Int, offer: Int?, worth: Int, segment_count: Int }

fn Step.beats(self, other: Step) -> Bool {
  @worth > other.worth or (@worth == other.worth and @segment_count < other.segment_count)
}

// Returns a step for each mark.
fn best_steps(cloth: Cloth, offers: [Offer]) -> List<Step> {
  claim are_best_from(cloth, offers, result, 0)

  (last, tally) = (last_mark(cloth), Tally(cloth))
  var steps = List.filled(last + 1, Step { to: last, offer: none, worth: 0, segment_count: 0 })
  for mark in reverse 0..last {
    invariant are_best_from(cloth, offers, steps, mark + 1)

    steps[mark] = best_step(cloth, offers, tally, steps, mark)
  }

  steps
}

// This uses the steps of the later marks.
fn best_step(cloth: Cloth, offers: [Offer], tally: Tally, steps: [Step], from: Int) -> Step {
  proved require tally.is_of(cloth) and 0 <= from < last_mark(cloth)
  proved require steps.size == last_mark(cloth) + 1 and steps[last_mark(cloth)].worth == 0
  claim is_possible(cloth, offers, steps, from, result)
  claim every to in from + 1..steps.size {
    is_at_most(cloth, offers, from, to, result.worth - steps[to].worth)
  }

  var best = Step { to: last_mark(cloth), offer: none, worth: 0, segment_count: 1 }
  for to in from + 1..steps.size {
    invariant is_possible(cloth, offers, steps, from, best)
    invariant every tried in from + 1..to {
      is_at_most(cloth, offers, from, tried, best.worth - steps[tried].worth)
    }

    proof points_add_up(
      cloth.defects,
      position(cloth, from),
      position(cloth, to),
      cloth.length.units,
    )
    length = position(cloth, to) - position(cloth, from)
    (offer, worth) = best_offer(offers, length, tally.points_between(from, to))
    rest = steps[to]
    step = Step { to, offer, worth: worth + rest.worth, segment_count: 1 + rest.segment_count }
    if step.beats(best) { best = step }
  }

  best
}

// Returns the index of the offer that pays the most for a piece, and what it pays.
fn best_offer(offers: [Offer], length: Int, points: Int) -> (Int?, Int) {
  claim pays(offers, result.0, length, points, result.1)
  claim pays_at_most(offers, length, points, result.1)

  var best: Int? = none, most = 0
  for index, offer in offers {
    if offer.grade.accepts(length, points) and offer.grade.worth(length) > most {
      (best, most) = (index, offer.grade.worth(length))
    }
  }

  (best, most)
}

// The points before and after each mark, so that those between two marks take no counting.
data Tally { up_to: List<Int>, onward: List<Int>, total: Int }

fn Tally.new(cloth: Cloth) -> Tally {
  claim result.is_of(cloth)

  (count, end) = (last_mark(cloth) + 1, cloth.length.units)
  Tally {
    up_to: List.filled_by(count, mark => cloth.points_between(0, position(cloth, mark))),
    onward: List.filled_by(count, mark => cloth.points_between(position(cloth, mark), end)),
    total: cloth.points(),
  }
}

// A defect between the marks is in both lists, and any other is in just one.
fn Tally.points_between(self, from: Int, to: Int) -> Int { @up_to[to] + @onward[from] - @total }
