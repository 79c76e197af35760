// Why no cutting is worth more than the planner's. None of this is compiled.
part of planner

// The offer with this index takes such a piece for `worth`, or else it's scrap.
spec fn pays(offers: [Offer], offer: Int?, length: Int, points: Int, worth: Int) -> Bool {
  index = offer else return worth == 0
  0 <= index < offers.size
    and offers[index].grade.accepts(length, points)
    and worth == offers[index].grade.worth(length)
}

spec fn pays_at_most(offers: [Offer], length: Int, points: Int, most: Int) -> Bool {
  most >= 0 and every offer in offers {
    if offer.grade.accepts(length, points) { offer.grade.worth(length) <= most }
  }
}

// No segment between these two marks is worth more than `most`.
spec fn is_at_most(cloth: Cloth, offers: [Offer], from: Int, to: Int, most: Int) -> Bool {
  (start, end) = (position(cloth, from), position(cloth, to))
  pays_at_most(offers, end - start, cloth.points_between(start, end), most)
}

// The step can be taken from this mark, and is worth what it says.
spec fn is_possible(cloth: Cloth, offers: [Offer], steps: [Step], from: Int, step: Step) -> Bool {
  (start, end) = (position(cloth, from), position(cloth, step.to))
  from < step.to < steps.size
    and pays(
      offers,
      step.offer,
      end - start,
      cloth.points_between(start, end),
      step.worth - steps[step.to].worth,
    )
}

// From `first` on, each mark's step is possible, and no other first segment would do better.
spec fn are_best_from(cloth: Cloth, offers: [Offer], steps: [Step], first: Int) -> Bool {
  last = last_mark(cloth)
  steps.size == last + 1
    and steps[last].worth == 0
    and (every from in first..last { is_possible(cloth, offers, steps, from, steps[from]) })
    and every from in first..last {
      every to in from + 1..steps.size {
        is_at_most(cloth, offers, from, to, steps[from].worth - steps[to].worth)
      }
    }
}

// However a roll's first `count` segments are cut, they and the best of the rest are worth no more
// than the best of the whole.
proof fn none_is_better(
  cloth: Cloth,
  offers: [Offer],
  steps: [Step],
  other: [Segment],
  count: Int,
) {
  require are_best_from(cloth, offers, steps, 0)
  require is_cutting(cloth, other) and sells_only(other, offers) and 0 <= count <= other.size
  claim cutting.total(other[..count]) + steps[(cutting.start_of(other, count) + 99) / 100].worth
    <= steps[0].worth

  // By induction: the last of those segments runs between two marks, so the planner tried it.
  if count > 0 {
    none_is_better(cloth, offers, steps, other, count - 1)
    segment = other[count - 1]
    (from, to) = ((segment.from + 99) / 100, (segment.to + 99) / 100)

    prove 0 <= from < to <= last_mark(cloth)
  }
}

spec fn Tally.is_of(self, cloth: Cloth) -> Bool {
  @up_to.size == last_mark(cloth) + 1
    and @onward.size == @up_to.size
    and @total == cloth.points()
    and every mark in 0..@up_to.size {
      @up_to[mark] == cloth.points_between(0, position(cloth, mark))
        and @onward[mark] == cloth.points_between(position(cloth, mark), cloth.length.units)
    }
}

proof fn points_add_up(defects: [Defect], from: Int, to: Int, end: Int) {
  require 0 <= from < to <= end and every defect in defects { defect.end.units <= end }
  claim defects.sum(defect => defect.points_between(from, to))
      + defects.sum(defect => defect.points)
    == defects.sum(defect => defect.points_between(0, to))
      + defects.sum(defect => defect.points_between(from, end))

  if defects.size > 0 { points_add_up(defects[..defects.size - 1], from, to, end) }
}
