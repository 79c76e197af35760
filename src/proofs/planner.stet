// Why no cutting is worth more than the planner's. None of this is compiled.
part of planner

// The offer with this index takes such a piece for `worth`, or else it's scrap.
spec fn pays(offers: [Offer], offer: Int?, length: Int, points: Int, worth: Int) -> Bool {
  index = offer else return worth == 0
  0 <= index < offers.size
    and offers[index].grade.accepts(length, points)
    and worth == offers[index].grade.worth(length)
}

spec fn pays_at_most(offers: [Offer], length: Int, points: Int, most: Int) -> Bool {
  most >= 0 and every offer in offers {
    if offer.grade.accepts(length, points) { offer.grade.worth(length) <= most }
  }
}

spec fn Tally.is_of(self, cloth: Cloth) -> Bool {
  @up_to.size == last_mark(cloth) + 1
    and @onward.size == @up_to.size
    and @total == cloth.points()
    and every mark in 0..@up_to.size {
      @up_to[mark] == cloth.points_between(0, position(cloth, mark))
        and @onward[mark] == cloth.points_between(position(cloth, mark), cloth.length.units)
    }
}

proof fn points_add_up(defects: [Defect], from: Int, to: Int, end: Int) {
  require 0 <= from < to <= end and every defect in defects { defect.end.units <= end }
  claim defects.sum(defect => defect.points_between(from, to))
      + defects.sum(defect => defect.points)
    == defects.sum(defect => defect.points_between(0, to))
      + defects.sum(defect => defect.points_between(from, end))

  if defects.size > 0 { points_add_up(defects[..defects.size - 1], from, to, end) }
}
