// Why no cutting is worth more than the planner's. None of this is compiled.
part of planner

// The offer with this index takes such a piece for `worth`, or else it's scrap.
spec fn pays(offers: [Offer], offer: Int?, length: Int, points: Int, worth: Int) -> Bool {
  index = offer else return worth == 0
  0 <= index < offers.size
    and offers[index].grade.accepts(length, points)
    and worth == offers[index].grade.worth(length)
}

spec fn pays_at_most(offers: [Offer], length: Int, points: Int, most: Int) -> Bool {
  most >= 0 and every offer in offers {
    if offer.grade.accepts(length, points) { offer.grade.worth(length) <= most }
  }
}

spec fn Market.is_valid(self) -> Bool {
  count = last_mark(@cloth) + 1
  @tally.is_of(@cloth) and @worths.size == count and every from in 0..count {
    @worths[from].size == count - from and every marks in 1..count - from {
      is_most(@cloth, @offers, from, from + marks, @worths[from][marks])
    }
  }
}

// This is the most that the segment between these marks fetches.
spec fn is_most(cloth: Cloth, offers: [Offer], from: Int, to: Int, worth: Int) -> Bool {
  (start, end) = (position(cloth, from), position(cloth, to))
  (length, points) = (end - start, cloth.points_between(start, end))
  pays_at_most(offers, length, points, worth)
    and (worth == 0 or any index in 0..offers.size { pays(offers, index, length, points, worth) })
}

// None of the market's offers is for the nearly full order.
spec fn Market.leaves_out(self, nearly_full: NearlyFull?) -> Bool {
  if nearly_full is none { return true }
  name = nearly_full?.offer.order else return false
  every offer in @offers { offer.order?.id != name.id }
}

// ## The table of merits

// The merit of selling the segment between these marks in the market, and the best of the rest.
spec fn by_market(market: Market, merits: Merits, from: Int, to: Int, used: Int) -> Int {
  market.worths[from][to - from] * kurus_merit + to - from - 1 + merits[to][used]
}

// The same if it goes to the nearly full order.
spec fn by_nearly_full(
  market: Market,
  nearly_full: NearlyFull,
  merits: Merits,
  from: Int,
  to: Int,
  used: Int,
) -> Int {
  (length, marks) = (market.length(from, to), to - from)
  nearly_full.offer.grade.worth(length) * kurus_merit
    + marks
    - 1
    + (length / 100 + marks) * half_meter_merit
    + merits[to][used + marks]
}

spec fn has_room(market: Market, nearly_full: NearlyFull, from: Int, to: Int, used: Int) -> Bool {
  (start, end) = (position(market.cloth, from), position(market.cloth, to))
  used * 100 + end - start <= nearly_full.left
    and nearly_full.offer.grade.accepts(end - start, market.cloth.points_between(start, end))
}

// Neither way to sell this first segment has more merit.
spec fn is_at_most(
  market: Market,
  nearly_full: NearlyFull?,
  merits: Merits,
  from: Int,
  to: Int,
  used: Int,
  merit: Int,
) -> Bool {
  by_market(market, merits, from, to, used) <= merit
    and if nearly_full is some(it) and has_room(market, it, from, to, used) {
      by_nearly_full(market, it, merits, from, to, used) <= merit
    }
}

// One of the two has just this much.
spec fn is_reached(
  market: Market,
  nearly_full: NearlyFull?,
  merits: Merits,
  from: Int,
  to: Int,
  used: Int,
  merit: Int,
) -> Bool {
  by_market(market, merits, from, to, used) == merit
    or (nearly_full is some(it)
      and has_room(market, it, from, to, used)
      and by_nearly_full(market, it, merits, from, to, used) == merit)
}

// The row has the merits of the best first segments that stop before the mark `end`.
spec fn is_best_row(
  market: Market,
  nearly_full: NearlyFull?,
  merits: Merits,
  from: Int,
  end: Int,
  row: [Int],
) -> Bool {
  row.size == row_size(nearly_full, from)
    and (every to in from + 1..end {
      every used in 0..row.size {
        is_at_most(market, nearly_full, merits, from, to, used, row[used])
      }
    })
    and every used in 0..row.size {
      if end == from + 1 {
        row[used] == -1
      } else {
        row[used] >= 0 and any to in from + 1..end {
          is_reached(market, nearly_full, merits, from, to, used, row[used])
        }
      }
    }
}

spec fn are_best_from(
  market: Market,
  nearly_full: NearlyFull?,
  merits: Merits,
  first: Int,
) -> Bool {
  last = last_mark(market.cloth)
  merits.size == last + 1
    and merits[last].size == row_size(nearly_full, last)
    and (every used in 0..merits[last].size { merits[last][used] == 0 })
    and every from in first..last {
      is_best_row(market, nearly_full, merits, from, merits.size, merits[from])
    }
}

// ## Cuttings for one nearly full order

// The centimeters that these segments give to the nearly full order.
spec fn taken(nearly_full: NearlyFull?, segments: [Segment]) -> Int {
  if nearly_full is some(it) and it.offer.order is some(name) {
    cutting.given(segments, name.id)
  } else {
    0
  }
}

// The segments sell only to the market and the nearly full order, which isn't overfilled.
spec fn is_within(market: Market, nearly_full: NearlyFull?, segments: [Segment]) -> Bool {
  taken(nearly_full, segments) <= max(nearly_full?.left else 0, 0) and every segment in segments {
    if segment.offer is some(sold) { market.offers.has(sold) or sold == nearly_full?.offer }
  }
}

// `used` is the place in the mark's row for a cutting that has begun with these segments.
spec fn has_used(
  market: Market,
  nearly_full: NearlyFull?,
  segments: [Segment],
  mark: Int,
  used: Int,
) -> Bool {
  0 <= used < row_size(nearly_full, mark)
    and used == (taken(nearly_full, segments) + 99) / 100
    and (mark == last_mark(market.cloth) or taken(nearly_full, segments) == used * 100)
}

spec fn is_unbeaten(market: Market, nearly_full: NearlyFull?, merit: Int) -> Bool {
  every other: List<Segment> {
    if is_cutting(market.cloth, other) and is_within(market, nearly_full, other) {
      cutting.total(other) * kurus_merit <= merit
    }
  }
}

// The most merit that a meter can have besides its worth.
const most_for_ties = 2 * half_meter_merit + 1

// What breaks ties adds less than a kuruş.
spec fn Found.is_sound(self, cloth: Cloth) -> Bool {
  is_cutting(cloth, @segments) and @merit < (cutting.total(@segments) + 1) * kurus_merit
}

// The step can be taken from this mark, and is worth enough to account for the mark's merit.
spec fn is_possible(
  market: Market,
  nearly_full: NearlyFull?,
  merits: Merits,
  from: Int,
  used: Int,
  step: Step,
) -> Bool {
  if not (from < step.to < merits.size) { return false }
  (start, end) = (position(market.cloth, from), position(market.cloth, step.to))
  segment = Segment { from: start, to: end, offer: step.offer }
  is_for_market = step.used == used and if step.offer is some(sold) { market.offers.has(sold) }
  is_for_nearly_full = nearly_full is some(it)
    and step.offer == it.offer
    and step.used == used + step.to - from
    and used * 100 + end - start <= it.left
  segment.is_sound(market.cloth)
    and (is_for_market or is_for_nearly_full)
    and merits[from][used] - merits[step.to][step.used]
      <= segment.worth() * kurus_merit + (step.to - from) * most_for_ties
}

// However a roll's first `count` segments are cut, they and the best of the rest have no more merit
// than the best of the whole.
proof fn none_is_better(
  market: Market,
  nearly_full: NearlyFull?,
  merits: Merits,
  other: [Segment],
  count: Int,
) {
  require market.is_valid()
    and market.leaves_out(nearly_full)
    and are_best_from(market, nearly_full, merits, 0)
  require is_cutting(market.cloth, other) and 0 <= count <= other.size
  require is_within(market, nearly_full, other[..count])

  spec mark = (cutting.start_of(other, count) + 99) / 100
  spec used = (taken(nearly_full, other[..count]) + 99) / 100
  claim has_used(market, nearly_full, other[..count], mark, used)
  claim cutting.total(other[..count]) * kurus_merit + merits[mark][used] <= merits[0][0]

  // By induction: the last of those segments runs between two marks, so the planner tried it.
  if count > 0 {
    none_is_better(market, nearly_full, merits, other, count - 1)
    segment = other[count - 1]
    (from, earlier) =
      ((segment.from + 99) / 100, (taken(nearly_full, other[..count - 1]) + 99) / 100)
    prove 0 <= from < mark <= last_mark(market.cloth)
    prove is_at_most(market, nearly_full, merits, from, mark, earlier, merits[from][earlier])
  }
}

// ## From one nearly full order to all the orders

// A cutting for the market and one nearly full order keeps to every order.
proof fn is_allowed(
  cloth: Cloth,
  offers: [Offer],
  left: Left,
  market: Market,
  nearly_full: NearlyFull?,
  segments: [Segment],
) {
  require market.offers == without_nearly_full(cloth, offers, left)
  require if nearly_full is some(it) {
    offers.has(it.offer) and nearly_full == as_nearly_full(cloth, it.offer, left)
  }

  require is_cutting(cloth, segments) and is_within(market, nearly_full, segments)
  claim sells_only(segments, offers) and keeps_to_orders(cloth, segments, left)

  prove every i in 0..segments.size {
    if segments[i].offer?.order is some(name) {
      0 < cutting.given(segments, name.id) <= cloth.length.units
    }
  } by {
    if segments[i].offer?.order is some(name) {
      given_is_on_roll(cloth, segments, name.id, i, segments.size)
    }
  }
}

proof fn given_is_on_roll(cloth: Cloth, segments: [Segment], id: Str, index: Int, count: Int) {
  require is_cutting(cloth, segments) and 0 <= count <= segments.size
  claim 0 <= cutting.given(segments[..count], id) <= cutting.start_of(segments, count)
  claim if 0 <= index < count {
    segments[index].length_for(id) <= cutting.given(segments[..count], id)
  }

  if count > 0 { given_is_on_roll(cloth, segments, id, index, count - 1) }
}

// A cutting that keeps to the orders is one for the market and at most one nearly full order.
proof fn was_tried(
  cloth: Cloth,
  offers: [Offer],
  left: Left,
  market: Market,
  merit: Int,
  other: [Segment],
) {
  require market.cloth == cloth and market.offers == without_nearly_full(cloth, offers, left)
  require is_unbeaten(market, none, merit)
  require every i in 0..offers.size {
    is_unbeaten(market, as_nearly_full(cloth, offers[i], left), merit)
  }

  require is_cutting(cloth, other)
    and sells_only(other, offers)
    and keeps_to_orders(cloth, other, left)
  claim cutting.total(other) * kurus_merit <= merit

  found =
    other.find_where(it => it.offer is some(sold) and cutting.is_nearly_full(sold, cloth, left))
  if found is some(index) and other[index].offer is some(sold) {
    prove is_within(market, as_nearly_full(cloth, sold, left), other)
    prove is_unbeaten(market, as_nearly_full(cloth, sold, left), merit)
  } else {
    prove is_within(market, none, other)
  }
}

// ## Counting points

spec fn Tally.is_of(self, cloth: Cloth) -> Bool {
  @up_to.size == last_mark(cloth) + 1
    and @onward.size == @up_to.size
    and @total == cloth.points()
    and every mark in 0..@up_to.size {
      @up_to[mark] == cloth.points_between(0, position(cloth, mark))
        and @onward[mark] == cloth.points_between(position(cloth, mark), cloth.length.units)
    }
}

proof fn points_add_up(defects: [Defect], from: Int, to: Int, end: Int) {
  require 0 <= from < to <= end and every defect in defects { defect.end.units <= end }
  claim defects.sum(defect => defect.points_between(from, to))
      + defects.sum(defect => defect.points)
    == defects.sum(defect => defect.points_between(0, to))
      + defects.sum(defect => defect.points_between(from, end))

  if defects.size > 0 { points_add_up(defects[..defects.size - 1], from, to, end) }
}
