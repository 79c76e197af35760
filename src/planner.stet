// Finds the most valuable way to cut a roll.
//
// A roll can be cut at its *marks*, which are its whole meters. Its end is the last mark, whether
// or not that's a whole meter. The best way to cut from a mark onward is some first segment, and
// then the best way from where that ends. So the planner works back from the end of the roll.
//
// An order that has the roll's length left can't be overfilled, so it's like any other offer. One
// with less is *nearly full*, and the best way on from a mark then depends on how much that has
// been given. A cutting serves one nearly full order at most, so the planner tries each by itself.
part proofs/planner

import ../share/cloth { Cloth, Defect }
import ./cutting
import ./cutting {
  Centimeters, Left, Offer, Segment, is_begun, is_cutting, keeps_to_orders, sells_only,
}

// Of the ways that are worth the most, this takes those that give most to a nearly full order, and
// then one with the fewest cuts. Between offers that are as good, it takes the earlier.
pub fn best_cutting(cloth: Cloth, offers: [Offer], left: Left) -> List<Segment> {
  claim is_cutting(cloth, result) and sells_only(result, offers)
  claim keeps_to_orders(cloth, result, left)

  // No other sound way to cut the roll for these offers is worth more.
  claim every other: List<Segment> {
    if is_cutting(cloth, other)
        and sells_only(other, offers)
        and keeps_to_orders(cloth, other, left) {
      cutting.total(other) <= cutting.total(result)
    }
  }

  market = Market(cloth, without_nearly_full(cloth, offers, left))
  var best = best_with(market, none)
  proof is_allowed(cloth, offers, left, market, none, best.segments)
  for done, offer in offers {
    invariant best.is_sound(cloth) and sells_only(best.segments, offers)
    invariant keeps_to_orders(cloth, best.segments, left)
    invariant is_unbeaten(market, none, best.merit)
    invariant every i in 0..done {
      is_unbeaten(market, as_nearly_full(cloth, offers[i], left), best.merit)
    }

    nearly_full = as_nearly_full(cloth, offer, left)
    if nearly_full is none { continue }
    found = best_with(market, nearly_full)
    proof is_allowed(cloth, offers, left, market, nearly_full, found.segments)
    if found.merit > best.merit { best = found }
  }

  prove every other: List<Segment> {
    if is_cutting(cloth, other)
        and sells_only(other, offers)
        and keeps_to_orders(cloth, other, left) {
      cutting.total(other) * kurus_merit <= best.merit
    }
  } by {
    was_tried(cloth, offers, left, market, best.merit, other)
  }

  best.segments
}

// What the best offer for the whole roll in one piece comes to, in kuruş.
pub fn worth_uncut(cloth: Cloth, offers: [Offer], left: Left) -> Int {
  best_offer(without_nearly_full(cloth, offers, left), cloth.length.units, cloth.points()).1
}

fn last_mark(cloth: Cloth) -> Int { cloth.length.units.ceil_div(100) }
fn position(cloth: Cloth, mark: Int) -> Centimeters { min(mark * 100, cloth.length.units) }

// The offer for a nearly full order, and how many centimeters that has left.
data NearlyFull { offer: Offer, left: Int }

// This doesn't ask `cutting.is_nearly_full`, by which the planner is judged.
fn as_nearly_full(cloth: Cloth, offer: Offer, left: Left) -> NearlyFull? {
  centimeters = left.get((try offer.order).id) else 0
  if centimeters < cloth.length.units { NearlyFull { offer, left: centimeters } } else { none }
}

fn without_nearly_full(cloth: Cloth, offers: [Offer], left: Left) -> List<Offer> {
  offers.filter(offer => as_nearly_full(cloth, offer, left) is none)
}

// ## Comparing cuttings
// A cutting's *merit* is the sum of its segments'. It's one number, so that the innermost loop is
// quick. A kuruş outweighs all that a nearly full order could get, and that in turn outweighs all
// the cuts.

const kurus_merit = 10_000_000
const half_meter_merit = 1_000

// A segment saves a cut at each mark inside it.
fn merit_of(worth: Int, marks: Int) -> Int { worth * kurus_merit + marks - 1 }

// Only a roll's last piece can have a part of a meter, so any such part can count as a half.
fn NearlyFull.merit_of(self, length: Int, marks: Int) -> Int {
  merit_of(@offer.grade.worth(length), marks) + (length / 100 + marks) * half_meter_merit
}

// ## The search

// Every offer but those for nearly full orders. `worths[from][to - from]` is the most that they pay
// for the segment between those marks, which is worked out just once.
data Market { cloth: Cloth, tally: Tally, offers: List<Offer>, worths: List<List<Int>> }

fn Market.new(cloth: Cloth, take offers: List<Offer>) -> Market {
  claim result.cloth == cloth and result.offers == old offers and result.is_valid()

  (count, tally) = (last_mark(cloth) + 1, Tally(cloth))
  worths = List.filled_by(count, from => worths_from(cloth, offers, tally, from))
  Market { cloth, tally, offers, worths }
}

fn worths_from(cloth: Cloth, offers: [Offer], tally: Tally, from: Int) -> List<Int> {
  proved require tally.is_of(cloth) and 0 <= from <= last_mark(cloth)
  claim result.size == last_mark(cloth) + 1 - from
  claim every marks in 1..result.size { is_most(cloth, offers, from, from + marks, result[marks]) }

  var worths: List<Int> = [0]
  for to in from + 1..=last_mark(cloth) {
    invariant worths.size == to - from
    invariant every marks in 1..worths.size {
      is_most(cloth, offers, from, from + marks, worths[marks])
    }

    length = position(cloth, to) - position(cloth, from)
    worths.push(best_offer(offers, length, tally.points_between(cloth, from, to)).1)
  }

  worths
}

fn Market.length(self, from: Int, to: Int) -> Int { position(@cloth, to) - position(@cloth, from) }
fn Market.merit(self, from: Int, to: Int) -> Int { merit_of(@worths[from][to - from], to - from) }

// The nearly full order can take this segment if it has had fewer meters than this.
fn Market.room(self, nearly_full: NearlyFull, from: Int, to: Int) -> Int {
  proved require @is_valid() and 0 <= from < to <= last_mark(@cloth)
  claim every used in 0..=from {
    (used < result) == has_room(self, nearly_full, from, to, used)
  }

  length = @length(from, to)
  is_fit = length <= nearly_full.left
    and nearly_full.offer.grade.accepts(length, @tally.points_between(@cloth, from, to))
  if is_fit { (nearly_full.left - length) / 100 + 1 } else { 0 }
}

// `merits[mark][used]` is that of the best way on from the mark, once the nearly full order has
// had `used` meters.
type Merits = List<List<Int>>

fn row_size(nearly_full: NearlyFull?, mark: Int) -> Int {
  if nearly_full is some(it) and it.left > 0 { min(mark, it.left.ceil_div(100)) + 1 } else { 1 }
}

fn best_merits(market: Market, nearly_full: NearlyFull?) -> Merits {
  proved require market.is_valid()
  claim are_best_from(market, nearly_full, result, 0)

  last = last_mark(market.cloth)
  var merits = List.filled(last + 1, List<Int>())
  merits[last] = List.filled(row_size(nearly_full, last), 0)
  for mark in reverse 0..last {
    invariant are_best_from(market, nearly_full, merits, mark + 1)

    merits[mark] = best_row(market, nearly_full, merits, mark)
  }

  merits
}

// This uses the rows of the later marks.
fn best_row(market: Market, nearly_full: NearlyFull?, merits: Merits, from: Int) -> List<Int> {
  proved require market.is_valid() and 0 <= from < last_mark(market.cloth)
  proved require are_best_from(market, nearly_full, merits, from + 1)
  claim is_best_row(market, nearly_full, merits, from, merits.size, result)

  var row = List.filled(row_size(nearly_full, from), -1)
  for to in from + 1..merits.size {
    invariant is_best_row(market, nearly_full, merits, from, to, row)

    raise(edit row, merits[to][..row.size], market.merit(from, to))
    if nearly_full is some(it) {
      (count, marks) = (min(row.size, market.room(it, from, to)), to - from)
      if count > 0 {
        raise(
          edit row,
          merits[to][marks..marks + count],
          it.merit_of(market.length(from, to), marks),
        )
      }
    }
  }

  row
}

// Tries one first segment, whose merit is `gain`, for each amount that may have been used.
fn raise(edit row: [Int], rest: [Int], gain: Int) {
  claim every used in 0..row.size {
    row[used]
      == if used < rest.size { max((old row)[used], gain + rest[used]) } else { (old row)[used] }
  }

  for used, merit in rest { row[used] = max(row[used], gain + merit) }
}

data Found { segments: List<Segment>, merit: Int }

fn best_with(market: Market, nearly_full: NearlyFull?) -> Found {
  proved require market.is_valid() and market.leaves_out(nearly_full)
  claim result.is_sound(market.cloth) and is_within(market, nearly_full, result.segments)
  claim is_unbeaten(market, nearly_full, result.merit)

  merits = best_merits(market, nearly_full)
  var segments = List<Segment>(), mark = 0, used = 0
  while mark < last_mark(market.cloth) {
    invariant 0 <= mark <= last_mark(market.cloth)
      and has_used(market, nearly_full, segments, mark, used)
    invariant is_begun(market.cloth, segments, position(market.cloth, mark))
    invariant is_within(market, nearly_full, segments)
    invariant merits[0][0] - merits[mark][used]
      <= cutting.total(segments) * kurus_merit + mark * most_for_ties

    step = best_step(market, nearly_full, merits, mark, used)
    segments.push(Segment {
      from: position(market.cloth, mark),
      to: position(market.cloth, step.to),
      offer: step.offer,
    })

    (mark, used) = (step.to, step.used)
  }

  prove every other: List<Segment> {
    if is_cutting(market.cloth, other) and is_within(market, nearly_full, other) {
      cutting.total(other) * kurus_merit <= merits[0][0]
    }
  } by {
    none_is_better(market, nearly_full, merits, other, other.size)
  }

  Found { segments, merit: merits[0][0] }
}

// A segment up to the mark `to`, after which the nearly full order has had `used` meters.
data Step { to: Int, offer: Offer?, used: Int }

// Finds the first segment that `merits[from][used]` came from.
fn best_step(
  market: Market,
  nearly_full: NearlyFull?,
  merits: Merits,
  from: Int,
  used: Int,
) -> Step {
  proved require market.is_valid() and are_best_from(market, nearly_full, merits, 0)
  proved require 0 <= from < last_mark(market.cloth) and 0 <= used < row_size(nearly_full, from)
  claim is_possible(market, nearly_full, merits, from, used, result)

  best = merits[from][used]
  for to in from + 1..merits.size {
    invariant every tried in from + 1..to {
      not is_reached(market, nearly_full, merits, from, tried, used, best)
    }

    (length, marks) = (market.length(from, to), to - from)
    if nearly_full is some(it)
        and used < market.room(it, from, to)
        and it.merit_of(length, marks) + merits[to][used + marks] == best {
      return Step { to, offer: it.offer, used: used + marks }
    }

    if market.merit(from, to) + merits[to][used] == best {
      (index, _) =
        best_offer(market.offers, length, market.tally.points_between(market.cloth, from, to))
      return Step { to, offer: index.map(it => copy market.offers[it]), used }
    }
  }

  // Each merit came from one of those, so this is proved and not left to a guard.
  prove false
  never
}

// Returns the index of the offer that pays the most for a piece, and what it pays.
fn best_offer(offers: [Offer], length: Int, points: Int) -> (Int?, Int) {
  claim pays(offers, result.0, length, points, result.1)
  claim pays_at_most(offers, length, points, result.1)

  var best: Int? = none, most = 0
  for index, offer in offers {
    if offer.grade.accepts(length, points) and offer.grade.worth(length) > most {
      (best, most) = (index, offer.grade.worth(length))
    }
  }

  (best, most)
}

// The points before and after each mark, so that those between two marks take no counting.
data Tally { up_to: List<Int>, onward: List<Int>, total: Int }

fn Tally.new(cloth: Cloth) -> Tally {
  claim result.is_of(cloth)

  (count, end) = (last_mark(cloth) + 1, cloth.length.units)
  Tally {
    up_to: List.filled_by(count, mark => cloth.points_between(0, position(cloth, mark))),
    onward: List.filled_by(count, mark => cloth.points_between(position(cloth, mark), end)),
    total: cloth.points(),
  }
}

// A defect between the marks is in both lists, and any other is in just one.
fn Tally.points_between(self, cloth: Cloth, from: Int, to: Int) -> Int {
  proved require @is_of(cloth) and 0 <= from < to <= last_mark(cloth)
  claim result == cloth.points_between(position(cloth, from), position(cloth, to))

  proof points_add_up(cloth.defects, position(cloth, from), position(cloth, to), cloth.length.units)
  @up_to[to] + @onward[from] - @total
}
