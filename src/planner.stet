// Finds the most valuable way to cut a roll.
//
// A roll can be cut at its *marks*, which are its whole meters. Its end is the last mark, whether
// or not that's a whole meter. The best way to cut from a mark onward is some first segment, and
// then the best way from where that ends. So the planner works back from the end of the roll.
//
// An order that has the roll's length left can't be overfilled, so it's like any other offer. One
// with less is a *quota*, and the best way on from a mark then depends on how much of that has been
// used. A cutting serves one quota at most, so the planner tries each by itself.
part proofs/planner

import ../share/cloth { Cloth, Defect }
import ./cutting
import ./cutting {
  Centimeters, Left, Offer, Segment, is_begun, is_cutting, keeps_to_orders, sells_only,
}

// Of the ways that are worth the most, this takes those that give most to a quota, and then one
// with the fewest cuts. Between offers that are as good, it takes the earlier.
pub fn best_cutting(cloth: Cloth, offers: [Offer], left: Left) -> List<Segment> {
  claim is_cutting(cloth, result) and sells_only(result, offers)
  claim keeps_to_orders(cloth, result, left)

  // No other sound way to cut the roll for these offers is worth more.
  claim every other: List<Segment> {
    if is_cutting(cloth, other)
        and sells_only(other, offers)
        and keeps_to_orders(cloth, other, left) {
      cutting.total(other) <= cutting.total(result)
    }
  }

  market = Market(cloth, without_quotas(cloth, offers, left))
  var best = best_with(market, none)
  for offer in offers {
    quota = quota_of(cloth, offer, left) else continue
    found = best_with(market, quota)
    if found.merit > best.merit { best = found }
  }

  best.segments
}

// What the best offer for the whole roll in one piece comes to, in kuruş.
pub fn worth_uncut(cloth: Cloth, offers: [Offer], left: Left) -> Int {
  best_offer(without_quotas(cloth, offers, left), cloth.length.units, cloth.points()).1
}

fn last_mark(cloth: Cloth) -> Int { cloth.length.units.ceil_div(100) }
fn position(cloth: Cloth, mark: Int) -> Centimeters { min(mark * 100, cloth.length.units) }

data Quota { offer: Offer, left: Int }

fn quota_of(cloth: Cloth, offer: Offer, left: Left) -> Quota? {
  centimeters = left.get((try offer.order).id) else 0
  if centimeters < cloth.length.units { Quota { offer, left: centimeters } } else { none }
}

fn without_quotas(cloth: Cloth, offers: [Offer], left: Left) -> List<Offer> {
  offers.filter(offer => quota_of(cloth, offer, left) is none)
}

// ## Comparing cuttings
// A cutting's *merit* is the sum of its segments'. It's one number, so that the innermost loop is
// quick. A kuruş outweighs all that a quota could get, and that in turn outweighs all the cuts.

const kurus_merit = 10_000_000
const half_meter_merit = 1_000

// A segment saves a cut at each mark inside it.
fn merit_of(worth: Int, marks: Int) -> Int { worth * kurus_merit + marks - 1 }

// Only a roll's last piece can have a part of a meter, so any such part can count as a half.
fn Quota.merit_of(self, length: Int, marks: Int) -> Int {
  merit_of(@offer.grade.worth(length), marks) + (length / 100 + marks) * half_meter_merit
}

// ## The search

// The offers that have no quota. `worths[from][to - from]` is the most that they pay for the
// segment between those marks, which is worked out once for all the quotas.
data Market { cloth: Cloth, tally: Tally, offers: List<Offer>, worths: List<List<Int>> }

fn Market.new(cloth: Cloth, take offers: List<Offer>) -> Market {
  (count, tally) = (last_mark(cloth) + 1, Tally(cloth))
  worths = List.filled_by(count, from => List.filled_by(count - from, marks => {
    length = position(cloth, from + marks) - position(cloth, from)
    best_offer(offers, length, tally.points_between(from, from + marks)).1
  }))

  Market { cloth, tally, offers, worths }
}

fn Market.length(self, from: Int, to: Int) -> Int { position(@cloth, to) - position(@cloth, from) }
fn Market.merit(self, from: Int, to: Int) -> Int { merit_of(@worths[from][to - from], to - from) }

// The quota can take this segment if it has used fewer meters than this.
fn Market.room(self, quota: Quota, from: Int, to: Int) -> Int {
  length = @length(from, to)
  is_fit =
    length <= quota.left and quota.offer.grade.accepts(length, @tally.points_between(from, to))
  if is_fit { (quota.left - length) / 100 + 1 } else { 0 }
}

// `merits[mark][used]` is that of the best way on from the mark, once the quota has had `used`
// meters.
type Merits = List<List<Int>>

fn row_size(quota: Quota?, mark: Int) -> Int {
  if quota is some(it) and it.left > 0 { min(mark, it.left.ceil_div(100)) + 1 } else { 1 }
}

fn best_merits(market: Market, quota: Quota?) -> Merits {
  last = last_mark(market.cloth)
  var merits = List.filled(last + 1, List<Int>())
  merits[last] = List.filled(row_size(quota, last), 0)
  for mark in reverse 0..last { merits[mark] = best_row(market, quota, merits, mark) }
  merits
}

// This uses the rows of the later marks.
fn best_row(market: Market, quota: Quota?, merits: Merits, from: Int) -> List<Int> {
  var row = List.filled(row_size(quota, from), -1)
  for to in from + 1..merits.size {
    raise(edit row, merits[to][..row.size], market.merit(from, to))
    if quota is some(it) {
      (count, marks) = (min(row.size, market.room(it, from, to)), to - from)
      if count > 0 {
        raise(
          edit row,
          merits[to][marks..marks + count],
          it.merit_of(market.length(from, to), marks),
        )
      }
    }
  }

  row
}

// Tries one first segment, whose merit is `gain`, for each amount that may have been used.
fn raise(edit row: [Int], rest: [Int], gain: Int) {
  for used, merit in rest { row[used] = max(row[used], gain + merit) }
}

data Found { segments: List<Segment>, merit: Int }

fn best_with(market: Market, quota: Quota?) -> Found {
  merits = best_merits(market, quota)
  var segments = List<Segment>(), mark = 0, used = 0
  while mark < last_mark(market.cloth) {
    step = best_step(market, quota, merits, mark, used)
    segments.push(Segment {
      from: position(market.cloth, mark),
      to: position(market.cloth, step.to),
      offer: step.offer,
    })

    (mark, used) = (step.to, step.used)
  }

  Found { segments, merit: merits[0][0] }
}

// A segment up to the mark `to`, after which the quota has had `used` meters.
data Step { to: Int, offer: Offer?, used: Int }

// Finds the first segment that `merits[from][used]` came from.
fn best_step(market: Market, quota: Quota?, merits: Merits, from: Int, used: Int) -> Step {
  best = merits[from][used]
  for to in from + 1..merits.size {
    (length, marks) = (market.length(from, to), to - from)
    if quota is some(it)
        and used < market.room(it, from, to)
        and it.merit_of(length, marks) + merits[to][used + marks] == best {
      return Step { to, offer: it.offer, used: used + marks }
    }

    if market.merit(from, to) + merits[to][used] == best {
      (index, _) = best_offer(market.offers, length, market.tally.points_between(from, to))
      return Step { to, offer: index.map(it => copy market.offers[it]), used }
    }
  }

  panic("each merit comes from some step")
}

// Returns the index of the offer that pays the most for a piece, and what it pays.
fn best_offer(offers: [Offer], length: Int, points: Int) -> (Int?, Int) {
  claim pays(offers, result.0, length, points, result.1)
  claim pays_at_most(offers, length, points, result.1)

  var best: Int? = none, most = 0
  for index, offer in offers {
    if offer.grade.accepts(length, points) and offer.grade.worth(length) > most {
      (best, most) = (index, offer.grade.worth(length))
    }
  }

  (best, most)
}

// The points before and after each mark, so that those between two marks take no counting.
data Tally { up_to: List<Int>, onward: List<Int>, total: Int }

fn Tally.new(cloth: Cloth) -> Tally {
  claim result.is_of(cloth)

  (count, end) = (last_mark(cloth) + 1, cloth.length.units)
  Tally {
    up_to: List.filled_by(count, mark => cloth.points_between(0, position(cloth, mark))),
    onward: List.filled_by(count, mark => cloth.points_between(position(cloth, mark), end)),
    total: cloth.points(),
  }
}

// A defect between the marks is in both lists, and any other is in just one.
fn Tally.points_between(self, from: Int, to: Int) -> Int { @up_to[to] + @onward[from] - @total }
