import ../share/cloth { Defect, Points, defect }
import ../share/units { Lira, Meters, PointsPerMeter }
import ./cutting { OrderName, offer, piece, scrap }

const first = offer(10, 0.1, 100)
const seconds = offer(4, 0.5, 40)

fn freely(cloth: Cloth, offers: [Offer]) -> List<Segment> { best_cutting(cloth, offers, Map()) }

test "a clean roll is sold whole at the best price, to its exact end" {
  expect freely(Cloth { length: 52.4 }, [seconds, first]) == [piece(0, 52_40, first)]
}

test "a roll that nobody would take is all scrap" {
  expect freely(Cloth { length: 30 }, []) == [scrap(0, 30_00)]
  expect freely(Cloth { length: 3.99 }, [first, seconds]) == [scrap(0, 3_99)]
  expect freely(Cloth { length: 0.01 }, [first]) == [scrap(0, 1)]
}

test "a bad patch is cut out, and the cloth on each side is graded by itself" {
  cloth = Cloth {
    length: 30.5,
    defects: [defect(12.2, 12.8, 4), defect(13.1, 13.1, 4), defect(27, 28, 1)],
  }

  expect freely(cloth, [first, seconds])
    == [piece(0, 12_00, first), scrap(12_00, 14_00), piece(14_00, 30_50, first)]
}

test "a long piece can carry a defect that a short one couldn't" {
  cloth = Cloth { length: 40, defects: [defect(20.5, 20.5, 4)] }
  expect freely(cloth, [first]) == [piece(0, 40_00, first)]
}

test "good cloth is given up to make a bad patch long enough to sell" {
  // Scrapping the two meters would give 2,800. Four meters at 90 and 26 at 100 give 2,960.
  tolerant = offer(4, 1, 90)
  cloth = Cloth { length: 30, defects: [defect(14.5, 15.5, 4)] }
  expect cutting.worth(freely(cloth, [first, tolerant])) == 2_960_00
}

test "cutting through a defect doesn't share out its points" {
  // The first half would pass with two of the stain's points, but has to take all four.
  cloth = Cloth { length: 20, defects: [defect(9.5, 10.5, 4), defect(15, 15, 2)] }
  expect freely(cloth, [offer(10, 0.2, 100)]) == [scrap(0, 20_00)]
}

// ## Orders

fn ordered(number: Str, terms: Offer) -> Offer {
  Offer { ..terms, order: OrderName { id: number, number } }
}

const e1 = ordered("E-1", offer(10, 0.1, 120))
const e2 = ordered("E-2", offer(10, 0.1, 120))
const any_length = offer(1, 1, 40)

// Each of the first offers is an order with this many centimeters left.
fn with_left(cloth: Cloth, offers: [Offer], centimeters: [Int]) -> List<Segment> {
  var left = Map<Text, Int>()
  for i, amount in centimeters { left[offers[i].order?.id else ""] = amount }
  best_cutting(cloth, offers, left)
}

test "an order is filled to the centimeter, and never beyond" {
  (cloth, offers) = (Cloth { length: 52.4 }, [e1, any_length])
  expect with_left(cloth, offers, [52_40]) == [piece(0, 52_40, e1)]
  expect with_left(cloth, offers, [52_39]) == [piece(0, 52_00, e1), scrap(52_00, 52_40)]
  expect with_left(cloth, offers, [each(51_40, 51_50)])
    == [piece(0, 1_00, any_length), piece(1_00, 52_40, e1)]
  expect with_left(cloth, offers, [each(0, 9_99)]) == [piece(0, 52_40, any_length)]
}

test "a tie goes to a nearly full order, then to fewer cuts, and then to the earlier offer" {
  (cloth, free) = (Cloth { length: 60 }, offer(10, 0.1, 120))
  expect with_left(cloth, [e1, e2, free], [500_00, 20_00])
    == [piece(0, 20_00, e2), piece(20_00, 60_00, e1)]
  expect with_left(cloth, [e1, e2, free], [19_00, 20_00])
    == [piece(0, 20_00, e2), piece(20_00, 60_00, free)]
  expect with_left(cloth, [e1, e2, free], [20_00, 20_00])
    == [piece(0, 20_00, e1), piece(20_00, 60_00, free)]
  expect with_left(cloth, [e1, e2, free], [60_00, 500_00]) == [piece(0, 60_00, e1)]
}

test "the dearest order on the longest roll is worked out exactly" {
  dearest = ordered("E-1", offer(0.01, 0, 1_000_000))
  next = offer(0.01, 0, 999_999.99)
  expect with_left(Cloth { length: 1_000 }, [dearest, next], [3_00])
    == [piece(0, 3_00, dearest), piece(3_00, 1_000_00, next)]
}

// ## Against a model that tries every way to cut a short roll

type Small = Int where 0 <= it <= 40

data Flaw { start: Small, size: Small, points: Points }
data Bid { min_length: Small, limit: Small, price: Small }

// Positions are in quarters of a meter, so that they often fall exactly on a cut.
fn cloth_from(quarters: Small, flaws: [Flaw]) -> Cloth {
  length = 25 * (1 + quarters % 36)
  var defects = List<Defect>()
  for flaw in flaws[..min(flaws.size, 6)] {
    start = min(25 * flaw.start, length)
    end = min(start + 25 * (flaw.size % 7), length)
    defects.push(defect(Meters.units(start), Meters.units(end), flaw.points))
  }

  Cloth { length: Meters.units(length), defects }
}

fn offer_from(bid: Bid) -> Offer {
  offer(
    Meters.units(50 * (1 + bid.min_length % 9)),
    PointsPerMeter.units(5 * bid.limit),
    Lira.units(1 + 37 * bid.price),
  )
}

// This shares no arithmetic with the planner, on purpose.
fn model_accepts(cloth: Cloth, sold: Offer, from: Int, to: Int) -> Bool {
  var points = 0
  for found in cloth.defects {
    (start, end) = (found.start.units, found.end.units)
    shared = min(end, to) - max(start, from)
    if shared > 0 or (shared == 0 and start == end) { points += found.points }
  }

  is_clean_enough = points * 10_000 <= sold.grade.max_points_per_meter.units * (to - from)
  is_clean_enough and to - from >= sold.grade.min_length.units
}

fn model_worth(cloth: Cloth, offers: [Offer], from: Int, to: Int) -> Int {
  var most = 0
  for sold in offers {
    if model_accepts(cloth, sold, from, to) {
      most = max(most, sold.grade.price.units * (to - from) / 100)
    }
  }

  most
}

// Returns the greatest worth, and the fewest segments that give it.
fn model(cloth: Cloth, offers: [Offer]) -> (Int, Int) {
  length = cloth.length.units
  places = (length - 1) / 100
  var best = (-1, 0)
  for cuts in 0..1 << places {
    var worth = 0, count = 1, from = 0
    for place in 0..places {
      if (cuts >> place) & 1 == 0 { continue }
      worth += model_worth(cloth, offers, from, (place + 1) * 100)
      (count, from) = (count + 1, (place + 1) * 100)
    }

    worth += model_worth(cloth, offers, from, length)
    if (worth, -count) > (best.0, -best.1) { best = (worth, count) }
  }

  best
}

test "no other cutting is worth more, or as much with fewer cuts" (
  quarters: Small,
  flaws: List<Flaw>,
  bids: List<Bid>,
) {
  (cloth, offers) = (cloth_from(quarters, flaws), bids[..min(bids.size, 4)].map(offer_from))
  segments = freely(cloth, offers)
  expect cutting.is_sound(cloth, segments)
  expect (cutting.worth(segments), segments.size) == model(cloth, offers)
}

// ## The same, with orders

// There are few prices, so that ties are common. `left` is in eighths of a meter.
data Demand { bid: Bid, left: Small, is_free: Bool }

fn offer_for(index: Int, demand: Demand) -> Offer {
  terms = offer_from(Bid { ..demand.bid, price: demand.bid.price % 3 })
  if demand.is_free { terms } else { ordered("{index}", terms) }
}

// A cutting's worth, what it gives to a nearly full order, and minus its parts.
type Score = (Int, Int, Int)

// Tries every segment from here on, as scrap and under every offer. `given` is what each has had.
fn best_score(cloth: Cloth, offers: [Offer], left: Left, from: Int, given: List<Int>) -> Score? {
  length = cloth.length.units
  if from == length { return final_score(length, offers, left, given) }
  var best: Score? = none
  for meter in from / 100 + 1..=(length + 99) / 100 {
    to = min(meter * 100, length)
    for choice in 0..=offers.size {
      var worth = 0, after = copy given
      if choice < offers.size {
        if not model_accepts(cloth, offers[choice], from, to) { continue }
        worth = offers[choice].grade.price.units * (to - from) / 100
        after[choice] += to - from
      }

      rest = best_score(cloth, offers, left, to, after) else continue
      score = (worth + rest.0, rest.1, rest.2 - 1)
      if score > (best else (-1, 0, 0)) { best = score }
    }
  }

  best
}

// This is none if the orders' rules are broken.
fn final_score(length: Int, offers: [Offer], left: Left, given: [Int]) -> Score? {
  var to_nearly_full = 0
  for i, sold in offers {
    has_left = left.get((sold.order else continue).id) else 0
    if given[i] > has_left { return none }
    if given[i] > 0 and has_left < length {
      if to_nearly_full > 0 { return none }
      to_nearly_full = given[i]
    }
  }

  (0, to_nearly_full, 0)
}

test "with orders, no other cutting is worth more, gives more to a nearly full one, or has fewer cuts" (
  quarters: Small,
  flaws: List<Flaw>,
  demands: [Demand; 3],
) {
  cloth = cloth_from(quarters % 24, flaws[..min(flaws.size, 3)])
  var offers = List<Offer>(), left = Map<Text, Int>()
  for i, demand in demands {
    offers.push(offer_for(i, demand))
    left["{i}"] = demand.left * 25 / 2
  }

  segments = best_cutting(cloth, offers, left)
  expect cutting.is_sound(cloth, segments)
  given = List.filled_by(3, i => segments.sum(it => it.length_for("{i}")))
  (_, to_nearly_full, _) =
    final_score(cloth.length.units, offers, left, given) else panic("an order's rule is broken")
  expect some((cutting.worth(segments), to_nearly_full, -segments.size))
    == best_score(cloth, offers, left, 0, [0, 0, 0])
}
