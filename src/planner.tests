import ../share/cloth { Defect, Points, defect }
import ../share/units { Lira, Meters, PointsPerMeter }
import ./cutting { offer, piece, scrap }

const first = offer(10, 0.1, 100)
const seconds = offer(4, 0.5, 40)

test "a clean roll is sold whole at the best price, to its exact end" {
  expect best_cutting(Cloth { length: 52.4 }, [seconds, first]) == [piece(0, 52_40, first)]
}

test "a roll that nobody would take is all scrap" {
  expect best_cutting(Cloth { length: 30 }, []) == [scrap(0, 30_00)]
  expect best_cutting(Cloth { length: 3.99 }, [first, seconds]) == [scrap(0, 3_99)]
  expect best_cutting(Cloth { length: 0.01 }, [first]) == [scrap(0, 1)]
}

test "a bad patch is cut out, and the cloth on each side is graded by itself" {
  cloth = Cloth {
    length: 30.5,
    defects: [defect(12.2, 12.8, 4), defect(13.1, 13.1, 4), defect(27, 28, 1)],
  }

  expect best_cutting(cloth, [first, seconds])
    == [piece(0, 12_00, first), scrap(12_00, 14_00), piece(14_00, 30_50, first)]
}

test "a long piece can carry a defect that a short one couldn't" {
  cloth = Cloth { length: 40, defects: [defect(20.5, 20.5, 4)] }
  expect best_cutting(cloth, [first]) == [piece(0, 40_00, first)]
}

test "good cloth is given up to make a bad patch long enough to sell" {
  // Scrapping the two meters would give 2,800. Four meters at 90 and 26 at 100 give 2,960.
  tolerant = offer(4, 1, 90)
  cloth = Cloth { length: 30, defects: [defect(14.5, 15.5, 4)] }
  expect cutting.worth(best_cutting(cloth, [first, tolerant])) == 2_960_00
}

test "cutting through a defect doesn't share out its points" {
  // The first half would pass with two of the stain's points, but has to take all four.
  cloth = Cloth { length: 20, defects: [defect(9.5, 10.5, 4), defect(15, 15, 2)] }
  expect best_cutting(cloth, [offer(10, 0.2, 100)]) == [scrap(0, 20_00)]
}

// ## Against a model that tries every way to cut a short roll

type Small = Int where 0 <= it <= 40

data Flaw { start: Small, size: Small, points: Points }
data Bid { min_length: Small, limit: Small, price: Small }

// Positions are in quarters of a meter, so that they often fall exactly on a cut.
fn cloth_from(quarters: Small, flaws: [Flaw]) -> Cloth {
  length = 25 * (1 + quarters % 36)
  var defects = List<Defect>()
  for flaw in flaws[..min(flaws.size, 6)] {
    start = min(25 * flaw.start, length)
    end = min(start + 25 * (flaw.size % 7), length)
    defects.push(defect(Meters.units(start), Meters.units(end), flaw.points))
  }

  Cloth { length: Meters.units(length), defects }
}

fn offer_from(bid: Bid) -> Offer {
  offer(
    Meters.units(50 * (1 + bid.min_length % 9)),
    PointsPerMeter.units(5 * bid.limit),
    Lira.units(1 + 37 * bid.price),
  )
}

// This shares no arithmetic with the planner, on purpose.
fn model_worth(cloth: Cloth, offers: [Offer], from: Int, to: Int) -> Int {
  var points = 0, most = 0
  for found in cloth.defects {
    (start, end) = (found.start.units, found.end.units)
    shared = min(end, to) - max(start, from)
    if shared > 0 or (shared == 0 and start == end) { points += found.points }
  }

  for Offer { grade, .. } in offers {
    is_clean_enough = points * 10_000 <= grade.max_points_per_meter.units * (to - from)
    if is_clean_enough and to - from >= grade.min_length.units {
      most = max(most, grade.price.units * (to - from) / 100)
    }
  }

  most
}

// Returns the greatest worth, and the fewest segments that give it.
fn model(cloth: Cloth, offers: [Offer]) -> (Int, Int) {
  length = cloth.length.units
  places = (length - 1) / 100
  var best = (-1, 0)
  for cuts in 0..1 << places {
    var worth = 0, count = 1, from = 0
    for place in 0..places {
      if (cuts >> place) & 1 == 0 { continue }
      worth += model_worth(cloth, offers, from, (place + 1) * 100)
      (count, from) = (count + 1, (place + 1) * 100)
    }

    worth += model_worth(cloth, offers, from, length)
    if (worth, -count) > (best.0, -best.1) { best = (worth, count) }
  }

  best
}

test "no other cutting is worth more, or as much with fewer cuts" (
  quarters: Small,
  flaws: List<Flaw>,
  bids: List<Bid>,
) {
  (cloth, offers) = (cloth_from(quarters, flaws), bids[..min(bids.size, 4)].map(offer_from))
  segments = best_cutting(cloth, offers)
  expect cutting.is_sound(cloth, segments)
  expect (cutting.worth(segments), segments.size) == model(cloth, offers)
}
