// What it means for a roll to be cut properly. planner.stet finds the best way.
import ../share/cloth { Cloth }
import ../share/grade { Grade }

pub data OrderName { id: Text, number: Text }

// One buyer's grade, for a free sale, or else for an order and at that order's price. A plan keeps
// its own copy, so it still makes sense after the buyer or the order changes.
pub data Offer { buyer_id: Text, buyer: Text, grade: Grade, order: OrderName? = none }

// How many centimeters each order has left, by its id.
pub type Left = Map<Text, Int>

pub type Centimeters = Int where 0 <= it <= 1_000_00

// A part of a roll. It's a piece if it's sold under an offer, and otherwise it's scrap.
pub data Segment { from: Centimeters, to: Centimeters, offer: Offer? }

pub fn Segment.length(self) -> Int { @to - @from }

// Both of these are in kuruş.
pub fn Segment.worth(self) -> Int {
  // Every claim about money is written in terms of this function, so only these would notice a
  // slip.
  claim if @offer is none { result == 0 }
  claim if @offer is some(offered) and @from <= @to {
    result * 100 <= offered.grade.price.units * (@to - @from) < (result + 1) * 100
  }

  if @offer is some(sold) { sold.grade.worth(@length()) } else { 0 }
}

pub fn worth(segments: [Segment]) -> Int {
  claim result == total(segments)

  segments.sum(segment => segment.worth())
}

// The same for claims, where it can't overflow.
pub spec fn total(segments: [Segment]) -> Int { segments.sum(segment => segment.worth()) }

pub fn centimeters_sold(segments: [Segment]) -> Int {
  segments.sum(segment => if segment.offer is none { 0 } else { segment.length() })
}

pub fn Segment.length_for(self, order_id: Str) -> Int {
  if @offer is some(sold) and sold.order is some(order) and order.id == order_id {
    @length()
  } else {
    0
  }
}

pub spec fn given(segments: [Segment], order_id: Str) -> Int {
  segments.sum(segment => segment.length_for(order_id))
}

// How many centimeters go to each order that has a piece, by its id.
pub fn by_order(segments: [Segment]) -> Map<Text, Int> {
  claim every id: Text { (result.get(id) else 0) == given(segments, id) }

  var totals = Map<Text, Int>()
  for segment in segments {
    if segment.offer is some(sold) and sold.order is some(order) {
      totals.get_or_insert(order.id, 0) += segment.length()
    }
  }

  totals
}

// A segment starts at a whole meter, and if it's a piece, it meets its grade on its own.
pub fn Segment.is_sound(self, cloth: Cloth) -> Bool {
  // If this were too strict, the planner could pass over a fair cutting and still be called best.
  claim if @from < @to <= cloth.length.units and @from % 100 == 0 {
    result
      == if @offer is some(offered) { is_fit_for(offered.grade, cloth, @from, @to) } else { true }
  }

  if @from >= @to or @to > cloth.length.units or @from % 100 != 0 { return false }
  sold = @offer else return true
  sold.grade.accepts(@length(), cloth.points_between(@from, @to))
}

// The segments are each sound, and follow one another from the roll's start to its exact end.
pub fn is_sound(cloth: Cloth, segments: [Segment]) -> Bool {
  claim result == is_cutting(cloth, segments)

  // No cloth is lost, and none is sold twice.
  claim if result {
    segments.sum(segment => segment.length()) == cloth.length.units
  }

  // No cut is between whole meters, and no buyer gets a piece that they could send back.
  claim if result {
    every segment in segments {
      segment.from % 100 == 0
        and if segment.offer is some(sold) {
          is_fit_for(sold.grade, cloth, segment.from, segment.to)
        }
    }
  }

  var at = 0
  for done, segment in segments {
    invariant is_begun(cloth, segments[..done], at)

    if segment.from != at or not segment.is_sound(cloth) { return false }
    at = segment.to
  }

  at == cloth.length.units
}

// The buyer's own test of a piece, in ten-thousandths of a point.
pub spec fn is_fit_for(grade: Grade, cloth: Cloth, from: Int, to: Int) -> Bool {
  points = cloth.defects.sum(defect => defect.points_between(from, to))
  to - from >= grade.min_length.units
    and points * 10_000 <= grade.max_points_per_meter.units * (to - from)
}

pub spec fn is_cutting(cloth: Cloth, segments: [Segment]) -> Bool {
  is_begun(cloth, segments, cloth.length.units)
}

// The segments are a sound cutting of the cloth as far as `end`.
pub spec fn is_begun(cloth: Cloth, segments: [Segment], end: Int) -> Bool {
  end == start_of(segments, segments.size) and every i in 0..segments.size {
    segments[i].from == start_of(segments, i) and segments[i].is_sound(cloth)
  }
}

// Where the segment with this index has to start.
pub spec fn start_of(segments: [Segment], index: Int) -> Int {
  if 0 < index <= segments.size { segments[index - 1].to } else { 0 }
}

pub spec fn sells_only(segments: [Segment], offers: [Offer]) -> Bool {
  every segment in segments {
    if segment.offer is some(sold) { offers.has(sold) }
  }
}

// No order gets more than it has left, and one nearly full order is served at most. The store has
// the same rule as `rules.keeps_to_saved_orders`, about the orders that are saved.
pub spec fn keeps_to_orders(cloth: Cloth, segments: [Segment], left: Left) -> Bool {
  every segment in segments {
    if segment.offer is some(sold) and sold.order is some(order) {
      given(segments, order.id) <= (left.get(order.id) else 0) and every other in segments {
        if other.offer is some(also)
            and is_nearly_full(sold, cloth, left)
            and is_nearly_full(also, cloth, left) {
          also == sold
        }
      }
    }
  }
}

// An order is *nearly full* if it has less left than the roll's length.
pub spec fn is_nearly_full(offer: Offer, cloth: Cloth, left: Left) -> Bool {
  offer.order is some(order) and (left.get(order.id) else 0) < cloth.length.units
}
