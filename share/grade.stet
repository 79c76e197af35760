// What a buyer asks of a piece of cloth, and what they pay for it.
import fields
import ./units { Length, Lira, PointsPerMeter }

pub type GradeName = Text
  where not it.is_blank() and it.char_count() <= 40, "Enter a name of up to 40 characters."

pub type Price = Lira where 0 < it <= 1_000_000, "Enter a price above 0 and up to 1,000,000."
pub type PointLimit = PointsPerMeter where 0 <= it <= 1_000, "Enter a limit from 0 to 1,000."

pub const max_grades = 12  // for each buyer

// `price` is for one meter. `id` only tells the grade from its buyer's others. A grade that's
// on order only has no free sales.
pub data Grade {
  key id: Int,
  name: GradeName,
  min_length: Length,
  price: Price,
  max_points_per_meter: PointLimit,
  is_on_order_only: Bool = false,
}

pub Grade is fields.Fields

// The most points that a piece of this many centimeters may have.
pub fn Grade.points_allowed(self, centimeters: Int) -> Int {
  claim if centimeters >= 0 {
    result * 10_000 <= @max_points_per_meter.units * centimeters < (result + 1) * 10_000
  }

  @max_points_per_meter.units * centimeters / (100 * 100)
}

pub fn Grade.accepts(self, centimeters: Int, points: Int) -> Bool {
  // Both sides of the second test are in ten-thousandths of a point, so nothing is rounded.
  claim result
    == (centimeters >= @min_length.units
      and points * 10_000 <= @max_points_per_meter.units * centimeters)

  centimeters >= @min_length.units and points <= @points_allowed(centimeters)
}

// What a piece is worth, in kuruş. A buyer is never charged for more cloth than they get.
pub fn Grade.worth(self, centimeters: Int) -> Int {
  claim if centimeters >= 0 {
    result * 100 <= @price.units * centimeters < (result + 1) * 100
  }

  @price.units * centimeters / 100
}
