import ../share/cloth { defect }
import ../share/grade { PointLimit, Price }
import ../share/units { Length }

pub fn offer(min_length: Length, max_points_per_meter: PointLimit, price: Price) -> Offer {
  grade = Grade { id: 1, name: "A", min_length, price, max_points_per_meter }
  Offer { buyer_id: "1", buyer: "Ege", grade }
}

pub fn piece(from: Centimeters, to: Centimeters, sold: Offer) -> Segment {
  Segment { from, to, offer: sold }
}

pub fn scrap(from: Centimeters, to: Centimeters) -> Segment { Segment { from, to, offer: none } }

const stained = Cloth { length: 20.5, defects: [defect(9.5, 10.5, 2)] }

test "a sound cutting has no gap, no overlap and nothing left over" {
  expect is_sound(stained, [scrap(0, 9_00), scrap(9_00, 20_50)])
  expect not is_sound(stained, [])
  expect not is_sound(stained, [scrap(1_00, 20_50)])
  expect not is_sound(stained, [scrap(0, each(8_00, 10_00)), scrap(9_00, 20_50)])
  expect not is_sound(stained, [scrap(0, each(20_00, 21_00))])
  expect not is_sound(stained, [scrap(0, 9_00), scrap(9_00, 9_00), scrap(9_00, 20_50)])
}

test "a sound cutting has its cuts at whole meters" {
  expect not is_sound(stained, [scrap(0, 9_50), scrap(9_50, 20_50)])
}

test "each piece of a sound cutting meets its grade on its own" {
  fussy = offer(10, 0.1, 100)
  expect is_sound(stained, [piece(0, 20_50, fussy)])
  expect not is_sound(stained, [piece(0, 10_00, fussy), scrap(10_00, 20_50)])
  expect not is_sound(stained, [scrap(0, 10_00), piece(10_00, 20_50, fussy)])
  expect not is_sound(stained, [piece(0, 9_00, fussy), scrap(9_00, 20_50)])
}
