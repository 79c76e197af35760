pub fn defect(start: Position, end: Position, points: Points) -> Defect {
  Defect { id: start.units, start, end, points }
}

fn points_on_each_side_of_10_m(found: Defect) -> (Int, Int) {
  cloth = Cloth { length: 20, defects: [found] }
  (cloth.points_between(0, 10_00), cloth.points_between(10_00, 20_00))
}

test "a defect that crosses a cut counts fully on both sides" {
  expect points_on_each_side_of_10_m(defect(9.99, 13, 3)) == (3, 3)
  expect points_on_each_side_of_10_m(defect(0, 20, 4)) == (4, 4)
}

test "a defect that only touches a cut counts on its own side" {
  expect points_on_each_side_of_10_m(defect(9.5, 10, 2)) == (2, 0)
  expect points_on_each_side_of_10_m(defect(10, 10.01, 2)) == (0, 2)
}

test "a spot counts on both sides if it's exactly on the cut, and isn't lost at the roll's ends" {
  expect points_on_each_side_of_10_m(defect(10, 10, 1)) == (1, 1)
  expect points_on_each_side_of_10_m(defect(0, 0, 1)) == (1, 0)
  expect points_on_each_side_of_10_m(defect(20, 20, 1)) == (0, 1)
}

test "defects that overlap all count" {
  cloth = Cloth { length: 20, defects: [defect(4, 8, 4), defect(2, 5, 3), defect(12, 12, 1)] }
  expect cloth.points_between(4_00, 5_00) == 7 and cloth.points() == 8
}
