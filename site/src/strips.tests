import ../../share/cloth { defect }

test "a roll of up to 80 m is one strip, and a longer one is shared out" {
  expect strips(52_40) == [Strip { from: 0, to: 52_40, scale: 52_40 }]
  expect strips(92_50).map(it => (it.from, it.to, it.width()))
    == [(0, 50_00, 100.0), (50_00, 92_50, 85.0)]
}

type Centimeters = Int where 1 <= it <= 1_000_00

test "the strips cover the roll, with no gap and none empty" (length: Centimeters) {
  var at = 0
  for strip in strips(length) {
    expect strip.from == at and 0 < strip.to - strip.from <= strip.scale <= longest_strip
    at = strip.to
  }

  expect at == length
}

test "the ruler's numbers keep clear of the roll's end" {
  expect strips(20_50)[0].numbered_meters() == [0, 5, 10, 15]
  expect strips(92_50)[1].numbered_meters() == [50, 55, 60, 65, 70, 75, 80, 85]
  expect strips(40)[0].numbered_meters() == [0]
}

test "a defect that runs on into the next strip is drawn in both" {
  places = strips(100_00).flat_map(it => it.marks([defect(45, 60, 2)])).map(it => it.place)
  expect places == [Place { left: 90.0, width: 10.0 }, Place { left: 0.0, width: 20.0 }]
}

test "defects that are close together get different lanes" {
  found = [defect(10.2, 10.2, 1), defect(10, 12, 1), defect(11, 11, 1), defect(30, 30, 1)]
  expect strips(50_00)[0].marks(found).map(it => it.lane) == [0, 1, 2, 0]
}
