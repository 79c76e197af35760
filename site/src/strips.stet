// Where things go in a drawing of a roll. A long roll is drawn in several strips, one under
// another like lines of text, so that a meter never gets too small to see. Positions are in
// centimeters from the start of the roll.
import ../../share/cloth { Defect }

// `scale` is how much cloth a strip of the full width holds. Only the last one is shorter.
pub data Strip { key from: Int, to: Int, scale: Int }

// Both are percentages of the strip's width.
pub data Place { left: F64, width: F64 }

const longest_strip = 80_00
const lane_count = 4

// Strips are about equally long, and each starts at a multiple of 10 m.
pub fn strips(length: Int) -> List<Strip> {
  // No cloth is left out of the drawing, and none is drawn twice.
  claim if length > 0 {
    result.size > 0
      and result[0].from == 0
      and result[result.size - 1].to == length
      and (every i in 1..result.size { result[i].from == result[i - 1].to })
      and every strip in result {
        0 < strip.to - strip.from <= strip.scale and strip.scale == result[0].scale
      }
  }

  count = length.ceil_div(longest_strip)
  scale = if count == 1 { length } else { length.ceil_div(count * 10_00) * 10_00 }
  var all = List<Strip>()
  for i in 0..length.ceil_div(scale) {
    all.push(Strip { from: i * scale, to: min((i + 1) * scale, length), scale })
  }

  all
}

// The strip's width, as a percentage of the drawing's.
pub fn Strip.width(self) -> F64 { 100.0 * F64(@to - @from) / F64(@scale) }

pub fn Strip.percent_at(self, position: Int) -> F64 {
  100.0 * F64(position - @from) / F64(@to - @from)
}

// Where the part of `from..to` that's in this strip goes.
pub fn Strip.place(self, from: Int, to: Int) -> Place {
  left = @percent_at(max(from, @from))
  Place { left, width: @percent_at(min(to, @to)) - left }
}

// The whole meters that the ruler numbers. They stay clear of the strip's end, which has its own.
pub fn Strip.numbered_meters(self) -> List<Int> {
  step = if @scale <= 12_00 { 1_00 } else if @scale <= 50_00 { 5_00 } else { 10_00 }
  var meters = List<Int>()
  for i in 0..(@to - @from).ceil_div(step) {
    position = @from + i * step
    if i == 0 or @to - position > @scale / 12 { meters.push(position / 100) }
  }

  meters
}

// A defect as one strip shows it. Its score is drawn at `middle`, in one of a few lanes.
pub data Mark { defect: Defect, place: Place, middle: F64, lane: Int }

// Defects that are close together get different lanes, so that their scores don't hide each other.
// The marks are painted in order, each over the ones before it.
pub fn Strip.marks(self, defects: [Defect]) -> List<Mark> {
  // Even when the lanes run out, no mark is painted over one with a higher score.
  claim every later in 0..result.size {
    every earlier in 0..later { result[earlier].defect.points <= result[later].defect.points }
  }

  room = @scale / 35
  var marks = List<Mark>(), free_from = List.filled(lane_count, @from - room)
  for defect in defects.filter(it => it.counts_between(@from, @to)).sorted_by(it => it.start) {
    (start, end) = (max(defect.start.units, @from), min(defect.end.units, @to))
    lane = free_from.find_where(it => it <= start) else least_busy(free_from)
    free_from[lane] = max(free_from[lane], end + room)
    place = @place(start, end)
    marks.push(Mark { defect, place, middle: place.left + place.width / 2.0, lane })
  }

  marks.sort_by(mark => mark.defect.points)
  marks
}

fn least_busy(free_from: [Int]) -> Int {
  var best = 0
  for lane, position in free_from {
    if position < free_from[best] { best = lane }
  }

  best
}
