// A roll's cloth, and how its defects are counted against a part of it.
import fields
import ./units { Length, Position }

pub type Points = Int where 1 <= it <= 4, "Score it from 1 to 4 points."
pub type Note = Text where it.char_count() <= 200, "Keep the note to 200 characters."

pub table Kind | label: Str {
  hole         | "Hole"
  stain        | "Stain"
  slub         | "Slub"
  broken_yarn  | "Broken yarn"
  shade_bar    | "Shade bar"
  other        | "Other"
}

// A defect that starts and ends at the same place is a spot.
pub data Defect {
  key id: Int,
  start: Position,
  end: Position,
  points: Points,
  kind: Kind = :other,
  note: Note = "",
} where start <= end

pub Defect is fields.Fields

pub const max_defects = 1_000

pub data Cloth { length: Length, defects: List<Defect> = [] }
  where defects.size <= max_defects and defects.all(defect => defect.end <= length)

// Whether the defect counts against the cloth between two positions, in centimeters. One that only
// touches an end doesn't, unless it's a spot, which could end up on either side of the cut.
pub fn Defect.counts_between(self, from: Int, to: Int) -> Bool {
  if @start == @end { from <= @start.units <= to } else { @start.units < to and @end.units > from }
}

// A defect counts with all of its points or none, however little of it is in this part.
pub fn Defect.points_between(self, from: Int, to: Int) -> Int {
  // A defect that crosses a cut counts fully on both sides of it.
  claim if from < to and @start.units < to < @end.units { result == @points }
  claim if from < to and @start.units < from < @end.units { result == @points }

  // A buyer is never handed a defect that wasn't counted, and one that's elsewhere costs nothing.
  claim if from < to and @start.units < to and @end.units > from { result == @points }
  claim if from <= @start.units and @end.units <= to and @start == @end { result == @points }
  claim if @end.units < from or @start.units > to { result == 0 }

  // One that only touches a cut, as 9.50 to 10.00 m does at 10 m, doesn't count beyond it.
  claim if @start < @end and (@end.units == from or @start.units == to) { result == 0 }

  if @counts_between(from, to) { @points } else { 0 }
}

// Cutting can't make a defect go away, wherever the cut falls.
pub proof fn no_cut_hides(defect: Defect, from: Int, cut: Int, to: Int) {
  require from < cut < to
  claim max(defect.points_between(from, cut), defect.points_between(cut, to))
    == defect.points_between(from, to)
}

pub fn Cloth.points_between(self, from: Int, to: Int) -> Int {
  @defects.sum(defect => defect.points_between(from, to))
}

pub fn Cloth.points(self) -> Int { @defects.sum(defect => defect.points) }
