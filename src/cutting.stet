// What it means for a roll to be cut properly. planner.stet finds the best way.
import ../share/cloth { Cloth }
import ../share/grade { Grade }

// One buyer's grade. A plan keeps its own copy, so it still makes sense after the buyer changes.
pub data Offer { buyer_id: Text, buyer: Text, grade: Grade }

pub type Centimeters = Int where 0 <= it <= 1_000_00

// A part of a roll. It's a piece if it's sold under an offer, and otherwise it's scrap.
pub data Segment { from: Centimeters, to: Centimeters, offer: Offer? }

pub fn Segment.length(self) -> Int { @to - @from }

// Both of these are in kuruş.
pub fn Segment.worth(self) -> Int {
  if @offer is some(sold) { sold.grade.worth(@length()) } else { 0 }
}

pub fn worth(segments: [Segment]) -> Int { segments.sum(segment => segment.worth()) }

// A segment starts at a whole meter, and if it's a piece, it meets its grade on its own.
pub fn Segment.is_sound(self, cloth: Cloth) -> Bool {
  if @from >= @to or @from % 100 != 0 { return false }
  sold = @offer else return true
  sold.grade.accepts(@length(), cloth.points_between(@from, @to))
}

// The segments are each sound, and follow one another from the roll's start to its exact end.
pub fn is_sound(cloth: Cloth, segments: [Segment]) -> Bool {
  var at = 0
  for segment in segments {
    if segment.from != at or not segment.is_sound(cloth) { return false }
    at = segment.to
  }

  at == cloth.length.units
}
