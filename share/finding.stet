// A defect as an inspector enters it.
import calls
import ./cloth { Defect, Kind, Note, Points }
import ./units { Length, Position }

// One with no end is a spot.
pub data Finding {
  start: Position,
  end: Position?,
  points: Points,
  kind: Kind = :stain,
  note: Note = "",
}

pub fn Finding.new(defect: Defect) -> Finding {
  Defect { start, end, points, kind, note, .. } = defect
  Finding { start, end: if end == start { none } else { some(end) }, points, kind, note }
}

pub fn Finding.to_defect(self, id: Int, roll_length: Length) -> Defect {
  end = @end else @start
  past_the_end = "This roll ends at {roll_length} m."
  if @start > roll_length { fail calls.invalid(past_the_end, field: "start") }
  if end > roll_length { fail calls.invalid(past_the_end, field: "end") }
  if end < @start {
    fail calls.invalid("A defect can't end before it starts.", field: "end")
  }

  Defect { id, start: @start, end, points: @points, kind: @kind, note: @note }
}
