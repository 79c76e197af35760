// Draws a roll to scale, with its defects.
import ../../share/cloth { Cloth, Defect }
import ../../share/units { Meters }
import ./strips
import ./strips { Mark, Strip }
import ./words

// A table beside the drawing always says the same in words, so a screen reader skips it.
pub view RollDrawing(cloth: Cloth, on.pick: Defect) {
  <div class="drawing" role="img" aria-label="The roll, drawn to scale">
    for strip in strips.strips(cloth.length.units) {
      <div class="strip" style.width="{strip.width()}%">
        <div class="cloth">
          for mark in strip.marks(cloth.defects) key mark.defect.id {
            <DefectMark mark={mark} on.pick={on.pick(mark.defect)}/>
          }
        </div>
        <Ruler strip={strip}/>
      </div>
    }
  </div>
}

// The lanes fill from the middle of the cloth outward.
const lane_tops = [38, 62, 14, 86]

view DefectMark(mark: Mark, on.pick) {
  live defect = mark.defect

  <div class="mark score-{@defect.points}" style.top="{lane_tops[mark.lane]}%">
    <span class="extent" style.left="{mark.place.left}%" style.width="{mark.place.width}%"></span>
    <span
      class="score"
      role="presentation"
      style.left="{mark.middle}%"
      data-tip="{words.points(@defect.points)} for the {words.defect(@defect)}"
      on.click={on.pick()}
    >
      "{@defect.points}"
    </span>
  </div>
}

view Ruler(strip: Strip) {
  <div class="ruler" style.background-size="{strip.percent_at(strip.from + 100)}% 4px">
    for meter in strip.numbered_meters() {
      <span style.left="{strip.percent_at(meter * 100)}%">"{meter}"</span>
    }
    <span class="last">{words.meters(Meters.units(strip.to))}</span>
  </div>
}
