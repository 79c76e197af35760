// Draws a roll to scale, with its defects and any plan's pieces and scrap.
import ../../share/cloth { Cloth, Defect }
import ../../share/units { Meters }
import ../../src/plan_view { Part }
import ./strips
import ./strips { Mark, Strip }
import ./words

// A table beside the drawing always says the same in words, so a screen reader skips it.
pub view RollDrawing(cloth: Cloth, parts: List<Part> = [], on.pick: Defect) {
  <div
    class="drawing"
    class.planned={not parts.is_empty()}
    role="img"
    aria-label="The roll, drawn to scale"
  >
    for strip in strips.strips(cloth.length.units) {
      <div class="strip" style.width="{strip.width()}%">
        <div class="cloth">
          for part in parts if part.from.units < strip.to and part.to.units > strip.from {
            <PartBand part={part} strip={strip} hue={hue(parts, part)}/>
          }
          for mark in strip.marks(cloth.defects) key mark.defect.id {
            <DefectMark mark={mark} on.pick={on.pick(mark.defect)}/>
          }
        </div>
        <Ruler strip={strip}/>
      </div>
    }
  </div>
}

const hue_count = 6

// Pieces of the same grade have the same color. Those are given out in order along the roll.
pub fn hue(parts: [Part], part: Part) -> Int {
  sale = part.sale else return 0
  var earlier = Set<(Text, Text)>()
  for other in parts.filter_map(it => copy it.sale) {
    if other.buyer == sale.buyer and other.grade == sale.grade { break }
    _ = earlier.add((other.buyer, other.grade))
  }

  earlier.size % hue_count
}

view PartBand(part: Part, strip: Strip, hue: Int) {
  live place = strip.place(part.from.units, part.to.units)
  live span = words.span(part.from, part.to)
  live name = if part.sale is some(sale) { words.sold_as(sale) } else { "Scrap" }

  <div
    class="part grade-{hue}"
    class.scrap={part.sale is none}
    class.after-cut={part.from > 0 and part.from.units >= strip.from}
    style.left="{@place.left}%"
    style.width="{@place.width}%"
    data-tip="{@name}, {@span}"
  >
    <div class="label">
      if part.sale is some(sale) {
        <div><strong>"{sale.number}"</strong> <span class="sold-as">" {@name}"</span></div>
      } else {
        <div>{@name}</div>
      }
      <small>{@span}</small>
    </div>
  </div>
}

// The lanes fill from the middle of the cloth outward.
const lane_tops = [38, 62, 14, 86]

view DefectMark(mark: Mark, on.pick) {
  live defect = mark.defect

  <div class="mark score-{@defect.points}" style.top="{lane_tops[mark.lane]}%">
    <span class="extent" style.left="{mark.place.left}%" style.width="{mark.place.width}%"></span>
    <span
      class="score"
      role="presentation"
      style.left="{mark.middle}%"
      data-tip="{words.points(@defect.points)} for the {words.defect(@defect)}"
      on.click={on.pick()}
    >
      "{@defect.points}"
    </span>
  </div>
}

view Ruler(strip: Strip) {
  <div class="ruler" style.background-size="{strip.percent_at(strip.from + 100)}% 4px">
    for meter in strip.numbered_meters() {
      <span style.left="{strip.percent_at(meter * 100)}%">"{meter}"</span>
    }
    <span class="last">{words.meters(Meters.units(strip.to))}</span>
  </div>
}
