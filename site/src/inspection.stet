// A roll's Defects tab, with what its inspectors have recorded.
import calls
import icons { Icon }
import extra/data_table
import widgets/dialog
import ../../share/cloth { Defect }
import ../../src/defects
import ../../src/rolls { ShownRoll }
import ./defect_forms { CorrectionDialog, NewDefectForm }
import ./drawing { RollDrawing }
import ./words

// Draw this even while another tab is open. It then only hides its form, which goes on holding any
// defect that stops Finish.
pub view DefectsTab(roll: ShownRoll, may_edit: Bool, is_open: Bool) {
  if is_open { <InspectionSummary roll={roll}/> }
  if may_edit {
    <NewDefectForm roll_id={roll.id} is_hidden={not is_open}/>
  }

  // The key closes any correction when the roll is locked, so it can't open again by itself.
  if is_open {
    <RecordedDefects key={may_edit} roll={roll} may_edit={may_edit}/>
  }
}

view InspectionSummary(roll: ShownRoll) {
  live cloth = roll.cloth

  match roll.version.stage {
    :inspecting => {}
    :inspected => <p class="alert">
      "The inspection is finished. If a defect changes now, any plan has to be made again."
    </p>
    :approved(_) => <p class="alert success">
      "This roll's plan has been approved, so it's locked until a manager withdraws the approval."
    </p>
  }
  <dl class="stats tallies">
    <div><dt>"Defects"</dt><dd>"{@cloth.defects.size}"</dd></div>
    <div><dt>"Points"</dt><dd>"{@cloth.points()}"</dd></div>
    <div>
      <dt>"Points per meter"</dt>
      <dd>{words.points_per_meter(@cloth.points(), @cloth.length)}</dd>
    </div>
  </dl>
}

view RecordedDefects(roll: ShownRoll, may_edit: Bool) {
  live cloth = roll.cloth
  var open_id: Int? = none

  <RollDrawing cloth={@cloth} on.pick={@open_id = value.id}/>
  <DefectTable roll={roll} may_edit={may_edit} on.open={@open_id = value}/>
  if may_edit and @cloth.defects.first_where(it => it.id == @open_id) is some(defect) {
    <CorrectionDialog roll_id={roll.id} defect={defect} on.close={@open_id = none}/>
  }
}

fn columns(may_edit: Bool) -> List<data_table.Column> {
  var all: List<data_table.Column> = [
    data_table.column("start", "Where", width: 190),
    data_table.column("kind", "Kind", width: 170),
    data_table.column("points", "Points", width: 100),
    data_table.column("note", "Note", sortable: false, cell_class: "wrap"),
  ]

  if may_edit { all.push(data_table.actions_column("Change", width: 96)) }
  all
}

view DefectTable(roll: ShownRoll, may_edit: Bool, on.open: Int) {
  live table = data_table.table(
    roll.cloth.defects,
    defect => "{defect.id}",
    columns(may_edit),
    default_sort: "start",
    is_paged: false,
  )

  <data_table.Table
    table={@table}
    label="Defects"
    empty="No defects have been recorded."
    class="defects"
  >
    view cell(defect, field) {
      match field {
        "start" => "{words.span(defect.start, defect.end)}"
        "kind" => "{defect.kind.label}"
        "points" => <span class="score score-{defect.points}">"{defect.points}"</span>
        "note" => "{defect.note}"
        else => <span class="row-buttons">
          <DefectButtons roll_id={roll.id} defect={defect} on.open={on.open(defect.id)}/>
        </span>
      }
    }
  </data_table.Table>
}

view DefectButtons(roll_id: Text, defect: Defect, on.open) {
  live decision = calls.deciding_on(defect)
  live name = words.defect(defect)

  <button
    class="ghost icon"
    aria-label="Correct the {@name}"
    data-tip="Correct"
    on.click={on.open()}
  >
    <Icon name={icons.pencil}/>
  </button>
  <button
    class="ghost icon"
    aria-label="Remove the {@name}"
    data-tip="Remove"
    on.click={
      if await dialog.confirm("Remove the {@name}?", accept: "Remove", is_destructive: true) {
        await Server.defects.remove(roll_id, @decision.seen)
      }
    }
  >
    <Icon name={icons.trash_2}/>
  </button>
}
