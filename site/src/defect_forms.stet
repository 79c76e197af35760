// The forms that record a defect and correct one.
import drafts
import editing { Draft }
import widgets/dialog { Dialog }
import ../../share/cloth { Defect, Kind }
import ../../share/finding { Finding }
import ../../src/defects
import ./layout { Field }
import ./words

// An inspector enters one defect after another, so the focus goes back to the first field.
pub view NewDefectForm(roll_id: Text, is_hidden: Bool, edit has_unrecorded: Bool) {
  var draft = Draft<Finding>.blank()

  // The form always has a kind, so that alone isn't a defect.
  live is_begun =
    has_text([@draft.start.text(), @draft.end.text(), @draft.points.text(), @draft.note.text()])

  // Autosave lists what has been typed in the browser's other tabs.
  live elsewhere = drafts.all.filter(it => it.has_form).flat_map(it => copy it.unshown)
  live is_begun_elsewhere = has_text(@elsewhere.filter(it => it.label != "Kind").map(it => it.text))

  task report_unrecorded {
    restart on @is_begun, @is_begun_elsewhere

    @has_unrecorded = @is_begun or @is_begun_elsewhere
  }

  <form
    class="card new-defect"
    aria-label="Record a defect"
    hidden={is_hidden}
    edits={edit @draft}
    key={roll_id}
    on.submit={
      await Server.defects.add(roll_id, form)
      form.reset()
      Window.focus("new-start")
    }
  >
    <FindingFields finding={edit @draft} form_name="new"/>
    <div class="row buttons">
      <button class="primary">"Record defect"</button>
      <button type="button" disabled={not @is_begun} on.click={form.reset()}>
        "Discard defect"
      </button>
    </div>
    <drafts.Autosave name="new defect"/>
  </form>
}

fn has_text(entries: [Text]) -> Bool { entries.any(it => not it.is_blank()) }

pub view CorrectionDialog(roll_id: Text, defect: Defect, on.close) {
  var draft = Draft.of(Finding(defect))

  <Dialog aria-label="Correct a defect" on.close={on.close()}>
    <h2>"Correct the {words.defect(defect)}"</h2>
    <form
      edits={edit @draft}
      key={defect.id}
      on.submit={
        await Server.defects.correct(roll_id, defect.id, form)
        on.close()
      }
    >
      <FindingFields finding={edit @draft} form_name="corrected"/>
      <footer>
        <button type="button" on.click={on.close()}>"Cancel"</button>
        <button class="primary">"Save"</button>
      </footer>
    </form>
  </Dialog>
}

view FindingFields(edit finding: Draft<Finding>, form_name: Literal) {
  <div class="finding">
    <Field
      label="Starts at (m)"
      id="{form_name}-start"
      value={edit @finding.start}
      inputmode="decimal"
      autocomplete="off"
      required
    />
    <Field
      label="Ends at (m)"
      value={edit @finding.end}
      inputmode="decimal"
      autocomplete="off"
      placeholder="Same spot"
    />
    <label>
      "Kind"
      <select value={edit @finding.kind}>
        for kind in Kind.all {
          <option value={kind.name}>{kind.label}</option>
        }
      </select>
    </label>
    <fieldset class="scores">
      <legend>"Points"</legend>
      for points in 1..=4 {
        <label class="score score-{points}">
          <input
            type="radio"
            aria-label={words.points(points)}
            value="{points}"
            checked={edit @finding.points}
            required
          />
          "{points}"
        </label>
      }
    </fieldset>
    <Field label="Note" value={edit @finding.note} autocomplete="off"/>
  </div>
}
