// The forms that record a defect and correct one.
import editing { Draft }
import widgets/dialog { Dialog }
import ../../share/cloth { Defect, Kind }
import ../../share/finding { Finding }
import ../../src/defects
import ./layout { Field }
import ./words

// An inspector enters one defect after another, so the focus goes back to the first field.
pub view NewDefectForm(roll_id: Text) {
  var draft = Draft<Finding>.blank()

  <form
    class="card new-defect"
    aria-label="Record a defect"
    edits={edit @draft}
    key={roll_id}
    on.submit={
      await Server.defects.add(roll_id, form)
      form.reset()
      Window.focus("new-start")
    }
  >
    <FindingFields finding={edit @draft} form_name="new"/>
    <button class="primary">"Record defect"</button>
  </form>
}

pub view CorrectionDialog(roll_id: Text, defect: Defect, on.close) {
  var draft = Draft.of(Finding(defect))

  <Dialog aria-label="Correct a defect" on.close={on.close()}>
    <h2>"Correct the {words.defect(defect)}"</h2>
    <form
      edits={edit @draft}
      key={defect.id}
      on.submit={
        await Server.defects.correct(roll_id, defect.id, form)
        on.close()
      }
    >
      <FindingFields finding={edit @draft} form_name="corrected"/>
      <footer>
        <button type="button" on.click={on.close()}>"Cancel"</button>
        <button class="primary">"Save"</button>
      </footer>
    </form>
  </Dialog>
}

view FindingFields(edit finding: Draft<Finding>, form_name: Literal) {
  <div class="finding">
    <Field
      label="Starts at (m)"
      id="{form_name}-start"
      value={edit @finding.start}
      inputmode="decimal"
      autocomplete="off"
      required
    />
    <Field
      label="Ends at (m)"
      value={edit @finding.end}
      inputmode="decimal"
      autocomplete="off"
      placeholder="Same spot"
    />
    <label>
      "Kind"
      <select value={edit @finding.kind}>
        for kind in Kind.all {
          <option value={kind.name}>{kind.label}</option>
        }
      </select>
    </label>
    <fieldset class="scores">
      <legend>"Points"</legend>
      for points in 1..=4 {
        <label class="score score-{points}">
          <input
            type="radio"
            aria-label={words.points(points)}
            value="{points}"
            checked={edit @finding.points}
            required
          />
          "{points}"
        </label>
      }
    </fieldset>
    <Field label="Note" value={edit @finding.note} autocomplete="off"/>
  </div>
}
