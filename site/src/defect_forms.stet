// The forms that record a defect and correct one.
import drafts
import editing { Draft }
import widgets/dialog { Dialog }
import ../../share/cloth { Defect, Kind }
import ../../share/finding { Finding }
import ../../src/defects
import ./layout { Field }
import ./words

table Entry | label: Str {
  start     | "Starts at (m)"
  end       | "Ends at (m)"
  kind      | "Kind"
  points    | "Points"
  note      | "Note"
}

// ## A defect that's typed but not recorded

// What this tab's form holds. A draft can only be a var of its form's own view, so the form keeps
// this up to date.
var typed_here: List<drafts.Field> = []

// Whether the roll that's on the screen has one, in any of the browser's tabs.
pub fn has_unrecorded_defect() -> Bool {
  // A draft belongs to its screen's path, which names the roll, and `has_form` says that its form
  // is on this screen. No other form here is autosaved, so those are this roll's new defects.
  in_other_tabs = drafts.all.filter(it => it.has_form).flat_map(it => copy it.unshown)
  is_begun(@typed_here) or is_begun(in_other_tabs)
}

// The form always has a kind, so that alone isn't a defect.
fn is_begun(typed: [drafts.Field]) -> Bool {
  typed.any(it => it.label != Entry.kind.label and not it.text.is_blank())
}

// This lists a draft as Autosave lists another tab's, by its fields' labels.
fn typed_in(draft: Draft<Finding>) -> List<drafts.Field> {
  Entry.all.map(entry => drafts.Field {
    label: entry.label,
    text: match entry {
      :start => draft.start.text()
      :end => draft.end.text()
      :kind => draft.kind.text()
      :points => draft.points.text()
      :note => draft.note.text()
    },
  })
}

// ## The forms

// An inspector enters one defect after another, so the focus goes back to the first field.
pub view NewDefectForm(roll_id: Text, is_hidden: Bool) {
  var draft = Draft<Finding>.blank()

  task share_typing {
    restart on @draft

    @typed_here = typed_in(@draft)
  }

  <form
    class="card new-defect"
    aria-label="Record a defect"
    hidden={is_hidden}
    edits={edit @draft}
    key={roll_id}
    on.submit={
      await Server.defects.add(roll_id, form)
      form.reset()
      Window.focus("new-start")
    }
  >
    <FindingFields finding={edit @draft} form_name="new"/>
    <div class="row buttons">
      <button class="primary">"Record defect"</button>
      <button type="button" disabled={not is_begun(typed_in(@draft))} on.click={form.reset()}>
        "Discard defect"
      </button>
    </div>
    <drafts.Autosave name="new defect"/>
  </form>
}

pub view CorrectionDialog(roll_id: Text, defect: Defect, on.close) {
  var draft = Draft.of(Finding(defect))

  <Dialog aria-label="Correct a defect" on.close={on.close()}>
    <h2>"Correct the {words.defect(defect)}"</h2>
    <form
      edits={edit @draft}
      key={defect.id}
      on.submit={
        await Server.defects.correct(roll_id, defect.id, form)
        on.close()
      }
    >
      <FindingFields finding={edit @draft} form_name="corrected"/>
      <footer>
        <button type="button" on.click={on.close()}>"Cancel"</button>
        <button class="primary">"Save"</button>
      </footer>
    </form>
  </Dialog>
}

view FindingFields(edit finding: Draft<Finding>, form_name: Literal) {
  <div class="finding">
    <Field
      label={Entry.start.label}
      id="{form_name}-start"
      value={edit @finding.start}
      inputmode="decimal"
      autocomplete="off"
      required
    />
    <Field
      label={Entry.end.label}
      value={edit @finding.end}
      inputmode="decimal"
      autocomplete="off"
      placeholder="Same spot"
    />
    <label>
      {Entry.kind.label}
      <select value={edit @finding.kind}>
        for kind in Kind.all {
          <option value={kind.name}>{kind.label}</option>
        }
      </select>
    </label>
    <fieldset class="scores">
      <legend>{Entry.points.label}</legend>
      for points in 1..=4 {
        <label class="score score-{points}">
          <input
            type="radio"
            aria-label={words.points(points)}
            value="{points}"
            checked={edit @finding.points}
            required
          />
          "{points}"
        </label>
      }
    </fieldset>
    <Field label={Entry.note.label} value={edit @finding.note} autocomplete="off"/>
  </div>
}
