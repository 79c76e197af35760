// The forms for what's on a roll's tag.
import editing { Draft }
import router
import widgets/dialog { Dialog }
import ../../src/rolls { ShownRoll, Tag }
import ./fabric_field { FabricField }
import ./layout { Field }

pub view NewRollDialog(on.close) {
  var draft = Draft<Tag>.blank()

  <Dialog aria-label="New roll" on.close={on.close()}>
    <h2>"New roll"</h2>
    <form
      edits={edit @draft}
      key={1}
      on.submit={
        id = await Server.rolls.add(form)
        router.push("/rolls/{id}")
      }
    >
      <TagFields tag={edit @draft}/>
      <footer>
        <button type="button" on.click={on.close()}>"Cancel"</button>
        <button class="primary">"Add roll"</button>
      </footer>
    </form>
  </Dialog>
}

pub view TagDialog(roll: ShownRoll, on.close) {
  var draft = Draft.of(roll.tag)

  <Dialog aria-label="Edit the roll" on.close={on.close()}>
    <h2>"Edit roll {roll.tag.number}"</h2>
    <form
      edits={edit @draft}
      key={roll.id}
      on.submit={
        await Server.rolls.correct(roll.id, form)
        on.close()
      }
    >
      <TagFields tag={edit @draft}/>
      <footer>
        <button type="button" on.click={on.close()}>"Cancel"</button>
        <button class="primary">"Save"</button>
      </footer>
    </form>
  </Dialog>
}

view TagFields(edit tag: Draft<Tag>) {
  <Field label="Roll number" value={edit @tag.number} required autocomplete="off" autofocus/>
  <FabricField
    text={@tag.fabric.text()}
    form-part={edit @tag.fabric}
    on.enter={editing.enter(edit @tag.fabric, value)}
    placeholder="Cotton poplin, 150 cm"
    starts_unnarrowed
  />
  <Field
    label="Length (m)"
    value={edit @tag.length}
    inputmode="decimal"
    required
    autocomplete="off"
  />
}
