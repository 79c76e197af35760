// The forms for what's on a roll's tag.
import router
import widgets/dialog { Dialog }
import ../../src/rolls
import ./layout { Field }

pub view NewRollDialog(on.close) {
  <Dialog aria-label="New roll" on.close={on.close()}>
    <h2>"New roll"</h2>
    <form
      on.submit={
        id = await Server.rolls.add(form)
        router.push("/rolls/{id}")
      }
    >
      <Field label="Roll number" name="number" required autocomplete="off" autofocus/>
      <Field label="Fabric" name="fabric" placeholder="Cotton poplin, 150 cm"/>
      <Field label="Length (m)" name="length" inputmode="decimal" required autocomplete="off"/>
      <footer>
        <button type="button" on.click={on.close()}>"Cancel"</button>
        <button class="primary">"Add roll"</button>
      </footer>
    </form>
  </Dialog>
}
