// The forms that add a buyer and change one.
import editing { Draft }
import icons { Icon }
import widgets/dialog { Dialog }
import ../../share/grade { Grade, max_grades }
import ../../src/buyers { ListedBuyer, Terms }
import ./layout { Field }
import ./words

pub view NewBuyerDialog(on.close) {
  var draft = Draft<Terms>.blank().preset((edit terms) => terms.grades.add().id.set(0))

  <Dialog aria-label="New buyer" class="wide-dialog" on.close={on.close()}>
    <h2>"New buyer"</h2>
    <form
      edits={edit @draft}
      key={1}
      on.submit={
        _ = await Server.buyers.add(form)
        on.close()
      }
    >
      <TermsFields terms={edit @draft}/>
      <footer>
        <button type="button" on.click={on.close()}>"Cancel"</button>
        <button class="primary">"Add buyer"</button>
      </footer>
    </form>
  </Dialog>
}

pub view BuyerDialog(buyer: ListedBuyer, on.close) {
  var draft = Draft.of(buyer.terms)

  <Dialog aria-label="Edit a buyer" class="wide-dialog" on.close={on.close()}>
    <h2>"Edit {buyer.terms.name}"</h2>
    <form
      edits={edit @draft}
      key={buyer.id}
      on.submit={
        await Server.buyers.change(buyer.id, form)
        on.close()
      }
    >
      <TermsFields terms={edit @draft}/>
      <footer>
        <button type="button" on.click={on.close()}>"Cancel"</button>
        <button class="primary">"Save"</button>
      </footer>
    </form>
  </Dialog>
}

view TermsFields(edit terms: Draft<Terms>) {
  <Field label="Buyer's name" value={edit @terms.name} required autocomplete="off" autofocus/>
  for i, grade in @terms.grades {
    <GradeFields
      grade={edit @terms.grades[i]}
      number={i + 1}
      is_only={@terms.grades.size == 1}
      on.remove={_ = @terms.grades.remove(i)}
    />
  }
  <div>
    <button
      type="button"
      disabled={@terms.grades.size >= max_grades}
      on.click={@terms.grades.add().id.set(1 + Random.below(1 << 50))}
    >
      <Icon name={icons.plus}/>"Add a grade"
    </button>
  </div>
}

view GradeFields(edit grade: Draft<Grade>, number: Int, is_only: Bool, on.remove) {
  <div class="grade" role="group" aria-label="Grade {number}">
    <Field label="Grade" value={edit @grade.name} required autocomplete="off"/>
    <Field label="Minimum length (m)" value={edit @grade.min_length} inputmode="decimal" required/>
    <Field
      label="Most points per meter"
      value={edit @grade.max_points_per_meter}
      inputmode="decimal"
      required
    />
    <Field label="Price per meter (₺)" value={edit @grade.price} inputmode="decimal" required/>
    <button
      type="button"
      class="ghost icon"
      aria-label="Remove grade {number}"
      disabled={is_only}
      on.click={on.remove()}
    >
      <Icon name={icons.x}/>
    </button>

    <label class="on-order">
      <input type="checkbox" checked={edit @grade.is_on_order_only}/> "On order only"
    </label>

    // Buyers often quote points per 100 m, so this helps to catch a limit that's 100 times too big.
    if @grade.value() is some(whole) {
      allowed = whole.points_allowed(whole.min_length.units)
      <small class="muted">
        "A piece of {words.meters(whole.min_length)} may have {words.points(allowed)}."
      </small>
    }
  </div>
}
