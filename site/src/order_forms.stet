// The forms that add an order and change one.
import calls
import editing { Draft }
import widgets/dialog { Dialog }
import ../../share/order_lock
import ../../src/buyers { ListedBuyer }
import ../../src/order { OrderTerms }
import ../../src/orders { ListedOrder }
import ./fabric_field { FabricField }
import ./layout { Field }
import ./words

pub view NewOrderDialog(buyers: List<ListedBuyer>, on.close) {
  var draft = Draft<OrderTerms>.blank()

  <Dialog aria-label="New order" on.close={on.close()}>
    <h2>"New order"</h2>
    <form
      edits={edit @draft}
      key={1}
      on.submit={
        _ = await Server.orders.add(form)
        on.close()
      }
    >
      <OrderFields terms={edit @draft} buyers={buyers}/>
      <footer>
        <button type="button" on.click={on.close()}>"Cancel"</button>
        <button class="primary">"Add order"</button>
      </footer>
    </form>
  </Dialog>
}

// The locked terms of one draft, with the price and the meters of another. The server has the same
// for saved terms, in orders.stet, but a draft may hold text that can't be read.
fn with_unlocked_from(
  take terms: Draft<OrderTerms>,
  other: Draft<OrderTerms>,
) -> Draft<OrderTerms> {
  (terms.price, terms.wanted) = (copy other.price, copy other.wanted)
  terms
}

pub view OrderDialog(order: ListedOrder, buyers: List<ListedBuyer>, on.close) {
  var draft = Draft.of(order.terms)
  live saved = Draft.of(order.terms)
  live is_locked = order.filled > 0
  live filled = words.meters(order.filled)

  // A colleague's approval can lock a field that has been typed in.
  live has_locked_edit = @is_locked and with_unlocked_from(@draft, @saved).value() != order.terms

  <Dialog aria-label="Edit an order" on.close={on.close()}>
    <h2>"Edit order {order.terms.number}"</h2>
    if @is_locked {
      <p class="muted">
        "It has {@filled} filled, so only its price and its meters can be changed."
      </p>
    }
    <form
      edits={edit @draft}
      key={order.id}
      on.submit={
        // The server would refuse this too, but a locked field that's blank never gets that far.
        if @has_locked_edit {
          fail calls.invalid(order_lock.refusal(order.terms.number, @filled))
        }
        await Server.orders.change(order.id, form)
        on.close()
      }
    >
      <OrderFields terms={edit @draft} buyers={buyers} is_locked={@is_locked}/>
      if @has_locked_edit {
        <button type="button" on.click={@draft = with_unlocked_from(@saved, @draft)}>
          "Use saved number, buyer, grade and fabric"
        </button>
      }
      <footer>
        <button type="button" on.click={on.close()}>"Cancel"</button>
        <button class="primary">"Save"</button>
      </footer>
    </form>
  </Dialog>
}

view OrderFields(
  edit terms: Draft<OrderTerms>,
  buyers: List<ListedBuyer>,
  is_locked: Bool = false,
) {
  <fieldset class="lockable" role="none" disabled={is_locked}>
    <LockableFields terms={edit @terms} buyers={buyers} suggests={not is_locked}/>
  </fieldset>
  <Field label="Price per meter (₺)" value={edit @terms.price} inputmode="decimal" required/>
  <Field label="Meters wanted" value={edit @terms.wanted} inputmode="decimal" required/>
}

view LockableFields(edit terms: Draft<OrderTerms>, buyers: List<ListedBuyer>, suggests: Bool) {
  live grades = buyers.first_where(it => it.id == @terms.buyer_id.text())?.terms.grades else []

  // A grade's id means something else to another buyer.
  fn choose_first_grade() {
    if @grades.first() is some(grade) { @terms.grade_id.set(grade.id) }
  }

  <Field label="Order number" value={edit @terms.number} required autocomplete="off" autofocus/>
  <div>
    <label>
      "Buyer"
      <select value={edit @terms.buyer_id} required on.change={choose_first_grade()}>
        <option value="">"Choose a buyer"</option>
        for buyer in buyers { <option value={buyer.id}>{buyer.terms.name}</option> }
      </select>
    </label>
  </div>
  <div>
    <label>
      "Grade"
      <select value={edit @terms.grade_id} required>
        for grade in @grades { <option value="{grade.id}">{grade.name}</option> }
      </select>
    </label>
  </div>
  if suggests {
    <FabricField
      text={@terms.fabric.text()}
      form-part={edit @terms.fabric}
      on.enter={editing.enter(edit @terms.fabric, value)}
    />
  } else {
    <Field label="Fabric" value={edit @terms.fabric}/>
  }
}
