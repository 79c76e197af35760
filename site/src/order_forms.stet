// The forms that add an order and change one.
import calls
import editing { Draft }
import widgets/dialog { Dialog }
import ../../src/buyers { ListedBuyer }
import ../../src/order { OrderTerms }
import ../../src/orders { ListedOrder }
import ./fabric_field { FabricField }
import ./layout { Field }
import ./words

pub view NewOrderDialog(buyers: List<ListedBuyer>, on.close) {
  var draft = Draft<OrderTerms>.blank()

  <Dialog aria-label="New order" on.close={on.close()}>
    <h2>"New order"</h2>
    <form
      edits={edit @draft}
      key={1}
      on.submit={
        _ = await Server.orders.add(form)
        on.close()
      }
    >
      <OrderFields terms={edit @draft} buyers={buyers}/>
      <footer>
        <button type="button" on.click={on.close()}>"Cancel"</button>
        <button class="primary">"Add order"</button>
      </footer>
    </form>
  </Dialog>
}

pub view OrderDialog(order: ListedOrder, buyers: List<ListedBuyer>, on.close) {
  var draft = Draft.of(order.terms)
  live is_filled = order.filled > 0

  live lock_reason =
    "has {words.meters(order.filled)} filled, so only its price and its meters can be changed."

  // A colleague's approval can lock a field that has been typed in.
  live has_locked_edit = @is_filled
    and (@draft.number.value() != order.terms.number
      or @draft.buyer_id.value() != order.terms.buyer_id
      or @draft.grade_id.value() != order.terms.grade_id
      or @draft.fabric.value() != order.terms.fabric)

  fn take_back_locked_edits() {
    @draft.number.set(order.terms.number)
    @draft.buyer_id.set(order.terms.buyer_id)
    @draft.grade_id.set(order.terms.grade_id)
    @draft.fabric.set(order.terms.fabric)
  }

  <Dialog aria-label="Edit an order" on.close={on.close()}>
    <h2>"Edit order {order.terms.number}"</h2>
    if @is_filled { <p class="muted">"It {@lock_reason}"</p> }
    <form
      edits={edit @draft}
      key={order.id}
      on.submit={
        // The server would refuse this too, but a locked field that's blank never gets that far.
        if @has_locked_edit {
          fail calls.invalid("Order {order.terms.number} {@lock_reason}")
        }
        await Server.orders.change(order.id, form)
        on.close()
      }
    >
      <OrderFields terms={edit @draft} buyers={buyers} is_locked={@is_filled}/>
      if @has_locked_edit {
        <button type="button" on.click={take_back_locked_edits()}>
          "Use saved number, buyer, grade and fabric"
        </button>
      }
      <footer>
        <button type="button" on.click={on.close()}>"Cancel"</button>
        <button class="primary">"Save"</button>
      </footer>
    </form>
  </Dialog>
}

view OrderFields(
  edit terms: Draft<OrderTerms>,
  buyers: List<ListedBuyer>,
  is_locked: Bool = false,
) {
  live grades = buyers.first_where(it => it.id == @terms.buyer_id.text())?.terms.grades else []

  // A grade's id means something else to another buyer.
  fn choose_first_grade() {
    if @grades.first() is some(grade) { @terms.grade_id.set(grade.id) }
  }

  <Field
    label="Order number"
    value={edit @terms.number}
    required
    disabled={is_locked}
    autocomplete="off"
    autofocus
  />
  <div>
    <label>
      "Buyer"
      <select
        value={edit @terms.buyer_id}
        required
        disabled={is_locked}
        on.change={choose_first_grade()}
      >
        <option value="">"Choose a buyer"</option>
        for buyer in buyers { <option value={buyer.id}>{buyer.terms.name}</option> }
      </select>
    </label>
  </div>
  <div>
    <label>
      "Grade"
      <select value={edit @terms.grade_id} required disabled={is_locked}>
        for grade in @grades { <option value="{grade.id}">{grade.name}</option> }
      </select>
    </label>
  </div>
  if is_locked {
    <Field label="Fabric" value={edit @terms.fabric} disabled/>
  } else {
    <FabricField
      text={@terms.fabric.text()}
      form-part={edit @terms.fabric}
      on.enter={editing.enter(edit @terms.fabric, value)}
    />
  }
  <Field label="Price per meter (₺)" value={edit @terms.price} inputmode="decimal" required/>
  <Field label="Meters wanted" value={edit @terms.wanted} inputmode="decimal" required/>
}
