// The forms that add an order and change one.
import editing { Draft }
import widgets/dialog { Dialog }
import ../../src/buyers { ListedBuyer }
import ../../src/order { OrderTerms }
import ../../src/orders { ListedOrder }
import ./fabric_field { FabricField }
import ./layout { Field }
import ./words

pub view NewOrderDialog(buyers: List<ListedBuyer>, on.close) {
  var draft = Draft<OrderTerms>.blank()

  <Dialog aria-label="New order" on.close={on.close()}>
    <h2>"New order"</h2>
    <form
      edits={edit @draft}
      key={1}
      on.submit={
        _ = await Server.orders.add(form)
        on.close()
      }
    >
      <OrderFields terms={edit @draft} buyers={buyers}/>
      <footer>
        <button type="button" on.click={on.close()}>"Cancel"</button>
        <button class="primary">"Add order"</button>
      </footer>
    </form>
  </Dialog>
}

pub view OrderDialog(order: ListedOrder, buyers: List<ListedBuyer>, on.close) {
  var draft = Draft.of(order.terms)
  live is_filled = order.filled > 0

  // A colleague's approval can lock a field that has been typed in.
  task take_back_locked_fields {
    run while @is_filled

    @draft.number.set(order.terms.number)
    @draft.buyer_id.set(order.terms.buyer_id)
    @draft.grade_id.set(order.terms.grade_id)
    @draft.fabric.set(order.terms.fabric)
  }

  <Dialog aria-label="Edit an order" on.close={on.close()}>
    <h2>"Edit order {order.terms.number}"</h2>
    if @is_filled {
      <p class="muted">
        "It has {words.meters(order.filled)} filled, so only its price and its meters can be changed."
      </p>
    }
    <form
      edits={edit @draft}
      key={order.id}
      on.submit={
        await Server.orders.change(order.id, form)
        on.close()
      }
    >
      <OrderFields terms={edit @draft} buyers={buyers} is_locked={@is_filled}/>
      <footer>
        <button type="button" on.click={on.close()}>"Cancel"</button>
        <button class="primary">"Save"</button>
      </footer>
    </form>
  </Dialog>
}

view OrderFields(
  edit terms: Draft<OrderTerms>,
  buyers: List<ListedBuyer>,
  is_locked: Bool = false,
) {
  live grades = buyers.first_where(it => it.id == @terms.buyer_id.text())?.terms.grades else []

  // A grade's id means something else to another buyer.
  fn choose_first_grade() {
    if @grades.first() is some(grade) { @terms.grade_id.set(grade.id) }
  }

  <Field
    label="Order number"
    value={edit @terms.number}
    required
    disabled={is_locked}
    autocomplete="off"
    autofocus
  />
  <div>
    <label>
      "Buyer"
      <select
        value={edit @terms.buyer_id}
        required
        disabled={is_locked}
        on.change={choose_first_grade()}
      >
        <option value="">"Choose a buyer"</option>
        for buyer in buyers { <option value={buyer.id}>{buyer.terms.name}</option> }
      </select>
    </label>
  </div>
  <div>
    <label>
      "Grade"
      <select value={edit @terms.grade_id} required disabled={is_locked}>
        for grade in @grades { <option value="{grade.id}">{grade.name}</option> }
      </select>
    </label>
  </div>
  if is_locked {
    <Field label="Fabric" value={edit @terms.fabric} disabled/>
  } else {
    <FabricField
      text={@terms.fabric.text()}
      form-part={edit @terms.fabric}
      on.enter={editing.enter(edit @terms.fabric, value)}
    />
  }
  <Field label="Price per meter (₺)" value={edit @terms.price} inputmode="decimal" required/>
  <Field label="Meters wanted" value={edit @terms.wanted} inputmode="decimal" required/>
}
