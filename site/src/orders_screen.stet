// The buyers' orders. For an inspector the queries are refused, and they get the error page.
import calls
import icons { Icon }
import extra/data_table { Query }
import widgets/dialog { Dialog }
import ../../src/buyers
import ../../src/orders { Filling, ListedOrder }
import ./layout { Loading, Shell }
import ./order_forms { NewOrderDialog, OrderDialog }
import ./words

fn columns() -> List<data_table.Column> {
  [
    data_table.column("number", "Order", cell_class: "wrap", has_data: false),
    data_table.column("buyer", "Buyer and grade", cell_class: "wrap", has_data: false),
    data_table.column("fabric", "Fabric", cell_class: "wrap", has_data: false),
    data_table.column("price", "Per meter", numeric: true, has_data: false),
    data_table.column("wanted", "Wanted", numeric: true, has_data: false),
    data_table.column("filled", "Filled", sortable: false),
    data_table.column("left", "Left", sortable: false),
    data_table.column("rolls", "Filled by", has_data: false),
    data_table.actions_column("Change", width: 140),
  ]
}

view OrdersScreen(edit page: Int = 1, edit page_size: Int = 25) at "/orders" in Shell {
  live found = await Server.orders.list(Query { page: @page, page_size: @page_size })
  live known_buyers = await Server.buyers.list()
  live query = Query { page: @page, page_size: @page_size }
  live table = data_table.table(
    @found.rows,
    order => order.id,
    columns(),
    @query,
    server_total: @found.total,
    is_loading: @found.query != @query,
    on.query: (@page, @page_size) = (value.page, value.page_size),
  )
  var is_adding = false

  // A dialog keeps its order, since a colleague's change can move that to another page.
  var edited: ListedOrder? = none
  var opened: ListedOrder? = none

  <title>"Orders · Kesim"</title>
  <header>
    <hgroup>
      <h1>"Orders"</h1>
      <p>
        "Only approved plans fill an order. After a change here, that fabric's waiting plans have to be made again."
      </p>
    </hgroup>
    <button class="primary" disabled={@known_buyers.is_empty()} on.click={@is_adding = true}>
      <Icon name={icons.plus}/>"New order"
    </button>
  </header>
  <data_table.Table
    table={@table}
    label="Orders"
    empty={if @known_buyers.is_empty() { "Add a buyer first." } else { "There are no orders yet." }}
  >
    view cell(order, field) {
      <OrderCell order={order} field={field} on.open={@edited = order} on.list={@opened = order}/>
    }
  </data_table.Table>
  <data_table.Footer table={@table}/>
  if @is_adding {
    <NewOrderDialog buyers={@known_buyers} on.close={@is_adding = false}/>
  }
  if @edited is some(order) {
    <OrderDialog key={order.id} order={order} buyers={@known_buyers} on.close={@edited = none}/>
    <FollowOrder id={order.id} rows={@found.rows} on.change={@edited = value}/>
  }
  if @opened is some(order) {
    <AllRolls order={order} on.close={@opened = none}/>
  }
}

// Reports each version of an order, whichever page of the list it's on. One that's among `rows`
// isn't asked for again, since no form can be sent while a query is loading.
view FollowOrder(id: Text, rows: [ListedOrder], on.change: ListedOrder) {
  if rows.first_where(it => it.id == id) is some(row) {
    <ReportOrder order={row} on.change={on.change(value)}/>
  } else {
    <FetchOrder id={id} on.change={on.change(value)}/>
  }
}

// A view's query always runs, so this one needs a view of its own.
view FetchOrder(id: Text, on.change: ListedOrder) {
  live fetched = Server.orders.one(id)

  if @fetched is some(order) {
    <ReportOrder order={order} on.change={on.change(value)}/>
  }
}

view ReportOrder(order: ListedOrder, on.change: ListedOrder) {
  task report {
    restart on order

    on.change(order)
  }
}

view OrderCell(order: ListedOrder, field: Text, on.open, on.list) {
  match field {
    "number" => <strong>{order.terms.number}</strong>
    "buyer" => "{order.names.buyer} · {order.names.grade}"
    "fabric" => "{order.terms.fabric}"
    "price" => "{words.lira(order.terms.price)}"
    "wanted" => "{words.meters(order.terms.wanted)}"
    "filled" => "{words.meters(order.filled)}"
    "left" => <strong>{words.meters(order.left)}</strong>
    "rolls" => <LatestRolls order={order} on.list={on.list()}/>
    else => if order.is_open {
      <OrderButtons order={order} on.open={on.open()}/>
    } else {
      <span class="badge">"Closed"</span>
    }
  }
}

view LatestRolls(order: ListedOrder, on.list) {
  <div>
    if order.roll_count == 0 { "–" }
    for filling in order.latest_rolls {
      <div>
        <RollLink filling={filling}/> <span class="muted">" {words.meters(filling.length)}"</span>
      </div>
    }
    if order.roll_count > order.latest_rolls.size {
      <button class="link" on.click={on.list()}>
        "All {order.roll_count.with_commas()} rolls"
      </button>
    }
  </div>
}

view RollLink(filling: Filling) { <a href="/rolls/{filling.roll_id}">{filling.number}</a> }

view AllRolls(order: ListedOrder, on.close) {
  live loaded = Server.orders.rolls(order.id)
  live shown = [data_table.column("number", "Roll"), data_table.column("length", "Fills")]
  live table = data_table.table(@loaded, filling => copy filling.roll_id, @shown)

  <Dialog aria-label="An order's rolls" on.close={on.close()}>
    <h2>"Rolls that fill {order.terms.number}"</h2>
    if @loaded is none {
      <Loading failure={@loaded.failure}/>
    } else {
      <data_table.Table table={@table} label="Rolls">
        view cell(filling, field) {
          if field == "number" {
            <RollLink filling={filling}/>
          } else {
            "{words.meters(filling.length)}"
          }
        }
      </data_table.Table>
      <data_table.Footer table={@table}/>
    }
    <footer><button on.click={on.close()}>"Done"</button></footer>
  </Dialog>
}

view OrderButtons(order: ListedOrder, on.open) {
  live decision = calls.deciding_on(order.version)
  live number = order.terms.number

  fn close() {
    detail = "New plans won't sell to it, and it can't be changed or opened again."
    if await dialog.confirm(
      "Close order {@number}?",
      detail,
      accept: "Close for good",
      is_destructive: true,
    ) {
      await Server.orders.close(@decision.seen)
    }
  }

  <span class="row-buttons">
    <button class="small" aria-label="Edit {@number}" on.click={on.open()}>"Edit"</button>
    <button class="small ghost" aria-label="Close {@number}" on.click={await close()}>
      "Close"
    </button>
  </span>
}
