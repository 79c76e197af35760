// The buyers and their grades. For an inspector the query is refused, and they get the error page.
import calls
import icons { Icon }
import extra/data_table
import widgets/dialog
import widgets/menus
import ../../share/grade { Grade }
import ../../src/buyers { ListedBuyer }
import ./buyer_forms { BuyerDialog, NewBuyerDialog }
import ./layout { Shell }
import ./words

view BuyersScreen() at "/buyers" in Shell {
  live listed = await Server.buyers.list()
  var is_adding = false

  <title>"Buyers · Kesim"</title>
  <header>
    <hgroup>
      <h1>"Buyers"</h1>
      <p>
        "What each buyer accepts and pays. After a change here, waiting plans have to be made again."
      </p>
    </hgroup>
    <button class="primary" on.click={@is_adding = true}>
      <Icon name={icons.plus}/>"New buyer"
    </button>
  </header>
  if @listed.is_empty() {
    <div class="empty">
      <Icon name={icons.handshake}/>
      <p>"There are no buyers yet. Add one with their grades, and rolls can then be planned."</p>
    </div>
  }
  for buyer in @listed { <BuyerCard buyer={buyer}/> }
  if @is_adding { <NewBuyerDialog on.close={@is_adding = false}/> }
}

view BuyerCard(buyer: ListedBuyer) {
  live name = buyer.terms.name
  live decision = calls.deciding_on(buyer)
  var is_editing = false

  fn delete() {
    detail = "Plans that were approved keep their grades and prices."
    if await dialog.confirm("Delete {@name}?", detail, accept: "Delete", is_destructive: true) {
      await Server.buyers.delete(@decision.seen)
    }
  }

  <article class="card stack buyer" class.paused={buyer.is_paused}>
    <div class="row">
      <h2>{@name}</h2>
      if buyer.is_paused { <span class="badge warning">"Paused"</span> }
      <button class="end" aria-label="Edit {@name}" on.click={@is_editing = true}>"Edit"</button>
      <menus.Menu aria-label="More for {@name}" class="icon">
        view label() { <Icon name={icons.ellipsis}/> }
        <menus.MenuItem on.click={await Server.buyers.set_paused(buyer.id, not buyer.is_paused)}>
          if buyer.is_paused { "Include in new plans" } else { "Leave out of new plans" }
        </menus.MenuItem>
        <menus.MenuItem on.click={await delete()}>"Delete buyer"</menus.MenuItem>
      </menus.Menu>
    </div>
    <GradeTable grades={buyer.terms.grades} label="Grades of {@name}"/>
  </article>
  if @is_editing {
    <BuyerDialog buyer={buyer} on.close={@is_editing = false}/>
  }
}

view GradeTable(grades: List<Grade>, label: Str) {
  live columns = [
    data_table.column("name", "Grade"),
    data_table.column("min_length", "Minimum length", width: 170),
    data_table.column("max_points_per_meter", "Most points per meter", width: 200),
    data_table.column("price", "Price per meter", width: 170),
  ]
  live table = data_table.table(grades, grade => "{grade.id}", @columns, default_sort: "-price")

  <data_table.Table table={@table} label={label}>
    view cell(grade, field) {
      match field {
        "name" => <span>
          "{grade.name} "
          if grade.is_on_order_only { <span class="badge">"On order only"</span> }
        </span>
        "min_length" => "{words.meters(grade.min_length)}"
        "max_points_per_meter" => "{words.limit(grade.max_points_per_meter)}"
        else => <strong>{words.lira(grade.price)}</strong>
      }
    }
  </data_table.Table>
}
