// The tables under a plan's drawing.
import extra/data_table
import ../../src/plan_view { Part, ShownBid, ShownPlan }
import ./drawing
import ./words

// The cut list's columns. The one that has no width takes the rest. A printout leaves out the
// money.
table CutColumn | label: Str  | pixels: data_table.Width? | tablet_rems: F64? | is_money: Bool {
  piece         | "Piece"     | none                      | none              | false
  span          | "From – to" | 180                       | 8.5               | false
  length        | "Length"    | 120                       | 5.25              | false
  points        | "Points"    | 170                       | 6.75              | false
  price         | "Per meter" | 130                       | 5.25              | true
  worth         | "Value"     | 150                       | 6.75              | true
}

fn CutColumn.named(field: Str) -> CutColumn {
  CutColumn.from_name(field) else panic("that's one of the cut list's columns")
}

// The order is that of the cuts, so no column can be sorted by.
fn CutColumn.in_table(self) -> data_table.Column {
  data_table.column(
    @name,
    @label,
    width: @pixels,
    numeric: self is not :piece,
    cell_class: if self is :piece { "wrap" } else if @is_money { "money" } else { none },
    has_data: false,
  )
}

pub view CutList(plan: ShownPlan) {
  live columns = CutColumn.all.map(it => it.in_table())
  live table = data_table.table(plan.parts, part => "{part.from}", @columns, is_paged: false)

  <section class="cut-list">
    <h2>"Cut list"</h2>
    <data_table.Table table={@table} label="Cut list">
      view header(_, column) { <CutHeader column={CutColumn.named(column.field)}/> }
      view cell(part, field) {
        <PartCell part={part} column={CutColumn.named(field)} hue={drawing.hue(plan.parts, part)}/>
      }
    </data_table.Table>
  </section>
}

// The table's own header takes no class or style, so CSS could only find it by its position.
view CutHeader(column: CutColumn) {
  if column.pixels is some(pixels) and column.tablet_rems is some(rems) {
    <th
      scope="col"
      aria-label={column.label}
      class="numeric"
      class.money={column.is_money}
      style.--width="{pixels}px"
      style.--tablet-width="{rems}rem"
    >
      <span>{column.label}</span>
    </th>
  } else {
    <th scope="col" aria-label={column.label}><span>{column.label}</span></th>
  }
}

view PartCell(part: Part, column: CutColumn, hue: Int) {
  match (column, part.sale) {
    (:piece, some(sale)) => <span class="piece-name">
      <span class="piece-number grade-{hue}">"{sale.number}"</span>
      " {words.sold_as(sale)}"
    </span>
    (:piece, none) => <span class="piece-name muted">
      <span class="piece-number scrap"></span>"Scrap"
    </span>
    (:span, _) => "{words.span(part.from, part.to)}"
    (:length, _) => "{words.meters(part.to - part.from)}"
    (:points, some(sale)) => <span>
      "{part.points}" <span class="muted">" of {sale.points_allowed} allowed"</span>
    </span>
    (:points, none) => "{part.points}"
    (:price, some(sale)) => "{words.lira(sale.price)}"
    (:worth, some(_)) => <strong>{words.lira(part.worth)}</strong>
    else => "–"
  }
}

// What each buyer would pay for the roll if it were cut for them alone, beside the best mix.
pub view BidTable(plan: ShownPlan, on.replan: Text?) {
  live may_replan = plan.approved is none and plan.standing is :current
  live columns = [
    data_table.column("buyer", "Buyer"),
    data_table.column("sold", "Would take"),
    data_table.column("worth", "Would pay"),
    data_table.column("loss", "Less than the best mix", numeric: true, has_data: false),
    data_table.actions_column("Choose", width: 190),
  ]
  live table = data_table.table(plan.bids, bid => copy bid.buyer_id, @columns, is_paged: false)

  if plan.bids.size < 2 { return }
  <section class="bids">
    <header>
      <h2>"If it all went to one buyer"</h2>
      if @may_replan and plan.only_buyer_id is not none {
        <button on.click={await on.replan(none)}>"Plan for all buyers"</button>
      }
    </header>
    <data_table.Table table={@table} label="Buyers compared">
      view cell(bid, field) {
        match field {
          "buyer" => "{bid.buyer}"
          "sold" => "{words.meters(bid.sold)}"
          "worth" => "{words.lira(bid.worth)}"
          "loss" => "{words.lira(plan.worth_for_everyone - bid.worth)}"
          else => <BidChoice
            plan={plan}
            bid={bid}
            may_replan={@may_replan}
            on.choose={await on.replan(bid.buyer_id)}
          />
        }
      }
    </data_table.Table>
  </section>
}

view BidChoice(plan: ShownPlan, bid: ShownBid, may_replan: Bool, on.choose) {
  if plan.only_buyer_id == bid.buyer_id {
    <span class="badge primary">"This plan"</span>
  } else if may_replan and bid.worth > 0 {
    <button class="small" aria-label="Plan for {bid.buyer} only" on.click={await on.choose()}>
      "Plan for them only"
    </button>
  }
}
