// The tables under a plan's drawing.
import extra/data_table
import ../../src/plan_view { Part, ShownBid, ShownPlan }
import ./drawing
import ./words

// The order is that of the cuts, so it can't be sorted. A printout leaves out the last two columns.
pub view CutList(plan: ShownPlan) {
  live columns = [
    data_table.column("piece", "Piece", cell_class: "wrap", has_data: false),
    data_table.column("from", "From – to", sortable: false, width: 180),
    data_table.column("length", "Length", width: 120, numeric: true, has_data: false),
    data_table.column("points", "Points", sortable: false, width: 170),
    data_table.column("price", "Per meter", width: 130, numeric: true, has_data: false),
    data_table.column("worth", "Value", sortable: false, width: 150),
  ]
  live table = data_table.table(plan.parts, part => "{part.from}", @columns, is_paged: false)

  <section class="cut-list">
    <h2>"Cut list"</h2>
    <data_table.Table table={@table} label="Cut list">
      view cell(part, field) {
        <PartCell part={part} field={field} hue={drawing.hue(plan.parts, part)}/>
      }
    </data_table.Table>
  </section>
}

view PartCell(part: Part, field: Text, hue: Int) {
  match (field, part.sale) {
    ("piece", some(sale)) => <span class="piece-name">
      <span class="piece-number grade-{hue}">"{sale.number}"</span>
      " {words.sold_as(sale)}"
    </span>
    ("piece", none) => <span class="piece-name muted">
      <span class="piece-number scrap"></span>"Scrap"
    </span>
    ("from", _) => "{words.span(part.from, part.to)}"
    ("length", _) => "{words.meters(part.to - part.from)}"
    ("points", some(sale)) => <span>
      "{part.points}" <span class="muted">" of {sale.points_allowed} allowed"</span>
    </span>
    ("points", none) => "{part.points}"
    ("price", some(sale)) => "{words.lira(sale.price)}"
    ("worth", some(_)) => <strong>{words.lira(part.worth)}</strong>
    else => "–"
  }
}

// What each buyer would pay for the roll if it were cut for them alone, beside the best mix.
pub view BidTable(plan: ShownPlan, on.replan: Text?) {
  live may_replan = plan.approved is none and plan.standing is :current
  live columns = [
    data_table.column("buyer", "Buyer"),
    data_table.column("sold", "Would take"),
    data_table.column("worth", "Would pay"),
    data_table.column("loss", "Less than the best mix", numeric: true, has_data: false),
    data_table.actions_column("Choose", width: 190),
  ]
  live table = data_table.table(plan.bids, bid => copy bid.buyer_id, @columns, is_paged: false)

  if plan.bids.size < 2 { return }
  <section class="bids">
    <header>
      <h2>"If it all went to one buyer"</h2>
      if @may_replan and plan.only_buyer_id is not none {
        <button on.click={await on.replan(none)}>"Plan for all buyers"</button>
      }
    </header>
    <data_table.Table table={@table} label="Buyers compared">
      view cell(bid, field) {
        match field {
          "buyer" => "{bid.buyer}"
          "sold" => "{words.meters(bid.sold)}"
          "worth" => "{words.lira(bid.worth)}"
          "loss" => "{words.lira(plan.worth_for_everyone - bid.worth)}"
          else => <BidChoice
            plan={plan}
            bid={bid}
            may_replan={@may_replan}
            on.choose={await on.replan(bid.buyer_id)}
          />
        }
      }
    </data_table.Table>
  </section>
}

view BidChoice(plan: ShownPlan, bid: ShownBid, may_replan: Bool, on.choose) {
  if plan.only_buyer_id == bid.buyer_id {
    <span class="badge primary">"This plan"</span>
  } else if may_replan and bid.worth > 0 {
    <button class="small" aria-label="Plan for {bid.buyer} only" on.click={await on.choose()}>
      "Plan for them only"
    </button>
  }
}
