// What the approved plans add up to. For an inspector the query is refused.
import extra/data_table
import ../../src/output { GradeTotal, Output, Period }
import ./layout { Shell }
import ./words

table label(period: Period) -> Str {
  :day   => "24 hours"
  :week  => "7 days"
  :month => "30 days"
  :ever  => "All time"
}

view OutputScreen(edit period: Period = :month) at "/output" in Shell {
  live totals = await Server.output.totals(@period)

  <title>"Output · Kesim"</title>
  <header>
    <hgroup>
      <h1>"Output"</h1>
      <p>"What the approved plans add up to, at the prices that they were approved at."</p>
    </hgroup>
    <div class="segmented" role="group" aria-label="Period">
      for choice in Period.all {
        <button aria-pressed={choice == @period} on.click={@period = choice}>
          {label(choice)}
        </button>
      }
    </div>
  </header>
  if @totals.rolls == 0 {
    <p class="empty">"No plans were approved in this period."</p>
  } else {
    <Figures totals={@totals}/>
    <GradeTotals totals={@totals}/>
  }
}

view Figures(totals: Output) {
  <dl class="stats">
    <div class="money">
      <dt>"Value"</dt>
      <dd>{words.lira(totals.worth)}</dd>
      if totals.gain > 0 { <dd>"{words.lira(totals.gain)} more than uncut"</dd> }
    </div>
    <div>
      <dt>"Cloth"</dt>
      <dd>{words.meters(totals.length)}</dd>
      <dd>{totals.rolls.with_noun("roll", "rolls")}</dd>
    </div>
    <div>
      <dt>"Scrap"</dt>
      <dd>{words.meters(totals.scrap)}</dd>
      <dd>"{words.share(totals.scrap, totals.length)} of the cloth"</dd>
    </div>
  </dl>
}

view GradeTotals(totals: Output) {
  live columns = [
    data_table.column("buyer", "Buyer"),
    data_table.column("grade", "Grade"),
    data_table.column("share", "Share of the cloth", has_data: false),
    data_table.column("pieces", "Pieces"),
    data_table.column("length", "Length"),
    data_table.column("worth", "Value"),
  ]
  live table = data_table.table(
    totals.grades,
    total => "{total.buyer}\n{total.grade}",
    @columns,
    default_sort: "-worth",
    is_paged: false,
  )

  <data_table.Table table={@table} label="Output by grade">
    view cell(total, field) {
      match field {
        "share" => <span class="share">
          <progress
            value={F64(total.length)}
            max={F64(totals.length)}
            aria-hidden="true"
          ></progress>
          {words.share(total.length, totals.length)}
        </span>
        "length" => "{words.meters(total.length)}"
        "worth" => <strong>{words.lira(total.worth)}</strong>
        else => "{@table.cell_text(total, field)}"
      }
    }
  </data_table.Table>
}
