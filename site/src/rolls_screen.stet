// The first screen, which lists the rolls and where each has got to.
import icons { Icon }
import extra/data_table { DataTable, FilterOption, Query }
import widgets/relative_time { RelativeTime }
import ../../src/account
import ../../src/overview { ListedRoll, Status, StatusCount }
import ./layout { Shell }
import ./roll_forms { NewRollDialog }
import ./words

table label(status: Status) -> Str {
  :inspecting => "Being inspected"
  :inspected  => "With a manager"
  :to_plan    => "To plan"
  :to_approve => "To approve"
  :approved   => "Approved"
}

table tone(status: Status) -> Literal {
  :inspecting               => "muted"
  :to_plan                  => "warning"
  :inspected or :to_approve => "primary"
  :approved                 => "success"
}

fn columns(counts: [StatusCount], shows_worth: Bool) -> List<data_table.Column> {
  statuses = counts.map(it => FilterOption { value: it.status.name, label: label(it.status) })
  var all: List<data_table.Column> = [
    data_table.column("number", "Roll"),
    data_table.column("fabric", "Fabric", cell_class: "wrap"),
    data_table.column("length", "Length"),
    data_table.column("points", "Points"),
    data_table.column("defects", "Defects", cell_class: "wide-only", has_data: false),
    data_table.column("status", "Status", options: statuses, cell_class: "card-top"),
  ]

  if shows_worth {
    all.push(data_table.column("worth", "Value", sortable: false))
  }

  all.push(data_table.column("added_at", "Added", cell_class: "wide-only"))
  all
}

view RollsScreen(
  edit search: Text = "",
  edit filter: Text = "",
  edit sort: Text = "",
  edit page: Int = 1,
  edit page_size: Int = 25,
) at "/" in Shell {
  live me = await Server.account.me()
  live found = await Server.overview.list(Query {
    search: @search,
    filter: @filter,
    sort: @sort,
    page: @page,
    page_size: @page_size,
  })

  live query = Query {
    search: @search,
    filter: @filter,
    sort: @sort,
    page: @page,
    page_size: @page_size,
  }

  live table = data_table.table(
    @found.page.rows,
    roll => roll.id,
    columns(@found.counts, @me.may_manage),
    @query,
    default_sort: "-added_at",
    server_total: @found.page.total,
    is_loading: @found.page.query != @query,
    on.query: (@search, @filter, @sort, @page, @page_size) = value.parts(),
  )
  var is_adding = false

  <title>"Rolls · Kesim"</title>
  <header>
    <h1>"Rolls"</h1>
    if @me.may_inspect {
      <button class="primary" on.click={@is_adding = true}>
        <Icon name={icons.plus}/>"New roll"
      </button>
    }
  </header>
  <dl class="stats">
    for count in @found.counts {
      <div>
        <dt><a href="/?filter=status:{count.status.name}">{label(count.status)}</a></dt>
        <dd>{count.rolls.with_commas()}</dd>
        <dd>{words.meters(count.length)}</dd>
      </div>
    }
  </dl>
  <DataTable table={@table} label="Rolls" empty="No rolls have been recorded yet.">
    view cell(roll, field) { <RollCell roll={roll} field={field}/> }
  </DataTable>
  if @is_adding { <NewRollDialog on.close={@is_adding = false}/> }
}

view RollCell(roll: ListedRoll, field: Text) {
  match field {
    "number" => <a class="row-link" href="/rolls/{roll.id}">{roll.number}</a>
    "fabric" => "{roll.fabric}"
    "length" => "{words.meters(roll.length)}"
    "points" => "{roll.points}"
    "defects" => <Thumbnail roll={roll}/>
    "status" => <span class="status {tone(roll.status)}">{label(roll.status)}</span>
    "worth" => "{roll.worth.map(words.lira) else "–"}"
    else => <RelativeTime at={roll.added_at} is_past={true}/>
  }
}

view Thumbnail(roll: ListedRoll) {
  <div class="thumbnail" role="img" aria-label={roll.specks.size.with_noun("defect", "defects")}>
    for i, speck in roll.specks key i {
      <span
        class="score-{speck.points}"
        style.left="{100.0 * F64(speck.at) / F64(roll.length)}%"
      ></span>
    }
  </div>
}
