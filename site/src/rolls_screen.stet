// The first screen, which lists the rolls.
import icons { Icon }
import extra/data_table
import extra/data_table { DataTable }
import widgets/relative_time { RelativeTime }
import ../../src/account
import ../../src/rolls
import ./layout { Shell }
import ./roll_forms { NewRollDialog }
import ./words

view RollsScreen() at "/" in Shell {
  live me = await Server.account.me()
  live listed = await Server.rolls.list()
  live columns = [
    data_table.column("number", "Roll"),
    data_table.column("fabric", "Fabric"),
    data_table.column("length", "Length"),
    data_table.column("added_at", "Added"),
  ]
  live table = data_table.table(@listed, roll => roll.id, @columns)
  var is_adding = false

  <title>"Rolls · Kesim"</title>
  <header>
    <h1>"Rolls"</h1>
    if @me.may_inspect {
      <button class="primary" on.click={@is_adding = true}>
        <Icon name={icons.plus}/>"New roll"
      </button>
    }
  </header>
  <DataTable table={@table} label="Rolls" empty="No rolls have been recorded yet.">
    view cell(roll, field) {
      match field {
        "number" => <a class="row-link" href="/rolls/{roll.id}">{roll.number}</a>
        "length" => "{words.meters(roll.length)}"
        "added_at" => <RelativeTime at={roll.added_at} is_past={true}/>
        else => "{@table.cell_text(roll, field)}"
      }
    }
  </DataTable>
  if @is_adding { <NewRollDialog on.close={@is_adding = false}/> }
}
