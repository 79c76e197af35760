// What a request may cost. A mill keeps its rolls for years, so these scenes have a lower limit on
// each request in place of tens of thousands of rolls.
import server/scenarios
import ../share/finding { Finding }
import ./main { play_with }
import ./mill { Mill, add_roll, finish, hole, open_mill, record }

with scenarios

const small_memory = http.Config { ..config(), memory: 1 << 20 }
const roll_count = 100

// Its approved rolls have 1.6 MB of notes, and their plans have the same again.
fn old_mill() -> Mill {
  var mill = open_mill()
  noted = Finding { ..hole(1, 1), note: "🧵".repeat(200) }
  for number in 0..roll_count {
    mill.roll_id = add_roll(mill.elif, "Old {number}", 20)
    record(mill.elif, mill.roll_id, List.filled(20, noted))
    finish(mill.elif, mill.roll_id)
    mill.make_plan()
    mill.approve()
  }

  mill
}

test "the output still adds up when the plans outgrow a request's memory" {
  set_time_limit(120s)
  play_with(small_memory, () => {
    expect old_mill().murat.send(Server.output.totals(:ever)).rolls == roll_count
  })
}
