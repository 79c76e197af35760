// What a request may cost. A mill keeps its rolls for years, so these scenes have a lower limit on
// each request in place of tens of thousands of rolls.
import extra/data_table { Query }
import server/scenarios
import ../share/finding { Finding }
import ./main { play_with }
import ./mill { MillRoll, add_roll, hole, inspector, open_mill }
import ./order { OrderTerms }
import ./orders
import ./output { Period }
import ./overview { max_query_bytes }

with scenarios

const small_memory = http.Config { ..config(), memory: 1 << 20 }
const roll_count = 100

// These approved rolls have 1.6 MB of notes, and their plans have the same again. Returns the
// newest.
fn add_old_rolls() -> MillRoll {
  mill = open_mill()
  var roll = mill.flawed_roll()
  terms = OrderTerms {
    number: "P-1",
    buyer_id: mill.pazar_id,
    grade_id: 1,
    fabric: "Poplin",
    price: 150,
    wanted: 5_000,
  }

  _ = mill.murat.send(Server.orders.add(terms))
  noted = Finding { ..hole(1, 1), note: "🧵".repeat(200) }
  for number in 0..roll_count {
    roll = mill.planned_roll("Old {number}", 20, findings: List.filled(20, noted))
    roll.approve()
  }

  roll
}

test "every screen still works when the rolls and plans outgrow a request's memory" {
  set_time_limit(120s)
  play_with(small_memory, () => {
    MillRoll { id: roll_id, elif, murat } = add_old_rolls()
    for who in [elif, murat] {
      for sort in ["", "number", "fabric", "-length", "points", "status"] {
        expect who.send(Server.overview.list(Query { search: "old", sort })).page.total
          == roll_count
      }

      expect who.send(Server.rolls.one(roll_id)).cloth.points() == 20
      expect who.send(Server.history.of_roll(roll_id)).size == 24
      expect who.send(Server.fabrics.in_use()) == ["Poplin"]
    }

    for period in Period.all {
      expect murat.send(Server.output.totals(period)).rolls == roll_count
    }

    expect murat.send(Server.plans.of_roll(roll_id))?.approved is not none
    expect murat.send(Server.buyers.list()).size == 2
    order = murat.send(Server.orders.list(Query {})).rows[0]
    expect murat.send(Server.orders.one(order.id)) == order
    expect order.roll_count == roll_count
      and murat.send(Server.orders.rolls(order.id)).size == roll_count
  })
}

// This is enough to read the longest query once, but not once for each roll.
const short_time = http.Config { ..config(), cpu: 100ms }

// Texts of this many bytes, which are one long word, one word many times, or many different words.
fn long_texts(size: Int, prefix: Str, separator: Str) -> List<Text> {
  texts = [
    "{prefix}{"ж".repeat(size)}",
    "{prefix}r{separator}".repeat(size),
    List.filled_by(size, i => "{prefix}{i}").join(separator),
  ]
  texts.map(text => Text(text.first_bytes(size)))
}

fn long_queries(size: Int) -> List<Query> {
  long_texts(size, "", " ").map(search => Query { search })
    + long_texts(size, "status:", ",").map(filter => Query { filter })
    + long_texts(size, "-", ",").map(sort => Query { sort })
}

test "no long search, filter or sort ties up the server" {
  set_time_limit(120s)
  play_with(short_time, () => {
    elif = inspector()
    for number in 0..1_000 { _ = add_roll(elif, "R-{number}", 20) }
    for query in long_queries(max_query_bytes) {
      expect elif.send(Server.overview.list(query)) succeeds
    }

    for query in long_queries(max_query_bytes + 2) + long_queries(50_000) {
      expect elif.send(Server.overview.list(query)) fails e
        and e.message == "That search is too long."
    }
  })
}
