import calls { Seen }
import server/scenarios { TestClient, anonymous }
import ./account { signed_in }
import ./main { play }
import ./mill { Desk, add_roll, correct_fabric, inspector, open_desk, shown }
import ./order { OrderFabric, OrderTerms }
import ./rolls
import ./state { Fabric }
import ./orders

with scenarios

fn suggested(who: TestClient) -> List<Text> { who.send(Server.fabrics.in_use()) }

// Returns the new rolls' ids.
fn add_rolls(who: TestClient, fabrics: [Fabric]) -> List<Text> {
  List.filled_by(fabrics.size, i => add_roll(who, "R-{i + 1}", 50, fabrics[i]))
}

// Returns the new order's id.
fn order_fabric(desk: Desk, number: Str, fabric: OrderFabric) -> Text {
  desk.murat.send(Server.orders.add(OrderTerms { ..desk.terms(number, 70), fabric }))
}

fn delete_roll(admin: TestClient, id: Str) {
  admin.send(Server.rolls.delete(Seen.of(shown(admin, id).version)))
}

test "spellings that count as the same give one suggestion, and blank ones none" {
  play(() => {
    elif = inspector()
    expect suggested(elif).is_empty()
    _ = add_rolls(elif, [
      " ",
      "\u{a0}",
      "\u{301}",
      "\u{200b}",
      "Işık  bezi",
      "ISIK BEZİ ",
      "isik\u{a0}be\u{200b}zi",
    ])
    expect suggested(elif) == ["Işık  bezi"]
    expect suggested(anonymous()) fails e and e.kind is :signed_out
  })
}

test "an inspector is suggested nothing of an order, not even its spelling" {
  play(() => {
    desk = open_desk()
    _ = add_rolls(desk.elif, ["poplin"])
    _ = (order_fabric(desk, "E-1", "Poplin"), order_fabric(desk, "E-2", "Gabardine"))
    expect suggested(desk.elif) == ["poplin"]
    expect suggested(each(desk.murat, signed_in("admin"))) == ["Gabardine", "Poplin"]
  })
}

// ## Against a model

// Spellings of one fabric share a rank, which is its place in the alphabet.
table Spelling | text: Str | rank: Int {
  cuha         | "Çuha"    | 0
  plain_cuha   | " cuha"   | 0
  denim        | "denim"   | 1
  loud_denim   | "DENİM"   | 1
  poplin       | "Poplin"  | 2
  quiet_poplin | "poplin " | 2
}

type Step =
  | add_roll(Spelling?)
  | correct_roll(u8, Spelling?)
  | delete_roll(u8)
  | add_order(Spelling)
  | change_order(u8, Spelling)
  | close_order(u8)

type Steps = List<Step> where it.size <= 12

// A roll or an open order.
data Use { id: Text, spelling: Spelling? }

fn first_spellings(uses: [Use]) -> List<Text> {
  spellings = uses.filter_map(it => it.spelling)
  [0, 1, 2].filter_map(
    rank => spellings.first_where(it => it.rank == rank).map(it => Text(it.text))
  )
}

test "the suggestions follow every change to the rolls and the orders" (steps: Steps) {
  set_time_limit(120s)
  play(() => {
    (desk, admin) = (open_desk(), signed_in("admin"))
    var on_rolls = List<Use>(), on_orders = List<Use>()
    for number, step in steps {
      match step {
        :add_roll(spelling) => {
          id = add_roll(desk.elif, "R-{number}", 50, spelling?.text else "")
          on_rolls.push(Use { id, spelling })
        }
        :correct_roll(at, spelling) if not on_rolls.is_empty() => {
          edit roll = on_rolls[Int(at) % on_rolls.size]
          correct_fabric(desk.elif, roll.id, spelling?.text else "")
          roll.spelling = spelling
        }
        :delete_roll(at) if not on_rolls.is_empty() =>
          delete_roll(admin, on_rolls.remove(Int(at) % on_rolls.size).id)
        :add_order(spelling) =>
          on_orders.push(Use { id: order_fabric(desk, "E-{number}", spelling.text), spelling })
        :change_order(at, spelling) if not on_orders.is_empty() => {
          edit order = on_orders[Int(at) % on_orders.size]
          desk.change_order(order.id, it => OrderTerms { ..it, fabric: spelling.text })
          order.spelling = spelling
        }
        :close_order(at) if not on_orders.is_empty() =>
          desk.close_order(on_orders.remove(Int(at) % on_orders.size).id)
        else => {}
      }

      expect suggested(desk.murat) == first_spellings(on_orders + on_rolls)
      expect suggested(desk.elif) == first_spellings(on_rolls)
    }
  })
}
