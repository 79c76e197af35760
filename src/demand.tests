// What plans sell to orders.
import calls { Edit }
import server/scenarios
import ../share/grade { Price }
import ./buyers { Terms }
import ./main { play }
import ./mill { correct_fabric, ege, ege_on_order, hole, open_mill_for_orders }
import ./order { OrderTerms, Wanted }

with scenarios

test "an order takes only its own fabric, however that's spelled" {
  play(() => {
    mill = open_mill_for_orders()
    _ = mill.add_order("E-1", 70)
    expect mill.planned_roll("D", 50, "Denim").cuts() == "0.00-50.00 Pazar = 2000.00"
    expect mill.planned_roll("N", 50, "").cuts() == "0.00-50.00 Pazar = 2000.00"
    expect mill.planned_roll("R-1", 50, "POPLİN").cuts() == "0.00-50.00 E-1 = 6000.00"
  })
}

test "an order is filled to the centimeter, and never beyond" {
  (wanted, cuts) = each(
    (Wanted(52.40), "0.00-52.40 E-1 = 6288.00"),
    (Wanted(52.39), "0.00-52.00 E-1, 52.00-52.40 scrap = 6240.00"),
    (Wanted(51.50), "0.00-1.00 Pazar, 1.00-52.40 E-1 = 6208.00"),
    (Wanted(9.99), "0.00-52.40 Pazar = 2096.00"),
  )
  play(() => {
    mill = open_mill_for_orders()
    _ = mill.add_order("E-1", wanted)
    expect mill.planned_roll("R-1", 52.4).cuts() == cuts
  })
}

test "an order may get several pieces, and gets none while its buyer is paused" {
  play(() => {
    mill = open_mill_for_orders()
    _ = mill.add_order("E-1", 50)
    roll = mill.planned_roll("R-1", 60, findings: [hole(20.5, 4), hole(21.5, 4)])
    expect roll.cuts() == "0.00-12.00 E-1, 12.00-22.00 Pazar, 22.00-60.00 E-1 = 6400.00"
    mill.murat.send(Server.buyers.set_paused(mill.ege_id, true))
    roll.make_plan()
    expect roll.cuts() == "0.00-60.00 Pazar = 2400.00"
  })
}

test "a plan serves one order at most that has less left than the roll" {
  (wanted, price, cuts) = each(
    (Wanted(30), Price(110), "0.00-30.00 E-2, 30.00-60.00 Pazar = 4500.00"),
    (Wanted(60), Price(110), "0.00-20.00 E-1, 20.00-60.00 E-2 = 6800.00"),
    (Wanted(500), Price(120), "0.00-20.00 E-1, 20.00-60.00 E-2 = 7200.00"),
  )
  play(() => {
    mill = open_mill_for_orders()
    _ = (mill.add_order("E-1", 20), mill.add_order("E-2", wanted, price))
    expect mill.planned_roll("R-1", 60).cuts() == cuts
  })
}

test "a piece that fetches the same goes to an order before a free sale, and to the older first" {
  wanted = each(Wanted(500), Wanted(30))
  play(() => {
    mill = open_mill_for_orders()
    _ = mill.murat.send(Server.buyers.change(mill.ege_id, Edit.of(ege_on_order, ege)))
    older = mill.add_order("Z-9", wanted, 100)
    _ = mill.add_order("A-1", wanted, 100)
    mill.change_order(older, it => OrderTerms { ..it, number: "Z-8" })
    expect mill.planned_roll("R-1", 60).plan().parts[0].sale?.order == "Z-8"
  })
}

test "at one price, a nearly full order comes before an older one" {
  play(() => {
    mill = open_mill_for_orders()
    _ = (mill.add_order("E-1", 500), mill.add_order("E-2", 20))
    expect mill.planned_roll("R-1", 60).cuts() == "0.00-20.00 E-2, 20.00-60.00 E-1 = 7200.00"
  })
}

test "a piece for an order meets its grade as that is now" {
  play(() => {
    mill = open_mill_for_orders()
    _ = mill.add_order("E-1", 70)
    longer = Terms { ..ege, grades: [Grade { ..ege_on_order.grades[0], min_length: 51 }] }
    _ = mill.murat.send(Server.buyers.change(mill.ege_id, Edit.of(ege_on_order, longer)))
    expect mill.planned_roll("R-1", 50).cuts() == "0.00-50.00 Pazar = 2000.00"
  })
}

test "the comparison, the uncut value and a plan for one buyer keep to what's left" {
  play(() => {
    mill = open_mill_for_orders()
    _ = mill.add_order("E-1", 20)
    roll = mill.planned_roll("R-1", 50)
    expect roll.plan().worth_uncut == 2_000
      and mill.planned_roll("R-2", 20).plan().worth_uncut == 2_400
    expect roll.plan().bids.map(bid => "{bid.buyer} {bid.sold} {bid.worth}")
      == ["Ege 20.00 2400.00", "Pazar 50.00 2000.00"]
    roll.make_plan(mill.ege_id)
    expect roll.cuts() == "0.00-20.00 E-1, 20.00-50.00 scrap = 2400.00"
    roll.make_plan(mill.pazar_id)
    expect roll.cuts() == "0.00-50.00 Pazar = 2000.00"
  })
}

// ## Which waiting plans are stopped

type Change = add | reprice | move_to_denim | close | save_unchanged

test "a change to the orders stops the waiting plans for their fabrics, and no others" {
  change = each(Change.all)
  play(() => {
    mill = open_mill_for_orders()
    id = mill.add_order("E-1", 70)
    rolls = [
      mill.planned_roll("P", 50, "poplin"), mill.planned_roll("D", 50, "DENIM"),
      mill.planned_roll("T", 50, "Twill"),
    ]
    match change {
      :add => { _ = mill.add_order("E-2", 1) }
      :reprice => mill.change_order(id, it => OrderTerms { ..it, price: 119 })
      :move_to_denim => mill.change_order(id, it => OrderTerms { ..it, fabric: "Denim" })
      :close => mill.close_order(id)
      :save_unchanged => mill.change_order(id, it => copy it)
    }

    for i, is_stopped in [change is not :save_unchanged, change is :move_to_denim, false] {
      if is_stopped {
        expect rolls[i].approve() fails e
          and e.message.starts_with("The orders for this fabric have changed")
        rolls[i].make_plan()
      }

      rolls[i].approve()
    }
  })
}

test "respelling a roll's fabric leaves its plan, but changing it and changing it back doesn't" {
  play(() => {
    mill = open_mill_for_orders()
    _ = mill.add_order("E-1", 70)
    roll = mill.planned_roll("R-1", 50)
    correct_fabric(mill.elif, roll.id, "poplin")
    if each(true, false) {
      roll.approve()
      expect roll.plan().worth == 6_000
    } else {
      correct_fabric(mill.elif, roll.id, "Denim")
      correct_fabric(mill.elif, roll.id, "poplin")
      expect roll.approve() fails e and e.message.starts_with("An inspector has changed this roll")
    }
  })
}
