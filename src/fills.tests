import calls { Edit, Seen }
import tasks
import test_tabs { becomes_true, css }
import extra/data_table { Query }
import server/scenarios { Call, kill, start }
import ./approvals
import ./main { play }
import ./mill {
  Lag, Mill, MillRoll, delete_buyer, hole, manager, open_mill_for_orders, start_after,
}
import ./order { Names, OrderTerms, Wanted }
import ./output
import ./overview
import ./plans
import ./rolls
import ./orders
import ./history

with scenarios

// Reads as "50.00 by R-1 50.00, 20.00 left".
fn progress(mill: Mill, order_id: Str) -> Text {
  order = mill.order(order_id)
  by_rolls = order.latest_rolls.map(it => " by {it.number} {it.length}")
  "{order.filled}{by_rolls.join(" and")}, {order.left} left"
}

// E-1 wants 70 m, and R-1 has been approved for 50 of them.
fn partly_filled() -> (Mill, Text, MillRoll) {
  mill = open_mill_for_orders()
  id = mill.add_order("E-1", 70)
  first = mill.planned_roll("R-1", 50, "POPLİN")
  first.approve()
  (mill, id, first)
}

test "approving fills an order, through a restart, and the next roll gets only what's left" {
  play(() => {
    (mill, id, _) = partly_filled()
    kill()
    start([])
    expect progress(mill, id) == "50.00 by R-1 50.00, 20.00 left"
    next = mill.planned_roll("R-2", 50)
    expect next.cuts() == "0.00-20.00 E-1, 20.00-50.00 Pazar = 3600.00"
    expect next.plan().worth_uncut == 2_000 and next.plan().bids[0].worth == 2_400
    next.approve()
    expect progress(mill, id) == "70.00 by R-2 20.00 and by R-1 50.00, 0.00 left"
    expect mill.order(id).is_open and mill.planned_roll("R-3", 50).plan().worth == 2_000
  })
}

test "a roll fills each of its orders with all of that order's pieces" {
  play(() => {
    mill = open_mill_for_orders()
    (small, large) = (mill.add_order("E-1", 50), mill.add_order("E-2", 500, 110))
    roll = mill.planned_roll("R-1", 80, findings: [hole(20.5, 4), hole(21.5, 4), hole(22.5, 4)])

    // A piece of 40 m can carry the last spot, so only the two meters before it are lost.
    expect roll.plan().parts.count(part => part.sale?.order is not none) == 4
    roll.approve()
    expect progress(mill, small) == "50.00 by R-1 50.00, 0.00 left"
    expect progress(mill, large) == "28.00 by R-1 28.00, 472.00 left"
    roll.withdraw()
    expect (progress(mill, small), progress(mill, large))
      == ("0.00, 50.00 left", "0.00, 500.00 left")
  })
}

test "of two approvals at once that don't both fit, exactly one is saved" (lags: [Lag; 2]) {
  set_time_limit(120s)
  play(() => {
    mill = open_mill_for_orders()
    id = mill.add_order("E-1", 100)
    rolls = [1, 2, 3].map(number => mill.planned_roll("R-{number}", 40))
    expect rolls.all(roll => roll.plan().worth == 4_800) and mill.order(id).left == 100
    rolls[2].approve()
    managers = [copy mill.murat, manager("Selin")]
    approving = rolls.map(roll => Server.approvals.approve(Seen.of(roll.plan().token)))
    replies = simulate(only: [], () => tasks.map_index(2, i => {
      start_after(lags[i])
      managers[i].post_call(approving[i])
    }))

    expect replies.map(reply => reply.status()).sorted() == [200, 400]
    late = if replies[0].status() == 200 { 1 } else { 0 }
    expect replies[late].body.contains("Order E-1 has 20.00 m left") and mill.order(id).left == 20
    rolls[late].make_plan()
    expect rolls[late].plan().worth == 3_200
  })
}

test "a waiting plan whose pieces fit stands, though two of its orders have become nearly full" {
  play(() => {
    mill = open_mill_for_orders()
    small = mill.add_order("E-1", 20)
    for_pazar = OrderTerms { ..mill.terms("P-1", 70, 110), buyer_id: mill.pazar_id }
    large = mill.murat.send(Server.orders.add(for_pazar))
    (waiting, other) = (mill.planned_roll("R-1", 60), mill.planned_roll("R-2", 20))
    other.make_plan(mill.pazar_id)
    other.approve()
    expect (mill.order(small).left, mill.order(large).left) == (20, 50)
    waiting.approve()
    expect waiting.cuts() == "0.00-20.00 E-1, 20.00-60.00 P-1 = 6800.00"
  })
}

test "giving meters back stops that fabric's plans, including the one just withdrawn" {
  play(() => {
    (mill, id, first) = partly_filled()
    (second, denim) = (mill.planned_roll("R-2", 50), mill.planned_roll("D-1", 50, "Denim"))
    expect second.plan().worth == 3_600 and denim.plan().worth == 2_000
    first.withdraw()
    expect progress(mill, id) == "0.00, 70.00 left"
    for roll in [first, second] {
      expect roll.approve() fails e
        and e.message.starts_with("The orders for this fabric have changed")
      roll.make_plan()
      expect roll.plan().worth == 6_000
    }

    denim.approve()
  })
}

test "a closed order is given its meters back, and stays closed" {
  play(() => {
    (mill, id, first) = partly_filled()
    mill.close_order(id)
    waiting = mill.planned_roll("R-2", 50)
    first.withdraw()
    expect progress(mill, id) == "0.00, 70.00 left" and not mill.order(id).is_open
    expect first.approve() fails e
      and e.message.starts_with("The orders for this fabric have changed")
    first.make_plan()
    expect first.cuts() == "0.00-50.00 Pazar = 2000.00"
    waiting.approve()
  })
}

test "a withdrawal that gives nothing back stops no plan" {
  play(() => {
    (mill, _, _) = partly_filled()
    (short, waiting) = (mill.planned_roll("R-2", 5), mill.planned_roll("R-3", 50))
    short.approve()
    short.withdraw()
    waiting.approve()
    short.approve()
  })
}

test "once an order has meters filled, only its price and meters change" {
  play(() => {
    (mill, id, first) = partly_filled()
    was = mill.order(id).terms
    for terms in [
      OrderTerms { ..was, fabric: "Denim" },
      OrderTerms { ..was, number: "E-2" },
      OrderTerms { ..was, buyer_id: mill.pazar_id },
    ] {
      expect mill.change_order(id, _ => copy terms) fails e
        and e.message
          == "Order E-1 has 50.00 m filled, so only its price and its meters can be changed."
    }

    expect mill.change_order(id, it => OrderTerms { ..it, wanted: 49.99 }) fails e
      and e.field == "wanted"
    mill.change_order(id, it => OrderTerms { ..it, wanted: 50, price: 130 })
    expect first.plan().worth == 6_000
    expect mill.murat.send(Server.output.totals(:ever)).grades
        .map(it => "{it.buyer} {it.grade} {it.worth}")
      == ["Ege First 6000.00"]

    mill.close_order(id)
    delete_buyer(mill.murat, mill.ege_id)
    expect mill.order(id).names == Names { buyer: "Ege", grade: "First" }
    expect progress(mill, id) == "50.00 by R-1 50.00, 0.00 left"
  })
}

test "an order isn't closed as full by a manager who hasn't seen a withdrawal" {
  play(() => {
    (mill, id, first) = partly_filled()
    seen = Seen.of(mill.order(id).version)
    first.withdraw()
    expect mill.murat.send(Server.orders.close(seen)) fails e and e.code == "changed_elsewhere"
  })
}

test "nothing that an inspector is sent about an approved roll names its order" {
  play(() => {
    (mill, _, first) = partly_filled()
    for reply in [
      mill.elif.post_call(Server.rolls.one(first.id)),
      mill.elif.post_call(Server.history.of_roll(first.id)),
      mill.elif.post_call(Server.overview.list(Query {})),
    ] {
      expect reply.status() == 200 and not reply.body.contains("E-1")
    }
  })
}

// ## Managers acting at once

type Act = approve | withdraw | replan | want_less | want_more | close

// This picks one of three rolls, or of two orders.
type Target = Int where 0 <= it < 3

data Caller { act: Act, target: Target, lag: Lag }

// The call that a manager's screen would make now.
fn call_for(mill: Mill, rolls: [MillRoll], order_ids: [Text], caller: Caller) -> Call {
  (seen, order) =
    (Seen.of(rolls[caller.target].plan().token), mill.order(order_ids[caller.target % 2]))
  wanted: Wanted = if caller.act is :want_less { 45 } else { 200 }
  match caller.act {
    :approve => mill.murat.new_call(Server.approvals.approve(seen))
    :withdraw => mill.murat.new_call(Server.approvals.withdraw(seen))
    :replan => mill.murat.new_call(Server.plans.make(seen, none))
    :want_less | :want_more => mill.murat.new_call(
      Server.orders.change(order.id, Edit.of(order.terms, OrderTerms { ..order.terms, wanted }))
    )
    :close => mill.murat.new_call(Server.orders.close(Seen.of(order.version)))
  }
}

// This goes by the cut lists that the page is sent.
fn approved_for(rolls: [MillRoll], number: Str) -> Meters {
  approved = rolls.map(roll => roll.plan()).filter(plan => plan.approved is not none)
  approved.sum(plan => plan.parts.sum(part => if part.sale?.order == number {
    part.to - part.from
  } else {
    0
  }))
}

test "whatever managers do at once, orders match the approved plans, and a waiting plan is the best" (
  rounds: [[Caller; 3]; 2],
) {
  set_time_limit(120s)
  play(() => {
    mill = open_mill_for_orders()
    order_ids = [mill.add_order("E-1", 100), mill.add_order("E-2", 55, 110)]
    rolls = [
      mill.planned_roll("R-1", 40), mill.planned_roll("R-2", 40.5), mill.planned_roll("R-3", 50),
    ]
    rolls[0].approve()
    for callers in rounds {
      pressed = callers.map(caller => call_for(mill, rolls, order_ids, caller))
      replies = simulate(only: [], () => tasks.map_index(callers.size, i => {
        start_after(callers[i].lag)
        pressed[i].send()
      }))

      // A 500 would mean that a mutation let something through, and only a rule stopped it.
      expect replies.all(reply => reply.status() < 500)
      for order in order_ids.map(id => mill.order(id)) {
        expect order.filled == approved_for(rolls, order.terms.number)
        expect order.filled == order.latest_rolls.sum(it => it.length)
          and order.filled <= order.terms.wanted
      }
    }

    for roll in rolls {
      waiting = roll.plan()
      if waiting.approved is not none or waiting.standing is not :current { continue }
      roll.make_plan()
      expect roll.plan().worth <= waiting.worth
    }
  })
}

// ## Through the page

test "the cut list, the drawing and the ticket name the order, and the ticket no price"
    with test_tabs {
  play(() => {
    (mill, _, _) = partly_filled()
    tab = mill.murat.open_tab("/rolls/{mill.planned_roll("R-2", 50).id}")
    expect tab.texts(css(".cut-list tbody tr")) == [
      "1 Order E-1 · Ege · First 0.00 – 20.00 m 20.00 m 0 of 2 allowed ₺120.00 ₺2,400.00",
      "2 Pazar · Seconds 20.00 – 50.00 m 30.00 m 0 of 30 allowed ₺40.00 ₺1,200.00",
    ]
    expect tab.texts(css(".part"))[0] == "1 Order E-1 · Ege · First 0.00 – 20.00 m"
    tab.click("Approve plan")
    tab.set_printing(true)
    expect tab.texts(css("tbody tr"))[0]
      == "1 Order E-1 · Ege · First 0.00 – 20.00 m 20.00 m 0 of 2 allowed"
    expect not tab.has_text(css("main"), "₺")
  })
}

test "a plan's page says when its order has too little left, or has changed" with test_tabs {
  play(() => {
    mill = open_mill_for_orders()
    id = mill.add_order("E-1", 70)
    (first, second) = (mill.planned_roll("R-1", 50), mill.planned_roll("R-2", 50))
    tab = mill.murat.open_tab("/rolls/{second.id}")
    first.approve()
    expect becomes_true(5s, () => not tab.is_visible("Approve plan"))
    expect tab.has_text(
      css(".decision"),
      "Order E-1 has 20.00 m left, which is less than this plan gives it.",
    )
    expect mill.murat.send(Server.overview.list(Query {})).page.rows[0].status is :to_plan
    tab.click("Plan again")
    expect tab.is_visible("Approve plan") and tab.is_visible("₺3,600.00")
    mill.close_order(id)
    expect becomes_true(5s, () => not tab.is_visible("Approve plan"))
    expect tab.has_text(
      css(".decision"),
      "The orders for this fabric have changed since it was made.",
    )
  })
}

test "the Orders page shows what's filled and left, and by which rolls" with test_tabs {
  play(() => {
    mill = open_mill_for_orders()
    _ = mill.add_order("E-1", 70)
    mill.planned_roll("R-1", 10.5).approve()
    _ = mill.planned_roll("waiting", 10)
    tab = mill.murat.open_tab("/orders")
    expect tab.texts(css("tbody tr"))
      == ["E-1 Ege · First Poplin ₺120.00 70.00 m 10.50 m 59.50 m R-1 10.50 m Edit Close"]
    for number in 2..=4 { mill.planned_roll("R-{number}", 12).approve() }
    expect becomes_true(5s, () => tab.is_visible("All 4 rolls"))
    tab.click("All 4 rolls")
    expect tab.texts(css("dialog tbody tr"))
      == ["R-4 12.00 m", "R-3 12.00 m", "R-2 12.00 m", "R-1 10.50 m"]
    tab.click("R-1")
    expect tab.is_visible("Roll R-1")
  })
}
