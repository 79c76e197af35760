import calls { Edit }
import server/access_test { Customer }
import server/scenarios { TestClient, anonymous }
import server/two_worlds
import ./account { signed_in }
import ../share/grade { Grade, Price }
import ./buyers { Terms }
import ./defects
import ./main { play }
import ./mill {
  add_buyer, add_roll, delete_roll, ege, finish, hole, open_mill, open_mill_for_orders, pazar,
  planning, record, reopen, shown,
}
import ./order { OrderTerms }
import ./orders
import ./people { invited }
import ./state { BuyerName, Grades, RollNumber }
import ./rolls

// This fails if someone can use what isn't for their role, or go on after they've left. It finds
// each export by itself. The whole mill works on the same rolls, so those are listed as shared.
test "each route keeps users apart" with scenarios {
  set_time_limit(5m)
  access_test.run(play, set_up_users, [
    :shared("/_calls/account/join"),
    :shared("/_calls/reset/*"),
    :shared("/_calls/rolls/*"),
    :shared("/_calls/overview/*"),
    :shared("/_calls/defects/*"),
    :shared("/_calls/history/*"),
    :shared("/_calls/fabrics/*"),
  ])
}

// The test above lets a `:shared` route send anything. These play a scene twice, changing only a
// secret, and fail if any route then sends an outsider something different.
test "an inspector can't tell what a buyer pays, or how a roll will be cut" with scenarios {
  set_time_limit(5m)
  is_approved = each(true, false)
  two_worlds.run(play, worlds => {
    roll = open_mill().flawed_roll()
    _ = worlds.secretly_either(
      owner: roll.murat,
      outsiders: [roll.elif, anonymous()],
      () => roll.murat.post_call(Server.buyers.add(third_buyer(1))),
      () => roll.murat.post_call(Server.buyers.add(third_buyer(500))),
    )

    roll.make_plan()
    correct_a_defect(roll.elif, roll.id)
    try_each_decision(roll.elif, roll.id)
    roll.make_plan()
    if is_approved { roll.approve() }
    expect roll.elif.send(roll.withdrawal()) fails e and e.kind is :forbidden
  })
}

fn third_buyer(price: Price) -> Terms {
  Terms { name: "Bursa", grades: [Grade { ..pazar.grades[0], price }] }
}

test "an inspector can't tell whether there's an order, or whether a roll fills it" with scenarios {
  set_time_limit(5m)
  two_worlds.run(play, worlds => {
    mill = open_mill_for_orders()
    denim = OrderTerms { ..mill.terms("D-7", 500), fabric: "Denim" }
    _ = worlds.secretly_either(
      owner: mill.murat,
      outsiders: [mill.elif, anonymous()],
      () => mill.murat.post_call(Server.orders.add(mill.terms("E-1", 70))),
      () => mill.murat.post_call(Server.orders.add(denim)),
    )

    roll = mill.planned_roll("R-1", 50)
    correct_a_defect(mill.elif, roll.id)
    try_each_decision(mill.elif, roll.id)
    roll.make_plan()
    roll.approve()
    roll.withdraw()
    roll.make_plan()
    roll.approve()
  })
}

// These need the roll as it's saved, which the tests can't make up. It ends up as it was.
fn try_each_decision(who: TestClient, roll_id: Str) {
  roll = shown(who, roll_id)
  _ = who.send(Server.rolls.correct(roll_id, Edit.of(roll.tag, roll.tag)))
  expect delete_roll(who, roll_id) fails e and e.kind is :invalid
  reopen(who, roll_id)
  finish(who, roll_id)
  delete_roll(who, add_roll(who, "spare", 10))
}

// The tests can't make up an edit that fits a saved defect, so they're shown one.
fn correct_a_defect(who: TestClient, roll_id: Str) {
  record(who, roll_id, [hole(1, 1)])
  defect_id = shown(who, roll_id).version.revision - 1
  _ = who.send(Server.defects.correct(roll_id, defect_id, Edit.of(hole(1, 1), hole(1, 2))))
}

test "only a manager can tell what someone's email address is" with scenarios {
  set_time_limit(5m)
  two_worlds.run(play, worlds => {
    (admin, (bo, _)) = (signed_in("admin"), invited("bo"))
    correct_a_defect(bo, add_roll(bo, "R-1", 30))
    _ = worlds.secretly_either(
      owner: admin,
      outsiders: [bo, anonymous()],
      () => admin.post_call(Server.people.invite("Ann", "ann@example.com", :inspector)),
      () => admin.post_call(Server.people.invite("Ann", "amy@example.com", :inspector)),
    )
  })
}

// List what a lower role may use after `except`, so that a route that's added later is refused too.
const only_for_admins =
  "/_calls/people/* except /_calls/people/list /_calls/people/withdraw /_calls/people/set_disabled"

const only_for_inspectors = "/_calls/defects/* /_calls/rolls/* except /_calls/rolls/one"

// This is called for each of two users, on one server. If the test can't make an export work, it
// prints a line to add here, and a release waits for that.
fn set_up_users(name: Str) -> Customer {
  (user, signed_out, admin) = (invited(name).0, invited("old-{name}").0, signed_in("admin"))
  expect signed_out.post("/_calls/sign_out", "").status() == 204
  ((clerk, _), (leaver, leaver_id)) =
    (invited("clerk-{name}", :manager), invited("left-{name}", :manager))
  roll_id = add_roll(user, RollNumber.of(name) else panic("that's short enough"), 30)
  correct_a_defect(user, roll_id)
  finish(user, roll_id)
  grades: Grades = [ege.grades[0], Grade { ..pazar.grades[0], id: 2 }]
  buyer_id =
    add_buyer(clerk, Terms { name: BuyerName.of(name) else panic("that's short enough"), grades })
  order = OrderTerms {
    number: name,
    buyer_id,
    grade_id: 1,
    fabric: "Poplin",
    price: 120,
    wanted: 20,
  }

  _ = clerk.send(Server.orders.add(order))
  clerk.send(planning(clerk, roll_id))
  Customer {
    people: [user],
    staff: [copy admin, copy clerk],  // They may see every user's data.
    staff_only: [
      "/_calls/people/*", "/_calls/buyers/*", "/_calls/plans/*", "/_calls/output/*",
      "/_calls/approvals/*", "/_calls/orders/*",
    ],
    refused: [
      (signed_out, "/_calls/account/me"),
      (clerk, only_for_admins),
      (clerk, only_for_inspectors),
    ],
    leavers: [(leaver, admin.new_call(Server.people.set_disabled(leaver_id, true)))],
  }
}
