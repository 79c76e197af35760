// Three people act on one roll at once, all from the same screen. What they're told, what's saved
// and the roll's history have to be just as if they had taken turns, in some order.
import calls { Edit, ExportCall, Seen }
import tasks
import test_tabs { css, wait }
import server/scenarios { Reply, TestClient }
import ./account { signed_in }
import ./approvals
import ./buyers
import ./defects
import ./history
import ./main { play }
import ./mill { Lag, Mill, MillRoll, hole, open_mill, planning, shown, start_after }
import ./plan_view { PlanToken }
import ./plans
import ./rolls { Version }

with scenarios

type Act = approve | withdraw | replan | pause_buyer | record | rescore | reopen

data Caller { act: Act, lag: Lag }

fn send(mill: Mill, token: PlanToken, version: Version, act: Act) -> Reply {
  Mill { elif, murat, pazar_id, .. } = mill
  roll_id = token.roll_id
  match act {
    :approve => murat.post_call(Server.approvals.approve(Seen.of(token)))
    :withdraw => murat.post_call(Server.approvals.withdraw(Seen.of(token)))
    :replan => murat.post_call(Server.plans.make(Seen.of(token), none))
    :pause_buyer => murat.post_call(Server.buyers.set_paused(pazar_id, true))
    :record => elif.post_call(Server.defects.add(roll_id, hole(5, 2)))
    :rescore =>
      elif.post_call(Server.defects.correct(roll_id, 1, Edit.of(hole(12.2, 4), hole(12.2, 3))))
    :reopen => elif.post_call(Server.rolls.reopen(Seen.of(version)))
  }
}

// `history` has what was added to it in the race, oldest first.
data Outcome {
  is_approved: Bool,
  is_current: Bool = true,
  points: Int = 14,
  history: List<Act> = [],
}

// The rules in NOTES.md, for calls that were all made from the screen as it was at first.
data Model { outcome: Outcome, began_approved: Bool, done: List<Act> = [] }

fn Model.has_done(self, acts: [Act]) -> Bool { acts.any(act => @done.has(act)) }

fn Model.allows(self, act: Act) -> Bool {
  (is_approved, is_seen_plan) = (@outcome.is_approved, not @has_done([:replan, :withdraw]))
  match act {
    :approve => not is_approved and is_seen_plan and @outcome.is_current
    :withdraw => is_approved and is_seen_plan
    :replan => not is_approved and is_seen_plan and not @has_done([:reopen])
    :pause_buyer => true
    :record => not is_approved
    :rescore => not is_approved and not @has_done([:rescore])
    :reopen =>
      not is_approved and not @began_approved and not @has_done([:record, :rescore, :reopen])
  }
}

fn Model.apply(edit self, act: Act) {
  match act {
    :approve => @outcome.is_approved = true
    :withdraw => @outcome.is_approved = false
    :replan => @outcome.is_current = true
    :pause_buyer => if not @has_done([:pause_buyer]) { @outcome.is_current = false }
    :record | :rescore | :reopen => @outcome.is_current = false
  }

  if act is :record { @outcome.points += 2 }
  if act is :rescore { @outcome.points -= 1 }
  if act is not :pause_buyer { @outcome.history.push(act) }
  @done.push(act)
}

// Returns whose calls are accepted, and how the roll ends up.
fn in_turn(callers: [Caller], order: [Int], is_approved: Bool) -> (List<Bool>, Outcome) {
  var model = Model { outcome: Outcome { is_approved }, began_approved: is_approved }
  var accepted = List.filled(callers.size, false)
  for i in order {
    accepted[i] = model.allows(callers[i].act)
    if accepted[i] { model.apply(callers[i].act) }
  }

  (accepted, model.outcome)
}

// Oldest first.
fn logged_acts(roll: MillRoll) -> List<Act> {
  events = roll.elif.send(Server.history.of_roll(roll.id))
  events.reversed().filter_map(event => act_of(event.what))
}

fn act_of(what: history.Happening) -> Act? {
  match what {
    :approved => :approve
    :withdrawn => :withdraw
    :planned => :replan
    :defect_recorded(_) => :record
    :defect_corrected(_, _) => :rescore
    :reopened => :reopen
    else => none
  }
}

const orders = [[0, 1, 2], [0, 2, 1], [1, 0, 2], [1, 2, 0], [2, 0, 1], [2, 1, 0]]

test "people who act at once get what they would by taking turns" (
  callers: [Caller; 3],
  is_approved: Bool,
) {
  set_time_limit(120s)
  play(() => {
    mill = open_mill()
    roll = mill.flawed_roll()
    roll.make_plan()
    if is_approved { roll.approve() }
    (plan, saved, logged) = (roll.plan(), shown(roll.elif, roll.id), logged_acts(roll).size)
    replies = simulate(only: [], () => tasks.map_index(callers.size, i => {
      start_after(callers[i].lag)
      send(mill, plan.token, saved.version, callers[i].act)
    }))

    // A 500 would mean that a mutation let something through, and only a rule stopped it.
    expect replies.all(reply => reply.status() < 500)
    outcome = Outcome {
      is_approved: roll.plan().approved is not none,
      is_current: roll.plan().standing is :current,
      points: shown(roll.elif, roll.id).cloth.points(),
      history: logged_acts(roll)[logged..],
    }

    found = (replies.map(reply => reply.status() == 200), outcome)
    expect orders.any(order => in_turn(callers, order, is_approved) == found)
  })
}

// ## Presses that arrive late

table Button | is_about_plan: Bool {
  finish     | false
  reopen     | false
  plan       | true
  approve    | true
  withdraw   | true
}

// The buttons that an admin has for this roll now, each with the call that it makes.
fn buttons(roll: MillRoll) -> List<(Button, ExportCall<()>)> {
  version = Seen.of(shown(roll.elif, roll.id).version)
  plan = roll.murat.send(Server.plans.of_roll(roll.id))
  match version.value.stage {
    :inspecting => [(:finish, Server.rolls.finish(version))]
    :inspected => {
      var all: List<(Button, ExportCall<()>)> = [
        (:reopen, Server.rolls.reopen(version)),
        (:plan, planning(roll.murat, roll.id)),
      ]
      if plan is some(made) {
        all.push((:approve, Server.approvals.approve(Seen.of(made.token))))
      }

      all
    }
    :approved(_) => [(:withdraw, roll.withdrawal())]
  }
}

// Which of the buttons that are there to press.
type Choice = Int where 0 <= it < 6
type Choices = List<Choice> where it.size <= 4

fn choose(roll: MillRoll, choice: Choice) -> (Button, ExportCall<()>) {
  all = buttons(roll)
  all[choice % all.size]
}

test "a late press never undoes a colleague's decision, even one that was taken back" (
  earlier: Choices,
  late: Choice,
  meanwhile: Choices,
) {
  set_time_limit(120s)
  play(() => {
    (roll, admin) = (open_mill().flawed_roll(), signed_in("admin"))
    for choice in earlier { admin.send(choose(roll, choice).1) }
    (pressed, late_call) = choose(roll, late)

    var is_overtaken = false
    for choice in meanwhile {
      (button, call) = choose(roll, choice)
      admin.send(call)
      if button.is_about_plan == pressed.is_about_plan { is_overtaken = true }
    }

    // A decision about something else only matters if it has taken the button away.
    is_offered = buttons(roll).any(it => it.0 == pressed)
    reply = (if pressed.is_about_plan { roll.murat } else { roll.elif }).post_call(late_call)
    expect reply.status() < 500
    expect (reply.status() == 200) == (is_offered and not is_overtaken)
  })
}

// ## Someone who only watches

// This takes an inspected roll through every stage, and back to where it was.
const round: List<Button> = [:plan, :approve, :withdraw, :reopen, :finish]

fn press(roll: MillRoll, who: TestClient, wanted: Button) {
  (_, call) = buttons(roll).first_where(it => it.0 == wanted) else panic("that button isn't there")
  who.send(call)
}

test "no colleague's decision changes someone's tab, or opens a dialog" with test_tabs {
  set_time_limit(120s)
  (watcher, steps_before) = (each("admin", "Murat", "Elif"), each(0, 2, 4))
  play(() => {
    (roll, admin) = (open_mill().flawed_roll(), signed_in("admin"))
    for button in round[..steps_before] { press(roll, admin, button) }
    tab = signed_in(watcher).open_tab("/rolls/{roll.id}")
    chosen = tab.texts(css("[role=tab][aria-selected=true]"))
    expect chosen.size == 1
    for i in 0..round.size {
      // Such a click opens nothing at the time, so it mustn't later either.
      if not tab.is_visible("Record defect") { tab.click(css(".cloth .mark:last-child .score")) }
      press(roll, admin, round[(steps_before + i) % round.size])
      wait(3s)
      expect tab.texts(css("[role=tab][aria-selected=true]")) == chosen
      expect tab.count(css("dialog[open]")) == 0
    }
  })
}
