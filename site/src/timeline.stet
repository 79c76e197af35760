// A roll's history.
import locale
import ../../share/cloth { Defect }
import ../../src/history { Happening, ShownEvent }
import ./layout { Loading }
import ./words

pub view History(roll_id: Text) {
  live events = Server.history.of_roll(roll_id)

  if @events is some(all) { <Timeline events={all}/> } else { <Loading failure={@events.failure}/> }
}

// What has happened to a roll since its plan was made.
pub view SincePlanned(roll_id: Text) {
  live events = Server.history.of_roll(roll_id)

  all = @events else return

  <Timeline events={all[..all.find_where(event => event.what is :planned) else 0]}/>
}

view Timeline(events: [ShownEvent]) {
  <ol class="timeline">
    for event in events {
      <li>
        <span><strong>{event.name}</strong> " {describe(event.what)}."</span>
        <time class="muted">{locale.date_time(event.at)}</time>
      </li>
    }
  </ol>
}

fn describe(what: Happening) -> Text {
  match what {
    :added(length) => "added the roll, at {words.meters(length)}"
    :relabeled(number, fabric) => "relabeled the roll as “{"{number} {fabric}".trim()}”"
    :remeasured(was, now) => "changed the length from {words.meters(was)} to {words.meters(now)}"
    :defect_recorded(defect) => "recorded a {scored(defect)}"
    :defect_corrected(was, now) if scored(was) == scored(now) =>
      "changed the note on a {scored(now)}"
    :defect_corrected(was, now) => "changed a {scored(was)} to a {scored(now)}"
    :defect_removed(defect) => "removed a {scored(defect)}"
    :finished => "finished the inspection"
    :reopened => "reopened the inspection"
    :planned => "made a plan"
    :approved => "approved the plan"
    :withdrawn => "withdrew the approval"
  }
}

fn scored(defect: Defect) -> Text { "{defect.points}-point {words.defect(defect)}" }
