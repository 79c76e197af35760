// Who did what to each roll. Everyone may read this, so it has no buyers or prices in it.
import server/backend { Tx, User }
import ../share/cloth { Defect }
import ../share/units { Meters }
import ./access
import ./account
import ./state { State }

pub type Happening =
  | added(length: Meters)
  | relabeled(number: Text, fabric: Text)
  | remeasured(was: Meters, now: Meters)
  | defect_recorded(Defect)
  | defect_corrected(was: Defect, now: Defect)
  | defect_removed(Defect)
  | finished
  | reopened
  | planned
  | approved
  | withdrawn

pub data Event { what: Happening, user_id: Text, at: Moment }

pub fn log(edit db: State, edit tx: Tx, roll_id: Str, take what: Happening) {
  db.events.insert((roll_id, tx.new_id()), Event { what, user_id: tx.user_id, at: tx.now })
}

pub fn erase(edit db: State, roll_id: Str) {
  for key in db.events.all().under(roll_id).keys() { db.events.remove(key) }
}

pub data ShownEvent { key id: Text, what: Happening, name: Text, at: Moment }

// The newest comes first.
export query of_roll(user: User, db: State, roll_id: Text) -> List<ShownEvent> {
  access.events(db, user, roll_id).map(((id, event)) => ShownEvent {
    id,
    what: event.what,
    name: account.name_of(db, event.user_id),
    at: event.at,
  })
}
