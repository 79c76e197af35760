// What the scenes share: the mill's people, and short ways to do their everyday work.
import server/scenarios { TestClient }
import ../share/cloth { Points }
import ../share/units { Length, Position }
import ../share/finding { Finding }
import ./defects
import ./people { invited }
import ./rolls { ShownRoll, Tag }
import ./state { RollNumber }

pub fn inspector(name: Str = "Elif") -> TestClient { invited(name, :inspector).0 }
pub fn manager(name: Str = "Murat") -> TestClient { invited(name, :manager).0 }

// Returns the new roll's id.
pub fn add_roll(who: TestClient, number: RollNumber, length: Length) -> Text {
  who.send(Server.rolls.add(Tag { number, fabric: "Poplin", length }))
}

pub fn stain(start: Position, end: Position, points: Points) -> Finding {
  Finding { start, end, points, kind: :stain }
}

pub fn hole(at: Position, points: Points) -> Finding {
  Finding { start: at, end: none, points, kind: :hole }
}

pub fn record(who: TestClient, roll_id: Str, findings: [Finding]) {
  for finding in findings { who.send(Server.defects.add(roll_id, finding)) }
}

pub fn shown(who: TestClient, roll_id: Str) -> ShownRoll { who.send(Server.rolls.one(roll_id)) }
