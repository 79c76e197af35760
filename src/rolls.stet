// The mill's rolls.
import calls
import fields
import server/backend { Tx, User }
import ../share/cloth { Cloth }
import ../share/units { Length, Meters }
import ./access
import ./state { Fabric, RollNumber, State }

// What an inspector copies from a roll's tag.
pub data Tag { number: RollNumber, fabric: Fabric, length: Length }

pub data ListedRoll { id: Text, number: Text, fabric: Text, length: Meters, added_at: Moment }

pub ListedRoll is fields.Fields

export query list(user: User, db: State) -> List<ListedRoll> {
  access.rolls(db, user).map(((id, roll)) => ListedRoll {
    id,
    number: roll.number,
    fabric: roll.fabric,
    length: roll.cloth.length,
    added_at: roll.added_at,
  })
}

pub data ShownRoll { id: Text, tag: Tag, cloth: Cloth, revision: Int }

fn Tag.new(roll: state.Roll) -> Tag {
  Tag { number: roll.number, fabric: roll.fabric, length: roll.cloth.length }
}

export query one(user: User, db: State, id: Text) -> ShownRoll {
  roll = access.roll(db, user, id)
  ShownRoll { id, tag: Tag(roll), cloth: roll.cloth, revision: roll.revision }
}

export mutation add(user: User, edit db: State, edit tx: Tx, tag: Tag) -> Text {
  access.permit(user, :inspect)
  id = tx.new_id()
  check_number_is_free(db, tag.number, id)
  Tag { number, fabric, length } = tag
  db.rolls.insert(id, state.Roll { number, fabric, cloth: Cloth { length }, added_at: tx.now })
  id
}

fn check_number_is_free(db: State, number: Str, own_id: Str) {
  (id, other) = db.rolls.find(it => it.number, state.name_key(number)) else return
  if id != own_id {
    fail calls.invalid("There's already a roll {other.number}.", field: "number")
  }
}
