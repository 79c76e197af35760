// A roll's tag, and the start and end of its inspection.
import calls { Edit, Seen }
import server/backend { Tx, User }
import ../share/cloth { Cloth }
import ../share/names { name_key }
import ../share/units { Length }
import ./access
import ./history
import ./state { Fabric, RollNumber, Stage, State }

// What an inspector copies from a roll's tag.
pub data Tag { number: RollNumber, fabric: Fabric, length: Length }

// What a decision about a roll depends on.
pub data Version { id: Text, tag: Tag, revision: Int, stage: Stage, reopenings: Int }

fn Version.new(id: Str, roll: state.Roll) -> Version {
  Version {
    id,
    tag: Tag(roll),
    revision: roll.revision,
    stage: roll.stage,
    reopenings: roll.reopenings,
  }
}

pub data ShownRoll { id: Text, tag: Tag, cloth: Cloth, version: Version, may_delete: Bool }

fn Tag.new(roll: state.Roll) -> Tag {
  Tag { number: roll.number, fabric: roll.fabric, length: roll.cloth.length }
}

export query one(user: User, db: State, id: Text) -> ShownRoll {
  roll = access.roll(db, user, id)
  ShownRoll {
    id,
    tag: Tag(roll),
    cloth: roll.cloth,
    version: Version(id, roll),
    may_delete: access.may_delete_roll(db, user, id),
  }
}

export mutation add(user: User, edit db: State, edit tx: Tx, tag: Tag) -> Text {
  access.permit(user, :inspect)
  id = tx.new_id()
  check_number_is_free(db, tag.number, id)
  Tag { number, fabric, length } = tag
  db.rolls.insert(id, state.Roll { number, fabric, cloth: Cloth { length }, added_at: tx.now })
  history.log(edit db, edit tx, id, :added(length))
  id
}

export mutation correct(
  user: User,
  edit db: State,
  edit tx: Tx,
  id: Text,
  change: Edit<Tag>,
) -> Tag {
  var roll = access.roll_to_inspect(db, user, id)
  Tag { number, fabric, length } = change.over(Tag(roll))
  check_number_is_free(db, number, id)
  if roll.cloth.defects.any(defect => defect.end > length) {
    fail calls.invalid("A defect is recorded past {length} m. Correct that first.", field: "length")
  }

  if length != roll.cloth.length {
    history.log(edit db, edit tx, id, :remeasured(roll.cloth.length, length))
    roll = roll.with_cloth(Cloth { length, defects: copy roll.cloth.defects })
  }

  if number != roll.number or fabric != roll.fabric {
    history.log(edit db, edit tx, id, :relabeled(number, fabric))
    roll.number = number
    roll = roll.with_fabric(fabric)
  }

  db.rolls.put(id, roll)
  Tag(roll)
}

// Each of these decisions is about the roll as the inspector saw it, so it's refused if a colleague
// has changed that since.

export mutation finish(user: User, edit db: State, edit tx: Tx, seen: Seen<Version>) {
  var roll = unchanged_roll(db, user, seen)
  roll.stage = :inspected
  db.rolls.put(seen.value.id, roll)
  history.log(edit db, edit tx, seen.value.id, :finished)
}

export mutation reopen(user: User, edit db: State, edit tx: Tx, seen: Seen<Version>) {
  var roll = unchanged_roll(db, user, seen)
  roll.stage = :inspecting
  roll.reopenings += 1
  db.rolls.put(seen.value.id, roll)
  history.log(edit db, edit tx, seen.value.id, :reopened)
}

export mutation delete(user: User, edit db: State, seen: Seen<Version>) {
  id = seen.value.id
  seen.check_unchanged(Version(id, access.roll_to_delete(db, user, id)))
  db.rolls.remove(id)
  history.erase(edit db, id)
}

fn unchanged_roll(db: State, user: User, seen: Seen<Version>) -> state.Roll {
  roll = access.roll_to_inspect(db, user, seen.value.id)
  seen.check_unchanged(Version(seen.value.id, roll))
  roll
}

fn check_number_is_free(db: State, number: Str, own_id: Str) {
  for (id, other) in db.rolls.all_with_key(it => it.number, name_key(number)).to_list() {
    if id != own_id {
      fail calls.invalid("There's already a roll {other.number}.", field: "number")
    }
  }
}
