// Recording, correcting and removing a roll's defects.
import calls { Edit, Seen }
import server/backend { Tx, User }
import ../share/cloth { Cloth, Defect, max_defects }
import ../share/finding { Finding }
import ./access
import ./history
import ./state { Roll, State }

export mutation add(user: User, edit db: State, edit tx: Tx, roll_id: Text, finding: Finding) {
  roll = access.roll_to_inspect(db, user, roll_id)
  if roll.cloth.defects.size >= max_defects {
    fail calls.invalid("A roll can have at most {max_defects.with_commas()} defects.")
  }

  // No two changes start from the same revision, so it's an id that is never used again.
  defect = finding.to_defect(roll.revision, roll.cloth.length)
  var defects = copy roll.cloth.defects
  defects.push(defect)
  save(edit db, roll_id, roll, defects)
  history.log(edit db, edit tx, roll_id, :defect_recorded(defect))
}

export mutation correct(
  user: User,
  edit db: State,
  edit tx: Tx,
  roll_id: Text,
  defect_id: Int,
  change: Edit<Finding>,
) -> Finding {
  roll = access.roll_to_inspect(db, user, roll_id)
  index = roll.cloth.defects.find_where(it => it.id == defect_id)
    else fail calls.not_found("Someone has removed that defect.")
  was = roll.cloth.defects[index]
  defect = change.over(Finding(was)).to_defect(defect_id, roll.cloth.length)

  // Saving the form as it was mustn't make a new revision, which would spoil a waiting plan.
  if defect != was {
    var defects = copy roll.cloth.defects
    defects[index] = defect
    save(edit db, roll_id, roll, defects)
    history.log(edit db, edit tx, roll_id, :defect_corrected(was, defect))
  }

  Finding(defect)
}

export mutation remove(user: User, edit db: State, edit tx: Tx, roll_id: Text, seen: Seen<Defect>) {
  roll = access.roll_to_inspect(db, user, roll_id)
  index = roll.cloth.defects.find_where(it => it.id == seen.value.id) else return
  seen.check_unchanged(roll.cloth.defects[index])
  var defects = copy roll.cloth.defects
  removed = defects.remove(index)
  save(edit db, roll_id, roll, defects)
  history.log(edit db, edit tx, roll_id, :defect_removed(removed))
}

fn save(edit db: State, roll_id: Str, roll: Roll, take defects: List<Defect>) {
  db.rolls.put(roll_id, roll.with_cloth(Cloth { length: roll.cloth.length, defects }))
}
