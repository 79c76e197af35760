// What a roll's history has to say, and when a roll may be deleted, which takes its history too.
part of rules

pub fn enforce_history(before: State, after: State, edit tx: Tx) {
  kept_planned =
    tx.keeps_rule("a roll that has a plan isn't deleted", planned_rolls_are_kept(before, after))
  proved require kept_planned

  kept_history = tx.keeps_rule(
    "a roll's history is never rewritten",
    history_is_kept(before, after, own_signature(tx)),
  )
  proved require kept_history

  kept_logged = tx.keeps_rule(
    "a change to a roll or its plan gets into its history",
    changes_are_logged(before, after),
  )
  proved require kept_logged

  kept_inspections = tx.keeps_rule(
    "only an admin deletes a colleague's work, or a roll that was ever finished",
    inspections_are_kept(before, after, tx.role, tx.user_id),
  )
  proved require kept_inspections

  kept_finishing = tx.keeps_rule(
    "a roll's history says that its inspection was finished",
    finishing_is_logged(before, after),
  )
  proved require kept_finishing
}

// The plan has to stay too, or its roll could be deleted in two steps.
fn planned_rolls_are_kept(before: State, after: State) -> Bool {
  after.rolls.all_changes(before.rolls, (id, _, now) => now is not none or not before.plans.has(id))
    and after.plans.all_changes(
      before.plans,
      (id, _, now) => now is not none and after.rolls.has(id),
    )
}

// An event says who made the change and when, and only goes when its roll is deleted.
fn history_is_kept(before: State, after: State, own: Signature) -> Bool {
  after.events.all_changes(before.events, (key, was, now) => {
    if now is some(event) {
      was is none and event.user_id == own.user_id and event.at == own.at
    } else {
      not after.rolls.has(key.0)
    }
  })
}

fn changes_are_logged(before: State, after: State) -> Bool {
  after.rolls.all_changes(
    before.rolls,
    (id, _, now) => now is none or has_new_event(before, after, id),
  ) and after.plans.all_changes(before.plans, (id, _, _) => has_new_event(before, after, id))
}

fn has_new_event(before: State, after: State, roll_id: Str) -> Bool {
  after.events.count_under(roll_id) > before.events.count_under(roll_id)
}

// A deletion takes the history too, so unless it's an admin's, all that may be lost is the user's
// own unfinished work.
fn inspections_are_kept(before: State, after: State, rank: Int, user_id: Str) -> Bool {
  after.rolls.all_changes(before.rolls, (id, _, now) => {
    if now is not none or access.may(rank, :administer) { return true }
    before.events.all().under(id).all(row => {
      row.value().user_id == user_id and row.value().what is not :finished
    })
  })
}

// The rule above goes by the history, so that has to show every inspection that was finished.
fn finishing_is_logged(before: State, after: State) -> Bool {
  after.rolls.all_changes(before.rolls, (id, was, now) => {
    if is_finished(was) or not is_finished(now) { return true }
    after.events.all().under(id).any(row => row.value().what is :finished)
  })
}

fn is_finished(roll: Roll?) -> Bool { roll?.stage is some(:inspected | :approved(_)) }
