import calls { Edit }
import tasks
import server/scenarios { kill, start }
import ./buyers { Terms }
import ./defects
import ./main { play }
import ./mill {
  Lag, Mill, MillRoll, correct_fabric, delete_buyer, ege, finish, hole, manager, open_mill, record,
  reopen, shown, start_after,
}
import ./plans
import ./rolls { Tag }

with scenarios

const cloth_changed = "An inspector has changed this roll since the plan was made. Plan it again."

fn with_plan() -> (Mill, MillRoll, Seen<PlanToken>) {
  mill = open_mill()
  roll = mill.flawed_roll()
  roll.make_plan()
  seen = Seen.of(roll.plan().token)
  (mill, roll, seen)
}

type Change = add | rescore | remove | remeasure | add_and_remove | fabric | fabric_and_back

fn make_change(roll: MillRoll, change: Change) {
  MillRoll { id: roll_id, elif, .. } = roll
  saved = shown(elif, roll_id)
  first = saved.cloth.defects[0]
  match change {
    :add => record(elif, roll_id, [hole(5, 1)])
    :rescore => {
      _ = elif.send(
        Server.defects.correct(roll_id, first.id, Edit.of(hole(12.2, 4), hole(12.2, 3)))
      )
    }
    :remove => elif.send(Server.defects.remove(roll_id, Seen.of(first)))
    :remeasure => {
      _ = elif.send(Server.rolls.correct(roll_id, Edit.of(saved.tag, Tag {
        ..saved.tag,
        length: 40,
      })))
    }
    :add_and_remove => {
      record(elif, roll_id, [hole(5, 1)])
      elif.send(Server.defects.remove(roll_id, Seen.of(shown(elif, roll_id).cloth.defects[5])))
    }
    :fabric => correct_fabric(elif, roll_id, "Denim")
    :fabric_and_back => {
      correct_fabric(elif, roll_id, "Denim")
      correct_fabric(elif, roll_id, "Poplin")
    }
  }
}

test "a plan isn't approved after any change to the cloth, until it's made again" {
  play(() => {
    (_, roll, seen) = with_plan()
    make_change(roll, each(Change.all))
    expect roll.murat.send(Server.approvals.approve(seen)) fails e and e.message == cloth_changed
    expect roll.approve() fails e and e.message == cloth_changed
    roll.make_plan()
    roll.approve()
  })
}

test "a plan isn't approved after a buyer is changed, paused, deleted or added" {
  play(() => {
    (mill, roll, _) = with_plan()
    (murat, renamed) = (copy roll.murat, Terms { ..ege, name: "Ege A.Ş." })
    match each(1..=4) {
      1 => {
        _ = murat.send(Server.buyers.change(mill.ege_id, Edit.of(ege, renamed)))
      }
      2 => murat.send(Server.buyers.set_paused(mill.ege_id, true))
      3 => delete_buyer(murat, mill.ege_id)
      else => { _ = murat.send(Server.buyers.add(renamed)) }
    }

    expect roll.approve() fails e and e.message.starts_with("The buyers' grades have changed")
  })
}

test "a save that changes neither the cloth nor the buyers doesn't spoil a plan" {
  play(() => {
    (mill, roll, seen) = with_plan()
    Mill { elif, murat, ege_id, .. } = mill
    tag = shown(elif, roll.id).tag
    _ = elif.send(Server.rolls.correct(roll.id, Edit.of(tag, Tag {
      ..tag,
      number: "R-2",
      fabric: "poplin",
    })))

    _ = elif.send(Server.defects.correct(roll.id, 1, Edit.of(hole(12.2, 4), hole(12.2, 4))))
    _ = murat.send(Server.buyers.change(ege_id, Edit.of(ege, ege)))
    murat.send(Server.buyers.set_paused(ege_id, false))
    murat.send(Server.approvals.approve(seen))
  })
}

test "a plan waits while its roll's inspection is reopened" {
  play(() => {
    (_, roll, _) = with_plan()
    reopen(roll.elif, roll.id)
    expect roll.approve() fails e and e.message.starts_with("An inspector has reopened this roll.")
    finish(roll.elif, roll.id)
    roll.approve()
  })
}

test "a manager doesn't approve a colleague's newer plan unseen" {
  play(() => {
    (mill, roll, seen) = with_plan()
    manager("Selin").send(Server.plans.make(seen, mill.pazar_id))
    expect roll.murat.send(Server.approvals.approve(seen)) fails e and e.code == "changed_elsewhere"
  })
}

test "an approval can be withdrawn after its buyer has gone, but not given again" {
  play(() => {
    (mill, roll, seen) = with_plan()
    roll.approve()
    delete_buyer(mill.murat, mill.ege_id)
    roll.murat.send(Server.approvals.withdraw(seen))
    expect roll.approve() fails e and e.message.starts_with("The buyers' grades have changed")
  })
}

test "an inspector can't approve or withdraw" {
  play(() => {
    (_, roll, seen) = with_plan()
    expect roll.elif.send(Server.approvals.approve(seen)) fails e and e.kind is :forbidden
    roll.approve()
    expect roll.elif.send(Server.approvals.withdraw(seen)) fails e and e.kind is :forbidden
  })
}

test "an approved roll is locked through a restart, until the approval is withdrawn" {
  play(() => {
    (_, roll, seen) = with_plan()
    roll.approve()
    kill()
    start([])
    for change in Change.all {
      expect make_change(roll, change) fails e and e.message.contains("has been approved")
    }

    expect finish(roll.elif, roll.id) fails e and e.message.contains("has been approved")
    expect roll.make_plan() fails e and e.message.contains("Withdraw the approval")
    expect roll.approve() fails e and e.message == "Murat has already approved this roll."

    roll.murat.send(Server.approvals.withdraw(seen))
    expect roll.murat.send(Server.approvals.withdraw(seen)) fails e
      and e.message == "This roll is no longer approved."
    expect roll.murat.send(Server.approvals.approve(seen)) fails e and e.code == "changed_elsewhere"
    make_change(roll, :add)
  })
}

test "if an approval and a new defect arrive together, exactly one of them is saved" (
  lags: [Lag; 2],
) {
  set_time_limit(120s)
  play(() => {
    (_, roll, seen) = with_plan()
    simulate(only: [], () => {
      replies = tasks.map_index(2, i => {
        start_after(lags[i])
        if i == 0 {
          roll.murat.post_call(Server.approvals.approve(seen))
        } else {
          roll.elif.post_call(Server.defects.add(roll.id, hole(5, 4)))
        }
      })

      expect replies.count(reply => reply.status() == 200) == 1
      saved = shown(roll.elif, roll.id)
      expect (saved.version.stage is :approved(_)) == (saved.cloth == roll.plan().cloth)
    })
  })
}
