import calls { Edit }
import tasks
import server/scenarios { kill, start }
import ./buyers { Terms }
import ./defects
import ./main { play }
import ./mill {
  Lag, Mill, correct_fabric, ege, finish, hole, manager, open_mill, record, shown, start_after,
}
import ./plans
import ./rolls { Tag }

with scenarios

const cloth_changed = "An inspector has changed this roll since the plan was made. Plan it again."

fn planned_mill() -> (Mill, Seen<PlanToken>) {
  mill = open_mill()
  mill.make_plan()
  seen = Seen.of(mill.plan().token)
  (mill, seen)
}

type Change = add | rescore | remove | remeasure | add_and_remove | fabric | fabric_and_back

fn make_change(mill: Mill, change: Change) {
  Mill { elif, roll_id, .. } = mill
  roll = shown(elif, roll_id)
  first = roll.cloth.defects[0]
  match change {
    :add => record(elif, roll_id, [hole(5, 1)])
    :rescore => {
      _ = elif.send(
        Server.defects.correct(roll_id, first.id, Edit.of(hole(12.2, 4), hole(12.2, 3)))
      )
    }
    :remove => elif.send(Server.defects.remove(roll_id, Seen.of(first)))
    :remeasure => {
      _ = elif.send(Server.rolls.correct(roll_id, Edit.of(roll.tag, Tag {
        ..roll.tag,
        length: 40,
      })))
    }
    :add_and_remove => {
      record(elif, roll_id, [hole(5, 1)])
      elif.send(Server.defects.remove(roll_id, Seen.of(shown(elif, roll_id).cloth.defects[5])))
    }
    :fabric => correct_fabric(elif, roll_id, "Denim")
    :fabric_and_back => {
      correct_fabric(elif, roll_id, "Denim")
      correct_fabric(elif, roll_id, "Poplin")
    }
  }
}

test "a plan isn't approved after any change to the cloth, until it's made again" {
  play(() => {
    (mill, seen) = planned_mill()
    make_change(mill, each(Change.all))
    expect mill.murat.send(Server.approvals.approve(seen)) fails e and e.message == cloth_changed
    expect mill.approve() fails e and e.message == cloth_changed
    mill.make_plan()
    mill.approve()
  })
}

test "a plan isn't approved after a buyer is changed, paused, deleted or added" {
  play(() => {
    (mill, _) = planned_mill()
    (murat, renamed) = (copy mill.murat, Terms { ..ege, name: "Ege A.Ş." })
    match each(1..=4) {
      1 => {
        _ = murat.send(Server.buyers.change(mill.ege_id, Edit.of(ege, renamed)))
      }
      2 => murat.send(Server.buyers.set_paused(mill.ege_id, true))
      3 => murat.send(Server.buyers.delete(Seen.of(murat.send(Server.buyers.list())[0])))
      else => { _ = murat.send(Server.buyers.add(renamed)) }
    }

    expect mill.approve() fails e and e.message.starts_with("The buyers' grades have changed")
  })
}

test "a save that changes neither the cloth nor the buyers doesn't spoil a plan" {
  play(() => {
    (mill, seen) = planned_mill()
    Mill { elif, murat, roll_id, ege_id, .. } = mill
    tag = shown(elif, roll_id).tag
    _ = elif.send(Server.rolls.correct(roll_id, Edit.of(tag, Tag {
      ..tag,
      number: "R-2",
      fabric: "poplin",
    })))

    _ = elif.send(Server.defects.correct(roll_id, 1, Edit.of(hole(12.2, 4), hole(12.2, 4))))
    _ = murat.send(Server.buyers.change(ege_id, Edit.of(ege, ege)))
    murat.send(Server.buyers.set_paused(ege_id, false))
    murat.send(Server.approvals.approve(seen))
  })
}

test "a plan waits while its roll's inspection is reopened" {
  play(() => {
    (mill, _) = planned_mill()
    mill.elif.send(Server.rolls.reopen(Seen.of(shown(mill.elif, mill.roll_id).version)))
    expect mill.approve() fails e and e.message.starts_with("An inspector has reopened this roll.")
    finish(mill.elif, mill.roll_id)
    mill.approve()
  })
}

test "a manager doesn't approve a colleague's newer plan unseen" {
  play(() => {
    (mill, seen) = planned_mill()
    manager("Selin").send(Server.plans.make(seen, mill.pazar_id))
    expect mill.murat.send(Server.approvals.approve(seen)) fails e and e.code == "changed_elsewhere"
  })
}

test "an approval can be withdrawn after its buyer has gone, but not given again" {
  play(() => {
    (mill, seen) = planned_mill()
    mill.approve()
    mill.murat.send(Server.buyers.delete(Seen.of(mill.murat.send(Server.buyers.list())[0])))
    mill.murat.send(Server.approvals.withdraw(seen))
    expect mill.approve() fails e and e.message.starts_with("The buyers' grades have changed")
  })
}

test "an inspector can't approve or withdraw" {
  play(() => {
    (mill, seen) = planned_mill()
    expect mill.elif.send(Server.approvals.approve(seen)) fails e and e.kind is :forbidden
    mill.approve()
    expect mill.elif.send(Server.approvals.withdraw(seen)) fails e and e.kind is :forbidden
  })
}

test "an approved roll is locked through a restart, until the approval is withdrawn" {
  play(() => {
    (mill, seen) = planned_mill()
    mill.approve()
    kill()
    start([])
    for change in Change.all {
      expect make_change(mill, change) fails e and e.message.contains("has been approved")
    }

    expect finish(mill.elif, mill.roll_id) fails e and e.message.contains("has been approved")
    expect mill.make_plan() fails e and e.message.contains("Withdraw the approval")
    expect mill.approve() fails e and e.message == "Murat has already approved this roll."

    mill.murat.send(Server.approvals.withdraw(seen))
    expect mill.murat.send(Server.approvals.withdraw(seen)) fails e
      and e.message == "This roll is no longer approved."
    expect mill.murat.send(Server.approvals.approve(seen)) fails e and e.code == "changed_elsewhere"
    make_change(mill, :add)
  })
}

test "if an approval and a new defect arrive together, exactly one of them is saved" (
  lags: [Lag; 2],
) {
  set_time_limit(120s)
  play(() => {
    (mill, seen) = planned_mill()
    simulate(only: [], () => {
      replies = tasks.map_index(2, i => {
        start_after(lags[i])
        if i == 0 {
          mill.murat.post_call(Server.approvals.approve(seen))
        } else {
          mill.elif.post_call(Server.defects.add(mill.roll_id, hole(5, 4)))
        }
      })

      expect replies.count(reply => reply.status() == 200) == 1
      roll = shown(mill.elif, mill.roll_id)
      expect (roll.version.stage is :approved(_)) == (roll.cloth == mill.plan().cloth)
    })
  })
}
