import calls { Seen }
import server/scenarios
import ./main { play }
import ./mill { Mill, add_roll, finish, inspector, manager, open_mill, shown }
import ./buyers
import ./rolls

with scenarios

test "a plan sells each part of the roll to whoever pays most for it" {
  play(() => {
    mill = open_mill()
    expect mill.murat.send(Server.plans.of_roll(mill.roll_id)) is none
    mill.make_plan()
    made = mill.plan()
    expect made.parts.map(
      part => "{part.from}-{part.to} {part.sale?.buyer else "scrap"} {part.worth}"
    )
      == [
        "0.00-12.00 Ege 1200.00",
        "12.00-14.00 scrap 0.00",
        "14.00-30.00 Ege 1600.00",
        "30.00-40.50 Pazar 420.00",
      ]
    expect made.worth == 3_220 and made.sold == 38.5 and made.standing is :current
    expect made.bids.map(bid => "{bid.buyer} {bid.worth}") == ["Ege 2800.00", "Pazar 1620.00"]
    expect made.worth_uncut == 1_620
  })
}

test "a plan can be for one buyer, and leaves out one who is paused" {
  play(() => {
    mill = open_mill()
    mill.murat.send(Server.plans.make(mill.roll_id, mill.pazar_id))
    expect mill.plan().worth == 1_620 and mill.plan().worth_for_everyone == 3_220

    mill.murat.send(Server.buyers.set_paused(mill.pazar_id, true))
    expect mill.murat.send(Server.plans.make(mill.roll_id, mill.pazar_id)) fails e
      and e.message == "That buyer has been paused or deleted."
    mill.make_plan()
    expect mill.plan().worth == 2_800 and mill.plan().bids.size == 1
  })
}

test "a roll isn't planned until it has been inspected and there's a buyer" {
  play(() => {
    (elif, murat) = (inspector(), manager())
    id = add_roll(elif, "R-1", 30)
    expect murat.send(Server.plans.make(id, none)) fails e
      and e.message == "This roll is still being inspected."
    finish(elif, id)
    expect murat.send(Server.plans.make(id, none)) fails e
      and e.message.starts_with("There's nobody to plan for.")
  })
}

test "an inspector can't make or see a plan, or delete a roll that has one" {
  play(() => {
    Mill { elif, murat, roll_id, .. } = open_mill()
    expect elif.send(Server.plans.make(roll_id, none)) fails e and e.kind is :forbidden
    murat.send(Server.plans.make(roll_id, none))
    expect elif.send(Server.plans.of_roll(roll_id)) fails e and e.kind is :forbidden
    expect elif.send(Server.rolls.delete(Seen.of(shown(elif, roll_id).version))) fails e
      and e.message == "A manager has planned this roll, so it can't be deleted."
  })
}
