import test_tabs { css }
import server/scenarios { anonymous, kill, start }
import ./main { play }
import ./people { invited }

const poplin = Tag { number: "R-1", fabric: "Poplin", length: 30.5 }

test "an inspector adds a roll, and everyone sees it" with scenarios, test_tabs {
  play(() => {
    tab = invited("Elif").0.open_tab("/")
    tab.click("New roll")
    tab.type("Roll number", "R-1")
    tab.type("Fabric", "Poplin")
    tab.type("Length (m)", "0")
    tab.click("Add roll")
    expect tab.is_visible("Enter a length above 0 and up to 1,000 m.")
    tab.type("Length (m)", "30.5")
    tab.click("Add roll")

    office = invited("Murat", :manager).0.open_tab("/")
    expect office.texts(css("tbody tr")) == ["R-1 Poplin 30.50 m now"]
    expect not office.is_visible("New roll")
  })
}

test "a manager or a stranger can't add a roll" with scenarios {
  play(() => {
    expect invited("Murat", :manager).0.send(Server.rolls.add(poplin)) fails e
      and e.message == "Only an inspector can change what's recorded about a roll."
    expect anonymous().send(Server.rolls.add(poplin)) fails e and e.kind is :signed_out
  })
}

test "a roll's number can't be used again, however it's typed" with scenarios {
  play(() => {
    (elif, _) = invited("Elif")
    _ = elif.send(Server.rolls.add(Tag { ..poplin, number: "IŞIK-1" }))
    for number in ["IŞIK-1", " ışık-1 ", "isik-1"] {
      again = Tag { ..poplin, number: RollNumber.of(number) else panic("that's a number") }
      expect elif.send(Server.rolls.add(again)) fails e
        and e.message == "There's already a roll IŞIK-1."
    }
  })
}

test "a roll is added once, even if it's sent again after a restart" with scenarios {
  play(() => {
    (elif, _) = invited("Elif")
    same_call = elif.with_header("idempotency-key", "k1")
    id = same_call.send(Server.rolls.add(poplin))
    kill()
    start([])
    expect same_call.send(Server.rolls.add(poplin)) == id
  })
}
