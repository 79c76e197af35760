import tasks
import test_tabs { css, open_tab }
import server/scenarios { TestClient, anonymous, checkpoint, kill, start, wait }
import ./account { mailed_code, signed_in }
import ./main { play }
import ./mill { Lag, start_after }
import ./people
import ./reset
import ./roles { Role }

// Returns someone whom the admin has invited, and their account's id.
pub fn invited(name: Str, role: Role = :inspector) -> (TestClient, Text) {
  (admin, since) = (signed_in("admin"), checkpoint())
  admin.send(Server.people.invite(name, "{name}@example.com", role))
  anonymous().send(Server.reset.set_password(mailed_code(name, since), "a-password"))
  (signed_in(name), id_of(admin, name))
}

fn id_of(staff: TestClient, name: Str) -> Text {
  everyone = staff.send(Server.people.list())
  copy (everyone.first_where(it => it.email == "{name}@example.com") else panic("not listed")).id
}

test "an admin invites a manager, demotes them, and disables them" with scenarios, test_tabs {
  play(() => {
    (office, since) = (signed_in("admin").open_tab("/"), checkpoint())
    office.click("People")
    office.type("Their name", "ann")
    office.type("Their email", "ann@example.com")
    office.type("Their role", "manager")
    office.click("Invite")
    anonymous().send(Server.reset.set_password(mailed_code("ann", since), "a-password"))

    ann = signed_in("ann")
    expect ann.send(Server.people.list()).size == 2
    office.click("Make ann@example.com inspector")
    expect ann.send(Server.people.list()) fails e and e.kind is :forbidden
    office.click("Disable ann@example.com")
    expect ann.send(Server.people.list()) fails e and e.kind is :signed_out
  })
}

test "a manager can't give a role, or change their equals or an admin" with scenarios {
  play(() => {
    ((ann, _), _) = (invited("ann", :manager), invited("bo", :manager))
    inviting = Server.people.invite("cy", "cy@example.com", :manager)
    expect ann.send(inviting) fails e and e.kind is :forbidden
    for person in ann.send(Server.people.list()) {
      expect ann.send(Server.people.set_disabled(person.id, true)) fails e and e.kind is :forbidden
    }
  })
}

test "a manager can't make an inspector a manager" with scenarios {
  play(() => {
    ((murat, _), (elif, elif_id)) = (invited("Murat", :manager), invited("Elif"))
    expect murat.send(Server.people.set_role(elif_id, :manager)) fails e
      and e.kind is :forbidden
      and e.message == "You aren't allowed to do that."
    expect elif.send(Server.account.me()).role is :inspector
  })
}

test "the list says whose account each of the staff may change" with scenarios {
  play(() => {
    ((murat, _), (ann, _)) = (invited("Murat", :manager), invited("Ann", :admin))
    _ = (invited("Selin", :manager), invited("Elif"))
    changeable = [murat, ann].map(who => {
      who.send(Server.people.list()).filter(it => it.may_change).map(it => it.name).join(" ")
    })

    expect changeable == ["Elif", "Admin Murat Selin Elif"]
  })
}

test "an admin can disable another, even the first, but not themselves" with scenarios {
  play(() => {
    ((ann, ann_id), first) = (invited("ann", :admin), signed_in("admin"))
    ann.send(Server.people.set_disabled(id_of(ann, "admin"), true))
    expect first.send(Server.people.list()) fails e and e.kind is :signed_out
    expect ann.send(Server.people.set_disabled(ann_id, true)) fails e and e.kind is :forbidden
  })
}

// ## Only an admin lets someone in

const ask_an_admin = "Only an admin can invite someone or enable an account. Ask an admin."

test "a manager can't invite an inspector, but an admin can" with scenarios {
  play(() => {
    ((murat, _), admin) = (invited("Murat", :manager), signed_in("admin"))
    (everyone, since) = (murat.send(Server.people.list()), checkpoint())
    inviting = Server.people.invite("Deniz", "murat2@example.com", :inspector)
    expect murat.send(inviting) fails e and e.kind is :forbidden and e.message == ask_an_admin
    wait(1m)
    expect since.outgoing_calls("MAIL").is_empty()
    expect murat.send(Server.people.list()) == everyone

    admin.send(inviting)
    anonymous().send(Server.reset.set_password(mailed_code("murat2", since), "a-password"))
    expect signed_in("murat2").send(Server.account.me()).name == "Deniz"
    expect since.outgoing_calls("MAIL").size == 1
  })
}

test "a manager can't send an invitation again, under any name" with scenarios {
  play(() => {
    ((murat, _), since) = (invited("Murat", :manager), checkpoint())
    signed_in("admin").send(Server.people.invite("Deniz", "deniz@example.com", :inspector))
    code = mailed_code("deniz", since)
    for name in ["Deniz", "Derya"] {
      again = Server.people.invite(name, "deniz@example.com", :inspector)
      expect murat.send(again) fails e and e.message == ask_an_admin
    }

    wait(1m)
    expect since.outgoing_calls("MAIL").size == 1
    anonymous().send(Server.reset.set_password(code, "a-password"))
    expect signed_in("deniz").send(Server.account.me()).name == "Deniz"
  })
}

test "a manager disables an inspector, and only an admin enables her" with scenarios, test_tabs {
  play(() => {
    ((murat, _), (elif, elif_id)) = (invited("Murat", :manager), invited("Elif"))
    tab = murat.open_tab("/people")
    tab.click("Disable Elif@example.com")
    expect elif.send(Server.account.me()) fails e and e.kind is :signed_out
    enabling = Server.people.set_disabled(elif_id, false)
    expect murat.send(enabling) fails e and e.message == ask_an_admin
    expect anonymous().send(Server.account.sign_in("Elif@example.com", "a-password")) fails _
    expect tab.texts(css("main li small")) == ["admin", "manager", "inspector, disabled"]
    expect tab.count(css("main button")) == 0 and tab.count(css("main form")) == 0
    expect tab.is_visible(
      "Ask an admin to invite someone, send an invitation again or enable an account."
    )

    signed_in("admin").open_tab("/people").click("Enable Elif@example.com")
    expect signed_in("Elif").send(Server.account.me()).name == "Elif"
  })
}

test "a manager deletes an inspector's invitation, until it's accepted" with scenarios, test_tabs {
  play(() => {
    ((murat, _), (_, elif_id), since) = (invited("Murat", :manager), invited("Elif"), checkpoint())
    signed_in("admin").send(Server.people.invite("Deniz", "deniz@example.com", :inspector))
    code = mailed_code("deniz", since)
    murat.open_tab("/people").click("Delete deniz@example.com")
    expect anonymous().send(Server.reset.set_password(code, "a-password")) fails _
    expect murat.post_call(Server.people.withdraw(elif_id)).status() == 409
    expect murat.send(Server.people.list()).map(it => it.name) == ["Admin", "Murat", "Elif"]
  })
}

test "asking for a link doesn't revive an expired invitation or a disabled account" with scenarios {
  play(() => {
    ((_, elif_id), admin, at_first) = (invited("Elif"), signed_in("admin"), checkpoint())
    admin.send(Server.people.set_disabled(elif_id, true))
    admin.send(Server.people.invite("Deniz", "deniz@example.com", :inspector))
    _ = mailed_code("deniz", at_first)
    wait(24h * 8)

    since = checkpoint()
    for name in ["Elif", "deniz"] {
      anonymous().send(Server.reset.send_link("{name}@example.com"))
    }

    wait(1m)
    expect since.outgoing_calls("MAIL").is_empty()
  })
}

// ## Names

test "an invitation can't take the name of an account, disabled or not" with scenarios, test_tabs {
  is_disabled = each(false, true)
  play(() => {
    (admin, since) = (signed_in("admin"), checkpoint())
    admin.send(Server.people.invite("Ayşe", "ayse@example.com", :inspector))
    anonymous().send(Server.reset.set_password(mailed_code("ayse", since), "a-password"))
    admin.send(Server.people.set_disabled(id_of(admin, "ayse"), is_disabled))

    (everyone, tab) = (admin.send(Server.people.list()), admin.open_tab("/people"))
    tab.type("Their name", "AYSE")
    tab.type("Their email", "new@example.com")
    tab.click("Invite")
    expect tab.texts(css(".field-error")) == ["There's already someone called Ayşe."]
    expect tab.attribute("Their name", "aria-invalid") == "true"
    wait(1m)
    expect since.outgoing_calls("MAIL new@example.com").is_empty()
    expect admin.send(Server.people.list()) == everyone

    tab.type("Their name", "Ayşe K.")
    tab.click("Invite")
    expect admin.send(Server.people.list()).map(it => it.name) == ["Admin", "Ayşe", "Ayşe K."]
  })
}

test "an invitation holds its name until it's deleted, and can be sent again" with scenarios {
  play(() => {
    admin = signed_in("admin")
    first = Server.people.invite("Ayşe K.", "first@example.com", :inspector)
    second = Server.people.invite("Ayşe K.", "second@example.com", :inspector)
    admin.send(first)
    expect admin.send(first) succeeds
    expect admin.send(second) fails e and e.field == "name"
    admin.send(Server.people.withdraw(id_of(admin, "first")))
    expect admin.send(second) succeeds
  })
}

test "an invitation that's refused another's name keeps its own, and its link" with scenarios {
  play(() => {
    (_, admin, since) = (invited("Elif"), signed_in("admin"), checkpoint())
    admin.send(Server.people.invite("Deniz", "deniz@example.com", :inspector))
    code = mailed_code("deniz", since)
    again = Server.people.invite("Elif", "deniz@example.com", :manager)
    expect admin.send(again) fails e and e.field == "name"
    anonymous().send(Server.reset.set_password(code, "a-password"))
    deniz = signed_in("deniz").send(Server.account.me())
    expect deniz.name == "Deniz" and deniz.role is :inspector
  })
}

table Spelling | text: Str | reads_as: Str {
  ayse         | "Ayşe"    | "Ayşe"
  shouted      | " AYSE"   | "Ayşe"
  ayse_k       | "Ayşe K." | "Ayşe K."
  admin        | "admin"   | "Admin"
}

type Address = first | second | third
type Step = invite(Address, Spelling) | withdraw(Address)

test "through any invitations, a name is refused just while someone else has it" (steps: [Step; 6])
    with scenarios {
  set_time_limit(120s)
  play(() => {
    admin = signed_in("admin")
    var names = Map<Text, Text>()  // by address
    names["admin"] = "Admin"
    for step in steps {
      match step {
        :invite(address, spelling) => {
          inviting = Server.people.invite(spelling.text, "{address.name}@example.com", :inspector)
          if names.any((other, name) => other != address.name and name == spelling.reads_as) {
            expect admin.send(inviting) fails e and e.field == "name"
          } else {
            admin.send(inviting)
            names[address.name] = spelling.reads_as
          }
        }
        :withdraw(address) => if names.swap_remove(address.name) is not none {
          admin.send(Server.people.withdraw(id_of(admin, address.name)))
        }
      }
    }
  })
}

test "of two admins who invite under one name at once, just one succeeds" (lags: [Lag; 2])
    with scenarios {
  set_time_limit(120s)
  play(() => {
    admins = [signed_in("admin"), invited("ann", :admin).0]
    statuses = simulate(only: [], () => tasks.map_index(2, i => {
      start_after(lags[i])
      admins[i].post_call(Server.people.invite("Deniz", "deniz{i}@example.com", :inspector))
        .status()
    }))

    expect statuses.sorted() == [200, 400]
    expect admins[0].send(Server.people.list()).count(it => it.name == "Deniz") == 1
  })
}

test "a saved invitation that already shares a name can be sent again under it" {
  var db = State {}
  for id in ["account", "invitation"] { db.names.insert(id, "Ayşe") }
  expect check_name_is_free(db, "Ayşe", "invitation") succeeds
  expect check_name_is_free(db, "Ayşe", "new") fails e and e.field == "name"
}

test "a new ADMIN_EMAIL adds an admin, though the first has the same name" with scenarios {
  play(() => {
    _ = signed_in("admin")
    kill()
    start(["ADMIN_EMAIL=rescue@example.com"])
    rescue = signed_in("rescue")
    rescue.send(Server.people.invite("Deniz", "deniz@example.com", :inspector))
    for is_disabled in [true, false] {
      rescue.send(Server.people.set_disabled(id_of(rescue, "admin"), is_disabled))
    }

    everyone = signed_in("admin").send(Server.people.list())
    expect everyone.map(it => it.name) == ["Admin", "Admin", "Deniz"]
  })
}
