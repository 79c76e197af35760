// A roll, a buyer, a grade or a person isn't given a name that counts as the same as another's.
import server/scenarios { TestClient }
import ../share/grade { Grade }
import ./account { signed_in }
import ./buyers { Terms }
import ./disguises { Disguise }
import ./main { play }
import ./mill { add_buyer, add_roll, ege }
import ./people
import ./state { RollNumber }

type Named = roll | buyer | grade | person

// Gives one of these the name "Ege 12", and another the name `second`.
fn name_two(admin: TestClient, named: Named, second: Str) {
  name = RollNumber.of(second) else panic("that's short enough")
  match named {
    :roll => for number in [RollNumber("Ege 12"), name] { _ = add_roll(admin, number, 10) }
    :buyer => for buyer in ["Ege 12", second] { _ = add_buyer(admin, Terms { ..ege, name: buyer }) }
    :person => for i, person in ["Ege 12", second] {
      admin.send(Server.people.invite(person, "person{i}@example.com", :inspector))
    }
    :grade => {
      first = Grade { ..ege.grades[0], name: "Ege 12" }
      _ = add_buyer(admin, Terms { ..ege, grades: [first, Grade { ..first, id: 2, name: second }] })
    }
  }
}

test "a name is refused just when it reads the same as another" (
  named: Named,
  disguise: Disguise,
  is_same: Bool,
) with scenarios {
  set_time_limit(120s)
  play(() => {
    admin = signed_in("admin")
    if is_same {
      expect name_two(admin, named, disguise.of("Ege 12")) fails e and e.kind is :invalid
    } else {
      expect name_two(admin, named, disguise.of("Ege 1 2")) succeeds
    }
  })
}
