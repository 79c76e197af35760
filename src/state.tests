import server/scenarios { TestClient }
import ./buyers { Terms }
import ./main { play }
import ./mill { add_buyer, add_roll, ege }
import ./people
import ./account { signed_in }
import ../share/grade { Grade, GradeName }

// ## Names that read the same

table Unseen      | text: Str {
  nothing         | ""
  zero_width      | "\u{200b}"
  byte_order_mark | "\u{feff}"
  direction_mark  | "\u{200e}"
  soft_hyphen     | "\u{ad}"
}

table Space | text: Str {
  plain     | " "
  no_break  | "\u{a0}"
  tab       | "\t"
  thin      | "\u{2009}"
}

// What someone might type or paste before, inside or after a name.
data Gap { unseen: Unseen, space: Space, repeats: u8 }

fn Gap.text(self, least_spaces: Int) -> Text {
  "{@space.text.repeat(least_spaces + Int(@repeats) % 3)}{@unseen.text}"
}

// Whatever its gaps, this reads as "Ege" and then the number.
fn disguised(gaps: [Gap; 3], inside: Unseen, number: Str = "12") -> Text {
  "{gaps[0].text(0)}E{inside.text}ge{gaps[1].text(1)}{number}{gaps[2].text(0)}"
}

type Named = roll | buyer | grade | person

// Gives one of these the name "Ege 12", and another the name `second`.
fn name_two(admin: TestClient, named: Named, second: Str) {
  name = RollNumber.of(second) else panic("that's short enough")
  match named {
    :roll => for number in [RollNumber("Ege 12"), name] { _ = add_roll(admin, number, 10) }
    :buyer => for buyer in ["Ege 12", second] { _ = add_buyer(admin, Terms { ..ege, name: buyer }) }
    :person => for i, person in ["Ege 12", second] {
      admin.send(Server.people.invite(person, "person{i}@example.com", :inspector))
    }
    :grade => {
      first = Grade { ..ege.grades[0], name: "Ege 12" }
      _ = add_buyer(admin, Terms { ..ege, grades: [first, Grade { ..first, id: 2, name: second }] })
    }
  }
}

test "a name is refused just when it reads the same as another" (
  named: Named,
  gaps: [Gap; 3],
  inside: Unseen,
  is_same: Bool,
) with scenarios {
  set_time_limit(120s)
  play(() => {
    admin = signed_in("admin")
    if is_same {
      expect name_two(admin, named, disguised(gaps, inside)) fails e and e.kind is :invalid
    } else {
      expect name_two(admin, named, disguised(gaps, inside, number: "1 2")) succeeds
    }
  })
}
