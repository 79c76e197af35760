// The fabrics that a form suggests.
import server/backend { User }
import ../share/names { key_of_fabric, name_key }
import ./access
import ./roles { Role }
import ./rules
import ./state { State }

// In alphabetical order, each as it's spelled on its oldest open order, or else on its oldest roll.
export query in_use(user: User, db: State) -> List<Text> {
  claim if succeeds {
    has_no_repeat(result) and result.all(it => not name_key(it).is_empty())
  }

  claim if succeeds {
    every id: Text {
      if db.rolls.get(id) is some(roll) { covers(result, roll.fabric) }
    }
  }

  claim if succeeds and user.role >= Role.manager.rank() {
    every id: Text {
      if rules.saved_order(db.orders, id) is some(order) and order.is_open() {
        covers(result, order.terms.fabric)
      }
    }
  }

  one_of_each(Set.of(access.fabrics(db, user)))
}

fn one_of_each(spellings: Set<Text>) -> List<Text> {
  claim has_no_repeat(result)
  claim every fabric in result { spellings.has(fabric) and not name_key(fabric).is_empty() }
  claim every spelling in spellings { covers(result, spelling) }

  var by_key = Map<Text, Text>()
  for fabric in spellings {
    invariant every key, kept in by_key {
      spellings.has(kept) and key == name_key(kept) and not key.is_empty()
    }

    invariant every done in spellings {
      _rest.has(done) or name_key(done).is_empty() or by_key.has(name_key(done))
    }

    _ = by_key.get_or_insert(key_of_fabric(fabric) else continue, fabric)
  }

  by_key.values().sorted_by(name_key)
}

spec fn has_no_repeat(fabrics: [Text]) -> Bool {
  every i in 0..fabrics.size {
    every j in 0..i { name_key(fabrics[i]) != name_key(fabrics[j]) }
  }
}

// Whether the fabric is suggested under some spelling, unless it's blank.
spec fn covers(fabrics: [Text], fabric: Text) -> Bool {
  name_key(fabric).is_empty() or any other in fabrics { name_key(other) == name_key(fabric) }
}
