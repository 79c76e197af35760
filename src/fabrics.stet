// The fabrics that a form suggests.
import server/backend { User }
import ./access
import ./state { State, key_of_fabric, name_key }

// In alphabetical order, each as it's spelled on its oldest open order, or else on its oldest roll.
export query in_use(user: User, db: State) -> List<Text> {
  var by_key = Map<Text, Text>()
  for fabric in access.fabrics(db, user) {
    _ = by_key.get_or_insert(key_of_fabric(fabric) else continue, fabric)
  }

  by_key.values().sorted_by(name_key)
}
