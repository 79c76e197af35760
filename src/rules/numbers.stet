// No roll or order is given a number that counts as the same as another's.
part of rules

pub fn enforce_numbers(before: State, after: State, edit tx: Tx) {
  tx.guard_rule("a roll isn't given another's number", rolls_have_own_numbers(before, after))

  tx.guard_rule("an order isn't given another's number", orders_have_own_numbers(before, after))
}

fn rolls_have_own_numbers(before: State, after: State) -> Bool {
  after.rolls.all_new_values(
    before.rolls,
    roll => name_key(roll.number),
    key => after.rolls.count_by(it => it.number, key) == 1,
  )
}

fn orders_have_own_numbers(before: State, after: State) -> Bool {
  after.orders.all_new_values(
    before.orders,
    stored => Text(inside(stored).terms.number),
    number => orders_numbered(after.orders, number) == 1,
  )
}

fn orders_numbered(orders: Orders, number: Str) -> Int {
  alike = orders.all_with_key(it => it.number, number_prefix(number)).values()
  alike.count(stored => name_key(inside(stored).terms.number) == name_key(number))
}
