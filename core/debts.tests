// Returns the debts of a root and its children 1 and 2, which have two attributes.
fn sample() -> Debts {
  var debts = Debts.new(2, proof_only([Reads { parent: [0] }, Reads { parent: [1] }]))
  debts.grow_to(3)
  debts.expire_checks()
  debts
}

test "a value is owed until it's checked off, however often it's added" {
  var debts = sample()
  for _ in 0..2 { debts.add(1, 1) }
  debts.grow_to(4)
  debts.expire_checks()
  expect debts.owes(0, 1, 1) and not debts.owes(0, 1, 0) and not debts.owes(0, 2, 1)
  debts.check_off(1, 1)
  expect not debts.owes(0, 1, 1) and debts.is_empty()
}

test "a sweep makes each child owe, even one that paid for the last sweep" {
  var debts = sample()
  for _ in 0..2 {
    debts.sweep(0, 1)
    expect debts.owes(0, 1, 1) and not debts.owes(0, 1, 0) and not debts.owes(none, 0, 1)
    debts.check_off(1, 1)
    expect not debts.owes(0, 1, 1) and debts.owes(0, 2, 1) and not debts.is_empty()
  }

  debts.end_sweep(0, 1)
  expect debts.is_empty() and not debts.is_swept_since(0, 1, 0)
}

test "a check lasts until the next edit" {
  var debts = sample()
  debts.check_off(1, 0)
  expect debts.is_checked(1, 0) and not debts.is_checked(2, 0)
  debts.expire_checks()
  expect not debts.is_checked(1, 0) and not debts.owes(0, 1, 0)
}

test "a removed node leaves no debts" {
  var debts = sample()
  debts.add(1, 0)
  debts.sweep(1, 0)
  debts.forget(1, 0)
  expect debts.is_empty()
}
