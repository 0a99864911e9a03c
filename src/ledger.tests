// One policy with a limit of 100 on three parts, and a sublimit of 30 on the first two.
fn sample_ledger() -> Ledger {
  sublimit = Cap { covers: [true, true, false], most: 30 }
  limit = Cap { covers: [true, true, true], most: 100 }
  Ledger.new([20, 50, 200], [[sublimit, limit]])
}

test "a payment stops at the part's loss, at a sublimit and at the limit" {
  var ledger = sample_ledger()
  expect ledger.pay_up_to(0, 0, 999) == 20
  expect ledger.pay_up_to(0, 1, 999) == 10
  expect ledger.pay_up_to(0, 2, 5) == 5
  expect ledger.pay_up_to(0, 2, 999) == 65
  expect ledger.unpaid == [0, 40, 130]
}

test "amounts are scaled down to each cap in proportion" {
  account = sample_ledger().accounts[0]
  expect account.affordable([10, 20, 70]) == [10, 20, 70]
  expect account.affordable([20, 40, 0]) == [10, 20, 0]
  expect account.affordable([20, 40, 170]) == [5, 10, 85]
}

test "a policy's final payments are those under the caps that they use up" {
  account = sample_ledger().accounts[0]
  expect account.final_payments([5, 20, 70]) == [0, 0, 0]
  expect account.final_payments([20, 40, 50]) == [10, 20, 0]
  expect account.final_payments([20, 40, 170]) == [5, 10, 85]
}

test "a move stops at a sublimit, and the rest stays where it was" {
  var ledger = sample_ledger()
  ledger.pay_each(0, [0, 0, 100])
  expect ledger.move_up_to(0, 2, 1, 45) == 30
  expect ledger.accounts[0].paid == [0, 30, 70]
}
