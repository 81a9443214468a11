test "a budget can be spent to its last unit, and a refused job costs nothing" {
  var budget = Budget(10)
  budget.spend(2, times: 3)
  expect budget.spend(5) fails OverBudget {}
  expect budget.spend(Int.max_value(), times: 2) fails OverBudget {}
  budget.spend(4)
  expect budget.spend(1) fails OverBudget {}
}
