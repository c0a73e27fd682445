test "percentages round halves up, and are blank for nobody" {
  expect percent(1, 800) == "0.13"
  expect percent(1, 3) == "33.33"
  expect percent(3, 3) == "100.00"
  expect percent(0, 3) == "0.00"
  expect percent(0, 0) == ""
}
