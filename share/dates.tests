test "the day changes at midnight in India" {
  expect "{today(time.parse("2027-03-01T18:29:59Z") else never)}" == "2027-03-01"
  expect "{today(time.parse("2027-03-01T18:30:00Z") else never)}" == "2027-03-02"
}

expect written(Date.of(2017, 7, 1) else never) == "1 Jul 2017"
