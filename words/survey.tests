test "a month's days stop at the limit, or at the month's end" {
  start = Date { year: 1924, month: 2, day: 27 }
  expect [0, 1, 2, 3, 400].map(days => last_in_month(start, days)) == [27, 28, 29, 29, 29]
}
