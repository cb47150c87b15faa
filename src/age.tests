import ./fixtures { day }

test "an age goes up on the day, and not before" {
  born = day("2020-03-15")
  expect in_months(born, day("2020-03-14")) is none
  expect in_months(born, born) == 0
  expect in_months(born, day("2027-03-14")) == 83
  expect in_months(born, day("2027-03-15")) == 84
  expect in_months(born, day("2027-04-14")) == 84
}

test "a birthday that a month lacks falls on the first of the next" {
  expect in_months(day("2020-02-29"), day("2027-02-28")) == 83
  expect in_months(day("2020-02-29"), day("2027-03-01")) == 84
  expect in_months(day("2020-02-29"), day("2028-02-29")) == 96
  expect in_months(day("2020-01-31"), day("2020-04-30")) == 2
  expect in_months(day("2020-01-31"), day("2020-05-01")) == 3
}

test "a date is in the future until it has begun somewhere" {
  midnight = day("2027-03-01").start_of_day()
  expect is_in_future(day("2027-03-02"), midnight + 10h - 1s)
  expect not is_in_future(day("2027-03-02"), midnight + 10h)
}
