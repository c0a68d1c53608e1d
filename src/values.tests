test "flows and volumes are whole numbers" {
  expect flow("8000") == 8000 and liters("1000000000000") == 1_000_000_000_000
  expect flow(each("", "-1", "1.5", "8,000", "1000000001", "99999999999999999999")) fails Mistake {
    ..,
  }

  expect liters("1000000000001") fails Mistake { .. }
}

test "meters are exact, and only an elevation may be negative" {
  expect distance("12.345") == 12.345 and elevation("-3") == -3
  expect distance(each("", "-1", "1.2345", "100000.001", "12m")) fails Mistake { .. }
  expect elevation(each("-100001", "100001")) fails Mistake { .. }
}

test "a point has a flow and meters" {
  expect point("8000:1.25") == Point { flow: 8000, meters: 1.25 }
  expect point(each("8000", "8000:", ":1", "1:2:3")) fails Mistake { .. }
}

test "days come as lists and ranges" {
  expect days("daily").size == 7
  expect days("mon,Wed-FRIDAY") == [:monday, :wednesday, :thursday, :friday]
  expect days("Sat-Mon,Sun") == [:saturday, :sunday, :monday]
  expect days(each("", "Mon,", "Mon-", "Mo", "Mon-Tue-Wed")) fails Mistake { .. }
}

test "times are on the 24-hour clock" {
  expect time_on(:monday, "5:30") == 330 and time_on(:sunday, "23:59") == 10079
  expect time_on(:monday, each("24:00", "05:60", "05:3", "0530", "-1:00")) fails Mistake { .. }
}

test "a duration is from a minute to a week" {
  expect duration("90m") == 90 and duration("2h30m") == 150 and duration("168h") == 10080
  expect duration(each("", "0m", "168h1m", "90", "2h30", "h", "1.5h")) fails Mistake { .. }
}
