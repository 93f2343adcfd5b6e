test "days are read by their short or full names" {
  expect read_day("Mon") == 0 and read_day("sunday") == 6
  expect read_day(each("", "S", "Satur", "weekend")) is none
}

test "only real times of day are read" {
  expect read_time("7:05") == 425 and read_time("24:00") == day
  expect read_time(each("", "7", "7:5", ":30", "24:01", "12:60", "-1:00", "007:00")) is none
}

test "a length of time needs its units" {
  expect read_length("6h") == 360 and read_length("5h30m") == 330 and read_length("90m") == 90
  expect read_length(each("", "6", "h", "5h30", "1.5h", "999999999999999999h")) is none
}

test "a time that's shown reads back as the same time of the week" (at: Minute) {
  (name, some(time)) = show(at).cut(' ') else panic("there's a day and a time")
  expect read_day(name) == at.floor_mod(week) / day
  expect read_time(time) == at.floor_mod(day)
}

expect show_range(5 * day + 540, 5 * day + 615) == "Sat 09:00-10:15"
expect show_range(week, week) == "Mon 00:00"
expect show_range(week - 30, week + 15) == "Sun 23:30-00:15"
