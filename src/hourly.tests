import ./samples { classic, classic_times, example_with }
import ./schedule { Windows }

test "there's one row for each hour or event, from the mix to the last load" {
  plan = Plan.of(example_with([]), classic, Windows.exactly(classic_times)) else panic("it's safe")
  rows = show(plan).lines().map(line => line.words().list().join(" "))
  expect rows.size == 1 + 25 + 1
  expect rows[1].starts_with("Sat 09:00 mix 25C")
  expect rows[9] == "Sat 17:00 shape 22C 32% 4.7 40% 52% ##########"
  expect rows[26] == "Sun 09:30 oven 4C 49% 4.3 79% 70% ##############"
}
