import ./bakers { FridgeCelsius }
import ./clock { Minute, Minutes, day, hour, week }
import ./planner
import ./printout { number_before, rest_of_line }
import ./samples { at, example_with }
import ./schedule { ColdRest }

const fed = "did feed Fri 21:30 with 40g starter 80g flour 80g water\n"
const mixed = fed + "did mix Sat 07:30 with water at 24C\n"
const chilled = mixed + "did shape Sat 16:00\ndid chill Sat 17:00\n"

fn request_at(start: Str, lines: Str, changes: List<(Str, Str)> = []) -> Request {
  example_with([("Fri 18:00", "{start}\n{lines}"[..])] + changes)
}

fn refusal_of(request: Request) -> Text {
  _ = planner.plans(request, ColdRest.all) catch Obstacle(obstacle) {
    return refusal(request, obstacle)
  }

  panic("there's a plan")
}

test "the scale's step is named only if it leaves no feeding to try" {
  small: List<(Str, Str)> = [("1000g", "100g"), ("720g", "70g"), ("salt 20g", "salt 2g")]
  expect planner.plans(request_at("Fri 18:00", "weigh to 5g", small), [:shaped]) succeeds
  expect refusal_of(request_at("Fri 18:00", "weigh to 50g", small))
    == "The recipe has too little flour or water to build a starter in steps of 50 g."
  expect refusal_of(request_at("Sun 09:30", "weigh to 50g")) == fresh_advice(:no_ripe_starter)
}

test "each way for a replan to fail has its own advice" {
  (request, beginning) = each(
    (request_at("Sat 08:00", mixed + "busy Sun"), "You aren't free for long enough"),
    (request_at("Sat 15:00", fed), "The starter isn't ripe"),
    (request_at("Sat 08:00", mixed, [("Sun 10:00-13:00", "Sat 17:00-19:00")]), "There isn't time"),
    (request_at("Sat 08:00", mixed + "busy Sat 08:00-23:00"), "The dough would overproof"),
    (request_at("Sun 07:00", mixed), "The dough has already overproofed"),
  )
  text = refusal_of(request)
  expect text.starts_with(beginning)
  expect text.contains("Left where it is") == request.done.has(:mix)
}

test "a replan is never told to start earlier" {
  request = request_at("Sat 08:00", each(fed, mixed))
  expect not refusal(request, each(Obstacle.all)).contains("earlier")
}

test "`ready` has passed from the minute that it ends" {
  expect refusal_of(request_at("Sun 13:00", chilled)) == "`ready` has passed, so check `start`."
  expect not refusal_of(request_at("Sun 12:59", chilled)).contains("passed")
}

test "the time when the dough overproofs is given even if it has gone by" {
  request = request_at(each("Sat 07:30", "Sat 20:29", "Sun 07:00"), mixed)
  expect refusal(request, :overproofs).ends_with("passes 100% proof at Sat 20:30.")
}

test "the time of overproofing is left out if it's over a week after `start`" {
  cold: List<(Str, Str)> = [("fridge 4C", "fridge 1C"), ("Sun 10:00-13:00", "Thu")]
  limit = unattended.overproofs_at(request_at("Thu 12:00", chilled, cold))
    else panic("it overproofs in the end")

  // It's on a Wednesday, so the Wednesday before is after the chilling and before `ready`.
  expect at("Wed 00:00") < limit - week < at("Wed 24:00")
  for (early, is_given) in [(0, true), (1, false)] {
    request = request_at(clock.show(limit - early), chilled, cold)
    expect refusal(request, :no_time_to_bake).contains("Left where it is") == is_given
  }
}

// It's chilled on Saturday, and the bread isn't due until Friday evening.
fn chilled_until(start: Minute, fridge: FridgeCelsius) -> Request {
  changes = [("fridge 4C", "fridge {fridge}C"[..]), ("Sun 10:00-13:00", "Fri 20:00-21:00")]
  request_at(clock.show(start), chilled, copy changes)
}

// The time that a baker takes a refusal to mean. Unless they're told otherwise, it's within a day.
fn understood_limit(text: Str, start: Minute) -> Minute {
  earliest = if text.contains("already overproofed") {
    start - week + 1
  } else if text.ends_with(" h after `start`.") {
    start + number_before(" h after", text) * hour - hour / 2
  } else {
    start + 1
  }

  limit = printout.window(rest_of_line("100% proof at ", text)[..9], earliest).first
  if text.contains(" h after") {
    expect limit - earliest < hour and limit - start >= day
  } else {
    expect limit - start < day
  }

  limit
}

type Wait = Minutes where 0 <= it <= 6 * day

test "the time of overproofing can't be taken for another day's" (
  wait: Wait,
  fridge: FridgeCelsius,
  obstacle: Obstacle,
) {
  request = chilled_until(at("Sat 17:00") + wait, fridge)
  limit = unattended.overproofs_at(request) else return
  expect understood_limit(refusal(request, obstacle), request.start) == limit
}

test "from a day ahead, the time of overproofing is given in hours too, with halves up" {
  (ahead, ending) = each(
    (day - 1, "."),
    (day, ", which is 24 h after `start`."),
    (day + 29, ", which is 24 h after `start`."),
    (day + 30, ", which is 25 h after `start`."),
  )
  limit = unattended.overproofs_at(chilled_until(at("Sat 17:00"), 4)) else panic("it overproofs")
  text = refusal(chilled_until(limit - ahead, 4), :overproofs)
  expect text.ends_with("{clock.show(limit)}{ending}")
}

test "once `ready` has passed, a spent starter and an overproofed dough go unmentioned" {
  lines = mixed.replace("Fri 21:30", "Wed 21:30")
  expect refusal_of(request_at("Sun 12:59", lines)).starts_with(
    "The dough has already overproofed. Begin a new bake, without the `did` lines. The starter was past"
  )
  expect refusal_of(request_at("Sun 13:00", lines)) == "`ready` has passed, so check `start`."
}

test "the counter is suggested only for a dough that's short of its rise in the fridge" {
  (start, lines, is_short) = each(
    ("Sat 11:25", "did chill Sat 11:20", true),
    ("Sat 15:05", "did chill Sat 15:00", false),
    // It has reached its rise in the fridge since.
    ("Sat 13:05", "did chill Sat 13:00", true),
    ("Sun 09:00", "did chill Sat 13:00", false),
    ("Sat 16:05", "did shape Sat 15:00\ndid chill Sat 16:00", true),
    ("Sun 09:00", "did shape Sat 15:00\ndid chill Sat 16:00", false),
    // These are on the counter already.
    ("Sat 11:25", "", false),
    ("Sat 11:25", "did shape Sat 11:00", false),
    ("Sat 11:25", "did chill Sat 10:00\ndid shape Sat 11:00", false),
  )
  obstacle = each(Obstacle.all)
  text = refusal(request_at(start, mixed + lines), obstacle)
  expect text.contains("counter") == (is_short and obstacle == :no_time_to_rise)
}
