import ./bakers { Baker }
import ./chores
import ./clock { day, hour, week }
import ./request_file
import ./samples { Lateness, at, example_with, pick }
import ./schedule { Task, Times }
import ./starter
import ./textbook

test "the example's best plan proofs overnight in the fridge, with half an hour for each task" {
  found = plans(example_with([]), ColdRest.all)
  expect found.size == 3 and found[0].batch.method.cold_rest == :shaped
  expect Task.all.all(task => found[0].windows.width(task) >= 30)
}

test "in a heat wave, a plan needs the fridge, and with a warm fridge there's none" {
  heat: List<(Str, Str)> = [("19C at 05", "31C at 05"), ("22C at 16", "34C at 16")]
  expect plans(example_with(heat), ColdRest.all).all(plan => plan.batch.method.cold_rest != :skip)
  expect plans(example_with(heat), [:skip]) fails :overproofs
  expect plans(example_with(heat + [("fridge 4C", "fridge 30C")]), ColdRest.all) fails :overproofs
}

test "a dough that can't rise by the last chance to bake isn't said to overproof" {
  hurried: List<(Str, Str)> = [
    ("Fri 18:00", "Sat 22:00"),
    ("Sun 10:00-13:00", "Sun"),
    ("Sat 19:30-22:00", "Sun 14:00-23:00"),
  ]
  expect plans(example_with(hurried), ColdRest.all) fails :no_time_to_rise

  // The advice is to try a warmer spot, and it works.
  warmth: List<(Str, Str)> = [("19C at 05", "25C at 05"), ("22C at 16", "28C at 16")]
  expect plans(example_with(hurried + warmth), ColdRest.all) succeeds
}

test "the loaves can wait in the fridge while the baker is away for two days" {
  request = example_with([
    ("Fri 18:00", "Wed 18:00"),
    ("Mon-Fri 08:30-17:30", "Fri-Sat"),
    ("fridge 4C", "fridge 3C"),
  ])
  expect plans(request, ColdRest.all) succeeds
}

test "a slow starter in a cold larder gets as long as it needs" {
  set_time_limit(120s)
  request = example_with([
    ("Fri 18:00", "Mon 18:00"),
    ("in 6h", "in 12h"),
    ("19C at 05", "9C at 05"),
    ("22C at 16", "9C at 16"),
  ])
  expect plans(request, [:skip]) succeeds
}

fn expect_to_suit(baker: Baker, cold_rest: ColdRest, plan: Plan, lateness: Lateness) {
  weights = plan.batch.weights
  expect weights.seed.flour + weights.feed.flour + weights.mix.flour == baker.flour
  expect weights.seed.water + weights.feed.water + weights.mix.water == baker.water()

  times = pick(plan.windows, lateness)
  work = chores.in_order(cold_rest).map(task => (times.at(task), chores.minutes(baker, task)))
  baker.expect_to_manage(work)
  expect plan.batch.forecast(times).is_good()
}

fn has_time_to_bake(baker: Baker) -> Bool {
  any at in baker.start.round_up(5)..baker.start + week by 5 { chores.can_start(baker, :bake, at) }
}

fn expect_to_deserve(baker: Baker, cold_rest: ColdRest, obstacle: Obstacle) {
  expect textbook.roomy_plan(baker, cold_rest)?.windows is none
  expect (obstacle == :no_time_to_bake) == not has_time_to_bake(baker)
  expect obstacle != :unweighable

  // One reason sends the baker somewhere colder, and the others somewhere warmer.
  if obstacle == :overproofs {
    expect textbook.could_rise(baker, cold_rest)
  } else {
    expect not textbook.overproofs(baker, cold_rest)
  }
}

// Without this, a textbook that never found a plan would excuse every refusal.
test "the textbook and the search both find a plan for an easy weekend" {
  baker = Baker { reading: (0, 23), rise: 5, notice: 46 * hour, patience: 5 * hour }
  cold_rest = each(ColdRest.all)
  expect textbook.roomy_plan(baker, cold_rest) is not none
  expect plans(baker.request(), [cold_rest]) succeeds
}

// Generated bakers lean toward awkward hours, where the textbook seldom has a plan either.
test "on ordinary days, the search finds a plan whenever the textbook does" {
  set_time_limit(120s)
  cold_rest = each(ColdRest.all)
  var compared = 0
  for (start, notice) in [(4 * day + 18 * hour, 42 * hour), (6 * day + 7 * hour, 30 * hour)] {
    for celsius in [18, 22, 26] {
      for rise in [4, 7, 10] {
        baker = Baker { loaves: 2, rise, reading: (0, celsius), start, notice, patience: 5 * hour }
        if textbook.roomy_plan(baker, cold_rest) is none { continue }
        expect plans(baker.request(), [cold_rest]) succeeds
        compared += 1
      }
    }
  }

  expect compared >= 3
}

test "however long the baker is away, the search finds a plan if the textbook does" {
  set_time_limit(120s)
  days_away = each(1..=4)
  var compared = 0
  for (celsius, rise, fridge) in [(20, 10, 3), (23, 6, 0), (26, 8, 1)] {
    baker = Baker { rise, reading: (0, celsius), fridge, notice: 46 * hour, days_away }
    if textbook.roomy_plan(baker, :shaped) is none { continue }
    plan = plans(baker.request(), [:shaped])[0]
    expect_to_suit(baker, :shaped, plan, [0; 7])
    expect_to_suit(baker, :shaped, plan, [255; 7])
    compared += 1
  }

  expect compared >= 1
}

// Generated bakers are seldom this near the line between too slow and too fast.
test "a baker who's short of time, or out for most of the day, is given the right reason" {
  set_time_limit(120s)
  cold_rest = each(ColdRest.all)
  var reasons = Set<Obstacle>()
  for (out, notice) in [(8, 20), (13, 20), (18, 20), (13, 36)] {
    for celsius in [16, 20, 24, 28, 32] {
      for rise in [3, 6, 9, 12] {
        baker = Baker {
          loaves: 3,
          rise,
          reading: (0, celsius),
          fridge: 20,
          start: 4 * day + 23 * hour,
          notice: notice * hour,
          patience: 5 * hour,
          outings: [(out * hour, 5 * hour), (notice * hour, 5 * hour)],
        }

        _ = plans(baker.request(), [cold_rest]) catch Obstacle(obstacle) {
          expect_to_deserve(baker, cold_rest, obstacle)
          _ = reasons.add(obstacle)
          continue
        }
      }
    }
  }

  expect reasons.has(:overproofs) and reasons.has(:no_time_to_rise)
}

test "a plan keeps the rules wherever the baker lands, and a refusal is deserved" (
  drawn: Baker,
  cold_rest: ColdRest,
  landings: [Lateness; 8],
) {
  set_time_limit(600s)
  baker = drawn.at_home()
  found = plans(baker.request(), [cold_rest]) catch Obstacle(obstacle) {
    expect_to_deserve(baker, cold_rest, obstacle)
    return
  }

  for lateness in landings { expect_to_suit(baker, cold_rest, found[0], lateness) }
}

test "a bake from Sunday into Monday is planned as it is on any other days" {
  monday = Baker {
    loaves: 5,
    oven_holds: 2,
    later_reading: (11 * hour, 23),
    fridge: 7,
    start: 7 * hour,
    notice: 29 * hour,
    outings: [(6 * hour, 90), (24 * hour, 40)],
  }

  cold_rest = each(ColdRest.all)
  sunday = Baker { ..monday, start: monday.start + 6 * day }
  usual = plans(monday.request(), [cold_rest])[0].windows
  plan = plans(sunday.request(), [cold_rest])[0]
  expect plan.windows.latest.feed < week < plan.windows.earliest.bake
  for task in plan.batch.routine.tasks() {
    expect plan.windows.earliest.at(task) == usual.earliest.at(task) + 6 * day
    expect plan.windows.width(task) == usual.width(task)
  }

  expect_to_suit(sunday, cold_rest, plan, [0; 7])
  expect_to_suit(sunday, cold_rest, plan, [255; 7])
}

// Generated bakers found these. Mixing just before the heating came on left the dough short of
// its rise, though it was fine at both ends of the window.
test "the bread is good even if the kitchen is coldest in the middle of a window" {
  (baker, cold_rest) = each(
    (
      Baker {
        flour: 2547,
        hydration: 79,
        salt: 17,
        loaves: 5,
        oven_holds: 4,
        rise: 10,
        fed: (5, 4),
        reading: (597, 19),
        later_reading: (9, 32),
        fridge: 10,
        start: 8415,
        notice: 2942,
        patience: 267,
        outings: [(575, 158), (27, 275)],
      },
      ColdRest.shaped,
    ),
    (
      Baker {
        flour: 905,
        hydration: 89,
        salt: 18,
        loaves: 2,
        oven_holds: 3,
        rise: 5,
        fed: (4, 2),
        reading: (589, 19),
        later_reading: (13, 23),
        fridge: 3,
        start: 2660,
        notice: 2426,
        patience: 205,
        outings: [(2543, 57), (127, 8)],
      },
      ColdRest.bulk,
    ),
  )
  plan = plans(baker.request(), [cold_rest])[0]
  for mix in plan.windows.earliest.mix..=plan.windows.latest.mix {
    times = Times { ..plan.windows.earliest, feed: plan.windows.latest.feed, mix }
    expect plan.batch.forecast(times).is_good()
    expect plan.batch.forecast(Times { ..times, shape: plan.windows.latest.shape }).is_good()
  }
}

test "the bread is good even if the kitchen turns cold in the middle of the shaping window" {
  baker = Baker {
    flour: 1328,
    hydration: 68,
    salt: 26,
    loaves: 2,
    oven_holds: 2,
    rise: 5,
    fed: (2, 1),
    reading: (916, 27),
    later_reading: (26, 17),
    start: 7157,
    notice: 2543,
    patience: 176,
    outings: [(1763, 192), (2829, 205)],
  }

  plan = plans(baker.request(), [:skip])[0]
  for shape in plan.windows.earliest.shape..=plan.windows.latest.shape {
    times = Times { ..plan.windows.latest, shape, bake: plan.windows.earliest.bake }
    expect plan.batch.forecast(times).is_good()
  }
}

test "the starter isn't past its peak if it's fed during a warm spell inside its window" {
  request = request_file.parse("""
    flour 400
    water 272
    salt 8
    loaves 2
    oven holds 1
    starter doubled in 8h at 20C fed 1:1:1
    start Sat 14:30
    ready Sun 18:30-03:00
    asleep 22:00-08:00
    kitchen 14C at 01:10
    kitchen 14C at 02:30
    kitchen 30C at 02:40
    kitchen 30C at 17:00
    kitchen 14C at 17:10
    kitchen 14C at 18:30
    kitchen 30C at 19:00
    kitchen 14C at 20:00
    kitchen 30C at 20:30
    kitchen 14C at 20:55
    kitchen 14C at 22:00
    kitchen 30C at 22:10
    """)
  plan = plans(request, [:shaped])[0]
  for feed in plan.windows.earliest.feed..=plan.windows.latest.feed {
    expect starter.is_ripe(plan.batch.forecast(Times { ..plan.windows.latest, feed }).starter)
  }
}

// Each of these bakers kept to a timetable, and the rest of it lies between the usual search's
// marks. The first has only fed the starter.
test "a replan is found even if it barely fits" {
  file = each(
    """
      flour 813
      water 552
      salt 16
      loaves 3
      oven holds 1
      starter doubled in 4h at 23C fed 1:2:4
      kitchen 73F at 00:03
      fridge 14C
      ready Tue 15:46-15:52
      asleep 23:00-07:00
      busy Mon 19:00-21:20
      busy Tue 01:09-01:40
      busy Mon 12:09-16:34
      start Mon 17:00
      did feed Mon 10:20 with 3g starter 12g flour 25g water
      """,
    """
      flour 2456
      water 2333
      salt 49
      loaves 4
      oven holds 1
      starter doubled in 3h at 23C fed 1:4:2
      kitchen 22C at 18:31
      kitchen 17C at 09:38
      fridge 9C
      ready Tue 10:01-14:58
      asleep 23:00-07:00
      busy Mon 11:03-16:02
      start Mon 20:15
      did feed Mon 10:50 with 11g starter 74g flour 37g water
      did mix Mon 17:30 with water at 12C
      did fold Mon 19:00
      """,
  )
  request = request_file.parse(file)
  plan = plans(request, [:bulk])[0]
  expect plan.batch.forecast(plan.windows.middle()).is_good(request.done)
}

// Only the search of every mark finds these, and a starter that's a minute off can leave no plan.
test "a replan with nine oven loads is found even if it barely fits" {
  (rise, cold_rest, mix, water) =
    each(("595m", ColdRest.skip, "Wed 10:25", 12_000), ("655m", ColdRest.bulk, "Wed 07:40", 36_000))
  request = request_file.parse("""
    flour 4500g
    water 3240g
    salt 90g
    loaves 9
    oven holds 1
    starter doubled in {rise} at 22C fed 1:2:2
    kitchen 17C
    fridge 0C
    start Tue 15:46
    ready Thu 20:13-20:18
    asleep 23:00-07:00
    did feed Tue 15:16 with 297g starter 450g flour 450g water
    """)
  plan = plans(request, [cold_rest])[0]
  expect (plan.windows.earliest.mix, plan.batch.method.water) == (at(mix), water)
}
