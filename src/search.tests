import ./done { Deed }
import ./plan { Plan }
import ./samples { at, example_with, having_done, under_way, usual_feed }
import ./schedule { Windows }

test "every draft is a safe plan, and makes good bread" {
  request = example_with([])
  drafts = search(request, each(ColdRest.all)).drafts
  expect not drafts.is_empty()
  for draft in drafts {
    plan = Plan.of(request, draft.method, Windows.exactly(draft.times)) else panic("it's refused")
    expect plan.batch.forecast(draft.times).is_good()
  }
}

test "dough left through a warm day out gets little starter, and one mixed after it gets a lot" {
  request = example_with([
    ("11:30-15:00", "09:00-19:00"),
    ("busy Sat 19:30-22:00", ""),
    ("19C", "23C"),
    ("22C at 16", "25C at 16"),
  ])
  drafts = search(request, :shaped).drafts
  expect drafts.first_where(draft => draft.times.mix == at("Sat 07:00"))?.method.build?.share == 5
  expect drafts.first_where(draft => draft.times.mix == at("Sat 19:00"))?.method.build?.share == 40
}

test "a search that finds no draft says how far it got" {
  (before, after, obstacle) = each(
    ("busy Sat 19:30-22:00", "busy Sun", Obstacle.no_time_to_bake),
    ("flour 1000g", "flour 10g", Obstacle.unweighable),
    ("Fri 18:00", "Sun 09:30", Obstacle.no_ripe_starter),
    ("Fri 18:00", "Sat 22:00", Obstacle.no_time_to_rise),
    ("Sat 11:30-15:00", "Sat 09:00-23:00", Obstacle.no_time_to_rise),
    ("fridge 4C", "fridge 20C\nbusy Sat 17:00-23:00", Obstacle.overproofs),
  )
  expect search(example_with([(before, after)]), :shaped) == Findings { drafts: [], obstacle }
}

// A Saturday's tasks at odd minutes, of which the first fold came too soon.
const saturday: [(Str, Deed); 6] = [
  ("Fri 22:58", usual_feed),
  ("Sat 07:41", :mix(23_500)),
  ("Sat 07:52", :fold),
  ("Sat 09:03", :fold),
  ("Sat 17:04", :shape),
  ("Sat 17:11", :chill),
]

test "however much is done, every draft keeps it and is a safe plan" {
  deeds = saturday[..each(1..=6)]
  start = deeds[deeds.size - 1].0
  request = under_way(example_with([("Fri 18:00", start)]), having_done(deeds))
  drafts = search(request, :shaped).drafts
  expect not drafts.is_empty()
  for draft in drafts {
    plan = Plan.of(request, draft.method, Windows.exactly(draft.times)) else panic("it's refused")
    expect plan.batch.forecast(draft.times).is_good(request.done)
    expect plan.batch.routine.tasks_left().all(task => draft.times.at(task) % 5 == 0)
  }
}

test "there's no draft with a cold rest that's ruled out" {
  request = under_way(example_with([("Fri 18:00", "Sat 18:00")]), having_done(saturday))
  expect search(request, each(:skip, :bulk)).drafts.is_empty()
}
