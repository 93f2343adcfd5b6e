// Judges a printed timetable, fresh or replanned, by following it in the baker's kitchen. It never
// looks at a Plan.
import ./bakers { Baker }
import ./chores
import ./clock { Minute }
import ./dough { percent }
import ./printout { Entry, Step, Window, number_before, spent_warning, table_row }
import ./rehearsal { rehearse }
import ./samples { Lateness }
import ./schedule { ColdRest, Task }
import ./starter

// The baker has done those steps, if any, and is given the timetable `now`. It's followed at both
// ends of its windows, and at the times between them that `lateness` picks.
pub fn expect_sound(
  baker: Baker,
  cold_rest: ColdRest,
  done: [Step],
  now: Minute,
  text: Str,
  lateness: Lateness,
) {
  entries = printout.entries(text, baker.start)
  for i, step in done {
    window = Window { first: step.at, last: step.at }
    expect entries[i] == Entry { window, task: step.task, minutes: none, instructions: "" }
  }

  expect text.lines()[2] == if was_spent(baker, done) { spent_warning } else { "" }

  left = entries[done.size..]
  expect left.map(entry => entry.task) == tasks_left(baker, cold_rest, done, now)
  expect_waits(baker, entries, done.size, now)
  midway = done + left.map(entry => entry.step_at(entry.window.middle()))
  rehearse(baker, midway[..2]).expect_safe_folds(left)
  expect_weights(baker, midway, text)
  for landing in [[0; 7], lateness, [255; 7]] {
    baker.expect_to_manage(left.map(entry => (entry.follow(landing).at, entry.length())))
    expect_bread(baker, done + left.map(entry => entry.follow(landing)), done.size, text)
  }
}

// Whether the mix is done, and the starter was past its peak then.
pub fn was_spent(baker: Baker, done: [Step]) -> Bool {
  [feed, mix, ..] = done else return false
  rehearsal.ripen(baker, feed.instructions, feed.at, mix.at).proof > 200 * percent
}

pub fn tasks_left(baker: Baker, cold_rest: ColdRest, done: [Step], now: Minute) -> List<Task> {
  drops_folds = done.any(step => step.task is :shape | :chill)
    or (done.size > 1 and rehearse(baker, done).dough_at(now).gas >= 35 * percent)
  chores.in_order(cold_rest).filter(task => {
    not (drops_folds and chores.is_fold(task)) and not done.any(step => step.task == task)
  })
}

// No window opens until the task before has had its wait, however late that was started.
fn expect_waits(baker: Baker, entries: [Entry], done: Int, now: Minute) {
  for i in done..entries.size {
    expect entries[i].window.first >= now
    if entries.get(i - 1) is some(before) {
      expect entries[i].window.first >= before.window.last + chores.gap(baker, before.task)
    }
  }
}

fn expect_weights(baker: Baker, steps: [Step], text: Str) {
  seed = table_row("Old starter", text)
  (fed, mixed) = (steps[0].flour_and_water(), steps[1].flour_and_water())
  total = (seed.0 + fed.0 + mixed.0, seed.1 + fed.1 + mixed.1)
  expect total == (baker.flour, baker.water())
  expect ["Feeding", "Mix", "Total"].map(name => table_row(name, text)) == [fed, mixed, total]

  // The old starter is as wet as the baker keeps it, to the nearest gram.
  seed_grams = number_before(" g starter", steps[0].instructions)
  parts = baker.fed.0 + baker.fed.1
  expect seed.0 + seed.1 == seed_grams
  expect (seed.0 * parts - seed_grams * baker.fed.0).abs() * 2 <= parts
}

fn expect_bread(baker: Baker, steps: [Step], done: Int, text: Str) {
  if done < 2 {
    expect starter.is_ripe(rehearsal.ripen(baker, steps[0].instructions, steps[0].at, steps[1].at))
  }

  shaping = steps.find_where(step => step.task is :shape) else panic("it's never shaped")
  risen = rehearse(baker, steps[..shaping]).dough_at(steps[shaping].at)
  expect shaping < done or risen.gas >= 35 * percent

  first_load = rehearse(baker, steps).dough_at(steps[steps.size - 1].at + 45)
  expect first_load.proof >= 65 * percent and first_load.gas - risen.gas / 2 >= 20 * percent
  promised = number_before("%, and over", text) * percent
  expect rehearsal.last_load(baker, steps).proof <= promised <= 100 * percent
}
