// What makes one safe plan better than another. A lower penalty is better.
import ./clock { Minutes, week }
import ./dough { Dough, degree, percent }
import ./forecast { Forecast, Method }
import ./openings { Openings }
import ./schedule { Task, Times }

// A window this wide is as forgiving as anyone needs.
pub table ample_width(task: Task) -> Minutes {
  :feed or :bake              => 120
  :mix or :shape or :chill    => 60
  :first_fold or :second_fold => 30
}

// 100 points for being `tolerable` away from the ideal. It's squared, so that several small faults
// are preferred to one large one.
fn miss(actual: Int, ideal: Int, tolerable: Int) -> Int {
  100 * (actual - ideal) * (actual - ideal) / (tolerable * tolerable)
}

// The first half hour of a window matters most.
pub fn of_window(task: Task, width: Minutes) -> Int {
  ample = ample_width(task)
  miss(min(width, ample), ample, 90) + miss(min(width, 30), 30, 20)
}

// Guesses how narrow the windows around exact times will be. Neighboring tasks share the slack
// between them.
pub fn of_crowding(openings: Openings, times: Times) -> Int {
  routine = openings.routine
  tasks = routine.tasks()
  var total = 0, slack_before = week
  for i, task in tasks {
    slack_after = if tasks.get(i + 1) is some(next) {
      (times.at(next) - times.at(task) - routine.gap(task)) / 2
    } else {
      week
    }

    // A task that's done needs no window, so the next one has all of the slack.
    if routine.done.has(task) {
      slack_before = 2 * slack_after
      continue
    }

    leeway = openings.leeway(task, times.at(task)) else panic("each task was put where it fits")
    total += of_window(task, min(leeway.earlier, slack_before) + min(leeway.later, slack_after))
    slack_before = slack_after
  }

  total
}

// Folds do the most good in the first few hours.
pub fn of_folds(times: Times) -> Int { miss(times.second_fold - times.mix, 140, 180) }

pub fn of_method(method: Method) -> Int {
  for_share = if method.build is some(build) { miss(build.share, 20, 20) } else { 0 }
  for_share + miss(method.water, 26 * degree, 18 * degree)
}

pub fn of_starter(jar: Dough) -> Int { miss(jar.proof, 135 * percent, 80 * percent) }

pub fn of_shaping(dough: Dough) -> Int { miss(dough.gas, 55 * percent, 30 * percent) }

pub fn of_forecast(forecast: Forecast) -> Int {
  of_starter(forecast.starter)
    + of_shaping(forecast.at_shaping)
    + miss(forecast.first_load.proof, 82 * percent, 10 * percent)
}

expect of_window(:mix, 30) * 2 < of_window(:mix, 0) + of_window(:mix, 60)
expect of_window(:mix, 60) == 0 and of_window(:mix, 600) == 0
