// What several modules' tests start from.
import ./clock { Minute, day }
import ./done { Deed, Done }
import ./forecast { Batch, Method }
import ./recipe { Build, Jarful }
import ./request { Request }
import ./request_file
import ./schedule { Task, Times, Windows }

// The example request, with some of its text replaced.
pub fn example_with(changes: [(Str, Str)]) -> Request {
  var text: Text = request_file.example
  for (before, after) in changes {
    if not text.contains(before) { panic("the example has changed") }
    text = text.replace(before, after)
  }

  request_file.parse(text)
}

pub fn example_batch(method: Method, changes: [(Str, Str)] = []) -> Batch {
  Batch.of(example_with(changes), method) else panic("the example can be weighed")
}

// A time in the example's week, such as "Sat 09:00".
pub fn at(text: Str) -> Minute {
  (clock.read_day(text[..3]) else panic("no day")) * day
    + (clock.read_time(text[4..]) else panic("no time"))
}

pub const usual_feed = Deed.feed(Jarful { seed: 40, flour: 80, water: 80 })

// Takes the deeds in order, each with a time such as "Sat 09:00".
pub fn having_done(deeds: [(Str, Deed)]) -> Done {
  var so_far = done.nothing
  for (time, deed) in deeds { so_far = so_far.then(deed, at(time)) }
  so_far
}

// The same request, but with those tasks done.
pub fn under_way(request: Request, done: Done) -> Request {
  Request(
    request.recipe, request.oven_loads, request.starter, request.kitchen, request.scale,
    request.diary, request.start, request.ready, request.weigh_to, done,
  )
}

// The way that most books make bread, at times that suit the example.
pub const classic = Method {
  build: Build { share: 20, dilution: 21 },
  water: 30_000,
  cold_rest: :shaped,
}

pub const classic_times = Times {
  feed: at("Fri 19:00"),
  mix: at("Sat 09:00"),
  first_fold: at("Sat 10:15"),
  second_fold: at("Sat 11:00"),
  shape: at("Sat 17:00"),
  chill: at("Sat 18:00"),
  bake: at("Sun 08:00"),
}

// For each task, how far through its window the baker starts it.
pub type Lateness = [u8; 7]

pub fn pick(windows: Windows, lateness: Lateness) -> Times {
  var times = windows.earliest
  for task in Task.all {
    times.at(task) += windows.width(task) * lateness[Int(task)] / 255
  }

  times
}
