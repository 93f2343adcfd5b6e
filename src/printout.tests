// Reads a printed timetable as its baker would, knowing nothing of the plan behind it.
import ./bakers { weekdays }
import ./chores
import ./clock { Minute, Minutes, day, hour, week }
import ./samples { Lateness }
import ./schedule { Task }

// These are typed out here, so that a slip in the program's own words shows.
pub const spent_warning =
  "The starter was past its peak at the mix, so the dough may rise more slowly than forecast."

pub const counter_advice =
  "It would rise faster on the counter, but no plan covers that, so you'd have to watch it."

pub data Window { first: Minute, last: Minute }

pub fn Window.middle(self) -> Minute { (@first + @last) / 2 }

// A task's line, and the lines that are indented under it. One that's done has no length.
pub data Entry { window: Window, task: Task, minutes: Minutes?, instructions: Text }

pub fn entries(text: Str, start: Minute) -> List<Entry> {
  var found = List<Entry>()
  for line in text.split_text("\n\n").list()[2].lines() {
    if line.starts_with(" ") {
      found[found.size - 1].instructions.add(" {line.trim()}")
    } else {
      (times, some(task)) = line.cut_text("  ") else panic("no task in {line}")
      title = task.cut('(').0.trim()
      found.push(Entry {
        window: window(times, start),
        task: Task.all.first_where(each => chores.title(each) == title) else panic("no {title}"),
        minutes: if task.ends_with(" (done)") { none } else { number_before(" min)", task) },
        instructions: "",
      })
    }
  }

  found
}

pub fn Entry.length(self) -> Minutes { @minutes else panic("{@task} is done") }

// A task as the baker did it, with its weights worded as a timetable's instructions are.
pub data Step { task: Task, at: Minute, instructions: Text = "" }

pub fn Entry.step_at(self, at: Minute) -> Step {
  Step { task: @task, at, instructions: @instructions }
}

pub fn Entry.follow(self, lateness: Lateness) -> Step {
  @step_at(@window.first + (@window.last - @window.first) * lateness[Int(@task)] / 255)
}

// For the feeding or the mix.
pub fn Step.flour_and_water(self) -> (Int, Int) {
  (number_before(" g flour", @instructions), number_before(" g water", @instructions))
}

// Reads "Sat 07:00" or "Sat 23:30-00:15", as the next such time from `start` on.
pub fn window(text: Str, start: Minute) -> Window {
  weekday = weekdays.find(text[..3]) else panic("no day in {text}")
  first = start + (weekday * day + time_of_day(text[4..9]) - start).floor_mod(week)
  Window { first, last: first + (time_of_day(text.last_bytes(5)) - first).floor_mod(day) }
}

fn time_of_day(text: Str) -> Minutes { number(text[..2]) * hour + number(text[3..]) }

// The flour and the water in a row of the table of weights.
pub fn table_row(name: Str, text: Str) -> (Int, Int) {
  line =
    text.lines().first_where(each => each.starts_with("{name}  ")) else panic("no row for {name}")
  [flour, "g", water, "g"] = line[name.size..].words().list() else panic("no weights in {line}")
  (number(flour), number(water))
}

pub fn number_before(words: Str, text: Str) -> Int {
  (before, some(_)) = text.cut_text(words) else panic("no {words} in {text}")
  number((before.words().last() else panic("nothing before {words}")).trim_prefix("("))
}

pub fn rest_of_line(words: Str, text: Str) -> Text {
  (text.cut_text(words).1 else panic("no {words} in {text}")).cut('\n').0
}

fn number(digits: Str) -> Int {
  digits.parse_digits(10) else panic("{digits} isn't a number")
}
