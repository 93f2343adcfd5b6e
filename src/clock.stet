// Times on the baker's wall clock. There are weekdays, but no dates.

// Minutes since midnight at the start of a Monday.
pub type Minute = Int

// A length of time.
pub type Minutes = Int

pub const hour = 60
pub const day = 24 * hour
pub const week = 7 * day

// Includes `from`, and not `to`.
pub data Period { from: Minute, to: Minute } where from < to

pub fn Period.length(self) -> Minutes { @to - @from }

// For a period that comes round every week. The one that's returned may already have begun.
pub fn Period.first_to_end_after(self, at: Minute) -> Period {
  claim at < result.to <= at + week
  claim result.to - result.from == @to - @from and (result.from - @from).floor_mod(week) == 0

  delay = ((at - @to).floor_div(week) + 1) * week
  Period { from: @from + delay, to: @to + delay }
}

const day_names: [Str; 7] = [
  "Monday", "Tuesday", "Wednesday", "Thursday", "Friday", "Saturday", "Sunday",
]

// Reads "Sat" or "saturday". Monday is 0.
pub fn read_day(word: Str) -> Int? {
  day_names.find_where(name => {
    word.equals_no_case_ascii(name) or word.equals_no_case_ascii(name.first_bytes(3))
  })
}

// Reads a time from "0:00" to "24:00", as minutes since midnight.
pub fn read_time(word: Str) -> Minutes? {
  (hour_digits, some(minute_digits)) = word.cut(':') else return none
  if hour_digits.size > 2 or minute_digits.size != 2 { return none }
  hours = try hour_digits.parse_digits(10)
  minutes = try minute_digits.parse_digits(10)
  time = hours * hour + minutes
  if minutes < hour and time <= day { time } else { none }
}

// Reads "Sat" and "09:30", as a time in the first week.
pub fn read_day_and_time(day_word: Str, time_word: Str) -> Minute? {
  (try read_day(day_word)) * day + (try read_time(time_word))
}

// Reads "6h", "5h30m" or "90m".
pub fn read_length(word: Str) -> Minutes? {
  (hours, some(rest)) = word.cut('h') else return read_minutes(word)
  minutes = if rest.is_empty() { 0 } else { try read_minutes(rest) }
  (try (try hours.parse_digits(10)).checked_mul(hour)).checked_add(minutes)
}

fn read_minutes(word: Str) -> Minutes? { (try word.strip_suffix("m")).parse_digits(10) }

pub fn show_time(at: Minute) -> Text {
  time = at.floor_mod(day)
  "{(time / hour).zero_pad(2)}:{(time % hour).zero_pad(2)}"
}

pub fn show(at: Minute) -> Text {
  "{day_names[at.floor_mod(week) / day].first_bytes(3)} {show_time(at)}"
}

// To the nearest hour, with halves rounded up.
pub fn show_hours(length: Minutes) -> Text { "{(length + hour / 2) / hour} h" }

pub fn show_range(first: Minute, last: Minute) -> Text {
  if first == last { show(first) } else { "{show(first)}-{show_time(last)}" }
}
