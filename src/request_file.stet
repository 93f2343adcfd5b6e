// Reads a request from text that has one setting on each line, as example.txt does.
import ./clock { Minute, Minutes, Period, day, week }
import ./diary { Diary }
import ./did_lines { DidLine, Untrue }
import ./dough { Temperature, degree }
import ./kitchen { Kitchen, Reading }
import ./recipe { Count, Feeding, Grams, Recipe, SomeGrams, WeighingStep, read_grams }
import ./request { Request }
import ./starter { TimedRise }
import ./thermometer { Scale, read_temperature }

pub const example: Str = embed "example.txt"

pub table Setting | repeats: Bool | form: Str {
  flour           | false         | "`flour 1000g`, in whole grams from 1 to a million"
  water           | false         | "`water 720g`, in whole grams from 1 to a million"
  salt            | false         | "`salt 20g`, in whole grams up to a million"
  loaves          | false         | "`loaves 2`"
  oven            | false         | "`oven holds 1`"
  starter         | false         | "`starter doubled in 5h30m at 22C fed 1:2:2`, within a week and from 0C to 38C"
  kitchen         | true          | "`kitchen 21C` or `kitchen 66F at 05:00`, from 0C to 38C"
  fridge          | false         | "`fridge 4C` or `fridge 39F`, from 0C to 38C"
  start           | false         | "`start Fri 18:00`"
  ready           | false         | "`ready Sun 10:00-13:00` or `ready Sun`"
  asleep          | true          | "`asleep 23:00-07:00` or `asleep Fri-Sat 23:30-08:00`"
  busy            | true          | "`busy Sat 10:00-13:00`, `busy Mon-Fri 09:00-17:00` or `busy Sat`"
  did             | true          | "`did feed Fri 21:10 with 40g starter 80g flour 80g water`, in whole grams, `did mix Sat 08:40 with water at 24C`, from 0C to 38C, `did fold Sat 09:30`, `did shape Sat 16:00` or `did chill Sat 17:00`"
  weigh           | false         | "`weigh to 5g`, in whole grams from 1 to 50"
}

pub type Mistake =
  | unknown(line: Int)
  | malformed(line: Int, setting: Setting)
  | repeated(line: Int, setting: Setting)
  | missing(Setting)
  | impossible_rise
  | untrue(Untrue)

pub fn Mistake.message(self) -> Text {
  match self {
    :unknown(line) => "line {line}: expected one of {Setting.all.map(each => each.name).join(", ")}"
    :malformed(line, setting) => "line {line}: expected a line like {setting.form}"
    :repeated(line, :kitchen) => "line {line}: the kitchen already has a temperature for that time"
    :repeated(line, setting) => "line {line}: there's already a `{setting.name}` line"
    :missing(setting) => "there's no `{setting.name}` line: add one like {setting.form}"
    :impossible_rise => "no starter doubles that fast at that temperature: check the `starter` line"
    :untrue(did) => "line {did.line}: {did.reason.message()}"
  }
}

// What the lines so far have said.
type Form {
  seen: Set<Setting> = Set(),
  flour: SomeGrams? = none,
  water: SomeGrams? = none,
  salt: Grams? = none,
  loaves: Count = 1,
  oven_holds: Count? = none,
  weigh_to: WeighingStep? = none,
  rise: TimedRise? = none,
  readings: List<Reading> = [],
  is_steady: Bool = false,  // One reading was given for the whole day.
  scale: Scale = :celsius,
  fridge: Temperature = 4 * degree,
  start: Minute? = none,
  ready: Period? = none,
  blocked: List<Period> = [],
  did: List<DidLine> = [],
}

pub fn parse(text: Str) -> Request {
  var form = Form {}
  for index, line in text.trim_prefix("\u{feff}").lines() {
    content = line.cut('#').0.lower_ascii()
    words = content.words().list()
    name = words.first() else continue
    setting = Setting.from_name(name) else fail Mistake.unknown(index + 1)
    form.fill_in(index + 1, setting, words[1..]) else fail Mistake.malformed(index + 1, setting)
    if (form.seen.has(setting) and not setting.repeats) or form.has_clashing_readings() {
      fail Mistake.repeated(index + 1, setting)
    }

    form.seen.add(setting)
  }

  form.finish()
}

// Returns none if the words aren't in the setting's form.
fn Form.fill_in(edit self, line: Int, setting: Setting, words: [Str]) -> ()? {
  // No line undoes a blocked period, and none that gives one is skipped.
  claim (old @blocked).is_prefix_of(@blocked)
  claim if result is not none and setting is :asleep | :busy {
    read_periods(words) is some(periods) and @blocked == old @blocked + periods
  }

  match (setting, words) {
    (:flour, [grams]) => @flour = try SomeGrams.of(try read_grams(grams))
    (:water, [grams]) => @water = try SomeGrams.of(try read_grams(grams))
    (:salt, [grams]) => @salt = try Grams.of(try read_grams(grams))
    (:loaves, [count]) => @loaves = try read_count(count)
    (:oven, ["holds", count]) => @oven_holds = try read_count(count)
    (:weigh, ["to", grams]) => @weigh_to = try WeighingStep.of(try read_grams(grams))
    (:starter, _) => @rise = try read_rise(words)
    (:kitchen, [temperature]) => {
      try @add_reading(temperature, 0)
      @is_steady = true
    }
    (:kitchen, [temperature, "at", time]) =>
      try @add_reading(temperature, try clock.read_time(time))
    (:fridge, [temperature]) => @fridge = (try read_temperature(temperature)).0
    (:start, [name, time]) => @start = try clock.read_day_and_time(name, time)
    (:ready, _) => {
      [period] = try read_periods(words) else return none
      @ready = period
    }
    (:asleep | :busy, _) => @blocked.append(try read_periods(words))
    (:did, _) => @did.push(try did_lines.read(line, words))
    else => return none
  }

  ()
}

fn Form.add_reading(edit self, word: Str, at: Minutes) -> ()? {
  (temperature, scale) = try read_temperature(word)
  @readings.push(Reading { at: at % day, temperature })
  @scale = scale
  ()
}

fn Form.has_clashing_readings(self) -> Bool {
  newest = @readings.last() else return false
  @readings.count(reading => @is_steady or reading.at == newest.at) > 1
}

fn Form.finish(self) -> Request {
  claim if succeeds {
    @flour == result.recipe.flour
      and @water == result.recipe.water
      and @salt == result.recipe.salt
      and @loaves == result.recipe.loaves
      and @weigh_to == result.weigh_to
      and @scale == result.scale
      and @start == result.start
      and @blocked == result.diary.blocked
      and did_lines.is_told_by(result.done, @did, result.start)
  }

  // Every loaf gets baked, and no load is empty.
  claim if succeeds {
    holds = @oven_holds else @loaves
    (result.oven_loads - 1) * holds < result.recipe.loaves <= result.oven_loads * holds
  }

  // The bread isn't due before the bake begins, or a week later than was meant.
  claim if succeeds {
    result.beginning() < result.ready.to <= result.beginning() + week
  }

  // And it's due on the weekday and in the hours that were asked for.
  claim if succeeds {
    @ready is some(asked)
      and (result.ready.from - asked.from).floor_mod(week) == 0
      and result.ready.to - result.ready.from == asked.to - asked.from
  }

  recipe = Recipe {
    flour: @flour else fail Mistake.missing(:flour),
    water: @water else fail Mistake.missing(:water),
    salt: @salt else fail Mistake.missing(:salt),
    loaves: @loaves,
  }

  rise = @rise else fail Mistake.missing(:starter)
  if @readings.is_empty() { fail Mistake.missing(:kitchen) }
  start = @start else fail Mistake.missing(:start)
  ready = @ready else fail Mistake.missing(:ready)
  done = did_lines.put_in_order(@did, start, recipe, rise.feeding) catch Untrue(untrue) {
    fail Mistake.untrue(untrue)
  }

  Request(
    recipe,
    oven_loads: @loaves.ceil_div(@oven_holds else @loaves),
    starter: rise.calibrate() else fail Mistake.impossible_rise,
    kitchen: Kitchen(@readings, @fridge),
    scale: @scale,
    diary: Diary { blocked: @blocked },
    start,
    ready: ready.first_to_end_after(done.at(:feed) else start),
    weigh_to: @weigh_to,
    done,
  )
}

fn read_count(word: Str) -> Count? { Count.of(try word.parse_digits(10)) }

fn read_rise(words: [Str]) -> TimedRise? {
  ["doubled", "in", time, "at", temperature, "fed", ratio] = words else return none
  [seed, flour, water] = ratio.split(':').list() else return none
  length = try clock.read_length(time)
  if length > week { return none }
  TimedRise {
    length,
    temperature: (try read_temperature(temperature)).0,
    feeding: Feeding {
      seed: try read_count(seed),
      flour: try read_count(flour),
      water: try read_count(water),
    },
  }
}

// Reads days, hours or both, and returns a period for each day.
fn read_periods(words: [Str]) -> List<Period>? {
  (days, hours) = match words {
    [days, hours] => (try read_days(days), try read_hours(hours))
    [hours] if hours.has(':') => (try read_days("mon-sun"), try read_hours(hours))
    [days] => (try read_days(days), Period { from: 0, to: day })
    else => return none
  }

  days.map(number => Period { from: number * day + hours.from, to: number * day + hours.to })
}

// Reads "Sat" or "Fri-Mon".
fn read_days(word: Str) -> List<Int>? {
  (first_name, last_name) = word.cut('-')
  first = try clock.read_day(first_name)
  last = try clock.read_day(last_name else first_name)
  List.filled_by((last - first).floor_mod(7) + 1, offset => (first + offset) % 7)
}

// Reads "10:00-13:00", or "23:00-07:00", which ends the next day. Equal times could mean no time at
// all or a whole day, so they're refused.
fn read_hours(word: Str) -> Period? {
  (first, last) = word.cut('-')
  from = try clock.read_time(first)
  end = try clock.read_time(try last)
  to = if end < from { end + day } else { end }
  if from < to { Period { from, to } } else { none }
}
