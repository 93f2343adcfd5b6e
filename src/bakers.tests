// Bakers for generated tests. Each writes a request file, and judges a plan by what they meant, so
// that a slip in reading the file shows too.
import ./clock { Minute, Minutes, day, hour, week }
import ./kitchen { TimeOfDay }
import ./recipe { WeighingStep }
import ./request { Request }
import ./request_file
import ./thermometer { Scale }

pub type Flour = Int where 400 <= it <= 3000
pub type Hydration = Int where 50 <= it <= 100
pub type Salt = Int where 0 <= it <= 30
pub type Few = Int where 1 <= it <= 5
pub type RiseHours = Int where 3 <= it <= 12
pub type RoomCelsius = Int where 15 <= it <= 32
pub type FridgeCelsius = Int where 0 <= it <= 20
pub type TimeOfWeek = Minute where 0 <= it < week
pub type Notice = Minutes where 20 * hour <= it <= 50 * hour
pub type Delay = Minutes where 0 <= it <= 50 * hour
pub type Spell = Minutes where 1 <= it <= 5 * hour
pub type PartOfDay = Minutes where 1 <= it < day
pub type Days = Int where 0 <= it <= 4

// The defaults are for tests that write a baker by hand.
pub data Baker {
  flour: Flour = 1000,
  hydration: Hydration = 72,
  salt: Salt = 20,
  loaves: Few = 1,
  oven_holds: Few = 1,
  rise: RiseHours = 6,
  fed: (Few, Few) = (2, 2),  // flour and water, for one part of starter
  scale: Scale = :celsius,
  reading: (TimeOfDay, RoomCelsius) = (5 * hour, 19),
  later_reading: (PartOfDay, RoomCelsius)? = none,
  fridge: FridgeCelsius? = none,
  start: TimeOfWeek = 4 * day + 18 * hour,
  notice: Notice = 40 * hour,                    // from the start until `ready` begins
  patience: Spell = 3 * hour,                    // how long `ready` lasts
  outings: [(Delay, Spell)?; 2] = [none, none],  // counted from the start
  days_away: Days = 0,                           // extra days, all blocked, before the bread's day
  weigh_to: WeighingStep? = none,
}

// Most travelers have no plan, so generated bakers stay at home, where more of them get one.
pub fn Baker.at_home(self) -> Baker { Baker { ..self, days_away: 0 } }

// When `ready` begins.
pub fn Baker.due(self) -> Minute { @start + @notice + @days_away * day }

pub fn Baker.water(self) -> Int { @flour * @hydration / 100 }

pub fn Baker.loads(self) -> Int { (@loaves + @oven_holds - 1) / @oven_holds }

pub fn Baker.request(self) -> Request { request_file.parse(@file()) }

pub fn Baker.file(self) -> Text {
  var text = """
    flour {@flour}
    water {@water()}
    salt {@salt}
    loaves {@loaves}
    oven holds {@oven_holds}
    starter doubled in {@rise}h at 23C fed 1:{@fed.0}:{@fed.1}
    start {weekday(@start)} {clock.show_time(@start)}
    ready {period(@due(), @patience)}
    asleep 23:00-07:00

    """
  if @later_reading is some((after, celsius)) {
    text.add("kitchen {@degrees(@reading.1)} at {clock.show_time(@reading.0)}\n")
    text.add("kitchen {@degrees(celsius)} at {clock.show_time(@reading.0 + after)}\n")
  } else {
    text.add("kitchen {@degrees(@reading.1)}\n")
  }

  if @fridge is some(celsius) { text.add("fridge {@degrees(celsius)}\n") }
  if @weigh_to is some(step) { text.add("weigh to {step}g\n") }
  for outing in @outings {
    if outing is some((delay, length)) { text.add("busy {period(@start + delay, length)}\n") }
  }

  for before in 1..=@days_away { text.add("busy {weekday(@due() - before * day)}\n") }

  text
}

fn Baker.degrees(self, celsius: Int) -> Text {
  tenths = celsius * 18 + 320
  if @scale is :celsius { "{celsius}C" } else { "{tenths / 10}.{tenths % 10}F" }
}

pub const weekdays: [Str; 7] = ["Mon", "Tue", "Wed", "Thu", "Fri", "Sat", "Sun"]

fn weekday(at: Minute) -> Str { weekdays[at / day % 7] }

fn period(from: Minute, length: Minutes) -> Text {
  "{weekday(from)} {clock.show_time(from)}-{clock.show_time(from + length)}"
}

pub fn Baker.is_free(self, from: Minute, length: Minutes) -> Bool {
  for minute in from..from + length {
    is_out = @outings.any(
      outing => outing is some((delay, spell)) and delay <= minute - @start < delay + spell
    )
    is_away = 1 <= @due() / day - minute / day <= @days_away
    if minute < @start or is_out or is_away or not (7 * hour <= minute % day < 23 * hour) {
      return false
    }
  }

  true
}

pub fn Baker.wants_bread_at(self, at: Minute) -> Bool { @due() <= at <= @due() + @patience }

// Takes the start and the length of each task, in the order that they should come in.
pub fn Baker.expect_to_manage(self, work: [(Minute, Minutes)]) {
  var free_from: Minute = @start
  for (start, minutes) in work {
    expect start >= free_from and @is_free(start, minutes)
    free_from = start + minutes
  }

  expect @wants_bread_at(free_from + hour)
}
