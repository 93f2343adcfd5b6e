// Bakes a printed timetable in a baker's kitchen. It's a plain second version of
// forecast.stet, so it mustn't use a Batch or a Request.
import ./bakers { Baker }
import ./chores
import ./clock { Minute, day, hour }
import ./dough { Dough, Lump, Temperature, Vigor, blend, degree, part, percent, whole }
import ./kitchen { Kitchen, Reading }
import ./printout { Entry, Step, number_before, rest_of_line }
import ./recipe { Feeding }
import ./schedule { Task }
import ./starter { TimedRise }
import ./thermometer

// Takes the steps in order, from the feeding to the mix at least.
pub fn rehearse(baker: Baker, steps: [Step]) -> Bench {
  [feed, mix, ..] = steps else panic("it isn't mixed")
  var bench = Bench(baker, feed.instructions, feed.at, mix.instructions, mix.at)
  for step in steps[2..] { bench.perform(step.task, step.at) }
  bench
}

// The dough as the last load goes in the oven. The steps end with the bake.
pub fn last_load(baker: Baker, steps: [Step]) -> Dough {
  rehearse(baker, steps).dough_at(steps[steps.size - 1].at + 45 * baker.loads())
}

// A mixed dough, and where it is.
pub type Bench {
  pub readonly dough: Dough,
  step: Int,
  lump: Lump,
  loaf: Lump,
  room: Kitchen,
  fridge: Temperature,
  is_cold: Bool = false,
}

// The feeding and the mixing are worded as a timetable's instructions are.
pub fn Bench.new(baker: Baker, feeding: Str, fed: Minute, mixing: Str, mixed: Minute) -> Bench {
  room = room_of(baker)
  vigor = vigor_of(baker) * baker.flour / (baker.flour + 10 * baker.salt)
  grams = baker.flour + baker.water() + baker.salt
  Bench {
    dough: mix(baker, mixing, ripen(baker, feeding, fed, mixed), room.air(mixed / 5)),
    step: mixed / 5,
    lump: Lump(vigor, grams),
    loaf: Lump(vigor, grams / baker.loaves),
    room,
    fridge: (baker.fridge else 4) * degree,
  }
}

pub fn Bench.wait_until(edit self, at: Minute) {
  while @step < at / 5 {
    air = if @is_cold { min(@fridge, @room.air(@step)) } else { @room.air(@step) }
    @dough = @dough.step(@lump, air)
    @step += 1
  }
}

pub fn Bench.perform(edit self, task: Task, at: Minute) {
  @wait_until(at)
  if task is :chill { @is_cold = true }
  if task is :shape { (@dough, @lump, @is_cold) = (@dough.shaped(), @loaf, false) }
}

pub fn Bench.dough_at(self, at: Minute) -> Dough {
  var later = copy self
  later.wait_until(at)
  later.dough
}

pub fn ripen(baker: Baker, instructions: Str, fed: Minute, mixed: Minute) -> Dough {
  seed = number_before(" g starter", instructions)
  grams = seed + number_before(" g flour", instructions) + number_before(" g water", instructions)
  (room, lump) = (room_of(baker), Lump(vigor_of(baker), grams))
  var jar = starter.just_fed(seed, grams, room.air(fed / 5))
  for step in fed / 5..mixed / 5 { jar = jar.step(lump, room.air(step)) }
  jar
}

fn mix(baker: Baker, instructions: Str, jar: Dough, air: Temperature) -> Dough {
  (warmth, _) = thermometer.read_temperature(rest_of_line("water at ", instructions))
    else panic("the water has no temperature")
  water = number_before(" g water", instructions)
  jar_flour = baker.flour - number_before(" g flour", instructions)
  jar_heat = 3 * jar_flour + 7 * (baker.water() - water)
  all_heat = 3 * baker.flour + 7 * baker.water()
  dry = blend(air, jar.temperature, whole * jar_heat / (all_heat - 7 * water))
  Dough {
    temperature: blend(dry, warmth, whole * 7 * water / all_heat),
    yeast: part(jar.yeast, whole * jar_flour / baker.flour),
    acid: part(jar.acid, whole * jar_flour / baker.flour),
  }
}

fn room_of(baker: Baker) -> Kitchen {
  var readings: List<Reading> = [
    Reading { at: baker.reading.0, temperature: baker.reading.1 * degree },
  ]
  if baker.later_reading is some((after, celsius)) {
    readings.push(Reading { at: (baker.reading.0 + after) % day, temperature: celsius * degree })
  }

  Kitchen(readings, 0)
}

fn vigor_of(baker: Baker) -> Vigor {
  feeding = Feeding { seed: 1, flour: baker.fed.0, water: baker.fed.1 }
  rise = TimedRise { length: baker.rise * hour, temperature: 23 * degree, feeding }
  rise.calibrate()?.vigor else panic("that's a believable rise")
}

// A fold says that it may be skipped just if the dough has risen by the middle of its window. Takes
// the bench as it is at the mix, with the feeding and the mix in the middle of theirs.
pub fn Bench.expect_safe_folds(self, entries: [Entry]) {
  for entry in entries {
    if not chores.is_fold(entry.task) or entry.minutes is none { continue }
    has_risen = @dough_at(entry.window.middle()).gas >= 35 * percent
    note = " skip this if the dough has already risen by 35%"
    expect entry.instructions == if has_risen { note } else { "" }
  }
}
