// Follows one batch from the starter's feeding to the oven.
import ./clock { Minute }
import ./done { Done }
import ./dough { Dough, Fraction, Lump, Spread, Temperature, blend, furthest, part, percent, whole }
import ./kitchen { Kitchen, step_of }
import ./recipe { Build, Weights }
import ./request { Request }
import ./schedule { ColdRest, Routine, Task, Times, Windows, minutes_per_load, preheat_minutes }
import ./starter

part proofs/forecast

// How the bread is made, apart from the times. There's no build once the starter has been fed.
pub data Method { build: Build?, water: Temperature, cold_rest: ColdRest }

pub fn Method.agrees_with(self, done: Done) -> Bool {
  done.allows(@cold_rest) and (done.water is none or done.water == @water)
}

pub type Batch {
  pub readonly method: Method,
  pub readonly weights: Weights,
  pub readonly routine: Routine,
  kitchen: Kitchen,
  jar: Lump,
  bulk: Lump,
  loaf: Lump,
  prefermented: Fraction,  // the starter's part of the flour
  starter_heat: Fraction,  // its part of the heat that it and the dry flour hold
  water_heat: Fraction,    // the added water's part of the heat that the whole dough holds
}

// A gram of flour holds three sevenths of the heat that a gram of water does.
fn heat_capacity(flour: Int, water: Int) -> Int { 3 * flour + 7 * water }

// It's this baker's dough: their flour and water, their starter, their kitchen and their oven.
pub spec fn Batch.is_for(self, request: Request) -> Bool {
  recipe = request.recipe
  @weights.adds_up_to(recipe)
    and match request.done.jarful {
      some(jarful) => @method.build is none and @weights.hold(jarful)
      none => @method.build is some(build) and match request.weigh_to {
        none => @weights.starter_grams() == recipe.flour * build.share / 100
        some(step) => recipe.weigh(build.share, build.dilution, request.starter.feeding)
            is some(exact)
          and @weights.round_feeding_of(exact, step)
      }
    }
    and @method.agrees_with(request.done)
    and @kitchen == request.kitchen
    and @routine == request.routine(@method.cold_rest)
    and @routine.oven_loads == request.oven_loads
    and @routine.cold_rest == @method.cold_rest
    and @jar == Lump(request.starter.vigor, @weights.starter_grams())
    and @bulk.vigor == @jar.vigor * recipe.flour / (recipe.flour + 10 * recipe.salt)
    and @bulk == Lump(@bulk.vigor, recipe.flour + recipe.water + recipe.salt)
    and @loaf == Lump(@bulk.vigor, (recipe.flour + recipe.water + recipe.salt) / recipe.loaves)
}

// Returns none if the recipe can't be weighed out that way, or what's done rules the method out.
pub fn Batch.of(request: Request, method: Method) -> Batch? {
  claim if result is some(batch) { batch.method == method and batch.is_for(request) }
  claim result?.weights
    == if method.agrees_with(request.done) { request.weigh(method.build) } else { none }

  if not method.agrees_with(request.done) { return none }
  recipe = request.recipe
  weights = try request.weigh(method.build)
  starter_flour = recipe.flour - weights.mix.flour
  starter_water = recipe.water - weights.mix.water

  // The usual 2% of salt makes dough take a fifth longer.
  salted_vigor = request.starter.vigor * recipe.flour / (recipe.flour + 10 * recipe.salt)
  Batch {
    method,
    weights,
    routine: request.routine(method.cold_rest),
    kitchen: request.kitchen,
    jar: Lump(request.starter.vigor, weights.starter_grams()),
    bulk: Lump(salted_vigor, recipe.dough_grams()),
    loaf: Lump(salted_vigor, recipe.dough_grams() / recipe.loaves),
    prefermented: whole * starter_flour / recipe.flour,
    starter_heat: whole * heat_capacity(starter_flour, starter_water)
      / heat_capacity(recipe.flour, starter_water),
    water_heat: whole * heat_capacity(0, weights.mix.water)
      / heat_capacity(recipe.flour, recipe.water),
  }
}

// The starter at the start of step `now`, if it was fed at the start of step `fed`.
fn Batch.jar_at(self, fed: Int, now: Int) -> Dough {
  claim result == @jar_by(fed, now)

  var jar = @just_fed(fed)
  for step in fed..now { jar = @step_jar(jar, step) }
  jar
}

fn Batch.just_fed(self, step: Int) -> Dough {
  starter.just_fed(@weights.seed.grams(), @weights.starter_grams(), @kitchen.air(step))
}

fn Batch.step_jar(self, jar: Dough, step: Int) -> Dough { jar.step(@jar, @kitchen.air(step)) }

fn Batch.mix(self, jar: Dough, step: Int) -> Dough {
  without_water = blend(@kitchen.air(step), jar.temperature, @starter_heat)
  Dough {
    temperature: blend(without_water, @method.water, @water_heat),
    yeast: part(jar.yeast, @prefermented),
    acid: part(jar.acid, @prefermented),
  }
}

fn Batch.is_in_fridge(self, chill: Minute, shape: Minute, step: Int) -> Bool {
  match @routine.cold_rest {
    :skip => false
    :shaped => step_of(chill) <= step
    :bulk => step_of(chill) <= step < step_of(shape)
  }
}

fn Batch.step_dough(self, dough: Dough, times: Times, step: Int) -> Dough {
  air = @kitchen.air(step, @is_in_fridge(times.chill, times.shape, step))
  shaping = step_of(times.shape)
  handled = if step == shaping { dough.shaped() } else { dough }
  handled.step(if step < shaping { @bulk } else { @loaf }, air)
}

// Steps doughs that are where the mix, the shaping or the chilling left them.
pub fn Batch.step_after(self, task: Task, spread: Spread, step: Int) -> Spread {
  lump = if @is_shaped_after(task) { @loaf } else { @bulk }
  spread.step(lump, @kitchen.air(step, task is :chill))
}

fn Batch.is_shaped_after(self, task: Task) -> Bool {
  task is :shape or (task is :chill and @routine.cold_rest is :shaped)
}

// Whether that's the dough which `dough_at` gives.
pub spec fn Batch.predicts(self, dough: Dough, times: Times, at: Minute) -> Bool {
  times.mix <= at <= Int.max_value() and dough == @loaf_by(times, step_of(at))
}

// Takes the dough as it is at `from`, and returns it as it will be at `to`.
pub fn Batch.ferment(self, dough: Dough, times: Times, from: Minute, to: Minute) -> Dough {
  claim result == @dough_by(dough, times, step_of(from), step_of(to))

  // Fermenting in stages, as the search does, gives the same dough as doing it in one go.
  claim if @predicts(dough, times, from) and from <= to { @predicts(result, times, to) } by {
    stages_join_up(self, times, step_of(from), step_of(to))
  }

  var later = dough
  for step in step_of(from)..step_of(to) { later = @step_dough(later, times, step) }
  later
}

pub fn Batch.starter_at(self, times: Times, at: Minute) -> Dough {
  claim result == @jar_by(step_of(times.feed), step_of(at))

  @jar_at(step_of(times.feed), step_of(at))
}

pub spec fn Batch.is_ripe_at_mix(self, times: Times) -> Bool {
  starter.is_ripe(@jar_by(step_of(times.feed), step_of(times.mix)))
}

// Whether the starter is ripe at the mix, whichever times are picked from the windows. They're all
// tried, since a jar's gas rises and then sinks, and it starts at the room's changing temperature.
pub fn Batch.has_ripe_starter(self, windows: Windows) -> Bool {
  proved require windows.latest.feed <= windows.earliest.mix
  claim every times: Times {
    if result and windows.allow(times) { @is_ripe_at_mix(times) }
  }

  claim if windows.is_exact() and @is_ripe_at_mix(windows.earliest) { result }

  every fed in step_of(windows.earliest.feed)..=step_of(windows.latest.feed) {
    @stays_ripe(fed, step_of(windows.earliest.mix), step_of(windows.latest.mix))
  }
}

fn Batch.stays_ripe(self, fed: Int, first: Int, last: Int) -> Bool {
  proved require fed <= first
  claim result == every now in first..=last { starter.is_ripe(@jar_by(fed, now)) }

  var jar = @jar_at(fed, first)
  for now in first..=last {
    invariant jar == @jar_by(fed, now)

    if not starter.is_ripe(jar) { return false }
    jar = @step_jar(jar, now)
  }

  true
}

pub fn Batch.dough_at(self, times: Times, at: Minute) -> Dough {
  claim result == @loaf_by(times, step_of(at))

  mixed = @mix(@starter_at(times, times.mix), step_of(times.mix))
  @ferment(mixed, times, times.mix, at)
}

// Loaves that wait their turn for the oven keep fermenting where they are.
pub fn Batch.last_load(self, times: Times) -> Minute {
  // The last load comes out just as the bake ends.
  claim result + minutes_per_load == times.bake + @routine.minutes(:bake)

  times.bake + preheat_minutes + (@routine.oven_loads - 1) * minutes_per_load
}

// The moments that decide how the bread turns out.
pub data Forecast { starter: Dough, at_shaping: Dough, first_load: Dough, last_load: Dough }

pub fn Batch.forecast(self, times: Times) -> Forecast {
  claim if times.mix <= times.shape <= times.bake {
    @predicts(result.last_load, times, @last_load(times))
  }

  at_shaping = @dough_at(times, times.shape)
  oven_is_hot = times.bake + preheat_minutes
  first_load = @ferment(at_shaping, times, times.shape, oven_is_hot)
  Forecast {
    starter: @starter_at(times, times.mix),
    at_shaping,
    first_load,
    last_load: @ferment(first_load, times, oven_is_hot, @last_load(times)),
  }
}

pub const least_rise = 35 * percent

pub fn is_ready_to_shape(dough: Dough) -> Bool { dough.gas >= least_rise }

pub const least_proof = 65 * percent

// A loaf has to have fermented enough, and to have risen again since it was shaped.
pub fn is_ready_to_bake(loaf: Dough, at_shaping: Dough) -> Bool {
  loaf.proof >= least_proof and loaf.gas - at_shaping.shaped().gas >= 20 * percent
}

// It's too late to mind a mix or a shaping that came at a bad time.
pub fn Forecast.is_good(self, done: Done = done.nothing) -> Bool {
  (done.has(:mix) or starter.is_ripe(@starter))
    and (done.has(:shape) or is_ready_to_shape(@at_shaping))
    and is_ready_to_bake(@first_load, @at_shaping)
    and not @last_load.is_overproofed()
}

// A limit on how far the last load can ferment, whichever times are picked from the windows. Where
// the baker has a choice, it keeps the furthest of the doughs that could result.
pub fn Batch.worst_case(self, windows: Windows) -> Dough {
  claim every mixed in step_of(windows.earliest.mix)..=step_of(windows.latest.mix) {
    @worst_loaf_by(windows, mixed, step_of(@last_load(windows.latest))).proof <= result.proof
  }

  // With no choice of times, it's no worse than the forecast.
  claim if windows.is_exact() and windows.latest.feed <= windows.latest.mix {
    result.proof == @loaf_by(windows.latest, step_of(@last_load(windows.latest))).proof
  } by {
    exact_loaf_is_level(self, windows, step_of(@last_load(windows.latest)))
  }

  // Each mixing time is followed by itself. Merging them sooner would give the oldest dough the
  // newest one's warm water, and rule out good plans.
  last = step_of(windows.latest.mix)
  var worst = @worst_loaf(windows, last)
  for mixed in step_of(windows.earliest.mix)..last {
    worst = furthest(worst, @worst_loaf(windows, mixed))
  }

  worst
}

fn Batch.worst_loaf(self, windows: Windows, mixed: Int) -> Dough {
  claim result == @worst_loaf_by(windows, mixed, step_of(@last_load(windows.latest)))

  var worst = @mix(@worst_jar(windows, mixed), mixed)
  for step in mixed..step_of(@last_load(windows.latest)) {
    worst = @worst_step(worst, windows, step)
  }

  worst
}

fn Batch.worst_jar(self, windows: Windows, now: Int) -> Dough {
  claim result == @worst_jar_by(windows, now)

  first = step_of(windows.earliest.feed)
  var worst = @just_fed(first)
  for step in first..now {
    worst = @step_jar(worst, step)
    if step < step_of(windows.latest.feed) { worst = furthest(worst, @just_fed(step + 1)) }
  }

  worst
}

fn Batch.worst_step(self, worst: Dough, windows: Windows, step: Int) -> Dough {
  is_surely_cold = @is_in_fridge(windows.latest.chill, windows.earliest.shape, step)
  air = @kitchen.air(step, is_surely_cold)

  // While it may or may not have been shaped, either size of lump could be the warmer.
  largest = if step < step_of(windows.latest.shape) { @bulk } else { @loaf }
  smallest = if step < step_of(windows.earliest.shape) { @bulk } else { @loaf }
  furthest(worst.step(largest, air), worst.step(smallest, air))
}
