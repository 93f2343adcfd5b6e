// A model of fermenting dough, five minutes at a time. A fed starter is a dough too.
//
// Everything but the trapped gas is monotonic: a dough that's warmer and further along than another
// stays so. That lets one run put a limit on a whole range of timings, so keep it true.
part proofs/dough

pub const step_minutes = 5

// In thousandths of a degree Celsius.
pub type Temperature = Int where 0 <= it <= 38_000
pub const degree = 1000

// Proportions are in millionths.
pub const whole = 1_000_000
pub const percent = whole / 100
pub type Fraction = Int where 0 <= it <= whole

// Gluten this worn has nothing left to lose, and no dough holds more gas than this.
const max_level = 3 * whole
pub type Level = Int where 0 <= it <= max_level

// How much the yeast grows in a step at 24C, while it has plenty of food.
pub const max_vigor = 20 * percent
pub type Vigor = Int where 0 <= it <= max_vigor

pub data Dough {
  temperature: Temperature,
  yeast: Fraction,   // of the most that flour can feed
  acid: Fraction,    // of the most that the bacteria can stand
  proof: Level = 0,  // how much of the gluten's strength has been used up
  gas: Level = 0,    // trapped, by the dough's own volume, so 100% has doubled it
}

// All of the gluten's strength is used up here.
pub const most_proof = 100 * percent

pub fn Dough.is_overproofed(self) -> Bool { @proof > most_proof }

pub spec fn Dough.is_no_further_than(self, other: Dough) -> Bool {
  @temperature <= other.temperature
    and @yeast <= other.yeast
    and @acid <= other.acid
    and @proof <= other.proof
}

// They differ only in their gas, which has no effect on the rest.
pub spec fn Dough.is_level_with(self, other: Dough) -> Bool {
  Dough { ..self, gas: other.gas } == other
}

// A lump of dough: how fast it ferments, and how much of the gap to the air's temperature it closes
// in a step.
pub data Lump { vigor: Vigor, cooling: Fraction }

// A 900 g loaf gets two thirds of the way to the air's temperature in about two and a half hours.
pub fn Lump.new(vigor: Vigor, grams: Size) -> Lump {
  Lump { vigor, cooling: whole / (1 + grams.isqrt()) }
}

pub fn part(amount: Fraction, fraction: Fraction) -> Fraction { amount * fraction / whole }

// Moves the given fraction of the way from one temperature to another.
pub fn blend(from: Temperature, to: Temperature, fraction: Fraction) -> Temperature {
  (from * (whole - fraction) + to * fraction) / whole
}

// Ratkowsky's law: growth goes with the square of the warmth above a microbe's minimum.
fn pace(vigor: Vigor, warmth: Temperature) -> Fraction {
  vigor * (warmth * warmth) / (24 * degree * 24 * degree)
}

// Yeast stops at 0C, and gains nothing above 32C.
fn yeast_pace(vigor: Vigor, temperature: Temperature) -> Fraction {
  pace(vigor, min(temperature, 32 * degree))
}

// The bacteria are slower than yeast in a mild room, but faster in the fridge and in real heat.
fn bacteria_pace(vigor: Vigor, temperature: Temperature) -> Fraction {
  pace(vigor * 3 / 4, min(temperature, 35 * degree) + 3 * degree)
}

// Logistic growth, which levels off as the food runs out.
fn grow(amount: Fraction, rate: Fraction) -> Fraction {
  amount + part(part(amount, whole - amount), rate)
}

// Worn gluten holds gas badly, which is why a starter peaks and then sinks.
fn Dough.gas_after(self, activity: Fraction, rate: Fraction) -> Level {
  leak = min(@proof * @proof / whole * rate / whole / 4, whole)
  min(@gas * (whole - leak) / whole + activity * 8 / 5, max_level)
}

pub fn Dough.step(self, lump: Lump, air: Temperature) -> Dough {
  yeast_rate = yeast_pace(lump.vigor, @temperature)
  bacteria_rate = bacteria_pace(lump.vigor, @temperature)
  activity = part(@yeast, yeast_rate)
  Dough {
    temperature: blend(@temperature, air, lump.cooling),
    yeast: grow(@yeast, yeast_rate),
    acid: grow(@acid, bacteria_rate),
    // Gas stretches the gluten, and acid breaks it down.
    proof: min(@proof + activity + part(@acid, bacteria_rate) / 4, max_level),
    gas: @gas_after(activity, yeast_rate),
  }
}

// Shaping presses out half of the gas.
pub fn Dough.shaped(self) -> Dough { Dough { ..self, gas: @gas / 2 } }

// From 6.0 for plain flour and water, down to 3.7.
pub fn Dough.ph(self) -> F64 { 6.0 - 2.3 * (F64(@acid) / F64(whole)).sqrt() }

// A dough that's as far along as each of two, in every way.
pub fn furthest(a: Dough, b: Dough) -> Dough {
  Dough {
    temperature: max(a.temperature, b.temperature),
    yeast: max(a.yeast, b.yeast),
    acid: max(a.acid, b.acid),
    proof: max(a.proof, b.proof),
    gas: max(a.gas, b.gas),
  }
}

// A dough that's as far behind as each of two, in every way.
fn hindmost(a: Dough, b: Dough) -> Dough {
  Dough {
    temperature: min(a.temperature, b.temperature),
    yeast: min(a.yeast, b.yeast),
    acid: min(a.acid, b.acid),
    proof: min(a.proof, b.proof),
    gas: min(a.gas, b.gas),
  }
}

// Limits on several doughs, gas included, so that they can be followed as one.
pub data Spread { slowest: Dough, fastest: Dough }

pub fn Spread.of(dough: Dough) -> Spread { Spread { slowest: dough, fastest: dough } }

pub fn Spread.holds(self, dough: Dough) -> Bool {
  hindmost(@slowest, dough) == @slowest and furthest(@fastest, dough) == @fastest
}

pub spec fn Spread.covers(self, other: Spread) -> Bool { @join(other) == self }

pub fn Spread.join(self, other: Spread) -> Spread {
  Spread { slowest: hindmost(@slowest, other.slowest), fastest: furthest(@fastest, other.fastest) }
}

pub fn Spread.shaped(self) -> Spread {
  claim every dough: Dough {
    if @holds(dough) { result.holds(dough.shaped()) }
  }

  Spread { slowest: @slowest.shaped(), fastest: @fastest.shaped() }
}

// The least gas is left by the slowest dough's yeast with the fastest one's leak.
pub fn Spread.step(self, lump: Lump, air: Temperature) -> Spread {
  Spread {
    slowest: Dough { ..@slowest.step(lump, air), gas: @slowest.gas_leaking_as(@fastest, lump) },
    fastest: Dough { ..@fastest.step(lump, air), gas: @fastest.gas_leaking_as(@slowest, lump) },
  }
}

fn Dough.gas_leaking_as(self, other: Dough, lump: Lump) -> Level {
  activity = part(@yeast, yeast_pace(lump.vigor, @temperature))
  Dough { ..other, gas: @gas }.gas_after(activity, yeast_pace(lump.vigor, other.temperature))
}
