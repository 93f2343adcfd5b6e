// Works out how lively the baker's starter is, from one timed rise.
import ./clock { Minutes }
import ./dough {
  Dough, Fraction, Lump, Temperature, Vigor, max_vigor, percent, step_minutes, whole,
}
import ./recipe { Feeding }

// How long the starter took to double after a feeding.
pub data TimedRise { length: Minutes, temperature: Temperature, feeding: Feeding }

pub data Starter { vigor: Vigor, feeding: Feeding }

// A jar that has just been fed, in which `seed` parts out of `total` are ripe starter.
pub fn just_fed(seed: Int, total: Int, temperature: Temperature) -> Dough {
  require 0 < seed <= total

  seeded = Fraction(whole * seed / total)
  Dough { temperature, yeast: seeded, acid: seeded }
}

fn TimedRise.doubles_with(self, vigor: Vigor) -> Bool {
  var jar = just_fed(@feeding.seed, @feeding.seed + @feeding.flour + @feeding.water, @temperature)
  for _ in 0..@length / step_minutes {
    jar = jar.step(Lump { vigor, cooling: 0 }, @temperature)
    if jar.gas >= 100 * percent { return true }
  }

  false
}

// Finds the least vigor that doubles the jar in time, or none if no yeast could be that fast.
pub fn TimedRise.calibrate(self) -> Starter? {
  if not @doubles_with(max_vigor) { return none }
  var too_slow: Vigor = 0, enough: Vigor = max_vigor
  while enough - too_slow > 1 {
    middle = (too_slow + enough) / 2
    if @doubles_with(middle) { enough = middle } else { too_slow = middle }
  }

  Starter { vigor: enough, feeding: @feeding }
}

pub fn is_past_its_peak(jar: Dough) -> Bool { jar.proof > 200 * percent }

// A starter is ready once it has doubled.
pub fn is_ripe(jar: Dough) -> Bool { jar.gas >= 100 * percent and not is_past_its_peak(jar) }
