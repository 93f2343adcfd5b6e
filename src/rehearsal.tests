// Bakes a printed timetable in a baker's kitchen. It's a plain second version of
// forecast.stet, so it mustn't use a Batch or a Request.
import ./bakers { Baker }
import ./clock { Minute, day, hour }
import ./dough { Dough, Lump, Temperature, Vigor, blend, degree, part, whole }
import ./kitchen { Kitchen, Reading }
import ./printout { number_before, rest_of_line }
import ./recipe { Feeding }
import ./schedule { Times }
import ./starter { TimedRise }
import ./thermometer

// The dough as the last load goes in the oven.
pub fn last_load(baker: Baker, text: Str, times: Times) -> Dough {
  entries = printout.entries(text, baker.start)
  uses_fridge = entries.any(entry => entry.title == "Into the fridge")
  room = room_of(baker)
  jar = ripen(baker, entries[0].instructions, times)
  var dough = mix(baker, entries[1].instructions, jar, room.air(times.mix / 5))

  vigor = vigor_of(baker) * baker.flour / (baker.flour + 10 * baker.salt)
  var grams = baker.flour + baker.water() + baker.salt, is_cold = false
  for step in times.mix / 5..(times.bake + 45 * baker.loads()) / 5 {
    if uses_fridge and step == times.chill / 5 { is_cold = true }
    if step == times.shape / 5 {
      dough = dough.shaped()
      grams /= baker.loaves
      is_cold = false
    }

    air = if is_cold { min((baker.fridge else 4) * degree, room.air(step)) } else { room.air(step) }
    dough = dough.step(Lump(vigor, grams), air)
  }

  dough
}

fn ripen(baker: Baker, instructions: Str, times: Times) -> Dough {
  seed = number_before(" g starter", instructions)
  grams = seed + number_before(" g flour", instructions) + number_before(" g water", instructions)
  (room, lump) = (room_of(baker), Lump(vigor_of(baker), grams))
  var jar = starter.just_fed(seed, grams, room.air(times.feed / 5))
  for step in times.feed / 5..times.mix / 5 { jar = jar.step(lump, room.air(step)) }
  jar
}

fn mix(baker: Baker, instructions: Str, jar: Dough, air: Temperature) -> Dough {
  (warmth, _) = thermometer.read_temperature(rest_of_line("water at ", instructions))
    else panic("the water has no temperature")
  water = number_before(" g water", instructions)
  jar_flour = baker.flour - number_before(" g flour", instructions)
  jar_heat = 3 * jar_flour + 7 * (baker.water() - water)
  all_heat = 3 * baker.flour + 7 * baker.water()
  dry = blend(air, jar.temperature, whole * jar_heat / (all_heat - 7 * water))
  Dough {
    temperature: blend(dry, warmth, whole * 7 * water / all_heat),
    yeast: part(jar.yeast, whole * jar_flour / baker.flour),
    acid: part(jar.acid, whole * jar_flour / baker.flour),
  }
}

fn room_of(baker: Baker) -> Kitchen {
  var readings: List<Reading> = [
    Reading { at: baker.reading.0, temperature: baker.reading.1 * degree },
  ]
  if baker.later_reading is some((after, celsius)) {
    readings.push(Reading { at: (baker.reading.0 + after) % day, temperature: celsius * degree })
  }

  Kitchen(readings, 0)
}

fn vigor_of(baker: Baker) -> Vigor {
  feeding = Feeding { seed: 1, flour: baker.fed.0, water: baker.fed.1 }
  rise = TimedRise { length: baker.rise * hour, temperature: 23 * degree, feeding }
  rise.calibrate()?.vigor else panic("that's a believable rise")
}
