// The temperature of the air around the dough, at each time of day.
import ./clock { Minute, Minutes, day }
import ./dough { Temperature, blend, step_minutes, whole }

pub type TimeOfDay = Minutes where 0 <= it < day
pub data Reading { at: TimeOfDay, temperature: Temperature }

const steps_in_a_day = day / step_minutes

// The number of the model's step that a minute falls in.
pub fn step_of(minute: Minute) -> Int { minute.floor_div(step_minutes) }

pub type Kitchen { room: [Temperature; steps_in_a_day], fridge: Temperature }

// The room changes steadily from each reading to the next, and every day is alike.
pub fn Kitchen.new(readings: [Reading], fridge: Temperature) -> Kitchen {
  require not readings.is_empty()

  var kitchen = Kitchen { room: [0; steps_in_a_day], fridge }
  for step in 0..steps_in_a_day {
    kitchen.room[step] = interpolate(readings, step * step_minutes)
  }

  kitchen
}

fn interpolate(readings: [Reading], at: TimeOfDay) -> Temperature {
  last = readings.min_by(reading => forward(reading.at, at)) else panic("there's a reading")
  next = readings.min_by(reading => forward(at, reading.at)) else panic("there's a reading")
  if last.at == next.at { return last.temperature }
  blend(
    last.temperature,
    next.temperature,
    whole * forward(last.at, at) / forward(last.at, next.at),
  )
}

fn forward(from: TimeOfDay, to: TimeOfDay) -> Minutes { (to - from).floor_mod(day) }

// A fridge has no heater, so it's never warmer than its room.
pub fn Kitchen.air(self, step: Int, in_fridge: Bool = false) -> Temperature {
  room = @room[step.floor_mod(steps_in_a_day)]
  if in_fridge { min(@fridge, room) } else { room }
}

// Whether the room is colder at this step than a steady change would make it, as it is just before
// the heating comes on. Rounding alone can make a difference of two thousandths of a degree.
pub fn Kitchen.dips_at(self, step: Int) -> Bool {
  @air(step - 1) + @air(step + 1) - 2 * @air(step) > 2
}
