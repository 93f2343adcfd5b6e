// Temperatures as people write them.
import ./dough { Temperature, degree }

pub type Scale = celsius | fahrenheit

type Degrees = Decimal(3)

// Reads "21.5C" or "70F". Returns none for a temperature that the model doesn't cover.
pub fn read_temperature(word: Str) -> (Temperature, Scale)? {
  text = word.upper_ascii()
  if text.strip_suffix("C") is some(number) {
    return (try Temperature.of((try Degrees.read(number)).units), :celsius)
  }

  fahrenheit = try Degrees.read(try text.strip_suffix("F"))
  if not (32 <= fahrenheit <= 212) { return none }
  (try Temperature.of((fahrenheit.units - 32 * degree) * 5 / 9), :fahrenheit)
}

fn Scale.nearest_degree(self, temperature: Temperature) -> Int {
  match self {
    :celsius => (temperature + degree / 2) / degree
    :fahrenheit => (temperature * 9 / 5 + degree / 2) / degree + 32
  }
}

pub fn Scale.show(self, temperature: Temperature) -> Text {
  "{@nearest_degree(temperature)}{if self is :celsius { "C" } else { "F" }}"
}

// The temperature that someone gets by following `show`.
pub fn Scale.as_shown(self, temperature: Temperature) -> Temperature {
  match self {
    :celsius => @nearest_degree(temperature) * degree
    :fahrenheit => (@nearest_degree(temperature) - 32) * degree * 5 / 9
  }
}

test "temperatures need a scale, and have to be in the model's range" {
  expect read_temperature("21.5c") == (21_500, :celsius)
  expect read_temperature("68F") == (20_000, :fahrenheit)
  expect read_temperature(each("21", "C", "70C", "-1C", "31F", "101F", "9000000000000000F")) is none
}

test "whole degrees are shown as they were read" {
  word = each("0C", "38C", "32F", "39F", "71F", "100F")
  (temperature, scale) = read_temperature(word) else panic("it's in range")
  expect scale.show(temperature) == word
}

test "every temperature reads back as `as_shown` says" {
  scale = each(Scale.all)
  for temperature in 0..=38 * degree {
    expect read_temperature(scale.show(temperature)) == (scale.as_shown(temperature), scale)
  }
}
