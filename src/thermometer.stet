// Temperatures as people write them.
import ./dough { Temperature, degree }

pub type Scale = celsius | fahrenheit

type Degrees = Decimal(3)

// Reads "21.5C" or "70F". Returns none for a temperature that the model doesn't cover.
pub fn read_temperature(word: Str) -> (Temperature, Scale)? {
  text = word.upper_ascii()
  if text.strip_suffix("C") is some(number) {
    return (try Temperature.of((try Degrees.read(number)).units), :celsius)
  }

  fahrenheit = try Degrees.read(try text.strip_suffix("F"))
  if not (32 <= fahrenheit <= 212) { return none }
  (try Temperature.of((fahrenheit.units - 32 * degree) * 5 / 9), :fahrenheit)
}

// To the nearest degree.
pub fn Scale.show(self, temperature: Temperature) -> Text {
  match self {
    :celsius => "{(temperature + degree / 2) / degree}C"
    :fahrenheit => "{(temperature * 9 / 5 + degree / 2) / degree + 32}F"
  }
}

test "temperatures need a scale, and have to be in the model's range" {
  expect read_temperature("21.5c") == (21_500, :celsius)
  expect read_temperature("68F") == (20_000, :fahrenheit)
  expect read_temperature(each("21", "C", "70C", "-1C", "31F", "101F", "9000000000000000F")) is none
}

test "whole degrees are shown as they were read" {
  word = each("0C", "38C", "32F", "39F", "71F", "100F")
  (temperature, scale) = read_temperature(word) else panic("it's in range")
  expect scale.show(temperature) == word
}
