import ./recipe { Jarful }
import ./schedule { Task }

const least = """
  flour 500
  water 350g
  salt 10g
  starter doubled in 5h at 75F fed 1:1:1
  kitchen 68F
  start Fri 18:00
  ready Sun

  """

test "the example is read" {
  request = parse(example)
  expect request.recipe == Recipe { flour: 1000, water: 720, salt: 20, loaves: 2 }
  expect request.oven_loads == 2 and request.scale == :celsius
  expect request.start == 4 * day + 18 * 60
  expect request.ready == Period { from: 6 * day + 600, to: 6 * day + 780 }
  expect request.diary.blocked.size == 7 + 5 + 2
}

test "a setting that's left out has a default" {
  request = parse(least)
  expect request.recipe.loaves == 1 and request.scale == :fahrenheit
  expect request.kitchen.air(0) == 20_000 and request.kitchen.air(0, in_fridge: true) == 4000
  expect parse(least + "loaves 3").oven_loads == 1
  expect parse(least + "loaves 3\noven holds 2").oven_loads == 2
}

test "days and hours wrap around" {
  expect parse(least + "Asleep Sun-Mon 23:00-07:00").diary.blocked
    == [Period { from: week - 60, to: week + 420 }, Period { from: day - 60, to: day + 420 }]
  expect parse(least + "busy Tuesday").diary.blocked == [Period { from: day, to: 2 * day }]
  expect parse(least.replace("Sun", "Mon")).ready == Period { from: week, to: week + day }
}

test "a blocked period that can't be read is never ignored" {
  words = each(
    "",
    "Sat 10:00",
    "Sat 10-13",
    "Sat 10:00-10:00",
    "24:00-00:00",
    "Sat Sun",
    "Sat 9:00-10:00 Sun",
  )
  expect parse(least + "busy {words}") fails :malformed(8, :busy)
}

test "each mistake in a file is named" {
  expect parse("# nothing") fails :missing(:flour)
  expect parse("\nyeast 7g") fails :unknown(2)
  expect parse("flour {each("0g", "1.5g", "-5g", "1kg", "1000001g")}") fails :malformed(1, :flour)
  expect parse("ready 10:00-13:00") fails :malformed(1, :ready)
  expect parse(least + "water 300g") fails :repeated(8, :water)
  expect parse(least + "kitchen 20C at 09:00") fails :repeated(8, :kitchen)
  expect parse("kitchen 20C at 0:00\nkitchen 21C at 24:00") fails :repeated(2, :kitchen)
  expect parse(least.replace("5h", "5m")) fails :impossible_rise
}

test "`weigh to` takes one step, in whole grams from 1 to 50" {
  expect parse(least).weigh_to is none
  expect parse(least + "weigh to 1g").weigh_to == 1 and parse(least + "Weigh to 50").weigh_to == 50
  expect parse(least + "weigh to 5g\nweigh to 5g") fails :repeated(9, :weigh)

  words = each("to 0g", "to 51g", "to 2.5g", "to -5g", "to 5kg", "to 5 g", "to", "5g", "")
  expect parse(least + "weigh {words}") fails :malformed(8, :weigh)
}

test "a damaged file is read or refused, without a panic" (position: u16, patch: Text) {
  at = Int(position) % example.size
  _ = parse("{example[..at]}{patch}{example[at + 1..]}") catch mistake {
    expect not mistake.message().is_empty()
    return
  }
}

test "`ready` may have begun the day before `start`, even if that's Sunday" {
  (eve, next) = each(("Mon", "Tue"), ("Sun", "Mon"))
  request = parse(least.replace("Sun", "{eve} 23:00-22:00").replace("Fri 18:00", "{next} 01:00"))
  expect request.ready == Period { from: request.start - 2 * 60, to: request.start + 21 * 60 }
}

test "a `ready` that ends just at `start` means next week's" {
  request = parse(least.replace("Fri 18:00", each("Sun 24:00", "Mon 00:00")))
  expect request.ready.to == request.start + week
}

type Weekday = Int where 0 <= it < 7

test "a `busy` line blocks just the minutes that it names" (
  first: Weekday,
  more_days: Weekday,
  from: kitchen.TimeOfDay,
  to: kitchen.TimeOfDay,
) {
  if from == to { return }  // That's refused, as an earlier test shows.
  names = ["Mon", "Tue", "Wed", "Thu", "Fri", "Sat", "Sun"]
  days = "{names[first]}-{names[(first + more_days) % 7]}"
  diary = parse(least + "busy {days} {clock.show_time(from)}-{clock.show_time(to)}").diary

  var is_busy = [false; week]
  for number in first..=first + more_days {
    var minute = number * day + from
    while minute % day != to {
      is_busy[minute % week] = true
      minute += 1
    }
  }

  for minute in 0..2 * week {
    expect diary.is_free(minute, minute + 1) != is_busy[minute % week]
  }
}

const fed = "did feed Thu 21:10 with 40g starter 80g flour 80g water\n"
const mixed = fed + "did mix Fri 08:40 with water at 24C\n"

test "`did` lines come in any order, and a time is the latest one at or before `start`" {
  request = parse(
    least.replace("Fri 18:00", "Mon 01:00") + """
      did shape Mon 01:00
      DID Fold sunday 24:00
      did mix Sun 20:07 with water at 75.2F
      did fold Sun 21:00
      did feed Mon 01:01 with 35 starter 92g flour 90g water
      """
  )
  expect Task.all.map(task => request.done.at(task)) == [61 - week, -233, -180, 0, 60, none, none]
  expect request.done.jarful == Jarful { seed: 35, flour: 92, water: 90 }
  expect request.done.water == 24_000
}

test "`ready` is the first period that ends after the done feeding, even if it has passed" {
  for (ready, end) in [("Thu 20:00-21:11", 3 * day + 1271), ("Thu 20:00-21:10", 10 * day + 1270)] {
    expect parse(least.replace("Sun", ready) + fed).ready.to == end
  }
}

test "a `did` line that can't be read is never ignored" {
  words = each(
    "",
    "bake Fri 09:00",
    "fold Fri",
    "fold 09:00",
    "fold Fri 09:00 twice",
    "feed Fri 09:00",
    "feed Fri 09:00 with 40.5g starter 80g flour 80g water",
    "feed Fri 09:00 with 40g starter -80g flour 80g water",
    "mix Fri 09:00",
    "mix Fri 09:00 with water at 39C",
  )
  expect parse(least + "did {words}") fails :malformed(8, :did)
}

test "a `did` line that can't be true is named, with what's wrong" {
  folded = mixed + "did fold Fri 10:00\ndid fold Fri 11:00\n"
  (lines, message) = each(
    (fed + fed, "line 9: there's already a `did feed` line"),
    (folded + "did fold Fri 09:00", "line 12: there are already two `did fold` lines"),
    (mixed + "did shape Fri 08:40", "line 10: the `did` on line 9 has the same time"),
    (fed + "did mix Fri 18:01 with water at 24C", "line 9: there's no `did feed` before it"),
    (fed + "did chill Fri 09:00", "line 9: there's no `did mix` before it"),
    (folded + "did chill Fri 10:30", "line 11: a fold can't come after"),
    (fed.replace("40g", "1g"), "line 8: this `did feed` leaves the old starter with under a gram"),
    (fed.replace("80g flour", "0g flour"), "line 8: this `did feed` leaves the feeding with"),
    (fed.replace("80g water", "330g water"), "line 8: this `did feed` leaves the mix with"),
  )
  _ = parse(least + lines) catch Mistake(mistake) {
    expect mistake.message().starts_with(message)
    return
  }

  panic("it's accepted")
}

test "a file with damaged `did` lines is read or refused, without a panic" (
  position: u8,
  patch: Text,
) {
  lines = mixed + "did fold Fri 10:00\ndid shape Fri 16:00\ndid chill Fri 17:00"
  at = Int(position) % lines.size
  _ = parse("{least}{lines[..at]}{patch}{lines[at + 1..]}") catch mistake {
    expect not mistake.message().is_empty()
    return
  }
}
