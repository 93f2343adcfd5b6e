const least = """
  flour 500
  water 350g
  salt 10g
  starter doubled in 5h at 75F fed 1:1:1
  kitchen 68F
  start Fri 18:00
  ready Sun

  """

test "the example is read" {
  request = parse(example)
  expect request.recipe == Recipe { flour: 1000, water: 720, salt: 20, loaves: 2 }
  expect request.oven_loads == 2 and request.scale == :celsius
  expect request.start == 4 * day + 18 * 60
  expect request.ready == Period { from: 6 * day + 600, to: 6 * day + 780 }
  expect request.diary.blocked.size == 7 + 5 + 2
}

test "what's left out has a default" {
  request = parse(least)
  expect request.recipe.loaves == 1 and request.scale == :fahrenheit
  expect request.kitchen.air(0) == 20_000 and request.kitchen.air(0, in_fridge: true) == 4000
  expect parse(least + "loaves 3").oven_loads == 1
  expect parse(least + "loaves 3\noven holds 2").oven_loads == 2
}

test "days and hours wrap around" {
  expect parse(least + "Asleep Sun-Mon 23:00-07:00").diary.blocked
    == [Period { from: week - 60, to: week + 420 }, Period { from: day - 60, to: day + 420 }]
  expect parse(least + "busy Tuesday").diary.blocked == [Period { from: day, to: 2 * day }]
  expect parse(least.replace("Sun", "Mon")).ready == Period { from: week, to: week + day }
}

test "a blocked period that can't be read is never ignored" {
  words = each(
    "",
    "Sat 10:00",
    "Sat 10-13",
    "Sat 10:00-10:00",
    "24:00-00:00",
    "Sat Sun",
    "Sat 9:00-10:00 Sun",
  )
  expect parse(least + "busy {words}") fails :malformed(8, :busy)
}

test "each mistake is named" {
  expect parse("# nothing") fails :missing(:flour)
  expect parse("\nyeast 7g") fails :unknown(2)
  expect parse("flour {each("0g", "1.5g", "-5g", "1kg", "1000001g")}") fails :malformed(1, :flour)
  expect parse("ready 10:00-13:00") fails :malformed(1, :ready)
  expect parse(least + "water 300g") fails :repeated(8, :water)
  expect parse(least + "kitchen 20C at 09:00") fails :repeated(8, :kitchen)
  expect parse("kitchen 20C at 0:00\nkitchen 21C at 24:00") fails :repeated(2, :kitchen)
  expect parse(least.replace("5h", "5m")) fails :impossible_rise
}

test "a damaged file is read or refused, without a panic" (position: u16, patch: Text) {
  at = Int(position) % example.size
  _ = parse("{example[..at]}{patch}{example[at + 1..]}") catch mistake {
    expect not mistake.message().is_empty()
    return
  }
}

test "`ready` may have begun the day before `start`, even if that's Sunday" {
  (eve, next) = each(("Mon", "Tue"), ("Sun", "Mon"))
  request = parse(least.replace("Sun", "{eve} 23:00-22:00").replace("Fri 18:00", "{next} 01:00"))
  expect request.ready == Period { from: request.start - 2 * 60, to: request.start + 21 * 60 }
}

test "a `ready` that ends just at `start` means next week's" {
  request = parse(least.replace("Fri 18:00", each("Sun 24:00", "Mon 00:00")))
  expect request.ready.to == request.start + week
}

type Weekday = Int where 0 <= it < 7

test "a `busy` line blocks just the minutes that it names" (
  first: Weekday,
  more_days: Weekday,
  from: kitchen.TimeOfDay,
  to: kitchen.TimeOfDay,
) {
  if from == to { return }  // That's refused, as an earlier test shows.
  names = ["Mon", "Tue", "Wed", "Thu", "Fri", "Sat", "Sun"]
  days = "{names[first]}-{names[(first + more_days) % 7]}"
  diary = parse(least + "busy {days} {clock.show_time(from)}-{clock.show_time(to)}").diary

  var is_busy = [false; week]
  for number in first..=first + more_days {
    var minute = number * day + from
    while minute % day != to {
      is_busy[minute % week] = true
      minute += 1
    }
  }

  for minute in 0..2 * week {
    expect diary.is_free(minute, minute + 1) != is_busy[minute % week]
  }
}
