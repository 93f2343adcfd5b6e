import ./dough { degree }

const equal_parts = Feeding { seed: 1, flour: 1, water: 1 }

fn timed(length: Minutes, celsius: Int) -> Starter {
  TimedRise { length, temperature: celsius * degree, feeding: equal_parts }.calibrate()
    else panic("that's a believable rise")
}

// The minutes after feeding at which the jar is ripe.
fn ripe_minutes(starter: Starter, dilution: Int, celsius: Int) -> List<Minutes> {
  var jar = just_fed(1, dilution, celsius * degree), ripe = List<Minutes>()
  for minute in 0..5000 by step_minutes {
    if is_ripe(jar) { ripe.push(minute) }
    jar = jar.step(Lump(starter.vigor, 200), celsius * degree)
  }

  ripe
}

test "a calibrated starter repeats its timed rise" {
  length = each(180, 330, 720)
  celsius = each(18, 24, 29)
  expect ripe_minutes(timed(length, celsius), 3, celsius).first() == length
}

test "the same rise in a cooler room means a livelier starter" {
  expect timed(300, 19).vigor > timed(300, 25).vigor
}

test "a four-hour starter fed 1:10:10 is ripe after a night, and for about four hours" {
  ripe = ripe_minutes(timed(240, 24), 21, 24)
  expect 8 * 60 <= ripe[0] <= 10 * 60
  expect 3 * 60 <= ripe.size * step_minutes <= 5 * 60
}

test "an impossible rise is refused" {
  (length, celsius) = each((0, 24), (10, 24), (300, 0))
  expect TimedRise { length, temperature: celsius * degree, feeding: equal_parts }.calibrate()
    is none
}
