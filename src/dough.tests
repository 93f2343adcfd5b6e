// A salted loaf with 20% of an ordinary starter.
const loaf = Lump(24_000, 900)
const fresh = Dough { temperature: 24 * degree, yeast: 8 * percent, acid: 8 * percent }

fn Dough.after(self, hours: Int, celsius: Int, lump: Lump = loaf) -> Dough {
  var dough = self
  for _ in 0..hours * 60 / step_minutes { dough = dough.step(lump, celsius * degree) }
  dough
}

test "at 24C a dough rises by half in six to seven hours, and is overproofed in twelve" {
  expect fresh.after(6, 24).gas < 50 * percent < fresh.after(7, 24).gas
  expect not fresh.after(9, 24).is_overproofed()
  expect fresh.after(12, 24).is_overproofed()
}

test "a loaf takes hours to chill, and a large batch takes longer" {
  expect fresh.after(2, 4).temperature > 12 * degree
  expect fresh.after(10, 4).temperature < 5 * degree
  expect fresh.after(10, 4, Lump(24_000, 3600)).temperature > 6 * degree
}

test "most of a night's rise in the fridge comes in its first three hours" {
  risen = fresh.after(6, 24)  // By half, which is when a baker would chill it.
  expect (risen.after(3, 4).gas - risen.gas) * 2 > risen.after(12, 4).gas - risen.gas
}

test "the fridge makes a dough sourer for its yeast, and overproofs it in the end" {
  risen = fresh.after(6, 24)  // By half, which is when a baker would chill it.
  expect risen.acid < risen.yeast
  expect risen.after(36, 4).acid > risen.after(36, 4).yeast
  expect 4.0 < risen.after(36, 4).ph() < 4.4
  expect not risen.after(36, 4).is_overproofed()
  expect risen.after(96, 4).is_overproofed()
}

test "a forgotten dough peaks and sinks" {
  expect fresh.after(30, 24).gas < 100 * percent < fresh.after(14, 24).gas
}

test "a step never undoes fermentation, or passes the air's temperature" (
  dough: Dough,
  lump: Lump,
  air: Temperature,
) {
  next = dough.step(lump, air)
  expect next.proof >= dough.proof and next.yeast >= dough.yeast and next.acid >= dough.acid
  expect min(dough.temperature, air) <= next.temperature <= max(dough.temperature, air)
}

test "a spread of one dough steps just as the dough does" (
  dough: Dough,
  lump: Lump,
  air: Temperature,
) {
  expect Spread.of(dough).step(lump, air) == Spread.of(dough.step(lump, air))
}

test "a spread holds its doughs while one peaks and sinks, and the other overtakes its gas" {
  var early = fresh.after(12, 24), late = fresh
  var spread = Spread.of(early).join(Spread.of(late))
  for _ in 0..14 * 60 / step_minutes {
    (early, late) = (early.step(loaf, 24 * degree), late.step(loaf, 24 * degree))
    spread = spread.step(loaf, 24 * degree)
    expect spread.holds(early) and spread.holds(late)
  }

  expect late.gas > early.gas and not spread.holds(fresh)
}
