// Why a dough that's behind another stays behind it.
part of dough

proof fn part_is_monotonic(a: Fraction, b: Fraction, x: Fraction, y: Fraction) {
  require a <= b, x <= y
  claim part(a, x) <= part(b, y)
}

proof fn pace_is_monotonic(vigor: Vigor, a: Temperature, b: Temperature) {
  require a <= b
  claim yeast_pace(vigor, a) <= yeast_pace(vigor, b)
  claim bacteria_pace(vigor, a) <= bacteria_pace(vigor, b)
}

proof fn growth_is_monotonic(a: Fraction, b: Fraction, x: Fraction, y: Fraction) {
  require a <= b, x <= y
  claim grow(a, x) <= grow(b, y)

  // A larger population may grow by less, but never by so much less that it's overtaken.
  prove part(a, whole - a) <= part(b, whole - b) + (b - a)
}

pub proof fn step_is_monotonic(
  a: Dough,
  b: Dough,
  lump: Lump,
  cool: Temperature,
  warm: Temperature,
) {
  require a.is_no_further_than(b), cool <= warm
  claim a.step(lump, cool).is_no_further_than(b.step(lump, warm))

  (yeast_a, yeast_b) =
    (yeast_pace(lump.vigor, a.temperature), yeast_pace(lump.vigor, b.temperature))
  (acid_a, acid_b) =
    (bacteria_pace(lump.vigor, a.temperature), bacteria_pace(lump.vigor, b.temperature))
  pace_is_monotonic(lump.vigor, a.temperature, b.temperature)
  growth_is_monotonic(a.yeast, b.yeast, yeast_a, yeast_b)
  growth_is_monotonic(a.acid, b.acid, acid_a, acid_b)
  part_is_monotonic(a.yeast, b.yeast, yeast_a, yeast_b)
  part_is_monotonic(a.acid, b.acid, acid_a, acid_b)
}

// More yeast and less wear leave more gas.
proof fn gas_is_monotonic(a: Dough, a_leak: Dough, b: Dough, b_leak: Dough, lump: Lump) {
  require a.is_no_further_than(b), a.gas <= b.gas, b_leak.is_no_further_than(a_leak)
  claim a.gas_leaking_as(a_leak, lump) <= b.gas_leaking_as(b_leak, lump)

  (slow, fast) = (yeast_pace(lump.vigor, a.temperature), yeast_pace(lump.vigor, b.temperature))
  (a_rate, b_rate) =
    (yeast_pace(lump.vigor, a_leak.temperature), yeast_pace(lump.vigor, b_leak.temperature))
  pace_is_monotonic(lump.vigor, a.temperature, b.temperature)
  pace_is_monotonic(lump.vigor, b_leak.temperature, a_leak.temperature)
  part_is_monotonic(a.yeast, b.yeast, slow, fast)

  // The leak grows with the wear and with the pace, and what's kept shrinks with the leak.
  (a_wear, b_wear) = (a_leak.proof * a_leak.proof / whole, b_leak.proof * b_leak.proof / whole)
  product_is_monotonic(b_leak.proof, a_leak.proof, b_leak.proof, a_leak.proof)
  product_is_monotonic(b_wear, a_wear, b_rate, a_rate)  // the wear times the pace
  product_is_monotonic(
    a.gas,
    b.gas,
    whole - min(a_wear * a_rate / whole / 4, whole),
    whole - min(b_wear * b_rate / whole / 4, whole),
  )
}

proof fn product_is_monotonic(a: Int, b: Int, x: Int, y: Int) {
  require 0 <= a <= b, 0 <= x <= y
  claim a * x / whole <= b * y / whole
}

// A dough stays inside its spread, and proofs by at least as much as the slowest does.
pub proof fn spread_keeps_hold(spread: Spread, dough: Dough, lump: Lump, air: Temperature) {
  require spread.holds(dough)
  claim spread.step(lump, air).holds(dough.step(lump, air))
  claim dough.step(lump, air).is_overproofed()
    or dough.step(lump, air).proof - dough.proof
      >= spread.step(lump, air).slowest.proof - spread.slowest.proof

  (slowest, fastest) = (spread.slowest, spread.fastest)
  step_is_monotonic(Dough { ..slowest, proof: dough.proof }, dough, lump, air, air)
  step_is_monotonic(dough, fastest, lump, air, air)
  gas_is_monotonic(slowest, fastest, dough, dough, lump)
  gas_is_monotonic(dough, dough, fastest, slowest, lump)
}
