// Why a dough that's behind another stays behind it.
part of dough

proof fn part_is_monotonic(a: Fraction, b: Fraction, x: Fraction, y: Fraction) {
  require a <= b, x <= y
  claim part(a, x) <= part(b, y)
}

proof fn pace_is_monotonic(vigor: Vigor, a: Temperature, b: Temperature) {
  require a <= b
  claim yeast_pace(vigor, a) <= yeast_pace(vigor, b)
  claim bacteria_pace(vigor, a) <= bacteria_pace(vigor, b)
}

proof fn growth_is_monotonic(a: Fraction, b: Fraction, x: Fraction, y: Fraction) {
  require a <= b, x <= y
  claim grow(a, x) <= grow(b, y)

  // A larger population may grow by less, but never by so much less that it's overtaken.
  prove part(a, whole - a) <= part(b, whole - b) + (b - a)
}

pub proof fn step_is_monotonic(
  a: Dough,
  b: Dough,
  lump: Lump,
  cool: Temperature,
  warm: Temperature,
) {
  require a.is_no_further_than(b), cool <= warm
  claim a.step(lump, cool).is_no_further_than(b.step(lump, warm))

  (yeast_a, yeast_b) =
    (yeast_pace(lump.vigor, a.temperature), yeast_pace(lump.vigor, b.temperature))
  (acid_a, acid_b) =
    (bacteria_pace(lump.vigor, a.temperature), bacteria_pace(lump.vigor, b.temperature))
  pace_is_monotonic(lump.vigor, a.temperature, b.temperature)
  growth_is_monotonic(a.yeast, b.yeast, yeast_a, yeast_b)
  growth_is_monotonic(a.acid, b.acid, acid_a, acid_b)
  part_is_monotonic(a.yeast, b.yeast, yeast_a, yeast_b)
  part_is_monotonic(a.acid, b.acid, acid_a, acid_b)
}
