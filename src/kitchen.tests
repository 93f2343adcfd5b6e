const dawn = Reading { at: 4 * 60, temperature: 16_000 }
const afternoon = Reading { at: 16 * 60, temperature: 22_000 }

test "a kitchen's only reading holds all day" (step: Int) {
  expect Kitchen([dawn], 4000).air(step) == 16_000
}

test "the room drifts between readings, in any order and across midnight" {
  kitchen = Kitchen(each([dawn, afternoon], [afternoon, dawn]), 4000)
  (hour, expected) = each((4, 16_000), (10, 19_000), (16, 22_000), (22, 19_000), (25, 17_500))
  expect kitchen.air(step_of(hour * 60)) == expected
}

test "the fridge is at its setting, unless the room is colder" {
  expect Kitchen([dawn], 4000).air(0, in_fridge: true) == 4000
  expect Kitchen([Reading { at: 0, temperature: 2000 }], 4000).air(0, in_fridge: true) == 2000
}

test "the room dips at its coldest reading, and nowhere else" {
  kitchen = Kitchen([dawn, afternoon], 4000)
  for step in 0..steps_in_a_day { expect kitchen.dips_at(step) == (step == step_of(dawn.at)) }
}
