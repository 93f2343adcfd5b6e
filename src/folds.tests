import ./samples { at, example_with }

fn choices_after(mix: Str) -> List<Folds> {
  request = example_with([])
  choices(Openings(request, request.routine(:shaped)), at(mix))
}

test "the folds come as soon as they can, or with more and more slack" {
  expect choices_after("Sat 07:00").map(folds => (folds.first, folds.second))
    == [("07:40", "08:05"), ("07:55", "08:30"), ("08:10", "08:55"), ("08:25", "09:20")].map(
      ((first, second)) => (at("Sat {first}"), at("Sat {second}"))
    )
}

test "a fold that would fall in a blocked period waits until it's over" {
  expect choices_after("Sat 10:30")[0]
    == Folds { first: at("Sat 11:10"), second: at("Sat 15:00"), rested: at("Sat 15:25") }
}
