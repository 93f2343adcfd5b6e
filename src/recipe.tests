const country = Recipe { flour: 1000, water: 720, salt: 20, loaves: 2 }
const liquid = Feeding { seed: 1, flour: 2, water: 2 }

test "a liquid starter takes equal flour and water out of the mix" {
  expect country.weigh(20, 5, liquid) == Weights {
    seed: Portion { flour: 20, water: 20 },
    feed: Portion { flour: 80, water: 80 },
    mix: Portion { flour: 900, water: 620 },
  }
}

test "a stiff starter takes more flour than water" {
  stiff = Feeding { seed: 1, flour: 2, water: 1 }
  expect country.weigh(20, 5, stiff)?.mix == Portion { flour: 867, water: 653 }
}

test "awkward weights add up at every share" {
  recipe = Recipe { ..country, flour: each(333, 487, 1001), water: 251 }
  weights = recipe.weigh(each(5..41), 3, Feeding { seed: 1, flour: 5, water: 4 })
    else panic("each of these can be weighed")
  expect weights.seed.flour + weights.feed.flour + weights.mix.flour == recipe.flour
  expect weights.seed.water + weights.feed.water + weights.mix.water == 251
}

test "a seed too small to weigh, or a starter that takes all the water, is refused" {
  expect Recipe { ..country, flour: 100 }.weigh(5, 21, liquid) is none
  expect Recipe { ..country, water: 100 }.weigh(20, 5, liquid) is none
}

test "the mix gets whatever a jar that's already fed leaves of the recipe" {
  expect country.weigh_around(Jarful { seed: 35, flour: 92, water: 90 }, liquid) == Weights {
    seed: Portion { flour: 18, water: 17 },
    feed: Portion { flour: 92, water: 90 },
    mix: Portion { flour: 890, water: 613 },
  }

  expect country.weigh_around(Jarful { seed: 2, flour: 998, water: 718 }, liquid).mix
    == Portion { flour: 1, water: 1 }
}

test "a jar that leaves some part under a gram is refused, however large it is" {
  (seed, flour, water, shortage) = each(
    (0, 80, 80, Shortage.seed),
    (1, 80, 80, Shortage.seed),
    (40, 0, 80, Shortage.feed),
    (40, 80, 0, Shortage.feed),
    (40, 980, 80, Shortage.mix),
    (40, 80, 700, Shortage.mix),
    (Int.max_value(), Int.max_value(), Int.max_value(), Shortage.mix),
  )
  _ = country.weigh_around(Jarful { seed, flour, water }, liquid) catch found {
    expect found == shortage
    return
  }

  panic("it's accepted")
}

test "a jar that was fed as planned gives the planned weights" (
  recipe: Recipe,
  share: Share,
  dilution: Dilution,
  usual: Feeding,
) {
  planned = recipe.weigh(share, dilution, usual) else return
  jarful = Jarful {
    seed: planned.seed.grams(),
    flour: planned.feed.flour,
    water: planned.feed.water,
  }

  expect recipe.weigh_around(jarful, usual) == planned
}

test "a weight goes to the nearest step, with halves going up, and never to nothing" {
  expect [1, 2, 7, 8, 18, 90, 91].map(grams => round_grams(grams, 5)) == [5, 5, 5, 10, 20, 90, 90]
  expect [24, 74, 75].map(grams => round_grams(grams, 50)) == [50, 50, 100]
  expect [1, 2, 91].map(grams => round_grams(grams, 1)) == [1, 2, 91]
}

fn rounded(recipe: Recipe, build: Build, step: WeighingStep, usual: Feeding = liquid) -> Weights? {
  exact = recipe.weigh(build.share, build.dilution, usual) else panic("it can be weighed in grams")
  recipe.round_feeding(exact, step, usual)
}

test "a feeding of 18 g, 91 g and 91 g becomes 20 g, 90 g and 90 g" {
  expect rounded(country, Build { share: 20, dilution: 11 }, 5) == Weights {
    seed: Portion { flour: 10, water: 10 },
    feed: Portion { flour: 90, water: 90 },
    mix: Portion { flour: 900, water: 620 },
  }
}

test "the mix is left between steps if rounding it would change the totals" {
  expect rounded(country, Build { share: 15, dilution: 11 }, 5) == Weights {
    seed: Portion { flour: 8, water: 7 },
    feed: Portion { flour: 70, water: 70 },
    mix: Portion { flour: 922, water: 643 },
  }
}

test "a feeding is refused if rounding leaves the mix or the old starter with no water" {
  build = Build { share: 20, dilution: 5 }
  small = Recipe { ..country, flour: 100, water: 76 }
  expect rounded(small, build, 50)?.mix == Portion { flour: 25, water: 1 }
  expect rounded(Recipe { ..small, water: 75 }, build, 50) is none

  // A replan would refuse these 3 g of old starter, so the baker mustn't be told to use them.
  expect rounded(small, build, 3, Feeding { seed: 1, flour: 5, water: 1 }) is none
}

test "steps of a gram change nothing" (recipe: Recipe, build: Build, usual: Feeding) {
  exact = recipe.weigh(build.share, build.dilution, usual) else return
  expect recipe.round_feeding(exact, 1, usual) == exact
}
