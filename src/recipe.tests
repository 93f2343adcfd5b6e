const country = Recipe { flour: 1000, water: 720, salt: 20, loaves: 2 }
const liquid = Feeding { seed: 1, flour: 2, water: 2 }

test "a liquid starter takes equal flour and water out of the mix" {
  expect country.weigh(20, 5, liquid) == Weights {
    seed: Portion { flour: 20, water: 20 },
    feed: Portion { flour: 80, water: 80 },
    mix: Portion { flour: 900, water: 620 },
  }
}

test "a stiff starter takes more flour than water" {
  stiff = Feeding { seed: 1, flour: 2, water: 1 }
  expect country.weigh(20, 5, stiff)?.mix == Portion { flour: 867, water: 653 }
}

test "awkward weights add up at every share" {
  recipe = Recipe { ..country, flour: each(333, 487, 1001), water: 251 }
  weights = recipe.weigh(each(5..41), 3, Feeding { seed: 1, flour: 5, water: 4 })
    else panic("each of these can be weighed")
  expect weights.seed.flour + weights.feed.flour + weights.mix.flour == recipe.flour
  expect weights.seed.water + weights.feed.water + weights.mix.water == 251
}

test "a seed too small to weigh, or a starter that takes all the water, is refused" {
  expect Recipe { ..country, flour: 100 }.weigh(5, 21, liquid) is none
  expect Recipe { ..country, water: 100 }.weigh(20, 5, liquid) is none
}

test "the mix gets whatever a jar that's already fed leaves of the recipe" {
  expect country.weigh_around(Jarful { seed: 35, flour: 92, water: 90 }, liquid) == Weights {
    seed: Portion { flour: 18, water: 17 },
    feed: Portion { flour: 92, water: 90 },
    mix: Portion { flour: 890, water: 613 },
  }

  expect country.weigh_around(Jarful { seed: 2, flour: 998, water: 718 }, liquid).mix
    == Portion { flour: 1, water: 1 }
}

test "a jar that leaves some part under a gram is refused, however large it is" {
  (seed, flour, water, shortage) = each(
    (0, 80, 80, Shortage.seed),
    (1, 80, 80, Shortage.seed),
    (40, 0, 80, Shortage.feed),
    (40, 80, 0, Shortage.feed),
    (40, 980, 80, Shortage.mix),
    (40, 80, 700, Shortage.mix),
    (Int.max_value(), Int.max_value(), Int.max_value(), Shortage.mix),
  )
  _ = country.weigh_around(Jarful { seed, flour, water }, liquid) catch found {
    expect found == shortage
    return
  }

  panic("it's accepted")
}

test "a jar that was fed as planned gives the planned weights" (
  recipe: Recipe,
  share: Share,
  dilution: Dilution,
  usual: Feeding,
) {
  planned = recipe.weigh(share, dilution, usual) else return
  jarful = Jarful {
    seed: planned.seed.grams(),
    flour: planned.feed.flour,
    water: planned.feed.water,
  }

  expect recipe.weigh_around(jarful, usual) == planned
}
