// The recipe, and how its flour and water are divided between the starter and the final mix.

// A tonne is far beyond any kitchen, and keeps the arithmetic in range.
pub type Grams = Int where 0 <= it <= 1_000_000
pub type SomeGrams = Int where 1 <= it <= 1_000_000
pub type Count = Int where 1 <= it <= 1_000_000

// The flour and the water are totals, which include what's in the starter.
pub data Recipe { flour: SomeGrams, water: SomeGrams, salt: Grams, loaves: Count }

pub fn Recipe.dough_grams(self) -> Int { @flour + @water + @salt }

// Parts by weight of old starter (the seed), flour and water, as in 1:2:2.
pub data Feeding { seed: Count, flour: Count, water: Count }

pub data Portion { flour: SomeGrams, water: SomeGrams }

pub fn Portion.grams(self) -> Int { @flour + @water }

// Returns none unless there's at least a gram of each to weigh.
fn portion(flour: Int, water: Int) -> Portion? {
  Portion { flour: try SomeGrams.of(flour), water: try SomeGrams.of(water) }
}

// The flour and water in some starter, to the nearest gram. It's as wet as its usual feeding.
fn starter_portion(grams: Grams, usual: Feeding) -> Portion? {
  parts = usual.flour + usual.water
  flour = (grams * usual.flour + parts / 2) / parts
  portion(flour, grams - flour)
}

// The seed is fed, and once it's ripe all of it goes into the mix.
pub data Weights { seed: Portion, feed: Portion, mix: Portion }

pub fn Weights.starter_grams(self) -> Int { @seed.grams() + @feed.grams() }

pub fn Weights.total_flour(self) -> Int { @seed.flour + @feed.flour + @mix.flour }

pub fn Weights.total_water(self) -> Int { @seed.water + @feed.water + @mix.water }

pub fn Weights.adds_up_to(self, recipe: Recipe) -> Bool {
  @seed.flour + @feed.flour + @mix.flour == recipe.flour
    and @seed.water + @feed.water + @mix.water == recipe.water
}

// The ripe starter's weight, as a percentage of the recipe's flour.
pub type Share = Int where 1 <= it <= 100

// How many times its seed's weight a fed starter has. A 1:2:2 feeding makes that 5.
pub type Dilution = Int where 2 <= it <= 100

// Returns none if some part would come to less than a gram.
pub fn Recipe.weigh(self, share: Share, dilution: Dilution, usual: Feeding) -> Weights? {
  claim if result is some(weights) {
    weights.adds_up_to(self) and weights.starter_grams() == @flour * share / 100
  }

  // The old starter is weighed in one lump, so the totals are only true if it's as wet as they say.
  claim if result is some(weights) {
    parts = usual.flour + usual.water
    (weights.seed.flour * parts - weights.seed.grams() * usual.flour).abs() * 2 <= parts
  }

  grams = @flour * share / 100
  starter = try starter_portion(grams, usual)
  seed = try starter_portion(grams / dilution, usual)

  // The other parts are found by subtraction, so that rounding can't gain or lose a gram.
  Weights {
    seed,
    feed: try portion(starter.flour - seed.flour, starter.water - seed.water),
    mix: try portion(@flour - starter.flour, @water - starter.water),
  }
}
