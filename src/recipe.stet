// The recipe, and how its flour and water are divided between the starter and the final mix.

// A tonne is far beyond any kitchen, and keeps the arithmetic in range.
pub type Grams = Int where 0 <= it <= 1_000_000
pub type SomeGrams = Int where 1 <= it <= 1_000_000
pub type Count = Int where 1 <= it <= 1_000_000

// Reads "80g" or "80". The limits are the caller's.
pub fn read_grams(word: Str) -> Int? { word.trim_suffix("g").parse_digits(10) }

// The flour and the water are totals, which include what's in the starter.
pub data Recipe { flour: SomeGrams, water: SomeGrams, salt: Grams, loaves: Count }

pub fn Recipe.dough_grams(self) -> Int { @flour + @water + @salt }

// Parts by weight of old starter (the seed), flour and water, as in 1:2:2.
pub data Feeding { seed: Count, flour: Count, water: Count }

pub data Portion { flour: SomeGrams, water: SomeGrams }

pub fn Portion.grams(self) -> Int { @flour + @water }

// Returns none unless there's at least a gram of each to weigh.
fn portion(flour: Int, water: Int) -> Portion? {
  Portion { flour: try SomeGrams.of(flour), water: try SomeGrams.of(water) }
}

// The flour in some starter, to the nearest gram. It's as wet as its usual feeding.
fn flour_in(grams: Int, usual: Feeding) -> Int {
  parts = usual.flour + usual.water
  (grams * usual.flour + parts / 2) / parts
}

fn starter_portion(grams: Int, usual: Feeding) -> Portion? {
  flour = flour_in(grams, usual)
  portion(flour, grams - flour)
}

// The seed is fed, and once it's ripe all of it goes into the mix.
pub data Weights { seed: Portion, feed: Portion, mix: Portion }

pub fn Weights.starter_grams(self) -> Int { @seed.grams() + @feed.grams() }

pub fn Weights.total_flour(self) -> Int { @seed.flour + @feed.flour + @mix.flour }

pub fn Weights.total_water(self) -> Int { @seed.water + @feed.water + @mix.water }

pub fn Weights.adds_up_to(self, recipe: Recipe) -> Bool {
  @seed.flour + @feed.flour + @mix.flour == recipe.flour
    and @seed.water + @feed.water + @mix.water == recipe.water
}

// The ripe starter's weight, as a percentage of the recipe's flour.
pub type Share = Int where 1 <= it <= 100

// How many times its seed's weight a fed starter has. A 1:2:2 feeding makes that 5.
pub type Dilution = Int where 2 <= it <= 100

// A starter that's still to be fed.
pub data Build { share: Share, dilution: Dilution }

// Returns none if some part would come to less than a gram.
pub fn Recipe.weigh(self, share: Share, dilution: Dilution, usual: Feeding) -> Weights? {
  claim if result is some(weights) {
    weights.adds_up_to(self) and weights.starter_grams() == @flour * share / 100
  }

  // The old starter is weighed in one lump, so the totals are only true if it's as wet as they say.
  claim if result is some(weights) {
    parts = usual.flour + usual.water
    (weights.seed.flour * parts - weights.seed.grams() * usual.flour).abs() * 2 <= parts
  }

  grams = @flour * share / 100
  starter = try starter_portion(grams, usual)
  seed = try starter_portion(grams / dilution, usual)

  // The other parts are found by subtraction, so that rounding can't gain or lose a gram.
  Weights {
    seed,
    feed: try portion(starter.flour - seed.flour, starter.water - seed.water),
    mix: try portion(@flour - starter.flour, @water - starter.water),
  }
}

// The grams that the baker really put in the jar.
pub data Jarful { seed: Int, flour: Int, water: Int } where seed >= 0 and flour >= 0 and water >= 0

pub spec fn Weights.hold(self, jarful: Jarful) -> Bool {
  @seed.grams() == jarful.seed and @feed.flour == jarful.flour and @feed.water == jarful.water
}

// The part that would have less than a gram of flour or of water.
pub table Shortage | title: Str {
  seed             | "the old starter"
  feed             | "the feeding"
  mix              | "the mix"
}

// All of the jar goes into the mix, with the rest of the recipe.
pub fn Recipe.weigh_around(self, jarful: Jarful, usual: Feeding) -> Weights {
  claim if succeeds { result.adds_up_to(self) and result.hold(jarful) }
  claim if succeeds {
    parts = usual.flour + usual.water
    (result.seed.flour * parts - jarful.seed * usual.flour).abs() * 2 <= parts
  }

  if max(jarful.seed, max(jarful.flour, jarful.water)) > @flour + @water { fail Shortage.mix }
  seed_flour = flour_in(jarful.seed, usual)
  seed_water = jarful.seed - seed_flour
  mix = portion(@flour - seed_flour - jarful.flour, @water - seed_water - jarful.water)
    else fail Shortage.mix
  Weights {
    seed: portion(seed_flour, seed_water) else fail Shortage.seed,
    feed: portion(jarful.flour, jarful.water) else fail Shortage.feed,
    mix,
  }
}

// The grams between one reading of the baker's scale and the next.
pub type WeighingStep = Int where 1 <= it <= 50

pub spec fn is_in_steps(grams: Int, step: WeighingStep) -> Bool {
  grams >= step and grams % step == 0
}

// It's the nearest multiple of the step, with halves going up, but at least one step.
spec fn rounds_to(grams: Int, rounded: Int, step: WeighingStep) -> Bool {
  is_in_steps(rounded, step)
    and if grams < step { rounded == step } else { -step < 2 * (rounded - grams) <= step }
}

fn round_grams(grams: Size, step: WeighingStep) -> Int {
  claim rounds_to(grams, result, step)

  max((grams + step / 2) / step, 1) * step
}

pub spec fn Weights.round_feeding_of(self, exact: Weights, step: WeighingStep) -> Bool {
  rounds_to(exact.seed.grams(), @seed.grams(), step)
    and rounds_to(exact.feed.flour, @feed.flour, step)
    and rounds_to(exact.feed.water, @feed.water, step)
}

// The mix gets exactly what's left. Where that isn't in whole steps already, rounding it would
// change the recipe's totals. Returns none if some part would come to less than a gram.
pub fn Recipe.round_feeding(self, exact: Weights, step: WeighingStep, usual: Feeding) -> Weights? {
  claim if result is some(weights) {
    weights.adds_up_to(self) and weights.round_feeding_of(exact, step)
  }

  jarful = Jarful {
    seed: round_grams(exact.seed.grams(), step),
    flour: round_grams(exact.feed.flour, step),
    water: round_grams(exact.feed.water, step),
  }

  @weigh_around(jarful, usual) catch Shortage(_) { return none }
}
