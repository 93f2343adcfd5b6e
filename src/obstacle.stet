// What stops a search from finding a plan. advice.stet puts it into words.

// They go from the earliest stage of the search to the latest.
pub type Obstacle = no_time_to_bake | unweighable | no_ripe_starter | no_time_to_rise | overproofs

// The search that got furthest has the best reason.
pub fn Obstacle.or_later(self, other: Obstacle) -> Obstacle {
  if Int(other) > Int(self) { other } else { self }
}
