// What the baker asks for.
import ./clock { Minute, Period }
import ./diary { Diary }
import ./kitchen { Kitchen }
import ./recipe { Count, Recipe }
import ./starter { Starter }
import ./thermometer { Scale }

pub data Request {
  recipe: Recipe,
  oven_loads: Count,
  starter: Starter,
  kitchen: Kitchen,
  scale: Scale,
  diary: Diary,
  start: Minute,  // Nothing is done before this.
  ready: Period,  // The bread becomes cool enough to cut in this period, or just as it ends.
}
