// The hours when the baker is busy or asleep.
import ./clock { Minute, Minutes, Period, week }

// Each period comes round again every week.
pub data Diary { blocked: List<Period> }

pub spec fn Diary.blocks(self, minute: Minute) -> Bool {
  any period in @blocked { covers(period, minute) }
}

spec fn covers(period: Period, minute: Minute) -> Bool {
  (minute - period.from).floor_mod(week) < period.to - period.from
}

pub spec fn Diary.spares(self, from: Minute, length: Minutes) -> Bool {
  every minute in from..from + length { not @blocks(minute) }
}

// Whether the baker is free from `from` until just before `to`.
pub fn Diary.is_free(self, from: Minute, to: Minute) -> Bool {
  claim if from < to { result == @spares(from, to - from) }

  @blocked.all(period => misses(period, from, to))
}

fn misses(period: Period, from: Minute, to: Minute) -> Bool {
  claim if from < to {
    result == every minute in from..to { not covers(period, minute) }
  }

  since_it_began: Minutes = (from - period.from).floor_mod(week)

  // If it's in the way, it's there at `from` or else when it next begins.
  prove covers(period, from) == (since_it_began < period.to - period.from)
  prove covers(period, from + week - since_it_began)

  since_it_began >= period.length() and since_it_began + (to - from) <= week
}
