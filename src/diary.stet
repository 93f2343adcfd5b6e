// The hours when the baker is busy or asleep.
import ./clock { Minute, Minutes, Period, week }

// Each period comes round again every week.
pub data Diary { blocked: List<Period> }

pub spec fn Diary.blocks(self, minute: Minute) -> Bool {
  any period in @blocked {
    (minute - period.from).floor_mod(week) < period.to - period.from
  }
}

pub spec fn Diary.spares(self, from: Minute, length: Minutes) -> Bool {
  every minute in from..from + length { not @blocks(minute) }
}

// Whether the baker is free from `from` until just before `to`.
pub fn Diary.is_free(self, from: Minute, to: Minute) -> Bool {
  claim if result {
    every minute in from..to { not @blocks(minute) }
  }

  @blocked.all(period => {
    since_it_began: Minutes = (from - period.from).floor_mod(week)
    since_it_began >= period.length() and since_it_began + (to - from) <= week
  })
}
