test "a task may touch a blocked period, but not overlap it by a minute" {
  diary = Diary { blocked: [Period { from: 600, to: 720 }] }
  expect diary.is_free(580, 600) and diary.is_free(720, 740)
  expect not diary.is_free(581, 601) and not diary.is_free(719, 739)
  expect not diary.is_free(500, 800)
}

test "Sunday night's sleep runs into every Monday morning" {
  diary = Diary { blocked: [Period { from: week - 60, to: week + 420 }] }
  monday = each(0, week)
  expect not diary.is_free(monday + 180, monday + 200)
  expect diary.is_free(monday + 420, monday + 440)
}

test "a diary agrees with marking off each blocked minute" (
  periods: List<(u8, u8)>,
  from: u8,
  length: u8,
) {
  blocked = periods.map(((start, extra)) => Period { from: start, to: Int(start) + extra + 1 })
  var marked = Set<Int>()
  for period in blocked {
    for minute in period.from..period.to { marked.add(minute) }
  }

  to = Int(from) + length + 1
  expect Diary { blocked }.is_free(from, to) == not marked.any(minute => from <= minute < to)
}
