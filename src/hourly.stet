// Shows what the dough should be doing each hour, so that the baker can hold the real one to it.
import unicode
import ./clock { Minute, hour }
import ./dough { percent }
import ./plan { Plan }

pub fn show(plan: Plan) -> Text {
  times = plan.windows.middle()
  oven = plan.batch.last_load(times)
  var moments: List<(Minute, Text)> = [(times.mix, "mix"), (times.shape, "shape"), (oven, "oven")]
  if plan.batch.method.cold_rest is not :skip { moments.push((times.chill, "fridge")) }
  for at in times.mix.round_up(hour)..oven by hour { moments.push((at, "")) }
  moments.sort_by(moment => moment.0)
  moments.dedup_by(moment => moment.0)

  var rows: List<List<Text>> = [["Mid-window", "", "Dough", "Yeast", "pH", "Proof", "Gas"]]
  for (at, event) in moments {
    state = plan.batch.dough_at(times, at)
    rows.push([
      clock.show(at),
      event,
      plan.request.scale.show(state.temperature),
      "{state.yeast / percent}%",
      state.ph().to_fixed(1),
      "{state.proof / percent}%",
      "{state.gas / percent}%",
      "#".repeat(state.gas / (5 * percent)),
    ])
  }

  unicode.format_table(rows, [:left, :left, :right, :right, :right, :right, :right])
}
