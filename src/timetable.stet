// Words a plan for the baker.
import unicode
import ./advice
import ./clock { show_hours }
import ./dough { most_proof, percent }
import ./forecast { is_ready_to_shape, least_rise }
import ./plan { Plan }
import ./schedule { Task, minutes_per_load, preheat_minutes }

pub fn show(plan: Plan) -> Text {
  [headline(plan), tasks(plan), outlook(plan), totals(plan)].join("\n")
}

pub fn alternatives(plans: [Plan]) -> Text {
  var text = "Other plans that fit, by their --cold-rest:\n"
  for plan in plans {
    text.add("  {plan.batch.method.cold_rest.name.pad_end(6)}  {summary(plan)}\n")
  }

  text
}

fn headline(plan: Plan) -> Text {
  until_cool = plan.batch.routine.gap(:bake)
  ready =
    clock.show_range(plan.windows.earliest.bake + until_cool, plan.windows.latest.bake + until_cool)
  loaves = plan.request.recipe.loaves.with_noun("loaf", "loaves")
  var text = "{loaves}, ready to cut {ready}\n{summary(plan)}\n"
  if advice.starter_warning(plan.request) is some(warning) { text.add("{warning}\n") }
  text
}

fn summary(plan: Plan) -> Text {
  method = plan.batch.method
  times = plan.windows.middle()
  cold_rest = match method.cold_rest {
    :skip => "no cold rest"
    :shaped =>
      "{show_hours(times.bake + preheat_minutes - times.chill)} in the fridge after shaping"
    :bulk => "{show_hours(times.shape - times.chill)} in the fridge before shaping"
  }

  "{share(plan)}% starter, water at {plan.request.scale.show(method.water)}, {cold_rest}"
}

// The share that was chosen. If the feeding is rounded or done, it's the nearest whole percent,
// with halves rounded up.
fn share(plan: Plan) -> Int {
  if plan.batch.method.build is some(build) and plan.request.weigh_to is none { return build.share }
  flour = plan.request.recipe.flour
  (200 * plan.batch.weights.starter_grams() + flour) / (2 * flour)
}

fn tasks(plan: Plan) -> Text {
  claim before instructions(_, task) { not plan.request.done.has(task) }

  var rows = List<List<Text>>()
  for task in plan.batch.routine.tasks() {
    window = clock.show_range(plan.windows.earliest.at(task), plan.windows.latest.at(task))
    if plan.request.done.has(task) {
      rows.push([window, "{task.title} (done)"])
      continue
    }

    rows.push([window, "{task.title} ({plan.batch.routine.minutes(task)} min)"])
    for line in instructions(plan, task) { rows.push(["", "  {line}"]) }
  }

  tight = plan.batch.routine.tasks_left().filter(task => plan.windows.width(task) < 15)
  warning = if tight.is_empty() {
    ""
  } else {
    "Be on time for: {tight.map(task => task.title).join(", ")}.\n"
  }

  "Start each task at any time in its window.\n{warning}\n{unicode.format_table(rows, [])}"
}

fn instructions(plan: Plan, task: Task) -> List<Text> {
  weights = plan.batch.weights
  recipe = plan.request.recipe
  match task {
    :feed => [
      "{weights.seed.grams()} g starter, {weights.feed.flour} g flour, {weights.feed.water} g water at room temperature",
    ]
    :mix => [
      "all {weights.starter_grams()} g of the fed starter, {weights.mix.flour} g flour, {recipe.salt} g salt,",
      "{weights.mix.water} g water at {plan.request.scale.show(plan.batch.method.water)}",
    ]
    :first_fold | :second_fold => folding_instructions(plan, task)
    :chill => []
    :shape => shaping_instructions(plan)
    :bake => baking_instructions(plan)
  }
}

// Folding a dough that has risen would knock the gas out.
fn folding_instructions(plan: Plan, fold: Task) -> List<Text> {
  times = plan.windows.middle()
  has_risen = is_ready_to_shape(plan.batch.dough_at(times, times.at(fold)))
  if has_risen {
    ["skip this if the dough has already risen by {least_rise / percent}%"]
  } else {
    []
  }
}

fn shaping_instructions(plan: Plan) -> List<Text> {
  rise = plan.batch.forecast(plan.windows.middle()).at_shaping.gas / percent
  cold = if plan.batch.method.cold_rest is :bulk { " straight from the fridge" } else { "" }
  [
    "it should have risen by about {(rise + 2) / 5 * 5}%",
    "shape it{cold}, and leave it on the counter",
  ]
}

fn baking_instructions(plan: Plan) -> List<Text> {
  loads = plan.batch.routine.oven_loads
  batches = if loads == 1 { "for" } else { "{loads} loads of" }
  var lines: List<Text> = [
    "preheat for {preheat_minutes} min, then bake {batches} {minutes_per_load} min",
  ]
  if plan.batch.method.cold_rest is :shaped {
    lines.push("keep each loaf in the fridge until it goes in")
  }

  lines + ["let the bread cool for {show_hours(Task.bake.wait)}"]
}

fn outlook(plan: Plan) -> Text {
  loaf = plan.batch.forecast(plan.windows.middle()).last_load
  worst = plan.batch.worst_case(plan.windows)
  """
    At the oven it should be {loaf.proof / percent}% proofed, with a pH of {loaf.ph().to_fixed(1)}. No choice of times
    in these windows takes it past {worst.proof.ceil_div(percent)}%, and over {most_proof / percent}% is overproofed.

    """
}

fn totals(plan: Plan) -> Text {
  claim before grams_row(name, flour, water) {
    if name == "Total" {
      flour == plan.request.recipe.flour and water == plan.request.recipe.water
    }
  }

  weights = plan.batch.weights
  rows: List<List<Text>> = [
    ["", "Flour", "Water"],
    grams_row("Old starter", weights.seed.flour, weights.seed.water),
    grams_row("Feeding", weights.feed.flour, weights.feed.water),
    grams_row("Mix", weights.mix.flour, weights.mix.water),
    grams_row("Total", weights.total_flour(), weights.total_water()),
  ]
  unicode.format_table(rows, [:left, :right, :right])
}

fn grams_row(name: Str, flour: Int, water: Int) -> List<Text> { [name, "{flour} g", "{water} g"] }
