// What the baker is told when a bake is in trouble: why no plan fits, what they can still do about
// it, and that their starter was spent.
import ./clock { Minute, day }
import ./dough { most_proof, percent }
import ./obstacle { Obstacle }
import ./request { Request }
import ./unattended

pub fn refusal(request: Request, obstacle: Obstacle) -> Text {
  if not request.done.has(:feed) { return fresh_refusal(request, obstacle) }
  if request.ready.to <= request.start { return "`ready` has passed, so check `start`." }
  limit = unattended.overproofs_at(request)
  var text: Text = if limit is some(at) and at <= request.start {
    "The dough has already overproofed. Begin a new bake, without the `did` lines."
  } else if obstacle is :no_time_to_rise and unattended.is_short_in_the_fridge(request) {
    "{replan_advice(obstacle)} {counter_advice}"
  } else {
    replan_advice(obstacle)
  }

  if starter_warning(request) is some(warning) { text.add(" {warning}") }
  if limit is some(at) {
    time = when(at, request.start)
    text.add(" Left where it is, the dough passes {most_proof / percent}% proof at {time}.")
  }

  text
}

// A weekday alone could be taken for one that has gone by.
fn when(at: Minute, start: Minute) -> Text {
  if at - start < day { return clock.show(at) }
  "{clock.show(at)}, which is {clock.show_hours(at - start)} after `start`"
}

fn fresh_refusal(request: Request, obstacle: Obstacle) -> Text {
  if obstacle is :unweighable and request.weigh_to is some(step) {
    return "The recipe has too little flour or water to build a starter in steps of {step} g."
  }

  fresh_advice(obstacle)
}

table fresh_advice(obstacle: Obstacle) -> Str {
  :no_time_to_bake => "You aren't free for long enough to preheat and bake. Try a wider `ready`."
  :unweighable     => "The recipe has too little flour or water to build a starter in whole grams."
  :no_ripe_starter => "The starter can't be ripe when you're free to mix. Try an earlier `start`."
  :no_time_to_rise => "The dough can't rise in time. Try an earlier `start` or a warmer spot."
  :overproofs      => "Any dough that rose in time would overproof. Free some hours, or keep it colder."
}

// It's too late to begin sooner. Nor is a warmer or a colder spot suggested, since changing the
// file's temperatures would change the forecast for the hours that have gone by.
table replan_advice(obstacle: Obstacle) -> Str {
  :no_time_to_bake or :unweighable => fresh_advice(obstacle)
  :no_ripe_starter                 => "The starter isn't ripe when you're free to mix. Free some hours or try a later `ready`, or if it's past its peak, feed it again and change the `did feed` line."
  :no_time_to_rise                 => "There isn't time for the dough to rise and for the tasks that are left. Try a later `ready`, or free some hours."
  :overproofs                      => "The dough would overproof before it could be baked. Free some hours, bring `ready` forward, or begin a new bake."
}

// The one exception. More time is little help to a dough that was chilled too soon.
const counter_advice =
  "It would rise faster on the counter, but no plan covers that, so you'd have to watch it."

// The model doesn't weaken a spent starter, so a timetable or a refusal has to say so.
pub fn starter_warning(request: Request) -> Str? {
  if not unattended.had_spent_starter(request) { return none }
  "The starter was past its peak at the mix, so the dough may rise more slowly than forecast."
}
