// What a mixed dough does if the baker does nothing more to it.
import ./clock { Minute, week }
import ./dough { step_minutes }
import ./forecast { Batch, Method, is_ready_to_shape, least_proof }
import ./request { Request }
import ./schedule { ColdRest, Times }
import ./starter

// The tasks that aren't done are put off until a week after `start`.
fn left_alone(request: Request) -> (Batch, Times)? {
  water = try request.done.water
  cold_rest = ColdRest.all.first_where(each => request.done.allows(each))
    else panic("what's done is how some order begins")
  batch = Batch.of(request, Method { build: none, water, cold_rest })
    else panic("the feeding's weights were checked when they were read")
  (batch, Times.all_at(request.start + week).with_done(request.done))
}

pub fn has_risen(request: Request) -> Bool {
  (batch, times) = left_alone(request) else return false
  is_ready_to_shape(batch.dough_at(times, request.start))
}

// Whether it's in the fridge at `start`, and hasn't yet risen enough for its next task.
pub fn is_short_in_the_fridge(request: Request) -> Bool {
  (batch, times) = left_alone(request) else return false
  dough = batch.dough_at(times, request.start)
  match (request.done.at(:chill), request.done.at(:shape)) {
    (none, _) => false
    (some(_), none) => not is_ready_to_shape(dough)
    (some(chill), some(shape)) => shape < chill and dough.proof < least_proof
  }
}

// The model doesn't weaken a spent starter, so the baker has to be told.
pub fn starter_warning(request: Request) -> Str? {
  (batch, times) = try left_alone(request)
  if not starter.is_past_its_peak(batch.starter_at(times, times.mix)) { return none }
  "The starter was past its peak at the mix, so the dough may rise more slowly than forecast."
}

// The first five-minute mark at which it's overproofed, unless that's over a week after `start`.
pub fn overproofs_at(request: Request) -> Minute? {
  (batch, times) = try left_alone(request)
  var dough = batch.dough_at(times, times.mix), now = times.mix
  for mark in times.mix.round_up(step_minutes)..=request.start + week by step_minutes {
    dough = batch.ferment(dough, times, now, mark)
    now = mark
    if dough.is_overproofed() { return mark }
  }

  none
}
