// Forecasts a dough that's already mixed from the `did` lines alone, with no plan: how its starter
// was at the mix, how it is at `start`, and what it does if the baker does nothing more to it.
import ./clock { Minute, week }
import ./dough { step_minutes }
import ./forecast { Batch, Method, is_ready_to_shape, least_proof }
import ./request { Request }
import ./schedule { ColdRest, Times }
import ./starter

// Returns none if it isn't mixed.
fn left_alone(request: Request) -> (Batch, Times)? {
  water = try request.done.water
  cold_rest = ColdRest.all.first_where(each => request.done.allows(each))
    else panic("what's done is how some order begins")
  batch = Batch.of(request, Method { build: none, water, cold_rest })
    else panic("the feeding's weights were checked when they were read")
  (batch, request.parked_times())
}

pub fn has_risen(request: Request) -> Bool {
  (batch, times) = left_alone(request) else return false
  is_ready_to_shape(batch.dough_at(times, request.start))
}

// Whether it's in the fridge at `start`, and hasn't yet risen enough for its next task.
pub fn is_short_in_the_fridge(request: Request) -> Bool {
  (batch, times) = left_alone(request) else return false
  dough = batch.dough_at(times, request.start)
  match (request.done.at(:chill), request.done.at(:shape)) {
    (none, _) => false
    (some(_), none) => not is_ready_to_shape(dough)
    (some(chill), some(shape)) => shape < chill and dough.proof < least_proof
  }
}

pub fn had_spent_starter(request: Request) -> Bool {
  (batch, times) = left_alone(request) else return false
  starter.is_past_its_peak(batch.starter_at(times, times.mix))
}

// The first five-minute mark at which it's overproofed, unless that's over a week after `start`.
pub fn overproofs_at(request: Request) -> Minute? {
  (batch, times) = try left_alone(request)
  var dough = batch.dough_at(times, times.mix), now = times.mix
  for mark in times.mix.round_up(step_minutes)..=request.start + week by step_minutes {
    dough = batch.ferment(dough, times, now, mark)
    now = mark
    if dough.is_overproofed() { return mark }
  }

  none
}
