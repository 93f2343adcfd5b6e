// Picks the feedings that have the starter ripe for a mix, for the search to try.
import ./clock { Minute, Minutes }
import ./dough { Dough, Temperature, step_minutes }
import ./forecast { Batch, Method }
import ./openings { Openings }
import ./penalty
import ./recipe { Build, Dilution, Share }
import ./request { Request }
import ./schedule { Routine, Times }
import ./starter

// The usual shares come first, since a good draft lets the search skip worse ones.
const shares: [Share; 7] = [20, 15, 25, 10, 30, 5, 40]
const dilutions: [Dilution; 4] = [3, 5, 11, 21]  // From 1:1:1 to 1:10:10.

// The mix's water makes no difference to the starter, so this stands in until one is chosen.
const any_water: Temperature = 24_000

// `jar` is the starter at the mix. The tasks after that are done or parked.
pub data Fed { method: Method, times: Times, jar: Dough }

// Whether there's any feeding to try, leaving aside the times.
pub fn can_weigh(openings: Openings) -> Bool {
  if openings.request.done.has(:feed) { return batch_for(openings, none) is not none }
  shares.any(share => {
    dilutions.any(dilution => batch_for(openings, Build { share, dilution }) is not none)
  })
}

// The best feeding for each share, or else the one that's done. The starter waits no longer than
// `patience` after one that's still to come.
pub fn choices(openings: Openings, mix: Minute, patience: Minutes) -> List<Fed> {
  proved require can_start_from(openings, mix)
  claim every fed in result { fed.leads_to(mix, openings.request, openings.routine) }

  if not openings.request.done.has(:feed) {
    return shares.filter_map(share => best_with(share, openings, mix, patience))
  }

  batch = batch_for(openings, none) else return []
  if as_done(openings.request, batch, mix) is some(fed) { [fed] } else { [] }
}

// The feeding that's done. Returns none if the starter can't be mixed then.
pub fn as_done(request: Request, batch: Batch, mix: Minute) -> Fed? {
  times = Times { ..request.parked_times(), mix }
  jar = batch.starter_at(times, mix)
  is_ready = request.done.has(:mix)
    or (times.feed + batch.routine.gap(:feed) <= mix and starter.is_ripe(jar))
  if is_ready { Fed { method: batch.method, times, jar } } else { none }
}

// The feeding that has the starter nearest its peak at the mix, with room for a window.
fn best_with(share: Share, openings: Openings, mix: Minute, patience: Minutes) -> Fed? {
  proved require can_start_from(openings, mix) and not openings.request.done.has(:feed)
  claim if result is some(fed) { fed.leads_to(mix, openings.request, openings.routine) }

  parked = openings.request.parked_times()
  var ripe = List<Fed>()
  for dilution in dilutions {
    invariant every fed in ripe { fed.leads_to(mix, openings.request, openings.routine) }

    batch = batch_for(openings, Build { share, dilution }) else continue
    for age in openings.routine.gap(:feed)..=patience by step_minutes {
      feed = mix - age
      if not openings.is_worth_trying(:feed, feed) { continue }
      times = Times { ..parked, feed, mix }
      jar = batch.starter_at(times, mix)
      if starter.is_past_its_peak(jar) { break }
      if starter.is_ripe(jar) { ripe.push(Fed { method: batch.method, times, jar }) }
    }
  }

  ripe.min_by(fed => {
    leeway = openings.leeway(:feed, fed.times.feed) else panic("the feeding fits")
    penalty.of_starter(fed.jar) + penalty.of_window(:feed, leeway.earlier + leeway.later)
  })
}

fn batch_for(openings: Openings, build: Build?) -> Batch? {
  (request, cold_rest) = (openings.request, openings.routine.cold_rest)
  Batch.of(request, Method { build, water: request.done.water else any_water, cold_rest })
}

// The routine is the request's own, and the mix is at a time that's allowed.
pub spec fn can_start_from(openings: Openings, mix: Minute) -> Bool {
  (request, routine) = (openings.request, openings.routine)
  routine == request.routine(routine.cold_rest) and request.can_be_at(routine, :mix, mix)
}

// It keeps every rule up to the mix.
pub spec fn Fed.leads_to(self, mix: Minute, request: Request, routine: Routine) -> Bool {
  @method.cold_rest == routine.cold_rest
    and @times == Times { ..request.parked_times(), feed: @times.feed, mix }
    and is_fed_in_time(@times, request, routine)
    and Batch.of(request, @method) is some(batch)
    and can_mix(batch, @times, request)
}

pub spec fn is_fed_in_time(times: Times, request: Request, routine: Routine) -> Bool {
  times.keep(request.done)
    and (request.done.has(:mix) or times.feed + routine.gap(:feed) <= times.mix)
    and request.can_be_at(routine, :feed, times.feed)
}

pub spec fn can_mix(batch: Batch, times: Times, request: Request) -> Bool {
  request.done.has(:mix) or batch.is_ripe_at_mix(times)
}
