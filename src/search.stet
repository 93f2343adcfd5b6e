// Looks for good bread with one kind of cold rest, by making an attempt from each mixing time. It
// tries harder, and more slowly, only while it has found nothing.
import ./attempt { Draft }
import ./clock { Minutes, hour }
import ./feedings
import ./grid { Grid }
import ./obstacle { Obstacle }
import ./openings { Openings }
import ./request { Request }
import ./schedule { ColdRest }

// Longer waits make the search slow, so they're only tried when nothing else fits.
const usual_patience = 48 * hour

// The best draft for each mixing time, best first. The obstacle matters only if there are none.
pub data Findings { drafts: List<Draft>, obstacle: Obstacle }

pub fn search(request: Request, cold_rest: ColdRest) -> Findings {
  claim every draft in result.drafts { draft.is_sound(request) }

  openings = Openings(request, request.routine(cold_rest))
  if openings.next(:bake, openings.start) is none {
    return Findings { drafts: [], obstacle: :no_time_to_bake }
  }

  if not feedings.can_weigh(openings) { return Findings { drafts: [], obstacle: :unweighable } }
  var findings = search_within(openings, usual_patience, :usual)
  available = request.ready.to - request.beginning()
  if findings.drafts.is_empty() and available > usual_patience {
    findings = search_within(openings, available, :usual)
  }

  // The last resort skips hopeless doughs, so it doesn't learn what the obstacle is.
  if findings.drafts.is_empty() and request.done.has(:feed) {
    last_resort = grid.last_resort(openings, attempt.water_choices(request))
    findings.drafts = search_within(openings, available, last_resort).drafts
  }

  findings
}

// Neither the starter nor the dough waits longer than `patience` for its next task.
fn search_within(openings: Openings, patience: Minutes, grid: Grid) -> Findings {
  proved require openings.routine == openings.request.routine(openings.routine.cold_rest)
  claim every draft in result.drafts { draft.is_sound(openings.request) }

  outcomes = attempt.from_each_mix(openings, patience, grid)
  var obstacle = Obstacle.no_ripe_starter
  for outcome in outcomes { obstacle = obstacle.or_later(outcome.obstacle) }
  drafts = outcomes.filter_map(outcome => outcome.best)
  Findings { drafts: drafts.sorted_by(draft => draft.penalty), obstacle }
}
