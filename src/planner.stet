// Finds the most forgiving plan for each kind of cold rest.
import parallel
import ./attempt { Draft }
import ./obstacle { Obstacle }
import ./penalty
import ./plan { Plan }
import ./request { Request }
import ./schedule { ColdRest, Windows }
import ./search
import ./widen

// Widening is slow, so only this many of the most promising drafts get it.
const shortlist_size = 8

// Returns the plans best first, or fails with what stood in the way.
pub fn plans(request: Request, cold_rests: [ColdRest]) -> List<Plan> {
  // A plan keeps the rules of its own request, so that has to be the baker's.
  claim if succeeds {
    not result.is_empty() and every plan in result { plan.request == request }
  }

  var found = List<Plan>(), obstacle = Obstacle.no_time_to_bake
  for cold_rest in cold_rests {
    findings = search.search(request, cold_rest)
    obstacle = obstacle.or_later(findings.obstacle)
    if best_of(request, findings.drafts) is some(best) { found.push(best) }
  }

  if found.is_empty() { fail obstacle }
  found.sorted_by(penalty_of)
}

fn best_of(request: Request, drafts: [Draft]) -> Plan? {
  proved require every draft in drafts { draft.is_sound(request) }
  claim if result is some(plan) { plan.request == request } else { drafts.is_empty() }

  var shortlist = List<Plan>()
  for draft in drafts.first_items(shortlist_size) {
    shortlist.push(accept(request, draft) else never)
  }

  parallel.map(shortlist, exact => widen.widen(exact)).min_by(penalty_of)
}

fn accept(request: Request, draft: Draft) -> Plan? {
  proved require draft.is_sound(request)

  // The search never drafts a plan that's refused.
  claim result is some(plan) and plan.request == request

  Plan.of(request, draft.method, Windows.exactly(draft.times))
}

fn penalty_of(plan: Plan) -> Int {
  middle = plan.windows.middle()
  penalty.of_method(plan.batch.method)
    + penalty.of_forecast(plan.batch.forecast(middle))
    + penalty.of_folds(middle)
    + plan.batch.routine.tasks_left().sum(task => penalty.of_window(task, plan.windows.width(task)))
}
