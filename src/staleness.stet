// Tells which plans a session has outlived, by when one console first knew of them. This is only
// timing: the heading of election.stet says what makes it safe to drop a plan.
import ./election { Stances }
import ./plan { Plan }

// A plan is stale if every pair connects once it's this old. On quick links, that leaves time for
// every console to hear of the plan, and of any last vote for it, within 5s.
const shelf_life = 3s

data Sighting { plan: Plan, first_seen: Duration, is_stale: Bool = false }

pub type PlanWatch { sightings: List<Sighting> = [] }

pub fn PlanWatch.new() -> PlanWatch { PlanWatch {} }

pub fn PlanWatch.observe(edit self, stances: Stances, is_whole: Bool, now: Duration) {
  for stance in stances {
    if stance.vote is some(vote) and not @sightings.any(seen => seen.plan == vote.plan) {
      @sightings.push(Sighting { plan: vote.plan, first_seen: now })
    }
  }

  for edit seen in @sightings {
    if is_whole and now - seen.first_seen >= shelf_life { seen.is_stale = true }
  }
}

pub fn PlanWatch.is_stale(self, plan: Plan) -> Bool {
  @sightings.any(seen => seen.is_stale and seen.plan == plan)
}
