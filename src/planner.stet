// Checks the schedule's steps before anyone sees them.
import ./model { State, Step }
import ./mounts
import ./schedule

// Returns the shortest list of legal steps that turns `start` into `goal`.
pub fn plan(start: State, goal: State) -> List<Step> {
  proved require model.is_sound(SpecMap.of(start)), model.is_sound(SpecMap.of(goal))
  proved require model.have_same_mounts(start, goal)
  claim model.leads_to(SpecMap.of(start), result, SpecMap.of(goal))
  claim if start == goal { result.is_empty() }

  if start == goal { return [] }
  steps = schedule.propose(start, goal)
  if not mounts.reaches(start, steps, goal) { panic("the steps don't give the desired state") }
  steps
}
