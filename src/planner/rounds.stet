// A plan as it's handed out and ticked off: by name, so that it outlasts changes to the roster.
pub module

import ./rules { Plan }

// The booths that one judge has visited, and those that they have still to visit.
pub data Round { judge: Text, done: List<Text> = [], to_do: List<Text> = [] }

// Lists every judge's round in the roster's order. A visit is done if it was in the earlier plan.
pub fn rounds_of(plan: Plan, earlier: [Round] = []) -> List<Round> {
  done_by = Map.of(earlier, round => (round.judge, round.done))
  plan.assignments().map(assignment => {
    done = Set.of(done_by.get(assignment.judge) else [])
    Round {
      judge: assignment.judge,
      done: assignment.booths.filter(booth => done.has(booth)),
      to_do: assignment.booths.filter(booth => not done.has(booth)),
    }
  })
}
