// A plan as it's handed out and ticked off: by name, so that it outlasts changes to the roster.
pub module

import ./rules { Assignment, Plan }

// The booths that one judge has visited, and those that they have still to visit.
pub data Round { judge: Text, done: List<Text> = [], to_do: List<Text> = [] }

// Lists every judge's round in the roster's order. A visit is done if it was in the earlier plan.
pub fn rounds_of(plan: Plan, earlier: [Round] = []) -> List<Round> {
  done_by = Map.of(earlier, round => (round.judge, round.done))
  plan.assignments().map(assignment => {
    done = Set.of(done_by.get(assignment.judge) else [])
    Round {
      judge: assignment.judge,
      done: assignment.booths.filter(booth => done.has(booth)),
      to_do: assignment.booths.filter(booth => not done.has(booth)),
    }
  })
}

// What one judge has to be told.
pub data Change { judge: Text, dropped: List<Text> = [], added: List<Text> = [] }

// Lists the judges whose booths differ from the earlier plan's. Judges and booths are in the
// roster's order, followed by those no longer in it, in the earlier plan's.
pub fn changes(plan: Plan, earlier: [Round]) -> List<Change> {
  booths = plan.roster.all_booths
  positions = Map.of_pairs(List.filled_by(booths.size, b => (booths[b].name, b)))
  had = Map.of(earlier, round => (round.judge, round.done + round.to_do))
  staying = Set.of(plan.roster.judges.map(judge => judge.name))
  gone = earlier
    .filter(round => not staying.has(round.judge))
    .map(round => Assignment { judge: round.judge, booths: [] })

  var found = List<Change>()
  for now in plan.assignments() + gone {
    before = had.get(now.judge) else []
    dropped =
      missing_from(now.booths, before).sorted_by(name => positions.get(name) else booths.size)
    added = missing_from(before, now.booths)
    if dropped.is_empty() and added.is_empty() { continue }
    found.push(Change { judge: now.judge, dropped, added })
  }

  found
}

fn missing_from(present: [Text], names: [Text]) -> List<Text> {
  known = Set.of(present)
  names.filter(name => not known.has(name))
}
