// The reasons that a request can be impossible. Each function that returns one is proved to do so
// only when no valid plan fits the choices, however its evidence was found.
pub module

part proofs/obstacles

import ./choices { Choice, covers, is_marked, solves }
import ./roster { Roster }
import ./rules { goes, panel_size, workload }

pub type Obstacle = | too_few_judges(Shortage)

// Together these booths need more visits than the limits and conflicts allow them.
pub data Shortage { booths: List<Text>, needed: i128, available: Int }

internal spec fn is_hopeless(roster: Roster, choices: [List<Choice>]) -> Bool {
  every visits: List<List<Bool>> { not solves(roster, choices, visits) }
}

// Counts the visits that the flagged booths need and the most that they could get.
internal fn shortage(roster: Roster, choices: [List<Choice>], is_short: [Bool]) -> Obstacle? {
  proved require covers(roster, choices) and is_short.size == roster.booths.size
  claim if result is not none { is_hopeless(roster, choices) }

  var needed: i128 = 0
  for b, booth in roster.booths {
    invariant needed == range_list(0, b).sum(n => demand(roster, is_short, n))

    if is_short[b] { needed += booth.judges_needed }
  }

  var available = 0
  for judge in 0..roster.judges.size {
    invariant available == range_list(0, judge).sum(n => supply(roster, choices, is_short, n))

    available += visits_available(roster, choices, is_short, judge)
  }

  if needed <= available { return none }
  prove every visits: List<List<Bool>> { not solves(roster, choices, visits) } by {
    demand_is_supplied(roster, choices, is_short, visits)
  }

  :too_few_judges(Shortage { booths: roster.booth_names(is_short), needed, available })
}

// The most visits that one judge could pay to the flagged booths.
fn visits_available(
  roster: Roster,
  choices: [List<Choice>],
  is_chosen: [Bool],
  judge: Size,
) -> Int {
  proved require covers(roster, choices) and is_chosen.size == roster.booths.size
  claim result == supply(roster, choices, is_chosen, judge)

  var allowed = 0, owed_elsewhere = 0
  for booth, choice in choices[judge] {
    invariant allowed == allowed_among(choices, is_chosen, judge, booth)
    invariant owed_elsewhere == required_outside(choices, is_chosen, judge, booth)

    if is_chosen[booth] and choice != :banned { allowed += 1 }
    if not is_chosen[booth] and choice == :required { owed_elsewhere += 1 }
  }

  min(allowed, roster.judges[judge].limit - owed_elsewhere)
}
