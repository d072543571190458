// The reasons that a request can be impossible. Each function that returns one is proved to do so
// only when no valid plan fits the choices, however its evidence was found. The choices already
// hold the done visits, so only the claims read `done`.
pub module

part explanations, proofs/obstacles, proofs/overlap, proofs/panels

import graph
import ./choices {
  Choice, covers, is_as_requested, is_marked, required_draft, required_panel, solves,
}
import ./groups { Groups }
import ./roster { Roster }
import ./rules {
  all_reach, are_linked, goes, has_no_visit, is_possible, is_working, panel_size, reaches, workload,
  Chain, reaches_with_more,
}

pub type Obstacle =
  | too_few_judges(Shortage)
  | cut_off(List<Text>)  // No judge can visit both one of these booths and any other.
  | too_little_overlap(Overlap)
  // Every way to staff the booths leaves separate panels, as a complete search, `is_team_overfull`
  // or `has_too_few_visits_left` showed. These are the panels of the closest attempt.
  | always_split(List<Panel>)

// Together these booths need more visits than the limits, conflicts and done visits allow them.
pub data Shortage { booths: List<Text>, needed: i128, available: Int }

// The booths can link only so many judges, and no team of that size can make all the visits.
pub data Overlap { linkable: Int, needed: Int, available: Int }

// Judges who are linked to each other and to nobody else, and the booths that they visit.
pub data Panel { judges: List<Text>, booths: List<Text> }

internal spec fn is_hopeless(roster: Roster, choices: [List<Choice>]) -> Bool {
  every visits: List<List<Bool>> { not solves(roster, choices, visits) }
}

// Counts the visits that the flagged booths need and the most that they could get.
internal fn shortage(
  roster: Roster,
  choices: [List<Choice>],
  is_short: [Bool],
  done: [List<Bool>] = [],
) -> Obstacle? {
  proved require covers(roster, choices) and is_short.size == roster.booths.size
  claim if result is not none { is_hopeless(roster, choices) }
  claim if result is some(obstacle) and is_as_requested(roster, done, choices) {
    obstacle is :too_few_judges(found) and is_true_shortage(roster, found, done)
  }

  var needed: i128 = 0
  for b, booth in roster.booths {
    if is_short[b] { needed += booth.judges_needed }
  }

  var available = 0
  for judge in 0..roster.judges.size {
    invariant available == range_list(0, judge).sum(n => supply(roster, choices, is_short, n))

    available += visits_available(roster, choices, is_short, judge)
  }

  if needed <= available { return none }
  prove every visits: List<List<Bool>> { not solves(roster, choices, visits) } by {
    demand_is_supplied(roster, choices, is_short, visits)
  }

  booths = roster.booth_names(is_short)
  proof supply_is_room(roster, done, choices, is_short, booths)
  :too_few_judges(Shortage { booths, needed, available })
}

// The most visits that one judge could pay to the flagged booths.
fn visits_available(
  roster: Roster,
  choices: [List<Choice>],
  is_chosen: [Bool],
  judge: Size,
) -> Int {
  proved require covers(roster, choices) and is_chosen.size == roster.booths.size
  claim result == supply(roster, choices, is_chosen, judge)

  var allowed = 0, owed_elsewhere = 0
  for booth, choice in choices[judge] {
    invariant allowed == allowed_among(choices, is_chosen, judge, booth)

    if is_chosen[booth] and choice != :banned { allowed += 1 }
    if not is_chosen[booth] and choice == :required { owed_elsewhere += 1 }
  }

  min(allowed, roster.judges[judge].limit - owed_elsewhere)
}

// Looks for booths that no judge can tie to the rest.
internal fn division(
  roster: Roster,
  choices: [List<Choice>],
  done: [List<Bool>] = [],
) -> Obstacle? {
  proved require covers(roster, choices)
  claim if result is not none { is_hopeless(roster, choices) }
  claim if result is some(obstacle) and is_as_requested(roster, done, choices) {
    obstacle is :cut_off(names) and is_truly_cut_off(roster, names, done)
  }

  is_inside = smallest_island(roster, choices)
  inside = try is_inside.find(true)
  outside = try is_inside.find(false)
  for judge in 0..roster.judges.size {
    if can_straddle(roster, choices, is_inside, judge) { return none }
  }

  prove every visits: List<List<Bool>> { not solves(roster, choices, visits) } by {
    sides_stay_apart(roster, choices, is_inside, visits, inside, outside)
  }

  :cut_off(roster.booth_names(is_inside))
}

// Joins the booths that could share a judge, and flags the smallest of the sets that result.
fn smallest_island(roster: Roster, choices: [List<Choice>]) -> List<Bool> {
  claim result.size == roster.booths.size

  var islands = graph.UnionFind.new()
  for judge, row in choices {
    if roster.judges[judge].limit < 2 { continue }
    first = row.find_where(choice => choice != :banned) else continue
    for booth, choice in row {
      if choice != :banned { _ = islands.union(first, booth) }
    }
  }

  labels = islands.labels(roster.booths.size)
  var sizes = List.filled(labels.size, 0)
  for label in labels { sizes[label] += 1 }
  smallest = labels.min_by(label => sizes[label])
  List.filled_by(roster.booths.size, booth => smallest == labels[booth])
}

// Whether a judge could visit both a flagged booth and one that isn't.
fn can_straddle(roster: Roster, choices: [List<Choice>], is_inside: [Bool], judge: Size) -> Bool {
  proved require covers(roster, choices) and is_inside.size == roster.booths.size
  claim result == straddles(roster, choices, is_inside, judge)

  roster.judges[judge].limit >= 2
    and (any booth, choice in choices[judge] { choice != :banned and is_inside[booth] })
    and (any booth, choice in choices[judge] { choice != :banned and not is_inside[booth] })
}

// No linked plan has more working judges than this. One judge starts the comparison graph, and a
// booth of n judges adds at most n - 1 to it.
//
// The sum is only sure to fit once a shortage has been ruled out.
internal fn linkable_judges(roster: Roster) -> Int {
  claim result == most_linkable(roster) and result >= 1

  var total = 1
  for booth in roster.booths { total += booth.judges_needed - 1 }

  total
}

// The most booths that each judge could visit.
fn capacities(roster: Roster, choices: [List<Choice>], everywhere: [Bool]) -> List<Int> {
  proved require covers(roster, choices) and everywhere.size == roster.booths.size
  claim result.size == roster.judges.size
  claim every judge, capacity in result { capacity == supply(roster, choices, everywhere, judge) }

  List.filled_by(roster.judges.size, judge => visits_available(roster, choices, everywhere, judge))
}

// Checks whether the judges with the most room, up to as many as can be linked, have enough.
internal fn thin_overlap(
  roster: Roster,
  choices: [List<Choice>],
  done: [List<Bool>] = [],
) -> Obstacle? {
  proved require covers(roster, choices)
  claim if result is not none { is_hopeless(roster, choices) }
  claim if result is some(obstacle) and is_as_requested(roster, done, choices) {
    obstacle is :too_little_overlap(found) and is_true_overlap(roster, found, done)
  }

  linkable = linkable_judges(roster)
  if roster.judges.size <= linkable { return none }
  available = team_room(roster, choices, List.filled(roster.judges.size, false), done)
  needed = linkable - 1 + roster.booths.size
  if needed <= available { return none }
  :too_little_overlap(Overlap { linkable, needed, available })
}

// Whether a team that can be linked has too little room, once the judges with required visits have
// their places in it. Those who left early take up a place each, however little they did.
internal fn is_team_overfull(roster: Roster, choices: [List<Choice>]) -> Bool {
  proved require covers(roster, choices)
  claim if result { is_hopeless(roster, choices) }

  linkable = linkable_judges(roster)
  if roster.judges.size <= linkable { return false }
  must_work = choices.map(row => row.has(:required))
  team_room(roster, choices, must_work) < linkable - 1 + roster.booths.size
}

// The most visits that a team could make which is small enough to link, and has the flagged judges
// in it.
fn team_room(
  roster: Roster,
  choices: [List<Choice>],
  must_work: [Bool],
  done: [List<Bool>] = [],
) -> Int {
  proved require covers(roster, choices) and most_linkable(roster) < roster.judges.size
  proved require must_work.size == roster.judges.size and every j, is_flagged in must_work {
    if is_flagged { choices[j].has(:required) }
  }

  claim if result < most_linkable(roster) - 1 + roster.booths.size { is_hopeless(roster, choices) }
  claim if not must_work.has(true) and is_as_requested(roster, done, choices) {
    is_sum_of_largest(
      result,
      most_linkable(roster),
      range_list(0, roster.judges.size).map(j => room_of(roster, done, j)),
    )
  }

  linkable = linkable_judges(roster)
  everywhere = List.filled(roster.booths.size, true)
  room = capacities(roster, choices, everywhere)

  // This adds up the team's capacities, as the least of the unflagged ones plus what each has over
  // it. In that form it's an upper bound whatever `least` is, which is what rules out a plan. With
  // no place left for an unflagged judge, all the room there is serves to leave them out, and to
  // rule out a team that's too large.
  others = List.filled_by(room.size, j => j).filter(j => not must_work[j]).map(j => room[j])
  prove if not must_work.has(true) { others == room }
  ascending = others.sorted()
  least = max(ascending.get(room.size - linkable) else room.sum(), 0)
  var available = linkable * least
  for judge, capacity in room {
    invariant available
      == linkable * least
        + range_list(0, judge).sum(j => excess(roster, choices, everywhere, must_work, least, j))

    if capacity > least or must_work[judge] { available += capacity - least }
  }

  prove every visits: List<List<Bool>> {
    if solves(roster, choices, visits) { linkable - 1 + roster.booths.size <= available }
  } by {
    linked_team_meets_demand(roster, choices, everywhere, must_work, visits, least)
  }

  prove if not must_work.has(true) and is_as_requested(roster, done, choices) {
    is_sum_of_largest(
      available,
      linkable,
      range_list(0, roster.judges.size).map(j => room_of(roster, done, j)),
    )
  } by {
    supply_is_whole_room(roster, done, choices, everywhere)
    prove room == range_list(0, roster.judges.size).map(j => room_of(roster, done, j))
    prove least == ascending[room.size - linkable]
    prove available == linkable * least + room.sum(capacity => max(capacity - least, 0))
    largest_are_least_plus_excess(room, ascending, linkable, least)
  }

  available
}

// Whether the required visits form more panels than the other visits can join, at two to a visit. A
// booth with no required visit is a panel by itself.
internal fn has_too_few_visits_left(roster: Roster, choices: [List<Choice>]) -> Bool {
  proved require covers(roster, choices)
  claim if result { is_hopeless(roster, choices) }

  var left = 0
  for b, booth in roster.booths {
    invariant left == range_list(0, b).sum(n => vacancies_at(roster, choices, n))

    left += booth.judges_needed - choices.count(row => row[b] == :required)
  }

  panels = Groups.of(required_draft(roster, choices))
  if left >= panels.all.size - 1 { return false }
  prove every visits: List<List<Bool>> { not solves(roster, choices, visits) } by {
    panels_are_few(roster, choices, panels, visits)
  }

  true
}
