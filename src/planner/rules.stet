// What makes a plan valid, and the check that every plan has to pass.
//
// Throughout the library, `visits` has a row for each judge, with a flag for each booth.
pub module

part proofs/chains

import ./roster { Roster }

pub spec fn goes(visits: [List<Bool>], judge: Int, booth: Int) -> Bool {
  0 <= judge < visits.size and 0 <= booth < visits[judge].size and visits[judge][booth]
}

pub spec fn has_no_visit(visits: [List<Bool>]) -> Bool {
  every row in visits {
    every is_visited in row { not is_visited }
  }
}

pub spec fn workload(roster: Roster, visits: [List<Bool>], judge: Int) -> Int {
  range_list(0, roster.booths.size).count(booth => goes(visits, judge, booth))
}

pub spec fn panel_size(roster: Roster, visits: [List<Bool>], booth: Int) -> Int {
  range_list(0, roster.judges.size).count(judge => goes(visits, judge, booth))
}

pub spec fn is_working(visits: [List<Bool>], judge: Int) -> Bool {
  0 <= judge < visits.size and any booth in 0..visits[judge].size { goes(visits, judge, booth) }
}

// Two judges are linked when they share a booth.
pub spec fn are_linked(visits: [List<Bool>], one: Int, other: Int) -> Bool {
  0 <= one < visits.size
    and any booth in 0..visits[one].size { goes(visits, one, booth) and goes(visits, other, booth) }
}

// Whether a chain of at most this many links leads from one judge to the other.
pub spec fn reaches(visits: [List<Bool>], from: Int, to: Int, links: Int) -> Bool {
  decreases links

  from == to
    or (links > 0 and any via in 0..visits.size {
      reaches(visits, from, via, links - 1) and are_linked(visits, via, to)
    })
}

pub spec fn all_reach(visits: [List<Bool>], links: Int) -> Bool {
  every from in 0..visits.size {
    every to in 0..visits.size {
      if is_working(visits, from) and is_working(visits, to) { reaches(visits, from, to, links) }
    }
  }
}

pub spec data Chain { links: Int }

pub spec fn is_connected(visits: [List<Bool>]) -> Bool {
  any chain: Chain { all_reach(visits, chain.links) }
}

pub spec fn fits(roster: Roster, visits: [List<Bool>]) -> Bool {
  visits.size == roster.judges.size and every row in visits { row.size == roster.booths.size }
}

pub spec fn avoids_conflicts(roster: Roster, visits: [List<Bool>]) -> Bool {
  every j, judge in roster.judges {
    every b, booth in roster.booths {
      if goes(visits, j, b) { not judge.conflicts.has(booth.name) }
    }
  }
}

pub spec fn keeps_limits(roster: Roster, visits: [List<Bool>]) -> Bool {
  every j, judge in roster.judges { workload(roster, visits, j) <= judge.limit }
}

pub spec fn fills_booths(roster: Roster, visits: [List<Bool>]) -> Bool {
  every b, booth in roster.booths { panel_size(roster, visits, b) == booth.judges_needed }
}

pub spec fn is_valid(roster: Roster, visits: [List<Bool>]) -> Bool {
  fits(roster, visits)
    and avoids_conflicts(roster, visits)
    and keeps_limits(roster, visits)
    and fills_booths(roster, visits)
    and is_connected(visits)
}

pub spec fn keeps_done(roster: Roster, done: [List<Bool>], visits: [List<Bool>]) -> Bool {
  every judge in 0..roster.judges.size {
    every booth in 0..roster.booths.size {
      if goes(done, judge, booth) { goes(visits, judge, booth) }
    }
  }
}

// Whether the visits are a valid plan that has all the done ones.
pub spec fn completes(roster: Roster, done: [List<Bool>], visits: [List<Bool>]) -> Bool {
  is_valid(roster, visits) and keeps_done(roster, done, visits)
}

// Whether the done visits break no conflict, limit or booth's number.
pub spec fn is_valid_start(roster: Roster, done: [List<Bool>]) -> Bool {
  avoids_conflicts(roster, done)
    and keeps_limits(roster, done)
    and every b, booth in roster.booths { panel_size(roster, done, b) <= booth.judges_needed }
}

// Whether a visit is done, or could be made as well as those that are.
pub spec fn is_possible(roster: Roster, done: [List<Bool>], judge: Int, booth: Int) -> Bool {
  0 <= judge < roster.judges.size
    and 0 <= booth < roster.booths.size
    and (goes(done, judge, booth)
      or (not roster.judges[judge].conflicts.has(roster.booths[booth].name)
        and workload(roster, done, judge) < roster.judges[judge].limit
        and panel_size(roster, done, booth) < roster.booths[booth].judges_needed))
}

pub type Plan {
  pub readonly roster: Roster,
  // The columns are the roster's `booths`, which leave out any that's withdrawn.
  pub readonly visits: List<List<Bool>>,
  judged_apart: Judged? = none,  // This is there if a withdrawn booth has a done visit.
}
  // No plan has a conflict, an overworked judge, a booth with the wrong number of judges, or two
  // working judges who can't be compared.
  claim if @judged_apart is some(judged) {
    is_valid(judged.roster, judged.visits) and judged.roster.judges == @roster.judges
  } else {
    is_valid(@roster, @visits)
  }

pub Plan is Equal

// The judged roster, and the visits with a column for each of its booths.
data Judged { roster: Roster, visits: List<List<Bool>> }

// The judged roster, where a withdrawn booth that has a done visit counts like any other.
pub fn Plan.judged(self) -> read Roster {
  if @judged_apart is some(judged) { judged.roster } else { @roster }
}

// Every visit, with a column for each booth of `judged()`.
pub fn Plan.judged_visits(self) -> [List<Bool>] {
  if @judged_apart is some(judged) { judged.visits } else { @visits }
}

// Whether the judged roster and its visits are just `roster` and `visits`.
pub spec fn Plan.is_judged_as_given(self) -> Bool { @judged_apart is none }

pub type BrokenRule = wrong_shape | conflict | over_limit | wrong_panel_size | not_connected

// Every Plan starts with this check, and `for_roster` only restates one that has passed it. It can
// also vet visits that someone has edited by hand, since it refuses only those that break a rule.
pub fn Plan.new(roster: Roster, visits: [List<Bool>]) -> Plan fails BrokenRule {
  claim succeeds == is_valid(roster, visits)
  claim if succeeds {
    result.roster == roster and result.visits == visits and result.is_judged_as_given()
  }

  if visits.size != roster.judges.size or visits.any(row => row.size != roster.booths.size) {
    fail :wrong_shape
  }

  if has_conflict(roster, visits) { fail :conflict }
  if has_overworked_judge(roster, visits) { fail :over_limit }
  if has_wrong_panel(roster, visits) { fail :wrong_panel_size }
  if not links_everyone(roster, visits) { fail :not_connected }
  Plan { roster, visits }
}

// Turns a plan for the judged roster into one for the roster as it was given.
internal fn Plan.for_roster(take self, given: Roster) -> Plan {
  proved require @is_judged_as_given() and given.judges == @roster.judges
  claim result.roster == given
  claim result.judged() == old @roster and result.judged_visits() == old @visits

  Plan { roster: judged, visits, .. } = take self
  columns = List
    .filled_by(judged.booths.size, b => b)
    .filter(b => not given.is_withdrawn(judged.booths[b].name))
  Plan {
    roster: given,
    visits: visits.map(row => columns.map(b => row[b])),
    judged_apart: Judged { roster: judged, visits },
  }
}

fn has_conflict(roster: Roster, visits: [List<Bool>]) -> Bool {
  proved require fits(roster, visits)
  claim result == not avoids_conflicts(roster, visits)

  for j, judge in roster.judges {
    for b, is_conflict in roster.conflicts_of(judge) {
      if is_conflict and visits[j][b] { return true }
    }
  }

  false
}

fn has_overworked_judge(roster: Roster, visits: [List<Bool>]) -> Bool {
  proved require fits(roster, visits)
  claim result == not keeps_limits(roster, visits)

  for j, judge in roster.judges {
    if visits[j].count(is_visited => is_visited) > judge.limit { return true }
  }

  false
}

fn has_wrong_panel(roster: Roster, visits: [List<Bool>]) -> Bool {
  proved require fits(roster, visits)
  claim result == not fills_booths(roster, visits)

  for b, booth in roster.booths {
    if visits.count(row => row[b]) != booth.judges_needed { return true }
  }

  false
}

// Searches outward from the first working judge, and says whether that finds all the others.
fn links_everyone(roster: Roster, visits: [List<Bool>]) -> Bool {
  proved require fits(roster, visits)
  claim result == is_connected(visits)

  first = visits.find_where(row => row.has(true)) else return true
  var is_reached = List.filled(visits.size, false), waiting: List<Int> = [first]
  var is_searched = List.filled(roster.booths.size, false)
  is_reached[first] = true
  spec var links = 0
  while waiting.pop() is some(judge) {
    invariant every j in waiting { 0 <= j < visits.size and is_reached[j] }
    invariant every j in 0..visits.size {
      if is_reached[j] { reaches(visits, first, j, links) }
    }

    invariant is_reached[first] and panels_are_reached(visits, is_searched, is_reached)

    // A judge only stops waiting to have all their booths searched, so nobody in reach is missed.
    invariant every j in 0..visits.size {
      if is_reached[j] { waiting.has(j) or round_is_searched(visits, j, is_searched) }
    }

    spec links += 1
    for booth, is_visited in visits[judge] {
      invariant every b in 0..booth {
        if goes(visits, judge, b) { is_searched[b] }
      }

      invariant every j in 0..visits.size {
        if is_reached[j] and j != judge {
          waiting.has(j) or round_is_searched(visits, j, is_searched)
        }
      }

      if not is_visited or is_searched[booth] { continue }
      spec searched_before = is_searched
      is_searched[booth] = true
      for other, row in visits {
        invariant is_reached[first] and panels_are_reached(visits, searched_before, is_reached)

        if row[booth] and not is_reached[other] {
          // The shared booth adds one link to the chain that reached `judge`.
          prove are_linked(visits, judge, other)
          is_reached[other] = true
          waiting.push(other)
        }
      }
    }
  }

  proof connected_is_all_reached(visits, is_searched, is_reached, first)
  if any judge, row in visits { row.has(true) and not is_reached[judge] } { return false }
  proof connected_through(visits, first, Chain { links })
  true
}

pub data Assignment { judge: Text, booths: List<Text> }

// Lists every judge, working or not, with their booths. Both are in the roster's order.
pub fn Plan.assignments(self) -> List<Assignment> {
  claim shows(@judged(), @judged_visits(), result)

  // The list that a judge is handed never has a conflict's name on it, and is never too long.
  claim every j, judge in @roster.judges {
    result[j].booths.size <= judge.limit
      and every name in result[j].booths { not judge.conflicts.has(name) }
  }

  // Nobody is sent to a withdrawn booth. `replan` claims the same of one that has a done visit.
  claim every assignment in result {
    every booth in @judged().all_booths {
      if booth.withdrawn { not assignment.booths.has(booth.name) }
    }
  }

  judged = @judged()
  visits = @judged_visits()
  listed = List.filled_by(judged.judges.size, j => Assignment {
    judge: judged.judges[j].name,
    booths: judged.booth_names(visits[j]),
  })

  proof lists_are_of_visits(judged, visits, listed)
  listed
}

// Whether these are exactly the visits, by name and in the roster's order.
pub spec fn shows(roster: Roster, visits: [List<Bool>], assignments: [Assignment]) -> Bool {
  assignments.size == roster.judges.size and every j, judge in roster.judges {
    assignments[j].judge == judge.name
      and assignments[j].booths
        == range_list(0, roster.booths.size)
          .filter(b => goes(visits, j, b))
          .map(b => roster.booths[b].name)
  }
}

proof fn lists_are_of_visits(roster: Roster, visits: [List<Bool>], assignments: [Assignment]) {
  require shows(roster, visits, assignments)
  claim every j, assignment in assignments { assignment.booths.size == workload(roster, visits, j) }
  claim every assignment in assignments {
    every booth in roster.all_booths {
      if assignment.booths.has(booth.name) { not booth.withdrawn }
    }
  } by {
    prove any other in roster.booths { other.name == booth.name }
    prove any other in roster.all_booths { other.name == booth.name and not other.withdrawn }
  }
}
