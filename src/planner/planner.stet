// Assigns a fair's judges to its booths, so that all their scores can be compared.
//
// Staffing the booths is a flow problem, but linking the judges as well is NP-hard: with two judges
// to a booth and two booths to a judge, a plan is a Hamiltonian path. So the planner makes a draft
// and tries to link it, which is nearly always enough. If it isn't, it picks a visit that would
// cross between two groups, and drafts again both with and without that visit.
pub module

import ./attempts { attempt }
import ./choices {
  Choice, covers, first_choices, is_as_requested, is_safe, solves, with_banned, with_required,
}
import ./draft { Draft }
import ./groups { Groups }
import ./history {
  EarlierPlanError, History, all_visits, as_judged, done_visits, has_done_withdrawn,
  keeps_just_done, knows_done, valid_plan_has_valid_start, with_visited_booths,
  withdrawn_booths_are_full,
}
import ./linking { recruit }
import ./obstacles {
  Obstacle, Panel, has_too_few_visits_left, is_team_overfull, is_true_given, is_true_of,
}
import ./request { Request }
import ./roster { Roster }
import ./rounds { Round }
import ./rules { Plan, completes, goes, is_valid, keeps_done }
import ./wings { draft_in_wings }

pub type Outcome =
  | planned(Plan)
  | impossible(Obstacle)
  // Every booth can be staffed, but no way to link the judges was found or ruled out. These are the
  // separate panels of the closest attempt, and the number of drafts that were made.
  | gave_up(List<Panel>, drafts: Int)

pub type DraftCount = Int where it >= 1, "must be at least 1"

// A large fair has few quick drafts, but an organizer would rather wait than be sent away.
pub fn default_max_drafts(roster: Roster) -> DraftCount { quick_drafts(roster) + 100 }

// As many drafts as usually take a second or two. Each takes time for every pair of a judge and a
// booth, and a little more to set up.
fn quick_drafts(roster: Roster) -> DraftCount {
  1 + 10_000_000 / (roster.judges.size * roster.booths.size + 100)
}

// A draft that's made for wings may move many visits, so a repair leaves it until its last draft.
fn drafts_before_wings(request: Request) -> Int {
  Request { roster, history, .. } = request
  if history.has_visits { default_max_drafts(roster) - 1 } else { quick_drafts(roster) }
}

// Gives up after `max_drafts` drafts, or `default_max_drafts` if that's left out. It uses no clock
// and no fresh random numbers, so that the same arguments always give the same outcome.
pub fn plan(roster: Roster, max_drafts: DraftCount? = none) -> Outcome uses nothing {
  claim if result is :planned(found) { found.roster == roster and found.is_plain() }

  // A request is only called impossible if no plan at all keeps the rules.
  claim if result is :impossible(_) {
    every visits: List<List<Bool>> { not is_valid(roster, visits) }
  }

  // The booths and numbers that explain it are true of the roster, and not of a branch of the
  // search.
  claim if result is :impossible(obstacle) { is_true_of(roster, obstacle) }

  // Each attempt is one draft. The search never makes more than it's allowed, and only gives up
  // when it has made them all.
  claim attempt.calls.size <= (max_drafts else default_max_drafts(roster))
  claim if result is :gave_up(_, drafts) {
    drafts == attempt.calls.size and drafts == (max_drafts else default_max_drafts(roster))
  }

  search(Request.first(roster), max_drafts else default_max_drafts(roster))
}

// Plans again, keeping every done visit of the earlier plan, and as many of those to do as it can
// find a way to. A withdrawn booth keeps the visits that are done, and gets no others.
pub fn replan(roster: Roster, earlier: [Round], max_drafts: DraftCount? = none) -> Outcome
    fails EarlierPlanError uses nothing {
  // Every done visit is in the new plan.
  claim if succeeds and result is :planned(found) {
    found.roster == roster
      and found.judged() == as_judged(roster, earlier)
      and knows_done(found.judged(), earlier)
      and keeps_done(found.judged(), done_visits(found.judged(), earlier), found.judged_visits())
  }

  // Unless a withdrawn booth has a done visit, that's the roster as it was given.
  claim if succeeds and result is :planned(found) and not has_done_withdrawn(roster, earlier) {
    found.is_plain()
  }

  // A judge's list has every booth that they've done, and no other that's withdrawn.
  claim if succeeds and result is :planned(found) {
    keeps_just_done(roster, earlier, found.assignments())
  }

  // An earlier plan that's still valid comes back unchanged, unless it has a repeat.
  claim if knows_done(as_judged(roster, earlier), earlier)
      and is_still_valid(as_judged(roster, earlier), earlier) {
    succeeds or fails :repeated_judge(_) or fails :repeated_booth(_, _)
  }

  claim if succeeds and is_still_valid(as_judged(roster, earlier), earlier) {
    result is :planned(found) and found.judged_visits() == all_visits(found.judged(), earlier)
  }

  // A request is only called impossible if no plan keeps the rules and the done visits, whatever is
  // still to do. The explanation is true with those visits kept.
  claim if succeeds and result is :impossible(obstacle) {
    rules_out(as_judged(roster, earlier), earlier, obstacle)
  }

  claim attempt.calls.size <= (max_drafts else default_max_drafts(as_judged(roster, earlier)))
  claim if succeeds and result is :gave_up(_, drafts) {
    drafts == attempt.calls.size
      and drafts == (max_drafts else default_max_drafts(as_judged(roster, earlier)))
  }

  reopened = with_visited_booths(roster, earlier)
  judged = reopened else roster
  proof valid_plan_has_valid_start(judged, earlier)
  history = History.new(judged, earlier)
  outcome = Outcome.planned(Plan.new(judged, history.planned)) catch _ {
    search(Request.new(judged, history), max_drafts else default_max_drafts(judged))
  }

  match take outcome {
    :planned(found) => {
      proof withdrawn_booths_are_full(roster, judged, earlier, found.visits)
      :planned(if reopened is none { found } else { found.for_roster(roster) })
    }
    other => other
  }
}

pub spec fn is_still_valid(judged: Roster, earlier: [Round]) -> Bool {
  is_valid(judged, all_visits(judged, earlier))
}

pub spec fn rules_out(judged: Roster, earlier: [Round], obstacle: Obstacle) -> Bool {
  is_true_given(judged, obstacle, done_visits(judged, earlier)) and every visits: List<List<Bool>> {
    not completes(judged, done_visits(judged, earlier), visits)
  }
}

fn search(request: Request, allowed: DraftCount) -> Outcome {
  claim if result is :planned(found) {
    found.roster == request.roster
      and found.is_plain()
      and keeps_done(request.roster, request.history.done, found.visits)
  }

  claim if result is :impossible(_) {
    every visits: List<List<Bool>> { not completes(request.roster, request.history.done, visits) }
  }

  claim if result is :impossible(obstacle) {
    is_true_given(request.roster, obstacle, request.history.done)
  }

  claim attempt.calls.size <= allowed
  claim if result is :gave_up(_, drafts) { drafts == attempt.calls.size and drafts == allowed }

  Request { roster, history, .. } = request
  var untried: List<List<List<Choice>>> = [first_choices(request)]
  wings_turn = drafts_before_wings(request)
  var first_draft: Draft? = none, closest: Groups? = none, drafts_made = 0
  while untried.pop() is some(choices) {
    invariant every branch in untried { covers(roster, branch) and is_safe(roster, branch) }
    invariant every visits: List<List<Bool>> {
      if completes(roster, history.done, visits) {
        any branch in untried { solves(roster, branch, visits) }
      }
    }

    // Until a draft has been split, the only branch is the request itself.
    invariant if closest is none {
      untried.size == 1 and is_as_requested(roster, history.done, untried[0])
    }

    invariant drafts_made == attempt.calls.size and drafts_made <= allowed

    if drafts_made == allowed { return :gave_up(panels_of(roster, closest), drafts_made) }

    // Branching spends a draft on each visit of an idle judge, but staffs the booths afresh around
    // it, so it goes first. If it's slow to find a plan, idle judges are recruited all at once.
    if drafts_made == quick_drafts(roster) and first_draft is some(first) {
      var draft = copy first
      groups = recruit(request, edit draft)
      if groups.all.size <= 1 { return :planned(checked(request, draft)) }
      keep_closer(edit closest, groups)
    }

    // Neither trades nor recruits can win back a floater who's been used up inside a wing.
    if drafts_made == wings_turn and draft_in_wings(request) is some(draft) {
      groups = Groups.of(draft)
      if groups.all.size <= 1 { return :planned(checked(request, draft)) }
      keep_closer(edit closest, groups)
    }

    drafts_made += 1
    match attempt(request, choices) {
      :linked(draft) => return :planned(checked(request, draft))
      // An obstacle to the first draft is in the request itself. A later one only ends a branch.
      :blocked(obstacle) => if closest is none { return :impossible(obstacle) }
      :split(traded, groups, crossing) => {
        keep_closer(edit closest, groups)
        if first_draft is none {
          first_draft = traded

          // Branching would take too long to show either of these of a large fair.
          if is_team_overfull(roster, choices) or has_too_few_visits_left(roster, choices) {
            continue
          }
        }

        untried.push(with_banned(roster, choices, crossing))
        untried.push(with_required(roster, choices, crossing))
      }
    }
  }

  :impossible(:always_split(panels_of(roster, closest)))
}

pub proof fn same_request_same_outcome(one: Roster, other: Roster, max_drafts: DraftCount?) {
  require one == other
  claim plan(one, max_drafts) == plan(other, max_drafts)
}

fn keep_closer(edit closest: Groups?, groups: Groups) {
  if closest is not some(best) or groups.all.size < best.all.size { closest = groups }
}

fn checked(request: Request, draft: Draft) -> Plan {
  claim result.roster == request.roster
    and result.is_plain()
    and keeps_done(request.roster, request.history.done, result.visits)

  Request { roster, history, .. } = request
  visits = draft.visits()
  for judge in 0..roster.judges.size {
    invariant every j in 0..judge {
      every b in 0..roster.booths.size {
        if goes(history.done, j, b) { goes(visits, j, b) }
      }
    }

    for booth in 0..roster.booths.size {
      if history.is_done(judge, booth) and not visits[judge][booth] {
        panic("a linked draft lost a done visit")
      }
    }
  }

  Plan.new(roster, visits) catch rule { panic("a linked draft broke a rule: {rule}") }
}

fn panels_of(roster: Roster, closest: Groups?) -> List<Panel> {
  proved require closest is not none

  groups = closest else panic("the search only goes on after a split draft")
  groups.all.map(group => Panel {
    judges: group.judges.map(judge => roster.judges[judge].name),
    booths: group.booths.map(booth => roster.booths[booth].name),
  })
}
