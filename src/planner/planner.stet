// Assigns a fair's judges to its booths, so that all their scores can be compared.
pub module

part search

import ./attempts { Split, attempt }
import ./choices {
  Choice, covers, first_choices, is_marked, is_safe, solves, with_banned, with_required,
}
import ./draft { Draft }
import ./groups { Groups }
import ./history {
  EarlierPlanError, History, all_visits, done_visits, has_done_withdrawn, judged_roster,
  keeps_just_done, knows_done, valid_plan_has_valid_start, withdrawn_booths_are_full,
}
import ./linking { recruit }
import ./obstacles {
  Obstacle, Panel, has_too_few_visits_left, is_team_overfull, is_true_given, is_true_of,
  nothing_done_changes_nothing,
}
import ./request { Request }
import ./roster { Roster }
import ./rounds { Round }
import ./rules { Plan, completes, goes, is_valid, keeps_done }
import ./wings { draft_in_wings }

pub type Outcome =
  | planned(Plan)
  | impossible(Obstacle)
  // Every booth can be staffed, but no way to link the judges was found or ruled out. These are the
  // separate panels of the closest attempt, and the number of drafts that were made.
  | gave_up(List<Panel>, drafts: Int)

pub type DraftCount = Int where it >= 1, "must be at least 1"

// Gives up after `max_drafts` drafts, or `default_max_drafts` if that's left out. It uses no clock
// and no fresh random numbers, so that the same arguments always give the same outcome.
pub fn plan(roster: Roster, max_drafts: DraftCount? = none) -> Outcome uses nothing {
  claim if result is :planned(found) { found.roster == roster and found.is_judged_as_given() }

  // A request is only called impossible if no plan at all keeps the rules.
  claim if result is :impossible(_) {
    every visits: List<List<Bool>> { not is_valid(roster, visits) }
  }

  // The booths and numbers that explain it are true of the roster, and not of a branch of the
  // search.
  claim if result is :impossible(obstacle) { is_true_of(roster, obstacle) }

  // Each attempt is one draft. The search never makes more than it's allowed, and only gives up
  // when it has made them all.
  claim attempt.calls.size <= (max_drafts else default_max_drafts(roster))
  claim if result is :gave_up(_, drafts) {
    drafts == attempt.calls.size and drafts == (max_drafts else default_max_drafts(roster))
  }

  request = Request.first(roster)
  proof nothing_done_changes_nothing(roster, request.history.done)
  search(request, max_drafts else default_max_drafts(roster))
}

// Plans again, keeping every done visit of the earlier plan, and as many of those to do as it can
// find a way to. A withdrawn booth keeps the visits that are done, and gets no others.
pub fn replan(roster: Roster, earlier: [Round], max_drafts: DraftCount? = none) -> Outcome
    fails EarlierPlanError uses nothing {
  spec judged = judged_roster(roster, earlier) else roster

  // Every done visit is in the new plan.
  claim if succeeds and result is :planned(found) {
    found.roster == roster
      and found.judged() == judged
      and knows_done(judged, earlier)
      and keeps_done(judged, done_visits(judged, earlier), found.judged_visits())
  }

  // Unless a withdrawn booth has a done visit, that's the roster as it was given.
  claim if succeeds and result is :planned(found) and not has_done_withdrawn(roster, earlier) {
    found.is_judged_as_given()
  }

  // A judge's list has every booth that they've done, and no other that's withdrawn.
  claim if succeeds and result is :planned(found) {
    keeps_just_done(roster, earlier, found.assignments())
  }

  // An earlier plan that's still valid comes back unchanged, unless it has a repeat.
  claim if knows_done(judged, earlier) and is_still_valid(judged, earlier) {
    succeeds or fails :repeated_judge(_) or fails :repeated_booth(_, _)
  }

  claim if succeeds and is_still_valid(judged, earlier) {
    result is :planned(found) and found.judged_visits() == all_visits(judged, earlier)
  }

  // A request is only called impossible if no plan keeps the rules and the done visits, whatever is
  // still to do. The explanation is true with those visits kept.
  claim if succeeds and result is :impossible(obstacle) { rules_out(judged, earlier, obstacle) }

  claim attempt.calls.size <= (max_drafts else default_max_drafts(judged))
  claim if succeeds and result is :gave_up(_, drafts) {
    drafts == attempt.calls.size and drafts == (max_drafts else default_max_drafts(judged))
  }

  judged_apart = judged_roster(roster, earlier)
  match repair(judged_apart else roster, earlier, max_drafts) {
    :planned(found) => {
      proof withdrawn_booths_are_full(roster, judged, earlier, found.visits)
      :planned(if judged_apart is none { found } else { found.for_roster(roster) })
    }
    other => other
  }
}

// Plans a judged roster again. The search is only needed if the earlier plan breaks a rule.
fn repair(judged: Roster, earlier: [Round], max_drafts: DraftCount?) -> Outcome
    fails EarlierPlanError {
  proof valid_plan_has_valid_start(judged, earlier)
  history = History.new(judged, earlier)
  Outcome.planned(Plan.new(judged, history.planned)) catch _ {
    search(Request.new(judged, history), max_drafts else default_max_drafts(judged))
  }
}

pub spec fn is_still_valid(judged: Roster, earlier: [Round]) -> Bool {
  is_valid(judged, all_visits(judged, earlier))
}

pub spec fn rules_out(judged: Roster, earlier: [Round], obstacle: Obstacle) -> Bool {
  is_true_given(judged, obstacle, done_visits(judged, earlier)) and every visits: List<List<Bool>> {
    not completes(judged, done_visits(judged, earlier), visits)
  }
}

pub proof fn same_request_same_outcome(one: Roster, other: Roster, max_drafts: DraftCount?) {
  require one == other
  claim plan(one, max_drafts) == plan(other, max_drafts)
}
