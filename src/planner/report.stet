// Puts the planner's outcome into words for an organizer.
pub module

import printf
import unicode
import ./obstacles { Obstacle, Panel }
import ./planner { Outcome }
import ./rounds { Change, Round, changes, rounds_of }
import ./rules { Plan }

const unlinked = "Unmet: linking all the judges."

pub fn describe(outcome: Outcome) -> Text uses nothing { printed(outcome_lines(outcome, [])) }

// Describes what `replan` made of this earlier plan.
pub fn describe_repair(outcome: Outcome, earlier: [Round]) -> Text uses nothing {
  var lines = outcome_lines(outcome, earlier)
  if outcome is :planned(plan) { lines += change_lines(changes(plan, earlier)) }
  printed(lines)
}

// A line break in a name could otherwise pass for a line of the plan.
fn printed(lines: [Text]) -> Text {
  lines.map(line => printf.replace_control_chars(line) + "\n").join("")
}

fn outcome_lines(outcome: Outcome, earlier: [Round]) -> List<Text> {
  match outcome {
    :planned(plan) => plan_lines(plan, rounds_of(plan, earlier))
    :impossible(obstacle) => {
      has_begun = earlier.any(round => not round.done.is_empty())
      ["No plan: the request is proven impossible{proviso(has_begun)}."]
        + obstacle_lines(obstacle, has_begun)
    }
    :gave_up(panels, drafts) => [
      "No plan: the search gave up after {drafts_in_words(drafts)}. One may still exist, and a higher --max-drafts searches longer.",
      unlinked,
      "Every booth can be staffed, but no way to link the judges was found.",
    ] + panel_lines(panels)
  }
}

fn proviso(has_begun: Bool) -> Str {
  if has_begun { ", given the visits already done" } else { "" }
}

// Unlike `with_noun`, this puts no commas in the number, since --max-drafts takes none.
fn drafts_in_words(drafts: Int) -> Text {
  if drafts == 1 { "1 draft" } else { "{drafts} drafts" }
}

fn plan_lines(plan: Plan, rounds: [Round]) -> List<Text> {
  judged = plan.judged()
  matches = judged.subject_matches()
  positions = Map.of_pairs(List.filled_by(judged.booths.size, b => (judged.booths[b].name, b)))
  var lines = List<Text>(), working = 0, visits = 0, misses = 0
  for judge, assignment in plan.assignments() {
    load = assignment.booths.size
    limit = plan.roster.judges[judge].limit
    lines.push("{unindented(assignment.judge)}: {load.with_noun("booth")} (limit {limit})")
    done = Set.of(rounds[judge].done)
    for booth in assignment.booths {
      is_match = matches[judge][positions[booth]]
      var line = "  {booth}"
      if not is_match { line += " (outside their expertise)" }
      if done.has(booth) { line += " (done)" }
      lines.push(line)
      misses += Int(not is_match)
    }

    working += Int(load > 0)
    visits += load
  }

  lines + [
    "",
    "Working judges, all linked through shared booths: {working} of {plan.roster.judges.size}",
    "Visits outside a judge's expertise: {misses} of {visits}",
  ]
}

fn change_lines(changed: [Change]) -> List<Text> {
  dropped = changed.sum(change => change.dropped.size)
  added = changed.sum(change => change.added.size)
  var lines: List<Text> = ["", "Changes from the earlier plan: {dropped} dropped, {added} added"]
  for change in changed {
    lines.push("{unindented(change.judge)}:")
    for booth in change.dropped { lines.push("  - {booth}") }
    for booth in change.added { lines.push("  + {booth}") }
  }

  lines
}

fn obstacle_lines(obstacle: Obstacle, has_begun: Bool) -> List<Text> {
  causes = if has_begun {
    "Limits, conflicts and the visits already done"
  } else {
    "Limits and conflicts"
  }

  match obstacle {
    :too_few_judges(shortage) => [
      "Unmet: enough judges for each booth.",
      "{causes} allow only {shortage.available} of the {shortage.needed} visits needed at:",
    ] + indented(shortage.booths)
    :cut_off(booths) => [
      unlinked,
      "{causes} let nobody visit both the rest of the fair and any of:",
    ] + indented(booths)
    :too_little_overlap(overlap) => [
      unlinked,
      "With so few judges at each booth, at most {overlap.linkable.with_noun("judge")} can be linked.",
      "{causes} allow a team of that size only {overlap.available} of the {overlap.needed} visits needed.",
    ]
    :always_split(panels) => [
      unlinked,
      "Every way to staff the booths leaves the judges in separate panels{proviso(has_begun)}.",
    ] + panel_lines(panels)
  }
}

fn panel_lines(panels: [Panel]) -> List<Text> {
  var lines: List<Text> = ["The closest attempt had {panels.size} panels with no booth in common:"]
  for panel in panels {
    lines += indented(["Judges:"] + indented(panel.judges))
    lines += indented(["Booths:"] + indented(panel.booths))
  }

  lines
}

fn indented(names: [Text]) -> List<Text> { names.map(name => "  {name}") }

// Only indentation tells a booth from a judge, so a judge's name has to start at the margin.
fn unindented(name: Str) -> Str {
  unicode.split_prefix_where(name, c => c.is_space() or unicode.is_default_ignorable(c)).1
}
