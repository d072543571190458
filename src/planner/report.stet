// Puts the planner's outcome into words for an organizer.
pub module

import printf
import unicode
import ./obstacles { Obstacle, Panel }
import ./planner { Outcome }
import ./rules { Plan }

const unlinked = "Unmet: linking all the judges."

pub fn describe(outcome: Outcome) -> Text uses nothing {
  lines = match outcome {
    :planned(plan) => plan_lines(plan)
    :impossible(obstacle) =>
      ["No plan: the request is proven impossible."] + obstacle_lines(obstacle)
    :gave_up(panels, drafts) => [
      "No plan: the search gave up after {drafts_in_words(drafts)}. One may still exist, and a higher --max-drafts searches longer.",
      unlinked,
      "Every booth can be staffed, but no way to link the judges was found.",
    ] + panel_lines(panels)
  }

  // A line break in a name could otherwise pass for a line of the plan.
  lines.map(line => printf.replace_control_chars(line) + "\n").join("")
}

// Unlike `with_noun`, this puts no commas in the number, since --max-drafts takes none.
fn drafts_in_words(drafts: Int) -> Text {
  if drafts == 1 { "1 draft" } else { "{drafts} drafts" }
}

fn plan_lines(plan: Plan) -> List<Text> {
  matches = plan.roster.subject_matches()
  positions =
    Map.of_pairs(List.filled_by(plan.roster.booths.size, b => (plan.roster.booths[b].name, b)))
  var lines = List<Text>(), working = 0, visits = 0, misses = 0
  for judge, assignment in plan.assignments() {
    load = assignment.booths.size
    limit = plan.roster.judges[judge].limit
    lines.push("{unindented(assignment.judge)}: {load.with_noun("booth")} (limit {limit})")
    for booth in assignment.booths {
      is_match = matches[judge][positions[booth]]
      lines.push(if is_match { "  {booth}" } else { "  {booth} (outside their expertise)" })
      misses += Int(not is_match)
    }

    working += Int(load > 0)
    visits += load
  }

  lines + [
    "",
    "Working judges, all linked through shared booths: {working} of {plan.roster.judges.size}",
    "Visits outside a judge's expertise: {misses} of {visits}",
  ]
}

fn obstacle_lines(obstacle: Obstacle) -> List<Text> {
  match obstacle {
    :too_few_judges(shortage) => [
      "Unmet: enough judges for each booth.",
      "Limits and conflicts allow only {shortage.available} of the {shortage.needed} visits needed at:",
    ] + indented(shortage.booths)
    :cut_off(booths) => [
      unlinked,
      "Limits and conflicts let nobody visit both the rest of the fair and any of:",
    ] + indented(booths)
    :too_little_overlap(overlap) => [
      unlinked,
      "With so few judges at each booth, at most {overlap.linkable.with_noun("judge")} can be linked.",
      "Limits and conflicts allow a team of that size only {overlap.available} of the {overlap.needed} visits needed.",
    ]
    :always_split(panels) => [
      unlinked,
      "Every way to staff the booths leaves the judges in separate panels.",
    ] + panel_lines(panels)
  }
}

fn panel_lines(panels: [Panel]) -> List<Text> {
  var lines: List<Text> = ["The closest attempt had {panels.size} panels with no booth in common:"]
  for panel in panels {
    lines += indented(["Judges:"] + indented(panel.judges))
    lines += indented(["Booths:"] + indented(panel.booths))
  }

  lines
}

fn indented(names: [Text]) -> List<Text> { names.map(name => "  {name}") }

// Only indentation tells a booth from a judge, so a judge's name has to start at the margin.
fn unindented(name: Str) -> Str {
  unicode.split_prefix_where(name, c => c.is_space() or unicode.is_default_ignorable(c)).1
}
