// Assigns a fair's judges to its booths, so that all their scores can be compared.
pub module

import ./choices { Choice, covers, first_choices }
import ./draft { Draft }
import ./groups { Groups }
import ./linking { Linker }
import ./obstacles {
  Obstacle, Panel, division, is_hopeless, linkable_judges, shortage, thin_overlap,
}
import ./roster { Roster }
import ./rules { Plan, is_valid }
import ./staffing { staff }

pub type Outcome =
  | planned(Plan)
  | impossible(Obstacle)
  // Every booth can be staffed, but no way to link the judges was found or ruled out. These are the
  // separate panels of the closest attempt.
  | gave_up(List<Panel>)

pub fn plan(roster: Roster) -> Outcome {
  claim if result is :planned(found) { found.roster == roster }

  // A request is only called impossible if no plan at all keeps the rules.
  claim if result is :impossible(_) {
    every visits: List<List<Bool>> { not is_valid(roster, visits) }
  }

  matches = roster.subject_matches()
  linker = Linker.new(roster, matches)
  match attempt(roster, linker, first_choices(roster)) {
    :linked(draft) => :planned(checked(roster, draft))
    :blocked(obstacle) => :impossible(obstacle)
    :split(groups) => :gave_up(panels_of(roster, groups))
  }
}

type Attempt = linked(Draft) | blocked(Obstacle) | split(Groups)

fn attempt(roster: Roster, linker: Linker, choices: [List<Choice>]) -> Attempt {
  proved require covers(roster, choices)
  claim if result is :blocked(_) { is_hopeless(roster, choices) }

  var draft = match staff(roster, linker.matches, choices) {
    :staffed(staffed) => staffed
    :short(booths) => {
      return :blocked(shortage(roster, choices, booths) else panic("a minimum cut is a shortage"))
    }
  }

  if (division(roster, choices) else thin_overlap(roster, choices)) is some(obstacle) {
    return :blocked(obstacle)
  }

  groups = linker.link(edit draft)
  if groups.all.size <= 1 { return :linked(draft) }

  // No trade between two judges helps if there are simply too many of them at work.
  if draft.rounds.count(round => not round.is_empty()) > linkable_judges(roster)
      and staff(roster, linker.matches, smaller_team(roster, linker.matches, choices))
        is :staffed(smaller) {
    draft = smaller
    if linker.link(edit draft).all.size <= 1 { return :linked(draft) }
  }

  :split(groups)
}

// Keeps only as many judges as can be linked, preferring those with the most room, and then those
// who suit the most booths.
fn smaller_team(
  roster: Roster,
  matches: [List<Bool>],
  choices: [List<Choice>],
) -> List<List<Choice>> {
  ranks = List.filled_by(roster.judges.size, judge => {
    room = min(roster.judges[judge].limit, choices[judge].count(choice => choice != :banned))
    (-room, -matches[judge].count(is_match => is_match), judge)
  })

  var fewer = copy choices
  for (_, _, judge) in ranks.sorted()[linkable_judges(roster)..] { fewer[judge].fill(:banned) }
  fewer
}

fn checked(roster: Roster, draft: Draft) -> Plan {
  Plan.new(roster, draft.visits()) catch rule { panic("a linked draft broke a rule: {rule}") }
}

fn panels_of(roster: Roster, groups: Groups) -> List<Panel> {
  groups.all.map(group => Panel {
    judges: group.judges.map(judge => roster.judges[judge].name),
    booths: group.booths.map(booth => roster.booths[booth].name),
  })
}
