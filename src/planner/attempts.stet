// One draft of the search: it staffs the booths under some choices, and tries to link the judges.
import ./choices { Choice, bans_are_safe, covers, is_as_requested, is_marked, is_safe }
import ./draft { Draft, Visit }
import ./groups { Groups }
import ./linking { link, mend }
import ./obstacles {
  Obstacle, division, is_hopeless, is_true_given, linkable_judges, shortage, thin_overlap,
}
import ./request { Request }
import ./staffing { staff }
import ./team { Candidates, expert_team, roomy_team }

pub type Attempt = linked(Draft) | blocked(Obstacle) | split(Split)

// The groups may be a smaller team's. The draft never is, since a team can use up the judges who
// alone could link it. `crossing` is the visit to branch on.
pub data Split { traded: Draft, groups: Groups, crossing: Visit }

pub fn attempt(request: Request, choices: [List<Choice>]) -> Attempt {
  proved require covers(request.roster, choices) and is_safe(request.roster, choices)
  claim if result is :split(split) {
    is_marked(choices, split.crossing.judge, split.crossing.booth, :open)
  }

  claim if result is :blocked(_) { is_hopeless(request.roster, choices) }
  claim if result is :blocked(obstacle)
      and is_as_requested(request.roster, request.history.done, choices) {
    is_true_given(request.roster, obstacle, request.history.done)
  }

  Request { roster, history, .. } = request
  var draft = match staff(request, choices) {
    :staffed(staffed) => staffed
    :short(booths) => {
      return :blocked(
        shortage(roster, choices, booths, history.done) else panic("a minimum cut is a shortage")
      )
    }
  }

  if (division(roster, choices, history.done) else thin_overlap(roster, choices, history.done))
      is some(obstacle) {
    return :blocked(obstacle)
  }

  // Linking ignores the choices, so only the groups from before it are sure to agree with them.
  drafted_groups = Groups.of(draft)
  is_crowded = draft.rounds.count(round => not round.is_empty()) > linkable_judges(roster)
  var groups = if history.has_visits {
    mend(request, edit draft)
  } else {
    link(request, edit draft)
  }

  traded = copy draft
  if is_crowded { try_smaller_teams(request, choices, edit draft, edit groups) }
  if groups.all.size <= 1 { return :linked(draft) }
  :split(Split { traded, groups, crossing: crossing_visit(request, choices, drafted_groups) })
}

// With too many judges at work, trades either fail or stand down whoever happens to have one booth.
// A team that's small enough from the start often does better, and then its draft and groups
// replace these.
fn try_smaller_teams(
  request: Request,
  choices: [List<Choice>],
  edit draft: Draft,
  edit groups: Groups,
) {
  proved require covers(request.roster, choices) and is_safe(request.roster, choices)

  candidates = Candidates.new(request, choices)
  size = linkable_judges(request.roster)
  for team in [expert_team(request, candidates, size), roomy_team(request, candidates, size)] {
    proof bans_are_safe(request.roster, choices, team)
    :staffed(staffed) = staff(request, team) else continue
    var smaller = copy staffed
    team_groups = link(request, edit smaller)
    if flaws_of(request, smaller, team_groups) < flaws_of(request, draft, groups) {
      draft = smaller
      groups = team_groups
    }
  }
}

// Drafts are compared in the order of these fields.
type Flaws { groups: Int, added: Int, misses: Int, squared_load: Int }

Flaws is Ordered

fn flaws_of(request: Request, draft: Draft, groups: Groups) -> Flaws {
  var added = 0, misses = 0
  for booth, panel in draft.panels {
    added += panel.count(judge => request.history.is_added(judge, booth))
    experts = panel.count(judge => request.matches[judge][booth])
    misses += panel.size - experts + Int(experts == 0)
  }

  squared_load = draft.rounds.sum(round => round.size.pow(2))
  Flaws { groups: groups.all.size, added, misses, squared_load }
}

// Picks an open visit that would lead out of the group with the fewest of them, since a dead end
// shows soonest there.
fn crossing_visit(request: Request, choices: [List<Choice>], groups: Groups) -> Visit {
  claim is_marked(choices, result.judge, result.booth, :open)

  Request { roster, matches, .. } = request
  var crossings = List<Visit>(), exits = List.filled(groups.all.size, 0)
  for judge, row in choices {
    invariant every visit in crossings { is_marked(choices, visit.judge, visit.booth, :open) }

    if roster.judges[judge].limit < 2 { continue }
    home = groups.of_judge(judge)
    for booth, choice in row {
      if choice != :open or home == groups.of_booth(booth) { continue }
      crossings.push(Visit { judge, booth })
      exits[groups.of_booth(booth)] += 1
      if home is some(group) { exits[group] += 1 }
    }
  }

  tightest = exits.find_min_by(count => count)
  crossings.retain(
    visit => tightest == groups.of_booth(visit.booth) or tightest == groups.of_judge(visit.judge)
  )

  // Required visits are spread out, since a booth that they fill has no place left for a judge who
  // would tie it to its own group.
  required = List.filled_by(roster.booths.size, b => choices.count(row => row[b] == :required))
  crossings.min_by(
    visit => (
      groups.of_judge(visit.judge) is none,
      not matches[visit.judge][visit.booth],
      required[visit.booth],
    )
  ) else panic("a group with no way out is cut off")
}
