// Staffing the booths is a flow problem, but linking the judges as well is NP-hard: with two judges
// to a booth and two booths to a judge, a plan is a Hamiltonian path. So the search has three
// stages.
//
// 1. It makes one draft and tries to link it, which is nearly always enough.
// 2. If that draft stays split, it counts whether every draft must.
// 3. If not, it picks a visit that would cross between two groups, and drafts again both with and
//    without it. Along the way it tries each shortcut once, when `Shortcut.turn` says.
part of planner

// As many drafts as usually take a second or two. Each takes time for every pair of a judge and a
// booth, and a little more to set up.
fn quick_drafts(roster: Roster) -> DraftCount {
  1 + 10_000_000 / (roster.judges.size * roster.booths.size + 100)
}

// A large fair has few quick drafts, but an organizer would rather wait than be sent away.
pub fn default_max_drafts(roster: Roster) -> DraftCount { quick_drafts(roster) + 100 }

// Two with the same turn are tried in this order.
type Shortcut =
  // Branching spends a draft on each visit of an idle judge, but staffs the booths afresh around
  // it, so it goes first. If it's slow to find a plan, idle judges are recruited all at once.
  | recruits
  // Neither trades nor recruits can win back a floater who's been used up inside a wing.
  | wings

// The number of drafts that are made before it, however many are allowed.
fn Shortcut.turn(self, request: Request) -> Int {
  match self {
    // A draft that's made for wings may move many visits, so a repair leaves it until its last
    // draft.
    :wings if request.history.has_visits => default_max_drafts(request.roster) - 1
    :recruits | :wings => quick_drafts(request.roster)
  }
}

// The draft that it leads to may still be split.
fn Shortcut.draft(self, request: Request, first_draft: Draft) -> Draft? {
  match self {
    :recruits => {
      var draft = copy first_draft
      _ = recruit(request, edit draft)
      draft
    }
    :wings => draft_in_wings(request)
  }
}

// Whether a plan is for this request and has its done visits, or an obstacle truly rules out any
// such plan.
spec fn answers(request: Request, outcome: Outcome) -> Bool {
  match outcome {
    :planned(found) => found.roster == request.roster
      and found.is_judged_as_given()
      and keeps_done(request.roster, request.history.done, found.visits)
    :impossible(obstacle) => is_true_given(request.roster, obstacle, request.history.done)
      and every visits: List<List<Bool>> {
        not completes(request.roster, request.history.done, visits)
      }
    :gave_up(_, _) => true
  }
}

fn search(request: Request, allowed: DraftCount) -> Outcome {
  claim answers(request, result)
  claim attempt.calls.size <= allowed
  claim if result is :gave_up(_, drafts) { drafts == attempt.calls.size and drafts == allowed }

  roster = request.roster
  choices = first_choices(request)
  match attempt(request, choices) {
    :linked(draft) => :planned(checked(request, draft))
    :blocked(obstacle) => :impossible(obstacle)
    :split(split) => {
      // Branching would take too long to show either of these of a large fair.
      if is_team_overfull(roster, choices) or has_too_few_visits_left(roster, choices) {
        return :impossible(:always_split(panels_of(roster, split.groups)))
      }

      branch(request, choices, split, allowed)
    }
  }
}

// Goes on from the first draft, which was made under these choices and counts as one of those
// allowed.
fn branch(
  request: Request,
  requested: [List<Choice>],
  first: Split,
  allowed: DraftCount,
) -> Outcome {
  proved require covers(request.roster, requested) and is_safe(request.roster, requested)
  proved require is_marked(requested, first.crossing.judge, first.crossing.booth, :open)
  proved require every visits: List<List<Bool>> {
    if completes(request.roster, request.history.done, visits) {
      solves(request.roster, requested, visits)
    }
  }

  claim answers(request, result)
  claim 1 + attempt.calls.size <= allowed
  claim if result is :gave_up(_, drafts) { drafts == 1 + attempt.calls.size and drafts == allowed }

  roster = request.roster
  var untried = List<List<List<Choice>>>(), closest = first.groups, drafts_made = 1
  untried.push(with_banned(roster, requested, first.crossing))
  untried.push(with_required(roster, requested, first.crossing))
  while untried.pop() is some(choices) {
    invariant every other in untried { covers(roster, other) and is_safe(roster, other) }
    invariant every visits: List<List<Bool>> {
      if completes(roster, request.history.done, visits) {
        any other in untried { solves(roster, other, visits) }
      }
    }

    invariant drafts_made == 1 + attempt.calls.size and drafts_made <= allowed

    if drafts_made == allowed { return :gave_up(panels_of(roster, closest), drafts_made) }
    if try_shortcuts(request, drafts_made, first.traded, edit closest) is some(draft) {
      return :planned(checked(request, draft))
    }

    drafts_made += 1
    match attempt(request, choices) {
      :linked(draft) => return :planned(checked(request, draft))
      :blocked(_) => {}  // This obstacle is only to the branch, and not to the request.
      :split(split) => {
        keep_closer(edit closest, split.groups)
        untried.push(with_banned(roster, choices, split.crossing))
        untried.push(with_required(roster, choices, split.crossing))
      }
    }
  }

  :impossible(:always_split(panels_of(roster, closest)))
}

// Tries the shortcuts whose turn it is, and returns the first draft that's linked.
fn try_shortcuts(
  request: Request,
  drafts_made: Int,
  first_draft: Draft,
  edit closest: Groups,
) -> Draft? {
  for shortcut in Shortcut.all {
    if shortcut.turn(request) != drafts_made { continue }
    draft = shortcut.draft(request, first_draft) else continue
    groups = Groups.of(draft)
    if groups.all.size <= 1 { return draft }
    keep_closer(edit closest, groups)
  }

  none
}

fn keep_closer(edit closest: Groups, groups: Groups) {
  if groups.all.size < closest.all.size { closest = groups }
}

fn checked(request: Request, draft: Draft) -> Plan {
  claim result.roster == request.roster
    and result.is_judged_as_given()
    and keeps_done(request.roster, request.history.done, result.visits)

  Request { roster, history, .. } = request
  visits = draft.visits()
  for judge in 0..roster.judges.size {
    invariant every j in 0..judge {
      every b in 0..roster.booths.size {
        if goes(history.done, j, b) { goes(visits, j, b) }
      }
    }

    for booth in 0..roster.booths.size {
      if history.is_done(judge, booth) and not visits[judge][booth] {
        panic("a linked draft lost a done visit")
      }
    }
  }

  Plan.new(roster, visits) catch rule { panic("a linked draft broke a rule: {rule}") }
}

fn panels_of(roster: Roster, groups: Groups) -> List<Panel> {
  groups.all.map(group => Panel {
    judges: group.judges.map(judge => roster.judges[judge].name),
    booths: group.booths.map(booth => roster.booths[booth].name),
  })
}
