// What has been decided about each possible visit. The planner's `choices` have a row for each
// judge, with a Choice for each booth.
part proofs/choices

import ./draft { Draft, Visit }
import ./request { Request }
import ./roster { Roster }
import ./rules { completes, goes, is_possible, is_valid, is_valid_start, panel_size, workload }

pub type Choice = open | required | banned

pub spec fn is_marked(choices: [List<Choice>], judge: Int, booth: Int, choice: Choice) -> Bool {
  0 <= judge < choices.size and 0 <= booth < choices[judge].size and choices[judge][booth] == choice
}

pub spec fn covers(roster: Roster, choices: [List<Choice>]) -> Bool {
  choices.size == roster.judges.size and every row in choices { row.size == roster.booths.size }
}

// Whether these visits are a valid plan that has every required visit and no banned one.
pub spec fn solves(roster: Roster, choices: [List<Choice>], visits: [List<Bool>]) -> Bool {
  is_valid(roster, visits) and every judge in 0..roster.judges.size {
    every booth in 0..roster.booths.size {
      not is_marked(
        choices,
        judge,
        booth,
        if goes(visits, judge, booth) { :banned } else { :required },
      )
    }
  }
}

// Whether the choices hold only what the request itself says, and no guess of the search's.
pub spec fn is_as_requested(roster: Roster, done: [List<Bool>], choices: [List<Choice>]) -> Bool {
  every j in 0..roster.judges.size {
    every b in 0..roster.booths.size {
      is_marked(choices, j, b, :required) == goes(done, j, b)
        and is_marked(choices, j, b, :banned) == not is_possible(roster, done, j, b)
    }
  }
}

pub spec fn required_load(roster: Roster, choices: [List<Choice>], judge: Int) -> Int {
  range_list(0, roster.booths.size).count(booth => is_marked(choices, judge, booth, :required))
}

pub spec fn required_panel(roster: Roster, choices: [List<Choice>], booth: Int) -> Int {
  range_list(0, roster.judges.size).count(judge => is_marked(choices, judge, booth, :required))
}

// Whether the conflicts are banned, and no judge or booth has too many required visits. Staffing
// needs that, since it keeps each required visit without a check.
pub spec fn is_within_rules(roster: Roster, choices: [List<Choice>]) -> Bool {
  every j, judge in roster.judges {
    every b, booth in roster.booths {
      if not is_marked(choices, j, b, :banned) {
        not judge.conflicts.has(booth.name)
          and required_load(roster, choices, j) <= judge.limit
          and required_panel(roster, choices, b) <= booth.judges_needed
      }
    }
  }
}

// Whether the choices are within the rules, and would be with any one open visit required too.
pub spec fn is_safe(roster: Roster, choices: [List<Choice>]) -> Bool {
  is_within_rules(roster, choices) and every j, judge in roster.judges {
    every b, booth in roster.booths {
      if is_marked(choices, j, b, :open) {
        required_load(roster, choices, j) < judge.limit
          and required_panel(roster, choices, b) < booth.judges_needed
      }
    }
  }
}

// Whether `after` is `before`, but for some visits that have been banned.
pub spec fn only_bans(before: [List<Choice>], after: [List<Choice>]) -> Bool {
  after.size == before.size and every j, row in before {
    after[j].size == row.size
      and every b, choice in row { after[j][b] == choice or after[j][b] == :banned }
  }
}

// Requires the done visits, and bans the conflicts and any more visits for a judge or a booth with
// no room left. Everything else is open.
pub fn first_choices(request: Request) -> List<List<Choice>> {
  claim covers(request.roster, result) and is_safe(request.roster, result)
  claim is_as_requested(request.roster, request.history.done, result)
  claim every visits: List<List<Bool>> {
    if completes(request.roster, request.history.done, visits) {
      solves(request.roster, result, visits)
    }
  }

  Request { roster, history, .. } = request
  is_vacant = List.filled_by(
    roster.booths.size,
    b => history.done_panel(roster, b) < roster.booths[b].judges_needed,
  )
  choices = List.filled_by(roster.judges.size, judge => first_row(request, is_vacant, judge))
  proof request_is_safe(roster, history.done, choices)
  choices
}

fn first_row(request: Request, is_vacant: [Bool], judge: Int) -> List<Choice> {
  proved require is_vacant.size == request.roster.booths.size
    and every b, booth in request.roster.booths {
      is_vacant[b] == (panel_size(request.roster, request.history.done, b) < booth.judges_needed)
    }

  claim result.size == request.roster.booths.size and every b, choice in result {
    (choice == :required) == goes(request.history.done, judge, b)
      and (choice == :banned) == not is_possible(request.roster, request.history.done, judge, b)
  }

  Request { roster, history, .. } = request
  has_room = history.done_load(roster, judge) < roster.judges[judge].limit
  is_conflict = request.conflicts[judge]
  List.filled_by(roster.booths.size, b => {
    if history.is_done(judge, b) { return Choice.required }
    if has_room and is_vacant[b] and not is_conflict[b] { Choice.open } else { Choice.banned }
  })
}

// The required visits by themselves, which may leave booths short of judges.
pub fn required_draft(roster: Roster, choices: [List<Choice>]) -> Draft {
  proved require covers(roster, choices)
  claim result.panels.size == roster.booths.size and result.rounds.size == roster.judges.size
  claim every j in 0..roster.judges.size {
    every b in 0..roster.booths.size {
      if is_marked(choices, j, b, :required) { result.sends(j, b) }
    }
  }

  var draft = Draft.new(roster.booths.size, roster.judges.size)
  for judge, row in choices {
    for booth, choice in row {
      if choice == :required { draft.add(Visit { judge, booth }) }
    }
  }

  draft
}

pub fn with_banned(roster: Roster, choices: [List<Choice>], visit: Visit) -> List<List<Choice>> {
  proved require covers(roster, choices) and is_safe(roster, choices)
  claim covers(roster, result) and is_safe(roster, result)
  claim is_marked(result, visit.judge, visit.booth, :banned)
  claim every visits: List<List<Bool>> {
    if solves(roster, choices, visits) and not goes(visits, visit.judge, visit.booth) {
      solves(roster, result, visits)
    }
  }

  var next = copy choices
  next[visit.judge][visit.booth] = :banned
  next
}

// Requires a visit. If that fills its booth or its judge, their other open visits are banned.
pub fn with_required(roster: Roster, choices: [List<Choice>], visit: Visit) -> List<List<Choice>> {
  proved require covers(roster, choices) and is_safe(roster, choices)
  proved require is_marked(choices, visit.judge, visit.booth, :open)
  claim covers(roster, result) and is_safe(roster, result)
  claim is_marked(result, visit.judge, visit.booth, :required)
  claim every visits: List<List<Bool>> {
    if solves(roster, choices, visits) and goes(visits, visit.judge, visit.booth) {
      solves(roster, result, visits)
    }
  }

  var next = copy choices
  next[visit.judge][visit.booth] = :required
  spec added = next
  close_if_full_judge(roster, edit next, visit.judge)
  spec half = next
  proof one_more_required(roster, choices, added, visit)
  proof one_more_required(roster, choices, half, visit)
  close_if_full_booth(roster, edit next, visit.booth)
  prove every j in 0..roster.judges.size {
    every b in 0..roster.booths.size {
      is_marked(next, j, b, :required)
        == (is_marked(choices, j, b, :required) or (j == visit.judge and b == visit.booth))
    }
  }

  proof one_more_required(roster, choices, next, visit)
  next
}

fn close_if_full_judge(roster: Roster, edit choices: List<List<Choice>>, judge: Int) {
  proved require covers(roster, choices)
  claim covers(roster, choices)
  claim every j in 0..roster.judges.size {
    every b in 0..roster.booths.size {
      choices[j][b]
        == if j == judge and required_load(roster, old choices, j) >= roster.judges[j].limit {
          closed((old choices)[j][b])
        } else {
          (old choices)[j][b]
        }
    }
  }

  claim every visits: List<List<Bool>> {
    if solves(roster, old choices, visits) { solves(roster, choices, visits) }
  }

  if choices[judge].count(choice => choice == :required) < roster.judges[judge].limit { return }
  choices[judge] = choices[judge].map(choice => closed(choice))
}

fn close_if_full_booth(roster: Roster, edit choices: List<List<Choice>>, booth: Int) {
  proved require covers(roster, choices)
  claim covers(roster, choices)
  claim every j in 0..roster.judges.size {
    every b in 0..roster.booths.size {
      choices[j][b]
        == if b == booth
            and required_panel(roster, old choices, b) >= roster.booths[b].judges_needed {
              closed((old choices)[j][b])
            } else {
              (old choices)[j][b]
            }
    }
  }

  claim every visits: List<List<Bool>> {
    if solves(roster, old choices, visits) { solves(roster, choices, visits) }
  }

  if choices.count(row => row[booth] == :required) < roster.booths[booth].judges_needed { return }
  for edit row in choices { row[booth] = closed(row[booth]) }
}

fn closed(choice: Choice) -> Choice {
  if choice == :required { :required } else { :banned }
}
