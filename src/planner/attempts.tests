import random
import ./choices { first_choices, with_banned, with_required }
import ./roster { Roster }
import ./samples { model_is_staffed, model_is_valid, varied_roster }

fn agrees_with(choices: [List<Choice>], visits: [List<Bool>]) -> Bool {
  every j, row in choices {
    every b, choice in row {
      choice != if visits[j][b] { Choice.banned } else { Choice.required }
    }
  }
}

// Makes one of the search's attempts, and checks what the planner takes for granted about it. Where
// the planner would panic, so does this.
fn checked_attempt(request: Request, choices: [List<Choice>]) -> Attempt {
  roster = request.roster
  if staff(request, choices) is :staffed(draft) {
    expect model_is_staffed(roster, draft.visits()) and agrees_with(choices, draft.visits())
  }

  made = attempt(request, choices)
  match made {
    :linked(draft) => expect model_is_valid(roster, draft.visits())
    :blocked(_) => {}
    // Branching on a visit that's already settled would never end.
    :split(Split { groups, crossing, .. }) =>
      expect groups.all.size >= 2 and choices[crossing.judge][crossing.booth] == :open
  }

  made
}

type Tally { linked: Int = 0, short: Int = 0, cut_off: Int = 0, thin: Int = 0, split: Int = 0 }

fn Tally.add(edit self, made: Attempt) {
  match made {
    :linked(_) => @linked += 1
    :blocked(:too_few_judges(_)) => @short += 1
    :blocked(:cut_off(_)) => @cut_off += 1
    :blocked(:too_little_overlap(_)) => @thin += 1
    :blocked(:always_split(_)) => panic("only a whole search can show that")
    :split(_) => @split += 1
  }
}

fn Tally.rarest(self) -> Int? { [@linked, @short, @cut_off, @thin, @split].min() }

// Unlike the planner, this goes on after it has found a plan, into the branches that are left.
fn try_branches(roster: Roster, edit tally: Tally) {
  request = Request.first(roster)
  var untried: List<List<List<Choice>>> = [first_choices(request)]
  for _ in 0..100 {
    choices = untried.pop() else return
    made = checked_attempt(request, choices)
    tally.add(made)
    if made is :split(Split { crossing, .. }) {
      untried.push(with_banned(roster, choices, crossing))
      untried.push(with_required(roster, choices, crossing))
    }
  }
}

// Settles the visits one at a time in any order, which reaches choices that the search seldom
// makes.
fn try_any_choices(edit rng: random.Rng, roster: Roster, edit tally: Tally) {
  request = Request.first(roster)
  var choices = first_choices(request)
  loop {
    made = checked_attempt(request, choices)
    tally.add(made)
    if made is :blocked(_) { return }
    visit = rng.choice(open_visits(choices)) else return
    choices = if rng.chance(0.5) {
      with_required(roster, choices, visit)
    } else {
      with_banned(roster, choices, visit)
    }
  }
}

fn open_visits(choices: [List<Choice>]) -> List<Visit> {
  var visits = List<Visit>()
  for judge, row in choices {
    for booth, choice in row {
      if choice == :open { visits.push(Visit { judge, booth }) }
    }
  }

  visits
}

test "thousands of the search's branches each end soundly, or go on from an open visit" {
  var rng = random.new(4), tally = Tally {}
  for _ in 0..600 {
    try_branches(varied_roster(edit rng, rng.between(3, 12)), edit tally)
  }

  expect (tally.rarest() else 0) >= 100
}

test "an attempt is sound under any choices at all" {
  var rng = random.new(5), tally = Tally {}
  for _ in 0..1500 {
    roster = varied_roster(edit rng, rng.between(1, 10))
    try_any_choices(edit rng, roster, edit tally)
  }

  expect (tally.rarest() else 0) >= 50
}

test "no branch panics, whatever the seed" (seed: u64) {
  var rng = random.new(seed), tally = Tally {}
  roster = varied_roster(edit rng, rng.between(0, 10))
  try_branches(roster, edit tally)
  try_any_choices(edit rng, roster, edit tally)
}
