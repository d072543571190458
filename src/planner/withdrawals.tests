// A roster with withdrawn booths is compared with one from which they were deleted by hand.
import random
import ./planner { default_max_drafts, plan, replan }
import ./report
import ./roster { Booth, Judge, Roster }
import ./rules { Plan }
import ./samples { random_rounds, roster_of, varied_roster, visits_of }

fn marking(roster: Roster, names: [Text]) -> Roster {
  Roster.new(
    roster.all_booths.map(booth => Booth { ..booth, withdrawn: names.has(booth.name) }),
    roster.judges,
  )
}

fn deleting(roster: Roster, names: [Text]) -> Roster {
  Roster.new(
    roster.all_booths.filter(booth => not names.has(booth.name)),
    roster.judges.map(judge => Judge {
      ..judge,
      conflicts: judge.conflicts.filter(name => not names.has(name)),
    }),
  )
}

fn some_booths(edit rng: random.Rng, roster: Roster) -> List<Text> {
  roster.booths.filter(_ => rng.chance(0.25)).map(booth => booth.name)
}

test "marking booths gives the same first answer as deleting them and their conflicts" {
  var rng = random.new(1), answers = [0; 6]
  for _ in 0..4000 {
    whole = varied_roster(edit rng, rng.between(1, 12))
    names = some_booths(edit rng, whole)
    (marked, deleted) = (marking(whole, names), deleting(whole, names))
    max_drafts = rng.between(1, 20)
    outcome = plan(marked, max_drafts)
    expect report.describe(outcome) == report.describe(plan(deleted, max_drafts))
    expect default_max_drafts(marked) == default_max_drafts(deleted)
    kind = match outcome {
      :planned(_) => 0
      :gave_up(_, _) => 1
      :impossible(:too_few_judges(_)) => 2
      :impossible(:cut_off(_)) => 3
      :impossible(:too_little_overlap(_)) => 4
      :impossible(:always_split(_)) => 5
    }

    if not names.is_empty() { answers[kind] += 1 }
  }

  expect answers.all(count => count >= 10)
}

test "a repair gives out the same visits as after deleting, unless a withdrawn booth has one done" {
  var rng = random.new(2), repairs = 0, refusals = 0
  for _ in 0..1000 {
    whole = varied_roster(edit rng, rng.between(1, 8))
    earlier = random_rounds(edit rng, whole)
    names = some_booths(edit rng, whole)
    (marked, deleted) = (marking(whole, names), deleting(whole, names))
    if earlier.any(round => round.done.any(name => names.has(name))) {
      expect replan(marked, earlier) fails :too_many_judges(_)
      refusals += 1
      continue
    }

    outcome = replan(marked, earlier, max_drafts: 20)
    expect report.describe(outcome) == report.describe(replan(deleted, earlier, max_drafts: 20))
    repairs += Int(outcome is :planned(_) and not names.is_empty())
  }

  expect repairs >= 50 and refusals >= 50
}

test "taking a mark off gives back the booth and its conflicts" (seed: u64) {
  var rng = random.new(seed)
  whole = varied_roster(edit rng, rng.between(0, 8))
  expect marking(marking(whole, some_booths(edit rng, whole)), []) == whole
}

test "a plan that's made by hand has no place for a withdrawn booth" {
  roster = marking(roster_of([1, 1], [2]), ["b0"])
  expect Plan.new(roster, visits_of(["xx"])) fails :wrong_shape
  expect Plan.new(roster, visits_of(["x"])).assignments()[0].booths == ["b1"]
}
