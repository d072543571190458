// A roster with withdrawn booths is compared with one from which they were deleted by hand.
import random
import ./planner { default_max_drafts, plan, replan }
import ./report
import ./roster { Booth, Judge, Roster }
import ./rounds { Round, rounds_of }
import ./rules { Plan }
import ./samples {
  model_is_connected, model_is_valid, model_keeps_done, model_staffings, random_roster,
  random_rounds, roster_of, tangled_roster, varied_roster, visits_of,
}

fn marking(roster: Roster, names: [Text]) -> Roster {
  Roster.new(
    roster.all_booths.map(booth => Booth { ..booth, withdrawn: names.has(booth.name) }),
    roster.judges,
  )
}

fn deleting(roster: Roster, names: [Text]) -> Roster {
  Roster.new(
    roster.all_booths.filter(booth => not names.has(booth.name)),
    roster.judges.map(judge => Judge {
      ..judge,
      conflicts: judge.conflicts.filter(name => not names.has(name)),
    }),
  )
}

fn some_booths(edit rng: random.Rng, roster: Roster) -> List<Text> {
  roster.booths.filter(_ => rng.chance(0.25)).map(booth => booth.name)
}

test "marking booths gives the same first answer as deleting them and their conflicts" {
  var rng = random.new(1), answers = [0; 6]
  for _ in 0..4000 {
    unmarked = varied_roster(edit rng, rng.between(1, 12))
    names = some_booths(edit rng, unmarked)
    (marked, deleted) = (marking(unmarked, names), deleting(unmarked, names))
    max_drafts = rng.between(1, 20)
    outcome = plan(marked, max_drafts)
    expect report.describe(outcome) == report.describe(plan(deleted, max_drafts))
    expect default_max_drafts(marked) == default_max_drafts(deleted)
    kind = match outcome {
      :planned(_) => 0
      :gave_up(_, _) => 1
      :impossible(:too_few_judges(_)) => 2
      :impossible(:cut_off(_)) => 3
      :impossible(:too_little_overlap(_)) => 4
      :impossible(:always_split(_)) => 5
    }

    if not names.is_empty() { answers[kind] += 1 }
  }

  expect answers.all(count => count >= 10)
}

test "a repair gives out the same visits as after deleting the booths that nobody has done" {
  var rng = random.new(2), repairs = 0
  for _ in 0..1000 {
    unmarked = varied_roster(edit rng, rng.between(1, 8))
    earlier = random_rounds(edit rng, unmarked)
    names = some_booths(edit rng, unmarked).filter(name => done_count(earlier, name) == 0)
    (marked, deleted) = (marking(unmarked, names), deleting(unmarked, names))
    outcome = replan(marked, earlier, max_drafts: 20)
    expect report.describe(outcome) == report.describe(replan(deleted, earlier, max_drafts: 20))
    repairs += Int(outcome is :planned(_) and not names.is_empty())
  }

  expect repairs >= 50
}

fn done_count(earlier: [Round], name: Text) -> Int { earlier.count(round => round.done.has(name)) }

// The judged roster if these booths were withdrawn, with those that nobody has done deleted.
fn model_judged_roster(roster: Roster, names: [Text], earlier: [Round]) -> Roster {
  rest = deleting(roster, names.filter(name => done_count(earlier, name) == 0))
  Roster.new(
    rest.booths.map(booth => if names.has(booth.name) {
      Booth { ..booth, judges_needed: done_count(earlier, booth.name) }
    } else {
      booth
    }),
    rest.judges,
  )
}

test "a withdrawal keeps every done visit, and has a plan whenever trying every plan finds one" {
  var rng = random.new(3), plans = 0, refusals = 0
  for turn in 0..3000 {
    unmarked = if turn % 2 == 0 {
      tangled_roster(edit rng, rng.between(2, 5))
    } else {
      random_roster(edit rng, rng.between(1, 4), rng.between(2, 5))
    }

    earlier = random_rounds(edit rng, unmarked)
    names = some_booths(edit rng, unmarked)
    if names.all(name => done_count(earlier, name) == 0) { continue }
    (marked, judged) = (marking(unmarked, names), model_judged_roster(unmarked, names, earlier))
    outcome = replan(marked, earlier)
    expect report.describe(outcome) == report.describe(replan(judged, earlier))
    :planned(found) = outcome else {
      expect not model_staffings(judged)
        .any(visits => model_keeps_done(judged, earlier, visits) and model_is_connected(visits))
      refusals += 1
      continue
    }

    rounds = rounds_of(found, earlier)
    for j, round in rounds {
      expect round.done == earlier[j].done and not round.to_do.any(name => names.has(name))
    }

    expect model_is_valid(judged, table_of(judged, rounds))
    expect replan(marked, rounds, max_drafts: 1) == outcome

    // A caller still gets back their own roster, whose booths are the columns.
    expect found.roster == marked and found.visits == table_of(marked, rounds)
    plans += 1
  }

  expect plans >= 100 and refusals >= 100
}

fn table_of(roster: Roster, rounds: [Round]) -> List<List<Bool>> {
  rounds.map(round => roster.booths.map(booth => (round.done + round.to_do).has(booth.name)))
}

fn refusal_of(roster: Roster, earlier: [Round]) -> Text? {
  _ = replan(roster, earlier, max_drafts: 1) catch e { return "{e}" }
  none
}

test "a mark never changes whether an earlier plan is refused, or why" {
  var rng = random.new(4), refusals = 0
  for _ in 0..2000 {
    unmarked = varied_roster(edit rng, rng.between(1, 6))
    var earlier = random_rounds(edit rng, unmarked) + [Round { judge: "stranger" }]
    for _ in 0..rng.between(0, 2) {
      edit round = earlier[rng.below(earlier.size)]
      round.done.push("b{rng.between(0, unmarked.booths.size)}")
    }

    refusal = refusal_of(unmarked, earlier)
    expect refusal_of(marking(unmarked, some_booths(edit rng, unmarked)), earlier) == refusal
    refusals += Int(refusal is not none)
  }

  expect 500 <= refusals <= 1500
}

test "taking a mark off gives back the booth and its conflicts" (seed: u64) {
  var rng = random.new(seed)
  unmarked = varied_roster(edit rng, rng.between(0, 8))
  expect marking(marking(unmarked, some_booths(edit rng, unmarked)), []) == unmarked
}

test "a plan that's made by hand has no place for a withdrawn booth" {
  roster = marking(roster_of([1, 1], [2]), ["b0"])
  expect Plan.new(roster, visits_of(["xx"])) fails :wrong_shape
  expect Plan.new(roster, visits_of(["x"])).assignments()[0].booths == ["b1"]
}
