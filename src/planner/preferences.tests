// How well the final plan keeps to the judges' subjects and spreads the load, after linking.
//
// Trades are greedy, so the plan isn't always the best. Where it needn't be, these tests hold it to
// the figures that it reaches today, on rosters from fixed seeds. Lower them when the search
// improves. A change that raises one has made those plans worse.
import random
import ./choices { first_choices }
import ./linking { link }
import ./planner { plan }
import ./request { Request }
import ./roster { Booth, Judge, Roster }
import ./samples {
  model_badness, model_is_connected, model_staffings, random_roster, tangled_roster, tight_roster,
}
import ./staffing { staff }

fn planned_visits(roster: Roster) -> List<List<Bool>>? {
  if plan(roster, max_drafts: 200) is :planned(found) { found.visits } else { none }
}

test "the plan is the best there is, if none of the best staffings needs linking" {
  var rng = random.new(1), compared = 0
  for _ in 0..300 {
    roster = random_roster(edit rng, rng.between(2, 4), rng.between(3, 5), most_limit: 5)
    staffings = model_staffings(roster)
    best = staffings.map(visits => model_badness(roster, visits)).min() else continue
    if staffings.any(
      visits => model_badness(roster, visits) == best and not model_is_connected(visits)
    ) {
      continue
    }

    expect planned_visits(roster) is some(visits) and model_badness(roster, visits) == best
    compared += 1
  }

  expect compared >= 50
}

// How far some plans fall behind the best valid ones, all told.
type Gap {
  plans: Int = 0,
  extra_misses: Int = 0,
  most_extra_misses: Int = 0,
  extra_squared_load: Int = 0,  // This only counts the plans that have no extra miss.
}

fn Gap.add(edit self, roster: Roster) {
  visits = planned_visits(roster) else return
  (misses, squared_load) = model_badness(roster, visits)
  (fewest, evenest) = model_staffings(roster)
      .filter(
        other => model_badness(roster, other) <= (misses, squared_load)
          and model_is_connected(other)
      )
      .map(other => model_badness(roster, other))
      .min()
    else panic("the plan itself is one")
  @plans += 1
  @extra_misses += misses - fewest
  @most_extra_misses = max(@most_extra_misses, misses - fewest)
  if misses == fewest { @extra_squared_load += squared_load - evenest }
}

fn Gap.expect_within(self, bound: Gap) {
  expect @plans == bound.plans
  expect @extra_misses <= bound.extra_misses
  expect @most_extra_misses <= bound.most_extra_misses
  expect @extra_squared_load <= bound.extra_squared_load
}

test "stays near the best plan where judges have room to spare" {
  var rng = random.new(2), gap = Gap {}
  for _ in 0..200 { gap.add(random_roster(edit rng, 4, 6)) }
  gap.expect_within(Gap {
    plans: 147,
    extra_misses: 1,
    most_extra_misses: 1,
    extra_squared_load: 8,
  })
}

test "finds the best plan where two panels have to swap booths" {
  var rng = random.new(3), gap = Gap {}
  for _ in 0..100 { gap.add(tight_roster(edit rng, 4)) }
  gap.expect_within(Gap { plans: 99 })
}

test "stays near the best plan where there are more judges than can be linked" {
  var rng = random.new(4), gap = Gap {}
  for _ in 0..200 {
    gap.add(random_roster(edit rng, 4, 7, most_needed: 2, conflict_odds: 3))
  }

  gap.expect_within(Gap {
    plans: 143,
    extra_misses: 5,
    most_extra_misses: 2,
    extra_squared_load: 8,
  })
}

test "stays near the best plan where the search has to branch" {
  var rng = random.new(5), gap = Gap {}
  for _ in 0..1000 {
    roster = tangled_roster(edit rng, 5)
    if plan(roster, max_drafts: 1) is :gave_up(_, _) { gap.add(roster) }
  }

  gap.expect_within(Gap { plans: 45, extra_misses: 12, most_extra_misses: 2 })
}

fn trades_fail_to_link(roster: Roster) -> Bool {
  request = Request.first(roster)
  :staffed(first) = staff(request, first_choices(request)) else return false
  var draft = copy first
  link(request, edit draft).all.size > 1
}

test "stays near the best plan where it takes a smaller team or a branch" {
  var rng = random.new(5), gap = Gap {}
  for _ in 0..1000 {
    roster = tangled_roster(edit rng, 5)
    if trades_fail_to_link(roster) { gap.add(roster) }
  }

  gap.expect_within(Gap {
    plans: 185,
    extra_misses: 105,
    most_extra_misses: 6,
    extra_squared_load: 2,
  })
}

// Each subject has twice as many booths as experts, and each booth needs three, so an even load is
// six. The booths and the judges come in any order.
fn fair_of_subjects(edit rng: random.Rng, subject_count: Size, limit: Int) -> Roster {
  var booths = List<Booth>(), judges = List<Judge>()
  for subject in 0..subject_count {
    for _ in 0..rng.between(3, 5) {
      judges.push(Judge { name: "j{judges.size}", expertise: ["s{subject}"], limit })
      for _ in 0..2 {
        booths.push(Booth { name: "b{booths.size}", subjects: ["s{subject}"], judges_needed: 3 })
      }
    }
  }

  rng.shuffle(edit booths)
  rng.shuffle(edit judges)
  Roster.new(booths, judges)
}

test "with room to spare, each further subject costs one match, and none buys a second link" (
  seed: u64,
) {
  var rng = random.new(seed)
  subject_count = rng.between(1, 8)
  roster = fair_of_subjects(edit rng, subject_count, limit: rng.between(7, 12))
  visits = planned_visits(roster) else panic("there's a plan")
  expect model_badness(roster, visits).0 == subject_count - 1
  for row in visits { expect 5 <= row.count(flag => flag) <= 7 }
}

test "with no room to spare, each further subject costs at most one swap" (seed: u64) {
  var rng = random.new(seed)
  subject_count = rng.between(1, 8)
  roster = fair_of_subjects(edit rng, subject_count, limit: 6)
  visits = planned_visits(roster) else panic("there's a plan")
  expect model_badness(roster, visits).0 <= 2 * (subject_count - 1)
}

// Adds up the misses and the squared loads of twenty plans.
fn total_badness(draw: fn(edit random.Rng) -> Roster) -> (Int, Int) {
  var rng = random.new(6), misses = 0, squared_load = 0
  for _ in 0..20 {
    roster = draw(edit rng)
    badness = model_badness(roster, planned_visits(roster) else panic("there's a plan"))
    misses += badness.0
    squared_load += badness.1
  }

  (misses, squared_load)
}

// These are too large to try every plan, so the figures are the totals themselves.
test "keeps its matches and an even load on fairs of forty booths" {
  busy = total_badness(rng => random_roster(edit rng, 40, 45, most_limit: 6))
  crowded = total_badness(rng => random_roster(edit rng, 40, 100, most_limit: 6))
  thin = total_badness(rng => random_roster(edit rng, 40, 60, most_needed: 2, most_limit: 6))
  tight = total_badness(rng => tight_roster(edit rng, 40))
  expect busy.0 <= 74 and busy.1 <= 4221
  expect crowded.0 <= 41 and crowded.1 <= 3278
  expect thin.0 <= 40 and thin.1 <= 3563
  expect tight.0 <= 380 and tight.1 <= 3620
}

// Two of the booths need two judges, so only three judges can be linked.
test "three biologists get a biology fair, though the physicists have higher limits" {
  booths = List.filled_by(7, b => Booth {
    name: "b{b}",
    subjects: ["biology"],
    judges_needed: if b < 2 { 2 } else { 1 },
  })

  biologists = List.filled_by(6, j => Judge { name: "bio{j}", expertise: ["biology"], limit: 3 })
  physicists = List.filled_by(3, j => Judge { name: "phys{j}", expertise: ["physics"], limit: 4 })
  roster = Roster.new(booths, biologists + physicists)
  visits = planned_visits(roster) else panic("there's a plan")
  expect visits.map(row => row.count(flag => flag)).last_items(3) == [0, 0, 0]
}

// Adds judges who know none of the subjects, most of them with more room than anyone else.
fn with_laymen(edit rng: random.Rng, roster: Roster) -> Roster {
  var judges = copy roster.judges
  for _ in 0..rng.between(1, 10) {
    judges.push(Judge { name: "j{judges.size}", expertise: ["none"], limit: rng.between(1, 30) })
  }

  rng.shuffle(edit judges)
  Roster.new(roster.booths, judges)
}

test "where the experts can do it all, nobody else is given a booth" (seed: u64) {
  var rng = random.new(seed)
  booths = List.filled_by(rng.between(1, 15), b => Booth {
    name: "b{b}",
    subjects: ["s"],
    judges_needed: [1, 1, 2, 2, 3][rng.below(5)],
  })

  judges = List.filled_by(rng.between(3, 30), j => Judge {
    name: "j{j}",
    expertise: ["s"],
    limit: rng.between(1, 6),
  })

  experts = Roster.new(booths, judges)
  if planned_visits(experts) is none { return }
  roster = with_laymen(edit rng, experts)
  visits = planned_visits(roster) else panic("the experts' plan is still one")
  expect model_badness(roster, visits).0 == 0
}

// Every other booth needs two judges, and the rest need one. Each subject has an expert for every
// visit, which is far more than can be linked.
fn crowded_fair(edit rng: random.Rng, subject_count: Size) -> Roster {
  var booths = List<Booth>(), judges = List<Judge>()
  for subject in 0..subject_count {
    limit = rng.between(4, 8)
    for n in 0..rng.between(4, 12) {
      judges_needed = 2 - n % 2
      booths.push(Booth { name: "b{booths.size}", subjects: ["s{subject}"], judges_needed })
      for _ in 0..judges_needed {
        judges.push(Judge { name: "j{judges.size}", expertise: ["s{subject}"], limit })
      }
    }
  }

  rng.shuffle(edit booths)
  with_laymen(edit rng, Roster.new(booths, judges))
}

test "with more judges than can be linked, each further subject costs at most one swap" (
  seed: u64,
) {
  var rng = random.new(seed)
  subject_count = rng.between(1, 5)
  roster = crowded_fair(edit rng, subject_count)
  visits = planned_visits(roster) else panic("there's a plan")
  expect model_badness(roster, visits).0 <= 2 * (subject_count - 1)
}
