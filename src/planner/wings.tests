// Fairs in wings, each drawn around a plan, so that there's known to be one.
import random
import ./history { History }
import ./planner { plan }
import ./roster { Booth, Judge, Roster }
import ./samples {
  model_is_valid, model_keeps_done, random_rounds, roster_of, varied_roster, model_is_staffed,
}

// A judge in the plan that a fair is drawn around. A floater has no wing.
data Planted { wing: Int?, booths: List<Int> }

// Ties each booth to an earlier one, through a new judge or one who's already at work. Any plan for
// a fair in wings could be drawn, but most have few visits that aren't needed for a link.
fn planted_plan(edit rng: random.Rng, wing_of: [Int]) -> List<Planted> {
  new_odds = [0.2, 0.6, 1.0][rng.below(3)]
  floater_odds = [0.0, 0.0, 0.1, 0.5][rng.below(4)]
  var judges: List<Planted> = [Planted { wing: wing_of[0], booths: [0] }]
  for booth in 1..wing_of.size {
    first = wing_of.find(wing_of[booth]) else booth
    wing: Int? = if first == booth or rng.chance(floater_odds) { none } else { wing_of[booth] }
    able = List.filled_by(judges.size, j => j).filter(j => judges[j].wing == wing)
    if not rng.chance(new_odds) and rng.choice(able) is some(judge) {
      judges[judge].booths.push(booth)
    } else {
      earlier = rng.between(if wing is none { 0 } else { first }, booth - 1)
      judges.push(Planted { wing, booths: [earlier, booth] })
    }
  }

  for _ in 0..[0, 0, 3, wing_of.size][rng.below(4)] {
    booth = rng.below(wing_of.size)
    judges.push(Planted { wing: wing_of[booth], booths: [booth] })
  }

  for _ in 0..[0, 0, 3, 3 * wing_of.size][rng.below(4)] {
    booth = rng.below(wing_of.size)
    edit judge = judges[rng.below(judges.size)]
    if judge.wing is none or judge.wing == wing_of[booth] { _ = judge.booths.push_unique(booth) }
  }

  judges
}

// The booths need what the plan gives them, and few judges have room for more than it gives them.
// Some fairs have judges that it doesn't use. Subjects take no account of the wings.
fn planted_fair(edit rng: random.Rng, wing_count: Int, most_booths: Int) -> Roster {
  var wing_of = List<Int>()
  for wing in 0..wing_count { wing_of.grow_by(rng.between(1, most_booths), wing) }
  var planted = planted_plan(edit rng, wing_of)
  for _ in 0..[0, 0, 3, wing_of.size][rng.below(4)] {
    planted.push(Planted {
      wing: if rng.chance(0.1) { none } else { rng.below(wing_count) },
      booths: [],
    })
  }

  subjects = List.filled_by([0, 2, 5][rng.below(3)], s => "s{s}")
  var booths = List.filled_by(wing_of.size, b => Booth {
    name: "b{b}",
    subjects: rng.sample(subjects, min(subjects.size, 1)),
    judges_needed: planted.count(judge => judge.booths.has(b)),
  })

  room_odds = [0.0, 0.0, 0.2][rng.below(3)]
  var judges = List.filled_by(planted.size, j => {
    Planted { wing, booths: round } = planted[j]
    has_room = round.is_empty() or rng.chance(room_odds)
    Judge {
      name: "j{j}",
      expertise: rng.sample(subjects, min(subjects.size, 1)),
      limit: round.size + if has_room { rng.between(1, 3) } else { 0 },
      conflicts: List
        .filled_by(wing_of.size, b => b)
        .filter(b => wing is not none and wing != wing_of[b])
        .map(b => "b{b}"),
    }
  })

  rng.shuffle(edit booths)
  rng.shuffle(edit judges)
  Roster.new(booths, judges)
}

test "a fair in wings is planned with no option, whatever its subjects, needs and limits" {
  set_time_limit(480s)
  var rng = random.new(1)
  for _ in 0..20 {
    roster = planted_fair(edit rng, rng.between(5, 40), most_booths: 5)
    expect plan(roster) is :planned(found) and model_is_valid(roster, found.visits)
  }
}

// Leaves out the search that comes first, which would plan most of these fairs by itself.
fn is_planned_as_wings(roster: Roster) -> Bool {
  draft_in_wings(Request.first(roster)) is some(draft) and model_is_valid(roster, draft.visits())
}

test "a draft for wings is a plan, on thousands of fairs that have one" {
  var rng = random.new(2)
  for _ in 0..5000 {
    expect is_planned_as_wings(planted_fair(edit rng, rng.between(2, 10), rng.between(1, 8)))
  }
}

// Unlike a planted fair, this may have no plan, or wings with few judges of their own or none.
fn random_wings(edit rng: random.Rng) -> Roster {
  var wing_of = List<Int>(), limits = List<Int>(), conflicts = List<(Int, Int)>()
  wing_count = rng.between(2, 4)
  for wing in 0..wing_count { wing_of.grow_by(rng.between(1, 4), wing) }
  for wing in 0..wing_count {
    for _ in 0..rng.between(0, 6) {
      for b, other in wing_of {
        if other != wing { conflicts.push((limits.size, b)) }
      }

      limits.push(rng.between(0, 4))
    }
  }

  for _ in 0..rng.between(1, 6) { limits.push([0, 1, 2, 2, 3, 4, 20][rng.below(7)]) }
  most_needed = rng.between(1, 5)
  roster_of(wing_of.map(_ => rng.between(1, most_needed)), limits, conflicts)
}

test "a draft for wings is a plan wherever the search finds one" {
  var rng = random.new(3), plans = 0
  for _ in 0..3000 {
    roster = random_wings(edit rng)
    if plan(roster, max_drafts: 30) is not :planned(_) { continue }
    expect is_planned_as_wings(roster)
    plans += 1
  }

  expect plans >= 1000
}

test "a draft for wings keeps the other rules and the done visits, whatever the fair" {
  var rng = random.new(4), drafts = 0
  for turn in 0..3000 {
    roster = if turn % 2 == 0 {
      random_wings(edit rng)
    } else {
      varied_roster(edit rng, rng.between(0, 8))
    }

    earlier = random_rounds(edit rng, roster)
    draft = draft_in_wings(Request.new(roster, History.new(roster, earlier))) else continue
    expect model_is_staffed(roster, draft.visits())
      and model_keeps_done(roster, earlier, draft.visits())
    drafts += 1
  }

  expect drafts >= 300
}
