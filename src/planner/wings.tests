// Fairs in wings, each drawn around a plan, so that there's known to be one.
import random
import ./planner { plan }
import ./roster { Booth, Judge, Roster }
import ./samples { model_is_valid }

// A judge in the plan that a fair is drawn around. A floater has no wing.
data Planted { wing: Int?, booths: List<Int> }

// Ties each booth to an earlier one, through a new judge or one who's already at work. Any plan for
// a fair in wings could be drawn, but most have few visits that aren't needed for a link.
fn planted_plan(edit rng: random.Rng, wing_of: [Int]) -> List<Planted> {
  new_odds = [0.2, 0.6, 1.0][rng.below(3)]
  floater_odds = [0.0, 0.0, 0.1, 0.5][rng.below(4)]
  var judges: List<Planted> = [Planted { wing: wing_of[0], booths: [0] }]
  for booth in 1..wing_of.size {
    first = wing_of.find(wing_of[booth]) else booth
    wing: Int? = if first == booth or rng.chance(floater_odds) { none } else { wing_of[booth] }
    able = List.filled_by(judges.size, j => j).filter(j => judges[j].wing == wing)
    if not rng.chance(new_odds) and rng.choice(able) is some(judge) {
      judges[judge].booths.push(booth)
    } else {
      earlier = rng.between(if wing is none { 0 } else { first }, booth - 1)
      judges.push(Planted { wing, booths: [earlier, booth] })
    }
  }

  for _ in 0..[0, 0, 3, wing_of.size][rng.below(4)] {
    booth = rng.below(wing_of.size)
    judges.push(Planted { wing: wing_of[booth], booths: [booth] })
  }

  for _ in 0..[0, 0, 3, 3 * wing_of.size][rng.below(4)] {
    booth = rng.below(wing_of.size)
    edit judge = judges[rng.below(judges.size)]
    if judge.wing is none or judge.wing == wing_of[booth] { _ = judge.booths.push_unique(booth) }
  }

  judges
}

// The booths need what the plan gives them, and few judges have room for more than it gives them.
// Some fairs have judges that it doesn't use. Subjects take no account of the wings.
fn planted_fair(edit rng: random.Rng, wing_count: Int, most_booths: Int) -> Roster {
  var wing_of = List<Int>()
  for wing in 0..wing_count { wing_of.grow_by(rng.between(1, most_booths), wing) }
  var planted = planted_plan(edit rng, wing_of)
  for _ in 0..[0, 0, 3, wing_of.size][rng.below(4)] {
    planted.push(Planted {
      wing: if rng.chance(0.1) { none } else { rng.below(wing_count) },
      booths: [],
    })
  }

  subjects = List.filled_by([0, 2, 5][rng.below(3)], s => "s{s}")
  var booths = List.filled_by(wing_of.size, b => Booth {
    name: "b{b}",
    subjects: rng.sample(subjects, min(subjects.size, 1)),
    judges_needed: planted.count(judge => judge.booths.has(b)),
  })

  room_odds = [0.0, 0.0, 0.2][rng.below(3)]
  var judges = List.filled_by(planted.size, j => {
    Planted { wing, booths: round } = planted[j]
    has_room = round.is_empty() or rng.chance(room_odds)
    Judge {
      name: "j{j}",
      expertise: rng.sample(subjects, min(subjects.size, 1)),
      limit: round.size + if has_room { rng.between(1, 3) } else { 0 },
      conflicts: List
        .filled_by(wing_of.size, b => b)
        .filter(b => wing is not none and wing != wing_of[b])
        .map(b => "b{b}"),
    }
  })

  rng.shuffle(edit booths)
  rng.shuffle(edit judges)
  Roster.new(booths, judges)
}

test "a fair in wings is planned with no option, whatever its subjects, needs and limits" {
  set_time_limit(120s)
  var rng = random.new(1)
  for _ in 0..20 {
    roster = planted_fair(edit rng, rng.between(5, 40), most_booths: 5)
    expect plan(roster) is :planned(found) and model_is_valid(roster, found.visits)
  }
}
