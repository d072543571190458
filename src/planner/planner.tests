import random
import ./obstacles { Overlap, Shortage }
import ./roster { Booth, Judge }
import ./samples {
  chained_roster, model_is_connected, model_is_valid, model_staffings, random_roster, roster_of,
  tangled_roster, three_wings, varied_roster, visits_of, winged_roster, Wing,
}

test "a fair with no booths has an empty plan" {
  expect plan(roster_of([], [])) is :planned(_)
  expect plan(roster_of([], [2, 2])) is :planned(found) and found.visits == visits_of(["", ""])
}

test "each obstacle is reported" {
  expect plan(roster_of([1], [])) is :impossible(short)
    and short == :too_few_judges(Shortage { booths: ["b0"], needed: 1, available: 0 })
  expect plan(roster_of([2, 2], [2, 2, 2, 2], [(0, 1), (1, 1), (2, 0), (3, 0)]))
      is :impossible(divided)
    and divided == :cut_off(["b0"])
  expect plan(roster_of([1, 1, 1], [2, 2])) is :impossible(thin)
    and thin == :too_little_overlap(Overlap { linkable: 1, needed: 3, available: 2 })
}

test "linking six subjects costs only five subject matches" {
  roster = Roster.new(
    List.filled_by(60, b => Booth { name: "b{b}", subjects: ["s{b % 6}"], judges_needed: 3 }),
    List.filled_by(30, j => Judge { name: "j{j}", expertise: ["s{j % 6}"], limit: 8 }),
  )

  :planned(found) = plan(roster) else panic("there's a plan")
  var misses = 0
  for j, row in found.visits {
    expect 5 <= row.count(flag => flag) <= 7
    for b, is_visited in row { misses += Int(is_visited and b % 6 != j % 6) }
  }

  expect misses == 5
}

test "when each booth needs one judge, the one with enough room gets them all" {
  expect plan(roster_of([1, 1, 1, 1, 1, 1], [5, 6, 5])) is :planned(found)
    and found.visits == visits_of(["......", "xxxxxx", "......"])
}

test "agrees with trying every plan" (seed: u64) {
  var rng = random.new(seed)
  roster = random_roster(edit rng, rng.between(1, 4), rng.between(2, 6))
  match plan(roster) {
    :planned(found) => expect model_is_valid(roster, found.visits)
    :impossible(_) => expect not model_staffings(roster).any(visits => model_is_connected(visits))
    :gave_up(_, _) => panic("a roster this small can be searched completely")
  }
}

test "a complete search proves that one judge can't link three wings with two visits" {
  expect plan(three_wings(2)) is :impossible(:always_split(panels)) and panels.size == 2
  expect plan(three_wings(3)) is :planned(_)
}

test "a search that's cut short says so, and doesn't claim that there's no plan" {
  max_drafts = each(1, 2)
  expect plan(three_wings(2), max_drafts) is :gave_up(panels, drafts)
    and panels.size == 2
    and drafts == max_drafts
}

test "agrees with trying every plan, where conflicts make links scarce" {
  var rng = random.new(1), searched_plans = 0, searched_refusals = 0
  for _ in 0..1500 {
    roster = scarce_roster(edit rng, rng.between(3, 6))
    if plan(roster, max_drafts: 1) is not :gave_up(_, _) { continue }
    has_plan = model_staffings(roster).any(visits => model_is_connected(visits))
    match plan(roster) {
      :planned(found) => {
        expect model_is_valid(roster, found.visits)
        searched_plans += 1
      }
      :impossible(_) => {
        expect not has_plan
        searched_refusals += 1
      }
      :gave_up(_, _) => panic("a roster this small can be searched completely")
    }
  }

  expect searched_plans >= 10 and searched_refusals >= 10
}

// Each judge may visit one to three of the booths, and has room for two.
fn scarce_roster(edit rng: random.Rng, booth_count: Size) -> Roster {
  booths = List.filled_by(booth_count, b => b)
  var conflicts = List<(Int, Int)>()
  limits = List.filled_by(booth_count + rng.between(1, 3), j => {
    for b in rng.sample(booths, booth_count - rng.between(1, 3)) { conflicts.push((j, b)) }
    2
  })

  roster_of(List.filled(booth_count, 2), limits, conflicts)
}

test "agrees with trying every plan, where the search takes more than ten drafts" {
  var rng = random.new(6), plans = 0, refusals = 0
  for _ in 0..1200 {
    roster = tangled_roster(edit rng, 6)
    if plan(roster, max_drafts: 10) is not :gave_up(_, _) { continue }
    match plan(roster) {
      :planned(found) => {
        expect model_is_valid(roster, found.visits)
        plans += 1
      }
      :impossible(_) => {
        expect not model_staffings(roster).any(visits => model_is_connected(visits))
        refusals += 1
      }
      :gave_up(_, _) => panic("a roster this small can be searched completely")
    }
  }

  expect plans >= 5 and refusals >= 50
}

fn with_high_limits_at(roster: Roster, limit: Int) -> Roster {
  judges =
    roster.judges.map(judge => if judge.limit < 3 { judge } else { Judge { ..judge, limit } })
  Roster.new(roster.booths, judges)
}

test "a limit as large as an Int acts like a limit of every booth" {
  var rng = random.new(7)
  for _ in 0..300 {
    roster = varied_roster(edit rng, rng.between(3, 8))
    unlimited = plan(with_high_limits_at(roster, Int.max_value()), max_drafts: 20)
    roomy = plan(with_high_limits_at(roster, roster.booths.size), max_drafts: 20)
    if unlimited is :planned(one) and roomy is :planned(other) {
      expect one.visits == other.visits
    } else {
      expect unlimited == roomy
    }
  }
}

test "seven floaters with two visits each link eight wings" {
  roster = winged_roster([Wing { booths: 4, need: 2, judges: 3 }; 8], floaters: [2; 7])
  expect plan(roster) is :planned(_)
}

// A chain of floaters is always a plan here. They have no visit to spare, and there are too many
// branches for the search to recover from wasting one early.
test "wings are linked by as few floaters as can do it" (seed: u64) {
  var rng = random.new(seed)
  wings = List.filled_by(rng.between(2, 12), _ => {
    need = rng.between(2, 4)
    Wing { booths: rng.between(3, 8), need, judges: need + rng.between(0, 1) }
  })

  expect plan(chained_roster(edit rng, wings)) is :planned(_)
}
