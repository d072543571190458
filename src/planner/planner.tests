import random
import ./obstacles { Overlap, Shortage }
import ./roster { Booth, Judge }
import ./samples {
  model_is_connected, model_is_valid, model_staffings, random_roster, roster_of, visits_of,
}

test "a fair with no booths has an empty plan" {
  expect plan(roster_of([], [])) is :planned(_)
  expect plan(roster_of([], [2, 2])) is :planned(found) and found.visits == visits_of(["", ""])
}

test "each obstacle is reported" {
  expect plan(roster_of([1], [])) is :impossible(short)
    and short == :too_few_judges(Shortage { booths: ["b0"], needed: 1, available: 0 })
  expect plan(roster_of([2, 2], [2, 2, 2, 2], [(0, 1), (1, 1), (2, 0), (3, 0)]))
      is :impossible(divided)
    and divided == :cut_off(["b0"])
  expect plan(roster_of([1, 1, 1], [2, 2])) is :impossible(thin)
    and thin == :too_little_overlap(Overlap { linkable: 1, needed: 3, available: 2 })
}

test "linking six subjects costs only five subject matches" {
  roster = Roster.new(
    List.filled_by(60, b => Booth { name: "b{b}", subjects: ["s{b % 6}"], judges_needed: 3 }),
    List.filled_by(30, j => Judge { name: "j{j}", expertise: ["s{j % 6}"], limit: 8 }),
  )

  :planned(found) = plan(roster) else panic("there's a plan")
  var misses = 0
  for j, row in found.visits {
    expect 5 <= row.count(flag => flag) <= 7
    for b, is_visited in row { misses += Int(is_visited and b % 6 != j % 6) }
  }

  expect misses == 5
}

test "when each booth needs one judge, the one with enough room gets them all" {
  expect plan(roster_of([1, 1, 1, 1, 1, 1], [5, 6, 5])) is :planned(found)
    and found.visits == visits_of(["......", "xxxxxx", "......"])
}

test "agrees with trying every plan" (seed: u64) {
  var rng = random.new(seed)
  roster = random_roster(edit rng, rng.between(1, 4), rng.between(2, 6))
  match plan(roster) {
    :planned(found) => expect model_is_valid(roster, found.visits)
    :impossible(_) => expect not model_staffings(roster).any(visits => model_is_connected(visits))
    :gave_up(panels) => expect panels.size > 1
  }
}
