import random
import ./choices { first_choices }
import ./roster { Booth, Judge }
import ./samples {
  draft_of, model_is_connected, model_is_staffed, random_roster, roster_of, visits_of,
}
import ./staffing { staff }

fn linked(roster: Roster, rows: [Str]) -> List<List<Bool>> {
  var draft = draft_of(visits_of(rows))
  matches = roster.subject_matches()
  _ = Linker.new(roster, matches).link(edit draft)
  draft.visits()
}

// Two biology booths and two physics booths, with two experts in each subject.
fn two_subjects(limit: Int) -> Roster {
  subjects: List<Text> = ["biology", "biology", "physics", "physics"]
  Roster.new(
    List.filled_by(4, b => Booth { name: "b{b}", subjects: [subjects[b]], judges_needed: 2 }),
    List.filled_by(4, j => Judge { name: "j{j}", expertise: [subjects[j]], limit }),
  )
}

test "a judge with room to spare takes one booth from the other panel" {
  expect linked(two_subjects(3), ["xx..", "xx..", "..xx", "..xx"])
    == visits_of([".x..", "xx..", "x.xx", "..xx"])
}

test "judges who are at their limits swap booths" {
  expect linked(two_subjects(2), ["xx..", "xx..", "..xx", "..xx"])
    == visits_of([".xx.", "xx..", "x..x", "..xx"])
}

test "a judge stands down when there are too many to link" {
  expect linked(roster_of([2, 2], [1, 1, 1, 2]), ["x.", "x.", ".x", ".x"])
    == visits_of(["..", "x.", ".x", "xx"])
}

test "a link is never bought with a conflict" {
  roster = roster_of([2, 2], [2, 2, 2, 2], [(0, 1), (1, 1), (2, 0), (3, 0)])
  expect linked(roster, ["x.", "x.", ".x", ".x"]) == visits_of(["x.", "x.", ".x", ".x"])
}

test "linking keeps every booth staffed, and never splits a group" (seed: u64) {
  var rng = random.new(seed)
  roster = random_roster(edit rng, rng.between(1, 12), rng.between(8, 20))
  matches = roster.subject_matches()
  :staffed(first) = staff(roster, matches, first_choices(roster)) else return
  var draft = copy first
  groups = Linker.new(roster, matches).link(edit draft)
  expect model_is_staffed(roster, draft.visits())
  expect (groups.all.size == 1) == model_is_connected(draft.visits())
  expect Groups.of(first).all.all(group => {
    group.booths.all(booth => groups.of_booth(booth) == groups.of_booth(group.booths[0]))
  })
}
