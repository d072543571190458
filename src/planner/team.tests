import ./choices { first_choices }
import ./samples { roster_of }

fn members(roster: Roster, size: Int) -> List<Bool> {
  only_team(roster, roster.subject_matches(), first_choices(roster), size)
    .map(row => row.has(:open))
}

test "the second pick covers what the first can't, though others have more room" {
  roster = roster_of([2, 1, 1, 1], [9, 9, 9], [(0, 3), (1, 3), (2, 1), (2, 2)])
  expect members(roster, 2) == [true, false, true]
}

test "a judge is only as useful as their limit allows" {
  expect members(roster_of([1, 1, 1], [1, 3, 2]), 1) == [false, true, false]
}
