import ./samples { draft_of, model_is_connected, roster_of, visits_numbered, visits_of }

test "groups list their members in order, and leave out idle judges" {
  groups = Groups.of(draft_of(visits_of(["..x", "...", ".x.", "x.x"])))
  expect groups.all
    == [Group { booths: [0, 2], judges: [0, 3] }, Group { booths: [1], judges: [2] }]
  expect groups.of_booth(2) == 0 and groups.of_judge(2) == 1 and groups.of_judge(1) is none
}

test "groups and cycles are right in every draft of four booths and three judges" {
  roster = roster_of([1, 1, 1, 1], [4, 4, 4])
  for number in 0..1 << 12 {
    visits = visits_numbered(roster, number)
    groups = Groups.of(draft_of(visits))
    expect (groups.all.count(group => not group.judges.is_empty()) <= 1)
      == model_is_connected(visits)
    for judge, row in visits {
      for booth, is_visited in row {
        if not is_visited { continue }
        var fewer = copy visits
        fewer[judge][booth] = false
        without = Groups.of(draft_of(fewer))
        expect groups.is_on_cycle(Visit { judge, booth })
          == (without.of_judge(judge) == without.of_booth(booth))
      }
    }
  }
}
