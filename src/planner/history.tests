import ./samples { roster_of, visits_of }

// j0 has a conflict with b2, and j1 has room for one booth.
fn history_of(earlier: [Round]) -> History {
  History.new(roster_of([2, 2, 2], [2, 1, 2], [(0, 2)]), earlier)
}

test "visits are found by name, in any order, and a judge may be left out" {
  history = history_of([
    Round { judge: "j2", done: ["b2", "b0"] },
    Round { judge: "j0", done: ["b0"], to_do: ["b1"] },
  ])
  expect history.done == visits_of(["x..", "...", "x.x"])
  expect history.planned == visits_of(["xx.", "...", "x.x"])
}

test "a visit to do is no error, though it doesn't fit or its names aren't exact" {
  history = history_of([
    Round { judge: "j0", to_do: ["b2", "B2", "b1\u{200B}", "gone"] },
    Round { judge: "j1", to_do: ["b0", "b1"] },
    Round { judge: "J1", to_do: ["b2"] },
  ])
  expect history.planned == visits_of(["..x", "xx.", "..."])
}

test "an earlier plan with no visit in the roster is the same as none" {
  roster = roster_of([2, 2, 2], [2, 1, 2])
  blank = History.without_visits(roster)
  expect History.new(roster, []) == blank
  expect History.new(roster, [Round { judge: "gone", to_do: ["b0"] }]) == blank
  expect History.new(roster, [Round { judge: "j0", to_do: ["b0"] }]).has_visits
}

test "a repeat is refused, even with an invisible mark or out of the roster" {
  mark = each("", "\u{200B}")
  (judge, booth) = each(("j0", "b0"), ("left", "gone"))
  expect history_of([
    Round { judge },
    Round { judge: judge + mark },
  ]) fails EarlierPlanError.repeated_judge(_)
  for round in [
    Round { judge, done: [booth, booth + mark] },
    Round { judge, to_do: [booth, booth + mark] },
    Round { judge, done: [booth], to_do: [booth + mark] },
  ] {
    expect history_of([round]) fails EarlierPlanError.repeated_booth(_, _)
  }
}

test "a done visit needs the exact names" {
  expect history_of([Round { judge: "J0", done: ["b0"] }]) fails :unknown_judge("J0")
  expect history_of([Round { judge: "j0\u{200B}", done: ["b0"] }]) fails :unknown_judge(_)
  expect history_of([Round { judge: "j0", done: ["b0", "b1 "] }]) fails :unknown_booth("j0", "b1 ")
}

test "done visits can't break a conflict, a limit or a booth's number" {
  expect history_of([Round { judge: "j0", done: ["b2"] }]) fails :conflict("j0", "b2")
  expect history_of([Round { judge: "j1", done: ["b0", "b1"] }]) fails :over_limit("j1")
  all_three = ["j0", "j1", "j2"].map(judge => Round { judge, done: ["b1"] })
  expect history_of(all_three) fails :too_many_judges("b1")
}
