import ./samples { roster_of, visits_of }

fn chain() -> Plan {
  Plan.new(roster_of([2, 2, 2], [3; 4]), visits_of(["x..", "xxx", "...", ".xx"]))
}

test "every judge has a round, and what was done stays done, in the roster's order" {
  expect rounds_of(chain(), [Round { judge: "j1", done: ["b2", "b0"] }]) == [
    Round { judge: "j0", to_do: ["b0"] },
    Round { judge: "j1", done: ["b0", "b2"], to_do: ["b1"] },
    Round { judge: "j2" },
    Round { judge: "j3", to_do: ["b1", "b2"] },
  ]
}

test "a plan has no changes from itself" {
  expect changes(chain(), rounds_of(chain(), [Round { judge: "j1", done: ["b2"] }])).is_empty()
}

test "changes are in the roster's order, and then in the earlier plan's" {
  earlier = [
    Round { judge: "Zed", to_do: ["y", "b1", "x", "b0"] },
    Round { judge: "j2", to_do: ["x", "b2", "y", "b0"] },
    Round { judge: "Idle" },
    Round { judge: "J0", to_do: ["b0"] },
    Round { judge: "j3", to_do: ["b2", "b1"] },
    Round { judge: "j1", done: ["b1"], to_do: ["B0"] },
  ]
  expect changes(chain(), earlier) == [
    Change { judge: "j0", added: ["b0"] },
    Change { judge: "j1", dropped: ["B0"], added: ["b0", "b2"] },
    Change { judge: "j2", dropped: ["b0", "b2", "x", "y"] },
    Change { judge: "Zed", dropped: ["b0", "b1", "y", "x"] },
    Change { judge: "J0", dropped: ["b0"] },
  ]
}
