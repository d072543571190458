import ./samples { roster_of, visits_of }

fn chain() -> Plan {
  Plan.new(roster_of([2, 2, 2], [3; 4]), visits_of(["x..", "xxx", "...", ".xx"]))
}

test "every judge has a round, and what was done stays done, in the roster's order" {
  expect rounds_of(chain(), [Round { judge: "j1", done: ["b2", "b0"] }]) == [
    Round { judge: "j0", to_do: ["b0"] },
    Round { judge: "j1", done: ["b0", "b2"], to_do: ["b1"] },
    Round { judge: "j2" },
    Round { judge: "j3", to_do: ["b1", "b2"] },
  ]
}
