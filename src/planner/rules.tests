import ./samples { model_is_valid, roster_of, visits_numbered, visits_of }

test "a plan lists each judge's booths, and an idle judge needs no link" {
  plan = Plan.new(roster_of([2, 2], [2, 2, 2, 2]), visits_of(["..", "x.", "xx", ".x"]))
  expect plan.assignments() == [
    Assignment { judge: "j0", booths: [] },
    Assignment { judge: "j1", booths: ["b0"] },
    Assignment { judge: "j2", booths: ["b0", "b1"] },
    Assignment { judge: "j3", booths: ["b1"] },
  ]
}

test "each broken rule is refused by name" {
  roster = roster_of([2, 2], [1, 2, 2, 2], [(3, 0)])
  expect Plan.new(roster, visits_of(["x.", "xx", ".x"])) fails :wrong_shape
  expect Plan.new(roster, visits_of(["x.", "xx", ".x", "."])) fails :wrong_shape
  expect Plan.new(roster, visits_of(["..", "xx", ".x", "x."])) fails :conflict
  expect Plan.new(roster, visits_of(["xx", "xx", "..", ".."])) fails :over_limit
  expect Plan.new(roster, visits_of(["x.", "xx", "..", ".."])) fails :wrong_panel_size
  expect Plan.new(roster, visits_of(["x.", "xx", "xx", ".."])) fails :wrong_panel_size
  expect Plan.new(roster, visits_of(["x.", "x.", ".x", ".x"])) fails :not_connected
}

test "the check agrees with the model on every table for three booths and four judges" {
  roster = roster_of([2, each(1, 2, 3), 2], [3, 2, each(1, 2), 2], [(0, 1)])
  for number in 0..1 << 12 {
    visits = visits_numbered(roster, number)
    is_accepted = {
      _ = Plan.new(roster, visits)
      true
    } catch _ {
      false
    }

    expect is_accepted == model_is_valid(roster, visits)
  }
}
