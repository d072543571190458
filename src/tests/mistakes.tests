// Mistakes in the roster and in the earlier plan.
import server/scenarios
import ../main { Day, booth, from_plan, judge, refusal, round }

test "a mistake in the roster is reported, and nothing is planned" with scenarios {
  (booths, judges, message) = each(
    (
      booth("A"),
      judge("J1", 1, conflicts: ["B"]),
      `J1 has a conflict with "B", but no booth has exactly that name`,
    ),
    (booth("A") + ", " + booth("a"), "", `two booths are named "a"`),
    (booth("A"), judge("J1", 1) + ", " + judge("j1", 1), `two judges are named "j1"`),
    (booth(" "), "", "every booth and judge needs a name"),
    (booth("A"), judge("J1", -1), `"judges[0].limit": can't be negative`),
  )
  expect Day { judges_per_booth: 1, booths: [booths], judges: [judges] }.run() == refusal(message)
}

test "a mistake in the earlier plan is refused, with who or what is at fault" with scenarios {
  (earlier, message) = each(
    (round("Ada", done: ["Mold"]), `Ada has done "Mold", but has a conflict with it`),
    (round("Bo", done: ["Mold", "Kite"]), "Bo has done more booths than their limit"),
    (round("Ada", done: ["Mold"], to_do: ["Mold"]), `"Mold" is listed twice under Ada`),
    (round("Ada") + ", " + round("Ada"), `"Ada" is listed twice`),
    (round("ada", done: ["Oven"]), `"ada" has done a visit, but no judge has exactly that name`),
    (
      round("Ada") + `, {"todo": [], "name": "Bo"}`,
      `under Bo, "judges[1]": line 1: todo isn't allowed here. Did you mean to_do?`,
    ),
  )
  var day = Day { earlier: [earlier] }
  day.judges[0] = judge("Ada", 2, conflicts: ["Mold"])
  day.judges[1] = judge("Bo", 1)
  expect day.run(from_plan) == refusal("the earlier plan: {message}")
}

test "a booth that too many judges have done is refused" with scenarios {
  earlier = ["Ada", "Bo", "Dee"].map(name => round(name, done: ["Mold"]))
  expect Day { earlier }.run(from_plan)
    == refusal(`the earlier plan: "Mold" has been done by more judges than it needs`)
}

test "with a mistake in both files, only the roster's is reported" with scenarios {
  var day = Day {}
  day.judges[0] = judge("Ada", 2, conflicts: ["Volcano"])
  day.earlier.push(round("Bo", to_do: ["Mold", "Kite"]))
  expect day.run(from_plan)
    == refusal(`Ada has a conflict with "Volcano", but no booth has exactly that name`)
}
