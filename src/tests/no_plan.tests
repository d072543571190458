// What the command says when a request is impossible, or the search gives up.
import server/scenarios { CommandResult }
import ../main { Day, booth, judge, run }

test "names the booths that are short of judges" with scenarios {
  day = Day {
    booths: [booth("A"), booth("B"), booth("C")],
    judges: [judge("J1", 3), judge("J2", 1), judge("J3", 3, conflicts: ["A", "C"])],
  }

  expect day.run() == CommandResult {
    exit_code: 1,
    stdout: """
      No plan: the request is proven impossible.
      Unmet: enough judges for each booth.
      Limits and conflicts allow only 3 of the 4 visits needed at:
        A
        C

      """,
  }
}

test "names the booths that are cut off" with scenarios {
  day = Day {
    booths: [booth("A"), booth("B"), booth("C")],
    judges: [
      judge("J1", 2, conflicts: ["C"]),
      judge("J2", 2, conflicts: ["C"]),
      judge("J3", 2, conflicts: ["A", "B"]),
      judge("J4", 2, conflicts: ["A", "B"]),
    ],
  }

  expect day.run() == CommandResult {
    exit_code: 1,
    stdout: """
      No plan: the request is proven impossible.
      Unmet: linking all the judges.
      Limits and conflicts let nobody visit both the rest of the fair and any of:
        C

      """,
  }
}

test "says when the booths leave too little overlap" with scenarios {
  day = Day {
    judges_per_booth: 1,
    booths: [booth("A"), booth("B"), booth("C")],
    judges: [judge("J1", 2), judge("J2", 2)],
  }

  expect day.run() == CommandResult {
    exit_code: 1,
    stdout: """
      No plan: the request is proven impossible.
      Unmet: linking all the judges.
      With so few judges at each booth, at most 1 judge can be linked.
      Limits and conflicts allow a team of that size only 2 of the 3 visits needed.

      """,
  }
}

// Only J7 can go between the three pairs of booths, and has room for two visits.
fn three_wings(first_booths: [Text] = ["A", "B"]) -> Day {
  wings: List<List<Text>> = [first_booths, ["C", "D"], ["E", "F"]]
  names = wings.flat_map(wing => wing)
  own_judges = List.filled_by(6, j => {
    judge("J{j + 1}", 2, conflicts: names.filter(name => not wings[j / 2].has(name)))
  })

  Day { booths: names.map(name => booth(name)), judges: own_judges + [judge("J7", 2)] }
}

test "tells a complete search from one that gave up" with scenarios {
  closest = """
    The closest attempt had 2 panels with no booth in common:
      Judges:
        J1
        J2
        J5
        J6
        J7
      Booths:
        A
        B
        E
        F
      Judges:
        J3
        J4
      Booths:
        C
        D

    """
  proven = """
    No plan: the request is proven impossible.
    Unmet: linking all the judges.
    Every way to staff the booths leaves the judges in separate panels.

    """
  gave_up = """
    No plan: the search gave up after 1 draft. One may still exist, and a higher --max-drafts searches longer.
    Unmet: linking all the judges.
    Every booth can be staffed, but no way to link the judges was found.

    """
  (options, exit_code, verdict) = each(("", 1, proven), ("--max-drafts 1", 3, gave_up))
  expect three_wings().run(options) == CommandResult { exit_code, stdout: verdict + closest }
}

test "the closest attempt has each name on a line of its own" with scenarios {
  var day = three_wings(["Salt, Ice and Roads", "Mold"])
  day.judges[0] = day.judges[0].replace("J1", "Lee, Ann")
  day.judges[1] = day.judges[1].replace("J2", "Bo")
  (options, code) = each(("--max-drafts 1", 3), ("", 1))
  ran = day.run(options)
  expect ran.exit_code == code
  lines = ran.stdout.lines()
  expect lines.has("  Judges:") and lines.has("  Booths:")
  for name in ["Lee, Ann", "Bo", "Salt, Ice and Roads", "Mold"] { expect lines.has("    {name}") }
}

test "a search that gives up says how many drafts it made" with scenarios {
  expect three_wings().run("--max-drafts 3").stdout.lines()[0]
    == "No plan: the search gave up after 3 drafts. One may still exist, and a higher --max-drafts searches longer."
}

test "with no plan, --json gives the usual text" with scenarios {
  options = each("", "--max-drafts 1")
  usual = three_wings().run(options)
  expect usual.stdout.starts_with("No plan")
  expect three_wings().run("--json {options}") == usual
}

test "the help promises no length of time" with scenarios {
  help = run("--help").stdout
  expect help.contains("--max-drafts") and not help.contains("seconds")
}
