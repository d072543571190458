// Planning again from an earlier plan.
import server/scenarios { CommandResult }
import ../main { Day, booth, from_plan, judge, refusal, round }

test "a valid plan comes back as it was, though a new judge is the only expert" with scenarios {
  var day = Day {}
  day.booths[0] = booth("Mold", subjects: ["biology"])
  day.judges.push(judge("Eli", 2, expertise: ["biology"]))
  printed = day.run(from_plan).stdout
  expect printed.contains("Eli: 0 booths")
  expect printed.ends_with("\n\nChanges from the earlier plan: 0 dropped, 0 added\n")
}

test "a no-show's booths go to the others, and his changes are last if he's out of the roster"
    with scenarios {
  var day = Day {}
  (ada, bo, dee) = ("Ada:\n  + Kite\n", "Bo:\n  - Mold\n  - Kite\n", "Dee:\n  + Mold\n")
  if each(true, false) {
    day.judges[1] = judge("Bo", 0)
    expect day.changes() == "2 dropped, 2 added\n{ada}{bo}{dee}"
  } else {
    _ = day.judges.remove(1)
    expect day.changes() == "2 dropped, 2 added\n{ada}{dee}{bo}"
  }
}

test "a renamed judge is one who's new and one who left" with scenarios {
  day = Day { judges: [judge("Ada", 1), judge("Bob", 2), judge("Cy", 2), judge("Dee", 1)] }
  expect day.changes() == "2 dropped, 2 added\nBob:\n  + Mold\n  + Kite\nBo:\n  - Mold\n  - Kite\n"
}

test "a deleted booth's visits are dropped, unless one is done" with scenarios {
  var day = Day {}
  day.booths[2] = booth("Volcano")
  day.judges[0] = judge("Ada", 2, conflicts: ["Volcano"])
  if each(true, false) {
    expect day.changes()
      == "2 dropped, 2 added\nCy:\n  - Oven\n  + Volcano\nDee:\n  - Oven\n  + Volcano\n"
  } else {
    day.earlier[2] = round("Cy", done: ["Oven"], to_do: ["Kite"])
    expect day.run(from_plan)
      == refusal(`the earlier plan: Cy has done "Oven", but no booth has exactly that name`)
  }
}

fn bo_left_after_mold() -> Day {
  var day = Day {}
  day.judges[1] = judge("Bo", 1)
  day.earlier[1] = round("Bo", done: ["Mold"], to_do: ["Kite"])
  day
}

test "a done visit stays done, and an expert who would split the panels is passed over"
    with scenarios {
  var day = bo_left_after_mold()
  day.booths[1] = booth("Kite", subjects: ["physics"])
  day.judges[3] = judge("Dee", 2, expertise: ["physics"])
  text = """
    Ada: 2 booths (limit 2)
      Mold
      Kite (outside their expertise)
    Bo: 1 booth (limit 1)
      Mold (done)
    Cy: 2 booths (limit 2)
      Kite (outside their expertise)
      Oven
    Dee: 1 booth (limit 2)
      Oven

    Working judges, all linked through shared booths: 4 of 4
    Visits outside a judge's expertise: 2 of 6

    Changes from the earlier plan: 1 dropped, 1 added
    Ada:
      + Kite
    Bo:
      - Kite

    """
  as_json = [
    `{"judges": [`,
    `  {"name":"Ada","done":[],"to_do":["Mold","Kite"]},`,
    `  {"name":"Bo","done":["Mold"],"to_do":[]},`,
    `  {"name":"Cy","done":[],"to_do":["Kite","Oven"]},`,
    `  {"name":"Dee","done":[],"to_do":["Oven"]}`,
    "]}\n",
  ].join("\n")
  (options, stdout) = each(("", text), ("--json --max-drafts 1", as_json))
  expect day.run("{from_plan} {options}") == CommandResult { stdout }
}

test "the mark for a done visit comes last" with scenarios {
  var day = bo_left_after_mold()
  day.booths[0] = booth("Mold", subjects: ["biology"])
  expect day.run(from_plan).stdout.lines().has("  Mold (outside their expertise) (done)")
}

test "a judge moves to link one who has left, unless her own visit is done" with scenarios {
  var day = bo_left_after_mold()
  day.judges[0] = judge("Ada", 1)
  if each(true, false) {
    expect day.changes()
      == "2 dropped, 2 added\nAda:\n  - Mold\n  + Kite\nBo:\n  - Kite\nDee:\n  + Mold\n"
  } else {
    day.earlier[0] = round("Ada", done: ["Mold"])
    expect day.run(from_plan + each("", " --json")) == CommandResult {
      exit_code: 1,
      stdout: """
        No plan: the request is proven impossible, given the visits already done.
        Unmet: linking all the judges.
        Limits, conflicts and the visits already done let nobody visit both the rest of the fair and any of:
          Mold

        """,
    }
  }
}

test "a done visit can leave a booth short, where a visit to do can't" with scenarios {
  var day = bo_left_after_mold()
  day.judges[0] = judge("Ada", 2, conflicts: ["Kite"])
  day.judges[3] = judge("Dee", 2, conflicts: ["Kite"])
  if each(true, false) {
    expect day.run(from_plan) == CommandResult {
      exit_code: 1,
      stdout: """
        No plan: the request is proven impossible, given the visits already done.
        Unmet: enough judges for each booth.
        Limits, conflicts and the visits already done allow only 1 of the 2 visits needed at:
          Kite

        """,
    }
  } else {
    day.earlier = Day {}.earlier
    expect day.changes() == "1 dropped, 1 added\nBo:\n  - Mold\nDee:\n  + Mold\n"
  }
}

test "too little overlap is explained with the done visits kept" with scenarios {
  var day = Day { judges_per_booth: 1 }
  day.earlier[0] = round("Ada", done: ["Mold"])
  expect day.run(from_plan) == CommandResult {
    exit_code: 1,
    stdout: """
      No plan: the request is proven impossible, given the visits already done.
      Unmet: linking all the judges.
      With so few judges at each booth, at most 1 judge can be linked.
      Limits, conflicts and the visits already done allow a team of that size only 2 of the 3 visits needed.

      """,
  }
}

test "with no visit done, an impossible request reads as it does without --from" with scenarios {
  expect Day { judges: [] }.run(from_plan).stdout.lines().first_items(3) == [
    "No plan: the request is proven impossible.",
    "Unmet: enough judges for each booth.",
    "Limits and conflicts allow only 0 of the 6 visits needed at:",
  ]
}

// Each of eight pairs of judges has two booths to itself. The first `left` pairs have a visit to
// do.
fn eight_panels(left: Int) -> Day {
  Day {
    booths: List.filled_by(16, b => booth("B{b}")),
    judges: List.filled_by(16, j => judge("J{j}", 4)),
    earlier: List.filled_by(16, j => {
      (first, second) = ("B{j / 2 * 2}", "B{j / 2 * 2 + 1}")
      if j % 2 == 1 and j / 2 < left {
        round("J{j}", done: [first], to_do: [second])
      } else {
        round("J{j}", done: [first, second])
      }
    }),
  }
}

test "six visits can't join eight panels, however long the search is" with scenarios {
  ran = eight_panels(left: 6).run(from_plan + each(" --max-drafts 1", ""))
  expect ran.exit_code == 1
  expect ran.stdout.lines().first_items(3) == [
    "No plan: the request is proven impossible, given the visits already done.",
    "Unmet: linking all the judges.",
    "Every way to staff the booths leaves the judges in separate panels, given the visits already done.",
  ]
}

test "seven visits can join eight panels" with scenarios {
  expect eight_panels(left: 7).changes().starts_with("7 dropped, 7 added\n")
}
