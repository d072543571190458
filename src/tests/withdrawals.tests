// Withdrawn booths: in a first plan, in a repair, and after a judge has done one.
import server/scenarios { CommandResult }
import ../main { Day, booth, from_plan, judge, refusal, round, run }

fn ada_avoids_oven() -> Day {
  var day = Day {}
  day.judges[0] = judge("Ada", 2, conflicts: ["Oven"])
  day
}

test "a withdrawn booth prints the same as deleting it and its conflict" with scenarios {
  var marked = ada_avoids_oven(), deleted = Day {}
  marked.booths[2] = booth("Oven", withdrawn: true)
  _ = deleted.booths.remove(2)
  options = each("", "--json")
  ran = marked.run(options)
  expect ran.exit_code == 0 and ran == deleted.run(options)
}

test "a mark that's false is the same as none" with scenarios {
  var day = ada_avoids_oven()
  day.booths[2] = `{"name": "Oven", "withdrawn": false}`
  options = each("", "--json")
  ran = day.run(options)
  expect ran.stdout.contains("Oven") and ran == ada_avoids_oven().run(options)
}

test "a withdrawn booth needs no judges" with scenarios {
  var day = Day {}
  day.booths[2] = booth("Oven", needs: 5)
  expect day.run().exit_code == 1
  day.booths[2] = booth("Oven", needs: 5, withdrawn: true)
  expect day.run().exit_code == 0
}

test "every booth may be withdrawn" with scenarios {
  day = Day { booths: ["Mold", "Kite", "Oven"].map(name => booth(name, withdrawn: true)) }
  expect day.run() == CommandResult {
    stdout: """
      Ada: 0 booths (limit 2)
      Bo: 0 booths (limit 2)
      Cy: 0 booths (limit 2)
      Dee: 0 booths (limit 2)

      Working judges, all linked through shared booths: 0 of 4
      Visits outside a judge's expertise: 0 of 0

      """,
  }
}

test "a withdrawn booth is checked like any other" with scenarios {
  (booths, message) = each(
    (booth("Oven", withdrawn: true) + ", " + booth("oven"), `two booths are named "oven"`),
    (
      booth("Oven", withdrawn: true) + ", " + booth("Oven\u{200B}", withdrawn: true),
      "two booths are named \"Oven\u{200B}\"",
    ),
    (booth(" ", withdrawn: true), "every booth and judge needs a name"),
    (booth("Oven", needs: 0, withdrawn: true), `"booths[0].judges_needed": must be at least 1`),
    (
      booth("oven", withdrawn: true),
      `Ada has a conflict with "Oven", but no booth has exactly that name`,
    ),
  )
  expect Day { ..ada_avoids_oven(), booths: [booths] }.run() == refusal(message)
}

test "a mark has to be true or false" with scenarios {
  var day = Day {}
  day.booths[2] =
    booth("Oven", withdrawn: true).replace("true", each(`"yes"`, `"true"`, "1", "0", "null", "[]"))
  ran = day.run()
  expect ran.exit_code == 2 and ran.stderr.contains("booths[2].withdrawn")
}

test "a judge can't be marked as withdrawn" with scenarios {
  ran = Day { judges: [`{"name": "Ada", "limit": 2, "withdrawn": true}`] }.run()
  expect ran == refusal(`"judges[0]": line 1: the name at column 130 isn't allowed here`)
}

fn oven_withdrawn() -> Day {
  var day = Day {}
  day.booths[2] = booth("Oven", withdrawn: true)
  day
}

test "a withdrawn booth's judges lose it, and it leaves the totals" with scenarios {
  expect oven_withdrawn().run(from_plan) == CommandResult {
    stdout: """
      Ada: 1 booth (limit 2)
        Mold
      Bo: 2 booths (limit 2)
        Mold
        Kite
      Cy: 1 booth (limit 2)
        Kite
      Dee: 0 booths (limit 2)

      Working judges, all linked through shared booths: 3 of 4
      Visits outside a judge's expertise: 0 of 4

      Changes from the earlier plan: 2 dropped, 0 added
      Cy:
        - Oven
      Dee:
        - Oven

      """,
  }
}

test "a withdrawn booth is dropped at its place in the roster's order" with scenarios {
  var day = Day {}
  day.booths[0] = booth("Mold", withdrawn: true)
  day.judges[0] = judge("Ada", 2, conflicts: ["Kite"])
  day.judges[1] = judge("Bo", 0)
  expect day.changes()
    == "3 dropped, 1 added\nAda:\n  - Mold\nBo:\n  - Mold\n  - Kite\nDee:\n  + Kite\n"
}

test "a withdrawal frees a judge who was at their limit" with scenarios {
  var day = oven_withdrawn()
  day.judges[0] = judge("Ada", 0)
  day.judges[3] = judge("Dee", 0)
  expect day.changes()
    == "3 dropped, 1 added\nAda:\n  - Mold\nCy:\n  - Oven\n  + Mold\nDee:\n  - Oven\n"
}

test "a booth that comes back is staffed again, around its conflicts" with scenarios {
  saved = oven_withdrawn().run("{from_plan} --json").stdout
  expect run("fair.json {from_plan}", ada_avoids_oven().roster(), saved).stdout
    .ends_with("plan: 0 dropped, 2 added\nCy:\n  + Oven\nDee:\n  + Oven\n")
}

fn cy_has_done_oven() -> Day {
  var day = oven_withdrawn()
  day.earlier[2] = round("Cy", done: ["Oven"], to_do: ["Kite"])
  day
}

test "a done visit to a withdrawn booth stays, and the one to do is dropped" with scenarios {
  expect cy_has_done_oven().run(from_plan) == CommandResult {
    stdout: """
      Ada: 1 booth (limit 2)
        Mold
      Bo: 2 booths (limit 2)
        Mold
        Kite
      Cy: 2 booths (limit 2)
        Kite
        Oven (done)
      Dee: 0 booths (limit 2)

      Working judges, all linked through shared booths: 3 of 4
      Visits outside a judge's expertise: 0 of 5

      Changes from the earlier plan: 1 dropped, 0 added
      Dee:
        - Oven

      """,
  }
}

test "a done visit to a withdrawn booth can be outside a judge's expertise" with scenarios {
  var day = cy_has_done_oven()
  day.booths[2] = booth("Oven", subjects: ["physics"], withdrawn: true)
  printed = day.run(from_plan).stdout
  expect printed.contains(
    "Cy: 2 booths (limit 2)\n  Kite\n  Oven (outside their expertise) (done)\nDee:"
  )
  expect printed.lines().has("Visits outside a judge's expertise: 1 of 5")
}

test "with every booth withdrawn, the done visits are the whole plan" with scenarios {
  var day = Day { booths: ["Mold", "Kite", "Oven"].map(name => booth(name, withdrawn: true)) }
  day.earlier[1] = round("Bo", done: ["Mold", "Kite"])
  day.earlier[2] = round("Cy", done: ["Kite"], to_do: ["Oven"])
  expect day.run(from_plan).stdout.contains("""
    Working judges, all linked through shared booths: 2 of 4
    Visits outside a judge's expertise: 0 of 3

    """)
  expect day.changes() == "3 dropped, 0 added\nAda:\n  - Mold\nCy:\n  - Oven\nDee:\n  - Oven\n"
}

test "a done visit to a withdrawn booth is saved, and counts if the booth comes back"
    with scenarios {
  earlier: List<Text> = [
    `{"name":"Ada","done":[],"to_do":["Mold"]}`,
    `{"name":"Bo","done":[],"to_do":["Mold","Kite"]}`,
    `{"name":"Cy","done":["Oven"],"to_do":["Kite"]}`,
    `{"name":"Dee","done":[],"to_do":[]}`,
  ]
  saved = CommandResult { stdout: "\{\"judges\": [\n  {earlier.join(",\n  ")}\n]}\n" }
  expect cy_has_done_oven().run("{from_plan} --json") == saved
  expect Day { ..oven_withdrawn(), earlier }.run("{from_plan} --json") == saved

  back = Day { ..ada_avoids_oven(), earlier }
  expect back.run(from_plan).stdout.contains("Cy: 2 booths (limit 2)\n  Kite\n  Oven (done)\n")
  expect back.changes() == "0 dropped, 1 added\nDee:\n  + Oven\n"
}

test "a withdrawn booth links the judges who have done it, and nobody else" with scenarios {
  var day = cy_has_done_oven()
  day.judges[3] = judge("Dee", 1)
  day.earlier[3] = round("Dee", done: ["Oven"])
  expect day.run(from_plan).stdout.ends_with("""
    Working judges, all linked through shared booths: 4 of 4
    Visits outside a judge's expertise: 0 of 6

    Changes from the earlier plan: 0 dropped, 0 added

    """)

  day.earlier[2] = round("Cy", to_do: ["Kite", "Oven"])
  expect day.run(from_plan) == CommandResult {
    exit_code: 1,
    stdout: """
      No plan: the request is proven impossible, given the visits already done.
      Unmet: linking all the judges.
      Limits, conflicts and the visits already done let nobody visit both the rest of the fair and any of:
        Oven

      """,
  }

  day.judges[3] = judge("Dee", 2, conflicts: ["Kite"])
  day.earlier[1] = round("Bo", done: ["Mold"], to_do: ["Kite"])
  expect day.changes() == "2 dropped, 1 added\nAda:\n  - Mold\nCy:\n  - Oven\nDee:\n  + Mold\n"
}

test "done visits to a withdrawn booth that break a rule are refused for that" with scenarios {
  var day = cy_has_done_oven()
  message = match each(0..3) {
    0 => {
      day.earlier = ["Ada", "Cy", "Dee"].map(name => round(name, done: ["Oven"]))
      `"Oven" has been done by more judges than it needs`
    }
    1 => {
      day.judges[2] = judge("Cy", 2, conflicts: ["Oven"])
      `Cy has done "Oven", but has a conflict with it`
    }
    else => {
      day.judges[2] = judge("Cy", 1)
      day.earlier[2] = round("Cy", done: ["Kite", "Oven"])
      "Cy has done more booths than their limit"
    }
  }

  expect day.run(from_plan) == refusal("the earlier plan: {message}")
}
