// These tests run the real main on a simulated machine.
import server/scenarios { CommandResult, run_command, write_file }

const example: [u8] = embed "../examples/fair.json"

fn expect_run(roster: [u8], expected: CommandResult, options: Str = "") {
  scenarios.run(main, autostart: false, files: [], () => {
    write_file("fair.json", roster)
    expect run_command("fair.json {options}") == expected
  })
}

// Each argument is the items of a JSON list.
fn fair_json(judges_per_booth: Int, booths: Str, judges: Str) -> Text {
  "\{\"judges_per_booth\": {judges_per_booth}, \"booths\": [{booths}], \"judges\": [{judges}]}"
}

fn refusal(message: Str) -> CommandResult {
  CommandResult { exit_code: 2, stderr: "judge-planner: {message}\n" }
}

// The booths are named by letters, and the judges, each a limit and their conflicts, by numbers.
fn roster_json(judges_per_booth: Int, booths: Str, judges: [(Int, Str)]) -> Text {
  booth_list = booths.char_list().map(name => "\{\"name\": \"{name}\"}").join(", ")
  judge_list = List
    .filled_by(judges.size, j => {
      conflicts = judges[j].1.char_list().map(name => "\"{name}\"").join(", ")
      "\{\"name\": \"J{j + 1}\", \"limit\": {judges[j].0}, \"conflicts\": [{conflicts}]}"
    })
    .join(", ")

  fair_json(judges_per_booth, booth_list, judge_list)
}

test "prints each judge's booths" with scenarios {
  expect_run(example, CommandResult {
    stdout: """
      Ada: 2 booths (limit 4)
        Bean Sprouts
        Pond Life
      Bo: 3 booths (limit 3)
        Bread Mold
        Bean Sprouts
        Pond Life
      Cy: 3 booths (limit 3)
        Bread Mold (outside their expertise)
        Kite Lift
        Solar Oven
      Dee: 3 booths (limit 3)
        Kite Lift
        Pendulums
        Solar Oven
      Eli: 2 booths (limit 2)
        Pendulums
        Solar Oven

      Working judges, all linked through shared booths: 5 of 5
      Visits outside a judge's expertise: 1 of 13

      """,
  })
}

test "lists an idle judge, and keeps a name to one line" with scenarios {
  expect_run(roster_json(1, "A", [(1, "A"), (1, "")]).replace("J2", "J\\n2"), CommandResult {
    stdout: """
      J1: 0 booths (limit 1)
      J\u{FFFD}2: 1 booth (limit 1)
        A

      Working judges, all linked through shared booths: 1 of 2
      Visits outside a judge's expertise: 0 of 1

      """,
  })
}

test "names the booths that are short of judges" with scenarios {
  expect_run(roster_json(2, "ABC", [(3, ""), (1, ""), (3, "AC")]), CommandResult {
    exit_code: 1,
    stdout: """
      No plan: the request is proven impossible.
      Unmet: enough judges for each booth.
      Limits and conflicts allow only 3 of the 4 visits needed at:
        A
        C

      """,
  })
}

test "names the booths that are cut off" with scenarios {
  expect_run(roster_json(2, "ABC", [(2, "C"), (2, "C"), (2, "AB"), (2, "AB")]), CommandResult {
    exit_code: 1,
    stdout: """
      No plan: the request is proven impossible.
      Unmet: linking all the judges.
      Limits and conflicts let nobody visit both the rest of the fair and any of:
        C

      """,
  })
}

test "says when the booths leave too little overlap" with scenarios {
  expect_run(roster_json(1, "ABC", [(2, ""), (2, "")]), CommandResult {
    exit_code: 1,
    stdout: """
      No plan: the request is proven impossible.
      Unmet: linking all the judges.
      With so few judges at each booth, at most 1 judge can be linked.
      Limits and conflicts allow a team of that size only 2 of the 3 visits needed.

      """,
  })
}

// Only J7 can go between the three pairs of booths, and has room for two visits.
fn three_wings() -> Text {
  conflicts: List<Text> = ["CDEF", "CDEF", "ABEF", "ABEF", "ABCD", "ABCD", ""]
  roster_json(2, "ABCDEF", conflicts.map(booths => (2, booths[..])))
}

test "tells a complete search from one that gave up" with scenarios {
  roster = three_wings()
  closest = """
    The closest attempt had 2 panels with no booth in common:
      Judges:
        J1
        J2
        J5
        J6
        J7
      Booths:
        A
        B
        E
        F
      Judges:
        J3
        J4
      Booths:
        C
        D

    """
  proven = """
    No plan: the request is proven impossible.
    Unmet: linking all the judges.
    Every way to staff the booths leaves the judges in separate panels.

    """
  gave_up = """
    No plan: the search gave up after 1 draft. One may still exist, and a higher --max-drafts searches longer.
    Unmet: linking all the judges.
    Every booth can be staffed, but no way to link the judges was found.

    """
  match each(true, false) {
    true => expect_run(roster, CommandResult { exit_code: 1, stdout: proven + closest })
    false => expect_run(
      roster,
      CommandResult { exit_code: 3, stdout: gave_up + closest },
      "--max-drafts 1",
    )
  }
}

test "a mistake in the roster is reported, and nothing is planned" with scenarios {
  (roster, message) = each(
    (
      roster_json(1, "A", [(1, "B")]),
      `J1 has a conflict with "B", but no booth has exactly that name`,
    ),
    (roster_json(1, "Aa", []), `two booths are named "a"`),
    (roster_json(1, "A", [(1, ""), (1, "")]).replace("J2", "j1"), `two judges are named "j1"`),
    (roster_json(1, " ", []), "every booth and judge needs a name"),
    (roster_json(1, "A", [(-1, "")]), `"judges[0].limit": can't be negative`),
  )
  expect_run(roster, refusal(message))
}

test "spaces before a judge's name don't put their booths on another judge's list" with scenarios {
  expect_run(roster_json(1, "A", [(1, "A"), (1, "")]).replace("J2", "  J2"), CommandResult {
    stdout: """
      J1: 0 booths (limit 1)
      J2: 1 booth (limit 1)
        A

      Working judges, all linked through shared booths: 1 of 2
      Visits outside a judge's expertise: 0 of 1

      """,
  })
}

test "a judge who's pasted in again with an invisible mark is refused" with scenarios {
  again = each("\u{FEFF}Ada", "A\u{AD}da", "\u{200B} ADA")
  judges = `{"name": "Ada", "limit": 1, "conflicts": ["Mold"]}, `
    + "\{\"name\": \"{again}\", \"limit\": 1}, "
    + `{"name": "Bo", "limit": 1}`
  expect_run(fair_json(2, `{"name": "Mold"}`, judges), refusal("two judges are named \"{again}\""))
}

test "an invisible mark doesn't make a second booth, or a name" with scenarios {
  (booths, judges, message) = each(
    (`{"name": "Mold"}, {"name": "Mold\u200B"}`, "", "two booths are named \"Mold\u{200B}\""),
    (`{"name": "\u200B \u200B"}`, "", "every booth and judge needs a name"),
    ("", `{"name": "\u200B \u200B", "limit": 1}`, "every booth and judge needs a name"),
  )
  expect_run(fair_json(1, booths, judges), refusal(message))
}

test "an invisible mark doesn't hide a booth's subject from its expert" with scenarios {
  booth = `{"name": "Mold", "subjects": ["biology\u200B"]}`
  judges = `{"name": "Ada", "expertise": ["physics"], "limit": 1}, `
    + `{"name": "Bo", "expertise": ["biology"], "limit": 1}`
  expect_run(fair_json(1, booth, judges), CommandResult {
    stdout: """
      Ada: 0 booths (limit 1)
      Bo: 1 booth (limit 1)
        Mold

      Working judges, all linked through shared booths: 1 of 2
      Visits outside a judge's expertise: 0 of 1

      """,
  })
}

test "an invisible mark by itself isn't a subject" with scenarios {
  booth = `{"name": "Mold", "subjects": ["biology", "\u200B"]}`
  judge = `{"name": "Ada", "expertise": ["physics", "\u200B"], "limit": 1}`
  expect_run(fair_json(1, booth, judge), CommandResult {
    stdout: """
      Ada: 1 booth (limit 1)
        Mold (outside their expertise)

      Working judges, all linked through shared booths: 1 of 1
      Visits outside a judge's expertise: 1 of 1

      """,
  })
}

test "a booth keeps its invisible mark, and a conflict has to have it too" with scenarios {
  booth = `{"name": "Mold\u200B"}`
  judges = `{"name": "Ada", "limit": 1, "conflicts": ["Mold\u200B"]}, {"name": "Bo", "limit": 1}`
  match each(true, false) {
    true => expect_run(fair_json(1, booth, judges), CommandResult {
      stdout: """
        Ada: 0 booths (limit 1)
        Bo: 1 booth (limit 1)
          Mold\u{200B}

        Working judges, all linked through shared booths: 1 of 2
        Visits outside a judge's expertise: 0 of 1

        """,
    })
    false => expect_run(
      fair_json(1, booth, judges.replace(`\u200B`, "")),
      refusal(`Ada has a conflict with "Mold", but no booth has exactly that name`),
    )
  }
}

test "the closest attempt has each name on a line of its own" with scenarios {
  roster = three_wings()
    .replace(`"J1"`, `"Lee, Ann"`)
    .replace(`"J2"`, `"Bo"`)
    .replace(`"A"`, `"Salt, Ice and Roads"`)
    .replace(`"B"`, `"Mold"`)
  (options, code) = each(("--max-drafts 1", 3), ("", 1))
  scenarios.run(main, autostart: false, files: [], () => {
    write_file("fair.json", roster)
    run = run_command("fair.json {options}")
    expect run.exit_code == code
    lines = run.stdout.lines()
    expect lines.has("  Judges:") and lines.has("  Booths:")
    for name in ["Lee, Ann", "Bo", "Salt, Ice and Roads", "Mold"] { expect lines.has("    {name}") }
  })
}

test "a search that gives up says how many drafts it made" with scenarios {
  scenarios.run(main, autostart: false, files: [], () => {
    write_file("fair.json", three_wings())
    expect run_command("fair.json --max-drafts 3").stdout.lines()[0]
      == "No plan: the search gave up after 3 drafts. One may still exist, and a higher --max-drafts searches longer."
  })
}

test "the help promises no length of time" with scenarios {
  scenarios.run(main, autostart: false, files: [], () => {
    help = run_command("--help").stdout
    expect help.contains("--max-drafts") and not help.contains("seconds")
  })
}

test "--json prints every judge, under their exact name" with scenarios {
  roster = roster_json(1, "AB", [(0, ""), (2, "")]).replace("J2", ` \"J\n2`)
  stdout = [
    `{"judges": [`,
    `  {"name":"J1","done":[],"to_do":[]},`,
    `  {"name":" \"J\n2","done":[],"to_do":["A","B"]}`,
    "]}\n",
  ].join("\n")
  expect_run(roster, CommandResult { stdout }, "--json")
}

test "with no plan, --json gives the usual text" with scenarios {
  options = each("", "--max-drafts 1")
  scenarios.run(main, autostart: false, files: [], () => {
    write_file("fair.json", three_wings())
    usual = run_command("fair.json {options}")
    expect usual.stdout.starts_with("No plan")
    expect run_command("fair.json --json {options}") == usual
  })
}
