// These tests run the real main on a simulated machine.
import server/scenarios { CommandResult, read_file, run_command, write_file }

const example: [u8] = embed "../examples/fair.json"
const after_dropout: [u8] = embed "../examples/fair-after-dropout.json"
const plan_so_far: [u8] = embed "../examples/plan-so-far.json"
const readme: [u8] = embed "../README.md"

fn expect_run(roster: [u8], expected: CommandResult, options: Str = "") {
  scenarios.run(main, autostart: false, files: [], () => {
    write_file("fair.json", roster)
    expect run_command("fair.json {options}") == expected
  })
}

// Each argument is the items of a JSON list.
fn fair_json(judges_per_booth: Int, booths: Str, judges: Str) -> Text {
  "\{\"judges_per_booth\": {judges_per_booth}, \"booths\": [{booths}], \"judges\": [{judges}]}"
}

fn refusal(message: Str) -> CommandResult {
  CommandResult { exit_code: 2, stderr: "judge-planner: {message}\n" }
}

// The booths are named by letters, and the judges, each a limit and their conflicts, by numbers.
fn roster_json(judges_per_booth: Int, booths: Str, judges: [(Int, Str)]) -> Text {
  booth_list = booths.char_list().map(name => "\{\"name\": \"{name}\"}").join(", ")
  judge_list = List
    .filled_by(judges.size, j => {
      conflicts = judges[j].1.char_list().map(name => "\"{name}\"").join(", ")
      "\{\"name\": \"J{j + 1}\", \"limit\": {judges[j].0}, \"conflicts\": [{conflicts}]}"
    })
    .join(", ")

  fair_json(judges_per_booth, booth_list, judge_list)
}

test "prints each judge's booths" with scenarios {
  expect_run(example, CommandResult {
    stdout: """
      Ada: 2 booths (limit 4)
        Bean Sprouts
        Pond Life
      Bo: 3 booths (limit 3)
        Bread Mold
        Bean Sprouts
        Pond Life
      Cy: 3 booths (limit 3)
        Bread Mold (outside their expertise)
        Kite Lift
        Solar Oven
      Dee: 3 booths (limit 3)
        Kite Lift
        Pendulums
        Solar Oven
      Eli: 2 booths (limit 2)
        Pendulums
        Solar Oven

      Working judges, all linked through shared booths: 5 of 5
      Visits outside a judge's expertise: 1 of 13

      """,
  })
}

test "lists an idle judge, and keeps a name to one line" with scenarios {
  expect_run(roster_json(1, "A", [(1, "A"), (1, "")]).replace("J2", "J\\n2"), CommandResult {
    stdout: """
      J1: 0 booths (limit 1)
      J\u{FFFD}2: 1 booth (limit 1)
        A

      Working judges, all linked through shared booths: 1 of 2
      Visits outside a judge's expertise: 0 of 1

      """,
  })
}

test "names the booths that are short of judges" with scenarios {
  expect_run(roster_json(2, "ABC", [(3, ""), (1, ""), (3, "AC")]), CommandResult {
    exit_code: 1,
    stdout: """
      No plan: the request is proven impossible.
      Unmet: enough judges for each booth.
      Limits and conflicts allow only 3 of the 4 visits needed at:
        A
        C

      """,
  })
}

test "names the booths that are cut off" with scenarios {
  expect_run(roster_json(2, "ABC", [(2, "C"), (2, "C"), (2, "AB"), (2, "AB")]), CommandResult {
    exit_code: 1,
    stdout: """
      No plan: the request is proven impossible.
      Unmet: linking all the judges.
      Limits and conflicts let nobody visit both the rest of the fair and any of:
        C

      """,
  })
}

test "says when the booths leave too little overlap" with scenarios {
  expect_run(roster_json(1, "ABC", [(2, ""), (2, "")]), CommandResult {
    exit_code: 1,
    stdout: """
      No plan: the request is proven impossible.
      Unmet: linking all the judges.
      With so few judges at each booth, at most 1 judge can be linked.
      Limits and conflicts allow a team of that size only 2 of the 3 visits needed.

      """,
  })
}

// Only J7 can go between the three pairs of booths, and has room for two visits.
fn three_wings() -> Text {
  conflicts: List<Text> = ["CDEF", "CDEF", "ABEF", "ABEF", "ABCD", "ABCD", ""]
  roster_json(2, "ABCDEF", conflicts.map(booths => (2, booths[..])))
}

test "tells a complete search from one that gave up" with scenarios {
  roster = three_wings()
  closest = """
    The closest attempt had 2 panels with no booth in common:
      Judges:
        J1
        J2
        J5
        J6
        J7
      Booths:
        A
        B
        E
        F
      Judges:
        J3
        J4
      Booths:
        C
        D

    """
  proven = """
    No plan: the request is proven impossible.
    Unmet: linking all the judges.
    Every way to staff the booths leaves the judges in separate panels.

    """
  gave_up = """
    No plan: the search gave up after 1 draft. One may still exist, and a higher --max-drafts searches longer.
    Unmet: linking all the judges.
    Every booth can be staffed, but no way to link the judges was found.

    """
  match each(true, false) {
    true => expect_run(roster, CommandResult { exit_code: 1, stdout: proven + closest })
    false => expect_run(
      roster,
      CommandResult { exit_code: 3, stdout: gave_up + closest },
      "--max-drafts 1",
    )
  }
}

test "a mistake in the roster is reported, and nothing is planned" with scenarios {
  (roster, message) = each(
    (
      roster_json(1, "A", [(1, "B")]),
      `J1 has a conflict with "B", but no booth has exactly that name`,
    ),
    (roster_json(1, "Aa", []), `two booths are named "a"`),
    (roster_json(1, "A", [(1, ""), (1, "")]).replace("J2", "j1"), `two judges are named "j1"`),
    (roster_json(1, " ", []), "every booth and judge needs a name"),
    (roster_json(1, "A", [(-1, "")]), `"judges[0].limit": can't be negative`),
  )
  expect_run(roster, refusal(message))
}

test "spaces before a judge's name don't put their booths on another judge's list" with scenarios {
  expect_run(roster_json(1, "A", [(1, "A"), (1, "")]).replace("J2", "  J2"), CommandResult {
    stdout: """
      J1: 0 booths (limit 1)
      J2: 1 booth (limit 1)
        A

      Working judges, all linked through shared booths: 1 of 2
      Visits outside a judge's expertise: 0 of 1

      """,
  })
}

test "a judge who's pasted in again with an invisible mark is refused" with scenarios {
  again = each("\u{FEFF}Ada", "A\u{AD}da", "\u{200B} ADA")
  judges = `{"name": "Ada", "limit": 1, "conflicts": ["Mold"]}, `
    + "\{\"name\": \"{again}\", \"limit\": 1}, "
    + `{"name": "Bo", "limit": 1}`
  expect_run(fair_json(2, `{"name": "Mold"}`, judges), refusal("two judges are named \"{again}\""))
}

// The first judge has a conflict with the only booth.
fn listed_again(name: Str, again: Str) -> Day {
  Day {
    booths: [`{'name': 'Mold'}`],
    judges: [judge(name, 1, ", 'conflicts': ['Mold']"), judge(again, 1), judge("Bo", 1)],
  }
}

test "a judge who's listed again in Turkish capitals is refused" with scenarios {
  (name, again) = each(
    ("Ayşe Yılmaz", "AYŞE YILMAZ"),
    ("Ali Demir", "ALİ DEMİR"),
    ("Sıla", "Sila"),
    ("Ali", "ALI\u{307}"),
  )
  expect listed_again(name, again).first_run() == refusal("two judges are named \"{again}\"")
}

test "an accent on an i still makes another name" with scenarios {
  expect listed_again("Ines", "Ínes").first_run().exit_code == 0
}

test "a Turkish subject matches in small letters" with scenarios {
  day = Day {
    booths: [`{'name': 'Prism', 'subjects': ['Işık'], 'judges_needed': 1}`],
    judges: [judge("Bo", 1), judge("Ada", 1, ", 'expertise': ['ışık']")],
  }

  expect day.first_run() == CommandResult {
    stdout: """
      Bo: 0 booths (limit 1)
      Ada: 1 booth (limit 1)
        Prism

      Working judges, all linked through shared booths: 1 of 2
      Visits outside a judge's expertise: 0 of 1

      """,
  }
}

test "a conflict needs a Turkish name exactly too" with scenarios {
  day = Day { booths: [`{'name': 'Işık'}`], judges: [judge("Ada", 1, ", 'conflicts': ['ışık']")] }
  expect day.first_run()
    == refusal(`Ada has a conflict with "ışık", but no booth has exactly that name`)
}

test "an invisible mark doesn't make a second booth, or a name" with scenarios {
  (booths, judges, message) = each(
    (`{"name": "Mold"}, {"name": "Mold\u200B"}`, "", "two booths are named \"Mold\u{200B}\""),
    (`{"name": "\u200B \u200B"}`, "", "every booth and judge needs a name"),
    ("", `{"name": "\u200B \u200B", "limit": 1}`, "every booth and judge needs a name"),
  )
  expect_run(fair_json(1, booths, judges), refusal(message))
}

test "an invisible mark doesn't hide a booth's subject from its expert" with scenarios {
  booth = `{"name": "Mold", "subjects": ["biology\u200B"]}`
  judges = `{"name": "Ada", "expertise": ["physics"], "limit": 1}, `
    + `{"name": "Bo", "expertise": ["biology"], "limit": 1}`
  expect_run(fair_json(1, booth, judges), CommandResult {
    stdout: """
      Ada: 0 booths (limit 1)
      Bo: 1 booth (limit 1)
        Mold

      Working judges, all linked through shared booths: 1 of 2
      Visits outside a judge's expertise: 0 of 1

      """,
  })
}

test "an invisible mark by itself isn't a subject" with scenarios {
  booth = `{"name": "Mold", "subjects": ["biology", "\u200B"]}`
  judge = `{"name": "Ada", "expertise": ["physics", "\u200B"], "limit": 1}`
  expect_run(fair_json(1, booth, judge), CommandResult {
    stdout: """
      Ada: 1 booth (limit 1)
        Mold (outside their expertise)

      Working judges, all linked through shared booths: 1 of 1
      Visits outside a judge's expertise: 1 of 1

      """,
  })
}

test "a booth keeps its invisible mark, and a conflict has to have it too" with scenarios {
  booth = `{"name": "Mold\u200B"}`
  judges = `{"name": "Ada", "limit": 1, "conflicts": ["Mold\u200B"]}, {"name": "Bo", "limit": 1}`
  match each(true, false) {
    true => expect_run(fair_json(1, booth, judges), CommandResult {
      stdout: """
        Ada: 0 booths (limit 1)
        Bo: 1 booth (limit 1)
          Mold\u{200B}

        Working judges, all linked through shared booths: 1 of 2
        Visits outside a judge's expertise: 0 of 1

        """,
    })
    false => expect_run(
      fair_json(1, booth, judges.replace(`\u200B`, "")),
      refusal(`Ada has a conflict with "Mold", but no booth has exactly that name`),
    )
  }
}

test "the closest attempt has each name on a line of its own" with scenarios {
  roster = three_wings()
    .replace(`"J1"`, `"Lee, Ann"`)
    .replace(`"J2"`, `"Bo"`)
    .replace(`"A"`, `"Salt, Ice and Roads"`)
    .replace(`"B"`, `"Mold"`)
  (options, code) = each(("--max-drafts 1", 3), ("", 1))
  scenarios.run(main, autostart: false, files: [], () => {
    write_file("fair.json", roster)
    run = run_command("fair.json {options}")
    expect run.exit_code == code
    lines = run.stdout.lines()
    expect lines.has("  Judges:") and lines.has("  Booths:")
    for name in ["Lee, Ann", "Bo", "Salt, Ice and Roads", "Mold"] { expect lines.has("    {name}") }
  })
}

test "a search that gives up says how many drafts it made" with scenarios {
  scenarios.run(main, autostart: false, files: [], () => {
    write_file("fair.json", three_wings())
    expect run_command("fair.json --max-drafts 3").stdout.lines()[0]
      == "No plan: the search gave up after 3 drafts. One may still exist, and a higher --max-drafts searches longer."
  })
}

test "the help promises no length of time" with scenarios {
  scenarios.run(main, autostart: false, files: [], () => {
    help = run_command("--help").stdout
    expect help.contains("--max-drafts") and not help.contains("seconds")
  })
}

test "--json prints every judge, under their exact name" with scenarios {
  roster = roster_json(1, "AB", [(0, ""), (2, "")]).replace("J2", ` \"J\n2`)
  stdout = [
    `{"judges": [`,
    `  {"name":"J1","done":[],"to_do":[]},`,
    `  {"name":" \"J\n2","done":[],"to_do":["A","B"]}`,
    "]}\n",
  ].join("\n")
  expect_run(roster, CommandResult { stdout }, "--json")
}

test "with no plan, --json gives the usual text" with scenarios {
  options = each("", "--max-drafts 1")
  scenarios.run(main, autostart: false, files: [], () => {
    write_file("fair.json", three_wings())
    usual = run_command("fair.json {options}")
    expect usual.stdout.starts_with("No plan")
    expect run_command("fair.json --json {options}") == usual
  })
}

// A roster and an earlier plan. Each list holds the items of a JSON list, with ' for a quote.
data Day {
  booths: List<Text> = [`{'name': 'Mold'}`, `{'name': 'Kite'}`, `{'name': 'Oven'}`],
  judges: List<Text> = [judge("Ada", 2), judge("Bo", 2), judge("Cy", 2), judge("Dee", 2)],
  earlier: List<Text> = [
    `{'name': 'Ada', 'to_do': ['Mold']}`,
    `{'name': 'Bo', 'to_do': ['Mold', 'Kite']}`,
    `{'name': 'Cy', 'to_do': ['Kite', 'Oven']}`,
    `{'name': 'Dee', 'to_do': ['Oven']}`,
  ],
}

fn judge(name: Str, limit: Int, fields: Str = "") -> Text {
  "\{'name': '{name}', 'limit': {limit}{fields}}"
}

fn items(list: [Text]) -> Text { list.join(", ").replace("'", "\"") }

fn Day.run(self, options: Str = "") -> CommandResult {
  var ran = CommandResult {}
  scenarios.run(main, autostart: false, files: [], () => {
    earlier = "\{\"judges\": [{items(@earlier)}]}"
    write_file("fair.json", fair_json(2, items(@booths), items(@judges)))
    write_file("plan.json", earlier)
    ran = run_command("fair.json --from plan.json {options}")
    expect read_file("plan.json") == earlier
  })

  ran
}

fn Day.changes(self) -> Text {
  ran = @run()
  expect ran.exit_code == 0
  ran.stdout.cut_text("\n\nChanges from the earlier plan: ").1 else panic("no changes were printed")
}

fn bo_left_after_mold() -> Day {
  var day = Day {}
  day.judges[1] = judge("Bo", 1)
  day.earlier[1] = `{'name': 'Bo', 'done': ['Mold'], 'to_do': ['Kite']}`
  day
}

test "a valid plan comes back as it was, though a new judge is the only expert" with scenarios {
  var day = Day {}
  day.booths[0] = `{'name': 'Mold', 'subjects': ['biology']}`
  day.judges.push(judge("Eli", 2, ", 'expertise': ['biology']"))
  printed = day.run().stdout
  expect printed.contains("Eli: 0 booths")
  expect printed.ends_with("\n\nChanges from the earlier plan: 0 dropped, 0 added\n")
}

test "what --json prints comes back unchanged, whatever is in the names" with scenarios {
  odd = each(`\"\\`, `\n\r\u0000\u007F`, `\u200B\uFEFF`, `\u202E\u2028\uD83E\uDDEA `)
  roster = roster_json(2, "ABC", [(2, ""); 5]).replace("J", "{odd}J").replace("B", "B{odd}")
  scenarios.run(main, autostart: false, files: [], () => {
    write_file("fair.json", roster)
    first = run_command("fair.json --json")
    write_file("plan.json", first.stdout)
    expect first.exit_code == 0 and run_command("fair.json --json --from plan.json") == first
  })
}

test "a no-show's booths go to the others, and his changes are last if he's out of the roster"
    with scenarios {
  var day = Day {}
  (ada, bo, dee) = ("Ada:\n  + Kite\n", "Bo:\n  - Mold\n  - Kite\n", "Dee:\n  + Mold\n")
  if each(true, false) {
    day.judges[1] = judge("Bo", 0)
    expect day.changes() == "2 dropped, 2 added\n{ada}{bo}{dee}"
  } else {
    _ = day.judges.remove(1)
    expect day.changes() == "2 dropped, 2 added\n{ada}{dee}{bo}"
  }
}

test "a done visit stays done, and an expert who would split the panels is passed over"
    with scenarios {
  var day = bo_left_after_mold()
  day.booths[1] = `{'name': 'Kite', 'subjects': ['physics']}`
  day.judges[3] = judge("Dee", 2, ", 'expertise': ['physics']")
  text = """
    Ada: 2 booths (limit 2)
      Mold
      Kite (outside their expertise)
    Bo: 1 booth (limit 1)
      Mold (done)
    Cy: 2 booths (limit 2)
      Kite (outside their expertise)
      Oven
    Dee: 1 booth (limit 2)
      Oven

    Working judges, all linked through shared booths: 4 of 4
    Visits outside a judge's expertise: 2 of 6

    Changes from the earlier plan: 1 dropped, 1 added
    Ada:
      + Kite
    Bo:
      - Kite

    """
  as_json = [
    `{"judges": [`,
    `  {"name":"Ada","done":[],"to_do":["Mold","Kite"]},`,
    `  {"name":"Bo","done":["Mold"],"to_do":[]},`,
    `  {"name":"Cy","done":[],"to_do":["Kite","Oven"]},`,
    `  {"name":"Dee","done":[],"to_do":["Oven"]}`,
    "]}\n",
  ].join("\n")
  (options, stdout) = each(("", text), ("--json --max-drafts 1", as_json))
  expect day.run(options) == CommandResult { stdout }
}

test "the mark for a done visit comes last" with scenarios {
  var day = bo_left_after_mold()
  day.booths[0] = `{'name': 'Mold', 'subjects': ['biology']}`
  expect day.run().stdout.lines().has("  Mold (outside their expertise) (done)")
}

test "a judge moves to link one who has left, unless her own visit is done" with scenarios {
  var day = bo_left_after_mold()
  day.judges[0] = judge("Ada", 1)
  if each(true, false) {
    expect day.changes()
      == "2 dropped, 2 added\nAda:\n  - Mold\n  + Kite\nBo:\n  - Kite\nDee:\n  + Mold\n"
  } else {
    day.earlier[0] = `{'name': 'Ada', 'done': ['Mold']}`
    expect day.run(each("", "--json")) == CommandResult {
      exit_code: 1,
      stdout: """
        No plan: the request is proven impossible, given the visits already done.
        Unmet: linking all the judges.
        Limits, conflicts and the visits already done let nobody visit both the rest of the fair and any of:
          Mold

        """,
    }
  }
}

test "a done visit can leave a booth short, where a visit to do can't" with scenarios {
  var day = bo_left_after_mold()
  day.judges[0] = judge("Ada", 2, ", 'conflicts': ['Kite']")
  day.judges[3] = judge("Dee", 2, ", 'conflicts': ['Kite']")
  if each(true, false) {
    expect day.run() == CommandResult {
      exit_code: 1,
      stdout: """
        No plan: the request is proven impossible, given the visits already done.
        Unmet: enough judges for each booth.
        Limits, conflicts and the visits already done allow only 1 of the 2 visits needed at:
          Kite

        """,
    }
  } else {
    day.earlier = Day {}.earlier
    expect day.changes() == "1 dropped, 1 added\nBo:\n  - Mold\nDee:\n  + Mold\n"
  }
}

test "with no visit done, an impossible request reads as it does without --from" with scenarios {
  expect Day { judges: [] }.run().stdout.lines().first_items(3) == [
    "No plan: the request is proven impossible.",
    "Unmet: enough judges for each booth.",
    "Limits and conflicts allow only 0 of the 6 visits needed at:",
  ]
}

test "a deleted booth's visits are dropped, unless one is done" with scenarios {
  var day = Day {}
  day.booths[2] = `{'name': 'Volcano'}`
  day.judges[0] = judge("Ada", 2, ", 'conflicts': ['Volcano']")
  if each(true, false) {
    expect day.changes()
      == "2 dropped, 2 added\nCy:\n  - Oven\n  + Volcano\nDee:\n  - Oven\n  + Volcano\n"
  } else {
    day.earlier[2] = `{'name': 'Cy', 'done': ['Oven'], 'to_do': ['Kite']}`
    expect day.run()
      == refusal(`the earlier plan: Cy has done "Oven", but no booth has exactly that name`)
  }
}

test "a name in the changes can't pass for another line" with scenarios {
  var day = Day {}
  day.earlier.push(`{'name': '\u200B  + Eli\nAda', 'to_do': ['Pond\n  + \u202EKite']}`)
  expect day.changes()
    == "1 dropped, 0 added\n+ Eli\u{FFFD}Ada:\n  - Pond\u{FFFD}  + \u{FFFD}Kite\n"
}

test "a mistake in the earlier plan is refused, with who or what is at fault" with scenarios {
  (earlier, message) = each(
    (`{'name': 'Ada', 'done': ['Mold']}`, `Ada has done "Mold", but has a conflict with it`),
    (`{'name': 'Bo', 'done': ['Mold', 'Kite']}`, "Bo has done more booths than their limit"),
    (`{'name': 'Ada', 'done': ['Mold'], 'to_do': ['Mold']}`, `"Mold" is listed twice under Ada`),
    (`{'name': 'Ada'}, {'name': 'Ada'}`, `"Ada" is listed twice`),
    (
      `{'name': 'ada', 'done': ['Oven']}`,
      `"ada" has done a visit, but no judge has exactly that name`,
    ),
    (
      `{'name': 'Ada'}, {'todo': [], 'name': 'Bo'}`,
      `under Bo, "judges[1]": line 1: todo isn't allowed here. Did you mean to_do?`,
    ),
  )
  var day = Day { earlier: [earlier] }
  day.judges[0] = judge("Ada", 2, ", 'conflicts': ['Mold']")
  day.judges[1] = judge("Bo", 1)
  expect day.run() == refusal("the earlier plan: {message}")
}

test "a booth that too many judges have done is refused" with scenarios {
  earlier = ["Ada", "Bo", "Dee"].map(name => "\{'name': '{name}', 'done': ['Mold']}")
  expect Day { earlier }.run()
    == refusal(`the earlier plan: "Mold" has been done by more judges than it needs`)
}

test "README.md's dropout runs as shown" with scenarios {
  scenarios.run(main, autostart: false, files: [], () => {
    write_file("fair.json", after_dropout)
    write_file("plan.json", plan_so_far)
    ran = run_command("fair.json --from plan.json")
    expect readme.contains(plan_so_far) and readme.contains("```text\n{ran.stdout}```")
  })
}

fn Day.first_run(self, options: Str = "") -> CommandResult {
  var ran = CommandResult {}
  scenarios.run(main, autostart: false, files: [], () => {
    write_file("fair.json", fair_json(2, items(@booths), items(@judges)))
    ran = run_command("fair.json {options}")
  })

  ran
}

fn withdrawn(name: Str, fields: Str = "") -> Text {
  "\{'name': '{name}', 'withdrawn': true{fields}}"
}

fn ada_avoids_oven() -> Day {
  var day = Day {}
  day.judges[0] = judge("Ada", 2, ", 'conflicts': ['Oven']")
  day
}

test "a withdrawn booth prints the same as deleting it and its conflict" with scenarios {
  var marked = ada_avoids_oven(), deleted = Day {}
  marked.booths[2] = withdrawn("Oven")
  _ = deleted.booths.remove(2)
  options = each("", "--json")
  ran = marked.first_run(options)
  expect ran.exit_code == 0 and ran == deleted.first_run(options)
}

test "a mark that's false is the same as none" with scenarios {
  var day = ada_avoids_oven()
  day.booths[2] = `{'name': 'Oven', 'withdrawn': false}`
  options = each("", "--json")
  ran = day.first_run(options)
  expect ran.stdout.contains("Oven") and ran == ada_avoids_oven().first_run(options)
}

test "a withdrawn booth needs no judges" with scenarios {
  var day = Day {}
  day.booths[2] = `{'name': 'Oven', 'judges_needed': 5}`
  expect day.first_run().exit_code == 1
  day.booths[2] = withdrawn("Oven", ", 'judges_needed': 5")
  expect day.first_run().exit_code == 0
}

test "every booth may be withdrawn" with scenarios {
  day = Day { booths: ["Mold", "Kite", "Oven"].map(name => withdrawn(name)) }
  expect day.first_run() == CommandResult {
    stdout: """
      Ada: 0 booths (limit 2)
      Bo: 0 booths (limit 2)
      Cy: 0 booths (limit 2)
      Dee: 0 booths (limit 2)

      Working judges, all linked through shared booths: 0 of 4
      Visits outside a judge's expertise: 0 of 0

      """,
  }
}

test "a withdrawn booth is checked like any other" with scenarios {
  (booths, message) = each(
    (withdrawn("Oven") + `, {'name': 'oven'}`, `two booths are named "oven"`),
    (withdrawn("Oven") + ", " + withdrawn("Oven\u{200B}"), "two booths are named \"Oven\u{200B}\""),
    (withdrawn(" "), "every booth and judge needs a name"),
    (withdrawn("Oven", ", 'judges_needed': 0"), `"booths[0].judges_needed": must be at least 1`),
    (withdrawn("oven"), `Ada has a conflict with "Oven", but no booth has exactly that name`),
  )
  expect Day { ..ada_avoids_oven(), booths: [booths] }.first_run() == refusal(message)
}

test "a mark has to be true or false" with scenarios {
  var day = Day {}
  day.booths[2] = withdrawn("Oven").replace("true", each("'yes'", "'true'", "1", "0", "null", "[]"))
  ran = day.first_run()
  expect ran.exit_code == 2 and ran.stderr.contains("booths[2].withdrawn")
}

test "a judge can't be marked as withdrawn" with scenarios {
  ran = Day { judges: [judge("Ada", 2, ", 'withdrawn': true")] }.first_run()
  expect ran == refusal(`"judges[0]": line 1: the name at column 130 isn't allowed here`)
}

fn oven_withdrawn() -> Day {
  var day = Day {}
  day.booths[2] = withdrawn("Oven")
  day
}

test "a withdrawn booth's judges lose it, and it leaves the totals" with scenarios {
  expect oven_withdrawn().run() == CommandResult {
    stdout: """
      Ada: 1 booth (limit 2)
        Mold
      Bo: 2 booths (limit 2)
        Mold
        Kite
      Cy: 1 booth (limit 2)
        Kite
      Dee: 0 booths (limit 2)

      Working judges, all linked through shared booths: 3 of 4
      Visits outside a judge's expertise: 0 of 4

      Changes from the earlier plan: 2 dropped, 0 added
      Cy:
        - Oven
      Dee:
        - Oven

      """,
  }
}

fn cy_has_done_oven() -> Day {
  var day = oven_withdrawn()
  day.earlier[2] = `{'name': 'Cy', 'done': ['Oven'], 'to_do': ['Kite']}`
  day
}

test "a done visit to a withdrawn booth stays, and the one to do is dropped" with scenarios {
  expect cy_has_done_oven().run() == CommandResult {
    stdout: """
      Ada: 1 booth (limit 2)
        Mold
      Bo: 2 booths (limit 2)
        Mold
        Kite
      Cy: 2 booths (limit 2)
        Kite
        Oven (done)
      Dee: 0 booths (limit 2)

      Working judges, all linked through shared booths: 3 of 4
      Visits outside a judge's expertise: 0 of 5

      Changes from the earlier plan: 1 dropped, 0 added
      Dee:
        - Oven

      """,
  }
}

test "a done visit to a withdrawn booth is saved, and counts if the booth comes back"
    with scenarios {
  earlier: List<Text> = [
    `{"name":"Ada","done":[],"to_do":["Mold"]}`,
    `{"name":"Bo","done":[],"to_do":["Mold","Kite"]}`,
    `{"name":"Cy","done":["Oven"],"to_do":["Kite"]}`,
    `{"name":"Dee","done":[],"to_do":[]}`,
  ]
  saved = CommandResult { stdout: "\{\"judges\": [\n  {earlier.join(",\n  ")}\n]}\n" }
  expect cy_has_done_oven().run("--json") == saved
  expect Day { ..oven_withdrawn(), earlier }.run("--json") == saved

  back = Day { ..ada_avoids_oven(), earlier }
  expect back.run().stdout.contains("Cy: 2 booths (limit 2)\n  Kite\n  Oven (done)\n")
  expect back.changes() == "0 dropped, 1 added\nDee:\n  + Oven\n"
}

test "a withdrawn booth links the judges who have done it, and nobody else" with scenarios {
  var day = cy_has_done_oven()
  day.judges[3] = judge("Dee", 1)
  day.earlier[3] = `{'name': 'Dee', 'done': ['Oven']}`
  expect day.run().stdout.ends_with("""
    Working judges, all linked through shared booths: 4 of 4
    Visits outside a judge's expertise: 0 of 6

    Changes from the earlier plan: 0 dropped, 0 added

    """)

  day.earlier[2] = `{'name': 'Cy', 'to_do': ['Kite', 'Oven']}`
  expect day.run() == CommandResult {
    exit_code: 1,
    stdout: """
      No plan: the request is proven impossible, given the visits already done.
      Unmet: linking all the judges.
      Limits, conflicts and the visits already done let nobody visit both the rest of the fair and any of:
        Oven

      """,
  }

  day.judges[3] = judge("Dee", 2, ", 'conflicts': ['Kite']")
  day.earlier[1] = `{'name': 'Bo', 'done': ['Mold'], 'to_do': ['Kite']}`
  expect day.changes() == "2 dropped, 1 added\nAda:\n  - Mold\nCy:\n  - Oven\nDee:\n  + Mold\n"
}

test "done visits to a withdrawn booth that break a rule are refused for that" with scenarios {
  var day = cy_has_done_oven()
  message = match each(0..3) {
    0 => {
      day.earlier = ["Ada", "Cy", "Dee"].map(name => "\{'name': '{name}', 'done': ['Oven']}")
      `"Oven" has been done by more judges than it needs`
    }
    1 => {
      day.judges[2] = judge("Cy", 2, ", 'conflicts': ['Oven']")
      `Cy has done "Oven", but has a conflict with it`
    }
    else => {
      day.judges[2] = judge("Cy", 1)
      day.earlier[2] = `{'name': 'Cy', 'done': ['Kite', 'Oven']}`
      "Cy has done more booths than their limit"
    }
  }

  expect day.run() == refusal("the earlier plan: {message}")
}

test "a booth that comes back is staffed again, around its conflicts" with scenarios {
  (gone, back) = (oven_withdrawn(), ada_avoids_oven())
  scenarios.run(main, autostart: false, files: [], () => {
    write_file("fair.json", fair_json(2, items(gone.booths), items(gone.judges)))
    write_file("plan.json", "\{\"judges\": [{items(gone.earlier)}]}")
    write_file("next.json", run_command("fair.json --from plan.json --json").stdout)
    write_file("fair.json", fair_json(2, items(back.booths), items(back.judges)))
    expect run_command("fair.json --from next.json").stdout
      .ends_with("plan: 0 dropped, 2 added\nCy:\n  + Oven\nDee:\n  + Oven\n")
  })
}

test "a withdrawn booth is dropped at its place in the roster's order" with scenarios {
  var day = Day {}
  day.booths[0] = withdrawn("Mold")
  day.judges[0] = judge("Ada", 2, ", 'conflicts': ['Kite']")
  day.judges[1] = judge("Bo", 0)
  expect day.changes()
    == "3 dropped, 1 added\nAda:\n  - Mold\nBo:\n  - Mold\n  - Kite\nDee:\n  + Kite\n"
}

test "a withdrawal frees a judge who was at their limit" with scenarios {
  var day = oven_withdrawn()
  day.judges[0] = judge("Ada", 0)
  day.judges[3] = judge("Dee", 0)
  expect day.changes()
    == "3 dropped, 1 added\nAda:\n  - Mold\nCy:\n  - Oven\n  + Mold\nDee:\n  - Oven\n"
}

test "in an earlier plan, an invisible mark makes a repeat, but another case doesn't"
    with scenarios {
  var day = Day {}
  if each(true, false) {
    day.earlier.push(`{'name': 'ada', 'to_do': ['Oven']}`)
    expect day.changes() == "1 dropped, 0 added\nada:\n  - Oven\n"
  } else {
    day.earlier.push(`{'name': 'Ada\u200B', 'to_do': ['Oven']}`)
    expect day.run() == refusal("the earlier plan: \"Ada\u{200B}\" is listed twice")
  }
}

// Each of eight pairs of judges has two booths to itself. The first `left` pairs have a visit to
// do.
fn eight_panels(left: Int) -> Day {
  Day {
    booths: List.filled_by(16, b => "\{'name': 'B{b}'}"),
    judges: List.filled_by(16, j => judge("J{j}", 4)),
    earlier: List.filled_by(16, j => {
      (first, second) = ("'B{j / 2 * 2}'", "'B{j / 2 * 2 + 1}'")
      if j % 2 == 1 and j / 2 < left {
        "\{'name': 'J{j}', 'done': [{first}], 'to_do': [{second}]}"
      } else {
        "\{'name': 'J{j}', 'done': [{first}, {second}]}"
      }
    }),
  }
}

test "six visits can't join eight panels, however long the search is" with scenarios {
  ran = eight_panels(left: 6).run(each("--max-drafts 1", ""))
  expect ran.exit_code == 1
  expect ran.stdout.lines().first_items(3) == [
    "No plan: the request is proven impossible, given the visits already done.",
    "Unmet: linking all the judges.",
    "Every way to staff the booths leaves the judges in separate panels, given the visits already done.",
  ]
}

test "seven visits can join eight panels" with scenarios {
  expect eight_panels(left: 7).changes().starts_with("7 dropped, 7 added\n")
}
