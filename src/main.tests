// These tests run the real main on a simulated machine.
import server/scenarios { CommandResult, read_file_bytes, run_command, write_file }

const example: [u8] = embed "../examples/fair.json"
const after_dropout: [u8] = embed "../examples/fair-after-dropout.json"
const plan_so_far: [u8] = embed "../examples/plan-so-far.json"
const readme: [u8] = embed "../README.md"

// A roster and an earlier plan, which is only read with `from_plan`. Each list holds the items of a
// JSON list, so that a test can put a mistake in one.
data Day {
  judges_per_booth: Int = 2,
  booths: List<Text> = [booth("Mold"), booth("Kite"), booth("Oven")],
  judges: List<Text> = [judge("Ada", 2), judge("Bo", 2), judge("Cy", 2), judge("Dee", 2)],
  earlier: List<Text> = [
    round("Ada", to_do: ["Mold"]),
    round("Bo", to_do: ["Mold", "Kite"]),
    round("Cy", to_do: ["Kite", "Oven"]),
    round("Dee", to_do: ["Oven"]),
  ],
}

// These three put names into the JSON as they are, so a name may have JSON's escapes.
fn booth(name: Str, subjects: [Text] = [], needs: Int? = none, withdrawn: Bool = false) -> Text {
  var fields = list_field("subjects", subjects)
  if needs is some(count) { fields += ", \"judges_needed\": {count}" }
  if withdrawn { fields += `, "withdrawn": true` }
  named(name, fields)
}

fn judge(name: Str, limit: Int, expertise: [Text] = [], conflicts: [Text] = []) -> Text {
  lists = list_field("expertise", expertise) + list_field("conflicts", conflicts)
  named(name, ", \"limit\": {limit}{lists}")
}

fn round(judge_name: Str, done: [Text] = [], to_do: [Text] = []) -> Text {
  named(judge_name, list_field("done", done) + list_field("to_do", to_do))
}

fn named(name: Str, fields: Str) -> Text { "\{\"name\": \"{name}\"{fields}}" }

fn list_field(field: Str, names: [Text]) -> Text {
  if names.is_empty() { "" } else { ", \"{field}\": [\"{names.join(`", "`)}\"]" }
}

const from_plan = "--from plan.json"

// Runs the command beside fair.json and plan.json, and checks that it leaves the plan alone.
fn run(arguments: Str, roster: [u8] = [], earlier: [u8] = []) -> CommandResult {
  var ran = CommandResult {}
  scenarios.run(main, autostart: false, files: [], () => {
    write_file("fair.json", roster)
    write_file("plan.json", earlier)
    ran = run_command(arguments)
    expect read_file_bytes("plan.json") == earlier
  })

  ran
}

fn Day.roster(self) -> Text {
  "\{\"judges_per_booth\": {@judges_per_booth}, "
    + "\"booths\": [{@booths.join(", ")}], \"judges\": [{@judges.join(", ")}]}"
}

fn Day.run(self, options: Str = "") -> CommandResult {
  run("fair.json {options}", @roster(), "\{\"judges\": [{@earlier.join(", ")}]}")
}

// Repairs the earlier plan, and returns what's printed from the number of changes on.
fn Day.changes(self) -> Text {
  ran = @run(from_plan)
  expect ran.exit_code == 0
  ran.stdout.cut_text("\n\nChanges from the earlier plan: ").1 else panic("no changes were printed")
}

fn refusal(message: Str) -> CommandResult {
  CommandResult { exit_code: 2, stderr: "judge-planner: {message}\n" }
}

test "prints each judge's booths" with scenarios {
  expect run("fair.json", example) == CommandResult {
    stdout: """
      Ada: 2 booths (limit 4)
        Bean Sprouts
        Pond Life
      Bo: 3 booths (limit 3)
        Bread Mold
        Bean Sprouts
        Pond Life
      Cy: 3 booths (limit 3)
        Bread Mold (outside their expertise)
        Kite Lift
        Solar Oven
      Dee: 3 booths (limit 3)
        Kite Lift
        Pendulums
        Solar Oven
      Eli: 2 booths (limit 2)
        Pendulums
        Solar Oven

      Working judges, all linked through shared booths: 5 of 5
      Visits outside a judge's expertise: 1 of 13

      """,
  }
}

test "lists an idle judge, and keeps a name to one line" with scenarios {
  day = Day {
    judges_per_booth: 1,
    booths: [booth("A")],
    judges: [judge("J1", 1, conflicts: ["A"]), judge(`J\n2`, 1)],
  }

  expect day.run() == CommandResult {
    stdout: """
      J1: 0 booths (limit 1)
      J\u{FFFD}2: 1 booth (limit 1)
        A

      Working judges, all linked through shared booths: 1 of 2
      Visits outside a judge's expertise: 0 of 1

      """,
  }
}

test "names the booths that are short of judges" with scenarios {
  day = Day {
    booths: [booth("A"), booth("B"), booth("C")],
    judges: [judge("J1", 3), judge("J2", 1), judge("J3", 3, conflicts: ["A", "C"])],
  }

  expect day.run() == CommandResult {
    exit_code: 1,
    stdout: """
      No plan: the request is proven impossible.
      Unmet: enough judges for each booth.
      Limits and conflicts allow only 3 of the 4 visits needed at:
        A
        C

      """,
  }
}

test "names the booths that are cut off" with scenarios {
  day = Day {
    booths: [booth("A"), booth("B"), booth("C")],
    judges: [
      judge("J1", 2, conflicts: ["C"]),
      judge("J2", 2, conflicts: ["C"]),
      judge("J3", 2, conflicts: ["A", "B"]),
      judge("J4", 2, conflicts: ["A", "B"]),
    ],
  }

  expect day.run() == CommandResult {
    exit_code: 1,
    stdout: """
      No plan: the request is proven impossible.
      Unmet: linking all the judges.
      Limits and conflicts let nobody visit both the rest of the fair and any of:
        C

      """,
  }
}

test "says when the booths leave too little overlap" with scenarios {
  day = Day {
    judges_per_booth: 1,
    booths: [booth("A"), booth("B"), booth("C")],
    judges: [judge("J1", 2), judge("J2", 2)],
  }

  expect day.run() == CommandResult {
    exit_code: 1,
    stdout: """
      No plan: the request is proven impossible.
      Unmet: linking all the judges.
      With so few judges at each booth, at most 1 judge can be linked.
      Limits and conflicts allow a team of that size only 2 of the 3 visits needed.

      """,
  }
}

// Only J7 can go between the three pairs of booths, and has room for two visits.
fn three_wings(first_booths: [Text] = ["A", "B"]) -> Day {
  wings: List<List<Text>> = [first_booths, ["C", "D"], ["E", "F"]]
  names = wings.flat_map(wing => wing)
  own_judges = List.filled_by(6, j => {
    judge("J{j + 1}", 2, conflicts: names.filter(name => not wings[j / 2].has(name)))
  })

  Day { booths: names.map(name => booth(name)), judges: own_judges + [judge("J7", 2)] }
}

test "tells a complete search from one that gave up" with scenarios {
  closest = """
    The closest attempt had 2 panels with no booth in common:
      Judges:
        J1
        J2
        J5
        J6
        J7
      Booths:
        A
        B
        E
        F
      Judges:
        J3
        J4
      Booths:
        C
        D

    """
  proven = """
    No plan: the request is proven impossible.
    Unmet: linking all the judges.
    Every way to staff the booths leaves the judges in separate panels.

    """
  gave_up = """
    No plan: the search gave up after 1 draft. One may still exist, and a higher --max-drafts searches longer.
    Unmet: linking all the judges.
    Every booth can be staffed, but no way to link the judges was found.

    """
  (options, exit_code, verdict) = each(("", 1, proven), ("--max-drafts 1", 3, gave_up))
  expect three_wings().run(options) == CommandResult { exit_code, stdout: verdict + closest }
}

test "a mistake in the roster is reported, and nothing is planned" with scenarios {
  (booths, judges, message) = each(
    (
      booth("A"),
      judge("J1", 1, conflicts: ["B"]),
      `J1 has a conflict with "B", but no booth has exactly that name`,
    ),
    (booth("A") + ", " + booth("a"), "", `two booths are named "a"`),
    (booth("A"), judge("J1", 1) + ", " + judge("j1", 1), `two judges are named "j1"`),
    (booth(" "), "", "every booth and judge needs a name"),
    (booth("A"), judge("J1", -1), `"judges[0].limit": can't be negative`),
  )
  expect Day { judges_per_booth: 1, booths: [booths], judges: [judges] }.run() == refusal(message)
}

test "spaces before a judge's name don't put their booths on another judge's list" with scenarios {
  day = Day {
    judges_per_booth: 1,
    booths: [booth("A")],
    judges: [judge("J1", 1, conflicts: ["A"]), judge("  J2", 1)],
  }

  expect day.run() == CommandResult {
    stdout: """
      J1: 0 booths (limit 1)
      J2: 1 booth (limit 1)
        A

      Working judges, all linked through shared booths: 1 of 2
      Visits outside a judge's expertise: 0 of 1

      """,
  }
}

test "a judge who's pasted in again with an invisible mark is refused" with scenarios {
  again = each("\u{FEFF}Ada", "A\u{AD}da", "\u{200B} ADA")
  expect listed_again("Ada", again).run() == refusal("two judges are named \"{again}\"")
}

// The first judge has a conflict with the only booth.
fn listed_again(name: Str, again: Str) -> Day {
  Day {
    booths: [booth("Mold")],
    judges: [judge(name, 1, conflicts: ["Mold"]), judge(again, 1), judge("Bo", 1)],
  }
}

test "a judge who's listed again in Turkish capitals is refused" with scenarios {
  (name, again) = each(
    ("Ayşe Yılmaz", "AYŞE YILMAZ"),
    ("Ali Demir", "ALİ DEMİR"),
    ("Sıla", "Sila"),
    ("Ali", "ALI\u{307}"),
  )
  expect listed_again(name, again).run() == refusal("two judges are named \"{again}\"")
}

test "an accent on an i still makes another name" with scenarios {
  expect listed_again("Ines", "Ínes").run().exit_code == 0
}

test "a Turkish subject matches in small letters" with scenarios {
  day = Day {
    booths: [booth("Prism", subjects: ["Işık"], needs: 1)],
    judges: [judge("Bo", 1), judge("Ada", 1, expertise: ["ışık"])],
  }

  expect day.run() == CommandResult {
    stdout: """
      Bo: 0 booths (limit 1)
      Ada: 1 booth (limit 1)
        Prism

      Working judges, all linked through shared booths: 1 of 2
      Visits outside a judge's expertise: 0 of 1

      """,
  }
}

test "a conflict needs a Turkish name exactly too" with scenarios {
  day = Day { booths: [booth("Işık")], judges: [judge("Ada", 1, conflicts: ["ışık"])] }
  expect day.run() == refusal(`Ada has a conflict with "ışık", but no booth has exactly that name`)
}

test "an invisible mark doesn't make a second booth, or a name" with scenarios {
  (booths, judges, message) = each(
    (booth("Mold") + ", " + booth(`Mold\u200B`), "", "two booths are named \"Mold\u{200B}\""),
    (booth(`\u200B \u200B`), "", "every booth and judge needs a name"),
    ("", judge(`\u200B \u200B`, 1), "every booth and judge needs a name"),
  )
  expect Day { judges_per_booth: 1, booths: [booths], judges: [judges] }.run() == refusal(message)
}

test "an invisible mark doesn't hide a booth's subject from its expert" with scenarios {
  day = Day {
    judges_per_booth: 1,
    booths: [booth("Mold", subjects: [`biology\u200B`])],
    judges: [judge("Ada", 1, expertise: ["physics"]), judge("Bo", 1, expertise: ["biology"])],
  }

  expect day.run() == CommandResult {
    stdout: """
      Ada: 0 booths (limit 1)
      Bo: 1 booth (limit 1)
        Mold

      Working judges, all linked through shared booths: 1 of 2
      Visits outside a judge's expertise: 0 of 1

      """,
  }
}

test "an invisible mark by itself isn't a subject" with scenarios {
  day = Day {
    judges_per_booth: 1,
    booths: [booth("Mold", subjects: ["biology", `\u200B`])],
    judges: [judge("Ada", 1, expertise: ["physics", `\u200B`])],
  }

  expect day.run() == CommandResult {
    stdout: """
      Ada: 1 booth (limit 1)
        Mold (outside their expertise)

      Working judges, all linked through shared booths: 1 of 1
      Visits outside a judge's expertise: 1 of 1

      """,
  }
}

test "a booth keeps its invisible mark, and a conflict has to have it too" with scenarios {
  var day = Day {
    judges_per_booth: 1,
    booths: [booth(`Mold\u200B`)],
    judges: [judge("Ada", 1, conflicts: [`Mold\u200B`]), judge("Bo", 1)],
  }

  expect day.run() == CommandResult {
    stdout: """
      Ada: 0 booths (limit 1)
      Bo: 1 booth (limit 1)
        Mold\u{200B}

      Working judges, all linked through shared booths: 1 of 2
      Visits outside a judge's expertise: 0 of 1

      """,
  }

  day.judges[0] = judge("Ada", 1, conflicts: ["Mold"])
  expect day.run() == refusal(`Ada has a conflict with "Mold", but no booth has exactly that name`)
}

test "the closest attempt has each name on a line of its own" with scenarios {
  var day = three_wings(["Salt, Ice and Roads", "Mold"])
  day.judges[0] = day.judges[0].replace("J1", "Lee, Ann")
  day.judges[1] = day.judges[1].replace("J2", "Bo")
  (options, code) = each(("--max-drafts 1", 3), ("", 1))
  ran = day.run(options)
  expect ran.exit_code == code
  lines = ran.stdout.lines()
  expect lines.has("  Judges:") and lines.has("  Booths:")
  for name in ["Lee, Ann", "Bo", "Salt, Ice and Roads", "Mold"] { expect lines.has("    {name}") }
}

test "a search that gives up says how many drafts it made" with scenarios {
  expect three_wings().run("--max-drafts 3").stdout.lines()[0]
    == "No plan: the search gave up after 3 drafts. One may still exist, and a higher --max-drafts searches longer."
}

test "the help promises no length of time" with scenarios {
  help = run("--help").stdout
  expect help.contains("--max-drafts") and not help.contains("seconds")
}

test "--json prints every judge, under their exact name" with scenarios {
  day = Day {
    judges_per_booth: 1,
    booths: [booth("A"), booth("B")],
    judges: [judge("J1", 0), judge(` \"J\n2`, 2)],
  }

  stdout = [
    `{"judges": [`,
    `  {"name":"J1","done":[],"to_do":[]},`,
    `  {"name":" \"J\n2","done":[],"to_do":["A","B"]}`,
    "]}\n",
  ].join("\n")
  expect day.run("--json") == CommandResult { stdout }
}

test "with no plan, --json gives the usual text" with scenarios {
  options = each("", "--max-drafts 1")
  usual = three_wings().run(options)
  expect usual.stdout.starts_with("No plan")
  expect three_wings().run("--json {options}") == usual
}

fn bo_left_after_mold() -> Day {
  var day = Day {}
  day.judges[1] = judge("Bo", 1)
  day.earlier[1] = round("Bo", done: ["Mold"], to_do: ["Kite"])
  day
}

test "a valid plan comes back as it was, though a new judge is the only expert" with scenarios {
  var day = Day {}
  day.booths[0] = booth("Mold", subjects: ["biology"])
  day.judges.push(judge("Eli", 2, expertise: ["biology"]))
  printed = day.run(from_plan).stdout
  expect printed.contains("Eli: 0 booths")
  expect printed.ends_with("\n\nChanges from the earlier plan: 0 dropped, 0 added\n")
}

test "what --json prints comes back unchanged, whatever is in the names" with scenarios {
  odd = each(`\"\\`, `\n\r\u0000\u007F`, `\u200B\uFEFF`, `\u202E\u2028\uD83E\uDDEA `)
  day = Day {
    booths: [booth("A"), booth("B{odd}"), booth("C")],
    judges: List.filled_by(5, j => judge("{odd}J{j + 1}", 2)),
  }

  first = day.run("--json")
  expect first.exit_code == 0
    and run("fair.json --json {from_plan}", day.roster(), first.stdout) == first
}

test "a no-show's booths go to the others, and his changes are last if he's out of the roster"
    with scenarios {
  var day = Day {}
  (ada, bo, dee) = ("Ada:\n  + Kite\n", "Bo:\n  - Mold\n  - Kite\n", "Dee:\n  + Mold\n")
  if each(true, false) {
    day.judges[1] = judge("Bo", 0)
    expect day.changes() == "2 dropped, 2 added\n{ada}{bo}{dee}"
  } else {
    _ = day.judges.remove(1)
    expect day.changes() == "2 dropped, 2 added\n{ada}{dee}{bo}"
  }
}

test "a done visit stays done, and an expert who would split the panels is passed over"
    with scenarios {
  var day = bo_left_after_mold()
  day.booths[1] = booth("Kite", subjects: ["physics"])
  day.judges[3] = judge("Dee", 2, expertise: ["physics"])
  text = """
    Ada: 2 booths (limit 2)
      Mold
      Kite (outside their expertise)
    Bo: 1 booth (limit 1)
      Mold (done)
    Cy: 2 booths (limit 2)
      Kite (outside their expertise)
      Oven
    Dee: 1 booth (limit 2)
      Oven

    Working judges, all linked through shared booths: 4 of 4
    Visits outside a judge's expertise: 2 of 6

    Changes from the earlier plan: 1 dropped, 1 added
    Ada:
      + Kite
    Bo:
      - Kite

    """
  as_json = [
    `{"judges": [`,
    `  {"name":"Ada","done":[],"to_do":["Mold","Kite"]},`,
    `  {"name":"Bo","done":["Mold"],"to_do":[]},`,
    `  {"name":"Cy","done":[],"to_do":["Kite","Oven"]},`,
    `  {"name":"Dee","done":[],"to_do":["Oven"]}`,
    "]}\n",
  ].join("\n")
  (options, stdout) = each(("", text), ("--json --max-drafts 1", as_json))
  expect day.run("{from_plan} {options}") == CommandResult { stdout }
}

test "the mark for a done visit comes last" with scenarios {
  var day = bo_left_after_mold()
  day.booths[0] = booth("Mold", subjects: ["biology"])
  expect day.run(from_plan).stdout.lines().has("  Mold (outside their expertise) (done)")
}

test "a judge moves to link one who has left, unless her own visit is done" with scenarios {
  var day = bo_left_after_mold()
  day.judges[0] = judge("Ada", 1)
  if each(true, false) {
    expect day.changes()
      == "2 dropped, 2 added\nAda:\n  - Mold\n  + Kite\nBo:\n  - Kite\nDee:\n  + Mold\n"
  } else {
    day.earlier[0] = round("Ada", done: ["Mold"])
    expect day.run(from_plan + each("", " --json")) == CommandResult {
      exit_code: 1,
      stdout: """
        No plan: the request is proven impossible, given the visits already done.
        Unmet: linking all the judges.
        Limits, conflicts and the visits already done let nobody visit both the rest of the fair and any of:
          Mold

        """,
    }
  }
}

test "a done visit can leave a booth short, where a visit to do can't" with scenarios {
  var day = bo_left_after_mold()
  day.judges[0] = judge("Ada", 2, conflicts: ["Kite"])
  day.judges[3] = judge("Dee", 2, conflicts: ["Kite"])
  if each(true, false) {
    expect day.run(from_plan) == CommandResult {
      exit_code: 1,
      stdout: """
        No plan: the request is proven impossible, given the visits already done.
        Unmet: enough judges for each booth.
        Limits, conflicts and the visits already done allow only 1 of the 2 visits needed at:
          Kite

        """,
    }
  } else {
    day.earlier = Day {}.earlier
    expect day.changes() == "1 dropped, 1 added\nBo:\n  - Mold\nDee:\n  + Mold\n"
  }
}

test "with no visit done, an impossible request reads as it does without --from" with scenarios {
  expect Day { judges: [] }.run(from_plan).stdout.lines().first_items(3) == [
    "No plan: the request is proven impossible.",
    "Unmet: enough judges for each booth.",
    "Limits and conflicts allow only 0 of the 6 visits needed at:",
  ]
}

test "a deleted booth's visits are dropped, unless one is done" with scenarios {
  var day = Day {}
  day.booths[2] = booth("Volcano")
  day.judges[0] = judge("Ada", 2, conflicts: ["Volcano"])
  if each(true, false) {
    expect day.changes()
      == "2 dropped, 2 added\nCy:\n  - Oven\n  + Volcano\nDee:\n  - Oven\n  + Volcano\n"
  } else {
    day.earlier[2] = round("Cy", done: ["Oven"], to_do: ["Kite"])
    expect day.run(from_plan)
      == refusal(`the earlier plan: Cy has done "Oven", but no booth has exactly that name`)
  }
}

test "a name in the changes can't pass for another line" with scenarios {
  var day = Day {}
  day.earlier.push(round(`\u200B  + Eli\nAda`, to_do: [`Pond\n  + \u202EKite`]))
  expect day.changes()
    == "1 dropped, 0 added\n+ Eli\u{FFFD}Ada:\n  - Pond\u{FFFD}  + \u{FFFD}Kite\n"
}

test "a mistake in the earlier plan is refused, with who or what is at fault" with scenarios {
  (earlier, message) = each(
    (round("Ada", done: ["Mold"]), `Ada has done "Mold", but has a conflict with it`),
    (round("Bo", done: ["Mold", "Kite"]), "Bo has done more booths than their limit"),
    (round("Ada", done: ["Mold"], to_do: ["Mold"]), `"Mold" is listed twice under Ada`),
    (round("Ada") + ", " + round("Ada"), `"Ada" is listed twice`),
    (round("ada", done: ["Oven"]), `"ada" has done a visit, but no judge has exactly that name`),
    (
      round("Ada") + `, {"todo": [], "name": "Bo"}`,
      `under Bo, "judges[1]": line 1: todo isn't allowed here. Did you mean to_do?`,
    ),
  )
  var day = Day { earlier: [earlier] }
  day.judges[0] = judge("Ada", 2, conflicts: ["Mold"])
  day.judges[1] = judge("Bo", 1)
  expect day.run(from_plan) == refusal("the earlier plan: {message}")
}

test "a booth that too many judges have done is refused" with scenarios {
  earlier = ["Ada", "Bo", "Dee"].map(name => round(name, done: ["Mold"]))
  expect Day { earlier }.run(from_plan)
    == refusal(`the earlier plan: "Mold" has been done by more judges than it needs`)
}

test "README.md's dropout runs as shown" with scenarios {
  ran = run("fair.json {from_plan}", after_dropout, plan_so_far)
  expect readme.contains(plan_so_far) and readme.contains("```text\n{ran.stdout}```")
}

fn ada_avoids_oven() -> Day {
  var day = Day {}
  day.judges[0] = judge("Ada", 2, conflicts: ["Oven"])
  day
}

test "a withdrawn booth prints the same as deleting it and its conflict" with scenarios {
  var marked = ada_avoids_oven(), deleted = Day {}
  marked.booths[2] = booth("Oven", withdrawn: true)
  _ = deleted.booths.remove(2)
  options = each("", "--json")
  ran = marked.run(options)
  expect ran.exit_code == 0 and ran == deleted.run(options)
}

test "a mark that's false is the same as none" with scenarios {
  var day = ada_avoids_oven()
  day.booths[2] = `{"name": "Oven", "withdrawn": false}`
  options = each("", "--json")
  ran = day.run(options)
  expect ran.stdout.contains("Oven") and ran == ada_avoids_oven().run(options)
}

test "a withdrawn booth needs no judges" with scenarios {
  var day = Day {}
  day.booths[2] = booth("Oven", needs: 5)
  expect day.run().exit_code == 1
  day.booths[2] = booth("Oven", needs: 5, withdrawn: true)
  expect day.run().exit_code == 0
}

test "every booth may be withdrawn" with scenarios {
  day = Day { booths: ["Mold", "Kite", "Oven"].map(name => booth(name, withdrawn: true)) }
  expect day.run() == CommandResult {
    stdout: """
      Ada: 0 booths (limit 2)
      Bo: 0 booths (limit 2)
      Cy: 0 booths (limit 2)
      Dee: 0 booths (limit 2)

      Working judges, all linked through shared booths: 0 of 4
      Visits outside a judge's expertise: 0 of 0

      """,
  }
}

test "a withdrawn booth is checked like any other" with scenarios {
  (booths, message) = each(
    (booth("Oven", withdrawn: true) + ", " + booth("oven"), `two booths are named "oven"`),
    (
      booth("Oven", withdrawn: true) + ", " + booth("Oven\u{200B}", withdrawn: true),
      "two booths are named \"Oven\u{200B}\"",
    ),
    (booth(" ", withdrawn: true), "every booth and judge needs a name"),
    (booth("Oven", needs: 0, withdrawn: true), `"booths[0].judges_needed": must be at least 1`),
    (
      booth("oven", withdrawn: true),
      `Ada has a conflict with "Oven", but no booth has exactly that name`,
    ),
  )
  expect Day { ..ada_avoids_oven(), booths: [booths] }.run() == refusal(message)
}

test "a mark has to be true or false" with scenarios {
  var day = Day {}
  day.booths[2] =
    booth("Oven", withdrawn: true).replace("true", each(`"yes"`, `"true"`, "1", "0", "null", "[]"))
  ran = day.run()
  expect ran.exit_code == 2 and ran.stderr.contains("booths[2].withdrawn")
}

test "a judge can't be marked as withdrawn" with scenarios {
  ran = Day { judges: [`{"name": "Ada", "limit": 2, "withdrawn": true}`] }.run()
  expect ran == refusal(`"judges[0]": line 1: the name at column 130 isn't allowed here`)
}

fn oven_withdrawn() -> Day {
  var day = Day {}
  day.booths[2] = booth("Oven", withdrawn: true)
  day
}

test "a withdrawn booth's judges lose it, and it leaves the totals" with scenarios {
  expect oven_withdrawn().run(from_plan) == CommandResult {
    stdout: """
      Ada: 1 booth (limit 2)
        Mold
      Bo: 2 booths (limit 2)
        Mold
        Kite
      Cy: 1 booth (limit 2)
        Kite
      Dee: 0 booths (limit 2)

      Working judges, all linked through shared booths: 3 of 4
      Visits outside a judge's expertise: 0 of 4

      Changes from the earlier plan: 2 dropped, 0 added
      Cy:
        - Oven
      Dee:
        - Oven

      """,
  }
}

fn cy_has_done_oven() -> Day {
  var day = oven_withdrawn()
  day.earlier[2] = round("Cy", done: ["Oven"], to_do: ["Kite"])
  day
}

test "a done visit to a withdrawn booth stays, and the one to do is dropped" with scenarios {
  expect cy_has_done_oven().run(from_plan) == CommandResult {
    stdout: """
      Ada: 1 booth (limit 2)
        Mold
      Bo: 2 booths (limit 2)
        Mold
        Kite
      Cy: 2 booths (limit 2)
        Kite
        Oven (done)
      Dee: 0 booths (limit 2)

      Working judges, all linked through shared booths: 3 of 4
      Visits outside a judge's expertise: 0 of 5

      Changes from the earlier plan: 1 dropped, 0 added
      Dee:
        - Oven

      """,
  }
}

test "a done visit to a withdrawn booth is saved, and counts if the booth comes back"
    with scenarios {
  earlier: List<Text> = [
    `{"name":"Ada","done":[],"to_do":["Mold"]}`,
    `{"name":"Bo","done":[],"to_do":["Mold","Kite"]}`,
    `{"name":"Cy","done":["Oven"],"to_do":["Kite"]}`,
    `{"name":"Dee","done":[],"to_do":[]}`,
  ]
  saved = CommandResult { stdout: "\{\"judges\": [\n  {earlier.join(",\n  ")}\n]}\n" }
  expect cy_has_done_oven().run("{from_plan} --json") == saved
  expect Day { ..oven_withdrawn(), earlier }.run("{from_plan} --json") == saved

  back = Day { ..ada_avoids_oven(), earlier }
  expect back.run(from_plan).stdout.contains("Cy: 2 booths (limit 2)\n  Kite\n  Oven (done)\n")
  expect back.changes() == "0 dropped, 1 added\nDee:\n  + Oven\n"
}

test "a withdrawn booth links the judges who have done it, and nobody else" with scenarios {
  var day = cy_has_done_oven()
  day.judges[3] = judge("Dee", 1)
  day.earlier[3] = round("Dee", done: ["Oven"])
  expect day.run(from_plan).stdout.ends_with("""
    Working judges, all linked through shared booths: 4 of 4
    Visits outside a judge's expertise: 0 of 6

    Changes from the earlier plan: 0 dropped, 0 added

    """)

  day.earlier[2] = round("Cy", to_do: ["Kite", "Oven"])
  expect day.run(from_plan) == CommandResult {
    exit_code: 1,
    stdout: """
      No plan: the request is proven impossible, given the visits already done.
      Unmet: linking all the judges.
      Limits, conflicts and the visits already done let nobody visit both the rest of the fair and any of:
        Oven

      """,
  }

  day.judges[3] = judge("Dee", 2, conflicts: ["Kite"])
  day.earlier[1] = round("Bo", done: ["Mold"], to_do: ["Kite"])
  expect day.changes() == "2 dropped, 1 added\nAda:\n  - Mold\nCy:\n  - Oven\nDee:\n  + Mold\n"
}

test "done visits to a withdrawn booth that break a rule are refused for that" with scenarios {
  var day = cy_has_done_oven()
  message = match each(0..3) {
    0 => {
      day.earlier = ["Ada", "Cy", "Dee"].map(name => round(name, done: ["Oven"]))
      `"Oven" has been done by more judges than it needs`
    }
    1 => {
      day.judges[2] = judge("Cy", 2, conflicts: ["Oven"])
      `Cy has done "Oven", but has a conflict with it`
    }
    else => {
      day.judges[2] = judge("Cy", 1)
      day.earlier[2] = round("Cy", done: ["Kite", "Oven"])
      "Cy has done more booths than their limit"
    }
  }

  expect day.run(from_plan) == refusal("the earlier plan: {message}")
}

test "a booth that comes back is staffed again, around its conflicts" with scenarios {
  saved = oven_withdrawn().run("{from_plan} --json").stdout
  expect run("fair.json {from_plan}", ada_avoids_oven().roster(), saved).stdout
    .ends_with("plan: 0 dropped, 2 added\nCy:\n  + Oven\nDee:\n  + Oven\n")
}

test "a withdrawn booth is dropped at its place in the roster's order" with scenarios {
  var day = Day {}
  day.booths[0] = booth("Mold", withdrawn: true)
  day.judges[0] = judge("Ada", 2, conflicts: ["Kite"])
  day.judges[1] = judge("Bo", 0)
  expect day.changes()
    == "3 dropped, 1 added\nAda:\n  - Mold\nBo:\n  - Mold\n  - Kite\nDee:\n  + Kite\n"
}

test "a withdrawal frees a judge who was at their limit" with scenarios {
  var day = oven_withdrawn()
  day.judges[0] = judge("Ada", 0)
  day.judges[3] = judge("Dee", 0)
  expect day.changes()
    == "3 dropped, 1 added\nAda:\n  - Mold\nCy:\n  - Oven\n  + Mold\nDee:\n  - Oven\n"
}

test "in an earlier plan, an invisible mark makes a repeat, but another case doesn't"
    with scenarios {
  var day = Day {}
  if each(true, false) {
    day.earlier.push(round("ada", to_do: ["Oven"]))
    expect day.changes() == "1 dropped, 0 added\nada:\n  - Oven\n"
  } else {
    day.earlier.push(round(`Ada\u200B`, to_do: ["Oven"]))
    expect day.run(from_plan) == refusal("the earlier plan: \"Ada\u{200B}\" is listed twice")
  }
}

// Each of eight pairs of judges has two booths to itself. The first `left` pairs have a visit to
// do.
fn eight_panels(left: Int) -> Day {
  Day {
    booths: List.filled_by(16, b => booth("B{b}")),
    judges: List.filled_by(16, j => judge("J{j}", 4)),
    earlier: List.filled_by(16, j => {
      (first, second) = ("B{j / 2 * 2}", "B{j / 2 * 2 + 1}")
      if j % 2 == 1 and j / 2 < left {
        round("J{j}", done: [first], to_do: [second])
      } else {
        round("J{j}", done: [first, second])
      }
    }),
  }
}

test "six visits can't join eight panels, however long the search is" with scenarios {
  ran = eight_panels(left: 6).run(from_plan + each(" --max-drafts 1", ""))
  expect ran.exit_code == 1
  expect ran.stdout.lines().first_items(3) == [
    "No plan: the request is proven impossible, given the visits already done.",
    "Unmet: linking all the judges.",
    "Every way to staff the booths leaves the judges in separate panels, given the visits already done.",
  ]
}

test "seven visits can join eight panels" with scenarios {
  expect eight_panels(left: 7).changes().starts_with("7 dropped, 7 added\n")
}
