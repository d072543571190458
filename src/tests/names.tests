// How names and subjects are compared and printed.
import server/scenarios { CommandResult }
import ../main { Day, booth, from_plan, judge, refusal, round, run }

// The first judge has a conflict with the only booth.
fn listed_again(name: Str, again: Str) -> Day {
  Day {
    booths: [booth("Mold")],
    judges: [judge(name, 1, conflicts: ["Mold"]), judge(again, 1), judge("Bo", 1)],
  }
}

test "a judge who's pasted in again with an invisible mark is refused" with scenarios {
  again = each("\u{FEFF}Ada", "A\u{AD}da", "\u{200B} ADA")
  expect listed_again("Ada", again).run() == refusal("two judges are named \"{again}\"")
}

test "a judge who's listed again in Turkish capitals is refused" with scenarios {
  (name, again) = each(
    ("Ayşe Yılmaz", "AYŞE YILMAZ"),
    ("Ali Demir", "ALİ DEMİR"),
    ("Sıla", "Sila"),
    ("Ali", "ALI\u{307}"),
  )
  expect listed_again(name, again).run() == refusal("two judges are named \"{again}\"")
}

test "an accent on an i still makes another name" with scenarios {
  expect listed_again("Ines", "Ínes").run().exit_code == 0
}

test "a Turkish subject matches in small letters" with scenarios {
  day = Day {
    booths: [booth("Prism", subjects: ["Işık"], needs: 1)],
    judges: [judge("Bo", 1), judge("Ada", 1, expertise: ["ışık"])],
  }

  expect day.run() == CommandResult {
    stdout: """
      Bo: 0 booths (limit 1)
      Ada: 1 booth (limit 1)
        Prism

      Working judges, all linked through shared booths: 1 of 2
      Visits outside a judge's expertise: 0 of 1

      """,
  }
}

test "a conflict needs a Turkish name exactly too" with scenarios {
  day = Day { booths: [booth("Işık")], judges: [judge("Ada", 1, conflicts: ["ışık"])] }
  expect day.run() == refusal(`Ada has a conflict with "ışık", but no booth has exactly that name`)
}

test "an invisible mark doesn't make a second booth, or a name" with scenarios {
  (booths, judges, message) = each(
    (booth("Mold") + ", " + booth(`Mold\u200B`), "", "two booths are named \"Mold\u{200B}\""),
    (booth(`\u200B \u200B`), "", "every booth and judge needs a name"),
    ("", judge(`\u200B \u200B`, 1), "every booth and judge needs a name"),
  )
  expect Day { judges_per_booth: 1, booths: [booths], judges: [judges] }.run() == refusal(message)
}

test "an invisible mark doesn't hide a booth's subject from its expert" with scenarios {
  day = Day {
    judges_per_booth: 1,
    booths: [booth("Mold", subjects: [`biology\u200B`])],
    judges: [judge("Ada", 1, expertise: ["physics"]), judge("Bo", 1, expertise: ["biology"])],
  }

  expect day.run() == CommandResult {
    stdout: """
      Ada: 0 booths (limit 1)
      Bo: 1 booth (limit 1)
        Mold

      Working judges, all linked through shared booths: 1 of 2
      Visits outside a judge's expertise: 0 of 1

      """,
  }
}

test "an invisible mark by itself isn't a subject" with scenarios {
  day = Day {
    judges_per_booth: 1,
    booths: [booth("Mold", subjects: ["biology", `\u200B`])],
    judges: [judge("Ada", 1, expertise: ["physics", `\u200B`])],
  }

  expect day.run() == CommandResult {
    stdout: """
      Ada: 1 booth (limit 1)
        Mold (outside their expertise)

      Working judges, all linked through shared booths: 1 of 1
      Visits outside a judge's expertise: 1 of 1

      """,
  }
}

test "a booth keeps its invisible mark, and a conflict has to have it too" with scenarios {
  var day = Day {
    judges_per_booth: 1,
    booths: [booth(`Mold\u200B`)],
    judges: [judge("Ada", 1, conflicts: [`Mold\u200B`]), judge("Bo", 1)],
  }

  expect day.run() == CommandResult {
    stdout: """
      Ada: 0 booths (limit 1)
      Bo: 1 booth (limit 1)
        Mold\u{200B}

      Working judges, all linked through shared booths: 1 of 2
      Visits outside a judge's expertise: 0 of 1

      """,
  }

  day.judges[0] = judge("Ada", 1, conflicts: ["Mold"])
  expect day.run() == refusal(`Ada has a conflict with "Mold", but no booth has exactly that name`)
}

test "in an earlier plan, an invisible mark makes a repeat, but another case doesn't"
    with scenarios {
  var day = Day {}
  if each(true, false) {
    day.earlier.push(round("ada", to_do: ["Oven"]))
    expect day.changes() == "1 dropped, 0 added\nada:\n  - Oven\n"
  } else {
    day.earlier.push(round(`Ada\u200B`, to_do: ["Oven"]))
    expect day.run(from_plan) == refusal("the earlier plan: \"Ada\u{200B}\" is listed twice")
  }
}

test "lists an idle judge, and keeps a name to one line" with scenarios {
  day = Day {
    judges_per_booth: 1,
    booths: [booth("A")],
    judges: [judge("J1", 1, conflicts: ["A"]), judge(`J\n2`, 1)],
  }

  expect day.run() == CommandResult {
    stdout: """
      J1: 0 booths (limit 1)
      J\u{FFFD}2: 1 booth (limit 1)
        A

      Working judges, all linked through shared booths: 1 of 2
      Visits outside a judge's expertise: 0 of 1

      """,
  }
}

test "spaces before a judge's name don't put their booths on another judge's list" with scenarios {
  day = Day {
    judges_per_booth: 1,
    booths: [booth("A")],
    judges: [judge("J1", 1, conflicts: ["A"]), judge("  J2", 1)],
  }

  expect day.run() == CommandResult {
    stdout: """
      J1: 0 booths (limit 1)
      J2: 1 booth (limit 1)
        A

      Working judges, all linked through shared booths: 1 of 2
      Visits outside a judge's expertise: 0 of 1

      """,
  }
}

test "a name in the changes can't pass for another line" with scenarios {
  var day = Day {}
  day.earlier.push(round(`\u200B  + Eli\nAda`, to_do: [`Pond\n  + \u202EKite`]))
  expect day.changes()
    == "1 dropped, 0 added\n+ Eli\u{FFFD}Ada:\n  - Pond\u{FFFD}  + \u{FFFD}Kite\n"
}

test "--json prints every judge, under their exact name" with scenarios {
  day = Day {
    judges_per_booth: 1,
    booths: [booth("A"), booth("B")],
    judges: [judge("J1", 0), judge(` \"J\n2`, 2)],
  }

  stdout = [
    `{"judges": [`,
    `  {"name":"J1","done":[],"to_do":[]},`,
    `  {"name":" \"J\n2","done":[],"to_do":["A","B"]}`,
    "]}\n",
  ].join("\n")
  expect day.run("--json") == CommandResult { stdout }
}

test "what --json prints comes back unchanged, whatever is in the names" with scenarios {
  odd = each(`\"\\`, `\n\r\u0000\u007F`, `\u200B\uFEFF`, `\u202E\u2028\uD83E\uDDEA `)
  day = Day {
    booths: [booth("A"), booth("B{odd}"), booth("C")],
    judges: List.filled_by(5, j => judge("{odd}J{j + 1}", 2)),
  }

  first = day.run("--json")
  expect first.exit_code == 0
    and run("fair.json --json {from_plan}", day.roster(), first.stdout) == first
}
