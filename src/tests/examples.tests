// The examples, and what README.md shows of them.
import server/scenarios { CommandResult }
import ../main { from_plan, round, run }

const example: [u8] = embed "../../examples/fair.json"
const after_dropout: [u8] = embed "../../examples/fair-after-dropout.json"
const plan_so_far: [u8] = embed "../../examples/plan-so-far.json"
const readme: [u8] = embed "../../README.md"

test "prints each judge's booths" with scenarios {
  expect run("fair.json", example) == CommandResult {
    stdout: """
      Ada: 2 booths (limit 4)
        Bean Sprouts
        Pond Life
      Bo: 3 booths (limit 3)
        Bread Mold
        Bean Sprouts
        Pond Life
      Cy: 3 booths (limit 3)
        Bread Mold (outside their expertise)
        Kite Lift
        Solar Oven
      Dee: 3 booths (limit 3)
        Kite Lift
        Pendulums
        Solar Oven
      Eli: 2 booths (limit 2)
        Pendulums
        Solar Oven

      Working judges, all linked through shared booths: 5 of 5
      Visits outside a judge's expertise: 1 of 13

      """,
  }
}

test "an earlier plan with no visit in the roster gives the first plan, all of it added"
    with scenarios {
  first = run("fair.json", example).stdout
  (earlier, dropped, ending) = each(
    ("", 0, "Eli:\n  + Pendulums\n  + Solar Oven\n"),
    (round("Zed", to_do: ["Volcano"]), 1, "\nZed:\n  - Volcano\n"),
  )
  ran = run("fair.json {from_plan}", example, "\{\"judges\": [{earlier}]}")
  expect ran.exit_code == 0 and ran.stdout.ends_with(ending)
  expect ran.stdout.starts_with(
    "{first}\nChanges from the earlier plan: {dropped} dropped, 13 added\n"
  )
}

test "README.md's first plan runs as shown" with scenarios {
  ran = run("fair.json", example)
  expect readme.contains(concat(["```json\n", example, "```"]))
  expect readme.contains("    tmp/main examples/fair.json\n\n```text\n{ran.stdout}```")
}

test "README.md's dropout runs as shown" with scenarios {
  ran = run("fair.json {from_plan}", after_dropout, plan_so_far)
  expect readme.contains(plan_so_far) and readme.contains("```text\n{ran.stdout}```")
}
