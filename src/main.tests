// Builds rosters and runs the real main on them, on a simulated machine. The tests are in tests/,
// with a file for each topic.
import server/scenarios { CommandResult, read_file_bytes, run_command, write_file }

// A roster and an earlier plan, which is only read with `from_plan`. Each list holds the items of a
// JSON list, so that a test can put a mistake in one.
pub data Day {
  judges_per_booth: Int = 2,
  booths: List<Text> = [booth("Mold"), booth("Kite"), booth("Oven")],
  judges: List<Text> = [judge("Ada", 2), judge("Bo", 2), judge("Cy", 2), judge("Dee", 2)],
  earlier: List<Text> = [
    round("Ada", to_do: ["Mold"]),
    round("Bo", to_do: ["Mold", "Kite"]),
    round("Cy", to_do: ["Kite", "Oven"]),
    round("Dee", to_do: ["Oven"]),
  ],
}

// These three put names into the JSON as they are, so a name may have JSON's escapes.
pub fn booth(
  name: Str,
  subjects: [Text] = [],
  needs: Int? = none,
  withdrawn: Bool = false,
) -> Text {
  var fields = list_field("subjects", subjects)
  if needs is some(count) { fields += ", \"judges_needed\": {count}" }
  if withdrawn { fields += `, "withdrawn": true` }
  named(name, fields)
}

pub fn judge(name: Str, limit: Int, expertise: [Text] = [], conflicts: [Text] = []) -> Text {
  lists = list_field("expertise", expertise) + list_field("conflicts", conflicts)
  named(name, ", \"limit\": {limit}{lists}")
}

pub fn round(judge_name: Str, done: [Text] = [], to_do: [Text] = []) -> Text {
  named(judge_name, list_field("done", done) + list_field("to_do", to_do))
}

fn named(name: Str, fields: Str) -> Text { "\{\"name\": \"{name}\"{fields}}" }

fn list_field(field: Str, names: [Text]) -> Text {
  if names.is_empty() { "" } else { ", \"{field}\": [\"{names.join(`", "`)}\"]" }
}

pub const from_plan = "--from plan.json"

// Runs the command beside fair.json and plan.json, and checks that it leaves the plan alone.
pub fn run(arguments: Str, roster: [u8] = [], earlier: [u8] = []) -> CommandResult {
  var ran = CommandResult {}
  scenarios.run(main, autostart: false, files: [], () => {
    write_file("fair.json", roster)
    write_file("plan.json", earlier)
    ran = run_command(arguments)
    expect read_file_bytes("plan.json") == earlier
  })

  ran
}

pub fn Day.roster(self) -> Text {
  "\{\"judges_per_booth\": {@judges_per_booth}, "
    + "\"booths\": [{@booths.join(", ")}], \"judges\": [{@judges.join(", ")}]}"
}

pub fn Day.run(self, options: Str = "") -> CommandResult {
  run("fair.json {options}", @roster(), "\{\"judges\": [{@earlier.join(", ")}]}")
}

// Repairs the earlier plan, and returns what's printed from the number of changes on.
pub fn Day.changes(self) -> Text {
  ran = @run(from_plan)
  expect ran.exit_code == 0
  ran.stdout.cut_text("\n\nChanges from the earlier plan: ").1 else panic("no changes were printed")
}

pub fn refusal(message: Str) -> CommandResult {
  CommandResult { exit_code: 2, stderr: "judge-planner: {message}\n" }
}
