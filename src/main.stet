// judge-planner ROSTER [--max-drafts N] [--from PLAN] [--json]
import cli
import io
import system
import ./plan_file
import ./planner/planner { DraftCount, Outcome, plan, replan }
import ./planner/report
import ./planner/rounds { Round, rounds_of }
import ./roster_file

// Assigns a fair's judges to its booths, so that all their scores can be compared.
data Options {
  roster: cli.File,         // a JSON file that lists the booths and judges
  max_drafts: DraftCount?,  // give up after N drafts (the default depends on the fair's size)
  from: cli.File?,          // repair this earlier plan, which is in the form that --json prints
  json: Bool,               // print the plan as JSON
}

Options is cli.Cli {
  roster as "ROSTER", max_drafts as "--max-drafts N", from as "--from PLAN"
}

const exit_bad_input = 2
const exit_output_lost = 4

table exit_code(outcome: Outcome) -> u8 {
  :planned(_)    => 0
  :impossible(_) => 1
  :gave_up(_, _) => 3
}

fn complain(code: u8, message: Str) -> u8 {
  io.report(code, "judge-planner: {system.unquoted_line(message)}")
}

fn main() -> u8 {
  options = cli.read<Options>("judge-planner") catch e { return cli.report(e) }
  contents = io.read(options.roster.path()) catch e { return complain(exit_bad_input, "{e}") }
  roster = roster_file.parse(contents) catch e { return complain(exit_bad_input, "{e}") }
  from = options.from else return respond(options, plan(roster, options.max_drafts), [])

  saved = io.read(from.path()) catch e { return complain(exit_bad_input, "{e}") }
  earlier = plan_file.parse(saved) catch e { return refuse_earlier_plan("{e}") }
  outcome = replan(roster, earlier, options.max_drafts) catch e {
    return refuse_earlier_plan("{e}")
  }

  respond(options, outcome, earlier)
}

fn refuse_earlier_plan(mistake: Str) -> u8 {
  complain(exit_bad_input, "the earlier plan: {mistake}")
}

fn respond(options: Options, outcome: Outcome, earlier: [Round]) -> u8 {
  answer = if options.json and outcome is :planned(found) {
    plan_file.format(rounds_of(found, earlier))
  } else if options.from is none {
    report.describe(outcome)
  } else {
    report.describe_repair(outcome, earlier)
  }

  io.with_stdout(add => add(answer)) catch e {
    return complain(exit_output_lost, "the output is incomplete: {e}")
  }

  exit_code(outcome)
}
