// A plan as JSON. README.md describes the format.
import json { Json }
import ./planner/rounds { Round }

data PlanFile is Json { judges: List<JudgeEntry> }
data JudgeEntry is Json { name: Text, done: List<Text> = [], to_do: List<Text> = [] }

pub data FormatError { cause: json.Error, judge: Text? }

pub FormatError is Shown {
  fn text(self) -> Text {
    if @judge is some(name) { "under {name}, {@cause}" } else { "{@cause}" }
  }
}

pub fn parse(contents: [u8]) -> List<Round> {
  // Unknown and repeated fields are refused, or a misspelled "done" would go unnoticed.
  file = json.decode_strict<PlanFile>(contents) catch cause {
    fail FormatError { judge: judge_at(contents, cause.path), cause }
  }

  file.judges.map(entry => Round { judge: entry.name, done: entry.done, to_do: entry.to_do })
}

// Finds the judge whose entry holds a path such as judges[2].todo.
fn judge_at(contents: [u8], path: Str) -> Text? {
  position = try (try path.strip_prefix("judges[")).cut(']').0.to_int()
  document = json.parse_with(contents, json.Options { allow_duplicates: true }) catch _ {
    return none
  }

  try document.at("judges").item(position).at("name").as_text()
}

// Each judge has a line of their own, since an organizer edits this by hand.
pub fn format(rounds: [Round]) -> Text {
  lines = rounds.map(round => {
    "\n  " + json.encode(JudgeEntry { name: round.judge, done: round.done, to_do: round.to_do })
  })

  "\{\"judges\": [{lines.join(",")}\n]}\n"
}
