// A plan as JSON. README.md describes the format.
import json { Json }
import ./planner/rounds { Round }

data JudgeEntry is Json { name: Text, done: List<Text> = [], to_do: List<Text> = [] }

// Each judge has a line of their own, since an organizer edits this by hand.
pub fn format(rounds: [Round]) -> Text {
  lines = rounds.map(round => {
    "\n  " + json.encode(JudgeEntry { name: round.judge, done: round.done, to_do: round.to_do })
  })

  "\{\"judges\": [{lines.join(",")}\n]}\n"
}
