// Reads a roster from JSON. README.md describes the format.
import json { Json }
import ./planner/roster { Booth, Judge, JudgeCount, Limit, Roster }

data RosterFile is Json {
  judges_per_booth: JudgeCount,
  booths: List<BoothEntry>,
  judges: List<JudgeEntry>,
}

data BoothEntry {
  name: Text,
  subjects: List<Text> = [],
  judges_needed: JudgeCount?,
  withdrawn: Bool = false,
}

data JudgeEntry { name: Text, expertise: List<Text> = [], limit: Limit, conflicts: List<Text> = [] }

pub fn parse(contents: [u8]) -> Roster {
  // Unknown and repeated fields are refused, or a misspelled "conflicts" would go unnoticed.
  file = json.decode_strict<RosterFile>(contents)
  Roster.new(
    file.booths.map(entry => Booth {
      name: entry.name,
      subjects: entry.subjects,
      judges_needed: entry.judges_needed else file.judges_per_booth,
      withdrawn: entry.withdrawn,
    }),
    file.judges.map(entry => Judge {
      name: entry.name,
      expertise: entry.expertise,
      limit: entry.limit,
      conflicts: entry.conflicts,
    }),
  )
}
