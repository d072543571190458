// What the search is asked to plan. Every step of the search reads it, and none changes it.
import ./history { History }
import ./roster { Roster }
import ./rules { fits, is_valid_start }

// Both tables have a row for each judge, with a flag for each booth.
pub type Request {
  pub readonly roster: read Roster,
  pub readonly history: History,
  pub readonly matches: List<List<Bool>>,
  pub readonly conflicts: List<List<Bool>>,
}
  claim fits(@roster, @matches) and is_valid_start(@roster, @history.done)
  claim @conflicts.size == @roster.judges.size and every j, row in @conflicts {
    row.size == @roster.booths.size and every b, is_conflict in row {
      is_conflict == @roster.judges[j].conflicts.has(@roster.booths[b].name)
    }
  }

pub fn Request.new(roster: Roster, take history: History) -> Request {
  proved require is_valid_start(roster, history.done)

  Request {
    roster,
    history,
    matches: roster.subject_matches(),
    conflicts: roster.judges.map(judge => roster.conflicts_of(judge)),
  }
}

// A request for a first plan.
pub fn Request.first(roster: Roster) -> Request {
  Request.new(roster, History.without_visits(roster))
}
