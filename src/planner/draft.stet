// A draft gives each booth its judges within the conflicts and limits, but may not link them all.

pub data Visit { judge: Int, booth: Int }

// `panels` has each booth's judges, and `rounds` has the same visits as each judge's booths.
pub type Draft { pub readonly panels: List<List<Int>>, pub readonly rounds: List<List<Int>> }

pub fn Draft.new(booth_count: Size, judge_count: Size) -> Draft {
  Draft { panels: List.filled(booth_count, []), rounds: List.filled(judge_count, []) }
}

pub fn Draft.add(edit self, visit: Visit) {
  @panels[visit.booth].push(visit.judge)
  @rounds[visit.judge].push(visit.booth)
}

pub fn Draft.visits(self) -> List<List<Bool>> {
  @rounds.map(round => {
    var row = List.filled(@panels.size, false)
    for booth in round { row[booth] = true }
    row
  })
}
