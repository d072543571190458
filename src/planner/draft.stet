// A draft gives each booth its judges within the conflicts and limits, but may not link them all.

pub data Visit { judge: Int, booth: Int }

// `panels` has each booth's judges, and `rounds` has the same visits as each judge's booths.
pub type Draft { pub readonly panels: List<List<Int>>, pub readonly rounds: List<List<Int>> }

pub fn Draft.new(booth_count: Size, judge_count: Size) -> Draft {
  Draft { panels: List.filled(booth_count, []), rounds: List.filled(judge_count, []) }
}

pub fn Draft.add(edit self, visit: Visit) {
  @panels[visit.booth].push(visit.judge)
  @rounds[visit.judge].push(visit.booth)
}

// Gives a visit's booth to another judge.
pub fn Draft.hand_over(edit self, visit: Visit, taker: Int) {
  @panels[visit.booth].retain(judge => judge != visit.judge)
  @rounds[visit.judge].retain(booth => booth != visit.booth)
  @add(Visit { judge: taker, booth: visit.booth })
}

pub fn Draft.visits(self) -> List<List<Bool>> {
  @rounds.map(round => {
    var row = List.filled(@panels.size, false)
    for booth in round { row[booth] = true }
    row
  })
}
