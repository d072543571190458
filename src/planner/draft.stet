// A draft gives each booth its judges within the conflicts and limits, but may not link them all.

pub data Visit { judge: Int, booth: Int }

// `panels` has each booth's judges, and `rounds` has the same visits as each judge's booths.
pub type Draft { pub readonly panels: List<List<Int>>, pub readonly rounds: List<List<Int>> }
  claim every booth, panel in @panels {
    every judge in panel { 0 <= judge < @rounds.size and @rounds[judge].has(booth) }
  }
  claim every judge, round in @rounds {
    every booth in round { 0 <= booth < @panels.size and @panels[booth].has(judge) }
  }

pub spec fn Draft.sends(self, judge: Int, booth: Int) -> Bool {
  0 <= judge < @rounds.size and @rounds[judge].has(booth)
}

pub fn Draft.new(booth_count: Size, judge_count: Size) -> Draft {
  Draft { panels: List.filled(booth_count, []), rounds: List.filled(judge_count, []) }
}

pub fn Draft.add(edit self, visit: Visit) {
  @panels[visit.booth].push(visit.judge)
  @rounds[visit.judge].push(visit.booth)
}

// Gives a visit's booth to another judge.
pub fn Draft.hand_over(edit self, visit: Visit, taker: Int) {
  @panels[visit.booth].retain(judge => judge != visit.judge)
  @rounds[visit.judge].retain(booth => booth != visit.booth)
  @add(Visit { judge: taker, booth: visit.booth })
}

pub spec fn Draft.is_shown_by(self, visits: [List<Bool>]) -> Bool {
  visits.size == @rounds.size and every judge, row in visits {
    row.size == @panels.size
      and every booth, is_visited in row { is_visited == @sends(judge, booth) }
  }
}

pub fn Draft.visits(self) -> List<List<Bool>> {
  claim @is_shown_by(result)

  @rounds.map(round => {
    var row = List.filled(@panels.size, false)
    for booth in round { row[booth] = true }
    row
  })
}
