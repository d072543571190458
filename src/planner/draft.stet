// A draft gives each booth its judges within the conflicts and limits, but may not link them all.
import ./roster { Roster }
import ./rules { goes }

pub data Visit { judge: Int, booth: Int }

// `panels` has each booth's judges, and `rounds` has the same visits as each judge's booths.
pub type Draft { pub readonly panels: List<List<Int>>, pub readonly rounds: List<List<Int>> }
  claim every booth, panel in @panels {
    every judge in panel { 0 <= judge < @rounds.size and @rounds[judge].has(booth) }
  }
  claim every judge, round in @rounds {
    every booth in round { 0 <= booth < @panels.size and @panels[booth].has(judge) }
  }

pub spec fn Draft.sends(self, judge: Int, booth: Int) -> Bool {
  0 <= judge < @rounds.size and @rounds[judge].has(booth)
}

// Whether the draft keeps the rules on conflicts, limits and each booth's number of judges.
pub spec fn Draft.staffs(self, roster: Roster) -> Bool {
  @rounds.size == roster.judges.size
    and @panels.size == roster.booths.size
    and (every j, judge in roster.judges {
      @rounds[j].size <= judge.limit and every b, booth in roster.booths {
        if @sends(j, b) { not judge.conflicts.has(booth.name) }
      }
    })
    and every b, booth in roster.booths { @judges_at(b) == booth.judges_needed }
}

pub spec fn Draft.keeps(self, done: [List<Bool>]) -> Bool {
  every judge in 0..@rounds.size {
    every booth in 0..@panels.size {
      if goes(done, judge, booth) { @sends(judge, booth) }
    }
  }
}

pub spec fn Draft.judges_at(self, booth: Int) -> Int {
  range_list(0, @rounds.size).count(judge => @sends(judge, booth))
}

pub fn Draft.new(booth_count: Size, judge_count: Size) -> Draft {
  Draft { panels: List.filled(booth_count, []), rounds: List.filled(judge_count, []) }
}

pub fn Draft.add(edit self, visit: Visit) {
  @panels[visit.booth].push(visit.judge)
  @rounds[visit.judge].push(visit.booth)
}

// Gives a visit's booth to another judge.
pub fn Draft.hand_over(edit self, visit: Visit, taker: Int) {
  proved require @sends(visit.judge, visit.booth) and not @sends(taker, visit.booth)
  claim @rounds.size == old @rounds.size and @panels.size == old @panels.size
  claim every j in 0..@rounds.size {
    every b in 0..@panels.size {
      @sends(j, b)
        == if b == visit.booth and (j == taker or j == visit.judge) {
          j == taker
        } else {
          (old self).sends(j, b)
        }
    }
  }

  claim every j, round in @rounds {
    round.size <= (old @rounds)[j].size + Int(j == taker) - Int(j == visit.judge)
  }

  claim every b in 0..@panels.size { @judges_at(b) == (old self).judges_at(b) }

  @panels[visit.booth].retain(judge => judge != visit.judge)
  @rounds[visit.judge].retain(booth => booth != visit.booth)
  spec between = self
  @add(Visit { judge: taker, booth: visit.booth })
  proof count_differs_at(
    range_list(0, @rounds.size),
    visit.judge,
    j => (old self).sends(j, visit.booth),
    j => between.sends(j, visit.booth),
  )
  proof count_differs_at(
    range_list(0, @rounds.size),
    taker,
    j => @sends(j, visit.booth),
    j => between.sends(j, visit.booth),
  )
}

pub spec fn Draft.is_shown_by(self, visits: [List<Bool>]) -> Bool {
  visits.size == @rounds.size and every judge, row in visits {
    row.size == @panels.size
      and every booth, is_visited in row { is_visited == @sends(judge, booth) }
  }
}

pub fn Draft.visits(self) -> List<List<Bool>> {
  claim @is_shown_by(result)

  @rounds.map(round => {
    var row = List.filled(@panels.size, false)
    for booth in round { row[booth] = true }
    row
  })
}
