// Rosters for the tests, and a slow model of the rules that calls none of the library's logic.
import random
import ./draft { Draft, Visit }
import ./roster { Booth, Judge, Roster }
import ./rounds { Round }

// Booths are named b0, b1 and so on, and judges j0, j1. A conflict is a (judge, booth) pair.
pub fn roster_of(needs: [Int], limits: [Int], conflicts: [(Int, Int)] = []) -> Roster {
  Roster.new(
    List.filled_by(needs.size, b => Booth { name: "b{b}", judges_needed: needs[b] }),
    List.filled_by(limits.size, j => Judge {
      name: "j{j}",
      limit: limits[j],
      conflicts: conflicts.filter(pair => pair.0 == j).map(pair => "b{pair.1}"),
    }),
  )
}

// Each judge has a limit, and may visit only the booths with an x.
pub fn sparse_roster(needs: [Int], judges: [(Int, Str)]) -> Roster {
  var conflicts = List<(Int, Int)>()
  for j, (_, row) in judges {
    for b, mark in row.bytes {
      if mark != 'x' { conflicts.push((j, b)) }
    }
  }

  roster_of(needs, judges.map(judge => judge.0), conflicts)
}

// Three pairs of booths have their own judges, and only the last judge may go between them.
pub fn three_wings(limit: Int) -> Roster {
  sparse_roster([2; 6], [
    (2, "xx...."),
    (2, "xx...."),
    (2, "..xx.."),
    (2, "..xx.."),
    (2, "....xx"),
    (2, "....xx"),
    (limit, "xxxxxx"),
  ])
}

// Each row is a judge, with an x for each booth that they visit.
pub fn visits_of(rows: [Str]) -> List<List<Bool>> { rows.map(row => row.bytes.map(c => c == 'x')) }

// Reads a table of visits from the bits of a number.
pub fn visits_numbered(roster: Roster, number: Int) -> List<List<Bool>> {
  width = roster.booths.size
  List.filled_by(
    roster.judges.size,
    j => List.filled_by(width, b => ((number >> (j * width + b)) & 1) == 1),
  )
}

pub fn model_is_staffed(roster: Roster, visits: [List<Bool>]) -> Bool {
  for b, booth in roster.booths {
    var panel = 0
    for j, judge in roster.judges {
      if not visits[j][b] { continue }
      if judge.conflicts.has(booth.name) { return false }
      panel += 1
    }

    if panel != booth.judges_needed { return false }
  }

  every j, judge in roster.judges { visits[j].filter(flag => flag).size <= judge.limit }
}

// Works out who reaches whom by Warshall's algorithm.
pub fn model_is_connected(visits: [List<Bool>]) -> Bool {
  working = visits.filter(row => row.has(true))
  var reach = working.map(one => working.map(other => any b, flag in one { flag and other[b] }))
  for via in 0..working.size {
    for from in 0..working.size {
      for to in 0..working.size {
        if reach[from][via] and reach[via][to] { reach[from][to] = true }
      }
    }
  }

  reach.all(row => not row.has(false))
}

pub fn model_is_valid(roster: Roster, visits: [List<Bool>]) -> Bool {
  model_is_staffed(roster, visits) and model_is_connected(visits)
}

// Lower is better. It counts the visits outside a judge's field and the booths with no expert, and
// then adds up the squares of the loads. It's for rosters with one subject to a booth and a judge.
pub fn model_badness(roster: Roster, visits: [List<Bool>]) -> (Int, Int) {
  var misses = 0
  for b, booth in roster.booths {
    var experts = 0
    for j, judge in roster.judges {
      if visits[j][b] and judge.expertise == booth.subjects { experts += 1 }
    }

    misses += booth.judges_needed - experts + Int(experts == 0)
  }

  (misses, visits.sum(row => row.count(flag => flag).pow(2)))
}

// Draws a roster with random needs, limits, subjects and conflicts. About one pair in
// `conflict_odds` is a conflict.
pub fn random_roster(
  edit rng: random.Rng,
  booth_count: Size,
  judge_count: Size,
  most_needed: Int = 3,
  most_limit: Int = 4,
  conflict_odds: Int = 5,
) -> Roster {
  booths = List.filled_by(booth_count, b => Booth {
    name: "b{b}",
    subjects: ["s{rng.below(3)}"],
    judges_needed: rng.between(1, most_needed),
  })

  judges = List.filled_by(judge_count, j => Judge {
    name: "j{j}",
    expertise: ["s{rng.below(3)}"],
    limit: rng.between(0, most_limit),
    conflicts: booths.filter(_ => rng.below(conflict_odds) == 0).map(booth => booth.name),
  })

  Roster.new(booths, judges)
}

// Draws a roster that can usually be staffed but is hard to link, so that the search has to branch.
// Each booth has as many judges of its own as it needs, most of whom may also visit a booth or two
// besides. They have little room, and any booth may need just one judge.
pub fn tangled_roster(edit rng: random.Rng, booth_count: Size) -> Roster {
  booths = List.filled_by(booth_count, b => Booth {
    name: "b{b}",
    subjects: ["s{rng.below(3)}"],
    judges_needed: [1, 2, 2, 2, 2, 3][rng.below(6)],
  })

  var judges = List<Judge>()
  for home in booths {
    for _ in 0..home.judges_needed {
      others = rng.sample(booths, min(rng.between(0, 2), booth_count))
      judges.push(Judge {
        name: "j{judges.size}",
        expertise: ["s{rng.below(3)}"],
        limit: [1, 2, 2, 2, 2, 3][rng.below(6)],
        conflicts: booths
          .filter(booth => booth != home and not others.has(booth))
          .map(booth => booth.name),
      })
    }
  }

  rng.shuffle(edit judges)
  Roster.new(booths, judges)
}

// Draws a roster with two booths to a subject, and just enough experts for them. Few have room for
// a third booth, so they mostly have to swap booths to be linked.
pub fn tight_roster(edit rng: random.Rng, booth_count: Size) -> Roster {
  needs = List.filled_by(booth_count, _ => if rng.below(4) == 0 { 3 } else { 2 })
  booths = List.filled_by(booth_count, b => Booth {
    name: "b{b}",
    subjects: ["s{b / 2}"],
    judges_needed: needs[b / 2],
  })

  var judges = List<Judge>()
  for b, home in booths {
    if b % 2 == 1 { continue }
    for _ in 0..home.judges_needed {
      judges.push(Judge {
        name: "j{judges.size}",
        expertise: home.subjects,
        limit: if rng.below(8) == 0 { 3 } else { 2 },
        conflicts: booths
          .filter(booth => booth.subjects != home.subjects and rng.below(4) == 0)
          .map(booth => booth.name),
      })
    }
  }

  Roster.new(booths, judges)
}

// Draws a roster of one of several kinds: hard to link, crowded with judges, dense with conflicts,
// or roomy.
pub fn varied_roster(edit rng: random.Rng, booth_count: Size) -> Roster {
  match rng.below(6) {
    0 => random_roster(edit rng, booth_count, 3 * booth_count, most_needed: 2)
    1 => random_roster(edit rng, booth_count, 2 * booth_count, most_needed: 2, conflict_odds: 2)
    2 => random_roster(edit rng, booth_count, booth_count + 2, most_limit: 6)
    else => tangled_roster(edit rng, booth_count)
  }
}

pub fn subsets_of<T: Copy>(items: [T]) -> List<List<T>> {
  var subsets: List<List<T>> = [[]]
  for item in items { subsets += subsets.map(subset => subset + [item]) }
  subsets
}

// Returns every way to give the booths their judges within the conflicts and limits.
pub fn model_staffings(roster: Roster) -> List<List<List<Bool>>> {
  judge_count = roster.judges.size
  var tables: List<List<List<Bool>>> = [List.filled(judge_count, [])]
  for booth in roster.booths {
    var longer = List<List<List<Bool>>>()
    allowed = List
      .filled_by(judge_count, j => j)
      .filter(j => not roster.judges[j].conflicts.has(booth.name))
    for members in subsets_of(allowed) {
      if members.size != booth.judges_needed { continue }
      panel = List.filled_by(judge_count, j => members.has(j))
      for table in tables {
        next = List.filled_by(judge_count, j => table[j] + [panel[j]])
        if every j, judge in roster.judges { next[j].count(flag => flag) <= judge.limit } {
          longer.push(next)
        }
      }
    }

    tables = longer
  }

  tables
}

pub fn draft_of(visits: [List<Bool>]) -> Draft {
  var draft = Draft.new(visits[0].size, visits.size)
  for judge, row in visits {
    for booth, is_visited in row {
      if is_visited { draft.add(Visit { judge, booth }) }
    }
  }

  draft
}

// Each wing has its own subject and its own judges, who have conflicts with all the other wings,
// and room to spare unless it gives a limit. The floaters know no subject, and have these limits.
pub fn winged_roster(wings: [Wing], floaters: [Int]) -> Roster {
  var booths = List<Booth>(), judges = List<Judge>()
  for w, wing in wings {
    for _ in 0..wing.booths {
      booths.push(Booth { name: "b{booths.size}", subjects: ["s{w}"], judges_needed: wing.need })
    }
  }

  for w, wing in wings {
    expertise: List<Text> = ["s{w}"]
    conflicts = booths.filter(booth => booth.subjects != expertise).map(booth => booth.name)
    for _ in 0..wing.judges {
      judges.push(Judge {
        name: "j{judges.size}",
        expertise,
        limit: wing.limit else wing.booths,
        conflicts,
      })
    }
  }

  for limit in floaters { judges.push(Judge { name: "j{judges.size}", limit }) }
  Roster.new(booths, judges)
}

pub data Wing { booths: Int, need: Int, judges: Int, limit: Int? = none }

// Adds just enough floaters to chain the wings, and shuffles the roster.
pub fn chained_roster(edit rng: random.Rng, wings: [Wing]) -> Roster {
  var floaters = List<Int>(), unlinked = wings.size - 1
  while unlinked > 0 {
    links = min(rng.between(1, 2), unlinked)
    floaters.push(links + 1)
    unlinked -= links
  }

  in_order = winged_roster(wings, floaters)
  var booths = copy in_order.booths, judges = copy in_order.judges
  rng.shuffle(edit booths)
  rng.shuffle(edit judges)
  Roster.new(booths, judges)
}

// Draws an earlier plan. Its done visits break no rule, but those to do may break any.
pub fn random_rounds(edit rng: random.Rng, roster: Roster) -> List<Round> {
  done_odds = [3, 8, 30][rng.below(3)]
  var rounds = List<Round>()
  for judge in roster.judges {
    var round = Round { judge: judge.name }
    for booth in roster.booths {
      is_allowed = round.done.size < judge.limit
        and not judge.conflicts.has(booth.name)
        and rounds.count(other => other.done.has(booth.name)) < booth.judges_needed
      if is_allowed and rng.below(done_odds) == 0 {
        round.done.push(booth.name)
      } else if rng.below(3) == 0 {
        round.to_do.push(booth.name)
      }
    }

    rounds.push(round)
  }

  rounds
}

fn model_has_done(earlier: [Round], judge: Judge, booth: Booth) -> Bool {
  earlier.any(round => round.judge == judge.name and round.done.has(booth.name))
}

pub fn model_keeps_done(roster: Roster, earlier: [Round], visits: [List<Bool>]) -> Bool {
  every j, judge in roster.judges {
    every b, booth in roster.booths { visits[j][b] or not model_has_done(earlier, judge, booth) }
  }
}

// The most visits that a judge can have at these booths, with any done visits kept.
pub fn model_room_at(judge: Judge, booths: [Booth], earlier: [Round] = []) -> Int {
  left =
    judge.limit - earlier.filter(round => round.judge == judge.name).sum(round => round.done.size)
  open = booths.count(booth => {
    not model_has_done(earlier, judge, booth)
      and not judge.conflicts.has(booth.name)
      and earlier.count(round => round.done.has(booth.name)) < booth.judges_needed
  })

  booths.count(booth => model_has_done(earlier, judge, booth)) + min(left, open)
}

// How many more visits these booths need than the judges have room for there.
pub fn model_shortfall_at(roster: Roster, booths: [Booth], earlier: [Round] = []) -> Int {
  booths.sum(booth => Int(booth.judges_needed))
    - roster.judges.sum(judge => model_room_at(judge, booths, earlier))
}
