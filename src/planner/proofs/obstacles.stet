// Why each obstacle rules out every plan.
part of obstacles

spec fn is_set(flags: [Bool], at: Int) -> Bool { 0 <= at < flags.size and flags[at] }

spec fn need_of(roster: Roster, booth: Int) -> Int {
  if 0 <= booth < roster.booths.size { roster.booths[booth].judges_needed } else { 0 }
}

spec fn limit_of(roster: Roster, judge: Int) -> Int {
  if 0 <= judge < roster.judges.size { roster.judges[judge].limit } else { 0 }
}

spec fn demand(roster: Roster, is_chosen: [Bool], booth: Int) -> Int {
  if is_set(is_chosen, booth) { need_of(roster, booth) } else { 0 }
}

spec fn allowed_among(choices: [List<Choice>], is_chosen: [Bool], judge: Int, end: Int) -> Int {
  range_list(0, end).count(b => is_set(is_chosen, b) and not is_marked(choices, judge, b, :banned))
}

spec fn required_outside(choices: [List<Choice>], is_chosen: [Bool], judge: Int, end: Int) -> Int {
  range_list(0, end)
    .count(b => not is_set(is_chosen, b) and is_marked(choices, judge, b, :required))
}

spec fn supply(roster: Roster, choices: [List<Choice>], is_chosen: [Bool], judge: Int) -> Int {
  min(
    allowed_among(choices, is_chosen, judge, roster.booths.size),
    limit_of(roster, judge) - required_outside(choices, is_chosen, judge, roster.booths.size),
  )
}

spec fn load_among(roster: Roster, visits: [List<Bool>], is_chosen: [Bool], judge: Int) -> Int {
  range_list(0, roster.booths.size).count(b => is_set(is_chosen, b) and goes(visits, judge, b))
}

proof fn load_is_within_supply(
  roster: Roster,
  choices: [List<Choice>],
  is_chosen: [Bool],
  visits: [List<Bool>],
  judge: Int,
) {
  require solves(roster, choices, visits), 0 <= judge < roster.judges.size
  claim load_among(roster, visits, is_chosen, judge) <= supply(roster, choices, is_chosen, judge)

  prove load_among(roster, visits, is_chosen, judge)
    <= allowed_among(choices, is_chosen, judge, roster.booths.size)
  prove load_among(roster, visits, is_chosen, judge)
      + required_outside(choices, is_chosen, judge, roster.booths.size)
    <= workload(roster, visits, judge)
}

// The visits to some booths add up to the same total by judge as by booth.
proof fn loads_meet_demand(
  roster: Roster,
  choices: [List<Choice>],
  is_chosen: [Bool],
  visits: [List<Bool>],
) {
  require solves(roster, choices, visits)
  claim range_list(0, roster.judges.size).sum(j => load_among(roster, visits, is_chosen, j))
    == range_list(0, roster.booths.size).sum(b => demand(roster, is_chosen, b))

  prove every b in 0..roster.booths.size {
    demand(roster, is_chosen, b) == range_list(0, roster.judges.size)
      .sum(j => Int(is_set(is_chosen, b) and goes(visits, j, b)))
  } by {
    prove panel_size(roster, visits, b) == need_of(roster, b)
  }

  sum_by_rows_or_columns(
    range_list(0, roster.judges.size),
    range_list(0, roster.booths.size),
    (j, b) => Int(is_set(is_chosen, b) and goes(visits, j, b)),
    j => load_among(roster, visits, is_chosen, j),
    b => demand(roster, is_chosen, b),
  )
}

proof fn demand_is_supplied(
  roster: Roster,
  choices: [List<Choice>],
  is_chosen: [Bool],
  visits: [List<Bool>],
) {
  claim if solves(roster, choices, visits) {
    range_list(0, roster.booths.size).sum(b => demand(roster, is_chosen, b))
      <= range_list(0, roster.judges.size).sum(j => supply(roster, choices, is_chosen, j))
  }

  if solves(roster, choices, visits) {
    loads_meet_demand(roster, choices, is_chosen, visits)
    prove every j in 0..roster.judges.size {
      load_among(roster, visits, is_chosen, j) <= supply(roster, choices, is_chosen, j)
    } by {
      load_is_within_supply(roster, choices, is_chosen, visits, j)
    }

    sum_le(
      range_list(0, roster.judges.size),
      j => load_among(roster, visits, is_chosen, j),
      j => supply(roster, choices, is_chosen, j),
    )
  }
}
