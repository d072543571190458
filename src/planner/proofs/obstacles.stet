// Why each obstacle rules out every plan.
part of obstacles

spec fn is_set(flags: [Bool], at: Int) -> Bool { 0 <= at < flags.size and flags[at] }

spec fn need_of(roster: Roster, booth: Int) -> Int {
  if 0 <= booth < roster.booths.size { roster.booths[booth].judges_needed } else { 0 }
}

spec fn limit_of(roster: Roster, judge: Int) -> Int {
  if 0 <= judge < roster.judges.size { roster.judges[judge].limit } else { 0 }
}

spec fn demand(roster: Roster, is_chosen: [Bool], booth: Int) -> Int {
  if is_set(is_chosen, booth) { need_of(roster, booth) } else { 0 }
}

spec fn allowed_among(choices: [List<Choice>], is_chosen: [Bool], judge: Int, end: Int) -> Int {
  range_list(0, end).count(b => is_set(is_chosen, b) and not is_marked(choices, judge, b, :banned))
}

spec fn required_outside(choices: [List<Choice>], is_chosen: [Bool], judge: Int, end: Int) -> Int {
  range_list(0, end)
    .count(b => not is_set(is_chosen, b) and is_marked(choices, judge, b, :required))
}

spec fn supply(roster: Roster, choices: [List<Choice>], is_chosen: [Bool], judge: Int) -> Int {
  min(
    allowed_among(choices, is_chosen, judge, roster.booths.size),
    limit_of(roster, judge) - required_outside(choices, is_chosen, judge, roster.booths.size),
  )
}

// Before the search has made any choices, a judge's supply can be read from the request.
proof fn supply_is_room(
  roster: Roster,
  done: [List<Bool>],
  choices: [List<Choice>],
  is_chosen: [Bool],
  names: [Text],
) {
  require every b, booth in roster.booths { names.has(booth.name) == is_set(is_chosen, b) }
  claim if is_as_requested(roster, done, choices) {
    every j in 0..roster.judges.size {
      supply(roster, choices, is_chosen, j) == room_for(roster, done, j, names)
    }
  }
}

spec fn load_among(roster: Roster, visits: [List<Bool>], is_chosen: [Bool], judge: Int) -> Int {
  range_list(0, roster.booths.size).count(b => is_set(is_chosen, b) and goes(visits, judge, b))
}

proof fn load_is_within_supply(
  roster: Roster,
  choices: [List<Choice>],
  is_chosen: [Bool],
  visits: [List<Bool>],
  judge: Int,
) {
  require solves(roster, choices, visits), 0 <= judge < roster.judges.size
  claim load_among(roster, visits, is_chosen, judge) <= supply(roster, choices, is_chosen, judge)
}

// The visits to some booths add up to the same total by judge as by booth.
proof fn loads_meet_demand(
  roster: Roster,
  choices: [List<Choice>],
  is_chosen: [Bool],
  visits: [List<Bool>],
) {
  require solves(roster, choices, visits)
  claim range_list(0, roster.judges.size).sum(j => load_among(roster, visits, is_chosen, j))
    == range_list(0, roster.booths.size).sum(b => demand(roster, is_chosen, b))

  sum_by_rows_or_columns(
    range_list(0, roster.judges.size),
    range_list(0, roster.booths.size),
    (j, b) => Int(is_set(is_chosen, b) and goes(visits, j, b)),
    j => load_among(roster, visits, is_chosen, j),
    b => demand(roster, is_chosen, b),
  )
}

proof fn demand_is_supplied(
  roster: Roster,
  choices: [List<Choice>],
  is_chosen: [Bool],
  visits: [List<Bool>],
) {
  claim if solves(roster, choices, visits) {
    range_list(0, roster.booths.size).sum(b => demand(roster, is_chosen, b))
      <= range_list(0, roster.judges.size).sum(j => supply(roster, choices, is_chosen, j))
  }

  if solves(roster, choices, visits) {
    loads_meet_demand(roster, choices, is_chosen, visits)
    prove every j in 0..roster.judges.size {
      load_among(roster, visits, is_chosen, j) <= supply(roster, choices, is_chosen, j)
    } by {
      load_is_within_supply(roster, choices, is_chosen, visits, j)
    }
  }
}

spec fn straddles(roster: Roster, choices: [List<Choice>], is_inside: [Bool], judge: Int) -> Bool {
  limit_of(roster, judge) >= 2
    and (any b in 0..roster.booths.size {
      is_set(is_inside, b) and not is_marked(choices, judge, b, :banned)
    })
    and (any b in 0..roster.booths.size {
      not is_set(is_inside, b) and not is_marked(choices, judge, b, :banned)
    })
}

proof fn judge_keeps_to_a_side(
  roster: Roster,
  choices: [List<Choice>],
  is_inside: [Bool],
  visits: [List<Bool>],
  judge: Int,
  one: Int,
  other: Int,
) {
  require solves(roster, choices, visits), not straddles(roster, choices, is_inside, judge)
  require goes(visits, judge, one), goes(visits, judge, other), is_set(is_inside, one)
  claim is_set(is_inside, other)

  if one != other {
    count_differs_at(
      range_list(0, roster.booths.size),
      one,
      b => goes(visits, judge, b),
      b => b != one and goes(visits, judge, b),
    )
    prove range_list(0, roster.booths.size)[other] == other
  }
}

// A chain of links that starts at a booth on the inside never leaves it.
proof fn chain_stays_inside(
  roster: Roster,
  choices: [List<Choice>],
  is_inside: [Bool],
  visits: [List<Bool>],
  from: Int,
  start: Int,
  to: Int,
  end: Int,
  links: Int,
) {
  require solves(roster, choices, visits)
  require every j in 0..roster.judges.size { not straddles(roster, choices, is_inside, j) }
  require goes(visits, from, start), is_set(is_inside, start)
  require reaches(visits, from, to, links), goes(visits, to, end)
  decreases links
  claim is_set(is_inside, end)

  if from == to {
    judge_keeps_to_a_side(roster, choices, is_inside, visits, to, start, end)
  } else {
    prove every via in 0..visits.size {
      every b in 0..visits[via].size {
        if reaches(visits, from, via, links - 1) and goes(visits, via, b) and goes(visits, to, b) {
          is_set(is_inside, end)
        }
      }
    } by {
      chain_stays_inside(roster, choices, is_inside, visits, from, start, via, b, links - 1)
      judge_keeps_to_a_side(roster, choices, is_inside, visits, to, b, end)
    }
  }
}

proof fn booth_has_a_judge(
  roster: Roster,
  choices: [List<Choice>],
  visits: [List<Bool>],
  booth: Int,
) {
  require solves(roster, choices, visits), 0 <= booth < roster.booths.size
  claim any judge in 0..visits.size { goes(visits, judge, booth) }

  prove panel_size(roster, visits, booth) >= 1
}

proof fn sides_stay_apart(
  roster: Roster,
  choices: [List<Choice>],
  is_inside: [Bool],
  visits: [List<Bool>],
  inside: Int,
  outside: Int,
) {
  require every j in 0..roster.judges.size { not straddles(roster, choices, is_inside, j) }
  require 0 <= inside < roster.booths.size, is_set(is_inside, inside)
  require 0 <= outside < roster.booths.size, not is_set(is_inside, outside)
  claim not solves(roster, choices, visits)

  if solves(roster, choices, visits) {
    booth_has_a_judge(roster, choices, visits, inside)
    booth_has_a_judge(roster, choices, visits, outside)
    prove every chain: Chain {
      every from in 0..visits.size {
        every to in 0..visits.size {
          if goes(visits, from, inside)
              and goes(visits, to, outside)
              and all_reach(visits, chain.links) {
            is_set(is_inside, outside)
          }
        }
      }
    } by {
      chain_stays_inside(roster, choices, is_inside, visits, from, inside, to, outside, chain.links)
    }
  }
}

// A table with no visit in it counts the same as no table.
internal proof fn nothing_done_changes_nothing(roster: Roster, done: [List<Bool>]) {
  require has_no_visit(done)
  claim every obstacle: Obstacle {
    if is_true_given(roster, obstacle, done) { is_true_of(roster, obstacle) }
  } by {
    prove every j in 0..roster.judges.size {
      workload(roster, done, j) == 0 and workload(roster, [], j) == 0
    }

    prove every b in 0..roster.booths.size {
      panel_size(roster, done, b) == 0 and panel_size(roster, [], b) == 0
    }

    prove every j in 0..roster.judges.size {
      every b in 0..roster.booths.size {
        is_possible(roster, done, j, b) == is_possible(roster, [], j, b)
      }
    }

    prove every j in 0..roster.judges.size { room_of(roster, done, j) == room_of(roster, [], j) }
    prove range_list(0, roster.judges.size).map(j => room_of(roster, done, j))
      == range_list(0, roster.judges.size).map(j => room_of(roster, [], j))
    prove if obstacle is :too_few_judges(found) {
      every j in 0..roster.judges.size {
        room_for(roster, done, j, found.booths) == room_for(roster, [], j, found.booths)
      }
    }
  }
}
