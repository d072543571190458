// Why the booths limit the number of judges in a linked plan.
//
// Pick a working judge as the root. Call a visit late if a judge at the same booth is nearer to the
// root. Every other working judge has a late visit, and every booth has a visit that isn't late.
part of obstacles

spec fn most_linkable(roster: Roster) -> Int {
  1 + range_list(0, roster.booths.size).sum(b => need_of(roster, b) - 1)
}

spec fn worker_count(roster: Roster, visits: [List<Bool>]) -> Int {
  range_list(0, roster.judges.size).count(j => is_working(visits, j))
}

// The length of the shortest chain from the root, given that one has at most `links` links.
spec fn distance(visits: [List<Bool>], root: Int, judge: Int, links: Int) -> Int {
  decreases links
  claim 0 <= result <= max(links, 0)
  claim if reaches(visits, root, judge, links) { reaches(visits, root, judge, result) }

  if links <= 0 { return 0 }
  if reaches(visits, root, judge, links - 1) {
    distance(visits, root, judge, links - 1)
  } else {
    links
  }
}

proof fn distance_is_least(visits: [List<Bool>], root: Int, judge: Int, links: Int, fewer: Int) {
  require reaches(visits, root, judge, fewer), fewer >= 0
  decreases links
  claim distance(visits, root, judge, links) <= fewer

  if links > fewer { distance_is_least(visits, root, judge, links - 1, fewer) }
}

spec fn is_late(visits: [List<Bool>], root: Int, links: Int, judge: Int, booth: Int) -> Bool {
  goes(visits, judge, booth) and any other in 0..visits.size {
    goes(visits, other, booth)
      and distance(visits, root, other, links) < distance(visits, root, judge, links)
  }
}

spec fn late_visits_by(
  roster: Roster,
  visits: [List<Bool>],
  root: Int,
  links: Int,
  judge: Int,
) -> Int {
  range_list(0, roster.booths.size).count(b => is_late(visits, root, links, judge, b))
}

spec fn late_visits_to(
  roster: Roster,
  visits: [List<Bool>],
  root: Int,
  links: Int,
  booth: Int,
) -> Int {
  range_list(0, roster.judges.size).count(j => is_late(visits, root, links, j, booth))
}

proof fn worker_has_a_late_visit(
  roster: Roster,
  choices: [List<Choice>],
  visits: [List<Bool>],
  root: Int,
  links: Int,
  judge: Int,
) {
  require solves(roster, choices, visits), reaches(visits, root, judge, links), judge != root
  claim late_visits_by(roster, visits, root, links, judge) >= 1

  spec shortest = distance(visits, root, judge, links)
  prove every via in 0..visits.size {
    every b in 0..visits[via].size {
      if shortest > 0
          and reaches(visits, root, via, shortest - 1)
          and goes(visits, via, b)
          and goes(visits, judge, b) {
        late_visits_by(roster, visits, root, links, judge) >= 1
      }
    }
  } by {
    distance_is_least(visits, root, via, links, shortest - 1)
  }
}

proof fn booth_has_an_early_visit(
  roster: Roster,
  choices: [List<Choice>],
  visits: [List<Bool>],
  root: Int,
  links: Int,
  judge: Int,
  booth: Int,
) {
  require solves(roster, choices, visits), goes(visits, judge, booth)
  decreases distance(visits, root, judge, links)
  claim late_visits_to(roster, visits, root, links, booth) < panel_size(roster, visits, booth)

  if is_late(visits, root, links, judge, booth) {
    prove every other in 0..visits.size {
      if goes(visits, other, booth)
          and distance(visits, root, other, links) < distance(visits, root, judge, links) {
        late_visits_to(roster, visits, root, links, booth) < panel_size(roster, visits, booth)
      }
    } by {
      booth_has_an_early_visit(roster, choices, visits, root, links, other, booth)
    }
  } else {
    count_differs_at(
      range_list(0, roster.judges.size),
      judge,
      j => goes(visits, j, booth),
      j => j != judge and goes(visits, j, booth),
    )
    prove late_visits_to(roster, visits, root, links, booth)
      <= range_list(0, roster.judges.size).count(j => j != judge and goes(visits, j, booth))
  }
}

proof fn workers_are_few_from(
  roster: Roster,
  choices: [List<Choice>],
  visits: [List<Bool>],
  root: Int,
  links: Int,
) {
  require solves(roster, choices, visits), all_reach(visits, links), is_working(visits, root)
  claim worker_count(roster, visits) <= most_linkable(roster)

  spec judges = range_list(0, roster.judges.size)
  spec booths = range_list(0, roster.booths.size)
  prove every j in 0..roster.judges.size {
    if j != root and is_working(visits, j) { late_visits_by(roster, visits, root, links, j) >= 1 }
  } by {
    worker_has_a_late_visit(roster, choices, visits, root, links, j)
  }

  prove every b in 0..roster.booths.size {
    late_visits_to(roster, visits, root, links, b) <= need_of(roster, b) - 1
  } by {
    prove every j in 0..visits.size {
      if goes(visits, j, b) {
        late_visits_to(roster, visits, root, links, b) < panel_size(roster, visits, b)
      }
    } by {
      booth_has_an_early_visit(roster, choices, visits, root, links, j, b)
    }
  }

  count_differs_at(
    judges,
    root,
    j => is_working(visits, j),
    j => j != root and is_working(visits, j),
  )
  sum_le(
    judges,
    j => Int(j != root and is_working(visits, j)),
    j => late_visits_by(roster, visits, root, links, j),
  )
  sum_by_rows_or_columns(
    judges,
    booths,
    (j, b) => Int(is_late(visits, root, links, j, b)),
    j => late_visits_by(roster, visits, root, links, j),
    b => late_visits_to(roster, visits, root, links, b),
  )
}

proof fn workers_are_few(roster: Roster, choices: [List<Choice>], visits: [List<Bool>]) {
  require solves(roster, choices, visits)
  claim worker_count(roster, visits) <= most_linkable(roster)

  prove every chain: Chain {
    every root in 0..visits.size {
      if all_reach(visits, chain.links) and is_working(visits, root) {
        worker_count(roster, visits) <= most_linkable(roster)
      }
    }
  } by {
    workers_are_few_from(roster, choices, visits, root, chain.links)
  }
}

spec fn excess(
  roster: Roster,
  choices: [List<Choice>],
  everywhere: [Bool],
  must_work: [Bool],
  least: Int,
  judge: Int,
) -> Int {
  over = supply(roster, choices, everywhere, judge) - least
  if is_set(must_work, judge) { over } else { max(over, 0) }
}

// Each working judge makes at most `least` visits plus their excess, and few of them can work.
proof fn linked_team_meets_demand(
  roster: Roster,
  choices: [List<Choice>],
  everywhere: [Bool],
  must_work: [Bool],
  visits: [List<Bool>],
  least: Int,
) {
  require least >= 0, every b in 0..roster.booths.size { is_set(everywhere, b) }
  require every j in 0..roster.judges.size {
    if is_set(must_work, j) {
      any b in 0..roster.booths.size { is_marked(choices, j, b, :required) }
    }
  }

  claim if solves(roster, choices, visits) {
    most_linkable(roster) - 1 + roster.booths.size
      <= most_linkable(roster) * least + range_list(0, roster.judges.size)
        .sum(j => excess(roster, choices, everywhere, must_work, least, j))
  }

  if solves(roster, choices, visits) {
    spec judges = range_list(0, roster.judges.size)
    workers_are_few(roster, choices, visits)
    loads_meet_demand(roster, choices, everywhere, visits)
    prove range_list(0, roster.booths.size).sum(b => demand(roster, everywhere, b))
      == most_linkable(roster) - 1 + roster.booths.size
    prove every j in 0..roster.judges.size {
      load_among(roster, visits, everywhere, j)
        <= (if is_working(visits, j) { least } else { 0 })
          + excess(roster, choices, everywhere, must_work, least, j)
    } by {
      load_is_within_supply(roster, choices, everywhere, visits, j)
    }

    sum_le(
      judges,
      j => load_among(roster, visits, everywhere, j),
      j => (if is_working(visits, j) { least } else { 0 })
        + excess(roster, choices, everywhere, must_work, least, j),
    )
  }
}

proof fn supply_is_whole_room(
  roster: Roster,
  done: [List<Bool>],
  choices: [List<Choice>],
  everywhere: [Bool],
) {
  require is_as_requested(roster, done, choices),
    every b in 0..roster.booths.size { is_set(everywhere, b) }
  claim every j in 0..roster.judges.size {
    supply(roster, choices, everywhere, j) == room_of(roster, done, j)
  }
}

proof fn largest_are_least_plus_excess(numbers: [Int], ascending: [Int], count: Int, least: Int) {
  require is_permutation(ascending, numbers), ascending.is_sorted()
  require 1 <= count <= ascending.size, least == ascending[ascending.size - count]
  claim ascending[ascending.size - count..].sum()
    == count * least + numbers.sum(n => max(n - least, 0))

  spec smaller = ascending[..ascending.size - count]
  spec largest = ascending[ascending.size - count..]
  sum_join(smaller, largest, n => max(n - least, 0))
  prove smaller.sum(n => max(n - least, 0)) == 0
  prove largest.sum(n => max(n - least, 0)) == largest.sum(n => n - least)
}
