// Why joining the panels of the required visits takes a new visit for each panel but one.
//
// Pick a working judge as the root. Each visit leads away from the root: to its judge if it's late,
// and otherwise to its booth. Every panel but the root's is entered by a visit that isn't required.
part of obstacles

spec fn vacancies_at(roster: Roster, choices: [List<Choice>], booth: Int) -> Int {
  need_of(roster, booth) - required_panel(roster, choices, booth)
}

spec fn panel_of_judge(roster: Roster, panels: Groups, judge: Int) -> Int {
  panels.group_at(roster.booths.size + judge)
}

// Whether each panel has a booth, and no required visit leads out of one.
spec fn are_panels_of(roster: Roster, choices: [List<Choice>], panels: Groups) -> Bool {
  (every panel in 0..panels.all.size {
    any b in 0..roster.booths.size { panels.group_at(b) == panel }
  })
    and every j in 0..roster.judges.size {
      every b in 0..roster.booths.size {
        if is_marked(choices, j, b, :required) {
          panel_of_judge(roster, panels, j) == panels.group_at(b)
        }
      }
    }
}

// The panel that a new visit leads into. This is -1 for a visit that's required or isn't made.
spec fn entered_panel(
  roster: Roster,
  choices: [List<Choice>],
  panels: Groups,
  visits: [List<Bool>],
  root: Int,
  links: Int,
  judge: Int,
  booth: Int,
) -> Int {
  if not goes(visits, judge, booth) or is_marked(choices, judge, booth, :required) { return -1 }
  if is_late(visits, root, links, judge, booth) {
    panel_of_judge(roster, panels, judge)
  } else {
    panels.group_at(booth)
  }
}

// The number of new visits to a booth that lead into one of the first `count` panels.
spec fn entries_at(
  roster: Roster,
  choices: [List<Choice>],
  panels: Groups,
  visits: [List<Bool>],
  root: Int,
  links: Int,
  count: Int,
  booth: Int,
) -> Int {
  range_list(0, roster.judges.size)
    .count(j => 0 <= entered_panel(roster, choices, panels, visits, root, links, j, booth) < count)
}

// Walks from a booth toward the root, until a visit leaves the booth's panel.
proof fn panel_is_entered(
  roster: Roster,
  choices: [List<Choice>],
  panels: Groups,
  visits: [List<Bool>],
  root: Int,
  links: Int,
  judge: Int,
  booth: Int,
) {
  require solves(roster, choices, visits), all_reach(visits, links), is_working(visits, root)
  require are_panels_of(roster, choices, panels), goes(visits, judge, booth)
  require panels.group_at(booth) != panel_of_judge(roster, panels, root)
  decreases distance(visits, root, judge, links)
  claim any b in 0..roster.booths.size {
    any j in 0..roster.judges.size {
      entered_panel(roster, choices, panels, visits, root, links, j, b) == panels.group_at(booth)
    }
  }

  spec panel = panels.group_at(booth)
  prove every b in 0..roster.booths.size {
    every other in 0..visits.size {
      if panels.group_at(b) == panel
          and goes(visits, other, b)
          and distance(visits, root, other, links) < distance(visits, root, judge, links) {
        any at in 0..roster.booths.size {
          any j in 0..roster.judges.size {
            entered_panel(roster, choices, panels, visits, root, links, j, at) == panel
          }
        }
      }
    }
  } by {
    panel_is_entered(roster, choices, panels, visits, root, links, other, b)
  }

  // If this judge is the booth's nearest and is in its panel, the walk goes on by their late visit.
  if not is_late(visits, root, links, judge, booth)
      and is_marked(choices, judge, booth, :required) {
    worker_has_a_late_visit(roster, choices, visits, root, links, judge)
    prove any b in 0..roster.booths.size { is_late(visits, root, links, judge, b) }
  }
}

proof fn first_panels_are_entered(
  roster: Roster,
  choices: [List<Choice>],
  panels: Groups,
  visits: [List<Bool>],
  root: Int,
  links: Int,
  count: Int,
) {
  require solves(roster, choices, visits), all_reach(visits, links), is_working(visits, root)
  require are_panels_of(roster, choices, panels), 0 <= count <= panels.all.size
  decreases count
  claim range_list(0, roster.booths.size)
      .sum(b => entries_at(roster, choices, panels, visits, root, links, count, b))
    >= count - Int(0 <= panel_of_judge(roster, panels, root) < count)

  if count > 0 {
    spec booths = range_list(0, roster.booths.size)
    spec last = count - 1
    first_panels_are_entered(roster, choices, panels, visits, root, links, last)
    prove every b in 0..roster.booths.size {
      entries_at(roster, choices, panels, visits, root, links, last, b)
        <= entries_at(roster, choices, panels, visits, root, links, count, b)
    }

    if last != panel_of_judge(roster, panels, root) {
      prove every booth in 0..roster.booths.size {
        if panels.group_at(booth) == last {
          any b in 0..roster.booths.size {
            any j in 0..roster.judges.size {
              entered_panel(roster, choices, panels, visits, root, links, j, b) == last
            }
          }
        }
      } by {
        booth_has_a_judge(roster, choices, visits, booth)
        if range_list(0, visits.size).first_where(j => goes(visits, j, booth)) is some(judge) {
          panel_is_entered(roster, choices, panels, visits, root, links, judge, booth)
        }
      }

      prove every b in 0..roster.booths.size {
        every j in 0..roster.judges.size {
          if entered_panel(roster, choices, panels, visits, root, links, j, b) == last {
            booths.sum(n => entries_at(roster, choices, panels, visits, root, links, last, n))
              < booths.sum(n => entries_at(roster, choices, panels, visits, root, links, count, n))
          }
        }
      } by {
        prove entries_at(roster, choices, panels, visits, root, links, last, b)
          < entries_at(roster, choices, panels, visits, root, links, count, b)
      }
    }
  }
}

proof fn panels_are_few(
  roster: Roster,
  choices: [List<Choice>],
  panels: Groups,
  visits: [List<Bool>],
) {
  require are_panels_of(roster, choices, panels)
  claim if solves(roster, choices, visits) {
    panels.all.size - 1
      <= range_list(0, roster.booths.size).sum(b => vacancies_at(roster, choices, b))
  }

  if solves(roster, choices, visits) and panels.all.size > 0 {
    booth_has_a_judge(roster, choices, visits, 0)
    prove every chain: Chain {
      every root in 0..visits.size {
        if all_reach(visits, chain.links) and is_working(visits, root) {
          panels.all.size - 1
            <= range_list(0, roster.booths.size).sum(b => vacancies_at(roster, choices, b))
        }
      }
    } by {
      first_panels_are_entered(roster, choices, panels, visits, root, chain.links, panels.all.size)
      prove every b in 0..roster.booths.size {
        entries_at(roster, choices, panels, visits, root, chain.links, panels.all.size, b)
          <= vacancies_at(roster, choices, b)
      }
    }
  }
}
