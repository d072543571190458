// Why the choices stay safe as the search settles them.
part of choices

pub proof fn bans_are_safe(roster: Roster, before: [List<Choice>], after: [List<Choice>]) {
  require covers(roster, before), is_safe(roster, before), only_bans(before, after)
  claim is_safe(roster, after)

  prove every j in 0..roster.judges.size {
    required_load(roster, after, j) <= required_load(roster, before, j)
  }

  prove every b in 0..roster.booths.size {
    required_panel(roster, after, b) <= required_panel(roster, before, b)
  }
}

proof fn one_more_required(
  roster: Roster,
  before: [List<Choice>],
  after: [List<Choice>],
  visit: Visit,
) {
  require covers(roster, before), is_marked(before, visit.judge, visit.booth, :open)
  require every j in 0..roster.judges.size {
    every b in 0..roster.booths.size {
      is_marked(after, j, b, :required)
        == (is_marked(before, j, b, :required) or (j == visit.judge and b == visit.booth))
    }
  }

  claim every j in 0..roster.judges.size {
    required_load(roster, after, j) == required_load(roster, before, j) + Int(j == visit.judge)
  }

  claim every b in 0..roster.booths.size {
    required_panel(roster, after, b) == required_panel(roster, before, b) + Int(b == visit.booth)
  }

  count_differs_at(
    range_list(0, roster.booths.size),
    visit.booth,
    b => is_marked(after, visit.judge, b, :required),
    b => is_marked(before, visit.judge, b, :required),
  )
  count_differs_at(
    range_list(0, roster.judges.size),
    visit.judge,
    j => is_marked(after, j, visit.booth, :required),
    j => is_marked(before, j, visit.booth, :required),
  )
}

proof fn request_is_safe(roster: Roster, done: [List<Bool>], choices: [List<Choice>]) {
  require covers(roster, choices),
    is_valid_start(roster, done),
    is_as_requested(roster, done, choices)
  claim is_safe(roster, choices)

  prove every b in 0..roster.booths.size {
    required_panel(roster, choices, b) == panel_size(roster, done, b)
  }
}
