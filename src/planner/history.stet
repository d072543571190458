// Checks an earlier plan against today's roster, and finds its visits there.
pub module

import ./roster { Roster, without_marks }
import ./rounds { Round }
import ./rules { goes }

pub type EarlierPlanError =
  | repeated_judge(Text)
  | repeated_booth(judge: Text, booth: Text)
  // The rest are about done visits.
  | unknown_judge(Text)
  | unknown_booth(judge: Text, booth: Text)
  | conflict(judge: Text, booth: Text)
  | over_limit(judge: Text)
  | too_many_judges(booth: Text)

pub EarlierPlanError is Shown {
  fn text(self) -> Text {
    match self {
      :repeated_judge(name) => "\"{name}\" is listed twice"
      :repeated_booth(judge, booth) => "\"{booth}\" is listed twice under {judge}"
      :unknown_judge(name) => "\"{name}\" has done a visit, but no judge has exactly that name"
      :unknown_booth(judge, booth) =>
        "{judge} has done \"{booth}\", but no booth has exactly that name"
      :conflict(judge, booth) => "{judge} has done \"{booth}\", but has a conflict with it"
      :over_limit(judge) => "{judge} has done more booths than their limit"
      :too_many_judges(booth) => "\"{booth}\" has been done by more judges than it needs"
    }
  }
}

// Both tables have a row for each judge, with a flag for each booth, or no rows if there was no
// earlier plan.
internal type History {
  pub readonly done: List<List<Bool>>,
  pub readonly planned: List<List<Bool>>,  // These are done or to do, and may break any rule.
}

internal fn History.blank() -> History { History { done: [], planned: [] } }

internal fn History.new(roster: Roster, earlier: [Round]) -> History fails EarlierPlanError {
  refuse_repeats(earlier)
  refuse_unknown_names(roster, earlier)
  done = table_of(roster, earlier, with_to_do: false)
  refuse_broken_rules(roster, done)
  History { done, planned: table_of(roster, earlier, with_to_do: true) }
}

internal fn History.is_done(self, judge: Int, booth: Int) -> Bool {
  claim result == goes(@done, judge, booth)

  not @done.is_empty() and @done[judge][booth]
}

// Whether a visit would be an addition to the earlier plan. Every draft has as many visits as any
// other, so the one that adds the fewest also drops the fewest.
internal fn History.is_added(self, judge: Int, booth: Int) -> Bool {
  not @planned.is_empty() and not @planned[judge][booth]
}

internal fn History.is_blank(self) -> Bool { not @planned.any(row => row.has(true)) }

internal fn History.planned_load(self, judge: Int) -> Int {
  if @planned.is_empty() { 0 } else { @planned[judge].count(is_planned => is_planned) }
}

internal fn History.has_worked(self, judge: Int) -> Bool {
  not @done.is_empty() and @done[judge].has(true)
}

fn refuse_repeats(earlier: [Round]) fails EarlierPlanError {
  if first_repeat(earlier.map(round => round.judge)) is some(name) { fail :repeated_judge(name) }
  for round in earlier {
    if first_repeat(round.done + round.to_do) is some(name) {
      fail :repeated_booth(round.judge, name)
    }
  }
}

// Names here are exact, except that an invisible mark never makes a repeat acceptable.
fn first_repeat(names: [Text]) -> Text? {
  var seen = Set<Text>()
  for name in names {
    if not seen.add(without_marks(name)) { return name }
  }

  none
}

fn refuse_unknown_names(roster: Roster, earlier: [Round]) fails EarlierPlanError {
  judges = Set.of(roster.judges.map(judge => judge.name))
  booths = Set.of(roster.booths.map(booth => booth.name))
  for round in earlier {
    if not round.done.is_empty() and not judges.has(round.judge) {
      fail :unknown_judge(round.judge)
    }

    if round.done.first_where(name => not booths.has(name)) is some(unknown) {
      fail :unknown_booth(round.judge, unknown)
    }
  }
}

fn refuse_broken_rules(roster: Roster, done: [List<Bool>]) fails EarlierPlanError {
  for j, judge in roster.judges {
    for b, booth in roster.booths {
      if done[j][b] and judge.conflicts.has(booth.name) { fail :conflict(judge.name, booth.name) }
    }

    if done[j].count(is_done => is_done) > judge.limit { fail :over_limit(judge.name) }
  }

  for b, booth in roster.booths {
    if done.count(row => row[b]) > booth.judges_needed { fail :too_many_judges(booth.name) }
  }
}

// Leaves out any visit whose judge or booth isn't in the roster.
fn table_of(roster: Roster, earlier: [Round], with_to_do: Bool) -> List<List<Bool>> {
  var positions = Map<Text, Int>()
  for at, round in earlier { positions[round.judge] = at }

  roster.judges.map(judge => {
    at = positions.get(judge.name) else return List.filled(roster.booths.size, false)
    round = earlier[at]
    names = Set.of(if with_to_do { round.done + round.to_do } else { round.done })
    roster.booths.map(booth => names.has(booth.name))
  })
}
