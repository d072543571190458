// Checks an earlier plan against today's roster, and finds its visits there.
pub module

part proofs/withdrawals

import ./roster { Booth, Roster, are_distinct, without_marks }
import ./rounds { Round }
import ./rules {
  Assignment, completes, shows, fits, goes, has_no_visit, is_valid, is_valid_start, keeps_done,
  panel_size, workload,
}

pub type EarlierPlanError =
  | repeated_judge(Text)
  | repeated_booth(judge: Text, booth: Text)
  // The rest are about done visits.
  | unknown_judge(Text)
  | unknown_booth(judge: Text, booth: Text)
  | conflict(judge: Text, booth: Text)
  | over_limit(judge: Text)
  | too_many_judges(booth: Text)

pub EarlierPlanError is Shown {
  fn text(self) -> Text {
    match self {
      :repeated_judge(name) => "\"{name}\" is listed twice"
      :repeated_booth(judge, booth) => "\"{booth}\" is listed twice under {judge}"
      :unknown_judge(name) => "\"{name}\" has done a visit, but no judge has exactly that name"
      :unknown_booth(judge, booth) =>
        "{judge} has done \"{booth}\", but no booth has exactly that name"
      :conflict(judge, booth) => "{judge} has done \"{booth}\", but has a conflict with it"
      :over_limit(judge) => "{judge} has done more booths than their limit"
      :too_many_judges(booth) => "\"{booth}\" has been done by more judges than it needs"
    }
  }
}

// Whether the earlier plan has this visit as done, or with `with_to_do`, in either list.
pub spec fn lists(earlier: [Round], judge: Text, booth: Text, with_to_do: Bool) -> Bool {
  any round in earlier {
    round.judge == judge and (round.done.has(booth) or (with_to_do and round.to_do.has(booth)))
  }
}

pub spec fn listed_visits(roster: Roster, earlier: [Round], with_to_do: Bool) -> [List<Bool>] {
  roster.judges.map(
    judge => roster.booths.map(booth => lists(earlier, judge.name, booth.name, with_to_do))
  )
}

pub spec fn done_visits(roster: Roster, earlier: [Round]) -> [List<Bool>] {
  listed_visits(roster, earlier, false)
}

pub spec fn all_visits(roster: Roster, earlier: [Round]) -> [List<Bool>] {
  listed_visits(roster, earlier, true)
}

// Whether every done visit's judge and booth are among those to be planned, so that `done_visits`
// misses none.
pub spec fn knows_done(roster: Roster, earlier: [Round]) -> Bool {
  every round in earlier {
    every name in round.done {
      (any judge in roster.judges { judge.name == round.judge })
        and any booth in roster.booths { booth.name == name }
    }
  }
}

pub spec fn done_count(roster: Roster, earlier: [Round], booth: Text) -> Int {
  roster.judges.count(judge => lists(earlier, judge.name, booth, false))
}

pub spec fn is_judged_roster(roster: Roster, earlier: [Round], judged: Roster) -> Bool {
  judged.judges == roster.judges
    and judged.all_booths.size == roster.all_booths.size
    and every b, booth in roster.all_booths {
      if booth.withdrawn and done_count(roster, earlier, booth.name) > 0 {
        judged.all_booths[b].name == booth.name
          and judged.all_booths[b].subjects == booth.subjects
          and not judged.all_booths[b].withdrawn
          and judged.all_booths[b].judges_needed
            == min(done_count(roster, earlier, booth.name), booth.judges_needed)
      } else {
        judged.all_booths[b] == booth
      }
    }
}

// Whether each judge has every booth that they've done, and no other that's withdrawn.
pub spec fn keeps_just_done(roster: Roster, earlier: [Round], assignments: [Assignment]) -> Bool {
  every assignment in assignments {
    every booth in roster.all_booths {
      if lists(earlier, assignment.judge, booth.name, false) {
        assignment.booths.has(booth.name)
      } else {
        not (booth.withdrawn and assignment.booths.has(booth.name))
      }
    }
  }
}

pub spec fn has_done_withdrawn(roster: Roster, earlier: [Round]) -> Bool {
  any booth in roster.all_booths {
    booth.withdrawn and done_count(roster, earlier, booth.name) > 0
  }
}

// The roster that a repair plans, where each withdrawn booth that has a done visit is put back.
// It's none if there's no such booth, which saves copying a large roster.
//
// Such a booth needs just the judges who have done it, so it's full. It never needs more than its
// listed number, so that too many done visits are refused there as anywhere else.
internal fn judged_roster(roster: Roster, earlier: [Round]) -> Roster? {
  claim is_judged_roster(roster, earlier, result else roster)
  claim (result is not none) == has_done_withdrawn(roster, earlier)

  done = roster.all_booths.map(booth => if booth.withdrawn {
    count_done(roster, earlier, booth.name)
  } else {
    0
  })

  if not done.any(count => count > 0) { return none }
  roster.with_booths(List.filled_by(done.size, b => {
    booth = roster.all_booths[b]
    if done[b] == 0 { return booth }
    Booth { ..booth, judges_needed: min(done[b], booth.judges_needed), withdrawn: false }
  }))
}

fn count_done(roster: Roster, earlier: [Round], booth: Text) -> Int {
  claim result == done_count(roster, earlier, booth)

  visitors = Set.of(earlier.filter(round => round.done.has(booth)).map(round => round.judge))
  prove every judge in roster.judges {
    visitors.has(judge.name) == lists(earlier, judge.name, booth, false)
  }

  roster.judges.count(judge => visitors.has(judge.name))
}

internal proof fn valid_plan_has_valid_start(roster: Roster, earlier: [Round]) {
  claim if is_valid(roster, all_visits(roster, earlier)) {
    is_valid_start(roster, done_visits(roster, earlier))
  }

  spec done = done_visits(roster, earlier)
  spec all = all_visits(roster, earlier)
  prove keeps_done(roster, done, all)
}

// The earlier plan's visits that are in the roster. Both tables have a row for each judge, with a
// flag for each booth.
internal type History {
  pub readonly done: List<List<Bool>>,
  pub readonly planned: List<List<Bool>>,  // These are done or to do, and may break any rule.
  pub readonly has_visits: Bool,  // Without any, a repair is searched just as a first plan is.
}
  claim @has_visits or has_no_visit(@done)

// What a first plan starts from, which is the same as an earlier plan that lists nobody.
internal fn History.without_visits(roster: Roster) -> History {
  claim has_no_visit(result.done)

  no_visits = List.filled(roster.judges.size, List.filled(roster.booths.size, false))
  History { done: no_visits, planned: no_visits, has_visits: false }
}

internal fn History.new(roster: Roster, earlier: [Round]) -> History fails EarlierPlanError {
  claim if succeeds {
    result.done == done_visits(roster, earlier)
      and result.planned == all_visits(roster, earlier)
      and knows_done(roster, earlier)
      and is_valid_start(roster, result.done)
      and keeps_done(roster, result.done, result.planned)
  }

  // Only a repeat can get an earlier plan refused whose done visits are in order.
  claim if knows_done(roster, earlier) and is_valid_start(roster, done_visits(roster, earlier)) {
    succeeds or fails :repeated_judge(_) or fails :repeated_booth(_, _)
  }

  refuse_repeats(earlier)
  refuse_unknown_names(roster, earlier)
  done = table_of(roster, earlier, with_to_do: false)
  refuse_broken_rules(roster, done)
  planned = table_of(roster, earlier, with_to_do: true)
  History { done, has_visits: planned.any(row => row.has(true)), planned }
}

internal fn History.is_done(self, judge: Int, booth: Int) -> Bool {
  claim result == goes(@done, judge, booth)

  // The flag is only for speed. Linking asks this so often that reading the table slows a large
  // fair.
  @has_visits and @done[judge][booth]
}

// Whether a visit would be an addition to the earlier plan, if there's one to keep. Every draft has
// as many visits as any other, so the one that adds the fewest also drops the fewest.
internal fn History.is_added(self, judge: Int, booth: Int) -> Bool {
  @has_visits and not @planned[judge][booth]
}

internal fn History.planned_load(self, judge: Int) -> Int {
  @planned[judge].count(is_planned => is_planned)
}

internal fn History.done_load(self, roster: Roster, judge: Int) -> Int {
  claim result == workload(roster, @done, judge)

  @done[judge][..roster.booths.size].count(is_done => is_done)
}

internal fn History.done_panel(self, roster: Roster, booth: Int) -> Int {
  claim result == panel_size(roster, @done, booth)

  @done[..roster.judges.size].count(row => row[booth])
}

fn refuse_repeats(earlier: [Round]) fails EarlierPlanError {
  claim if succeeds { are_distinct(earlier.map(round => round.judge)) }
  claim succeeds or fails :repeated_judge(_) or fails :repeated_booth(_, _)

  if first_repeat(earlier.map(round => round.judge)) is some(name) { fail :repeated_judge(name) }
  for round in earlier {
    if first_repeat(round.done + round.to_do) is some(name) {
      fail :repeated_booth(round.judge, name)
    }
  }
}

// Names here are exact, except that an invisible mark never makes a repeat acceptable.
fn first_repeat(names: [Text]) -> Text? {
  claim if result is none { are_distinct(names) }

  var seen = Set<Text>()
  for name in names {
    if not seen.add(without_marks(name)) { return name }
  }

  none
}

fn refuse_unknown_names(roster: Roster, earlier: [Round]) fails EarlierPlanError {
  claim succeeds == knows_done(roster, earlier)

  judges = Set.of(roster.judges.map(judge => judge.name))
  booths = Set.of(roster.booths.map(booth => booth.name))
  for round in earlier {
    if not round.done.is_empty() and not judges.has(round.judge) {
      fail :unknown_judge(round.judge)
    }

    if round.done.first_where(name => not booths.has(name)) is some(unknown) {
      fail :unknown_booth(round.judge, unknown)
    }
  }
}

fn refuse_broken_rules(roster: Roster, done: [List<Bool>]) fails EarlierPlanError {
  proved require fits(roster, done)
  claim succeeds == is_valid_start(roster, done)

  for j, judge in roster.judges {
    for b, booth in roster.booths {
      if done[j][b] and judge.conflicts.has(booth.name) { fail :conflict(judge.name, booth.name) }
    }

    if done[j].count(is_done => is_done) > judge.limit { fail :over_limit(judge.name) }
  }

  for b, booth in roster.booths {
    if done.count(row => row[b]) > booth.judges_needed { fail :too_many_judges(booth.name) }
  }
}

// Leaves out any visit whose judge or booth isn't in the roster, or whose booth is withdrawn.
fn table_of(roster: Roster, earlier: [Round], with_to_do: Bool) -> List<List<Bool>> {
  proved require are_distinct(earlier.map(round => round.judge))
  claim result == listed_visits(roster, earlier, with_to_do)

  var positions = Map<Text, Int>()
  for at, round in earlier {
    invariant every n in 0..at { positions.get(earlier[n].judge) == n }
    invariant every name, n in positions { 0 <= n < at and earlier[n].judge == name }

    positions[round.judge] = at
  }

  var table = List<List<Bool>>()
  for j, judge in roster.judges {
    invariant table == listed_visits(roster, earlier, with_to_do)[..j]

    round = if positions.get(judge.name) is some(at) {
      earlier[at]
    } else {
      Round { judge: judge.name }
    }

    names = Set.of(if with_to_do { round.done + round.to_do } else { round.done })
    prove every booth in roster.booths {
      names.has(booth.name) == lists(earlier, judge.name, booth.name, with_to_do)
    }

    table.push(roster.booths.map(booth => names.has(booth.name)))
  }

  table
}
