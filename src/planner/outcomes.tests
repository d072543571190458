// What the planner answers, above all when it has no plan. The slow models here follow README.md.
import random
import ./obstacles { Obstacle, Panel }
import ./planner { Outcome, plan }
import ./report
import ./roster { Judge, Roster }
import ./samples {
  model_is_connected, model_room_at, model_shortfall_at, model_staffings, random_roster, roster_of,
  sparse_roster, subsets_of, tangled_roster, varied_roster,
}

// These are in the order of README.md's table.
type Reason = too_few_judges | cut_off | too_little_overlap | always_split

table reason_of(obstacle: Obstacle) -> Reason {
  :too_few_judges(_)     => :too_few_judges
  :cut_off(_)            => :cut_off
  :too_little_overlap(_) => :too_little_overlap
  :always_split(_)       => :always_split
}

fn model_applies(roster: Roster, reason: Reason) -> Bool {
  match reason {
    :too_few_judges => model_staffings(roster).is_empty()
    :cut_off => subsets_of(roster.booths).any(inside => {
      outside = roster.booths.filter(booth => not inside.has(booth))
      not inside.is_empty() and not outside.is_empty() and roster.judges.all(judge => {
        judge.limit < 2 or model_room_at(judge, inside) == 0 or model_room_at(judge, outside) == 0
      })
    })
    :too_little_overlap => {
      linkable = 1 + roster.booths.sum(booth => booth.judges_needed - 1)
      rooms = roster.judges.map(judge => model_room_at(judge, roster.booths))
      rooms.sorted().last_items(linkable).sum()
        < roster.booths.sum(booth => Int(booth.judges_needed))
    }
    :always_split => not model_staffings(roster).any(visits => model_is_connected(visits))
  }
}

fn model_reasons(roster: Roster) -> List<Reason> {
  Reason.all.filter(reason => model_applies(roster, reason))
}

fn reported_reason(roster: Roster) -> Reason? {
  match plan(roster) {
    :planned(_) => none
    :impossible(obstacle) => reason_of(obstacle)
    :gave_up(_, _) => panic("a roster this small can be searched completely")
  }
}

test "of several obstacles, the first in README.md's table is reported" {
  all_four = roster_of([1, 2], [1, 1])
  expect model_reasons(all_four) == [:too_few_judges, :cut_off, :too_little_overlap, :always_split]
  expect reported_reason(all_four) == :too_few_judges

  last_three = roster_of([1, 2], [1, 1, 1])
  expect model_reasons(last_three) == [:cut_off, :too_little_overlap, :always_split]
  expect reported_reason(last_three) == :cut_off

  last_two = roster_of([1, 1, 1], [2, 2])
  expect model_reasons(last_two) == [:too_little_overlap, :always_split]
  expect reported_reason(last_two) == :too_little_overlap
}

test "the first obstacle that applies is reported, on drawn rosters" {
  var rng = random.new(1), seen = Map<Reason, Int>()
  for round in 0..400 {
    roster = if round % 2 == 0 {
      tangled_roster(edit rng, rng.between(2, 5))
    } else {
      random_roster(edit rng, rng.between(1, 4), rng.between(2, 5))
    }

    reason = reported_reason(roster)
    expect reason == model_reasons(roster).first()
    if reason is some(found) { seen.increment(found) }
  }

  for reason in Reason.all { expect (seen.get(reason) else 0) >= 5 }
}

test "a shortage is the fair's worst, and names no booth that doesn't add to it" {
  var rng = random.new(2), shortages = 0
  for _ in 0..300 {
    roster = random_roster(edit rng, rng.between(1, 6), rng.between(0, 8), conflict_odds: 2)
    :impossible(:too_few_judges(shortage)) = plan(roster, max_drafts: 1) else continue
    worst = subsets_of(roster.booths)
        .min_by(booths => (-model_shortfall_at(roster, booths), booths.size))
      else panic("the empty set is a subset")
    expect shortage.booths == worst.map(booth => booth.name)
    expect shortage.needed - shortage.available == model_shortfall_at(roster, worst)
    shortages += 1
  }

  expect shortages >= 100
}

fn closest_attempt(outcome: Outcome) -> List<Panel>? {
  match outcome {
    :gave_up(panels, _) | :impossible(:always_split(panels)) => panels
    :planned(_) | :impossible(_) => none
  }
}

// Whether the panel's judges can staff its booths by themselves, with all of them at work and
// linked.
fn model_is_panel(roster: Roster, panel: Panel) -> Bool {
  booths = roster.booths.filter(booth => panel.booths.has(booth.name))
  judges = roster.judges.filter(judge => panel.judges.has(judge.name)).map(judge => Judge {
    ..judge,
    conflicts: judge.conflicts.filter(name => panel.booths.has(name)),
  })

  // Each name is a real one, given once and in the roster's order.
  panel.booths == booths.map(booth => booth.name)
    and panel.judges == judges.map(judge => judge.name)
    and not booths.is_empty()
    and model_staffings(Roster.new(booths, judges))
      .any(visits => visits.all(row => row.has(true)) and model_is_connected(visits))
}

fn expect_separate_panels(roster: Roster, panels: [Panel]) {
  expect panels.size >= 2
  for booth in roster.booths {
    expect panels.count(panel => panel.booths.has(booth.name)) == 1
  }

  for judge in roster.judges {
    expect panels.count(panel => panel.judges.has(judge.name)) <= 1
  }

  for panel in panels { expect model_is_panel(roster, panel) }
}

test "the closest attempt has separate panels that staff every booth, and only gets closer" {
  var rng = random.new(3), given_up = 0, always_split = 0, got_closer = 0
  for round in 0..500 {
    booth_count = rng.between(4, 8)
    roster = if round % 4 == 0 {
      random_roster(edit rng, booth_count, 2 * booth_count, most_needed: 2, conflict_odds: 2)
    } else {
      tangled_roster(edit rng, booth_count)
    }

    var earlier: Int? = none
    for max_drafts in [1, 2, 8, 200] {
      outcome = plan(roster, max_drafts)
      panels = closest_attempt(outcome) else break
      expect_separate_panels(roster, panels)
      expect panels.size <= (earlier else panels.size)
      got_closer += Int(panels.size < (earlier else 0))
      earlier = panels.size
      if outcome is :gave_up(_, _) { given_up += 1 } else { always_split += 1 }
    }
  }

  expect given_up >= 100 and always_split >= 30 and got_closer >= 5
}

// The first draft has too many judges to link, and ends in three panels.
test "the closest attempt may be the one with a smaller team" {
  roster = sparse_roster(
    [1, 1, 2, 1, 2],
    [(3, "xx.x."), (3, "..xx."), (2, "xxxxx"), (2, "x.xxx"), (2, ".x..."), (1, "x.xxx")],
  )
  panels = closest_attempt(plan(roster, max_drafts: 1)) else panic("one draft isn't enough")
  expect_separate_panels(roster, panels)
  expect panels.size == 2
}

test "the same roster and options always give the same answer" (seed: u64) {
  var rng = random.new(seed)
  roster = varied_roster(edit rng, rng.between(1, 12))
  max_drafts = rng.between(1, 30)
  first = plan(roster, max_drafts)
  _ = plan(varied_roster(edit rng, 3))
  again = plan(Roster.new(roster.booths, roster.judges), max_drafts)
  expect again == first
  expect report.describe(again) == report.describe(first)
}

test "a longer search never changes an answer that a shorter one reached" {
  var rng = random.new(4), searched = 0
  for _ in 0..300 {
    roster = tangled_roster(edit rng, rng.between(4, 6))
    var max_drafts = 1
    while plan(roster, max_drafts) is :gave_up(_, _) { max_drafts *= 2 }
    expect plan(roster, max_drafts) == plan(roster)
    searched += Int(max_drafts > 1)
  }

  expect searched >= 30
}
