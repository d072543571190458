// Planning again from an earlier plan. The slow models here follow README.md.
import random
import ./obstacles { Obstacle, Panel }
import ./planner { plan, replan }
import ./roster { Roster }
import ./rounds { Round, rounds_of }
import ./rules { Plan }
import ./samples {
  model_is_connected, model_is_valid, model_keeps_done, model_room_at, model_shortfall_at,
  model_staffings, random_roster, random_rounds, roster_of, subsets_of, tangled_roster,
  varied_roster,
}

fn expect_done_kept(earlier: [Round], panels: [Panel]) {
  for round in earlier {
    for booth in round.done {
      expect panels.any(panel => panel.judges.has(round.judge) and panel.booths.has(booth))
    }
  }
}

// Returns the obstacle's place in README.md's table.
fn expect_true(roster: Roster, earlier: [Round], obstacle: Obstacle) -> Int {
  match obstacle {
    :too_few_judges(shortage) => {
      worst = subsets_of(roster.booths)
          .min_by(booths => (-model_shortfall_at(roster, booths, earlier), booths.size))
        else panic("the empty set is a subset")
      expect shortage.booths == worst.map(booth => booth.name)
      expect shortage.needed == worst.sum(booth => Int(booth.judges_needed))
      expect shortage.needed - shortage.available == model_shortfall_at(roster, worst, earlier)
      0
    }
    :cut_off(names) => {
      inside = roster.booths.filter(booth => names.has(booth.name))
      outside = roster.booths.filter(booth => not names.has(booth.name))
      for judge in roster.judges {
        expect inside.all(
          one => outside.all(other => model_room_at(judge, [one, other], earlier) < 2)
        )
      }

      1
    }
    :too_little_overlap(overlap) => {
      rooms = roster.judges.map(judge => model_room_at(judge, roster.booths, earlier))
      expect overlap.available == rooms.sorted().last_items(overlap.linkable).sum()
      2
    }
    :always_split(panels) => {
      expect_done_kept(earlier, panels)
      3
    }
  }
}

test "agrees with trying every plan that keeps the done visits" {
  var rng = random.new(1), plans = 0, refusals = [0; 4]
  for turn in 0..2000 {
    roster = if turn % 2 == 0 {
      tangled_roster(edit rng, rng.between(2, 5))
    } else {
      random_roster(edit rng, rng.between(1, 4), rng.between(2, 5))
    }

    earlier = random_rounds(edit rng, roster)
    match replan(roster, earlier) {
      :planned(found) => {
        expect model_is_valid(roster, found.visits)
        expect model_keeps_done(roster, earlier, found.visits)
        plans += 1
      }
      :impossible(obstacle) => {
        expect not model_staffings(roster)
          .any(visits => model_keeps_done(roster, earlier, visits) and model_is_connected(visits))
        refusals[expect_true(roster, earlier, obstacle)] += 1
      }
      :gave_up(_, _) => panic("a roster this small can be searched completely")
    }
  }

  expect plans >= 200 and refusals.all(count => count >= 20)
}

test "neither a trade nor a smaller team loses a done visit, in a plan or a closest attempt" {
  var rng = random.new(2), plans = 0, given_up = 0
  for _ in 0..1000 {
    roster = varied_roster(edit rng, rng.between(0, 12))
    earlier = random_rounds(edit rng, roster)
    match replan(roster, earlier, max_drafts: rng.between(1, 8)) {
      :planned(found) => {
        expect model_keeps_done(roster, earlier, found.visits)
        plans += 1
      }
      :gave_up(panels, _) => {
        expect_done_kept(earlier, panels)
        given_up += 1
      }
      :impossible(_) => {}
    }
  }

  expect plans >= 50 and given_up >= 50
}

test "any valid plan comes back unchanged, however poor and however much is done" (seed: u64) {
  var rng = random.new(seed)
  roster = random_roster(edit rng, rng.between(0, 4), rng.between(2, 5))
  valid = model_staffings(roster).filter(visits => model_is_connected(visits))
  visits = rng.choice(valid) else return
  var earlier = rounds_of(Plan.new(roster, visits))
  for edit round in earlier {
    round.done = round.to_do.split_off(rng.between(0, round.to_do.size))
  }

  rng.shuffle(edit earlier)
  expect replan(roster, earlier, max_drafts: 1) is :planned(found) and found.visits == visits
}

test "an earlier plan with no visits gives the same answer as none" (seed: u64) {
  var rng = random.new(seed)
  roster = varied_roster(edit rng, rng.between(0, 10))
  expect replan(roster, [], max_drafts: 20) == plan(roster, max_drafts: 20)
}

// At two judges to a booth and two booths to a judge, a plan is one chain, which has only two ends.
test "three judges who left after one booth can't all be in a chain, however many could stand in" {
  leavers = each(2, 3)
  roster = roster_of([2; 30], List.filled_by(60, j => if j < leavers { 1 } else { 2 }))
  earlier = List.filled_by(leavers, j => Round { judge: "j{j}", done: ["b{j}"] })
  outcome = replan(roster, earlier, max_drafts: 1)
  expect if leavers == 2 {
    outcome is :planned(_)
  } else {
    outcome is :impossible(:always_split(_))
  }
}

test "thirty booths of two can't link more than 31 judges who have begun" {
  begun = each(31, 32)
  earlier = List.filled_by(begun, j => Round { judge: "j{j}", done: ["b{j % 30}"] })
  outcome = replan(roster_of([2; 30], [9; 60]), earlier, max_drafts: 1)
  expect if begun == 31 { outcome is :planned(_) } else { outcome is :impossible(:always_split(_)) }
}

// The panels that the done visits form. A booth with no done visit is one by itself.
fn model_panel_count(roster: Roster, earlier: [Round]) -> Int {
  var panels = roster.booths.map(booth => Set.of([booth.name]))
  for round in earlier {
    visited = panels.filter(panel => round.done.any(name => panel.has(name)))
    panels.retain(panel => not visited.has(panel))
    if not visited.is_empty() { panels.push(Set.of(visited.flat_map(panel => panel.keys()))) }
  }

  panels.size
}

// Draws a plan that was made by hand in separate panels, and is mostly done. Every judge has room
// for every booth, and one who has done nothing could stay idle.
fn late_in_the_day(edit rng: random.Rng) -> (Roster, List<Round>) {
  progress = [0.7, 0.85, 0.95][rng.below(3)]
  var needs = List<Int>(), earlier = List<Round>()
  for _ in 0..rng.between(2, 10) {
    need = rng.between(1, 3)
    booths = List.filled_by(rng.between(1, 3), b => "b{needs.size + b}")
    needs.grow_by(booths.size, need)
    for _ in 0..need {
      done = booths.filter(_ => rng.chance(progress))
      to_do = booths.filter(booth => not done.has(booth))
      earlier.push(Round { judge: "j{earlier.size}", done, to_do })
    }
  }

  rng.shuffle(edit earlier)
  (roster_of(needs, List.filled(earlier.size, needs.size)), earlier)
}

test "a day is called impossible at once if too few visits are left to join its panels" {
  var rng = random.new(3), one_too_few = 0, just_enough = 0
  for _ in 0..2000 {
    (roster, earlier) = late_in_the_day(edit rng)
    spare = earlier.sum(round => round.to_do.size) - (model_panel_count(roster, earlier) - 1)
    outcome = replan(roster, earlier, max_drafts: 1)
    if spare < 0 {
      expect outcome is :impossible(_)
      one_too_few += Int(spare == -1 and outcome is :impossible(:always_split(_)))
    }

    just_enough += Int(spare == 0 and outcome is :planned(_))
    if outcome is :impossible(:always_split(panels)) { expect_done_kept(earlier, panels) }
  }

  expect one_too_few >= 20 and just_enough >= 20
}
