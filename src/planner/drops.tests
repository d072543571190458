// How many of an earlier plan's visits a repair drops. As in preferences.tests, where it needn't be
// the fewest, these tests hold it to today's figures. Lower them when the search improves.
import random
import ./choices { first_choices }
import ./history { History }
import ./planner { plan, replan }
import ./request { Request }
import ./roster { Judge, Roster }
import ./rounds { Round, rounds_of }
import ./samples {
  chained_roster, model_badness, model_is_connected, model_keeps_done, model_staffings,
  random_roster, random_rounds, tangled_roster, Wing, winged_roster,
}
import ./staffing { staff }

// The rounds have to be in the roster's order.
fn model_drops(roster: Roster, earlier: [Round], visits: [List<Bool>]) -> Int {
  var drops = 0
  for j, round in earlier {
    for b, booth in roster.booths {
      drops += Int(not visits[j][b] and round.to_do.has(booth.name))
    }
  }

  drops
}

test "the flow's draft has the fewest drops, then the fewest misses, then the most even load" {
  var rng = random.new(1), compared = 0
  for _ in 0..600 {
    roster = random_roster(edit rng, rng.between(1, 4), rng.between(3, 5))
    earlier = random_rounds(edit rng, roster)
    request = Request.new(roster, History.new(roster, earlier))
    :staffed(draft) = staff(request, first_choices(request)) else continue
    best = model_staffings(roster)
      .filter(visits => model_keeps_done(roster, earlier, visits))
      .map(visits => (model_drops(roster, earlier, visits), model_badness(roster, visits)))
      .min()
    expect best
      == (model_drops(roster, earlier, draft.visits()), model_badness(roster, draft.visits()))
    compared += 1
  }

  expect compared >= 300
}

// Plans a fair, ticks off some of its visits, and has a judge leave who has more to do.
fn with_dropout(edit rng: random.Rng, roster: Roster) -> (Roster, List<Round>)? {
  :planned(first) = plan(roster, max_drafts: 200) else return none
  progress = [0.0, 0.2, 0.5][rng.below(3)]
  earlier = rounds_of(first).map(round => {
    done = round.to_do.filter(_ => rng.chance(progress))
    Round { judge: round.judge, to_do: round.to_do.filter(booth => not done.has(booth)), done }
  })

  busy = List.filled_by(earlier.size, j => j).filter(j => not earlier[j].to_do.is_empty())
  leaver = try rng.choice(busy)
  var judges = copy roster.judges
  judges[leaver].limit = earlier[leaver].done.size
  (Roster.new(roster.booths, judges), earlier)
}

// Returns the number of repairs, and how many more visits they dropped than they had to, all told.
fn extra_drops(draw: fn(edit random.Rng) -> Roster) -> (Int, Int) {
  var rng = random.new(2), repairs = 0, extra = 0
  for _ in 0..300 {
    whole = draw(edit rng)
    (roster, earlier) = with_dropout(edit rng, whole) else continue
    :planned(found) = replan(roster, earlier) else continue
    repairs += 1
    drops = model_drops(roster, earlier, found.visits)
    fewest = model_staffings(roster)
        .filter(
          visits => model_drops(roster, earlier, visits) <= drops
            and model_keeps_done(roster, earlier, visits)
            and model_is_connected(visits)
        )
        .map(visits => model_drops(roster, earlier, visits))
        .min()
      else panic("the repair itself is one")
    extra += drops - fewest
  }

  (repairs, extra)
}

test "a repair drops nearly as few visits as any could" {
  set_time_limit(120s)
  roomy = extra_drops(rng => random_roster(edit rng, 4, 6))
  crowded = extra_drops(rng => random_roster(edit rng, 5, 8, most_needed: 2, conflict_odds: 2))
  tangled = extra_drops(rng => tangled_roster(edit rng, 5))
  winged = extra_drops(
    rng => winged_roster(
      List.filled_by(2, _ => Wing { booths: 2, need: 2, judges: rng.between(2, 3) }),
      [2, 2],
    )
  )
  expect [roomy.0, crowded.0, tangled.0, winged.0] == [136, 51, 104, 291]
  expect roomy.1 == 0 and crowded.1 <= 1 and tangled.1 == 0 and winged.1 <= 1
}

test "a stand-in takes over from a floater, and nobody else loses a visit" (seed: u64) {
  var rng = random.new(seed)
  wings = List.filled_by(rng.between(2, 8), _ => {
    need = rng.between(2, 4)
    Wing { booths: rng.between(3, 6), need, judges: need + rng.between(0, 2) }
  })

  whole = chained_roster(edit rng, wings)
  :planned(first) = plan(whole) else panic("there's a plan")
  earlier = rounds_of(first)
  floater = whole.judges.find_where(judge => judge.expertise.is_empty()) else panic("there's one")
  var judges = whole.judges + [Judge { name: "stand-in", limit: whole.judges[floater].limit }]
  judges[floater].limit = 0
  roster = Roster.new(whole.booths, judges)
  expect replan(roster, earlier, max_drafts: 1) is :planned(found)
    and model_drops(roster, earlier, found.visits) == earlier[floater].to_do.size
}
