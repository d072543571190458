import random
import ./choices { first_choices }
import ./roster { Booth, Judge }
import ./samples {
  Wing, chained_roster, draft_of, model_badness, model_is_connected, model_is_staffed,
  random_roster, roster_of, tight_roster, varied_roster, visits_of,
}
import ./staffing { staff }

fn linked(roster: Roster, rows: [Str]) -> List<List<Bool>> {
  var draft = draft_of(visits_of(rows))
  request = Request.first(roster)
  _ = link(request, edit draft)
  draft.visits()
}

// Two biology booths and two physics booths, with two experts in each subject.
fn two_subjects(limit: Int) -> Roster {
  subjects: List<Text> = ["biology", "biology", "physics", "physics"]
  Roster.new(
    List.filled_by(4, b => Booth { name: "b{b}", subjects: [subjects[b]], judges_needed: 2 }),
    List.filled_by(4, j => Judge { name: "j{j}", expertise: [subjects[j]], limit }),
  )
}

test "a judge with room to spare takes one booth from the other panel" {
  expect linked(two_subjects(3), ["xx..", "xx..", "..xx", "..xx"])
    == visits_of([".x..", "xx..", "x.xx", "..xx"])
}

test "judges who are at their limits swap booths" {
  expect linked(two_subjects(2), ["xx..", "xx..", "..xx", "..xx"])
    == visits_of([".xx.", "xx..", "x..x", "..xx"])
}

test "a judge stands down when there are too many to link" {
  expect linked(roster_of([2, 2], [1, 1, 1, 2]), ["x.", "x.", ".x", ".x"])
    == visits_of(["..", "x.", ".x", "xx"])
}

test "a link is never bought with a conflict" {
  roster = roster_of([2, 2], [2, 2, 2, 2], [(0, 1), (1, 1), (2, 0), (3, 0)])
  expect linked(roster, ["x.", "x.", ".x", ".x"]) == visits_of(["x.", "x.", ".x", ".x"])
}

test "linking keeps every booth staffed, and never splits a group" (seed: u64) {
  var rng = random.new(seed)
  roster = random_roster(edit rng, rng.between(1, 12), rng.between(8, 20))
  request = Request.first(roster)
  :staffed(first) = staff(request, first_choices(request)) else return
  var draft = copy first
  groups = link(request, edit draft)
  expect model_is_staffed(roster, draft.visits())
  expect (groups.all.size == 1) == model_is_connected(draft.visits())
  expect Groups.of(first).all.all(group => {
    group.booths.all(booth => groups.of_booth(booth) == groups.of_booth(group.booths[0]))
  })
}

fn handed_over(visits: [List<Bool>], booth: Int, giver: Int, taker: Int) -> List<List<Bool>> {
  var next = copy visits
  next[giver][booth] = false
  next[taker][booth] = true
  next
}

// Every way for one judge to give the other a booth, for nothing or for one in return.
fn model_trades(visits: [List<Bool>], giver: Int, taker: Int) -> List<List<List<Bool>>> {
  var results = List<List<List<Bool>>>()
  for given, is_givers in visits[giver] {
    if not is_givers { continue }
    gift = handed_over(visits, given, giver, taker)
    results.push(gift)
    for returned, is_takers in visits[taker] {
      if is_takers { results.push(handed_over(gift, returned, taker, giver)) }
    }
  }

  results
}

// Tries every trade between this group and another, and keeps those that leave fewer groups.
fn model_joinings(roster: Roster, draft: Draft, group: Int) -> List<List<List<Bool>>> {
  visits = draft.visits()
  groups = Groups.of(draft)
  outsiders = groups.all.flat_map(other => other.judges).filter(j => groups.of_judge(j) != group)
  groups.all[group].judges
    .flat_map(insider => outsiders.flat_map(outsider => {
      model_trades(visits, insider, outsider) + model_trades(visits, outsider, insider)
    }))
    .filter(
      next => model_is_staffed(roster, next)
        and Groups.of(draft_of(next)).all.size < groups.all.size
    )
}

test "each trade is the best of all that would join its group to another" {
  var rng = random.new(1), gifts = 0, swaps = 0, stuck = 0
  for round in 0..600 {
    booth_count = rng.between(3, 8)
    roster = if round % 3 == 0 {
      tight_roster(edit rng, booth_count)
    } else {
      varied_roster(edit rng, booth_count)
    }

    request = Request.first(roster)
    :staffed(draft) = staff(request, first_choices(request)) else continue
    groups = Groups.of(draft)
    group = rng.below(groups.all.size)
    joinings = model_joinings(roster, draft, group)
    trade = cheapest_trade(request, draft, groups, group) else {
      expect joinings.is_empty()
      stuck += 1
      continue
    }

    var traded = handed_over(draft.visits(), trade.given, trade.giver, trade.taker)
    if trade.returned is some(booth) {
      traded = handed_over(traded, booth, trade.taker, trade.giver)
      swaps += 1
    } else {
      gifts += 1
    }

    expect joinings.has(traded)
    expect joinings.map(next => model_badness(roster, next)).min() == model_badness(roster, traded)
  }

  expect gifts >= 20 and swaps >= 20 and stuck >= 20
}

test "an idle judge is only recruited to join groups" {
  // The idle j4 may only visit the first booth, and j5 may visit both.
  roster = roster_of([2, 2], [2; 6], [(0, 1), (1, 1), (2, 0), (3, 0), (4, 1)])
  request = Request.first(roster)
  var draft = draft_of(visits_of(["x.", "x.", ".x", ".x", "..", ".."]))
  expect recruit(request, edit draft).all.size == 1
  expect draft.visits() == visits_of(["..", "x.", "..", ".x", "..", "xx"])
}

test "recruits link any wings that their own judges can staff" (seed: u64) {
  var rng = random.new(seed)
  wings = List.filled_by(rng.between(2, 8), _ => {
    booths = rng.between(1, 6)
    need = rng.between(2, 4)
    limit = rng.between(2, 6)
    fewest = (booths * need).ceil_div(min(limit, booths))
    Wing { booths, need, judges: fewest + [0, 1, 3, 15][rng.below(4)], limit }
  })

  roster = chained_roster(edit rng, wings)
  request = Request.first(roster)
  :staffed(first) = staff(request, first_choices(request)) else panic("there's a plan")
  var draft = copy first
  _ = link(request, edit draft)
  _ = recruit(request, edit draft)
  expect model_is_staffed(roster, draft.visits()) and model_is_connected(draft.visits())
}
