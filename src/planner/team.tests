import random
import ./choices { first_choices }
import ./history { History }
import ./roster { Roster }
import ./rounds { Round }
import ./samples { random_roster, roster_of }

fn members(team: [List<Choice>]) -> List<Bool> { team.map(row => row.has(:open)) }

fn roomy_members(roster: Roster, size: Size) -> List<Bool> {
  request = Request.first(roster)
  choices = first_choices(request)
  members(roomy_team(request, Candidates.new(request, choices), size))
}

test "the second pick covers what the first can't, though others have more room" {
  roster = roster_of([2, 1, 1, 1], [9, 9, 9], [(0, 3), (1, 3), (2, 1), (2, 2)])
  expect roomy_members(roster, 2) == [true, false, true]
}

test "a judge is only as useful as their limit allows" {
  expect roomy_members(roster_of([1, 1, 1], [1, 3, 2]), 1) == [false, true, false]
}

test "the experts' team has room for every visit, if any team of its size has" (seed: u64) {
  var rng = random.new(seed)
  roster = random_roster(edit rng, rng.between(1, 8), 12, most_limit: 6)
  size = rng.between(1, 12)
  visit_count = roster.booths.sum(booth => Int(booth.judges_needed))
  room = roster.judges.map(judge => min(judge.limit, roster.booths.size - judge.conflicts.size))
  if room.sorted().last_items(size).sum() < visit_count { return }

  request = Request.first(roster)
  choices = first_choices(request)
  is_member = members(expert_team(request, Candidates.new(request, choices), size))
  team = List.filled_by(room.size, judge => judge).filter(judge => is_member[judge])
  expect team.size <= size and team.sum(judge => room[judge]) >= visit_count
}

test "a judge who has done a visit is never banned" {
  roster = roster_of([2, 2], [2, 2, 2])
  request = Request.new(roster, History.new(roster, [Round { judge: "j1", done: ["b0"] }]))
  choices = first_choices(request)
  expect Candidates.new(request, choices).without([0, 1])
    == [[:banned, :banned], choices[1], choices[2]]
}
