// Picks a small team to staff the whole fair, for when there are more judges than can be linked.
// There are two ways to pick, and neither is always better. Each returns the choices with all but
// `size` judges banned. Those who have done a visit are picked first, and then those with the most
// visits in an earlier plan.
import ./choices { Choice, only_bans }
import ./request { Request }

// What's known of each judge, for picking a team under some choices.
pub type Candidates {
  pub readonly choices: [List<Choice>],
  pub readonly allowed: List<List<Bool>>,  // A flag for each booth that they may visit.
  pub readonly room: List<Int>,            // The most booths that they could visit.
  pub readonly planned: List<Int>,         // Their number of visits in the earlier plan.
  pub readonly has_worked: List<Bool>,
}

pub fn Candidates.new(request: Request, choices: [List<Choice>]) -> Candidates {
  claim result.choices == choices

  Request { roster, history, .. } = request
  allowed = choices.map(row => row.map(choice => choice != :banned))
  Candidates {
    choices,
    room: List.filled_by(
      choices.size,
      j => min(roster.judges[j].limit, allowed[j].count(flag => flag)),
    ),
    planned: List.filled_by(choices.size, judge => history.planned_load(judge)),
    has_worked: List.filled_by(choices.size, judge => history.done_load(roster, judge) > 0),
    allowed,
  }
}

// Returns the choices with these judges banned, except for any who has done a visit.
pub fn Candidates.without(self, judges: [Int]) -> List<List<Choice>> {
  claim only_bans(@choices, result)

  var fewer = copy @choices
  for judge in judges {
    if not @has_worked[judge] { fewer[judge].fill(:banned) }
  }

  fewer
}

// Each pick is the judge who could fill the most vacancies as an expert, of those who would leave
// the team enough room for every visit.
pub fn expert_team(request: Request, candidates: Candidates, size: Size) -> List<List<Choice>> {
  require size <= request.roster.judges.size
  claim only_bans(candidates.choices, result)

  Request { roster, matches, .. } = request
  Candidates { allowed, room, planned, has_worked, .. } = candidates
  suited = List.filled_by(
    allowed.size,
    j => List.filled_by(roster.booths.size, b => allowed[j][b] and matches[j][b]),
  )

  needs: List<Int> = roster.booths.map(booth => booth.judges_needed)
  var for_experts = Vacancies.new(needs, suited), for_anyone = Vacancies.new(needs, allowed)

  // A booth of n judges can link n - 1 more to the team. A judge who finds no such place in their
  // own subject will cost a miss to link.
  var links = Vacancies.new(needs.map(need => need - 1), suited)

  // `spare_room` is what the team would have left over, if its other picks were the roomiest.
  var others: List<Int> = List.filled_by(room.size, judge => judge).sorted_by(judge => -room[judge])
  var spare_room = others.first_items(size).sum(judge => room[judge]) - needs.sum()
  for last in reverse 0..size {
    displaced_room = room[others[last]]
    at = others.find_max_by(
      judge => (
        has_worked[judge],
        displaced_room - room[judge] <= spare_room,
        min(room[judge], planned[judge]),
        min(room[judge], for_experts.reach[judge]),
        min(room[judge], for_anyone.reach[judge]),
        links.reach[judge] > 0,
      )
    ) else panic("there are judges left to pick")
    pick = others.remove(at)
    spare_room -= max(displaced_room - room[pick], 0)
    _ = for_experts.fill(pick, room[pick])
    _ = for_anyone.fill(pick, room[pick])
    _ = links.fill(pick, 1)
  }

  candidates.without(others)
}

// Each pick is the judge who could fill the most vacancies that the earlier picks left, and of
// those, the one who suits the most booths. This team is the likelier to get around conflicts.
pub fn roomy_team(request: Request, candidates: Candidates, size: Size) -> List<List<Choice>> {
  claim only_bans(candidates.choices, result)

  Request { roster, matches, .. } = request
  Candidates { allowed, room, planned, has_worked, .. } = candidates
  var vacancies = Vacancies.new(roster.booths.map(booth => booth.judges_needed), allowed)
  suited = matches.map(row => row.count(is_match => is_match))
  var others: List<Int> = List.filled_by(room.size, judge => judge)
  for _ in 0..size {
    at = others.find_max_by(
      judge => (
        has_worked[judge],
        min(room[judge], planned[judge]),
        min(room[judge], vacancies.reach[judge]),
        suited[judge],
      )
    ) else break
    pick = others.remove(at)
    _ = vacancies.fill(pick, room[pick])
  }

  candidates.without(others)
}

// The places that the picks so far would leave empty at each booth.
pub type Vacancies {
  at_booth: List<Int>,
  can_fill: [List<Bool>],  // A row for each judge, with a flag for each booth.
  reach: List<Int>,        // The number of booths where each judge could still fill one.
}

pub fn Vacancies.new(take at_booth: List<Int>, can_fill: [List<Bool>]) -> Vacancies {
  vacant = List.filled_by(at_booth.size, booth => booth).filter(booth => at_booth[booth] > 0)
  Vacancies { at_booth, can_fill, reach: can_fill.map(row => vacant.count(booth => row[booth])) }
}

// Gives a judge a place at up to `most` booths, those with the most vacancies first, and returns
// how many.
pub fn Vacancies.fill(edit self, judge: Int, most: Size) -> Int {
  emptiest = List
    .filled_by(@at_booth.size, booth => booth)
    .filter(booth => @at_booth[booth] > 0 and @can_fill[judge][booth])
    .sorted_by(booth => -@at_booth[booth])
  for booth in emptiest.first_items(most) {
    @at_booth[booth] -= 1
    if @at_booth[booth] > 0 { continue }
    for other, row in @can_fill { @reach[other] -= Int(row[booth]) }
  }

  min(most, emptiest.size)
}
