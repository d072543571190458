// Plans a fair in wings, where only floaters, who have no conflicts, can go between the wings.
//
// To chain w wings, f floaters have to make w + f - 1 links, each of which is a visit to a wing. A
// wing's booths can tie in only so many judges, so each link leaves a place for one fewer of its
// own, and the floaters have to make up that judge's visits. The links go where that costs them
// least. The booths are staffed afresh to match (`wing_team`), and then linked by swaps
// (`link_wings`).
import ./choices { Choice, bans_are_safe, first_choices, only_bans }
import ./draft { Draft, Visit }
import ./groups { Groups }
import ./linking { is_sound_linking, link, swap_out }
import ./request { Request }
import ./staffing { Quota, staff }
import ./team { Candidates, Vacancies }

// Returns none if the fair isn't in wings, or its floaters have too little room to chain them. The
// draft may be left unlinked where there are done visits, or conflicts inside a wing.
pub fn draft_in_wings(request: Request) -> Draft? {
  choices = first_choices(request)
  team = try wing_team(request, choices)
  proof bans_are_safe(request.roster, choices, team.choices)
  :staffed(staffed) = staff(request, team.choices, team.quotas) else return none

  // Trades lose fewer matches than swaps alone, but may take away a floater's link.
  var traded = copy staffed
  _ = link(request, edit traded)
  if link_wings(request, edit traded).all.size <= 1 { return traded }
  var swapped = copy staffed
  _ = link_wings(request, edit swapped)
  swapped
}

// Flags the judges who have no conflicts.
fn floaters_of(request: Request) -> List<Bool> { request.conflicts.map(row => not row.has(true)) }

// The choices ban all but the team, and the quotas leave room in each wing for its links.
type WingTeam { choices: List<List<Choice>>, quotas: List<Quota> }

type Wing {
  judges: List<Int>,   // Its own, in the order that they're picked.
  covered: List<Int>,  // The visits that the first 0, 1, 2 and so on of them can make.
  visits: Int,
  places: Int,  // The most judges and links that its booths can tie together.
}

fn Wing.team_size(self, links: Int) -> Int { min(@judges.size, @places - links) }

fn Wing.floater_visits(self, links: Int) -> Int {
  max(links, @visits - @covered[@team_size(links)])
}

// This is none if the wing has no place for another link.
fn Wing.next_link_cost(self, links: Int) -> Int? {
  if links == @places { return none }
  @floater_visits(links + 1) - @floater_visits(links)
}

fn wing_team(request: Request, choices: [List<Choice>]) -> WingTeam? {
  claim if result is some(team) { only_bans(choices, team.choices) }

  Request { roster, matches, .. } = request
  is_floater = floaters_of(request)
  if not is_floater.has(true) { return none }
  candidates = Candidates.new(request, choices)
  Candidates { allowed, room, planned, has_worked, .. } = candidates
  ranks = List.filled_by(
    room.size,
    j => (not has_worked[j], -room[j], -planned[j], matches[j].count(suits => not suits)),
  )

  islands = Groups.of(own_visits(allowed, is_floater)).all
  if islands.size < 2 { return none }
  var vacancies = Vacancies.new(roster.booths.map(booth => booth.judges_needed), allowed)
  wings = islands.map(island => {
    judges = island.judges.sorted_by(judge => ranks[judge])
    var covered: List<Int> = [0]
    for at, judge in judges {
      covered.push(covered[at] + vacancies.fill(judge, room[judge]))
    }

    visits = island.booths.sum(booth => Int(roster.booths[booth].judges_needed))
    Wing { judges, covered, visits, places: 1 + visits - island.booths.size }
  })

  floaters = List
    .filled_by(room.size, judge => judge)
    .filter(judge => is_floater[judge] and room[judge] > 0)
    .sorted_by(judge => ranks[judge])
  (floater_count, links) = try share_links(wings, floaters.map(judge => room[judge]))
  var others = copy floaters[floater_count..], quotas = List<Quota>()
  for w, wing in wings {
    others.extend(wing.judges[wing.team_size(links[w])..])
    quotas.push(Quota { judges: wing.judges, visits: wing.visits - links[w] })
  }

  WingTeam { choices: candidates.without(others), quotas }
}

// Every visit that's allowed to a judge who isn't a floater. The groups of these are the wings.
fn own_visits(allowed: [List<Bool>], is_floater: [Bool]) -> Draft {
  var visits = Draft.new(allowed[0].size, allowed.size)
  for judge, row in allowed {
    if is_floater[judge] { continue }
    for booth, is_allowed in row {
      if is_allowed { visits.add(Visit { judge, booth }) }
    }
  }

  visits
}

// Takes on floaters in order, each with one more link. Returns the most of them that have room for
// all that the wings then ask, since a booth may need several, and the number of links for each
// wing.
fn share_links(wings: [Wing], floater_room: [Int]) -> (Int, List<Int>)? {
  var links = List.filled(wings.size, 1), shared: (Int, List<Int>)? = none
  var spare_room = -wings.sum(wing => wing.floater_visits(1))
  for at, room in floater_room {
    spare_room += room
    if spare_room >= 0 { shared = (at + 1, links) }
    (cost, _, cheapest) = List
        .filled_by(wings.size, w => w)
        .filter_map(w => wings[w].next_link_cost(links[w]).map(cost => (cost, links[w], w)))
        .min()
      else break
    spare_room -= cost
    links[cheapest] += 1
  }

  shared
}

// Links a draft of a fair in wings. A cycle inside a wing is of no use outside it, so each wing's
// own judges are linked first. Then the groups that they form are each given a floater, and last
// the floaters are linked. Swaps do all that, since they keep the floaters' visits to each wing.
fn link_wings(request: Request, edit draft: Draft) -> Groups {
  claim is_sound_linking(request, old draft, draft, result)

  is_floater = floaters_of(request)
  var has_swapped = true
  while has_swapped and Groups.of(draft).all.size > 1 {
    has_swapped = false
    for floaters in Floaters.all {
      var seen = as_seen(draft, is_floater, floaters), groups = Groups.of(seen)
      for booth in 0..draft.panels.size {
        while swap_out(request, edit draft, groups, booth, seen.panels[booth]) {
          seen = as_seen(draft, is_floater, floaters)
          groups = Groups.of(seen)
          has_swapped = true
        }
      }
    }
  }

  link(request, edit draft)
}

// How each step of `link_wings` sees the floaters.
type Floaters = left_out | all_linked | as_they_are

fn as_seen(draft: Draft, is_floater: [Bool], floaters: Floaters) -> Draft {
  // The floaters are all linked by a booth that isn't in the fair.
  hub = draft.panels.size
  var seen = Draft.new(hub + Int(floaters == :all_linked), draft.rounds.size)
  for judge, round in draft.rounds {
    if is_floater[judge] and floaters == :left_out { continue }
    if is_floater[judge] and floaters == :all_linked { seen.add(Visit { judge, booth: hub }) }
    for booth in round { seen.add(Visit { judge, booth }) }
  }

  seen
}
