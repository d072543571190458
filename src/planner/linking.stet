// Joins a draft's groups by moving booths between their judges, giving up as few subject matches as
// it can find a way to. It's greedy, so it may stop short where a plan exists.
import ./draft { Draft, Visit }
import ./groups { Groups }
import ./roster { Roster }

// Both tables have a row for each judge, with a flag for each booth.
pub type Linker {
  roster: read Roster,
  pub readonly matches: [List<Bool>],
  conflicts: List<List<Bool>>,
}

pub fn Linker.new(roster: Roster, matches: [List<Bool>]) -> Linker {
  Linker { roster, matches, conflicts: roster.judges.map(judge => roster.conflicts_of(judge)) }
}

// A booth that one judge could pass to another, and the number of subject matches that would cost.
type Offer { booth: Int, lost_matches: Int }

// The giver passes a booth to the taker, who's in another group, and may get one in return.
type Trade { giver: Int, taker: Int, given: Int, returned: Int?, cost: Cost }

// Costs are compared in the order of these fields.
type Cost { lost_matches: Int, unevenness: Int }

Cost is Ordered

// Makes trades until there's one group, or no trade is left that would join two.
pub fn Linker.link(self, edit draft: Draft) -> Groups {
  var groups = Groups.of(draft)
  loop {
    // Each pass gives every group one turn, so a large one isn't searched again for each trade.
    starting = copy groups.all
    for group in starting.sorted_by(group => group.booths.size) {
      current = groups.of_booth(group.booths[0])
      has_grown = groups.all[current].booths.size > group.booths.size
      if has_grown { continue }
      trade = @cheapest_trade(draft, groups, current) else continue
      draft.hand_over(Visit { judge: trade.giver, booth: trade.given }, trade.taker)
      if trade.returned is some(booth) {
        draft.hand_over(Visit { judge: trade.taker, booth }, trade.giver)
      }

      groups = Groups.of(draft)
    }

    if groups.all.size == starting.size { return groups }
  }
}

fn Linker.cheapest_trade(self, draft: Draft, groups: Groups, group: Int) -> Trade? {
  var best: Trade? = none
  for outsider in 0..draft.rounds.size {
    other_group = groups.of_judge(outsider) else continue
    if other_group == group { continue }
    for insider in groups.all[group].judges {
      @consider_trades(draft, groups, insider, outsider, edit best)
      @consider_trades(draft, groups, outsider, insider, edit best)
    }
  }

  best
}

// A trade joins two groups as long as the giver's own stays in one piece. It does if the visit is
// on a cycle, or if it's the giver's only one and they then stop working.
fn Linker.consider_trades(
  self,
  draft: Draft,
  groups: Groups,
  giver: Int,
  taker: Int,
  edit best: Trade?,
) {
  is_leaving = draft.rounds[giver].size == 1
  given =
    @best_offer(draft, giver, taker, visit => is_leaving or groups.is_on_cycle(visit)) else return

  taker_load = draft.rounds[taker].size
  if taker_load < @roster.judges[taker].limit {
    cost = Cost {
      lost_matches: given.lost_matches,
      unevenness: taker_load + 1 - draft.rounds[giver].size,
    }

    keep_cheaper(edit best, Trade { giver, taker, given: given.booth, returned: none, cost })
  }

  if not is_leaving and @best_offer(draft, taker, giver, _ => true) is some(returned) {
    cost = Cost { lost_matches: given.lost_matches + returned.lost_matches, unevenness: 0 }
    keep_cheaper(edit best, Trade {
      giver,
      taker,
      given: given.booth,
      returned: returned.booth,
      cost,
    })
  }
}

fn keep_cheaper(edit best: Trade?, trade: Trade) {
  if best is some(earlier) and earlier.cost <= trade.cost { return }
  best = trade
}

fn Linker.best_offer(
  self,
  draft: Draft,
  giver: Int,
  taker: Int,
  can_spare: fn(Visit) -> Bool,
) -> Offer? {
  var best: Offer? = none
  for booth in draft.rounds[giver] {
    visit = Visit { judge: giver, booth }
    if @conflicts[taker][booth] or not can_spare(visit) { continue }
    lost_matches = @lost_matches(draft, visit, taker)
    if best is some(earlier) and earlier.lost_matches <= lost_matches { continue }
    best = Offer { booth, lost_matches }
  }

  best
}

// This is negative for a gain. As in staffing, a booth's only expert counts double.
fn Linker.lost_matches(self, draft: Draft, visit: Visit, taker: Int) -> Int {
  lost = Int(@matches[visit.judge][visit.booth]) - Int(@matches[taker][visit.booth])
  has_other_expert =
    draft.panels[visit.booth].any(judge => judge != visit.judge and @matches[judge][visit.booth])
  if has_other_expert { lost } else { 2 * lost }
}
