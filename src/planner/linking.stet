// Joins a draft's groups by moving booths between their judges, giving up as few earlier visits and
// then subject matches as it can find a way to. It's greedy, so it may stop short where a plan
// exists.
part proofs/linking

import ./draft { Draft, Visit }
import ./groups { Groups, one_group_is_connected }
import ./request { Request }
import ./roster { Roster }
import ./rules { goes, is_valid, workload }

// Whether a changed draft still keeps the rules and the done visits, if it did before.
pub spec fn breaks_no_rule(request: Request, before: Draft, after: Draft) -> Bool {
  (if before.staffs(request.roster) { after.staffs(request.roster) })
    and if before.keeps(request.history.done) { after.keeps(request.history.done) }
}

// What every way of linking promises. It breaks no rule, it returns the draft's groups, and a draft
// that ends as one group is a plan.
pub spec fn is_sound_linking(
  request: Request,
  before: Draft,
  after: Draft,
  groups: Groups,
) -> Bool {
  breaks_no_rule(request, before, after)
    and groups.describes(after)
    and if before.staffs(request.roster) and groups.all.size <= 1 {
      every visits: List<List<Bool>> {
        if after.is_shown_by(visits) { is_valid(request.roster, visits) }
      }
    }
}

// A booth that one judge could pass to another, and the earlier visits and subject matches that
// would cost. Each is negative for a gain.
type Offer { booth: Int, lost_visits: Int, lost_matches: Int }

// The giver passes a booth to the taker, who's in another group, and may get one in return.
type Trade { giver: Int, taker: Int, given: Int, returned: Int?, cost: Cost }

// Costs are compared in the order of these fields.
type Cost { lost_visits: Int, lost_matches: Int, unevenness: Int }

Cost is Ordered

// Makes trades until there's one group, or no trade is left that would join two.
pub fn link(request: Request, edit draft: Draft, may_drop: Bool = true) -> Groups {
  claim is_sound_linking(request, old draft, draft, result)

  var groups = Groups.of(draft)
  loop {
    // Each pass gives every group one turn, so a large one isn't searched again for each trade.
    starting = copy groups.all
    for group in starting.sorted_by(group => group.booths.size) {
      current = groups.of_booth(group.booths[0])
      has_grown = groups.all[current].booths.size > group.booths.size
      if has_grown { continue }
      trade = cheapest_trade(request, draft, groups, current) else continue
      if trade.cost.lost_visits > 0 and not may_drop { continue }
      make_trade(request, edit draft, trade)
      groups = Groups.of(draft)
    }

    proof linked_draft_is_valid(request.roster, groups, draft)
    if groups.all.size == starting.size { return groups }
  }
}

// Puts idle judges to work, where that joins groups that `link` left apart.
pub fn recruit(request: Request, edit draft: Draft, may_drop: Bool = true) -> Groups {
  claim is_sound_linking(request, old draft, draft, result)

  // Those with the most conflicts go first, to save the others for links that only they can make.
  idle = List
    .filled_by(draft.rounds.size, judge => judge)
    .filter(judge => draft.rounds[judge].is_empty())
    .sorted_by(
      judge => (-request.conflicts[judge].count(flag => flag), -request.roster.judges[judge].limit)
    )
  var groups = Groups.of(draft)
  for judge in idle {
    if groups.all.size <= 1 { break }
    var trial = copy draft
    joined = send_around(request, edit trial, judge, may_drop)
    if joined.all.size < groups.all.size {
      draft = trial
      groups = joined
    }
  }

  proof linked_draft_is_valid(request.roster, groups, draft)
  groups
}

// Links a draft that comes from an earlier plan. An idle judge can often stand in for one who left,
// so recruits are tried before any trade that drops a visit, and before branching moves many.
pub fn mend(request: Request, edit draft: Draft) -> Groups {
  claim is_sound_linking(request, old draft, draft, result)

  for may_drop in [false, true] {
    _ = link(request, edit draft, may_drop)
    _ = recruit(request, edit draft, may_drop)
  }

  link(request, edit draft)
}

// Makes the best swap of this booth for one in another group, by a giver whose visit is on a cycle.
// Returns false if there's none. The groups may be those of another view of the draft.
pub fn swap_out(
  request: Request,
  edit draft: Draft,
  groups: Groups,
  booth: Int,
  givers: [Int],
) -> Bool {
  claim breaks_no_rule(request, old draft, draft)

  swap = cheapest_swap(request, draft, groups, booth, givers) else return false
  make_trade(request, edit draft, swap)
  true
}

fn cheapest_swap(
  request: Request,
  draft: Draft,
  groups: Groups,
  given: Int,
  givers: [Int],
) -> Trade? {
  claim if result is some(trade) { is_allowed(request, draft, trade) }

  var best: Trade? = none
  for giver in givers {
    invariant if best is some(trade) { is_allowed(request, draft, trade) }

    visit = Visit { judge: giver, booth: given }
    if not draft.panels[given].has(giver) or not groups.is_on_cycle(visit) { continue }
    for returned, takers in draft.panels {
      if groups.of_booth(returned) == groups.of_booth(given) { continue }
      for taker in takers {
        out = offer(request, draft, visit, taker) else continue
        if draft.panels[given].has(taker) or takers.has(giver) { continue }
        back = offer(request, draft, Visit { judge: taker, booth: returned }, giver) else continue
        keep_cheaper(edit best, Trade { giver, taker, given, returned, cost: swap_cost(out, back) })
      }
    }
  }

  best
}

fn swap_cost(given: Offer, returned: Offer) -> Cost {
  Cost {
    lost_visits: given.lost_visits + returned.lost_visits,
    lost_matches: given.lost_matches + returned.lost_matches,
    unevenness: 0,
  }
}

// Has an idle judge take a booth from each group that they can. Each after the first joins two.
fn send_around(request: Request, edit draft: Draft, judge: Int, may_drop: Bool) -> Groups {
  claim result.describes(draft)
  claim breaks_no_rule(request, old draft, draft)

  loop {
    groups = Groups.of(draft)
    var best: Trade? = none
    for giver in 0..draft.rounds.size {
      if groups.of_judge(giver) == groups.of_judge(judge) { continue }
      consider_trades(request, draft, groups, giver, judge, edit best)
    }

    trade = best else return groups
    if trade.cost.lost_visits > 0 and not may_drop { return groups }
    make_trade(request, edit draft, trade)
  }
}

fn make_trade(request: Request, edit draft: Draft, trade: Trade) {
  proved require is_allowed(request, draft, trade)
  claim breaks_no_rule(request, old draft, draft)

  draft.hand_over(Visit { judge: trade.giver, booth: trade.given }, trade.taker)
  if trade.returned is some(booth) {
    draft.hand_over(Visit { judge: trade.taker, booth }, trade.giver)
  }
}

fn cheapest_trade(request: Request, draft: Draft, groups: Groups, group: Int) -> Trade? {
  proved require groups.describes(draft)
  claim if result is some(trade) { is_allowed(request, draft, trade) }

  var best: Trade? = none
  for outsider in 0..draft.rounds.size {
    invariant if best is some(trade) { is_allowed(request, draft, trade) }

    other_group = groups.of_judge(outsider) else continue
    if other_group == group { continue }
    for insider in groups.all[group].judges {
      consider_trades(request, draft, groups, insider, outsider, edit best)
      consider_trades(request, draft, groups, outsider, insider, edit best)
    }
  }

  best
}

// A trade joins two groups as long as the giver's own stays in one piece. It does if the visit is
// on a cycle, or if it's the giver's only one and they then stop working.
fn consider_trades(
  request: Request,
  draft: Draft,
  groups: Groups,
  giver: Int,
  taker: Int,
  edit best: Trade?,
) {
  proved require every booth in 0..draft.panels.size {
    not (draft.sends(giver, booth) and draft.sends(taker, booth))
  }

  claim best == old best or (best is some(trade) and is_allowed(request, draft, trade))

  // Where conflicts are dense or cycles are few, most pairs end here, before any offer is weighed.
  round = draft.rounds[giver]
  conflicts = request.conflicts[taker]
  is_leaving = round.size == 1
  if round.all(booth => conflicts[booth]) { return }
  if not is_leaving and not round.any(booth => groups.is_on_cycle(Visit { judge: giver, booth })) {
    return
  }

  given = best_offer(request, draft, giver, taker, visit => is_leaving or groups.is_on_cycle(visit))
    else return

  taker_load = draft.rounds[taker].size
  if taker_load < request.roster.judges[taker].limit {
    cost = Cost {
      lost_visits: given.lost_visits,
      lost_matches: given.lost_matches,
      unevenness: taker_load + 1 - draft.rounds[giver].size,
    }

    keep_cheaper(edit best, Trade { giver, taker, given: given.booth, returned: none, cost })
  }

  if not is_leaving and best_offer(request, draft, taker, giver, _ => true) is some(returned) {
    cost = swap_cost(given, returned)
    keep_cheaper(edit best, Trade {
      giver,
      taker,
      given: given.booth,
      returned: returned.booth,
      cost,
    })
  }
}

fn keep_cheaper(edit best: Trade?, trade: Trade) {
  if best is some(earlier) and earlier.cost <= trade.cost { return }
  best = trade
}

fn best_offer(
  request: Request,
  draft: Draft,
  giver: Int,
  taker: Int,
  can_spare: fn(Visit) -> Bool,
) -> Offer? {
  claim if result is some(found) {
    draft.sends(giver, found.booth) and may_pass(request, found.booth, giver, taker)
  }

  var best: Offer? = none
  for booth in draft.rounds[giver] {
    visit = Visit { judge: giver, booth }
    better = offer(request, draft, visit, taker, to_beat: best) else continue
    if can_spare(visit) { best = better }
  }

  best
}

// Prices passing a visit to the taker. It's none if they have a conflict, if the visit is done, or
// if it's no cheaper than `to_beat`.
fn offer(
  request: Request,
  draft: Draft,
  visit: Visit,
  taker: Int,
  to_beat: Offer? = none,
) -> Offer? {
  claim if result is some(found) {
    found.booth == visit.booth and may_pass(request, visit.booth, visit.judge, taker)
  }

  Visit { judge: giver, booth } = visit
  history = request.history
  if request.conflicts[taker][booth] { return none }
  lost_matches = matches_lost(request, draft, visit, taker)
  lost_visits = Int(history.is_added(taker, booth)) - Int(history.is_added(giver, booth))
  if to_beat is some(other)
      and (other.lost_visits, other.lost_matches) <= (lost_visits, lost_matches) {
    return none
  }

  // Few offers get this far, and at a large fair each look in another table is slow.
  if history.is_done(giver, booth) { return none }
  Offer { booth, lost_visits, lost_matches }
}

// As in staffing, a booth's only expert counts double.
fn matches_lost(request: Request, draft: Draft, visit: Visit, taker: Int) -> Int {
  lost = Int(request.matches[visit.judge][visit.booth]) - Int(request.matches[taker][visit.booth])
  if lost == 0 { return 0 }
  has_other_expert = draft.panels[visit.booth].any(
    judge => judge != visit.judge and request.matches[judge][visit.booth]
  )
  if has_other_expert { lost } else { 2 * lost }
}
