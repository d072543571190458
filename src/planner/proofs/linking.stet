// Why trades keep the rules, and why a draft that they link is a valid plan.
part of linking

// Whether the request lets this booth change hands.
spec fn may_pass(request: Request, booth: Int, giver: Int, taker: Int) -> Bool {
  0 <= taker < request.roster.judges.size
    and 0 <= booth < request.roster.booths.size
    and not request.roster.judges[taker].conflicts.has(request.roster.booths[booth].name)
    and not goes(request.history.done, giver, booth)
}

spec fn can_pass(request: Request, draft: Draft, booth: Int, giver: Int, taker: Int) -> Bool {
  draft.sends(giver, booth)
    and not draft.sends(taker, booth)
    and may_pass(request, booth, giver, taker)
}

spec fn is_allowed(request: Request, draft: Draft, trade: Trade) -> Bool {
  can_pass(request, draft, trade.given, trade.giver, trade.taker)
    and if trade.returned is some(booth) {
      can_pass(request, draft, booth, trade.taker, trade.giver)
    } else {
      trade.taker < draft.rounds.size
        and draft.rounds[trade.taker].size < request.roster.judges[trade.taker].limit
    }
}

proof fn members_are_few(round: [Int], booth_count: Int) {
  decreases round.size
  claim range_list(0, booth_count).count(booth => round.has(booth)) <= round.size

  if round.last() is some(last) {
    spec rest = round[..round.size - 1]
    members_are_few(rest, booth_count)
  }
}

proof fn linked_draft_is_valid(roster: Roster, groups: Groups, draft: Draft) {
  require groups.describes(draft)
  claim every visits: List<List<Bool>> {
    if draft.staffs(roster) and groups.all.size <= 1 and draft.is_shown_by(visits) {
      is_valid(roster, visits)
    }
  } by {
    one_group_is_connected(groups, draft, visits)
    prove every j, judge in roster.judges { workload(roster, visits, j) <= judge.limit } by {
      members_are_few(draft.rounds[j], roster.booths.size)
    }
  }
}
