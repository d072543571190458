// What it means for an obstacle's booths and numbers to be true. These go by the roster's own
// names, limits and conflicts, as an organizer would who checked an explanation by hand.
part of obstacles

// Whether an obstacle's booths and numbers are right. This leaves out the panels of a closest
// attempt, which are only tested.
pub spec fn is_true_of(roster: Roster, obstacle: Obstacle) -> Bool {
  match obstacle {
    :too_few_judges(shortage) => is_true_shortage(roster, shortage)
    :cut_off(names) => is_truly_cut_off(roster, names)
    :too_little_overlap(overlap) => is_true_overlap(roster, overlap)
    :always_split(_) => true
  }
}

// The most visits that a judge's limit and conflicts let them pay to the named booths.
pub spec fn room_for(roster: Roster, judge: Judge, names: [Text]) -> Int {
  min(
    judge.limit,
    roster.booths.count(booth => names.has(booth.name) and not judge.conflicts.has(booth.name)),
  )
}

pub spec fn is_true_shortage(roster: Roster, shortage: Shortage) -> Bool {
  roster.lists_booths(shortage.booths)
    and shortage.needed == roster.booths.sum(booth => if shortage.booths.has(booth.name) {
      booth.judges_needed
    } else {
      0
    })
    and shortage.available == roster.judges.sum(judge => room_for(roster, judge, shortage.booths))
    and shortage.available < shortage.needed
}

// Some booths are named and some aren't, and no judge could visit one of each.
pub spec fn is_truly_cut_off(roster: Roster, names: [Text]) -> Bool {
  roster.lists_booths(names)
    and (any booth in roster.booths { names.has(booth.name) })
    and (any booth in roster.booths { not names.has(booth.name) })
    and every judge in roster.judges {
      every inside in roster.booths {
        every outside in roster.booths {
          if names.has(inside.name) and not names.has(outside.name) {
            judge.limit < 2 or judge.conflicts.has(inside.name) or judge.conflicts.has(outside.name)
          }
        }
      }
    }
}

// The most visits that a judge's limit and conflicts let them pay to the whole fair.
pub spec fn room_of(roster: Roster, judge: Judge) -> Int {
  min(judge.limit, roster.booths.count(booth => not judge.conflicts.has(booth.name)))
}

pub spec fn is_sum_of_largest(total: Int, count: Int, numbers: [Int]) -> Bool {
  any ascending: List<Int> {
    is_permutation(ascending, numbers)
      and ascending.is_sorted()
      and 0 <= count <= ascending.size
      and total == ascending[ascending.size - count..].sum()
  }
}

pub spec fn is_true_overlap(roster: Roster, overlap: Overlap) -> Bool {
  overlap.linkable == 1 + roster.booths.sum(booth => booth.judges_needed - 1)
    and overlap.needed == roster.booths.sum(booth => booth.judges_needed)
    and is_sum_of_largest(
      overlap.available,
      overlap.linkable,
      roster.judges.map(judge => room_of(roster, judge)),
    )
    and overlap.available < overlap.needed
}
