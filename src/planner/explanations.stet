// What it means for an obstacle's booths and numbers to be true. These go by the roster's own
// names, limits and conflicts and the visits that are done, as an organizer would who checked an
// explanation by hand.
part of obstacles

// Whether an obstacle's booths and numbers are right. This leaves out the panels of a closest
// attempt, which are only tested.
pub spec fn is_true_given(roster: Roster, obstacle: Obstacle, done: [List<Bool>]) -> Bool {
  match obstacle {
    :too_few_judges(shortage) => is_true_shortage(roster, shortage, done)
    :cut_off(names) => is_truly_cut_off(roster, names, done)
    :too_little_overlap(overlap) => is_true_overlap(roster, overlap, done)
    :always_split(_) => true
  }
}

// The same, before any visit is done.
pub spec fn is_true_of(roster: Roster, obstacle: Obstacle) -> Bool {
  is_true_given(roster, obstacle, [])
}

// The most visits that a judge can pay to the named booths, counting those that they've done.
pub spec fn room_for(roster: Roster, done: [List<Bool>], judge: Int, names: [Text]) -> Int {
  booths = range_list(0, roster.booths.size)
  min(
    limit_of(roster, judge)
      - booths.count(b => not is_named(roster, names, b) and goes(done, judge, b)),
    booths.count(b => is_named(roster, names, b) and is_possible(roster, done, judge, b)),
  )
}

spec fn is_named(roster: Roster, names: [Text], booth: Int) -> Bool {
  0 <= booth < roster.booths.size and names.has(roster.booths[booth].name)
}

pub spec fn is_true_shortage(roster: Roster, shortage: Shortage, done: [List<Bool>]) -> Bool {
  roster.lists_booths(shortage.booths)
    and shortage.needed == roster.booths.sum(booth => if shortage.booths.has(booth.name) {
      booth.judges_needed
    } else {
      0
    })
    and shortage.available
      == range_list(0, roster.judges.size).sum(j => room_for(roster, done, j, shortage.booths))
    and shortage.available < shortage.needed
}

// Some booths are named and some aren't, and no judge could visit one of each.
pub spec fn is_truly_cut_off(roster: Roster, names: [Text], done: [List<Bool>]) -> Bool {
  roster.lists_booths(names)
    and (any booth in roster.booths { names.has(booth.name) })
    and (any booth in roster.booths { not names.has(booth.name) })
    and every j, judge in roster.judges {
      every inside in 0..roster.booths.size {
        every outside in 0..roster.booths.size {
          if is_named(roster, names, inside) and not is_named(roster, names, outside) {
            judge.limit < 2
              or not is_possible(roster, done, j, inside)
              or not is_possible(roster, done, j, outside)
          }
        }
      }
    }
}

// The most visits that a judge can pay to the whole fair, counting those that they've done.
pub spec fn room_of(roster: Roster, done: [List<Bool>], judge: Int) -> Int {
  min(
    limit_of(roster, judge),
    range_list(0, roster.booths.size).count(b => is_possible(roster, done, judge, b)),
  )
}

pub spec fn is_sum_of_largest(total: Int, count: Int, numbers: [Int]) -> Bool {
  any ascending: List<Int> {
    is_permutation(ascending, numbers)
      and ascending.is_sorted()
      and 0 <= count <= ascending.size
      and total == ascending[ascending.size - count..].sum()
  }
}

pub spec fn is_true_overlap(roster: Roster, overlap: Overlap, done: [List<Bool>]) -> Bool {
  overlap.linkable == 1 + roster.booths.sum(booth => booth.judges_needed - 1)
    and overlap.needed == roster.booths.sum(booth => booth.judges_needed)
    and is_sum_of_largest(
      overlap.available,
      overlap.linkable,
      range_list(0, roster.judges.size).map(j => room_of(roster, done, j)),
    )
    and overlap.available < overlap.needed
}
