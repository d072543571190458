import random
import ./choices { first_choices }
import ./request { Request }
import ./samples { random_roster, roster_of }
import ./staffing { staff }

fn choices_for(roster: Roster) -> List<List<Choice>> { first_choices(Request.first(roster)) }

test "a shortage counts each judge up to their limit, and once for each booth" {
  roster = roster_of([3, 3, 1], [1, 9, 9], [(2, 0)])
  choices = choices_for(roster)
  expect shortage(roster, choices, [true, true, false])
    == :too_few_judges(Shortage { booths: ["b0", "b1"], needed: 6, available: 4 })
  expect shortage(roster, choices, [false, true, false]) is none
}

test "a shortage can be larger than any Int" {
  roster = roster_of([Int.max_value(), Int.max_value()], [Int.max_value()])
  expect shortage(roster, choices_for(roster), [true, true]) is some(:too_few_judges(found))
    and found.needed == 2 * i128(Int.max_value())
}

test "the booths that staffing finds short really are" (seed: u64) {
  var rng = random.new(seed)
  roster = random_roster(edit rng, rng.between(1, 12), rng.between(0, 12))
  choices = choices_for(roster)
  if staff(Request.first(roster), choices) is :short(booths) {
    expect shortage(roster, choices, booths) is not none
  }
}

test "conflicts can cut a booth off from the rest" {
  conflicts = [(0, 1), (1, 1), (2, 0), (2, 2), (3, 0), (3, 2)]
  roster = roster_of([2, 2, 2], [3, 3, 3, 3], conflicts)
  expect division(roster, choices_for(roster)) == :cut_off(["b1"])

  // A judge with no conflicts only helps if they have room for two booths.
  busy = roster_of([2, 2, 2], [3, 3, 3, 3, 1], conflicts)
  expect division(busy, choices_for(busy)) == :cut_off(["b1"])
  free = roster_of([2, 2, 2], [3, 3, 3, 3, 2], conflicts)
  expect division(free, choices_for(free)) is none
}

test "a fair with no more than one booth isn't divided" {
  roster = roster_of(List.filled(each(0, 1), 2), [1, 1])
  expect division(roster, choices_for(roster)) is none
}

test "booths of one judge each need a single judge who can see them all" {
  roster = roster_of([1, 1, 1], [2, 9, 1], [(1, 2)])
  expect thin_overlap(roster, choices_for(roster))
    == :too_little_overlap(Overlap { linkable: 1, needed: 3, available: 2 })
  enough = roster_of([1, 1, 1], [2, 3, 1])
  expect thin_overlap(enough, choices_for(enough)) is none
}

test "judges who see one booth each can't link many booths" {
  roster = roster_of([2, 2, 2], [1, 2, 1, 1, 1, 1])
  expect thin_overlap(roster, choices_for(roster))
    == :too_little_overlap(Overlap { linkable: 4, needed: 6, available: 5 })
  enough = roster_of([2, 2, 2], [1, 2, 1, 2, 1, 1])
  expect thin_overlap(enough, choices_for(enough)) is none
}
