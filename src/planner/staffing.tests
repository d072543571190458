import ./choices { first_choices }
import ./roster { Roster }
import ./samples { model_badness, model_is_staffed, model_staffings, random_roster, roster_of }

fn staff_freely(roster: Roster) -> Staffing {
  request = Request.first(roster)
  staff(request, first_choices(request))
}

test "finds the best staffing whenever there is one" (seed: u64) {
  var rng = random.new(seed)
  roster = random_roster(edit rng, rng.between(0, 4), rng.between(2, 5))
  best = model_staffings(roster).map(visits => model_badness(roster, visits)).min()
  match staff_freely(roster) {
    :staffed(draft) => {
      expect model_is_staffed(roster, draft.visits())
      expect best == model_badness(roster, draft.visits())
    }
    :short(_) => expect best is none
  }
}

test "a shortage names only the booths that compete" {
  roster = roster_of([1, 1, 1], [1, 5], [(1, 0), (1, 2)])
  expect staff_freely(roster) is :short(booths) and booths == [true, false, true]
  expect staff_freely(roster_of([1, Int.max_value()], [Int.max_value()])) is :short(huge)
    and huge == [false, true]
}

test "a required visit is kept, and counts toward its judge's limit" {
  roster = roster_of([1, 1], [1, 1])
  judge = each(0, 1)
  request = Request.first(roster)
  var choices = first_choices(request)
  choices[judge][0] = :required
  expect staff(request, choices) is :staffed(draft) and draft.panels == [[judge], [1 - judge]]
}
