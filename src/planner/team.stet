// Picks a small team that's likely to be able to staff the whole fair, for when there are more
// judges than can be linked.
import ./choices { Choice, only_bans }
import ./roster { Roster }

// Returns the choices with all but `size` judges banned. Each pick is the judge who could fill the
// most vacancies that the earlier picks left, and of those, the one who suits the most booths.
pub fn only_team(
  roster: Roster,
  matches: [List<Bool>],
  choices: [List<Choice>],
  size: Int,
) -> List<List<Choice>> {
  claim only_bans(choices, result)

  var vacancies: List<Int> = roster.booths.map(booth => booth.judges_needed)
  var reach: List<Int> = choices.map(row => Int(row.count(choice => choice != :banned)))
  suited = matches.map(row => row.count(is_match => is_match))
  var others = List.filled_by(roster.judges.size, judge => judge)
  for _ in 0..size {
    at = others.find_max_by(judge => (min(roster.judges[judge].limit, reach[judge]), suited[judge]))
      else break
    pick = others.remove(at)
    for booth in emptiest_booths(vacancies, choices[pick]).first_items(roster.judges[pick].limit) {
      vacancies[booth] -= 1
      if vacancies[booth] > 0 { continue }
      for judge, row in choices { reach[judge] -= Int(row[booth] != :banned) }
    }
  }

  var fewer = copy choices
  for judge in others { fewer[judge].fill(:banned) }
  fewer
}

// The booths with a vacancy that one judge could fill, those with the most vacancies first.
fn emptiest_booths(vacancies: [Int], row: [Choice]) -> List<Int> {
  List
    .filled_by(row.size, booth => booth)
    .filter(booth => vacancies[booth] > 0 and row[booth] != :banned)
    .sorted_by(booth => -vacancies[booth])
}
