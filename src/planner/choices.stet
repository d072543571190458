// What has been decided about each possible visit. The planner's `choices` have a row for each
// judge, with a Choice for each booth.
import ./roster { Roster }
import ./rules { goes, is_valid }

pub type Choice = open | required | banned

pub spec fn is_marked(choices: [List<Choice>], judge: Int, booth: Int, choice: Choice) -> Bool {
  0 <= judge < choices.size and 0 <= booth < choices[judge].size and choices[judge][booth] == choice
}

pub spec fn covers(roster: Roster, choices: [List<Choice>]) -> Bool {
  choices.size == roster.judges.size and every row in choices { row.size == roster.booths.size }
}

// Whether these visits are a valid plan that has every required visit and no banned one.
pub spec fn solves(roster: Roster, choices: [List<Choice>], visits: [List<Bool>]) -> Bool {
  is_valid(roster, visits) and every judge in 0..roster.judges.size {
    every booth in 0..roster.booths.size {
      not is_marked(
        choices,
        judge,
        booth,
        if goes(visits, judge, booth) { :banned } else { :required },
      )
    }
  }
}

// Bans the conflicts and the judges who can't work, and leaves everything else open.
pub fn first_choices(roster: Roster) -> List<List<Choice>> {
  claim covers(roster, result)
  claim every visits: List<List<Bool>> {
    if is_valid(roster, visits) { solves(roster, result, visits) }
  }

  roster.judges.map(judge => roster.conflicts_of(judge).map(is_conflict => {
    if is_conflict or judge.limit == 0 { Choice.banned } else { Choice.open }
  }))
}
