// Why a repair sends nobody new to a withdrawn booth: its done visits leave no place there.
part of history

proof fn full_booth_has_only_done(
  judged: Roster,
  earlier: [Round],
  visits: [List<Bool>],
  judge: Int,
  booth: Int,
) {
  require completes(judged, done_visits(judged, earlier), visits), goes(visits, judge, booth)
  require judged.booths[booth].judges_needed
    <= done_count(judged, earlier, judged.booths[booth].name)
  claim lists(earlier, judged.judges[judge].name, judged.booths[booth].name, false)

  spec done = done_visits(judged, earlier)
  prove panel_size(judged, done, booth) == done_count(judged, earlier, judged.booths[booth].name)
  count_differs_at(
    range_list(0, judged.judges.size),
    judge,
    j => goes(visits, j, booth),
    j => j != judge and goes(visits, j, booth),
  )
}

internal proof fn withdrawn_booths_are_full(
  roster: Roster,
  judged: Roster,
  earlier: [Round],
  visits: [List<Bool>],
) {
  require is_judged_roster(roster, earlier, judged), knows_done(judged, earlier)
  require completes(judged, done_visits(judged, earlier), visits)
  claim every assignments: List<Assignment> {
    if shows(judged, visits, assignments) { keeps_just_done(roster, earlier, assignments) }
  } by {
    prove every j in 0..judged.judges.size {
      every b in 0..judged.booths.size {
        every booth in roster.all_booths {
          if goes(visits, j, b) and booth.withdrawn and booth.name == judged.booths[b].name {
            lists(earlier, judged.judges[j].name, booth.name, false)
          }
        }
      }
    } by {
      full_booth_has_only_done(judged, earlier, visits, j, b)
    }
  }
}
