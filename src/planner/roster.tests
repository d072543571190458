fn booth(name: Str, subjects: List<Text> = []) -> Booth {
  Booth { name, subjects, judges_needed: 2 }
}

fn judge(name: Str, conflicts: List<Text> = []) -> Judge { Judge { name, limit: 3, conflicts } }

test "names have to be there, and tell people and booths apart" {
  expect Roster.new([booth(" ")], []) fails :blank_name
  expect Roster.new([], [judge("")]) fails :blank_name
  expect Roster.new([booth("Mold"), booth("mold ")], []) fails :repeated_booth("mold ")
  expect Roster.new([], [judge("Ada"), judge("ADA")]) fails :repeated_judge("ADA")
  expect Roster.new([booth("Ada")], [judge("Ada")]).judges.size == 1
}

test "a conflict that names no booth is refused" {
  typo = each("Mould", "mold", "Mold ")
  expect Roster.new([booth("Mold")], [judge("Ada", ["Mold", typo])]) fails :unknown_conflict(
    "Ada",
    _,
  )
}

test "conflicts are found by the booth's name" {
  roster = Roster.new([booth("Mold"), booth("Kites")], [judge("Ada", ["Kites", "Kites"])])
  expect roster.conflicts_of(roster.judges[0]) == [false, true]
}

test "one shared subject is a match, whatever its case" {
  roster = Roster.new(
    [booth("Mold", ["Biology", "chemistry"]), booth("Kites", ["physics"]), booth("Misc")],
    [Judge { name: "Ada", expertise: ["art", "biology "], limit: 1 }, judge("Bo")],
  )
  expect roster.subject_matches() == [[true, false, true], [false, false, true]]
}

test "an empty cell in both lists doesn't make a physicist an expert in biology" {
  roster = Roster.new(
    [booth("Mold", ["biology", ""])],
    [Judge { name: "Ada", expertise: ["physics", ""], limit: 1 }],
  )
  expect roster.subject_matches() == [[false]]
}
