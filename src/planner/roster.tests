import random

fn booth(name: Str, subjects: List<Text> = []) -> Booth {
  Booth { name, subjects, judges_needed: 2 }
}

fn judge(name: Str, conflicts: List<Text> = []) -> Judge { Judge { name, limit: 3, conflicts } }

test "names have to be there, and tell people and booths apart" {
  expect Roster.new([booth(" ")], []) fails :blank_name
  expect Roster.new([], [judge("")]) fails :blank_name
  expect Roster.new([booth("Mold"), booth("mold ")], []) fails :repeated_booth("mold ")
  expect Roster.new([], [judge("Ada"), judge("ADA")]) fails :repeated_judge("ADA")
  expect Roster.new([booth("Ada")], [judge("Ada")]).judges.size == 1
}

test "a conflict that names no booth is refused" {
  typo = each("Mould", "mold", "Mold ")
  expect Roster.new([booth("Mold")], [judge("Ada", ["Mold", typo])]) fails :unknown_conflict(
    "Ada",
    _,
  )
}

test "conflicts are found by the booth's name" {
  roster = Roster.new([booth("Mold"), booth("Kites")], [judge("Ada", ["Kites", "Kites"])])
  expect roster.conflicts_of(roster.judges[0]) == [false, true]
}

test "one shared subject is a match, whatever its case" {
  roster = Roster.new(
    [booth("Mold", ["Biology", "chemistry"]), booth("Kites", ["physics"]), booth("Misc")],
    [Judge { name: "Ada", expertise: ["art", "biology "], limit: 1 }, judge("Bo")],
  )
  expect roster.subject_matches() == [[true, false, true], [false, false, true]]
}

test "an empty cell in both lists doesn't make a physicist an expert in biology" {
  roster = Roster.new(
    [booth("Mold", ["biology", ""])],
    [Judge { name: "Ada", expertise: ["physics", ""], limit: 1 }],
  )
  expect roster.subject_matches() == [[false]]
}

// Returns the subjects as someone might type them, with blanks in among them.
fn as_typed(edit rng: random.Rng, subjects: [Text]) -> List<Text> {
  blanks: List<Text> = ["", " ", "\t", "\u{A0}"]
  var typed =
    subjects.map(subject => if rng.chance(0.5) { " {subject.upper_ascii()}" } else { subject })
  typed += rng.sample(blanks, rng.between(0, 2))
  rng.shuffle(edit typed)
  typed
}

test "a match goes by the subjects that are meant, however they're typed" (seed: u64) {
  var rng = random.new(seed)
  subjects: List<Text> = ["art", "biology", "physics"]
  wanted = rng.sample(subjects, rng.between(0, 2))
  known = rng.sample(subjects, rng.between(0, 2))
  roster = Roster.new(
    [booth("Mold", as_typed(edit rng, wanted))],
    [Judge { name: "Ada", expertise: as_typed(edit rng, known), limit: 1 }],
  )
  expect roster.subject_matches() == [[wanted.is_empty() or Set.of(wanted).has_any(Set.of(known))]]
}
