import random
import unicode

fn booth(name: Str, subjects: List<Text> = []) -> Booth {
  Booth { name, subjects, judges_needed: 2 }
}

fn judge(name: Str, conflicts: List<Text> = []) -> Judge { Judge { name, limit: 3, conflicts } }

test "names have to be there, and tell people and booths apart" {
  expect Roster.new([booth(" ")], []) fails :blank_name
  expect Roster.new([], [judge("")]) fails :blank_name
  expect Roster.new([booth("Mold"), booth("mold ")], []) fails :repeated_booth("mold ")
  expect Roster.new([], [judge("Ada"), judge("ADA")]) fails :repeated_judge("ADA")
  expect Roster.new([booth("Ada")], [judge("Ada")]).judges.size == 1
}

test "a conflict that names no booth is refused" {
  typo = each("Mould", "mold", "Mold ")
  expect Roster.new([booth("Mold")], [judge("Ada", ["Mold", typo])]) fails :unknown_conflict(
    "Ada",
    _,
  )
}

test "conflicts are found by the booth's name" {
  roster = Roster.new([booth("Mold"), booth("Kites")], [judge("Ada", ["Kites", "Kites"])])
  expect roster.conflicts_of(roster.judges[0]) == [false, true]
}

test "one shared subject is a match, whatever its case" {
  roster = Roster.new(
    [booth("Mold", ["Biology", "chemistry"]), booth("Kites", ["physics"]), booth("Misc")],
    [Judge { name: "Ada", expertise: ["art", "biology "], limit: 1 }, judge("Bo")],
  )
  expect roster.subject_matches() == [[true, false, true], [false, false, true]]
}

test "an empty cell in both lists doesn't make a physicist an expert in biology" {
  roster = Roster.new(
    [booth("Mold", ["biology", ""])],
    [Judge { name: "Ada", expertise: ["physics", ""], limit: 1 }],
  )
  expect roster.subject_matches() == [[false]]
}

// Returns the subjects as someone might type them, with blanks in among them.
fn as_typed(edit rng: random.Rng, subjects: [Text]) -> List<Text> {
  blanks: List<Text> = ["", " ", "\t", "\u{A0}"]
  var typed =
    subjects.map(subject => if rng.chance(0.5) { " {subject.upper_ascii()}" } else { subject })
  typed += rng.sample(blanks, rng.between(0, 2))
  rng.shuffle(edit typed)
  typed
}

test "a match goes by the subjects that are meant, however they're typed" (seed: u64) {
  var rng = random.new(seed)
  subjects: List<Text> = ["art", "biology", "physics"]
  wanted = rng.sample(subjects, rng.between(0, 2))
  known = rng.sample(subjects, rng.between(0, 2))
  roster = Roster.new(
    [booth("Mold", as_typed(edit rng, wanted))],
    [Judge { name: "Ada", expertise: as_typed(edit rng, known), limit: 1 }],
  )
  expect roster.subject_matches() == [[wanted.is_empty() or Set.of(wanted).has_any(Set.of(known))]]
}

// These come from Unicode's DerivedCoreProperties.txt, and not from the library that the code asks.
const default_ignorable_ranges: List<(Int, Int)> = [
  (0xAD, 0xAD),
  (0x34F, 0x34F),
  (0x61C, 0x61C),
  (0x115F, 0x1160),
  (0x17B4, 0x17B5),
  (0x180B, 0x180F),
  (0x200B, 0x200F),
  (0x202A, 0x202E),
  (0x2060, 0x206F),
  (0x3164, 0x3164),
  (0xFE00, 0xFE0F),
  (0xFEFF, 0xFEFF),
  (0xFFA0, 0xFFA0),
  (0xFFF0, 0xFFF8),
  (0x1BCA0, 0x1BCA3),
  (0x1D173, 0x1D17A),
  (0xE0000, 0xE0FFF),
]

// Puts up to three invisible marks anywhere in the text.
fn marked(edit rng: random.Rng, text: Str) -> Text {
  var chars = text.char_list()
  for (first, last) in rng.sample(default_ignorable_ranges, rng.between(0, 3)) {
    mark = Char.of(u32(rng.between(first, last))) else panic("each of these is a character")
    chars.insert(rng.between(0, chars.size), mark)
  }

  chars.map(c => "{c}").join("")
}

// Each is a way to type a word, and the word that it means. The last has a Cyrillic letter.
const spellings: List<(Text, Text)> = [
  ("", ""),
  (" \u{A0}", ""),
  ("Zo\u{E9}", "zoé"),
  (" ZOE\u{301} ", "zoé"),
  ("Zoe", "zoe"),
  ("Zo e", "zo e"),
  ("Z\u{43E}e", "z\u{43E}e"),
]

test "invisible marks never change whether a name is blank or repeated" (seed: u64) {
  var rng = random.new(seed)
  for (one, one_means) in spellings {
    for (other, other_means) in spellings {
      names: List<Text> = [marked(edit rng, one), marked(edit rng, other)]
      booths = names.map(name => booth(name))
      judges = names.map(name => judge(name))
      if one_means == "" or other_means == "" {
        expect Roster.new(booths, []) fails :blank_name
        expect Roster.new([], judges) fails :blank_name
      } else if one_means == other_means {
        expect Roster.new(booths, []) fails :repeated_booth(_)
        expect Roster.new([], judges) fails :repeated_judge(_)
      } else {
        roster = Roster.new(booths, judges)
        expect roster.booths == booths and roster.judges == judges
      }
    }
  }
}

test "invisible marks never change whether a subject is blank or matches" (seed: u64) {
  var rng = random.new(seed)
  for (wanted, wanted_means) in spellings {
    for (known, known_means) in spellings {
      subject = marked(edit rng, wanted)
      roster = Roster.new(
        [booth("Mold", [subject]), booth("Kites", [subject, "physics"])],
        [Judge { name: "Ada", expertise: [marked(edit rng, known)], limit: 1 }],
      )
      is_known = wanted_means != "" and wanted_means == known_means
      expect roster.subject_matches() == [[is_known or wanted_means == "", is_known]]
    }
  }
}

// Whether the two are one name and one subject. Judges, booths and subjects all have to agree.
fn are_same(one: Str, other: Str) -> Bool {
  roster = Roster.new([booth("Mold", [one])], [Judge { name: "Ada", expertise: [other], limit: 1 }])
  is_match = roster.subject_matches()[0][0]
  if is_match {
    expect Roster.new([], [judge(one), judge(other)]) fails :repeated_judge(_)
    expect Roster.new([booth(one), booth(other)], []) fails :repeated_booth(_)
  } else {
    _ = Roster.new([booth(one), booth(other)], [judge(one), judge(other)])
  }

  is_match
}

// The text in capitals and in small letters, by English rules and by Turkish ones.
fn recased(text: Str) -> List<Text> {
  [
    unicode.upper(text),
    unicode.lower(text),
    unicode.upper(text.replace("i", "İ")),
    unicode.lower(text.replace("I\u{307}", "i").replace("İ", "i").replace("I", "ı")),
  ]
}

test "every letter is the same in either case, in English and in Turkish" {
  for code in 0..0x20000 {
    letter = Char.of(u32(code)) else continue
    if unicode.lower_char(letter) == unicode.upper_char(letter) and not unicode.is_lower(letter) {
      continue
    }

    for typed in ["{letter}", unicode.nfd("{letter}")] {
      for other in recased(typed) { expect are_same(typed, other) }
    }
  }
}

test "a name is the same however often its case is changed, whatever accents it has" (seed: u64) {
  var rng = random.new(seed)
  pieces = "iIıİíįịﬁzŻ \u{301}\u{307}\u{323}\u{328}".char_list()
  name = "A" + List.filled_by(rng.between(1, 6), _ => "{pieces[rng.below(pieces.size)]}").join("")
  var typed = copy name
  for _ in 0..4 {
    typed = [unicode.nfc(typed), unicode.nfd(typed), typed][rng.below(3)]
    typed = recased(typed)[rng.below(4)]
    expect are_same(name, marked(edit rng, typed))
  }
}

test "only the dot of an i is ignored" {
  names = ["i", "í", "ï", "į", "ị", "í\u{307}", "ii", "iz", "iż", "j", "j\u{307}", "l"]
  for one in names {
    for other in names { expect are_same(one, other) == (one == other) }
  }
}
