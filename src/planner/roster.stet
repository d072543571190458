// The fair's booths and judges. The rest of the library refers to each by its position here.
pub module

import unicode

pub type JudgeCount = Int where it >= 1, "must be at least 1"
pub type Limit = Int where it >= 0, "can't be negative"

pub data Booth {
  name: Text,
  subjects: List<Text> = [],
  judges_needed: JudgeCount,
  withdrawn: Bool = false,  // Nobody is sent to it, but conflicts and done visits may name it.
}

pub data Judge {
  name: Text,
  expertise: List<Text> = [],
  limit: Limit,                // The most booths that this judge can visit.
  conflicts: List<Text> = [],  // The names of the booths that they mustn't visit.
}

pub type RosterError =
  | blank_name
  | repeated_booth(Text)
  | repeated_judge(Text)
  | unknown_conflict(judge: Text, booth: Text)

pub RosterError is Shown {
  fn text(self) -> Text {
    match self {
      :blank_name => "every booth and judge needs a name"
      :repeated_booth(name) => "two booths are named \"{name}\""
      :repeated_judge(name) => "two judges are named \"{name}\""
      :unknown_conflict(judge, booth) =>
        "{judge} has a conflict with \"{booth}\", but no booth has exactly that name"
    }
  }
}

pub type Roster {
  pub readonly booths: List<Booth>,      // The booths to be judged.
  pub readonly all_booths: List<Booth>,  // The booths as they were given, withdrawn or not.
  pub readonly judges: List<Judge>,
}
  claim @booths == @all_booths.filter(booth => not booth.withdrawn)
  // A name in a plan or an explanation can only mean one booth, or one judge.
  claim are_distinct(@booths.map(booth => booth.name))
  claim are_distinct(@all_booths.map(booth => booth.name))
  claim are_distinct(@judges.map(judge => judge.name))
  // No conflict protects nothing.
  claim every judge in @judges {
    every name in judge.conflicts {
      any booth in @all_booths { booth.name == name }
    }
  }

pub spec fn are_distinct(names: [Text]) -> Bool {
  every later in 0..names.size {
    every earlier in 0..later { names[earlier] != names[later] }
  }
}

pub fn Roster.new(take booths: List<Booth>, take judges: List<Judge>) -> Roster fails RosterError {
  claim if succeeds {
    result.all_booths == old booths and result.judges == old judges
  }

  booth_names = booths.map(booth => booth.name)
  judge_names = judges.map(judge => judge.name)
  if (booth_names + judge_names).any(name => key_of(name).is_empty()) { fail :blank_name }
  if first_repeated(booth_names) is some(name) { fail :repeated_booth(name) }
  if first_repeated(judge_names) is some(name) { fail :repeated_judge(name) }

  // A misspelled conflict would protect nothing, so it's refused and not ignored.
  known = Set.of(booth_names)
  for judge in judges {
    if judge.conflicts.first_where(name => not known.has(name)) is some(unknown) {
      fail :unknown_conflict(judge.name, unknown)
    }
  }

  Roster { booths: booths.filter(booth => not booth.withdrawn), all_booths: booths, judges }
}

// Names and subjects are compared by this key, which is empty for a blank. It ignores invisible
// marks, case, surrounding spaces and how an accent was typed. The marks are dropped first, since
// one may stand outside the spaces, or between a letter and its accent.
fn key_of(typed: Str) -> Text { with_one_i(unicode.name_key(without_marks(typed))) }

const dot_above = '\u{307}'

// English pairs i with I, but Turkish pairs i with İ and ı with I, so all four have to be one
// letter. Folding case has left i, ı, and an i that's followed by a dot.
fn with_one_i(folded: Str) -> Text {
  var key = "", is_on_i = false
  for c in unicode.nfd(folded.replace("ı", "i")).chars {
    if is_on_i and c == dot_above { continue }
    is_on_i = c == 'i' or (is_on_i and goes_before_dot(c))
    key.push_char(c)
  }

  key
}

// An accent that's below a letter is put between that letter and its dot.
fn goes_before_dot(c: Char) -> Bool { unicode.nfd("{dot_above}{c}") == "{c}{dot_above}" }

internal fn without_marks(typed: Str) -> Text {
  unicode.split_where(typed, c => unicode.is_default_ignorable(c)).join("")
}

fn first_repeated(names: [Text]) -> Text? {
  claim if result is none { are_distinct(names) }

  var seen = Set<Text>()
  for name in names {
    if not seen.add(key_of(name)) { return name }
  }

  none
}

// The same fair, with other marks and numbers of judges on its booths.
internal fn Roster.with_booths(self, take booths: List<Booth>) -> Roster {
  proved require booths.size == @all_booths.size
    and every b, booth in booths { booth.name == @all_booths[b].name }
  claim result.all_booths == old booths and result.judges == @judges

  Roster {
    booths: booths.filter(booth => not booth.withdrawn),
    all_booths: booths,
    judges: @judges,
  }
}

pub fn Roster.is_withdrawn(self, name: Str) -> Bool {
  @all_booths.any(booth => booth.withdrawn and booth.name == name)
}

// Returns a flag for each booth, which is set if the judge has a conflict with it.
pub fn Roster.conflicts_of(self, judge: Judge) -> List<Bool> {
  claim result.size == @booths.size
  claim every b, booth in @booths { result[b] == judge.conflicts.has(booth.name) }

  names = Set.of(judge.conflicts)
  @booths.map(booth => names.has(booth.name))
}

// Returns a row for each judge, with a flag for each booth that suits their expertise. A booth
// suits a judge who knows any of its subjects, and one with no subjects suits everyone.
pub fn Roster.subject_matches(self) -> List<List<Bool>> {
  subjects = @booths.map(booth => subject_keys(booth.subjects))
  @judges.map(judge => {
    known = Set.of(subject_keys(judge.expertise))
    subjects.map(wanted => wanted.is_empty() or wanted.any(subject => known.has(subject)))
  })
}

// A blank, such as a spreadsheet's empty cell, isn't a subject.
fn subject_keys(subjects: [Text]) -> List<Text> {
  subjects.map(subject => key_of(subject)).filter(key => not key.is_empty())
}

// Whether these are names of booths, each given once and in the roster's order.
pub spec fn Roster.lists_booths(self, names: [Text]) -> Bool {
  names
    == range_list(0, @booths.size).filter(b => names.has(@booths[b].name)).map(b => @booths[b].name)
}

// Returns the names of the booths whose flags are set.
pub fn Roster.booth_names(self, is_chosen: [Bool]) -> List<Text> {
  claim @lists_booths(result)
  claim every b, booth in @booths { result.has(booth.name) == is_chosen[b] }

  var names = List<Text>()
  for b, booth in @booths {
    invariant names == range_list(0, b).filter(n => is_chosen[n]).map(n => @booths[n].name)

    if is_chosen[b] { names.push(booth.name) }
  }

  prove every b, booth in @booths { names.has(booth.name) == is_chosen[b] }
  proof filter_same(range_list(0, @booths.size), b => is_chosen[b], b => names.has(@booths[b].name))
  names
}
