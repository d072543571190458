import random
import unicode
import ./obstacles { Overlap, Shortage }
import ./planner { plan }
import ./roster { Booth, Judge, Roster }

// Puts characters that take up no ink, or that could move the cursor, on both sides of a name.
fn padded(edit rng: random.Rng, name: Str) -> Text {
  pieces: List<Text> = [" ", " ", "\t", "\n", "\r", "\u{A0}", "\u{200B}", "\u{2028}", "\u{3000}"]
  sides = List.filled_by(2, _ => rng.sample(pieces, rng.between(0, 3)).join(""))
  sides[0] + name + sides[1]
}

// Reads a printed plan as a person would: a line that starts at the margin is a judge, and the
// indented ones below it are their booths. Only the letters and digits of a name are kept.
fn read_back(printed: Str) -> List<List<Text>> {
  var lists = List<List<Text>>()
  for line in printed.lines() {
    first = line.char_list().first() else break
    if not first.is_space() and unicode.char_width(first) > 0 { lists.push([]) }
    expect not lists.is_empty()
    lists[lists.size - 1].push(bare(line.cut(':').0))
  }

  lists
}

fn bare(name: Str) -> Text {
  name.char_list().filter(c => c is 'a'..='z' | '0'..='9').map(c => "{c}").join("")
}

test "a printed plan reads as the plan, whatever is around its names" (seed: u64) {
  var rng = random.new(seed)
  roster = Roster.new(
    List.filled_by(4, b => Booth { name: padded(edit rng, "b{b}"), judges_needed: 2 }),
    List.filled_by(6, j => Judge { name: padded(edit rng, "j{j}"), limit: 3 }),
  )

  :planned(found) = plan(roster) else panic("there's a plan")
  expect read_back(describe(:planned(found)))
    == found.assignments().map(list => [bare(list.judge)] + list.booths.map(name => bare(name)))
}

// Reads the panels that end a report, taking each line under a heading as one name.
fn read_panels(printed: Str) -> List<Panel> {
  var panels = List<Panel>(), is_booth = false
  for line in printed.lines() {
    if line.strip_prefix("    ") is some(name) {
      expect not panels.is_empty()
      edit panel = panels[panels.size - 1]
      if is_booth { panel.booths.push(name) } else { panel.judges.push(name) }
    } else {
      if line == "  Judges:" { panels.push(Panel { judges: [], booths: [] }) }
      is_booth = line == "  Booths:"
    }
  }

  panels
}

// Draws names from pieces that could pass for a separator or a heading.
fn awkward_names(edit rng: random.Rng) -> List<Text> {
  pieces: List<Text> = ["Lee", ", ", " and ", "; ", "\"", "  ", "Judges:", "Booths:"]
  List.filled_by(rng.between(1, 4), _ => rng.sample(pieces, rng.between(1, 3)).join(""))
}

test "a printed closest attempt reads as its panels, whatever is in their names" (seed: u64) {
  var rng = random.new(seed)
  panels = List.filled_by(rng.between(2, 4), _ => {
    judges = awkward_names(edit rng)
    Panel { judges, booths: awkward_names(edit rng) }
  })

  expect read_panels(describe(:gave_up(panels, 1))) == panels
  expect read_panels(describe(:impossible(:always_split(panels)))) == panels
}

test "the number of drafts is printed as --max-drafts would take it" {
  expect describe(:gave_up([], 12345)).contains("gave up after 12345 drafts.")
}

test "once a visit is done, no explanation blames limits and conflicts alone" {
  obstacle: Obstacle = each(
    Obstacle.too_few_judges(Shortage { booths: ["b0"], needed: 2, available: 1 }),
    :cut_off(["b0"]),
    :too_little_overlap(Overlap { linkable: 1, needed: 3, available: 2 }),
    :always_split([]),
  )
  begun = describe_repair(:impossible(obstacle), [Round { judge: "j0", done: ["b1"] }])
  expect begun.count("the visits already done") == 2 and not begun.contains("Limits and conflicts")
  expect describe_repair(:impossible(obstacle), [Round { judge: "j0", to_do: ["b1"] }])
    == describe(:impossible(obstacle))
}
