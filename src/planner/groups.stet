// Finds a draft's groups, which are its connected parts, and the visits that each could lose
// without falling apart.
part proofs/groups

import ./draft { Draft, Visit }
import ./rules { Chain, connected_through, is_connected, is_working, reaches, reaches_with_more }

// A node's place in a spanning tree of its group. A root is its own parent.
type Place {
  group: Int,
  parent: Int,
  depth: Int,
  is_on_cycle: Bool = false,  // This is about the edge to the parent.
}

pub data Group { booths: List<Int> = [], judges: List<Int> = [] }

// The booths are the first nodes, and the judges follow them. An idle judge has no place.
pub type Groups { pub readonly all: List<Group>, booth_count: Size, places: List<Place?> }

pub fn Groups.of(draft: Draft) -> Groups {
  claim result.describes(draft) and result.each_has_a_booth()

  booth_count = draft.panels.size
  var groups = Groups {
    all: [],
    booth_count,
    places: List.filled(booth_count + draft.rounds.size, none),
  }

  for booth in 0..booth_count {
    invariant groups.is_forest_in(draft)
      and groups.is_closed_in(draft, [])
      and groups.lists_judges()
      and groups.each_has_a_booth()
    invariant every earlier in 0..booth { groups.group_at(earlier) >= 0 }

    if groups.places[booth] is none { groups.grow_from(draft, booth) }
  }

  spec grown = groups
  for booth, panel in draft.panels {
    invariant groups.has_same_trees(grown)

    for judge in panel {
      visit = Visit { judge, booth }
      if groups.tree_edge(visit) is none { groups.mark_cycle(visit) }
    }
  }

  groups
}

pub fn Groups.of_booth(self, booth: Int) -> Int { @place(booth).group }

// This is none for an idle judge.
pub fn Groups.of_judge(self, judge: Int) -> Int? { @places[@judge_node(judge)]?.group }

// Whether the visit's judge and booth would still be connected without it.
pub fn Groups.is_on_cycle(self, visit: Visit) -> Bool {
  child = @tree_edge(visit) else return true
  @place(child).is_on_cycle
}

fn Groups.judge_node(self, judge: Int) -> Int { @booth_count + judge }

fn Groups.place(self, node: Int) -> edit Place {
  @places[node] else panic("every booth and working judge has a place")
}

// Adds the group that this booth is in, by a breadth-first search.
fn Groups.grow_from(edit self, draft: Draft, root: Int) {
  proved require @is_forest_in(draft) and @is_closed_in(draft, []) and @lists_judges()
  proved require every node in 0..@places.size { @group_at(node) < @all.size }
  proved require 0 <= root < @booth_count and @group_at(root) < 0 and (root == 0 or @all.size > 0)
  claim @is_forest_in(draft) and @is_closed_in(draft, []) and @lists_judges()
  claim every node in 0..@places.size { @group_at(node) < @all.size }
  claim @all.size == old @all.size + 1 and @group_at(root) == old @all.size
  claim every node in 0..@places.size {
    if (old self).group_at(node) >= 0 { @group_at(node) == (old self).group_at(node) }
  }

  var group = Group {}, waiting = Deque<Int>()
  @places[root] = Place { group: @all.size, parent: root, depth: 0 }
  waiting.push_back(root)
  while waiting.pop_front() is some(node) {
    invariant @is_growing(old self, draft, root, waiting.items(), group.judges)
    invariant @is_closed_in(draft, waiting.items())

    child_place = Place { group: @all.size, parent: node, depth: @place(node).depth + 1 }
    if node < @booth_count {
      group.booths.push(node)
      for at, judge in draft.panels[node] {
        invariant @is_growing(old self, draft, root, waiting.items(), group.judges)
        invariant @is_closed_in(draft, waiting.items() + [node])
        invariant @group_at(node) == @all.size and @depth_at(node) + 1 == child_place.depth
        invariant every k in 0..at { @group_at(@booth_count + draft.panels[node][k]) == @all.size }

        @discover(@judge_node(judge), child_place, edit waiting)
      }
    } else {
      judge = node - @booth_count
      group.judges.push(judge)
      for at, booth in draft.rounds[judge] {
        invariant @is_growing(old self, draft, root, waiting.items(), group.judges)
        invariant @is_closed_in(draft, waiting.items() + [node])
        invariant @group_at(node) == @all.size and @depth_at(node) + 1 == child_place.depth
        invariant every k in 0..at { @group_at(draft.rounds[judge][k]) == @all.size }

        @discover(booth, child_place, edit waiting)
      }
    }
  }

  group.booths.sort()
  group.judges.sort()
  @all.push(group)
}

fn Groups.discover(edit self, node: Int, place: Place, edit waiting: Deque<Int>) {
  if @places[node] is not none { return }
  @places[node] = place
  waiting.push_back(node)
}

// If the visit is an edge of a spanning tree, returns the node at its lower end.
fn Groups.tree_edge(self, visit: Visit) -> Int? {
  judge = @judge_node(visit.judge)
  if @place(judge).parent == visit.booth { return judge }
  if @place(visit.booth).parent == judge { return visit.booth }
  none
}

// A visit that's outside the tree closes a cycle with the tree's path between its two ends.
fn Groups.mark_cycle(edit self, visit: Visit) {
  claim @has_same_trees(old self)

  var lower = visit.booth, upper = @judge_node(visit.judge)
  while lower != upper {
    if @place(lower).depth < @place(upper).depth { (lower, upper) = (upper, lower) }
    @place(lower).is_on_cycle = true
    lower = @place(lower).parent
  }
}
