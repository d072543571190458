// Why a draft with one group is linked, and why no visit leads from one group to another.
part of groups

// This is -1 for a node that has no place.
pub spec fn Groups.group_at(self, node: Int) -> Int {
  if 0 <= node < @places.size and @places[node] is some(place) { place.group } else { -1 }
}

spec fn Groups.depth_at(self, node: Int) -> Int {
  if 0 <= node < @places.size and @places[node] is some(place) { place.depth } else { 0 }
}

spec fn Groups.parent_at(self, node: Int) -> Int {
  if 0 <= node < @places.size and @places[node] is some(place) { place.parent } else { node }
}

spec fn are_adjacent(draft: Draft, one: Int, other: Int) -> Bool {
  draft.sends(one - draft.panels.size, other) or draft.sends(other - draft.panels.size, one)
}

// Each placed node is a root, or is one visit below its parent. The first group's root is booth 0.
spec fn Groups.is_forest_in(self, draft: Draft) -> Bool {
  @booth_count == draft.panels.size
    and @places.size == draft.panels.size + draft.rounds.size
    and every node in 0..@places.size {
      if @places[node] is not none {
        @group_at(node) >= 0
          and @depth_at(node) >= 0
          and if @depth_at(node) == 0 {
            node < @booth_count and (node == 0 or @group_at(node) > 0)
          } else {
            are_adjacent(draft, node, @parent_at(node))
              and @group_at(@parent_at(node)) == @group_at(node)
              and @depth_at(@parent_at(node)) == @depth_at(node) - 1
          }
      }
    }
}

// No visit leads out of a group, unless it's from a node that's still waiting.
spec fn Groups.is_closed_in(self, draft: Draft, waiting: [Int]) -> Bool {
  every judge in 0..draft.rounds.size {
    every booth in 0..draft.panels.size {
      if draft.sends(judge, booth) and @group_at(booth) != @group_at(@booth_count + judge) {
        (waiting.has(booth) and @group_at(@booth_count + judge) < 0)
          or (waiting.has(@booth_count + judge) and @group_at(booth) < 0)
      }
    }
  }
}

spec fn Groups.lists_judges(self) -> Bool {
  every g, group in @all {
    every judge in group.judges { judge >= 0 and @group_at(@booth_count + judge) == g }
  }
}

pub spec fn Groups.each_has_a_booth(self) -> Bool {
  every g in 0..@all.size {
    any booth in 0..@booth_count { @group_at(booth) == g }
  }
}

// What holds while `grow_from` adds a group to `before`.
spec fn Groups.is_growing(
  self,
  before: Groups,
  draft: Draft,
  root: Int,
  waiting: [Int],
  judges: [Int],
) -> Bool {
  @is_forest_in(draft)
    and @all == before.all
    and @group_at(root) == @all.size
    and (every node in waiting { @group_at(node) == @all.size })
    and (every judge in judges { judge >= 0 and @group_at(@booth_count + judge) == @all.size })
    and every node in 0..@places.size {
      @group_at(node) == before.group_at(node)
        or (before.group_at(node) < 0 and @group_at(node) == @all.size)
    }
}

spec fn Groups.has_same_trees(self, other: Groups) -> Bool {
  @all == other.all
    and @booth_count == other.booth_count
    and @places.size == other.places.size
    and every node in 0..@places.size {
      (@places[node] is none) == (other.places[node] is none)
        and @group_at(node) == other.group_at(node)
        and @depth_at(node) == other.depth_at(node)
        and @parent_at(node) == other.parent_at(node)
    }
}

pub spec fn Groups.describes(self, draft: Draft) -> Bool {
  @is_forest_in(draft)
    and @is_closed_in(draft, [])
    and @lists_judges()
    and every booth in 0..@booth_count { 0 <= @group_at(booth) < @all.size }
}

// The path up a tree from a judge is a chain of links to any judge at its root.
proof fn tree_is_a_chain(groups: Groups, draft: Draft, visits: [List<Bool>], hub: Int, judge: Int) {
  require groups.is_forest_in(draft), draft.is_shown_by(visits), draft.sends(hub, 0)
  require 0 <= judge < visits.size, groups.group_at(groups.booth_count + judge) == 0
  decreases groups.depth_at(groups.booth_count + judge)
  claim reaches(visits, hub, judge, groups.depth_at(groups.booth_count + judge))

  spec booth = groups.parent_at(groups.booth_count + judge)
  if groups.depth_at(booth) > 0 {
    spec via = groups.parent_at(booth) - groups.booth_count
    tree_is_a_chain(groups, draft, visits, hub, via)
  }
}

// The greatest depth among the first `count` nodes.
spec fn Groups.deepest(self, count: Int) -> Int {
  decreases count
  claim result >= 0 and every node in 0..count { @depth_at(node) <= result }

  if count <= 0 { 0 } else { max(@deepest(count - 1), @depth_at(count - 1)) }
}

proof fn root_has_a_judge(groups: Groups, draft: Draft, node: Int) {
  require groups.is_forest_in(draft), groups.group_at(node) == 0, groups.depth_at(node) > 0
  decreases groups.depth_at(node)
  claim draft.panels[0].size > 0

  if groups.depth_at(node) > 1 { root_has_a_judge(groups, draft, groups.parent_at(node)) }
}

pub proof fn one_group_is_connected(groups: Groups, draft: Draft, visits: [List<Bool>]) {
  require groups.describes(draft), groups.all.size <= 1, draft.is_shown_by(visits)
  claim is_connected(visits)

  prove every judge in 0..visits.size {
    if is_working(visits, judge) { groups.group_at(groups.booth_count + judge) == 0 }
  }

  spec longest = groups.deepest(groups.places.size)
  if range_list(0, visits.size).first_where(judge => is_working(visits, judge)) is some(worker) {
    root_has_a_judge(groups, draft, groups.booth_count + worker)
    spec hub = draft.panels[0][0]
    prove every judge in 0..visits.size {
      if is_working(visits, judge) { reaches(visits, hub, judge, longest) }
    } by {
      tree_is_a_chain(groups, draft, visits, hub, judge)
      reaches_with_more(visits, hub, judge, groups.depth_at(groups.booth_count + judge), longest)
    }

    connected_through(visits, hub, Chain { links: longest })
  }
}
