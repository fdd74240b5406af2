// Why the search's counts can be relied on. It leaves a tree for each piece. If an area's count is
// 1, each branch below it has a link that gets back past it, so the rest of the tree holds
// together.
part of joints

// What the proof remembers about a visited area.
data Mark {
  visit: Size = 0,
  root: Size = 0,    // the first area of its piece
  parent: Size = 0,  // the area that it was found from, unless it's the root
  lowest: Size = 0,
  via: Size = 0,        // the neighbor that leads to `lowest`, unless that's its own visit
  hanger: Size = 0,     // the last branch that was found to hang on it alone
  depth: Size? = none,  // where it is on the path, until the search has finished with it
}

spec fn lowered(marks: [Mark], area: Size, lowest: Size, via: Size) -> [Mark] {
  require area < marks.size

  if lowest < marks[area].lowest {
    marks.with_item_at(area, Mark { ..marks[area], lowest, via })
  } else {
    marks
  }
}

// The path runs down the tree from its root.
spec fn Search.is_on_path(self, depth: Int) -> Bool {
  @path.get(depth) is some(visit)
    and @marks.get(visit.area) is some(mark)
    and mark.depth == depth
    and mark.lowest == visit.lowest
    and mark.root == @path[0].area
    and (depth == 0 or mark.root != visit.area and mark.parent == @path[depth - 1].area)
}

// The area is a root, or was found from an earlier neighbor in its district.
spec fn Search.is_in_tree(self, area: Int) -> Bool {
  @marks.get(area) is some(mark)
    and @marks.get(mark.parent) is some(parent)
    and @marks.get(mark.root) is some(root)
    and @is_visited(mark.root)
    and root.visit <= mark.lowest <= mark.visit
    and (mark.root == area or @are_linked(area, mark.parent) and parent.visit < mark.visit)
}

// The area's `lowest` is its own visit or a neighbor's, or comes from a later neighbor.
spec fn Search.has_way_back(self, area: Int) -> Bool {
  @marks.get(area) is some(mark)
    and @marks.get(mark.via) is some(via)
    and (mark.lowest == mark.visit
      or @are_linked(area, mark.via)
        and (via.visit == mark.lowest or via.visit > mark.visit and via.lowest <= mark.lowest))
}

// Each neighbor in the district is in the same tree, or its link has yet to be followed.
spec fn Search.has_followed_links(self, area: Int) -> Bool {
  @marks.get(area) is some(mark) and area < @links.size and every at, neighbor in @links[area] {
    if @district_of.get(neighbor) == @district_of.get(area) {
      if @is_visited(neighbor) {
        @marks.get(neighbor) is some(other) and other.root == mark.root
      } else {
        mark.depth is some(depth) and @path.get(depth) is some(visit) and visit.next_link <= at
      }
    }
  }
}

// A finished branch gets back past its parent, or else has been counted as one of its parts.
spec fn Search.is_counted(self, area: Int) -> Bool {
  @marks.get(area) is some(mark)
    and @marks.get(mark.parent) is some(parent)
    and (mark.root == area
      or @parts(area) >= 1
        and (@parts(mark.root) >= 1 or @path.size >= 2 and @path[0].area == mark.root)
        and (mark.depth is not none
          or mark.lowest < parent.visit
          or @parts(mark.parent) >= 2
          or @parts(mark.parent) == 1 and mark.parent == mark.root and parent.hanger == area))
}

spec fn Search.parts(self, area: Int) -> Int { @parts_without.get(area) else 0 }

spec fn Search.is_visited(self, area: Int) -> Bool {
  0 <= area < @visited_at.size and @visited_at[area] is not none
}

spec fn Search.are_linked(self, area: Int, visited: Size) -> Bool {
  0 <= area < @links.size
    and @links[area].has(visited)
    and @is_visited(visited)
    and @district_of.get(visited) == @district_of.get(area)
}

spec fn Search.is_done(self) -> Bool {
  @path.is_empty() and every visit in @visited_at { visit is not none }
}

proof fn counts_are_reliable(search: Search) {
  require search.is_done()

  claim every area, parts in search.parts_without {
    if parts == 0 { is_alone(area, search.links, search.district_of) }
  }

  claim every area, district in search.district_of {
    every to: Size {
      if to != district
          and search.parts_without[area] <= 1
          and is_connected(search.links, search.district_of, district) {
        is_connected(search.links, search.district_of.with_item_at(area, to), district)
      }
    }
  } by {
    stays_connected(search, area, to)
  }
}

proof fn stays_connected(search: Search, gone: Size, to: Size) {
  spec district = search.district_of[gone]
  spec after = search.district_of.with_item_at(gone, to)

  require search.is_done(),
    gone < search.links.size,
    to != district,
    search.parts_without[gone] <= 1
  require is_connected(search.links, search.district_of, district)

  claim is_connected(search.links, after, district)

  // No link joins two trees, so a connected district has only one.
  roots = search.marks.map(mark => mark.root)
  prove cuts_no_link(roots, search.links, search.district_of, district)
  prove every part_of: List<Size> {
    every area, home in after {
      if cuts_no_link(part_of, search.links, after, district) and home == district {
        part_of.get(area) == part_of.get(search.first_without(gone))
      }
    }
  } by {
    joins_the_first(search, gone, to, part_of, area)
  }
}

spec fn Search.has_one_tree(self, member: Size) -> Bool {
  member < @marks.size and every area, mark in @marks {
    if @district_of[area] == @district_of[member] { mark.root == @marks[member].root }
  }
}

// The earliest area that's left of a tree once this one has gone.
spec fn Search.first_without(self, gone: Size) -> Size {
  require gone < @marks.size

  if @marks[gone].root == gone { @marks[gone].hanger } else { @marks[gone].root }
}

// By induction on the visits: an area is linked to its parent, or gets back past it if that has
// gone.
proof fn joins_the_first(search: Search, gone: Size, to: Size, part_of: [Size], area: Size) {
  spec district = search.district_of[gone]

  require search.is_done(), search.has_one_tree(gone), search.parts_without[gone] <= 1
  require area != gone, search.district_of.get(area) == district
  require cuts_no_link(part_of, search.links, search.district_of.with_item_at(gone, to), district)
  decreases search.marks[area].visit

  claim part_of.get(area) == part_of.get(search.first_without(gone))

  mark = search.marks[area]
  if mark.root == area or area == search.first_without(gone) { return }
  if mark.parent != gone {
    joins_the_first(search, gone, to, part_of, mark.parent)
  } else {
    gets_past(search, gone, to, part_of, area)
    joins_the_first(search, gone, to, part_of, search.way_past(gone, area))
  }
}

// Where an area's way back first reaches one that was visited before `gone`.
spec fn Search.way_past(self, gone: Size, area: Size) -> Size {
  require @is_done(), gone < @marks.size, area < @marks.size
  decreases @visits - @marks[area].visit

  via = @marks[area].via
  if @marks[via].visit > @marks[area].visit { @way_past(gone, via) } else { via }
}

proof fn gets_past(search: Search, gone: Size, to: Size, part_of: [Size], area: Size) {
  spec district = search.district_of[gone]
  spec earlier = search.way_past(gone, area)

  require search.is_done(), gone < search.links.size, search.district_of.get(area) == district
  require search.marks[area].lowest < search.marks[gone].visit < search.marks[area].visit
  require cuts_no_link(part_of, search.links, search.district_of.with_item_at(gone, to), district)
  decreases search.visits - search.marks[area].visit

  claim search.district_of.get(earlier) == district
    and search.marks[earlier].visit < search.marks[gone].visit
  claim part_of.get(earlier) == part_of.get(area)

  via = search.marks[area].via
  prove search.has_way_back(area)
  if search.marks[via].visit > search.marks[area].visit {
    gets_past(search, gone, to, part_of, via)
  }
}
