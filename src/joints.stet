// Finds the areas that hold their districts together.
import ./pieces { Links, are_mutual, cuts_no_link, is_alone, is_connected }
import ./plan { Plan }

part proofs/joints

// `parts_without` says how many parts each area's piece would be in without it, which is 0 if it's
// a piece by itself.
pub type Joints { pub readonly links: Links, pub readonly parts_without: List<Size> }

// Whether a count of 0 or 1 can be relied on. Only those let a transfer leave a district connected.
pub spec fn Joints.describes(self, district_of: [Size]) -> Bool {
  @parts_without.size == district_of.size and every area, district in district_of {
    (if @parts_without[area] == 0 { is_alone(area, @links, district_of) })
      and if @parts_without[area] <= 1 and is_connected(@links, district_of, district) {
        every to: Size {
          to == district or is_connected(@links, district_of.with_item_at(area, to), district)
        }
      }
  }
}

// This is Hopcroft and Tarjan's search for cut vertices.
pub fn Joints.new(take links: Links, plan: Plan) -> Joints {
  proved require links.size == plan.district_of.size and are_mutual(links)

  claim result.links == links and result.describes(plan.district_of)

  var search = Search.new(links, plan)
  for first in 0..links.size {
    invariant search.path.is_empty()
      and every area in 0..first { search.visited_at[area] is not none }

    if search.visited_at[first] is not none { continue }
    search.start(first)
    while not search.path.is_empty() { search.step() }
  }

  proof counts_are_reliable(search)

  parts_without = take search.parts_without
  Joints { links, parts_without }
}

// An area on the search's current path. `lowest` is the earliest visit that it, or anything found
// from it, has a link to.
data Visit { area: Size, next_link: Size = 0, lowest: Size }

// The search keeps its own stack, since a path may run through every area of a district.
type Search {
  links: read Links,
  district_of: [Size],
  visited_at: List<Size?>,
  visits: Size = 0,
  parts_without: List<Size>,
  path: List<Visit> = [],
  marks: ProofOnly<List<Mark>>,
}
  claim @links.size == @district_of.size == @visited_at.size == @parts_without.size == @marks.size
  claim are_mutual(@links)
  claim every mark in @marks {
    mark.root < @marks.size and mark.parent < @marks.size and mark.via < @marks.size
  }
  claim every area, visit in @visited_at {
    if visit is none {
      @parts_without[area] == 1 and @marks[area].depth is none
    } else {
      visit == @marks[area].visit and @marks[area].visit < @visits
    }
  }
  claim every area, mark in @marks {
    if mark.depth is some(depth) { depth < @path.size and @path[depth].area == area }
  }
  claim every depth in 0..@path.size { @is_on_path(depth) }
  claim every area, visit in @visited_at { visit is none or @is_in_tree(area) }
  claim every area, visit in @visited_at { visit is none or @has_way_back(area) }
  claim every area, visit in @visited_at { visit is none or @has_followed_links(area) }
  claim every area, visit in @visited_at { visit is none or @is_counted(area) }
  claim every method {
    @links == old @links
      and @district_of == old @district_of
      and every area, visit in old @visited_at { visit is none or @visited_at[area] is not none }
  }

fn Search.new(links: Links, plan: Plan) -> Search {
  proved require links.size == plan.district_of.size and are_mutual(links)

  Search {
    links,
    district_of: plan.district_of,
    visited_at: List<Size?>.filled(links.size, none),
    // One part is the side that the search comes from.
    parts_without: List<Size>.filled(links.size, 1),
    marks: proof_only(links.map(_ => Mark {})),
  }
}

// Starts on a new piece. Its first area has no side that the search came from.
fn Search.start(edit self, first: Size) {
  proved require @path.is_empty() and first < @visited_at.size and @visited_at[first] is none

  claim @visited_at[first] is not none

  @marks = proof_only(
    @marks.with_item_at(first, Mark { visit: @visits, lowest: @visits, root: first, depth: 0 })
  )
  @parts_without[first] = 0
  @visited_at[first] = @visits
  @path.push(Visit { area: first, lowest: @visits })
  @visits += 1
}

// Follows the next link from the end of the path, or goes back if there are no more.
fn Search.step(edit self) {
  require not @path.is_empty()

  end = @path.size - 1
  area = @path[end].area
  neighbor = @links[area].get(@path[end].next_link) else return @go_back()
  @path[end].next_link += 1
  if @district_of[neighbor] != @district_of[area] { return }
  if @visited_at[neighbor] is some(earlier) {
    @marks = proof_only(lowered(@marks, area, earlier, neighbor))
    @path[end].lowest = min(@path[end].lowest, earlier)
  } else {
    @marks = proof_only(
      @marks.with_item_at(neighbor, Mark {
        visit: @visits,
        lowest: @visits,
        root: @marks[area].root,
        parent: area,
        depth: @path.size,
      })
    )
    @visited_at[neighbor] = @visits
    @path.push(Visit { area: neighbor, lowest: @visits })
    @visits += 1
  }
}

fn Search.go_back(edit self) {
  proved require @path.last() is some(end) and end.next_link >= @links[end.area].size

  finished = @path.remove(@path.size - 1)
  @marks =
    proof_only(@marks.with_item_at(finished.area, Mark { ..@marks[finished.area], depth: none }))
  edit parent = @path.last() else return
  parent_visit = @visited_at[parent.area] else panic("the path has only visited areas")

  // With no link past the parent, what was found from here hangs on the parent alone.
  if finished.lowest >= parent_visit {
    @marks = proof_only(
      @marks.with_item_at(parent.area, Mark { ..@marks[parent.area], hanger: finished.area })
    )
    @parts_without[parent.area] += 1
  }

  @marks = proof_only(lowered(@marks, parent.area, finished.lowest, finished.area))
  parent.lowest = min(parent.lowest, finished.lowest)
}
