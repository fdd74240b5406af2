// Finds the areas that hold their districts together.
import ./pieces { Links }
import ./plan { Plan }

// `parts_without` says how many parts each area's piece would be in without it, which is 0 if it's
// a piece by itself.
pub type Joints { pub readonly links: Links, pub readonly parts_without: List<Size> }

// This is Hopcroft and Tarjan's search for cut vertices.
pub fn Joints.new(take links: Links, plan: Plan) -> Joints {
  var search = Search.new(links, plan)
  for first in 0..links.size {
    if search.visited_at[first] is not none { continue }
    search.start(first)
    while not search.path.is_empty() { search.step() }
  }

  parts_without = take search.parts_without
  Joints { links, parts_without }
}

// An area on the search's current path. `lowest` is the earliest visit that it, or anything found
// from it, has a link to.
data Visit { area: Size, next_link: Size = 0, lowest: Size }

// The search keeps its own stack, since a path may run through every area of a district.
type Search {
  links: read Links,
  district_of: [Size],
  visited_at: List<Size?>,
  visits: Size = 0,
  parts_without: List<Size>,
  path: List<Visit> = [],
}

fn Search.new(links: Links, plan: Plan) -> Search {
  Search {
    links,
    district_of: plan.district_of,
    visited_at: List<Size?>.filled(links.size, none),
    // One part is the side that the search comes from.
    parts_without: List<Size>.filled(links.size, 1),
  }
}

// Starts on a new piece. Its first area has no side that the search came from.
fn Search.start(edit self, first: Size) {
  @parts_without[first] = 0
  @visited_at[first] = @visits
  @path.push(Visit { area: first, lowest: @visits })
  @visits += 1
}

// Follows the next link from the end of the path, or goes back if there are no more.
fn Search.step(edit self) {
  end = @path.size - 1
  area = @path[end].area
  neighbor = @links[area].get(@path[end].next_link) else return @go_back()
  @path[end].next_link += 1
  if @district_of[neighbor] != @district_of[area] { return }
  if @visited_at[neighbor] is some(earlier) {
    @path[end].lowest = min(@path[end].lowest, earlier)
  } else {
    @visited_at[neighbor] = @visits
    @path.push(Visit { area: neighbor, lowest: @visits })
    @visits += 1
  }
}

fn Search.go_back(edit self) {
  finished = @path.remove(@path.size - 1)
  edit parent = @path.last() else return
  parent_visit = @visited_at[parent.area] else panic("the path has only visited areas")

  // With no link past the parent, what was found from here hangs on the parent alone.
  if finished.lowest >= parent_visit { @parts_without[parent.area] += 1 }
  parent.lowest = min(parent.lowest, finished.lowest)
}
