// Finds the connected pieces of each district.
import ./plan { Plan }
import ./region { Region }

// For each area, the areas that are one step from it.
pub type Links = List<List<Size>>

pub fn land_links(region: Region) -> Links {
  claim result.size == region.borders.size
  claim every area, neighbors in result {
    every neighbor in neighbors {
      any border in region.borders[area] { border.neighbor == neighbor }
    }
  }

  region.borders.map(borders => borders.map(border => border.neighbor))
}

pub fn land_and_ferry_links(region: Region) -> Links {
  var links = land_links(region)
  for area, ferries in region.ferries { links[area].extend(ferries) }
  links
}

// A piece is known by its first area.
pub data Pieces {
  piece_of: List<Size>,           // for each area
  in_district: List<List<Size>>,  // for each district
}

// Whether no link inside a district runs between the group and the other areas.
pub spec fn is_cut_off(group: Set<Size>, links: Links, plan: Plan) -> Bool {
  every area, neighbors in links {
    every neighbor in neighbors {
      if plan.district_of.get(area) == plan.district_of.get(neighbor) {
        group.has(area) == group.has(neighbor)
      }
    }
  }
}

// Whether the group has either all of the district's areas or none of them.
pub spec fn is_all_or_none(group: Set<Size>, plan: Plan, district: Int) -> Bool {
  every a, home_of_a in plan.district_of {
    every b, home_of_b in plan.district_of {
      if home_of_a == district and home_of_b == district { group.has(a) == group.has(b) }
    }
  }
}

pub fn Pieces.find(links: Links, plan: Plan) -> Pieces {
  require links.size == plan.district_of.size

  // However a district of one piece is parted in two, a link runs between the parts.
  claim result.in_district.size == plan.names.size
  claim every group: Set<Size> {
    every district, pieces in result.in_district {
      if pieces.size <= 1 and is_cut_off(group, links, plan) {
        is_all_or_none(group, plan, district)
      }
    }
  }

  var found = List<Size?>.filled(links.size, none)
  var in_district = List.filled(plan.names.size, List<Size>())
  for first, district in plan.district_of {
    invariant found.size == links.size and in_district.size == plan.names.size
    invariant every area in 0..first { found[area] is not none }
    invariant every area, label in found {
      if label is some(piece) { in_district[plan.district_of[area]].has(piece) }
    }

    invariant every group: Set<Size> {
      if is_cut_off(group, links, plan) { keeps_pieces_whole(group, found) }
    }

    if found[first] is none {
      in_district[district].push(first)
      flood(edit found, first, links, plan)
    }
  }

  Pieces { piece_of: found.map(piece => piece else panic("every area is flooded")), in_district }
}

spec fn keeps_pieces_whole(group: Set<Size>, found: [Size?]) -> Bool {
  every area, label in found {
    if label is some(piece) { group.has(area) == group.has(piece) }
  }
}

// Labels `first`, and all that it reaches within its district, as one piece.
fn flood(edit found: List<Size?>, first: Size, links: Links, plan: Plan) {
  require found.size == links.size == plan.district_of.size, first < found.size

  claim found.size == links.size and found[first] == first
  claim every area, label in found {
    label == (old found)[area]
      or label == first and plan.district_of[area] == plan.district_of[first]
  }

  claim every group: Set<Size> {
    if is_cut_off(group, links, plan) and keeps_pieces_whole(group, old found) {
      keeps_pieces_whole(group, found)
    }
  }

  var waiting: List<Size> = [first]
  found[first] = first
  while waiting.pop() is some(area) {
    invariant every each in waiting {
      each < found.size
        and found[each] == first
        and plan.district_of[each] == plan.district_of[first]
    }

    for neighbor in links[area] {
      if found[neighbor] is none and plan.district_of[neighbor] == plan.district_of[first] {
        found[neighbor] = first
        waiting.push(neighbor)
      }
    }
  }
}
