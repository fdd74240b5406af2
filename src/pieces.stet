// Finds the connected pieces of each district.
import ./plan { Plan }
import ./region { Region, meets }

part proofs/pieces

// For each area, the areas that are one step from it.
pub type Links = List<List<Size>>

// A step crosses a border, or takes a ferry if those count. A corner is neither.
pub spec fn links_of(region: Region, with_ferries: Bool) -> Links {
  opaque

  claim result.size == region.areas.size and are_mutual(result)
  claim every area, neighbors in result {
    every other: Size {
      neighbors.has(other)
        == (meets(region.borders[area], other) or with_ferries and region.ferries[area].has(other))
    }
  }

  range_list(0, region.areas.size).map(area => {
    by_land = region.borders[area].map(border => border.neighbor)
    if with_ferries { by_land + region.ferries[area] } else { by_land }
  })
}

// Whether each link is listed from both of its ends.
pub spec fn are_mutual(links: Links) -> Bool {
  every area, neighbors in links {
    every neighbor in neighbors { neighbor < links.size and links[neighbor].has(area) }
  }
}

pub fn land_links(region: Region) -> Links {
  claim result == links_of(region, false)

  region.borders.map(borders => borders.map(border => border.neighbor))
}

pub fn land_and_ferry_links(region: Region) -> Links {
  claim result == links_of(region, true)

  var links = land_links(region)
  for area, ferries in region.ferries { links[area].extend(ferries) }
  links
}

// However the district's areas are split into parts, a link runs from one part to another.
pub spec fn is_connected(links: Links, district_of: [Size], district: Int) -> Bool {
  opaque
  every part_of: List<Size> {
    if cuts_no_link(part_of, links, district_of, district) {
      is_one_part(part_of, district_of, district)
    }
  }
}

// Whether each link inside the district has both ends in the same part.
pub spec fn cuts_no_link(
  part_of: [Size],
  links: Links,
  district_of: [Size],
  district: Int,
) -> Bool {
  every area, neighbors in links {
    every neighbor in neighbors {
      if district_of.get(area) == district and district_of.get(neighbor) == district {
        part_of.get(area) == part_of.get(neighbor)
      }
    }
  }
}

pub spec fn is_one_part(part_of: [Size], district_of: [Size], district: Int) -> Bool {
  every a, home_of_a in district_of {
    every b, home_of_b in district_of {
      if home_of_a == district and home_of_b == district { part_of.get(a) == part_of.get(b) }
    }
  }
}

// Whether the area has no link to another of its own district.
pub spec fn is_alone(area: Int, links: Links, district_of: [Size]) -> Bool {
  0 <= area < links.size and every neighbor in links[area] {
    neighbor == area or district_of.get(neighbor) != district_of.get(area)
  }
}

// A piece is known by its first area.
pub data Pieces {
  piece_of: List<Size>,           // for each area
  in_district: List<List<Size>>,  // for each district
}

// Whether these are exactly the plan's pieces.
pub spec fn Pieces.describes(self, links: Links, district_of: [Size]) -> Bool {
  @piece_of.size == district_of.size == links.size
    // Each district lists its own pieces, once each.
    and (every area, district in district_of {
      district < @in_district.size and @in_district[district].has(@piece_of[area])
    })
    and (every district, pieces in @in_district {
      pieces.all_distinct(piece => piece) and every piece in pieces {
        district_of.get(piece) == district and @piece_of.get(piece) == piece
      }
    })
    // No link joins two pieces, and no piece can be split without cutting a link.
    and (every district in 0..@in_district.size {
      cuts_no_link(@piece_of, links, district_of, district)
    })
    and every part_of: List<Size> {
      every area, district in district_of {
        if cuts_no_link(part_of, links, district_of, district) {
          part_of.get(area) == part_of.get(@piece_of[area])
        }
      }
    }
}

pub fn Pieces.find(links: Links, plan: Plan) -> Pieces {
  require links.size == plan.district_of.size
  proved require are_mutual(links)

  claim result.in_district.size == plan.names.size and result.describes(links, plan.district_of)

  var found = List<Size?>.filled(links.size, none)
  var in_district = List.filled(plan.names.size, List<Size>())
  for first, district in plan.district_of {
    invariant every area, label in found {
      if label is some(piece) { in_district[plan.district_of[area]].has(piece) }
    }

    invariant every home, pieces in in_district {
      every piece in pieces {
        piece < first and plan.district_of[piece] == home and found[piece] == piece
      }
    }

    invariant every area, label in found { label is none or has_spread(found, area, links, plan) }
    invariant are_whole(found, links, plan)

    if found[first] is none {
      in_district[district].push(first)
      flood(edit found, first, links, plan)
    }
  }

  Pieces { piece_of: found.map(piece => piece else panic("every area is flooded")), in_district }
}

// Labels `first`, and all that it reaches within its district, as one piece.
fn flood(edit found: List<Size?>, first: Size, links: Links, plan: Plan) {
  require found.size == links.size == plan.district_of.size, first < found.size
  proved require found[first] is none and are_mutual(links) and are_whole(found, links, plan)
  proved require every area, label in found {
    label is none or has_spread(found, area, links, plan)
  }

  claim found.size == links.size and found[first] == first
  claim every area, label in found {
    label == (old found)[area]
      or (old found)[area] is none
        and label == first
        and plan.district_of[area] == plan.district_of[first]
  }

  claim every area, label in found { label is none or has_spread(found, area, links, plan) }
  claim are_whole(found, links, plan)

  var waiting: List<Size> = [first]
  found[first] = first
  while waiting.pop() is some(area) {
    invariant is_flooding(found, old found, waiting, first, links, plan)
    invariant every each, label in found {
      label == (old found)[each] or waiting.has(each) or has_spread(found, each, links, plan)
    }

    for at, neighbor in links[area] {
      invariant is_flooding(found, old found, waiting, first, links, plan) and found[area] == first
      invariant every each, label in found {
        label == (old found)[each]
          or each == area
          or waiting.has(each)
          or has_spread(found, each, links, plan)
      }

      invariant every done in 0..at {
        plan.district_of[links[area][done]] != plan.district_of[first]
          or found[links[area][done]] == first
      }

      prove plan.district_of[neighbor] != plan.district_of[first] or (old found)[neighbor] is none
      if found[neighbor] is none and plan.district_of[neighbor] == plan.district_of[first] {
        found[neighbor] = first
        waiting.push(neighbor)
      }
    }
  }
}
