part of pieces

// Whether all the area's neighbors in its district have its label.
spec fn has_spread(found: [Size?], area: Int, links: Links, plan: Plan) -> Bool {
  0 <= area < links.size and every neighbor in links[area] {
    if plan.district_of.get(neighbor) == plan.district_of.get(area) {
      found.get(neighbor) == found.get(area)
    }
  }
}

// Whether no piece that has been found can be split without cutting a link.
spec fn are_whole(found: [Size?], links: Links, plan: Plan) -> Bool {
  found.size == plan.district_of.size and every part_of: List<Size> {
    every area, label in found {
      if label is some(piece)
          and cuts_no_link(part_of, links, plan.district_of, plan.district_of[area]) {
        part_of.get(area) == part_of.get(piece)
      }
    }
  }
}

// Whether only areas of the first one's piece have been labeled since the start, or are waiting.
spec fn is_flooding(
  found: [Size?],
  start: [Size?],
  waiting: [Size],
  first: Size,
  links: Links,
  plan: Plan,
) -> Bool {
  found.size == start.size
    and are_whole(found, links, plan)
    and first < found.size
    and found[first] == first
    and (every area, label in found {
      label == start[area]
        or start[area] is none
          and label == first
          and plan.district_of[area] == plan.district_of[first]
    })
    and every area in waiting { area < found.size and found[area] != start[area] }
}

// A district is in one piece exactly if it's connected.
pub proof fn one_piece_is_connected(
  pieces: Pieces,
  links: Links,
  district_of: [Size],
  district: Size,
) {
  require pieces.describes(links, district_of), district < pieces.in_district.size

  claim (pieces.in_district[district].size <= 1) == is_connected(links, district_of, district)
  claim if district_of.has(district) { pieces.in_district[district].size >= 1 }

  // The pieces are themselves a split that cuts no link, so a connected district has only one.
  prove cuts_no_link(pieces.piece_of, links, district_of, district)
}

// A move doesn't change whether any third district is connected.
pub proof fn others_stay_as_connected(
  links: Links,
  district_of: [Size],
  area: Size,
  to: Size,
  district: Int,
) {
  spec after = district_of.with_item_at(area, to)

  require area < district_of.size, district != to, district != district_of[area]

  claim is_connected(links, after, district) == is_connected(links, district_of, district)
}

// An area that has a link to each of a district's pieces connects it.
pub proof fn joins_every_piece(
  pieces: Pieces,
  links: Links,
  district_of: [Size],
  area: Size,
  to: Size,
) {
  spec after = district_of.with_item_at(area, to)

  require pieces.describes(links, district_of),
    area < district_of.size,
    to < pieces.in_district.size
  require every piece in pieces.in_district[to] {
    any neighbor in links[area] {
      district_of.get(neighbor) == to and pieces.piece_of.get(neighbor) == piece
    }
  }

  claim is_connected(links, after, to)

  prove every part_of: List<Size> {
    every other, district in after {
      if cuts_no_link(part_of, links, after, to) and district == to {
        part_of.get(other) == part_of.get(area)
      }
    }
  } by {
    prove cuts_no_link(part_of, links, district_of, to)
  }
}

// A district of two pieces is connected once it loses an area that was a piece by itself.
pub proof fn leaves_one_piece(
  pieces: Pieces,
  links: Links,
  district_of: [Size],
  area: Size,
  to: Size,
) {
  spec after = district_of.with_item_at(area, to)
  spec from = district_of[area]

  require pieces.describes(links, district_of),
    are_mutual(links),
    is_alone(area, links, district_of)
  require from != to, pieces.in_district[from].size <= 2

  claim is_connected(links, after, from)

  // Splitting the area off cuts no link, so no other area is in its piece.
  apart = pieces.piece_of.map(_ => Size(0)).with_item_at(area, 1)
  prove cuts_no_link(apart, links, district_of, from)
  prove every part_of: List<Size> {
    if cuts_no_link(part_of, links, after, from) { cuts_no_link(part_of, links, district_of, from) }
  }
}
