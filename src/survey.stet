// Measures a plan's districts and communities. Nothing here depends on the criteria.
import ./layout { Layout, counts_show_one_community }
import ./pieces { Pieces, land_and_ferry_links, land_links, links_of, one_piece_is_connected }
import ./plan { Plan }
import ./region { Length, Population, Region }

part proofs/survey

pub type Subject = district(Size) | community(Size)

pub spec fn Subject.exists_in(self, layout: Layout) -> Bool {
  match self {
    :district(number) => number < layout.district_count
    :community(number) => number < layout.region.communities.size
  }
}

// All that the criteria and the exceptions may know about a subject.
pub type Facts = district(DistrictFacts) | community(CommunityFacts)

pub data DistrictFacts {
  area_count: Size,
  population: Population,
  shape: Shape,
  pieces_by_land: Size,
  pieces_with_ferries: Size,
  is_one_community: Bool,  // It has all of some community's areas, and no others.
}

pub data CommunityFacts { population: Population, district_count: Size }

// The lengths of the borders between a district's own areas, and with other districts. Coasts and
// the region's edge are in neither, since no plan chose them.
pub data Shape { inner: Length = 0, outer: Length = 0 }

pub type Survey {
  pub readonly districts: List<DistrictFacts>,
  pub readonly communities: List<CommunityFacts>,
  // The areas of each district.
  pub readonly members: List<List<Size>>,
  // For each community, how many of its areas are in each district that has any.
  pub readonly spreads: List<Map<Size, Int>>,
  pub readonly by_land: Pieces,
  pub readonly with_ferries: Pieces,
}

pub spec fn Survey.describes(self, layout: Layout) -> Bool {
  layout.is_complete()
    and @districts.size == @members.size == layout.district_count
    and @by_land.in_district.size == @with_ferries.in_district.size == layout.district_count
    and @communities.size == layout.region.communities.size
    and (every district, facts in @districts { facts.describes(layout, district) })
    and (every community, facts in @communities { facts.describes(layout, community) })
    and (every district, facts in @districts {
      facts.pieces_by_land == @by_land.in_district[district].size
        and facts.pieces_with_ferries == @with_ferries.in_district[district].size
    })
    and are_members(@members, layout.district_of)
    and are_spreads(@spreads, layout)
    and @by_land.describes(links_of(layout.region, false), layout.district_of)
    and @with_ferries.describes(links_of(layout.region, true), layout.district_of)
}

pub spec fn Facts.describes(self, layout: Layout, subject: Subject) -> Bool {
  match subject {
    :district(number) => self is :district(facts) and facts.describes(layout, number)
    :community(number) => self is :community(facts) and facts.describes(layout, number)
  }
}

pub spec fn Facts.never_flatters(self, layout: Layout, subject: Subject) -> Bool {
  match subject {
    :district(number) => self is :district(facts) and facts.never_flatters(layout, number)
    :community(number) => self is :community(facts) and facts.describes(layout, number)
  }
}

pub spec fn DistrictFacts.describes(self, layout: Layout, district: Int) -> Bool {
  @never_flatters(layout, district)
    and (if layout.connects(district, false) { @pieces_by_land == 1 })
    and if layout.connects(district, true) { @pieces_with_ferries == 1 }
}

// Whether the facts are true, except that they may count a connected district as several pieces.
pub spec fn DistrictFacts.never_flatters(self, layout: Layout, district: Int) -> Bool {
  @area_count == layout.area_count(district)
    and @population == layout.residents(district)
    and @shape.inner == layout.inner_length(district)
    and @shape.outer == layout.outer_length(district)
    and @is_one_community == layout.is_one_community(district)
    and (if @pieces_by_land <= 1 { layout.connects(district, false) })
    and if @pieces_with_ferries <= 1 { layout.connects(district, true) }
}

pub spec fn CommunityFacts.describes(self, layout: Layout, community: Size) -> Bool {
  @population == layout.people_of(community) and @district_count == layout.spread(community)
}

pub spec fn are_members(members: [List<Size>], district_of: [Size]) -> Bool {
  every district, areas in members {
    areas.size == range_list(0, district_of.size).count(area => district_of.get(area) == district)
      and every area in areas { district_of.get(area) == district }
  }
}

pub spec fn are_spreads(spreads: [Map<Size, Int>], layout: Layout) -> Bool {
  spreads.size == layout.region.communities.size and every community, spread in spreads {
    every district: Size {
      is_tally(spread.get(district), layout.held(community, district))
    }
  }
}

// A spread leaves out the districts that have none of the community.
pub spec fn is_tally(entry: Int?, count: Int) -> Bool {
  if count == 0 { entry is none } else { entry == count }
}

pub fn Survey.new(region: Region, plan: Plan) -> Survey {
  require plan.district_of.size == region.areas.size

  // The populations that are judged sum to the exact total, and every measure is true.
  claim result.districts.sum(facts => facts.population) == region.areas.sum(area => area.population)
  claim result.describes(Layout.of_plan(region, plan))

  populations = plan.populations(region)
  members = list_members(plan)
  spreads = count_spreads(region, plan)
  by_land = Pieces.find(land_links(region), plan)
  with_ferries = Pieces.find(land_and_ferry_links(region), plan)
  districts = List.filled_by(plan.names.size, district => DistrictFacts {
    area_count: members[district].size,
    population: populations[district],
    shape: measure_shape(region, plan, district, members[district]),
    pieces_by_land: by_land.in_district[district].size,
    pieces_with_ferries: with_ferries.in_district[district].size,
    is_one_community: is_a_community(
      region,
      plan,
      spreads,
      members[district][0],
      members[district].size,
    ),
  })

  communities = List.filled_by(spreads.size, community => CommunityFacts {
    population: region.communities[community].population,
    district_count: spreads[community].size,
  })

  spec layout = Layout.of_plan(region, plan)
  prove every community, facts in communities { facts.describes(layout, community) } by {
    spread_is_size(layout, spreads, community)
  }

  prove every district, facts in districts { facts.describes(layout, district) } by {
    one_piece_is_connected(by_land, links_of(region, false), plan.district_of, district)
    one_piece_is_connected(with_ferries, links_of(region, true), plan.district_of, district)
  }

  Survey { districts, communities, members, spreads, by_land, with_ferries }
}

pub fn Survey.facts(self, subject: Subject) -> Facts {
  claim every layout: Layout {
    if @describes(layout) {
      subject.exists_in(layout) and result.describes(layout, subject)
    }
  }

  match subject {
    :district(number) => :district(@districts[number])
    :community(number) => :community(@communities[number])
  }
}

// Whether a district is exactly one community. `member` is any of its areas, and `held` says how
// many of a community's areas it has.
pub fn is_one_community(
  region: Region,
  member: Size,
  area_count: Size,
  held: fn(Size) -> Int,
) -> Bool {
  region.areas[member].communities.any(
    community => region.communities[community].area_count == area_count
      and held(community) == area_count
  )
}

// The same, for the member's district as it stands.
fn is_a_community(
  region: Region,
  plan: Plan,
  spreads: [Map<Size, Int>],
  member: Size,
  area_count: Size,
) -> Bool {
  spec layout = Layout.of_plan(region, plan)
  proved require layout.is_complete() and are_spreads(spreads, layout)
  proved require plan.district_of.get(member) is some(home)
    and area_count == layout.area_count(home)

  claim result == layout.is_one_community(plan.district_of[member])

  district = plan.district_of[member]
  proof counts_show_one_community(layout, district, member)
  is_one_community(region, member, area_count, community => spreads[community][district])
}

fn list_members(plan: Plan) -> List<List<Size>> {
  claim result.size == plan.names.size and are_members(result, plan.district_of)
  claim every district, areas in result { areas == areas_in(plan.district_of, district) }

  var members = List.filled(plan.names.size, List<Size>())
  for area, district in plan.district_of {
    invariant members.size == plan.names.size and every number, areas in members {
      areas == range_list(0, area).filter(each => plan.district_of.get(each) == number)
    }

    members[district].push(area)
  }

  members
}

fn count_spreads(region: Region, plan: Plan) -> List<Map<Size, Int>> {
  proved require plan.district_of.size == region.areas.size

  spec layout = Layout.of_plan(region, plan)

  claim are_spreads(result, layout)

  var spreads = List.filled(region.communities.size, Map<Size, Int>())
  for area, district in plan.district_of {
    invariant spreads.size == region.communities.size and every number, spread in spreads {
      every other: Size {
        is_tally(spread.get(other), held_before(layout, number, other, area))
      }
    }

    for at, community in region.areas[area].communities {
      spec done = region.areas[area].communities[..at]

      invariant spreads.size == region.communities.size and every number, spread in spreads {
        every other: Size {
          is_tally(
            spread.get(other),
            held_before(layout, number, other, area) + Int(other == district and done.has(number)),
          )
        }
      }

      spreads[community].increment(district)
    }
  }

  spreads
}

fn measure_shape(region: Region, plan: Plan, district: Size, members: [Size]) -> Shape {
  proved require plan.district_of.size == region.areas.size
  proved require members == areas_in(plan.district_of, district)

  spec layout = Layout.of_plan(region, plan)

  claim result.inner == layout.inner_length(district)
  claim result.outer == layout.outer_length(district)

  var shape = Shape {}
  for at, area in members {
    invariant shape.inner == members[..at].sum(each => layout.length_onward(each, district))
    invariant shape.outer == members[..at].sum(each => layout.length_outside(each, district))

    for border in region.borders[area] {
      if plan.district_of[border.neighbor] != district {
        shape.outer += border.length
      } else if area < border.neighbor {  // An inner border is met from both sides.
        shape.inner += border.length
      }
    }
  }

  shape
}
