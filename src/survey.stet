// Measures a plan's districts and communities. Nothing here depends on the criteria.
import ./pieces { Pieces, is_connected, land_and_ferry_links, land_links, links_of }
import ./plan { Plan }
import ./region { Length, Population, Region }

pub type Subject = district(Size) | community(Size)

// All that the criteria and the exceptions may know about a subject.
pub type Facts = district(DistrictFacts) | community(CommunityFacts)

pub data DistrictFacts {
  area_count: Size,
  population: Population,
  shape: Shape,
  pieces_by_land: Size,
  pieces_with_ferries: Size,
  is_one_community: Bool,  // It has all of some community's areas, and no others.
}

pub data CommunityFacts { population: Population, district_count: Size }

// The lengths of the borders between a district's own areas, and with other districts. Coasts and
// the region's edge are in neither, since no plan chose them.
pub data Shape { inner: Length = 0, outer: Length = 0 }

pub type Survey {
  pub readonly districts: List<DistrictFacts>,
  pub readonly communities: List<CommunityFacts>,
  // The areas of each district.
  pub readonly members: List<List<Size>>,
  // For each community, how many of its areas are in each district that has any.
  pub readonly spreads: List<Map<Size, Int>>,
  pub readonly by_land: Pieces,
  pub readonly with_ferries: Pieces,
}

pub fn Survey.new(region: Region, plan: Plan) -> Survey {
  require plan.district_of.size == region.areas.size

  // The populations that are judged are the residents', and sum to the exact total.
  claim result.districts.size == plan.names.size
  claim result.districts.sum(facts => facts.population) == region.areas.sum(area => area.population)
  claim every district, facts in result.districts {
    facts.population == plan.residents(region, district)
  }

  // A district is one piece exactly if it's connected, by land or with ferries.
  claim every district, facts in result.districts {
    (facts.pieces_by_land <= 1) == is_connected(links_of(region, false), plan.district_of, district)
      and (facts.pieces_with_ferries <= 1)
        == is_connected(links_of(region, true), plan.district_of, district)
  }

  populations = plan.populations(region)
  members = list_members(plan)
  spreads = count_spreads(region, plan)
  by_land = Pieces.find(land_links(region), plan)
  with_ferries = Pieces.find(land_and_ferry_links(region), plan)
  districts = List.filled_by(plan.names.size, district => DistrictFacts {
    area_count: members[district].size,
    population: populations[district],
    shape: measure_shape(region, plan, members[district]),
    pieces_by_land: by_land.in_district[district].size,
    pieces_with_ferries: with_ferries.in_district[district].size,
    is_one_community: is_one_community(
      region,
      members[district][0],
      members[district].size,
      community => spreads[community][district],
    ),
  })

  communities = List.filled_by(spreads.size, community => CommunityFacts {
    population: region.communities[community].population,
    district_count: spreads[community].size,
  })

  Survey { districts, communities, members, spreads, by_land, with_ferries }
}

pub fn Survey.facts(self, subject: Subject) -> Facts {
  match subject {
    :district(number) => :district(@districts[number])
    :community(number) => :community(@communities[number])
  }
}

// Whether a district is exactly one community. `member` is any of its areas, and `held` says how
// many of a community's areas it has.
pub fn is_one_community(
  region: Region,
  member: Size,
  area_count: Size,
  held: fn(Size) -> Int,
) -> Bool {
  region.areas[member].communities.any(
    community => region.communities[community].area_count == area_count
      and held(community) == area_count
  )
}

fn list_members(plan: Plan) -> List<List<Size>> {
  var members = List.filled(plan.names.size, List<Size>())
  for area, district in plan.district_of { members[district].push(area) }
  members
}

fn count_spreads(region: Region, plan: Plan) -> List<Map<Size, Int>> {
  var spreads = List.filled(region.communities.size, Map<Size, Int>())
  for area, district in plan.district_of {
    for community in region.areas[area].communities { spreads[community].increment(district) }
  }

  spreads
}

fn measure_shape(region: Region, plan: Plan, members: [Size]) -> Shape {
  var shape = Shape {}
  for area in members {
    for border in region.borders[area] {
      if plan.district_of[border.neighbor] != plan.district_of[area] {
        shape.outer += border.length
      } else if area < border.neighbor {  // An inner border is met from both sides.
        shape.inner += border.length
      }
    }
  }

  shape
}
