// What each measure of a plan means. Only claims use these definitions, and they share no code with
// the survey or the forecast that they check.
import ./pieces { is_connected, links_of }
import ./plan { Plan }
import ./region { Border, Region, length_with }

part proofs/layout

// A region, with each of its areas in one district.
pub spec data Layout { region: Region, district_of: List<Size>, district_count: Size }

pub spec fn Layout.of_plan(region: Region, plan: Plan) -> Layout {
  Layout { region, district_of: plan.district_of, district_count: plan.names.size }
}

// The layout that a transfer really gives.
pub spec fn Layout.moved(self, area: Size, to: Size) -> Layout {
  if area >= @district_of.size { return self }
  Layout { ..self, district_of: @district_of.with_item_at(area, to) }
}

// Whether this takes one of the region's areas to another of its districts.
pub spec fn Layout.is_move(self, area: Size, to: Size) -> Bool {
  @is_complete() and area < @district_of.size and to < @district_count and @district_of[area] != to
}

pub spec fn Layout.is_complete(self) -> Bool {
  @district_of.size == @region.areas.size
    and every district in @district_of { district < @district_count }
}

pub spec fn Layout.areas(self) -> [Int] { range_list(0, @region.areas.size) }

pub spec fn Layout.is_in(self, area: Int, district: Int) -> Bool {
  @district_of.get(area) == district
}

pub spec fn Layout.belongs_to(self, area: Int, community: Size) -> Bool {
  @region.areas.get(area) is some(found) and found.communities.has(community)
}

pub spec fn Layout.area_count(self, district: Int) -> Int {
  @areas().count(area => @is_in(area, district))
}

pub spec fn Layout.residents(self, district: Int) -> Int {
  @areas().sum(area => if @is_in(area, district) { @region.areas[area].population } else { 0 })
}

pub spec fn Layout.connects(self, district: Int, with_ferries: Bool) -> Bool {
  is_connected(links_of(@region, with_ferries), @district_of, district)
}

// The length of the borders between the district's own areas.
pub spec fn Layout.inner_length(self, district: Int) -> Int {
  @areas().sum(area => if @is_in(area, district) { @length_onward(area, district) } else { 0 })
}

// The length of the district's borders with others.
pub spec fn Layout.outer_length(self, district: Int) -> Int {
  @areas().sum(area => if @is_in(area, district) { @length_outside(area, district) } else { 0 })
}

// The length of an area's borders with the district's later areas, which counts each border once.
pub spec fn Layout.length_onward(self, area: Int, district: Int) -> Int {
  @borders(area).sum(border => if border.neighbor > area and @is_in(border.neighbor, district) {
    border.length
  } else {
    0
  })
}

pub spec fn Layout.length_inside(self, area: Int, district: Int) -> Int {
  @borders(area).sum(border => if @is_in(border.neighbor, district) { border.length } else { 0 })
}

pub spec fn Layout.length_outside(self, area: Int, district: Int) -> Int {
  @borders(area).sum(border => if @is_in(border.neighbor, district) { 0 } else { border.length })
}

pub spec fn Layout.borders(self, area: Int) -> [Border] {
  if 0 <= area < @region.borders.size { @region.borders[area] } else { [] }
}

pub spec fn Layout.people_of(self, community: Size) -> Int {
  @region.areas.sum(area => if area.communities.has(community) { area.population } else { 0 })
}

// How many of the community's areas are in the district.
pub spec fn Layout.held(self, community: Size, district: Int) -> Int {
  @areas().count(area => @is_in(area, district) and @belongs_to(area, community))
}

// How many districts have some of the community.
pub spec fn Layout.spread(self, community: Size) -> Int {
  range_list(0, @district_count).count(district => @held(community, district) > 0)
}

// Whether the district has all of some community's areas, and no others.
pub spec fn Layout.is_one_community(self, district: Int) -> Bool {
  any community in 0..@region.communities.size { @coincide(community, district) }
}

pub spec fn Layout.coincide(self, community: Size, district: Int) -> Bool {
  every area in 0..@region.areas.size { @is_in(area, district) == @belongs_to(area, community) }
}
