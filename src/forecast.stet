// Works out what moving one area would do to a plan's measures. It looks only at that area's
// neighbors, so trying every transfer costs about as much as one survey.
import ./joints { Joints }
import ./pieces { Links, Pieces, land_and_ferry_links, land_links }
import ./plan { Plan }
import ./region { Length, Region }
import ./survey { CommunityFacts, DistrictFacts, Facts, Shape, Subject, Survey, is_one_community }

pub data Transfer { area: Size, to: Size }

// What a subject's facts would become.
pub data Change { subject: Subject, facts: Facts }

pub type Forecast {
  region: read Region,
  plan: read Plan,
  survey: read Survey,
  by_land: Joints,
  with_ferries: Joints,
}

pub fn Forecast.new(region: Region, plan: Plan, survey: Survey) -> Forecast {
  require plan.district_of.size == region.areas.size

  by_land = Joints.new(land_links(region), plan)
  with_ferries = Joints.new(land_and_ferry_links(region), plan)
  Forecast { region, plan, survey, by_land, with_ferries }
}

// Every move of an area to a district that it has a border or a ferry with, unless that would leave
// its own district empty.
pub fn Forecast.transfers(self) -> List<Transfer> {
  var transfers = List<Transfer>()
  for area, from in @plan.district_of {
    if @survey.districts[from].area_count == 1 { continue }
    for to in Set.of(@with_ferries.links[area].map(neighbor => @plan.district_of[neighbor])) {
      if to != from { transfers.push(Transfer { area, to }) }
    }
  }

  transfers
}

// Only the two districts and the area's own communities can change.
pub fn Forecast.changes(self, transfer: Transfer) -> List<Change> {
  from = @plan.district_of[transfer.area]
  var changes: List<Change> = [
    Change { subject: :district(from), facts: :district(@without(transfer.area)) },
    Change { subject: :district(transfer.to), facts: :district(@enlarged(transfer)) },
  ]

  for community in @region.areas[transfer.area].communities {
    spread = @survey.spreads[community]
    var district_count = spread.size
    if not spread.has(transfer.to) { district_count += 1 }
    if spread[from] == 1 { district_count -= 1 }
    facts = CommunityFacts { ..@survey.communities[community], district_count }
    changes.push(Change { subject: :community(community), facts: :community(facts) })
  }

  changes
}

// The area's district, once the area has left it.
fn Forecast.without(self, area: Size) -> DistrictFacts {
  district = @plan.district_of[area]
  before = @survey.districts[district]
  (inside, outside) = @borders_of(area, district)
  leaving = @region.areas[area]
  member = @survey.members[district].first_where(each => each != area)
    else panic("a transfer doesn't empty a district")

  DistrictFacts {
    area_count: before.area_count - 1,
    population: before.population - leaving.population,
    shape: Shape {
      inner: before.shape.inner - inside,
      outer: before.shape.outer - outside + inside,
    },
    pieces_by_land: before.pieces_by_land - 1 + @by_land.parts_without[area],
    pieces_with_ferries: before.pieces_with_ferries - 1 + @with_ferries.parts_without[area],
    is_one_community: is_one_community(
      @region,
      member,
      before.area_count - 1,
      community => @survey.spreads[community][district]
        - leaving.communities.count(each => each == community),
    ),
  }
}

// The district that the area goes to, once it's there.
fn Forecast.enlarged(self, transfer: Transfer) -> DistrictFacts {
  before = @survey.districts[transfer.to]
  (inside, outside) = @borders_of(transfer.area, transfer.to)
  touched_by_land = count_touched(@by_land.links, transfer, @plan, @survey.by_land)
  touched_with_ferries = count_touched(@with_ferries.links, transfer, @plan, @survey.with_ferries)
  DistrictFacts {
    area_count: before.area_count + 1,
    population: before.population + @region.areas[transfer.area].population,
    shape: Shape {
      inner: before.shape.inner + inside,
      outer: before.shape.outer - inside + outside,
    },
    pieces_by_land: before.pieces_by_land + 1 - touched_by_land,
    pieces_with_ferries: before.pieces_with_ferries + 1 - touched_with_ferries,
    is_one_community: is_one_community(
      @region,
      transfer.area,
      before.area_count + 1,
      community => (@survey.spreads[community].get(transfer.to) else 0) + 1,
    ),
  }
}

// The length of an area's borders with the district's areas, and with all others.
fn Forecast.borders_of(self, area: Size, district: Size) -> (Length, Length) {
  borders = @region.borders[area]
  inside = borders.sum(border => if @plan.district_of[border.neighbor] == district {
    border.length
  } else {
    0
  })

  (inside, borders.sum(border => border.length) - inside)
}

// How many of the receiving district's pieces the area would join into one.
fn count_touched(links: Links, transfer: Transfer, plan: Plan, pieces: Pieces) -> Size {
  neighbors = links[transfer.area].filter(neighbor => plan.district_of[neighbor] == transfer.to)
  Set.of(neighbors.map(neighbor => pieces.piece_of[neighbor])).size
}
