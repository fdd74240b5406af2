// Works out what moving one area would do to a plan's measures. It looks only at that area's
// neighbors, so trying every transfer costs about as much as one survey.
import ./joints { Joints }
import ./layout {
  Layout, counts_show_one_community, move_shifts_borders, move_shifts_community, move_shifts_people,
  move_shifts_spread,
}
import ./pieces {
  Links, Pieces, are_mutual, is_connected, joins_every_piece, land_and_ferry_links, land_links,
  leaves_one_piece, links_of, one_piece_is_connected,
}
import ./plan { Plan }
import ./region { Length, Region }
import ./survey {
  CommunityFacts, DistrictFacts, Facts, Shape, Subject, Survey, is_one_community, spread_is_size,
}

part proofs/forecast

pub data Transfer { area: Size, to: Size }

// Whether the area has a border or a ferry with its new district, and leaves others in its old one.
pub spec fn Transfer.is_possible(self, layout: Layout) -> Bool {
  layout.is_move(@area, @to)
    and layout.area_count(layout.district_of[@area]) > 1
    and any neighbor in links_of(layout.region, true)[@area] { layout.is_in(neighbor, @to) }
}

pub spec fn Transfer.affects(self, subject: Subject, layout: Layout) -> Bool {
  match subject {
    :district(number) => number == @to or layout.is_in(@area, number)
    :community(number) => layout.belongs_to(@area, number)
  }
}

// What a subject's facts would become.
pub data Change { subject: Subject, facts: Facts }

// Whether the changes are never better than what the move really gives, and leave nothing out.
pub spec fn foretell(changes: [Change], transfer: Transfer, layout: Layout) -> Bool {
  (every change in changes {
    change.facts.never_flatters(layout.moved(transfer.area, transfer.to), change.subject)
  })
    and every subject: Subject {
      if transfer.affects(subject, layout) {
        any change in changes { change.subject == subject }
      }
    }
}

pub type Forecast {
  region: read Region,
  plan: read Plan,
  survey: read Survey,
  by_land: Joints,
  with_ferries: Joints,
}
  claim @survey.describes(Layout.of_plan(@region, @plan))
  claim @by_land.links == links_of(@region, false) and @by_land.describes(@plan.district_of)
  claim @with_ferries.links == links_of(@region, true)
    and @with_ferries.describes(@plan.district_of)

pub spec fn Forecast.layout(self) -> Layout { Layout.of_plan(@region, @plan) }

pub fn Forecast.new(region: Region, plan: Plan, survey: Survey) -> Forecast {
  proved require survey.describes(Layout.of_plan(region, plan))

  claim identical(result.layout(), Layout.of_plan(region, plan))

  by_land = Joints.new(land_links(region), plan)
  with_ferries = Joints.new(land_and_ferry_links(region), plan)
  Forecast { region, plan, survey, by_land, with_ferries }
}

// Every move of an area to a district that it has a border or a ferry with, unless that would leave
// its own district empty.
pub fn Forecast.transfers(self) -> List<Transfer> {
  claim every transfer in result { transfer.is_possible(@layout()) }

  var transfers = List<Transfer>()
  for area, from in @plan.district_of {
    if @survey.districts[from].area_count == 1 { continue }
    prove @layout().is_in(@layout().areas()[area], from)
    prove @layout().area_count(from) > 1
    for to in Set.of(@with_ferries.links[area].map(neighbor => @plan.district_of[neighbor])) {
      prove any neighbor in @with_ferries.links[area] { @layout().is_in(neighbor, to) }
      if to != from { transfers.push(Transfer { area, to }) }
    }
  }

  transfers
}

// Only the two districts and the area's own communities can change.
pub fn Forecast.changes(self, transfer: Transfer) -> List<Change> {
  proved require @layout().is_move(transfer.area, transfer.to)

  claim foretell(result, transfer, @layout())

  from = @plan.district_of[transfer.area]
  var changes: List<Change> = [
    Change { subject: :district(from), facts: :district(@without(transfer)) },
    Change { subject: :district(transfer.to), facts: :district(@enlarged(transfer)) },
  ]

  for community in @region.areas[transfer.area].communities {
    facts = @respread(transfer, community)
    changes.push(Change { subject: :community(community), facts: :community(facts) })
  }

  changes
}

// One of the area's communities, once the area has moved.
fn Forecast.respread(self, transfer: Transfer, community: Size) -> CommunityFacts {
  proved require @layout().is_move(transfer.area, transfer.to)
  proved require @layout().belongs_to(transfer.area, community)

  claim result.describes(@layout().moved(transfer.area, transfer.to), community)

  proof move_shifts_spread(@layout(), transfer.area, transfer.to, community)
  spread = @survey.spreads[community]
  prove spread.size == @layout().spread(community) by {
    spread_is_size(@layout(), @survey.spreads, community)
  }

  var district_count = spread.size
  if not spread.has(transfer.to) { district_count += 1 }
  if spread[@plan.district_of[transfer.area]] == 1 { district_count -= 1 }
  CommunityFacts { ..@survey.communities[community], district_count }
}

// The area's district, once the area has left it.
fn Forecast.without(self, transfer: Transfer) -> DistrictFacts {
  spec after = @layout().moved(transfer.area, transfer.to)
  proved require @layout().is_move(transfer.area, transfer.to)

  claim result.never_flatters(after, @plan.district_of[transfer.area])

  area = transfer.area
  district = @plan.district_of[area]
  before = @survey.districts[district]
  (inside, outside) = @borders_of(area, district)
  leaving = @region.areas[area]
  member = @survey.members[district].first_where(each => each != area)
    else panic("a transfer doesn't empty a district")

  proof {
    sums_are_as_forecast(self, area, transfer.to, district)
    giver_is_connected(@by_land, @survey.by_land, @plan.district_of, area, transfer.to)
    giver_is_connected(@with_ferries, @survey.with_ferries, @plan.district_of, area, transfer.to)
  }

  DistrictFacts {
    area_count: before.area_count - 1,
    population: before.population - leaving.population,
    shape: Shape {
      inner: before.shape.inner - inside,
      outer: before.shape.outer - outside + inside,
    },
    pieces_by_land: before.pieces_by_land - 1 + @by_land.parts_without[area],
    pieces_with_ferries: before.pieces_with_ferries - 1 + @with_ferries.parts_without[area],
    is_one_community: @would_be_one_community(transfer, district, member),
  }
}

// The district that the area goes to, once it's there.
fn Forecast.enlarged(self, transfer: Transfer) -> DistrictFacts {
  proved require @layout().is_move(transfer.area, transfer.to)

  claim result.never_flatters(@layout().moved(transfer.area, transfer.to), transfer.to)

  proof sums_are_as_forecast(self, transfer.area, transfer.to, transfer.to)
  before = @survey.districts[transfer.to]
  (inside, outside) = @borders_of(transfer.area, transfer.to)
  touched_by_land = count_touched(@by_land.links, transfer, @plan, @survey.by_land)
  touched_with_ferries = count_touched(@with_ferries.links, transfer, @plan, @survey.with_ferries)
  DistrictFacts {
    area_count: before.area_count + 1,
    population: before.population + @region.areas[transfer.area].population,
    shape: Shape {
      inner: before.shape.inner + inside,
      outer: before.shape.outer - inside + outside,
    },
    pieces_by_land: before.pieces_by_land + 1 - touched_by_land,
    pieces_with_ferries: before.pieces_with_ferries + 1 - touched_with_ferries,
    is_one_community: @would_be_one_community(transfer, transfer.to, transfer.area),
  }
}

// The district is the giver or the receiver, and `member` is any area that it would have.
fn Forecast.would_be_one_community(self, transfer: Transfer, district: Size, member: Size) -> Bool {
  spec after = @layout().moved(transfer.area, transfer.to)
  proved require @layout().is_move(transfer.area, transfer.to)
  proved require transfer.affects(:district(district), @layout()) and after.is_in(member, district)

  claim result == after.is_one_community(district)

  proof sums_are_as_forecast(self, transfer.area, transfer.to, district)
  proof counts_show_one_community(after, district, member)
  gain = if district == transfer.to { 1 } else { -1 }
  moving = @region.areas[transfer.area].communities
  is_one_community(
    @region,
    member,
    @survey.districts[district].area_count + gain,
    community => (@survey.spreads[community].get(district) else 0)
      + if moving.has(community) { gain } else { 0 },
  )
}

// The length of an area's borders with the district's areas, and with all others.
fn Forecast.borders_of(self, area: Size, district: Size) -> (Length, Length) {
  claim result.0 == @layout().length_inside(area, district)
  claim result.1 == @layout().length_outside(area, district)

  borders = @region.borders[area]
  inside = borders.sum(border => if @plan.district_of[border.neighbor] == district {
    border.length
  } else {
    0
  })

  (inside, borders.sum(border => border.length) - inside)
}

// How many of the receiving district's pieces the area would join into one.
fn count_touched(links: Links, transfer: Transfer, plan: Plan, pieces: Pieces) -> Size {
  proved require pieces.describes(links, plan.district_of) and transfer.to < pieces.in_district.size

  claim if result >= pieces.in_district[transfer.to].size {
    is_connected(links, plan.district_of.with_item_at(transfer.area, transfer.to), transfer.to)
  }

  neighbors = links[transfer.area].filter(neighbor => plan.district_of[neighbor] == transfer.to)
  touched = Set.of(neighbors.map(neighbor => pieces.piece_of[neighbor]))
  proof if touched.size >= pieces.in_district[transfer.to].size {
    pigeonhole(touched.items(), entry => entry.key, pieces.in_district[transfer.to])
    joins_every_piece(pieces, links, plan.district_of, transfer.area, transfer.to)
  }

  touched.size
}
