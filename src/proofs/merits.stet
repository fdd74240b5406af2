part of merits

// A transfer changes nothing for any other district or community.
pub proof fn others_are_unaffected(case: Case, transfer: Transfer, requirement: Requirement) {
  require case.layout.is_move(transfer.area, transfer.to)
  require not transfer.affects(requirement.subject, case.layout)

  claim case.after(transfer).violates(requirement) == case.violates(requirement)

  unfold case.violates(requirement)
  unfold case.after(transfer).violates(requirement)
  if requirement.subject is :community(community) {
    move_shifts_spread(case.layout, transfer.area, transfer.to, community)
  }

  if requirement.subject is :district(district) {
    measures_are_unchanged(case.layout, transfer.area, transfer.to, district)
  }
}

proof fn measures_are_unchanged(layout: Layout, area: Size, to: Size, district: Size) {
  spec after = layout.moved(area, to)

  require layout.is_move(area, to), district != to, not layout.is_in(area, district)

  claim after.area_count(district) == layout.area_count(district)
  claim after.residents(district) == layout.residents(district)
  claim after.inner_length(district) == layout.inner_length(district)
  claim after.outer_length(district) == layout.outer_length(district)
  claim after.connects(district, false) == layout.connects(district, false)
  claim after.connects(district, true) == layout.connects(district, true)
  claim after.is_one_community(district) == layout.is_one_community(district)

  move_shifts_people(layout, area, to, district)
  move_shifts_borders(layout, area, to, district)
  others_stay_as_connected(links_of(layout.region, false), layout.district_of, area, to, district)

  // The same goes for a district that its ferries hold together.
  others_stay_as_connected(links_of(layout.region, true), layout.district_of, area, to, district)
}
