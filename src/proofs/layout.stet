part of layout

// It's enough to compare counts, and to try only the communities of one of the district's areas.
pub proof fn counts_show_one_community(layout: Layout, district: Int, member: Size) {
  require layout.is_complete(), layout.is_in(member, district)

  claim layout.is_one_community(district)
    == any community in layout.region.areas[member].communities {
      layout.region.communities[community].area_count
        == layout.area_count(district)
        == layout.held(community, district)
    }

  prove every community, tally in layout.region.communities {
    layout.coincide(community, district)
      == (tally.area_count == layout.area_count(district) == layout.held(community, district))
  } by {
    counts_coincide(layout, community, district, layout.region.areas.size)
  }
}

proof fn counts_coincide(layout: Layout, community: Size, district: Int, end: Size) {
  spec in_district = range_list(0, end).count(area => layout.is_in(area, district))
  spec in_community = layout.region.areas[..end].count(area => area.communities.has(community))
  spec in_both = range_list(0, end)
    .count(area => layout.is_in(area, district) and layout.belongs_to(area, community))

  require end <= layout.region.areas.size

  claim in_both <= in_district and in_both <= in_community
  claim (in_community == in_district == in_both) == every area in 0..end {
    layout.is_in(area, district) == layout.belongs_to(area, community)
  }

  if end > 0 { counts_coincide(layout, community, district, end - 1) }
}

// An amount that the receiving district gains by a move, and the giving one loses.
pub spec fn Layout.gain(self, area: Size, to: Size, district: Int, amount: Int) -> Int {
  if district == to { amount } else if @is_in(area, district) { -amount } else { 0 }
}

pub proof fn move_shifts_people(layout: Layout, area: Size, to: Size, district: Int) {
  spec after = layout.moved(area, to)

  require layout.is_move(area, to)

  claim after.area_count(district)
    == layout.area_count(district) + layout.gain(area, to, district, 1)
  claim after.residents(district)
    == layout.residents(district)
      + layout.gain(area, to, district, layout.region.areas[area].population)

  count_differs_at(
    layout.areas(),
    area,
    each => after.is_in(each, district),
    each => layout.is_in(each, district),
  )
}

pub proof fn move_shifts_community(
  layout: Layout,
  area: Size,
  to: Size,
  community: Size,
  district: Int,
) {
  spec after = layout.moved(area, to)

  require layout.is_move(area, to)

  claim after.held(community, district)
    == layout.held(community, district)
      + layout.gain(area, to, district, Int(layout.belongs_to(area, community)))

  count_differs_at(
    layout.areas(),
    area,
    each => after.is_in(each, district) and after.belongs_to(each, community),
    each => layout.is_in(each, district) and layout.belongs_to(each, community),
  )
}

pub proof fn move_shifts_spread(layout: Layout, area: Size, to: Size, community: Size) {
  spec after = layout.moved(area, to)

  require layout.is_move(area, to)

  claim after.spread(community)
    == layout.spread(community)
      + if layout.belongs_to(area, community) {
        Int(layout.held(community, to) == 0)
          - Int(layout.held(community, layout.district_of[area]) == 1)
      } else {
        0
      }

  spread_up_to(layout, area, to, community, layout.district_count)
}

proof fn spread_up_to(layout: Layout, area: Size, to: Size, community: Size, end: Size) {
  spec after = layout.moved(area, to)
  spec from = layout.district_of[area]

  require layout.is_move(area, to)

  claim range_list(0, end).count(district => after.held(community, district) > 0)
    == range_list(0, end).count(district => layout.held(community, district) > 0)
      + if layout.belongs_to(area, community) {
        Int(to < end and layout.held(community, to) == 0)
          - Int(from < end and layout.held(community, from) == 1)
      } else {
        0
      }

  if end > 0 {
    spread_up_to(layout, area, to, community, end - 1)
    move_shifts_community(layout, area, to, community, end - 1)
  }
}

pub proof fn move_shifts_borders(layout: Layout, area: Size, to: Size, district: Int) {
  spec after = layout.moved(area, to)
  spec inside = layout.length_inside(area, district)
  spec outside = layout.length_outside(area, district)

  require layout.is_move(area, to)

  claim after.inner_length(district)
    == layout.inner_length(district) + layout.gain(area, to, district, inside)
  claim after.outer_length(district)
    == layout.outer_length(district) + layout.gain(area, to, district, outside - inside)

  inner_up_to(layout, area, to, district, layout.region.areas.size)
  outer_up_to(layout, area, to, district, layout.region.areas.size)
  prove inside == layout.length_before(area, district, area) + layout.length_onward(area, district)
}

// The length of an area's borders with those of the district's areas that come before `end`.
spec fn Layout.length_before(self, area: Int, district: Int, end: Int) -> Int {
  @borders(area).sum(border => if border.neighbor < end and @is_in(border.neighbor, district) {
    border.length
  } else {
    0
  })
}

// Each area sees only its border with the one that moves change sides.
proof fn seen_from(layout: Layout, area: Size, to: Size, district: Int, other: Size) {
  spec after = layout.moved(area, to)
  spec shared = length_with(layout.borders(other), area)
  spec gain = layout.gain(area, to, district, shared)

  require layout.is_move(area, to), other < layout.region.areas.size

  claim after.length_onward(other, district)
    == layout.length_onward(other, district) + if other < area { gain } else { 0 }
  claim after.length_outside(other, district) == layout.length_outside(other, district) - gain
  claim layout.length_before(area, district, other + 1)
    == layout.length_before(area, district, other)
      + if layout.is_in(other, district) { shared } else { 0 }
  claim if other == area { shared == 0 }

  prove shared == length_with(layout.borders(area), other)
  cases district == to, layout.is_in(area, district)
}

proof fn inner_up_to(layout: Layout, area: Size, to: Size, district: Int, end: Size) {
  spec after = layout.moved(area, to)
  spec own = if area < end { layout.length_onward(area, district) } else { 0 }

  require layout.is_move(area, to), end <= layout.region.areas.size

  claim range_list(0, end).sum(each => if after.is_in(each, district) {
    after.length_onward(each, district)
  } else {
    0
  })
    == range_list(0, end).sum(each => if layout.is_in(each, district) {
      layout.length_onward(each, district)
    } else {
      0
    }) + layout.gain(area, to, district, own + layout.length_before(area, district, min(area, end)))

  if end > 0 {
    inner_up_to(layout, area, to, district, end - 1)
    seen_from(layout, area, to, district, end - 1)
  }
}

proof fn outer_up_to(layout: Layout, area: Size, to: Size, district: Int, end: Size) {
  spec after = layout.moved(area, to)
  spec own = if area < end { layout.length_outside(area, district) } else { 0 }

  require layout.is_move(area, to), end <= layout.region.areas.size

  claim range_list(0, end).sum(each => if after.is_in(each, district) {
    after.length_outside(each, district)
  } else {
    0
  })
    == range_list(0, end).sum(each => if layout.is_in(each, district) {
      layout.length_outside(each, district)
    } else {
      0
    }) + layout.gain(area, to, district, own - layout.length_before(area, district, end))

  if end > 0 {
    outer_up_to(layout, area, to, district, end - 1)
    seen_from(layout, area, to, district, end - 1)
  }
}
