part of layout

// It's enough to compare counts, and to try only the communities of one of the district's areas.
pub proof fn counts_show_one_community(layout: Layout, district: Int, member: Size) {
  require layout.is_complete(), layout.is_in(member, district)

  claim layout.is_one_community(district)
    == any community in layout.region.areas[member].communities {
      layout.region.communities[community].area_count
        == layout.area_count(district)
        == layout.held(community, district)
    }

  prove every community, tally in layout.region.communities {
    layout.coincide(community, district)
      == (tally.area_count == layout.area_count(district) == layout.held(community, district))
  } by {
    counts_coincide(layout, community, district, layout.region.areas.size)
  }
}

proof fn counts_coincide(layout: Layout, community: Size, district: Int, end: Size) {
  spec in_district = range_list(0, end).count(area => layout.is_in(area, district))
  spec in_community = layout.region.areas[..end].count(area => area.communities.has(community))
  spec in_both = range_list(0, end)
    .count(area => layout.is_in(area, district) and layout.belongs_to(area, community))

  require end <= layout.region.areas.size

  claim in_both <= in_district and in_both <= in_community
  claim (in_community == in_district == in_both) == every area in 0..end {
    layout.is_in(area, district) == layout.belongs_to(area, community)
  }

  if end > 0 { counts_coincide(layout, community, district, end - 1) }
}
