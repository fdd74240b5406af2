part of forecast

proof fn giver_is_connected(
  joints: Joints,
  pieces: Pieces,
  district_of: [Size],
  area: Size,
  to: Size,
) {
  spec from = district_of[area]

  require joints.describes(district_of),
    pieces.describes(joints.links, district_of),
    are_mutual(joints.links)
  require area < district_of.size, from != to

  claim if pieces.in_district[from].size + joints.parts_without[area] <= 2 {
    is_connected(joints.links, district_of.with_item_at(area, to), from)
  }

  one_piece_is_connected(pieces, joints.links, district_of, from)
  if joints.parts_without[area] == 0 and pieces.in_district[from].size <= 2 {
    leaves_one_piece(pieces, joints.links, district_of, area, to)
  }
}

// Whether the district's measures after a move follow from the survey's.
spec fn Forecast.has_sums_for(self, area: Size, to: Size, district: Size) -> Bool {
  require @layout().is_move(area, to), district < @survey.districts.size

  layout = @layout()
  after = layout.moved(area, to)
  before = @survey.districts[district]
  inside = layout.length_inside(area, district)
  outside = layout.length_outside(area, district)
  after.area_count(district) == before.area_count + layout.gain(area, to, district, 1)
    and after.residents(district)
      == before.population + layout.gain(area, to, district, @region.areas[area].population)
    and after.inner_length(district) == before.shape.inner + layout.gain(area, to, district, inside)
    and after.outer_length(district)
      == before.shape.outer + layout.gain(area, to, district, outside - inside)
    and every community, spread in @survey.spreads {
      after.held(community, district)
        == (spread.get(district) else 0)
          + layout.gain(area, to, district, Int(layout.belongs_to(area, community)))
    }
}

proof fn sums_are_as_forecast(forecast: Forecast, area: Size, to: Size, district: Size) {
  spec layout = forecast.layout()

  require layout.is_move(area, to), district < layout.district_count

  claim forecast.has_sums_for(area, to, district)

  move_shifts_people(layout, area, to, district)
  move_shifts_borders(layout, area, to, district)
  prove every community, spread in forecast.survey.spreads {
    layout.moved(area, to).held(community, district)
      == (spread.get(district) else 0)
        + layout.gain(area, to, district, Int(layout.belongs_to(area, community)))
  } by {
    move_shifts_community(layout, area, to, community, district)
  }
}
