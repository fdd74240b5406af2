// Says which areas a plan may leave out, and finds a district for each.
part of plan

pub data Placement { area: Text, district: Text }

pub Placement is Json

// Whether just the areas that the districts leave out are placed, in the region's order, and each
// in the district that it should be.
pub spec fn are_true_placements(
  placed: [Placement],
  region: Region,
  districts: [DrawnDistrict],
) -> Bool {
  placed.map(each => each.area)
      == region.areas.filter(area => mentions(districts, area.id) == 0).map(area => area.id)
    and every each in placed { each.is_right(region, districts) }
}

spec fn Placement.is_right(self, region: Region, districts: [DrawnDistrict]) -> Bool {
  any number, area in region.areas {
    area.id == @area and any home in districts {
      home.name == @district and has_most_border(home, region, number, districts)
    }
  }
}

// Whether `home` borders the area, and any district that does has less border with it, or as much
// and no neighbor that the region lists before one of home's.
spec fn has_most_border(
  home: DrawnDistrict,
  region: Region,
  area: Int,
  districts: [DrawnDistrict],
) -> Bool {
  borders = region.borders.get(area) else return false
  any decider in borders {
    home.lists_neighbor(region, decider) and every other in districts {
      every border in borders {
        if other.lists_neighbor(region, border) {
          (own, theirs) = (home.length_along(region, borders), other.length_along(region, borders))
          theirs < own or theirs == own and decider.neighbor <= border.neighbor
        }
      }
    }
  }
}

spec fn DrawnDistrict.lists_neighbor(self, region: Region, border: Border) -> Bool {
  region.areas.get(border.neighbor) is some(area) and @areas.has(area.id)
}

spec fn DrawnDistrict.length_along(self, region: Region, borders: [Border]) -> Int {
  borders.sum(border => if @lists_neighbor(region, border) { border.length } else { 0 })
}

// Whether nobody lives in a placed area, and no district lists one.
pub spec fn are_empty_and_unlisted(
  placed: [Placement],
  region: Region,
  districts: [DrawnDistrict],
) -> Bool {
  every each in placed {
    (every area in region.areas { area.id != each.area or area.population == 0 })
      and every district in districts { not district.areas.has(each.area) }
  }
}

// Whether the area is left out, is empty and borders one that's listed. `counts` has the number of
// times that the plan lists each area.
fn can_be_placed(region: Region, area: Size, counts: [Int]) -> Bool {
  proved require area < counts.size == region.areas.size

  counts[area] == 0
    and region.areas[area].population == 0
    and region.borders[area].any(border => counts[border.neighbor] > 0)
}

// Returns every area's district, and the placements of those that were left out. `listed_in` has
// only the districts that the plan itself gives, so one placement never sways another.
fn place_left_out(
  region: Region,
  districts: [DrawnDistrict],
  listed_in: [Size?],
) -> (List<Size>, List<Placement>) {
  proved require are_listings(listed_in, region, districts)

  claim result.0.size == listed_in.size and every area, home in result.0 {
    home < districts.size and (listed_in[area] is none or listed_in[area] == home)
  }

  claim are_true_placements(result.1, region, districts)
  claim are_placed_as(result.1, result.0, listed_in, region, districts)

  var district_of = List<Size>(), placed = List<Placement>()
  for area, listed in listed_in {
    invariant are_placed_as(placed, district_of, listed_in, region, districts)

    home = listed
      else district_with_most_border(region.borders[area], listed_in)
      else panic("a valid plan leaves out only areas that border one that it lists")
    district_of.push(home)
    if listed is none {
      proof winner_has_most_border(region, districts, listed_in, area, home)
      placed.push(Placement { area: region.areas[area].id, district: districts[home].name })
    }
  }

  (district_of, placed)
}

// The result is none if no neighbor is listed.
fn district_with_most_border(borders: [Border], listed_in: [Size?]) -> Size? {
  proved require every border in borders { border.neighbor < listed_in.size }

  claim (result is none) == every border in borders { listed_in[border.neighbor] is none }
  claim if result is some(home) { is_winner(home, borders, listed_in) }

  var lengths = Map<Size, Int>()
  for at, border in borders {
    invariant every district: Size {
      (lengths.get(district) else 0) == length_to(district, borders[..at], listed_in)
        and lengths.has(district)
          == any done in borders[..at] { listed_in[done.neighbor] == district }
    }

    if listed_in[border.neighbor] is some(district) {
      lengths.get_or_insert(district, 0) += border.length
    }
  }

  longest = try lengths.values().max()
  decider = try borders
    .filter(border => listed_in[border.neighbor] is some(district) and lengths[district] == longest)
    .min_by(border => border.neighbor)
  listed_in[decider.neighbor]
}
