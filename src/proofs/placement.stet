// Lemmas that take the choice of a district for an empty area back to the plan's own lists.
part of plan

// Whether `listed_in` gives each area the one district that lists it, or none if it's left out.
spec fn are_listings(listed_in: [Size?], region: Region, districts: [DrawnDistrict]) -> Bool {
  listed_in.size == region.areas.size and every area, listed in listed_in {
    (listed is none) == (mentions(districts, region.areas[area].id) == 0)
      and (if listed is some(home) { home < districts.size })
      and every number, district in districts {
        district.areas.has(region.areas[area].id) == (listed == number)
      }
  }
}

// Whether the placements are just those that `district_of` gives the areas that were left out. It
// may cover only the region's first areas.
spec fn are_placed_as(
  placed: [Placement],
  district_of: [Size],
  listed_in: [Size?],
  region: Region,
  districts: [DrawnDistrict],
) -> Bool {
  district_of.size <= listed_in.size == region.areas.size
    and (every home in district_of { home < districts.size })
    and (every each in placed {
      any area in 0..district_of.size {
        listed_in[area] is none
          and each.area == region.areas[area].id
          and each.district == districts[district_of[area]].name
      }
    })
    and every area in 0..district_of.size {
      if listed_in[area] is none {
        any each in placed {
          each.area == region.areas[area].id and each.district == districts[district_of[area]].name
        }
      }
    }
}

spec fn length_to(district: Int, borders: [Border], listed_in: [Size?]) -> Int {
  borders.sum(border => if listed_in.get(border.neighbor) is some(some(home)) and home == district {
    border.length
  } else {
    0
  })
}

spec fn is_winner(home: Size, borders: [Border], listed_in: [Size?]) -> Bool {
  (every border in borders { border.neighbor < listed_in.size }) and any decider in borders {
    listed_in[decider.neighbor] == home and every border in borders {
      if listed_in[border.neighbor] is some(other) {
        (own, theirs) = (length_to(home, borders, listed_in), length_to(other, borders, listed_in))
        theirs < own or theirs == own and decider.neighbor <= border.neighbor
      }
    }
  }
}

proof fn winner_has_most_border(
  region: Region,
  districts: [DrawnDistrict],
  listed_in: [Size?],
  area: Size,
  home: Size,
) {
  require are_listings(listed_in, region, districts) and area < region.areas.size
  require is_winner(home, region.borders[area], listed_in)

  claim home < districts.size and has_most_border(districts[home], region, area, districts)
}

pub proof fn order_sways_no_placement(
  placed: [Placement],
  region: Region,
  sorted: [DrawnDistrict],
  districts: [DrawnDistrict],
) {
  require is_permutation(sorted, districts) and are_true_placements(placed, region, sorted)

  claim are_true_placements(placed, region, districts)

  filter_same(
    region.areas,
    area => mentions(sorted, area.id) == 0,
    area => mentions(districts, area.id) == 0,
  )
}

pub proof fn only_the_empty_are_placed(
  placed: [Placement],
  region: Region,
  districts: [DrawnDistrict],
  rules: PlanRules,
) {
  require is_valid(region, districts, rules)
  require are_true_placements(placed, region, districts)

  claim rules.place_empty_areas or placed.is_empty()
  claim are_empty_and_unlisted(placed, region, districts)

  spec left_out = region.areas.filter(area => mentions(districts, area.id) == 0)
  prove every at, each in placed {
    each.area == left_out[at].id and mentions(districts, each.area) == 0
  }
}
