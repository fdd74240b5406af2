// Says when the districts that someone drew are valid, and builds a plan from them if they are. Its
// parts list the first defects of those that aren't, and place the empty areas that are left out.
import json { Json }
import ./layout { Layout }
import ./region { Border, Name, Population, Region }
import ./shortlist { Shortlist }

part defects, placement, proofs/placement

// An assessment repeats a district's name for each transfer. With no limit, one small submission
// could use up all the memory.
pub type DistrictName = Name where it.char_count() <= 200, "can't be longer than 200 characters"

pub data DrawnDistrict { name: DistrictName, areas: List<Text> }

pub DrawnDistrict is Json

// What a commission asks of every plan, before any criterion is applied.
pub data PlanRules { districts: Int, place_empty_areas: Bool }

// Districts are numbered in the order that they were given.
pub type Plan {
  pub readonly names: List<Text>,
  pub readonly district_of: List<Size>,
  pub readonly placed: List<Placement>,  // the areas that were left out, in the region's order
}
  claim every district in @district_of { district < @names.size }
  claim @names.all_distinct(name => name)

// Whether `home` lists the area once, and no other district lists it.
pub spec fn is_only_in(districts: [DrawnDistrict], id: Str, home: Int) -> Bool {
  0 <= home < districts.size and every number, district in districts {
    district.areas.count_of(id) == if number == home { 1 } else { 0 }
  }
}

// Whether there are the right number of districts, each with its own name and some areas, and they
// list only areas of the region, and each of those has one place.
pub spec fn is_valid(region: Region, districts: [DrawnDistrict], rules: PlanRules) -> Bool {
  are_well_formed(region, districts, rules.districts)
    and every area in 0..region.areas.size { has_one_place(region, districts, area, rules) }
}

// Whether the area is listed once, or may be placed. For that it has to be left out, be empty and
// border an area that is listed.
spec fn has_one_place(
  region: Region,
  districts: [DrawnDistrict],
  number: Int,
  rules: PlanRules,
) -> Bool {
  area = region.areas.get(number) else return false
  mentions(districts, area.id) == 1
    or rules.place_empty_areas
      and mentions(districts, area.id) == 0
      and area.population == 0
      and any border in region.borders[number] {
        mentions(districts, region.areas[border.neighbor].id) > 0
      }
}

spec fn are_well_formed(region: Region, districts: [DrawnDistrict], required: Int) -> Bool {
  districts.size == required
    and districts.all_distinct(district => district.name)
    and every district in districts { has_real_areas(region, district) }
}

spec fn has_real_areas(region: Region, district: DrawnDistrict) -> Bool {
  district.areas.size > 0 and every id in district.areas {
    any area in region.areas { area.id == id }
  }
}

spec fn mentions(districts: [DrawnDistrict], id: Str) -> Int {
  districts.sum(district => district.areas.count_of(id))
}

// Whether the layout has these districts, by their names, each with just the areas that it lists
// and those that were placed in it.
pub spec fn draws(
  districts: [DrawnDistrict],
  placed: [Placement],
  layout: Layout,
  names: [Text],
) -> Bool {
  layout.is_complete()
    and names.size == layout.district_count == districts.size
    and names.all_distinct(name => name)
    and every district in districts {
      any number in 0..names.size {
        names[number] == district.name and is_drawn_as(district, placed, layout, number)
      }
    }
}

spec fn is_drawn_as(
  district: DrawnDistrict,
  placed: [Placement],
  layout: Layout,
  number: Int,
) -> Bool {
  every at, area in layout.region.areas {
    layout.is_in(at, number)
      == (district.areas.has(area.id)
        or any each in placed { each.area == area.id and each.district == district.name })
  }
}

// The districts have to be ones in which `list_defects` finds nothing. Whether they could leave an
// area out was settled there, so this serves any commission, and places whatever is left out.
pub fn Plan.build(region: Region, districts: [DrawnDistrict]) -> Plan {
  proved require any rules: PlanRules { is_valid(region, districts, rules) }

  claim result.names == districts.map(district => district.name)
  claim draws(districts, result.placed, Layout.of_plan(region, result), result.names)
  claim are_true_placements(result.placed, region, districts)

  // A valid plan places every area in exactly one district, and one that it lists stays there.
  claim result.names.size == districts.size and result.district_of.size == region.areas.size
  claim every number, area in region.areas {
    mentions(districts, area.id) == 0 or is_only_in(districts, area.id, result.district_of[number])
  }

  listed_in = listed_districts(region, districts)
  (district_of, placed) = place_left_out(region, districts, listed_in)
  Plan { names: districts.map(district => district.name), district_of, placed }
}

// The district that lists each area, if any does.
fn listed_districts(region: Region, districts: [DrawnDistrict]) -> List<Size?> {
  proved require every area in region.areas { mentions(districts, area.id) <= 1 }

  claim are_listings(result, region, districts)

  var listed_in = List<Size?>.filled(region.areas.size, none)
  for number, district in districts {
    invariant listed_in.size == region.areas.size and every area, listed in listed_in {
      if listed is some(home) {
        home < number and districts[home].areas.has(region.areas[area].id)
      } else {
        every earlier in 0..number { not districts[earlier].areas.has(region.areas[area].id) }
      }
    }

    for at, id in district.areas {
      invariant listed_in.size == region.areas.size and every area, listed in listed_in {
        if listed is some(home) {
          home <= number and districts[home].areas.has(region.areas[area].id)
        } else {
          not district.areas[..at].has(region.areas[area].id) and every earlier in 0..number {
            not districts[earlier].areas.has(region.areas[area].id)
          }
        }
      }

      area = region.find_area(id) else panic("a valid plan lists only real areas")
      listed_in[area] = number
    }
  }

  listed_in
}

pub fn Plan.populations(self, region: Region) -> List<Population> {
  require @district_of.size == region.areas.size

  spec layout = Layout.of_plan(region, self)

  // The districts' populations sum to the exact total, and each is that of its own areas.
  claim result.sum() == region.areas.sum(area => area.population)
  claim result.size == @names.size
  claim every district, population in result { population == layout.residents(district) }

  var populations = List<Population>.filled(@names.size, 0)
  for number, area in region.areas {
    invariant every district, population in populations {
      population == range_list(0, number).sum(each => if layout.is_in(each, district) {
        layout.region.areas[each].population
      } else {
        0
      })
    }

    populations[@district_of[number]] += area.population
  }

  populations
}
