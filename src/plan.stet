// Turns the districts that someone drew into a valid plan, or says all that's wrong with them.
import json { Json }
import ./layout { Layout }
import ./region { Name, Population, Region }

// An assessment repeats a district's name for each defect and each transfer. With no limit, one
// small submission could use up all the memory.
pub type DistrictName = Name where it.char_count() <= 200, "can't be longer than 200 characters"

pub data DrawnDistrict { name: DistrictName, areas: List<Text> }

pub DrawnDistrict is Json

pub type Defect =
  | wrong_district_count(drawn: Size, required: Int)
  | repeated_district(name: Text)
  | empty_district(name: Text)
  | unknown_area(district: Text, id: Text)
  | unplaced_area(id: Text)
  | repeated_area(id: Text, districts: List<Text>)

Defect is Shown {
  fn text(self) -> Text {
    match self {
      :wrong_district_count(drawn, required) =>
        "The plan has {drawn.with_noun("district", "districts")}, and needs {required}."
      :repeated_district(name) => "More than one district is called {name}."
      :empty_district(name) => "District {name} has no areas."
      :unknown_area(district, id) => "District {district} lists {id}, which isn't an area."
      :unplaced_area(id) => "Area {id} is in no district."
      :repeated_area(id, districts) =>
        "Area {id} is listed more than once: in {districts.join(" and in ")}."
    }
  }
}

pub data InvalidPlan { defects: List<Defect> }

// Districts are numbered in the order that they were given.
pub type Plan { pub readonly names: List<Text>, pub readonly district_of: List<Size> }
  claim every district in @district_of { district < @names.size }
  claim @names.all_distinct(name => name)

// Whether `home` lists the area once, and no other district lists it.
pub spec fn is_only_in(districts: [DrawnDistrict], id: Str, home: Int) -> Bool {
  0 <= home < districts.size and every number, district in districts {
    district.areas.count_of(id) == if number == home { 1 } else { 0 }
  }
}

// Whether there are the right number of districts, each with its own name and some areas, and they
// list every area of the region once and no others.
pub spec fn is_valid(region: Region, districts: [DrawnDistrict], required: Int) -> Bool {
  are_well_formed(region, districts, required)
    and every area in region.areas { mentions(districts, area.id) == 1 }
}

spec fn are_well_formed(region: Region, districts: [DrawnDistrict], required: Int) -> Bool {
  districts.size == required
    and districts.all_distinct(district => district.name)
    and every district in districts { has_real_areas(region, district) }
}

spec fn has_real_areas(region: Region, district: DrawnDistrict) -> Bool {
  district.areas.size > 0 and every id in district.areas {
    any area in region.areas { area.id == id }
  }
}

spec fn mentions(districts: [DrawnDistrict], id: Str) -> Int {
  districts.sum(district => district.areas.count_of(id))
}

// A plan has a defect for the wrong number of districts, for each district that has an earlier
// one's name or no areas, for each listing of an unknown id, and for each area not listed just
// once.
pub spec fn defect_count(region: Region, districts: [DrawnDistrict], required: Int) -> Int {
  Int(districts.size != required)
    + range_list(0, districts.size).sum(at => defects_of_district(region, districts, at))
    + region.areas.count(area => mentions(districts, area.id) != 1)
}

spec fn defects_of_district(region: Region, districts: [DrawnDistrict], at: Int) -> Int {
  district = districts.get(at) else return 0
  Int(any earlier in 0..at { districts[earlier].name == district.name })
    + Int(district.areas.size == 0)
    + district.areas.count(id => not region.areas.any(area => area.id == id))
}

// Whether there's an entry for each of up to 100 defects, and then one that counts any others.
pub spec fn accounts_for(entries: [Text], count: Int) -> Bool {
  if count <= 100 { return entries.size == count }
  entries.size == 101
    and any others: Int { others == count - 100 and entries[100] == and_more(others) }
}

fn and_more(count: Int) -> Text { "And {count.with_noun("more defect")}." }

// Whether the layout has these districts, by their names, each with just the areas that it lists.
pub spec fn draws(districts: [DrawnDistrict], layout: Layout, names: [Text]) -> Bool {
  layout.is_complete()
    and names.size == layout.district_count == districts.size
    and names.all_distinct(name => name)
    and every district in districts {
      any number in 0..names.size {
        names[number] == district.name and is_drawn_as(district, layout, number)
      }
    }
}

spec fn is_drawn_as(district: DrawnDistrict, layout: Layout, number: Int) -> Bool {
  every at, area in layout.region.areas { district.areas.has(area.id) == layout.is_in(at, number) }
}

pub fn Plan.build(region: Region, districts: [DrawnDistrict], required: Int) -> Plan {
  // Every good plan is accepted, and any other is told why not.
  claim succeeds == is_valid(region, districts, required)
  claim if fails InvalidPlan(invalid) { invalid.defects.size > 0 }
  claim if succeeds { result.names == districts.map(district => district.name) }
  claim if succeeds {
    draws(districts, Layout.of_plan(region, result), result.names)
  }

  // A valid plan places every area in exactly one district.
  claim if succeeds {
    result.names.size == districts.size == required and result.district_of.size == region.areas.size
  }

  claim if succeeds {
    every number, area in region.areas {
      is_only_in(districts, area.id, result.district_of[number])
    }
  }

  homes = find_homes(region, districts)
  defects = district_defects(region, districts, required) + area_defects(region, districts, homes)
  if not defects.is_empty() { fail InvalidPlan { defects } }
  Plan { names: districts.map(district => district.name), district_of: homes.map(home => home[0]) }
}

// For each area, the number of the district behind each mention of it.
fn find_homes(region: Region, districts: [DrawnDistrict]) -> List<List<Size>> {
  claim result.size == region.areas.size
  claim every home in result {
    every number in home { number < districts.size }
  }

  claim every area, home in result {
    every number, district in districts {
      home.count_of(number) == district.areas.count_of(region.areas[area].id)
    }
  }

  claim every area, home in result { home.size == mentions(districts, region.areas[area].id) }

  var homes = List.filled(region.areas.size, List<Size>())
  for number, district in districts {
    invariant every home in homes {
      every earlier in home { earlier < number }
    }

    invariant every area, home in homes {
      every earlier in 0..number {
        home.count_of(earlier) == districts[earlier].areas.count_of(region.areas[area].id)
      }
    }

    invariant every area, home in homes {
      home.size == mentions(districts[..number], region.areas[area].id)
    }

    for at, id in district.areas {
      invariant every area, home in homes {
        home.size == mentions(districts[..number], region.areas[area].id) + home.count_of(number)
      }

      invariant every home in homes {
        every earlier in home { earlier <= number }
      }

      invariant every area, home in homes {
        every earlier in 0..number {
          home.count_of(earlier) == districts[earlier].areas.count_of(region.areas[area].id)
        }
      }

      invariant every area, home in homes {
        home.count_of(number) == district.areas[..at].count_of(region.areas[area].id)
      }

      if region.find_area(id) is some(area) { homes[area].push(number) }
    }
  }

  homes
}

fn district_defects(region: Region, districts: [DrawnDistrict], required: Int) -> List<Defect> {
  claim result.is_empty() == are_well_formed(region, districts, required)

  var defects = List<Defect>(), names = Set<Text>()
  if districts.size != required {
    defects.push(:wrong_district_count(districts.size, required))
  }

  for at, district in districts {
    invariant every name: Text {
      names.has(name) == any earlier in 0..at { districts[earlier].name == name }
    }

    invariant defects.is_empty()
      == (districts.size == required and are_well_formed(region, districts[..at], at))

    if not names.add(district.name) { defects.push(:repeated_district(district.name)) }
    if district.areas.is_empty() { defects.push(:empty_district(district.name)) }
    for id in district.areas.filter(id => region.find_area(id) is none) {
      defects.push(:unknown_area(district.name, id))
    }
  }

  // This keeps the author's order out of the list, even where districts have the same name.
  defects.sort_by(defect => (defect is not :wrong_district_count(_, _), "{defect}"))
  defects
}

fn area_defects(region: Region, districts: [DrawnDistrict], homes: [List<Size>]) -> List<Defect> {
  claim result.is_empty() == homes.all(home => home.size == 1)

  var defects = List<Defect>()
  for number, home in homes {
    id = region.areas[number].id
    if home.is_empty() { defects.push(:unplaced_area(id)) }
    if home.size > 1 {
      defects.push(:repeated_area(id, home.map(at => districts[at].name)))
    }
  }

  defects
}

pub fn Plan.populations(self, region: Region) -> List<Population> {
  require @district_of.size == region.areas.size

  spec layout = Layout.of_plan(region, self)

  // The districts' populations sum to the exact total, and each is that of its own areas.
  claim result.sum() == region.areas.sum(area => area.population)
  claim result.size == @names.size
  claim every district, population in result { population == layout.residents(district) }

  var populations = List<Population>.filled(@names.size, 0)
  for number, area in region.areas {
    invariant every district, population in populations {
      population == range_list(0, number).sum(each => if layout.is_in(each, district) {
        layout.region.areas[each].population
      } else {
        0
      })
    }

    populations[@district_of[number]] += area.population
  }

  populations
}
