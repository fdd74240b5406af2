// Says what's wrong with the districts that someone drew. A plan can have millions of defects, so
// only those that may be listed are kept, and the others are counted.
part of plan

const defects_listed = 100
const listings_named = 5  // of an area that's repeated

type Defect =
  | wrong_district_count(drawn: Size, required: Int)
  | repeated_district(name: Text)
  | empty_district(name: Text)
  | unknown_area(district: Text, id: Text)
  | unplaced_area(id: Text)
  | repeated_area(id: Text, districts: Shortlist)

Defect is Shown {
  fn text(self) -> Text {
    match self {
      :wrong_district_count(drawn, required) =>
        "The plan has {drawn.with_noun("district", "districts")}, and needs {required}."
      :repeated_district(name) => "More than one district is called {name}."
      :empty_district(name) => "District {name} has no areas."
      :unknown_area(district, id) => "District {district} lists {id}, which isn't an area."
      :unplaced_area(id) => "Area {id} is in no district."
      :repeated_area(id, districts) => {
        others = districts.count - districts.first.size
        rest = if others > 0 { ", and {others.with_noun("more time")}" } else { "" }
        "Area {id} is listed more than once: in {districts.first.join(" and in ")}{rest}."
      }
    }
  }
}

// A plan has a defect for the wrong number of districts, for each district that has an earlier
// one's name or no areas, for each listing of an unknown id, and for each area that doesn't have
// one place.
pub spec fn defect_count(region: Region, districts: [DrawnDistrict], rules: PlanRules) -> Int {
  Int(districts.size != rules.districts)
    + range_list(0, districts.size).sum(at => defects_of_district(region, districts, at))
    + range_list(0, region.areas.size)
      .count(area => not has_one_place(region, districts, area, rules))
}

spec fn defects_of_district(region: Region, districts: [DrawnDistrict], at: Int) -> Int {
  district = districts.get(at) else return 0
  Int(any earlier in 0..at { districts[earlier].name == district.name })
    + Int(district.areas.size == 0)
    + district.areas.count(id => not region.areas.any(area => area.id == id))
}

// Whether there's an entry for each of up to 100 defects, and then one that counts any others.
pub spec fn accounts_for(entries: [Text], count: Int) -> Bool {
  if count <= 100 { return entries.size == count }
  entries.size == 101 and any others: Int {
    others == count - 100 and entries[100] == "And {others.with_noun("more defect")}."
  }
}

// The number of districts comes first, then the districts' own defects, sorted, and then the
// areas', in the region's order. So the order that the author chose makes no difference.
pub fn list_defects(region: Region, districts: [DrawnDistrict], rules: PlanRules) -> List<Text> {
  // Every good plan is accepted, and any other is told why not.
  claim result.is_empty() == is_valid(region, districts, rules)
  claim accounts_for(result, defect_count(region, districts, rules))

  var entries = List<Text>()
  if districts.size != rules.districts {
    entries.push("{Defect.wrong_district_count(districts.size, rules.districts)}")
  }

  of_districts = district_defects(region, districts)
  misplaced = misplaced_areas(region, districts, rules)
  count = entries.size + of_districts.count + misplaced.size
  entries += of_districts.first
  entries += area_defects(region, districts, misplaced.first_items(defects_listed))
  if count > defects_listed {
    entries.truncate(defects_listed)
    entries.push("And {(count - defects_listed).with_noun("more defect")}.")
  }

  entries
}

fn district_defects(region: Region, districts: [DrawnDistrict]) -> Shortlist {
  claim result.room == defects_listed
  claim (result.count == 0) == are_well_formed(region, districts, districts.size)
  claim result.count
    == range_list(0, districts.size).sum(at => defects_of_district(region, districts, at))

  var defects = Shortlist.new(defects_listed), names = Set<Str>()
  for at, district in districts {
    invariant every name: Str {
      names.has(name) == any earlier in 0..at { districts[earlier].name == name }
    }

    invariant (defects.count == 0) == are_well_formed(region, districts[..at], at)
    invariant defects.count
      == range_list(0, at).sum(done => defects_of_district(region, districts, done))

    if not names.add(district.name) { defects.add("{Defect.repeated_district(district.name)}") }
    if district.areas.is_empty() { defects.add("{Defect.empty_district(district.name)}") }
    spec before = defects.count
    for done, id in district.areas {
      invariant defects.count
        == before
          + district.areas[..done].count(each => not region.areas.any(area => area.id == each))

      if region.find_area(id) is none { defects.add("{Defect.unknown_area(district.name, id)}") }
    }
  }

  defects
}

// The areas that aren't listed exactly once, and can't be placed.
fn misplaced_areas(region: Region, districts: [DrawnDistrict], rules: PlanRules) -> List<Size> {
  claim result.size == range_list(0, region.areas.size)
    .count(area => not has_one_place(region, districts, area, rules))

  var counts = List.filled(region.areas.size, 0)
  for number, district in districts {
    for at, id in district.areas {
      invariant every area, count in counts {
        count
          == mentions(districts[..number], region.areas[area].id)
            + district.areas[..at].count_of(region.areas[area].id)
      }

      if region.find_area(id) is some(area) { counts[area] += 1 }
    }
  }

  var misplaced = List<Size>()
  for area, count in counts {
    invariant misplaced.size
      == range_list(0, area).count(each => not has_one_place(region, districts, each, rules))

    is_placed = rules.place_empty_areas and can_be_placed(region, area, counts)
    if count != 1 and not is_placed { misplaced.push(area) }
  }

  misplaced
}

fn area_defects(region: Region, districts: [DrawnDistrict], misplaced: [Size]) -> List<Text> {
  claim result.size == misplaced.size

  if misplaced.is_empty() { return [] }

  var homes = Map.of(misplaced, area => (region.areas[area].id, Shortlist.new(listings_named)))
  for district in districts {
    for id in district.areas {
      if edit homes.get(id) is some(home) { home.add(district.name) }
    }
  }

  misplaced.map(area => {
    id = region.areas[area].id
    defect: Defect = if homes[id].count == 0 {
      :unplaced_area(id)
    } else {
      :repeated_area(id, homes[id])
    }

    "{defect}"
  })
}
