import ./samples { drawn, grid, plan_of }

fn four_squares() -> Region { Region.new(grid("1 2/4 8")) }

fn district(name: DistrictName, ids: Str) -> DrawnDistrict {
  DrawnDistrict { name, areas: ids.words().map(id => "{id}") }
}

fn defects(districts: [DrawnDistrict], required: Int) -> List<Text> {
  list_defects(four_squares(), districts, PlanRules {
    districts: required,
    place_empty_areas: false,
  })
}

test "a valid plan places each area and counts its people" {
  plan = plan_of(four_squares(), "AB/BB")
  expect plan.names == ["A", "B"] and plan.district_of == [0, 1, 1, 1]
  expect plan.populations(four_squares()) == [1, 14]
}

test "each defect alone makes a plan invalid" {
  top = district("A", "a1 b1")
  expect defects([top, district("B", "a2 b2")], 2).is_empty()
  expect defects(drawn("AA/AA"), 2) == ["The plan has 1 district, and needs 2."]
  expect defects([top, district("A", "a2 b2")], 2) == ["More than one district is called A."]
  expect defects(drawn("AA/AA") + [district("B", "")], 2) == ["District B has no areas."]
  expect defects([top, district("B", "a2 b2 z9")], 2)
    == ["District B lists z9, which isn't an area."]
  expect defects([top, district("B", "a2")], 2) == ["Area b2 is in no district."]
  expect defects([top, district("B", "a2 b2 b1")], 2)
    == ["Area b1 is listed more than once: in A and in B."]
  expect defects([top, district("B", "a2 b2 b2")], 2)
    == ["Area b2 is listed more than once: in B and in B."]
}

test "every defect is reported at once" {
  expect defects([], 2).size == 5
  expect defects([district("A", "a1 a1 b1 a2 x"), district("A", "")], 3).size == 6
}

test "a district's name has from 1 to 200 characters, in any script" {
  letter = each("x", "語")
  expect DistrictName.of(letter.repeat(200)) is not none
  expect DistrictName.of(letter.repeat(201)) is none and DistrictName.of(" ") is none
}
