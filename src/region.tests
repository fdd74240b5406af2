fn area(id: Name, population: Population = 1, communities: List<Name> = []) -> ListedArea {
  ListedArea { id, population, communities }
}

fn border(from: Str, to: Str, length: Length = 1) -> ListedBorder {
  ListedBorder { from, to, length }
}

fn three_areas(borders: List<ListedBorder>, ferries: List<ListedFerry> = []) -> Region {
  Region.new(Listing { areas: [area("a"), area("b"), area("c")], borders, ferries })
}

fn unlinked(areas: List<ListedArea>) -> Region { Region.new(Listing { areas, borders: [] }) }

test "a region is read from JSON, with each link at both ends and no corners" {
  region = Region.read("""
    \{"areas": [\{"id": "a", "population": 5, "communities": ["Ash"]},
               \{"id": "b", "population": 7}, \{"id": "c", "population": 0}],
     "borders": [\{"from": "a", "to": "b", "length": 30}, \{"from": "b", "to": "c", "length": 0}],
     "ferries": [\{"from": "c", "to": "a"}]}
    """)

  expect region.population == 12
  expect region.borders[0] == [Border { neighbor: 1, length: 30 }]
  expect region.borders[1] == [Border { neighbor: 0, length: 30 }]
  expect region.borders[2].is_empty()
  expect region.ferries[0] == [2] and region.ferries[1].is_empty() and region.ferries[2] == [0]
  expect region.find_area("b") == 1 and region.find_area("B") is none
}

test "a community is the same whatever its capitals, and counts each area once" {
  region = unlinked([area("a", 5, ["St Ives", "st ives"]), area("b", 7, ["Vale", " ST IVES"])])
  expect region.communities == [
    Community { name: "St Ives", area_count: 2, population: 12 },
    Community { name: "Vale", area_count: 1, population: 7 },
  ]
  expect region.areas[0].communities == [0] and region.areas[1].communities == [1, 0]
  expect region.find_community("VALE") == 1 and region.find_community("Dale") is none
}

test "a listing that contradicts itself is refused" {
  expect unlinked([area("a"), area("a")]) fails :repeated_area("a")
  expect three_areas([border("a", "x")]) fails :unknown_area("x")
  expect three_areas([], [ListedFerry { from: "y", to: "a" }]) fails :unknown_area("y")
  expect three_areas([border("a", "a")]) fails :linked_to_itself("a")
  expect three_areas([border("a", "b", 0), border("b", "a")]) fails :repeated_border("b", "a")
}

test "totals are checked where they come in" {
  most = Int.max_value()
  expect unlinked([]) fails :no_people
  expect unlinked([area("a", 0)]) fails :no_people
  expect unlinked([area("a", most - 1), area("b", 1)]).population == most
  expect unlinked([area("a", most), area("b", 1)]) fails :too_many_people
  expect three_areas([border("a", "b", most), border("b", "c")]) fails :borders_too_long
}

test "a negative number, a blank id and a misspelled field are refused" {
  source = each(
    `{"areas": [{"id": "a", "population": -1}], "borders": []}`,
    `{"areas": [{"id": " ", "population": 1}], "borders": []}`,
    `{"areas": [{"id": "a", "population": 1}], "borders": [], "ferrys": []}`,
  )

  expect Region.read(source) fails json.Error { .. }
}

test "a community's name is refused if only spaces and invisible characters are in it" {
  name = each<Name>("\u{ad}", "\u{a0}\u{ad}\u{feff}", "\u{ad}\u{200d}")
  expect unlinked([area("a"), area("b", 1, ["Ash", name])]) fails :blank_community("b")

  source =
    `{"areas": [{"id": "a", "population": 1, "communities": ["\u200b \u2060"]}], "borders": []}`
  expect Region.read(source) fails json.Error { path: "areas[0].communities[0]", .. }
}

test "ids match exactly, and a community is shown as it's first spelled" {
  region = unlinked([
    area("a b", 1, [" St\u{a0} I\u{ad}ves "]),
    area("a  b", 1, ["St Ives"]),
    area("\u{ad}"),
  ])
  expect region.communities.map(community => community.name) == ["St\u{a0} I\u{ad}ves"]
  expect region.find_area("a  b") == 1 and region.find_area("a\u{a0}b") is none
}
