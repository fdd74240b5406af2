// Small regions and plans for the tests, drawn as pictures.
import ./assessment { Assessment }
import ./commission { Commission }
import ./criteria {
  CommunitiesTest, CompactTest, ConnectedTest, DistrictCount, Percent, PopulationTest,
}
import ./exceptions { StatedException }
import ./plan { DrawnDistrict, Plan, PlanRules, list_defects }
import ./proposal { Proposal }
import ./region { ListedArea, ListedBorder, ListedFerry, Listing, Population, Region }
import ./rulebook { Allowance, Charter, Criterion, Ground }
import ./survey { DistrictFacts, Shape }

// Names a square as a spreadsheet does, so "b1" is the second in the top row.
pub fn square(row: Int, column: Int) -> Text { "{Char(u8('a' + column))}{row + 1}" }

// Square areas with sides of 10. Diagonal neighbors are listed too, as touching at a corner. Rows
// are separated by slashes, and each holds populations, or ~ for sea, as in "5 5/~ 7".
pub fn grid(picture: Str) -> Listing {
  rows = picture.split('/').map(row => row.words().list())
  var listing = Listing { areas: [], borders: [] }
  for row, cells in rows {
    for column, cell in cells {
      if cell == "~" { continue }
      id = square(row, column)
      population = Population.of(cell.to_int() else -1) else panic("a cell holds a population")
      listing.areas.push(ListedArea { id, population })
      for (down, across, length) in [(0, 1, 10), (1, 0, 10), (1, 1, 0), (1, -1, 0)] {
        other = rows.get(row + down)?.get(column + across) else continue
        if other == "~" { continue }
        to = square(row + down, column + across)
        listing.borders.push(ListedBorder { from: id, to, length })
      }
    }
  }

  listing
}

pub fn with_ferry(take listing: Listing, from: Str, to: Str) -> Listing {
  listing.ferries.push(ListedFerry { from, to })
  listing
}

pub fn with_community(take listing: Listing, name: Str, ids: Str) -> Listing {
  for edit area in listing.areas {
    if ids.words().has(area.id) { area.communities.push(name) }
  }

  listing
}

// Each square holds its district's letter, or ~ for none, as in "AB/~B".
pub fn drawn(picture: Str) -> List<DrawnDistrict> {
  var districts = Map<Text, List<Text>>()
  for row, letters in picture.split('/').list() {
    for column, letter in letters.char_list() {
      if letter != '~' {
        districts.get_or_insert("{letter}", []).push(square(row, column))
      }
    }
  }

  districts.map((name, areas) => DrawnDistrict { name, areas }).sorted_by(each => each.name)
}

pub fn plan_of(region: Region, picture: Str) -> Plan {
  districts = drawn(picture)
  rules = PlanRules { districts: districts.size, place_empty_areas: false }
  expect list_defects(region, districts, rules).is_empty()
  Plan.build(region, districts)
}

// An unremarkable district, for a test to vary.
pub fn district_facts() -> DistrictFacts {
  DistrictFacts {
    area_count: 4,
    population: 1000,
    shape: Shape { inner: 40, outer: 40 },
    pieces_by_land: 1,
    pieces_with_ferries: 1,
    is_one_community: false,
  }
}

// These criteria are mandatory, and allow no exceptions.
pub fn equal_population(max_deviation: Percent) -> Criterion {
  Criterion { name: "Equal", mandatory: true, test: :population(PopulationTest { max_deviation }) }
}

pub fn connected(ferries_connect: Bool = false) -> Criterion {
  Criterion {
    name: "Connected",
    mandatory: true,
    test: :connected(ConnectedTest { ferries_connect }),
  }
}

pub fn compact(min_score: Percent) -> Criterion {
  Criterion { name: "Compact", mandatory: true, test: :compact(CompactTest { min_score }) }
}

pub fn undivided() -> Criterion {
  Criterion { name: "Undivided", mandatory: true, test: :communities(CommunitiesTest {}) }
}

pub fn advisory(criterion: Criterion) -> Criterion {
  Criterion { ..criterion, name: "Ideally {criterion.name}", mandatory: false }
}

pub fn allowing(take criterion: Criterion, ground: Ground, limit: Percent? = none) -> Criterion {
  criterion.exceptions.push(Allowance { ground, limit })
  criterion
}

// Each exception is a criterion, a subject and a ground, as in "Connected A ferry".
pub fn stating(lines: [Str]) -> List<StatedException> {
  lines.map(line => {
    [criterion, subject, ground] = line.words().list() else panic("an exception has three words")
    StatedException { criterion, subject, ground }
  })
}

pub fn proposed(picture: Str, stated: [Str] = []) -> Proposal {
  Proposal { name: "Test", districts: drawn(picture), exceptions: stating(stated) }
}

pub fn convened(
  listing: Listing,
  criteria: List<Criterion>,
  districts: DistrictCount,
  place_empty_areas: Bool = false,
) -> Commission {
  Commission.new(Region.new(listing), Charter { districts, place_empty_areas, criteria })
}

// The commission asks for as many districts as the picture has.
pub fn assess(
  listing: Listing,
  criteria: List<Criterion>,
  picture: Str,
  stated: [Str] = [],
  place_empty_areas: Bool = false,
) -> Assessment {
  proposal = proposed(picture, stated)
  convened(listing, criteria, proposal.districts.size, place_empty_areas).assess(proposal)
}
