// Writes the files that the tests of the command give it. The region's is always called "region",
// and the criteria's "criteria".
import json
import server/scenarios { write_file }
import ../criteria { DistrictCount, Percent }
import ../exceptions { StatedException }
import ../plan { DrawnDistrict }
import ../proposal { Proposal }
import ../region { ListedArea, ListedBorder, Listing, Name }
import ../rulebook { Charter, Criterion }
import ../samples {
  advisory, allowing, compact, connected, equal_population, undivided, with_community,
}

pub fn write_region(listing: Listing) { write_file("region", json.encode(listing)) }

pub fn write_criteria(
  districts: DistrictCount,
  criteria: List<Criterion>,
  place_empty_areas: Bool = false,
) {
  write_file("criteria", json.encode(Charter { districts, place_empty_areas, criteria }))
}

// Each district is its name, a colon and its areas, as in "A: a b". The name can be any text.
pub fn write_plan(
  file: Str,
  districts: [Str],
  name: Name = "My map",
  exceptions: List<StatedException> = [],
) {
  drawn = districts.map(line => {
    (district, some(ids)) = line.cut_last(':') else panic("a district has a colon")
    DrawnDistrict { name: district, areas: ids.words().map(id => "{id}") }
  })

  write_file(file, json.encode(Proposal { name, districts: drawn, exceptions }))
}

pub const sample_region: Str = embed "../../sample/region.json"
const sample_criteria: Str = embed "../../sample/criteria.json"
pub const sample_plan: Str = embed "../../sample/plan.json"
const readme_report: Str = embed "../../sample/report.txt"

// Here, the sample plan's file is just called plan.
pub const sample_report = readme_report.replace("sample/plan.json: ", "plan: ")

// Writes the sample's region, criteria and plan, with criteria that it meets and an invalid plan.
pub fn write_sample() {
  write_file("region", sample_region)
  write_file("criteria", sample_criteria)
  write_file("plan", sample_plan)
  write_file("lenient", `{"districts": 3, "criteria": []}`)
  write_plan("empty", [], "Blank")
}

// Each area is an id and its people, as in "a 50", and each border two ids and a length.
pub fn region_of(areas: Str, borders: Str) -> Listing {
  Listing {
    areas: areas.split(',').map(line => {
      [id, people] = line.words().list() else panic("an area has two words")
      ListedArea { id, population: people.to_int() else panic("people are a number") }
    }),
    borders: borders.split(',').map(line => {
      [from, to, length] = line.words().list() else panic("a border has three words")
      ListedBorder { from, to, length: length.to_int() else panic("a length is a number") }
    }),
  }
}

// The first two of these areas are the town of St Ives.
pub fn row_of_four() -> Listing {
  with_community(region_of("a 100, b 100, c 100, d 100", "a b 1, b c 1, c d 1"), "St Ives", "a b")
}

pub fn whole_towns() -> List<Criterion> {
  [equal_population(5), Criterion { ..allowing(undivided(), :too_large), name: "Whole towns" }]
}

// These criteria have the short names that the expected reports and tables use.
pub fn joined() -> Criterion {
  Criterion { ..allowing(connected(), :ferry), name: "Joined" }
}

pub fn towns() -> Criterion { Criterion { ..advisory(undivided()), name: "Towns" } }

pub fn shape(least: Percent) -> Criterion {
  Criterion { ..advisory(compact(least)), name: "Shape" }
}
