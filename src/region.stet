// The small areas that districts are built from, and how they meet.
import json { Json }
import unicode
import ./spelling

pub type Name = Text where not it.is_blank(), "can't be blank"
pub type Population = Int where it >= 0
pub type Length = Int where it >= 0

// The region as the commission supplies it.
pub data Listing {
  areas: List<ListedArea>,
  borders: List<ListedBorder>,
  ferries: List<ListedFerry> = [],
}

pub data ListedArea { id: Name, population: Population, communities: List<Name> = [] }

// A length of 0 says that the two areas touch only at a corner.
pub data ListedBorder { from: Text, to: Text, length: Length }
pub data ListedFerry { from: Text, to: Text }

pub Listing is Json

pub type RegionError =
  | repeated_area(Text)
  | unknown_area(Text)
  | linked_to_itself(Text)
  | repeated_border(Text, Text)
  | blank_community(area: Text)
  | no_people
  | too_many_people
  | borders_too_long

RegionError is Shown {
  fn text(self) -> Text {
    match self {
      :repeated_area(id) => "area {id} is listed twice"
      :unknown_area(id) => "a border or a ferry names {id}, which isn't an area"
      :linked_to_itself(id) => "a border or a ferry links {id} to itself"
      :repeated_border(from, to) => "the border between {from} and {to} is listed twice"
      :blank_community(id) => "area {id} is in a community whose name is blank"
      :no_people => "nobody lives in the region"
      :too_many_people => "the total population doesn't fit in 64 bits"
      :borders_too_long => "the total length of the borders doesn't fit in 64 bits"
    }
  }
}

// Areas and communities are numbered by their positions in the region's lists.
pub data Area { id: Text, population: Population, communities: List<Size> }
pub data Community { name: Text, area_count: Size = 0, population: Population = 0 }

// A corner has no length, so it can't be stored as a border.
pub data Border { neighbor: Size, length: Length } where length > 0

pub type Region {
  internal readonly areas: List<Area>,
  internal readonly communities: List<Community>,
  internal readonly population: Population,
  // These two have an entry for each area, and list each link from both of its ends.
  internal readonly borders: List<List<Border>>,
  internal readonly ferries: List<List<Size>>,
  area_numbers: Map<Text, Size>,
  community_numbers: Map<Text, Size>,
}
  claim every number, area in @areas { @area_numbers.get(area.id) == number }
  claim every id, number in @area_numbers { number < @areas.size and @areas[number].id == id }
  claim @borders.size == @areas.size and @ferries.size == @areas.size
  claim every area, around in @borders {
    every border in around {
      border.neighbor < @borders.size
        and border.neighbor != area
        and meets(@borders[border.neighbor], area)
    }
  }
  claim every area, ports in @ferries {
    every other in ports { other < @ferries.size and @ferries[other].has(area) }
  }
  claim every a in 0..@borders.size {
    every b in 0..@borders.size { length_with(@borders[a], b) == length_with(@borders[b], a) }
  }
  claim @population == @areas.sum(area => area.population)
  claim are_tallied(@communities, @areas) and are_indexed(@communities, @community_numbers)

// Whether the listing gives the two areas more than a corner in common.
pub spec fn share_a_border(listed: [ListedBorder], a: Str, b: Str) -> Bool {
  any border in listed {
    border.length > 0
      and (border.from == a and border.to == b or border.from == b and border.to == a)
  }
}

pub spec fn share_a_ferry(listed: [ListedFerry], a: Str, b: Str) -> Bool {
  any ferry in listed {
    ferry.from == a and ferry.to == b or ferry.from == b and ferry.to == a
  }
}

// Whether one of an area's borders is with this neighbor.
pub spec fn meets(borders: [Border], neighbor: Int) -> Bool {
  any border in borders { border.neighbor == neighbor }
}

pub spec fn length_with(borders: [Border], neighbor: Int) -> Int {
  borders.sum(border => if border.neighbor == neighbor { border.length } else { 0 })
}

pub spec fn listed_length(listed: [ListedBorder], a: Str, b: Str) -> Int {
  listed.sum(each => {
    is_theirs = each.from == a and each.to == b or each.from == b and each.to == a
    if is_theirs { each.length } else { 0 }
  })
}

// Whether each community has the count and the people of the areas that are in it.
pub spec fn are_tallied(communities: [Community], areas: [Area]) -> Bool {
  (every area in areas {
    area.communities.all_distinct(number => number)
      and every number in area.communities { number < communities.size }
  })
    and every number, community in communities {
      community.area_count == areas.count(area => area.communities.has(number))
        and community.population
          == areas.sum(area => if area.communities.has(number) { area.population } else { 0 })
    }
}

// Whether these are all the borders that the listing gives a length, with those lengths.
pub spec fn are_listed(
  borders: [List<Border>],
  areas: [ListedArea],
  listed: [ListedBorder],
) -> Bool {
  borders.size == areas.size and every a, around in borders {
    (every border in around { border.neighbor < areas.size and border.neighbor != a })
      and every b in 0..areas.size {
        meets(around, b) == share_a_border(listed, areas[a].id, areas[b].id)
          and length_with(around, b) == listed_length(listed, areas[a].id, areas[b].id)
      }
  }
}

// Whether these are all the listing's ferries, and no others.
pub spec fn are_scheduled(
  ferries: [List<Size>],
  areas: [ListedArea],
  listed: [ListedFerry],
) -> Bool {
  ferries.size == areas.size and every a, ports in ferries {
    (every b in ports { b < areas.size }) and every b in 0..areas.size {
      ports.has(b) == share_a_ferry(listed, areas[a].id, areas[b].id)
    }
  }
}

// Whether these are the numbers of all the named communities, and of no others.
spec fn are_named(joined: [Size], names: [Name], numbers: Map<Text, Size>) -> Bool {
  (every name in names {
    numbers.get(spelling.key(name)) is some(number) and joined.has(number)
  })
    and every number in joined {
      any name in names { numbers.get(spelling.key(name)) == number }
    }
}

// Whether the numbers are filed under the communities' own names, and under no others.
spec fn are_indexed(communities: [Community], numbers: Map<Text, Size>) -> Bool {
  (every number, community in communities { numbers.get(spelling.key(community.name)) == number })
    and every key, number in numbers {
      number < communities.size and spelling.key(communities[number].name) == key
    }
}

pub fn Region.new(listing: Listing) -> Region fails RegionError {
  // The region has the listed areas, with their populations.
  claim if succeeds {
    result.areas.size == listing.areas.size and every number, area in result.areas {
      area.id == listing.areas[number].id and area.population == listing.areas[number].population
    }
  }

  claim if succeeds {
    result.population == listing.areas.sum(area => area.population)
  }

  // A corner never becomes a border or a ferry, and no link is lost.
  claim if succeeds { are_listed(result.borders, listing.areas, listing.borders) }
  claim if succeeds {
    are_scheduled(result.ferries, listing.areas, listing.ferries)
  }

  // An area is in just the communities that its listing names.
  claim if succeeds {
    every number, area in result.areas {
      are_named(area.communities, listing.areas[number].communities, result.community_numbers)
    }
  }

  area_numbers = number_areas(listing.areas)
  population = total_population(listing.areas)
  var areas = List<Area>(), directory = Directory {}
  for number, listed in listing.areas {
    invariant areas.size == number and are_tallied(directory.communities, areas)
    invariant every done, area in areas {
      are_named(area.communities, listing.areas[done].communities, directory.numbers)
    }

    if listed.communities.any(name => spelling.is_blank(name)) {
      fail RegionError.blank_community(listed.id)
    }

    communities = directory.enroll(listed)
    areas.push(Area { id: listed.id, population: listed.population, communities })
  }

  Region {
    areas,
    communities: directory.communities,
    population,
    borders: link_borders(listing, area_numbers),
    ferries: link_ferries(listing, area_numbers),
    area_numbers,
    community_numbers: directory.numbers,
  }
}

// Unknown fields are refused, since a misspelled "ferries" would silently change every assessment.
pub fn Region.read(source: [u8]) -> Region fails RegionError | json.Error {
  Region.new(json.decode_strict<Listing>(source))
}

internal fn Region.find_area(self, id: Str) -> Size? {
  claim if result is some(number) { number < @areas.size }
  claim every number, area in @areas { (result == number) == (area.id == id) }

  @area_numbers.get(id)
}

internal fn Region.find_community(self, name: Str) -> Size? {
  // Only a community's whole name finds it.
  claim if result is some(number) { number < @communities.size }
  claim every number, community in @communities {
    (result == number) == (spelling.key(community.name) == spelling.key(name))
  }

  @community_numbers.get(spelling.key(name))
}

fn number_areas(areas: [ListedArea]) -> Map<Text, Size> {
  claim if succeeds {
    every number, area in areas { result.get(area.id) == number }
  }

  claim if succeeds {
    every id, number in result { number < areas.size and areas[number].id == id }
  }

  var numbers = Map<Text, Size>()
  for number, area in areas {
    if numbers.has(area.id) { fail RegionError.repeated_area(area.id) }
    numbers[area.id] = number
  }

  numbers
}

// Once the total fits, so does the population of any district or community.
fn total_population(areas: [ListedArea]) -> Population {
  var total: Population = 0
  for area in areas {
    total = total.checked_add(area.population) else fail RegionError.too_many_people
  }

  if total == 0 { fail RegionError.no_people }
  total
}

// The communities that have been named so far. Names are compared by `spelling.key`, so that a
// stray capital or space can't make two communities of one and hide its division.
type Directory { communities: List<Community> = [], numbers: Map<Text, Size> = Map() }
  claim are_indexed(@communities, @numbers)

// Counts the area in each of its communities, and returns their numbers.
fn Directory.enroll(edit self, area: ListedArea) -> List<Size> {
  claim result.all_distinct(number => number)
    and every number in result { number < @communities.size }
  claim @communities.size >= old @communities.size and every number, community in @communities {
    is_updated(community, (old @communities).get(number), area, result.has(number))
  }

  claim are_named(result, area.communities, @numbers)
  claim every name, number in old @numbers { @numbers.get(name) == number }

  var joined = Set<Size>()
  for at, name in area.communities {
    invariant are_named(joined.items().map(entry => entry.key), area.communities[..at], @numbers)
    invariant every known, number in old @numbers { @numbers.get(known) == number }
    invariant every number: Size { not joined.has(number) or number < @communities.size }
    invariant @communities.size >= old @communities.size
      and every number, community in @communities {
        is_updated(community, (old @communities).get(number), area, joined.has(number))
      }

    number = @numbers.get_or_insert(spelling.key(name), @communities.size)
    if number == @communities.size { @communities.push(Community { name: unicode.trim(name) }) }
    if joined.add(number) {
      @communities[number].area_count += 1
      @communities[number].population += area.population
    }
  }

  joined.keys()
}

// Whether the community has grown by the area if that has joined it, and otherwise not at all.
spec fn is_updated(now: Community, before: Community?, area: ListedArea, has_joined: Bool) -> Bool {
  now.area_count == (before?.area_count else 0) + Int(has_joined)
    and now.population == (before?.population else 0) + if has_joined { area.population } else { 0 }
}

fn find_ends(from: Str, to: Str, numbers: Map<Text, Size>) -> (Size, Size) {
  a = numbers.get(from) else fail RegionError.unknown_area(from)
  b = numbers.get(to) else fail RegionError.unknown_area(to)
  if a == b { fail RegionError.linked_to_itself(from) }
  (a, b)
}

fn link_borders(listing: Listing, numbers: Map<Text, Size>) -> List<List<Border>> {
  proved require every id, number in numbers {
    number < listing.areas.size and listing.areas[number].id == id
  }

  proved require every number, area in listing.areas { numbers.get(area.id) == number }

  claim if succeeds { are_listed(result, listing.areas, listing.borders) }

  var borders = List.filled(listing.areas.size, List<Border>())
  var seen = Set<(Size, Size)>(), total = 0
  for at, border in listing.borders {
    invariant are_listed(borders, listing.areas, listing.borders[..at])

    (a, b) = find_ends(border.from, border.to, numbers)

    // A repeat might be the same border or a second stretch of it, and a guess would skew scores.
    if not seen.add((min(a, b), max(a, b))) {
      fail RegionError.repeated_border(border.from, border.to)
    }

    // Once the total fits, so do the borders of any district.
    total = total.checked_add(border.length) else fail RegionError.borders_too_long
    if border.length > 0 {
      borders[a].push(Border { neighbor: b, length: border.length })
      borders[b].push(Border { neighbor: a, length: border.length })
    }
  }

  borders
}

fn link_ferries(listing: Listing, numbers: Map<Text, Size>) -> List<List<Size>> {
  proved require every id, number in numbers {
    number < listing.areas.size and listing.areas[number].id == id
  }

  proved require every number, area in listing.areas { numbers.get(area.id) == number }

  claim if succeeds { are_scheduled(result, listing.areas, listing.ferries) }

  var ferries = List.filled(listing.areas.size, List<Size>())
  for at, ferry in listing.ferries {
    invariant are_scheduled(ferries, listing.areas, listing.ferries[..at])

    (a, b) = find_ends(ferry.from, ferry.to, numbers)
    ferries[a].push(b)
    ferries[b].push(a)
  }

  ferries
}
