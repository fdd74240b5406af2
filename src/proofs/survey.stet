part of survey

spec fn areas_in(district_of: [Size], district: Int) -> [Int] {
  range_list(0, district_of.size).filter(area => district_of.get(area) == district)
}

// How many of the areas before `end` are in both the community and the district.
spec fn held_before(layout: Layout, community: Size, district: Int, end: Int) -> Int {
  range_list(0, end)
    .count(area => layout.is_in(area, district) and layout.belongs_to(area, community))
}

pub proof fn spread_is_size(layout: Layout, spreads: [Map<Size, Int>], community: Size) {
  require layout.is_complete(), are_spreads(spreads, layout), community < spreads.size

  claim spreads[community].size == layout.spread(community)

  listed = spreads[community].entry_list().map(entry => Int(entry.key))
  prove every district in listed { layout.held(community, district) > 0 }
  prove every district in 0..layout.district_count {
    listed.has(district) == (layout.held(community, district) > 0)
  }

  size_is_count(listed, layout.district_count)
}

proof fn size_is_count(numbers: [Int], end: Int) {
  require numbers.all_distinct(number => number), every number in numbers { 0 <= number < end }

  claim numbers.size == range_list(0, end).count(number => numbers.has(number))

  if numbers.last() is some(last) {
    rest = numbers[..numbers.size - 1]
    size_is_count(rest, end)
    count_differs_at(
      range_list(0, end),
      last,
      number => numbers.has(number),
      number => rest.has(number),
    )
  }
}
