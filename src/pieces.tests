import ./samples { grid, plan_of, with_ferry }

fn counts(links: Links, plan: Plan) -> List<Int> {
  Pieces.find(links, plan).in_district.map(pieces => pieces.size)
}

test "a district that winds around another is one piece" {
  region = Region.new(grid("1 1 1/1 1 1/1 1 1"))
  expect counts(land_links(region), plan_of(region, "ABA/ABA/AAA")) == [1, 1]
}

test "a corner doesn't connect a district, and nor does a way through another" {
  region = Region.new(grid("1 1/1 1"))
  pieces = Pieces.find(land_and_ferry_links(region), plan_of(region, "AB/BA"))
  expect pieces == Pieces { piece_of: [0, 1, 2, 3], in_district: [[0, 3], [1, 2]] }
}

test "a ferry joins two pieces only if both of its ends are in the district" {
  region = Region.new(with_ferry(grid("1 1 ~ 1"), "d1", "b1"))
  expect counts(land_links(region), plan_of(region, "AB~B")) == [1, 2]
  expect counts(land_and_ferry_links(region), plan_of(region, "AB~B")) == [1, 1]
  expect counts(land_and_ferry_links(region), plan_of(region, "AB~A")) == [2, 1]
}
