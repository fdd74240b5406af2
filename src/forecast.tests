import ./plan { DrawnDistrict, PlanRules, list_defects }
import ./region { Listing }
import ./samples { grid, plan_of, with_community, with_ferry }

fn plan_from(region: Region, district_of: [Size], count: Size) -> Plan? {
  var districts = List.filled_by(count, number => DrawnDistrict { name: "{number}", areas: [] })
  for area, district in district_of { districts[district].areas.push(region.areas[area].id) }
  rules = PlanRules { districts: count, place_empty_areas: false }
  if not list_defects(region, districts, rules).is_empty() { return none }
  Plan.build(region, districts)
}

fn expect_exact_forecasts(region: Region, plan: Plan) {
  survey = Survey.new(region, plan)
  forecast = Forecast.new(region, plan, survey)
  for transfer in forecast.transfers() {
    var districts = copy survey.districts, communities = copy survey.communities
    for change in forecast.changes(transfer) {
      match (change.subject, change.facts) {
        (:district(number), :district(facts)) => districts[number] = facts
        (:community(number), :community(facts)) => communities[number] = facts
        else => panic("the facts suit the subject")
      }
    }

    var district_of = copy plan.district_of
    district_of[transfer.area] = transfer.to
    moved = plan_from(region, district_of, plan.names.size) else panic("the plan stays valid")
    actual = Survey.new(region, moved)
    expect districts == actual.districts and communities == actual.communities
  }
}

fn sweep(listing: Listing, count: Size) {
  region = Region.new(listing)
  for code in 0..count.pow(region.areas.size) {
    district_of = List<Size>.filled_by(region.areas.size, area => code / count.pow(area) % count)
    if plan_from(region, district_of, count) is some(plan) { expect_exact_forecasts(region, plan) }
  }
}

test "in every plan of two districts, each forecast is what a new survey finds" {
  var listing =
    with_ferry(with_ferry(grid("1 2 4 ~ 512/8 16 32/64 128 256"), "e1", "c1"), "a1", "c3")
  listing = with_community(with_community(listing, "Ash", "a1 b1 a2"), "Bay", "b1 c1 e1")
  sweep(listing, 2)
}

test "the same holds for three districts, with a ferry that runs beside a border" {
  var listing = with_ferry(with_ferry(grid("1 2 4/8 16 32"), "a1", "b1"), "a2", "c1")
  listing = with_community(with_community(listing, "Ash", "a1 b1"), "Bay", "b1")
  sweep(listing, 3)
}

test "an area moves only across a border or a ferry, and never empties its district" {
  region = Region.new(with_ferry(grid("1 1 ~ 1/1 ~ 1 ~"), "a1", "d1"))
  plan = plan_of(region, "AA~B/C~B~")
  survey = Survey.new(region, plan)
  moves = Forecast.new(region, plan, survey).transfers()
  expect moves.map(move => "{region.areas[move.area].id} {plan.names[move.to]}").sorted()
    == ["a1 B", "a1 C", "d1 A"]
}
