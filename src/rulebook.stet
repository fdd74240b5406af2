// The commission's ranked criteria, and the exceptions that each allows.
import json { Json }
import ./criteria { CompactTest, DistrictCount, Percent, PopulationTest, Quota, Test }
import ./plan { PlanRules }
import ./region { Name, Population, Region }
import ./spelling

// The criteria as the commission supplies them, most important first.
pub data Charter {
  districts: DistrictCount,
  place_empty_areas: Bool = false,  // for a plan that leaves them out
  criteria: List<Criterion>,
}

pub data Criterion { name: Name, mandatory: Bool, test: Test, exceptions: List<Allowance> = [] }

// `limit` is a looser percentage that an excepted district still has to meet.
pub data Allowance { ground: Ground, limit: Percent? = none }

pub type Ground = ferry | island | whole_community | too_large

pub Charter is Json

// Unknown fields are refused, since a misspelled "limit" would silently lift the limit.
pub fn Charter.read(source: [u8]) -> Charter fails json.Error {
  json.decode_strict<Charter>(source)
}

// Which tests each ground can excuse.
table suits(ground: Ground, test: Test) -> Bool {
  :ferry           | :connected(_)                 => true
  :island          | :population(_)                => true
  :whole_community | :population(_) or :compact(_) => true
  :too_large       | :communities(_)               => true
  _                | _                             => false
}

// The test with a looser limit, or none if it has no percentage or this one isn't looser.
pub fn loosened(test: Test, limit: Percent) -> Test? {
  match test {
    :population(usual) if limit > usual.max_deviation =>
      :population(PopulationTest { max_deviation: limit })
    :compact(usual) if limit < usual.min_score => :compact(CompactTest { min_score: limit })
    else => none
  }
}

pub type CharterError =
  | too_few_areas(districts: Int, areas: Int)
  | blank_criterion(rank: Int)
  | repeated_criterion(Text)
  | repeated_ground(criterion: Text, Ground)
  | unsuitable_ground(criterion: Text, Ground)
  | unusable_limit(criterion: Text, Ground)
  | no_population_limit(criterion: Text)

CharterError is Shown {
  fn text(self) -> Text {
    match self {
      :too_few_areas(districts, areas) =>
        "{districts} districts can't be made from {areas.with_noun("area", "areas")}"
      :blank_criterion(rank) => "the name of criterion {rank} is blank"
      :repeated_criterion(name) => "more than one criterion is called {name}"
      :repeated_ground(name, ground) => "{name}: the ground {ground.name} is listed twice"
      :unsuitable_ground(name, ground) => "{name}: the ground {ground.name} can't excuse this test"
      :unusable_limit(name, ground) =>
        "{name}: the limit for {ground.name} has to loosen a percentage in the test"
      :no_population_limit(name) =>
        "{name}: the ground too_large needs a mandatory population criterion"
    }
  }
}

// A criterion's rank is its position in `criteria`.
pub type Rulebook {
  pub readonly criteria: List<Criterion>,
  pub readonly quota: Quota,
  pub readonly plan_rules: PlanRules,
  // The most people that the mandatory criteria let a district have, if they set a limit.
  pub readonly capacity: i128?,
}
  claim @plan_rules.districts == @quota.districts
  claim @criteria.all_distinct(criterion => spelling.key(criterion.name))
  claim every criterion in @criteria {
    criterion.exceptions.all_distinct(allowance => allowance.ground)
  }

pub fn Rulebook.new(charter: Charter, region: Region) -> Rulebook {
  claim if succeeds {
    result.criteria == charter.criteria
      and result.quota.people == region.population
      and result.quota.districts == charter.districts
      and result.plan_rules.place_empty_areas == charter.place_empty_areas
  }

  // The capacity is the largest population that no mandatory criterion finds too large.
  claim if succeeds {
    every population: Population {
      (result.capacity is some(most) and population > most) == any criterion in charter.criteria {
        criterion.mandatory
          and criterion.test is :population(test)
          and (population * charter.districts - region.population) * 10_000
            > test.max_deviation.units * region.population
      }
    }
  }

  if charter.districts > region.areas.size {
    fail CharterError.too_few_areas(charter.districts, region.areas.size)
  }

  quota = Quota { people: region.population, districts: charter.districts }
  capacity = charter.criteria.filter_map(criterion => criterion.capacity(quota)).min()
  var names = Set<Text>()
  for rank, criterion in charter.criteria {
    if spelling.is_blank(criterion.name) { fail CharterError.blank_criterion(rank + 1) }
    if not names.add(spelling.key(criterion.name)) {
      fail CharterError.repeated_criterion(criterion.name)
    }

    criterion.check_exceptions(has_capacity: capacity is not none)
  }

  plan_rules = PlanRules {
    districts: charter.districts,
    place_empty_areas: charter.place_empty_areas,
  }

  Rulebook { criteria: charter.criteria, quota, plan_rules, capacity }
}

pub spec fn Rulebook.is_called(self, rank: Size, name: Str) -> Bool {
  @criteria.get(rank) is some(criterion) and spelling.key(criterion.name) == spelling.key(name)
}

pub fn Rulebook.find_criterion(self, name: Str) -> Size? {
  // Only a criterion's whole name finds it.
  claim every rank: Size { (result == rank) == @is_called(rank, name) }

  key = spelling.key(name)
  @criteria.find_where(criterion => spelling.key(criterion.name) == key)
}

fn Criterion.capacity(self, quota: Quota) -> i128? {
  if @mandatory and @test is :population(test) { quota.most(test.max_deviation) } else { none }
}

fn Criterion.check_exceptions(self, has_capacity: Bool) {
  claim if succeeds { @exceptions.all_distinct(allowance => allowance.ground) }

  var grounds = Set<Ground>()
  for allowance in @exceptions {
    ground = allowance.ground
    if not grounds.add(ground) { fail CharterError.repeated_ground(@name, ground) }
    if not suits(ground, @test) { fail CharterError.unsuitable_ground(@name, ground) }
    if ground is :too_large and not has_capacity { fail CharterError.no_population_limit(@name) }
    if allowance.limit is some(limit) and loosened(@test, limit) is none {
      fail CharterError.unusable_limit(@name, ground)
    }
  }
}
