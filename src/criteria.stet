// The four tests that a criterion can apply. All of their arithmetic is exact.
import json { Json }
import ./layout { Layout }
import ./merits { passes }
import ./region { Population }
import ./survey { Facts, Shape, Subject }

pub type Hundredths = Decimal(2)
pub type Percent = Hundredths where 0 <= it <= 100
pub type DistrictCount = Int where it >= 1

pub type Test =
  | population(PopulationTest)
  | connected(ConnectedTest)
  | compact(CompactTest)
  | communities(CommunitiesTest)

pub data PopulationTest { max_deviation: Percent }
pub data ConnectedTest { ferries_connect: Bool }
pub data CompactTest { min_score: Percent }
pub data CommunitiesTest { max_districts: DistrictCount = 1 }

pub Test is Json { tag = :member("type") }

// The ideal population is `people / districts`, which is never rounded.
pub data Quota { people: Population, districts: DistrictCount }

// Whether a population is no further from the ideal than the limit allows.
pub spec fn Quota.is_within(self, population: Int, limit: Percent) -> Bool {
  spec gap = population * @districts - @people
  -limit.units * @people <= gap * 10_000 <= limit.units * @people
}

// How far a population is from the ideal, on either side, times the number of districts.
pub fn Quota.distance(self, population: Population) -> i128 {
  (i128(population) * i128(@districts) - i128(@people)).abs()
}

// The smallest population that's allowed.
pub fn Quota.fewest(self, limit: Percent) -> i128 {
  claim every population: Population {
    (population >= result)
      == ((population * @districts - @people) * 10_000 >= -limit.units * @people)
  }

  parts = i128(@districts) * 10_000
  (i128(@people) * i128(10_000 - limit.units) + parts - 1) / parts
}

// The largest population that's allowed.
pub fn Quota.most(self, limit: Percent) -> i128 {
  claim every population: Population {
    (population <= result)
      == ((population * @districts - @people) * 10_000 <= limit.units * @people)
  }

  i128(@people) * i128(10_000 + limit.units) / (i128(@districts) * 10_000)
}

// The compactness score, as a numerator and a denominator: the share of a district's borders that
// lie inside it. A single area can't be drawn any tighter, and nor can a district with no borders,
// so both score in full.
pub fn compactness(area_count: Size, shape: Shape) -> (i128, i128) {
  whole = i128(shape.inner) + i128(shape.outer)
  if area_count == 1 or whole == 0 { (1, 1) } else { (i128(shape.inner), whole) }
}

// How a subject misses a test, and by how much.
pub type Shortfall =
  | too_many(population: Population)
  | too_few(population: Population)
  | in_pieces(count: Size)
  | sprawling(Shape)
  | divided(district_count: Size)

// Returns none if the subject passes, or if the test isn't about that kind of subject.
internal fn Test.shortfall(self, quota: Quota, facts: Facts) -> Shortfall? {
  claim if self is :population(test) and facts is :district(district) {
    (result is none) == quota.is_within(district.population, test.max_deviation)
  }

  claim if self is :connected(test) and facts is :district(district) and not test.ferries_connect {
    (result is none) == (district.pieces_by_land <= 1)
  }

  // True facts get the true answer, and no facts that aren't flattering get a false pass.
  claim every layout: Layout {
    every subject: Subject {
      (if facts.never_flatters(layout, subject) and result is none {
        passes(layout, quota, self, subject, none)
      })
        and if facts.describes(layout, subject) and passes(layout, quota, self, subject, none) {
          result is none
        }
    }
  }

  match (self, facts) {
    (:population(test), :district(district)) => {
      population = district.population
      if population > quota.most(test.max_deviation) { return :too_many(population) }
      if population < quota.fewest(test.max_deviation) { :too_few(population) } else { none }
    }
    (:connected(test), :district(district)) => {
      count = if test.ferries_connect {
        district.pieces_with_ferries
      } else {
        district.pieces_by_land
      }

      if count > 1 { :in_pieces(count) } else { none }
    }
    (:compact(test), :district(district)) => {
      (part, whole) = compactness(district.area_count, district.shape)
      if part * 10_000 < whole * i128(test.min_score.units) {
        :sprawling(district.shape)
      } else {
        none
      }
    }
    (:communities(test), :community(community)) => {
      count = community.district_count
      if count > test.max_districts { :divided(count) } else { none }
    }
    (:population(_) | :connected(_) | :compact(_), :community(_)) => none
    (:communities(_), :district(_)) => none
  }
}
