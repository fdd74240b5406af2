// A slow and obvious assessor, written from the rules in README.md. It shares only the input types
// with the library, and works everything out again for each transfer.
import ./criteria { Test }
import ./exceptions { StatedException }
import ./plan { DrawnDistrict }
import ./region { Listing }
import ./rulebook { Charter, Criterion }

// `home` gives the name of each area's district.
pub data Model {
  listing: Listing,
  charter: Charter,
  home: Map<Text, Text>,
  stated: List<StatedException>,
}

// How far a subject is from passing, as a fraction that is larger when it's worse.
data Miss { way: Text, size: Int, per: Int = 1 }

// `key` is the criterion and the subject.
pub data Outcome { rank: Int, key: Text, miss: Miss }

fn Model.districts(self) -> List<Text> { Set.of(@home.values()).keys().sorted() }

fn Model.communities(self) -> List<Text> {
  Set.of(@listing.areas.flat_map(area => area.communities.map(name => "{name}"))).keys()
}

fn Model.areas_in(self, district: Str) -> List<Text> {
  @listing.areas.filter(area => @home[area.id] == district).map(area => "{area.id}")
}

fn Model.areas_of(self, community: Str) -> List<Text> {
  @listing.areas
    .filter(area => area.communities.any(name => name == community))
    .map(area => "{area.id}")
}

fn Model.people(self, ids: [Text]) -> Int {
  @listing.areas.filter(area => ids.has(area.id)).sum(area => area.population)
}

fn Model.links(self, with_ferries: Bool) -> List<(Text, Text)> {
  var links = @listing.borders.filter(each => each.length > 0).map(each => (each.from, each.to))
  if with_ferries { links += @listing.ferries.map(each => (each.from, each.to)) }
  links + links.map(((a, b)) => (b, a))
}

pub fn Model.pieces(self, district: Str, with_ferries: Bool) -> Int {
  ids = @areas_in(district)
  links = @links(with_ferries).filter(((a, b)) => ids.has(a) and ids.has(b))
  var label = Map.of(ids, id => (id, id))
  for _ in ids {
    for (a, b) in links {
      if label[b] < label[a] { label[a] = label[b] }
    }
  }

  Set.of(label.values()).size
}

// The length of the borders that have this many of their two sides in the district.
fn Model.border_length(self, district: Str, sides: Int) -> Int {
  @listing.borders
    .filter(each => [@home[each.from], @home[each.to]].count(name => name == district) == sides)
    .sum(each => each.length)
}

// In ten-thousandths of a person for each district.
fn Model.excess(self, population: Int) -> Int {
  (population * @charter.districts - @people(@home.keys())) * 10_000
}

// `limit` replaces the test's own percentage, in hundredths.
fn Model.miss(self, test: Test, subject: Str, limit: Int? = none) -> Miss? {
  match test {
    :population(rule) => {
      excess = @excess(@people(@areas_in(subject)))
      if excess.abs() <= (limit else rule.max_deviation.units) * @people(@home.keys()) {
        return none
      }

      Miss { way: if excess > 0 { "over" } else { "under" }, size: excess.abs() }
    }
    :connected(rule) => {
      size = @pieces(subject, rule.ferries_connect)
      if size == 1 { none } else { Miss { way: "pieces", size } }
    }
    :compact(rule) => {
      (inner, outer) = (@border_length(subject, 2), @border_length(subject, 1))
      if @areas_in(subject).size == 1 { return none }
      if inner * 10_000 >= (limit else rule.min_score.units) * (inner + outer) { return none }
      Miss { way: "shape", size: outer, per: inner + outer }
    }
    :communities(rule) => {
      size = @spread(subject)
      if size <= rule.max_districts { none } else { Miss { way: "divided", size } }
    }
  }
}

fn Model.spread(self, community: Str) -> Int {
  Set.of(@areas_of(community).map(id => @home[id])).size
}

// Whether the community's people could be shared among this many districts with none too full.
fn Model.would_fit(self, community: Str, districts: Int) -> Bool {
  fullest = @people(@areas_of(community)).ceil_div(districts)
  @charter.criteria.all(criterion => {
    :population(rule) = criterion.test else return true
    not criterion.mandatory or @excess(fullest) <= rule.max_deviation.units * @people(@home.keys())
  })
}

pub fn Model.supports(self, stated: StatedException) -> Bool {
  subject = stated.subject
  criterion = @charter.criteria.first_where(each => each.name == stated.criterion) else return false
  allowance =
    criterion.exceptions.first_where(each => each.ground.name == stated.ground) else return false
  if not @subjects(criterion).has(subject) or @miss(criterion.test, subject) is none {
    return false
  }

  if allowance.limit is some(limit) and @miss(criterion.test, subject, limit.units) is not none {
    return false
  }

  match allowance.ground {
    :ferry => @pieces(subject, with_ferries: true) == 1
    :island => @border_length(subject, 1) == 0
    :whole_community => @communities().any(name => @areas_of(name) == @areas_in(subject))
    :too_large => not @would_fit(subject, @spread(subject) - 1)
  }
}

fn Model.subjects(self, criterion: Criterion) -> List<Text> {
  if criterion.test is :communities(_) { @communities() } else { @districts() }
}

// `grade` is violation, weakness or excused.
pub fn Model.outcomes(self, grade: Str) -> List<Outcome> {
  var outcomes = List<Outcome>()
  for rank, criterion in @charter.criteria {
    for subject in @subjects(criterion) {
      miss = @miss(criterion.test, subject) else continue
      is_excused = @stated.any(
        each => each.criterion == criterion.name and each.subject == subject and @supports(each)
      )
      found = if is_excused {
        "excused"
      } else if criterion.mandatory {
        "violation"
      } else {
        "weakness"
      }

      if found == grade {
        outcomes.push(Outcome { rank, key: "{criterion.name} {subject}", miss })
      }
    }
  }

  outcomes
}

// A line for each violation and each transfer that cures it, with what else it cures, weakens and
// deepens.
pub fn Model.cures(self) -> List<Text> {
  before = @outcomes("violation")
  weak = @outcomes("weakness").map(each => each.key)
  var cures = List<Text>()
  for (id, to) in Set.of(@links(with_ferries: true).map(((a, b)) => (a, @home[b]))) {
    if to == @home[id] or @areas_in(@home[id]).size == 1 { continue }
    var moved = copy self
    moved.home[id] = to
    after = moved.outcomes("violation")
    if not after.all(now => before.any(was => is_no_worse(now, was))) { continue }
    weakens = moved.outcomes("weakness").map(each => each.key).filter(key => not weak.has(key))
    deepens = deepened(self, moved).map(each => each.key)
    cured = only_in(before, after).map(each => each.key)
    for key in cured {
      others = cured.filter(other => other != key)
      effects = "{others.sorted()} {weakens.sorted()} {deepens.sorted()}"
      cures.push("{key}: {id} {@home[id]} {to} {effects}")
    }
  }

  cures.sorted()
}

// Of two transfers, the one whose list is less comes first.
pub fn Model.demerits(self, id: Str, to: Str) -> List<Int> {
  var moved = copy self
  moved.home[id] = to
  cured = only_in(@outcomes("violation"), moved.outcomes("violation"))
  weakened = only_in(moved.outcomes("weakness"), @outcomes("weakness"))
  ranks = @charter.criteria.size
  var demerits = List.filled(3 * ranks, 0)
  for outcome in cured { demerits[outcome.rank] -= 1 }
  for outcome in weakened { demerits[ranks + outcome.rank] += 1 }
  for outcome in deepened(self, moved) { demerits[2 * ranks + outcome.rank] += 1 }
  demerits + [@people(["{id}"])]
}

// How many violations and weaknesses there are under each criterion.
pub fn Model.misses(self) -> List<Int> {
  listed = @outcomes("violation") + @outcomes("weakness")
  List.filled_by(@charter.criteria.size, rank => listed.count(each => each.rank == rank))
}

// Each criterion's figure. Percentages are in hundredths.
pub fn Model.figures(self) -> List<Int> {
  @charter.criteria.map(criterion => {
    values = @subjects(criterion).map(subject => @measure(criterion.test, subject)).sorted()
    match criterion.test {
      :population(_) => values[values.size - 1]
      :compact(_) => values[0]
      :connected(_) | :communities(_) => values.sum() - values.size
    }
  })
}

fn Model.measure(self, test: Test, subject: Str) -> Int {
  match test {
    :population(_) => @excess(@people(@areas_in(subject))).abs().ceil_div(@people(@home.keys()))
    :compact(_) => {
      (inner, outer) = (@border_length(subject, 2), @border_length(subject, 1))
      if @areas_in(subject).size == 1 or outer == 0 { return 10_000 }
      inner * 10_000 / (inner + outer)
    }
    :connected(rule) => @pieces(subject, rule.ferries_connect)
    :communities(_) => @spread(subject)
  }
}

// The best transfer after which a plan that has violations would have none, as "area from to".
pub fn Model.full_cure(self) -> Text? {
  if @outcomes("violation").is_empty() { return none }
  links = @links(with_ferries: true)
  var moves = List<(Text, Text)>()
  for id, from in @home {
    for to in @districts() {
      if to == from or @areas_in(from).size == 1 { continue }
      if not links.any(((a, b)) => a == id and @home[b] == to) { continue }
      var moved = copy self
      moved.home[id] = to
      if moved.outcomes("violation").is_empty() { moves.push((id, to)) }
    }
  }

  (id, to) = try moves.min_by(((area, district)) => @demerits(area, district))
  "{id} {@home[id]} {to}"
}

// All that a plan is compared on, in order. Each has a label, and a value that's better if lower.
pub fn Model.comparisons(self) -> List<(Text, Int)> {
  (misses, figures) = (@misses(), @figures())
  var comparisons = List<(Text, Int)>()
  for mandatory in [true, false] {
    for rank, criterion in @charter.criteria {
      if criterion.mandatory == mandatory {
        comparisons.push(("{criterion.name} misses", misses[rank]))
      }
    }
  }

  for rank, criterion in @charter.criteria {
    sign = if criterion.test is :compact(_) { -1 } else { 1 }
    comparisons.push(("{criterion.name} figure", sign * figures[rank]))
  }

  comparisons
}

// Each plan's place, and what put it behind the nearest better one, given each plan's comparisons.
pub fn standings(plans: [List<(Text, Int)>]) -> List<(Int, Text?)> {
  plans.map(plan => {
    ahead = plans.filter(other => other < plan)
    nearest = ahead.max() else return (1, none)
    (ahead.size + 1, plan.first_where(each => not nearest.has(each)).map(each => each.0))
  })
}

fn only_in(these: [Outcome], others: [Outcome]) -> List<Outcome> {
  these.filter(each => not others.any(other => other.key == each.key))
}

// The weaknesses that both plans have, and that are worse in the second, whichever way they miss.
fn deepened(before: Model, after: Model) -> List<Outcome> {
  weak = before.outcomes("weakness")
  after.outcomes("weakness").filter(
    now => weak.any(
      was => now.key == was.key and now.miss.size * was.miss.per > was.miss.size * now.miss.per
    )
  )
}

fn is_no_worse(now: Outcome, was: Outcome) -> Bool {
  now.key == was.key
    and now.miss.way == was.miss.way
    and now.miss.size * was.miss.per <= was.miss.size * now.miss.per
}

// Writes out every defect of a plan, and only then shortens the list. `ids` are the region's,
// and `placed` are those that may be left out.
pub fn listed_defects(
  ids: [Text],
  districts: [DrawnDistrict],
  required: Int,
  placed: [Text] = [],
) -> List<Text> {
  var all = List<Text>()
  for at, district in districts {
    name = district.name
    if districts[..at].any(other => other.name == name) {
      all.push("More than one district is called {name}.")
    }

    if district.areas.is_empty() { all.push("District {name} has no areas.") }
    for id in district.areas {
      if not ids.has(id) { all.push("District {name} lists {id}, which isn't an area.") }
    }
  }

  all.sort()
  if districts.size != required {
    all.insert(0, "The plan has {districts.size.with_noun("district")}, and needs {required}.")
  }

  for id in ids {
    homes = districts
      .flat_map(each => each.areas.filter(area => area == id).map(_ => "in {each.name}"))
      .sorted()
    if homes.is_empty() and not placed.has(id) { all.push("Area {id} is in no district.") }
    if homes.size > 1 {
      others = if homes.size > 5 { ", and {(homes.size - 5).with_noun("more time")}" } else { "" }
      all.push("Area {id} is listed more than once: {homes.first_items(5).join(" and ")}{others}.")
    }
  }

  if all.size <= 100 {
    all
  } else {
    all[..100] + ["And {(all.size - 100).with_noun("more defect")}."]
  }
}

// Each empty area that the districts leave out and that has a neighboring district, with the name
// of the one that gets it.
pub fn placements(listing: Listing, districts: [DrawnDistrict]) -> List<(Text, Text)> {
  var placed = List<(Text, Text)>()
  for area in listing.areas {
    if area.population > 0 or districts.any(each => each.areas.has(area.id)) { continue }
    lengths = districts.map(each => each.areas.sum(id => shared_length(listing, area.id, id)))
    tied = districts.filter(
      each => each.areas.sum(id => shared_length(listing, area.id, id)) == lengths.max()
    )
    for other in listing.areas {
      if shared_length(listing, area.id, other.id) == 0 { continue }
      district = tied.first_where(each => each.areas.has(other.id)) else continue
      placed.push((area.id, district.name))
      break
    }
  }

  placed
}

fn shared_length(listing: Listing, a: Str, b: Str) -> Int {
  listing.borders
    .filter(each => each.from == a and each.to == b or each.from == b and each.to == a)
    .sum(each => each.length)
}
