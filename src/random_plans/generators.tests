// Makes up small regions, criteria and plans at random, for the other tests in this folder.
import random { Rng }
import ../commission { Commission }
import ../criteria { CommunitiesTest, Percent }
import ../exceptions { StatedException }
import ../model { Model }
import ../plan { DistrictName, DrawnDistrict }
import ../proposal { Proposal }
import ../region { Listing, Region }
import ../rulebook { Charter, Criterion }
import ../samples {
  allowing, compact, connected, equal_population, grid, undivided, with_community, with_ferry,
}

// Every random plan uses these names. The communities' differ only in a space, so a respelling that
// lost it would make them one.
pub const district_names: List<Text> = ["A", "B", "C"]
pub const community_names: List<Text> = ["St Ives", "StIves"]

pub fn pick<T: Copy>(edit rng: Rng, items: [T]) -> T { items[rng.below(items.size)] }

// The top left has two areas side by side, so there is always something to draw.
fn random_listing(edit rng: Rng) -> Listing {
  var picture = "10 10 "
  for cell in 2..12 {
    picture.add(if cell % 4 == 0 { "/" } else { " " })
    picture.add(pick(edit rng, ["0", "5", "10", "10", "10", "20", "~", "~"]))
  }

  var listing = grid(picture)
  for edit border in listing.borders { border.length *= pick(edit rng, [0, 1, 1, 1, 1, 1, 2, 3]) }
  ids = listing.areas.map(area => "{area.id}")
  for _ in 0..rng.below(4) {
    ends = rng.sample(ids, 2)
    listing = with_ferry(listing, ends[0], ends[1])
  }

  for name in community_names {
    run = ids[pick(edit rng, [0, rng.below(ids.size)])..].first_items(rng.between(1, 6))
    listing = with_community(listing, name, run.join(" "))
  }

  listing
}

fn random_criteria(edit rng: Rng) -> List<Criterion> {
  equal = equal_population(pick<Percent>(edit rng, [0, 10, 20, 33.33]))
  max_districts = pick(edit rng, [1, 1, 2])
  usual: List<Criterion> = [
    allowing(allowing(equal, :island, 60), :whole_community),
    allowing(connected(ferries_connect: rng.chance(0.3)), :ferry),
    allowing(compact(pick<Percent>(edit rng, [25, 40, 50])), :whole_community, 20),
    allowing(
      Criterion { ..undivided(), test: :communities(CommunitiesTest { max_districts }) },
      :too_large,
    ),
  ]

  // The ground too_large needs a mandatory limit on population.
  var criteria: List<Criterion> = [Criterion { ..equal_population(80), name: "Cap" }]
  for criterion in usual {
    criteria.push(Criterion { ..criterion, mandatory: rng.chance(0.6) })
  }

  rng.shuffle(edit criteria)
  criteria
}

// Districts are runs of areas, with a few strays.
pub fn random_model(seed: Int) -> Model {
  var rng = random.new(seed)
  listing = random_listing(edit rng)
  names = district_names[..rng.between(2, 3)]
  var home = Map<Text, Text>()
  for at, area in listing.areas {
    run = at * names.size / listing.areas.size
    home[area.id] = names[if rng.chance(0.15) { rng.below(names.size) } else { run }]
  }

  criteria = random_criteria(edit rng)
  var stated = List<StatedException>()
  for criterion in criteria {
    for subject in district_names + community_names {
      for ground in ["ferry", "island", "whole_community", "too_large"] {
        if rng.chance(0.5) {
          stated.push(StatedException { criterion: criterion.name, subject, ground })
        }
      }
    }
  }

  Model {
    listing,
    charter: Charter { districts: Set.of(home.values()).size, criteria },
    home,
    stated,
  }
}

pub fn proposal_of(model: Model) -> Proposal {
  groups = model.home.keys().group_by(id => model.home[id])
  districts = groups.map((name, areas) => DrawnDistrict { name, areas })
  Proposal { name: "Test", districts, exceptions: model.stated }
}

pub fn commission_of(model: Model) -> Commission {
  Commission.new(Region.new(model.listing), model.charter)
}

// Each way to make a plan invalid.
pub type Damage = add_areas | lose_area | empty | repeat_name | add_district | lose_district

pub fn damage(edit districts: List<DrawnDistrict>, kind: Damage, edit rng: Rng) {
  if districts.is_empty() { return }
  at = rng.below(districts.size)
  match kind {
    :add_areas => districts[at].areas += ["a1", "y", "b1", "x{rng.below(3)}"]
    :lose_area => _ = districts[at].areas.pop()
    :empty => districts[at].areas.clear()
    :repeat_name => districts[at].name = pick(edit rng, districts).name
    :add_district => districts.push(pick(edit rng, districts))
    :lose_district => _ = districts.remove(at)
  }
}

// Plans for one region and its criteria. Each is an earlier one, perhaps with two areas swapped or
// its exceptions dropped, so that many are close or tie.
pub fn rivals(seed: Int) -> List<Model> {
  var models: List<Model> = [random_model(seed)], rng = random.new(seed)
  for _ in 0..rng.below(9) {
    var model = pick(edit rng, models)
    ids = rng.sample(model.home.keys(), 2)
    (first, second) = (model.home[ids[0]], model.home[ids[1]])
    model.home[ids[0]] = second
    model.home[ids[1]] = first
    if rng.chance(0.2) { model.stated.clear() }
    models.push(model)
  }

  models
}

// Some of these names and ids begin with others, so they sort differently alone and in a sentence.
pub fn jumbled_districts(edit rng: Rng, ids: [Text]) -> List<DrawnDistrict> {
  choices = ids + ["", "x", "x y", "x!", "x1", "é"]
  longest = pick(edit rng, [0, 3, 60])
  List.filled_by(rng.below(pick(edit rng, [3, 9, 70])), _ => DrawnDistrict {
    name: pick<DistrictName>(edit rng, ["A", "A b", "A lists x", "A z", "A!", "B", "a", "É"]),
    areas: List.filled_by(rng.between(0, longest), _ => pick(edit rng, choices)),
  })
}

// A model with more empty areas, in any order, whose commission places them.
fn placing_model(seed: Int) -> Model {
  var model = random_model(seed), rng = random.new(seed)
  model.charter.place_empty_areas = true
  for edit area in model.listing.areas[1..] {
    if rng.chance(0.25) { area.population = 0 }
  }

  rng.shuffle(edit model.listing.areas)
  model
}

// `proposal` is the model's plan without most of its empty areas, and `commission` places them.
// `rng` is for any further choices that a test makes.
pub data Trial { model: Model, commission: Commission, proposal: Proposal, rng: Rng }

pub fn forgetful_trial(seed: Int) -> Trial {
  model = placing_model(seed)
  var proposal = proposal_of(model), rng = random.new(seed)
  for area in model.listing.areas {
    if area.population > 0 or rng.chance(0.3) { continue }
    for edit district in proposal.districts { district.areas.retain(id => id != area.id) }
  }

  Trial { model, commission: commission_of(model), proposal, rng }
}
