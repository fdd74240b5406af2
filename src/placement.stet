// Finds a district for an empty area that a plan leaves out.
part of plan

pub data Placement { area: Text, district: Text }

pub Placement is Json

// `listed_in` has the district that the plan itself gives each area, so one placement never sways
// another. The result is none if no neighbor is listed.
fn district_with_most_border(borders: [Border], listed_in: [Size?]) -> Size? {
  var lengths = Map<Size, Int>()
  for border in borders {
    if listed_in[border.neighbor] is some(district) {
      lengths.get_or_insert(district, 0) += border.length
    }
  }

  longest = try lengths.values().max()
  decider = try borders
    .filter(border => listed_in[border.neighbor] is some(district) and lengths[district] == longest)
    .min_by(border => border.neighbor)
  listed_in[decider.neighbor]
}
