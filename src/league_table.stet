// Lays a ranking out with its files' names, as a table or as lines of JSON.
import json { Json }
import ./assessment { Verdict }
import ./columns { line_up }
import ./league { Row }
import ./order { Basis }
import ./report { route }
import ./rulebook { Criterion }
import ./scorecard { Cure, Figure, Score }

// A plan that couldn't be read was never entered in the league, so it has no row there.
pub data Line { file: Str, row: read Row? }

// `entered` has the file of each proposal in the rows, and `unreadable` has the other files.
pub fn list_lines(rows: [Row], entered: [Str], unreadable: [Str]) -> List<Line> {
  var lines = rows.map(row => Line { file: entered[row.proposal], row })
    + unreadable.map(file => Line { file, row: none })
  lines.sort_by(line => (line.place() is none, line.place() else 0, line.file))
  lines
}

fn Line.place(self) -> Int? { @row?.place }

fn Line.verdict(self) -> Str {
  if @row is some(row) { row.card.verdict.name } else { "unreadable" }
}

const nothing = "-"

pub fn render(criteria: [Criterion], lines: [Line]) -> Text {
  var heading: List<Text> = ["Place", "File", "Verdict"]
  for criterion in criteria { heading.push(criterion.name) }
  heading += ["Behind on", "Cure"]

  var rows: List<List<Text>> = [heading]
  for line in lines { rows.push(cells(line, criteria.size)) }
  "{summary(lines)}\nEach criterion shows its misses (and its figure).\n\n" + line_up(rows)
}

fn summary(lines: [Line]) -> Text {
  "{lines.size.with_noun("plan", "plans")}: {tally(lines, :complies)} complying, "
    + "{tally(lines, :violates)} violating, {tally(lines, :invalid)} invalid, "
    + "{tally(lines, none)} unreadable"
}

fn tally(lines: [Line], verdict: Verdict?) -> Text {
  lines.count(line => line.row?.card.verdict == verdict).with_commas()
}

fn cells(line: Line, criteria_count: Size) -> List<Text> {
  if line.row is some(row) and row.place is some(place) {
    behind = row.behind.map(each => "{each.criterion} ({each.on.name})") else nothing
    cure = row.card.cure.map(each => "{each.area} {route(each.from, each.to, each.after_listing)}")
      else nothing
    return [place.with_commas(), line.file, line.verdict()]
      + row.card.scores.map(score => describe(score))
      + [behind, cure]
  }

  [nothing, line.file, line.verdict()] + List<Text>.filled(criteria_count + 2, nothing)
}

fn describe(score: Score) -> Text {
  figure = match score.figure {
    :largest_deviation(percent) | :lowest_score(percent) => "{percent}%"
    :extra_pieces(count) | :splits(count) => count.with_commas()
  }

  "{score.misses.with_commas()} ({figure})"
}

data JsonRow {
  file: Text,
  place: Int?,
  verdict: Text,
  criteria: List<JsonScore>,
  behind: JsonDifference?,
  cure: JsonCure?,
}

data JsonScore { criterion: Text, misses: Int, figure: json.RawJson }
data JsonDifference { criterion: Text, on: Basis }
data JsonCure { area: Text, from: Text, to: Text, after_listing: Bool? }  // true, or left out

JsonRow is Json { writes_null = true }

pub fn Line.to_json(self, criteria: [Criterion]) -> Text {
  var scores = List<JsonScore>()
  if @row is some(row) {
    for rank, score in row.card.scores {
      figure = json_figure(score.figure)
      scores.push(JsonScore { criterion: criteria[rank].name, misses: score.misses, figure })
    }
  }

  json.encode(JsonRow {
    file: @file,
    place: @place(),
    verdict: @verdict(),
    criteria: scores,
    behind: (@row?.behind).map(each => JsonDifference { criterion: each.criterion, on: each.on }),
    cure: (@row?.card.cure).map(cure => json_cure(cure)),
  })
}

fn json_cure(cure: Cure) -> JsonCure {
  after_listing = if cure.after_listing { true } else { none }
  JsonCure { area: cure.area, from: cure.from, to: cure.to, after_listing }
}

fn json_figure(figure: Figure) -> json.RawJson {
  match figure {
    :largest_deviation(percent) | :lowest_score(percent) => json.encode_raw(percent)
    :extra_pieces(count) | :splits(count) => json.encode_raw(count)
  }
}
