# District Plan Criteria

A boundary commission receives many proposed maps of electoral districts from the public, and has to
assess them all alike. This library, and the small command that drives it, do that job.

The commission supplies its region, as small areas, and its criteria, most important first. Each
plan is then tested for equal population, connectedness, compact shape and divided communities. Its
report separates outright violations from weaker performance, rules on the exceptions that the plan
states, and suggests transfers of a single area that would cure a violation.

## Assessing a plan
Build the command, from this folder:

    stet build -o tmp/districts

Give it a region, the criteria and one or more plans. The folder sample/ has some to try.

```console
$ tmp/districts sample/region.json sample/criteria.json sample/plan.json
sample/plan.json: doesn't comply (2 violations, 1 weakness)
Plan name: Ratepayers' map

  District  Areas  People  Deviation  Compactness  Pieces
  East          4   3,550    -11.25%       29.54%  2 (1 with ferries)
  North         5   4,400    +10.00%       44.61%  1
  West          4   4,050     +1.25%       40.38%  1

Violations
  [1] Equal population: District East has 3,550 people, 11.25% below the ideal. The limit of 5% means at least 3,800.
      Move b2 (400 people) from North to East. Also cures Equal population (North).
  [1] Equal population: District North has 4,400 people, 10% above the ideal. The limit of 5% means at most 4,200.
      Move b2 (400 people) from North to East. Also cures Equal population (East).

Weaknesses
  [3] Whole communities: Community Harbor is in 2 districts, and should be in at most 1: East and West.

Excused
  [2] Connected: District East is in 2 pieces that no border joins: those with c2 and isle.

Stated exceptions
  Connected, East, ferry: supported. District East is joined into one piece by ferries between its own areas.
  Equal population, East, island: not supported. District East has a border with another district.
  Whole communities, Harbor, too_large: not supported. Community Harbor has 2,400 people, few enough for 1 district of at most 4,200.
```

The first line has the plan's file and the verdict. A *violation* is a miss of a mandatory
criterion, and a plan that has one doesn't comply. A *weakness* is a miss of an advisory criterion.
A miss is *excused* if the plan states an exception that the commission allows and the facts
support. The number in brackets is the criterion's rank.

Add `--json` to get each assessment as one line of JSON. A plan of 250,000 areas takes about a
second.

| Exit code | Meaning |
|-|-|
| 0 | Every plan complies. |
| 1 | A plan doesn't comply, or isn't valid. |
| 2 | A file can't be read or understood. If it's a plan, the others are still assessed. |
| 3 | Some of the output was lost. |

## Ranking plans
Add `--rank` to get one league table in place of the reports. The exit codes are the same.

```console
$ tmp/districts --rank sample/region.json sample/criteria.json sample/plan.json sample/amended.json sample/harbor.json sample/draft.json
4 plans: 2 complying, 1 violating, 1 invalid, 0 unreadable
Each criterion shows its misses (and its figure).

Place  File                 Verdict   Equal population  Connected  Whole communities  Compact     Behind on                  Cure
1      sample/amended.json  complies  0 (1.25%)         0 (1)      1 (1)              0 (33.87%)  -                          -
2      sample/harbor.json   complies  0 (3.75%)         0 (1)      1 (1)              0 (32.30%)  Equal population (figure)  -
3      sample/plan.json     violates  2 (11.25%)        0 (1)      1 (1)              0 (29.54%)  Equal population (misses)  b2 from North to East
-      sample/draft.json    invalid   -                 -          -                  -           -                          -
```

A plan that complies is always ahead of one that doesn't. "Behind on" is the difference that put a
plan behind the nearest better place. "Cure" is the best suggested transfer that cures all of its
violations at once. [How plans are ranked](#how-plans-are-ranked) gives the whole order.

## Writing the three files
Each file is JSON, and the easiest way to start is from those in sample/.

**The region** lists `areas` (`id`, `population`, optional `communities`), `borders` (`from`, `to`,
`length`) and optional `ferries` (`from`, `to`). Lengths are whole numbers in any one unit, and 0
means that two areas touch only at a corner.

**The criteria** give the number of `districts`, and the `criteria`, most important first. Each has
a `name`, is `mandatory` or not, and applies a `test`. A test can be used twice, as for a firm limit
of 5% and an aim of 2%. Beside `districts`, the optional setting `place_empty_areas` lets plans
leave out [empty areas](#empty-areas).

| Test's `type` | Setting | Passes if |
|-|-|-|
| `population` | `max_deviation` | the district is within that percentage of the total divided by the number of districts |
| `connected` | `ferries_connect` | borders, and ferries if they count, join all the district's areas without leaving it |
| `compact` | `min_score` | borders between the district's own areas are at least that percentage of those plus its borders with other districts |
| `communities` | `max_districts`, 1 by default | the community's areas are in no more districts than that |

A criterion may allow `exceptions`, each with a `ground`. On `population` and `compact`, one can also
have a `limit`, which is a looser percentage that the excepted district still has to meet.

| `ground` | Excuses | Supported if |
|-|-|-|
| `ferry` | `connected` | ferries between the district's own areas join all its pieces |
| `island` | `population` | the district has no border with another |
| `whole_community` | `population`, `compact` | the district is all of one community, and nothing else |
| `too_large` | `communities` | the community has more people than one district fewer could hold under the mandatory population limits. It counts heads, and doesn't ask whether whole areas could be shared out that way |

**A plan** has a `name`, `districts` (`name`, `areas`) and optional `exceptions` (`criterion`,
`subject`, `ground`). The subject is a district, or a community for a `communities` test.

A plan is *valid* if it has the right number of districts, each with its own name and some areas,
and lists every area of the region once and no others, apart from any empty areas that are placed
for it. An invalid plan gets only a list of its *defects*.

## Using the library
To use the library, add it to another Stet project. [districts.stet](districts.stet) lists what it
offers. From this folder, these commands make such a project beside it, with a copy of the sample
files:

    library=$PWD
    stet new ../user tool empty
    cd ../user
    stet add "$library" commission/districts
    cp -R "$library/sample" .

Replace its src/main.stet with this program:

```stet
import io
import commission/districts { Charter, Commission, League, Proposal, Region }

fn main() {
  region = Region.read(io.read("sample/region.json"))
  commission = Commission.new(region, Charter.read(io.read("sample/criteria.json")))
  proposal = Proposal.read(io.read("sample/plan.json"))
  assessment = commission.assess(proposal)
  for violation in assessment.violations { Console.print(violation.finding.reason) }

  // A league keeps only a scorecard for each proposal. For a list, call commission.rank(proposals).
  var league = League.new(commission)
  league.enter(proposal)
  for row in league.rows() {
    if row.place is some(place) { Console.print("Proposal {row.proposal} has place {place}.") }
  }
}
```

A Stet program may read only the files that its package.stet lists. Run `stet needs --fix` to list
these three, and then `stet run`, which prints:

    District East has 3,550 people, 11.25% below the ideal. The limit of 5% means at least 3,800.
    District North has 4,400 people, 10% above the ideal. The limit of 5% means at most 4,200.
    Proposal 0 has place 1.

## What is proved
The compiler proves these statements for every input. They cover the work between reading the JSON
and printing the answer, and they take as given which spellings count as the same name.

- A region has just the areas, populations, borders, lengths, ferries and communities that were
  listed for it.
- A plan is called invalid exactly if it isn't valid as described above. So every other plan has
  each area in exactly one district, and a good plan is never turned away.
- The list of defects has as many entries as the plan has defects, up to 100, and then one that
  gives the exact number of any others.
- Every area that a valid plan leaves out is placed by the rule under "Empty areas", and they're
  listed in the region's order. An area that has people, or that the plan lists, is never placed.
  Nothing is placed for an invalid plan, or with the setting off.
- Each district has just the areas that the plan lists in it and those that were placed in it. It's
  shown with the people of those areas, and the districts sum to the exact total.
- A plan complies exactly if it's valid and meets, or is excused from, every mandatory criterion.
  Every violation, weakness and excused miss is listed as what it is, and nothing else is listed.
  That covers all four tests, with no rounding.
- Rounding a deviation or a score never takes it across a limit.
- A corner never connects. A district is in one piece exactly if borders that have a length hold it
  together. Ferries between its own areas help only if the criterion counts them, or if it allows a
  `ferry` exception and the plan states one.
- An exception is supported exactly if it's needed, allowed, true by the table of grounds above and
  within its limit. It excuses only the criterion and the subject that it names.
- Each suggested transfer goes to a neighboring district and empties none. With every other area
  staying where it is, it cures the violation that it's listed under, and no district or community
  violates a criterion that it didn't before.
- In a ranking, every proposal has exactly one row, whose verdict and misses are those of its own
  assessment. Its cure is marked `after_listing` exactly if the plan has placed areas.
- A plan that complies is ahead of every one that doesn't, and just the valid plans have places. A
  plan's place is one more than the number of plans ahead of it.
- Which of two plans is ahead follows the three steps under "How plans are ranked", applied to the
  misses and figures in their rows, and never depends on the other plans.

## What is only tested
- Tests check which spellings count as the same name, and that swapping one for another changes no
  finding. Every rule about a community depends on this. If two spellings of a town are taken for
  two towns, a plan can divide it and still comply.
- A separate slow model is compared with the program on hundreds of random plans. It checks that
  no transfer is overlooked, and that none deepens a violation or swaps too many people for too few.
  It checks what else each transfer is said to cure, weaken or deepen, the order of transfers and of
  findings, and the number of pieces when there's more than one.
- The model also checks what the first 100 defects say and their order, and which listings of a
  repeated area are named or counted.
- In a ranking, the model checks the figures, the cures, what each plan is behind on and the order
  of the rows.
- Tests follow each transfer as it's printed, and check that it creates no violation and leaves the
  plan valid.
- Tests check that a plan's name, its file's name and the order of its lists change nothing else in
  an assessment or a ranking's figures, and that no finding is listed twice.
- Tests check that a plan with placed areas gets the assessment and the row of one that lists them,
  apart from saying what was placed and to list it first, and that its report names them all.
- Tests check that a long text in a plan isn't repeated throughout its assessment, and that nothing
  a plan says can begin a line of its report.
- Tests cover reading the files, which regions and criteria are refused, and the exit codes. They
  also cover what's printed, in text and in JSON: the wording and figures of reasons, why an
  exception isn't supported, the deviations and scores, which file each row is for, and the rows of
  unreadable plans.

The proofs don't rule out a panic or an endless loop. The ranges of numbers are checked as they're
read, and any index or sum that isn't proved is checked as the program runs.

Memory is only measured by hand. A 3 MB plan of a million empty ids takes 29 MB, as reading it does.
Ranking takes as long as assessing, and about 1 KB more memory for each row of four criteria.

## The rules in detail
NOTES.md has the finer points that aren't here, such as which files are refused.

### Names
Names of communities and of criteria are compared without regard to capitals, stray spaces and four
invisible characters. The letters i, I, ı and İ count as one, so "Aydın" and "AYDIN" are the same
town. NOTES.md has the exact rule, and any other difference makes another name.

A district's name can have up to 200 characters, and a plan with a longer one counts as unreadable.

### Defects
The text, the JSON and the library list the first 100 defects. If there are others, the list ends
with an entry such as "And 999,900 more defects." A repeated area's defect names its first five
listings, and counts the rest. So a plan that is full of defects gets a short report, and needs
little more memory than reading its file does.

### Empty areas
A plan has to list even the areas where nobody lives, unless the criteria say
`"place_empty_areas": true`. It may then leave out an area whose population is 0. That area is put
in the district with which it shares the most border, counting only the areas that the plan itself
lists, and no corners or ferries. On a tie, look at the areas that it borders in the tied districts.
The one that the region lists first decides. The plan is then assessed and ranked just as if it had
listed the area there.

An empty area that borders no listed area has no district to go to, so leaving it out is still a
defect. That includes an island, and a pond inside a park that was left out too.

A placed area can decide a verdict, by joining a district or dividing a town. So the report counts
the placed areas after the plan's name, and ends by naming them all, with districts in the table's
order and areas in the region's. Nothing is placed for an invalid plan.

```console
$ tmp/districts sample/park/region.json sample/park/criteria.json sample/park/plan.json
sample/park/plan.json: doesn't comply (2 violations, 0 weaknesses)
Plan name: No park
Empty areas placed: 1

  District  Areas  People  Deviation  Compactness  Pieces
  A             4     120    +20.00%       83.33%  1
  B             1      80    -20.00%      100.00%  1

Violations
  [1] Equal: District A has 120 people, 20% above the ideal. The limit of 5% means at most 105.
      Move x (20 people) from A to B, after listing placed areas. Also cures Equal (B).
  [1] Equal: District B has 80 people, 20% below the ideal. The limit of 5% means at least 95.
      Move x (20 people) from A to B, after listing placed areas. Also cures Equal (A).

Placed areas
  In A: park
```

### Transfers
A transfer moves one area to a district that it has a border or a ferry with, and never empties a
district. It's suggested if it cures a violation, and leaves no violation that is new or worse. The
plan's exceptions are judged again for each one. The best is the one that cures the most, then adds
the fewest weaknesses, then deepens the fewest, each in order of rank, and then moves the fewest
people.

A transfer *deepens* a weakness that the plan has both before and after it, if that's worse after:
further from the ideal on either side, in more pieces, lower in score, or in more districts, with no
rounding. It's still suggested. Its line names the weaknesses that it adds after "Weakens", and ends
with those that it deepens, after "Deepens".

Transfers are alternatives, and a report shows the best three for each violation. After making one,
assess the plan again before making another.

A transfer leaves the other placed areas where they are. So list them all in the plan before making
it, or they're placed afresh, and perhaps elsewhere. If a plan has any, each transfer in its report
says so, as in the example above, and so does its cure in the league.

### How plans are ranked
A plan's *misses* are the violations or weaknesses that its report lists under a criterion, so
excused ones don't count. Its *figure* covers every district or community, excused or not.
Percentages are rounded as in reports, and compared as shown.

| Test | Figure | Better if |
|-|-|-|
| `population` | the largest deviation, without its sign | lower |
| `connected` | each district's pieces less one, summed, with ferries if they count | lower |
| `compact` | the lowest score | higher |
| `communities` | each community's number of districts less one, summed | lower |

Between two valid plans, the first difference decides:
1. Fewer misses, on each mandatory criterion in order of rank.
2. Fewer misses, on each advisory criterion in order of rank.
3. The better figure, on every criterion in order of rank.

A plan's place is one more than the number of plans ahead of it, so a tie gives 1, 1, 3. Invalid and
unreadable plans have no place, and come last. Tied plans, and those with no place, are listed by
file name, in code point order. A file named twice gets two rows, and an unreadable one is also
reported on standard error. A plan's cure doesn't affect the order.

### The JSON and the library's values
`--json` prints each assessment on one line, with `"file"` as its first field. It has every
transfer, each with what it `weakens` and `deepens`, and it gives names exactly as they're written.

If areas were placed, the line ends with a field such as
`"placed":[{"area":"park","district":"A"}]`, in the region's order, and the library has that list in
`assessment.placed`. Otherwise the field is left out, and `assessment.placed` is none. A transfer
has no field that says to list those areas first, so look at `placed` before making one.

`--rank --json` prints only the rows, one on each line, with the fields `file`, `place`, `verdict`,
`criteria` (`criterion`, `misses`, `figure`), `behind` (`criterion`, `on`) and `cure` (`area`,
`from`, `to`). What's missing is null, and a plan with no place has an empty list of criteria. If
the plan has placed areas, its cure ends with `"after_listing":true`, which is otherwise left out.

In the library, a row's `proposal` is its position among those given, counting from 0, and a cure's
`after_listing` is true or false.

## Limits of the rules
- **Compactness** uses only border lengths. It's higher where areas are smaller, so choose its limit
  with your own areas in mind. It barely notices a tail. With another district all around it, a
  square of 20 by 20 areas scores 90.47%, and still 86.84% with a tail that is one area wide and 19
  long.
- **Distance** doesn't count against compactness, since ferries add nothing to the score, and coasts
  and the region's edge take nothing from it. So a district of a mainland and a far island scores
  100% if it borders no other.
- **`too_large`** only counts heads. A town of three areas of 600 people needs three districts of at
  most 1,050, but is refused the exception, since 1,800 would fit in two. A town of 1,080 is granted
  it, even if `whole_community` would let one district hold them all.
- **`island`** is true of any district that borders no other, even the whole mainland, or one that
  touches another only at a corner. It excuses too many people as well as too few, so give it a
  `limit` to bound both.
- **A transfer** that would deepen a violation is withheld, even if it cures another, so a plan with
  several violations can get fewer suggestions.
- **An island with no ferry** connects to nothing, so a district that has it and any area off it is
  never connected, whatever `ferries_connect` says.
- **An empty area that borders no listed area** isn't placed, so leaving it out is a defect.
- **Accents**, even Greek ones, different apostrophes and invisible characters beyond the four make
  another name. So "Αθήνα" and "ΑΘΗΝΑ" are two towns, as are "St John's" and "St John’s", and a plan
  that separates them can comply.
- **Districts' names** can still look alike in the text, as when they differ only in a last space,
  or in which control character they have. The JSON gives them exactly.
- **A valid plan's lists** are never cut short, apart from the three transfers that the text shows.
  Transfers and findings repeat the districts' names, so long names on 250,000 areas can take
  gigabytes of memory and of output.
- **Files** have no size limit, and each is read whole, so a large enough one can use up the memory.

## Working on the code
Run `stet test` after an edit. A change has to pass `stet prove --thorough` and
`stet test --thorough --scripts`.

src/main.stet is the command, and src/commission.stet is the entry to the library. The statements
under "What is proved" are mostly the claims on `Commission.assess` and `Commission.rank`, and the
command ranks with the same `League` that the second uses. Some claims call `Commission.assess`,
`Commission.score`, `judge`, `Region.find_community` or `spelling.key`, and assume that those calls
finish. They rest on short definitions that the program never runs, and src/proofs/ has only lemmas
and their terms.

| The definition of | Is in |
|-|-|
| each measure, and a connected district | src/layout.stet and src/pieces.stet |
| a violation and a safe transfer | src/merits.stet |
| a true assessment | src/accuracy.stet |
| a valid plan, and its number of defects | src/plan.stet and src/defects.stet |
| where an empty area belongs | src/placement.stet |
| which plan is ahead, and its place | src/order.stet and src/league.stet |

Each module's own tests are beside it. Those in src/end_to_end/ run the command on a simulated
machine, and those in src/random_plans/ use made-up plans and the slow model in src/model.tests. The
scripts in test/ run the built command, on the largest inputs and on this page's examples.
