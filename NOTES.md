# Notes

## Open questions about the spec
None.

## Rules that must always hold
1. A valid plan places every area in exactly one district. Any other plan is called invalid, and its
   defects, listed and counted, add up to all that it has.
2. The districts' populations sum to the exact total.
3. Touching at a corner never makes a district connected.
4. A missed mandatory criterion is always a violation, unless the plan states an exception that the
   commission allows and the facts support. A missed advisory criterion never is.
5. Spellings of a community's name that count as the same never hide its division.
6. A suggested transfer cures a violation, and names just the weaknesses that it adds or deepens.
   Following it as it's printed never creates a new violation, or makes the plan invalid.
7. Plans are treated alike. What is found in a plan, which of its defects are listed, and whether
   it's ahead of another or ties with it never depend on its name, its file's name, the order of its
   lists, the order that plans are given in, or any other plan.
8. In a ranking, every plan has exactly one row, whose verdict and misses agree with its own report.
   A plan that complies is always ahead of one that doesn't, and an invalid plan never has a place.
9. Only an empty area that a plan leaves out is ever placed for it, and the areas that it lists stay
   where it put them. Apart from saying what was placed, and to list it before a transfer, the plan
   is assessed and ranked just as if it had listed those areas in those districts.
10. Nothing that a plan says can begin a line of its report.

## Other rules
These are the ones that neither SPEC.md nor README.md gives.

### Files that are refused
- A file with an unknown field is refused, so that a misspelling can't change an assessment.
- A region is refused if it repeats an area or a border (in either direction), links an area to
  itself or to one that isn't listed, has no people, or has totals that don't fit in 64 bits.
- Criteria are refused if they ask for more districts than there are areas, repeat a name or a
  ground, allow a ground that doesn't suit its test, give an exception a limit that isn't looser,
  or allow `too_large` with no mandatory population criterion.
- A percentage in the criteria has to be from 0 to 100, with at most two decimal places.

### Names
- Area ids, district names and grounds must match exactly.
- To compare names of communities or of criteria, wherever they're written, U+00AD, U+200B, U+2060
  and U+FEFF are dropped, and then any run of Unicode white space counts as one space. A region or
  criteria file is refused if that leaves one of those names blank.
- In those names, it doesn't matter whether an accent is a character of its own. A dot above
  (U+0307) on i, I, ı or İ is ignored, unless it's on top of another accent. A space between words
  does matter, so "StIves" isn't "St Ives".
- A community is shown as the region first spells it, without the spaces around it.

### Findings and transfers
- An area may be in several communities, and one where nobody lives can still divide them.
- A district of one area, or with no borders at all, scores 100% for compactness.
- A figure exactly at a limit passes. Deviations are shown rounded away from zero and scores rounded
  down, so a miss never looks like a pass.
- A stated exception that isn't supported or isn't needed costs the plan nothing more.
- Bringing a district within a stated exception counts as a cure. Taking away an exception's support
  under an advisory criterion adds a weakness, and doesn't deepen one.
- Swapping too few people for too many, or the reverse, counts as a new violation, but never as a
  new weakness.

### Defects
- Defects are in this order: the number of districts, then the districts' own defects, sorted by
  their text, and then the areas', in the region's order. A repeated area's listings are sorted by
  district.
- Each listing of an unknown id is a defect, and so is each further district with the same name. A
  repeated area is one defect, however often it's listed.
- With `place_empty_areas`, leaving out an empty area that borders a listed one isn't a defect even
  if the plan is invalid, or if that neighbor is listed twice.

### Output
- A report lists districts by name, in a table that's indented by two spaces.
- Reports and the league table replace control characters and direction marks in names, including a
  file's, and do so alike in tables and findings. Rows are sorted by their files' real names.
- In JSON, a byte of a file's name that isn't UTF-8 is written as U+10FE00 plus its value.
- In the league table, places and counts have commas, and percentages don't. If a district's name
  ends a line there, any spaces at its end are dropped.
- The library has no file names, so it lists tied plans, and invalid ones, in the order given.
