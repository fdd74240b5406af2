# Notes

## Open questions about the spec
None.

## Rules that must always hold
1. A valid plan places every area in exactly one district.
2. The districts' populations sum to the exact total.
3. Touching at a corner never makes a district connected.
4. A suggested transfer cures a violation. Following it as it's printed never creates a new
   violation of a mandatory criterion, or makes the plan invalid.
5. A missed mandatory criterion is always a violation, unless the plan states an exception that the
   commission allows and the facts support. A missed advisory criterion never is.
6. Plans are assessed alike: neither a plan's file name, nor its own name, nor the order of its
   lists, nor the plans assessed beside it change what is found, or which defects are listed.
7. Spellings of a community's name that count as the same never hide its division.
8. An invalid plan is always called invalid, and its defects listed and counted add up to all that
   it has.
9. In a ranking, a plan that complies is always ahead of one that doesn't, and an invalid plan never
   has a place.
10. Which of two plans is ahead, or whether they tie, depends on those two alone, and never on their
    names, their files' names, the order they're given in or the other plans.
11. Every plan given has exactly one row, whose verdict and misses agree with its own report.
12. Apart from saying what was placed, and to list it before a transfer, a plan whose empty areas
    were placed for it is assessed and ranked just as if it had listed those areas in those
    districts.
13. An area where somebody lives is never placed for a plan, and an area that the plan lists stays
    where the plan put it.
14. Nothing that a plan says can begin a line of its report.
15. A transfer names every weakness that it adds or deepens, and no others.

## Other rules
- Compactness is the share of a district's borders that lie inside it.
- There are four grounds for an exception: `ferry`, `island`, `whole_community` and `too_large`.
  `too_large` only counts heads. `island` excuses too many people as well as too few, and the
  commission can bound it with a limit.
- A transfer may not deepen a violation.
- The commission says whether ferries connect. An island with no ferry connects to nothing.
- A district's name has at most 200 characters, and a plan with a longer one counts as unreadable.
  Files have no size limit.
- Area ids, district names and grounds must match exactly. To compare community names or criterion
  names, wherever they're written, U+00AD, U+200B, U+2060 and U+FEFF are dropped, and then any run of
  Unicode white space counts as one space. Capitals, surrounding spaces and whether an accent is a
  character of its own are ignored. The letters i, I, ı and İ count as one, so a dot above (U+0307)
  on any of them is ignored, unless it's on top of another accent. Any other difference makes
  another name, as in "StIves".
- A region or criteria file is refused if that leaves one of those names blank.
- A community is shown as the region first spells it, without the spaces around it.
- An area may be in several communities. An area where nobody lives can still divide a community,
  and a plan has to list it unless the criteria say `place_empty_areas`.
- With that setting, an empty area that's left out goes to the district whose listed areas share the
  most border with it. On a tie, the region's first area that it borders in a tied district decides.
  Corners, ferries and other placed areas don't count.
- An invalid plan has nothing placed. Leaving out an empty area that borders any area it lists, even
  a repeated one, isn't among its defects.
- Ferries add nothing to compactness, and coasts and the region's edge take nothing from it. A
  district of one area, or with no borders at all, scores 100%.
- Percentages run from 0 to 100, with at most two decimal places. A figure exactly at a limit passes.
  Deviations are shown rounded away from zero and scores rounded down, so a miss never looks like a
  pass.
- An exception counts only if the plan states it, and only for the criterion that it names. One that
  isn't supported or isn't needed costs the plan nothing more.
- Swapping too few people for too many, or the reverse, counts as a new violation. It's never a new
  weakness, and deepens one only if the district ends up further from the ideal.
- A transfer that takes away an exception's support under an advisory criterion adds a weakness,
  and doesn't deepen one.
- Bringing a district within a stated exception counts as a cure.
- A file with an unknown field is refused, so that a misspelling can't change an assessment.
- A region is refused if it repeats an area or a border (in either direction), links an area to
  itself or to one that isn't listed, has no people, or has totals that don't fit in 64 bits.
- Criteria are refused if they ask for more districts than there are areas, repeat a name or a
  ground, allow a ground that doesn't suit its test, give an exception a limit that isn't looser,
  or allow `too_large` with no mandatory population criterion.
- Defects are in this order: the number of districts, then the districts' own defects, sorted by
  their text, and then the areas', in the region's order. A repeated area's listings are sorted by
  district.
- Each listing of an unknown id is a defect, and so is each further district with the same name. A
  repeated area is one defect, however often it's listed.
- A plan that can't be read is reported, and the others are still assessed.
- Districts are listed by name, in a table that's indented by two spaces. The text report replaces
  control characters and direction marks in names, including the file's, and does so alike in the
  table and the findings.
- In JSON, a byte of a file's name that isn't UTF-8 is written as U+10FE00 plus its value.
- In the league table, places have commas, as counts do. Percentages have none, as in reports.
- If a district's name ends a line of the league table, any spaces at its end are dropped. They're
  kept before ", after listing placed areas". The JSON keeps every name as it's written.
- Rows are listed by their files' names before control characters are replaced.
- The library has no file names, so it lists tied plans, and invalid ones, in the order given.
