# Reviews

## 2027-01-09, of a413cbe
One bug, which affects only some languages, and four gaps for the owner to decide.

### What I tried
- 72,000 random plans through the built command, against a model that I wrote separately. They had
  placed areas, ties, ferries, corners, every ground and totals of up to 19 digits. Verdicts,
  measures, findings, rulings, transfers and their order, placements and league rows all agreed.
- Odd numbers, nulls, repeated and misspelled fields, and the largest totals that fit. Names with
  control characters, 17 pairs of spellings, names of 200 and 201 characters, and 100 and 101
  defects.
- Files that were empty, cut short, doubled, deeply nested, in UTF-16, named twice, linked or piped
  in, the command's own output as a plan, and a full or closed output.
- A region of 250,000 areas, with a random plan, a million stated exceptions, or a lake that borders
  50,000 areas. Each took under 2 s. The slowest case, 125,000 districts that each state an
  exception, took 6 s.
- The library from another project, with values made in code, an empty ranking and a league of
  200,000 plans.

### Bug: capitals hide a divided town whose name has a Turkish ı or İ
The region, the criteria and the plan:

    {"areas": [{"id": "a", "population": 10, "communities": ["Aydın"]},
               {"id": "b", "population": 10, "communities": ["AYDIN"]}],
     "borders": [{"from": "a", "to": "b", "length": 1}]}

    {"districts": 2,
     "criteria": [{"name": "Towns", "mandatory": true, "test": {"type": "communities"}}]}

    {"name": "p", "districts": [{"name": "A", "areas": ["a"]}, {"name": "B", "areas": ["b"]}]}

**The right answer** is one violation, since Aydın is in two districts, and exit code 1. "AYDIN" is
"Aydın" in capitals. README.md and NOTES.md both say that capitals are ignored, with no exception,
and rule 7 says that such spellings never hide a division.

**The program** prints "complies (0 weaknesses)" and exits with 0, with no warning. It does the same
for "Diyarbakır" and "DİYARBAKIR", and for "İzmir" and "izmir". It finds the violation for "Aydin"
and "AYDIN", and for "Straße" and "STRASSE".

### For the owner to decide
1. **Making a suggested transfer in the submitted file can create a violation,** if empty areas were
   placed. SPEC.md says that a transfer never does, while the ticket asks for the transfers of a
   plan that lists those areas. README.md warns of this and NOTES.md asks about it, but neither the
   report nor the league table gives any warning.
   - Take areas a (100 people), b (50), c (50) and lake (0), with a and lake in one town. The
     borders are a–b 1, b–c 1, lake–a 1 and lake–b 5. Population within 5% and whole towns are
     mandatory. For A = a, b and B = c, the report and the Cure column both say to move b from A to
     B. Do that in the file, and the lake follows b, which divides the town. So the plan gains a
     violation.
   - It can also make the plan invalid. Take a and b, of 100 people each, bordering each other and
     in one town that has to be whole, and a lake that borders only a. For A = a and B = b, the
     report says to move a to B. Do that in the file, and "District A has no areas."
2. **A forgotten empty area still makes a plan invalid if it borders no listed area,** although the
   ticket says that leaving one out isn't a defect. NOTES.md asks about this too. I saw it for an
   islet, and for a pond inside a left-out park that has only one district to go to. Also, if a plan
   forgets an inhabited area x and a lake that borders only x, both are listed as defects, though
   listing x mends both. The ticket says to show just the other defects.
3. **Placing an area can itself cause a violation, and the report doesn't say so.** Take a park in
   a's town, with a border of 1 with a and 5 with b. For A = a and B = b, it's placed in B as the
   ticket asks, so the plan fails a mandatory communities criterion. The report says "Move park (0
   people) from B to A", though the submitter never put it in B. Should it mark the area as placed?
4. **An invisible character other than the four listed still hides a division.** "St Ives" with and
   without a trailing U+200E, which pasted text can carry, are two towns. So are "St John's" with a
   straight and a curly apostrophe. A plan that divides either complies, with no warning. That
   follows the owner's rule. Should a region with such near matches get a warning?

The owner has already accepted these limits. I tried each, and they can still hurt:
- With no `limit`, `island` let districts of 2,000 and 10 people comply with a limit of 5%.
- `too_large` was refused to a town of three areas of 600, which no plan could keep in two districts.
- A transfer that would reunite a town was withheld, as it deepened a lower-ranked violation.
- An empty rock with no ferry has to be listed, and its district is then in two pieces.
- Compactness barely notices a tail. README.md's 97% and 93% aren't true of every such square, since
  they depend on its neighbors. With another district all around, I got 90.47% and 86.84%.

## 2027-01-09, second review, of 3a4c7be
No new bug, and five more gaps for the owner to decide. The code hasn't changed since the review
above, and "Aydın" and "AYDIN" are still two towns.

### What I tried
- The wording and figures of the text report. For 30,000 random plans of up to 36 areas, I built the
  whole report by brute force, making each transfer and measuring again. All matched, byte for byte.
- Every character of Unicode 14 in a community's name, in each case and with its accents joined and
  apart: 230,699 names. They matched just as NOTES.md says, by Unicode's default rules for capitals.
  Names with 800,000 accents took under 0.1 s.
- Line separators, direction marks, wide letters and blanks in names. A byte-order mark, Latin-1,
  half a surrogate pair, no criteria, and misspelled or repeated fields inside a `test`.
- A folder as a plan, file names that aren't UTF-8, 6,000 plans with only 64 open files allowed, a
  closed or full standard error, and a plan that was rewritten all through 3,000 readings. Each
  reading gave one version's assessment or was refused.
- On 250,000 areas: the longest district names, a placed sea that borders 10,000 districts (2 s),
  and a league of 200 plans (11 s, and no more memory than one plan takes). Invalid plans of a
  million districts, or with ids of 10 MB, took under 1 s.
- The library from another project: its errors as text, its values written as JSON and read back,
  and a league's rows after each entry, which ended up equal to those of `rank`.

### For the owner to decide
1. **A valid plan with long district names can still swamp a batch.** Take a grid of 500 by 500
   areas of 100 people, in towns of 5 by 5, wards of 2 by 2 and counties of 50 by 50. Population
   within 0% and connectedness are mandatory, and whole communities are advisory. The plan is a
   checkerboard of two districts, with one corner area moved to the other, and its file is 2.6 MB.
   Every transfer and divided community repeats the names. So even names of 200 characters can take
   more than the 750 MB of memory that the owner called a fault in an invalid plan. It needs a
   submitter who means harm. Should valid plans have their lists cut short too?

   | District names | Text report | `--json` | Memory for `--json` | Memory for `--rank` |
   |-|-|-|-|-|
   | A and B | 7 MB | 40 MB | 242 MB | 242 MB |
   | 199 emoji and a digit | 122 MB | 753 MB | 1,724 MB | 988 MB |
   | 199 of U+0001 and a digit | 93 MB | 1,109 MB | 2,226 MB | 430 MB |

2. **A district's name can pass for a verdict, or for another district.** The report's first line is
   still right in both cases.
   - In sample/plan.json, saved as p.json, rename East to "p.json: complies (0 weaknesses)", padded
     with spaces to 200 characters. The table's rows aren't indented, so the failing plan's report
     has a line that begins with just those words. It could name a rival's file as well. That would
     fool someone who searches a batch for the lines that begin with a file's name.
   - Rename East to "North" and a U+200E. The table drops the mark, and has two rows called North,
     while the findings call one of them "North�".
3. **The best transfer can deepen a weakness without saying so,** since "Weakens" and the order count
   only new ones. Take a (80 people), x (20) and b (100) in the town of Ash, and y (21) and c (79).
   The borders are a–x, a–y, a–b, x–c and y–c. Population within 5% is mandatory, and whole towns
   are advisory. For A = a, x, y, B = b and C = c, the report and the Cure column both prefer moving
   x to C. That cuts Ash into three districts, with no mention of it. Moving y leaves it in two,
   and gives a plan that `--rank` puts ahead.
4. **A placed lake can be all that connects a district.** Take w (50 people) and e (50), which each
   border m (100) but not each other, and a lake with borders of 2 with w, 2 with e and 3 with m.
   A = w, e and B = m complies with a mandatory connected criterion, since the lake is placed in A.
   The ticket asks for that, but nothing says that A's people are joined only across water that the
   submitter never drew. It's the reverse of gap 3 in the review above.
5. **Greek capitals hide a division too,** since they're usually written without accents. "Αθήνα"
   and "ΑΘΗΝΑ" are two towns, and a plan that divides them complies. That follows the rule that an
   accent makes another name, but is worth deciding along with the Turkish bug.

Two accepted limits can also hurt in ways that README.md doesn't spell out. `island` is supported
for a district that touches another at a corner. A district of a mainland and a separate island
scores 100% for compactness if it borders no other district, however far apart they are.
