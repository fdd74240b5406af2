# Reviews

## 2027-01-09, of a413cbe
One bug, which affects only some languages, and four gaps for the owner to decide.

### What I tried
- 72,000 random plans through the built command, against a model that I wrote separately. They had
  placed areas, ties, ferries, corners, every ground and totals of up to 19 digits. Verdicts,
  measures, findings, rulings, transfers and their order, placements and league rows all agreed.
- Odd numbers, nulls, repeated and misspelled fields, and the largest totals that fit. Names with
  control characters, 17 pairs of spellings, names of 200 and 201 characters, and 100 and 101
  defects.
- Files that were empty, cut short, doubled, deeply nested, in UTF-16, named twice, linked or piped
  in, the command's own output as a plan, and a full or closed output.
- A region of 250,000 areas, with a random plan, a million stated exceptions, or a lake that borders
  50,000 areas. Each took under 2 s. The slowest case, 125,000 districts that each state an
  exception, took 6 s.
- The library from another project, with values made in code, an empty ranking and a league of
  200,000 plans.

### Bug: capitals hide a divided town whose name has a Turkish ı or İ
The region, the criteria and the plan:

    {"areas": [{"id": "a", "population": 10, "communities": ["Aydın"]},
               {"id": "b", "population": 10, "communities": ["AYDIN"]}],
     "borders": [{"from": "a", "to": "b", "length": 1}]}

    {"districts": 2,
     "criteria": [{"name": "Towns", "mandatory": true, "test": {"type": "communities"}}]}

    {"name": "p", "districts": [{"name": "A", "areas": ["a"]}, {"name": "B", "areas": ["b"]}]}

**The right answer** is one violation, since Aydın is in two districts, and exit code 1. "AYDIN" is
"Aydın" in capitals. README.md and NOTES.md both say that capitals are ignored, with no exception,
and rule 7 says that such spellings never hide a division.

**The program** prints "complies (0 weaknesses)" and exits with 0, with no warning. It does the same
for "Diyarbakır" and "DİYARBAKIR", and for "İzmir" and "izmir". It finds the violation for "Aydin"
and "AYDIN", and for "Straße" and "STRASSE".

### For the owner to decide
1. **Making a suggested transfer in the submitted file can create a violation,** if empty areas were
   placed. SPEC.md says that a transfer never does, while the ticket asks for the transfers of a
   plan that lists those areas. README.md warns of this and NOTES.md asks about it, but neither the
   report nor the league table gives any warning.
   - Take areas a (100 people), b (50), c (50) and lake (0), with a and lake in one town. The
     borders are a–b 1, b–c 1, lake–a 1 and lake–b 5. Population within 5% and whole towns are
     mandatory. For A = a, b and B = c, the report and the Cure column both say to move b from A to
     B. Do that in the file, and the lake follows b, which divides the town. So the plan gains a
     violation.
   - It can also make the plan invalid. Take a and b, of 100 people each, bordering each other and
     in one town that has to be whole, and a lake that borders only a. For A = a and B = b, the
     report says to move a to B. Do that in the file, and "District A has no areas."
2. **A forgotten empty area still makes a plan invalid if it borders no listed area,** although the
   ticket says that leaving one out isn't a defect. NOTES.md asks about this too. I saw it for an
   islet, and for a pond inside a left-out park that has only one district to go to. Also, if a plan
   forgets an inhabited area x and a lake that borders only x, both are listed as defects, though
   listing x mends both. The ticket says to show just the other defects.
3. **Placing an area can itself cause a violation, and the report doesn't say so.** Take a park in
   a's town, with a border of 1 with a and 5 with b. For A = a and B = b, it's placed in B as the
   ticket asks, so the plan fails a mandatory communities criterion. The report says "Move park (0
   people) from B to A", though the submitter never put it in B. Should it mark the area as placed?
4. **An invisible character other than the four listed still hides a division.** "St Ives" with and
   without a trailing U+200E, which pasted text can carry, are two towns. So are "St John's" with a
   straight and a curly apostrophe. A plan that divides either complies, with no warning. That
   follows the owner's rule. Should a region with such near matches get a warning?

The owner has already accepted these limits. I tried each, and they can still hurt:
- With no `limit`, `island` let districts of 2,000 and 10 people comply with a limit of 5%.
- `too_large` was refused to a town of three areas of 600, which no plan could keep in two districts.
- A transfer that would reunite a town was withheld, as it deepened a lower-ranked violation.
- An empty rock with no ferry has to be listed, and its district is then in two pieces.
- Compactness barely notices a tail. README.md's 97% and 93% aren't true of every such square, since
  they depend on its neighbors. With another district all around, I got 90.47% and 86.84%.
