# Notes

## Open questions about the spec
1. **How is a compact shape measured?** The spec supplies border lengths but no surfaces or
   coordinates, which rules out Polsby-Popper and Reock. For now it is the share of a district's
   borders that lie inside it. That score is higher where areas are smaller, so the commission has
   to choose its limit with its own areas in mind.
2. **Which exceptions exist?** The spec names none. There are four grounds that the supplied data
   can prove or disprove, and the commission says which of them each criterion allows.
3. **May a transfer deepen a violation that is already there?** The spec forbids only new ones. For
   now it may not, so a plan with several violations can get fewer suggestions.
4. **Does a ferry connect a district?** The commission has to say. An island with no ferry can't be
   connected to anything, so it needs a nominal link.

## Rules that must always hold
1. A valid plan places every area in exactly one district.
2. The districts' populations sum to the exact total.
3. Touching at a corner never makes a district connected.
4. A suggested transfer cures a violation, and never creates a new violation of a mandatory
   criterion.
5. A missed mandatory criterion is always a violation, unless the plan states an exception that the
   commission allows and the facts support. A missed advisory criterion never is.
6. Plans are assessed alike: neither a plan's name, nor the order in which it lists its districts
   and areas, nor the plans assessed beside it change what is found.
