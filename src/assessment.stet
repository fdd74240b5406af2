// All that's found in one plan, as the library returns it and the command prints it.
import json { Json }
import ./criteria { Hundredths }
import ./exceptions { Ruling, StatedException }
import ./forecast { Transfer }
import ./layout { Layout }
import ./merits { Case }
import ./plan { Placement }
import ./proposal { Proposal }
import ./region { Population }
import ./review { Requirement }
import ./rulebook { Criterion }
import ./rulings { Plea }

part accuracy

pub type Verdict = invalid | violates | complies

// An invalid plan has only defects, since its districts can't be measured fairly. If it has over
// 100, entry 101 counts those that aren't listed. Findings are in order of rank.
pub data Assessment {
  plan: Text,
  verdict: Verdict,
  defects: List<Text> = [],
  districts: List<Measures> = [],
  violations: List<Violation> = [],
  weaknesses: List<Finding> = [],
  excused: List<Finding> = [],
  rulings: List<Ruling> = [],  // one for each stated exception
  // The empty areas that were placed, in the region's order. It's never an empty list, so that JSON
  // leaves the field out if there are none.
  placed: List<Placement>? = none,
}

pub data Measures {
  name: Text,
  areas: Size,
  population: Population,
  deviation: Hundredths,    // percent of the ideal
  compactness: Hundredths,  // percent
  pieces_by_land: Size,
  pieces_with_ferries: Size,
}

// A criterion that a district or a community misses. Ranks count from 1 here.
pub data Finding { rank: Int, criterion: Text, subject: Text, reason: Text }

// The transfers are alternatives, best first.
pub data Violation { finding: Finding, transfers: List<Suggestion> }

pub data Suggestion {
  area: Text,
  population: Population,
  from: Text,
  to: Text,
  also_cures: List<Mention>,
  weakens: List<Mention>,       // the weaknesses that it would add
  deepens: List<Mention> = [],  // the weaknesses that it would keep, and make worse
}

pub data Mention { criterion: Text, subject: Text }

pub Assessment is Json
