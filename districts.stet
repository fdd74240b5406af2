// Assesses proposed electoral districts for a boundary commission. Make one Commission from a
// Region and a Charter, and have it assess each Proposal, or rank them all. README.md has examples
// and the rules.
pub module

import ./src/assessment
import ./src/commission
import ./src/criteria
import ./src/exceptions
import ./src/league
import ./src/order
import ./src/plan
import ./src/proposal
import ./src/region
import ./src/rulebook
import ./src/rulings
import ./src/scorecard

pub type Commission = commission.Commission

// The areas, and how they meet.
pub type Region = region.Region
pub type Listing = region.Listing
pub type ListedArea = region.ListedArea
pub type ListedBorder = region.ListedBorder
pub type ListedFerry = region.ListedFerry
pub type RegionError = region.RegionError
pub type Name = region.Name
pub type Population = region.Population
pub type Length = region.Length

// The ranked criteria and allowed exceptions.
pub type Charter = rulebook.Charter
pub type Criterion = rulebook.Criterion
pub type Allowance = rulebook.Allowance
pub type Ground = rulebook.Ground
pub type CharterError = rulebook.CharterError
pub type Test = criteria.Test
pub type PopulationTest = criteria.PopulationTest
pub type ConnectedTest = criteria.ConnectedTest
pub type CompactTest = criteria.CompactTest
pub type CommunitiesTest = criteria.CommunitiesTest
pub type DistrictCount = criteria.DistrictCount
pub type Percent = criteria.Percent

// A plan, as someone submits it.
pub type Proposal = proposal.Proposal
pub type DrawnDistrict = plan.DrawnDistrict
pub type DistrictName = plan.DistrictName
pub type StatedException = exceptions.StatedException

// What's found.
pub type Assessment = assessment.Assessment
pub type Verdict = assessment.Verdict
pub type Measures = assessment.Measures
pub type Hundredths = criteria.Hundredths
pub type Finding = assessment.Finding
pub type Violation = assessment.Violation
pub type Suggestion = assessment.Suggestion
pub type Mention = assessment.Mention
pub type Ruling = exceptions.Ruling
pub type Judgment = rulings.Judgment
pub type Placement = plan.Placement

// How plans compare.
pub type League = league.League
pub type Row = league.Row
pub type Difference = league.Difference
pub type Basis = order.Basis
pub type Scorecard = scorecard.Scorecard
pub type Score = scorecard.Score
pub type Figure = scorecard.Figure
pub type Cure = scorecard.Cure
