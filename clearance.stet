// Decides which hatchery fish may be released into which waters. This is all that the library shows
// to other projects, and to its own command.

pub module

import ./src/conditions
import ./src/decisions
import ./src/lots
import ./src/names
import ./src/needs
import ./src/network
import ./src/plan
import ./src/reports/decision_report
import ./src/reports/sites_report
import ./src/reports/waters_report
import ./src/river as rivers
import ./src/sites as finder
import ./src/spread
import ./src/windows

// A name, a strain or a disease, which is any text that isn't blank.
pub type Name = names.Name

// The river, and the survey that it's made from.
pub type River = rivers.River
pub type RiverError = rivers.RiverError
pub type Survey = rivers.Survey
pub type SurveyedReach = rivers.SurveyedReach
pub type SurveyedConnection = rivers.SurveyedConnection
pub type SurveyedPopulation = rivers.SurveyedPopulation

// Where fish can swim.
pub type Network = network.Network
pub type ReachId = network.ReachId
pub type Connection = network.Connection
pub type Barrier = network.Barrier
pub type Passage = network.Passage
pub type Level = network.Level
pub type Direction = network.Direction
pub type Step = network.Step
pub type Spread = spread.Spread

// What a reach demands of them.
pub type Reach = conditions.Reach
pub type Population = conditions.Population
pub type Conditions = conditions.Conditions
pub type Breach = conditions.Breach
pub type Fault = conditions.Fault

// The hatchery's fish, and its plan for them.
pub type Lot = lots.Lot
pub type Source = lots.Source
pub type Fertility = lots.Fertility
pub type Certificate = lots.Certificate
pub type Plan = plan.Plan
pub type PlanError = plan.PlanError
pub type Mix = plan.Mix
pub type Proposal = plan.Proposal
pub type Schedule = plan.Schedule

// A release, and what's decided about it.
pub type Release = decisions.Release
pub type Decision = decisions.Decision
pub type Verdict = decisions.Verdict

// How many of a decision's first lines to show, from 2 through 1000.
pub type LineLimit = decision_report.LineLimit

// Where and when a lot may go.
pub type Window = windows.Window
pub type Site = finder.Site
pub type Period = finder.Period
pub type Outlook = finder.Outlook
pub type Need = needs.Need

// Applies the conditions of every reach that the fish can get to, at normal level and in flood.
pub fn decide(river: River, release: Release) -> Decision {
  require release.fits(river)
  claim result == decisions.decide(river, release)

  decisions.decide(river, release)
}

// Words a decision for a person to read.
pub fn describe_decision(river: River, release: Release, decision: Decision) -> Text {
  require release.fits(river)
  claim result == decision_report.describe_decision(river, release, decision)

  decision_report.describe_decision(river, release, decision)
}

// Gives the first lines of the same text, a count of those left out, and every crossing to screen.
pub fn describe_short_decision(
  river: River,
  release: Release,
  decision: Decision,
  limit: LineLimit,
) -> Text {
  require release.fits(river)
  claim result == decision_report.describe_short_decision(river, release, decision, limit)

  decision_report.describe_short_decision(river, release, decision, limit)
}

// Lists the reaches that fish can get to from a site, nearest first, and how they come to each.
pub fn describe_waters(river: River, site: ReachId) -> Text {
  require site < river.reaches.size

  waters_report.describe_waters(river, site)
}

// Takes every reach as a release site, in the river's order, and divides the window into periods.
pub fn find_sites(river: River, lot: Lot, window: Window) -> List<Site> {
  claim result == finder.find_sites(river, lot, window)

  finder.find_sites(river, lot, window)
}

// How many of the sites are allowed on at least one day.
pub fn count_ever_allowed(sites: [Site]) -> Int { finder.count_ever_allowed(sites) }

// Words the sites that were found for a lot, for a person to read.
pub fn describe_sites(river: River, lot: Lot, sites: [Site]) -> Text {
  sites_report.describe_sites(river, lot, sites)
}

// Passes the same text to `add` in pieces, so that it's never all in memory.
pub fn write_sites<E>(river: River, lot: Lot, sites: [Site], add: fn(Str) fails E) fails E {
  sites_report.write_sites(river, lot, sites, add)
}
