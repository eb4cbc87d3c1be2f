// Tells a newsroom when election returns meet its standard for naming a winner or a runoff.
//
// For one contest, fill a `Returns` and pass it to `assess`. For an election, a `Desk` takes the
// setup and the feed's updates.

pub module

import json
import ./src/assessment
import ./src/contest
import ./src/desk
import ./src/holds
import ./src/latest
import ./src/margins
import ./src/obstacles
import ./src/projection
import ./src/returns
import ./src/sent

pub fn assess(received: Returns, safety: Margins) -> Assessment {
  // What's proved of an assessment holds for the one that a caller gets.
  claim identical(result, assessment.assess(received, safety))

  assessment.assess(received, safety)
}

pub fn read_setup(text: [u8]) -> Setup fails json.Error { desk.read_setup(text) }

pub fn read_update(text: [u8]) -> Update fails json.Error { desk.read_update(text) }

// The contests, and the newsroom's standard
pub type Setup = desk.Setup
pub type Contest = contest.Contest
pub type Names = contest.Names
pub type Precinct = contest.Precinct
pub type Rule = contest.Rule
pub type Majority = contest.Majority
pub type Base = contest.Base
pub type Primary = contest.Primary
pub type Margins = margins.Margins

// What comes in
pub type Desk = desk.Desk
pub type Update = desk.Update
pub type ReportUpdate = desk.ReportUpdate
pub type EstimateUpdate = desk.EstimateUpdate
pub type ExpectedUpdate = desk.ExpectedUpdate
pub type FinishedUpdate = desk.FinishedUpdate
pub type Returns = returns.Returns
pub type Report = sent.Report
pub type Estimate = returns.Estimate
pub type Outstanding = returns.Outstanding
pub type Unknown = returns.Unknown
pub type Latest<T: Owned> = latest.Latest<T>

// What the desk may say
pub type Assessment = assessment.Assessment
pub type Status = assessment.Status
pub type Allowance = assessment.Allowance
pub type Remainder = returns.Remainder
pub type EmptyPrecincts = returns.EmptyPrecincts
pub type Standing = assessment.Standing
pub type Label = projection.Label
pub type Finish = assessment.Finish

// What prevents a call
pub type Hold = holds.Hold
pub type ReportFault = holds.ReportFault
pub type EstimateFault = holds.EstimateFault
pub type Obstacle = obstacles.Obstacle
pub type OpenPlace = obstacles.OpenPlace
pub type Doubt = obstacles.Doubt

// Numbers
pub type Count = contest.Count
pub type Positive = contest.Positive
pub type Total = contest.Total
pub type Percent = contest.Percent
