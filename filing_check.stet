// Decides which markets must approve or be told about a change to a medical device.
//
// This is all that other projects can import. Make a Dossier from JSON or from Records, and call
// `assess`.

pub module

import ./src/decision
import ./src/design
import ./src/dossier
import ./src/evidence
import ./src/impact
import ./src/notification
import ./src/records
import ./src/review
import ./src/rulings
import ./src/size
import ./src/tables

pub type Dossier = dossier.Dossier

// What the regulatory staff supply.
pub type Records = records.Records
pub type Name = design.Name
pub type Design = design.Design
pub type Part = design.Part
pub type Value = design.Value
pub type Number = design.Number
pub type CompletedTest = evidence.CompletedTest
pub type Market = records.Market
pub type Notification = notification.Notification
pub type Ruling = rulings.Ruling
pub type Verdict = rulings.Verdict
pub type Subject = rulings.Subject

// A market's decision tables.
pub type Table = tables.Table
pub type Row = tables.Row
pub type Action = tables.Action
pub type Outcome = decision.Outcome
pub type Total = tables.Total
pub type SizeRange = size.SizeRange
pub type Unit = size.Unit
pub type Direction = size.Direction
pub type Fit = size.Fit

// The answer for a market.
pub type Assessment = dossier.Assessment
pub type Review = review.Review
pub type Decision = decision.Decision
pub type Filing = decision.Filing
pub type Finding = review.Finding
pub type Impact = impact.Impact
pub type Change = design.Change
pub type Place = design.Place
pub type Reason = tables.Reason
pub type Citation = tables.Citation
pub type Situation = tables.Situation
pub type ReachedTotal = review.ReachedTotal
pub type StaleTest = evidence.StaleTest

// Why there's no answer.
pub type BadRecords = dossier.BadRecords
pub type Mistake = records.Mistake
pub type UnknownVersion = dossier.UnknownVersion

// Lists and numbers that have a limit.
pub type Names = evidence.Names
pub type Kinds = impact.Kinds
pub type Markets = records.Markets
pub type Count = tables.Count
pub type Limit = size.Limit
