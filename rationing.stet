// Shares the wear that each museum machine can bear among ranked requests. Make a `Collection` of
// the machines, and have it `allocate` the requests.
pub module

import ./src/rationing/collection
import ./src/rationing/decision
import ./src/rationing/machine
import ./src/rationing/obstacle
import ./src/rationing/outing
import ./src/rationing/request
import ./src/rationing/span

pub type Collection = collection.Collection
pub type Mistake = collection.Mistake

// What the conservator supplies.
pub type Machine = machine.Machine
pub type Kind = machine.Kind
pub type Part = machine.Part
pub type Allowance = machine.Allowance
pub type Measure = outing.Measure
pub type Outing = outing.Outing
pub type Takes = outing.Takes
pub type Span = span.Span
pub type Request = request.Request
pub type Purpose = request.Purpose
pub type Requirement = request.Requirement

// Names and numbers, each with its own range.
pub type Name = machine.Name
pub type Units = outing.Units
pub type Days = request.Days
pub type RestDays = machine.RestDays
pub type WindowDays = machine.WindowDays

// What comes back.
pub type Decision = decision.Decision
pub type Verdict = decision.Verdict
pub type Grant = decision.Grant
pub type Limit = decision.Limit
pub type Obstacle = obstacle.Obstacle
pub type Cause = obstacle.Cause
pub type Clash = obstacle.Clash
pub type Shortfall = obstacle.Shortfall
