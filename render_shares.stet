// Shares one night of rendering among animation shots. This is all that other projects can use.
// README.md has an example, and the rules that a plan keeps.
pub module

import ./src/allocator
import ./src/frames
import ./src/night
import ./src/plan
import ./src/report
import ./src/validation

// Gives the shots their smallest versions, and spends what's left on upgrades and any head starts.
pub fn allocate(night: Night) -> Plan fails InvalidNight {
  claim same as allocator.allocate

  allocator.allocate(night)
}

// What's asked for.
pub type Night = night.Night
pub type Shot = night.Shot
pub type Simulation = night.Simulation
pub type Version = night.Version
pub type Quality = night.Quality
pub type Estimates = night.Estimates
pub type Minutes = night.Minutes
pub type Hours = night.Hours
pub type LicenseHours = night.LicenseHours
pub type Frames = frames.Frames
pub type Frame = frames.Frame
pub type Step = frames.Step
pub type Count = frames.Count

// Why a night is refused.
pub type InvalidNight = validation.InvalidNight
pub type Mistake = validation.Mistake

// What's granted.
pub type Plan = plan.Plan
pub type HeadStart = plan.HeadStart
pub type Limit = night.Limit
pub type Shortage = plan.Shortage
pub type Report = report.Report
pub type ShotLine = report.ShotLine
pub type Outcome = report.Outcome
pub type NextStep = report.NextStep
pub type SimulationLine = report.SimulationLine
pub type LimitLine = report.LimitLine
