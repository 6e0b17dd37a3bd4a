// What a studio asks for in one night, and what it has to do that with.
part run_order

import graph
import json { Json }
import time
import ./frames { Frames }

// A billion minutes is 1,900 years. With this limit, frames times minutes fits in an Int.
pub const max_minutes = 1_000_000_000

pub type Minutes = Int where 0 <= it <= max_minutes
pub type Hours = Decimal(2)
pub type LicenseHours = Hours where 0 <= it <= 10_000_000

// From the roughest to the finest.
pub table Quality | rank: Int {
  draft           | 1
  preview         | 2
  full            | 3
}

pub data Night {
  machine_minutes: Minutes,
  license_hours: Map<Text, LicenseHours> = Map(),
  show_budget_minutes: Map<Text, Minutes>,
  simulations: Map<Text, Simulation> = Map(),
  shots: Map<Text, Shot>,
  head_starts: Bool? = none,  // optional, so that a night which leaves it out is written without it
}

pub Night is Json { null_is_none = false }

// Work that shots depend on, and may share. One run serves every shot of its quality or rougher.
pub data Simulation {
  show: Text,  // the show that pays for it
  minutes: Estimates,
  licenses: Set<Text> = Set(),  // each is held for as long as the work runs
  needs: List<Text> = [],       // the simulations that have to run first
  done: Quality? = none,        // the quality of its saved result
}

pub data Shot {
  show: Text,
  artist: Text,
  due: time.Date,
  is_final: Bool = false,
  wants: Version,
  accepts: List<Version> = [],  // cheaper versions, in any order
  minutes_per_frame: Estimates,
  licenses: Set<Text> = Set(),
  needs: List<Text> = [],
  done: List<Version> = [],  // what's already rendered, which may overlap or go beyond `wants`
}

pub data Version { frames: Frames, quality: Quality }

// The machine minutes that some work takes at each quality.
pub data Estimates { draft: Minutes? = none, preview: Minutes? = none, full: Minutes? = none }

// Something that there's only so much of.
pub type Limit = machine | license(Text) | budget(Text)

pub Limit is Json

// A quality that has no estimate of its own takes that of the next finer one that has.
pub fn Estimates.at(self, quality: Quality) -> Minutes? {
  claim result == estimate(self, quality)

  // Work is never priced by a rougher quality's estimate, or by another when it has its own.
  claim if listed(self, quality) is some(minutes) { result == minutes }
  claim result is none
    or any other: Quality { Int(other) >= Int(quality) and result == listed(self, other) }

  match quality {
    :draft => @draft else @preview else @full
    :preview => @preview else @full
    :full => @full
  }
}

// An upgrade has more frames or a finer quality, and gives up neither for the other.
pub fn Version.improves_on(self, other: Version) -> Bool {
  claim result == is_better(self, other)

  more_frames = @frames.count() - other.frames.count()
  finer = @quality.rank - other.quality.rank
  more_frames >= 0 and finer >= 0 and more_frames + finer > 0
}

// The versions that the shot may be granted. A final delivery's `accepts` doesn't count.
pub fn Shot.versions(self) -> List<Version> {
  claim every version: Version { result.has(version) == offers(self, version) }

  if @is_final { [@wants] } else { @accepts + [@wants] }
}

// A shot's frames are only followed one by one if it wants 10,000 or fewer. That's what it takes to
// say which are done, to start on some, or to carry them over to tomorrow.
internal fn Shot.has_tracked_frames(self) -> Bool { @wants.frames.count() <= 10_000 }

// Only a shot that wants 10,000 frames or fewer may say what's done.
pub fn Shot.may_have_done(self) -> Bool { @has_tracked_frames() }

// Every limit of the night: the machines, then the licenses, and then the shows' budgets.
pub fn Night.limits(self) -> List<Limit> {
  claim every limit: Limit {
    result.count_of(limit) == if has_limit(self, limit) { 1 } else { 0 }
  }

  var limits: List<Limit> = [:machine]
  for name, _ in @license_hours { limits.push(:license(name)) }
  for name, _ in @show_budget_minutes { limits.push(:budget(name)) }
  limits
}

// A part of a minute is left out. A license or a show that the night doesn't list has no minutes.
pub fn Night.available(self, limit: Limit) -> Minutes {
  claim has_limit(self, limit) or result == 0
  claim if limit is :machine { result == @machine_minutes }
  claim if limit is :budget(show) { result == (@show_budget_minutes.get(show) else 0) }
  claim if limit is :license(name) and @license_hours.get(name) is some(hours) {
    100 * result <= 60 * hours.units < 100 * (result + 1)
  }

  match limit {
    :machine => @machine_minutes
    :license(name) => if @license_hours.get(name) is some(hours) {
      hours.units * 60 / 100
    } else {
      0
    }
    :budget(name) => @show_budget_minutes.get(name) else 0
  }
}

pub fn shot_named(night: Night, name: Str) -> read Shot {
  night.shots.get(name) else panic("the shot is one of the night's")
}

pub fn simulation_named(night: Night, name: Str) -> read Simulation {
  night.simulations.get(name) else panic("a valid night lists every simulation that's needed")
}

pub fn run_minutes(simulation: Simulation, quality: Quality) -> Int {
  simulation.minutes.at(quality) else panic("a valid simulation has an estimate")
}

pub Limit is Shown {
  fn text(self) -> Text {
    match self {
      :machine => "machines"
      :license(name) => "{name} license"
      :budget(name) => "{name} budget"
    }
  }
}

// The rest defines the terms that claims use. They don't call the code above, so that one slip
// can't change both.

// The estimate of the roughest quality that has one, among those that are at least this fine.
pub spec fn estimate(estimates: Estimates, quality: Quality) -> Minutes? {
  if Int(quality) <= Int(Quality.draft) and estimates.draft is some(minutes) { return minutes }
  if Int(quality) <= Int(Quality.preview) and estimates.preview is some(minutes) { return minutes }
  estimates.full
}

spec fn listed(estimates: Estimates, quality: Quality) -> Minutes? {
  match quality {
    :draft => estimates.draft
    :preview => estimates.preview
    :full => estimates.full
  }
}

pub spec fn has_limit(night: Night, limit: Limit) -> Bool {
  match limit {
    :machine => true
    :license(name) => night.license_hours.has(name)
    :budget(name) => night.show_budget_minutes.has(name)
  }
}

// The shot wants this version, or else it isn't a final delivery and accepts it.
pub spec fn offers(shot: Shot, version: Version) -> Bool {
  version == shot.wants or (not shot.is_final and shot.accepts.has(version))
}

// The shot wants too many frames to have any done, started or carried over. The limit is written
// again here on purpose, so that the claims don't take it from the code that they judge.
pub spec fn is_too_long(shot: Shot) -> Bool { shot.wants.frames.count() > 10_000 }

pub spec fn is_as_good(version: Version, other: Version) -> Bool {
  version.frames.count() >= other.frames.count() and Int(version.quality) >= Int(other.quality)
}

pub spec fn is_better(version: Version, other: Version) -> Bool {
  is_as_good(version, other) and not is_as_good(other, version)
}
