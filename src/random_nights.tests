// Small, valid nights with many ties, shared simulations, and limits that often bind.
import random { Rng }
import ./allocator { allocate }
import ./frames { Frames }
import ./model
import ./night { Estimates, Hours, Night, Quality, Shot, Simulation, Version }
import ./samples { january }

const shows: List<Text> = ["harbor", "meadow", "moon"]
const licenses: List<Text> = ["arnold", "houdini"]
const artists: List<Text> = ["Ana", "Bo", "Cy"]
const frame_counts: List<Int> = [1, 2, 5, 8, 8, 8]

// A test goes through them with `each(NightKind.all)`.
pub type NightKind = fresh | resumed | fresh_with_head_starts | resumed_with_head_starts

pub fn random_night(kind: NightKind, seed: Int) -> Night {
  match kind {
    :fresh => fresh_night(seed)
    :resumed => resumed_night(seed)
    :fresh_with_head_starts => Night { ..fresh_night(seed), head_starts: true }
    :resumed_with_head_starts => head_start_night(seed)
  }
}

fn fresh_night(seed: Int) -> Night {
  var rng = random.new(seed), simulations = Map<Text, Simulation>(), shots = Map<Text, Shot>()
  for number in 0..rng.below(5) {
    simulation = Simulation {
      show: one_of(edit rng, shows),
      minutes: random_estimates(edit rng, 12, :full),
      licenses: Set.of(some_of(edit rng, licenses)),
      needs: some_of(edit rng, simulations.keys()),
    }

    simulations["sim{number}"] = simulation
  }

  for number in 0..rng.below(9) {
    shots["shot{number}"] = random_shot(edit rng, simulations.keys())
  }

  // A simulation may be listed before those that it needs.
  var listed = simulations.entry_list()
  rng.shuffle(edit listed)
  Night {
    machine_minutes: rng.below(300),
    license_hours: Map.of(licenses, name => (name, Hours.units(rng.below(300)))),
    show_budget_minutes: Map.of(shows, name => (name, rng.below(6) * 40)),
    simulations: Map.of(listed, entry => (entry.key, entry.value)),
    shots,
  }
}

// The same night, with some of its work done, and some of that stale.
fn resumed_night(seed: Int) -> Night {
  var night = fresh_night(seed), rng = random.new(~seed)
  for _, edit simulation in night.simulations {
    if rng.chance(0.75) { simulation.done = one_of(edit rng, Quality.all) }
  }

  for _, edit shot in night.shots {
    shot.done = List.filled_by(rng.below(4), _ => random_entry(edit rng, shot))
  }

  night
}

// A night with finished work that asks for head starts. Its shots want more frames, so several of
// them often compete for the idle minutes.
fn head_start_night(seed: Int) -> Night {
  var night = Night { ..resumed_night(seed), head_starts: true }
  for _, edit shot in night.shots {
    frames = shot.wants.frames
    shot.wants.frames = evenly_spaced(frames.first, frames.count() * 5, frames.step)
  }

  night
}

// One of the shot's own versions, or any frames near those that it wants, at any quality.
fn random_entry(edit rng: Rng, shot: Shot) -> Version {
  if rng.chance(0.25) { return one_of(edit rng, shot.accepts + [shot.wants]) }
  first = max(shot.wants.frames.first + rng.below(10) - 3, 0)
  Version {
    frames: evenly_spaced(first, 1 + rng.below(9), 1 + rng.below(4)),
    quality: one_of(edit rng, Quality.all),
  }
}

fn random_shot(edit rng: Rng, simulations: [Text]) -> Shot {
  first = one_of(edit rng, [0, 1, 1001])
  step = one_of(edit rng, [1, 1, 2, 3])
  wants = Version {
    frames: evenly_spaced(first, one_of(edit rng, frame_counts), step),
    quality: one_of(edit rng, [Quality.draft, :preview, :preview, :full, :full]),
  }

  Shot {
    show: one_of(edit rng, shows),
    artist: one_of(edit rng, artists),
    due: january(9 + rng.below(2)),
    is_final: rng.chance(0.2),
    wants,
    accepts: List.filled_by(rng.below(5), _ => random_cut(edit rng, wants)),
    minutes_per_frame: random_estimates(edit rng, 4, wants.quality),
    licenses: Set.of(some_of(edit rng, licenses)),
    needs: some_of(edit rng, simulations) + some_of(edit rng, simulations.first_items(1)),
  }
}

// Any evenly spaced part of the wanted frames, or often all of them, at a quality that's no finer.
fn random_cut(edit rng: Rng, wants: Version) -> Version {
  quality = Quality.all[rng.below(Int(wants.quality) + 1)]
  if rng.chance(0.2) { return Version { ..wants, quality } }

  wanted = wants.frames.list()
  start = rng.below(wanted.size.ceil_div(2))
  stride = one_of(edit rng, [1, 1, 2, 2, 3, 7])
  most = (wanted.size - start).ceil_div(stride)
  count = if rng.chance(0.6) { most } else { 1 + rng.below(most) }
  Version { frames: evenly_spaced(wanted[start], count, stride * wants.frames.step), quality }
}

fn evenly_spaced(first: Int, count: Int, step: Int) -> Frames {
  Frames.of(first, first + (count - 1) * step, step) else panic("these frames are in range")
}

// Any estimate may be missing, as long as there's one for `finest` or a finer quality.
fn random_estimates(edit rng: Rng, spread: Int, finest: Quality) -> Estimates {
  draft = rng.below(spread)
  preview = draft + rng.below(spread)
  last = one_of(edit rng, Quality.all[Int(finest)..])
  Estimates {
    draft: if last == :draft or rng.chance(0.8) { draft } else { none },
    preview: if last == :preview or rng.chance(0.8) { preview } else { none },
    full: if last == :full { preview + rng.below(spread) } else { none },
  }
}

fn one_of<T: Copy>(edit rng: Rng, items: [T]) -> T { items[rng.below(items.size)] }
fn some_of(edit rng: Rng, names: [Text]) -> List<Text> { names.filter(_ => rng.chance(0.35)) }

// The rest tests the nights' variety. Other tests would show little if, say, no limit held a shot
// back.

test "the nights ask for every quality, and for single frames, whole ranges and stepped ones" {
  var kinds = Map<(Quality, Text), Int>()
  for seed in 0..200 {
    for _, shot in random_night(:fresh, seed).shots {
      frames = shot.wants.frames
      shape = if frames.count() == 1 {
        "single"
      } else if frames.step == 1 {
        "whole"
      } else {
        "stepped"
      }

      kinds.increment((shot.wants.quality, shape))
    }
  }

  expect kinds.size == 9 and kinds.all((_, count) => count >= 10)
}

test "the random nights often leave shots out, cut them down and upgrade them" {
  var left_out = 0, reduced = 0, upgraded = 0
  for seed in 0..300 {
    night = random_night(:fresh, seed)
    renders = allocate(night).renders
    left_out += night.shots.size - renders.size
    reduced += renders.count((name, got) => got != night.shots[name].wants)
    upgraded += model.smallest_versions(night).count((name, got) => got != renders[name])
  }

  expect left_out >= 200 and reduced >= 50 and upgraded >= 200
}

test "the resumed nights often have versions that are partly done, all done and stale" {
  var partly = 0, wholly = 0, stale = 0
  for seed in 0..300 {
    night = random_night(:resumed, seed)
    for name, got in allocate(night).renders {
      request = night.shots[name]
      left = model.to_render(night, name, got).size
      if left == 0 { wholly += 1 } else if left < got.frames.count() { partly += 1 }
      stale += request.done.count(entry => model.is_stale(night, request.needs, entry.quality))
    }
  }

  expect partly >= 100 and wholly >= 100 and stale >= 100
}

test "the random nights often run a simulation finer than it's needed" {
  kind = each(NightKind.fresh, :resumed)
  var refined = 0
  for seed in 0..1000 {
    night = random_night(kind, seed)
    plan = allocate(night)
    needed = model.needed_runs(night, plan.renders)
    refined += plan.runs.count((name, quality) => quality != needed[name])
  }

  expect refined >= 25
}

test "the nights with head starts often have them beside a version, done frames or a simulation" {
  var left_out = 0, reduced = 0, resumed = 0, simulated = 0, shared = 0
  for seed in 0..1000 {
    night = random_night(:resumed_with_head_starts, seed)
    plan = allocate(night)
    if plan.head_starts.size > 1 { shared += 1 }
    for name, _ in plan.head_starts {
      request = night.shots[name]
      if plan.renders.has(name) { reduced += 1 } else { left_out += 1 }
      if not request.needs.is_empty() { simulated += 1 }
      if model.to_render(night, name, request.wants).size < request.wants.frames.count() {
        resumed += 1
      }
    }
  }

  expect [left_out, reduced, resumed, simulated, shared].all(count => count >= 50)
}

test "head starts often add a simulation, and raise one that a version needs" {
  var added = 0, raised = 0
  for seed in 0..1000 {
    night = random_night(:resumed_with_head_starts, seed)
    without = allocate(Night { ..night, head_starts: false }).runs
    for name, quality in allocate(night).runs {
      if not without.has(name) { added += 1 } else if without[name] != quality { raised += 1 }
    }
  }

  expect added >= 50 and raised >= 10
}
