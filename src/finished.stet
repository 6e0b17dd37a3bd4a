// The work that earlier nights finished, and which of it can still be used.
import ./frames { Frames, frame_at, is_among, is_within, listing, pieces_of }
import ./night { Night, Quality, Shot, Version, cycle_rules_out_order, offers }
import ./validation { is_valid }

// What a night can reuse, worked out once. It has nothing that's stale.
pub type Finished {
  pub readonly results: Map<Text, Quality>,   // by the simulation's name
  frames_left: Map<Text, Map<Version, Int>>,  // for each version of each shot that has `done`
}

pub fn Finished.new(night: Night) -> Finished {
  proved require is_valid(night)
  claim result.describes(night)

  results = fresh_results(night)
  var frames_left = Map<Text, Map<Version, Int>>()
  for name, shot in night.shots {
    if shot.done.is_empty() { continue }
    ranks = done_ranks(results, shot)
    frames_left[name] =
      Map.of(shot.versions(), version => (version, not_done(shot, ranks, version).size))
  }

  Finished { results, frames_left }
}

// How many frames of this version, which the shot offers, aren't done at its quality or finer.
pub fn Finished.count_to_render(self, name: Str, version: Version) -> Int {
  counts = @frames_left.get(name) else return version.frames.count()
  counts.get(version) else panic("each version that a shot offers is counted")
}

// Those frames themselves. A shot with nothing done may have a billion, so they aren't listed.
pub fn Finished.to_render(self, shot: Shot, version: Version) -> List<Frames> {
  if shot.done.is_empty() { return [version.frames] }
  pieces_of(not_done(shot, done_ranks(@results, shot), version))
}

// The shot's entries that aren't stale, in their order.
pub fn Finished.fresh_entries(self, shot: Shot) -> List<Version> {
  shot.done.filter(entry => is_fresh(@results, shot.needs, entry.quality))
}

// Each simulation is looked at after those that it needs, so staleness passes up a whole chain.
fn fresh_results(night: Night) -> Map<Text, Quality> {
  proved require is_valid(night)
  claim every name: Text { result.get(name) == saved(night, name) }

  found = night.simulation_order()
  proof if found is :cycle(names) { cycle_rules_out_order(night, names) }
  :sorted(order) = found else panic("a valid night has no cycle")
  var results = Map<Text, Quality>()
  for name in order {
    simulation = night.simulations[name]
    quality = simulation.done else continue
    if is_fresh(results, simulation.needs, quality) { results[name] = quality }
  }

  results
}

// For each frame that the shot wants, the rank of the finest quality that it's done at, or else 0.
// An entry can have a billion frames, so only the wanted ones that it spans are looked at.
fn done_ranks(results: Map<Text, Quality>, shot: Shot) -> List<Int> {
  wanted = shot.wants.frames
  var ranks = List.filled(wanted.count(), 0)
  for entry in shot.done {
    if not is_fresh(results, shot.needs, entry.quality) { continue }
    for at in wanted.count_below(entry.frames.first)..wanted.count_below(entry.frames.last + 1) {
      if entry.frames.has(wanted.first + at * wanted.step) {
        ranks[at] = max(ranks[at], entry.quality.rank)
      }
    }
  }

  ranks
}

fn not_done(shot: Shot, ranks: [Int], version: Version) -> List<Int> {
  version.frames.list()
    .filter(frame => ranks[shot.wants.frames.count_below(frame)] < version.quality.rank)
}

// Whether work that has these needs, and was done at this quality, can still be used.
fn is_fresh(results: Map<Text, Quality>, needs: [Text], quality: Quality) -> Bool {
  needs.all(need => has_result(results, need, quality))
}

pub fn has_result(results: Map<Text, Quality>, name: Str, at_least: Quality) -> Bool {
  results.get(name) is some(quality) and quality.rank >= at_least.rank
}

// The rest defines the terms that claims use. They're worked out from the night itself, apart from
// the code above, so that one slip can't change both.

pub spec fn Finished.describes(self, night: Night) -> Bool {
  (every name: Text { @results.get(name) == saved(night, name) })
    and every name, shot in night.shots {
      if @frames_left.get(name) is some(counts) {
        every version: Version {
          if offers(shot, version) { counts.get(version) == left_count(night, shot, version) }
        }
      } else {
        shot.done.is_empty()
      }
    }
}

pub spec fn left_count(night: Night, shot: Shot, version: Version) -> Int {
  left_to_render(night, shot, version).size
}

// The version's frames that aren't done at its quality or finer.
pub spec fn left_to_render(night: Night, shot: Shot, version: Version) -> [Int] {
  listing(version.frames).filter(frame => not is_done(night, shot, frame, version.quality))
}

// An entry that isn't stale has the frame, at this quality or a finer one.
pub spec fn is_done(night: Night, shot: Shot, frame: Int, quality: Quality) -> Bool {
  any entry in shot.done {
    is_among(frame, entry.frames)
      and Int(entry.quality) >= Int(quality)
      and are_saved(night, shot.needs, entry.quality)
  }
}

// The quality of the simulation's result, if it has one that isn't stale.
pub spec fn saved(night: Night, name: Str) -> Quality? {
  opaque
  if is_stale(night, name) { none } else { said_done(night, name) }
}

// The simulation is done, isn't stale, and is at this quality or a finer one.
pub spec fn is_saved(night: Night, name: Str, needed: Quality) -> Bool {
  saved(night, name) is some(quality) and Int(quality) >= Int(needed)
}

pub spec fn are_saved(night: Night, needs: [Text], quality: Quality) -> Bool {
  every need in needs { is_saved(night, need, quality) }
}

pub spec fn has_stale_result(night: Night, name: Str) -> Bool {
  night.simulations.get(name) is some(simulation)
    and simulation.done is some(quality)
    and not are_saved(night, simulation.needs, quality)
}

pub spec fn has_stale_entry(night: Night, name: Str) -> Bool {
  night.shots.get(name) is some(shot)
    and any entry in shot.done { not are_saved(night, shot.needs, entry.quality) }
}

// A count with no limit, since `any levels: Int` would stop at 64 bits.
pub spec data Depth { levels: Int }

// The simulation is done, but one that it needs isn't, or is rougher, or is stale itself.
spec fn is_stale(night: Night, name: Str) -> Bool {
  any depth: Depth { is_stale_within(night, name, depth.levels) }
}

spec fn is_stale_within(night: Night, name: Str, levels: Int) -> Bool {
  decreases levels

  simulation = night.simulations.get(name) else return false
  quality = simulation.done else return false
  any need in simulation.needs {
    not (said_done(night, need) is some(below) and Int(below) >= Int(quality))
      or (levels > 0 and is_stale_within(night, need, levels - 1))
  }
}

spec fn said_done(night: Night, name: Str) -> Quality? {
  simulation = night.simulations.get(name) else return none
  simulation.done
}
