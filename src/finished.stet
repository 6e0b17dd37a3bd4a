// The work that earlier nights finished, and which of it can still be used.
part proofs/finished

import ./frames { Frames, are_rising_frames, frame_at, is_among, is_within, listing, pieces_of }
import ./night { Night, Quality, Shot, Version, offers }
import ./validation { is_valid }

// What a night can reuse, worked out once. It has nothing that's stale.
pub type Finished {
  pub readonly results: Results,
  frames_left: Map<Text, Map<Version, Int>>,  // for each version of each shot that has `done`
}

// The quality of each simulation's result, by its name.
pub type Results = Map<Text, Quality>

pub fn Finished.new(night: Night) -> Finished {
  proved require is_valid(night)
  claim result.describes(night)

  results = fresh_results(night)
  var frames_left = Map<Text, Map<Version, Int>>()
  for name, shot in night.shots {
    invariant every other, seen in night.shots {
      _rest.has(other) or are_counts(frames_left.get(other), night, seen)
    }

    invariant every other, _ in frames_left { not _rest.has(other) }

    if not shot.done.is_empty() { frames_left[name] = counts_left(night, results, name) }
  }

  Finished { results, frames_left }
}

// How many frames of this version, which the shot offers, aren't done at its quality or finer.
pub fn Finished.count_to_render(self, name: Str, version: Version) -> Int {
  counts = @frames_left.get(name) else return version.frames.count()
  counts.get(version) else panic("each version that a shot offers is counted")
}

// Those frames themselves. A shot with nothing done may have a billion, so they aren't listed.
pub fn Finished.to_render(self, night: Night, name: Str, version: Version) -> List<Frames> {
  proved require are_results(@results, night) and night.shots.has(name)
  proved require is_within(version.frames, night.shots[name].wants.frames)
  claim result.flat_map(piece => listing(piece))
    == left_to_render(night, night.shots[name], version)

  if night.shots[name].done.is_empty() { return [version.frames] }
  pieces_of(@list_to_render(night, name, version))
}

// The same frames one by one, for a shot that's short enough to have any done.
pub fn Finished.list_to_render(self, night: Night, name: Str, version: Version) -> List<Int> {
  proved require are_results(@results, night) and night.shots.has(name)
  proved require is_within(version.frames, night.shots[name].wants.frames)
  claim result == left_to_render(night, night.shots[name], version)
  claim are_rising_frames(result)

  not_done(night, name, done_ranks(night, @results, name), version)
}

// The shot's entries that aren't stale, in their order.
pub fn Finished.fresh_entries(self, shot: Shot) -> List<Version> {
  claim every night: Night {
    if are_results(@results, night) { result == not_stale(night, shot) }
  }

  shot.done.filter(entry => is_fresh(@results, shot.needs, entry.quality))
}

// Each simulation is looked at after those that it needs, so staleness passes up a whole chain.
fn fresh_results(night: Night) -> Results {
  proved require is_valid(night)
  claim are_results(result, night)

  order = night.run_order()
  var results = Results()
  for at, name in order {
    invariant every other: Text {
      results.get(other) == if order[..at].has(other) { saved(night, other) } else { none }
    }

    proof saved_unless_stale(night, name)
    simulation = night.simulations[name]
    quality = simulation.done else continue
    if is_fresh(results, simulation.needs, quality) { results[name] = quality }
  }

  results
}

fn counts_left(night: Night, results: Results, name: Str) -> Map<Version, Int> {
  proved require is_valid(night) and are_results(results, night) and night.shots.has(name)
  claim are_counts(result, night, night.shots[name])

  ranks = done_ranks(night, results, name)
  versions = night.shots[name].versions()
  var counts = Map<Version, Int>()
  for at, version in versions {
    invariant every seen in versions[..at] {
      counts.get(seen) == left_count(night, night.shots[name], seen)
    }

    counts[version] = not_done(night, name, ranks, version).size
  }

  counts
}

// For each frame that the shot wants, the rank of the finest quality that it's done at, or else 0.
// An entry can have a billion frames, so only the wanted ones that it spans are looked at.
fn done_ranks(night: Night, results: Results, name: Str) -> List<Int> {
  proved require are_results(results, night) and night.shots.has(name)
  claim are_ranks(result, night, night.shots[name], night.shots[name].done)

  shot = night.shots[name]
  var ranks = List.filled(shot.wants.frames.count(), 0)
  for seen, entry in shot.done {
    invariant are_ranks(ranks, night, shot, shot.done[..seen])

    if is_fresh(results, shot.needs, entry.quality) {
      mark_done(edit ranks, shot.wants.frames, entry)
    }
  }

  ranks
}

fn mark_done(edit ranks: List<Int>, wanted: Frames, entry: Version) {
  proved require ranks.size == wanted.count()
  claim ranks.size == old ranks.size
  claim every at, rank in old ranks {
    ranks[at]
      == if is_among(frame_at(wanted, at), entry.frames) {
        max(rank, entry.quality.rank)
      } else {
        rank
      }
  }

  start = wanted.count_below(entry.frames.first)
  for at in start..wanted.count_below(entry.frames.last + 1) {
    if entry.frames.has(wanted.at(at)) { ranks[at] = max(ranks[at], entry.quality.rank) }
  }
}

fn not_done(night: Night, name: Str, ranks: [Int], version: Version) -> List<Int> {
  proved require night.shots.get(name) is some(shot)
    and are_ranks(ranks, night, shot, shot.done)
    and is_within(version.frames, shot.wants.frames)
  claim result == left_to_render(night, night.shots[name], version)
  claim are_rising_frames(result)

  wanted = night.shots[name].wants.frames
  version.frames.list().filter(frame => ranks[wanted.count_below(frame)] < version.quality.rank)
}

// Whether work that has these needs, and was done at this quality, can still be used.
fn is_fresh(results: Results, needs: [Text], quality: Quality) -> Bool {
  needs.all(need => has_result(results, need, quality))
}

pub fn has_result(results: Results, name: Str, at_least: Quality) -> Bool {
  results.get(name) is some(quality) and quality.rank >= at_least.rank
}

// The rest defines the terms that claims use. They're worked out from the night itself, apart from
// the code above, so that one slip can't change both.

pub spec fn Finished.describes(self, night: Night) -> Bool {
  opaque
  are_results(@results, night)
    and every name, shot in night.shots { are_counts(@frames_left.get(name), night, shot) }
}

pub spec fn are_results(results: Results, night: Night) -> Bool {
  every name: Text { results.get(name) == saved(night, name) }
}

spec fn are_counts(counted: Map<Version, Int>?, night: Night, shot: Shot) -> Bool {
  counts = counted else return shot.done.is_empty()
  every version: Version {
    if offers(shot, version) { counts.get(version) == left_count(night, shot, version) }
  }
}

spec fn are_ranks(ranks: [Int], night: Night, shot: Shot, entries: [Version]) -> Bool {
  ranks.size == shot.wants.frames.count() and every at, rank in ranks {
    every quality: Quality {
      (rank >= quality.rank)
        == is_done_in(night, shot.needs, entries, frame_at(shot.wants.frames, at), quality)
    }
  }
}

pub spec fn left_count(night: Night, shot: Shot, version: Version) -> Int {
  opaque

  claim 0 <= result <= version.frames.count()
  claim if shot.done.is_empty() { result == version.frames.count() }

  left_to_render(night, shot, version).size
}

// The version's frames that aren't done at its quality or finer.
pub spec fn left_to_render(night: Night, shot: Shot, version: Version) -> [Int] {
  listing(version.frames)
    .filter(frame => not is_done_in(night, shot.needs, shot.done, frame, version.quality))
}

// An entry that isn't stale has the frame, at this quality or a finer one.
pub spec fn is_done_in(
  night: Night,
  needs: [Text],
  entries: [Version],
  frame: Int,
  quality: Quality,
) -> Bool {
  any entry in entries {
    is_among(frame, entry.frames)
      and Int(entry.quality) >= Int(quality)
      and are_saved(night, needs, entry.quality)
  }
}

pub spec fn not_stale(night: Night, shot: Shot) -> [Version] {
  shot.done.filter(entry => are_saved(night, shot.needs, entry.quality))
}

// The quality of the simulation's result, if it has one that isn't stale.
pub spec fn saved(night: Night, name: Str) -> Quality? {
  opaque
  if is_stale(night, name) { none } else { said_done(night, name) }
}

// The simulation is done, isn't stale, and is at this quality or a finer one.
pub spec fn is_saved(night: Night, name: Str, needed: Quality) -> Bool {
  saved(night, name) is some(quality) and Int(quality) >= Int(needed)
}

pub spec fn are_saved(night: Night, needs: [Text], quality: Quality) -> Bool {
  every need in needs { is_saved(night, need, quality) }
}

pub spec fn has_stale_result(night: Night, name: Str) -> Bool {
  night.simulations.get(name) is some(simulation)
    and simulation.done is some(quality)
    and not are_saved(night, simulation.needs, quality)
}

pub spec fn has_stale_entry(night: Night, name: Str) -> Bool {
  night.shots.get(name) is some(shot)
    and any entry in shot.done { not are_saved(night, shot.needs, entry.quality) }
}

// A count with no limit, since `any levels: Int` would stop at 64 bits.
pub spec data Depth { levels: Int }

// The simulation is done, but one that it needs isn't, or is rougher, or is stale itself.
spec fn is_stale(night: Night, name: Str) -> Bool {
  any depth: Depth { is_stale_within(night, name, depth.levels) }
}

spec fn is_stale_within(night: Night, name: Str, levels: Int) -> Bool {
  decreases levels

  simulation = night.simulations.get(name) else return false
  quality = simulation.done else return false
  any need in simulation.needs {
    not is_said_done(night, need, quality)
      or (levels > 0 and is_stale_within(night, need, levels - 1))
  }
}

pub spec fn is_said_done(night: Night, name: Str, needed: Quality) -> Bool {
  said_done(night, name) is some(quality) and Int(quality) >= Int(needed)
}

pub spec fn said_done(night: Night, name: Str) -> Quality? {
  simulation = night.simulations.get(name) else return none
  simulation.done
}
