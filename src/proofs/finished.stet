// The lemmas about finished work.
part of finished

// A result counts just when all that it needs is done, isn't stale, and is at its quality or finer.
pub proof fn saved_unless_stale(night: Night, name: Str) {
  claim saved(night, name)
    == if has_stale_result(night, name) { none } else { said_done(night, name) }

  if night.simulations.get(name) is some(simulation) and simulation.done is some(quality) {
    prove every need in simulation.needs {
      every depth: Depth {
        if is_stale_within(night, need, depth.levels) { is_stale(night, name) }
      }
    } by {
      stale_within_is_stale(night, name, Depth { levels: max(depth.levels, 0) + 1 })
    }

    if not is_stale(night, name) {
      prove not is_stale_within(night, name, 0) by {
        if is_stale_within(night, name, 0) {
          stale_within_is_stale(night, name, Depth { levels: 0 })
        }
      }
    }

    prove every depth: Depth {
      if is_stale_within(night, name, depth.levels) {
        not are_saved(night, simulation.needs, quality)
      }
    } by {
      prove every need in simulation.needs {
        if is_stale_within(night, need, depth.levels - 1) { is_stale(night, need) }
      } by {
        stale_within_is_stale(night, need, Depth { levels: depth.levels - 1 })
      }
    }
  }
}

proof fn stale_within_is_stale(night: Night, name: Str, depth: Depth) {
  require is_stale_within(night, name, depth.levels)
  claim is_stale(night, name)
}

// A version that reuses a frame needs no simulation to be run.
pub proof fn reuse_has_its_needs(night: Night, shot: Shot, version: Version) {
  claim left_count(night, shot, version) == version.frames.count()
    or are_saved(night, shot.needs, version.quality)
}

// If every result has all that it needs, as fine as itself, then none is stale.
pub proof fn none_is_stale(night: Night) {
  require results_have_their_needs(night)
  claim every name: Text { saved(night, name) == said_done(night, name) }

  prove every name: Text, depth: Depth { not is_stale_within(night, name, depth.levels) } by {
    none_is_stale_within(night, depth.levels)
  }
}

proof fn none_is_stale_within(night: Night, levels: Int) {
  require results_have_their_needs(night)
  decreases levels
  claim every name: Text { not is_stale_within(night, name, levels) }

  if levels > 0 { none_is_stale_within(night, levels - 1) }
}

pub spec fn results_have_their_needs(night: Night) -> Bool {
  every _, simulation in night.simulations {
    if simulation.done is some(quality) {
      every need in simulation.needs { is_said_done(night, need, quality) }
    }
  }
}

// A version has nothing left to render just when each of its frames is done.
pub proof fn none_left(night: Night, shot: Shot, version: Version) {
  claim (left_count(night, shot, version) == 0) == every frame in listing(version.frames) {
    is_done_in(night, shot.needs, shot.done, frame, version.quality)
  }

  claim every frame in listing(version.frames) { is_among(frame, version.frames) }
}
