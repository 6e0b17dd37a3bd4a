// Carries a plan's work over to tomorrow.
part of plan

// The night as it will stand once the plan has run.
pub fn Plan.next_night(self) -> Night {
  claim never panics

  // Stale work is dropped, tonight's is added, and nothing else changes.
  claim @leads_to(result)

  // It's a night that can be planned, and nothing in it is stale.
  claim is_valid(result)
  claim every name: Text {
    not has_stale_result(result, name) and not has_stale_entry(result, name)
  }

  // Tonight's versions need no frame rendered and no simulation run, unless the shot is too long.
  claim every name, version in @renders {
    result.shots.get(name) is some(shot)
      and are_saved(result, shot.needs, version.quality)
      and (left_count(result, shot, version) == 0 or is_too_long(shot))
  }

  // Every frame of a head start is done.
  claim every name, start in @head_starts {
    result.shots.get(name) is some(shot) and every frame in started_frames(start) {
      is_done_in(result, shot.needs, shot.done, frame, start.quality)
    }
  }

  // After `allocate`, nobody pays the same price again for a simulation that ran tonight, unless
  // one that it needs is saved too roughly.
  claim if @has_finest_runs() {
    every name, paid in @runs {
      every quality: Quality {
        if price(@night, name, quality) <= price(@night, name, paid)
            and are_saved(result, @night.simulations[name].needs, quality) {
          is_saved(result, name, quality)
        }
      }
    }
  }

  next = Night { ..@night, simulations: @next_simulations(), shots: @next_shots() }
  proof next_is_valid(self, next)
  proof next_saves_all(self, next)
  proof next_is_fresh(self, next)
  proof next_is_paid_for(self, next)
  proof next_has_head_starts(self, next)
  next
}

fn Plan.next_simulations(self) -> Map<Text, Simulation> {
  claim @are_next_simulations(result)

  var simulations = copy @night.simulations
  for name, edit simulation in simulations {
    invariant simulations.keys() == @night.simulations.keys()
    invariant every other, tonight in @night.simulations {
      identical(simulations[other], Simulation { ..tonight, done: simulations[other].done })
        and (_rest.has(other) or simulations[other].done == @result_after(other))
    }

    prove @finished.results.get(name) == saved(@night, name)
    simulation.done = @runs.get(name) else @finished.results.get(name)
  }

  simulations
}

fn Plan.next_shots(self) -> Map<Text, Shot> {
  claim @are_next_shots(result)

  var shots = copy @night.shots
  for name, edit shot in shots {
    invariant shots.keys() == @night.shots.keys()
    invariant every other, tonight in @night.shots {
      identical(shots[other], Shot { ..tonight, done: shots[other].done })
        and (_rest.has(other) or shots[other].done == @entries_after(other, tonight))
    }

    shot.done = @next_entries(name) + @head_start_entries(name)
  }

  shots
}

fn Plan.next_entries(self, name: Str) -> List<Version> {
  require @night.shots.has(name)
  claim result == @entries_with_version(name, @night.shots[name])

  shot = shot_named(@night, name)
  kept = @finished.fresh_entries(shot)
  version = @renders.get(name) else return kept
  if @count_to_render(name) > 0 and shot.has_tracked_frames() { kept + [version] } else { kept }
}

fn Plan.head_start_entries(self, name: Str) -> List<Version> {
  claim result == @started_entries(name)

  start = @head_starts.get(name) else return []
  start.frames.map(frames => Version { frames, quality: start.quality })
}

// The rest defines the terms that the claims use.

pub spec fn Plan.leads_to(self, next: Night) -> Bool {
  identical(next, Night { ..@night, simulations: next.simulations, shots: next.shots })
    and @are_next_simulations(next.simulations)
    and @are_next_shots(next.shots)
}

spec fn Plan.are_next_simulations(self, next: Map<Text, Simulation>) -> Bool {
  next.keys() == @night.simulations.keys() and every name, simulation in @night.simulations {
    identical(next[name], Simulation { ..simulation, done: next[name].done })
      and next[name].done == @result_after(name)
  }
}

spec fn Plan.are_next_shots(self, next: Map<Text, Shot>) -> Bool {
  next.keys() == @night.shots.keys() and every name, shot in @night.shots {
    identical(next[name], Shot { ..shot, done: next[name].done })
      and next[name].done == @entries_after(name, shot)
  }
}

spec fn Plan.result_after(self, name: Str) -> Quality? { @runs.get(name) else saved(@night, name) }

spec fn Plan.entries_after(self, name: Str, shot: Shot) -> [Version] {
  @entries_with_version(name, shot) + @started_entries(name)
}

spec fn Plan.started_entries(self, name: Str) -> [Version] {
  start = @head_starts.get(name) else return []
  start.frames.map(piece => Version { frames: piece, quality: start.quality })
}

spec fn Plan.entries_with_version(self, name: Str, shot: Shot) -> [Version] {
  if @renders.get(name) is some(version)
      and left_count(@night, shot, version) > 0
      and not is_too_long(shot) {
    not_stale(@night, shot) + [version]
  } else {
    not_stale(@night, shot)
  }
}
