// A night's work. `grant`, `give_head_start` and `refine_runs` are the only ways to change it, so
// the rules that are claimed here hold whatever order the shots are served in.
part head_start
part next_night
part plan_terms
part quote
part refine
part proofs/head_start
part proofs/next_night
part proofs/plan
part proofs/refine

import ./charges { Charges, add_all, amount, charge, draws_on }
import ./finished {
  Depth, Finished, said_done, none_is_stale, none_left, are_results, are_saved, has_stale_entry,
  has_stale_result, not_stale, reuse_has_its_needs, saved, saved_unless_stale, has_result, is_saved,
  is_done_in, left_count, left_to_render,
}
import ./frames {
  Frames, are_rising_frames, is_among, listing, max_frame, part_has_fewer, pieces_of,
}
import ./night {
  Limit, Minutes, Night, Quality, Shot, Simulation, Version, are_distinct, estimate, is_as_good,
  is_better, is_run_order, is_too_long, max_minutes, offers, run_minutes, shot_named,
  simulation_named,
}
import ./runs {
  Runs, are_covered, are_missing, completes, covers, depends_on, has_every_run, has_simulation,
  have_their_needs, max_simulations, missing_are_billed, missing_simulations, needs_bill, price,
  raise_bill, reaches_all, rerun_bill, run_all, run_bill, runs_bill, runs_bill_by_simulation,
  sum_of_part,
}
import ./validation { InvalidNight, is_sound_shot, is_sound_simulation, is_valid, validate }

// The work is in two layers. The grants are the shots' versions, with the simulations that they
// need. The extras go on top: head starts with their simulations, and runs that are refined. Grants
// are priced and fitted as if there were no extras, and a name that has "grant" leaves them out.
pub type Plan {
  pub readonly night: Night,
  pub readonly renders: Map<Text, Version> = Map(),        // by the shot's name
  pub readonly runs: Runs = Map(),                         // for both layers
  pub readonly head_starts: Map<Text, HeadStart> = Map(),  // by the shot's name
  internal readonly finished: Finished,
  granted_charges: Charges = Map(),
  extras: Extras? = none,  // none while the plan has only grants
}
  claim is_valid(@night)
  claim @finished.describes(@night)

  // The minutes used are those of each granted shot, each head start and each simulation, counted
  // once.
  claim every limit: Limit { amount(@granted_charges, limit) == @granted_bill(limit) }
  claim every limit: Limit {
    @used_by_extras(limit) == @whole_bill(limit) - @granted_bill(limit)
  }

  // No limit is exceeded, with the extras or without.
  claim every limit: Limit {
    0 <= @used_by_extras(limit) <= @night.available(limit) - amount(@granted_charges, limit)
  }

  // A shot gets what it wants, or else it isn't a final delivery and gets something it accepts.
  claim every name, version in @renders {
    @night.shots.get(name) is some(shot)
      and (version == shot.wants or (not shot.is_final and shot.accepts.has(version)))
  }

  // Every shot and every simulation has all that it needs, at its own quality or a finer one. Each
  // is either run tonight, or done and not stale.
  claim every name, version in @renders {
    @night.shots.get(name) is some(shot)
      and are_covered(@night, @granted_runs(), shot.needs, version.quality)
  }
  claim have_their_needs(@night, @granted_runs()) and have_their_needs(@night, @runs)

  // The extras only add to the runs, and every head start is one of them.
  claim has_every_run(@runs, @granted_runs())
  claim @extras is not none or @head_starts.is_empty()

  // A simulation is only run if a granted shot or a head start depends on it, and for no more
  // minutes than such work needs.
  claim every name, quality in @granted_runs() { is_called_for(@night, @renders, name, quality) }
  claim every name, quality in @runs {
    is_worth_running(@night, @granted_runs(), @head_starts, name, quality)
  }

  // Nor is it run if its saved result would do.
  claim every name, quality in @granted_runs() { not is_saved(@night, name, quality) }
  claim every name, quality in @runs { not is_saved(@night, name, quality) }

  // A head start is the lowest frames that its shot lacks, at their usual price, and has all the
  // simulations that it needs.
  claim every name, start in @head_starts { is_head_start(@night, @renders, @runs, name, start) }

// Extras change a plan's `runs` in place, so what the grants need of them is kept here. That way a
// grant has only one set of runs to update, and copies none.
type Extras {
  granted_runs: Runs,
  charges: Charges = Map(),  // for the head starts' frames, and what they add to the runs
}

// Returns a plan that grants nothing yet. Fails if the night isn't valid.
pub fn Plan.new(take night: Night) -> Plan fails InvalidNight {
  claim succeeds == is_valid(old night)
  claim if succeeds {
    identical(result.night, old night)
      and result.renders.is_empty()
      and result.head_starts.is_empty()
  }

  validate(night)
  finished = Finished(night)
  Plan { night, finished }
}

// The minutes of all the night's work, including head starts.
pub fn Plan.used(self, limit: Limit) -> Int {
  claim result == @whole_bill(limit)
  claim 0 <= result <= @night.available(limit)

  @used_by_grants(limit) + @used_by_extras(limit)
}

internal fn Plan.used_by_grants(self, limit: Limit) -> Int {
  claim result == @granted_bill(limit)
  claim 0 <= result <= @night.available(limit)

  @granted_charges.get(limit) else 0
}

fn Plan.used_by_extras(self, limit: Limit) -> Int {
  extras = @extras else return 0
  extras.charges.get(limit) else 0
}

fn Plan.granted_runs(self) -> read Runs {
  if @extras is some(extras) { extras.granted_runs } else { @runs }
}

// The frames that the shot's version has to render tonight, rising. One that's left out has none.
pub fn Plan.to_render(self, name: Str) -> List<Frames> {
  // These are the granted frames, less those that are done, not stale and fine enough.
  claim if @renders.get(name) is some(version) {
    result.flat_map(piece => listing(piece)) == left_to_render(@night, @night.shots[name], version)
  } else {
    result.is_empty()
  }

  version = @renders.get(name) else return []
  @finished.to_render(@night, name, version)
}

internal fn Plan.count_to_render(self, name: Str) -> Int {
  claim result
    == if @renders.get(name) is some(version) {
      left_count(@night, @night.shots[name], version)
    } else {
      0
    }

  version = @renders.get(name) else return 0
  @finished.count_to_render(name, version)
}

// Gives the shot this version in place of the one that it has, along with the simulations that it
// needs. Returns false, and changes nothing, if that's no step up for the shot or doesn't fit.
// Head starts never stand in the way of a grant, which withdraws them and their simulations, and
// undoes `refine_runs`.
pub fn Plan.grant(edit self, name: Str, version: Version) -> Bool {
  require @night.shots.has(name)
  claim identical(@night, old @night)
  claim result == ((old self).is_step_up(name, version) and (old self).has_room(name, version))
  claim if not result { identical(self, old self) }
  claim if result {
    every limit: Limit {
      @granted_bill(limit)
        == (old self).granted_bill(limit) + (old self).added_bill(name, version, limit)
    }
  }

  claim if result { @renders.get(name) == version and @head_starts.is_empty() }
  claim if result and (old @renders).get(name) is some(had) {
    version.frames.count() >= had.frames.count() and Int(version.quality) >= Int(had.quality)
  }

  claim every other: Text {
    other == name or @renders.get(other) == (old @renders).get(other)
  }

  if not @steps_up(name).has(version) { return false }
  quote = @quote(name, version)
  if not @shortages(quote).is_empty() { return false }

  @withdraw_extras()
  proof missing_are_billed(
    @night,
    @runs,
    quote.simulations,
    @night.shots[name].needs,
    version.quality,
  )
  @renders[name] = version
  run_all(edit @runs, quote.simulations, version.quality)
  add_all(edit @granted_charges, quote.charges)
  true
}

// Call this before adding any extra, so that it can be withdrawn.
fn Plan.begin_extras(edit self) {
  if @extras is none { @extras = Extras { granted_runs: @runs } }
}

fn Plan.withdraw_extras(edit self) {
  extras = @extras.take() else return
  @runs = extras.granted_runs
  @head_starts.clear()
}

// The versions that the shot could be granted next, if they fit.
pub fn Plan.steps_up(self, name: Str) -> List<Version> {
  require @night.shots.has(name)
  claim every version: Version { result.has(version) == @is_step_up(name, version) }

  versions = shot_named(@night, name).versions()
  granted = @renders.get(name) else return versions
  versions.filter(version => version.improves_on(granted))
}
