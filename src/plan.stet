// A night's work. `grant`, `give_head_start` and `refine_runs` are the only ways to change it, so
// the rules that are claimed here hold whatever order the shots are served in.
part head_start
part next_night
part refine
part proofs/head_start
part proofs/next_night
part proofs/plan
part proofs/refine

import ./charges { Charges, add_all, amount, charge, draws_on }
import ./finished {
  Depth, Finished, said_done, none_is_stale, none_left, are_results, are_saved, has_stale_entry,
  has_stale_result, not_stale, reuse_has_its_needs, saved, saved_unless_stale, has_result, is_saved,
  is_done_in, left_count, left_to_render,
}
import ./frames { Frames, are_rising_frames, is_among, listing, part_has_fewer, pieces_of }
import ./night {
  Limit, Minutes, Night, Quality, Shot, Simulation, Version, are_distinct, cycle_rules_out_order,
  estimate, is_as_good, is_better, is_run_order, offers, run_minutes, shot_named, simulation_named,
}
import ./runs {
  Runs, are_covered, completes, covers, depends_on, has_simulation, have_their_needs, include,
  missing_are_billed, missing_simulations, needs_bill, price, raise_bill, reaches_all, rerun_bill,
  run_all, run_bill, runs_bill, runs_bill_by_simulation, sum_of_part,
}
import ./validation { InvalidNight, is_sound_shot, is_sound_simulation, is_valid, validate }

// The work is in two layers. The grants are the shots' versions, with the simulations that they
// need. The extras go on top: head starts with their simulations, and runs that are refined. Grants
// are priced and fitted as if there were no extras, and a name that has "grant" leaves them out.
pub type Plan {
  pub readonly night: Night,
  pub readonly renders: Map<Text, Version> = Map(),        // by the shot's name
  pub readonly runs: Runs = Map(),                         // for both layers
  pub readonly head_starts: Map<Text, HeadStart> = Map(),  // by the shot's name
  internal readonly finished: Finished,
  granted_charges: Charges = Map(),
  extras: Extras? = none,  // none while the plan has only grants
}
  claim is_valid(@night)
  claim @finished.describes(@night)

  // The minutes used are those of each granted shot, each head start and each simulation, counted
  // once.
  claim every limit: Limit { amount(@granted_charges, limit) == @granted_bill(limit) }
  claim every limit: Limit {
    @used_by_extras(limit) == @whole_bill(limit) - @granted_bill(limit)
  }

  // No limit is exceeded, with the extras or without.
  claim every limit: Limit {
    0 <= @used_by_extras(limit) <= @night.available(limit) - amount(@granted_charges, limit)
  }

  // A shot gets what it wants, or else it isn't a final delivery and gets something it accepts.
  claim every name, version in @renders {
    @night.shots.get(name) is some(shot)
      and (version == shot.wants or (not shot.is_final and shot.accepts.has(version)))
  }

  // Every shot and every simulation has all that it needs, at its own quality or a finer one. Each
  // is either run tonight, or done and not stale.
  claim every name, version in @renders {
    @night.shots.get(name) is some(shot)
      and are_covered(@night, @granted_runs(), shot.needs, version.quality)
  }
  claim have_their_needs(@night, @granted_runs()) and have_their_needs(@night, @runs)

  // The extras only add to the runs, and every head start is one of them.
  claim include(@runs, @granted_runs())
  claim @extras is not none or @head_starts.is_empty()

  // A simulation is only run if a granted shot or a head start depends on it, and for no more
  // minutes than such work needs.
  claim every name, quality in @granted_runs() { is_called_for(@night, @renders, name, quality) }
  claim every name, quality in @runs {
    is_worth_running(@night, @granted_runs(), @head_starts, name, quality)
  }

  // Nor is it run if its saved result would do.
  claim every name, quality in @granted_runs() { not is_saved(@night, name, quality) }
  claim every name, quality in @runs { not is_saved(@night, name, quality) }

  // A head start is the lowest frames that its shot lacks, at their usual price, and has all the
  // simulations that it needs.
  claim every name, start in @head_starts { is_head_start(@night, @renders, @runs, name, start) }

// Extras change a plan's `runs` in place, so what the grants need of them is kept here. That way a
// grant has only one set of runs to update, and copies none.
type Extras {
  granted_runs: Runs,
  charges: Charges = Map(),  // for the head starts' frames, and what they add to the runs
}

// What a grant would add to the plan as it stands.
internal type Quote {
  simulations: List<Text>,  // those that would have to be run, or run at a finer quality
  charges: Charges,
}
  // Even the most frames, with as many simulations as a Map can hold, are far from overflowing.
  claim every limit: Limit { -most_quoted <= amount(@charges, limit) <= most_quoted }

const most_quoted = 6_000_000_000_000_000_000

pub data Shortage { limit: Limit, minutes: Int }

// Returns a plan that grants nothing yet. Fails if the night isn't valid.
pub fn Plan.new(take night: Night) -> Plan fails InvalidNight {
  claim succeeds == is_valid(old night)
  claim if succeeds {
    identical(result.night, old night)
      and result.renders.is_empty()
      and result.head_starts.is_empty()
  }

  validate(night)
  finished = Finished(night)
  Plan { night, finished }
}

// The minutes of all the night's work, including head starts.
pub fn Plan.used(self, limit: Limit) -> Int {
  claim result == @whole_bill(limit)
  claim 0 <= result <= @night.available(limit)

  @used_by_grants(limit) + @used_by_extras(limit)
}

internal fn Plan.used_by_grants(self, limit: Limit) -> Int {
  claim result == @granted_bill(limit)
  claim 0 <= result <= @night.available(limit)

  @granted_charges.get(limit) else 0
}

fn Plan.used_by_extras(self, limit: Limit) -> Int {
  extras = @extras else return 0
  extras.charges.get(limit) else 0
}

fn Plan.granted_runs(self) -> read Runs {
  if @extras is some(extras) { extras.granted_runs } else { @runs }
}

// The frames that the shot's version has to render tonight, rising. One that's left out has none.
pub fn Plan.to_render(self, name: Str) -> List<Frames> {
  // These are the granted frames, less those that are done, not stale and fine enough.
  claim if @renders.get(name) is some(version) {
    result.flat_map(piece => listing(piece)) == left_to_render(@night, @night.shots[name], version)
  } else {
    result.is_empty()
  }

  version = @renders.get(name) else return []
  @finished.to_render(@night, name, version)
}

internal fn Plan.count_to_render(self, name: Str) -> Int {
  claim result
    == if @renders.get(name) is some(version) {
      left_count(@night, @night.shots[name], version)
    } else {
      0
    }

  version = @renders.get(name) else return 0
  @finished.count_to_render(name, version)
}

// Gives the shot this version in place of the one that it has, along with the simulations that it
// needs. Returns false, and changes nothing, if that's no step up for the shot or doesn't fit.
// Head starts never stand in the way of a grant, which withdraws them and their simulations, and
// undoes `refine_runs`.
pub fn Plan.grant(edit self, name: Str, version: Version) -> Bool {
  require @night.shots.has(name)
  claim identical(@night, old @night)
  claim result == ((old self).is_step_up(name, version) and (old self).has_room(name, version))
  claim if not result { identical(self, old self) }
  claim if result {
    every limit: Limit {
      @granted_bill(limit)
        == (old self).granted_bill(limit) + (old self).added_bill(name, version, limit)
    }
  }

  claim if result { @renders.get(name) == version and @head_starts.is_empty() }
  claim if result and (old @renders).get(name) is some(had) {
    version.frames.count() >= had.frames.count() and Int(version.quality) >= Int(had.quality)
  }

  claim every other: Text {
    other == name or @renders.get(other) == (old @renders).get(other)
  }

  if not @steps_up(name).has(version) { return false }
  quote = @quote(name, version)
  if not @shortages(quote).is_empty() { return false }

  @withdraw_extras()
  @renders[name] = version
  run_all(edit @runs, quote.simulations, version.quality)
  add_all(edit @granted_charges, quote.charges)
  true
}

// Call this before adding any extra, so that it can be withdrawn.
fn Plan.begin_extras(edit self) {
  if @extras is none { @extras = Extras { granted_runs: @runs } }
}

fn Plan.withdraw_extras(edit self) {
  extras = @extras.take() else return
  @runs = extras.granted_runs
  @head_starts.clear()
}

// The versions that the shot could be granted next, if they fit.
pub fn Plan.steps_up(self, name: Str) -> List<Version> {
  require @night.shots.has(name)
  claim every version: Version { result.has(version) == @is_step_up(name, version) }

  versions = shot_named(@night, name).versions()
  granted = @renders.get(name) else return versions
  versions.filter(version => version.improves_on(granted))
}

// Only the difference from what's already granted is charged.
internal fn Plan.quote(self, name: Str, version: Version) -> Quote {
  require @night.shots.has(name)
  proved require offers(@night.shots[name], version)
  claim never panics
  claim @night.shots.get(name) is some(shot)
    and completes(@night, @granted_runs(), result.simulations, shot.needs, version.quality)
  claim every needed in result.simulations { depends_on(@night, @night.shots[name].needs, needed) }
  claim every limit: Limit {
    amount(result.charges, limit) == @added_bill(name, version, limit)
  }

  claim every limit: Limit {
    amount(result.charges, limit)
      == render_bill(@night, name, version, limit)
        - render_bill(@night, name, @renders.get(name), limit)
        + rerun_bill(@night, @granted_runs(), result.simulations, version.quality, limit)
  }

  shot = shot_named(@night, name)
  var charges = Charges()
  paid = if @renders.get(name) is some(granted) { @render_minutes(name, shot, granted) } else { 0 }
  charge(edit charges, shot.show, shot.licenses, @render_minutes(name, shot, version) - paid)

  @quote_runs(@granted_runs(), shot.needs, version.quality, charges)
}

// Adds to `charges` what it takes to bring all that `needs` depends on up to this quality. One
// that's already in `runs` is only charged the difference.
fn Plan.quote_runs(
  self,
  runs: Runs,
  needs: [Text],
  quality: Quality,
  take charges: Charges,
) -> Quote {
  proved require have_their_needs(@night, runs)
  proved require every need in needs { @night.simulations.has(need) }
  proved require every limit: Limit { amount(charges, limit).abs() <= 1_000_000_001_000_000_000 }
  claim never panics
  claim completes(@night, runs, result.simulations, needs, quality)
  claim every needed in result.simulations { depends_on(@night, needs, needed) }
  claim every limit: Limit {
    amount(result.charges, limit)
      == amount(old charges, limit) + needs_bill(@night, runs, needs, quality, limit)
  }

  claim every limit: Limit {
    amount(result.charges, limit)
      == amount(old charges, limit) + rerun_bill(@night, runs, result.simulations, quality, limit)
  }

  simulations = missing_simulations(@night, @finished.results, runs, needs, quality)
  for at, needed in simulations {
    // That's the most frames at the largest estimate, and that estimate for each simulation.
    invariant every limit: Limit {
      amount(charges, limit).abs() <= 1_000_000_001_000_000_000 + at * 1_000_000_000
    }

    invariant every limit: Limit {
      amount(charges, limit)
        == amount(old charges, limit) + rerun_bill(@night, runs, simulations[..at], quality, limit)
    }

    simulation = simulation_named(@night, needed)
    paid = if runs.get(needed) is some(rougher) { run_minutes(simulation, rougher) } else { 0 }
    extra = run_minutes(simulation, quality) - paid
    charge(edit charges, simulation.show, simulation.licenses, extra)
  }

  prove every limit: Limit {
    rerun_bill(@night, runs, simulations, quality, limit)
      == needs_bill(@night, runs, needs, quality, limit)
  } by {
    missing_are_billed(@night, runs, simulations, needs, quality, limit)
  }

  Quote { simulations, charges }
}

internal fn Quote.machine_minutes(self) -> Int { @charges.get(:machine) else 0 }

// The limits that the quote would go over, and by how much.
internal fn Plan.shortages(self, quote: Quote) -> List<Shortage> {
  claim result.is_empty() == every limit: Limit {
    amount(@granted_charges, limit) + amount(quote.charges, limit) <= @night.available(limit)
  }

  claim every limit: Limit {
    result.count(shortage => shortage.limit == limit)
      == if @overrun(quote, limit) > 0 { 1 } else { 0 }
  }

  claim every shortage in result { shortage.minutes == @overrun(quote, shortage.limit) }

  var shortages = List<Shortage>()
  for limit, minutes in quote.charges {
    invariant shortages.is_empty() == every done: Limit {
      _rest.has(done)
        or amount(@granted_charges, done) + amount(quote.charges, done) <= @night.available(done)
    }

    invariant every done: Limit {
      shortages.count(shortage => shortage.limit == done)
        == if not _rest.has(done) and @overrun(quote, done) > 0 { 1 } else { 0 }
    }

    over = @used_by_grants(limit) + minutes - @night.available(limit)
    if over > 0 { shortages.push(Shortage { limit, minutes: over }) }
  }

  shortages
}

// Only the frames that aren't done are charged.
internal fn Plan.render_minutes(self, name: Str, shot: Shot, version: Version) -> Int {
  proved require @night.shots.get(name) is some(named)
    and identical(named, shot)
    and offers(shot, version)
  claim result == render_bill(@night, name, version, :machine)
  claim 0 <= result <= 1_000_000_001_000_000_000

  per_frame = shot.minutes_per_frame.at(version.quality) else panic("a valid shot has an estimate")
  @finished.count_to_render(name, version) * per_frame
}

// The rest defines the terms that the claims use. The bills are worked out from the night itself,
// apart from the code above, so that one slip can't change both.

// The minutes of the versions, and of the simulations that they need.
pub spec fn Plan.granted_bill(self, limit: Limit) -> Int {
  renders_bill(@night, @renders, limit) + runs_bill(@night, @granted_runs(), limit)
}

// The former name of `granted_bill`, which other projects' claims may use.
pub spec fn Plan.bill(self, limit: Limit) -> Int { @granted_bill(limit) }

// The minutes of every version, every simulation and every head start.
pub spec fn Plan.whole_bill(self, limit: Limit) -> Int {
  renders_bill(@night, @renders, limit)
    + runs_bill(@night, @runs, limit)
    + head_starts_bill(@night, @head_starts, limit)
}

// The shot offers this version, and has nothing yet or has a worse one.
pub spec fn Plan.is_step_up(self, name: Str, version: Version) -> Bool {
  opaque
  @night.shots.get(name) is some(shot)
    and offers(shot, version)
    and if @renders.get(name) is some(had) { is_better(version, had) } else { true }
}

pub spec fn Plan.has_room(self, name: Str, version: Version) -> Bool {
  every limit: Limit {
    @granted_bill(limit) + @added_bill(name, version, limit) <= @night.available(limit)
  }
}

spec fn Plan.overrun(self, quote: Quote, limit: Limit) -> Int {
  @granted_bill(limit) + amount(quote.charges, limit) - @night.available(limit)
}

// Both plans are for the same night, and no shot is worse off in this one.
pub spec fn Plan.includes(self, other: Plan) -> Bool {
  identical(@night, other.night) and every name, had in other.renders {
    @renders.get(name) is some(version) and is_as_good(version, had)
  }
}

// This plan is better for the shot, and worse for none.
pub spec fn Plan.gives_more(self, name: Str, other: Plan) -> Bool {
  @includes(other) and @renders.get(name) is some(version) and other.is_step_up(name, version)
}

// No plan that keeps the rules could give the shot more, unless it took from another.
pub spec fn Plan.is_at_best(self, name: Str) -> Bool {
  opaque
  every other: Plan { not other.gives_more(name, self) }
}

// No shot has a version that's dearer than one as good, so no upgrade would give minutes back.
pub spec fn Plan.has_no_refund(self) -> Bool {
  opaque
  every name, had in @renders { is_no_dearer(@night, name, had) }
}

spec fn is_no_dearer(night: Night, name: Str, had: Version) -> Bool {
  every version: Version {
    if night.shots.get(name) is some(shot) and offers(shot, version) and is_as_good(version, had) {
      render_bill(night, name, had, :machine) <= render_bill(night, name, version, :machine)
    }
  }
}

// What it would add to the bill to give the shot this version in place of the one that it has.
pub spec fn Plan.added_bill(self, name: Str, version: Version, limit: Limit) -> Int {
  shot = @night.shots.get(name) else return 0
  render_bill(@night, name, version, limit)
    - render_bill(@night, name, @renders.get(name), limit)
    + needs_bill(@night, @granted_runs(), shot.needs, version.quality, limit)
}

spec fn is_called_for(
  night: Night,
  renders: Map<Text, Version>,
  simulation: Str,
  quality: Quality,
) -> Bool {
  any name, version in renders {
    Int(version.quality) >= Int(quality)
      and night.shots.get(name) is some(shot)
      and depends_on(night, shot.needs, simulation)
  }
}

// A granted shot or a head start needs the simulation, at a quality that has this one's price.
spec fn is_worth_running(
  night: Night,
  granted_runs: Runs,
  starts: Map<Text, HeadStart>,
  name: Str,
  quality: Quality,
) -> Bool {
  any needed: Quality {
    price(night, name, needed) == price(night, name, quality)
      and (granted_runs.get(name) == needed or is_started_for(night, starts, name, needed))
  }
}

spec fn renders_bill(night: Night, renders: Map<Text, Version>, limit: Limit) -> Int {
  renders.entry_list().sum(render => render_bill(night, render.key, render.value, limit))
}

spec fn render_bill(night: Night, name: Str, granted: Version?, limit: Limit) -> Int {
  shot = night.shots.get(name) else return 0
  version = granted else return 0
  if not draws_on(limit, shot.show, shot.licenses) { return 0 }
  left_count(night, shot, version) * (estimate(shot.minutes_per_frame, version.quality) else 0)
}

// The quote is for just the simulations that `needs` lacks at this quality.
spec fn quotes_runs(
  quote: Quote,
  night: Night,
  runs: Runs,
  needs: [Text],
  quality: Quality,
) -> Bool {
  completes(night, runs, quote.simulations, needs, quality)
    and (every name in quote.simulations { depends_on(night, needs, name) })
    and every limit: Limit {
      amount(quote.charges, limit) == needs_bill(night, runs, needs, quality, limit)
        and amount(quote.charges, limit)
          == rerun_bill(night, runs, quote.simulations, quality, limit)
    }
}
