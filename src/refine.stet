// Gets the most from the minutes that a plan's simulations are charged.
part of plan

// Raises each simulation that runs to the finest quality that has the same estimate, but no finer
// than those that it needs.
pub fn Plan.refine_runs(edit self) {
  claim never panics
  claim @has_finest_runs()

  // No other simulation is run, and no version, head start or charge changes.
  claim every name: Text { @runs.has(name) == (old @runs).has(name) }
  claim identical(@night, old @night) and identical(@renders, old @renders)
  claim identical(@head_starts, old @head_starts)
    and identical(@granted_runs(), (old self).granted_runs())
  claim every limit: Limit { @whole_bill(limit) == (old self).whole_bill(limit) }
  claim every name: Text {
    if (old self).has_started_all_it_can(name) { @has_started_all_it_can(name) }
  }

  spec before = self
  runs = @finest_runs()
  proof refining_is_free(before, runs)
  @begin_extras()
  @runs = runs
  proof leaves_no_more_room(before, self)
}

// Each simulation is raised after those that it needs, so a finer quality passes up a whole chain.
fn Plan.finest_runs(self) -> Runs {
  claim @is_refined_by(result)
  claim every name, quality in result { is_finest(@night, result, name, quality) }

  order = @night.run_order()
  var runs = copy @runs
  for at, name in order {
    invariant @is_refined_by(runs)
    invariant every done in order[..at] {
      if runs.get(done) is some(quality) { is_finest(@night, runs, done, quality) }
    }

    paid = runs.get(name) else continue
    spec earlier = runs
    runs[name] = @finest_quality(runs, name, paid)
    proof stay_finest(@night, earlier, runs, order, at)
  }

  runs
}

fn Plan.finest_quality(self, runs: Runs, name: Str, paid: Quality) -> Quality {
  proved require @night.simulations.get(name) is some(run)
    and are_covered(@night, runs, run.needs, paid)
  claim Int(result) >= Int(paid) and price(@night, name, result) == price(@night, name, paid)
  claim are_covered(@night, runs, @night.simulations[name].needs, result)
  claim is_finest(@night, runs, name, result)

  simulation = simulation_named(@night, name)
  Quality.all.last_where(quality => {
    run_minutes(simulation, quality) == run_minutes(simulation, paid)
      and simulation.needs.all(need => has_simulation(@finished.results, runs, need, quality))
  }) else panic("a run has what it needs at the quality that was paid for")
}

// The rest defines the terms that the claims use.

// These are the plan's runs, each at the same price and as fine or finer, with all that it needs.
spec fn Plan.is_refined_by(self, runs: Runs) -> Bool {
  has_every_run(runs, @runs) and have_their_needs(@night, runs) and every name, quality in runs {
    @runs.get(name) is some(paid) and price(@night, name, quality) == price(@night, name, paid)
  }
}

// A simulation could only be run finer for more minutes, or if one that it needs were finer too.
pub spec fn Plan.has_finest_runs(self) -> Bool {
  every name, quality in @runs { is_finest(@night, @runs, name, quality) }
}

spec fn is_finest(night: Night, runs: Runs, name: Str, quality: Quality) -> Bool {
  every finer: Quality {
    if Int(finer) > Int(quality) and night.simulations.get(name) is some(simulation) {
      price(night, name, finer) > price(night, name, quality)
        or not are_covered(night, runs, simulation.needs, finer)
    }
  }
}
