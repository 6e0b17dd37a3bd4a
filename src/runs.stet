// The simulations that run in a night, and the search for those that some work still lacks.
part proofs/runs

import ./charges { draws_on }
import ./finished {
  Depth, Results, are_results, are_saved, has_result, is_saved, saved_unless_stale,
}
import ./night { Limit, Night, Quality, are_distinct, estimate, simulation_named }

// The quality that each simulation is run at, by its name.
pub type Runs = Map<Text, Quality>

// That's as many as a Map can hold.
pub const max_simulations = 1 << 32

// Follows `needs` all the way down, and lists each simulation that isn't yet run or saved at
// this quality once. It stops at one that is, since all that it needs then is too.
pub fn missing_simulations(
  night: Night,
  results: Results,
  runs: Runs,
  needs: [Text],
  quality: Quality,
) -> List<Text> {
  proved require are_results(results, night)
  claim are_missing(night, runs, result, needs, quality)
  claim result.size <= max_simulations

  var missing = Set<Text>(), pending = copy needs
  prove every need in needs { depends_on(night, needs, need) } by {
    depends_on_need(night, needs, need)
  }

  while pending.pop() is some(name) {
    decreases (night.simulations.keys().count(other => not missing.has(other)), pending.size)
    invariant every next in pending { depends_on(night, needs, next) }
    invariant every found in missing { depends_on(night, needs, found) }
    invariant every need in needs {
      covers(night, runs, need, quality) or missing.has(need) or pending.has(need)
    }

    invariant every found in missing {
      not covers(night, runs, found, quality)
        and night.simulations.get(found) is some(simulation)
        and every need in simulation.needs {
          covers(night, runs, need, quality) or missing.has(need) or pending.has(need)
        }
    }

    if missing.has(name) or has_simulation(results, runs, name, quality) { continue }
    pending.extend(simulation_named(night, name).needs)
    missing.add(name)
    proof depends_on_their_needs(night, needs, name)
  }

  missing.into_list()
}

// Whether the simulation is in `runs` or saved, at this quality or a finer one.
pub fn has_simulation(results: Results, runs: Runs, name: Str, quality: Quality) -> Bool {
  has_result(runs, name, quality) or has_result(results, name, quality)
}

pub fn run_all(edit runs: Runs, names: [Text], quality: Quality) {
  claim every name: Text {
    runs.get(name) == if names.has(name) { quality } else { (old runs).get(name) }
  }

  claim every night: Night, limit: Limit {
    if are_distinct(names) {
      runs_bill(night, runs, limit)
        == runs_bill(night, old runs, limit) + rerun_bill(night, old runs, names, quality, limit)
    }
  }

  for at, name in names {
    invariant every other: Text {
      runs.get(other) == if names[..at].has(other) { quality } else { (old runs).get(other) }
    }

    invariant every night: Night, limit: Limit {
      if are_distinct(names) {
        runs_bill(night, runs, limit)
          == runs_bill(night, old runs, limit)
            + rerun_bill(night, old runs, names[..at], quality, limit)
      }
    }

    runs[name] = quality
  }
}

// The rest defines the terms that claims use. The bills are worked out from the night itself, apart
// from the code that charges them, so that one slip can't change both.

pub spec fn covers(night: Night, runs: Runs, name: Str, needed: Quality) -> Bool {
  is_saved(night, name, needed) or (runs.get(name) is some(quality) and Int(quality) >= Int(needed))
}

pub spec fn are_covered(night: Night, runs: Runs, needs: [Text], quality: Quality) -> Bool {
  every need in needs { covers(night, runs, need, quality) }
}

pub spec fn have_their_needs(night: Night, runs: Runs) -> Bool {
  every name, quality in runs {
    night.simulations.get(name) is some(simulation)
      and are_covered(night, runs, simulation.needs, quality)
  }
}

// Each of the others is among the runs, at its quality or a finer one.
pub spec fn has_every_run(runs: Runs, others: Runs) -> Bool {
  every name, rougher in others {
    runs.get(name) is some(quality) and Int(quality) >= Int(rougher)
  }
}

// The simulation is one of `needs`, or is needed by one of them, however indirectly.
pub spec fn depends_on(night: Night, needs: [Text], name: Str) -> Bool {
  opaque
  any depth: Depth { is_needed_at(night, needs, name, depth.levels) }
}

spec fn is_needed_at(night: Night, needs: [Text], name: Str, levels: Int) -> Bool {
  decreases levels

  if levels <= 0 { return needs.has(name) }
  any user, simulation in night.simulations {
    simulation.needs.has(name) and is_needed_at(night, needs, user, levels - 1)
  }
}

// Whether `missing` lists, once each, simulations that aren't yet run or saved at this quality,
// and leaves out none that `needs` or they themselves depend on.
pub spec fn completes(
  night: Night,
  runs: Runs,
  missing: [Text],
  needs: [Text],
  quality: Quality,
) -> Bool {
  are_distinct(missing)
    and (every need in needs { covers(night, runs, need, quality) or missing.has(need) })
    and every name in missing {
      not covers(night, runs, name, quality)
        and night.simulations.get(name) is some(simulation)
        and every need in simulation.needs {
          covers(night, runs, need, quality) or missing.has(need)
        }
    }
}

// These are just the simulations that `needs` lacks at this quality.
pub spec fn are_missing(
  night: Night,
  runs: Runs,
  missing: [Text],
  needs: [Text],
  quality: Quality,
) -> Bool {
  completes(night, runs, missing, needs, quality)
    and every name in missing { depends_on(night, needs, name) }
}

pub spec fn runs_bill(night: Night, runs: Runs, limit: Limit) -> Int {
  runs.entry_list().sum(run => run_bill(night, run.key, run.value, limit))
}

pub spec fn run_bill(night: Night, name: Str, granted: Quality?, limit: Limit) -> Int {
  simulation = night.simulations.get(name) else return 0
  quality = granted else return 0
  if not draws_on(limit, simulation.show, simulation.licenses) { return 0 }
  estimate(simulation.minutes, quality) else 0
}

pub spec fn price(night: Night, name: Str, quality: Quality) -> Int {
  run_bill(night, name, quality, :machine)
}

// What it would add to the bill to bring all that `needs` depends on up to this quality.
pub spec fn needs_bill(
  night: Night,
  runs: Runs,
  needs: [Text],
  quality: Quality,
  limit: Limit,
) -> Int {
  night.simulations.keys().sum(name => raise_bill(night, runs, needs, quality, name, limit))
}

pub spec fn raise_bill(
  night: Night,
  runs: Runs,
  needs: [Text],
  quality: Quality,
  name: Str,
  limit: Limit,
) -> Int {
  if covers(night, runs, name, quality) or not depends_on(night, needs, name) { return 0 }
  run_bill(night, name, quality, limit) - run_bill(night, name, runs.get(name), limit)
}

// What it would add to the bill to run these simulations at this quality. It's for the loops that
// go through a list of them. For the missing ones it's `needs_bill`, as `missing_are_billed` shows.
pub spec fn rerun_bill(
  night: Night,
  runs: Runs,
  names: [Text],
  quality: Quality,
  limit: Limit,
) -> Int {
  names.sum(
    name => run_bill(night, name, quality, limit) - run_bill(night, name, runs.get(name), limit)
  )
}
