// The lemmas about the simulations that work depends on, and what they cost.
part of runs

proof fn needed_at_depends(night: Night, needs: [Text], name: Str, depth: Depth) {
  require is_needed_at(night, needs, name, depth.levels)
  claim depends_on(night, needs, name)
}

proof fn depends_on_need(night: Night, needs: [Text], name: Str) {
  require needs.has(name)
  claim depends_on(night, needs, name)
}

proof fn depends_on_their_needs(night: Night, needs: [Text], user: Str) {
  require depends_on(night, needs, user), night.simulations.has(user)
  claim every name in night.simulations[user].needs { depends_on(night, needs, name) }

  prove every depth: Depth, name: Text {
    if is_needed_at(night, needs, user, depth.levels) and night.simulations[user].needs.has(name) {
      depends_on(night, needs, name)
    }
  } by {
    needed_at_depends(night, needs, name, Depth { levels: max(depth.levels, 0) + 1 })
  }
}

// A search that leaves out no direct need leaves out no indirect one.
pub proof fn reaches_all(
  night: Night,
  runs: Runs,
  missing: [Text],
  needs: [Text],
  quality: Quality,
) {
  require have_their_needs(night, runs), completes(night, runs, missing, needs, quality)
  claim every name: Text {
    if depends_on(night, needs, name) { covers(night, runs, name, quality) or missing.has(name) }
  }

  prove every name: Text, depth: Depth {
    if is_needed_at(night, needs, name, depth.levels) {
      covers(night, runs, name, quality) or missing.has(name)
    }
  } by {
    reaches_level(night, runs, missing, needs, quality, depth.levels)
  }
}

proof fn reaches_level(
  night: Night,
  runs: Runs,
  missing: [Text],
  needs: [Text],
  quality: Quality,
  levels: Int,
) {
  require have_their_needs(night, runs), completes(night, runs, missing, needs, quality)
  decreases levels
  claim every name: Text {
    if is_needed_at(night, needs, name, levels) {
      covers(night, runs, name, quality) or missing.has(name)
    }
  }

  if levels > 0 {
    reaches_level(night, runs, missing, needs, quality, levels - 1)
  }

  prove every name, simulation in night.simulations {
    if is_saved(night, name, quality) { are_saved(night, simulation.needs, quality) }
  } by {
    saved_unless_stale(night, name)
  }
}

pub proof fn missing_are_billed(
  night: Night,
  runs: Runs,
  missing: [Text],
  needs: [Text],
  quality: Quality,
) {
  require have_their_needs(night, runs), are_missing(night, runs, missing, needs, quality)
  claim every limit: Limit {
    rerun_bill(night, runs, missing, quality, limit)
      == needs_bill(night, runs, needs, quality, limit)
  } by {
    reaches_all(night, runs, missing, needs, quality)
    sum_of_part(
      missing,
      night.simulations.keys(),
      name => raise_bill(night, runs, needs, quality, name, limit),
    )
  }
}

pub proof fn runs_bill_by_simulation(night: Night, runs: Runs, limit: Limit) {
  require every name, _ in runs { night.simulations.has(name) }
  claim runs_bill(night, runs, limit)
    == night.simulations.keys().sum(name => run_bill(night, name, runs.get(name), limit))

  sum_of_part(
    runs.keys(),
    night.simulations.keys(),
    name => run_bill(night, name, runs.get(name), limit),
  )
}

// A sum may leave out the names that add nothing to it.
pub proof fn sum_of_part(some_names: [Text], names: [Text], f: fn(Text) -> Int) {
  require are_distinct(some_names), are_distinct(names)
  require every name in some_names { names.has(name) }
  require every name in names { some_names.has(name) or f(name) == 0 }
  decreases some_names.size
  claim some_names.sum(f) == names.sum(f)

  if some_names.last() is some(last) {
    at = names.find_where(name => name == last) else 0
    sum_of_part(some_names[..some_names.size - 1], names.without(at), f)
  }
}
