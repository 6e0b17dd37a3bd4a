// The work that earlier nights finished, and which of it can still be used.
import ./night { Night, Quality, cycle_rules_out_order }
import ./validation { is_valid }

// What a night can reuse, worked out once. It has nothing that's stale.
pub type Finished {
  pub readonly results: Map<Text, Quality>,  // by the simulation's name
}

pub fn Finished.new(night: Night) -> Finished {
  proved require is_valid(night)
  claim result.describes(night)

  Finished { results: fresh_results(night) }
}

// Each simulation is looked at after those that it needs, so staleness passes up a whole chain.
fn fresh_results(night: Night) -> Map<Text, Quality> {
  proved require is_valid(night)
  claim every name: Text { result.get(name) == saved(night, name) }

  found = night.simulation_order()
  proof if found is :cycle(names) { cycle_rules_out_order(night, names) }
  :sorted(order) = found else panic("a valid night has no cycle")
  var results = Map<Text, Quality>()
  for name in order {
    simulation = night.simulations[name]
    quality = simulation.done else continue
    if simulation.needs.all(need => has_result(results, need, quality)) { results[name] = quality }
  }

  results
}

pub fn has_result(results: Map<Text, Quality>, name: Str, at_least: Quality) -> Bool {
  results.get(name) is some(quality) and quality.rank >= at_least.rank
}

// The rest defines the terms that claims use. They're worked out from the night itself, apart from
// the code above, so that one slip can't change both.

pub spec fn Finished.describes(self, night: Night) -> Bool {
  every name: Text { @results.get(name) == saved(night, name) }
}

// The quality of the simulation's result, if it has one that isn't stale.
pub spec fn saved(night: Night, name: Str) -> Quality? {
  opaque
  if is_stale(night, name) { none } else { said_done(night, name) }
}

// The simulation is done, isn't stale, and is at this quality or a finer one.
pub spec fn is_saved(night: Night, name: Str, needed: Quality) -> Bool {
  saved(night, name) is some(quality) and Int(quality) >= Int(needed)
}

pub spec fn are_saved(night: Night, needs: [Text], quality: Quality) -> Bool {
  every need in needs { is_saved(night, need, quality) }
}

// A count with no limit, since `any levels: Int` would stop at 64 bits.
pub spec data Depth { levels: Int }

// The simulation is done, but one that it needs isn't, or is rougher, or is stale itself.
spec fn is_stale(night: Night, name: Str) -> Bool {
  any depth: Depth { is_stale_within(night, name, depth.levels) }
}

spec fn is_stale_within(night: Night, name: Str, levels: Int) -> Bool {
  decreases levels

  simulation = night.simulations.get(name) else return false
  quality = simulation.done else return false
  any need in simulation.needs {
    not (said_done(night, need) is some(below) and Int(below) >= Int(quality))
      or (levels > 0 and is_stale_within(night, need, levels - 1))
  }
}

spec fn said_done(night: Night, name: Str) -> Quality? {
  simulation = night.simulations.get(name) else return none
  simulation.done
}
