// The work that has been granted for a night. `grant` is the only way to add to it, so the rules
// that are claimed here hold whatever order the shots are served in.
import ./night { Limit, Night, Quality, Shot, Simulation, Version }
import ./validation { validate }

pub type Plan {
  pub readonly night: Night,
  pub readonly renders: Map<Text, Version>,  // by the shot's name
  pub readonly runs: Map<Text, Quality>,     // by the simulation's name
  charged: Charges,
}

// Minutes for each limit. One that isn't listed has 0.
type Charges = Map<Limit, Int>

// What a grant would add to the plan as it stands.
pub type Quote {
  simulations: List<Text>,  // those that would have to be run, or run at a finer quality
  charges: Charges,
}

pub data Shortage { limit: Limit, minutes: Int }

// Returns a plan that grants nothing yet. Fails if the night isn't valid.
pub fn Plan.new(take night: Night) -> Plan {
  validate(night)
  Plan { night, renders: Map(), runs: Map(), charged: Map() }
}

pub fn Plan.used(self, limit: Limit) -> Int { @charged.get(limit) else 0 }

// Gives the shot this version in place of the one that it has, along with the simulations that it
// needs. Returns false, and changes nothing, if that's no step up for the shot or doesn't fit.
pub fn Plan.grant(edit self, name: Str, version: Version) -> Bool {
  if not @steps_up(name).has(version) { return false }
  quote = @quote(name, version)
  if not @shortages(quote).is_empty() { return false }

  @renders[name] = version
  for simulation in quote.simulations { @runs[simulation] = version.quality }
  for limit, minutes in quote.charges { add(edit @charged, limit, minutes) }
  true
}

// The versions that the shot could be granted next, if they fit.
pub fn Plan.steps_up(self, name: Str) -> List<Version> {
  versions = shot_named(@night, name).versions()
  granted = @renders.get(name) else return versions
  versions.filter(version => version.improves_on(granted))
}

// Only the difference from what's already granted is charged.
pub fn Plan.quote(self, name: Str, version: Version) -> Quote {
  shot = shot_named(@night, name)
  var charges = Charges()
  paid = if @renders.get(name) is some(granted) { render_minutes(shot, granted) } else { 0 }
  charge(edit charges, shot.show, shot.licenses, render_minutes(shot, version) - paid)

  simulations = @missing_simulations(shot.needs, version.quality)
  for needed in simulations {
    simulation = simulation_named(@night, needed)
    run_paid = if @runs.get(needed) is some(quality) { run_minutes(simulation, quality) } else { 0 }
    extra = run_minutes(simulation, version.quality) - run_paid
    charge(edit charges, simulation.show, simulation.licenses, extra)
  }

  Quote { simulations, charges }
}

pub fn Quote.machine_minutes(self) -> Int { @charges.get(:machine) else 0 }

// The limits that the quote would go over, and by how much.
pub fn Plan.shortages(self, quote: Quote) -> List<Shortage> {
  var shortages = List<Shortage>()
  for limit, minutes in quote.charges {
    over = @used(limit) + minutes - @night.available(limit)
    if over > 0 { shortages.push(Shortage { limit, minutes: over }) }
  }

  shortages
}

// Follows `needs` all the way down, and lists each simulation that isn't yet run at this quality
// once. It stops at one that is, since all that it needs is then run at that quality too.
fn Plan.missing_simulations(self, needs: [Text], quality: Quality) -> List<Text> {
  var missing = Set<Text>(), pending = copy needs
  while pending.pop() is some(name) {
    if is_run(@runs, name, quality) or missing.has(name) { continue }
    pending.extend(simulation_named(@night, name).needs)
    missing.add(name)
  }

  missing.into_list()
}

fn is_run(runs: Map<Text, Quality>, name: Str, at_least: Quality) -> Bool {
  runs.get(name) is some(quality) and quality.rank >= at_least.rank
}

fn charge(edit charges: Charges, show: Str, licenses: Set<Text>, minutes: Int) {
  add(edit charges, :machine, minutes)
  for license in licenses { add(edit charges, :license(license), minutes) }
  add(edit charges, :budget(show), minutes)
}

fn add(edit charges: Charges, limit: Limit, minutes: Int) {
  charges.get_or_insert(limit, 0) += minutes
}

pub fn render_minutes(shot: Shot, version: Version) -> Int {
  per_frame = shot.minutes_per_frame.at(version.quality) else panic("a valid shot has an estimate")
  version.frames.count() * per_frame
}

pub fn run_minutes(simulation: Simulation, quality: Quality) -> Int {
  simulation.minutes.at(quality) else panic("a valid simulation has an estimate")
}

pub fn shot_named(night: Night, name: Str) -> read Shot {
  night.shots.get(name) else panic("the shot is one of the night's")
}

pub fn simulation_named(night: Night, name: Str) -> read Simulation {
  night.simulations.get(name) else panic("a valid night lists every simulation that's needed")
}
