// A finished plan, laid out for people or for a render farm's scripts.
import json { Json }
import time
import unicode
import ./allocator { is_preferred, steps_by_cost }
import ./finished {
  has_stale_entry, has_stale_result, left_count, left_to_render, saved_unless_stale,
}
import ./frames { Frames, listing }
import ./night {
  Limit, Quality, Shot, Version, are_distinct, estimate, has_limit, run_minutes, shot_named,
  simulation_named,
}
import ./plan { HeadStart, Plan, Shortage, wanted_is_best }

pub data Report {
  shots: List<ShotLine>,              // by deadline, and then by name
  simulations: List<SimulationLine>,  // in an order that they can run in
  limits: List<LimitLine>,
  stale_simulations: List<Text> = [],  // by name
  stale_shots: List<Text> = [],
}

pub Report is Json { omits_defaults = true }

pub data ShotLine {
  name: Text,
  artist: Text,
  due: time.Date,
  is_final: Bool,
  outcome: Outcome,
  granted: Version?,
  minutes: Int,              // without its simulations
  to_render: List<Frames>?,  // none unless the granted version reuses a frame
  next_step: NextStep?,      // none if the shot has all that it wants
  head_start: HeadStart?,
}

pub table Outcome | words: Str {
  as_wanted       | "as wanted"
  reduced         | "reduced"
  left_out        | "left out"
}

// The cheapest version that would be a step up, and the minutes that are lacking for it.
pub data NextStep { version: Version, short_of: List<Shortage> }

pub data SimulationLine { name: Text, quality: Quality, minutes: Int, show: Text }
pub data LimitLine { limit: Limit, used: Int, available: Int }

pub fn Report.new(plan: Plan) -> Report {
  claim never panics
  claim terminates

  // Each shot is listed once, by deadline and then by name, with just what the plan grants it.
  claim lists_shots(result.shots, plan)

  // A shot that lacks what it wants is told its cheapest step up, and the exact minutes short for
  // it.
  claim every line in result.shots { explains(line.next_step, plan, line.name) }

  // Each simulation that runs is listed once, after those that it needs and that run too. No other
  // is listed.
  claim lists_runs(result.simulations, plan)

  // Each of the night's limits is listed once, with the minutes that are used and available.
  claim lists_limits(result.limits, plan)

  // Just those that have stale work are named.
  claim every name: Text {
    result.stale_simulations.has(name) == has_stale_result(plan.night, name)
  }

  claim every name: Text {
    result.stale_shots.has(name) == has_stale_entry(plan.night, name)
  }

  Report {
    shots: shot_lines(plan),
    simulations: simulation_lines(plan),
    limits: limit_lines(plan),
    stale_simulations: stale_simulations(plan),
    stale_shots: stale_shots(plan),
  }
}

fn shot_lines(plan: Plan) -> List<ShotLine> {
  claim lists_shots(result, plan)
  claim every line in result { explains(line.next_step, plan, line.name) }

  names = plan.night.shots.keys()
  var lines = List<ShotLine>()
  for at, name in names {
    invariant lines.map(line => line.name) == names[..at]
    invariant every line in lines {
      describes_shot(line, plan) and explains(line.next_step, plan, line.name)
    }

    lines.push(shot_line(plan, name))
  }

  spec unsorted = lines
  lines.sort_by(line => (line.due, line.name[..]))
  proof permutation_map(lines, unsorted, line => line.name)
  lines
}

fn shot_line(plan: Plan, name: Str) -> ShotLine {
  claim result.name == name
    and describes_shot(result, plan)
    and explains(result.next_step, plan, name)

  shot = shot_named(plan.night, name)
  granted = plan.renders.get(name)
  reuses = granted is some(version) and plan.count_to_render(name) < version.frames.count()
  ShotLine {
    name,
    artist: shot.artist,
    due: shot.due,
    is_final: shot.is_final,
    outcome: outcome_of(shot, granted),
    granted,
    minutes: if granted is some(version) { plan.render_minutes(name, shot, version) } else { 0 },
    to_render: if reuses { plan.to_render(name) } else { none },
    next_step: next_step(plan, name),
    head_start: plan.head_starts.get(name),
  }
}

fn outcome_of(shot: Shot, granted: Version?) -> Outcome {
  if granted is none { :left_out } else if granted == shot.wants { :as_wanted } else { :reduced }
}

fn next_step(plan: Plan, name: Str) -> NextStep? {
  require plan.night.shots.has(name)
  claim explains(result, plan, name)

  proof wanted_is_best(plan, name)
  steps = steps_by_cost(plan, name)
  version = try steps.first()
  NextStep { version, short_of: plan.shortages(plan.quote(name, version)) }
}

fn simulation_lines(plan: Plan) -> List<SimulationLine> {
  claim lists_runs(result, plan)

  order = plan.night.run_order()
  var lines = List<SimulationLine>()
  for at, name in order {
    invariant every line in lines { describes_run(line, plan) }
    invariant are_distinct(names_of(lines)) and follow_their_runs(plan, names_of(lines))
    invariant every other: Text {
      names_of(lines).has(other) == (plan.runs.has(other) and order[..at].has(other))
    }

    quality = plan.runs.get(name) else continue
    simulation = simulation_named(plan.night, name)
    proof may_run_next(plan, names_of(lines), name)
    lines.push(SimulationLine {
      name,
      quality,
      minutes: run_minutes(simulation, quality),
      show: simulation.show,
    })
  }

  lines
}

fn limit_lines(plan: Plan) -> List<LimitLine> {
  claim lists_limits(result, plan)

  plan.night.limits().map(limit => {
    LimitLine { limit, used: plan.used(limit), available: plan.night.available(limit) }
  })
}

fn stale_simulations(plan: Plan) -> List<Text> {
  claim every name: Text { result.has(name) == has_stale_result(plan.night, name) }

  var names = List<Text>()
  for name, simulation in plan.night.simulations {
    invariant every other: Text {
      names.has(other) == (not _rest.has(other) and has_stale_result(plan.night, other))
    }

    proof saved_unless_stale(plan.night, name)
    if simulation.done is not none and not plan.finished.results.has(name) { names.push(name) }
  }

  names.sorted()
}

fn stale_shots(plan: Plan) -> List<Text> {
  claim every name: Text { result.has(name) == has_stale_entry(plan.night, name) }

  var names = List<Text>()
  for name, shot in plan.night.shots {
    if plan.finished.fresh_entries(shot).size < shot.done.size { names.push(name) }
  }

  names.sorted()
}

// Returns a summary and then aligned tables, with a blank line between them.
pub fn Report.tables(self) -> Text {
  sections = [
    @summary(),
    table_of(
      ["SHOT", "ARTIST", "DUE", "FRAMES", "QUALITY", "MINUTES", "OUTCOME"],
      @shots.map(shot_row),
    ),
    table_of(["REUSING", "DONE", "TO RENDER"], @shots.filter_map(reusing_row)),
    table_of(["HEAD START", "QUALITY", "MINUTES", "FRAMES"], @shots.filter_map(head_start_row)),
    table_of(["HELD BACK", "NEXT STEP", "MINUTES SHORT"], @shots.filter_map(held_back_row)),
    table_of(["SIMULATION", "QUALITY", "MINUTES", "CHARGED TO"], @simulations.map(line => [
      line.name,
      line.quality.name,
      "{line.minutes}",
      line.show,
    ])),
    table_of(["LIMIT", "USED", "AVAILABLE"], @limits.map(line => [
      "{line.limit}",
      "{line.used}",
      "{line.available}",
    ])),
  ]
  sections.filter(section => not section.is_empty()).join("\n")
}

fn Report.summary(self) -> Text {
  counts =
    Outcome.all.map(outcome => "{@shots.count(line => line.outcome == outcome)} {outcome.words}")
  finals = @shots.filter_map(line => if line.is_final { line.outcome } else { none })
  "{@shots.size.with_noun("shot", "shots")}: {counts.join(", ")}.\n"
    + warning_lines(finals, @stale_simulations, @stale_shots)
}

// The warnings that the plan's tables would start with, without the work of making its report.
pub fn Report.warnings_of(plan: Plan) -> Text {
  finals = plan.night.shots.filter_map((name, shot) => {
    if shot.is_final { outcome_of(shot, plan.renders.get(name)) } else { none }
  })

  warning_lines(finals, stale_simulations(plan), stale_shots(plan))
}

// Takes the outcome of each final delivery, and the simulations and shots that have stale work.
fn warning_lines(finals: [Outcome], simulations: [Text], shots: [Text]) -> Text {
  var lines = ""
  missed_finals = finals.count(outcome => outcome == :left_out)
  if missed_finals > 0 {
    lines += "Warning: {missed_finals.with_noun("final delivery is", "final deliveries are")} left out.\n"
  }

  for name in simulations { lines += stale_warning("simulation {name}") }
  for name in shots { lines += stale_warning("shot {name}") }
  lines
}

// It's formatted as a table of one cell, so that a name's control characters are replaced.
fn stale_warning(subject: Str) -> Text {
  unicode.format_table([["Warning: {subject} has stale work."]], [])
}

fn shot_row(line: ShotLine) -> List<Text> {
  [
    line.name,
    line.artist,
    "{line.due}",
    line.granted.map(version => "{version.frames}") else "-",
    line.granted.map(version => "{version.quality.name}") else "-",
    "{line.minutes}",
    if line.is_final { "final, {line.outcome.words}" } else { line.outcome.words },
  ]
}

fn reusing_row(line: ShotLine) -> List<Text>? {
  pieces = try line.to_render
  reused = (try line.granted).frames.count() - pieces.sum(piece => Int(piece.count()))
  [line.name, "{reused}", frames_cell(pieces)]
}

fn head_start_row(line: ShotLine) -> List<Text>? {
  start = try line.head_start
  [line.name, start.quality.name, "{start.minutes}", frames_cell(start.frames)]
}

fn frames_cell(pieces: [Frames]) -> Text {
  if pieces.is_empty() { "-" } else { pieces.map(piece => "{piece}").join(",") }
}

fn held_back_row(line: ShotLine) -> List<Text>? {
  step = try line.next_step
  shortages = step.short_of.map(shortage => "{shortage.limit} {shortage.minutes}")
  [line.name, "{step.version.frames} {step.version.quality.name}", shortages.join(", ")]
}

// A table with no rows is left out.
fn table_of(headings: List<Text>, rows: List<List<Text>>) -> Text {
  if rows.is_empty() { return "" }
  alignments = headings.map(heading => {
    if heading is "MINUTES" | "DONE" | "USED" | "AVAILABLE" { unicode.Align.right } else { :left }
  })

  unicode.format_table([headings] + rows, alignments)
}

// The rest defines the terms that the claims use.

spec fn lists_shots(lines: [ShotLine], plan: Plan) -> Bool {
  is_permutation(lines.map(line => line.name), plan.night.shots.keys())
    and (every line in lines { describes_shot(line, plan) })
    and every j in 0..lines.size {
      every i in 0..j {
        (lines[i].due, lines[i].name) <= (lines[j].due, lines[j].name)
      }
    }
}

spec fn describes_shot(line: ShotLine, plan: Plan) -> Bool {
  shot = plan.night.shots.get(line.name) else return false
  granted = plan.renders.get(line.name)
  line.artist == shot.artist
    and line.due == shot.due
    and line.is_final == shot.is_final
    and line.granted == granted
    and line.head_start == plan.head_starts.get(line.name)
    and (line.outcome == :left_out) == (granted is none)
    and (line.outcome == :as_wanted) == (granted == shot.wants)
    and if granted is some(version) {
      estimate(shot.minutes_per_frame, version.quality) is some(per_frame)
        and line.minutes == left_count(plan.night, shot, version) * per_frame
        and lists_frames(line.to_render, left_to_render(plan.night, shot, version), version)
    } else {
      line.minutes == 0 and line.to_render is none
    }
}

// The frames to render are given just when they're fewer than the version's.
spec fn lists_frames(to_render: List<Frames>?, left: [Int], version: Version) -> Bool {
  pieces = to_render else return left.size == version.frames.count()
  left.size < version.frames.count() and pieces.flat_map(piece => listing(piece)) == left
}

spec fn explains(next_step: NextStep?, plan: Plan, name: Str) -> Bool {
  shot = plan.night.shots.get(name) else return false
  has_all_it_wants = plan.renders.get(name) == shot.wants
  step = next_step else return has_all_it_wants
  not has_all_it_wants
    and is_cheapest_step(plan, name, step.version)
    and lists_shortages(step.short_of, plan, name, step.version)
}

spec fn is_cheapest_step(plan: Plan, name: Str, version: Version) -> Bool {
  plan.is_step_up(name, version) and every other: Version {
    if plan.is_step_up(name, other) { not is_preferred(plan, name, other, version) }
  }
}

// Each limit that the version would go over is listed once, with the minutes that it's over by.
spec fn lists_shortages(shortages: [Shortage], plan: Plan, name: Str, version: Version) -> Bool {
  (every shortage in shortages {
    shortage.minutes == minutes_short(plan, name, version, shortage.limit)
  })
    and every limit: Limit {
      shortages.count(shortage => shortage.limit == limit)
        == if minutes_short(plan, name, version, limit) > 0 { 1 } else { 0 }
    }
}

spec fn minutes_short(plan: Plan, name: Str, version: Version, limit: Limit) -> Int {
  plan.granted_bill(limit) + plan.added_bill(name, version, limit) - plan.night.available(limit)
}

spec fn lists_runs(lines: [SimulationLine], plan: Plan) -> Bool {
  are_distinct(names_of(lines))
    and follow_their_runs(plan, names_of(lines))
    and (every name: Text { names_of(lines).has(name) == plan.runs.has(name) })
    and every line in lines { describes_run(line, plan) }
}

// A need that isn't run tonight is met by its saved result, as every Plan claims.
spec fn follow_their_runs(plan: Plan, names: [Text]) -> Bool {
  every at, name in names {
    plan.night.simulations.get(name) is some(simulation)
      and every need in simulation.needs { names[..at].has(need) or not plan.runs.has(need) }
  }
}

proof fn may_run_next(plan: Plan, names: [Text], next: Text) {
  require follow_their_runs(plan, names)
  require plan.night.simulations.get(next) is some(simulation)
    and every need in simulation.needs { names.has(need) or not plan.runs.has(need) }
  claim follow_their_runs(plan, names + [next])
}

spec fn names_of(lines: [SimulationLine]) -> [Text] { lines.map(line => line.name) }

spec fn describes_run(line: SimulationLine, plan: Plan) -> Bool {
  simulation = plan.night.simulations.get(line.name) else return false
  plan.runs.get(line.name) == line.quality
    and line.show == simulation.show
    and estimate(simulation.minutes, line.quality) is some(minutes)
    and line.minutes == minutes
}

spec fn lists_limits(lines: [LimitLine], plan: Plan) -> Bool {
  (every limit: Limit {
    lines.count(line => line.limit == limit) == if has_limit(plan.night, limit) { 1 } else { 0 }
  })
    and every line in lines {
      line.used == plan.whole_bill(line.limit)
        and line.available == plan.night.available(line.limit)
    }
}
