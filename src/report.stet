// A finished plan, laid out for people or for a render farm's scripts.
import json { Json }
import time
import unicode
import ./allocator { steps_by_cost }
import ./night { Limit, Quality, Version }
import ./plan { Plan, Shortage, render_minutes, run_minutes, shot_named, simulation_named }

pub data Report {
  shots: List<ShotLine>,              // by deadline, and then by name
  simulations: List<SimulationLine>,  // in an order that they can run in
  limits: List<LimitLine>,
}

pub Report is Json

pub data ShotLine {
  name: Text,
  artist: Text,
  due: time.Date,
  is_final: Bool,
  outcome: Outcome,
  granted: Version?,
  minutes: Int,          // without its simulations
  next_step: NextStep?,  // none if the shot has all that it wants
}

pub table Outcome | words: Str {
  as_wanted       | "as wanted"
  reduced         | "reduced"
  left_out        | "left out"
}

// The cheapest version that would be a step up, and the minutes that are lacking for it.
pub data NextStep { version: Version, short_of: List<Shortage> }

pub data SimulationLine { name: Text, quality: Quality, minutes: Int, show: Text }
pub data LimitLine { limit: Limit, used: Int, available: Int }

pub fn Report.new(plan: Plan) -> Report {
  night = plan.night
  :sorted(order) = night.simulation_order() else panic("a valid night has no cycle")
  Report {
    shots: night.shots
      .map((name, _) => shot_line(plan, name))
      .sorted_by(line => (line.due, line.name[..])),
    simulations: order.filter_map(name => simulation_line(plan, name)),
    limits: night.limits().map(limit => {
      LimitLine { limit, used: plan.used(limit), available: night.available(limit) }
    }),
  }
}

fn shot_line(plan: Plan, name: Str) -> ShotLine {
  shot = shot_named(plan.night, name)
  granted = plan.renders.get(name)
  ShotLine {
    name,
    artist: shot.artist,
    due: shot.due,
    is_final: shot.is_final,
    outcome: if granted is none {
      :left_out
    } else if granted == shot.wants {
      :as_wanted
    } else {
      :reduced
    },
    granted,
    minutes: if granted is some(version) { render_minutes(shot, version) } else { 0 },
    next_step: next_step(plan, name),
  }
}

fn next_step(plan: Plan, name: Str) -> NextStep? {
  steps = steps_by_cost(plan, name)
  version = try steps.first()
  NextStep { version, short_of: plan.shortages(plan.quote(name, version)) }
}

fn simulation_line(plan: Plan, name: Str) -> SimulationLine? {
  quality = try plan.runs.get(name)
  simulation = simulation_named(plan.night, name)
  SimulationLine { name, quality, minutes: run_minutes(simulation, quality), show: simulation.show }
}

// Returns a summary and then aligned tables, with a blank line between them.
pub fn Report.tables(self) -> Text {
  sections = [
    @summary(),
    table_of(
      ["SHOT", "ARTIST", "DUE", "FRAMES", "QUALITY", "MINUTES", "OUTCOME"],
      @shots.map(shot_row),
    ),
    table_of(["HELD BACK", "NEXT STEP", "MINUTES SHORT"], @shots.filter_map(held_back_row)),
    table_of(["SIMULATION", "QUALITY", "MINUTES", "CHARGED TO"], @simulations.map(line => [
      line.name,
      line.quality.name,
      "{line.minutes}",
      line.show,
    ])),
    table_of(["LIMIT", "USED", "AVAILABLE"], @limits.map(line => [
      "{line.limit}",
      "{line.used}",
      "{line.available}",
    ])),
  ]
  sections.filter(section => not section.is_empty()).join("\n")
}

fn Report.summary(self) -> Text {
  counts =
    Outcome.all.map(outcome => "{@shots.count(line => line.outcome == outcome)} {outcome.words}")
  var summary = "{@shots.size.with_noun("shot", "shots")}: {counts.join(", ")}.\n"
  missed = @shots.count(line => line.is_final and line.outcome == :left_out)
  if missed > 0 {
    summary += "Warning: {missed.with_noun("final delivery is", "final deliveries are")} left out.\n"
  }

  summary
}

fn shot_row(line: ShotLine) -> List<Text> {
  [
    line.name,
    line.artist,
    "{line.due}",
    line.granted.map(version => "{version.frames}") else "-",
    line.granted.map(version => "{version.quality.name}") else "-",
    "{line.minutes}",
    if line.is_final { "final, {line.outcome.words}" } else { line.outcome.words },
  ]
}

fn held_back_row(line: ShotLine) -> List<Text>? {
  step = try line.next_step
  shortages = step.short_of.map(shortage => "{shortage.limit} {shortage.minutes}")
  [line.name, "{step.version.frames} {step.version.quality.name}", shortages.join(", ")]
}

// A table with no rows is left out.
fn table_of(headings: List<Text>, rows: List<List<Text>>) -> Text {
  if rows.is_empty() { return "" }
  alignments = headings.map(heading => {
    if heading is "MINUTES" | "USED" | "AVAILABLE" { unicode.Align.right } else { :left }
  })

  unicode.format_table([headings] + rows, alignments)
}
