// The tables that the plain model's plan would be printed as. This calls none of the real report.
import ./model
import ./night { Limit, Night }

// Compares every row of the printed plan with the model's figures for the night.
pub fn expect_tables(output: Str, night: Night) {
  renders = model.allocate(night)
  expect output.cut_text("\n\n").0 == summary(night, renders)

  names = night.shots.keys().sorted_by(name => (night.shots[name].due, copy name))
  expect printed_rows(output, "SHOT") == names.map(name => shot_row(night, renders, name))
  expect printed_rows(output, "REUSING")
    == names.filter_map(name => reusing_row(night, renders, name))

  starts = model.head_starts(night, renders)
  expect printed_rows(output, "HEAD START")
    == names.filter_map(name => head_start_row(night, starts, name))

  held_back = names.filter(name => renders.get(name) != night.shots[name].wants)
  rows = printed_rows(output, "HELD BACK")
  expect rows.size == held_back.size
  for at, name in held_back { expect_held_back(rows[at], night, renders, name) }

  runs = model.runs_for(night, renders, starts).map((name, quality) => {
    work = night.simulations[name]
    "{name} {quality.name} {model.estimate(work.minutes, quality)} {work.show}"
  })

  printed_runs = printed_rows(output, "SIMULATION")
  expect printed_runs.sorted() == runs.sorted()
  order = printed_runs.map(row => copy row.cut(' ').0)
  for at, name in order {
    expect night.simulations[name].needs.all(need => order[..at].has(need) or not order.has(need))
  }

  expect printed_rows(output, "LIMIT")
    == model.bill(night, renders, starts).map((limit, minutes) => {
      "{limit_name(limit)} {minutes} {model.available(night, limit)}"
    })
}

// The rows of the table that has this first heading, with one space between their words.
pub fn printed_rows(output: Str, heading: Str) -> List<Text> {
  section = output.split_text("\n\n").first_where(part => part.starts_with(heading)) else return []
  section.lines()[1..].map(line => line.words().list().join(" "))
}

fn limit_name(limit: Limit) -> Text {
  match limit {
    :machine => "machines"
    :license(name) => "{name} license"
    :budget(name) => "{name} budget"
  }
}

fn summary(night: Night, renders: model.Renders) -> Text {
  total = night.shots.size
  whole = renders.count((name, got) => got == night.shots[name].wants)
  counts = "{whole} as wanted, {renders.size - whole} reduced, {total - renders.size} left out"
  warning = match night.shots.count((name, shot) => shot.is_final and not renders.has(name)) {
    0 => ""
    1 => "\nWarning: 1 final delivery is left out."
    missed => "\nWarning: {missed} final deliveries are left out."
  }

  simulations = night.simulations.filter((_, work) => {
    work.done is some(quality) and model.is_stale(night, work.needs, quality)
  })

  shots = night.shots.filter((_, shot) => {
    shot.done.any(entry => model.is_stale(night, shot.needs, entry.quality))
  })

  subjects = simulations.keys().sorted().map(name => "simulation {name}")
    + shots.keys().sorted().map(name => "shot {name}")
  stale = subjects.map(subject => "\nWarning: {subject} has stale work.").join("")
  "{total} {if total == 1 { "shot" } else { "shots" }}: {counts}.{warning}{stale}"
}

fn shot_row(night: Night, renders: model.Renders, name: Str) -> Text {
  shot = night.shots[name]
  start = "{name} {shot.artist} {shot.due}"
  kind = if shot.is_final { "final, " } else { "" }
  got = renders.get(name) else return "{start} - - 0 {kind}left out"
  minutes = model.render_minutes(night, name, got)
  outcome = if got == shot.wants { "as wanted" } else { "reduced" }
  "{start} {got.frames} {got.quality.name} {minutes} {kind}{outcome}"
}

fn reusing_row(night: Night, renders: model.Renders, name: Str) -> Text? {
  got = try renders.get(name)
  left = model.to_render(night, name, got)
  reused = got.frames.list().size - left.size
  if reused == 0 { return none }
  "{name} {reused} {if left.is_empty() { "-" } else { model.written(left).join(",") }}"
}

fn head_start_row(night: Night, starts: model.HeadStarts, name: Str) -> Text? {
  frames = try starts.get(name)
  shot = night.shots[name]
  minutes = model.head_start_minutes(shot, frames)
  "{name} {shot.wants.quality.name} {minutes} {model.written(frames).join(",")}"
}

fn expect_held_back(row: Str, night: Night, renders: model.Renders, name: Str) {
  step = model.steps_up(night, renders, name)[0]
  shortages = model.bill(night, model.with_render(renders, name, step))
    .filter_map((limit, minutes) => {
      over = minutes - model.available(night, limit)
      if over > 0 { "{limit_name(limit)} {over}" } else { none }
    })

  start = "{name} {step.frames} {step.quality.name} "
  expect row.starts_with(start)
  expect row.trim_prefix(start).split_text(", ").map(part => copy part).sorted()
    == shortages.sorted()
}
