// Finds the mistakes that would make a night impossible to plan, or its plan misleading.
import ./night { Estimates, Night, Quality, Shot, Simulation, Version }

// `subject` is what has the mistake, such as "shot harbor_010".
pub data InvalidNight { subject: Text, mistake: Mistake }

pub type Mistake =
  | unknown_show(Text)
  | unknown_license(Text)
  | unknown_simulation(Text)
  | no_estimate(Quality)
  | rougher_costs_more
  | not_cut_down(Version)
  | needs_itself(through: List<Text>)

pub InvalidNight is Shown {
  fn text(self) -> Text { "{@subject}: {@mistake.message()}" }
}

fn Mistake.message(self) -> Text {
  match self {
    :unknown_show(name) => "the show {name} isn't in show_budget_minutes"
    :unknown_license(name) => "the license {name} isn't in license_hours"
    :unknown_simulation(name) => "it needs {name}, which isn't in simulations"
    :no_estimate(quality) => "it has no estimate for {quality.name} quality"
    :rougher_costs_more => "a rougher quality is estimated to take longer than a finer one"
    :not_cut_down(version) => "it accepts {version.frames} at {version.quality.name} quality, which goes beyond what it wants"
    :needs_itself(through) => "it needs itself: {through.join(" -> ")} -> {through[0]}"
  }
}

// Fails with the first mistake that it finds.
pub fn validate(night: Night) {
  for name, simulation in night.simulations {
    if simulation_mistake(night, simulation) is some(mistake) {
      fail InvalidNight { subject: "simulation {name}", mistake }
    }
  }

  for name, shot in night.shots {
    if shot_mistake(night, shot) is some(mistake) {
      fail InvalidNight { subject: "shot {name}", mistake }
    }
  }

  if night.simulation_order() is :cycle(names) {
    fail InvalidNight { subject: "simulation {names[0]}", mistake: :needs_itself(names) }
  }
}

// A shot of any quality may need the simulation, so it has to have an estimate for the finest.
fn simulation_mistake(night: Night, simulation: Simulation) -> Mistake? {
  unknown_name(night, simulation.show, simulation.licenses, simulation.needs)
    else estimate_mistake(simulation.minutes, :full)
}

fn shot_mistake(night: Night, shot: Shot) -> Mistake? {
  for version in shot.versions() {
    if not is_cut_from(version, shot.wants) { return :not_cut_down(version) }
  }

  unknown_name(night, shot.show, shot.licenses, shot.needs)
    else estimate_mistake(shot.minutes_per_frame, shot.wants.quality)
}

fn is_cut_from(version: Version, wanted: Version) -> Bool {
  version.quality.rank <= wanted.quality.rank and wanted.frames.has_all(version.frames)
}

fn unknown_name(night: Night, show: Str, licenses: Set<Text>, needs: [Text]) -> Mistake? {
  if not night.show_budget_minutes.has(show) { return :unknown_show(show) }
  for name in licenses {
    if not night.license_hours.has(name) { return :unknown_license(name) }
  }

  for name in needs {
    if not night.simulations.has(name) { return :unknown_simulation(name) }
  }

  none
}

// The allocator relies on an upgrade never giving minutes back: what doesn't fit now never will.
fn estimate_mistake(estimates: Estimates, finest: Quality) -> Mistake? {
  if estimates.at(finest) is none { return :no_estimate(finest) }
  rising = Quality.all.filter_map(quality => estimates.at(quality))
  if rising.is_sorted() { none } else { :rougher_costs_more }
}
