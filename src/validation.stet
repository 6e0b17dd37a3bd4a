// Finds the mistakes that would make a night impossible to plan, or its plan misleading.
import ./frames { is_within }
import ./night {
  Estimates, Minutes, Night, Quality, Shot, Simulation, Version, estimate, cycle_rules_out_order,
  has_run_order, is_too_long, offers,
}

// `subject` is what has the mistake, such as "shot harbor_010".
pub data InvalidNight { subject: Text, mistake: Mistake }

pub type Mistake =
  | unknown_show(Text)
  | unknown_license(Text)
  | unknown_simulation(Text)
  | no_estimate(Quality)
  | rougher_costs_more
  | not_cut_down(Version)
  | needs_itself(through: List<Text>)
  | too_long_for_done

pub InvalidNight is Shown {
  fn text(self) -> Text { "{@subject}: {@mistake.message()}" }
}

fn Mistake.message(self) -> Text {
  match self {
    :unknown_show(name) => "the show {name} isn't in show_budget_minutes"
    :unknown_license(name) => "the license {name} isn't in license_hours"
    :unknown_simulation(name) => "it needs {name}, which isn't in simulations"
    :no_estimate(quality) => "it has no estimate for {quality.name} quality"
    :rougher_costs_more => "a rougher quality is estimated to take longer than a finer one"
    :not_cut_down(version) => "it accepts {version.frames} at {version.quality.name} quality, which goes beyond what it wants"
    :needs_itself(through) => "it needs itself: {through.join(" -> ")} -> {through[0]}"
    :too_long_for_done => "it wants over 10,000 frames, so it can't have any that are done"
  }
}

// Fails with the first mistake that it finds.
pub fn validate(night: Night) {
  claim succeeds == is_valid(night)

  for name, simulation in night.simulations {
    if simulation_mistake(night, simulation) is some(mistake) {
      fail InvalidNight { subject: "simulation {name}", mistake }
    }
  }

  for name, shot in night.shots {
    if shot_mistake(night, shot) is some(mistake) {
      fail InvalidNight { subject: "shot {name}", mistake }
    }
  }

  if night.order_or_cycle() is :cycle(names) {
    proof cycle_rules_out_order(night, names)
    fail InvalidNight { subject: "simulation {names[0]}", mistake: :needs_itself(names) }
  }
}

// A shot of any quality may need the simulation, so it has to have an estimate for the finest.
fn simulation_mistake(night: Night, simulation: Simulation) -> Mistake? {
  claim (result is none) == is_sound_simulation(night, simulation)

  unknown_name(night, simulation.show, simulation.licenses, simulation.needs)
    else estimate_mistake(simulation.minutes, :full)
}

fn shot_mistake(night: Night, shot: Shot) -> Mistake? {
  claim (result is none) == is_sound_shot(night, shot)

  for version in shot.versions() {
    if not is_cut_from(version, shot.wants) { return :not_cut_down(version) }
  }

  if not shot.done.is_empty() and not shot.may_have_done() { return :too_long_for_done }
  unknown_name(night, shot.show, shot.licenses, shot.needs)
    else estimate_mistake(shot.minutes_per_frame, shot.wants.quality)
}

fn is_cut_from(version: Version, wanted: Version) -> Bool {
  version.quality.rank <= wanted.quality.rank and wanted.frames.has_all(version.frames)
}

fn unknown_name(night: Night, show: Str, licenses: Set<Text>, needs: [Text]) -> Mistake? {
  claim (result is none) == are_known(night, show, licenses, needs)

  if not night.show_budget_minutes.has(show) { return :unknown_show(show) }
  for name in licenses {
    if not night.license_hours.has(name) { return :unknown_license(name) }
  }

  for name in needs {
    if not night.simulations.has(name) { return :unknown_simulation(name) }
  }

  none
}

// The allocator relies on a finer quality never giving minutes back.
fn estimate_mistake(estimates: Estimates, finest: Quality) -> Mistake? {
  claim (result is none) == (estimate(estimates, finest) is not none and never_fall(estimates))

  if estimates.at(finest) is none { return :no_estimate(finest) }
  rising = Quality.all.filter_map(quality => estimates.at(quality))
  if rising.is_sorted() { none } else { :rougher_costs_more }
}

// The rest says what a valid night is, for the claims.

pub spec fn is_valid(night: Night) -> Bool {
  (every _, simulation in night.simulations { is_sound_simulation(night, simulation) })
    and (every _, shot in night.shots { is_sound_shot(night, shot) })
    and has_run_order(night)
}

pub spec fn is_sound_simulation(night: Night, simulation: Simulation) -> Bool {
  are_known(night, simulation.show, simulation.licenses, simulation.needs)
    and estimate(simulation.minutes, :full) is not none
    and never_fall(simulation.minutes)
}

pub spec fn is_sound_shot(night: Night, shot: Shot) -> Bool {
  are_known(night, shot.show, shot.licenses, shot.needs)
    and estimate(shot.minutes_per_frame, shot.wants.quality) is not none
    and never_fall(shot.minutes_per_frame)
    and (shot.done.is_empty() or not is_too_long(shot))
    and every version: Version {
      if offers(shot, version) {
        Int(version.quality) <= Int(shot.wants.quality)
          and is_within(version.frames, shot.wants.frames)
      }
    }
}

spec fn are_known(night: Night, show: Str, licenses: Set<Text>, needs: [Text]) -> Bool {
  night.show_budget_minutes.has(show)
    and (every name in licenses { night.license_hours.has(name) })
    and every name in needs { night.simulations.has(name) }
}

// A rougher quality is never estimated to take longer than a finer one.
pub spec fn never_fall(estimates: Estimates) -> Bool {
  is_at_most(estimates.draft, estimates.preview)
    and is_at_most(estimates.preview, estimates.full)
    and is_at_most(estimates.draft, estimates.full)
}

spec fn is_at_most(rougher: Minutes?, finer: Minutes?) -> Bool {
  if rougher is some(low) and finer is some(high) { low <= high } else { true }
}
