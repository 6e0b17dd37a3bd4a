// The terms that the claims about a plan use. The bills are worked out from the night itself, apart
// from the code that charges them, so that one slip can't change both.
part of plan

// The minutes of the versions, and of the simulations that they need.
pub spec fn Plan.granted_bill(self, limit: Limit) -> Int {
  renders_bill(@night, @renders, limit) + runs_bill(@night, @granted_runs(), limit)
}

// The former name of `granted_bill`, which other projects' claims may use.
pub spec fn Plan.bill(self, limit: Limit) -> Int { @granted_bill(limit) }

// The minutes of every version, every simulation and every head start.
pub spec fn Plan.whole_bill(self, limit: Limit) -> Int {
  renders_bill(@night, @renders, limit)
    + runs_bill(@night, @runs, limit)
    + head_starts_bill(@night, @head_starts, limit)
}

// What it would add to the bill to give the shot this version in place of the one that it has.
pub spec fn Plan.added_bill(self, name: Str, version: Version, limit: Limit) -> Int {
  shot = @night.shots.get(name) else return 0
  render_bill(@night, name, version, limit)
    - render_bill(@night, name, @renders.get(name), limit)
    + needs_bill(@night, @granted_runs(), shot.needs, version.quality, limit)
}

spec fn renders_bill(night: Night, renders: Map<Text, Version>, limit: Limit) -> Int {
  renders.entry_list().sum(render => render_bill(night, render.key, render.value, limit))
}

spec fn render_bill(night: Night, name: Str, granted: Version?, limit: Limit) -> Int {
  shot = night.shots.get(name) else return 0
  version = granted else return 0
  if not draws_on(limit, shot.show, shot.licenses) { return 0 }
  left_count(night, shot, version) * (estimate(shot.minutes_per_frame, version.quality) else 0)
}

// The shot offers this version, and has nothing yet or has a worse one.
pub spec fn Plan.is_step_up(self, name: Str, version: Version) -> Bool {
  opaque
  @night.shots.get(name) is some(shot)
    and offers(shot, version)
    and if @renders.get(name) is some(had) { is_better(version, had) } else { true }
}

pub spec fn Plan.has_room(self, name: Str, version: Version) -> Bool {
  every limit: Limit {
    @granted_bill(limit) + @added_bill(name, version, limit) <= @night.available(limit)
  }
}

// Both plans are for the same night, and no shot is worse off in this one.
pub spec fn Plan.includes(self, other: Plan) -> Bool {
  identical(@night, other.night) and every name, had in other.renders {
    @renders.get(name) is some(version) and is_as_good(version, had)
  }
}

// This plan is better for the shot, and worse for none.
pub spec fn Plan.gives_more(self, name: Str, other: Plan) -> Bool {
  @includes(other) and @renders.get(name) is some(version) and other.is_step_up(name, version)
}

// No plan that keeps the rules could give the shot more, unless it took from another.
pub spec fn Plan.is_at_best(self, name: Str) -> Bool {
  opaque
  every other: Plan { not other.gives_more(name, self) }
}

// No shot has a version that's dearer than one as good, so no upgrade would give minutes back.
pub spec fn Plan.has_no_refund(self) -> Bool {
  opaque
  every name, had in @renders { is_no_dearer(@night, name, had) }
}

spec fn is_no_dearer(night: Night, name: Str, had: Version) -> Bool {
  every version: Version {
    if night.shots.get(name) is some(shot) and offers(shot, version) and is_as_good(version, had) {
      render_bill(night, name, had, :machine) <= render_bill(night, name, version, :machine)
    }
  }
}

spec fn is_called_for(
  night: Night,
  renders: Map<Text, Version>,
  simulation: Str,
  quality: Quality,
) -> Bool {
  any name, version in renders {
    Int(version.quality) >= Int(quality)
      and night.shots.get(name) is some(shot)
      and depends_on(night, shot.needs, simulation)
  }
}

// A granted shot or a head start needs the simulation, at a quality that has this one's price.
spec fn is_worth_running(
  night: Night,
  granted_runs: Runs,
  starts: Map<Text, HeadStart>,
  name: Str,
  quality: Quality,
) -> Bool {
  any needed: Quality {
    price(night, name, needed) == price(night, name, quality)
      and (granted_runs.get(name) == needed or is_started_for(night, starts, name, needed))
  }
}
