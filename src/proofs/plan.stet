// The lemmas behind a plan's claims.
part of plan

// If no upgrade would give minutes back, no plan can give a shot a step up for less than it would
// add to the bill now. So one that doesn't fit now never will.
pub proof fn had_room(plan: Plan, other: Plan, name: Str) {
  require other.gives_more(name, plan), plan.has_no_refund()
  claim plan.has_room(name, other.renders[name])
  claim plan.granted_bill(:machine) + plan.added_bill(name, other.renders[name], :machine)
    <= other.granted_bill(:machine)

  prove every limit: Limit {
    plan.granted_bill(limit) + plan.added_bill(name, other.renders[name], limit)
      <= other.granted_bill(limit)
  } by {
    costs_at_least(plan, other, name, limit)
  }
}

proof fn costs_at_least(plan: Plan, other: Plan, name: Str, limit: Limit) {
  require other.gives_more(name, plan), plan.has_no_refund()
  claim plan.granted_bill(limit) + plan.added_bill(name, other.renders[name], limit)
    <= other.granted_bill(limit)

  renders_cost_at_least(plan, other, name, limit)
  runs_cost_at_least(plan, other, name, limit)
}

proof fn renders_cost_at_least(plan: Plan, other: Plan, name: Str, limit: Limit) {
  require other.gives_more(name, plan), plan.has_no_refund()
  claim renders_bill(plan.night, plan.renders, limit)
      + render_bill(plan.night, name, other.renders[name], limit)
      - render_bill(plan.night, name, plan.renders.get(name), limit)
    <= renders_bill(plan.night, other.renders, limit)

  night = plan.night
  names = night.shots.keys()

  // Both bills are sums over all the night's shots, so they can be compared a shot at a time.
  renders_bill_by_shot(plan, limit)
  renders_bill_by_shot(other, limit)
  prove every shot in names {
    render_bill(night, shot, plan.renders.get(shot), limit)
      <= render_bill(night, shot, other.renders.get(shot), limit)
  } by {
    render_costs_at_least(plan, other, shot, limit)
  }

  at = names.find_where(shot => shot == name) else 0
  sum_without(names, at, shot => render_bill(night, shot, plan.renders.get(shot), limit))
  sum_without(names, at, shot => render_bill(night, shot, other.renders.get(shot), limit))
  sum_le(
    names.without(at),
    shot => render_bill(night, shot, plan.renders.get(shot), limit),
    shot => render_bill(night, shot, other.renders.get(shot), limit),
  )
}

proof fn render_costs_at_least(plan: Plan, other: Plan, name: Str, limit: Limit) {
  require other.includes(plan), plan.has_no_refund()
  claim render_bill(plan.night, name, plan.renders.get(name), limit)
    <= render_bill(plan.night, name, other.renders.get(name), limit)
}

proof fn runs_cost_at_least(plan: Plan, other: Plan, name: Str, limit: Limit) {
  require other.gives_more(name, plan)
  claim runs_bill(plan.night, plan.granted_runs(), limit) + needs_bill(
    plan.night,
    plan.granted_runs(),
    plan.night.shots[name].needs,
    other.renders[name].quality,
    limit,
  ) <= runs_bill(plan.night, other.granted_runs(), limit)

  night = plan.night
  needs = night.shots[name].needs
  quality = other.renders[name].quality
  runs_bill_by_simulation(night, plan.granted_runs(), limit)
  runs_bill_by_simulation(night, other.granted_runs(), limit)
  reaches_all(other.night, other.granted_runs(), [], needs, quality)
  prove every simulation in night.simulations.keys() {
    run_bill(night, simulation, plan.granted_runs().get(simulation), limit)
        + raise_bill(night, plan.granted_runs(), needs, quality, simulation, limit)
      <= run_bill(night, simulation, other.granted_runs().get(simulation), limit)
  } by {
    runs_are_included(plan, other, simulation)
  }
}

// A plan that includes another's shots has to include its simulations too, as they're all needed.
proof fn runs_are_included(plan: Plan, other: Plan, simulation: Str) {
  require other.includes(plan)
  claim if plan.granted_runs().get(simulation) is some(quality) {
    covers(other.night, other.granted_runs(), simulation, quality)
  }

  prove every name, version in plan.renders {
    if depends_on(plan.night, plan.night.shots[name].needs, simulation) {
      covers(other.night, other.granted_runs(), simulation, version.quality)
    }
  } by {
    reaches_all(
      other.night,
      other.granted_runs(),
      [],
      plan.night.shots[name].needs,
      version.quality,
    )
  }
}

proof fn renders_bill_by_shot(plan: Plan, limit: Limit) {
  claim renders_bill(plan.night, plan.renders, limit) == plan.night.shots.keys()
    .sum(name => render_bill(plan.night, name, plan.renders.get(name), limit))

  sum_of_part(
    plan.renders.keys(),
    plan.night.shots.keys(),
    name => render_bill(plan.night, name, plan.renders.get(name), limit),
  )
}

// A better version can have fewer frames left to render. But then it reuses some, so its
// simulations are saved, and it's cheaper on every limit. Taking the cheapest step that fits never
// passes it by.
pub proof fn cheapest_leaves_no_refund(plan: Plan, later: Plan, name: Str, version: Version) {
  require plan.has_no_refund(), plan.is_step_up(name, version), plan.has_room(name, version)
  require every other: Version {
    if plan.is_step_up(name, other) and plan.has_room(name, other) {
      plan.added_bill(name, version, :machine) <= plan.added_bill(name, other, :machine)
    }
  }

  require identical(later.night, plan.night), later.renders.get(name) == version
  require every other: Text {
    other == name or later.renders.get(other) == plan.renders.get(other)
  }

  claim later.has_no_refund()

  prove every other: Version {
    if offers(plan.night.shots[name], other) and is_as_good(other, version) {
      render_bill(plan.night, name, version, :machine)
        <= render_bill(plan.night, name, other, :machine)
    }
  } by {
    if render_bill(plan.night, name, other, :machine)
        < render_bill(plan.night, name, version, :machine) {
      cheaper_fits_too(plan, name, version, other)
    }
  }

  prove is_no_dearer(plan.night, name, version)
}

proof fn cheaper_fits_too(plan: Plan, name: Str, version: Version, other: Version) {
  require plan.is_step_up(name, version), plan.has_room(name, version)
  require offers(plan.night.shots[name], other), is_as_good(other, version)
  require render_bill(plan.night, name, other, :machine)
    < render_bill(plan.night, name, version, :machine)
  claim plan.is_step_up(name, other) and plan.has_room(name, other)
  claim plan.added_bill(name, other, :machine) < plan.added_bill(name, version, :machine)

  shot = plan.night.shots[name]
  prove (estimate(shot.minutes_per_frame, version.quality) else 0)
    <= (estimate(shot.minutes_per_frame, other.quality) else 0)
  prove left_count(plan.night, shot, other) < left_count(plan.night, shot, version)
  reuse_has_its_needs(plan.night, shot, other)
  prove every limit: Limit {
    needs_bill(plan.night, plan.granted_runs(), shot.needs, version.quality, limit) == 0
      and needs_bill(plan.night, plan.granted_runs(), shot.needs, other.quality, limit) == 0
  } by {
    missing_are_billed(plan.night, plan.granted_runs(), [], shot.needs, version.quality)
    missing_are_billed(plan.night, plan.granted_runs(), [], shot.needs, other.quality)
  }
}

// A first version never gives minutes back, and adds none if its frames and simulations are done.
pub proof fn nothing_to_add(plan: Plan, name: Str, version: Version) {
  require plan.night.shots.has(name)

  spec shot = plan.night.shots[name]
  claim every limit: Limit {
    if not plan.renders.has(name) {
      plan.added_bill(name, version, limit) >= 0
        and if left_count(plan.night, shot, version) == 0
            and are_saved(plan.night, shot.needs, version.quality) {
              plan.added_bill(name, version, limit) == 0
            }
    }
  } by {
    prove every needed in plan.night.simulations.keys() {
      raise_bill(plan.night, plan.granted_runs(), shot.needs, version.quality, needed, limit) >= 0
    }

    if are_saved(plan.night, shot.needs, version.quality) {
      missing_are_billed(plan.night, plan.granted_runs(), [], shot.needs, version.quality)
    }
  }
}

// A shot that's at its best stays so, whatever else is granted.
pub proof fn stays_at_best(plan: Plan, later: Plan) {
  require later.includes(plan)
  claim every name: Text {
    if plan.is_at_best(name) { later.is_at_best(name) }
  }
}

// What a shot wants is a step up from anything else, and nothing is a step up from that.
pub proof fn wanted_is_best(plan: Plan, name: Str) {
  require plan.night.shots.has(name)
  claim if plan.renders.get(name) == plan.night.shots[name].wants {
    every version: Version { not plan.is_step_up(name, version) }
  } else {
    plan.is_step_up(name, plan.night.shots[name].wants)
  }

  shot = plan.night.shots[name]
  prove every version: Version {
    if offers(shot, version) { version == shot.wants or is_better(shot.wants, version) }
  } by {
    part_has_fewer(version.frames, shot.wants.frames)
  }
}
