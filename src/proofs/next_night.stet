// The lemmas behind the claims about tomorrow's night.
part of plan

proof fn next_is_valid(plan: Plan, next: Night) {
  require plan.leads_to(next)
  claim is_valid(next)

  prove every _, simulation in next.simulations { is_sound_simulation(next, simulation) }
  prove every name, shot in next.shots { is_sound_shot(next, shot) } by {
    prove is_sound_shot(plan.night, plan.night.shots[name])
    prove if plan.head_starts.get(name) is some(start) {
      has_lowest_frames(plan.night, plan.renders, name, start)
    }

    prove every version: Version {
      offers(shot, version) == offers(plan.night.shots[name], version)
    }
  }

  prove every order: List<Text> {
    if is_run_order(plan.night, order) { is_run_order(next, order) }
  }
}

// Just what was saved or has run is saved tomorrow.
proof fn next_saves_all(plan: Plan, next: Night) {
  require plan.leads_to(next)
  claim every name: Text { not has_stale_result(next, name) }
  claim every name: Text, quality: Quality {
    covers(plan.night, plan.runs, name, quality) == is_saved(next, name, quality)
  }

  prove every name: Text { said_done(next, name) == plan.result_after(name) } by {
    saved_unless_stale(plan.night, name)
  }

  prove every name, simulation in next.simulations {
    if simulation.done is some(quality) {
      are_covered(plan.night, plan.runs, simulation.needs, quality)
    }
  } by {
    saved_unless_stale(plan.night, name)
  }

  none_is_stale(next)
}

proof fn next_is_fresh(plan: Plan, next: Night) {
  require plan.leads_to(next)
  claim every name: Text {
    not has_stale_result(next, name) and not has_stale_entry(next, name)
  }

  next_saves_all(plan, next)
  prove every name: Text, quality: Quality {
    if covers(plan.night, plan.granted_runs(), name, quality) {
      covers(plan.night, plan.runs, name, quality)
    }
  }

  prove every name, shot in next.shots {
    every entry in shot.done {
      are_covered(plan.night, plan.runs, shot.needs, entry.quality)
    }
  } by {
    prove if plan.renders.get(name) is some(version) {
      are_covered(plan.night, plan.runs, shot.needs, version.quality)
    }

    prove if plan.head_starts.get(name) is some(start) {
      are_covered(plan.night, plan.runs, shot.needs, start.quality)
    }
  }
}

proof fn next_is_paid_for(plan: Plan, next: Night) {
  require plan.leads_to(next)
  claim every name, version in plan.renders {
    next.shots.get(name) is some(shot)
      and are_saved(next, shot.needs, version.quality)
      and (left_count(next, shot, version) == 0 or is_too_long(shot))
  } by {
    shot_is_paid_for(plan, next, name, version)
  }
}

proof fn shot_is_paid_for(plan: Plan, next: Night, name: Str, version: Version) {
  require plan.leads_to(next), plan.renders.get(name) == version
  claim next.shots.get(name) is some(shot)
    and are_saved(next, shot.needs, version.quality)
    and (left_count(next, shot, version) == 0 or is_too_long(shot))

  next_saves_all(plan, next)
  tonight = plan.night.shots[name]
  tomorrow = next.shots[name]
  prove are_saved(next, tomorrow.needs, version.quality)
  none_left(plan.night, tonight, version)
  none_left(next, tomorrow, version)

  // A version with frames to render is added whole. For one with none, the entries that it used
  // stay.
  if left_count(plan.night, tonight, version) == 0 {
    prove every entry in tonight.done {
      if are_saved(plan.night, tonight.needs, entry.quality) {
        tomorrow.done.has(entry) and are_saved(next, tomorrow.needs, entry.quality)
      }
    }
  }
}

proof fn next_has_head_starts(plan: Plan, next: Night) {
  require plan.leads_to(next)
  claim every name, start in plan.head_starts {
    next.shots.get(name) is some(shot) and every frame in started_frames(start) {
      is_done_in(next, shot.needs, shot.done, frame, start.quality)
    }
  } by {
    head_start_is_done(plan, next, name, start)
  }
}

proof fn head_start_is_done(plan: Plan, next: Night, name: Str, start: HeadStart) {
  require plan.leads_to(next), plan.head_starts.get(name) == start
  claim next.shots.get(name) is some(shot) and every frame in started_frames(start) {
    is_done_in(next, shot.needs, shot.done, frame, start.quality)
  }

  next_saves_all(plan, next)
  prove is_head_start(plan.night, plan.renders, plan.runs, name, start)
  prove plan.night.shots.has(name) and next.shots.has(name)
  tomorrow = next.shots[name]
  prove are_saved(next, tomorrow.needs, start.quality)
  prove every piece in start.frames {
    tomorrow.done.has(Version { frames: piece, quality: start.quality })
  }

  prove every frame in started_frames(start) {
    any piece in start.frames { is_among(frame, piece) }
  } by {
    is_in_a_piece(start.frames, frame)
  }
}
