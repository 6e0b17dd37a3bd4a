// The lemmas behind the claims about head starts.
part of plan

proof fn lacks_only_wanted_frames(night: Night, shot: Shot, granted: Version?) {
  claim every frame in frames_lacked(night, shot, granted) {
    is_among(frame, shot.wants.frames)
      and not is_done_in(night, shot.needs, shot.done, frame, shot.wants.quality)
      and not (granted is some(version)
        and version.quality == shot.wants.quality
        and is_among(frame, version.frames))
  }

  claim if granted == shot.wants { frames_lacked(night, shot, granted).size == 0 }

  none_left(night, shot, shot.wants)
}

proof fn is_in_a_piece(pieces: [Frames], frame: Int) {
  require pieces.flat_map(piece => listing(piece)).has(frame)
  claim any piece in pieces { is_among(frame, piece) }
}

// Whatever simulations are added, a shot saves no more by them than they cost.
proof fn runs_save_at_most_their_cost(plan: Plan, runs: Runs, shot: Shot, limit: Limit) {
  require has_every_run(runs, plan.runs), have_their_needs(plan.night, runs)
  claim runs_bill(plan.night, plan.runs, limit) <= runs_bill(plan.night, runs, limit)
  claim runs_bill(plan.night, plan.runs, limit)
      + needs_bill(plan.night, plan.runs, shot.needs, shot.wants.quality, limit)
    <= runs_bill(plan.night, runs, limit)
      + needs_bill(plan.night, runs, shot.needs, shot.wants.quality, limit)

  night = plan.night
  runs_bill_by_simulation(night, plan.runs, limit)
  runs_bill_by_simulation(night, runs, limit)
  prove every name in night.simulations.keys() {
    run_bill(night, name, plan.runs.get(name), limit)
      <= run_bill(night, name, runs.get(name), limit)
  }

  prove every name in night.simulations.keys() {
    run_bill(night, name, plan.runs.get(name), limit)
        + raise_bill(night, plan.runs, shot.needs, shot.wants.quality, name, limit)
      <= run_bill(night, name, runs.get(name), limit)
        + raise_bill(night, runs, shot.needs, shot.wants.quality, name, limit)
  }
}

// So a frame that didn't fit still doesn't, even if a later head start ran the shot's simulations.
proof fn leaves_no_more_room(plan: Plan, later: Plan) {
  require identical(later.night, plan.night), identical(later.renders, plan.renders)
  require has_every_run(later.runs, plan.runs)
  require every limit: Limit {
    head_starts_bill(plan.night, plan.head_starts, limit)
      <= head_starts_bill(plan.night, later.head_starts, limit)
  }

  claim every name: Text {
    if plan.has_started_all_it_can(name)
        and later.head_starts.get(name) == plan.head_starts.get(name) {
      later.has_started_all_it_can(name)
    }
  }

  prove every _, shot in plan.night.shots {
    every limit: Limit {
      later.left_by_all_work(limit)
          - needs_bill(plan.night, later.runs, shot.needs, shot.wants.quality, limit)
        <= plan.left_by_all_work(limit)
          - needs_bill(plan.night, plan.runs, shot.needs, shot.wants.quality, limit)
    }
  } by {
    runs_save_at_most_their_cost(plan, later.runs, shot, limit)
  }
}

proof fn head_start_fits(plan: Plan, shot: Shot, start: HeadStart, quote: Quote) {
  require plan.prices_needs(quote, shot), plan.has_room_to_start(shot, start.minutes)
  claim every limit: Limit {
    0 <= amount(quote.charges, limit)
      and amount(quote.charges, limit)
          + (if draws_on(limit, shot.show, shot.licenses) { start.minutes } else { 0 })
        <= plan.left_by_all_work(limit)
  }

  claim every limit: Limit {
    plan.left_by_all_work(limit) + plan.used_by_extras(limit) <= max_minutes
  } by {
    prove plan.used_by_grants(limit) >= 0
  }
}

// Once the quoted simulations are run, the shot lacks none, and nor does any other work.
proof fn runs_are_completed(plan: Plan, runs: Runs, shot: Shot, quote: Quote) {
  require completes(plan.night, plan.runs, quote.simulations, shot.needs, shot.wants.quality)
  require every name: Text {
    runs.get(name)
      == if quote.simulations.has(name) { shot.wants.quality } else { plan.runs.get(name) }
  }

  claim has_every_run(runs, plan.runs) and have_their_needs(plan.night, runs)
  claim are_covered(plan.night, runs, shot.needs, shot.wants.quality)
  claim every limit: Limit {
    needs_bill(plan.night, runs, shot.needs, shot.wants.quality, limit) == 0
  } by {
    missing_are_billed(plan.night, runs, [], shot.needs, shot.wants.quality)
  }
}

proof fn runs_are_started_for(
  plan: Plan,
  runs: Runs,
  starts: Map<Text, HeadStart>,
  name: Str,
  quote: Quote,
) {
  require plan.night.shots.has(name), starts.has(name)
  require every other, start in plan.head_starts { starts.get(other) == start }
  require every needed in quote.simulations {
    depends_on(plan.night, plan.night.shots[name].needs, needed)
  }

  require every other: Text {
    runs.get(other)
      == if quote.simulations.has(other) { starts[name].quality } else { plan.runs.get(other) }
  }

  claim every other, quality in runs {
    is_worth_running(plan.night, plan.granted_runs(), starts, other, quality)
  }
}
