// Spends a plan's idle minutes on frames that a shot wants, so that a later night can grant them.
part of plan

// Frames that are rendered tonight, but aren't a version of the shot.
pub data HeadStart { frames: List<Frames>, quality: Quality, minutes: Int }

// Runs the simulations that the shot lacks, and starts on as many of its wanted frames as the idle
// minutes then allow, lowest first. Does nothing if they don't fit together with one frame, if the
// night doesn't ask for head starts, or if the shot has one already.
pub fn Plan.give_head_start(edit self, name: Str) {
  require @night.shots.has(name)
  claim never panics

  // No version changes, and nor does what a version would be short by, or another head start.
  claim identical(@night, old @night)
  claim identical(@renders, old @renders) and identical(@granted_runs(), (old self).granted_runs())
  claim every other: Text {
    if other != name or (old @head_starts).has(name) {
      @head_starts.get(other) == (old @head_starts).get(other)
    }
  }

  // It stops only at a frame that doesn't fit.
  claim (old @head_starts).has(name) or @has_started_all_it_can(name)
  claim every other: Text {
    if (old self).has_started_all_it_can(other) { @has_started_all_it_can(other) }
  }

  spec before = self
  if @head_starts.has(name) { return }
  (start, quote) = @longest_head_start(name) else return
  @begin_extras()
  edit extras = @extras else panic("the extras have just begun")
  shot = shot_named(@night, name)
  proof head_start_fits(before, shot, start, quote)
  proof missing_are_billed(@night, @runs, quote.simulations, shot.needs, start.quality)
  run_all(edit @runs, quote.simulations, start.quality)
  proof runs_are_completed(before, @runs, shot, quote)
  prove every limit: Limit { 0 <= amount(quote.charges, limit) <= max_minutes }
  prove 0 <= start.minutes <= max_minutes by {
    prove start.minutes <= before.left_by_all_work(:machine)
  }

  add_all(edit extras.charges, quote.charges)
  prove every limit: Limit { 0 <= amount(extras.charges, limit) <= 2 * max_minutes }
  charge(edit extras.charges, shot.show, shot.licenses, start.minutes)
  @head_starts[name] = start
  prove every limit: Limit {
    head_starts_bill(@night, @head_starts, limit)
      == head_starts_bill(@night, before.head_starts, limit)
        + if draws_on(limit, shot.show, shot.licenses) { @head_starts[name].minutes } else { 0 }
  }

  proof runs_are_started_for(before, @runs, @head_starts, name, quote)
  proof leaves_no_more_room(before, self)
}

// Returns it with a quote for the simulations that it adds, or none if the shot can't start a
// frame.
fn Plan.longest_head_start(self, name: Str) -> (HeadStart, Quote)? {
  proved require @night.shots.has(name), not @head_starts.has(name)

  spec wanted = @night.shots[name]
  claim if result is some((start, quote)) {
    has_lowest_frames(@night, @renders, name, start)
      and start.minutes >= 0
      and are_missing(@night, @runs, quote.simulations, wanted.needs, start.quality)
      and @prices_needs(quote, wanted)
      and @has_room_to_start(wanted, start.minutes)
      and (started_frames(start).size == frames_lacked(@night, wanted, @renders.get(name)).size
        or not @has_room_to_start(wanted, start.minutes + wanted_estimate(wanted)))
  } else {
    @has_started_all_it_can(name)
  }

  shot = shot_named(@night, name)
  proof lacks_only_wanted_frames(@night, shot, @renders.get(name))
  if not @may_start(name, shot) { return none }
  quality = shot.wants.quality
  per_frame = shot.minutes_per_frame.at(quality) else panic("a valid shot has an estimate")
  quote = @quote_runs(@runs, shot.needs, quality, Charges())
  idle = try @idle_minutes(shot, quote)
  if idle < per_frame { return none }  // Most turns end here, before any frame is listed.

  frames = @lacking_frames(name, shot)
  count = if frames.size * per_frame <= idle { frames.size } else { idle / per_frame }
  if count == 0 { return none }
  (HeadStart { frames: pieces_of(frames[..count]), quality, minutes: count * per_frame }, quote)
}

fn Plan.may_start(self, name: Str, shot: Shot) -> Bool {
  claim result == (@renders.get(name) != shot.wants and allows_head_start(@night, shot))

  @night.head_starts == true and @renders.get(name) != shot.wants and shot.has_tracked_frames()
}

// The least that the quote would leave of any limit that the shot's frames are charged to. Returns
// none if the quote doesn't fit, on those limits or any other.
fn Plan.idle_minutes(self, shot: Shot, quote: Quote) -> Minutes? {
  proved require @prices_needs(quote, shot)
  claim if result is some(idle) {
    @has_room_to_start(shot, idle) and not @has_room_to_start(shot, idle + 1)
  } else {
    not @has_room_to_start(shot, 0)
  }

  prove amount(quote.charges, :machine) >= 0 by {
    prove every name in @night.simulations.keys() {
      raise_bill(@night, @runs, shot.needs, shot.wants.quality, name, :machine) >= 0
    }
  }

  if quote.charges.any((limit, _) => @left_by_all_work_and(quote, limit) < 0) { return none }
  var least =
    min(@left_by_all_work_and(quote, :machine), @left_by_all_work_and(quote, :budget(shot.show)))
  for license in shot.licenses {
    invariant least <= @left_by_all_work_and(quote, :machine)
      and least <= @left_by_all_work_and(quote, :budget(shot.show))
    invariant every seen in shot.licenses {
      _rest.has(seen) or least <= @left_by_all_work_and(quote, :license(seen))
    }

    invariant any limit: Limit {
      draws_on(limit, shot.show, shot.licenses)
        and least == @left_by_all_work(limit) - amount(quote.charges, limit)
    }

    least = min(least, @left_by_all_work_and(quote, :license(license)))
  }

  least
}

fn Plan.left_by_all_work_and(self, quote: Quote, limit: Limit) -> Int {
  claim result == @left_by_all_work(limit) - amount(quote.charges, limit)

  @night.available(limit) - @used(limit) - (quote.charges.get(limit) else 0)
}

// The wanted frames that aren't done at the wanted quality or finer, nor granted at that quality.
fn Plan.lacking_frames(self, name: Str, shot: Shot) -> List<Int> {
  proved require @night.shots.get(name) is some(named) and identical(named, shot)
  claim result == frames_lacked(@night, shot, @renders.get(name))
  claim are_rising_frames(result)

  left = @finished.list_to_render(@night, name, shot.wants)
  granted = @renders.get(name) else return left
  if granted.quality != shot.wants.quality { return left }
  left.filter(frame => not granted.frames.has(frame))
}

// Whatever the plan, a head start only has frames that the shot wants, and none that's done or
// being rendered at that quality.
pub proof fn head_start_wastes_no_frame(plan: Plan, name: Text, frame: Int) {
  require plan.head_starts.has(name) and started_frames(plan.head_starts[name]).has(frame)

  spec shot = plan.night.shots[name]
  spec quality = plan.head_starts[name].quality
  claim is_among(frame, shot.wants.frames) and quality == shot.wants.quality
  claim not is_done_in(plan.night, shot.needs, shot.done, frame, quality)
  claim if plan.renders.get(name) is some(version) and Int(version.quality) >= Int(quality) {
    not is_among(frame, version.frames)
  }

  prove is_head_start(plan.night, plan.renders, plan.runs, name, plan.head_starts[name])
  prove frames_lacked(plan.night, shot, plan.renders.get(name)).has(frame)
  lacks_only_wanted_frames(plan.night, shot, plan.renders.get(name))
}

// The rest defines the terms that the claims use.

spec fn is_head_start(
  night: Night,
  renders: Map<Text, Version>,
  runs: Runs,
  name: Str,
  start: HeadStart,
) -> Bool {
  has_lowest_frames(night, renders, name, start)
    and night.shots.get(name) is some(shot)
    and are_covered(night, runs, shot.needs, start.quality)
}

spec fn has_lowest_frames(
  night: Night,
  renders: Map<Text, Version>,
  name: Str,
  start: HeadStart,
) -> Bool {
  opaque
  shot = night.shots.get(name) else return false
  allows_head_start(night, shot)
    and start.quality == shot.wants.quality
    and started_frames(start).size > 0
    and started_frames(start).is_prefix_of(frames_lacked(night, shot, renders.get(name)))
    and start.minutes == started_frames(start).size * wanted_estimate(shot)
}

spec fn allows_head_start(night: Night, shot: Shot) -> Bool {
  night.head_starts == true and not is_too_long(shot)
}

spec fn started_frames(start: HeadStart) -> [Int] { start.frames.flat_map(piece => listing(piece)) }

// The wanted frames that are neither done nor granted at the wanted quality, rising.
spec fn frames_lacked(night: Night, shot: Shot, granted: Version?) -> [Int] {
  left_to_render(night, shot, shot.wants).filter(frame => {
    not (granted is some(version)
      and version.quality == shot.wants.quality
      and is_among(frame, version.frames))
  })
}

spec fn wanted_estimate(shot: Shot) -> Int {
  estimate(shot.minutes_per_frame, shot.wants.quality) else 0
}

spec fn is_started_for(
  night: Night,
  starts: Map<Text, HeadStart>,
  simulation: Str,
  quality: Quality,
) -> Bool {
  any name, start in starts {
    Int(start.quality) >= Int(quality)
      and night.shots.get(name) is some(shot)
      and depends_on(night, shot.needs, simulation)
  }
}

spec fn Plan.left_by_all_work(self, limit: Limit) -> Int {
  @night.available(limit) - @whole_bill(limit)
}

// The shot can't have a head start, or has started every frame that it lacks, or one more wouldn't
// fit along with the simulations that it lacks.
pub spec fn Plan.has_started_all_it_can(self, name: Str) -> Bool {
  opaque
  shot = @night.shots.get(name) else return false
  count = if @head_starts.get(name) is some(given) { started_frames(given).size } else { 0 }
  not allows_head_start(@night, shot)
    or count == frames_lacked(@night, shot, @renders.get(name)).size
    or not @has_room_to_start(shot, wanted_estimate(shot))
}

// The quote charges for just the simulations that the shot lacks at the quality that it wants.
spec fn Plan.prices_needs(self, quote: Quote, shot: Shot) -> Bool {
  every limit: Limit {
    amount(quote.charges, limit) == needs_bill(@night, @runs, shot.needs, shot.wants.quality, limit)
  }
}

// This many minutes of the shot's frames would fit, along with the simulations that it lacks.
spec fn Plan.has_room_to_start(self, shot: Shot, minutes: Int) -> Bool {
  every limit: Limit {
    (if draws_on(limit, shot.show, shot.licenses) { minutes } else { 0 })
        + needs_bill(@night, @runs, shot.needs, shot.wants.quality, limit)
      <= @left_by_all_work(limit)
  }
}

spec fn head_starts_bill(night: Night, starts: Map<Text, HeadStart>, limit: Limit) -> Int {
  starts.entry_list().sum(start => head_start_bill(night, start.key, start.value, limit))
}

spec fn head_start_bill(night: Night, name: Str, start: HeadStart, limit: Limit) -> Int {
  shot = night.shots.get(name) else return 0
  if draws_on(limit, shot.show, shot.licenses) { start.minutes } else { 0 }
}
