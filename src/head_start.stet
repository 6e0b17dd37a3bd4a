// Spends a plan's idle minutes on frames that a shot wants, so that a later night can grant them.
part of plan

// Frames that are rendered tonight, but aren't a version of the shot.
pub data HeadStart { frames: List<Frames>, quality: Quality, minutes: Int }

// Starts on as many of the shot's wanted frames as the idle minutes allow, lowest first. Does
// nothing unless the night asks for head starts, or if the shot has one already.
pub fn Plan.give_head_start(edit self, name: Str) {
  require @night.shots.has(name)

  if @head_starts.has(name) { return }
  start = @longest_head_start(name) else return
  shot = shot_named(@night, name)
  charge(edit @head_start_charges, shot.show, shot.licenses, start.minutes)
  @head_starts[name] = start
}

// Returns none if the shot can't start a frame.
fn Plan.longest_head_start(self, name: Str) -> HeadStart? {
  shot = shot_named(@night, name)
  if not @may_start(name, shot) { return none }
  quality = shot.wants.quality
  per_frame = shot.minutes_per_frame.at(quality) else panic("a valid shot has an estimate")
  idle = @idle_minutes(shot)
  if idle < per_frame { return none }

  lacking = @lacking_frames(name, shot)
  count = if lacking.size * per_frame <= idle { lacking.size } else { idle / per_frame }
  if count == 0 { return none }
  HeadStart { frames: pieces_of(lacking[..count]), quality, minutes: count * per_frame }
}

// No simulation is run for a head start, so those that the shot needs have to be there already.
fn Plan.may_start(self, name: Str, shot: Shot) -> Bool {
  @night.head_starts == true
    and @renders.get(name) != shot.wants
    and shot.may_have_done()
    and shot.needs.all(need => @has_simulation(need, shot.wants.quality))
}

// The least that's left of any limit that the shot's frames are charged to.
fn Plan.idle_minutes(self, shot: Shot) -> Minutes {
  var least = min(@unused(:machine), @unused(:budget(shot.show)))
  for license in shot.licenses { least = min(least, @unused(:license(license))) }
  least
}

fn Plan.unused(self, limit: Limit) -> Minutes { @night.available(limit) - @used(limit) }

// The wanted frames that aren't done at the wanted quality, and that tonight's version leaves so.
fn Plan.lacking_frames(self, name: Str, shot: Shot) -> List<Int> {
  left = @finished.list_to_render(@night, name, shot.wants)
  granted = @renders.get(name) else return left
  if granted.quality != shot.wants.quality { return left }
  left.filter(frame => not granted.frames.has(frame))
}
