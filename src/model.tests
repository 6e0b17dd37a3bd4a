// A slow, plain allocator, written from the rules in README.md. It keeps no running totals or
// queues, and works everything out again at each step. It calls none of the real one's rules.
import ./night { Estimates, Limit, Night, Quality, Shot, Version }
import ./samples

pub type Renders = Map<Text, Version>
pub type HeadStarts = Map<Text, List<Int>>  // the frames that each shot starts

fn level(quality: Quality) -> Int { Int(quality) }
fn frame_count(version: Version) -> Int { version.frames.list().size }

pub fn estimate(estimates: Estimates, quality: Quality) -> Int {
  listed = [estimates.draft, estimates.preview, estimates.full]
  listed[level(quality)..].filter_map(minutes => minutes)[0]
}

fn reaches(night: Night, needs: [Text], goal: Str) -> Bool {
  needs.any(name => name == goal or reaches(night, night.simulations[name].needs, goal))
}

// Work at this quality is stale unless all that it needs is done, isn't stale, and is as fine.
pub fn is_stale(night: Night, needs: [Text], quality: Quality) -> Bool {
  not needs.all(name => serves(night, name, quality))
}

fn serves(night: Night, name: Str, quality: Quality) -> Bool {
  simulation = night.simulations[name]
  done = simulation.done else return false
  level(done) >= level(quality) and not is_stale(night, simulation.needs, done)
}

pub fn to_render(night: Night, name: Str, version: Version) -> List<Int> {
  shot = night.shots[name]
  usable = shot.done.filter(entry => {
    level(entry.quality) >= level(version.quality)
      and not is_stale(night, shot.needs, entry.quality)
  })

  done = usable.flat_map(entry => entry.frames.list())
  version.frames.list().filter(frame => not done.has(frame))
}

pub fn render_minutes(night: Night, name: Str, version: Version) -> Int {
  to_render(night, name, version).size
    * estimate(night.shots[name].minutes_per_frame, version.quality)
}

// Each simulation runs once, at the finest quality of the versions and head starts that depend on
// it, unless its saved result serves them.
pub fn needed_runs(
  night: Night,
  renders: Renders,
  starts: HeadStarts = Map(),
) -> Map<Text, Quality> {
  work = renders.map((name, version) => (copy name, version))
    + starts.map((name, _) => (copy name, night.shots[name].wants))
  var runs = Map<Text, Quality>()
  for simulation, _ in night.simulations {
    users = work.filter(((name, _)) => reaches(night, night.shots[name].needs, simulation))
    if users.map(user => user.1).max_by(version => level(version.quality)) is some(finest) {
      if not serves(night, simulation, finest.quality) { runs[simulation] = finest.quality }
    }
  }

  runs
}

// What's run is the finest quality that has the same estimate as the one that's needed, but is no
// finer than a simulation that it needs is saved or run.
pub fn runs_for(night: Night, renders: Renders, starts: HeadStarts = Map()) -> Map<Text, Quality> {
  needed = needed_runs(night, renders, starts)
  Map.of(
    needed.keys(),
    name => (
      name,
      Quality.all.filter(quality => is_had(night, needed, name, quality)).reversed()[0],
    ),
  )
}

fn is_had(night: Night, needed: Map<Text, Quality>, name: Str, quality: Quality) -> Bool {
  simulation = night.simulations[name]
  paid = needed.get(name) else return serves(night, name, quality)
  estimate(simulation.minutes, quality) <= estimate(simulation.minutes, paid)
    and simulation.needs.all(need => is_had(night, needed, need, quality))
}

pub fn head_start_minutes(shot: Shot, frames: [Int]) -> Int {
  frames.size * estimate(shot.minutes_per_frame, shot.wants.quality)
}

pub fn bill(night: Night, renders: Renders, starts: HeadStarts = Map()) -> Map<Limit, Int> {
  var work = List<(Text, Set<Text>, Int)>()
  for name, version in renders {
    shot = night.shots[name]
    work.push((shot.show, shot.licenses, render_minutes(night, name, version)))
  }

  for name, quality in needed_runs(night, renders, starts) {
    simulation = night.simulations[name]
    work.push((simulation.show, simulation.licenses, estimate(simulation.minutes, quality)))
  }

  for name, frames in starts {
    shot = night.shots[name]
    work.push((shot.show, shot.licenses, head_start_minutes(shot, frames)))
  }

  var totals = Map<Limit, Int>()
  totals[:machine] = work.sum(job => job.2)
  for name, _ in night.license_hours {
    totals[:license(name)] = work.filter(job => job.1.has(name)).sum(job => job.2)
  }

  for name, _ in night.show_budget_minutes {
    totals[:budget(name)] = work.filter(job => job.0 == name).sum(job => job.2)
  }

  totals
}

pub fn available(night: Night, limit: Limit) -> Int {
  match limit {
    :machine => night.machine_minutes
    :license(name) => night.license_hours[name].units * 60 / 100
    :budget(name) => night.show_budget_minutes[name]
  }
}

pub fn fits(night: Night, renders: Renders, starts: HeadStarts = Map()) -> Bool {
  bill(night, renders, starts).all((limit, minutes) => minutes <= available(night, limit))
}

pub fn with_render(renders: Renders, name: Str, version: Version) -> Renders {
  var changed = renders
  changed[name] = version
  changed
}

fn offers(shot: Shot) -> List<Version> {
  [shot.wants] + shot.accepts.filter(_ => not shot.is_final)
}

fn is_upgrade(from: Version, to: Version) -> Bool {
  (frame_count(to) > frame_count(from) and level(to.quality) >= level(from.quality))
    or (frame_count(to) == frame_count(from) and level(to.quality) > level(from.quality))
}

// The versions that are better than what the shot has, cheapest first.
pub fn steps_up(night: Night, renders: Renders, name: Str) -> List<Version> {
  steps = offers(night.shots[name])
    .filter(version => { not renders.has(name) or is_upgrade(renders[name], version) })

  steps.sorted_by(version => {
    total = bill(night, with_render(renders, name, version))[:machine]
    (total, -frame_count(version), -level(version.quality), version.frames.list())
  })
}

// The cheapest version that's better than what the shot has, and that there's room for.
pub fn affordable_step(night: Night, renders: Renders, name: Str) -> Version? {
  steps = steps_up(night, renders, name)
  steps.first_where(version => fits(night, with_render(renders, name, version)))
}

fn size_alone(night: Night, name: Str) -> Int {
  sizes = offers(night.shots[name])
    .map(version => { bill(night, with_render(Map(), name, version))[:machine] })
  sizes.sorted()[0]
}

// The tests' budgets are small, so floats tell shares apart exactly.
fn share(night: Night, renders: Renders, show: Str) -> F64 {
  used = bill(night, renders)[:budget(show)]
  if used == 0 { 0.0 } else { F64(used) / F64(night.show_budget_minutes[show]) }
}

pub fn smallest_versions(night: Night) -> Renders {
  var renders = Renders()
  loop {
    ready = night.shots.keys().filter(name => {
      not renders.has(name) and affordable_step(night, renders, name) is not none
    })

    next = ready.min_by(name => {
      shot = night.shots[name]
      is_served = renders.any((other, version) => {
        night.shots[other].artist == shot.artist and not to_render(night, other, version).is_empty()
      })

      turn = (share(night, renders, shot.show), shot.show[..], size_alone(night, name), name[..])
      (shot.due, not shot.is_final, is_served, turn)
    }) else return renders

    renders[next] = affordable_step(night, renders, next) else panic("it's ready")
  }
}

pub fn allocate(night: Night) -> Renders {
  var renders = smallest_versions(night), upgrades = Map<Text, Int>()
  loop {
    ready = renders.keys().filter(name => affordable_step(night, renders, name) is not none)
    next = ready.min_by(name => {
      shot = night.shots[name]
      place = (upgrades.get(name) else 0, size_alone(night, name), name[..])
      (shot.due, share(night, renders, shot.show), shot.show[..], place)
    }) else return renders

    renders[next] = affordable_step(night, renders, next) else panic("it's ready")
    upgrades.increment(next)
  }
}

// Tries one frame at a time. The bill counts a head start's simulations from its first frame.
pub fn head_starts(night: Night, renders: Renders) -> HeadStarts {
  var starts = HeadStarts()
  if night.head_starts != true { return starts }
  turns = night.shots.keys().sorted_by(name => {
    (night.shots[name].due, if night.shots[name].is_final { 1 } else { 2 }, copy name)
  })

  for name in turns {
    wants = night.shots[name].wants
    if frame_count(wants) > 10_000 { continue }
    for frame in to_render(night, name, wants) {
      if renders.get(name) is some(got) and got.quality == wants.quality {
        if to_render(night, name, got).has(frame) { continue }
      }

      var more = starts
      more.get_or_insert(name, []).push(frame)
      if fits(night, renders, more) { starts = more }
    }
  }

  starts
}

pub fn next_night(night: Night, renders: Renders) -> Night {
  var next = copy night
  for name, simulation in night.simulations {
    if simulation.done is some(quality) and is_stale(night, simulation.needs, quality) {
      next.simulations[name].done = none
    }
  }

  for name, shot in night.shots {
    next.shots[name].done.retain(entry => not is_stale(night, shot.needs, entry.quality))
  }

  starts = head_starts(night, renders)
  for name, quality in runs_for(night, renders, starts) { next.simulations[name].done = quality }
  for name, version in renders {
    if to_render(night, name, version).is_empty() { continue }
    if frame_count(night.shots[name].wants) <= 10_000 { next.shots[name].done.push(version) }
  }

  for name, frames in starts {
    quality = night.shots[name].wants.quality
    for piece in written(frames) { next.shots[name].done.push(samples.version(piece, quality)) }
  }

  next
}

// Writes rising frames as the plan does, as in 1, 5-7 and 9-13x2.
pub fn written(frames: [Int]) -> List<Text> {
  first = frames.first() else return []
  gap = (frames.get(1) else first) - first
  var even = 1
  while frames.get(even) == first + even * gap { even += 1 }
  if even < 3 { return ["{first}"] + written(frames[1..]) }
  ["{first}-{frames[even - 1]}{if gap == 1 { "" } else { "x{gap}" }}"] + written(frames[even..])
}
