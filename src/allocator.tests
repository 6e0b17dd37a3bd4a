import random
import time
import ./model
import ./random_nights { NightKind, random_night }
import ./night { Estimates, Hours, Simulation }
import ./samples { january, night_of, shot, shot_needing, simulation, version }

// What each shot that isn't left out is granted, as in "a 1-10 full, b 1-9x2 draft".
fn granted(night: Night) -> Text {
  renders = allocate(night).renders
  renders.map((name, got) => "{name} {got.frames} {got.quality.name}").sorted().join(", ")
}

fn final() -> Shot { Shot { ..shot(), is_final: true } }

test "every shot gets its smallest version" {
  expect granted(night_of(109, [("a", shot()), ("b", shot())])) == "a 1-9x2 draft, b 1-9x2 draft"
}

test "an empty night, or one with no minutes, grants nothing" {
  expect granted(night_of(100, [])) == ""
  expect granted(night_of(0, [("a", shot())])) == ""
}

test "the earlier deadline is served first" {
  expect granted(night_of(19, [("a", Shot { ..shot(), due: january(10) }), ("b", shot())]))
    == "b 1-9x2 draft"
}

test "a final goes before that day's reviews, and is granted whole or not at all" {
  expect granted(night_of(100, [("a", shot()), ("b", final())])) == "b 1-10 full"
  expect granted(night_of(99, [("a", shot()), ("b", final())])) == "a 1-9x2 draft"
}

test "a final that's due far in the future doesn't crowd out tomorrow's review" {
  distant = Shot { ..final(), due: time.Date { year: 9999, month: 12, day: 31 } }
  expect granted(night_of(100, [("a", distant), ("b", shot())])) == "b 1-10 full"
}

test "an artist with nothing goes before another artist's second shot" {
  expect granted(night_of(20, [
    ("a", shot()),
    ("b", shot()),
    ("c", Shot { ..shot(), artist: "Bo" }),
  ])) == "a 1-9x2 draft, c 1-9x2 draft"
}

test "shows take turns" {
  meadow = Shot { ..shot(), show: "meadow" }
  expect granted(night_of(20, [("a", shot()), ("b", shot()), ("c", meadow)]))
    == "a 1-9x2 draft, c 1-9x2 draft"
}

test "small requests go first, so that more of them fit" {
  large = Shot { ..shot(), accepts: [version("1-10", :draft)] }
  expect granted(night_of(20, [("a", large), ("b", shot()), ("c", shot())]))
    == "b 1-9x2 draft, c 1-9x2 draft"
}

test "a version's size counts its simulations" {
  request = Shot {
    ..shot(),
    needs: ["sea"],
    accepts: [version("1", :full), version("1-10", :draft)],
  }

  expect granted(night_of(60, [("a", request)], [("sea", simulation())])) == "a 1-10 draft"
}

test "a larger version is granted if only it fits the licenses" {
  sea = Simulation { ..simulation(), minutes: Estimates { draft: 1, full: 61 } }
  licensed = Simulation { ..sea, licenses: Set.of(["arnold"]) }
  request = Shot {
    ..shot(),
    needs: ["sea"],
    minutes_per_frame: Estimates { draft: 9, full: 10 },
    accepts: [version("1", :full), version("1-10", :draft)],
  }

  expect granted(night_of(91, [("a", request)], [("sea", sea)])) == "a 1 full"
  expect granted(night_of(91, [("a", request)], [("sea", licensed)])) == "a 1-10 draft"
}

test "with room for everything, every shot gets what it wants" {
  expect granted(night_of(200, [("a", shot()), ("b", shot())])) == "a 1-10 full, b 1-10 full"
}

test "an urgent upgrade waits until a later shot has something" {
  later = Shot { ..shot(), due: january(20) }
  expect granted(night_of(100, [("a", shot()), ("b", later)])) == "a 1-9x2 draft, b 1-9x2 draft"
  expect granted(night_of(110, [("a", later), ("b", shot())])) == "a 1-9x2 draft, b 1-10 full"
}

test "the upgrade goes to the show that has used less of its budget" {
  var night = night_of(110, [("a", shot()), ("b", Shot { ..shot(), show: "meadow" })])
  night.show_budget_minutes["meadow"] = 2000
  expect granted(night) == "a 1-9x2 draft, b 1-10 full"
}

test "a show's shots are upgraded a step at a time, in turn" {
  request = Shot { ..shot(), accepts: [version("1-10", :preview), version("1-10x2", :draft)] }
  expect granted(night_of(110, [("a", request), ("b", request)]))
    == "a 1-10 preview, b 1-10 preview"
}

test "a show stays within its budget while machines stand idle" {
  var night = night_of(1000, [("a", shot())])
  night.show_budget_minutes["harbor"] = 99
  expect granted(night) == "a 1-9x2 draft"
}

test "an upgrade has to pay for a finer simulation" {
  request = shot_needing(["sea"])
  expect granted(night_of(149, [("a", request)], [("sea", simulation())])) == "a 1-9x2 draft"
  expect granted(night_of(150, [("a", request)], [("sea", simulation())])) == "a 1-10 full"
}

test "a final that's two frames short is only charged for those" {
  request = Shot { ..final(), done: [version("1-8", :full)] }
  expect granted(night_of(20, [("a", request)])) == "a 1-10 full"
  expect granted(night_of(19, [("a", request)])) == ""
}

test "a better version that's done goes before a smaller one, and leaves its minutes for others" {
  request = Shot {
    ..shot(),
    accepts: [version("1", :draft), version("2-9", :preview)],
    done: [version("2-9", :preview)],
  }

  expect granted(night_of(10, [("a", request), ("b", shot())])) == "a 2-9 preview, b 1-9x2 draft"
}

test "a version with nothing to render doesn't count as its artist having something" {
  others: List<(Text, Shot)> = [("b", shot()), ("c", Shot { ..shot(), artist: "Bo" })]
  all_done = Shot { ..shot(), done: [version("1-10", :full)] }
  expect granted(night_of(10, others + [("a", all_done)])) == "a 1-10 full, b 1-9x2 draft"

  // Frames to render do count, even if they take no minutes.
  instant = Shot { ..shot(), minutes_per_frame: Estimates { full: 0 } }
  expect granted(night_of(10, others + [("a", instant)])) == "a 1-10 full, c 1-9x2 draft"
}

// Each of these takes 20 minutes, and the last two have the most frames.
fn tied() -> Shot {
  Shot {
    ..shot(),
    accepts: [version("1-2", :full), version("1-5", :draft), version("1-5", :preview)],
    minutes_per_frame: Estimates { preview: 4, full: 10 },
  }
}

test "of first versions that cost the same, the one with more frames is taken, and then the finer" {
  expect granted(night_of(20, [("a", tied())])) == "a 1-5 preview"
}

test "of upgrades that cost the same, the one with more frames is taken" {
  request = Shot { ..tied(), accepts: tied().accepts + [version("1", :draft)] }
  expect granted(night_of(20, [("a", request)])) == "a 1-5 preview"
}

fn started_frames(plan: Plan) -> model.HeadStarts {
  Map.of_pairs(plan.head_starts.map((name, start) => {
    (copy name, start.frames.flat_map(piece => piece.list()))
  }))
}

test "matches the plain model" {
  kind = each(NightKind.all)
  for seed in 0..1000 {
    night = random_night(kind, seed)
    plan = allocate(night)
    expect (seed, plan.renders) == (seed, model.allocate(night))

    starts = model.head_starts(night, plan.renders)
    expect (seed, started_frames(plan)) == (seed, starts)
    expect plan.runs == model.runs_for(night, plan.renders, starts)
    expect model.bill(night, plan.renders, starts).all((limit, used) => plan.used(limit) == used)
  }
}

test "no upgrade takes minutes that would have given a shot something" (seed: Int) {
  night = random_night(each(NightKind.all), seed)
  renders = allocate(night).renders
  before_upgrades = model.smallest_versions(night)
  for name, _ in night.shots {
    expect renders.has(name) or model.affordable_step(night, before_upgrades, name) is none
  }
}

test "nothing more would fit in the finished plan" (seed: Int) {
  night = random_night(each(NightKind.all), seed)
  renders = allocate(night).renders
  expect model.fits(night, renders)
  for name, _ in night.shots { expect model.affordable_step(night, renders, name) is none }
}

test "nobody is cut down on a night that has exactly enough for everyone" (seed: Int) {
  var night = random_night(each(NightKind.all), seed)
  wanted = Map.of_pairs(night.shots.map((name, request) => (copy name, request.wants)))
  for limit, minutes in model.bill(night, wanted) {
    match limit {
      :machine => night.machine_minutes = minutes
      :license(name) => night.license_hours[name] = Hours.units((minutes * 100).ceil_div(60))
      :budget(name) => night.show_budget_minutes[name] = minutes
    }
  }

  expect allocate(night).renders == wanted
}

fn backward<V: Copy>(map: Map<Text, V>) -> Map<Text, V> {
  Map.of(map.entry_list().reversed(), entry => (entry.key, entry.value))
}

test "the order of the input doesn't matter" (seed: Int) {
  night = random_night(each(NightKind.all), seed)
  var rng = random.new(seed), entries = night.shots.entry_list()
  rng.shuffle(edit entries)
  for edit entry in entries { rng.shuffle(edit entry.value.accepts) }
  shuffled = Night {
    ..night,
    show_budget_minutes: backward(night.show_budget_minutes),
    simulations: backward(night.simulations),
    shots: Map.of(entries, entry => (entry.key, entry.value)),
  }

  expect allocate(shuffled).renders == allocate(night).renders
}

// The shot that gets the night's one idle frame.
fn first_to_start(shots: [(Text, Shot)]) -> Text {
  allocate(Night { ..night_of(10, shots), head_starts: true }).head_starts.keys().join(", ")
}

test "head starts go by deadline, then to finals, and then by name, whatever their size" {
  review = Shot { ..shot(), accepts: [] }
  expect first_to_start([("a", Shot { ..final(), due: january(10) }), ("b", review)]) == "b"
  expect first_to_start([("a", review), ("b", final())]) == "b"
  expect first_to_start([("b", review), ("a", Shot { ..review, wants: version("1-99", :full) })])
    == "a"
}

test "head starts change no version" {
  kind = each(NightKind.all)
  for seed in 0..1000 {
    night = random_night(kind, seed)
    without = allocate(Night { ..night, head_starts: false })
    expect allocate(Night { ..night, head_starts: true }).renders == without.renders
    expect without.head_starts.is_empty()
  }
}
