import ./night { Estimates }
import ./samples { night_of, shot, shot_needing, simulation, simulation_needing, version }

fn rough() -> Version { version("1-10x2", :draft) }
fn whole() -> Version { version("1-10", :full) }

test "an upgrade is charged in place of the version before it" {
  var plan = Plan(night_of(100, [("a", shot())]))
  expect plan.grant("a", rough()) and plan.used(:machine) == 10
  expect plan.grant("a", whole()) and plan.used(:machine) == 100
  expect plan.used(:budget("harbor")) == 100 and plan.used(:budget("meadow")) == 0
}

test "a grant that goes over any limit is refused, and changes nothing" {
  var night = night_of(99, [("a", Shot { ..shot(), licenses: Set.of(["arnold"]) })])
  night.show_budget_minutes["harbor"] = 70
  var plan = Plan(night)
  expect plan.shortages(plan.quote("a", whole())) == [
    Shortage { limit: :machine, minutes: 1 },
    Shortage { limit: :license("arnold"), minutes: 40 },
    Shortage { limit: :budget("harbor"), minutes: 30 },
  ]
  expect not plan.grant("a", whole())
  expect plan == Plan(night)
}

test "a version that wasn't offered, or a thinned final, is refused" {
  var plan = Plan(night_of(500, [("a", shot()), ("b", Shot { ..shot(), is_final: true })]))
  expect not plan.grant("a", version("1", :draft))
  expect not plan.grant("b", rough())
}

test "a grant never takes frames or quality away" {
  keys = version("1-10x9", :full)
  var plan = Plan(night_of(500, [("a", Shot { ..shot(), accepts: [rough(), keys] })]))
  expect plan.grant("a", keys)
  expect not plan.grant("a", rough()) and not plan.grant("a", keys)
  expect plan.steps_up("a") == [whole()]
}

test "a shared simulation is charged once, to its own show, at the finest quality needed" {
  sea = Simulation { ..simulation(), show: "meadow" }
  var plan = Plan(
    night_of(500, [("a", shot_needing(["sea"])), ("b", shot_needing(["sea"]))], [("sea", sea)])
  )
  expect plan.grant("a", rough()) and plan.used(:budget("meadow")) == 20
  expect plan.grant("a", whole()) and plan.used(:budget("meadow")) == 50
  expect plan.grant("b", rough()) and plan.used(:budget("meadow")) == 50
  expect plan.runs.get("sea") == :full and plan.used(:machine) == 100 + 10 + 50
}

test "a simulation that's reached by two routes is granted, and charged once" {
  above = simulation_needing(["sea"])
  simulations: List<(Text, Simulation)> = [
    ("foam", above),
    ("spray", above),
    ("sea", simulation()),
    ("fire", simulation()),
  ]
  request = shot_needing(["foam", "spray", "foam"])
  var plan = Plan(night_of(70, [("a", request)], simulations))
  expect plan.grant("a", rough()) and plan.used(:machine) == 70
  expect plan.runs.keys().sorted() == ["foam", "sea", "spray"]

  var short = Plan(night_of(69, [("a", request)], simulations))
  expect not short.grant("a", rough()) and short.runs.is_empty()
}

test "a done simulation serves its quality or rougher, and a finer run is charged in full" {
  sea = Simulation { ..simulation(), done: :preview }
  var plan = Plan(night_of(500, [("a", shot_needing(["sea"]))], [("sea", sea)]))
  expect plan.grant("a", rough()) and plan.runs.is_empty() and plan.used(:machine) == 10
  expect plan.grant("a", whole()) and plan.runs.get("sea") == :full
  expect plan.used(:machine) == 100 + 50
}

test "a result is stale if what it's built on is missing, rougher or stale, even if that runs" {
  simulations: List<(Text, Simulation)> = [
    ("spray", Simulation { ..simulation(), needs: ["foam"], done: :draft }),
    ("foam", Simulation { ..simulation(), needs: ["sea"], done: :full }),
    ("sea", Simulation { ..simulation(), done: each(none, Quality.preview) }),
  ]
  var plan = Plan(night_of(500, [("a", shot_needing(["spray"]))], simulations))
  expect plan.grant("a", rough())
  expect plan.runs.get("spray") == :draft and plan.runs.get("foam") == :draft
  expect plan.runs.has("sea") == (simulations[2].1.done is none)
}

test "only frames that aren't done at the version's quality or finer are charged" {
  done = [version("9-1000000000", :full), version("1-4", :preview), version("3-9x3", :full)]
  var plan = Plan(night_of(500, [("a", Shot { ..shot(), done })]))
  expect plan.grant("a", rough()) and plan.used(:machine) == 2 * 2   // frames 5 and 7
  expect plan.grant("a", whole()) and plan.used(:machine) == 6 * 10  // all but 3, 6, 9 and 10
  expect plan.to_render("a").flat_map(piece => piece.list()) == [1, 2, 4, 5, 7, 8]
}

test "frames that are finer than their simulation are stale, even for a rougher version" {
  sea = Simulation { ..simulation(), done: :preview }
  request = Shot { ..shot_needing(["sea"]), done: [whole(), version("1", :preview)] }
  var plan = Plan(night_of(500, [("a", request)], [("sea", sea)]))
  expect plan.grant("a", rough()) and plan.used(:machine) == 4 * 2
  expect plan.grant("a", whole()) and plan.used(:machine) == 100 + 50
}

test "a caller's upgrade to a version that's more nearly done gives minutes back" {
  request = Shot {
    ..shot(),
    accepts: [version("1", :full), version("2-9", :full)],
    done: [version("2-9", :full)],
  }

  var plan = Plan(night_of(10, [("a", request)]))
  expect plan.grant("a", request.accepts[0]) and plan.used(:machine) == 10
  expect plan.grant("a", request.accepts[1]) and plan.used(:machine) == 0
}

test "the largest estimate times the most frames doesn't overflow" {
  request = Shot {
    ..shot(),
    wants: version("0-1000000000", :full),
    minutes_per_frame: Estimates { full: 1_000_000_000 },
  }

  var plan = Plan(night_of(1_000_000_000, [("a", request)]))
  expect not plan.grant("a", request.wants)
}

test "a shot has nothing to render until it's granted, and then may have a billion frames" {
  request = Shot {
    ..shot(),
    wants: version("0-1000000000", :full),
    minutes_per_frame: Estimates { full: 0 },
  }

  var plan = Plan(night_of(0, [("a", request)]))
  expect plan.to_render("a").is_empty()
  expect plan.grant("a", request.wants) and plan.to_render("a") == [request.wants.frames]
}
