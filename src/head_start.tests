import ./night { Estimates }
import ./samples { night_of, shot, shot_needing, simulation, simulation_needing, version }

// A plan that grants nothing yet, for a night that asks for head starts.
fn plan_of(minutes: Minutes, request: Shot, simulations: [(Text, Simulation)] = []) -> Plan {
  Plan(Night { ..night_of(minutes, [("a", request)], simulations), head_starts: true })
}

// Gives the shot its turn, and returns what it starts, as in "1,3-5 full 40".
fn started(take plan: Plan) -> Text {
  plan.give_head_start("a")
  start = plan.head_starts.get("a") else return "nothing"
  "{start.frames.map(piece => "{piece}").join(",")} {start.quality.name} {start.minutes}"
}

test "a head start is the lowest frames that fit, and is used but not granted" {
  var plan = plan_of(39, shot())
  plan.give_head_start("a")
  expect started(plan) == "1-3 full 30"
  expect plan.used(:machine) == 30 and plan.used(:budget("harbor")) == 30
  expect plan.renders.is_empty() and plan.to_render("a").is_empty()
}

test "there's no head start unless the night asks for them" {
  night = Night { ..night_of(39, [("a", shot())]), head_starts: each(none, false) }
  expect started(Plan(night)) == "nothing"
}

test "a head start stops at the tightest limit, and needs room for a whole frame" {
  expect started(plan_of(99, Shot { ..shot(), licenses: Set.of(["arnold"]) })) == "1-6 full 60"
  expect started(plan_of(5000, Shot { ..shot(), wants: version("1-200", :full) }))
    == "1-100 full 1000"
  expect started(plan_of(10, shot())) == "1 full 10"
  expect started(plan_of(9, shot())) == "nothing"
}

test "a head start skips what's done finely enough, and what's granted at its quality" {
  keys = version("1-10x4", :full)
  request = Shot {
    ..shot(),
    accepts: [keys, version("1-10x4", :preview)],
    done: [version("2", :full), version("1-4", :draft)],
  }

  var fine = plan_of(70, request), rough = plan_of(70, request)
  expect fine.grant("a", keys) and started(fine) == "3,4,6,7 full 40"
  expect rough.grant("a", request.accepts[1]) and started(rough) == "1,3-6 full 50"
}

test "a shot that lacks no frame starts none" {
  expect started(plan_of(50, Shot { ..shot(), done: [version("1-10", :full)] })) == "nothing"
  var plan = plan_of(500, shot())
  expect plan.grant("a", shot().wants) and started(plan) == "nothing"
}

test "frames that take no minutes are all started, unless there are over 10,000" {
  free = Shot { ..shot(), minutes_per_frame: Estimates { full: 0 } }
  expect started(plan_of(0, Shot { ..free, wants: version("1-10000", :full) })) == "1-10000 full 0"
  expect started(plan_of(0, Shot { ..free, wants: version("1-10001", :full) })) == "nothing"
}

test "a head start runs its simulations, unless they're saved or run at its quality" {
  wet = Shot { ..shot(), needs: ["sea"], accepts: [version("1", :draft), version("1", :full)] }
  expect started(plan_of(90, wet, [("sea", simulation())])) == "1-4 full 40"
  expect started(plan_of(90, wet, [("sea", Simulation { ..simulation(), done: :preview })]))
    == "1-4 full 40"
  expect started(plan_of(90, wet, [("sea", Simulation { ..simulation(), done: :full })]))
    == "1-9 full 90"

  var plan = plan_of(90, wet, [("sea", simulation())])
  expect plan.grant("a", wet.accepts[0]) and started(plan) == "1-3 full 30"
  expect plan.grant("a", wet.accepts[1]) and started(plan) == "2-4 full 30"
}

test "nothing is run for a head start unless all of its simulations fit with a frame" {
  wet = shot_needing(["foam"])
  foam = simulation_needing(["sea"])
  var enough = plan_of(110, wet, [("sea", simulation()), ("foam", foam)])
  enough.give_head_start("a")
  expect started(enough) == "1 full 10" and enough.runs.size == 2 and enough.used(:machine) == 110

  var short = plan_of(109, wet, [("sea", simulation()), ("foam", foam)])
  short.give_head_start("a")
  expect short == Plan(short.night)
}

test "a head start's simulations have to fit a license that its frames don't use" {
  wet = shot_needing(["foam"])
  sea = Simulation { ..simulation(), licenses: Set.of(["arnold"]) }
  foam = Simulation { ..sea, needs: ["sea"], minutes: Estimates { full: each(10, 11) } }
  expect started(plan_of(90, wet, [("sea", sea), ("foam", foam)]))
    == if foam.minutes.full == 10 { "1-3 full 30" } else { "nothing" }
}

test "stale work doesn't count for a head start, as a simulation or as a frame" {
  wet = Shot {
    ..shot(),
    needs: ["foam"],
    accepts: [version("1", :full)],
    done: [version("1-3", :full)],
  }

  foam = Simulation { ..simulation(), needs: ["sea"], done: :full }
  var plan = plan_of(140, wet, [("sea", simulation()), ("foam", foam)])
  expect started(plan) == "1-4 full 40"
  expect plan.grant("a", wet.accepts[0]) and started(plan) == "2-4 full 30"
}

test "a head start never stands in the way of a grant, which withdraws it" {
  var plan = plan_of(30, shot())
  plan.give_head_start("a")
  expect not plan.grant("a", shot().wants) and plan.used(:machine) == 30
  expect plan.grant("a", shot().accepts[0]) and plan.used(:machine) == 10
  expect plan.head_starts.is_empty() and started(plan) == "1,2 full 20"
}

test "a grant withdraws a head start's simulations too" {
  var plan = plan_of(90, shot_needing(["sea"]), [("sea", simulation())])
  plan.give_head_start("a")
  expect plan.runs.get("sea") == :full and plan.used(:machine) == 50 + 40
  expect plan.grant("a", shot().accepts[0])
  expect plan.runs.get("sea") == :draft and plan.used(:machine) == 20 + 10
}
