import ./samples { night_of, shot, shot_needing, simulation, simulation_needing, version }

fn verdict(night: Night) -> Text {
  validate(night) catch e { return "{e}" }
  "valid"
}

fn shot_verdict(request: Shot) -> Text { verdict(night_of(100, [("a", request)])) }

fn simulation_verdict(simulations: [(Text, Simulation)]) -> Text {
  verdict(night_of(100, [], simulations))
}

test "an ordinary night and an empty one are valid" {
  expect shot_verdict(shot()) == "valid"
  expect verdict(night_of(0, [])) == "valid"
}

test "every name has to be listed" {
  expect shot_verdict(Shot { ..shot(), show: "moon" })
    == "shot a: the show moon isn't in show_budget_minutes"
  expect shot_verdict(Shot { ..shot(), licenses: Set.of(["nuke"]) })
    == "shot a: the license nuke isn't in license_hours"
  expect shot_verdict(shot_needing(["sea"])) == "shot a: it needs sea, which isn't in simulations"
  expect simulation_verdict([("foam", simulation_needing(["sea"]))])
    == "simulation foam: it needs sea, which isn't in simulations"
}

test "estimates have to cover the finest quality, and rise with the quality" {
  expect shot_verdict(Shot { ..shot(), minutes_per_frame: Estimates { preview: 4 } })
    == "shot a: it has no estimate for full quality"
  expect shot_verdict(Shot { ..shot(), minutes_per_frame: Estimates { draft: 5, full: 4 } })
    == "shot a: a rougher quality is estimated to take longer than a finer one"
  expect simulation_verdict([
    ("sea", Simulation { ..simulation(), minutes: Estimates { draft: 1 } }),
  ]) == "simulation sea: it has no estimate for full quality"
}

test "a cheaper version can't have other frames or finer quality than the request" {
  beyond = each(version("1-11x2", :draft), version("2", :draft), version("1-9x2", :full))
  request = Shot { ..shot(), wants: version("1-9x2", :preview), accepts: [beyond] }
  expect validate(night_of(100, [("a", request)])) fails InvalidNight {
    mistake: :not_cut_down(_),
    ..,
  }
}

test "only a shot that wants 10,000 frames or fewer can have any done" {
  most = Shot {
    ..shot(),
    wants: version("1-20000x2", :full),
    done: [version("0-1000000000", :full)],
  }

  expect shot_verdict(most) == "valid"
  over = Shot { ..most, wants: version("1-20001x2", :full) }
  expect shot_verdict(over)
    == "shot a: it wants over 10,000 frames, so it can't have any that are done"
  expect shot_verdict(Shot { ..over, done: [] }) == "valid"
}

test "simulations can't need each other" {
  expect simulation_verdict([("sea", simulation_needing(["sea"]))])
    == "simulation sea: it needs itself: sea -> sea"
  expect simulation_verdict([
    ("sea", simulation_needing(["foam"])),
    ("foam", simulation_needing(["sea"])),
  ]) == "simulation sea: it needs itself: sea -> foam -> sea"
}
