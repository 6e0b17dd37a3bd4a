import json
import ./allocator { allocate }
import ./model
import ./night { Estimates }
import ./random_nights { NightKind, random_night }
import ./report { Report }
import ./samples { night_of, shot, shot_needing, simulation, version }

test "stale work is dropped, and tonight's is added at the end" {
  kept = [version("7-30", :preview), version("1", :draft)]
  wet = Shot { ..shot(), needs: ["foam"], done: [kept[0], version("1-10", :full), kept[1]] }
  tonight = night_of(
    1000,
    [("wet", wet)],
    [
      ("foam", Simulation { ..simulation(), done: :preview }),
      ("sea", simulation()),
      ("spray", Simulation { ..simulation(), needs: ["sea"], done: :full }),
      ("wind", Simulation { ..simulation(), done: :draft }),
    ],
  )

  var expected = copy tonight
  expected.simulations["foam"].done = :full
  expected.simulations["spray"].done = none
  expected.shots["wet"].done = kept + [version("1-10", :full)]
  expect json.encode(allocate(tonight).next_night()) == json.encode(expected)
}

test "a shot gains nothing if it's left out, all done, or wants over 10,000 frames" {
  tonight = night_of(10, [
    ("left_out", Shot { ..shot(), is_final: true }),
    ("all_done", Shot { ..shot(), done: [version("1-20", :full)] }),
    ("long", Shot { ..shot(), wants: version("1-10001", :full) }),
  ])

  plan = allocate(tonight)
  expect plan.renders.keys().sorted() == ["all_done", "long"] and plan.next_night() == tonight
}

test "a shot of just 10,000 frames gains its version, even at an estimate of 0" {
  request = Shot {
    ..shot(),
    wants: version("1-10000", :full),
    minutes_per_frame: Estimates { full: 0 },
  }

  expect allocate(night_of(0, [("a", request)])).next_night().shots["a"].done == [request.wants]
}

test "each piece of a head start is added at the wanted quality, after tonight's version" {
  request = Shot { ..shot(), done: [version("2", :full)] }
  next = allocate(Night { ..night_of(50, [("a", request)]), head_starts: true }).next_night()
  expect next.head_starts == true
  expect next.shots["a"].done
    == [version("2", :full), version("1-9x2", :draft), version("1", :full), version("3-5", :full)]
}

test "a simulation with one estimate isn't paid for again when the shot goes on to full" {
  ocean = Simulation { ..simulation(), minutes: Estimates { full: 500 } }
  tonight = allocate(night_of(550, [("a", shot_needing(["ocean"]))], [("ocean", ocean)]))
  expect tonight.renders["a"] == version("1-10x2", :draft) and tonight.used(:machine) == 510

  tomorrow = allocate(tonight.next_night())
  expect tomorrow.renders["a"] == version("1-10", :full) and tomorrow.used(:machine) == 100
}

test "night after night, nothing is stale and nothing is paid for twice" {
  kind = each(NightKind.all)
  for seed in 0..300 {
    var night = random_night(kind, seed)
    for _ in 0..3 {
      plan = allocate(night)
      expect plan.renders == model.allocate(night)
      next = plan.next_night()
      expect json.encode(next) == json.encode(model.next_night(night, plan.renders))

      var again = Plan(Night { ..next, machine_minutes: 0 })
      for name, granted in plan.renders {
        expect again.grant(name, granted) and again.to_render(name).is_empty()
      }

      report = Report(again)
      expect again.runs.is_empty()
      expect report.stale_simulations.is_empty() and report.stale_shots.is_empty()
      night = next
    }
  }
}

test "night after night, no shot is granted fewer frames than it was" {
  kind = each(NightKind.all)
  for seed in 0..1000 {
    var tonight = allocate(random_night(kind, seed))
    for _ in 0..3 {
      tomorrow = allocate(tonight.next_night())
      for name, had in tonight.renders {
        expect tomorrow.renders[name].frames.count() >= had.frames.count()
      }

      tonight = tomorrow
    }
  }
}
