import ./night { Estimates }
import ./samples { night_of, shot, shot_needing, simulation }

// Takes 30 minutes at any quality.
fn flat(needs: [Text]) -> Simulation {
  Simulation { ..simulation(), minutes: Estimates { full: 30 }, needs: copy needs }
}

// A plan that grants a draft of a shot that needs foam.
fn draft_plan(simulations: [(Text, Simulation)]) -> Plan {
  wet = shot_needing(["foam"])
  var plan = Plan(night_of(500, [("a", wet), ("b", wet)], simulations))
  expect plan.grant("a", wet.accepts[0])
  plan
}

// What's run once the plan is refined, as in "foam full, sea draft".
fn refined(take plan: Plan) -> Text {
  used = plan.used(:machine)
  plan.refine_runs()
  expect plan.used(:machine) == used
  plan.runs.map((name, quality) => "{name} {quality.name}").sorted().join(", ")
}

test "a finer quality passes up a chain, whatever order it's listed in" {
  chain: List<(Text, Simulation)> = [
    ("foam", flat(["sea"])),
    ("sea", flat(["wind"])),
    ("wind", flat([])),
    ("fire", flat([])),
  ]
  expect refined(draft_plan(each(chain, chain.reversed()))) == "foam full, sea full, wind full"
}

test "estimates that are given as equal count as the same, even at 0" {
  minutes = each(Estimates { draft: 7, preview: 7, full: 8 }, Estimates { preview: 0, full: 1 })
  expect refined(draft_plan([("foam", Simulation { ..simulation(), minutes })])) == "foam preview"
}

test "a run is no finer than the roughest that it needs is saved, and none is run to help it" {
  sea = Simulation { ..flat([]), done: :preview }
  wind = Simulation { ..flat([]), done: :full }
  expect refined(draft_plan([("foam", flat(["wind", "sea"])), ("sea", sea), ("wind", wind)]))
    == "foam preview"
}

test "a stale result doesn't let a run be finer" {
  sea = Simulation { ..simulation(), needs: ["wind"], done: :full }
  expect refined(draft_plan([("foam", flat(["sea"])), ("sea", sea), ("wind", flat([]))]))
    == "foam draft, sea draft, wind full"
}

test "another shot's head start lets a run be finer" {
  shots: List<(Text, Shot)> = [("a", shot_needing(["foam"])), ("b", shot_needing(["sea"]))]
  var plan = Plan(Night {
    ..night_of(100, shots, [("foam", flat(["sea"])), ("sea", simulation())]),
    head_starts: true,
  })

  expect plan.grant("a", shot().accepts[0]) and refined(plan) == "foam draft, sea draft"
  plan.give_head_start("b")
  expect refined(plan) == "foam full, sea full"
}

test "a grant undoes refining, and is charged as it would have been" {
  var plan = draft_plan([("foam", flat([]))])
  plan.refine_runs()
  expect plan.grant("b", shot().accepts[0]) and plan.runs.get("foam") == :draft
  expect plan.used(:machine) == 30 + 10 + 10 and refined(plan) == "foam full"
}
