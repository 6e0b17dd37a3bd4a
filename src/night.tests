import json
import ./samples { night_of, shot, simulation_needing, version }

test "a quality with no estimate takes the next finer one, and never a rougher one" {
  estimates = Estimates { preview: 5 }
  expect Quality.all.map(quality => estimates.at(quality)) == [5, 5, none]
  expect Estimates { draft: 1, full: 9 }.at(:preview) == 9
}

test "a final delivery has one version, whatever its artist would accept" {
  review = shot()
  expect review.versions() == [version("1-10x2", :draft), version("1-10", :full)]
  expect Shot { ..review, is_final: true }.versions() == [version("1-10", :full)]
}

test "a night is read from JSON, and license hours are rounded down to whole minutes" {
  source = `
    {"machine_minutes": 600, "license_hours": {"arnold": 1.51},
     "show_budget_minutes": {"harbor": 400}, "shots": {}}
    `
  night = json.decode_strict<Night>(source)
  expect night.limits().map(limit => "{limit}: {night.available(limit)}")
    == ["machines: 600", "arnold license: 90", "harbor budget: 400"]
}

// Each bit says whether one of three simulations needs another, or itself.
test "simulations are put in the order that the graph library gives, in every small graph" {
  names: List<Text> = ["sea", "foam", "fire"]
  for bits in 0..512 {
    needs = List.filled_by(3, from => {
      [1, 2, 0].filter(to => (bits >> (3 * from + to)) & 1 == 1).map(to => copy names[to])
    })

    simulations = List.filled_by(3, at => (copy names[at], simulation_needing(needs[at])))
    edges = simulations.flat_map(((name, work)) => work.needs.map(need => (copy name, copy need)))
    order = night_of(0, [], simulations).order_or_cycle()
    expected = graph.dependency_order(names, edges)

    // Where there are several cycles, the two may name different ones.
    if expected is :cycle(_) { expect order is :cycle(_) } else { expect order == expected }
  }
}
