import json
import ./samples { shot, version }

test "a quality with no estimate takes the next finer one, and never a rougher one" {
  estimates = Estimates { preview: 5 }
  expect Quality.all.map(quality => estimates.at(quality)) == [5, 5, none]
  expect Estimates { draft: 1, full: 9 }.at(:preview) == 9
}

test "a final delivery has one version, whatever its artist would accept" {
  review = shot()
  expect review.versions() == [version("1-10x2", :draft), version("1-10", :full)]
  expect Shot { ..review, is_final: true }.versions() == [version("1-10", :full)]
}

test "a night is read from JSON, and license hours are rounded down to whole minutes" {
  source = `
    {"machine_minutes": 600, "license_hours": {"arnold": 1.51},
     "show_budget_minutes": {"harbor": 400}, "shots": {}}
    `
  night = json.decode_strict<Night>(source)
  expect night.limits().map(limit => "{limit}: {night.available(limit)}")
    == ["machines: 600", "arnold license: 90", "harbor budget: 400"]
}
