import json
import ./allocator { allocate }
import ./night { Night, Shot, Simulation }
import ./samples { january, night_of, shot, simulation, simulation_needing, version }

fn tight_night() -> Report {
  shots: List<(Text, Shot)> = [
    ("late", Shot { ..shot(), due: january(10), is_final: true, licenses: Set.of(["arnold"]) }),
    ("wet", Shot { ..shot(), artist: "Bo", needs: ["foam"] }),
    ("dry", Shot { ..shot(), show: "meadow" }),
  ]
  simulations: List<(Text, Simulation)> = [
    ("foam", simulation_needing(["sea"])),
    ("sea", simulation()),
    ("fire", simulation()),
  ]
  Report(allocate(night_of(160, shots, simulations)))
}

test "the tables say what's granted, and what holds the rest back" {
  expect tight_night().tables() == """
    3 shots: 1 as wanted, 1 reduced, 1 left out.
    Warning: 1 final delivery is left out.

    SHOT  ARTIST  DUE         FRAMES  QUALITY  MINUTES  OUTCOME
    dry   Ana     2027-01-09  1-10    full         100  as wanted
    wet   Bo      2027-01-09  1-9x2   draft         10  reduced
    late  Ana     2027-01-10  -       -              0  final, left out

    HELD BACK  NEXT STEP  MINUTES SHORT
    wet        1-10 full  machines 140
    late       1-10 full  machines 90, arnold license 40

    SIMULATION  QUALITY  MINUTES  CHARGED TO
    sea         draft         20  harbor
    foam        draft         20  harbor

    LIMIT           USED  AVAILABLE
    machines         150        160
    arnold license     0         60
    harbor budget     50       1000
    meadow budget    100       1000

    """
}

test "the JSON has the same facts" {
  written = json.parse(json.encode(tight_night()))
  expect written.at("shots").item(1).json()
    == `{"name":"wet","artist":"Bo","due":"2027-01-09",`
      + `"is_final":false,"outcome":"reduced","granted":{"frames":"1-9x2","quality":"draft"},`
      + `"minutes":10,"next_step":{"version":{"frames":"1-10","quality":"full"},`
      + `"short_of":[{"limit":"machine","minutes":140}]}}`
  expect written.at("limits").item(1).json()
    == `{"limit":{"license":"arnold"},"used":0,"available":60}`
}

test "of next steps that cost the same, the one with more frames is given" {
  request = Shot { ..shot(), accepts: [version("1", :full), version("1-5", :draft)] }
  expect Report(allocate(night_of(9, [("a", request)]))).shots[0].next_step?.version
    == version("1-5", :draft)
}

test "a name can't send control characters to the terminal" {
  report = Report(allocate(night_of(10, [("a\u{1b}[2J\n", shot())])))
  expect not report.tables().contains("\u{1b}")
}

test "nor can a name in a warning about stale work" {
  stale = Shot { ..shot(), needs: ["sea"], done: [version("1", :draft)] }
  foam = Simulation { ..simulation(), needs: ["sea"], done: :draft }
  night = night_of(0, [("a\u{1b}\n", stale)], [("sea", simulation()), ("b\u{1b}", foam)])
  expect Report(allocate(night)).tables().lines()[1..3] == [
    "Warning: simulation b\u{fffd} has stale work.",
    "Warning: shot a\u{fffd}\u{fffd} has stale work.",
  ]
}

test "the JSON leaves out empty lists of stale work, but no other list" {
  night = Night { machine_minutes: 0, show_budget_minutes: Map(), shots: Map() }
  expect json.encode(Report(allocate(night)))
    == `{"shots":[],"simulations":[],"limits":[{"limit":"machine","used":0,"available":0}]}`
}
