// Small values for tests to start from.
import time
import ./frames { Frames }
import ./night { Estimates, Minutes, Night, Quality, Shot, Simulation, Version }

pub fn version(frames: Str, quality: Quality) -> Version {
  Version { frames: Frames.read(frames) else panic("the test's frames are valid"), quality }
}

pub fn january(day: Int) -> time.Date { time.Date.of(2027, 1, day) else panic("that's a date") }

// Takes 100 minutes as asked for, and 10 in the cheaper version.
pub fn shot() -> Shot {
  Shot {
    show: "harbor",
    artist: "Ana",
    due: january(9),
    wants: version("1-10", :full),
    accepts: [version("1-10x2", :draft)],
    minutes_per_frame: Estimates { draft: 2, preview: 4, full: 10 },
  }
}

pub fn shot_needing(needs: [Text]) -> Shot { Shot { ..shot(), needs: copy needs } }

// Takes 20 minutes at draft quality, and 50 otherwise.
pub fn simulation() -> Simulation {
  Simulation { show: "harbor", minutes: Estimates { draft: 20, full: 50 } }
}

pub fn simulation_needing(needs: [Text]) -> Simulation {
  Simulation { ..simulation(), needs: copy needs }
}

// A night with two shows whose budgets are equal and ample, and one hour of one license.
pub fn night_of(
  machine_minutes: Minutes,
  shots: [(Text, Shot)],
  simulations: [(Text, Simulation)] = [],
) -> Night {
  Night {
    machine_minutes,
    license_hours: Map.of_pairs([("arnold", 1)]),
    show_budget_minutes: Map.of_pairs([("harbor", 1000), ("meadow", 1000)]),
    simulations: Map.of_pairs(simulations),
    shots: Map.of_pairs(shots),
  }
}
