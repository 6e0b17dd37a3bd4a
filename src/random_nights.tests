// Small, valid nights with many ties, shared simulations, and limits that often bind.
import random { Rng }
import ./night { Estimates, Hours, Night, Quality, Shot, Simulation }
import ./samples { january, version }

const shows: List<Text> = ["harbor", "meadow", "moon"]
const licenses: List<Text> = ["arnold", "houdini"]
const artists: List<Text> = ["Ana", "Bo", "Cy"]
const cut_frames: List<Text> = ["1", "1-8x7", "1-8x3", "2-8x3", "1-8x2", "3-6", "1-8"]

pub fn random_night(seed: Int) -> Night {
  var rng = random.new(seed), simulations = Map<Text, Simulation>(), shots = Map<Text, Shot>()
  for number in 0..rng.below(5) {
    simulation = Simulation {
      show: one_of(edit rng, shows),
      minutes: random_estimates(edit rng, 12),
      licenses: Set.of(some_of(edit rng, licenses)),
      needs: some_of(edit rng, simulations.keys()),
    }

    simulations["sim{number}"] = simulation
  }

  for number in 0..rng.below(9) {
    shots["shot{number}"] = random_shot(edit rng, simulations.keys())
  }

  Night {
    machine_minutes: rng.below(300),
    license_hours: Map.of(licenses, name => (name, Hours.units(rng.below(300)))),
    show_budget_minutes: Map.of(shows, name => (name, rng.below(6) * 40)),
    simulations,
    shots,
  }
}

fn random_shot(edit rng: Rng, simulations: [Text]) -> Shot {
  quality = one_of(edit rng, [Quality.preview, :full])
  allowed = Quality.all.filter(other => other.rank <= quality.rank)
  Shot {
    show: one_of(edit rng, shows),
    artist: one_of(edit rng, artists),
    due: january(9 + rng.below(2)),
    is_final: rng.chance(0.2),
    wants: version("1-8", quality),
    accepts: List.filled_by(rng.below(5), _ => {
      version(one_of(edit rng, cut_frames), one_of(edit rng, allowed))
    }),
    minutes_per_frame: random_estimates(edit rng, 4),
    licenses: Set.of(some_of(edit rng, licenses)),
    needs: some_of(edit rng, simulations),
  }
}

fn random_estimates(edit rng: Rng, spread: Int) -> Estimates {
  draft = rng.below(spread)
  preview = draft + rng.below(spread)
  Estimates {
    draft: if rng.chance(0.8) { draft } else { none },
    preview: if rng.chance(0.8) { preview } else { none },
    full: preview + rng.below(spread),
  }
}

fn one_of<T: Copy>(edit rng: Rng, items: [T]) -> T { items[rng.below(items.size)] }
fn some_of(edit rng: Rng, names: [Text]) -> List<Text> { names.filter(_ => rng.chance(0.35)) }
