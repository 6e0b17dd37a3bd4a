# Overnight Render Shares

Shares one night of rendering among animation shots. When there's more work than time, it offers
fewer frames or a rougher quality, so that more artists have something to review in the morning.
It's a Stet library, with a small command that drives it.

    stet build
    tmp/main demo/night.json           # or give it the night on standard input
    tmp/main --json demo/night.json    # the same plan, for a farm's scripts

```text
4 shots: 2 as wanted, 2 reduced, 0 left out.

SHOT        ARTIST  DUE         FRAMES       QUALITY  MINUTES  OUTCOME
harbor_010  Ana     2027-01-09  1001-1072    full        1800  final, as wanted
harbor_020  Bo      2027-01-09  1001-1096    draft        288  reduced
meadow_110  Cy      2027-01-09  1001-1120    preview      960  as wanted
meadow_120  Di      2027-01-12  1001-1199x2  preview      600  reduced

HELD BACK   NEXT STEP       MINUTES SHORT
harbor_020  1001-1096 full  arnold license 312, houdini license 30
meadow_120  1001-1200 full  machines 2178, arnold license 2848, meadow budget 2960

SIMULATION  QUALITY  MINUTES  CHARGED TO
ocean       full         300  harbor
foam        draft         30  harbor

LIMIT            USED  AVAILABLE
machines         3978       5200
arnold license   3648       4200
houdini license   330        450
harbor budget    2418       4000
meadow budget    1560       2000
```

`1001-1199x2` is every second frame from 1001 to 1199. The command exits with 0 when it has a plan,
even one that leaves shots out, with 1 for a mistake in the night, with 2 for a wrong option or a
file that it can't read, with 3 if output was lost, and with 141 if its reader went away.

## Describing a night
[demo/night.json](demo/night.json) uses every field. Those marked ? may be left out, and an unknown
one is refused.

| Field | Meaning |
|-|-|
| `machine_minutes` | The minutes of all the machines, added up |
| `license_hours`? | Hours for each license, to two decimal places |
| `show_budget_minutes` | The most machine minutes that each show may use |
| `simulations`? | By name: work that shots depend on, and may share |
| `shots` | By name: the requests |
| **In a shot or a simulation** | |
| `show` | The show that pays for it |
| `licenses`? | The licenses that it holds. Each is charged as many minutes as the machines are |
| `needs`? | The simulations that have to run first, at the same quality or a finer one |
| **In a simulation** | |
| `minutes` | The estimate for a whole run at `draft`?, `preview`? and `full` quality |
| **In a shot** | |
| `artist`, `due` | Who asked, and the date that it's due |
| `wants` | The `frames` and `quality` asked for |
| `accepts`? | Cheaper versions, in any order: some or all of those frames, at that quality or a rougher one |
| `is_final`? | If true, it's a final delivery, and `accepts` is ignored |
| `minutes_per_frame` | The estimate for one frame at `draft`?, `preview`? and `full`? quality |

A quality with no estimate takes that of the next finer one.

## How the night is shared
1. **Something for everyone.** Each shot gets the smallest version that fits, counting the
   simulations that it adds. Earlier deadlines go first. On one day, final deliveries go before
   reviews, and then artists who have nothing yet go before those who have something.
2. **Upgrades.** What's left goes to the earliest deadline first. A turn moves one shot to its
   cheapest better version that fits, and raises its simulations to that quality. Only the
   difference is charged. An upgrade never has fewer frames or a rougher quality.

Among shots that are otherwise equal, the turn goes to the show that has used the smallest share of
its budget. A show's own shots take turns, starting with the one that would be smallest on an empty
night, where it would need all of its simulations run.

## As a library
In your own Stet project, run `stet add DIR studio/render_shares`, where DIR is this folder. You can
then use the names in [render_shares.stet](render_shares.stet):

```stet
import json
import studio/render_shares { Night, allocate }

pub fn frames_to_render(source: [u8], shot: Str) -> List<Int> {
  plan = allocate(json.decode_strict<Night>(source))
  plan.to_render(shot).flat_map(piece => piece.list())
}
```

A `Night` can also be built in code. `allocate` fails with `InvalidNight`, or returns a `Plan`, which
has `renders`, `runs` and `used(limit)`. `Report(plan)` is what the command prints. To serve shots
in an order of your own, start from `Plan(night)` and call `grant`, which keeps the rules that
are proved of every `Plan`.

## What's proved, and what's tested
Here a *better* version has more frames or a finer quality, and gives up neither for the other.

Proved, of every `Plan`:
- The granted work never takes more than the machine minutes, a license's hours or a show's budget.
- The minutes used are exactly those of each granted shot and each granted simulation, counted once.
  Each is priced by its own quality's estimate, or else by that of the next finer one that has one.
- A final delivery gets exactly what it wants, or nothing. Any other shot only gets a version that
  it wants or accepts.
- Every granted shot or simulation has all the simulations that it needs, at its quality or finer.
- A simulation is only run if a granted shot depends on it, and no finer than such a shot is.
- `grant` succeeds just when the version is offered, is better than any that the shot has, and fits.
  It never changes another shot's version.

Proved, of `allocate`:
- It refuses a night just when a name is unknown, an estimate is missing or falls as the quality
  rises, a review accepts something beyond what it wants, or simulations need each other.
- No shot is upgraded while there's any way to add a shot that has nothing. Each grant, including a
  shot's first, is the step that adds the fewest machine minutes, of those that fit.
- No shot gets its first version while there's any way to add one that's due sooner. Nor does a
  review while there's any way to add a final delivery that's due the same day.
- No shot is upgraded while there's any way to upgrade one that's due sooner, or one that's due the
  same day in a show that has used a smaller share of its budget.
- At the end, no plan that keeps the rules above could give a shot something, or something better,
  unless it took frames or quality from another shot.
- It always ends, and never panics, so no sum of minutes overflows.

Proved, of `Report(plan)`, which also ends and never panics:
- Each shot is listed once, by deadline and then by name, with its artist, the version that was
  granted, its minutes and its outcome.
- Each shot that lacks what it wants is given its cheapest next step. Every limit which that step
  would go over is listed once, with the exact minutes short.
- Each granted simulation is listed once, after those that it needs, with its quality, its minutes
  and its show. No other is listed.
- Each limit is listed once, with the minutes that are used and available.

The proofs start at a `Night` and stop at a `Report`. They don't show how long a call takes, or that
it has enough memory. Nor do they say that a plan has the most shots possible, which it may not.

Only tested:
- **The rest of whose turn it is:** the order of first versions by artist and show share, the order
  of a show's own shots, and the choice between versions that cost the same. This is compared with a
  plain model on random nights.
- **Reading and printing:** the JSON, the notation for frames, and the tables. On random nights, the
  printed tables are compared with the model's figures, and the JSON with the report.
- **Refusals and exit codes:** which mistake a refusal names, and the refusal of a repeated name, an
  unknown field or a number that's out of range.
- **Size:** a script audits the built program's plan for 100,000 shots, which it makes in under 4
  seconds. Time also grows with the shots times the shows, with the shots times the simulations that
  each depends on, and with the square of one shot's versions. The script tries a thousand shows, a
  chain of a thousand simulations and 5,000 versions, which take about a second each.
- **Use as a library:** a script adds it to a new project, and runs the example above.
