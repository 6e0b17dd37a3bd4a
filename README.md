# Overnight Render Shares

This program shares one night of rendering among animation shots. When there's more work than time,
it offers fewer frames or a rougher quality, so that more artists have something to review in the
morning. You describe the night in JSON, and it tells you which frames to render, and at what
quality. It's a Stet library, with a small command that drives it.

## Planning a night
The night in [demo/small.json](demo/small.json) has 130 minutes for two shots that need the same
simulation. Ana's shot is a final delivery. Bo wants twelve frames at full quality, but would accept
`1-11x2`, which is every second frame from 1 to 11, as a draft.

```json
{
  "machine_minutes": 130,
  "show_budget_minutes": {"harbor": 1000},
  "head_starts": true,
  "simulations": {
    "ocean": {"show": "harbor", "minutes": {"draft": 20, "full": 50}}
  },
  "shots": {
    "dock": {
      "show": "harbor", "artist": "Ana", "due": "2027-01-11", "is_final": true,
      "wants": {"frames": "1-4", "quality": "full"},
      "minutes_per_frame": {"full": 10}, "needs": ["ocean"]
    },
    "pier": {
      "show": "harbor", "artist": "Bo", "due": "2027-01-12",
      "wants": {"frames": "1-12", "quality": "full"},
      "accepts": [{"frames": "1-11x2", "quality": "draft"}],
      "minutes_per_frame": {"draft": 1, "full": 10}, "needs": ["ocean"]
    }
  }
}
```

Run `stet build` once in this folder, which writes the command to tmp/main. Then plan the night:

```sh
tmp/main demo/small.json
```

```text
2 shots: 1 as wanted, 1 reduced, 0 left out.

SHOT  ARTIST  DUE         FRAMES  QUALITY  MINUTES  OUTCOME
dock  Ana     2027-01-11  1-4     full          40  final, as wanted
pier  Bo      2027-01-12  1-11x2  draft          6  reduced

HEAD START  QUALITY  MINUTES  FRAMES
pier        full          30  1-3

HELD BACK  NEXT STEP  MINUTES SHORT
pier       1-12 full  machines 80

SIMULATION  QUALITY  MINUTES  CHARGED TO
ocean       full          50  harbor

LIMIT          USED  AVAILABLE
machines        126        130
harbor budget   126       1000
```

Ana gets her final, and the simulation runs once for both shots. Bo gets his draft, and HELD BACK
says that he's 80 minutes short of what he wants. This night asks for head starts, so the minutes
that would be idle go to his first three frames at full quality. Those are rendered and charged as
well as the draft.

Add `--json` to get the same plan for a farm's scripts. With no file, the command reads the night
from standard input. It exits with 0 when it has a plan, even one that leaves shots out. It exits
with 1 for a mistake in the night, with 2 for a wrong option or a file that it can't read, with 3 if
output was lost, and with 141 if its reader went away.

## From one night to the next
`--next` prints the night as it will stand once the plan has run, with that work listed under
`done`. Save it in a new file, add any new shots to it, and plan that file tomorrow:

```sh
tmp/main --next demo/small.json > tmp/tomorrow.json
tmp/main tmp/tomorrow.json
```

```text
2 shots: 2 as wanted, 0 reduced, 0 left out.

SHOT  ARTIST  DUE         FRAMES  QUALITY  MINUTES  OUTCOME
dock  Ana     2027-01-11  1-4     full           0  final, as wanted
pier  Bo      2027-01-12  1-12    full          90  as wanted

REUSING  DONE  TO RENDER
dock        4  -
pier        3  4-12

LIMIT          USED  AVAILABLE
machines         90        130
harbor budget    90       1000
```

REUSING shows that Ana's four frames and Bo's head start are done. The simulation isn't run again,
so the rest of Bo's frames now fit.

**Keep the old night,** and don't let a script overwrite it. `--next` drops work that's
[stale](#finished-work). If a simulation's `done` was left out by mistake, the old night is the only
record of the frames that were built on it.

## What you can rely on
The compiler proves these promises for every night that the library accepts:
- The work never takes more machine minutes, license hours or show budget than there is.
- A final delivery gets exactly what it wants, or nothing. Any other shot only gets a version that
  its artist wants or accepts.
- No shot is granted without the simulations that it needs. A simulation is charged once, however
  many shots need it, and stale work is never reused.
- No shot is upgraded while one that has nothing could be given a version.

Reading the JSON and printing the plan are only tested. So are the program's speed, and part of the
order in which equally urgent shots take their turns. The whole list is in
[the last section](#whats-proved-and-whats-only-tested).

## Describing a night
A night has the fields below. Those marked ? may be left out, and an unknown one is refused.
[demo/night.json](demo/night.json) is a larger night, with licenses and two shows, and
[demo/plan.txt](demo/plan.txt) is its plan.

| Field | Meaning |
|-|-|
| `machine_minutes` | The minutes of all the machines, added up |
| `license_hours`? | Hours for each license, to two decimal places |
| `show_budget_minutes` | The most machine minutes that each show may use |
| `simulations`? | By name: work that shots depend on, and may share |
| `shots` | By name: the requests |
| `head_starts`? | If true, idle minutes are spent on head starts |
| **In a shot or a simulation** | |
| `show` | The show that pays for it |
| `licenses`? | The licenses that it holds. Each is charged as many minutes as the machines are |
| `needs`? | The simulations that have to run first, at the same quality or a finer one |
| **In a simulation** | |
| `minutes` | The estimate for a whole run at `draft`?, `preview`? and `full` quality |
| `done`? | The quality of its saved result |
| **In a shot** | |
| `artist`, `due` | Who asked, and the date that it's due |
| `wants` | The `frames` and `quality` asked for |
| `accepts`? | Cheaper versions, in any order: some or all of those frames, at that quality or a rougher one |
| `is_final`? | If true, it's a final delivery, and `accepts` is ignored |
| `minutes_per_frame` | The estimate for one frame at `draft`?, `preview`? and `full`? quality |
| `done`? | The `frames` and `quality` already rendered. Entries may overlap, come in any order, or go beyond what's wanted. A shot that wants over 10,000 frames can't have any |

A quality with no estimate takes that of the next finer one.

## How the night is shared
1. **Something for everyone.** Each shot gets the smallest version that fits, counting the
   simulations that it adds. Earlier deadlines go first. On one day, final deliveries go before
   reviews, and then artists who have nothing yet go before those who have something. A
   version with nothing to render doesn't count as something.
2. **Upgrades.** What's left goes to the earliest deadline first. A turn moves one shot to its
   cheapest better version that fits, and raises its simulations to that quality. Only the
   difference is charged. An upgrade never has fewer frames or a rougher quality.

Of two versions that cost the same, the one with more frames is taken, and then the finer. That goes
for first versions, upgrades and NEXT STEP.

Among shots that are otherwise equal, the turn goes to the show that has used the smallest share of
its budget. A show's own shots take turns, starting with the one that would be smallest if it were
alone, and needed all of its unfinished work run.

Last of all, after any head starts, each simulation that runs is raised to the finest quality that
has the same estimate, and is listed and saved at that. So one whose only estimate is for `full` is
run in full, even for a draft. It's never finer than a simulation that it needs is saved or run
tonight. This changes no version and no charge, and runs no other simulation.

## Finished work
A version is only charged for the frames that aren't done at its quality or finer. A done simulation
serves work at its quality or rougher, and isn't run for it. If it's needed finer, it runs at the
whole finer estimate.

Work is *stale* unless every simulation that it needs is done, isn't stale, and is at that quality
or finer. Stale work is ignored, even if those simulations run tonight, and the plan warns of it
even if no version would have used it. So if a simulation has changed, delete its `done`, and
everything built on it is done again.

FRAMES still shows the whole version. A shot that reuses frames is also listed under REUSING, with
how many are done, and with the frames that are left to render. Those may come in several pieces, as
in `1,5-7,9-13x2`.

In JSON, just those shots have `to_render`, a list of the same pieces. Any other shot renders all
that it's granted. The warnings are in `stale_simulations` and `stale_shots`, if there are any.

In the night that `--next` prints, stale work is dropped, and each simulation that ran is done at
that quality. Each shot that had frames to render gains its version at the end of `done`, unless it
wants over 10,000 frames. `--next` also prints the plan's `Warning:` lines on standard error, and
still exits with 0. It can't be used with `--json`.

## Head starts
A shot may need more minutes than one night can give it. With `"head_starts": true`, the night is
shared as usual, and then each shot that lacks what it wants has one turn at the idle minutes.
Earlier deadlines go first, then finals before reviews, and then it goes by name.

The shot starts on as many of its wanted frames as fit the limits, lowest first, at its wanted
quality. It skips those that are done at that quality or finer, or that its version renders at that
quality. It gets none if it wants over 10,000 frames.

First it runs every simulation that it lacks at that quality, however indirectly it needs them.
They're charged as for a version: once, to their own show and licenses, and only the difference for
one that already runs tonight. They're listed with the other simulations, so a head start's MINUTES
are just its frames.

**They all have to fit in one night's idle minutes, together with at least one frame.** Otherwise
nothing is run for the shot, even if some of them would fit. A shot whose simulations and first
frame take more than any night has left never starts.

**A final that's too large for one night can miss its deadline.** Head starts cost nobody a version,
so such a final waits for every upgrade, even of reviews that are due weeks later. On a busy night
it may start nothing.

A head start isn't a version or a delivery, so a final that has one is still left out. USED counts
head starts and their simulations, but versions, next steps and minutes short are as they would be
without them. In JSON, just these shots end with `head_start`, which has `frames`, `quality` and
`minutes`. `--next` keeps the setting, saves those simulations like any other, and adds each piece
to the end of the shot's `done`, after tonight's version.

## Limits
- **A shot that wants over 10,000 frames carries nothing over, and isn't warned of.** However small
  its version is, `--next` doesn't record it, so the same frames are charged again every night. Such
  a shot gets no head start either.
- **A version with nothing to render still holds its shot to its quality.** Say that a shot accepts
  every fourth frame at full quality, or all of them as a preview. If just the first is done, it's
  granted for nothing, and the preview never is, even with the farm idle. That's because an upgrade
  is never rougher.
- **The plan may not have the most shots possible.** Shots are served one at a time, and nothing is
  taken back.

## As a library
In your own Stet project, run `stet add DIR studio/render_shares`, where DIR is this folder. You can
then use the names in [render_shares.stet](render_shares.stet):

```stet
import json
import studio/render_shares { Night, Version, allocate }

// What the farm has to render for the shot: the rest of its version, and then any head start.
pub fn jobs(source: [u8], shot: Str) -> List<Version> {
  plan = allocate(json.decode_strict<Night>(source))
  var pieces = List<Version>()
  if plan.renders.get(shot) is some(granted) {
    for frames in plan.to_render(shot) { pieces.push(Version { frames, quality: granted.quality }) }
  }

  if plan.head_starts.get(shot) is some(start) {
    for frames in start.frames { pieces.push(Version { frames, quality: start.quality }) }
  }

  pieces
}
```

A `Night` can also be built in code. `allocate` fails with `InvalidNight`, or returns a `Plan`,
which has `renders`, `runs`, `head_starts`, `used(limit)`, `to_render(shot)` and `next_night()`.
`Report(plan)` is what the command prints, and names the stale work. `Report.warnings_of(plan)` is
just its warnings.

To serve shots in an order of your own, start from `Plan(night)` and call `grant`, then
`give_head_start`, and `refine_runs()` last. Without that last call, a simulation may be saved
rougher than was paid for. All three keep the rules that are proved of every `Plan`. Their order
matters, since a grant withdraws every head start with its simulations, and undoes `refine_runs()`.
The first two panic on a name that isn't one of the night's shots.

## What's proved, and what's only tested
The proofs start at a `Night` and stop at a `Report` or the next `Night`. They don't show how long a
call takes, or that it has enough memory.

Here a *better* version has more frames or a finer quality, and gives up neither for the other. A
shot *could* be given a version if that fits the limits, and takes no frames or quality from another
shot.

### What's proved of every `Plan`
- The granted work and the head starts together never take more than the machine minutes, a
  license's hours or a show's budget.
- The minutes used are exactly those of each frame to render, each frame of a head start and each
  simulation that runs, counted once. Each is priced by its own quality's estimate, or else by that
  of the next finer one that has one.
- The frames to render are exactly those of the granted version that no entry has at its quality or
  finer, leaving stale entries aside.
- A final delivery is granted exactly what it wants, or nothing. Any other shot only gets a version
  that it wants or accepts.
- Every granted shot or simulation has all the simulations that it needs, at its quality or finer.
  Each is either run tonight, or done and not stale.
- A simulation is only run if a granted shot or a head start depends on it, and for no more
  minutes than such work needs. It isn't run if it's done, not stale and fine enough.
- `grant` succeeds just when the shot may have that version, it's better than any that the shot has,
  and it fits, leaving head starts aside. It never changes another shot's version.
- A head start is the lowest of the shot's wanted frames that aren't done or granted at its wanted
  quality or finer, and is at that quality. It has the simulations that it needs. There's none
  unless the night asks for them, or for a shot that wants over 10,000 frames.
- `give_head_start` changes no version, no minutes short and no other shot's head start.
- `refine_runs` changes no version, no head start and no charge, and runs no other simulation.

### What's proved of `allocate`
- It refuses a night just when a name is unknown, an estimate is missing or falls as the quality
  rises, a review accepts something beyond what it wants, simulations need each other, or a shot
  that wants over 10,000 frames has any done.
- No shot is upgraded while one that has nothing could be given a version.
- At its turn, a shot gets whichever of its next steps fits and adds the fewest machine minutes.
  Of those that add the same, it gets the most frames, and then the finest quality. That goes for
  its first version too.
- In the night that `next_night()` returns, no shot is granted fewer frames than it has tonight,
  unless it wants over 10,000.
- No shot gets its first version while one that's due sooner could get its first. Nor does a review
  while a final delivery that's due the same day could.
- No shot is upgraded while another could be that's due sooner, or that's due the same day in a show
  that has used a smaller share of its budget.
- At the end, no shot could be given a first version or a better one.
- Head starts come after the last grant. No shot has its turn while one that's ahead of it has room
  to start another frame, along with the simulations that it lacks, and at the end, none has. That
  only covers shots that may have a head start.
- No simulation is run rougher than a quality that has the same estimate, unless one that it needs
  is saved or run too roughly for that. The same holds of how `next_night()` saves it.
- It always ends, and never panics, so no sum of minutes overflows.

### What's proved of `Report(plan)`
- Each shot is listed once, by deadline and then by name, with its artist, the version that was
  granted, its minutes, its outcome and its head start. Its frames to render are given just when it
  reuses any.
- Each shot that lacks what it wants is listed with its next step, the one that would add the fewest
  machine minutes, with ties broken as for a grant. Every limit which that step would go over is
  listed once, with the exact minutes short, leaving head starts aside.
- Each simulation that runs is listed once, after those that it needs and that run too, with its
  quality, its minutes and its show. No other is listed.
- Each limit is listed once, with the minutes that are used and available.
- Just the simulations and shots that have stale work are named as having it.
- It always ends, and never panics.

### What's proved of `next_night()`
- Stale work is dropped, tonight's is added as described above, and nothing else changes.
- The night that it returns is valid, and nothing in it is stale.
- In that night, tonight's versions need no simulation run. Nor do they have a frame to render,
  unless the shot wants over 10,000. Every frame of a head start is done.
- It never panics.

### What's only tested
- **The rest of whose turn it is.** Tests compare the plan with a plain model on random nights, with
  and without finished work. Only they cover the order of first versions by artist and show share,
  whether an artist has something, the order of a show's own shots, and the choice between versions
  that have the same cost, frame count and quality.
- **The same versions, with head starts or without.** A head start is proved to change no version.
  That the sharing before it ignores the setting is tested, by planning random nights both ways.
- **Reading and printing.** Tests cover the JSON, the notation for frames and how they're cut into
  ranges, the warnings, and the tables. On random nights, the printed tables and what `--next`
  prints are compared with the model's figures, the JSON with the report, and `--next`'s warnings
  with the plan's.
- **Refusals and exit codes.** Tests check the codes, which mistake a refusal names, and the refusal
  of a repeated name, an unknown field or a number that's out of range.
- **Size.** A script audits the built program's plan for 100,000 shots, which it makes in under 4
  seconds. Time also grows with the shots times the shows, with the shots times the simulations that
  each depends on, and with the square of one shot's versions. The script tries a thousand shows, a
  chain of a thousand simulations and 5,000 versions, which take about a second each. A shot that
  has `done` adds its frames times its versions, and the wanted frames that each entry spans. A
  thousand shots of 10,000 frames, with three entries each, take under a second. So do a thousand
  such shots that each get a head start, which adds its shot's wanted frames. Raising a chain of
  200,000 simulations for one shot takes about a second.
- **The examples on this page.** One script runs the commands above, and another adds the library to
  a new project and runs its example.

To check all of this, run `stet prove --thorough`, and then `stet test --thorough --scripts`.
