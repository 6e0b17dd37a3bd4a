# Notes

## Rules that must always hold
1. The night's work never takes more machine minutes or license minutes than there are, and no show
   is charged more than its budget, even for a final delivery. That counts head starts and their
   simulations.
2. I only get a version of my shot that I asked for, or said that I'd accept. A final delivery is
   granted all of its frames at the quality asked for, or nothing. A head start isn't a version or a
   delivery.
3. A simulation is charged once, however many shots need it. It's only run if a granted shot or a
   head start needs it, and for no more minutes than they need. It isn't run if it's done, not stale
   and fine enough. It's never saved rougher than was paid for, unless one that it needs is.
4. My shot is never granted, or given a head start, without every simulation that it needs, at a
   quality that's good enough. Each is either run tonight or done, and nothing stale is ever reused,
   whether it's a simulation or a frame.
5. Every frame of my granted version is either done, not stale and fine enough, or is to be rendered
   and charged. None is both. A head start only has frames that I want, and none that's already done
   or being rendered at that quality.
6. Nobody gets an upgrade with minutes that would have given my shot something to review. My shot
   never loses minutes to one that's due later, with two exceptions. Anyone's first version goes
   before my upgrade. And anyone's first version or upgrade goes before my head start, even if mine
   is a final. Among one day's upgrades, the show that has had the least share goes first.
7. Minutes aren't left unused if they could have given me a better version.
8. Every shot has the same version and minutes short tonight, with head starts or without.
9. The report lists my shot once, with the version that was granted and the true minutes short. It
   lists each simulation that runs once, after those that it needs and that run too.
10. In the night that `--next` prints, nothing is stale, and every frame of a head start is done.
    Tonight's version of my shot costs nothing, and it isn't granted fewer frames, unless it wants
    over 10,000.

## Other rules
- Minutes are whole numbers, and neither they nor frame numbers can be negative or over a billion.
  So an estimate of 0.5 minutes a frame is refused. A license can have up to ten million hours,
  which are rounded down to whole minutes.
- A repeated name refuses the whole night, except in `needs`, where it counts once.
- `"head_starts": null` is refused.
- Today's date plays no part, so an overdue shot is simply the most urgent.
- Minutes are only added up. A chain of simulations needn't end before morning on the clock.
- A simulation's show pays for all of it, however few frames are granted, and even if only another
  show uses it. So that show's review can use up the budget that the owner's final needed.
- A shot's smallest version is the one that takes the fewest machine minutes at its turn, even if
  another would have spared a license or a budget for someone else.
- An artist has something once a granted version has a frame to render, even at an estimate of 0.
- An upgrade needn't have the same frames, so it may go from every third frame to every second.
- Ties between shows or shots go by name, so the order of the input doesn't change who gets what.
- `--next` still prints its night and exits with 0 if its warnings can't be written.
