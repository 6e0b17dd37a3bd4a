# Notes

## Open questions about the spec
- **Is a show's budget a limit, or only a weight?** Here it's both. A show never goes over its
  budget, even if machines would stand idle, and even for a final delivery.
- **Does a final delivery go ahead of a review that's due sooner?** Here it doesn't. It goes ahead of
  the reviews that are due on the same day or later, and of every upgrade. One that doesn't fit gets
  nothing.
- **Who pays for a simulation that several shows need?** Here each simulation belongs to one show,
  which pays for all of it, so the bill doesn't depend on whose shot came first. It pays even if only
  another show uses it, so that show's review can use up the budget that its own final needed.
- **Do the minutes have to fit on the clock?** Here they're only added up. Nothing checks that a long
  chain of simulations, run one after another, ends before morning.
- **Should a shot's first version make way for a shot that's left out?** Here it doesn't. It's the
  one that takes the fewest machine minutes at its turn, even if another that its artist accepts
  would have spared a license or a budget for someone else. Rule 6 is only about upgrades.
- **Should a shot move up its show's queue once its simulations are paid for?** Here it doesn't. Its
  place is fixed by its size on an empty night. Say that a final has paid for a 300-minute
  simulation, and 100 minutes are left. One 100-minute shot gets them, and three 10-minute shots
  that share the simulation are left out. Sizing the shots again at each turn would serve the three.
- **Should every artist get something before anyone's second shot, whatever the deadlines?** Here
  that's only so among shots that are due on the same day. Ana's three shots for today all go before
  Bo's only shot for tomorrow.
- **May an upgrade give up quality for frames, or frames for quality?** Here it may not. An artist who
  accepts one full frame (10 minutes) or 100 draft frames (100 minutes) gets the one frame, and keeps
  it with 140 minutes idle, unless a version fits that's as good in both ways.
- **Are whole minutes fine enough?** Here an estimate of 0.5 minutes a frame is refused, so a draft
  that takes seconds has to be given as 0 or 1.

## Rules that must always hold
1. The night's work never takes more machine minutes or license minutes than there are, and no show
   is charged more than its budget.
2. A final delivery gets all of its frames at the quality asked for, or nothing.
3. I only get a version of my shot that I asked for, or said that I'd accept.
4. A simulation is charged once, however many shots need it.
5. My shot is never granted without every simulation that it needs, at a quality that's good enough.
6. Nobody gets an upgrade with minutes that would have given my shot something to review.
7. Minutes aren't left unused if they could have given me a better version.
8. No simulation is run unless a granted shot needs it, or finer than such a shot needs.
9. The report lists my shot once, with the version that was granted and the true minutes short. It
   lists each granted simulation once, after those that it needs.
10. My shot never loses minutes to one that's due later, except that anyone's first version goes
    before my upgrade. Among one day's upgrades, the show that has had the least share goes first.

## Other rules
- Minutes are whole numbers, and neither they nor frame numbers can be negative or over a billion. A
  license can have up to ten million hours, which are rounded down to whole minutes.
- One mistake refuses the whole night. That's an unknown or repeated name, a missing estimate, a
  rougher quality that's estimated to take longer than a finer one, an accepted version that goes
  beyond what the shot wants, or simulations that need each other. A name may be repeated in `needs`,
  where it counts once.
- Today's date plays no part, so an overdue shot is simply the most urgent.
- A simulation costs the same however few of a shot's frames are granted.
- A version's size is its machine minutes. Of two that cost the same, the finer is taken, and then
  the one with more frames.
- An upgrade may have different frames, as from every third to every second, but never fewer.
- Ties between shows or shots go by name, so the order of the input doesn't change who gets what.
- Shots are served one at a time and nothing is taken back, so the plan may not be the one with the
  most shots in it.
