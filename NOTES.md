# Notes

## Open questions about the spec
- Should the plan warn a shot that wants over 10,000 frames that its work won't be carried over?
  Today it's charged for the same frames every night, with no warning. See question 4 in REVIEWS.md.
- Should a version with nothing to render hold a shot to its quality? Today it does, so a few frames
  that are done at full can keep a shot from a whole preview. See question 6 in REVIEWS.md.

## Rules that must always hold
1. The night's work never takes more machine minutes or license minutes than there are, and no show
   is charged more than its budget. That counts head starts and their simulations.
2. A final delivery is granted all of its frames at the quality asked for, or nothing. A head start
   isn't a version or a delivery.
3. I only get a version of my shot that I asked for, or said that I'd accept.
4. A simulation is charged once, however many shots need it.
5. My shot is never granted, or given a head start, without every simulation that it needs, at a
   quality that's good enough. Each is either run tonight, or done and not stale.
6. Nobody gets an upgrade with minutes that would have given my shot something to review.
7. Minutes aren't left unused if they could have given me a better version.
8. No simulation is run unless a granted shot or a head start needs it, or for more minutes than
   they need. Nor is one run if it's done, not stale and fine enough. It's never saved rougher than
   was paid for, unless one that it needs is.
9. The report lists my shot once, with the version that was granted and the true minutes short. It
   lists each simulation that runs once, after those that it needs and that run too.
10. My shot never loses minutes to one that's due later, with two exceptions. Anyone's first version
    goes before my upgrade. And anyone's first version or upgrade goes before my head start, even if
    mine is a final. Among one day's upgrades, the show that has had the least share goes first.
11. Every frame of my granted version is either done, not stale and fine enough, or is to be
    rendered and charged. None is both.
12. Nothing stale is ever reused, for a frame or for a prerequisite.
13. In the night that `--next` prints, nothing is stale, and tonight's versions cost nothing, apart
    from shots over 10,000 frames. Every frame of a head start is done.
14. Every shot has the same version and minutes short tonight, with head starts or without.
15. A head start only has frames that I want, and none that's already done or being rendered at that
    quality.
16. In the night that `--next` prints, my shot isn't granted fewer frames than tonight, unless it
    wants over 10,000.

## Other rules
- Minutes are whole numbers, and neither they nor frame numbers can be negative or over a billion.
  So an estimate of 0.5 minutes a frame is refused. A license can have up to ten million hours,
  which are rounded down to whole minutes.
- One mistake refuses the whole night. That's an unknown or repeated name, a missing estimate, a
  rougher quality that's estimated to take longer than a finer one, an accepted version that goes
  beyond what the shot wants, simulations that need each other, or any `done` entry, even a stale
  one, in a shot that wants over 10,000 frames. A name may be repeated in `needs`, where it counts
  once.
- Today's date plays no part, so an overdue shot is simply the most urgent.
- Minutes are only added up. A chain of simulations needn't end before morning on the clock.
- A show's budget is both a limit and a weight. A show never goes over it, even if machines would
  stand idle, and even for a final delivery.
- A final delivery goes ahead of the reviews that are due on the same day or later, and of every
  upgrade, but not of a review that's due sooner. One that doesn't fit gets no version, and its
  head start waits for them all.
- Each simulation belongs to one show, which pays for all of it, even if only another show uses it.
  So that show's review can use up the budget that the owner's final needed.
- A simulation costs the same however few of a shot's frames are granted.
- A version's size is the machine minutes that it's charged.
- A shot's first version is the one that takes the fewest machine minutes at its turn, even if
  another would have spared a license or a budget for someone else. Rule 6 is only about upgrades.
- A shot's place in its show's queue is fixed by its size before anything is granted. It doesn't
  move up once another shot has paid for its simulations tonight.
- Artists with nothing go first only among shots that are due on the same day. Ana's three shots for
  today all go before Bo's only shot for tomorrow.
- An artist has something once a granted version has a frame to render, even at an estimate of 0.
- An upgrade may have different frames, as from every third to every second, but never gives up
  frames for quality or quality for frames, even if minutes then stand idle.
- Ties between shows or shots go by name, so the order of the input doesn't change who gets what.
- Shots are served one at a time and nothing is taken back, so the plan may not be the one with the
  most shots in it.
- Stale work is warned of even if no granted version would have used it.
- A frame that's rendered roughly for tonight's version can be in the head start too. Both are
  charged.
- Head starts ignore show shares and artists, and an earlier turn may take all the idle minutes.
- `--next` still prints its night and exits with 0 if its warnings can't be written.
- `"head_starts": null` is refused.
