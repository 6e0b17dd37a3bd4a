# Reviews

## 2027-01-09, at 0ee5ea9: no bug found

Tried, on the built program:
- 5,000 random nights, each followed for three nights by `--next`, against a model written for this
  review. They had many ties, shared simulations, stale work, and budgets and estimates of 0. The
  JSON, tomorrow's night and the HEAD START table all agreed with it. Turning head starts off
  changed no line above the LIMIT table, apart from their own.
- Odd frames, dates, hours, nulls and names, repeated names, and a night that's empty, cut short or
  given twice. Also a folder as the file, and a full or closed output.
- The library from another project, with head starts before grants, and with repeated calls.
- Size. 100,000 shots, a chain of 200,000 simulations, 20,000 licenses and 850,000 `done` entries
  each took under a second. The slowest night, at 26 seconds, had 10,000 shots that all need a chain
  of 1,000 simulations which doesn't fit. README.md warns of that growth.

### For the owner to decide
Each of these keeps to the rules as they're written, but could hurt a user.

1. **One small simulation stops head starts for good.** This is the open question in NOTES.md. In
   the demo, turn head starts on, and have meadow_120 need a new simulation of meadow's with
   `"minutes": {"full": 10}`. From the third night the farm is idle and the shot stays reduced,
   which is what the ticket set out to cure. Without the simulation, it's finished on the third
   night. A final fares worse: with 1,000 minutes a night, one of 150 frames at 10 minutes that needs
   a 10-minute simulation is left out every night, with 0 minutes used. The plan doesn't say why
   there's no head start. Should a head start run the simulations that it needs?
2. **A simulation can be paid for in full, but saved as a draft.** With 900 minutes a night and head
   starts on, give one `"minutes": {"full": 500}`. A shot needs it, wants `1-50` full at 10 minutes a
   frame, and accepts them in draft at 1. The first night runs the simulation in draft for the whole
   500 minutes. Full quality then costs 500 again, so the shot never fits, never gets a head start,
   and the farm stays idle. Should a simulation run at the finest quality that costs the same?
3. **A head start can shrink tomorrow's version.** With 300 minutes a night, a shot wants `1-100`
   full at 20 minutes a frame, and accepts `1-100` draft at 1, or `1-10` full. It's granted the 100
   drafts, and starts `1-10` at full. Tomorrow both versions cost 0, and the finer is taken, so the
   plan lists 10 frames for review where it had 100. Without head starts it keeps the 100. No
   finished work is lost. Should a tie go to the version with more frames?
4. **A shot that wants over 10,000 frames is charged for the same work every night,** however small
   its version. One that wants `1-10001` and is granted `1-50` renders those 50 again after each
   `--next`, with no warning. Should the plan warn that its work won't be carried over?
