# Reviews

The owner has since settled questions 1, 2, 3, 5 and 7. NOTES.md lists those that are still open.

## 2027-01-09, at 0ee5ea9: no bug found

Tried, on the built program:
- 5,000 random nights, each followed for three nights by `--next`, against a model written for this
  review. They had many ties, shared simulations, stale work, and budgets and estimates of 0. The
  JSON, tomorrow's night and the HEAD START table all agreed with it. Turning head starts off
  changed no line above the LIMIT table, apart from their own.
- Odd frames, dates, hours, nulls and names, repeated names, and a night that's empty, cut short or
  given twice. Also a folder as the file, and a full or closed output.
- The library from another project, with head starts before grants, and with repeated calls.
- Size. 100,000 shots, a chain of 200,000 simulations, 20,000 licenses and 850,000 `done` entries
  each took under a second. The slowest night, at 26 seconds, had 10,000 shots that all need a chain
  of 1,000 simulations which doesn't fit. README.md warns of that growth.

### For the owner to decide
Each of these keeps to the rules as they're written, but could hurt a user.

1. **One small simulation stops head starts for good.** This is the open question in NOTES.md. In
   the demo, turn head starts on, and have meadow_120 need a new simulation of meadow's with
   `"minutes": {"full": 10}`. From the third night the farm is idle and the shot stays reduced,
   which is what the ticket set out to cure. Without the simulation, it's finished on the third
   night. A final fares worse: with 1,000 minutes a night, one of 150 frames at 10 minutes that needs
   a 10-minute simulation is left out every night, with 0 minutes used. The plan doesn't say why
   there's no head start. Should a head start run the simulations that it needs?
2. **A simulation can be paid for in full, but saved as a draft.** With 900 minutes a night and head
   starts on, give one `"minutes": {"full": 500}`. A shot needs it, wants `1-50` full at 10 minutes a
   frame, and accepts them in draft at 1. The first night runs the simulation in draft for the whole
   500 minutes. Full quality then costs 500 again, so the shot never fits, never gets a head start,
   and the farm stays idle. Should a simulation run at the finest quality that costs the same?
3. **A head start can shrink tomorrow's version.** With 300 minutes a night, a shot wants `1-100`
   full at 20 minutes a frame, and accepts `1-100` draft at 1, or `1-10` full. It's granted the 100
   drafts, and starts `1-10` at full. Tomorrow both versions cost 0, and the finer is taken, so the
   plan lists 10 frames for review where it had 100. Without head starts it keeps the 100. No
   finished work is lost. Should a tie go to the version with more frames?
4. **A shot that wants over 10,000 frames is charged for the same work every night,** however small
   its version. One that wants `1-10001` and is granted `1-50` renders those 50 again after each
   `--next`, with no warning. Should the plan warn that its work won't be carried over?

## 2027-01-09, at 381c273: no bug found

This review looked where the one above didn't. Tried, on the built program:
- 4,000 random nights, each followed by `--next` until the farm was idle, or for 40 nights, with
  simulations changed along the way. A mock farm remembered what each frame was really built on. No
  stale work was reused, nothing still good was made twice, no granted frame was missing, and every
  bill added up. For the first three nights, shuffling every list and name changed nobody's grant.
- Other spellings: hours with exponents, quotes, long zeros or overflow, a name repeated through an
  escape, a byte-order mark, UTF-16, and a million nested brackets. Names with wide letters, line
  breaks or JSON's punctuation came back from `--json` and `--next` unchanged. Also a file through
  a link, a closed input, and odd options.
- The library from another project, with a night built in code, grants in an order of its own, a
  copied plan, and `next_night()` written out and read back.
- Other large shapes: a shot that needs 100,000 simulations, a cycle of as many, 100,000 deadlines,
  5,000 shows, 600 versions a shot, and 138 MB from `--next` read back in. The slowest, at 9 seconds,
  had 1,000 shots on 300 simulations that each need all those before them.

### For the owner to decide
These too keep to the tickets, but could hurt a user. Questions 1 to 4 above are still open.

5. **A final can miss its deadline while reviews that are due weeks later are upgraded.** With 1,000
   minutes a night and head starts on, a final due 2027-01-11 wants `1-150` at 10 minutes a frame.
   Alone, it's delivered on the second night. Add two reviews due 2027-03-01 that want `1-99` full at
   10 minutes, and accept `1-10` draft at 1. Their upgrades take the first two nights, in which the
   final starts one frame, and it's delivered on the fourth. The ticket asks for that, since head
   starts change no version. But rule 10 in NOTES.md says that my shot never loses minutes to a later
   one's upgrade, and makes no exception for head starts. Should a final's head start go before
   later upgrades, or should rule 10 say that it doesn't?
6. **Saying what's done can get an artist nothing new, with the farm idle.** With 300 minutes a night
   and no head starts, a shot wants `1-100` full at 20 minutes a frame, and accepts `1-100` preview at
   2, or `1-100x4` full. It's granted the 100 previews. Now say that `1-100x4` is done at full. Every
   night it's granted just those 25 old frames, with 0 minutes used, though the previews would take
   150. The settled rule that an upgrade never gives up quality does this, but it was settled for
   nights without `done`. Should a version with nothing to render hold a shot to its quality?
7. **`--next` drops the record of finished frames without a word.** A final wants `1-100` full, has
   `1-98` done, and needs a simulation whose `done` was left out by mistake. The plan warns of stale
   work, but `--next` prints `"done": []`, nothing on standard error, and exits with 0. A script that
   replaces its night with that output loses the record, so putting the simulation's `done` back no
   longer helps. Should `--next` give the plan's warnings on standard error?
