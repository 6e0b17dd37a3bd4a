// Whole nights with head starts.
import json
import ../allocator { allocate }
import ../night { Night }
import ../report { Report }
import ./helpers { reported }

const meadow: Str = `
  {"machine_minutes": 5200, "license_hours": {"arnold": 70},
   "show_budget_minutes": {"meadow": 2000}, "head_starts": true,
   "shots": {
     "meadow_120": {"show": "meadow", "artist": "Di", "due": "2027-01-12",
       "wants": {"frames": "1001-1200", "quality": "full"},
       "minutes_per_frame": {"preview": 6, "full": 20},
       "accepts": [{"frames": "1001-1200x24", "quality": "preview"},
       {"frames": "1001-1200x2", "quality": "preview"}], "licenses": ["arnold"],
       "done": [{"frames": "1001-1199x2", "quality": "preview"}]}}}
  `

test "a shot that its budget keeps reduced starts on what it wants" {
  expect reported(meadow).tables() == """
    1 shot: 0 as wanted, 1 reduced, 0 left out.

    SHOT        ARTIST  DUE         FRAMES       QUALITY  MINUTES  OUTCOME
    meadow_120  Di      2027-01-12  1001-1199x2  preview        0  reduced

    REUSING     DONE  TO RENDER
    meadow_120   100  -

    HEAD START  QUALITY  MINUTES  FRAMES
    meadow_120  full        2000  1001-1100

    HELD BACK   NEXT STEP       MINUTES SHORT
    meadow_120  1001-1200 full  meadow budget 2000

    LIMIT           USED  AVAILABLE
    machines        2000       5200
    arnold license  2000       4200
    meadow budget   2000       2000

    """
}

test "with head_starts false, the minutes stay idle" {
  expect reported(meadow.replace("true", "false")).tables() == """
    1 shot: 0 as wanted, 1 reduced, 0 left out.

    SHOT        ARTIST  DUE         FRAMES       QUALITY  MINUTES  OUTCOME
    meadow_120  Di      2027-01-12  1001-1199x2  preview        0  reduced

    REUSING     DONE  TO RENDER
    meadow_120   100  -

    HELD BACK   NEXT STEP       MINUTES SHORT
    meadow_120  1001-1200 full  meadow budget 2000

    LIMIT           USED  AVAILABLE
    machines           0       5200
    arnold license     0       4200
    meadow budget      0       2000

    """
}

test "a final starts first but is still left out, and what one shot leaves goes to the next" {
  night = `
    {"machine_minutes": 118, "show_budget_minutes": {"harbor": 1000}, "head_starts": true,
     "shots": {
       "buoy": {"show": "harbor", "artist": "Ana", "due": "2027-01-11",
         "wants": {"frames": "1-200", "quality": "full"}, "minutes_per_frame": {"full": 7}},
       "crane": {"show": "harbor", "artist": "Bo", "due": "2027-01-11",
         "wants": {"frames": "1-200", "quality": "full"}, "minutes_per_frame": {"full": 1}},
       "dock": {"show": "harbor", "artist": "Cy", "due": "2027-01-11",
         "wants": {"frames": "1-20", "quality": "full"}, "minutes_per_frame": {"full": 25},
         "is_final": true},
       "anchor": {"show": "harbor", "artist": "Di", "due": "2027-01-12",
         "wants": {"frames": "1-200", "quality": "full"}, "minutes_per_frame": {"full": 1}}}}
    `
  expect reported(night).tables() == """
    4 shots: 0 as wanted, 0 reduced, 4 left out.
    Warning: 1 final delivery is left out.

    SHOT    ARTIST  DUE         FRAMES  QUALITY  MINUTES  OUTCOME
    buoy    Ana     2027-01-11  -       -              0  left out
    crane   Bo      2027-01-11  -       -              0  left out
    dock    Cy      2027-01-11  -       -              0  final, left out
    anchor  Di      2027-01-12  -       -              0  left out

    HEAD START  QUALITY  MINUTES  FRAMES
    buoy        full          14  1,2
    crane       full           4  1-4
    dock        full         100  1-4

    HELD BACK  NEXT STEP   MINUTES SHORT
    buoy       1-200 full  machines 1282, harbor budget 400
    crane      1-200 full  machines 82
    dock       1-20 full   machines 382
    anchor     1-200 full  machines 82

    LIMIT          USED  AVAILABLE
    machines        118        118
    harbor budget   118       1000

    """
}

test "a head start skips frames that are done or granted at its quality" {
  night = `
    {"machine_minutes": 95, "show_budget_minutes": {"harbor": 1000}, "head_starts": true,
     "shots": {
       "dock": {"show": "harbor", "artist": "Ana", "due": "2027-01-11",
         "wants": {"frames": "1-24", "quality": "full"},
         "minutes_per_frame": {"draft": 1, "full": 10},
         "accepts": [{"frames": "1-24x8", "quality": "full"}],
         "done": [{"frames": "3-4", "quality": "full"}, {"frames": "1-8", "quality": "draft"}]}}}
    `
  expect reported(night).tables() == """
    1 shot: 0 as wanted, 1 reduced, 0 left out.

    SHOT  ARTIST  DUE         FRAMES  QUALITY  MINUTES  OUTCOME
    dock  Ana     2027-01-11  1-17x8  full          30  reduced

    HEAD START  QUALITY  MINUTES  FRAMES
    dock        full          60  2,5-8,10

    HELD BACK  NEXT STEP  MINUTES SHORT
    dock       1-24 full  machines 125

    LIMIT          USED  AVAILABLE
    machines         90         95
    harbor budget    90       1000

    """
}

test "licenses and budgets limit head starts, which don't add to the minutes short" {
  night = `
    {"machine_minutes": 500, "license_hours": {"arnold": 0.75},
     "show_budget_minutes": {"harbor": 1000, "meadow": 30}, "head_starts": true,
     "shots": {
       "dock": {"show": "harbor", "artist": "Ana", "due": "2027-01-10",
         "wants": {"frames": "1-99x2", "quality": "preview"}, "minutes_per_frame": {"full": 8},
         "licenses": ["arnold"]},
       "field": {"show": "meadow", "artist": "Bo", "due": "2027-01-11",
         "wants": {"frames": "1-50", "quality": "full"},
         "minutes_per_frame": {"draft": 1, "full": 9},
         "accepts": [{"frames": "1-50x10", "quality": "draft"}]},
       "pier": {"show": "harbor", "artist": "Cy", "due": "2027-01-11",
         "wants": {"frames": "1-10", "quality": "full"}, "minutes_per_frame": {"full": 50},
         "licenses": ["arnold"]}}}
    `
  expect reported(night).tables() == """
    3 shots: 0 as wanted, 1 reduced, 2 left out.

    SHOT   ARTIST  DUE         FRAMES   QUALITY  MINUTES  OUTCOME
    dock   Ana     2027-01-10  -        -              0  left out
    field  Bo      2027-01-11  1-41x10  draft          5  reduced
    pier   Cy      2027-01-11  -        -              0  left out

    HEAD START  QUALITY  MINUTES  FRAMES
    dock        preview       40  1-9x2
    field       full          18  1,2

    HELD BACK  NEXT STEP       MINUTES SHORT
    dock       1-99x2 preview  arnold license 355
    field      1-50 full       meadow budget 420
    pier       1-10 full       machines 5, arnold license 455

    LIMIT           USED  AVAILABLE
    machines          63        500
    arnold license    40         45
    harbor budget     40       1000
    meadow budget     23         30

    """
}

test "a shot that wants over 10,000 frames gets no head start" {
  night = `
    {"machine_minutes": 50, "show_budget_minutes": {"harbor": 1000}, "head_starts": true,
     "shots": {
       "long_take": {"show": "harbor", "artist": "Ana", "due": "2027-01-10",
         "wants": {"frames": "1-10001", "quality": "full"}, "minutes_per_frame": {"full": 1}},
       "shorter_take": {"show": "harbor", "artist": "Bo", "due": "2027-01-11",
         "wants": {"frames": "1-10000", "quality": "full"}, "minutes_per_frame": {"full": 1}}}}
    `
  expect reported(night).tables() == """
    2 shots: 0 as wanted, 0 reduced, 2 left out.

    SHOT          ARTIST  DUE         FRAMES  QUALITY  MINUTES  OUTCOME
    long_take     Ana     2027-01-10  -       -              0  left out
    shorter_take  Bo      2027-01-11  -       -              0  left out

    HEAD START    QUALITY  MINUTES  FRAMES
    shorter_take  full          50  1-50

    HELD BACK     NEXT STEP     MINUTES SHORT
    long_take     1-10001 full  machines 9951, harbor budget 9001
    shorter_take  1-10000 full  machines 9950, harbor budget 9000

    LIMIT          USED  AVAILABLE
    machines         50         50
    harbor budget    50       1000

    """
}

test "in JSON, a shot ends with its head start" {
  night = `
    {"machine_minutes": 60, "show_budget_minutes": {"harbor": 1000}, "head_starts": true,
     "shots": {
       "dock": {"show": "harbor", "artist": "Ana", "due": "2027-01-11",
         "wants": {"frames": "1-12", "quality": "full"},
         "minutes_per_frame": {"draft": 1, "full": 10},
         "accepts": [{"frames": "1-12", "quality": "draft"}],
         "done": [{"frames": "2", "quality": "full"}]}}}
    `
  expect json.encode(reported(night))
    == `{"shots":[{"name":"dock","artist":"Ana","due":"2027-01-11","is_final":false,`
      + `"outcome":"reduced","granted":{"frames":"1-12","quality":"draft"},"minutes":11,`
      + `"to_render":["1","3-12"],"next_step":{"version":{"frames":"1-12","quality":"full"},`
      + `"short_of":[{"limit":"machine","minutes":50}]},"head_start":{"frames":["1","3-5"],`
      + `"quality":"full","minutes":40}}],"simulations":[],"limits":[{"limit":"machine",`
      + `"used":51,"available":60},{"limit":{"budget":"harbor"},"used":51,"available":1000}]}`
}

test "a final that's too large for one night runs its simulation and starts" {
  night = `
    {"machine_minutes": 1000, "show_budget_minutes": {"harbor": 5000}, "head_starts": true,
     "simulations": {
       "ocean": {"show": "harbor", "minutes": {"full": 10}}},
     "shots": {
       "dock": {"show": "harbor", "artist": "Ana", "due": "2027-01-11",
         "wants": {"frames": "1-150", "quality": "full"}, "minutes_per_frame": {"full": 10},
         "is_final": true, "needs": ["ocean"]}}}
    `
  expect reported(night).tables() == """
    1 shot: 0 as wanted, 0 reduced, 1 left out.
    Warning: 1 final delivery is left out.

    SHOT  ARTIST  DUE         FRAMES  QUALITY  MINUTES  OUTCOME
    dock  Ana     2027-01-11  -       -              0  final, left out

    HEAD START  QUALITY  MINUTES  FRAMES
    dock        full         990  1-99

    HELD BACK  NEXT STEP   MINUTES SHORT
    dock       1-150 full  machines 510

    SIMULATION  QUALITY  MINUTES  CHARGED TO
    ocean       full          10  harbor

    LIMIT          USED  AVAILABLE
    machines       1000       1000
    harbor budget  1000       5000

    """

  second = Report(allocate(allocate(json.decode_strict<Night>(night)).next_night()))
  expect second.shots[0].outcome == :as_wanted and second.simulations.is_empty()
}

test "a head start pays the difference for a finer simulation, and the next one shares it" {
  night = `
    {"machine_minutes": 200, "show_budget_minutes": {"harbor": 5000}, "head_starts": true,
     "simulations": {
       "ocean": {"show": "harbor", "minutes": {"draft": 20, "full": 103}}},
     "shots": {
       "dock": {"show": "harbor", "artist": "Ana", "due": "2027-01-11",
         "wants": {"frames": "1-50", "quality": "full"},
         "minutes_per_frame": {"draft": 1, "full": 10},
         "accepts": [{"frames": "1-50x5", "quality": "draft"}], "needs": ["ocean"]},
       "pier": {"show": "harbor", "artist": "Bo", "due": "2027-01-12",
         "wants": {"frames": "1-100", "quality": "full"}, "minutes_per_frame": {"full": 3},
         "needs": ["ocean"]}}}
    `
  expect reported(night).tables() == """
    2 shots: 0 as wanted, 1 reduced, 1 left out.

    SHOT  ARTIST  DUE         FRAMES  QUALITY  MINUTES  OUTCOME
    dock  Ana     2027-01-11  1-46x5  draft         10  reduced
    pier  Bo      2027-01-12  -       -              0  left out

    HEAD START  QUALITY  MINUTES  FRAMES
    dock        full          80  1-8
    pier        full           6  1,2

    HELD BACK  NEXT STEP   MINUTES SHORT
    dock       1-50 full   machines 403
    pier       1-100 full  machines 213

    SIMULATION  QUALITY  MINUTES  CHARGED TO
    ocean       full         103  harbor

    LIMIT          USED  AVAILABLE
    machines        199        200
    harbor budget   199       5000

    """
}

test "a simulation is run only if a frame fits too, and is charged to its own show" {
  night = `
    {"machine_minutes": 300, "show_budget_minutes": {"harbor": 5000, "meadow": 40},
     "head_starts": true, "license_hours": {"houdini": 1},
     "simulations": {
       "ocean": {"show": "harbor", "minutes": {"full": 291}},
       "wind": {"show": "meadow", "minutes": {"full": 40}, "licenses": ["houdini"]}},
     "shots": {
       "dock": {"show": "harbor", "artist": "Ana", "due": "2027-01-11",
         "wants": {"frames": "1-100", "quality": "full"}, "minutes_per_frame": {"full": 10},
         "is_final": true, "needs": ["ocean"]},
       "pier": {"show": "harbor", "artist": "Bo", "due": "2027-01-12",
         "wants": {"frames": "1-100", "quality": "full"}, "minutes_per_frame": {"full": 7},
         "needs": ["wind"]}}}
    `
  expect reported(night).tables() == """
    2 shots: 0 as wanted, 0 reduced, 2 left out.
    Warning: 1 final delivery is left out.

    SHOT  ARTIST  DUE         FRAMES  QUALITY  MINUTES  OUTCOME
    dock  Ana     2027-01-11  -       -              0  final, left out
    pier  Bo      2027-01-12  -       -              0  left out

    HEAD START  QUALITY  MINUTES  FRAMES
    pier        full         259  1-37

    HELD BACK  NEXT STEP   MINUTES SHORT
    dock       1-100 full  machines 991
    pier       1-100 full  machines 440

    SIMULATION  QUALITY  MINUTES  CHARGED TO
    wind        full          40  meadow

    LIMIT            USED  AVAILABLE
    machines          299        300
    houdini license    40         60
    harbor budget     259       5000
    meadow budget      40         40

    """
}

test "last night's head start doesn't take the place of a version that has more frames" {
  night = `
    {"machine_minutes": 300, "show_budget_minutes": {"harbor": 5000}, "head_starts": true,
     "shots": {
       "dock": {"show": "harbor", "artist": "Ana", "due": "2027-01-11",
         "wants": {"frames": "1-100", "quality": "full"},
         "minutes_per_frame": {"draft": 1, "full": 20},
         "accepts": [{"frames": "1-100", "quality": "draft"}, {"frames": "1-10", "quality": "full"}],
         "done": [{"frames": "1-100", "quality": "draft"}, {"frames": "1-10", "quality": "full"}]}}}
    `
  expect reported(night).tables() == """
    1 shot: 0 as wanted, 1 reduced, 0 left out.

    SHOT  ARTIST  DUE         FRAMES  QUALITY  MINUTES  OUTCOME
    dock  Ana     2027-01-11  1-100   draft          0  reduced

    REUSING  DONE  TO RENDER
    dock      100  -

    HEAD START  QUALITY  MINUTES  FRAMES
    dock        full         300  11-25

    HELD BACK  NEXT STEP   MINUTES SHORT
    dock       1-100 full  machines 1500

    LIMIT          USED  AVAILABLE
    machines        300        300
    harbor budget   300       5000

    """
}

test "a final that's too large for one night waits for the upgrades of later reviews" {
  night = `
    {"machine_minutes": 1000, "show_budget_minutes": {"harbor": 5000}, "head_starts": true,
     "shots": {
       "dock": {"show": "harbor", "artist": "Ana", "due": "2027-01-11",
         "wants": {"frames": "1-150", "quality": "full"}, "minutes_per_frame": {"full": 10},
         "is_final": true},
       "pier": {"show": "harbor", "artist": "Bo", "due": "2027-03-01",
         "wants": {"frames": "1-99", "quality": "full"},
         "minutes_per_frame": {"draft": 1, "full": 10},
         "accepts": [{"frames": "1-10", "quality": "draft"}]},
       "quay": {"show": "harbor", "artist": "Cy", "due": "2027-03-01",
         "wants": {"frames": "1-99", "quality": "full"},
         "minutes_per_frame": {"draft": 1, "full": 10},
         "accepts": [{"frames": "1-10", "quality": "draft"}]}}}
    `
  expect reported(night).tables() == """
    3 shots: 1 as wanted, 1 reduced, 1 left out.
    Warning: 1 final delivery is left out.

    SHOT  ARTIST  DUE         FRAMES  QUALITY  MINUTES  OUTCOME
    dock  Ana     2027-01-11  -       -              0  final, left out
    pier  Bo      2027-03-01  1-99    full         990  as wanted
    quay  Cy      2027-03-01  1-10    draft         10  reduced

    HELD BACK  NEXT STEP   MINUTES SHORT
    dock       1-150 full  machines 1500
    quay       1-99 full   machines 980

    LIMIT          USED  AVAILABLE
    machines       1000       1000
    harbor budget  1000       5000

    """
}
