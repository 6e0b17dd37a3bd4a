// Whole nights with finished work.
import json
import ./helpers { reported }

test "entries may overlap, come in any order, be too rough or go beyond what's wanted" {
  night = `
    {"machine_minutes": 100, "show_budget_minutes": {"harbor": 1000},
     "shots": {
       "dock": {"show": "harbor", "artist": "Ana", "due": "2027-01-11",
         "wants": {"frames": "1-14", "quality": "preview"},
         "minutes_per_frame": {"draft": 1, "preview": 3, "full": 9},
         "done": [{"frames": "8-12x2", "quality": "preview"}, {"frames": "2-4", "quality": "full"},
         {"frames": "1-14", "quality": "draft"}, {"frames": "4-12x4", "quality": "preview"},
         {"frames": "15-30", "quality": "full"}]},
       "pier": {"show": "harbor", "artist": "Bo", "due": "2027-01-11",
         "wants": {"frames": "1-5", "quality": "draft"},
         "minutes_per_frame": {"draft": 2, "full": 9},
         "done": [{"frames": "1-5", "quality": "draft"}]},
       "quay": {"show": "harbor", "artist": "Cy", "due": "2027-01-11",
         "wants": {"frames": "1-5", "quality": "full"}, "minutes_per_frame": {"full": 4},
         "done": [{"frames": "1-5", "quality": "preview"}]}}}
    `
  expect reported(night).tables() == """
    3 shots: 3 as wanted, 0 reduced, 0 left out.

    SHOT  ARTIST  DUE         FRAMES  QUALITY  MINUTES  OUTCOME
    dock  Ana     2027-01-11  1-14    preview       24  as wanted
    pier  Bo      2027-01-11  1-5     draft          0  as wanted
    quay  Cy      2027-01-11  1-5     full          20  as wanted

    REUSING  DONE  TO RENDER
    dock        6  1,5-7,9-13x2,14
    pier        5  -

    LIMIT          USED  AVAILABLE
    machines         44        100
    harbor budget    44       1000

    """
}

test "a final is charged, and is short, by just the frames that it lacks" {
  night = `
    {"machine_minutes": 500, "license_hours": {"arnold": 2},
    "show_budget_minutes": {"harbor": 1000},
     "shots": {
       "dock": {"show": "harbor", "artist": "Ana", "due": "2027-01-11",
         "wants": {"frames": "1-10000", "quality": "full"}, "minutes_per_frame": {"full": 30},
         "is_final": true, "licenses": ["arnold"], "done": [{"frames": "1-39", "quality": "full"},
         {"frames": "41-9999", "quality": "full"}]},
       "pier": {"show": "harbor", "artist": "Bo", "due": "2027-01-11",
         "wants": {"frames": "1-20", "quality": "full"},
         "minutes_per_frame": {"draft": 1, "full": 25}, "is_final": true, "licenses": ["arnold"],
         "done": [{"frames": "1-17", "quality": "full"}, {"frames": "1-20", "quality": "draft"}]}}}
    `
  expect reported(night).tables() == """
    2 shots: 1 as wanted, 0 reduced, 1 left out.
    Warning: 1 final delivery is left out.

    SHOT  ARTIST  DUE         FRAMES   QUALITY  MINUTES  OUTCOME
    dock  Ana     2027-01-11  1-10000  full          60  final, as wanted
    pier  Bo      2027-01-11  -        -              0  final, left out

    REUSING  DONE  TO RENDER
    dock     9998  40,10000

    HELD BACK  NEXT STEP  MINUTES SHORT
    pier       1-20 full  arnold license 15

    LIMIT           USED  AVAILABLE
    machines          60        500
    arnold license    60        120
    harbor budget     60       1000

    """
}

test "a saved simulation isn't listed, and one that's needed finer runs in full" {
  night = `
    {"machine_minutes": 230, "show_budget_minutes": {"harbor": 1000},
     "simulations": {
       "ocean": {"show": "harbor", "minutes": {"draft": 60, "full": 300}, "done": "full"},
       "foam": {"show": "harbor", "minutes": {"draft": 30, "full": 180}, "needs": ["ocean"],
         "done": "draft"},
       "spray": {"show": "harbor", "minutes": {"draft": 20, "full": 90}, "needs": ["foam"],
         "done": "draft"}},
     "shots": {
       "dock": {"show": "harbor", "artist": "Ana", "due": "2027-01-11",
         "wants": {"frames": "1-10", "quality": "full"},
         "minutes_per_frame": {"draft": 1, "full": 4},
         "accepts": [{"frames": "1-10", "quality": "draft"}], "needs": ["foam"],
         "done": [{"frames": "1-10x3", "quality": "draft"}]},
       "pier": {"show": "harbor", "artist": "Bo", "due": "2027-01-11",
         "wants": {"frames": "1-10", "quality": "draft"},
         "minutes_per_frame": {"draft": 1, "full": 4}, "needs": ["spray"],
         "done": [{"frames": "1-5", "quality": "draft"}]}}}
    `
  expect reported(night).tables() == """
    2 shots: 2 as wanted, 0 reduced, 0 left out.

    SHOT  ARTIST  DUE         FRAMES  QUALITY  MINUTES  OUTCOME
    dock  Ana     2027-01-11  1-10    full          40  as wanted
    pier  Bo      2027-01-11  1-10    draft          5  as wanted

    REUSING  DONE  TO RENDER
    pier        5  6-10

    SIMULATION  QUALITY  MINUTES  CHARGED TO
    foam        full         180  harbor

    LIMIT          USED  AVAILABLE
    machines        225        230
    harbor budget   225       1000

    """
}

test "an artist whose shot is all done still has nothing" {
  night = `
    {"machine_minutes": 25, "show_budget_minutes": {"harbor": 1000},
     "shots": {
       "dock": {"show": "harbor", "artist": "Ana", "due": "2027-01-10",
         "wants": {"frames": "1-10", "quality": "full"}, "minutes_per_frame": {"full": 2},
         "done": [{"frames": "1-10", "quality": "full"}]},
       "mast": {"show": "harbor", "artist": "Bo", "due": "2027-01-10",
         "wants": {"frames": "1-3", "quality": "full"}, "minutes_per_frame": {"full": 2},
         "done": [{"frames": "1", "quality": "full"}]},
       "pier": {"show": "harbor", "artist": "Ana", "due": "2027-01-11",
         "wants": {"frames": "1-10", "quality": "full"}, "minutes_per_frame": {"full": 2}},
       "quay": {"show": "harbor", "artist": "Bo", "due": "2027-01-11",
         "wants": {"frames": "1-5", "quality": "full"}, "minutes_per_frame": {"full": 2}}}}
    `
  expect reported(night).tables() == """
    4 shots: 3 as wanted, 0 reduced, 1 left out.

    SHOT  ARTIST  DUE         FRAMES  QUALITY  MINUTES  OUTCOME
    dock  Ana     2027-01-10  1-10    full           0  as wanted
    mast  Bo      2027-01-10  1-3     full           4  as wanted
    pier  Ana     2027-01-11  1-10    full          20  as wanted
    quay  Bo      2027-01-11  -       -              0  left out

    REUSING  DONE  TO RENDER
    dock       10  -
    mast        1  2,3

    HELD BACK  NEXT STEP  MINUTES SHORT
    quay       1-5 full   machines 9

    LIMIT          USED  AVAILABLE
    machines         24         25
    harbor budget    24       1000

    """
}

test "stale work is warned of and done again, even if its simulations run tonight" {
  night = `
    {"machine_minutes": 200, "show_budget_minutes": {"harbor": 1000},
     "simulations": {
       "ocean": {"show": "harbor", "minutes": {"draft": 60, "full": 300}},
       "foam": {"show": "harbor", "minutes": {"draft": 30, "full": 180}, "needs": ["ocean"],
         "done": "full"},
       "spray": {"show": "harbor", "minutes": {"draft": 20, "full": 90}, "needs": ["foam"],
         "done": "draft"},
       "wind": {"show": "harbor", "minutes": {"draft": 5, "full": 50}, "done": "draft"}},
     "shots": {
       "pier": {"show": "harbor", "artist": "Bo", "due": "2027-01-11",
         "wants": {"frames": "1-10", "quality": "draft"},
         "minutes_per_frame": {"draft": 1, "full": 4}, "needs": ["wind"],
         "done": [{"frames": "1-4", "quality": "full"}, {"frames": "8-10", "quality": "draft"}]},
       "dock": {"show": "harbor", "artist": "Ana", "due": "2027-01-11",
         "wants": {"frames": "1-10", "quality": "draft"},
         "minutes_per_frame": {"draft": 1, "full": 4}, "needs": ["spray"],
         "done": [{"frames": "1-10", "quality": "draft"}]},
       "quay": {"show": "harbor", "artist": "Cy", "due": "2027-01-11",
         "wants": {"frames": "1-100", "quality": "full"}, "minutes_per_frame": {"full": 4},
         "is_final": true}}}
    `
  expect reported(night).tables() == """
    3 shots: 2 as wanted, 0 reduced, 1 left out.
    Warning: 1 final delivery is left out.
    Warning: simulation foam has stale work.
    Warning: simulation spray has stale work.
    Warning: shot dock has stale work.
    Warning: shot pier has stale work.

    SHOT  ARTIST  DUE         FRAMES  QUALITY  MINUTES  OUTCOME
    dock  Ana     2027-01-11  1-10    draft         10  as wanted
    pier  Bo      2027-01-11  1-10    draft          7  as wanted
    quay  Cy      2027-01-11  -       -              0  final, left out

    REUSING  DONE  TO RENDER
    pier        3  1-7

    HELD BACK  NEXT STEP   MINUTES SHORT
    quay       1-100 full  machines 327

    SIMULATION  QUALITY  MINUTES  CHARGED TO
    ocean       draft         60  harbor
    foam        draft         30  harbor
    spray       draft         20  harbor

    LIMIT          USED  AVAILABLE
    machines        127        200
    harbor budget   127       1000

    """
}

test "the JSON gives the frames to render, and ends with the stale work" {
  night = `
    {"machine_minutes": 20, "show_budget_minutes": {"harbor": 1000},
     "simulations": {
       "ocean": {"show": "harbor", "minutes": {"draft": 6, "full": 30}, "done": "draft"},
       "foam": {"show": "harbor", "minutes": {"draft": 3, "full": 18}, "needs": ["ocean"],
         "done": "full"}},
     "shots": {
       "dock": {"show": "harbor", "artist": "Ana", "due": "2027-01-11",
         "wants": {"frames": "1-12", "quality": "full"},
         "minutes_per_frame": {"draft": 3, "preview": 4, "full": 10},
         "accepts": [{"frames": "1-12x3", "quality": "draft"},
         {"frames": "1-12x2", "quality": "preview"}],
         "done": [{"frames": "1-9x2", "quality": "preview"}]},
       "pier": {"show": "harbor", "artist": "Bo", "due": "2027-01-11",
         "wants": {"frames": "1-2", "quality": "draft"}, "minutes_per_frame": {"full": 5},
         "done": [{"frames": "1-2", "quality": "full"}]},
       "quay": {"show": "harbor", "artist": "Cy", "due": "2027-01-11",
         "wants": {"frames": "1-2", "quality": "draft"},
         "minutes_per_frame": {"draft": 1, "full": 5}, "needs": ["foam"],
         "done": [{"frames": "1-2", "quality": "draft"}]}}}
    `
  expect json.encode(reported(night))
    == `{"shots":[{"name":"dock","artist":"Ana","due":"2027-01-11","is_final":false,`
      + `"outcome":"reduced","granted":{"frames":"1-11x2","quality":"preview"},"minutes":4,`
      + `"to_render":["11"],"next_step":{"version":{"frames":"1-12","quality":"full"},`
      + `"short_of":[{"limit":"machine","minutes":105}]}},{"name":"pier","artist":"Bo",`
      + `"due":"2027-01-11","is_final":false,"outcome":"as_wanted","granted":{"frames":"1-2",`
      + `"quality":"draft"},"minutes":0,"to_render":[]},{"name":"quay","artist":"Cy",`
      + `"due":"2027-01-11","is_final":false,"outcome":"as_wanted","granted":{"frames":"1-2",`
      + `"quality":"draft"},"minutes":2}],"simulations":[{"name":"foam","quality":"draft",`
      + `"minutes":3,"show":"harbor"}],"limits":[{"limit":"machine","used":9,"available":20},`
      + `{"limit":{"budget":"harbor"},"used":9,"available":1000}],"stale_simulations":["foam"],`
      + `"stale_shots":["quay"]}`
}

test "a version with nothing to render still holds its shot to its quality" {
  night = `
    {"machine_minutes": 300, "show_budget_minutes": {"harbor": 5000},
     "shots": {
       "dock": {"show": "harbor", "artist": "Ana", "due": "2027-01-11",
         "wants": {"frames": "1-100", "quality": "full"},
         "minutes_per_frame": {"preview": 2, "full": 20},
         "accepts": [{"frames": "1-100", "quality": "preview"},
           {"frames": "1-100x4", "quality": "full"}],
         "done": [{"frames": "1-100x4", "quality": "full"}]}}}
    `
  expect reported(night).tables() == """
    1 shot: 0 as wanted, 1 reduced, 0 left out.

    SHOT  ARTIST  DUE         FRAMES  QUALITY  MINUTES  OUTCOME
    dock  Ana     2027-01-11  1-97x4  full           0  reduced

    REUSING  DONE  TO RENDER
    dock       25  -

    HELD BACK  NEXT STEP   MINUTES SHORT
    dock       1-100 full  machines 1200

    LIMIT          USED  AVAILABLE
    machines          0        300
    harbor budget     0       5000

    """
}
