// Whole nights whose simulations cost the same at several qualities.
import ./helpers { reported }

test "a simulation that's paid for in full is run in full, and serves a head start" {
  night = `
    {"machine_minutes": 900, "show_budget_minutes": {"harbor": 5000}, "head_starts": true,
     "simulations": {
       "ocean": {"show": "harbor", "minutes": {"full": 500}}},
     "shots": {
       "dock": {"show": "harbor", "artist": "Ana", "due": "2027-01-11",
         "wants": {"frames": "1-50", "quality": "full"},
         "minutes_per_frame": {"draft": 1, "full": 10},
         "accepts": [{"frames": "1-50", "quality": "draft"}], "needs": ["ocean"]}}}
    `
  expect reported(night).tables() == """
    1 shot: 0 as wanted, 1 reduced, 0 left out.

    SHOT  ARTIST  DUE         FRAMES  QUALITY  MINUTES  OUTCOME
    dock  Ana     2027-01-11  1-50    draft         50  reduced

    HEAD START  QUALITY  MINUTES  FRAMES
    dock        full         350  1-35

    HELD BACK  NEXT STEP  MINUTES SHORT
    dock       1-50 full  machines 100

    SIMULATION  QUALITY  MINUTES  CHARGED TO
    ocean       full         500  harbor

    LIMIT          USED  AVAILABLE
    machines        900        900
    harbor budget   900       5000

    """
}

test "a simulation is run as finely as its estimate and those that it needs allow" {
  night = `
    {"machine_minutes": 500, "show_budget_minutes": {"harbor": 5000},
     "simulations": {
       "ocean": {"show": "harbor", "minutes": {"preview": 20, "full": 60}},
       "foam": {"show": "harbor", "minutes": {"full": 30}, "needs": ["ocean"]},
       "spray": {"show": "harbor", "minutes": {"draft": 5, "full": 40}, "needs": ["foam"]}},
     "shots": {
       "dock": {"show": "harbor", "artist": "Ana", "due": "2027-01-11",
         "wants": {"frames": "1-10", "quality": "draft"}, "minutes_per_frame": {"draft": 1},
         "needs": ["spray"]}}}
    `
  expect reported(night).tables() == """
    1 shot: 1 as wanted, 0 reduced, 0 left out.

    SHOT  ARTIST  DUE         FRAMES  QUALITY  MINUTES  OUTCOME
    dock  Ana     2027-01-11  1-10    draft         10  as wanted

    SIMULATION  QUALITY  MINUTES  CHARGED TO
    ocean       preview       20  harbor
    foam        preview       30  harbor
    spray       draft          5  harbor

    LIMIT          USED  AVAILABLE
    machines         65        500
    harbor budget    65       5000

    """
}

test "a simulation is run in full once a head start has raised the one that it needs" {
  night = `
    {"machine_minutes": 125, "show_budget_minutes": {"harbor": 5000}, "head_starts": true,
     "simulations": {
       "foam": {"show": "harbor", "minutes": {"full": 30}, "needs": ["ocean"]},
       "ocean": {"show": "harbor", "minutes": {"draft": 20, "full": 50}}},
     "shots": {
       "dock": {"show": "harbor", "artist": "Ana", "due": "2027-01-11",
         "wants": {"frames": "1-10", "quality": "draft"}, "minutes_per_frame": {"draft": 1},
         "needs": ["foam"]},
       "pier": {"show": "harbor", "artist": "Bo", "due": "2027-01-11",
         "wants": {"frames": "1-20", "quality": "full"}, "minutes_per_frame": {"full": 10},
         "needs": ["ocean"]}}}
    `
  expect reported(night).tables() == """
    2 shots: 1 as wanted, 0 reduced, 1 left out.

    SHOT  ARTIST  DUE         FRAMES  QUALITY  MINUTES  OUTCOME
    dock  Ana     2027-01-11  1-10    draft         10  as wanted
    pier  Bo      2027-01-11  -       -              0  left out

    HEAD START  QUALITY  MINUTES  FRAMES
    pier        full          30  1-3

    HELD BACK  NEXT STEP  MINUTES SHORT
    pier       1-20 full  machines 165

    SIMULATION  QUALITY  MINUTES  CHARGED TO
    ocean       full          50  harbor
    foam        full          30  harbor

    LIMIT          USED  AVAILABLE
    machines        120        125
    harbor budget   120       5000

    """
}
