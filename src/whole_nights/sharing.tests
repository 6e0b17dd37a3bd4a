// Whole nights with no finished work and no head starts.
import ./helpers { reported }

test "a show that pays for a shared simulation has had the larger share, so it's upgraded last" {
  night = `
    {"machine_minutes": 200, "show_budget_minutes": {"harbor": 1000, "meadow": 500},
     "simulations": {
       "ocean": {"show": "harbor", "minutes": {"draft": 20, "full": 50}}},
     "shots": {
       "dock": {"show": "harbor", "artist": "Ana", "due": "2027-01-11",
         "wants": {"frames": "1-10", "quality": "full"},
         "minutes_per_frame": {"draft": 1, "full": 10}, "needs": ["ocean"],
         "accepts": [{"frames": "1-10", "quality": "draft"}]},
       "field": {"show": "meadow", "artist": "Bo", "due": "2027-01-11",
         "wants": {"frames": "1-10", "quality": "full"},
         "minutes_per_frame": {"draft": 1, "full": 10}, "needs": ["ocean"],
         "accepts": [{"frames": "1-10", "quality": "draft"}]}}}
    `
  expect reported(night).tables() == """
    2 shots: 1 as wanted, 1 reduced, 0 left out.

    SHOT   ARTIST  DUE         FRAMES  QUALITY  MINUTES  OUTCOME
    dock   Ana     2027-01-11  1-10    draft         10  reduced
    field  Bo      2027-01-11  1-10    full         100  as wanted

    HELD BACK  NEXT STEP  MINUTES SHORT
    dock       1-10 full  machines 50

    SIMULATION  QUALITY  MINUTES  CHARGED TO
    ocean       full          50  harbor

    LIMIT          USED  AVAILABLE
    machines        160        200
    harbor budget    60       1000
    meadow budget   100        500

    """
}

test "a final that's one license minute short is left out, whatever it accepts" {
  night = `
    {"machine_minutes": 500, "show_budget_minutes": {"harbor": 5000},
     "license_hours": {"arnold": 1.66},
     "shots": {
       "dock": {"show": "harbor", "artist": "Ana", "due": "2027-01-11",
         "wants": {"frames": "1-10", "quality": "full"},
         "minutes_per_frame": {"draft": 1, "full": 10}, "is_final": true, "licenses": ["arnold"],
         "accepts": [{"frames": "1-10", "quality": "draft"}]},
       "pier": {"show": "harbor", "artist": "Bo", "due": "2027-01-11",
         "wants": {"frames": "1-10", "quality": "full"},
         "minutes_per_frame": {"draft": 1, "full": 10}, "licenses": ["arnold"],
         "accepts": [{"frames": "1-10", "quality": "draft"}]}}}
    `
  expect reported(night).tables() == """
    2 shots: 0 as wanted, 1 reduced, 1 left out.
    Warning: 1 final delivery is left out.

    SHOT  ARTIST  DUE         FRAMES  QUALITY  MINUTES  OUTCOME
    dock  Ana     2027-01-11  -       -              0  final, left out
    pier  Bo      2027-01-11  1-10    draft         10  reduced

    HELD BACK  NEXT STEP  MINUTES SHORT
    dock       1-10 full  arnold license 11
    pier       1-10 full  arnold license 1

    LIMIT           USED  AVAILABLE
    machines          10        500
    arnold license    10         99
    harbor budget     10       5000

    """
}

test "a shot that's left out is told the version with more frames, of two that cost the same" {
  night = `
    {"machine_minutes": 9, "show_budget_minutes": {"harbor": 5000},
     "shots": {
       "dock": {"show": "harbor", "artist": "Ana", "due": "2027-01-11",
         "wants": {"frames": "1-10", "quality": "full"},
         "minutes_per_frame": {"draft": 2, "full": 10},
         "accepts": [{"frames": "1", "quality": "full"}, {"frames": "1-5", "quality": "draft"}]}}}
    `
  expect reported(night).tables() == """
    1 shot: 0 as wanted, 0 reduced, 1 left out.

    SHOT  ARTIST  DUE         FRAMES  QUALITY  MINUTES  OUTCOME
    dock  Ana     2027-01-11  -       -              0  left out

    HELD BACK  NEXT STEP  MINUTES SHORT
    dock       1-5 draft  machines 1

    LIMIT          USED  AVAILABLE
    machines          0          9
    harbor budget     0       5000

    """
}
