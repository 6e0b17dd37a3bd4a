{
  "machine_minutes": 5200,
  "license_hours": {"arnold": 70, "houdini": 7.5},
  "show_budget_minutes": {"harbor": 4000, "meadow": 2000},
  "simulations": {
    "ocean": {"show": "harbor", "minutes": {"draft": 60, "full": 300}, "licenses": ["houdini"]},
    "foam": {
      "show": "harbor", "minutes": {"draft": 30, "full": 180}, "licenses": ["houdini"],
      "needs": ["ocean"]
    }
  },
  "shots": {
    "harbor_010": {
      "show": "harbor", "artist": "Ana", "due": "2027-01-09", "is_final": true,
      "wants": {"frames": "1001-1072", "quality": "full"},
      "minutes_per_frame": {"full": 25}, "licenses": ["arnold"], "needs": ["ocean"]
    },
    "harbor_020": {
      "show": "harbor", "artist": "Bo", "due": "2027-01-09",
      "wants": {"frames": "1001-1096", "quality": "full"},
      "accepts": [
        {"frames": "1001-1096x4", "quality": "draft"},
        {"frames": "1001-1096", "quality": "draft"}
      ],
      "minutes_per_frame": {"draft": 3, "full": 12}, "licenses": ["arnold"], "needs": ["foam"]
    },
    "meadow_110": {
      "show": "meadow", "artist": "Cy", "due": "2027-01-09",
      "wants": {"frames": "1001-1120", "quality": "preview"},
      "accepts": [{"frames": "1001-1120x2", "quality": "draft"}],
      "minutes_per_frame": {"draft": 2, "preview": 8}, "licenses": ["arnold"]
    },
    "meadow_120": {
      "show": "meadow", "artist": "Di", "due": "2027-01-12",
      "wants": {"frames": "1001-1200", "quality": "full"},
      "accepts": [
        {"frames": "1001-1200x24", "quality": "preview"},
        {"frames": "1001-1200x2", "quality": "preview"}
      ],
      "minutes_per_frame": {"preview": 6, "full": 20}, "licenses": ["arnold"]
    }
  }
}
