{
  "machine_minutes": 130,
  "show_budget_minutes": {"harbor": 1000},
  "head_starts": true,
  "simulations": {
    "ocean": {"show": "harbor", "minutes": {"draft": 20, "full": 50}}
  },
  "shots": {
    "dock": {
      "show": "harbor", "artist": "Ana", "due": "2027-01-11", "is_final": true,
      "wants": {"frames": "1-4", "quality": "full"},
      "minutes_per_frame": {"full": 10}, "needs": ["ocean"]
    },
    "pier": {
      "show": "harbor", "artist": "Bo", "due": "2027-01-12",
      "wants": {"frames": "1-12", "quality": "full"},
      "accepts": [{"frames": "1-11x2", "quality": "draft"}],
      "minutes_per_frame": {"draft": 1, "full": 10}, "needs": ["ocean"]
    }
  }
}
