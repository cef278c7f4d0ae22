{
  "target_strokes": 3000,
  "check_every_strokes": 1000,
  "max_leak_ml_per_minute": 5,
  "deadline": "2099-01-01T00:00:00Z",
  "poll_seconds": 0.05,
  "rigs": [
    { "name": "north", "url": "http://127.0.0.1:8470/north" },
    { "name": "south", "url": "http://127.0.0.1:8470/south" },
    { "name": "east", "url": "http://127.0.0.1:8470/east" }
  ],
  "designs": [
    { "name": "Leather", "survivors_needed": 3, "specimens": ["L1", "L2", "L3", "L4"] },
    { "name": "Nitrile", "survivors_needed": 3, "specimens": ["N1", "N2", "N3", "N4"] },
    { "name": "Polyurethane", "survivors_needed": 3, "specimens": ["P1", "P2", "P3", "P4"] }
  ]
}
