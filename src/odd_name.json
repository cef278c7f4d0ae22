{"rules": {"target_strokes": 300, "check_every_strokes": 100, "max_leak_ml_per_minute": 5}, "designs": [{"name": "Leather\nA", "survivors_needed": 1, "specimens": [{"label": "L1", "state": "on_rig", "rig": "north", "wear": {"confirmed": 50, "unconfirmed": 0, "session": "b", "seen": 50, "ordered": 100}, "sound_at": 0, "sound_at_most": 0, "fault_count": 0}]}], "miscounted": {}}
