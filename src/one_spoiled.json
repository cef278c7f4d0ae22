{"rules": {"target_strokes": 3000, "check_every_strokes": 260, "max_leak_ml_per_minute": 5}, "designs": [{"name": "Leather", "survivors_needed": 2, "specimens": [{"label": "L1", "state": "spoiled", "rig": "north", "wear": {"confirmed": 624, "unconfirmed": 0, "session": "l1", "seen": 624, "ordered": 724}, "sound_at": 520, "sound_at_most": 520, "fault_count": 0, "is_taken_out": false, "has_place": false, "replaces": null}, {"label": "L2", "state": "on_rig", "rig": "south", "wear": {"confirmed": 1290, "unconfirmed": 0, "session": "l2", "seen": 1290, "ordered": 1300}, "sound_at": 1040, "sound_at_most": 1040, "fault_count": 0, "is_taken_out": false, "has_place": true, "replaces": null}, {"label": "S1", "state": "waiting", "rig": null, "wear": {"confirmed": 0, "unconfirmed": 0, "session": null, "seen": 0, "ordered": 0}, "sound_at": 0, "sound_at_most": 0, "fault_count": null, "is_taken_out": false, "has_place": true, "replaces": "L1"}]}], "miscounted": {}}
