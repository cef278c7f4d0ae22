{"rules": {"target_strokes": 300, "check_every_strokes": 100, "max_leak_ml_per_minute": 5}, "designs": [{"name": "Leather", "survivors_needed": 1, "specimens": [{"label": "L1", "state": "on_rig", "rig": "north", "wear": {"confirmed": 150, "unconfirmed": 0, "session": "l1", "seen": 150, "ordered": 200}, "sound_at": 100, "sound_at_most": 100, "fault_count": 0, "is_taken_out": false, "has_place": true, "replaces": null}, {"label": "S1", "state": "unused", "rig": null, "wear": {"confirmed": 0, "unconfirmed": 0, "session": null, "seen": 0, "ordered": 0}, "sound_at": 0, "sound_at_most": 0, "fault_count": null, "is_taken_out": false, "has_place": false, "replaces": null}]}, {"name": "Nitrile", "survivors_needed": 1, "specimens": [{"label": "N1", "state": "rig_fault", "rig": "south", "wear": {"confirmed": 50, "unconfirmed": 0, "session": "n1", "seen": 50, "ordered": 100}, "sound_at": 0, "sound_at_most": 0, "fault_count": 0, "is_taken_out": false, "has_place": true, "replaces": null}, {"label": "N2", "state": "on_rig", "rig": "south", "wear": {"confirmed": 20, "unconfirmed": 0, "session": "n2", "seen": 20, "ordered": 100}, "sound_at": 0, "sound_at_most": 0, "fault_count": 0, "is_taken_out": false, "has_place": true, "replaces": null}]}, {"name": "Rubber", "survivors_needed": 1, "specimens": [{"label": "R1", "state": "rig_fault", "rig": "north", "wear": {"confirmed": 150, "unconfirmed": 0, "session": "r1", "seen": 150, "ordered": 200}, "sound_at": 100, "sound_at_most": 100, "fault_count": 0, "is_taken_out": false, "has_place": true, "replaces": null}]}], "miscounted": {}}
