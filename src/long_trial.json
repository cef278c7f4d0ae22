{"rules": {"target_strokes": 200000, "check_every_strokes": 20000, "max_leak_ml_per_minute": 5}, "designs": [{"name": "Leather", "survivors_needed": 2, "specimens": [{"label": "L1", "state": "leaked", "rig": "north", "wear": {"confirmed": 140000, "unconfirmed": 500, "session": "l1", "seen": 70000, "ordered": 70000}, "sound_at": 120000, "sound_at_most": 120500, "fault_count": 0, "is_taken_out": false, "has_place": true, "replaces": null}, {"label": "L2", "state": "rig_fault", "rig": "south", "wear": {"confirmed": 73412, "unconfirmed": 0, "session": "l2", "seen": 73412, "ordered": 73512}, "sound_at": 60000, "sound_at_most": 60000, "fault_count": 0, "is_taken_out": false, "has_place": false, "replaces": null}, {"label": "L3", "state": "on_rig", "rig": "south", "wear": {"confirmed": 66500, "unconfirmed": 0, "session": "l3", "seen": 66500, "ordered": 66600}, "sound_at": 60000, "sound_at_most": 60000, "fault_count": 0, "is_taken_out": false, "has_place": true, "replaces": null}, {"label": "S1", "state": "on_rig", "rig": "north", "wear": {"confirmed": 499, "unconfirmed": 0, "session": "s1", "seen": 499, "ordered": 599}, "sound_at": 0, "sound_at_most": 0, "fault_count": 0, "is_taken_out": false, "has_place": true, "replaces": "L2"}, {"label": "S2", "state": "unused", "rig": null, "wear": {"confirmed": 0, "unconfirmed": 0, "session": null, "seen": 0, "ordered": 0}, "sound_at": 0, "sound_at_most": 0, "fault_count": null, "is_taken_out": false, "has_place": false, "replaces": null}]}], "miscounted": {}}
