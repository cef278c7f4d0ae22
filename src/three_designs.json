{"rules": {"target_strokes": 300, "check_every_strokes": 100, "max_leak_ml_per_minute": 5}, "designs": [{"name": "Leather", "survivors_needed": 1, "specimens": [{"label": "L1", "state": "leaked", "rig": "north", "wear": {"confirmed": 200, "unconfirmed": 0, "session": "l1", "seen": 200, "ordered": 200}, "sound_at": 100, "sound_at_most": 100, "fault_count": 0, "is_taken_out": false}, {"label": "L2", "state": "rig_fault", "rig": "south", "wear": {"confirmed": 50, "unconfirmed": 0, "session": "l2", "seen": 50, "ordered": 100}, "sound_at": 0, "sound_at_most": 0, "fault_count": 0, "is_taken_out": false}, {"label": "L3", "state": "waiting", "rig": null, "wear": {"confirmed": 0, "unconfirmed": 0, "session": null, "seen": 0, "ordered": 0}, "sound_at": 0, "sound_at_most": 0, "fault_count": null, "is_taken_out": false}]}, {"name": "Nitrile", "survivors_needed": 2, "specimens": [{"label": "N1", "state": "rig_fault", "rig": "south", "wear": {"confirmed": 150, "unconfirmed": 0, "session": "n1", "seen": 150, "ordered": 200}, "sound_at": 100, "sound_at_most": 100, "fault_count": 0, "is_taken_out": false}, {"label": "N2", "state": "on_rig", "rig": "north", "wear": {"confirmed": 50, "unconfirmed": 0, "session": "n2", "seen": 50, "ordered": 100}, "sound_at": 0, "sound_at_most": 0, "fault_count": 0, "is_taken_out": false}]}, {"name": "Rubber", "survivors_needed": 2, "specimens": [{"label": "R1", "state": "on_rig", "rig": "north", "wear": {"confirmed": 0, "unconfirmed": 0, "session": null, "seen": 0, "ordered": 0}, "sound_at": 0, "sound_at_most": 0, "fault_count": null, "is_taken_out": false}, {"label": "R2", "state": "waiting", "rig": null, "wear": {"confirmed": 0, "unconfirmed": 0, "session": null, "seen": 0, "ordered": 0}, "sound_at": 0, "sound_at_most": 0, "fault_count": null, "is_taken_out": false}]}], "miscounted": {}}
