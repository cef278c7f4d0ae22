{"rules": {"target_strokes": 2500, "check_every_strokes": 400, "max_leak_ml_per_minute": 5}, "designs": [{"name": "Nitrile 7250", "survivors_needed": 4, "specimens": [{"label": "N1234", "state": "survived", "rig": "r1250", "wear": {"confirmed": 2500, "unconfirmed": 0, "session": "n1234", "seen": 2500, "ordered": 2500}, "sound_at": 2500, "sound_at_most": 2500, "fault_count": 0, "is_taken_out": false, "has_place": true, "replaces": null}, {"label": "N1235", "state": "leaked", "rig": "r1750", "wear": {"confirmed": 2500, "unconfirmed": 0, "session": "n1235", "seen": 2500, "ordered": 2500}, "sound_at": 2400, "sound_at_most": 2400, "fault_count": 0, "is_taken_out": false, "has_place": true, "replaces": null}, {"label": "N1236", "state": "on_rig", "rig": "r1250", "wear": {"confirmed": 450, "unconfirmed": 0, "session": "n1236", "seen": 450, "ordered": 550}, "sound_at": 400, "sound_at_most": 400, "fault_count": 0, "is_taken_out": false, "has_place": true, "replaces": null}, {"label": "N1237", "state": "waiting", "rig": null, "wear": {"confirmed": 0, "unconfirmed": 0, "session": null, "seen": 0, "ordered": 0}, "sound_at": 0, "sound_at_most": 0, "fault_count": null, "is_taken_out": false, "has_place": true, "replaces": null}]}, {"name": "Rubber", "survivors_needed": 1, "specimens": [{"label": "R1", "state": "leaked", "rig": "r1750", "wear": {"confirmed": 2500, "unconfirmed": 60, "session": "r1", "seen": 1250, "ordered": 1250}, "sound_at": 2440, "sound_at_most": 2500, "fault_count": 0, "is_taken_out": false, "has_place": true, "replaces": null}]}], "miscounted": {}}
