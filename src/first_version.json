{"rules":{"target_strokes":300,"check_every_strokes":200,"max_leak_ml_per_minute":5},"designs":[{"name":"Leather","survivors_needed":2,"specimens":[{"label":"L1","state":"on_rig","rig":"north","wear":{"confirmed":100,"unconfirmed":0,"session":"7f3a","seen":100,"ordered":200},"sound_at":0},{"label":"L2","state":"waiting","wear":{"confirmed":0,"unconfirmed":0,"seen":0,"ordered":0},"sound_at":0},{"label":"L3","state":"waiting","wear":{"confirmed":0,"unconfirmed":0,"seen":0,"ordered":0},"sound_at":0}]},{"name":"Nitrile","survivors_needed":2,"specimens":[{"label":"N1","state":"on_rig","rig":"south","wear":{"confirmed":100,"unconfirmed":0,"session":"7f3a","seen":100,"ordered":200},"sound_at":0},{"label":"N2","state":"waiting","wear":{"confirmed":0,"unconfirmed":0,"seen":0,"ordered":0},"sound_at":0},{"label":"N3","state":"waiting","wear":{"confirmed":0,"unconfirmed":0,"seen":0,"ordered":0},"sound_at":0}]}],"miscounted":{}}
