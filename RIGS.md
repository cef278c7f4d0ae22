# What a rig's controller has to do
Each rig answers these HTTP calls below its `url`, with JSON bodies. There's no sign-in, so keep the rigs on a private network. [demo/rigs.py](demo/rigs.py) is a small example.

## GET /status

    {"rig": "north", "session": "7f3a", "strokes": 1000, "is_pumping": false, "specimen": "L1",
     "check": {"strokes": 1000, "leak_ml_per_minute": 2}, "fault": null, "fault_count": 0}

| Field | Meaning |
|-|-|
| `rig` | Its name in the plan |
| `session` | Random text that's never used again. A new session begins whenever the counter is reset: at power-up, and when a specimen is fitted. It begins with the pump stopped |
| `strokes` | The strokes made in this session, up to 4,294,967,295 |
| `specimen` | The label of the specimen that's fitted, or null |
| `check` | This session's latest finished leak check and the count at which it was made, or null. The leak is a whole number |
| `fault` | What's wrong with the rig itself, or null. A fault stops the pump, and is reported until a person clears it, which begins a new session. A power cut isn't a fault |
| `fault_count` | How many faults the rig has ever had, kept through power cuts. It shows a fault that was cleared while the worker wasn't reading the rig. It's required. A status where it's left out or null is no status: nothing in it is counted, and the rig is treated as silent until it gives the count |

## Orders
The rig answers at once with any 2xx status, and then does the work. It refuses an order for another session with 409. The worker repeats its order at every poll, so a repeat mustn't restart work that's under way.

| Call | Body | What the rig does |
|-|-|-|
| POST /fit | `session`, `specimen` | Unless that specimen is already fitted, it stops, and waits for a person to fit it and confirm that |
| POST /pump | `session`, `stop_at` | Pumps until `strokes` is `stop_at`, and never beyond |
| POST /check | `session` | Measures the leak with the pump at rest |
| POST /stop | none | Stops the pump, and keeps its session and count |

A /stop, or a /fit for another specimen, withdraws a fitting that's still waiting for a person. That may leave the rig empty, and it then refuses a /pump or /check that arrives late, with 409.
