# seal-trial

Pumps hand pump seals on several rigs at once, until each one leaks or reaches a target number of strokes. A design's trial ends as soon as it has enough survivors or can't get them, and its rigs move on to other designs.

    seal-trial run FOLDER       # starts or resumes the trial in FOLDER/plan.json, and prints the report
    seal-trial report FOLDER    # prints the results so far, even while it's running

`run` logs what happens on standard error, including which specimen to fit in which rig. After Ctrl-C or a power cut, run it again. It exits with 0 when every design has its verdict, 3 if the deadline came first, 2 for a mistake in the plan, and 1 for any other failure.

## Try it
This takes a few seconds, on pretend rigs. Remove demo/saved to start again.

    stet build
    python3 demo/rigs.py &
    tmp/main run demo
    kill $!

The report has a section like this for each design:

    Leather: failed (0 of 4 survived, 3 needed)
      L1  north  failed between 2,000 and 3,000 strokes
      L2  south  failed between 1,000 and 2,000 strokes
      ...

| Verdict | Meaning |
|-|-|
| passed | Enough specimens passed a leak check at the target. |
| failed | So many leaked within the target that the rest couldn't be enough. |
| inconclusive | It can't pass, but only because of a rig fault, the deadline, or a leak that may have come after the target. |
| undecided | Its trial is still going. |

A failure's range runs from the confirmed strokes at the last check that it passed, to the most that it can have had when the leak was found.

## The plan
[demo/plan.json](demo/plan.json) is an example.

| Field | Meaning |
|-|-|
| `target_strokes` | What a specimen has to survive |
| `check_every_strokes` | How often it's paused for a leak check |
| `max_leak_ml_per_minute` | A larger leak than this is a failure |
| `designs` | Each has a `name`, `survivors_needed`, and the labels of its `specimens` |
| `rigs` | Each has a `name` and a `url`. Add `"is_retired": true` to give up on one |
| `deadline` | When to stop, such as `2027-03-01T17:00:00Z` |
| `poll_seconds` | How often each rig is read. The default is 10 |
| `strokes_ahead` | How far a rig may pump beyond its last saved count, and so the most that a power cut can lose. The default is 100. Keep it above what a rig pumps between two polls |

The first four are fixed once the trial has begun. To change the others, edit the plan and restart the worker. [RIGS.md](RIGS.md) says what a rig's controller has to do, and all that follows assumes that it does so.

## What's proved
- A specimen is marked as failed only by a leak over the limit, measured at its present count, on a rig that reports no fault. Neither a reported fault nor retiring a rig adds to any design's failures.
- A specimen survives only by passing a check with at least the target in confirmed strokes. Strokes are confirmed only if they were ordered, and read in the same counter session, so a reset confirms none.
- At each reading, a specimen's real strokes stay between its confirmed count and its upper bound, wherever a reset caught the pump.
- A design passes exactly when it has enough survivors. Before the deadline, it's dropped exactly when its survivors and remaining specimens are too few. It's called failed only if its leaks alone would leave too few, whatever the faults or the deadline.
- No reading from a rig changes a design that has passed or been dropped.
- A healthy rig is told to stand idle only if no undecided design has a specimen waiting. The design that's chosen for it is one of those that it has had least often.

## What's only tested
That trials reach an end, that a due check is acted on, that the printed ranges hold each seal's real failure, and that a rig leaves a decided design at once. So is all that touches the outside: the plan, the calls to rigs, saving before each order, the deadline, signals and the report's wording. The tests compare results with fake rigs that know each seal's real life, under power cuts, kills, disk failures, and lost or late calls. It hasn't been run on real rigs.

At run time, it checks the plan, the saved trial's layout, and that each counter neither runs backward nor passes its order.
