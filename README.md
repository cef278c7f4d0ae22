# seal-trial

Pumps hand pump seals on several rigs at once, until each one leaks or reaches a target number of strokes. A design's trial ends as soon as it has enough survivors or can't get them, and its rigs move on to other designs.

    seal-trial run FOLDER                 # starts or resumes the trial in FOLDER/plan.json, and prints the report
    seal-trial report FOLDER              # prints the results so far, even while it's running
    seal-trial report FOLDER --round N    # the same, with its counts rounded

`run` logs what happens on standard error, including which specimen to fit in which rig. Ctrl-C stops the rigs and prints the results so far. After that or a power cut, run it again. It exits with 0 when every design has its verdict, 3 if the deadline came first, 2 for a mistake in the plan, and 1 for any other failure.

## Try it
This takes a few seconds, on pretend rigs. Remove demo/saved to start again.

    stet build
    python3 demo/rigs.py &
    tmp/main run demo
    kill $!

The report has a section like this for each design:

    Leather: failed (0 of 4 survived, 3 needed)
      L1  north  failed between 2,000 and 3,000 strokes
      L2  south  failed between 1,000 and 2,000 strokes
      ...

| Verdict | Meaning |
|-|-|
| passed | Enough specimens passed a leak check at the target. |
| failed | So many leaked within the target that its other places couldn't be enough. |
| inconclusive | It can't pass, but only because of a rig fault, a spoiled seal, the deadline, or a leak that may have come after the target. |
| undecided | Its trial is still going. |

A failure's range runs from the confirmed strokes at the last check that it passed, to the most that it can have had when the leak was found.

A specimen that's "to be refitted" was running until its rig showed another specimen or none. That rig is waiting for a person to put it back.

## Rounding the report
`seal-trial report FOLDER --round 1000` shows each count of strokes on a seal's line as the nearest multiple of 1,000. A half goes up, and a small count may become 0.

    Target: 200,000 strokes (counts rounded to multiples of 1,000)

    Leather: undecided (0 of 3 survived, 2 needed)
      L1  north  failed between 120,000 and 141,000 strokes
      L2  south  stopped by a rig fault: 73,000 confirmed strokes, sound at 60,000
      ...

- **A failure's range is rounded outward,** so that the failure is still within it. 1,600 to 2,400 becomes 1,000 to 3,000.
- The target, a survivor's count and the numbers in a design's heading aren't rounded.
- Verdicts and wording go by the exact counts, including "not checked" and "perhaps past the target".
- N is a whole number from 1 to 4,294,967,295. Anything else is refused with exit code 2. So is `--round` on `run`, whose report and log are always exact.

## The plan
[demo/plan.json](demo/plan.json) is an example.

| Field | Meaning |
|-|-|
| `target_strokes` | What a specimen has to survive |
| `check_every_strokes` | How often it's paused for a leak check |
| `max_leak_ml_per_minute` | A larger leak than this is a failure |
| `designs` | Each has a `name`, `survivors_needed`, and the labels of its `specimens`. It may also have [`spares` and `spoiled`](#spares-and-spoiled-seals) |
| `rigs` | Each has a `name` and a `url`. Add `"is_retired": true` to give up on one |
| `deadline` | When to stop, such as `2027-03-01T17:00:00Z` |
| `poll_seconds` | How often each rig is read. The default is 10 |
| `strokes_ahead` | How far a rig may pump beyond its last saved count, and so the most that a power cut can lose. The default is 100. Keep it above what a rig pumps between two polls |

The first four are fixed once the trial has begun, apart from `spares` and `spoiled`. To change the rest, edit the plan and restart the worker. [RIGS.md](RIGS.md) says what a rig's controller has to do, and all that follows assumes that it does so.

A rig's status has to give its `fault_count`, or a breakdown could pass for a power cut. Nothing is counted from a status without it. That rig is treated as silent, the log says so once, and the others carry on. It's used as usual once it gives the count.

A specimen stays with a silent rig until the rig answers or is retired, so one dead rig can hold up a verdict. Retiring the rig frees it: add `"is_retired": true` and restart the worker. A specimen that was never seen fitted then waits for another rig, and one that was is stopped as by a rig fault.

## Spares and spoiled seals
A design has as many places as `specimens`, and that's the 4 in "0 of 4 survived". It may have two more lists of labels:

    {"name": "Leather", "survivors_needed": 2, "specimens": ["L1", "L2"],
     "spares": ["S1", "S2"], "spoiled": ["L1"]}

- `spares` are seals kept in reserve, each with a label of its own. They add no places, so `survivors_needed` can't count on them. Once the trial has begun, you can add spares at the end, but not remove, rename or reorder them.
- `spoiled` names those of the design's specimens and spares that were damaged or mislaid in handling. Such a seal keeps its counts, frees its rig, and is neither a survivor nor a failure. **Taking it off the list doesn't undo that.** A seal that has survived, leaked or been stopped by a rig fault stays as it is, and a spoiled unused spare is skipped.

When a specimen is spoiled or stopped by a rig fault, the first unused spare takes its place at once, and the log says "S1 replaces L1". The spare starts from no strokes, waits behind the design's other specimens, and may be replaced in turn. A seal that leaked, or that the deadline stopped, is never replaced.

    Leather: undecided (0 of 2 survived, 2 needed)
      L1  north  spoiled: 150 confirmed strokes, sound at 100
      L2  north  to be fitted
      S1  -      waiting for a rig (replaces L1)
      S2  -      unused spare

Edits take effect when `run` starts, even past the deadline. Each undecided design has its seals spoiled and its empty places filled, in the report's order, before its verdict is drawn. Retired rigs then give up their specimens. Until then, `report` ignores new entries in `spoiled`, and shows a spare that the saved trial lacks as "new spare, not ready until the next run". **Such a spare can't save its design,** so restart the worker once you've added one.

With no spare left, a place stays empty until you add one. But a design that has passed or been dropped stays so. If it can't do without a seal, add the spare before or in the same edit as you spoil that seal or retire its rig.

## The saved results
The worker keeps the trial in `FOLDER/saved`, which may be a link to another disk.

- **Leave the folder in place during a run.** If it's renamed or replaced, or a link on the way to it is repointed, the worker stops the rigs and exits with 1. It saves nothing in the folder that has taken its place. Run the trial again where it now is.
- A second worker is refused, even if `saved/lock` has been deleted.
- A trial with no `saved`, or no `trial.json` in it, hasn't begun. If the results can't be read, as when their drive is away, both commands exit with 1 and give no report.
- So they do if the results are damaged, and they overwrite nothing. That includes a seal with more confirmed strokes than the target, or than its last check plus the interval, a check at more strokes than it can have had, or a count above 10^18.

## Limits
- A damaged count that fits the others can't be noticed.
- A lost or restored save makes a worn seal seem fresher, so spoil the unfinished seals that were pumped since. Avoid disks where a power cut can lose the save, such as FAT or exFAT, which memory sticks often use.
- A plan with every rig retired is refused.
- Nothing warns of a rig that takes orders but doesn't pump, and a log that nobody reads can hold up the worker.
- A running worker saves over any `trial.json` that's put in its own folder.
- On a network disk, deleting `saved/lock` may let in a worker on another machine.

## What's proved
**Each reading of a rig.** These hold for `Trial.step`, which takes in a rig's status and chooses its next order, from any state of the trial. The rules are spelled out in [evidence.stet](src/evidence.stet) and [allocation.stet](src/allocation.stet).
- A specimen is marked as failed only by a leak over the limit, measured at its present count with the pump at rest, on a rig that shows no fault. Neither a reported fault nor retiring a rig adds to any design's failures.
- A specimen survives only by passing such a check with at least the target in confirmed strokes. A check that's due is never ignored, unless the same reading shows a fault or a miscount, or doesn't show the specimen.
- Strokes are confirmed exactly when they were ordered, and then read in the same counter session from a rig that holds the specimen and shows no fault. A reset confirms none.
- A specimen that has been seen fitted is put down to a rig fault exactly when its rig shows one, miscounts it or is retired. A rig shows a fault by reporting it, or by a change in its `fault_count` since then.
- An unfinished specimen that has been seen fitted counts as taken out exactly when its rig's reading doesn't show it. It's then never described as "running", and no other is described as "to be refitted".
- A reading changes only the specimen that the rig holds and the one that it's given next, though it may also bring in spares for the held specimen's design. It never changes a design that has passed or been dropped. A rig holds at most one specimen of the undecided designs.
- An order to fit, pump or check is for that specimen. A pump order is recorded, and goes no further than `strokes_ahead`, the next check or the target. The target is in confirmed strokes, so after a reset a seal may really be pumped past the target.
- Only a healthy rig is given a specimen, and it's told to stand idle only if no undecided design has one waiting. Of the designs that do, it gets one that it has had least often.

**The real seals.** [truth.stet](src/truth.stet) supposes that a seal leaks once it's past its life, that a healthy rig's gauge and counter are right, and that no rig pumps past its highest order. It also supposes that each seal starts unused, and is pumped only in its own rig. The worker knows a seal only by its label, so empty the rigs before a new trial that uses the same labels.
- A specimen's record starts true, and each reading keeps it so, wherever a reset caught the pump. In a true record, a failure really happened within its range, and a survivor really lasted to the target. At its latest count, the seal had had all its confirmed strokes, and at most those in doubt besides.
- If the records are true, a design with enough seals that would last to the target is never called failed, and one with too few never passes. That counts the seals that have its places, and not unused spares or seals that were replaced.

**Verdicts.**
- A design passes exactly when it has enough survivors. Before the deadline, it's dropped (called failed or inconclusive) exactly when its survivors and remaining specimens are too few.
- It's called failed exactly when the leaks that can't have been past the target leave too few places, whatever the faults or the deadline.

**Spares and spoiling.** The rules are in [places.stet](src/places.stet).
- A design always has as many places as the plan gives it specimens, and its survivors, leaks and unfinished specimens together never outnumber them. Only a seal that's spoiled or stopped by a rig fault gives up its place.
- No reading, retirement or spoiling drops a design while it has both an empty place and an unused spare, and no undecided design starts a run with both.
- When places are filled, the first unused spare replaces the first seal whose place is empty, and so on in order.
- Of the seals that it's told to spoil, an undecided design spoils exactly those that haven't finished, and they keep their counts. Spoiling never erases a leak, and never counts as one.
- Spoiling changes nothing in a design that has passed or been dropped, and new spares don't reopen it.

**Rounding.** The rules are in [rounding.stet](src/rounding.stet).
- Rounding a count gives the nearest multiple, and a half goes up.
- Rounding a failure's range gives the narrowest range of multiples that covers the exact one. If the seal's record is true, its life ended within that range.
- `run` never asks for a rounded report, and `report` never saves the trial.

**Damaged counts.** The rules are in [damage.stet](src/damage.stet).
- No trial is loaded, for a run or a report, or saved, if that file's check finds an impossible count in any seal. The check is made at every load and save. That it finds the right ones is only tested.
- The check never refuses a trial that this version began and that nothing else has changed, unless a seal has more than 10^18 strokes in doubt. That trials from earlier versions open is only tested.

**The worker.**
- An order to fit, pump or check is sent only to the rig whose status led to it, and for that session. Each reading is taken in with the plan's `strokes_ahead`.
- Such an order is sent only once all that the reading changed has been saved. The proof covers saving before sending. That the trial saved and the order sent are the ones that `Trial.step` gave is only tested.
- A trial that's loaded has the plan's target, check interval, leak limit, designs and specimens, and one that's loaded for a run has all its spares. A saved trial is refused as not matching the plan only if one of those differs, or a rig that holds a specimen has left the plan. New spares at the end of a list aren't a difference.
- The worker is handed exactly the rigs that aren't retired. The retired ones give up their specimens before any rig is driven.
- A worker starts only once it has the trial's lock, and then goes on to stop the rigs whether it succeeds or fails. That the stop reaches each rig is only tested.
- Results are written only through the folder that a worker holds open, and never by a path.

The proofs cover one reading or one call at a time, and the calls that return. They don't cover writing and reading the disk, calling the rigs, or printing the report.

## What's only tested
- That a save survives a power cut, and that `run` and `report` pick up the results that were saved.
- That the rigs' tasks don't overwrite each other's changes.
- That a worker leaves another trial's results alone, and that only one of two workers goes on. The tests move a folder, repoint a link, delete the lock or copy `saved` before each of a run's file operations.
- That results which can't be read are never taken for a trial that hasn't begun, and that a report marks the new spares.
- Reading the plan, the HTTP calls to rigs, refusing a status that has no `fault_count`, and the wording and numbers in the report and the log.
- That the report prints the rounded counts in the right places, that `--round` changes no verdict or wording, that counts are exact without it and in the log, and that a wrong `--round` is refused.
- That `run` applies each design's own `spoiled` list, before retired rigs give up their specimens, and that `report` doesn't.
- That no name in the plan can add a line to the report, or send a control character to the terminal.
- All that concerns time: that trials reach an end, whether a report says that the deadline has come, the poll interval, that a rig leaves a decided design at once, and stopping at the deadline, at a signal or when a save fails.

The tests compare results with fake rigs that know each seal's real life, under power cuts, kills, disk failures, and lost or late calls. Some of those rigs take several polls to fit a specimen or finish a check, and power cuts and verdicts come in between. Replacements and verdicts are also compared with a plain model. It hasn't been run on real rigs.

## What's checked at run time
It checks the plan, that each counter neither runs backward nor passes its order, and before each save and order that `saved` is still in place. It refuses a saved trial that has the wrong layout, [impossible counts](#the-saved-results), a rig with two specimens, an unused spare with strokes, or a survivor that wasn't sound at the target.
