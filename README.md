# seal-trial

seal-trial finds out which designs of hand pump seal last. It pumps specimens of each design on several test rigs at once, and pauses them for leak checks, until each one leaks or reaches a target number of strokes. A design's trial ends as soon as it has enough survivors or can't get them, and its rigs move on to other designs.

It hasn't been run on real rigs yet. [RIGS.md](RIGS.md) says what a rig's controller has to do, and all that follows assumes that it does so.

## Try it
These commands build the program and run a trial on pretend rigs, which takes a few seconds. The rest of this page writes `seal-trial` for `tmp/main`.

    stet build
    python3 demo/rigs.py &
    tmp/main run demo
    kill $!

The report has a section for each design. Which rig gets which seal varies from run to run, and so may the counts, but the sections have these headings:

    Leather: failed (0 of 4 survived, 3 needed)
    Nitrile: passed (3 of 4 survived, 3 needed)
    Polyurethane: failed (0 of 4 survived, 3 needed)

To start again, remove `demo/saved` and restart the pretend rigs, whose seals are now worn.

## Run a trial
1. Make a folder for the trial, and write its `plan.json`. You can start from [demo/plan.json](demo/plan.json).
2. Start with unused seals, and pump each one only in its own rig. The program knows a seal only by its label, so empty the rigs if an earlier trial used the same labels.
3. Start the worker with `seal-trial run FOLDER`. Its log, on standard error, says which specimen to fit in which rig.
4. See the results so far with `seal-trial report FOLDER`, even while it's running. The worker prints the same report when it ends.

Ctrl-C stops the rigs and prints the results so far. After that or a power cut, run it again, and it resumes. It exits with 0 when every design has its verdict, 3 if the deadline came first, 2 for a mistake in the plan, and 1 for any other failure.

| The plan's field | Meaning |
|-|-|
| `target_strokes` | A specimen has to survive this many strokes. |
| `check_every_strokes` | It's paused this often for a leak check. |
| `max_leak_ml_per_minute` | A larger leak than this is a failure. |
| `designs` | Each has a `name`, `survivors_needed`, and the labels of its `specimens`. It may also have [`spares` and `spoiled`](#spares-and-spoiled-seals). |
| `rigs` | Each has a `name` and a `url`. |
| `deadline` | The trial stops at this time, such as `2027-03-01T17:00:00Z`. |
| `poll_seconds` | Each rig is read this often. The default is 10. |
| `strokes_ahead` | A rig may pump this far beyond its last saved count, so it's the most that a power cut can lose. The default is 100. Keep it above what a rig pumps between two polls. |

The first four are fixed once the trial has begun, apart from `spares` and `spoiled`. To change the rest, edit the plan and restart the worker.

## Read the report
| Verdict | Meaning |
|-|-|
| passed | Enough specimens passed a leak check at the target. |
| failed | So many leaked within the target that the rest couldn't be enough. |
| inconclusive | It can't pass, but only because of a rig fault, a spoiled seal, the deadline, or a leak that may have come after the target. |
| undecided | Its trial is still going. |

A design that can no longer get enough survivors is *dropped*, as failed or inconclusive.

Each seal has a line with its label, its rig and what became of it, such as "failed between 1,000 and 2,000 strokes". That range runs from the last check that it passed to the most strokes that it can have had when the leak was found.

Only *confirmed* strokes count toward the target. Those are the ones that were ordered and then read from the rig's counter. Strokes that a power cut left in doubt are pumped again, so a seal may really be pumped past the target.

A specimen has been *seen fitted* once its rig has reported holding it. If the rig then shows another or none, the specimen is "to be refitted", and the rig waits for a person to put it back.

`seal-trial report FOLDER --round 1000` shows the counts on the seals' lines as the nearest multiples of 1,000, so a small count may become 0. A failure's range is rounded outward, so 1,600 to 2,400 becomes 1,000 to 3,000. The target and a survivor's count stay exact, and so do the verdicts and the wording.

## When a rig has trouble
If a rig has a fault once its specimen has been seen fitted, that specimen is stopped for good, and is neither a survivor nor a failure.

A specimen stays with a silent rig until the rig answers, so one dead rig can hold up a verdict. To give up on it, add `"is_retired": true` to that rig and restart the worker. A specimen that was never seen fitted then waits for another rig, and one that was is stopped as by a rig fault.

A rig that doesn't give its `fault_count` is treated as silent until it does, since a breakdown could otherwise pass for a power cut. The log says so once.

## Spares and spoiled seals
A design has as many *places* as `specimens`, and that's the 4 in "0 of 4 survived". It may have two more lists of labels:

    {"name": "Leather", "survivors_needed": 2, "specimens": ["L1", "L2"],
     "spares": ["S1", "S2"], "spoiled": ["L1"]}

- `spares` are seals kept in reserve. They add no places, so `survivors_needed` can't count on them. Once the trial has begun, you can add spares at the end, but not remove, rename or reorder them.
- `spoiled` names specimens or spares that were damaged or mislaid in handling. Such a seal keeps its counts, frees its rig, and is neither a survivor nor a failure. **Taking it off the list doesn't undo that.** A seal that has survived, leaked or been stopped by a rig fault stays as it is.

When a specimen is spoiled or stopped by a rig fault, the first unused spare takes its place at once, and starts from no strokes. A seal that leaked, or that the deadline stopped, is never replaced. With no spare left, a place stays empty until you add one.

Edits take effect when `run` starts, even past the deadline. Until then, `report` ignores new entries in `spoiled`, and shows an added spare as "new spare, not ready until the next run". **Such a spare can't save its design,** so restart the worker once you've added one.

A design that has passed or been dropped stays so. If it can't do without a seal, add the spare before or in the same edit as you spoil that seal or retire its rig.

## The saved results
The worker keeps the trial in `FOLDER/saved`, which may be a link to another disk. A trial with no `saved`, or no `trial.json` in it, hasn't begun. A second worker is refused, even if `saved/lock` has been deleted.

**Leave the folder in place during a run.** If it's renamed or replaced, or a link on the way to it is repointed, the worker stops the rigs and exits with 1. Run the trial again where it now is.

If the results are damaged or can't be read, as when their drive is away, both commands exit with 1, give no report and overwrite nothing.

## Limits
- A damaged count that fits the others can't be noticed.
- A lost or restored save makes a worn seal seem fresher, so spoil the unfinished seals that were pumped since. Avoid disks where a power cut can lose the save, such as FAT or exFAT, which memory sticks often use.
- A plan with every rig retired is refused.
- Nothing warns of a rig that takes orders but doesn't pump, and a log that nobody reads can hold up the worker.
- A running worker saves over any `trial.json` that's put in its own folder.
- On a network disk, deleting `saved/lock` may let in a worker on another machine.

## What's proved
`stet prove` shows that these rules hold for every input. Each proof is about one reading of a rig, or one other step, and supposes that the step finishes. The proofs don't cover using the disk, calling the rigs or printing the report.

- **Failures and survivors.** A seal fails only when a check finds a leak over the limit, on a rig that shows no fault. It survives only by passing a check with the target in confirmed strokes. A rig fault, retiring a rig or spoiling a seal never adds a failure or erases one.
- **Counting.** A stroke is confirmed exactly when it was ordered and then read, with no reset in between, from a healthy rig that holds the seal. No order goes further than `strokes_ahead`, the next check or the target.
- **Verdicts.** A design passes exactly when it has enough survivors. Before the deadline, it's dropped exactly when its survivors and remaining specimens are too few. It's called failed exactly when leaks that were surely within the target leave too few places. No later reading, spoiling or new spare reopens it.
- **The real seals.** A seal's record starts true, and each reading keeps it so, which means that a failure really happened within its range and a survivor really lasted to the target. With true records, a design is never called failed if enough of the seals in its places would last, and never passes if too few would. This supposes that a seal leaks once it's past its life, that a healthy rig's gauge and counter are right, that no rig pumps past its highest order, and that each seal starts unused and is pumped only in its own rig.
- **Sharing the rigs.** A rig holds at most one specimen of the undecided designs. Only a healthy rig is given one, from the waiting design that it has had least often. A healthy rig is told to stand idle only if no specimen is waiting.
- **Spares.** They give a design no extra places, and are used in order. No design is dropped while it has both an empty place and an unused spare.
- **Saving.** An order to fit, pump or check is sent only after a save of what its reading changed, and only to the rig that was read. A worker starts only once it has the trial's lock, and `report` never saves. A saved trial is used only if its terms match the plan's.
- **Rounding.** A count is rounded to the nearest multiple, and a rounded range still covers the exact one.
- **Damage.** The counts are checked at every load and save. That check never refuses a trial that this version began and nothing else has changed, unless a seal has more than 10^18 strokes in doubt.

## What's only tested
The tests compare the results with fake rigs that know each seal's real life, under power cuts, kills, disk failures, and lost or late calls. Only tests show these things:

- A save survives a power cut, and the next command picks it up. Trials that earlier versions saved still open.
- The trial that's saved and the order that's sent are the ones that the proved rules chose, and one rig's reading doesn't overwrite another's.
- A worker leaves other trials alone, and only one of two workers goes on.
- The check for damage finds the right counts, and unreadable results are never taken for a trial that hasn't begun.
- The plan is read rightly, and `run` spoils the seals that it names before retired rigs give up theirs.
- The rigs are called rightly, and a status with no `fault_count` is refused.
- The report and the log have the right words and numbers, rounded or not. No name in the plan can add a line to the report, or send a control character to the terminal.
- Things happen on time. Trials reach an end, rigs are read as often as planned and leave a decided design at once, and they're stopped at the deadline, at a signal or when a save fails.

## Working on it
[NOTES.md](NOTES.md) has the rules that must always hold, and the finer ones that this page leaves out. Run `stet prove --thorough` and `stet test --thorough --scripts` before you land a change.

The tests of the whole command are in `src/end_to_end`, with a file for each subject, and their fakes, plans and saved trials are in `src/fixtures`. The scripts in `test` run the built program. The rules in `evidence.stet`, `allocation.stet`, `places.stet`, `reading.stet` and `truth.stet` repeat the code on purpose, so that the proofs can judge it. Don't merge the two.
