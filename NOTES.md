# Notes

## Rules that must always hold
1. A specimen that was stopped by a rig fault, by the deadline or by spoiling is never counted as a failed seal, and spoiling never erases a leak.
2. Only confirmed strokes count toward survival, even when a counter resets. A power cut, of a rig or of the worker, loses no result and counts no stroke twice.
3. No stroke or leak check is counted from a status that doesn't give the rig's count of faults.
4. A design is dropped only when its remaining specimens can't supply enough survivors, and passes only when it has them. An unused spare isn't a remaining specimen, but no design gets dropped while it has both one and an empty place.
5. A design that has passed or been dropped stays so, whatever is added to `spares` or `spoiled`.
6. Spares give a design no extra chances: its survivors, leaks and unfinished specimens together never outnumber its places.
7. A rig holds at most one specimen of the designs that are undecided. No rig is given more work on a design that has its verdict, and no healthy rig is idle while a specimen is waiting.
8. Each failure really happened within the range of strokes that the report gives, rounded or not.
9. Rounding changes no verdict, and nothing that's saved. Without `--round`, the report is exact, and so are `run`'s report and its log.
10. The report never calls a specimen running when its rig's latest reading showed that it isn't fitted.
11. Whatever the names in the plan, the report has one heading line for each design and one line for each specimen and spare.
12. A worker never changes another trial's results, and two workers never both go on with one trial.
13. No verdict is given from results that can't be read, or whose counts are impossible.
14. Every trial that the program really saved still opens.

## Other rules
These are the ones that neither SPEC.md nor README.md gives.

### Rigs
- When a rig has had two designs equally often, it takes the one with fewer specimens started, and then the earlier in the plan. A design's waiting specimens go in the plan's order, with the spares that have taken a place last.
- Any change in a rig's `fault_count` since its specimen was seen fitted is a rig fault, even if the rig is now healthy. So is a counter that runs backward or passes its order within one session, and that rig gets no more work until it begins a new one. A specimen that hadn't been seen fitted goes back to wait for any rig.
- A rig that answers under another name is treated as silent. A retired rig is never called.
- A rig that holds a specimen of an undecided design can't be taken out of the plan or renamed, even by the edit that spoils that specimen. It can once `run` has applied that edit.
- A rig that reports the wrong specimen, or none, is asked for the right one again, and nothing is counted meanwhile. "To be refitted" lasts until a reading shows the specimen again, even while the worker is off, but a rig fault, a verdict or the deadline has its usual wording instead.
- A verdict calls off its design's fittings, and stopping the worker calls off them all until the next run. A verdict can't recall an order that's already on its way, so a rig may make a few more strokes, or a person may still fit a specimen. Nothing more is counted for that design.
- A status becomes a reading when it's saved. One that arrives just as the worker is stopped may be dropped, and the rig is then read afresh by the next run.

### Leak checks and the deadline
- A leak check counts only if it's due, was made at the rig's present count, and the pump is still at rest. Such a check is never ignored, unless the same reading shows a fault or a miscount, or doesn't show the specimen.
- A specimen with strokes in doubt gets one extra check, at the last count that can't be past the target. A seal that leaks after that is no survivor, but doesn't help to call its design failed. So a design whose seals only just outlast the target may be left inconclusive, which a smaller `strokes_ahead` makes rarer.
- A specimen that has reached the target but has had no last check by the deadline isn't a survivor.
- The deadline changes nothing that's saved, so a later deadline resumes the designs that it stopped.

### Spares and spoiling
- Every specimen and spare has a label of its own. A design's `spoiled` can name only its own seals, and may name one twice.
- When `run` starts, each undecided design has its seals spoiled and then its empty places filled, in the report's order, before its verdict is drawn. Retired rigs then give up their specimens, one at a time in the plan's order.
- A spare takes a place in the same save as the loss, and may be replaced in turn. A spoiled spare is skipped.
- The log has a line such as "S1 replaces L1", and one for each seal when it's spoiled, but none for an entry that changes nothing.
- Nothing more is read of a spoiled seal, so a leak that its rig had measured but the worker hadn't saved doesn't count.
- A new spare is fixed once `run` has saved it, even in a design that has its verdict. Until then it can be removed, renamed or reordered, and it's reported as new even if it's in `spoiled`. A run's own report leaves out a spare that was added after it started.

### The report
- The report shows a design's name, a label and a rig's name alike. Each control character, line separator or direction override becomes one "�", and the invisible marks U+200E, U+200F and U+061C are left out. Names are still accepted, saved and compared as they were written.
- `--round` takes a whole number from 1 to 4,294,967,295, once, and only on `report`. Anything else is refused with exit code 2.
- In rounding, a half goes up, and a design's heading stays exact. A rounded line may say "sound at 0", or show a count at or past the target for a seal that hasn't reached it.

### The saved trial
- If the trial can't be loaded or saved, the worker stops the rigs and exits. A second worker that's refused leaves the rigs alone.
- A worker whose folder has moved stops at its next poll, and gives no report. That stop may pause a second worker's rig until its own next poll.
- `run` exits with 1 if its plan changes between being read and the lock being taken, since it may have been another trial's.
- `trial.json` and `lock` can't be links. A `saved` that's a link to nowhere can't be read.
- A saved trial is damaged if it has the wrong layout, a rig with two specimens, an unused spare with strokes, or a survivor that wasn't sound at the target. So it is if a seal has more confirmed strokes than the target or than its last check plus the interval, a check at a count that it can't have had, or a count above 10^18.
- If a damaged count fits when it's loaded, but makes a later reading's counts impossible, that reading isn't saved. The worker stops the rigs and exits with 1, calling the trial damaged.
- A trial that was saved while `fault_count` was optional has 0 for a rig that gave none, and keeps the strokes that it counted there. In one that was saved before removals were recorded, a specimen that's out is "running" until its rig is next read.
