# Notes

## Open questions
None.

## Rules that must always hold
1. A specimen that was stopped by a rig fault or the deadline is never counted as a failed seal.
2. Only confirmed strokes count toward survival, even when a counter resets.
3. A design is dropped only when its remaining specimens can't supply enough survivors, and passes only when it has them. An unused spare isn't a remaining specimen.
4. Each failure really happened within the range of strokes that the report gives, rounded or not.
5. No rig is given more work on a design that has its verdict, and no healthy rig is idle while a specimen is waiting.
6. A power cut, of a rig or of the worker, loses no result and counts no stroke twice.
7. A rig holds at most one specimen of the designs that are undecided.
8. No stroke or leak check is counted from a status that doesn't give the rig's count of faults.
9. The report never calls a specimen running when its rig's latest reading showed that it isn't fitted.
10. Whatever the names in the plan, the report has one heading line for each design and one line for each specimen and spare.
11. Spares give a design no extra chances: its survivors, leaks and unfinished specimens together never outnumber its places.
12. No design gets dropped while it has both an empty place and an unused spare.
13. Spoiling never erases a leak, and never counts as one.
14. A design that has passed or been dropped stays so, whatever is added to `spares` or `spoiled`.
15. Rounding changes no verdict, and nothing that's saved.
16. Without `--round`, the report is exact. So are `run`'s report and its log.
17. A worker never changes another trial's results, and two workers never both go on with one trial.
18. No verdict is given from results that can't be read, or whose counts are impossible.
19. Every trial that the program really saved still opens.

## Other rules
- Each rig has a small controller that speaks HTTP, as RIGS.md describes.
- To spread specimens evenly, a free rig takes the design that it has had least often. No rig is left idle for the sake of an even spread.
- A specimen doesn't carry on after a rig fault, since the fault may have damaged it. It's neither a survivor nor a failure, so a design with no spare left can be dropped without having failed. Its verdict is then "inconclusive".
- A rig that doesn't answer is taken to have lost power. Its specimen stays with it until it answers or is retired, even if the specimen was never seen fitted, since a person may have fitted it. Retiring counts as a rig fault.
- A rig that holds a specimen of an undecided design can't be taken out of the plan or renamed, even by the edit that spoils that specimen. It can once `run` has applied that edit. A retired rig is never called.
- A counter that runs backward or passes its order within one session is a rig fault. That rig gets no more work until it begins a new session.
- Any change in a rig's `fault_count` since its specimen was seen fitted is a rig fault, even if the rig is now healthy. A trial that was saved while the count was optional has 0 for a rig that gave none, and keeps the strokes that it counted there.
- A specimen that hadn't been seen fitted when its rig had a fault goes back to wait for any rig.
- A rig that reports the wrong specimen, or none, is asked for the right one again. Nothing is counted meanwhile.
- A specimen that had been seen fitted is "to be refitted" from a reading in which its healthy rig holds another or none, until one that shows it fitted again. That holds while the worker is off. A rig fault, a verdict or the deadline has its usual wording instead.
- A status becomes a reading when it's saved. One that arrives just as the worker is stopped may be dropped, and the rig is then read afresh by the next run.
- In a trial that was saved before removals were recorded, a specimen that's out is "running" until its rig is next read.
- A leak check counts only if it's due, was made at the rig's present count, and the pump is still at rest.
- A fitting that's still waiting for a person is called off by the rig's next order: /stop, or a /fit for another specimen. So a verdict calls off its design's fittings, and stopping the worker calls off them all until the next run.
- A verdict can't recall an order that's already on its way, so a rig may make a few more strokes, or a person may fit a specimen just before it's called off. Nothing more is counted for that design.
- A rig that answers under another name is treated as silent.
- Strokes that a reset lost are pumped again. So such a specimen gets one extra check, at the last count that can't be past the target.
- A good design may be left inconclusive by strokes that were pumped again, since a seal that only just outlasts the target may leak before it's confirmed there. A smaller `strokes_ahead` makes that rarer.
- A seal that leaks perhaps past the target is no survivor, but doesn't help to call its design failed.
- A specimen that has reached the target but has had no last check by the deadline isn't a survivor.
- The deadline changes nothing that's saved, so a later deadline resumes the designs that it stopped. Edits to `spares` and `spoiled` apply to those designs even past the deadline.
- When a rig has had two designs equally often, it takes the one with fewer specimens started, and then the earlier in the plan. A design's waiting specimens go in the plan's order, with the spares that have taken a place last.
- A specimen that's stopped by a rig fault or spoiled is lost, and its design's first unused spare takes its place in the same save. No other seal is replaced.
- When `run` starts, each undecided design has its unfinished seals in `spoiled` spoiled for good, and then its empty places filled in the report's order. Retired rigs then give up their specimens, one at a time in the plan's order of rigs.
- Nothing more is read of a spoiled seal, so a leak that its rig had measured but the worker hadn't saved doesn't count.
- A label may be in `spoiled` twice. The log has a line for each seal when it's spoiled, and none for an entry that changes nothing.
- A new spare is fixed once `run` has saved it, even in a design that has its verdict. Until then it can be removed, renamed or reordered, and `report` calls it "new spare, not ready until the next run", even if it's in `spoiled`. A run's own report leaves out a spare that was added after it started.
- The report shows a design's name, a label and a rig's name alike. Each control character, line separator or direction override becomes one "�", and the invisible marks U+200E, U+200F and U+061C are left out. Names are still accepted, saved and compared as they were written.
- `report --round N` rounds the start of a failure's range down and its end up. Every other count on a seal's line goes to the nearest multiple of N, apart from a survivor's, and a half goes up.
- `--round` is refused if it's given twice.
- Wording goes by the exact counts. So a rounded line may say "sound at 0", or show a count at or past the target for a seal that hasn't reached it.
- If the trial can't be loaded or saved, the worker stops the rigs and exits. A second worker is refused, even if `saved/lock` has been deleted, and leaves the rigs alone.
- A worker saves only in the `saved` folder that it began in. If its path no longer leads there, even because the folder was only renamed, it stops the rigs at its next poll, and exits with 1 and no report. That stop may pause a second worker's rig until its own next poll.
- `run` exits with 1 if its plan changes between being read and the lock being taken, since it may have been another trial's.
- `saved` may be a link, but `trial.json` and `lock` may not.
- A trial hasn't begun if it has no `saved`, or that folder has no `trial.json`. If `saved` is there but can't be read, as when it's a link that leads nowhere, both commands exit with 1 and no report.
- A saved count is too large to work with if it's above 10^18. A negative `sound_at_most` is damage too.
- If a damaged count fits when it's loaded, but makes a later reading's counts impossible, that reading isn't saved. The worker stops the rigs and exits with 1, calling the trial damaged.
