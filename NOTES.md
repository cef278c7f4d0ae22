# Notes

## Open questions
SPEC.md is a brief, so these were decided here. The owner may want them otherwise.

- **How does the worker talk to a rig?** No hardware is named. Each rig is taken to have a small controller that speaks HTTP, counts strokes, stops at a count that it's given, and measures leaks.
- **May a specimen carry on after a rig fault?** No, since the fault may have damaged it. It's neither a survivor nor a failure, so a design can be dropped without having failed. Its verdict is then "inconclusive".
- **What does "evenly" mean when specimens last different times?** A free rig takes the design that it has had least often. No rig is left idle for the sake of an even spread.

## Rules that must always hold
1. A specimen that was stopped by a rig fault or the deadline is never counted as a failed seal.
2. Only confirmed strokes count toward survival, even when a counter resets.
3. A design is dropped only when its remaining specimens can't supply enough survivors, and passes only when it has them.
4. Each failure really happened within the range of strokes that the report gives.
5. No rig is given more work on a design that has its verdict, and no healthy rig is idle while a specimen is waiting.
6. A power cut, of a rig or of the worker, loses no result and counts no stroke twice.
