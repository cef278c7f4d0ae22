# Reviews
All four bugs below have been fixed, and the owner has answered the questions. A new spare is now marked in the report. The rest stays as it is, and README.md has the limits that the owner asked for.

## 2027-01-08, of 8f99b4a
I ran the built program against fake rigs of my own, and found two bugs. Both need something to happen to the `saved` folder. I found none in counting strokes, verdicts, spares or rounding.

Tried:
- 200 random trials with power cuts, faults, removals, lost calls, kills, spoiling, new spares and retired rigs. I compared their survivors and ranges with each seal's real life, and their rounded reports with the exact ones.
- 58 hung, dripping or garbled rigs beside two good ones, statuses with extra fields or no `fault_count`, and a second worker.
- Odd values and placings of `--round`, odd names, URLs and deadlines, repeated keys, and the largest counts.
- A saved trial cut short at every byte, one replaced while in use, and links to the folder, the plan and `saved`.
- 1,000 specimens on 30 rigs (15 s), and a rounded report of 100,000 (0.2 s).

Unless it says otherwise, each case below has a target of 300, checks every 100, one rig, north, and one design, Leather, that has L1 alone and needs one survivor.

### Bugs
**1. Two workers can run one trial, and give it different verdicts.**
- Input: with a target of 3,000 and a seal that never leaks, start `run t`. While it's running, put a copy in the place of `saved`, as a restore would: `cp -a t/saved t/s2; rm -r t/saved; mv t/s2 t/saved`. Then start `run t` again. Just deleting `t/saved/lock`, as someone might who takes it for stale, does the same.
- Right answer: only one worker goes on, and L1 survives. NOTES.md says that only one worker can run a trial at a time, and rule 14 that a dropped design stays so.
- What it did: both drove north and both saved, with no warning. In all six tries, the first printed "Leather: inconclusive", with L1 "stopped by a rig fault" on a healthy rig. The second printed "Leather: passed", which overwrote that, and both exited with 0. In one more try, with a target of 1,000,000, "inconclusive" was the one that stayed saved, so a good design was dropped for good.

**2. `report` says that a finished trial never started, if `saved` is a link to a drive that's away.**
- Input: run the trial until Leather has passed. Move `t/saved` to `usb/saved`, and make `t/saved` a link to it, which works. Rename `usb`, as if it were unplugged, and run `report t`.
- Right answer: an error and exit code 1, since the results can't be read. `run t` gives that: `"t/saved": no such file or folder`.
- What it did: it printed "Leather: undecided (0 of 1 survived, 1 needed)" and "waiting for a rig", and exited with 0, with nothing on standard error. Past the deadline it printed "Leather: inconclusive" and "not started by the deadline", which could go to the trustees as the result.

### For the owner to decide
I saw each of these. They follow the documents or the tickets, but could hurt a user.
1. **A seal left in a rig is taken for a new trial's seal with the same label.** One trial ended with a leaking L1 in north, which was then switched off and on. A new trial, in another folder, also had an L1. The log said "fit it in rig north", but the rig already had an L1 and waited for nobody. The new design was called "failed", by the old seal. Should a trial's first fitting always wait for a person?
2. **Rounding can make an unfinished seal read like a survivor.** With a target of 200,000 and `--round 1000`, a seal that was last sound at 199,500 reads "stopped by the deadline: 200,000 confirmed strokes, sound at 200,000", under "0 of 1 survived". Should those counts round down?
3. **A failure's range is rounded outward, though the ticket asks for the nearest multiple.** That's the open question in NOTES.md. It can also take a sure failure past the target: with a target of 200,000 and `--round 30000`, 199,500 to 200,000 reads "failed between 180,000 and 210,000 strokes".
4. **A leak is forgotten if the rig has a fault before the worker reads it.** L1 leaked at its first check, and the next status had both that leak and a fault. L1 reads "100 confirmed strokes, not checked", a spare replaced it, and Leather passed. Neither the log nor the report mentions the leak.
5. **A rig's fault stops a seal that isn't in the rig.** L1 was "to be refitted" when its empty rig had a fault. It was "stopped by a rig fault", and Leather was dropped for good.
6. **One dead rig holds up a verdict, even for a seal that it was never seen to hold.** With a second seal and rig, L1 stayed "to be fitted" in a silent north while south stood idle. Retiring north is the way out, but a plan with every rig retired is refused, even by `report`, and neither README.md nor NOTES.md says so.

## 2027-01-08, of 09bd392
I looked where the review above didn't, with the built program and fake rigs of my own, and found two more bugs. One loses another trial's results, and the other needs a damaged file. The code hasn't changed since that review, so its two bugs are still open.

Tried:
- Moving the trial's folder or its link during a run, restoring an old save, losing the save, and 826 saves with one field changed or left out.
- `nohup`, five signals, a pause across the deadline, a save that fails, and full, closed or unread output.
- Rigs that speak HTTP/1.0, take one connection at a time, answer 202 or 204, or use chunks, IPv6 or TLS. Proxy settings, and rigs that take an order and do nothing.
- Misspelled keys, extreme poll intervals, labels of 3,000 characters, odd folder names, and a spare added during a run.
- 133,000 calls in a minute (steady at 4 MB), 500 reports during saves, and 50,000 designs with 199 retired rigs (0.7 s).

The cases below start from the same plan as those above.

### Bugs
**1. A running trial overwrites another trial's results, if its path comes to lead to the other's folder.**
- Input: `a` and `b` are two trials with a target of 3,000. `b` has finished on its own rig, south, with "Leather: failed". `a`'s seal never leaks. Do `ln -s a current` and start `run current`. While it's running, do `ln -sfn b current`, as someone might to look at the other report. With `run a` and no link, `mv a old; mv b a` does the same.
- Right answer: `b` keeps its results. The worker goes on saving in the folder that it began in, or stops with an error. Nobody ran `b`, and rule 14 says that a dropped design stays so.
- What it did: in all eight tries it saved `a`'s trial over `b`'s, gave no warning and exited with 0. `report b` then printed "Leather: passed", with L1 on north, which isn't in `b`'s plan. Where `b` had other designs, its results were lost too, and `report b` said "the designs and their specimens can't change once a trial has begun". `report a` stayed at "running: 800 confirmed strokes", though the run had printed "passed".
- In one more try, `b` had a worker of its own, which held its lock, and it was overwritten all the same. Running `a` again then put L1 down to a rig fault, on a healthy rig, and dropped Leather for good.

**2. A saved trial whose counts contradict each other is accepted, and can pass a bad design.**
- Input: L1's life is 250 strokes, and `strokes_ahead` is 20. Press Ctrl-C when it has 120 confirmed strokes. In `t/saved/trial.json`, change `"confirmed":120` to `"confirmed":920`, which is one flipped bit, and run it again.
- Right answer: the file is refused as damaged, with exit code 1. README.md says that a saved trial is refused if it has "counts that contradict each other". A seal that was last sound at 100, with checks every 100 and a target of 300, can't have 920.
- What it did: it printed "Leather: passed" and "survived 940 strokes", and exited with 0. The seal had had 140. With the file left alone, Leather failed, "between 200 and 300 strokes".
- `report` also accepts a `sound_at_most` of 940 for a seal that has had at most 120. It panics, with exit code 101, if a leaked seal's `unconfirmed` is 9223372036854775807.

### For the owner to decide
I saw each of these. They follow the documents, or the documents don't say, but they could hurt a user.
1. **A lost or restored save takes a worn seal for a fresher one.** The target was 3,000 and L1's life 3,200. After 2,000 strokes, `trial.json` was deleted and the rig switched off and on. `run` began afresh with no warning, though `saved/lock` was still there, and Leather "failed between 1,200 and 1,300 strokes". Restoring an earlier save failed it too, or gave a false rig fault if the rig had stayed on. `stet doc io.save` says that a power cut can lose the file on FAT or exFAT, which memory sticks often use. Should `run` say when it begins a new trial, and README.md say which disks are safe and what to do after a restore?
2. **A spare that's added during a run looks ready, but isn't.** `report` showed S1 as "unused spare" at once. North then had a fault, and Leather was dropped for good. Its report now has both an empty place and an unused spare, which reads as a breach of rule 12. README.md does say that edits wait for a restart. Should the report mark such a spare as not yet in use?
3. **A seal that's in a rig as it breaks down is used again, if no earlier reading showed it fitted.** One status showed both L1 and a fault. L1 went back to wait, and was pumped once the fault was cleared. I had the fault ruin it, so Leather was called "failed". Should a status that shows the seal count as seeing it fitted?
4. **Nothing says that a rig has stalled.** A rig that took each order but never pumped kept L1 until the deadline. The log's only line was "fit it in rig north". A trial could lose days that way.
5. **A log that nobody reads holds up the whole trial.** With standard error in a full pipe, as under a pager, the rig wasn't called again, even to stop it at the deadline, until the pipe was read.
