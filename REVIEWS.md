# Reviews

## 2027-01-08, of 8f99b4a
I ran the built program against fake rigs of my own, and found two bugs. Both need something to happen to the `saved` folder. I found none in counting strokes, verdicts, spares or rounding.

Tried:
- 200 random trials with power cuts, faults, removals, lost calls, kills, spoiling, new spares and retired rigs. I compared their survivors and ranges with each seal's real life, and their rounded reports with the exact ones.
- 58 hung, dripping or garbled rigs beside two good ones, statuses with extra fields or no `fault_count`, and a second worker.
- Odd values and placings of `--round`, odd names, URLs and deadlines, repeated keys, and the largest counts.
- A saved trial cut short at every byte, one replaced while in use, and links to the folder, the plan and `saved`.
- 1,000 specimens on 30 rigs (15 s), and a rounded report of 100,000 (0.2 s).

Unless it says otherwise, each case below has a target of 300, checks every 100, one rig, north, and one design, Leather, that has L1 alone and needs one survivor.

### Bugs
**1. Two workers can run one trial, and give it different verdicts.**
- Input: with a target of 3,000 and a seal that never leaks, start `run t`. While it's running, put a copy in the place of `saved`, as a restore would: `cp -a t/saved t/s2; rm -r t/saved; mv t/s2 t/saved`. Then start `run t` again. Just deleting `t/saved/lock`, as someone might who takes it for stale, does the same.
- Right answer: only one worker goes on, and L1 survives. NOTES.md says that only one worker can run a trial at a time, and rule 14 that a dropped design stays so.
- What it did: both drove north and both saved, with no warning. In all six tries, the first printed "Leather: inconclusive", with L1 "stopped by a rig fault" on a healthy rig. The second printed "Leather: passed", which overwrote that, and both exited with 0. In one more try, with a target of 1,000,000, "inconclusive" was the one that stayed saved, so a good design was dropped for good.

**2. `report` says that a finished trial never started, if `saved` is a link to a drive that's away.**
- Input: run the trial until Leather has passed. Move `t/saved` to `usb/saved`, and make `t/saved` a link to it, which works. Rename `usb`, as if it were unplugged, and run `report t`.
- Right answer: an error and exit code 1, since the results can't be read. `run t` gives that: `"t/saved": no such file or folder`.
- What it did: it printed "Leather: undecided (0 of 1 survived, 1 needed)" and "waiting for a rig", and exited with 0, with nothing on standard error. Past the deadline it printed "Leather: inconclusive" and "not started by the deadline", which could go to the trustees as the result.

### For the owner to decide
I saw each of these. They follow the documents or the tickets, but could hurt a user.
1. **A seal left in a rig is taken for a new trial's seal with the same label.** One trial ended with a leaking L1 in north, which was then switched off and on. A new trial, in another folder, also had an L1. The log said "fit it in rig north", but the rig already had an L1 and waited for nobody. The new design was called "failed", by the old seal. Should a trial's first fitting always wait for a person?
2. **Rounding can make an unfinished seal read like a survivor.** With a target of 200,000 and `--round 1000`, a seal that was last sound at 199,500 reads "stopped by the deadline: 200,000 confirmed strokes, sound at 200,000", under "0 of 1 survived". Should those counts round down?
3. **A failure's range is rounded outward, though the ticket asks for the nearest multiple.** That's the open question in NOTES.md. It can also take a sure failure past the target: with a target of 200,000 and `--round 30000`, 199,500 to 200,000 reads "failed between 180,000 and 210,000 strokes".
4. **A leak is forgotten if the rig has a fault before the worker reads it.** L1 leaked at its first check, and the next status had both that leak and a fault. L1 reads "100 confirmed strokes, not checked", a spare replaced it, and Leather passed. Neither the log nor the report mentions the leak.
5. **A rig's fault stops a seal that isn't in the rig.** L1 was "to be refitted" when its empty rig had a fault. It was "stopped by a rig fault", and Leather was dropped for good.
6. **One dead rig holds up a verdict, even for a seal that it was never seen to hold.** With a second seal and rig, L1 stayed "to be fitted" in a silent north while south stood idle. Retiring north is the way out, but a plan with every rig retired is refused, even by `report`, and neither README.md nor NOTES.md says so.
