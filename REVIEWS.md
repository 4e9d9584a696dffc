# Reviews

## 2027-01-09, at b0b52da
One small bug, in the order of a sampler's text. No verdict or finding was wrong, and nothing panicked.

### What was tried
All of it was through a project that imports the package.
- 15,000 random searches of up to 14 states, each audited plain, with kinds excused and as a sampler. The whole text, the verdict and the faulty kinds were compared with a separate model in exact fractions. They had ties, strays, weights and acceptances of 0, and numbers at the ends of an Int. The only differences seen were which way a half rounds, and the order of gaps that only rounding tells apart.
- Texts and tuples as states, awkward names for kinds, excusing nothing or everything, and an audit inside a cost function.
- Samplers that are built to keep their target without balancing: a million states that climb or restart (4 s), and 2,048 with a move between every two (13 s). Also a million states around one hub (5 s), and states that differ only in their high bits.
- The scripts' searches and samplers at ten times their size. README's figures hold, including 45 s for the one-way line.

### Bugs
1. **A sampler's text can give a tie to the later state, if the gaps are small.**
   - Input:
     ```stet
     audit_sampler([0, 1], _ => 0, x => if x == 0 { 3 } else { 1 }, x => [
       SamplerMove {
         kind: "flip",
         to: 1 - x,
         cost_change: 0,
         acceptance: if x == 0 { Acceptance(33333, 100000) } else { Acceptance(1, 1) },
       },
     ])
     ```
   - Right answer: state 0 comes first under "Long-run shares". Both gaps are exactly 1/533332, and NOTES.md says that a tie goes to the earlier state.
   - What it did: state 1 comes first. The numbers are right.
     ```
     Long-run shares (2)
       1 has 0.249998125, and its target is 0.250000000
       0 has 0.750001875, and its target is 0.750000000
     ```
     Of 88 two-state Metropolis samplers whose acceptance was a little off, in its 2nd to 12th place, 19 did this.

### For the owner to decide
These are as README.md or NOTES.md says, but could hurt a user.
- **An excused kind's stray move makes the audit unclean,** though the ticket says that its faults don't count. With a ring of five and an excused restart to state 9, the headline is "Faults found", no kind is marked FAULTY and `faulty_kinds()` is empty. This is the open question in NOTES.md.
- **An excused restart can hide that the other moves are disconnected.** Take a ring of six, steps of two either way, and an excused restart to every state. The steps never join odd states to even ones, but it's clean, and the only hint is "Removable together: step". The ticket asks for excused moves to be links.
- **An excused restart can get correct steps blamed.** In the ticket's case 1, leave out the restart from state 0 to itself, and "step" is FAULTY.
- **An excused kind's uneven pairs still crowd out the others,** since those examples name no kind. In a ring of six with restarts to 0 and one step of weight 2, from 4 to 5, two of the three pairs shown are the restart's alone, and 4 to 5 is left out.
- **A sampler's only way to stay put can be called removable.** Two states with "flip" and "stay" are clean, and the text says "Removable together: stay". Without it the period is 2. README does say to audit again.
- **Two slow cases.** 1,000 kinds with a million moves took 36 s, where README has 20 s for another shape. 100,000 moves each way between two states, with different denominators, took 41 s, and the text was 5 MB.
