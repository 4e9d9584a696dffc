# Reviews

## 2027-01-09, at b0b52da
One small bug, in the order of a sampler's text. No verdict or finding was wrong, and nothing panicked.

### What was tried
All of it was through a project that imports the package.
- 15,000 random searches of up to 14 states, each audited plain, with kinds excused and as a sampler. The whole text, the verdict and the faulty kinds were compared with a separate model in exact fractions. They had ties, strays, weights and acceptances of 0, and numbers at the ends of an Int. The only differences seen were which way a half rounds, and the order of gaps that only rounding tells apart.
- Texts and tuples as states, awkward names for kinds, excusing nothing or everything, and an audit inside a cost function.
- Samplers that are built to keep their target without balancing: a million states that climb or restart (4 s), and 2,048 with a move between every two (13 s). Also a million states around one hub (5 s), and states that differ only in their high bits.
- The scripts' searches and samplers at ten times their size. README's figures hold, including 45 s for the one-way line.

### Bugs
1. **A sampler's text can give a tie to the later state, if the gaps are small.**
   - Input:
     ```stet
     audit_sampler([0, 1], _ => 0, x => if x == 0 { 3 } else { 1 }, x => [
       SamplerMove {
         kind: "flip",
         to: 1 - x,
         cost_change: 0,
         acceptance: if x == 0 { Acceptance(33333, 100000) } else { Acceptance(1, 1) },
       },
     ])
     ```
   - Right answer: state 0 comes first under "Long-run shares". Both gaps are exactly 1/533332, and NOTES.md says that a tie goes to the earlier state.
   - What it did: state 1 comes first. The numbers are right.
     ```
     Long-run shares (2)
       1 has 0.249998125, and its target is 0.250000000
       0 has 0.750001875, and its target is 0.750000000
     ```
     Of 88 two-state Metropolis samplers whose acceptance was a little off, in its 2nd to 12th place, 19 did this.

### For the owner to decide
These are as README.md or NOTES.md says, but could hurt a user.
- **An excused kind's stray move makes the audit unclean,** though the ticket says that its faults don't count. With a ring of five and an excused restart to state 9, the headline is "Faults found", no kind is marked FAULTY and `faulty_kinds()` is empty. This is the open question in NOTES.md.
- **An excused restart can hide that the other moves are disconnected.** Take a ring of six, steps of two either way, and an excused restart to every state. The steps never join odd states to even ones, but it's clean, and the only hint is "Removable together: step". The ticket asks for excused moves to be links.
- **An excused restart can get correct steps blamed.** In the ticket's case 1, leave out the restart from state 0 to itself, and "step" is FAULTY.
- **An excused kind's uneven pairs still crowd out the others,** since those examples name no kind. In a ring of six with restarts to 0 and one step of weight 2, from 4 to 5, two of the three pairs shown are the restart's alone, and 4 to 5 is left out.
- **A sampler's only way to stay put can be called removable.** Two states with "flip" and "stay" are clean, and the text says "Removable together: stay". Without it the period is 2. README does say to audit again.
- **Two slow cases.** 1,000 kinds with a million moves took 36 s, where README has 20 s for another shape. 100,000 moves each way between two states, with different denominators, took 41 s, and the text was 5 MB.

## 2027-01-09, at 29e3b73
One bug, in speed. No verdict or finding was wrong, and nothing panicked. The code hasn't changed since the review above, so its bug is still there.

### What was tried
All of it was through a project that imports the package, and was meant to go where the review above didn't.
- One-way searches of up to 2 million states, with short detours: grids, subsets that only grow, and routes through one state or one connected group.
- 1,000 random searches of 100 to 600 states, audited plain and as samplers. Each was audited again with its states and moves shuffled, its weights scaled and split, and its costs shifted by 2^62. The findings agreed.
- Samplers with known answers: a Gibbs sweep over 11 spins (clean, 10 s), 2,048 states with a move between every two and acceptances of all sizes (21 s), and shares down to 10^-77643.
- Running and proving with eleven types of state, among them optionals, trees, arrays and big integers. Also a release, an audit inside a test, a cost and moves that fail with different types, and excusing a list that's made at run time.
- Five searches that excuse nothing, before and after the ticket. They're no slower, within the noise.
- README's advice on Hastings acceptances and on temperatures, where it's least likely to work.

### Bugs
1. **An audit takes quadratic time when one-way moves have short detours through a busy state.**
   - Input: `n` states lead to a hub, which leads to `n` others. Each "skip" has a detour of two steps.
     ```stet
     fn move(kind: Str, to: Int) -> Move<Int> { Move { kind, to, cost_change: 0 } }

     audit(List.filled_by(2 * n + 1, x => x), _ => 0, x => {
       if x < n { return [move("step", n), move("skip", n + 1 + x)] }
       if x == n { List.filled_by(n, i => move("step", n + 1 + i)) } else { [] }
     })
     ```
   - Right answer: a few seconds. README names two slow cases, hundreds of kinds and long detours, and this has two kinds and the shortest detours that there can be. With "skip" renamed to "step", 1.5 million moves take 2 s.
   - What it did: it rightly found "skip" unnecessary, but took this long. A release is no faster.

     | n | Moves | Time |
     |-|-|-|
     | 100,000 | 300,000 | 1.3 s |
     | 200,000 | 600,000 | 6 s |
     | 500,000 | 1.5 million | 33 s |
     | 1,000,000 | 3 million | 185 s |
   - The hub can also be a connected group. With a two-way ring of `n` states in its place, each with its own way in and way out, a skip's detour is still two steps. That took 1 s for `n` = 75,000, and 13 s for 300,000.

### For the owner to decide
- **A sampler's correct one-way moves can crowd its real fault out of the text.** Take four states with equal targets, "turn" to the next, and "jump" to the opposite one with acceptance 1/2. That's clean. Give state 0's jump the acceptance 1/3, and "turn" is FAULTY too. The three pairs shown are all the turn's, and the one that broke, 2 to 0, is left out. NOTES.md's rule on blame allows this.
- **Following the Hastings acceptances doesn't always mend a sampler.** On a one-way ring of three, with acceptances 1/3, 1/2 and 1/2, they're all 0, and the sampler then never moves. For two states that flip with 1/2 and 1/3, they're both 1, and the period is then 2. A second audit catches both, but README doesn't say to run one here.
- **Acceptances that are rounded from exp() can miss the target by a lot.** README says that the distance is "too small to show". Take a line of three states with costs 0, 40 and 1, where T is 1, a step off the end stays put, and acceptances are rounded as the weights are. The distance is 0.002, and with 50 in place of 40 it's 0.23. The audit is right, but a user may put a real miss down to rounding.
- **Only ASCII spaces get a kind's name quoted.** "a" followed by a no-break space or a zero-width one looks like "a" in the text, and `excusing(["a"])` has to match exactly.
