# Notes

## Open questions
There are none.

## Rules that must always hold
1. A move is reported for a wrong cost exactly when its claimed change differs from the full costs, however large they are.
2. Two states are reported as uneven exactly when the chances of proposing each from the other differ, as exact fractions, with all moves to the same destination added together.
3. A move is reported as having no reversal exactly when no move of any kind leads straight back.
4. A kind is called unnecessary exactly when every state can still reach all that it could without it, however large the search. Removing all the kinds that are said to be removable together loses no route either.
5. An audit never comes out clean if some state can't be reached from another, or a move leads outside the states, whatever is excused.
6. A trap can't be left without going uphill and isn't a best solution, and no trap is missed.
7. The printed report says what the audit found, so rules 4 to 6 also hold for someone who only reads that. With enough examples, a sampler's text shows every unbalanced pair exactly once.
8. Valid input is never refused, and no finding is listed twice.
9. A sampler's balance, and whether it keeps its target, are decided exactly, however large the numbers.
10. A sampler is never called clean unless, from any start, its chance of being in each state tends to the target share.
11. Excusing a kind changes no finding or count, and never hides a fault of another kind.
12. `Report` and `KindSummary` can't gain a field, since that would break a program whose pattern lists them all.

Rules 2, 3 and 11 are about `audit` alone. In rules 4 to 6, a sampler's move that's never accepted leads nowhere.

## Other rules
These are the ones that neither SPEC.md nor README.md gives.

### Moves
- A kind is listed even if all its moves have weight 0.
- A stray move counts as staying put. Its cost isn't checked, since the cost function is only called on valid states.
- A move to the same state is its own reversal, and has to claim a change of 0.
- A missing reversal is also an uneven pair, whose reverse chance is 0.
- Traps are judged by the full costs, and not by the claimed changes.
- An excused kind's moves still serve as reversals, links, detours and exits.

### Samplers
- The acceptance of a move of weight 0 isn't looked at.
- A move with acceptance 0 counts among its kind's moves.
- A Hastings acceptance goes by what's proposed, even if that's never accepted.
- A sampler stays put when a move is turned down, strays or leads to the same state, and when the state has no moves.
- A kind is only blamed for an unbalanced pair if its own flows across that pair differ.

### The order of findings
- Kinds are listed in the order that they first appear. Where either of two kinds could go, `removable_together` keeps the earlier.
- Groups are listed in the order of their first states.
- One state's uneven or unbalanced pairs are in the order of its moves, and aren't sorted by destination.

### The text
- It lists every kind, however few examples are asked for.
- It puts a kind in quotes, as JSON would, if its name is empty, begins or ends with a space, or has a comma, a colon, a quote or a control character. A state is written just as it's named, even over several lines.
- It marks an excused kind "excused" if it has faults, and "ok" if it has none. If one is marked "excused" and the audit is clean, the headline begins "No unexcused faults".
- Where examples name their kind, those of excused kinds come last under their heading, before the number of examples is applied. The order is otherwise the report's.
- It shows the most biased states first, whether they gain or lose, and a tie goes to the earlier state.
- It shows the largest gaps between a long-run share and its target first. Gaps that only rounding tells apart are a tie, however small they are, and it goes to the earlier state. But if some share is far out, which means that it misses its target by over a millionth of it, those that are right to within their own rounding come last.
