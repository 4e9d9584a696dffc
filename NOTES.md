# Notes

## Open questions
- **Should the report's unbalanced pairs be sorted by destination?** The ticket's case 4 has 2 to 0 third. One state's pairs are in the order of its moves, so it's third if "jump" is listed first, and fourth if "turn" is. No finding may change, so that order is kept.

## Rules that must always hold
1. A move is reported for a wrong cost exactly when its claimed change differs from the full costs, however large they are.
2. Two states are reported as uneven exactly when the chances of proposing each from the other differ, as exact fractions, with all moves to the same destination added together.
3. A move is reported as having no reversal exactly when no move of any kind leads straight back.
4. If I remove a kind that's called unnecessary, or all the kinds that are said to be removable together, every state can still reach all that it could before.
5. An audit never comes out clean if some state can't be reached from another, or a move leads outside my states.
6. A trap can't be left without going uphill and isn't a best solution, and no trap is missed.
7. The printed report says what the audit found, so rules 4 to 6 also hold for someone who only reads that.
8. Valid input is never refused, and no finding is listed twice.
9. A sampler's balance, and whether it keeps its target, are decided exactly, however large the numbers.
10. A sampler is never called clean unless, from any start, its chance of being in each state tends to the target share.
11. A program that only uses `audit` builds unchanged, gets the same answers and is no slower for there being an `audit_sampler`.
12. Excusing one kind never hides a fault of another.
13. Excusing a kind changes no finding or count.
14. A program that excuses nothing builds unchanged, gets the same answers and is no slower. So `Report` and `KindSummary` can't gain a field, which would break a pattern that lists them all.
15. With enough examples, a sampler's text shows every unbalanced pair exactly once.
16. A kind is called unnecessary exactly when every state can still reach all that it could without it, however large the search.

Rules 2, 3, 12 and 13 are about `audit` alone. Rule 5 holds whatever is excused. In rules 4 to 6 and 16, a sampler's move that's never accepted leads nowhere.

## Other rules
- Reachability is from every state, and not from one start.
- A plateau is a trap only if every exit is uphill.
- A move of weight 0 is never proposed. It isn't checked, and it's no reversal, link or detour. Its kind is still listed.
- A stray move takes its share of its state's proposals, and counts as staying put. Its cost isn't checked, since the cost function is only called on valid states.
- A move to the same state is its own reversal, and has to claim a change of 0.
- A missing reversal is also an uneven pair, whose reverse chance is 0.
- Each kind is judged by its own moves. It's only blamed for an uneven pair if its own moves between those two states are likelier one way than the other.
- Traps are judged by the full costs, and not by the claimed changes.
- Kinds are listed in the order that they first appear. Where either of two kinds could go, `removable_together` keeps the earlier.
- Groups are listed in the order of their first states. The text shows the most biased states first, whether they gain or lose, and a tie goes to the earlier state.
- The text lists every kind, however few examples are asked for.
- The text puts a kind in quotes, as JSON would, if its name is empty, begins or ends with a space, or has a comma, a colon, a quote or a control character. A state is written just as it's named, even over several lines.

### Excused kinds
- An excused kind's moves still serve as reversals, links, detours and exits.
- The text marks an excused kind "excused" if it has faults, and "ok" if it has none. If one is marked "excused" and the audit is clean, the headline begins "No unexcused faults".
- Where examples name their kind, those of excused kinds come last under their heading, before the number of examples is applied. The order is otherwise the report's.

### Samplers
- A target weight under 1 is refused, and so is a proposed move whose acceptance is outside 0 to 1 or has a denominator under 1. The acceptance of a move of weight 0 isn't looked at.
- A move with acceptance 0 takes its share of the proposals, counts among its kind's moves, and has its cost checked if its destination is valid. It isn't stray, and is no link, detour or exit from a trap.
- A Hastings acceptance goes by what's proposed, even if that's never accepted.
- Staying put is a round trip of length 1, whether a move is turned down, strays or leads to the same state, or the state has no moves.
- A sampler is clean exactly when it has no wrong cost or stray move, every state reaches every other, the target is kept and the period is 1. It may have unbalanced pairs.
- A kind is only blamed for an unbalanced pair if the target isn't kept, and its own flows across that pair differ.
- Long-run shares are right to 0.000000001. They're left out if some state can't reach another, or if there are over 2,048 states and the target isn't kept.
- The text shows the largest gaps between a long-run share and its target first. Gaps that only rounding tells apart are a tie, however small they are, and it goes to the earlier state. But if some share misses its target by over a millionth of it, those that are right to within their own rounding come last.
