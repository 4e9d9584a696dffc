# Notes

## Open questions
- **Reachable from where?** SPEC.md names no starting state. So a kind is only called unnecessary if every state can still reach all that it could before. A search that always starts in one state may need fewer kinds than that.
- **Biased under which acceptance rule?** SPEC.md gives none. So any difference between a forward and a reverse probability is reported, which is what plain Metropolis acceptance needs. A sampler that applies a Hastings correction is reported too, and the correction isn't audited.
- **Is a plateau a trap?** Only if every way off it goes uphill. A search that refuses moves of equal cost can also stop on a plateau that isn't reported.
- **Should kinds that undo each other be blamed together?** Each kind is judged by its own moves. So if "add" and "drop" balance each other, and a third kind makes the same two states uneven, all three are called faulty. Blaming fewer would need the author to say which kinds undo which.

## Rules that must always hold
1. A move is reported for a wrong cost exactly when its claimed change differs from the full costs, however large they are.
2. Two states are reported as uneven exactly when the chances of proposing each from the other differ, as exact fractions, with all moves to the same destination added together.
3. A move is reported as having no reversal exactly when no move of any kind leads straight back.
4. If I remove a kind that's called unnecessary, or all the kinds that are said to be removable together, every state can still reach all that it could before.
5. An audit never comes out clean if some state can't be reached from another, or a move leads outside my states.
6. A trap can't be left without going uphill and isn't a best solution, and no trap is missed.
7. The printed report says what the audit found, so rules 4 to 6 also hold for someone who only reads that.
8. Valid input is never refused, and no finding is listed twice.

## Other rules
- A move of weight 0 is never proposed. It isn't checked, and it's no reversal, link or detour. Its kind is still listed.
- A stray move takes its share of its state's proposals, and counts as staying put. Its cost isn't checked, since the cost function is only called on valid states.
- A move to the same state is its own reversal, and has to claim a change of 0.
- A missing reversal is also an uneven pair, whose reverse chance is 0.
- A kind is only blamed for an uneven pair if its own moves between those two states are likelier one way than the other. The cause may still be another kind, whose moves change one state's total weight.
- Traps are judged by the full costs, and not by the claimed changes.
- Kinds are listed in the order that they first appear. Where either of two kinds could go, `removable_together` keeps the earlier.
- Groups are listed in the order of their first states. The text shows the most biased states first, whether they gain or lose, and a tie goes to the earlier state.
- The text lists every kind, however few examples are asked for.
- The text puts a kind in quotes, as JSON would, if its name is empty, begins or ends with a space, or has a comma, a colon, a quote or a control character. A state is written just as it's named, even over several lines.
