# moveaudit
A Stet package that checks the moves of a local search or a sampler. Faulty moves fail quietly: the search still runs, and just returns worse answers. Give `audit` an instance that's small enough to list, and it tries every move from every state. For a sampler that aims at a target and turns some moves down, use [`audit_sampler`](#auditing-a-sampler).

Add it to your project with `stet add DIR local/moveaudit`, where DIR is this folder.

## An example
This sampler steps left or right along a line. It looks fair, but the ends have only one move.

```stet
import local/moveaudit { Move, audit }

fn cost(x: Int) -> Int { x * x }

fn moves(x: Int) -> List<Move<Int>> {
  var found = List<Move<Int>>()
  if x > 0 { found.push(Move { kind: "left", to: x - 1, cost_change: 1 - 2 * x }) }
  if x < 3 { found.push(Move { kind: "right", to: x + 1, cost_change: 2 * x + 1 }) }
  found
}

fn main() -> u8 {
  report = audit([0, 1, 2, 3], cost, moves)
  Console.print("{report}")
  if report.is_clean() { 0 } else { 1 }
}
```
```
Faults found in 4 states. The best cost is 0.
Move kinds (2)
  right: FAULTY, 3 moves, 2 uneven pairs
  left: FAULTY, 3 moves, 2 uneven pairs
Uneven proposals (2)
  0 -> 1 has chance 1, and back has 1/2
  3 -> 2 has chance 1, and back has 1/2
Biased states (4)
  0 loses 50.0% of an even share in one step
  1 gains 50.0% of an even share in one step
  2 gains 50.0% of an even share in one step
  and 1 more
```
To mend it, give each end a second move that stays where it is. demo/ audits a search for round trips, and `stet run demo/main.stet` runs it.

## What you supply
- **States:** every valid state, once. Any type will do that can be a Map's key and owns its data, so use Text and not Str.
- **A cost:** an Int, worked out in full, where lower is better. Scale fractional costs to whole units.
- **Moves:** all that your search may propose from a state. A move's chance is its share of the `weight` of that state's moves, and each weighs 1 unless you say otherwise. A move of weight 0 is never proposed, so it isn't checked and leads nowhere.
  - If your search turns down a proposal because it's invalid, list it as a move to the same state, with a change of 0.
  - If it first picks one of two kinds evenly, and they have `a` and `b` moves here, give those moves the weights `b` and `a`. Where a kind has no moves, first give it one to the same state, or the other's would all weigh 0. If your search never picks such a kind, leave the weights at 1 there instead.

`audit` fails with a `Problem` if there are no states, a state is repeated, a weight is negative, or one state's weights add up to more than an Int holds.

## What the report says
A finding gives a state as its position in your list, and a move as `moves(states[from])[index]`.

| Field | What it lists |
|-|-|
| `wrong_costs` | Moves whose claimed change isn't the difference between the full costs |
| `stray_moves` | Moves to something that isn't in your list |
| `missing_reversals` | Moves that no move of any kind undoes in one step |
| `uneven_pairs` | Two states where one is likelier to propose the other than the reverse, with both chances as fractions |
| `biased_states` | States that gain or lose walkers in one step, if every state starts with one and every valid move is accepted |
| `islands` | Groups with no move between them. Good moves leave just one |
| `unreachable`, `dead_ends` | Groups that can be left but not entered, and entered but not left |
| `traps` | Groups of equal cost, worse than `best_cost`, that can't be left without going uphill |
| `unnecessary_kinds` | Kinds that can **each alone** be removed, with every state still reaching all that it did |
| `removable_together` | Kinds that can all be removed at once |
| `kinds` | Each kind's counts of moves and faults |

`faulty_kinds()` names the kinds that have a fault, `is_connected()` says whether every state reaches every other, and `is_clean()` asks for no faults and that too. `describe(name, examples)` is the text above, with your own names for states.

An unnecessary kind may still speed a search up or lead out of traps, and removing it changes the other moves' chances, so audit again afterward. Uneven pairs matter to a sampler, and seldom to an optimizer. If your sampler applies a Hastings correction they're expected, and `audit_sampler` checks that correction.

**The cause of a fault may be another kind.** In both audits each kind is judged by its own moves. If "add" and "drop" undo each other, and a third kind upsets the same two states, all three are called faulty. A kind can also upset others and not be named, just by taking a share of one state's proposals.

## Excusing a kind
Some moves are faulty on purpose. This optimizer's restart has no way back, and claims no change, since the search works the cost out afresh after it. Give its name to the report's `excusing`.

```stet
import local/moveaudit { Move, audit }

// Five states in a ring, where the cost is the distance from state 0.
fn cost(x: Int) -> Int { min(x, 5 - x) }

fn step(from: Int, to: Int) -> Move<Int> {
  Move { kind: "step", to, cost_change: cost(to) - cost(from) }
}

fn moves(x: Int) -> List<Move<Int>> {
  [step(x, (x + 1) % 5), step(x, (x + 4) % 5), Move { kind: "restart", to: 0, cost_change: 0 }]
}

fn main() -> u8 {
  judged = audit([0, 1, 2, 3, 4], cost, moves).excusing(["restart"])
  Console.print(judged.describe(x => "{x}", examples: 1))
  if judged.is_clean() { 0 } else { 1 }
}
```
```
No unexcused faults in 5 states. The best cost is 0.
Move kinds (2)
  step: ok, 10 moves
  restart: excused, 5 moves, 4 wrong costs, 2 missing reversals, 4 uneven pairs
Wrong costs (4)
  restart: 1 -> 0 claims 0, but is -1
  and 3 more
Missing reversals (2)
  restart: 2 -> 0
  and 1 more
Uneven proposals (4)
  1 -> 0 has chance 2/3, and back has 1/3
  and 3 more
Biased states (5)
  0 gains 133.3% of an even share in one step
  and 4 more
Each unnecessary by itself: restart
Removable together: restart
```
`excusing` returns an `ExcusedReport`, which has its own `is_clean()`, `faulty_kinds()`, `describe` and text. Its field `report` is the audit just as it was, with every finding and count, as in `judged.report.traps`. Nothing in that field is excused, so ask `judged` itself for the verdict.
- An excused kind is never called faulty, and its wrong costs and missing reversals don't count against the verdict. An uneven pair still counts if a kind that isn't excused is blamed for it.
- **A stray move or a state that can't be reached always counts,** whatever is excused. If your search turns down an invalid restart, list that as a move to the same state.
- An excused kind's moves are still proposed, so they can make another kind uneven. That's why the restart above is listed for state 0 too: without it, that state's steps would be likelier than the steps back.
- Names match exactly. One that's repeated, or that no move has, does no harm.

A sampler's kinds can't be excused.

## Auditing a sampler
A sampler proposes a move by weight, and then accepts it or stays put. This one aims at the shares 4/7, 2/7 and 1/7 by the Metropolis rule, and forgets that the ends of its line have only one move.

```stet
import local/moveaudit { Acceptance, SamplerMove, audit_sampler }

fn cost(x: Int) -> Int { x }

// Each unit of cost halves a state's share.
fn target_weight(x: Int) -> Int { 1 << (2 - cost(x)) }

fn step(kind: Str, from: Int, to: Int) -> SamplerMove<Int> {
  (here, there) = (target_weight(from), target_weight(to))
  SamplerMove { kind, to, cost_change: to - from, acceptance: Acceptance(min(there, here), here) }
}

fn moves(x: Int) -> List<SamplerMove<Int>> {
  var found = List<SamplerMove<Int>>()
  if x > 0 { found.push(step("down", x, x - 1)) }
  if x < 2 { found.push(step("up", x, x + 1)) }
  found
}

fn main() -> u8 {
  report = audit_sampler([0, 1, 2], cost, target_weight, moves)
  Console.print("{report}")
  if report.is_clean() { 0 } else { 1 }
}
```
```
Faults found in 3 states. The best cost is 0.
FAULT: The target isn't kept, since the flow into some state differs from the flow out.
The period is 1.
The long-run shares' distance from the target is 0.158730159.
Move kinds (2)
  up: FAULTY, 2 moves, 2 unbalanced pairs
  down: FAULTY, 2 moves, 2 unbalanced pairs
Unbalanced pairs (2)
  0 -> 1 has flow 2/7, and back has 1/7. Hastings accepts 1/4, and 1 back
  2 -> 1 has flow 1/7, and back has 1/14. Hastings accepts 1, and 1 back
Long-run shares (3)
  1 has 0.444444444, and its target is 0.285714286
  0 has 0.444444444, and its target is 0.571428571
  2 has 0.111111111, and its target is 0.142857143
```
To mend it, give the moves of each pair, both ways, their Hastings acceptances in place of their own. **A reported Hastings acceptance can be too large to give back,** since it's a fraction of any size, and both parts of an `Acceptance` are Ints. `to_int()` on its `numerator` or `denominator` is then none.

Besides what `audit` takes, you supply:
- **A target weight** for each state, which is an Int of at least 1. Its target share is its weight over the total.
- **An acceptance** for each move, which is 1 unless you say otherwise. A move with acceptance 0 takes its share of the proposals but leads nowhere, so use that for one that your sampler turns down as invalid. It isn't stray, and is no link, detour or exit from a trap. Its cost is still checked if its destination is valid.

`audit_sampler` fails as `audit` does, or with a `SamplerProblem` that names a state, if a target weight is under 1, or a proposed move's acceptance is outside 0 to 1 or has a denominator under 1.

Its report has these fields in place of `missing_reversals`, `uneven_pairs` and `biased_states`. The *flow* from one state to another is its target share times its chance of stepping there, by any move.

| Field | What it has |
|-|-|
| `unbalanced_pairs` | Two states whose flows differ, with both flows and the Hastings acceptance for each way that's proposed, as exact `BigFraction`s |
| `keeps_target` | Whether the flow into each state equals the flow out |
| `period` | The greatest common divisor of the lengths of all round trips, where staying put is one of length 1. It's none unless every state reaches every other |
| `long_run` | `:found(visits)`, with each state's long-run share in `shares`, its target in `target_shares`, and half the sum of their gaps in `distance`, all right to 0.000000001. Otherwise it's `:not_connected`, or `:too_many_states` if there are over 2,048 and the target isn't kept |

A `Share` prints readably however tiny it is, as in 2.28850e-954, and `to_float()` gives the nearest F64.

`is_clean()` asks for no wrong cost or stray move, that every state reaches every other, that the target is kept and that the period is 1. The chance of being in each state then tends to its target share, from any start, though it may take very long. Unbalanced pairs can cancel out, as on a one-way ring, so a kind is only blamed for one if the target isn't kept.

**The audit can't tell which pair is the cause.** Once the target isn't kept, correct one-way moves are blamed too. So that neither sort crowds out the other, the text then has "Unbalanced pairs with nothing proposed back" after "Unbalanced pairs", each with its own count and examples. A move that's proposed but never accepted counts as proposed.

**Removing a kind can spoil the target or the period, so audit again without it.** `unnecessary_kinds` and `removable_together` only go by which states can be reached. A kind that only stays put is always among the unnecessary ones, though it may be all that makes the period 1, or that evens out the other moves' chances. A text that names removable kinds ends with that warning.

### Giving a temperature in whole weights
At a temperature T, a state's share is in proportion to exp(-cost / T). Say that your costs run from `best` to `worst`.
- **Exactly.** Pick whole numbers `a < b`, so that each unit of cost multiplies a share by a/b. That's T = 1 / ln(b/a), so 1/2 is about 1.44, and 9/10 about 9.49. Give a state the weight `a.pow(cost - best) * b.pow(worst - cost)`, and accept a rise of `d` with `Acceptance(a.pow(d), b.pow(d))`. The weights have to fit in an Int, so the costs can span 62 with 1/2, but only 18 with 9/10.
- **By rounding,** for any T and any span. Take the whole part of 10^18 × exp(-(cost - best) / T), or 1 if that's 0. All the states that are over about 41 T worse than the best then weigh the same. Work each acceptance out from those whole weights, as the example does. Balance is decided exactly, so one that you round from exp() by itself will usually miss the target. **That miss can be large, and the reported distance is real.** Take a line of three states with costs 0, 50 and 1, where T is 1. If both steps up the barrier are rounded as the weights are, they're accepted with 1/10^18, and the shares miss by a distance of 0.23.

## Size
40,320 tours with 2.3 million moves take about 3 seconds and 350 MB, and 362,880 tours with 26 million take about 40 seconds and 3.5 GB. More than 2^30 states or moves cause a panic, where a move that has no route back counts twice.

`audit_sampler` takes about a second for 1.1 million moves, and 19 seconds and 5.3 GB for 13 million. If the target isn't kept, solving for the long-run shares adds a few seconds at 2,048 states. That many with a move between every two, all unbalanced, take 13 seconds and 2.2 GB. Exact sums over many different denominators grow faster than their terms: 20,000 from one state to another take 1.5 seconds.

A one-way move's detour is quickly found if it goes through a busy state, or a busy group of states that all reach each other. A search of that shape takes about a second for 1.5 million moves, and 13 seconds for 15 million. A state or a group is busy if the other kinds' moves into and out of it number over half the square root of all the moves, which is about 600 of 1.5 million.

In both audits, finding unnecessary kinds can take longer in three cases:
- **Hundreds of kinds.** Each adds a few passes over all the moves. A million moves take half a second as one kind, and 20 seconds as 1,000 kinds. So keep a move's arguments out of its kind's name.
- **One-way moves whose detours take three steps or more, and pass nothing busy.** The time is quadratic if a large part of the states is within that many steps of each move's end. A one-way line with leaps of half its length takes under a second for 100,000 states, and 45 seconds for a million. Skips across a tree that narrows to one state and widens again take 10 seconds for 1.5 million moves, even if their detours are only seven steps.
- **Thousands of states that are nearly busy.** The work for two-step detours can then grow as the moves to the power 1.5. At 1.5 million moves, that about doubles the time.

## What's proved
These hold whenever `audit` returns or fails. A move of weight 0 doesn't count as a move in any of them. A stray move takes its share of the proposals, but is no link, detour or exit from a trap.
- **Input.** It's accepted exactly when it's valid and your functions don't fail. A `Problem` is one that the input really has, at the state that it names.
- **Wrong costs.** A move between valid states is listed exactly when its claimed change is wrong, and the listed numbers are right.
- **Stray moves.** A move is listed exactly when it leads outside your states, with its own kind and destination.
- **Missing reversals.** A move between valid states is listed exactly when no move leads straight back.
- **Uneven pairs.** Two states are listed exactly when their chances differ, with all moves to the same destination added together. Both fractions are right and in lowest terms, and two Fractions are `==` exactly when they're the same number.
- **Groups.** The islands, unreachable groups, dead ends and traps are just those that the table above describes, with all their states and the right best costs.
- **Traps.** A trap isn't a best solution, and every move out of it goes uphill. From any state, a search can get to a best one or into a listed trap without going uphill.
- **Removal.** A kind is called unnecessary exactly when removing it leaves every state able to reach all that it could before. Removing all that are removable together loses no route either, and removing one more would.
- **Verdicts.** `is_connected()` is true exactly when every state reaches every other. `is_clean()` is true exactly when that's so and there's no wrong cost, stray move, missing reversal or uneven pair.
- None of those findings is listed twice.
- **Blame.** A kind is called faulty exactly when it has a wrong cost, a stray move or a missing reversal, or its own moves are likelier one way than the other across an uneven pair.
- **Excusing.** It changes no finding or count. It takes the kinds that you name out of `faulty_kinds()`, and leaves the rest. The audit is then clean exactly when no faulty kind is left, no move strays, and every state reaches every other, even if only by excused moves.

`audit_sampler` first records your costs, target weights, moves and acceptances, and lists the stray moves. That step is only tested, and so is which input it refuses. Whenever it returns, these hold of what it recorded.
- **Unbalanced pairs.** Two states are listed exactly when their flows differ. They're listed once, with the larger flow first. Both flows and both Hastings acceptances have the right values, however large the numbers. That reducing a fraction keeps its value is checked on every call.
- **The target.** `keeps_target` is true exactly when the flow into every state equals the flow out.
- **The period.** There's one exactly when every state reaches every other, and it's the greatest common divisor of the lengths of all round trips.
- **The verdict.** `is_clean()` is true exactly when no wrong cost or stray move is listed, every state reaches every other, the target is kept and the period is 1. That such a sampler tends to its target from any start is the convergence theorem for Markov chains, which isn't proved here.
- **Wrong costs, groups, traps and removal** are as above, where a move that's never accepted has its cost checked, and leads nowhere.

### Where the proofs stop
- The rules above are proved if your states are Ints, and your functions don't log, draw random numbers or have any other effect.
- Other states and functions go through the same code. Given the moves that were recorded, these are still proved: wrong costs, missing reversals, uneven and unbalanced pairs, groups, traps, removal, the target and the period. The rest is then only tested: checking and recording your input, stray moves, blame, excusing and the verdicts.
- It isn't proved that either audit ends, or that it never panics. Indexes and sums that aren't proved safe are checked at run time, and so is that each recorded move has a known kind and, unless it leads nowhere, a known state.
- The claims of Stet's own std, big and graph packages are assumed.

If your project runs `stet prove`, it proves some of this package's claims again, which takes up to half a minute the first time.

### What's only tested
- Biased states, each kind's counts and the order of kinds are compared with slow and plain versions, as the proved findings are too. The generated searches have up to 90 states, whose values aren't their positions.
- The printed report is compared line by line with the report's fields on those searches, and its headline and its advice on removal are tried against the search itself. It's compared again with no kind excused, every kind, each kind and all but each. Kinds with awkward names are read back from it.
- The wording of a `Problem`, that each of your functions is called once for each state, and which of two stand-ins is kept are tested on examples.
- The advice above on weighing two kinds is compared with the chances that it should give.
- For a sampler, refusals are tested on examples. Stray moves, each kind's counts, `faulty_kinds()`, that fractions are in lowest terms and the text are compared with plain versions on generated samplers, as the proved findings are too. Those that are called clean are run for 2^400 steps from every start, and have to reach the target.
- Long-run shares and the distance are worked out in floating point, by a method that never subtracts to find a share, and with exponents that don't run out. They're compared with exact solutions on up to 18 states, and with known answers on up to 2,048. Their order in the text is compared with their exact gaps.
- The advice on temperatures, and on using the Hastings acceptances, is followed and audited. So is the advice to audit again after removing a kind.
- Scripts audit searches of up to 2.3 million moves and samplers of up to 4.2 million, check on over forty shapes that the work grows little faster than the moves, and import the package into a new project, where they run the three examples above.
