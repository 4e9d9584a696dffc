# moveaudit
This Stet package checks the moves of a local search or a sampler. Faulty moves fail quietly: the search still runs, and just returns worse answers. You give the package an instance that's small enough to list, and it tries every move from every state. It reports wrong cost updates, moves with no way back, states that can't be reached and bias in which states get visited.

Add it to your project with `stet add DIR local/moveaudit`, where DIR is this folder.

## Auditing a search
This search steps left or right along a line. It looks fair, but each end has only one move. Save it as your project's src/main.stet, and `stet run src/main.stet` prints the report below it.

```stet
import local/moveaudit { Move, audit }

fn cost(x: Int) -> Int { x * x }

fn moves(x: Int) -> List<Move<Int>> {
  var found = List<Move<Int>>()
  if x > 0 { found.push(Move { kind: "left", to: x - 1, cost_change: 1 - 2 * x }) }
  if x < 3 { found.push(Move { kind: "right", to: x + 1, cost_change: 2 * x + 1 }) }
  found
}

fn main() -> u8 {
  report = audit([0, 1, 2, 3], cost, moves)
  Console.print("{report}")
  if report.is_clean() { 0 } else { 1 }
}
```
```
Faults found in 4 states. The best cost is 0.
Move kinds (2)
  right: FAULTY, 3 moves, 2 uneven pairs
  left: FAULTY, 3 moves, 2 uneven pairs
Uneven proposals (2)
  0 -> 1 has chance 1, and back has 1/2
  3 -> 2 has chance 1, and back has 1/2
Biased states (4)
  0 loses 50.0% of an even share in one step
  1 gains 50.0% of an even share in one step
  2 gains 50.0% of an even share in one step
  and 1 more
```
To mend it, give each end a second move that stays where it is. For a larger example, run `stet run demo/main.stet` in this folder, which audits a search for round trips.

### What you supply
- **The states** are all the valid ones, each listed once. Any type will do that can be a Map's key and owns its data, so use Text and not Str.
- **The cost** is an Int that you work out in full, where lower is better. Scale fractional costs to whole units.
- **The moves** are all that your search may propose from a state. A move's chance is its share of the `weight` of that state's moves, and each weighs 1 unless you say otherwise. A move of weight 0 is never proposed, so it isn't checked and leads nowhere.

If your search turns down a proposal because it's invalid, list it as a move to the same state, with a change of 0.

If it first picks one of two kinds evenly, and they have `a` and `b` moves from a state, give those moves the weights `b` and `a`. Where a kind has no moves, first give it one to the same state, or the other's would all weigh 0. If your search never picks such a kind, leave the weights at 1 there instead.

`audit` fails with a `Problem` if there are no states, a state is repeated, a weight is negative, or one state's weights add up to more than an Int holds.

### What the report says
`is_clean()` is true if no move has a fault and every state reaches every other, and `is_connected()` asks only the second. `faulty_kinds()` names the kinds that have a fault, and `describe(name, examples)` gives the text with your own names for states.

The report's fields list the findings. Each gives a state as its position in your list, and a move as `moves(states[from])[index]`.

| Field | What it lists |
|-|-|
| `wrong_costs` | Moves whose claimed change isn't the difference between the full costs |
| `stray_moves` | Moves to something that isn't in your list. They take their share of the proposals, but lead nowhere |
| `missing_reversals` | Moves that no move of any kind undoes in one step |
| `uneven_pairs` | Two states where one is likelier to propose the other than the reverse, with both chances as fractions |
| `biased_states` | States that gain or lose walkers in one step, if every state starts with one and every valid move is accepted |
| `islands` | Groups with no move between them. Good moves leave just one |
| `unreachable`, `dead_ends` | Groups that can be left but not entered, and entered but not left |
| `traps` | Groups of equal cost, worse than `best_cost`, that can't be left without going uphill |
| `unnecessary_kinds` | Kinds that can **each alone** be removed, with every state still reaching all that it did |
| `removable_together` | Kinds that can all be removed at once |
| `kinds` | Each kind's counts of moves and faults |

Uneven pairs matter to a sampler, and seldom to an optimizer. They're expected if your sampler applies a Hastings correction, which `audit_sampler` checks.

## Excusing a kind
Some moves are faulty on purpose. This optimizer's restart has no way back, and claims no change, since the search works the cost out afresh after it. Give its name to the report's `excusing`.

```stet
import local/moveaudit { Move, audit }

// Five states in a ring, where the cost is the distance from state 0.
fn cost(x: Int) -> Int { min(x, 5 - x) }

fn step(from: Int, to: Int) -> Move<Int> {
  Move { kind: "step", to, cost_change: cost(to) - cost(from) }
}

fn moves(x: Int) -> List<Move<Int>> {
  [step(x, (x + 1) % 5), step(x, (x + 4) % 5), Move { kind: "restart", to: 0, cost_change: 0 }]
}

fn main() -> u8 {
  judged = audit([0, 1, 2, 3, 4], cost, moves).excusing(["restart"])
  Console.print(judged.describe(x => "{x}", examples: 1))
  if judged.is_clean() { 0 } else { 1 }
}
```
```
No unexcused faults in 5 states. The best cost is 0.
Move kinds (2)
  step: ok, 10 moves
  restart: excused, 5 moves, 4 wrong costs, 2 missing reversals, 4 uneven pairs
Wrong costs (4)
  restart: 1 -> 0 claims 0, but is -1
  and 3 more
Missing reversals (2)
  restart: 2 -> 0
  and 1 more
Uneven proposals (4)
  1 -> 0 has chance 2/3, and back has 1/3
  and 3 more
Biased states (5)
  0 gains 133.3% of an even share in one step
  and 4 more
Each unnecessary by itself: restart
Removable together: restart
```
Names match exactly, and one that's repeated, or that no move has, does no harm. An excused kind is never called faulty, and its wrong costs and missing reversals don't count against the verdict. An uneven pair still counts if a kind that isn't excused is blamed for it. **A stray move or a state that can't be reached always counts,** whatever is excused.

`excusing` returns an `ExcusedReport`, which has its own `is_clean()`, `faulty_kinds()` and `describe`. Its field `report` is the audit just as it was, as in `judged.report.traps`. Nothing in that field is excused, so ask `judged` itself for the verdict. A sampler's kinds can't be excused.

## Auditing a sampler
A sampler aims at a target share for each state. It proposes a move by weight, and then accepts it or stays put. This one aims at 4/7, 2/7 and 1/7 by the Metropolis rule, and forgets that each end of its line has only one move.

```stet
import local/moveaudit { Acceptance, SamplerMove, audit_sampler }

fn cost(x: Int) -> Int { x }

// Each unit of cost halves a state's share.
fn target_weight(x: Int) -> Int { 1 << (2 - cost(x)) }

fn step(kind: Str, from: Int, to: Int) -> SamplerMove<Int> {
  (here, there) = (target_weight(from), target_weight(to))
  SamplerMove { kind, to, cost_change: to - from, acceptance: Acceptance(min(there, here), here) }
}

fn moves(x: Int) -> List<SamplerMove<Int>> {
  var found = List<SamplerMove<Int>>()
  if x > 0 { found.push(step("down", x, x - 1)) }
  if x < 2 { found.push(step("up", x, x + 1)) }
  found
}

fn main() -> u8 {
  report = audit_sampler([0, 1, 2], cost, target_weight, moves)
  Console.print("{report}")
  if report.is_clean() { 0 } else { 1 }
}
```
```
Faults found in 3 states. The best cost is 0.
FAULT: The target isn't kept, since the flow into some state differs from the flow out.
The period is 1.
The long-run shares' distance from the target is 0.158730159.
Move kinds (2)
  up: FAULTY, 2 moves, 2 unbalanced pairs
  down: FAULTY, 2 moves, 2 unbalanced pairs
Unbalanced pairs (2)
  0 -> 1 has flow 2/7, and back has 1/7. Hastings accepts 1/4, and 1 back
  2 -> 1 has flow 1/7, and back has 1/14. Hastings accepts 1, and 1 back
Long-run shares (3)
  1 has 0.444444444, and its target is 0.285714286
  0 has 0.444444444, and its target is 0.571428571
  2 has 0.111111111, and its target is 0.142857143
```
To balance a pair, give its moves, both ways, their Hastings acceptances in place of their own. **Then audit again,** since balancing the pairs doesn't always mend a sampler. On a one-way ring those acceptances are all 0, which stops every move, and for two states that flip they can both be 1, which leaves a period of 2.

A Hastings acceptance can also be too large to give back, since it's a fraction of any size and both parts of an `Acceptance` are Ints. `to_int()` on its `numerator` or `denominator` is then none.

### What else you supply
- **A target weight** for each state is an Int of at least 1. The state's target share is its weight over the total.
- **An acceptance** for each move is 1 unless you say otherwise. Use 0 for a move that your sampler turns down as invalid. Such a move takes its share of the proposals, but leads nowhere and isn't stray. Its cost is still checked if its destination is valid.

`audit_sampler` fails as `audit` does. It also fails with a `SamplerProblem`, which names a state, if a target weight is under 1, or a proposed move's acceptance is outside 0 to 1 or has a denominator under 1.

### What a sampler's report says
It has these fields in place of `missing_reversals`, `uneven_pairs` and `biased_states`. The *flow* from one state to another is its target share times its chance of stepping there, by any move.

| Field | What it has |
|-|-|
| `unbalanced_pairs` | Two states whose flows differ, with both flows and the Hastings acceptance for each way that's proposed, as exact `BigFraction`s |
| `keeps_target` | Whether the flow into each state equals the flow out |
| `period` | The greatest common divisor of the lengths of all round trips, where staying put is one of length 1. It's none unless every state reaches every other |
| `long_run` | `:found(visits)`, with each state's long-run share in `shares`, its target in `target_shares`, and half the sum of their gaps in `distance`, all right to 0.000000001. Otherwise it's `:not_connected`, or `:too_many_states` if there are over 2,048 and the target isn't kept |

A `Share` prints readably however tiny it is, as in 2.28850e-954, and `to_float()` gives the nearest F64.

A sampler is clean if it has no wrong cost or stray move, every state reaches every other, the target is kept and the period is 1. The chance of being in each state then tends to its target share from any start, though that may take very long. Unbalanced pairs can cancel out, as on a one-way ring, so a kind is only blamed for one if the target isn't kept.

### Giving a temperature in whole weights
At a temperature T, a state's share is in proportion to exp(-cost / T). If your costs run from `best` to `worst`, there are two ways to get whole weights.
- **The exact way** is to pick whole numbers `a < b`, so that each unit of cost multiplies a share by a/b, and T is 1 / ln(b/a). Give a state the weight `a.pow(cost - best) * b.pow(worst - cost)`, and accept a rise of `d` with `Acceptance(a.pow(d), b.pow(d))`. The weights have to fit in an Int, so the costs can span 62 with 1/2, but only 18 with 9/10.
- **Rounding** works for any T and any span. Take the whole part of 10^18 × exp(-(cost - best) / T), or 1 if that's 0. All the states that are over about 41 T worse than the best then weigh the same.

Work each acceptance out from the whole weights, as the example does. Balance is decided exactly, so one that you round from exp() by itself will usually miss the target. **That miss is real, and can be large.** On a line of three states with costs 0, 50 and 1, where T is 1, rounding the steps up as the weights are rounded leaves a distance of 0.23.

## Before you act on a report
**The cause of a fault may be another kind.** Both audits judge each kind by its own moves. If "add" and "drop" undo each other, and a third kind upsets the same two states, all three are called faulty. A kind can also upset others and not be named, just by taking a share of one state's proposals. An excused kind still does that, which is why the restart above is listed for state 0 too.

**The audit can't tell which unbalanced pair is the cause.** Once the target isn't kept, correct one-way moves are blamed too. So the text then puts "Unbalanced pairs with nothing proposed back" after "Unbalanced pairs", each with its own count and examples. A move that's proposed but never accepted counts as proposed.

**Audit again after you remove a kind.** Calling a kind unnecessary only goes by which states can be reached. It may still speed a search up or lead out of traps, and removing it changes the other moves' chances. A kind that only stays put is always called unnecessary, though it may be all that keeps a sampler's target or makes its period 1. A sampler's text ends with this warning whenever it names removable kinds.

## Size and speed
These figures are rough, and the times differ several times over from one machine to another.

For each million moves, either audit takes a second or two, and from about 150 to 400 MB. More than 2^30 states or moves cause a panic, where a move that has no route back counts twice.

If a sampler's target isn't kept, solving for its long-run shares can add several seconds at 2,048 states. Exact sums over many different denominators grow faster than their terms, which shows once there are tens of thousands.

In both audits, finding the unnecessary kinds is slower in three cases. A one-way move's detour is found quickly if it goes through something *busy*. That's a state, or a group of states that all reach each other, where the other kinds' moves in and out number over half the square root of all the moves.
- **There are hundreds of kinds.** Each adds a few passes over all the moves, so keep a move's arguments out of its kind's name.
- **One-way moves have detours of three steps or more that pass nothing busy.** The time is quadratic if a large part of the states is within that many steps of each move's end, as in a tree that narrows and widens again. A one-way line of a million states, with leaps of half its length, can take a minute or more.
- **Thousands of states are nearly busy.** The work for two-step detours can then grow as the moves to the power 1.5.

## What's proved
These hold whenever `audit` returns or fails. A move of weight 0 doesn't count as a move in any of them.
- Input is accepted exactly when it's valid and your functions don't fail. A `Problem` is one that the input really has, at the state that it names.
- The wrong costs, stray moves, missing reversals and uneven pairs are exactly those that the first table describes, with the right kinds, states and numbers. A stray move is never listed as a wrong cost or a missing reversal. Chances add together all the moves to the same destination. They're in lowest terms, so two `Fraction`s are `==` exactly when they're the same number.
- The islands, unreachable groups, dead ends and traps are exactly those that it describes too, with all their states and the right best costs. From any state, a search can get to a best one or into a listed trap without going uphill.
- The unnecessary kinds are exactly those that can each be removed without losing a route. Removing all that are removable together loses none either, and removing one more would.
- None of those findings is listed twice.
- `is_connected()` and `is_clean()` are just as described above, where a fault is a wrong cost, a stray move, a missing reversal or an uneven pair.
- A kind is called faulty exactly when it has a wrong cost, a stray move or a missing reversal, or its own moves are likelier one way than the other across an uneven pair.
- Excusing changes no finding or count, and takes just the kinds that you name out of `faulty_kinds()`. The audit is then clean exactly when no faulty kind is left, no move strays, and every state reaches every other, even if only by excused moves.

`audit_sampler` first checks and records your input, and lists the stray moves. That step is only tested. Whenever it returns, these hold of what it recorded.
- Two states are listed as unbalanced exactly when their flows differ. They're listed once, with the larger flow first, and both flows and both Hastings acceptances have the right values, however large the numbers. That reducing a fraction keeps its value is checked on every call.
- `keeps_target`, `period` and `is_clean()` are just as described above. That a clean sampler tends to its target is the convergence theorem for Markov chains, which is only tested here.
- The wrong costs, groups, traps and removable kinds are the right ones, as they are for `audit`.

### Where the proofs stop
- All of that is proved if your states are Ints, and your functions don't log, draw random numbers or have any other effect.
- Other states and functions go through the same code. Given the moves that were recorded, the wrong costs, missing reversals, uneven and unbalanced pairs, groups, traps, removal, target and period are still proved. Checking and recording your input, stray moves, blame, excusing and the verdicts are then only tested.
- It isn't proved that either audit ends, or that it never panics. Indexes and sums that aren't proved safe are checked at run time, and so is that each recorded move has a known kind and, unless it leads nowhere, a known state.
- The claims of Stet's own std, big and graph packages are assumed.

If your project runs `stet prove`, it proves some of this package's claims again, which can take half a minute or so the first time.

## What's only tested
The tests compare both audits with slow and plain versions, on generated searches and samplers of up to 90 states. These rest on tests alone:
- Biased states, each kind's counts, the order of kinds, and which of two interchangeable kinds is kept are only tested. So is that each of your functions is called once for each state.
- A sampler's faulty kinds are only tested, and so is that its fractions are in lowest terms.
- The printed text is read back and compared with the report. The wording of a refusal is tested on examples.
- Long-run shares and the distance are worked out in floating point. They're compared with exact solutions on up to 18 states, and with known answers on up to 2,048.
- This page's three examples are run, and its advice on two kinds, temperatures, Hastings acceptances and removing a kind is followed and audited.
- Inputs of a few million moves are audited, and on over forty shapes the work has to grow little faster than the moves.

## Working on the package
Start reading at moveaudit.stet, which has both audits and what they promise. It calls the modules in src/, where a file whose name ends in `_proof` has steps that only the prover needs. NOTES.md has the rules that a change must keep.
- **tests/** has the tests of what a user sees, which `stet test` runs. The few tests of one module's insides are beside it in src/.
- **tests/helpers/** has no tests. It has the generators, slow models and other code that the tests and scripts share.
- **test/** has scripts, since that's the folder where `stet test --scripts` looks for them. They audit large inputs, count the work, and import the package into a new project.

A change has to pass `stet prove --thorough`, and then `stet test --thorough --scripts`.
