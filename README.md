# moveaudit
A Stet package that checks the moves of a local search or a sampler. Faulty moves fail quietly: the search still runs, and just returns worse answers. Give `audit` an instance that's small enough to list, and it tries every move from every state.

Add it to your project with `stet add DIR local/moveaudit`, where DIR is this folder.

## An example
This sampler steps left or right along a line. It looks fair, but the ends have only one move.

```stet
import local/moveaudit { Move, audit }

fn cost(x: Int) -> Int { x * x }

fn moves(x: Int) -> List<Move<Int>> {
  var found = List<Move<Int>>()
  if x > 0 { found.push(Move { kind: "left", to: x - 1, cost_change: 1 - 2 * x }) }
  if x < 3 { found.push(Move { kind: "right", to: x + 1, cost_change: 2 * x + 1 }) }
  found
}

fn main() -> u8 {
  report = audit([0, 1, 2, 3], cost, moves)
  Console.print("{report}")
  if report.is_clean() { 0 } else { 1 }
}
```
```
Faults found in 4 states. The best cost is 0.
Move kinds (2)
  right: FAULTY, 3 moves, 2 uneven pairs
  left: FAULTY, 3 moves, 2 uneven pairs
Uneven proposals (2)
  0 -> 1 has chance 1, and back has 1/2
  3 -> 2 has chance 1, and back has 1/2
Biased states (4)
  0 loses 50.0% of an even share in one step
  1 gains 50.0% of an even share in one step
  2 gains 50.0% of an even share in one step
  and 1 more
```
To mend it, give each end a second move that stays where it is. demo/ audits a search for round trips, and `stet run demo/main.stet` runs it.

## What you supply
- **States:** every valid state, once. Any type will do that can be a Map's key and owns its data, so use Text and not Str.
- **A cost:** an Int, worked out in full, where lower is better. Scale fractional costs to whole units.
- **Moves:** all that your search may propose from a state. A move's chance is its share of the `weight` of that state's moves, and each weighs 1 unless you say otherwise.
  - If your search turns down a proposal because it's invalid, list it as a move to the same state, with a change of 0.
  - If it first picks one of two kinds evenly, and they have `a` and `b` moves here, give those moves the weights `b` and `a`.

`audit` fails with a `Problem` if there are no states, a state is repeated, a weight is negative, or one state's weights add up to more than an Int holds.

## What the report says
A finding gives a state as its position in your list, and a move as `moves(states[from])[index]`.

| Field | What it lists |
|-|-|
| `wrong_costs` | Moves whose claimed change isn't the difference between the full costs |
| `stray_moves` | Moves to something that isn't in your list |
| `missing_reversals` | Moves that no move of any kind undoes in one step |
| `uneven_pairs` | Two states where one is likelier to propose the other than the reverse, with both chances as fractions |
| `biased_states` | States that gain or lose walkers in one step, if every state starts with one and every valid move is accepted |
| `islands` | Groups with no move between them. Good moves leave just one |
| `unreachable`, `dead_ends` | Groups that can be left but not entered, and entered but not left |
| `traps` | Groups of equal cost, worse than `best_cost`, that can't be left without going uphill |
| `unnecessary_kinds` | Kinds that can **each alone** be removed, with every state still reaching all that it did |
| `removable_together` | Kinds that can all be removed at once |
| `kinds` | Each kind's counts of moves and faults |

`faulty_kinds()` names the kinds that have a fault, `is_connected()` says whether every state reaches every other, and `is_clean()` asks for no faults and that too. `describe(name, examples)` is the text above, with your own names for states.

An unnecessary kind may still speed a search up or lead out of traps, and removing it changes the other moves' chances, so audit again afterward. Uneven pairs matter to a sampler, and seldom to an optimizer. If your sampler applies a Hastings correction they're expected, and that correction isn't audited.

## Size
40,320 tours with 2.3 million moves take about 3 seconds and 400 MB, and 362,880 tours with 26 million take about 40 seconds and 4 GB. Each kind adds a few passes over all the moves. Where most moves are one-way, finding unnecessary kinds is quadratic: a line of 100,000 states takes under a second, and a million take 45 seconds. More than 2^30 states or moves cause a panic.

## What's proved
These hold for any report that `audit` returns:
- A move between valid states is listed as a wrong cost exactly when its claimed change is wrong, and the listed numbers are right.
- Such a move is listed as a missing reversal exactly when no move leads straight back.
- Two states are listed as uneven exactly when their chances differ, with all moves to the same destination added together, and both fractions are right.
- Removing any one unnecessary kind, or all that are removable together, leaves every state able to reach all that it could before.

The proofs are about the move graph, for any graph. That the graph holds just what your functions return is proved for the states and functions in this project, which are Ints and lists of them, and assumes that the functions have no effects.

These are only tested, against slow and plain versions on generated searches: that no unnecessary kind is missed, stray moves, biased states, islands, unreachable groups, dead ends, traps, each kind's counts, and the verdicts. The wording, and which inputs `audit` refuses, are tested on examples. Indexes and sums that aren't proved safe are checked at run time.
