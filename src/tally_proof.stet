// What the loops that count moves and faults have done so far.

part of tally

spec fn are_counted<State>(
  tallies: Map<Text, Tally>,
  graph: MoveGraph,
  wrong: [WrongCost],
  strays: [StrayMove<State>],
) -> Bool {
  tallies.keys() == graph.kinds
    and every name, tally in tallies { tally.name == name and counts(tally, wrong, strays) }
}
