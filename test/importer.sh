#!/bin/sh
# Adds the package to a new project, and runs and proves that. An importer has to prove the package's
# type claims and `proved require`s for its own states and functions, so this one's are awkward: they
# have effects, and one can fail.
set -eu

package=$PWD
project=$(mktemp -d)
trap 'rm -rf "$project"' EXIT
cd "$project"
stet new . tool empty
stet add "$package" local/moveaudit

cat > src/main.stet <<'END'
import local/moveaudit { Move, audit }

data Board { name: Text, lit: List<Bool> }
data TooDark {}

fn cost(board: Board) -> Int {
  Log.line("costing {board.name}")
  if board.lit.is_empty() { fail TooDark {} }
  board.lit.count(on => on)
}

fn moves(board: Board) -> List<Move<Board>> {
  var found = List<Move<Board>>(), at = 0
  while at < board.lit.size {
    var to = copy board
    to.lit[at] = not to.lit[at]
    found.push(Move {
      kind: "flip",
      to,
      cost_change: if to.lit[at] { 1 } else { -1 },
      weight: 1 + Random.below(1),
    })

    at += 1
  }

  found
}

fn main() {
  boards: List<Board> = [Board { name: "a", lit: [false] }, Board { name: "a", lit: [true] }]
  Console.print(audit(boards, cost, moves).describe(board => "{board.lit}"))
}
END

stet run src/main.stet | grep -Fx 'No faults in 2 states. The best cost is 0.'
stet prove
