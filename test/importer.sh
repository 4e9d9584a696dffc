#!/bin/sh
# Adds the package to a new project, and runs and proves that. An importer has to prove the package's
# type claims and `proved require`s for its own states and functions, so this one's are awkward: they
# have effects, and one can fail.
set -eu

package=$PWD
project=$(mktemp -d)
trap 'rm -rf "$project"' EXIT
cd "$project"
stet new . tool empty
stet add "$package" local/moveaudit

cat > src/main.stet <<'END'
import local/moveaudit { Move, audit }

data Board { name: Text, lit: List<Bool> }
data TooDark {}

fn cost(board: Board) -> Int {
  Log.line("costing {board.name}")
  if board.lit.is_empty() { fail TooDark {} }
  board.lit.count(on => on)
}

fn moves(board: Board) -> List<Move<Board>> {
  var found = List<Move<Board>>(), at = 0
  while at < board.lit.size {
    var to = copy board
    to.lit[at] = not to.lit[at]
    found.push(Move {
      kind: "flip",
      to,
      cost_change: if to.lit[at] { 1 } else { -1 },
      weight: 1 + Random.below(1),
    })

    at += 1
  }

  found
}

fn main() {
  boards: List<Board> = [Board { name: "a", lit: [false] }, Board { name: "a", lit: [true] }]
  report = audit(boards, cost, moves)
  Console.print(report.describe(board => "{board.lit}"))
  if not report.excusing(["flip"]).is_clean() { panic("excusing made it faulty") }
}
END

stet run src/main.stet | grep -Fx 'No faults in 2 states. The best cost is 0.'
stet prove

# The same goes for a project that audits a sampler.
cat > src/main.stet <<'END'
import local/moveaudit { Acceptance, SamplerMove, audit_sampler }

data Lamp { name: Text, is_lit: Bool }
data Unnamed {}

fn target_weight(lamp: Lamp) -> Int {
  Log.line("weighing {lamp.name}")
  if lamp.name.is_empty() { fail Unnamed {} }
  if lamp.is_lit { 1 } else { 3 }
}

fn moves(lamp: Lamp) -> List<SamplerMove<Lamp>> {
  to = Lamp { ..lamp, is_lit: not lamp.is_lit }
  acceptance = Acceptance(1, if lamp.is_lit { 1 } else { 3 })
  [SamplerMove { kind: "flip", to, cost_change: 0, weight: 1 + Random.below(1), acceptance }]
}

fn main() {
  lamps: List<Lamp> = [Lamp { name: "a", is_lit: false }, Lamp { name: "a", is_lit: true }]
  report = audit_sampler(lamps, _ => 0, target_weight, moves)
  Console.print(report.describe(lamp => "{lamp.is_lit}"))
}
END

stet run src/main.stet | grep -Fx 'No faults in 2 states. The best cost is 0.'
stet prove

# Each of the README's examples prints just what's shown under it. All find a fault, but for the one
# that excuses it.
block() { awk -v wanted="$1" '/^```/ { fences++; next } fences == 2 * wanted - 1' "$package/README.md"; }

for example in 1 3 5; do
  block $example > src/main.stet
  block $((example + 1)) > expected.txt
  status=0
  stet run src/main.stet > printed.txt || status=$?
  diff expected.txt printed.txt
  if [ $example = 3 ]; then test $status = 0; else test $status = 1; fi
done
