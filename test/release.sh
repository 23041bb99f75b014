#!/bin/sh
# For each kind of node, makes fresh projects that add this package, releases them and runs them.
# The arguments name the programs to try. slow/release.sh tries the one that's left out here.
set -eu

programs=${*:-one_query every_call}
package=$PWD
scratch=$(mktemp -d)
trap 'rm -rf "$scratch"' EXIT

one_query() {
  cat <<'END'
import my/ancestors { Hierarchy }

fn is_right(tomato: Node, cucumber: Node, fruit: Node, salad: Node, food: Node) -> Bool {
  foods = Hierarchy<Node>.new([
    (tomato, fruit), (tomato, salad), (cucumber, fruit), (cucumber, salad), (fruit, food),
    (salad, food),
  ])

  foods.nearest([tomato, cucumber]) == [fruit, salad]
}
END
}

every_call() {
  cat <<'END'
import my/ancestors { Hierarchy, Shift }

fn is_right(tomato: Node, cucumber: Node, fruit: Node, salad: Node, food: Node) -> Bool {
  var foods = Hierarchy<Node>.new([
    (tomato, fruit), (tomato, salad), (cucumber, fruit), (cucumber, salad), (fruit, food),
    (salad, food),
  ])

  pair = (tomato, cucumber)
  was_right = foods.nearest([tomato, cucumber]) == [fruit, salad]
    and foods.most_specific([food, tomato, fruit]) == [tomato]
    and foods.one_sided([tomato], [fruit]).left == [tomato, salad]
    and foods.audit([pair]).ambiguous.map(found => found.pair) == [pair]
    and foods.depth(tomato) == 2
    and foods.has(salad)
    and foods.parents(tomato) == [fruit, salad]
    and foods.children(fruit) == [tomato, cucumber]
    and foods.nodes() == [tomato, fruit, salad, cucumber, food]
    and foods.preview([:merge(salad, fruit)], [pair])
      == [Shift<Node> { pair, before: [fruit, salad], after: [fruit] }]

  foods.change([:merge(salad, fruit)])
  was_right
    and foods.nearest([tomato, cucumber]) == [fruit]
    and foods.links() == [(tomato, fruit), (fruit, food), (cucumber, fruit)]
}
END
}

# Any claim at all has a release prove the package's claims again, for the program's kind of node.
with_claim() {
  every_call
  cat <<'END'

pub fn half(n: u8) -> u8 {
  claim result <= n

  n / 2
}
END
}

# Takes the declaration of Node, an expression for the node numbered `n`, and perhaps an import.
check() {
  for program in $programs; do
    rm -rf "$scratch/user"
    stet new "$scratch/user" tool empty >/dev/null
    cat >"$scratch/user/src/main.stet" <<END
${3:-}
$($program)

$1

fn node(n: Int) -> Node { $2 }

fn main() -> u8 {
  if is_right(node(1), node(2), node(3), node(4), node(5)) { 0 } else { 1 }
}
END
    if (cd "$scratch/user" && release_and_run) >"$scratch/log" 2>&1; then
      echo "released $program: $1"
    else
      cat "$scratch/log"
      echo "FAILED $program: $1"
      exit 1
    fi
  done
}

# A proof that's found for one kind of node may not be found for the next. So a program that claims
# nothing mustn't have to look for any of this package's, even if it would find them all.
release_and_run() {
  stet add "$package" my/ancestors && stet release && out/main || return 1
  if [ "$program" = with_claim ]; then return 0; fi
  if ! grep -q '^claims: .* not proved here, because they all belong to packages' out/main.report
  then
    echo 'The release proved claims of the package. Does a `pub fn` have a `proved require`?'
    return 1
  fi
}

check 'data Node { scheme: Text, number: Int }' 'Node { scheme: "udc", number: n }'
check 'data Node { number: Int }' 'Node { number: n }'
check 'type Node = (Text, Int)' '("udc", n)'
check 'type Node = leaf(Int) | top' 'if n == 5 { :top } else { :leaf(n) }'
check 'type Node = List<Text>' '["udc", "{n}"]'
check 'type Node = u32' 'u32(n)'
check 'type Node = u64' 'u64(n)'
check 'type Node = uuid.Uuid' 'uuid.v4(List.filled(16, u8(n)))' 'import uuid'
check 'type Node = Text where 1 <= it.size <= 320' '"code {n}"'
check 'type Node = Int where 1 <= it <= 999' 'n'
check 'type Node = Text' '"code {n}"'
check 'type Node = Int' 'n'
check 'type Node = u8' 'u8(n)'
check 'type Node = i128' 'n'
check 'type Node = Char' 'Char(u8(n))'
check 'type Node = Int?' 'if n == 5 { none } else { n }'
check 'type Node = [u8; 4]' '[10, 0, 0, u8(n)]'
check 'type Node = Frozen<Text>' 'Frozen.of("code {n}")'
