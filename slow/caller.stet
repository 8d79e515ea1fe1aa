// A caller that asks for proof that it can't panic. slow/caller.sh proves it in a project of its
// own, where the prover has less to go on than it has here.

must not panic

import varnav { Index, Stream }

fn sum_by_index(index: Index, position: Int) -> u64 { index.get(position) else 0 }

fn main() {
  stream = Stream(Random.bytes(100))
  Console.print("{sum_by_index(Index(stream, budget: 64), Random.below(100))}")
}
