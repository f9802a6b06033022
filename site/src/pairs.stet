// Every way to take one item from each of two lists.

pub spec fn has_no_repeats<T: Exact>(items: [T]) -> Bool {
  every later in 0..items.size {
    every earlier in 0..later { items[earlier] != items[later] }
  }
}

pub fn pairs<A: Key + Copy, B: Key + Copy>(firsts: [A], seconds: [B]) -> List<(A, B)> {
  proved require has_no_repeats(firsts) and has_no_repeats(seconds)
  claim every a: A {
    every b: B { result.has((a, b)) == (firsts.has(a) and seconds.has(b)) }
  }

  claim has_no_repeats(result) and result.size == firsts.size * seconds.size

  var found = List<(A, B)>()
  for at, first in firsts {
    invariant every a: A {
      every b: B {
        found.has((a, b)) == (firsts[..at].has(a) and seconds.has(b))
      }
    }

    found.append(seconds.map(second => (first, second)))
  }

  found
}

expect pairs([1, 2], [7, 8]) == [(1, 7), (1, 8), (2, 7), (2, 8)]
