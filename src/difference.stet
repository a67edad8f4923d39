// The least that has to change for what's on record to become what ought to be.

pub data Difference<T> { removed: List<T>, added: List<T> }

spec fn has_no_repeats<T: Exact + Equal>(items: [T]) -> Bool {
  every i in 0..items.size {
    every j in 0..i { items[i] != items[j] }
  }
}

pub fn between<T: Key + Copy + Owned>(recorded: [T], wanted: [T]) -> Difference<T> {
  claim every item: T {
    result.removed.has(item) == (recorded.has(item) and not wanted.has(item))
  }

  claim every item: T {
    result.added.has(item) == (wanted.has(item) and not recorded.has(item))
  }

  // Nothing is listed twice, which would double an amendment entry or a refund task.
  claim has_no_repeats(result.removed) and has_no_repeats(result.added)

  Difference { removed: without(recorded, wanted), added: without(wanted, recorded) }
}

fn without<T: Key + Copy + Owned>(items: [T], others: [T]) -> List<T> {
  Set.of(items).difference(Set.of(others)).keys()
}

expect between([1, 2, 3], [4, 3, 2]) == Difference<Int> { removed: [1], added: [4] }
expect between([1, 2], [2, 1]) == Difference<Int> { removed: [], added: [] }
expect between([1, 2, 1], [4, 3, 4]) == Difference<Int> { removed: [1, 2], added: [4, 3] }
