// The least that has to change for what's on record to become what ought to be.

pub data Difference<T> { removed: List<T>, added: List<T> }

pub fn between<T: Key + Copy + Owned>(recorded: [T], wanted: [T]) -> Difference<T> {
  claim every item: T {
    result.removed.has(item) == (recorded.has(item) and not wanted.has(item))
  }

  claim every item: T {
    result.added.has(item) == (wanted.has(item) and not recorded.has(item))
  }

  Difference { removed: without(recorded, wanted), added: without(wanted, recorded) }
}

fn without<T: Key + Copy + Owned>(items: [T], others: [T]) -> List<T> {
  left_out = Set.of(others)
  items.filter(item => not left_out.has(item))
}

expect between([1, 2, 3], [4, 3, 2]) == Difference<Int> { removed: [1], added: [4] }
expect between([1, 2], [2, 1]) == Difference<Int> { removed: [], added: [] }
