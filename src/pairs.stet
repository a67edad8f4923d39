// Finding the pairs of people who may be one, and putting them in order. A name that n people share
// makes n²/2 pairs, so only a page of them is ever kept.
import sql { Row }
import ./balances { Balance }
import ./ids { DonorId }
import ./matching { Block, Key, Strength }

pub data Record is Row { person_id: DonorId, name: Text, address: Text? }

// Two people, with the lower id first.
pub data Two is Row { low: DonorId, high: DonorId }

pub data Register { records: List<Record>, balances: List<Balance>, ruled_out: List<Two> }
pub data Pair { people: Two, strength: Strength, new_excess_cents: Int }

fn Pair.precedes(self, other: Pair) -> Bool {
  if @strength != other.strength { return @strength == :strong }
  if @new_excess_cents != other.new_excess_cents {
    return @new_excess_cents > other.new_excess_cents
  }

  (@people.low, @people.high) < (other.people.low, other.people.high)
}

// Returns the first `count` pairs that follow `after`. With `only`, they're just that person's.
pub fn Register.pairs(self, only: DonorId?, after: Pair?, count: Size) -> List<Pair> {
  keyed = @records.filter_map(record => {
    Keyed { person_id: record.person_id, key: try matching.key_of(record.name, record.address) }
  })

  blocks = keyed.group_by(record => record.key.block())
  (held, ruled_out) = (@balances.group_by(balance => balance.person_id), Set.of(@ruled_out))

  var first = FirstPairs { count }
  for person_id, own in keyed.group_by(record => record.person_id) {
    if only is some(wanted) and person_id != wanted { continue }

    // In the whole list, a pair is found from its lower id.
    others =
      best_matches(own, blocks, id => id > person_id or (id < person_id and only is not none))
    for other_id, strength in others {
      people = Two { low: min(person_id, other_id), high: max(person_id, other_id) }
      if ruled_out.has(people) { continue }

      new_excess_cents =
        balances.new_excess(held.get(person_id) else [], held.get(other_id) else [])
      pair = Pair { people, strength, new_excess_cents }
      if after is some(last) and not last.precedes(pair) { continue }
      first.offer(pair)
    }
  }

  first.in_order()
}

data Keyed { person_id: DonorId, key: Key }

// Takes one person's records, and returns their best match with each other person who's wanted.
fn best_matches(
  own: [Keyed],
  blocks: Map<Block, List<Keyed>>,
  is_wanted: fn(DonorId) -> Bool,
) -> Map<DonorId, Strength> {
  var best = Map<DonorId, Strength>()
  for record in own {
    for other in blocks[record.key.block()] {
      if not is_wanted(other.person_id) { continue }
      strength = matching.strength(record.key, other.key) else continue
      if strength == :strong or not best.has(other.person_id) { best[other.person_id] = strength }
    }
  }

  best
}

// The first `count` of the pairs that it's offered. The last of those is on top of the heap.
type FirstPairs { count: Size, heap: Heap<Pair> = Heap() }

fn follows(one: Pair, other: Pair) -> Bool { other.precedes(one) }

fn FirstPairs.offer(edit self, pair: Pair) {
  if @heap.size < @count {
    @heap.push(pair, follows)
  } else if @heap.peek() is some(last) and pair.precedes(last) {
    @heap.replace_first(pair, follows)
  }
}

fn FirstPairs.in_order(take self) -> List<Pair> {
  var pairs = @heap.into_list()
  pairs.sort_with((one, other) => one.precedes(other))
  pairs
}
