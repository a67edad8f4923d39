import random
import ./ids { ElectionId }

const names: List<Text> = ["Ann Lee", "Annie Lee", "A. Lee", "Amy Lee", "Bo Lee", "Ann Park", "???"]
const addresses: List<Text?> = [none, "1 Elm St", "2 Oak St"]
const people = 8

fn any_register(seed: Int) -> Register {
  var rng = random.new(seed), register = Register { records: [], balances: [], ruled_out: [] }
  for _ in 0..rng.below(16) {
    register.records.push(Record {
      person_id: DonorId(rng.below(people)),
      name: names[rng.below(names.size)],
      address: addresses[rng.below(addresses.size)],
    })
  }

  for id in 0..people {
    for other in id + 1..people {
      if rng.below(6) == 0 {
        register.ruled_out.push(Two { low: DonorId(id), high: DonorId(other) })
      }
    }

    for election in 1..=3 {
      if rng.below(3) == 0 { continue }
      register.balances.push(Balance {
        person_id: DonorId(id),
        election_id: ElectionId(election),
        limit_cents: election,
        held_cents: rng.below(4),
      })
    }
  }

  rng.shuffle(edit register.balances)
  register
}

// The excess of one person who had all that those people gave.
fn Register.joint_excess(self, ids: [DonorId]) -> Int {
  [1, 2, 3].sum(election => {
    counted = @balances.filter(
      balance => ids.has(balance.person_id) and balance.election_id == ElectionId(election)
    )
    max(counted.sum(balance => balance.held_cents) - election, 0)
  })
}

fn Register.keys_of(self, id: DonorId) -> List<Key> {
  @records
    .filter(record => record.person_id == id)
    .filter_map(record => matching.key_of(record.name, record.address))
}

// Compares every record with every other, and sorts all of the pairs.
fn Register.plain_pairs(self) -> List<Pair> {
  var pairs = List<Pair>()
  for one in 0..people {
    for other in one + 1..people {
      (low, high) = (DonorId(one), DonorId(other))
      found = @keys_of(low)
        .flat_map(key => @keys_of(high).filter_map(each => matching.strength(key, each)))
      if found.is_empty() or @ruled_out.has(Two { low, high }) { continue }
      pairs.push(Pair {
        people: Two { low, high },
        strength: if found.has(:strong) { :strong } else { :weak },
        new_excess_cents: @joint_excess([low, high]) - @joint_excess([low]) - @joint_excess([high]),
      })
    }
  }

  pairs.sorted_by(pair => (pair.strength == :weak, -pair.new_excess_cents))
}

test "pages of any size have each pair once and in order, for everyone or for one person" {
  register = any_register(each(0..300))
  all = register.plain_pairs()
  for only in [none, some(DonorId(0)), some(DonorId(4))] {
    expected =
      all.filter(pair => only is none or only == pair.people.low or only == pair.people.high)
    for count in [1, 3, 100] {
      var after: Pair? = none
      for page in expected.chunks(count) {
        expect register.pairs(only, after, count) == page
        after = page.last()
      }

      expect register.pairs(only, after, count) == []
    }
  }
}
