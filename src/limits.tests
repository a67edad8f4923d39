// Takes each gift's date and cents, and returns their excesses in the same order.
fn excesses(gifts: [(Str, Cents)], limit: Cents) -> List<Int> {
  var holdings = List<Holding>()
  for id, (day, cents) in gifts {
    received_on = Date.read(day) else panic("that's a date")
    holdings.push(Holding { received_on, gift_id: id, ordinal: 0, part_id: id, cents })
  }

  assess(holdings, limit).sorted_by(each => each.holding.gift_id).map(each => Int(each.excess))
}

test "the limit itself is allowed, and a cent more isn't" {
  expect excesses([], 1000) == []
  expect excesses([("2027-01-01", 1000)], 1000) == [0]
  expect excesses([("2027-01-01", 1001)], 1000) == [1]
  expect excesses([("2027-01-01", 5)], 0) == [5]
}

test "the excess falls on the latest gifts, whatever order they were entered in" {
  gifts: List<(Str, Cents)> = [("9999-12-31", 100), ("2026-12-31", 700), ("2027-01-01", 500)]
  expect excesses(gifts, 1000) == [100, 0, 200]
}

test "of two gifts on one day, the one entered last is the later" {
  expect excesses([("2027-01-01", 600), ("2027-01-01", 600)], 1000) == [0, 200]
}

expect allowance(400, 1000) == 600
expect allowance(1400, 1000) == 0
