fn compared(name: Str, address: Str?, other_name: Str, other_address: Str?) -> Strength? {
  strength(try key_of(name, address), try key_of(other_name, other_address))
}

fn by_name(name: Str, other: Str) -> Strength? { compared(name, none, other, none) }

test "the last words have to be equal, and one first word has to begin the other" {
  for name in ["Ann Lee", "Annie Lee", "A. Lee", "Ann Marie Park-Lee"] {
    expect by_name("Ann Lee", name) == :weak
  }

  for name in ["Amy Lee", "Joann Lee", "Ann Leeds", "Ann Lee-Park", "Lee Ann", "Lee"] {
    expect by_name("Ann Lee", name) is none
  }
}

test "the words before the first comma move to the end, and titles are dropped" {
  for name in [
    "LEE, ANN M.", "Dr. Ann Lee, Jr.", "Lee Sr, Mrs Ann", "Lee, Ann, PhD", "Mr Ms Ann Lee,",
  ] {
    expect by_name("Ann Lee", name) == :weak
  }

  expect by_name("Ann Lee", "Ann, Lee") is none
  expect by_name("Drew Lee", "Dr Lee") is none
}

test "a single word is both first and last, and a name without words matches nothing" {
  expect by_name("Lee", "Mrs. Lee") == :weak and by_name("Lee", "L. Lee") == :weak
  for name in ["???", "Dr.", "Mr, Jr"] {
    expect compared(name, "1 Elm St", name, "1 Elm St") is none
  }
}

test "a match is strong if the addresses have the same words in order" {
  expect compared("A. Lee", "1 Elm Street, Oak Avenue Road", "Ann Lee", "1 elm st. oak AVE rd")
    == :strong
  for address in ["Elm St 1", "1 Elm", "1 Elmst", "1 Elm Rd", "1 Elm St Dr"] {
    expect compared("Ann Lee", "1 Elm St", "Ann Lee", address) == :weak
    expect compared("Ann Lee", "1 Elm St", "Annie Lee", address) is none
  }
}

test "an address without words is missing" {
  expect compared("Ann Lee", "?", "Ann Lee", "?") == :weak
  expect compared("Ann Lee", "1 Elm St", "Annie Lee", "-") == :weak
}
