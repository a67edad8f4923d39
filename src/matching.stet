// Whether two donor records look like one person's.
import json { Json }
import ./words { words_of }

pub type Strength = strong | weak
pub Strength is Json

pub type Word = Text where it.size > 0
pub data Block { initial: u8, last: Text }

// What a record is compared by.
pub data Key { first: Word, last: Word, address: Text? }

// Only records of one block can match, so the rest needn't be compared.
pub fn Key.block(self) -> Block { Block { initial: @first[0], last: @last } }

const titles: List<Text> = ["mr", "mrs", "ms", "dr", "jr", "sr"]

table abbreviated(word: Str) -> Str {
  "street" => "st"
  "avenue" => "ave"
  "road"   => "rd"
  else     => word
}

// Returns none if the name has no words but titles, since that matches nothing.
pub fn key_of(name: Str, address: Str?) -> Key? {
  (before_comma, after_comma) = name.cut(',')
  names =
    (words_of(after_comma else "") + words_of(before_comma)).filter(word => not titles.has(word))
  place = words_of(address else "").map(word => abbreviated(word))
  Key {
    first: try names.first(),
    last: try names.last(),
    address: if place.is_empty() { none } else { place.join(" ") },
  }
}

pub fn strength(one: Key, other: Key) -> Strength? {
  // The same name always matches, whatever the addresses.
  claim if one.first == other.first and one.last == other.last { result is not none }

  // No match is strong without an address that both records have.
  claim if result == :strong { one.address is not none and one.address == other.address }

  if one.last != other.last { return none }
  if not (one.first.starts_with(other.first) or other.first.starts_with(one.first)) { return none }
  if one.address is none or other.address is none { return :weak }
  if one.address == other.address { return :strong }
  if one.first == other.first { :weak } else { none }
}

// A match is the same from either side, and isn't missed by comparing only within a block.
pub proof fn no_match_is_missed(one: Key, other: Key) {
  claim strength(one, other) == strength(other, one)
  claim if strength(one, other) is not none { one.block() == other.block() }
}
