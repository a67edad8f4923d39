import unicode
import ./values { Words }

// Every character of the category Cf.
const invisibles: List<Char> = List
  .filled_by(0x110000, code => code)
  .filter_map(code => Char.of(u32(code)))
  .filter(c => unicode.category(c).label == "Cf")

fn spaced(text: Str) -> Text { words_of(text).join(" ") }

test "words are runs of letters and digits" {
  expect spaced(" Mary-Jo  SMITH,12b_Elm\u{a0}St.") == "mary jo smith 12b elm st"
  for text in ["", "???", "' ’", "\u{301}", "❤\u{fe0f}"] { expect words_of(text) == [] }
}

test "an apostrophe is ignored, and any other quote ends a word" {
  expect spaced("O'Neil O’Neil 'Bo' O\"Neil O`Neil") == "oneil oneil bo o neil o neil"
}

test "case and accents are ignored, however they were typed" {
  expect spaced("José JOSÉ Jose\u{301} Rene\u{301}e") == "jose jose jose renee"
  expect spaced("Nguyễn Søren Łukasz Weiß İPEK Işık") == "nguyen soren lukasz weiss ipek isik"
  expect spaced("Οδυσσεύς Пётр") == spaced("ΟΔΥΣΣΕΥΣ ПЕТР")
}

test "marks that are part of the spelling are kept" {
  for name in ["राम रमा", "김 민준", "すずき", "𠮷田"] { expect spaced(name) == name }
}

test "no word is empty, or runs past a comma" (text: Text) {
  expect words_of(text).all(word => not word.is_empty())
  expect words_of("{text}, {text}") == words_of(text) + words_of(text)
}

test "no invisible character changes a text's words, wherever it is" (before: Text, after: Text) {
  for c in invisibles {
    expect words_of("{before}{c}{after}") == words_of(before + after)
    expect spaced("{c}Rene{c}\u{301}e {c} L{c}ee{c}") == "renee lee"
  }
}

test "a text is blank exactly if all of it is invisible or white space" {
  expect invisibles.size >= 170
  for c in invisibles {
    for blank in ["{c}", " {c}\u{a0}{c}\n"] {
      expect Words.of(blank) is none
      for seen in ["A", "?", "𠮷"] { expect Words.of("{blank}{seen}{blank}") is not none }
    }
  }
}
