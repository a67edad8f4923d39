fn spaced(text: Str) -> Text { words_of(text).join(" ") }

test "words are runs of letters and digits" {
  expect spaced(" Mary-Jo  SMITH,12b_Elm\u{a0}St.") == "mary jo smith 12b elm st"
  for text in ["", "???", "' ’", "\u{301}", "❤\u{fe0f}"] { expect words_of(text) == [] }
}

test "an apostrophe is ignored, and any other quote ends a word" {
  expect spaced("O'Neil O’Neil 'Bo' O\"Neil O`Neil") == "oneil oneil bo o neil o neil"
}

test "case and accents are ignored, however they were typed" {
  expect spaced("José JOSÉ Jose\u{301} Rene\u{301}e") == "jose jose jose renee"
  expect spaced("Nguyễn Søren Łukasz Weiß İPEK Işık") == "nguyen soren lukasz weiss ipek isik"
  expect spaced("Οδυσσεύς Пётр") == spaced("ΟΔΥΣΣΕΥΣ ПЕТР")
}

test "marks that are part of the spelling are kept" {
  for name in ["राम रमा", "김 민준", "すずき", "𠮷田"] { expect spaced(name) == name }
}

test "no word is empty, or runs past a comma" (text: Text) {
  expect words_of(text).all(word => not word.is_empty())
  expect words_of("{text}, {text}") == words_of(text) + words_of(text)
}
