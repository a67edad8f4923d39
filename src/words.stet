// The words of a text, in the form that names, addresses and searches are compared in.
import text_search
import unicode

// Returns the runs of letters and digits, without their case, accents, apostrophes or invisible
// characters.
pub fn words_of(text: Str) -> List<Text> {
  var words = List<Text>(), word = ""
  for c in text.chars {
    if unicode.is_letter(c) or unicode.is_digit(c) or (is_mark(c) and not word.is_empty()) {
      word.push_char(c)
    } else if c is not '\'' | '’' and not is_invisible(c) {
      words.push(folded(word))
      word.clear()
    }
  }

  words.push(folded(word))
  words.retain(each => not each.is_empty())
  words
}

// Such as a soft hyphen or a zero-width space.
fn is_invisible(c: Char) -> Bool { unicode.category(c) is :format }

pub fn is_blank(text: Str) -> Bool { text.chars.all(c => c.is_space() or is_invisible(c)) }

// A mark, such as an accent that was typed by itself, belongs to the letter before it.
fn is_mark(c: Char) -> Bool {
  unicode.category(c) is :nonspacing_mark | :spacing_mark | :enclosing_mark
}

// `text_search.fold` doesn't know every capital or accented letter, so those are taken apart first.
fn folded(word: Str) -> Text {
  if word.is_ascii() { return word.lower_ascii() }
  unicode.nfc(text_search.fold(unicode.fold_full(unicode.nfd(word))))
}

pub fn each_begins_a_word(beginnings: [Text], text: Str) -> Bool {
  words = words_of(text)
  beginnings.all(beginning => words.any(word => word.starts_with(beginning)))
}
