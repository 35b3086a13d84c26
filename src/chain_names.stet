// Every form of a chain's name. A name is saved as it was typed, and only the form that edits it is
// given it that way. The other four are made from that, each time that they're needed.
import unicode

// For the page and downloads. It has no space at either end, and single spaces within.
pub fn shown(typed: Str) -> Text { words(typed, char => char.is_space()).join(" ") }

// For mail, which can't be sent with a control character in its subject. One of those counts as a
// space, unless a page doesn't draw it, as with a mark of direction.
pub fn mailed(typed: Str) -> Text {
  parts =
    words(typed, char => char.is_space() or (char.is_unsafe_to_print() and not is_invisible(char)))
  without(parts.join(" "), char => char.is_unsafe_to_print())
}

// Chains are listed in the order of this key, which is the shown name whatever its case.
pub fn sort_key(typed: Str) -> Text { unicode.name_key(shown(typed)) }

// No two chains may share this key, which also ignores invisible characters inside a word. It's
// empty if there's nothing to see.
pub fn unique_key(typed: Str) -> Text { unicode.name_key(shown(without(typed, is_invisible))) }

// Invisible characters that stand alone aren't a word, since they'd keep the spaces beside them.
fn words(text: Str, is_gap: fn(Char) -> Bool) -> List<Str> {
  unicode.split_where(text, is_gap).filter(has_something_to_see)
}

fn has_something_to_see(word: Str) -> Bool {
  for char in word.chars {
    if not is_invisible(char) { return true }
  }

  false
}

fn is_invisible(char: Char) -> Bool { unicode.is_default_ignorable(char) }

fn without(text: Str, is_unwanted: fn(Char) -> Bool) -> Text {
  var kept = ""
  for char in text.chars {
    if not is_unwanted(char) { kept.push_char(char) }
  }

  kept
}

expect shown(" Cedar \t Court\u{a0}\u{200b}") == "Cedar Court"

// A joiner can change how a word is drawn, so one inside a word stays.
expect shown("Ce\u{200d}dar") == "Ce\u{200d}dar"

test "each form of one name" {
  typed = " Ce\u{200d}dar\u{200e}  Inns\u{1}"
  expect shown(typed) == "Ce\u{200d}dar\u{200e} Inns\u{1}"
  expect mailed(typed) == "Ce\u{200d}dar Inns"
  expect sort_key(typed) == "ce\u{200d}dar\u{200e} inns\u{1}"
  expect unique_key(typed) == "cedar inns\u{1}"
}
