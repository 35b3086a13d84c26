// A page hides the stray spaces in a name, but a mail or a download would show them.
import unicode

// The text with no space at either end, and single spaces within. Invisible characters that stand
// alone go too, since they'd keep the spaces beside them.
pub fn tidy(text: Str) -> Text {
  unicode.split_where(text, char => char.is_space()).filter(is_visible).join(" ")
}

fn is_visible(word: Str) -> Bool {
  for char in word.chars {
    if not unicode.is_default_ignorable(char) { return true }
  }

  false
}

expect tidy(" Cedar \t Court\u{a0}\u{200b}") == "Cedar Court"

// A joiner can change how a word is drawn, so one inside a word stays.
expect tidy("Ce\u{200d}dar") == "Ce\u{200d}dar"
