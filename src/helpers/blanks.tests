// What can be typed in a name without being seen.

pub table Space | text: Str {
  plain         | " "
  several       | "   "
  no_break      | "\u{a0}"
  wide          | "\u{3000}"
  tab           | "\t"
  new_line      | "\r\n"
}

pub table Invisible | text: Str {
  zero_width        | "\u{200b}"
  soft_hyphen       | "\u{ad}"
  direction         | "\u{200e}"
  byte_order        | "\u{feff}"
}

pub type Blank = space(Space) | invisible(Invisible)

pub fn Blank.text(self) -> Text {
  match self {
    :space(space) => space.text
    :invisible(invisible) => invisible.text
  }
}
