// How the gaps between words are shown. The check parts words at any of Unicode's spaces, but a
// browser draws some as a sliver, a box or nothing, so that n and g would look like ng.

pub fn in_lines(text: Str) -> Text { with_ordinary_gaps(text, '\n') }

// This is for a title, where a browser may drop even an ordinary line break.
pub fn on_one_line(text: Str) -> Text { with_ordinary_gaps(text, ' ') }

// A carriage return with a line feed is one break.
fn with_ordinary_gaps(text: Str, line_break: Char) -> Text {
  var shown = ""
  for c in text.replace("\r\n", "\n").chars {
    if is_break(c) {
      shown.push_char(line_break)
    } else if c.is_space() and not is_always_wide(c) {
      shown.push(' ')
    } else {
      shown.push_char(c)
    }
  }

  shown
}

fn is_break(c: Char) -> Bool {
  c is '\n' | '\r' | '\u{b}' | '\u{c}' | '\u{85}' | '\u{2028}' | '\u{2029}'
}

// A tab isn't, since a word may end just short of a tab stop.
fn is_always_wide(c: Char) -> Bool {
  c is '\u{a0}' | '\u{2000}'..='\u{2003}' | '\u{2007}' | '\u{3000}'
}
