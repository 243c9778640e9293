// Cuts text into the characters that a reader sees, so that two ways of typing one compare equal.
import unicode

// A character with its accents. `written` is as it was typed, and `plain` is what's compared.
pub data Character { written: Text, plain: Text }

pub const apostrophe = "'"

pub fn split(text: Str) -> List<Character> {
  // Nothing that was typed is lost.
  claim result.flat_map(character => character.written.bytes) == text.bytes

  var clusters = List<Text>()
  for c in text.chars {
    invariant clusters.flat_map(cluster => cluster.bytes) + _rest.bytes == text.bytes

    if clusters.is_empty() or not joins_previous(c) { clusters.push("") }
    clusters[clusters.size - 1].push_char(c)
  }

  clusters.map(written => Character { written, plain: plain_form(written) })
}

// A letter or a whole word is shown in its plain form, so nothing can turn that round.
pub fn spelling_of(text: Str) -> List<Text> {
  forwards = unicode.split_where(text, turns_text_round).join("")
  split(forwards).map(character => character.plain).filter(plain => not plain.is_empty())
}

// An invisible character joins the one before it, or it could turn ng into n and g unseen.
fn joins_previous(c: Char) -> Bool {
  unicode.mark_category(c) is not none or unicode.is_default_ignorable(c)
}

// These can't be seen either, but what follows one may be drawn from right to left, so that gn
// looks like ng. So they aren't ignored, and their plain form is in no alphabet.
fn turns_text_round(c: Char) -> Bool { c is '\u{202b}' | '\u{202e}' | '\u{2067}' | '\u{2068}' }

fn is_ignored(c: Char) -> Bool { unicode.is_default_ignorable(c) and not turns_text_round(c) }

fn plain_form(written: Str) -> Text {
  var plain = ""
  for c in written.chars {
    if is_apostrophe(c) {
      plain.add(apostrophe)
    } else if turns_text_round(c) {
      plain.add("\u{fffd}")
    } else if not is_ignored(c) {
      plain.push_char(c)
    }
  }

  unicode.nfc(unicode.lower(plain))
}

// Many alphabets write a glottal stop with an apostrophe, and keyboards disagree about which.
fn is_apostrophe(c: Char) -> Bool {
  match c {
    '\'' | '‘' | '’' | '\u{201b}' | '\u{ff07}' => true       // quotation marks
    '\u{2b9}' | '\u{374}' | '\u{2032}' | '\u{2035}' => true  // primes
    'ʻ' | 'ʼ' | 'ʽ' | 'Ꞌ' | 'ꞌ' => true                      // letters
    else => false
  }
}

// Str.is_blank knows only a few of the characters that can't be seen.
pub fn looks_blank(text: Str) -> Bool {
  for c in text.chars {
    if not (c.is_space() or is_ignored(c)) { return false }
  }

  true
}

pub fn is_space_or_punctuation(written: Str) -> Bool {
  for c in written.chars {
    if not (c.is_space() or is_punctuation(c) or is_ignored(c)) { return false }
  }

  true
}

pub fn has_space_or_dash(written: Str) -> Bool {
  for c in written.chars {
    // The swung dash is the one that Unicode files with other punctuation.
    if c.is_space() or unicode.category(c) is :dash_punctuation or c == '⁓' { return true }
  }

  false
}

fn is_punctuation(c: Char) -> Bool {
  // Unicode calls these punctuation, but a reader has to say them as words.
  c is not '&' | '%' | '@' | '#' and is_unicode_punctuation(c)
}

// An apostrophe doesn't count, since so many alphabets have one.
pub fn has_punctuation_or_math_sign(plain: Str) -> Bool {
  for c in plain.chars {
    if is_apostrophe(c) { continue }
    if is_unicode_punctuation(c) or unicode.category(c) is :math_symbol { return true }
  }

  false
}

fn is_unicode_punctuation(c: Char) -> Bool {
  unicode.category(c) is :connector_punctuation | :dash_punctuation | :open_punctuation
    | :close_punctuation | :initial_punctuation | :final_punctuation | :other_punctuation
}
