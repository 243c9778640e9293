// Cuts text into the characters that a reader sees, so that two ways of typing one compare equal.
import unicode

// A character with its accents. `written` is as it was typed, and `plain` is what's compared.
pub data Character { written: Text, plain: Text }

pub const apostrophe = "'"

pub fn split(text: Str) -> List<Character> {
  // Nothing that was typed is lost.
  claim result.flat_map(character => character.written.bytes) == text.bytes

  var clusters = List<Text>()
  for c in text.chars {
    invariant clusters.flat_map(cluster => cluster.bytes) + _rest.bytes == text.bytes

    if clusters.is_empty() or not joins_previous(c) { clusters.push("") }
    clusters[clusters.size - 1].push_char(c)
  }

  clusters.map(written => Character { written, plain: plain_form(written) })
}

pub fn spelling_of(text: Str) -> List<Text> {
  split(text).map(character => character.plain).filter(plain => not plain.is_empty())
}

// An invisible character joins the one before it, or it could turn ng into n and g unseen.
fn joins_previous(c: Char) -> Bool {
  unicode.mark_category(c) is not none or unicode.is_default_ignorable(c)
}

fn plain_form(written: Str) -> Text {
  var plain = ""
  for c in written.chars {
    if is_apostrophe(c) {
      plain.add(apostrophe)
    } else if not unicode.is_default_ignorable(c) {
      plain.push_char(unicode.lower_char(c))
    }
  }

  unicode.nfc(plain)
}

// Many alphabets write a glottal stop with an apostrophe, and keyboards disagree about which.
fn is_apostrophe(c: Char) -> Bool { c is '\'' | '‘' | '’' | 'ʻ' | 'ʼ' | 'Ꞌ' | 'ꞌ' }

pub fn is_space_or_punctuation(written: Str) -> Bool {
  for c in written.chars {
    if not (c.is_space() or is_punctuation(c) or unicode.is_default_ignorable(c)) { return false }
  }

  true
}

fn is_punctuation(c: Char) -> Bool {
  // Unicode calls these punctuation, but a reader has to say them as words.
  if c is '&' | '%' | '@' | '#' { return false }

  unicode.category(c) is :connector_punctuation | :dash_punctuation | :open_punctuation
    | :close_punctuation | :initial_punctuation | :final_punctuation | :other_punctuation
}
