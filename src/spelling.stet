// The two ways to compare spellings. Those with the same strict key always have the same loose one.
import unicode

// Ignores case, spacing and the way that an accent is typed. This tells the people and places of
// one list apart, and puts them in order. A saved draw is checked and sorted by it, so a change
// could make an earlier year unreadable, or seem to need mending.
pub fn strict_key(name: Str) -> Text { unicode.name_key(tidy(name)) }

// Also ignores what's hard or impossible to see, and the dot of an i, since Turkish pairs I with ı
// and İ with i. This decides which person or place the organizer meant by what they typed.
pub inline fn loose_key(label: Str) -> Text { loosened(strict_key(label)) }

const dot_above: Char = '\u{307}'

fn loosened(strict: Text) -> Text {
  var plain = "", is_on_i = false
  for character in unicode.nfd(strict).chars {
    if unicode.is_default_ignorable(character) { continue }

    // By now, İ is an i with a dot among its accents.
    if is_on_i and character == dot_above { continue }
    if unicode.category(character) is not :nonspacing_mark { is_on_i = character is 'i' | 'ı' }
    plain.push_char(match character {
      'ı' => 'i'
      '\u{2018}' | '\u{2019}' | '\u{2bc}' | '\u{b4}' | '`' => '\''
      _ if unicode.category(character) is :dash_punctuation => '-'
      else => character
    })
  }

  strict_key(plain)
}

// Removes the spaces around a text, and leaves one between its words.
// That includes the no-break spaces in pasted text, which would split a household unseen.
pub fn tidy(text: Str) -> Text {
  var spaced = ""
  for character in text.chars {
    spaced.push_char(if character.is_space() { ' ' } else { character })
  }

  spaced.words().list().join(" ")
}
