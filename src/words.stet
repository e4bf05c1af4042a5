// Splits a line of G-code into its words, such as G1 and X-2.5.

pub data Word { letter: u8, value: F64 }

// Why a line of the program can't be followed.
pub data Unreadable { reason: Text }

// This is past any real length or code, and keeps a length in nanometers well inside an Int.
const max_value = 1e9

const blanks = ascii_set(" \t")
const number_bytes = ascii_set("0123456789.+-")

pub Word is Shown {
  fn text(self) -> Text { "{Char(@letter)}{@value}" }
}

// Comments may hold any bytes, since programs come in many encodings.
pub fn split(line: [u8]) -> List<Word> {
  var words = List<Word>(), rest = line.trim()
  if rest == "%".bytes { return words }  // This marks the start or the end of a tape.

  // Some machines end a line at a lone CR, so a comment here could hide moves that they'd make.
  if rest.has('\r') {
    fail Unreadable { reason: "lines must end with LF or CR LF" }
  }

  while rest.first() is some(first) and first != ';' {
    if first == '(' {
      (_, some(after)) = rest.cut(')') else fail Unreadable { reason: "a comment isn't closed" }
      rest = after.trim_start()
      continue
    }

    if not first.is_letter() { fail Unreadable { reason: "unexpected {describe(first)}" } }
    letter = first.upper_ascii()
    start = rest.skip(1, blanks)
    end = rest.skip(start, number_bytes)
    value = rest[start..end].to_float()
      else fail Unreadable { reason: "{Char(letter)} needs a number after it" }
    if value.abs() > max_value {
      fail Unreadable { reason: "the number after {Char(letter)} is too large" }
    }

    words.push(Word { letter, value })
    rest = rest[end..].trim_start()
  }

  words
}

fn describe(byte: u8) -> Text {
  if byte is '!'..='~' { "character {Char(byte)}" } else { "byte 0x{Int(byte).hex(2)}" }
}
