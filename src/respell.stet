// Rewrites what other languages print into what the JSON library reads. reading.stet decides when.
import json

// The JSON library only reads a whole number in plain digits. Every number that's a field of the
// message itself has to be whole, and those that needn't be are all nested deeper.
pub fn whole_numbers(line: [u8]) -> List<u8> {
  var depth = 0
  replace_tokens(line, token => {
    if token is ['{' | '['] { depth += 1 }
    if token is ['}' | ']'] { depth -= 1 }
    if depth != 1 { return none }
    in_plain_digits(try read_float(token)).pad_end(token.size).into_bytes()
  })
}

// Returns none unless it's a JSON number with a point or an exponent.
fn read_float(token: [u8]) -> F64? {
  if not token.any(c => c is '.' | 'e' | 'E') { return none }
  number = try json.Number.of(try token.utf8())
  number.float() else F64.infinity()
}

// A number that's no Int becomes a short one that the library refuses for the right reason.
fn in_plain_digits(number: F64) -> Text {
  if number != number.floor() { return "0.5" }
  whole = number.to_int() else return "99999999999999999999"
  "{whole}"
}

// The JSON library only knows Python's words for a number that isn't finite, so this writes them
// all as NaN. It pads with spaces, so that an error's position is the same as in the caller's line.
pub fn non_finite(line: [u8]) -> List<u8> {
  claim never panics
  claim result.size == line.size

  replace_tokens(line, token => {
    if is_non_finite(token) { "NaN".pad_end(token.size).into_bytes() } else { none }
  })
}

fn is_non_finite(word: [u8]) -> Bool {
  unsigned = word.strip_prefix("-") else word.strip_prefix("+") else word
  ["nan", "inf", "infinity"].any(name => unsigned.equals_no_case_ascii(name))
    or word.equals_no_case_ascii("-nan(ind)")
}

// Puts U+FFFD in place of bytes that aren't UTF-8, and of each lone half of a surrogate pair.
pub fn broken_characters(line: [u8]) -> List<u8> {
  replace_tokens(line.utf8_lossy(), token => {
    // Outside a string, `make_strict` would also forgive comments and trailing commas.
    if token.starts_with(`"`) { json.make_strict(token, :null) } else { none }
  })
}

// ## Tokens

// Copies a line, with a replacement for each token that's given one.
inline fn replace_tokens(line: [u8], replacement: fn([u8]) -> List<u8>?) -> List<u8> {
  var replaced = List<u8>(), at = 0
  while at < line.size {
    token = first_token(line[at..])
    at += token.size
    if replacement(token) is some(other) { replaced.extend(other) } else { replaced.extend(token) }
  }

  replaced
}

const separators = ascii_set(" \t\r\"/,:[]\{\}")

// Returns the string, comment, word or separator that the text begins with. `reading.diagnose`
// skips comments, so a quote in one doesn't begin a string.
fn first_token(text: [u8]) -> [u8] {
  proved require not text.is_empty()

  if text[0] == '"' {
    var at = 1
    while at < text.size {
      if text[at] == '"' { return text[..at + 1] }
      at += if text[at] == '\\' { 2 } else { 1 }
    }

    return text
  }

  if text.starts_with("/*") {
    return text[..(text[2..].find_bytes("*/") else return text) + 4]
  }

  if text.starts_with("//") { return text.cut('\r').0 }
  if separators.has(text[0]) { return text[..1] }
  text[..text.find_in(separators) else text.size]
}
