// Reads a caller's line as a request, or says why it isn't one.
import json
import ./protocol { Failed, Refusal, Request, is_name }

pub type Line =
  | request(Request)
  | malformed(Refusal)  // It has a known type, but its fields are wrong.
  | foreign             // It isn't JSON with a known type.

const command_types: List<Text> = ["register", "open", "cancel"]
const reply_types: List<Text> = ["stepped", "saved", "restored", "rejected", "failed"]

pub fn parse(line: [u8]) -> Line {
  :request(decode(line) catch _ { return parse_flawed(line) })
}

fn parse_flawed(line: [u8]) -> Line {
  if failure_in_other_encoding(line) is some(failure) { return :request(:failed(failure)) }
  respelled = respell_non_finite(line)
  :request(decode(respelled) catch problem { return diagnose(respelled, "{problem}") })
}

fn decode(line: [u8]) -> Request {
  decode_as_written(line) catch problem {
    if problem.cause is :not_json { fail problem }  // Respelling would only move its position.
    decode_as_written(respell_whole_numbers(line))
  }
}

fn decode_as_written(line: [u8]) -> Request {
  json.decode_strict<Request>(line, accepts_non_finite: false)
}

// Reads a `failed` whose message isn't UTF-8, or has half a surrogate pair. Anywhere else in one,
// U+FFFD doesn't decode.
fn failure_in_other_encoding(line: [u8]) -> Failed? {
  if line.utf8() is not none and not json.has_lone_surrogate(line) { return none }
  request = decode(replace_lone_surrogates(line.utf8_lossy())) catch _ { return none }
  if request is :failed(failure) { failure } else { none }
}

// Outside a string, `make_strict` would also forgive comments and trailing commas.
fn replace_lone_surrogates(line: [u8]) -> List<u8> {
  var replaced = List<u8>(), at = 0
  while at < line.size {
    token = first_token(line[at..])
    at += token.size
    replaced.extend(if token.starts_with(`"`) { json.make_strict(token, :null) } else { token })
  }

  replaced
}

// The JSON library only knows Python's words for a number that isn't finite, so this writes them
// all as NaN. It pads with spaces, so that an error's position is the same as in the caller's line.
fn respell_non_finite(line: [u8]) -> List<u8> {
  claim never panics
  claim result.size == line.size

  var respelled = List<u8>()
  while respelled.size < line.size {
    token = first_token(line[respelled.size..])
    respelled.extend(if is_non_finite(token) { "NaN".pad_end(token.size).bytes } else { token })
  }

  respelled
}

fn is_non_finite(word: [u8]) -> Bool {
  unsigned = word.strip_prefix("-") else word.strip_prefix("+") else word
  ["nan", "inf", "infinity"].any(name => unsigned.equals_no_case_ascii(name))
    or word.equals_no_case_ascii("-nan(ind)")
}

// The JSON library only reads a whole number in plain digits. Every number that's a field of the
// message itself has to be whole, and those that needn't be are all nested deeper.
fn respell_whole_numbers(line: [u8]) -> List<u8> {
  var respelled = List<u8>(), at = 0, depth = 0
  while at < line.size {
    token = first_token(line[at..])
    at += token.size
    if token is ['{' | '['] { depth += 1 }
    if token is ['}' | ']'] { depth -= 1 }
    if depth == 1 and read_float(token) is some(number) {
      respelled.extend(in_plain_digits(number).pad_end(token.size))
    } else {
      respelled.extend(token)
    }
  }

  respelled
}

// Returns none unless it's a JSON number with a point or an exponent.
fn read_float(token: [u8]) -> F64? {
  if not token.any(c => c is '.' | 'e' | 'E') { return none }
  number = try json.Number.of(try token.utf8())
  number.float() else F64.infinity()
}

// A number that's no Int becomes a short one that the library refuses for the right reason.
fn in_plain_digits(number: F64) -> Text {
  if number != number.floor() { return "0.5" }
  whole = number.to_int() else return "99999999999999999999"
  "{whole}"
}

const separators = ascii_set(" \t\r\"/,:[]\{\}")

// Returns the string, comment, word or separator that the text begins with. `diagnose` skips
// comments, so a quote in one doesn't begin a string.
fn first_token(text: [u8]) -> [u8] {
  proved require not text.is_empty()

  if text[0] == '"' {
    var at = 1
    while at < text.size {
      if text[at] == '"' { return text[..at + 1] }
      at += if text[at] == '\\' { 2 } else { 1 }
    }

    return text
  }

  if text.starts_with("/*") {
    return text[..(text[2..].find_bytes("*/") else return text) + 4]
  }

  if text.starts_with("//") { return text.cut('\r').0 }
  if separators.has(text[0]) { return text[..1] }
  text[..text.find_in(separators) else text.size]
}

// Reads leniently, since a model whose numbers have blown up may write NaN or Infinity. That isn't
// JSON, but it should still answer its callback.
fn diagnose(line: [u8], problem: Str) -> Line {
  doc = json.parse_with(json.make_strict(respell_whole_numbers(line), :null), json.Options {
    allow_duplicates: true,
    keep_deeper_raw: true,
  }) catch _ {
    return :foreign
  }

  kind = doc.at("type").as_text() else return :foreign
  is_reply = reply_types.has(kind)
  if not is_reply and not command_types.has(kind) { return :foreign }
  :malformed(Refusal {
    code: :bad_request,
    message: problem,
    system: name_at(doc, "system"),
    run: name_at(doc, "run"),
    call: if is_reply { doc.at("call").as_int() } else { none },
  })
}

fn name_at(doc: json.Doc, field: Str) -> Text? {
  text = try doc.at(field).as_text()
  if is_name(text) { text } else { none }
}
