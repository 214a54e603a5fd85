// Reads a caller's line as a request, or says why it isn't one.
import json
import ./protocol { Failed, Refusal, Request, is_name }
import ./respell

pub type Line =
  | request(Request)
  | malformed(Refusal)  // It has a known type, but its fields are wrong.
  | foreign             // It isn't JSON with a known type.

const command_types: List<Text> = ["register", "open", "cancel"]
const reply_types: List<Text> = ["stepped", "saved", "restored", "rejected", "failed"]

// A line is tried in these ways, from the least forgiving to the most, so a sound one is read once.
// 1. As it's written.
// 2. With its whole numbers in plain digits, since a caller may work them out in floats.
// 3. As a `failed` with broken characters in its message, so that the model's reason isn't lost.
// A line that none of them reads is refused. It's then read twice more, with C's `nan` and `inf`
// written as NaN: strictly, to word the error, and leniently, to find what the error is about.
pub fn parse(line: [u8]) -> Line {
  if (decode(line) catch _ { none }) is some(request) { return :request(request) }
  if failure_with_broken_characters(line) is some(failure) { return :request(:failed(failure)) }

  respelled = respell.non_finite(line)
  :request(decode(respelled) catch problem { return diagnose(respelled, "{problem}") })
}

// Tries the first two ways. Every strict reading goes through here, so that how a whole number is
// spelled never changes what's read.
fn decode(line: [u8]) -> Request {
  decode_as_written(line) catch problem {
    if problem.cause is :not_json { fail problem }  // Respelling would only move its position.
    decode_as_written(respell.whole_numbers(line))
  }
}

fn decode_as_written(line: [u8]) -> Request {
  json.decode_strict<Request>(line, accepts_non_finite: false)
}

// Reads a `failed` whose message isn't UTF-8, or has half a surrogate pair. Anywhere else in one,
// U+FFFD doesn't decode.
fn failure_with_broken_characters(line: [u8]) -> Failed? {
  if line.utf8() is not none and not json.has_lone_surrogate(line) { return none }
  request = decode(respell.broken_characters(line)) catch _ { return none }
  if request is :failed(failure) { failure } else { none }
}

// Reads leniently, since a model whose numbers have blown up may write NaN or Infinity. That isn't
// JSON, but it should still answer its callback.
fn diagnose(line: [u8], problem: Str) -> Line {
  doc = json.parse_with(json.make_strict(respell.whole_numbers(line), :null), json.Options {
    allow_duplicates: true,
    keep_deeper_raw: true,
  }) catch _ {
    return :foreign
  }

  kind = doc.at("type").as_text() else return :foreign
  is_reply = reply_types.has(kind)
  if not is_reply and not command_types.has(kind) { return :foreign }
  :malformed(Refusal {
    code: :bad_request,
    message: problem,
    system: name_at(doc, "system"),
    run: name_at(doc, "run"),
    call: if is_reply { doc.at("call").as_int() } else { none },
  })
}

fn name_at(doc: json.Doc, field: Str) -> Text? {
  text = try doc.at(field).as_text()
  if is_name(text) { text } else { none }
}
