import random
import ./protocol { Stepped }
import ./systems { climb, feed, reported_jump }

// Returns one of the ways to write a number that isn't finite, with each letter in either case.
fn draw_non_finite(seed: u64) -> Text {
  var rng = random.new(seed), written = ""
  word = ["", "+", "-"][rng.below(3)] + ["nan", "inf", "infinity"][rng.below(3)]
  for c in (if rng.chance(0.1) { "-nan(ind)" } else { word }).chars {
    written.push_char(if rng.chance(0.5) { c.upper_ascii() } else { c })
  }

  written
}

// The number goes in place of each #. Some of these can't be read even with NaN there.
test "any number that isn't finite is read as NaN is" (seed: u64, note: Text) {
  line = each(
    `{"type":"stepped","call":2,"outputs":{"x":#}}`,
    `{"outputs":{"x": # ,"y":#,"inf":1},"call":2,"type":"saved"}`,
    `{"type":"stepped","call":2,"outputs":{"x":1},"event":` + "\t#\r}",
    `{"type":"stepped","call":#}`,
    `{"type":"stepped","call":2,"outputs":{"x":[#,#],}}`,
    `{"type":"stepped","call":2,/* 2" */"outputs":{"x":#/**/}}`,
    `{"type":"failed","call":2,"message":#}`,
    `{"type":"failed","message":$,"call":2,"speed":#}`,
    `{"type":"open","run":"inf","system":"nan","end":#,"max_step":1}`,
    `{"type":"stepped","call":2,"outputs":{"x":#}`,
    `{"type":"stepped","call":2,"outputs":{"x":1#}}`,
    `{"type":"stepped","call":2,"outputs":{"x":#x}}`,
    `{"type":#}`,
    "#",
  )
  quoted = json.quote(note)
  expect parse(line.replace("#", draw_non_finite(seed)).replace("$", quoted))
    == parse(line.replace("#", "NaN").replace("$", quoted))
}

test "in a string, such a number is plain text" (seed: u64, before: Text, after: Text) {
  message = "{before}{each("", `"`, `\`, `\"`)} {draw_non_finite(seed)} {after}"
  request = Request.failed(Failed { call: 2, message })
  expect parse(json.encode(request)) == :request(request)
}

test "a refusal repeats a name that looks like such a number" {
  :malformed(refusal) =
    parse(`{"type":"open","run":"inf","system":"nan","end":NaN}`) else panic("expected a refusal")
  expect refusal.run == "inf" and refusal.system == "nan"
}

// Writes bytes as a caller in C might, escaping only what JSON needs it to.
fn quote_bytes(bytes: [u8]) -> List<u8> {
  escaped = bytes.flat_map(byte => if byte < ' ' or byte is '"' | '\\' {
    "\\u{Int(byte).hex(4)}".into_bytes()
  } else {
    [byte]
  })

  concat([`"`, escaped, `"`])
}

test "a failure's message may be any bytes" (before: Text, middle: [u8], after: Text) {
  // The last of these is a character that a fixed buffer has cut short.
  ending: List<u8> = each([], [0xFC], [0xED, 0xA0, 0x80], [0xF0, 0x9F, 0x98])
  message = concat([before, middle, after, ending])
  line = concat([`{"type":"failed","message":`, quote_bytes(message), `,"call":2}`])
  expect parse(line) == :request(:failed(Failed { call: 2, message: message.utf8_lossy() }))
}

// Such a byte goes in place of the #.
test "bytes that aren't UTF-8 are only forgiven as the one flaw of a failure's message" {
  (before, after) = each(
    `{"type":"failed","call":2,"message":"#","extra":1}`,
    `{"type":"failed","call":2,"message":"#","message":""}`,
    `{"type":"failed","call":2,"message":"#",}`,
    `{"type":"failed","call":2,"message":"\#"}`,
    `{"type":"failed","call":nan,"message":"#"}`,
    `{"type":"failed","call":2,"message#":""}`,
    `{"type":"failed","call":2}#`,
    `{"type":"stepped","call":2,"outputs":{"#":1}}`,
    `{"type":"register","system":"s","models":[{"name":"m"}],"connections":[{"from":"#","to":""}]}`,
  ).cut('#')
  expect parse(concat([before, [0xFC], after else panic("each line has a #")])) is :foreign
}

test "a failure's message comes through, with U+FFFD for half a surrogate pair" {
  (written, message) = each(
    (`no file caf\udce9.dat`, "no file caf\u{FFFD}.dat"),
    (`\ud83d\ude97`, "\u{1F697}"),
    (`\\udce9`, `\udce9`),
    (`\udce9`.repeat(500), "\u{FFFD}".repeat(333)),
  )
  failure = `{"type":"failed","call":C,"message":"#"}`.replace("#", written)
  var caller = feed(none)
  heard = caller.run(`"end":200,"max_step":100`, ends_as: :model_failed, (step, q) => {
    if step.model == "sum" { :reply(failure) } else { climb(step, q) }
  })

  expect heard.errors() == 0 and heard.ended().tick == 0 and heard.ended().message == message
}

// A ~ stands for a byte that isn't UTF-8.
table Piece   | written: Str | alone: Str {
  first_half  | `\uD83D`     | "\u{FFFD}"
  second_half | `\ude97`     | "\u{FFFD}"
  stray_byte  | "~"          | "\u{FFFD}"
  letter      | `\u0041`     | "A"
  backslash   | `\\`         | `\`
  quote       | `\"`         | `"`
  no_escape   | "ude97"      | "ude97"
  syntax      | "/*NaN,]*/"  | "/*NaN,]*/"
}

test "a failure's message may have any escapes, and only lone halves are replaced" (
  pieces: [Piece],
) {
  var message = ""
  for i, piece in pieces {
    if piece is :first_half and pieces.get(i + 1) == :second_half { continue }
    is_pair = piece is :second_half and pieces.get(i - 1) == :first_half
    message.add(if is_pair { "\u{1F697}" } else { piece.alone })
  }

  line = each(
    `{"type":"failed","call":2,"message":"#"}`,
    `{"message":"#","call":2.0,"type":"failed"}`,
  ).replace("#", pieces.map(piece => piece.written).join(""))
  expect parse(line.bytes.replace("~", [0xFC])) == :request(:failed(Failed { call: 2, message }))
}

test "half a surrogate pair is only forgiven as the one flaw of a failure's message" {
  line = each(
    `{"type":"failed","call":2,"message":"#","extra":1}`,
    `{"type":"failed","call":2,"message":"#","message":""}`,
    `{"type":"failed","call":2,"message":"#",}`,
    `{"type":"failed","call":2,"message":"#"/**/}`,
    `{"type":"failed","call":2,"message#":""}`,
    `{"type":"stepped","call":2,"outputs":{"#":1}}`,
    `{"type":"register","system":"s","models":[{"name":"m"}],"connections":[{"from":"#","to":""}]}`,
  )
  expect parse(line.replace("#", each(`\udce9`, `\ud83d`))) is :malformed(_)
}

// ## Whole numbers

test "a caller that works out its numbers in floats gets the same run" {
  var plain = feed(none), caller = feed(none)
  caller.writes_points = true
  heard = caller.run(`"end":2.0E+2,"max_step":1e2`, reported_jump)
  expect heard.ticks() == "0 100 130 200"
    and heard.values("sum.q").last() == 100.0
    and heard.errors() == 0
  expect heard == plain.run(`"end":200,"max_step":100`, reported_jump)
}

// Returns one of the ways to write a number as a float, with the point anywhere among its digits.
fn draw_spelling(number: Int, seed: u64) -> Text {
  var rng = random.new(seed)
  digits = "{number.abs()}"
  point = 1 + rng.below(digits.size)

  // The last of these is too small for a float to hold, beside any whole number.
  fraction = digits[point..] + ["", "0", "000", "0".repeat(330) + "1"][rng.below(4)]
  sign = if number < 0 or (number == 0 and rng.chance(0.5)) { "-" } else { "" }
  written = sign + digits[..point] + if fraction.is_empty() { "" } else { ".{fraction}" }
  if point == digits.size and not fraction.is_empty() and rng.chance(0.5) { return written }
  written + ["e", "E", "e+", "E+0"][rng.below(4)] + "{digits.size - point}"
}

type ExactInFloat = Int where -(1 << 53) <= it <= 1 << 53

// The number goes in place of each #, padded so that an error's position is the same. A ~ stands
// for a byte that isn't UTF-8. Some of these are refused, and then they have to be refused alike.
test "how a whole number is spelled never changes what's read" (drawn: ExactInFloat, seed: u64) {
  line = each(
    `{"type":"open","run":"r","system":"s","start":#,"end":#,"max_step":#,"min_step":#}`,
    `{"report_every":#,"type":"open","run":"r","system":"s","end":9,"max_step":1}`,
    `{"type":"open","run":"r","system":"s","end":9,"max_step":1,"max_rounds":#,"timeout_ms":#}`,
    `{"type":"stepped","outputs":{"x":1.5},"call":#,"event":#}`,
    `{"type":"saved","c\u0061ll":#}`,
    `{"type":"restored","call":#}`,
    `{"type":"rejected","call":#}`,
    `{"type":"failed","message":"{[ 1.0 \" ~","call":#}`,
    `{"type":"stepped","call":#,"outputs":{"x":-inf}}`,
    `{"type":"stepped","outputs":{"x":[[]]},/* { */"call":#,}`,
    `{"type":"stepped","call":1,"call":#}`,
    `{"type":"stepped","call":#,"event":2.5}`,
    `{"type":"cancel","run":#}`,
  )
  number = each(drawn, 0, 1000, 1 << 53)
  [plain, as_float] = ["{number}", draw_spelling(number, seed)].map(written => {
    parse(line.replace("#", written.pad_end(400)).bytes.replace("~", [0xFC]))
  }) else panic("there are two")

  expect as_float == plain
}

test "an error's position is in the line as the caller wrote it" {
  expect parse(`{"type":"saved","call":1e6,"outputs":{"x":NaN}}`) is :malformed(refusal)
    and refusal.call == 1_000_000
    and refusal.message.ends_with("at byte 42")
}

test "a call is only rounded to a float if it's written as one" {
  (written, call) = each(
    ("9007199254740993", 9007199254740993),
    ("9007199254740993.0", 9007199254740992),
    ("1300e-1", 130),
    ("9e18", 9_000_000_000_000_000_000),
  )
  expect parse(`{"type":"stepped","event":1.0,"call":#}`.replace("#", written))
    == :request(:stepped(Stepped { call, event: 1 }))
}

test "a call that isn't whole, or is too large, answers no callback" {
  line = `{"type":"saved","call":#}`.replace("#", each("2.5", "25e-1", "1e19", "1e999", `"2.0"`))
  expect parse(line) is :malformed(Refusal { call: none, .. })
}

test "a number that isn't JSON still makes a line unreadable" {
  expect parse(`{"type":"saved","call":#}`.replace("#", each("2.", "+2.0", "02.0", "2e")))
    is :foreign
}

test "a value comes through bit for bit beside a call that has a point" (drawn: F64) {
  value = each(drawn, -0.0, 1.0e300)
  line = `{"type":"saved","call":2.0,"outputs":{"call":#}}`.replace("#", json.encode(value))
  read = if parse(line) is :request(:saved(saved)) { saved.outputs.get("call") } else { none }
  expect read?.bits() == if value.is_finite() { value.bits() } else { none }
}
