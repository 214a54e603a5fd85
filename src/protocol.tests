import random
import ./feed { feed, reported_jump }

// Returns one of the ways to write a number that isn't finite, with each letter in either case.
fn draw_non_finite(seed: u64) -> Text {
  var rng = random.new(seed), written = ""
  word = ["", "+", "-"][rng.below(3)] + ["nan", "inf", "infinity"][rng.below(3)]
  for c in (if rng.chance(0.1) { "-nan(ind)" } else { word }).chars {
    written.push_char(if rng.chance(0.5) { c.upper_ascii() } else { c })
  }

  written
}

// The number goes in place of each #. Some of these can't be read even with NaN there.
test "any number that isn't finite is read as NaN is" (seed: u64, note: Text) {
  line = each(
    `{"type":"stepped","call":2,"outputs":{"x":#}}`,
    `{"outputs":{"x": # ,"y":#,"inf":1},"call":2,"type":"saved"}`,
    `{"type":"stepped","call":2,"outputs":{"x":1},"event":` + "\t#\r}",
    `{"type":"stepped","call":#}`,
    `{"type":"stepped","call":2,"outputs":{"x":[#,#],}}`,
    `{"type":"stepped","call":2,/* 2" */"outputs":{"x":#/**/}}`,
    `{"type":"failed","call":2,"message":#}`,
    `{"type":"failed","message":$,"call":2,"speed":#}`,
    `{"type":"open","run":"inf","system":"nan","end":#,"max_step":1}`,
    `{"type":"stepped","call":2,"outputs":{"x":#}`,
    `{"type":"stepped","call":2,"outputs":{"x":1#}}`,
    `{"type":"stepped","call":2,"outputs":{"x":#x}}`,
    `{"type":#}`,
    "#",
  )
  quoted = json.quote(note)
  expect parse(line.replace("#", draw_non_finite(seed)).replace("$", quoted))
    == parse(line.replace("#", "NaN").replace("$", quoted))
}

test "in a string, such a number is plain text" (seed: u64, before: Text, after: Text) {
  message = "{before}{each("", `"`, `\`, `\"`)} {draw_non_finite(seed)} {after}"
  request = Request.failed(Failed { call: 2, message })
  expect parse(json.encode(request)) == :request(request)
}

test "a refusal repeats a name that looks like such a number" {
  :malformed(refusal) =
    parse(`{"type":"open","run":"inf","system":"nan","end":NaN}`) else panic("expected a refusal")
  expect refusal.run == "inf" and refusal.system == "nan"
}

// Writes bytes as a caller in C might, escaping only what JSON needs it to.
fn quote_bytes(bytes: [u8]) -> List<u8> {
  escaped = bytes.flat_map(byte => if byte < ' ' or byte is '"' | '\\' {
    "\\u{Int(byte).hex(4)}".into_bytes()
  } else {
    [byte]
  })

  concat([`"`, escaped, `"`])
}

test "a failure's message may be any bytes" (before: Text, middle: [u8], after: Text) {
  // The last of these is a character that a fixed buffer has cut short.
  ending: List<u8> = each([], [0xFC], [0xED, 0xA0, 0x80], [0xF0, 0x9F, 0x98])
  message = concat([before, middle, after, ending])
  line = concat([`{"type":"failed","message":`, quote_bytes(message), `,"call":2}`])
  expect parse(line) == :request(:failed(Failed { call: 2, message: message.utf8_lossy() }))
}

// Such a byte goes in place of the #.
test "bytes that aren't UTF-8 are only forgiven as the one flaw of a failure's message" {
  (before, after) = each(
    `{"type":"failed","call":2,"message":"#","extra":1}`,
    `{"type":"failed","call":2,"message":"#","message":""}`,
    `{"type":"failed","call":2,"message":"#",}`,
    `{"type":"failed","call":2,"message":"\#"}`,
    `{"type":"failed","call":nan,"message":"#"}`,
    `{"type":"failed","call":2,"message#":""}`,
    `{"type":"failed","call":2}#`,
    `{"type":"stepped","call":2,"outputs":{"#":1}}`,
    `{"type":"register","system":"s","models":[{"name":"m"}],"connections":[{"from":"#","to":""}]}`,
  ).cut('#')
  expect parse(concat([before, [0xFC], after else panic("each line has a #")])) is :foreign
}

// ## Whole numbers

test "a caller that works out its numbers in floats gets the same run" {
  var plain = feed(none), caller = feed(none)
  caller.writes_points = true
  heard = caller.run(`"end":2.0E+2,"max_step":1e2`, reported_jump)
  expect heard.ticks() == "0 100 130 200" and heard.last_sum() == 100.0 and heard.errors() == 0
  expect heard == plain.run(`"end":200,"max_step":100`, reported_jump)
}
