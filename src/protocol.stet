// The messages on the wire. Each is a JSON object on one line, whose "type" names its case.
import json { Json }

pub const max_line_size = 2 << 20  // Enough to register the largest system, with the longest names.
pub const max_timeout_ms = 3_600_000
const max_models = 256
const max_tick = (1 << 53) - 1  // Every JSON reader holds a whole number of this size exactly.

pub type Tick = Int where 0 <= it <= max_tick
pub type Span = Int where 1 <= it <= max_tick
pub type Rounds = Int where 1 <= it <= 1000
pub type Milliseconds = Int where 1 <= it <= max_timeout_ms
pub type Tolerance = F64 where 0.0 <= it < 1.0
pub type MaxChange = F64 where it > 0.0 and it.is_finite(), "must be a finite number above 0"
pub type Name = Text where is_name(it), "must be 1 to 64 letters, digits, _ or -"

pub fn is_name(text: Str) -> Bool {
  1 <= text.size <= 64 and text.bytes.all(c => c.is_letter() or c.is_digit() or c is '_' | '-')
}

pub type Values = Map<Name, F64>

pub data RunName { run: Name }
pub data CallNumber { call: Int }

// ## From the caller

pub type Request =
  | register(Registration)
  | open(Opening)
  | cancel(RunName)
  | stepped(Stepped)
  | saved(Saved)
  | restored(CallNumber)
  | rejected(CallNumber)
  | failed(Failed)

pub Request is Json { tag = :member("type") }

// The callback that it answers, if it's a reply.
pub spec fn Request.call(self) -> Int? {
  match self {
    :stepped(Stepped { call, .. }) | :saved(Saved { call, .. }) | :failed(Failed { call, .. }) =>
      call
    :restored(reply) | :rejected(reply) => reply.call
    :register(_) | :open(_) | :cancel(_) => none
  }
}

pub data Registration { system: Name, models: Declarations, connections: List<Connection> = [] }

pub type Declarations = List<Declaration>
  where 1 <= it.size <= max_models, "must list 1 to 256 models"

pub data Declaration { name: Name, inputs: List<Name> = [], outputs: List<Name> = [] }

// Both ends are written as "model.signal".
pub data Connection {
  from: Text,
  to: Text,
  tolerance: Tolerance = 0.000001,
  max_change: MaxChange? = none,
}

// JavaScript writes NaN and Infinity as null, which mustn't pass for having no limit.
pub Connection is Json { null_is_none = false }

pub data Opening {
  run: Name,
  system: Name,
  start: Tick = 0,
  end: Tick,
  max_step: Span,
  min_step: Span = 1,
  report_every: Span? = none,
  max_rounds: Rounds = 20,
  timeout_ms: Milliseconds = 10_000,
}
  where start <= end, "the end can't be before the start",
    min_step <= max_step, "min_step can't be more than max_step"

pub Opening is Json { null_is_none = false }

pub data Stepped { call: Int, outputs: Values = Map(), event: Tick? = none }
pub data Saved { call: Int, outputs: Values = Map() }
pub data Failed { call: Int, message: Text = "" }

// ## To the caller

pub type Message =
  | registered(Registered)
  | opened(RunName)
  | step(Step)
  | save(Save)
  | restore(Restore)
  | abandon(CallNumber)
  | moment(Published)
  | ended(Ended)
  | error(Refusal)

pub Message is Json { tag = :member("type") }

// Its number, run and model, if it's a callback.
pub spec fn Message.callback(self) -> (Int, Name, Name)? {
  match self {
    :step(Step { call, run, model, .. })
      | :save(Save { call, run, model, .. })
      | :restore(Restore { call, run, model, .. }) => (call, run, model)
    else => none
  }
}

pub data Registered { system: Name, loops: List<List<Name>> }

pub data Step { call: Int, run: Name, model: Name, from: Tick, to: Tick, inputs: Values }
pub data Save { call: Int, run: Name, model: Name, tick: Tick, initial: Bool }
pub data Restore { call: Int, run: Name, model: Name, tick: Tick }

pub data Published {
  run: Name,
  tick: Tick,
  values: Map<Name, Values>,
  events: List<Name>,
  over: List<Text> = [],
}

pub Published is Json { omits_defaults = true }

pub data Ended {
  run: Name,
  outcome: Outcome,
  tick: Tick,
  unrestored: List<Name>,
  model: Text? = none,
  message: Text? = none,
  limits: List<LimitCost> = [],
}

pub Ended is Json { omits_defaults = true }

pub data LimitCost { to: Text, retries: Int, over: Int }

pub type Outcome =
  | finished
  | canceled
  | no_agreement
  | step_rejected
  | model_failed
  | bad_reply
  | timed_out
  | shutdown

// The last three fields repeat what the refused request named, so that a caller can tell which one
// it was.
pub data Refusal {
  code: Code,
  message: Text,
  system: Text? = none,
  run: Text? = none,
  call: Int? = none,
}

pub type Code =
  | bad_line
  | bad_request
  | bad_system
  | unknown_system
  | unknown_run
  | unknown_call
  | run_exists
  | over_quota
  | full
  | idle
  | shutdown

// ## Reading and writing

pub type Line =
  | request(Request)
  | malformed(Refusal)  // It has a known type, but its fields are wrong.
  | foreign             // It isn't JSON with a known type.

const command_types: List<Text> = ["register", "open", "cancel"]
const reply_types: List<Text> = ["stepped", "saved", "restored", "rejected", "failed"]

pub fn parse(line: [u8]) -> Line {
  :request(decode(line) catch _ { return parse_flawed(line) })
}

fn parse_flawed(line: [u8]) -> Line {
  if failure_in_other_encoding(line) is some(failure) { return :request(:failed(failure)) }
  respelled = respell_non_finite(line)
  :request(decode(respelled) catch problem { return diagnose(respelled, "{problem}") })
}

fn decode(line: [u8]) -> Request {
  decode_as_written(line) catch problem {
    if problem.cause is :not_json { fail problem }  // Respelling would only move its position.
    decode_as_written(respell_whole_numbers(line))
  }
}

fn decode_as_written(line: [u8]) -> Request {
  json.decode_strict<Request>(line, accepts_non_finite: false)
}

// Reads a `failed` whose message isn't UTF-8, or has half a surrogate pair. Anywhere else in one,
// U+FFFD doesn't decode.
fn failure_in_other_encoding(line: [u8]) -> Failed? {
  if line.utf8() is not none and not json.has_lone_surrogate(line) { return none }
  request = decode(replace_lone_surrogates(line.utf8_lossy())) catch _ { return none }
  if request is :failed(failure) { failure } else { none }
}

// Outside a string, `make_strict` would also forgive comments and trailing commas.
fn replace_lone_surrogates(line: [u8]) -> List<u8> {
  var replaced = List<u8>(), at = 0
  while at < line.size {
    token = first_token(line[at..])
    at += token.size
    replaced.extend(if token.starts_with(`"`) { json.make_strict(token, :null) } else { token })
  }

  replaced
}

// The JSON library only knows Python's words for a number that isn't finite, so this writes them
// all as NaN. It pads with spaces, so that an error's position is the same as in the caller's line.
fn respell_non_finite(line: [u8]) -> List<u8> {
  claim never panics
  claim result.size == line.size

  var respelled = List<u8>()
  while respelled.size < line.size {
    token = first_token(line[respelled.size..])
    respelled.extend(if is_non_finite(token) { "NaN".pad_end(token.size).bytes } else { token })
  }

  respelled
}

fn is_non_finite(word: [u8]) -> Bool {
  unsigned = word.strip_prefix("-") else word.strip_prefix("+") else word
  ["nan", "inf", "infinity"].any(name => unsigned.equals_no_case_ascii(name))
    or word.equals_no_case_ascii("-nan(ind)")
}

// The JSON library only reads a whole number in plain digits. Every number that's a field of the
// message itself has to be whole, and those that needn't be are all nested deeper.
fn respell_whole_numbers(line: [u8]) -> List<u8> {
  var respelled = List<u8>(), at = 0, depth = 0
  while at < line.size {
    token = first_token(line[at..])
    at += token.size
    if token is ['{' | '['] { depth += 1 }
    if token is ['}' | ']'] { depth -= 1 }
    if depth == 1 and read_float(token) is some(number) {
      respelled.extend(in_plain_digits(number).pad_end(token.size))
    } else {
      respelled.extend(token)
    }
  }

  respelled
}

// Returns none unless it's a JSON number with a point or an exponent.
fn read_float(token: [u8]) -> F64? {
  if not token.any(c => c is '.' | 'e' | 'E') { return none }
  number = try json.Number.of(try token.utf8())
  number.float() else F64.infinity()
}

// A number that's no Int becomes a short one that the library refuses for the right reason.
fn in_plain_digits(number: F64) -> Text {
  if number != number.floor() { return "0.5" }
  whole = number.to_int() else return "99999999999999999999"
  "{whole}"
}

const separators = ascii_set(" \t\r\"/,:[]\{\}")

// Returns the string, comment, word or separator that the text begins with. `diagnose` skips
// comments, so a quote in one doesn't begin a string.
fn first_token(text: [u8]) -> [u8] {
  proved require not text.is_empty()

  if text[0] == '"' {
    var at = 1
    while at < text.size {
      if text[at] == '"' { return text[..at + 1] }
      at += if text[at] == '\\' { 2 } else { 1 }
    }

    return text
  }

  if text.starts_with("/*") {
    return text[..(text[2..].find_bytes("*/") else return text) + 4]
  }

  if text.starts_with("//") { return text.cut('\r').0 }
  if separators.has(text[0]) { return text[..1] }
  text[..text.find_in(separators) else text.size]
}

// Reads leniently, since a model whose numbers have blown up may write NaN or Infinity. That isn't
// JSON, but it should still answer its callback.
fn diagnose(line: [u8], problem: Str) -> Line {
  doc = json.parse_with(json.make_strict(respell_whole_numbers(line), :null), json.Options {
    allow_duplicates: true,
    keep_deeper_raw: true,
  }) catch _ {
    return :foreign
  }

  kind = doc.at("type").as_text() else return :foreign
  is_reply = reply_types.has(kind)
  if not is_reply and not command_types.has(kind) { return :foreign }
  :malformed(Refusal {
    code: :bad_request,
    message: problem,
    system: name_at(doc, "system"),
    run: name_at(doc, "run"),
    call: if is_reply { doc.at("call").as_int() } else { none },
  })
}

fn name_at(doc: json.Doc, field: Str) -> Text? {
  text = try doc.at(field).as_text()
  if is_name(text) { text } else { none }
}

pub fn Message.line(self) -> Text { json.encode(self) + "\n" }
