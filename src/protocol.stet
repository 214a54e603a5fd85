// The messages on the wire. Each is a JSON object on one line, whose "type" names its case.
import json { Json }

pub const max_line_size = 1 << 20
const max_models = 256
const max_tick = (1 << 53) - 1  // Every JSON reader holds a whole number of this size exactly.

pub type Tick = Int where 0 <= it <= max_tick
pub type Span = Int where 1 <= it <= max_tick
pub type Rounds = Int where 1 <= it <= 1000
pub type Tolerance = F64 where 0.0 <= it < 1.0
pub type Name = Text where is_name(it), "must be 1 to 64 letters, digits, _ or -"

pub fn is_name(text: Str) -> Bool {
  1 <= text.size <= 64 and text.bytes.all(c => c.is_letter() or c.is_digit() or c is '_' | '-')
}

// ## From the caller

pub type Request = register(Registration)
pub Request is Json { tag = :member("type") }

pub data Registration { system: Name, models: Declarations, connections: List<Connection> = [] }

pub type Declarations = List<Declaration>
  where 1 <= it.size <= max_models, "must list 1 to 256 models"

pub data Declaration { name: Name, inputs: List<Name> = [], outputs: List<Name> = [] }

// Both ends are written as "model.signal".
pub data Connection { from: Text, to: Text, tolerance: Tolerance = 0.000001 }

// ## To the caller

pub type Message = registered(Registered) | error(Refusal)
pub Message is Json { tag = :member("type") }

pub data Registered { system: Name, loops: List<List<Name>> }

pub type Outcome = finished | canceled | no_agreement | step_rejected | model_failed | bad_reply

// `system` repeats what the refused request named, so that a caller can tell which one it was.
pub data Refusal { code: Code, message: Text, system: Text? = none }

pub type Code = bad_line | bad_request | bad_system | over_quota | full | idle | shutdown

// ## Reading and writing

pub type Line =
  | request(Request)
  | malformed(Refusal)  // It has a known type, but its fields are wrong.
  | foreign             // It isn't in this protocol at all.

const request_types: List<Text> = ["register"]

pub fn parse(line: [u8]) -> Line {
  :request(json.decode_strict<Request>(line, accepts_non_finite: false) catch problem {
    return diagnose(line, "{problem}")
  })
}

fn diagnose(line: [u8], problem: Str) -> Line {
  doc = json.parse(line) catch _ { return :foreign }
  kind = doc.at("type").as_text() else return :foreign
  if not request_types.has(kind) { return :foreign }
  :malformed(Refusal { code: :bad_request, message: problem, system: name_at(doc, "system") })
}

fn name_at(doc: json.Doc, field: Str) -> Text? {
  text = try doc.at(field).as_text()
  if is_name(text) { text } else { none }
}

pub fn Message.line(self) -> Text { json.encode(self) + "\n" }
