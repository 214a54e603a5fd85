// The messages on the wire. Each is a JSON object on one line, whose "type" names its case.
import json { Json }

pub const max_line_size = 2 << 20  // Enough to register the largest system, with the longest names.
pub const max_timeout_ms = 3_600_000
const max_models = 256
const max_tick = (1 << 53) - 1  // Every JSON reader holds a whole number of this size exactly.

pub type Tick = Int where 0 <= it <= max_tick
pub type Span = Int where 1 <= it <= max_tick
pub type Rounds = Int where 1 <= it <= 1000
pub type Milliseconds = Int where 1 <= it <= max_timeout_ms
pub type Tolerance = F64 where 0.0 <= it < 1.0
pub type MaxChange = F64 where it > 0.0 and it.is_finite(), "must be a finite number above 0"
pub type Name = Text where is_name(it), "must be 1 to 64 letters, digits, _ or -"

pub fn is_name(text: Str) -> Bool {
  1 <= text.size <= 64 and text.bytes.all(c => c.is_letter() or c.is_digit() or c is '_' | '-')
}

pub type Values = Map<Name, F64>

pub data RunName { run: Name }
pub data CallNumber { call: Int }

// ## From the caller

pub type Request =
  | register(Registration)
  | open(Opening)
  | cancel(RunName)
  | stepped(Stepped)
  | saved(Saved)
  | restored(CallNumber)
  | rejected(CallNumber)
  | failed(Failed)

pub Request is Json { tag = :member("type") }

// The callback that it answers, if it's a reply.
pub spec fn Request.call(self) -> Int? {
  match self {
    :stepped(Stepped { call, .. }) | :saved(Saved { call, .. }) | :failed(Failed { call, .. }) =>
      call
    :restored(reply) | :rejected(reply) => reply.call
    :register(_) | :open(_) | :cancel(_) => none
  }
}

pub data Registration { system: Name, models: Declarations, connections: List<Connection> = [] }

pub type Declarations = List<Declaration>
  where 1 <= it.size <= max_models, "must list 1 to 256 models"

pub data Declaration { name: Name, inputs: List<Name> = [], outputs: List<Name> = [] }

// Both ends are written as "model.signal".
pub data Connection {
  from: Text,
  to: Text,
  tolerance: Tolerance = 0.000001,
  max_change: MaxChange? = none,
}

// JavaScript writes NaN and Infinity as null, which mustn't pass for having no limit.
pub Connection is Json { null_is_none = false }

pub data Opening {
  run: Name,
  system: Name,
  start: Tick = 0,
  end: Tick,
  max_step: Span,
  min_step: Span = 1,
  report_every: Span? = none,
  max_rounds: Rounds = 20,
  timeout_ms: Milliseconds = 10_000,
}
  where start <= end, "the end can't be before the start",
    min_step <= max_step, "min_step can't be more than max_step"

pub Opening is Json { null_is_none = false }

pub data Stepped { call: Int, outputs: Values = Map(), event: Tick? = none }
pub data Saved { call: Int, outputs: Values = Map() }
pub data Failed { call: Int, message: Text = "" }

// ## To the caller

pub type Message =
  | registered(Registered)
  | opened(RunName)
  | step(Step)
  | save(Save)
  | restore(Restore)
  | abandon(CallNumber)
  | moment(Published)
  | ended(Ended)
  | error(Refusal)

pub Message is Json { tag = :member("type") }

pub fn Message.line(self) -> Text { json.encode(self) + "\n" }

// Its number, run and model, if it's a callback.
pub spec fn Message.callback(self) -> (Int, Name, Name)? {
  match self {
    :step(Step { call, run, model, .. })
      | :save(Save { call, run, model, .. })
      | :restore(Restore { call, run, model, .. }) => (call, run, model)
    else => none
  }
}

pub data Registered { system: Name, loops: List<List<Name>> }

pub data Step { call: Int, run: Name, model: Name, from: Tick, to: Tick, inputs: Values }
pub data Save { call: Int, run: Name, model: Name, tick: Tick, initial: Bool }
pub data Restore { call: Int, run: Name, model: Name, tick: Tick }

pub data Published {
  run: Name,
  tick: Tick,
  values: Map<Name, Values>,
  events: List<Name>,
  over: List<Text> = [],
}

pub Published is Json { omits_defaults = true }

pub data Ended {
  run: Name,
  outcome: Outcome,
  tick: Tick,
  unrestored: List<Name>,
  model: Text? = none,
  message: Text? = none,
  limits: List<LimitCost> = [],
}

pub Ended is Json { omits_defaults = true }

pub data LimitCost { to: Text, retries: Int, over: Int }

pub type Outcome =
  | finished
  | canceled
  | no_agreement
  | step_rejected
  | model_failed
  | bad_reply
  | timed_out
  | shutdown

// The last three fields repeat what the refused request named, so that a caller can tell which one
// it was.
pub data Refusal {
  code: Code,
  message: Text,
  system: Text? = none,
  run: Text? = none,
  call: Int? = none,
}

pub type Code =
  | bad_line
  | bad_request
  | bad_system
  | unknown_system
  | unknown_run
  | unknown_call
  | run_exists
  | over_quota
  | full
  | idle
  | shutdown
