// The tests' caller. It talks to a Session a line at a time, or takes a small system through whole
// runs.
import json
import ./protocol
import ./protocol {
  CallNumber, Connection, Declaration, Ended, LimitCost, Message, Published, Refusal, Registration,
  Request, Restore, RunName, Save, Saved, Step, Stepped, Tick, Values,
}
import ./reading
import ./session { Session }

// A model's whole state is its one output, if it has one, which is first 0 unless `initial` has it.
pub type Caller {
  pub session: Session,
  declared: List<Declaration> = [],
  wires: List<Connection> = [],
  initial: Map<Text, F64> = Map(),
  pub writes_points: Bool = false,  // It puts .0 after each reply's call and event.
}

// Sends a line, and returns the lines that it causes.
pub fn Caller.say(edit self, line: [u8]) -> List<Text> {
  match reading.parse(line) {
    :request(request) => @session.handle(request)
    :malformed(refusal) => @session.handle_malformed(refusal)
    :foreign => panic("that isn't a request")
  }

  @take_lines()
}

pub fn Caller.take_lines(edit self) -> List<Text> {
  @session.take_outbox(Clock.monotonic()).lines().map(line => copy line)
}

pub fn open_line(run: Str, numbers: Str = `"end":10,"max_step":10`) -> Text {
  `{"type":"open","run":"R","system":"car",`.replace("R", run) + numbers + "}"
}

pub fn Caller.with_no_system() -> Caller { Caller { session: Session() } }

// A caller that has registered these as the system "car".
pub fn Caller.new(models: Str, connections: Str = "", initial: [(Text, F64)] = []) -> Caller {
  lists = "\"models\":[{models}],\"connections\":[{connections}]"
  register = `{"type":"register","system":"car",` + lists + "}"
  :request(:register(system)) = reading.parse(register) else panic("that isn't a system")
  Registration { models: declared, connections: wires, .. } = system
  var caller = Caller { session: Session(), declared, wires, initial: Map.of_pairs(initial) }
  expect caller.say(register)[0].contains("registered")
  caller
}

// ## Whole runs

// What a model does in a step. A `reply` is a whole line, with C in place of its call.
pub type Move = to(F64) | event(F64, Tick) | reject | reply(Text)

// One run's copy of a model.
data Instance { tick: Tick, output: F64, saves: Map<Tick, F64> = Map() }

// Opens the run "r" with these numbers, and answers its callbacks in order until it has ended.
// `step` is given the model's output before the step. If `cancels_at` picks a callback, the run is
// canceled while that one is out.
pub fn Caller.run(
  edit self,
  numbers: Str,
  step: fn(Step, F64) -> Move,
  cancels_at: fn(Message) -> Bool = never_cancel,
  ends_as: protocol.Outcome = :finished,
) -> Heard {
  @run_together([("r", numbers)], step, cancels_at, ends_as)
}

// The same for several runs at once, each with its name and numbers. A cancel is for all of them.
pub fn Caller.run_together(
  edit self,
  runs: [(Text, Text)],
  step: fn(Step, F64) -> Move,
  cancels_at: fn(Message) -> Bool = never_cancel,
  ends_as: protocol.Outcome = :finished,
) -> Heard {
  var heard = Heard {}, instances = Map<(Text, Text), Instance>(), outcome = ends_as
  for (run, numbers) in runs { heard.lines.append(@say(open_line(run, numbers))) }

  while heard.lines.get(heard.messages.size) is some(line) {
    message = json.decode<Message>(line)
    heard.messages.push(message)
    if outcome is :finished and cancels_at(message) {
      outcome = :canceled
      for (run, _) in runs {
        heard.lines.append(@say(json.encode(Request.cancel(RunName { run }))))
      }
    }

    reply = match message {
      :step(asked) => {
        edit instance = instances[(asked.run, asked.model)]
        move = step(asked, instance.output)
        if move is :reply(_) { heard.scripted_calls.push(asked.call) }
        @make_move(edit instance, asked, move)
      }
      :save(Save { call, run, model, tick, .. }) => {
        output = @initial.get(model) else 0.0
        edit instance = instances.get_or_insert((run, model), Instance { tick, output })
        instance.saves[tick] = instance.output
        @write(:saved(Saved { call, outputs: @name_output(model, instance.output) }))
      }
      :restore(Restore { call, run, model, tick }) => {
        edit instance = instances[(run, model)]
        instance.tick = tick
        instance.output = instance.saves[tick]
        @write(:restored(CallNumber { call }))
      }
      else => continue
    }

    heard.lines.append(@say(reply))
  }

  @check_messages(heard)
  for (run, _) in runs {
    ended = heard.about(run).ended()
    expect ended.outcome == outcome and ended.unrestored == []
    expect ended.tick == heard.about(run).moments().last()?.tick
    expect instances.all(((owner, _), instance) => owner != run or instance.tick == ended.tick)
  }

  heard
}

// Returns the line that answers the step.
fn Caller.make_move(self, edit instance: Instance, step: Step, move: Move) -> Text {
  call = step.call
  instance.tick = step.to
  if move is :to(value) | :event(value, _) { instance.output = value }
  outputs = @name_output(step.model, instance.output)
  match move {
    :to(_) => @write(:stepped(Stepped { call, outputs }))
    :event(_, event) => @write(:stepped(Stepped { call, outputs, event }))
    :reject => @write(:rejected(CallNumber { call }))
    :reply(line) => line.replace("C", "{call}")
  }
}

// Only a `reply` may be refused, and only once. Only an input with a limit may be over.
fn Caller.check_messages(self, heard: Heard) {
  var may_be_refused = Set.of(heard.scripted_calls)
  for message in heard.messages {
    if message is :error(Refusal { code, call, .. }) {
      expect code is :bad_request and call is some(number) and may_be_refused.swap_remove(number)
    }
  }

  expect heard.moments().all(moment => moment.over.all(input => @has_limit_on(input)))
  expect heard.messages.last() is some(:ended(_))
}

fn Caller.write(self, reply: Request) -> Text {
  var line = json.encode(reply)
  if not @writes_points { return line }
  for field in ["call", "event"] {
    number = json.parse(line).at(field).opt_int() else continue
    line = line.replace("\"{field}\":{number}", "\"{field}\":{number}.0")
  }

  line
}

pub fn never_cancel(_message: Message) -> Bool { false }

fn Caller.name_output(self, model: Str, value: F64) -> Values {
  declaration = @declared.first_where(other => other.name == model) else panic("no such model")
  Map.of(declaration.outputs, name => (name, value))
}

fn Caller.has_limit_on(self, input: Str) -> Bool {
  @wires.any(wire => wire.to == input and wire.max_change is not none)
}

// ## What the caller heard

pub data Heard {
  lines: List<Text> = [],
  messages: List<Message> = [],    // The same lines, as they were read.
  scripted_calls: List<Int> = [],  // The steps whose move was a `reply`.
}

// Just the moments and the end of one run.
pub fn Heard.about(self, run: Str) -> Heard {
  messages = @messages.filter(message => match message {
    :moment(Published { run: owner, .. }) | :ended(Ended { run: owner, .. }) => owner == run
    else => false
  })

  Heard { messages }
}

pub fn Heard.ended(self) -> Ended {
  some(:ended(ended)) = @messages.last() else panic("the run didn't end")
  ended
}

pub fn Heard.errors(self) -> Size { @messages.count(message => message is :error(_)) }

pub fn Heard.refused_calls(self) -> List<Int> {
  @messages.filter_map(message => if message is :error(error) { error.call } else { none })
}

pub fn Heard.costs(self) -> List<LimitCost> { @ended().limits }

pub fn Heard.moments(self) -> List<Published> {
  @messages.filter_map(message => if message is :moment(moment) { moment } else { none })
}

pub fn Heard.steps(self, model: Str) -> List<Step> {
  @messages.filter_map(message => {
    if message is :step(step) and step.model == model { step } else { none }
  })
}

// Where each of a model's steps went, whether or not it was kept.
pub fn Heard.tries(self, model: Str) -> List<Tick> { @steps(model).map(step => step.to) }

// The ticks of the moments, each with a ! for every input that it names as over.
pub fn Heard.ticks(self) -> Text {
  @moments().map(moment => "{moment.tick}" + "!".repeat(moment.over.size)).join(" ")
}

// The value of "model.signal" at each moment.
pub fn Heard.values(self, output: Str) -> List<F64> {
  (model, signal) = output.cut('.')
  @moments().map(moment => moment.values[model][signal else panic("an output has a dot")])
}
