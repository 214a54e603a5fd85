// The tests' caller. It talks to a Session a line at a time, or takes a small system through whole
// runs.
import json
import ./protocol
import ./protocol {
  CallNumber, Connection, Declaration, Ended, LimitCost, Message, Published, Registration, Request,
  Saved, Step, Stepped, Tick, Values,
}
import ./session { Session }

// A model's whole state is its one output, if it has one, which is first 0 unless `initial` has it.
pub type Caller {
  pub session: Session,
  declared: List<Declaration> = [],
  wires: List<Connection> = [],
  initial: Map<Text, F64> = Map(),
  pub writes_points: Bool = false,  // It puts .0 after each reply's call and event.
}

// All that one run was sent, as it was written and as it was read.
pub data Heard { lines: List<Text> = [], messages: List<Message> = [] }

// Sends a line, and returns the lines that it causes.
pub fn Caller.say(edit self, line: [u8]) -> List<Text> {
  match protocol.parse(line) {
    :request(request) => @session.handle(request)
    :malformed(refusal) => @session.handle_malformed(refusal)
    :foreign => panic("that isn't a request")
  }

  @take_lines()
}

pub fn Caller.take_lines(edit self) -> List<Text> {
  @session.take_outbox(Clock.monotonic()).lines().map(line => copy line)
}

pub fn open_line(run: Str, numbers: Str = `"end":10,"max_step":10`) -> Text {
  `{"type":"open","run":"R","system":"car",`.replace("R", run) + numbers + "}"
}

pub fn Caller.with_no_system() -> Caller { Caller { session: Session() } }

// A caller that has registered these as the system "car".
pub fn Caller.new(models: Str, connections: Str = "", initial: [(Text, F64)] = []) -> Caller {
  lists = "\"models\":[{models}],\"connections\":[{connections}]"
  register = `{"type":"register","system":"car",` + lists + "}"
  :request(:register(system)) = protocol.parse(register) else panic("that isn't a system")
  Registration { models: declared, connections: wires, .. } = system
  var caller = Caller { session: Session(), declared, wires, initial: Map.of_pairs(initial) }
  expect caller.say(register)[0].contains("registered")
  caller
}

// What a model does in a step. A `reply` is a whole line, with C in place of its call.
pub type Move = to(F64) | event(F64, Tick) | reject | reply(Text)

// Opens a run with these numbers, and answers its callbacks in order until it has ended. `step` is
// given the model's output before the step. If `cancels_at` picks a callback, the run is
// canceled while that one is out.
pub fn Caller.run(
  edit self,
  numbers: Str,
  step: fn(Step, F64) -> Move,
  cancels_at: fn(Message) -> Bool = never_cancel,
  ends_as: protocol.Outcome = :finished,
) -> Heard {
  var heard = Heard {}, states = Map<Text, F64>(), saves = Map<(Text, Int), F64>()
  var ticks = Map<Text, Int>(), outcome = ends_as, replied = Set<Int>()
  heard.lines = @say(open_line("r", numbers))
  while heard.lines.get(heard.messages.size) is some(line) {
    message = json.decode<Message>(line)
    heard.messages.push(message)
    if outcome is :finished and cancels_at(message) {
      outcome = :canceled
      heard.lines.append(@say(`{"type":"cancel","run":"r"}`))
    }

    reply: Request = match message {
      :step(asked) => {
        Step { call, model, .. } = asked
        ticks[model] = asked.to
        move = step(asked, states[model])
        if move is :to(value) | :event(value, _) { states[model] = value }
        outputs = @name_output(model, states[model])
        match move {
          :to(_) => :stepped(Stepped { call, outputs })
          :event(_, event) => :stepped(Stepped { call, outputs, event })
          :reject => :rejected(CallNumber { call })
          :reply(written) => {
            replied.add(call)
            heard.lines.append(@say(written.replace("C", "{call}")))
            continue
          }
        }
      }
      :save(save) => {
        if save.initial { states[save.model] = @initial.get(save.model) else 0.0 }
        saves[(save.model, save.tick)] = states[save.model]
        :saved(Saved { call: save.call, outputs: @name_output(save.model, states[save.model]) })
      }
      :restore(restore) => {
        states[restore.model] = saves[(restore.model, restore.tick)]
        ticks[restore.model] = restore.tick
        :restored(CallNumber { call: restore.call })
      }
      :moment(moment) => {
        expect moment.over.all(input => @has_limit_on(input))
        continue
      }
      :error(error) => {
        expect error.code is :bad_request and error.call is some(call) and replied.swap_remove(call)
        continue
      }
      else => continue
    }

    heard.lines.append(@say(@write(reply)))
  }

  ended = heard.ended()
  expect ended.outcome == outcome and ended.unrestored == []
  expect ended.tick == heard.moments().last()?.tick and ticks.all((_, tick) => tick == ended.tick)
  heard
}

fn Caller.write(self, reply: Request) -> Text {
  var line = json.encode(reply)
  if not @writes_points { return line }
  for field in ["call", "event"] {
    number = json.parse(line).at(field).opt_int() else continue
    line = line.replace("\"{field}\":{number}", "\"{field}\":{number}.0")
  }

  line
}

pub fn never_cancel(_message: Message) -> Bool { false }

fn Caller.name_output(self, model: Str, value: F64) -> Values {
  declaration = @declared.first_where(other => other.name == model) else panic("no such model")
  Map.of(declaration.outputs, name => (name, value))
}

fn Caller.has_limit_on(self, input: Str) -> Bool {
  @wires.any(wire => wire.to == input and wire.max_change is not none)
}

pub fn Heard.ended(self) -> Ended {
  some(:ended(ended)) = @messages.last() else panic("the run didn't end")
  ended
}

pub fn Heard.errors(self) -> Size { @messages.count(message => message is :error(_)) }

pub fn Heard.refused_calls(self) -> List<Int> {
  @messages.filter_map(message => if message is :error(error) { error.call } else { none })
}

pub fn Heard.costs(self) -> List<LimitCost> { @ended().limits }

pub fn Heard.moments(self) -> List<Published> {
  @messages.filter_map(message => if message is :moment(moment) { moment } else { none })
}

pub fn Heard.steps(self, model: Str) -> List<Step> {
  @messages.filter_map(message => {
    if message is :step(step) and step.model == model { step } else { none }
  })
}

// Where each of a model's steps went, whether or not it was kept.
pub fn Heard.tries(self, model: Str) -> List<Tick> { @steps(model).map(step => step.to) }

// The ticks of the moments, each with a ! for every input that it names as over.
pub fn Heard.ticks(self) -> Text {
  @moments().map(moment => "{moment.tick}" + "!".repeat(moment.over.size)).join(" ")
}

// The value of "model.signal" at each moment.
pub fn Heard.values(self, output: Str) -> List<F64> {
  (model, signal) = output.cut('.')
  @moments().map(moment => moment.values[model][signal else panic("an output has a dot")])
}
