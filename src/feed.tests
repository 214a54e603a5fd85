// A caller that takes small systems through whole runs, and Feed, which most tests of those use.
import json
import ./protocol
import ./protocol {
  CallNumber, Ended, LimitCost, Message, Published, Request, Saved, Step, Stepped, Tick, Values,
}
import ./session { Session }

// A model's whole state is its one output, if it has one, which is first 0 unless `initial` has it.
pub type Caller {
  session: Session,
  outputs: Map<Text, Text>,
  initial: Map<Text, F64> = Map(),
  pub writes_points: Bool = false,  // It puts .0 after each reply's call and event.
}

// All that one run was sent, as it was written and as it was read.
pub data Heard { lines: List<Text> = [], messages: List<Message> = [] }

fn Caller.say(edit self, line: Str) -> List<Text> {
  match protocol.parse(line) {
    :request(request) => @session.handle(request)
    :malformed(refusal) => @session.handle_malformed(refusal)
    :foreign => panic("that isn't a request")
  }

  @session.take_outbox(Clock.monotonic()).lines().map(sent => copy sent)
}

pub fn Caller.new(models: Str, connections: Str, outputs: [(Text, Text)]) -> Caller {
  var caller = Caller { session: Session(), outputs: Map.of_pairs(outputs) }
  line = `{"type":"register","system":"s","models":[` + models + `],"connections":[` + connections
  expect caller.say(line + "]}")[0].contains("registered")
  caller
}

// What a model does in a step. A `reply` is a whole line, with C in place of its call.
pub type Move = to(F64) | event(F64, Tick) | reject | reply(Text)

// Opens a run with these numbers, and answers its callbacks in order until it has ended. `step` is
// given the model's output before the step. If `cancels_at` picks a callback, the run is
// canceled while that one is out.
pub fn Caller.run(
  edit self,
  numbers: Str,
  step: fn(Step, F64) -> Move,
  cancels_at: fn(Message) -> Bool = never_cancel,
  ends_as: protocol.Outcome = :finished,
) -> Heard {
  var heard = Heard {}, states = Map<Text, F64>(), saves = Map<(Text, Int), F64>()
  var ticks = Map<Text, Int>(), outcome = ends_as, replied = Set<Int>()
  heard.lines = @say(`{"type":"open","run":"r","system":"s",` + numbers + "}")
  while heard.lines.get(heard.messages.size) is some(line) {
    message = json.decode<Message>(line)
    heard.messages.push(message)
    if outcome is :finished and cancels_at(message) {
      outcome = :canceled
      heard.lines.append(@say(`{"type":"cancel","run":"r"}`))
    }

    reply: Request = match message {
      :step(asked) => {
        Step { call, model, .. } = asked
        ticks[model] = asked.to
        move = step(asked, states[model])
        if move is :to(value) | :event(value, _) { states[model] = value }
        outputs = @name_output(model, states[model])
        match move {
          :to(_) => :stepped(Stepped { call, outputs })
          :event(_, event) => :stepped(Stepped { call, outputs, event })
          :reject => :rejected(CallNumber { call })
          :reply(written) => {
            replied.add(call)
            heard.lines.append(@say(written.replace("C", "{call}")))
            continue
          }
        }
      }
      :save(save) => {
        if save.initial { states[save.model] = @initial.get(save.model) else 0.0 }
        saves[(save.model, save.tick)] = states[save.model]
        :saved(Saved { call: save.call, outputs: @name_output(save.model, states[save.model]) })
      }
      :restore(restore) => {
        states[restore.model] = saves[(restore.model, restore.tick)]
        ticks[restore.model] = restore.tick
        :restored(CallNumber { call: restore.call })
      }
      :error(error) => {
        expect error.code is :bad_request and error.call is some(call) and replied.swap_remove(call)
        continue
      }
      else => continue
    }

    heard.lines.append(@say(@write(reply)))
  }

  ended = heard.ended()
  expect ended.outcome == outcome and ended.unrestored == []
  expect ended.tick == heard.moments().last()?.tick and ticks.all((_, tick) => tick == ended.tick)
  heard
}

fn Caller.write(self, reply: Request) -> Text {
  var line = json.encode(reply)
  if not @writes_points { return line }
  for field in ["call", "event"] {
    number = json.parse(line).at(field).opt_int() else continue
    line = line.replace("\"{field}\":{number}", "\"{field}\":{number}.0")
  }

  line
}

pub fn never_cancel(_message: Message) -> Bool { false }

fn Caller.name_output(self, model: Str, value: F64) -> Values {
  name = @outputs.get(model) else return Map()
  Map.of_pairs([(protocol.Name(name), value)])
}

pub fn Heard.ended(self) -> Ended {
  some(:ended(ended)) = @messages.last() else panic("the run didn't end")
  ended
}

pub fn Heard.errors(self) -> Size { @messages.count(message => message is :error(_)) }

pub fn Heard.refused_calls(self) -> List<Int> {
  @messages.filter_map(message => if message is :error(error) { error.call } else { none })
}

pub fn Heard.costs(self) -> List<LimitCost> { @ended().limits }

pub fn Heard.moments(self) -> List<Published> {
  @messages.filter_map(message => if message is :moment(moment) { moment } else { none })
}

pub fn Heard.steps(self, model: Str) -> List<Step> {
  @messages.filter_map(message => {
    if message is :step(step) and step.model == model { step } else { none }
  })
}

// Where each of a model's steps went, whether or not it was kept.
pub fn Heard.tries(self, model: Str) -> List<Tick> { @steps(model).map(step => step.to) }

// The ticks of the moments, with a ! on each that names sum.x as over.
pub fn Heard.ticks(self) -> Text {
  @moments()
    .map(moment => match moment.over {
      [] => "{moment.tick}"
      ["sum.x"] => "{moment.tick}!"
      else => panic("only sum.x has a limit")
    })
    .join(" ")
}

// ## Feed: the model `sum` adds up the output of `src` over time

pub fn feed(max_change: F64?) -> Caller {
  limit = if max_change is some(most) { ",\"max_change\":{most}" } else { "" }
  Caller(
    `{"name":"src","outputs":["x"]},{"name":"sum","inputs":["x"],"outputs":["q"]}`,
    `{"from":"src.x","to":"sum.x"` + limit + "}",
    [("src", "x"), ("sum", "q")],
  )
}

pub fn step_feed(step: Step, q: F64, source: Move) -> Move {
  if step.model == "src" { source } else { :to(q + step.inputs["x"] * F64(step.to - step.from)) }
}

pub fn Heard.last_sum(self) -> F64? { @moments().last().map(moment => moment.values["sum"]["q"]) }

pub fn Heard.sums(self) -> List<F64> { @moments().map(moment => moment.values["sum"]["q"]) }

pub fn sum_cost(retries: Int, over: Int) -> List<LimitCost> {
  [LimitCost { to: "sum.x", retries, over }]
}

pub fn climb(step: Step, q: F64) -> Move { step_feed(step, q, :to(F64(step.to))) }

pub fn silent_jump(step: Step, q: F64) -> Move {
  step_feed(step, q, :to(if step.to < 130 { 0.0 } else { 1.0 }))
}

pub fn ramp(step: Step, q: F64) -> Move { step_feed(step, q, :to(F64(min(step.to, 40)))) }

pub fn reported_jump(step: Step, q: F64) -> Move {
  if step.from < 130 <= step.to {
    step_feed(step, q, :event(1.0, 130))
  } else {
    silent_jump(step, q)
  }
}

// ## Drag: a loop that slows a body from 30 m/s, and diverges on a long step

pub fn drag() -> Caller {
  caller = Caller(
    `{"name":"body","inputs":["f"],"outputs":["v"]},{"name":"drag","inputs":["v"],"outputs":["f"]}`,
    `{"from":"body.v","to":"drag.v"},{"from":"drag.f","to":"body.f"}`,
    [("body", "v"), ("drag", "f")],
  )
  Caller { ..caller, initial: Map.of_pairs([("body", 30.0), ("drag", -900.0)]) }
}

pub fn step_drag(step: Step, before: F64, mass: F64) -> F64 {
  if step.model == "drag" { return -step.inputs["v"] * step.inputs["v"] }
  before + step.inputs["f"] * F64(step.to - step.from) / mass
}
