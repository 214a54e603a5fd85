// A caller's side of one run: models that really move, and that check each message against the
// rules in NOTES.md. It's written from the protocol, and uses nothing of the server's logic.
import random { Rng }
import ./protocol
import ./protocol {
  CallNumber, Connection, Declaration, Ended, Failed, MaxChange, Message, Opening, Published,
  Registration, Request, Saved, Span, Step, Stepped, Tick, Tolerance, Values,
}

const length = 40
const max_step = 16

// What a model is left holding after a step that mustn't be used. No offset changes it.
const poison = 1.0e300
const output_names: List<Text> = ["x", "y", "z"]
const tolerances: List<Tolerance> = [1.0e-9, 0.000001, 0.001, 0.1]
const max_changes: List<MaxChange> = [0.01, 0.3, 1.0, 3.0]

// What feeds one of a model's inputs.
data Wire { source: Text, output: Text, tolerance: Tolerance, max_change: MaxChange? }

data FakeModel {
  wires: Map<Text, Wire> = Map(),
  offsets: Map<Text, F64>,  // Each output is `value` plus its offset, so no two are alike.
  longest_step: Int,
  longest_repeat: Int,  // If a longer step is repeated, it can't cope with the guess.
  is_fragile: Bool,     // It can't cope with a jump that its limits could have spared it.
  events: List<Int>,
  tick: Int,
  value: F64 = 0.0,
  inputs: Values = Map(),
  saves: Map<Int, F64> = Map(),
  latest_step: (Int, Int)? = none,  // Its `from` and `to`.
  failed_steps: Set<(Int, Int)> = Set(),
  callback: Message? = none,
  call: Int = 0,
  refused_call: Int? = none,  // It has just given that call a wrong reply, which is due an error.
  is_abandoned: Bool = false,
  is_gone: Bool = false,  // It fell silent, or failed a restore.
}

// A run that `has_faults` may fail or fall silent.
pub type FakeRun {
  pub readonly name: Text,
  pub readonly has_faults: Bool,
  pub readonly ended: Ended? = none,
  start: Tick,
  end: Tick,
  min_step: Span,
  report_every: Span?,
  models: Map<Text, FakeModel>,
  connections: List<Connection> = [],  // As they were last registered.
  // How many moments have named each input, since it was opened.
  times_over: Map<Text, Int> = Map(),
  published: Published? = none,  // The last moment, even if that was on an earlier connection.
  accepted: Published? = none,   // The same, or what a later step's moment would have been.
  is_starting: Bool = true,      // It has had no moment since it was opened.
  is_stopping: Bool = false,     // It has begun to give up the steps since its last moment.
}

pub fn FakeRun.new(name: Str, has_faults: Bool, edit rng: Rng) -> FakeRun {
  start = Tick([0, 1 + rng.below(1000), (1 << 53) - 1 - length][rng.below(3)])
  names = List.filled_by(1 + rng.below(5), i => "m{i}")
  var models = Map<Text, FakeModel>()
  for model in names {
    outputs = rng.sample(output_names, 1 + rng.below(3))
    offsets = Map.of(outputs, output => (output, rng.float()))
    events = List.filled_by(rng.below(3), _ => start + 1 + rng.below(length))
    (longest_step, longest_repeat) = (1 + rng.below(40), 1 + rng.below(40))
    is_fragile = rng.chance(0.5)
    models[model] = FakeModel {
      offsets,
      longest_step,
      longest_repeat,
      is_fragile,
      events,
      tick: start,
    }
  }

  share_limited = [0.0, 0.3, 1.0][rng.below(3)]
  for model in names {
    for source in names.filter(_ => rng.chance(0.3)) {
      for output in rng.sample(models[source].offsets.keys(), 1 + rng.below(2)) {
        tolerance = tolerances[rng.below(tolerances.size)]
        max_change: MaxChange? = if rng.chance(share_limited) {
          max_changes[rng.below(max_changes.size)]
        } else {
          none
        }

        models[model].wires["{source}_{output}"] = Wire { source, output, tolerance, max_change }
      }
    }
  }

  min_step = Span(if rng.chance(0.5) { 1 } else { 1 + rng.below(max_step) })
  report_every: Span? = if rng.chance(0.5) { none } else { Span(1 + rng.below(length)) }
  FakeRun { name, has_faults, start, end: start + length, min_step, report_every, models }
}

pub fn FakeRun.first_requests(edit self, edit rng: Rng) -> List<Request> {
  var connections = List<Connection>()
  for name, model in @models {
    for input, Wire { source, output, tolerance, max_change } in model.wires {
      connections.push(Connection {
        from: "{source}.{output}",
        to: "{name}.{input}",
        tolerance,
        max_change,
      })
    }
  }

  rng.shuffle(edit connections)
  @connections = connections
  models = @models.map((name, model) => Declaration {
    name,
    inputs: model.wires.map((input, _) => input),
    outputs: model.offsets.map((output, _) => output),
  })

  [
    :register(Registration { system: @name, models, connections }),
    :open(Opening {
      run: @name,
      system: @name,
      start: @start,
      end: @end,
      max_step,
      min_step: @min_step,
      report_every: @report_every,
    }),
  ]
}

// Does what README.md says to after a connection breaks. Its first requests then open it again.
pub fn FakeRun.recover(edit self) {
  @start = @last_tick()
  @accepted = @published
  @is_starting = true
  @is_stopping = false
  @ended = none
  @times_over = Map()
  for _, edit model in @models {
    if @published is not none { model.value = model.saves[@start] }
    model.tick = @start
    model.inputs = Map()
    model.latest_step = none
    model.failed_steps = Set()
    model.callback = none
    model.call = 0
    model.refused_call = none
  }
}

// ## Checking what the server sends

fn FakeRun.last_tick(self) -> Tick { @published?.tick else @start }

fn FakeRun.accepted_tick(self) -> Tick { @accepted?.tick else @start }

fn FakeRun.is_on_grid(self, tick: Int) -> Bool {
  @report_every is some(spacing) and tick % spacing == 0
}

fn FakeRun.is_at(self, name: Str, place: Published?) -> Bool {
  model = @models[name]
  model.tick == (place?.tick else @start) and match place {
    some(moment) => model.outputs() == moment.values[name]
    none => model.value == 0.0
  }
}

pub fn FakeRun.hear(edit self, message: Message) {
  match message {
    :step(step) if step.run == @name => {
      expect not @is_starting and not @is_stopping
      if step.from != @accepted_tick() { @check_left_out(step.from) }
      expect @is_at(step.model, @accepted)
      expect step.from < step.to <= min(step.from + max_step, @end)
      for tick in step.from + 1..step.to { expect not @is_on_grid(tick) }

      @check_inputs(step)
      @take_call(step.model, step.call, message)
    }
    :save(save) if save.run == @name => {
      expect @models[save.model].tick == save.tick and save.initial == @is_starting
      expect save.tick - @accepted_tick() <= @min_step or @inputs_over().is_empty()
      @take_call(save.model, save.call, message)
    }
    :restore(restore) if restore.run == @name => {
      if restore.tick != @accepted_tick() { @is_stopping = true }
      expect not @is_starting
      expect restore.tick == if @is_stopping { @last_tick() } else { @accepted_tick() }
      @take_call(restore.model, restore.call, message)
    }
    :abandon(CallNumber { call }) => for _, edit model in @models {
      if model.call == call { model.is_abandoned = true }
    }
    :moment(moment) if moment.run == @name => @check_moment(moment)
    :ended(ended) if ended.run == @name => @check_end(ended)
    else => {}
  }
}

// Whether one model's values reach another, directly or not.
fn FakeRun.feeds(self, source: Str, sink: Str) -> Bool {
  var reached = Set.of(@models[sink].wires.map((_, wire) => wire.source))
  for _ in 0..@models.size {
    for name in reached.keys() {
      reached.extend(@models[name].wires.map((_, wire) => wire.source))
    }
  }

  reached.has(source)
}

// Only a value that comes around a loop may be a guess.
fn FakeRun.check_inputs(self, step: Step) {
  wires = @models[step.model].wires
  expect step.inputs.size == wires.size
  for input, wire in wires {
    expect step.inputs[input] != poison
    if not @feeds(step.model, wire.source) {
      source = @models[wire.source]
      expect source.callback is none and source.tick == step.to
      expect step.inputs[input] == source.outputs()[wire.output]
    }
  }
}

// The inputs whose sources have moved too far since the last accepted step.
fn FakeRun.inputs_over(self) -> List<Text> {
  if @is_starting { return [] }
  moment = @accepted else panic("the run has started")
  @connections.filter_map(connection => {
    (source, rest) = connection.from.cut('.')
    output = rest else panic("each end has a dot")
    change = (@models[source].outputs()[output] - moment.values[source][output]).abs()
    if change > (try connection.max_change) { connection.to } else { none }
  })
}

fn FakeRun.take_call(edit self, name: Str, call: Int, message: Message) {
  edit model = @models[name]
  expect @ended is none and model.callback is none and not model.is_gone
  model.callback = message
  model.call = call
  model.is_abandoned = false
}

fn FakeRun.check_moment(edit self, moment: Published) {
  expect @report_every is none
    or @is_on_grid(moment.tick)
    or [@start, @end].has(moment.tick)
    or moment.events.size + moment.over.size > 0
  @published = moment
  @check_accepted(moment)
}

// A step from a new tick shows that the one before it was accepted with no moment.
fn FakeRun.check_left_out(edit self, tick: Tick) {
  expect @report_every is not none and not @is_on_grid(tick)
  values = Map.of_pairs(@models.map((name, model) => (protocol.Name(name), model.outputs())))
  @check_accepted(Published { run: @name, tick, values, events: [], over: [] })
}

fn FakeRun.check_accepted(edit self, moment: Published) {
  (from, last_tick) = (@accepted_tick(), @last_tick())
  expect not @is_stopping
  expect if @is_starting { moment.tick == @start } else { from < moment.tick <= @end }
  expect moment.over == @inputs_over()
  expect moment.over.is_empty() or moment.tick - from <= @min_step
  for input in moment.over { @times_over.increment(input) }

  for name, edit model in @models {
    expect model.callback is none and not model.is_gone and not model.is_abandoned
    expect model.tick == moment.tick and model.saves.get(moment.tick) == model.value
    expect moment.values[name] == model.outputs() and model.value != poison
    expect moment.tick - from <= model.longest_step
    expect not model.failed_steps.has((from, moment.tick))
    expect not model.events.any(event => from < event < moment.tick)
    expect moment.events.has(name) == (model.events.has(moment.tick) and not @is_starting)
    expect model.inputs.size == if @is_starting { 0 } else { model.wires.size }
    for input, given in model.inputs {
      Wire { source, output, tolerance, .. } = model.wires[input]
      produced = moment.values[source][output]
      expect [1.0, given, produced].any(
        scale => (given - produced).abs() <= tolerance * scale.abs()
      )
    }

    // A caller only has to keep these.
    model.saves.retain((tick, _) => tick == moment.tick or tick == last_tick)
  }

  @accepted = moment
  @is_starting = false
}

fn FakeRun.check_end(edit self, ended: Ended) {
  expect @ended is none and ended.tick == @last_tick()
  expect (ended.outcome is :finished) == (ended.tick == @end)
  for name, model in @models {
    expect model.callback is none and ended.unrestored.has(name) == model.is_gone
    expect model.is_gone or @is_at(name, @published)
  }

  limited = @connections
    .filter(connection => connection.max_change is not none)
    .map(connection => connection.to)
  named = ended.limits.map(cost => cost.to)
  expect named == limited.filter(input => named.has(input) or @times_over.has(input))
  for cost in ended.limits {
    expect cost.over == (@times_over.get(cost.to) else 0) and cost.retries + cost.over > 0
  }

  @ended = ended
}

// ## Answering

pub fn FakeRun.called_models(self) -> List<Text> {
  @models.keys().filter(name => @models[name].callback is not none)
}

// The calls that are due a bad_request since this was last asked.
pub fn FakeRun.take_refused_calls(edit self) -> List<Int> {
  var calls = List<Int>()
  for _, edit model in @models {
    if model.refused_call.take() is some(call) { calls.push(call) }
  }

  calls
}

// Whether a step is longer than min_step, and one of its inputs is over its limit.
fn FakeRun.has_needless_jump(self, step: Step) -> Bool {
  before = @accepted else panic("the run has started")
  step.to - step.from > @min_step and @models[step.model].wires.any((input, wire) => {
    change = (step.inputs[input] - before.values[wire.source][wire.output]).abs()
    wire.max_change is some(most) and change > most
  })
}

// Carries out a model's callback. Returns none if the model falls silent.
pub fn FakeRun.answer(edit self, name: Str, edit rng: Rng) -> Request? {
  has_jump = @models[name].callback is some(:step(asked)) and @has_needless_jump(asked)
  edit model = @models[name]
  callback = model.callback.take() else panic("the model has no callback")
  if @has_faults and rng.chance(0.01) {
    is_silent = rng.chance(0.5)
    model.is_gone = is_silent or callback is :restore(_)
    if callback is :step(step) { model.spoil(step) }
    return if is_silent { none } else { :failed(Failed { call: model.call }) }
  }

  match callback {
    :step(step) => model.step(step, has_jump, edit rng)
    :save(save) => {
      model.saves[save.tick] = model.value
      :saved(Saved { call: save.call, outputs: shuffled(model.outputs(), edit rng) })
    }
    :restore(restore) => {
      model.tick = restore.tick
      model.value = model.saves[restore.tick]
      :restored(CallNumber { call: restore.call })
    }
    else => panic("that isn't a callback")
  }
}

fn FakeModel.outputs(self) -> Values {
  Map.of_pairs(@offsets.map((name, offset) => (protocol.Name(name), @value + offset)))
}

// A reply needn't list its outputs in the order that they were declared.
fn shuffled(values: Values, edit rng: Rng) -> Values {
  var names = values.keys()
  rng.shuffle(edit names)
  Map.of(names, name => (name, values[name]))
}

fn FakeModel.spoil(edit self, step: Step) {
  @value = poison
  @failed_steps.add((step.from, step.to))
}

// Fails, or gives any kind of wrong reply, at a point where that mustn't stop the run.
fn FakeModel.break_down(edit self, step: Step, edit rng: Rng) -> Request {
  @spoil(step)
  call = step.call
  if rng.chance(0.3) { return :failed(Failed { call }) }
  if not @is_abandoned { @refused_call = call }
  var outputs = @outputs()
  match rng.below(6) {
    0 => :saved(Saved { call, outputs })
    1 => :restored(CallNumber { call })
    2 => :stepped(Stepped { call, outputs, event: step.from })
    3 if Tick.of(step.to + 1) is some(event) => :stepped(Stepped { call, outputs, event })
    4 => {
      outputs["undeclared"] = 0.0
      :stepped(Stepped { call, outputs })
    }
    else => :stepped(Stepped { call })
  }
}

// The pull of the inputs grows with the step, so a loop only agrees on a short one.
fn FakeModel.step(edit self, step: Step, has_jump: Bool, edit rng: Rng) -> Request {
  call = step.call
  span = step.to - step.from
  pull = step.inputs.values().sum() / F64(max(step.inputs.size, 1))
  @value = 0.5 * @value + 1.0 - 0.1 * F64(span) * pull
  @tick = step.to
  @inputs = step.inputs
  event = @events.filter(tick => step.from < tick <= step.to).min().map(tick => Tick(tick))
  if @is_abandoned or span > @longest_step or (event else step.to) < step.to { @value = poison }
  is_repeated = @latest_step == (step.from, step.to)
  @latest_step = (step.from, step.to)
  is_too_much = (is_repeated and span > @longest_repeat) or (has_jump and @is_fragile)
  if is_too_much or (@is_abandoned and rng.chance(0.3)) { return @break_down(step, edit rng) }

  if span > @longest_step { return :rejected(CallNumber { call }) }
  :stepped(Stepped { call, outputs: shuffled(@outputs(), edit rng), event })
}
