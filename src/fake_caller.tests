// A caller's side of one run: models that really move, and that check each message against the
// rules in NOTES.md. It's written from the protocol, and uses nothing of the server's logic.
import random { Rng }
import ./protocol
import ./protocol {
  CallNumber, Connection, Declaration, Ended, Failed, Message, Opening, Published, Registration,
  Request, Saved, Step, Stepped, Values,
}

const end = 40
const max_step = 16
const poison = 1.0e9  // What a model is left holding after a step that mustn't be used.

data FakeModel {
  longest_step: Int,
  events: List<Int>,
  tick: Int = 0,
  value: F64 = 0.0,
  inputs: Values = Map(),
  saves: Map<Int, F64> = Map(),
  callback: Message? = none,
  call: Int = 0,
  is_abandoned: Bool = false,
  is_gone: Bool = false,  // It fell silent, or failed a restore.
}

// An input is named after the model that feeds it. A run that `has_faults` may fail or fall silent.
pub type FakeRun {
  pub readonly name: Text,
  pub readonly has_faults: Bool,
  pub readonly ended: Ended? = none,
  models: Map<Text, FakeModel>,
  sources: Map<Text, List<Text>>,
  published: Published? = none,
}

pub fn FakeRun.new(name: Str, has_faults: Bool, edit rng: Rng) -> FakeRun {
  names = List.filled_by(1 + rng.below(5), i => "m{i}")
  var models = Map<Text, FakeModel>(), sources = Map<Text, List<Text>>()
  for model in names {
    events = List.filled_by(rng.below(3), _ => 1 + rng.below(end))
    models[model] = FakeModel { longest_step: 1 + rng.below(40), events }
    sources[model] = names.filter(_ => rng.chance(0.3))
  }

  FakeRun { name, has_faults, models, sources }
}

pub fn FakeRun.first_requests(self) -> List<Request> {
  var connections = List<Connection>()
  for model, sources in @sources {
    for source in sources {
      connections.push(Connection { from: "{source}.out", to: "{model}.{source}" })
    }
  }

  models = @sources.map((name, sources) => Declaration {
    name,
    inputs: sources.map(s => s),
    outputs: ["out"],
  })

  [
    :register(Registration { system: @name, models, connections }),
    :open(Opening { run: @name, system: @name, end, max_step }),
  ]
}

// ## Checking what the server sends

fn FakeRun.last_tick(self) -> Int { @published?.tick else 0 }

fn FakeRun.is_at_last_moment(self, name: Str) -> Bool {
  value = @published.map(moment => moment.values[name]["out"]) else 0.0
  @models[name].tick == @last_tick() and @models[name].value == value
}

pub fn FakeRun.hear(edit self, message: Message) {
  match message {
    :step(step) if step.run == @name => {
      expect @published is not none and @is_at_last_moment(step.model)
      expect @last_tick() == step.from < step.to <= min(step.from + max_step, end)
      expect step.inputs.all((_, value) => value != poison)
      @take_call(step.model, step.call, message)
    }
    :save(save) if save.run == @name => {
      expect @models[save.model].tick == save.tick and save.initial == (@published is none)
      @take_call(save.model, save.call, message)
    }
    :restore(restore) if restore.run == @name => {
      expect @published?.tick == restore.tick
      @take_call(restore.model, restore.call, message)
    }
    :abandon(CallNumber { call }) => for _, edit model in @models {
      if model.call == call { model.is_abandoned = true }
    }
    :moment(moment) if moment.run == @name => @check_moment(moment)
    :ended(ended) if ended.run == @name => @check_end(ended)
    else => {}
  }
}

fn FakeRun.take_call(edit self, name: Str, call: Int, message: Message) {
  edit model = @models[name]
  expect @ended is none and model.callback is none and not model.is_gone
  model.callback = message
  model.call = call
  model.is_abandoned = false
}

fn FakeRun.check_moment(edit self, moment: Published) {
  from = @last_tick()
  expect if @published is none { moment.tick == 0 } else { from < moment.tick <= end }
  for name, edit model in @models {
    expect model.callback is none and not model.is_gone and not model.is_abandoned
    expect model.tick == moment.tick and model.saves.get(moment.tick) == model.value
    expect moment.values[name]["out"] == model.value and model.value != poison
    expect moment.tick - from <= model.longest_step
    expect not model.events.any(event => from < event < moment.tick)
    expect moment.events.has(name) == model.events.has(moment.tick)
    expect model.inputs.size == if moment.tick == 0 { 0 } else { @sources[name].size }
    for source, given in model.inputs {
      expect (given - moment.values[source]["out"]).abs() <= 0.0000011 * max(1.0, given.abs())
    }

    model.saves.retain((tick, _) => tick == moment.tick)  // A caller only has to keep this one.
  }

  @published = moment
}

fn FakeRun.check_end(edit self, ended: Ended) {
  expect @ended is none and ended.tick == @last_tick()
  expect (ended.outcome is :finished) == (ended.tick == end)
  for name, model in @models {
    expect model.callback is none and ended.unrestored.has(name) == model.is_gone
    expect model.is_gone or @is_at_last_moment(name)
  }

  @ended = ended
}

// ## Answering

pub fn FakeRun.called_models(self) -> List<Text> {
  @models.keys().filter(name => @models[name].callback is not none)
}

// Carries out a model's callback. Returns none if the model falls silent.
pub fn FakeRun.answer(edit self, name: Str, edit rng: Rng) -> Request? {
  edit model = @models[name]
  callback = model.callback.take() else panic("the model has no callback")
  if @has_faults and rng.chance(0.01) {
    is_silent = rng.chance(0.5)
    model.is_gone = is_silent or callback is :restore(_)
    if callback is :step(_) { model.value = poison }
    return if is_silent { none } else { :failed(Failed { call: model.call }) }
  }

  match callback {
    :step(step) => model.step(step, edit rng)
    :save(save) => {
      model.saves[save.tick] = model.value
      :saved(Saved { call: save.call, outputs: model.outputs() })
    }
    :restore(restore) => {
      model.tick = restore.tick
      model.value = model.saves[restore.tick]
      :restored(CallNumber { call: restore.call })
    }
    else => panic("that isn't a callback")
  }
}

fn FakeModel.outputs(self) -> Values { Map.of_pairs([("out", @value)]) }

// The pull of the inputs grows with the step, so a loop only agrees on a short one.
fn FakeModel.step(edit self, step: Step, edit rng: Rng) -> Request {
  call = step.call
  span = step.to - step.from
  pull = step.inputs.values().sum() / F64(max(step.inputs.size, 1))
  @value = 0.5 * @value + 1.0 - 0.1 * F64(span) * pull
  @tick = step.to
  @inputs = step.inputs
  event = @events.filter(tick => step.from < tick <= step.to).min().map(tick => protocol.Tick(tick))
  if @is_abandoned or span > @longest_step or (event else step.to) < step.to { @value = poison }
  if @is_abandoned and rng.chance(0.3) { return :failed(Failed { call }) }
  if span > @longest_step { return :rejected(CallNumber { call }) }
  :stepped(Stepped { call, outputs: @outputs(), event })
}
