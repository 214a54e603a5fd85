// A registered system: its models, the output that feeds each input, and the order of stepping.
import graph
import ./protocol { Connection, Declaration, MaxChange, Name, Tolerance, Values }

const max_signals = 4096  // A system may have this many inputs, and as many outputs.

// `limits` are in the order that their connections were listed.
pub type System { pub readonly models: List<Model>, pub readonly limits: List<Limit> }
  // Every input has a source, and only one that's inside a loop is ever guessed.
  claim every model in @models {
    every input in model.inputs {
      has_source(@models, input)
        and if input.is_feedback {
          @models[input.source].turn.stage == model.turn.stage
        } else {
          model.waits_for.has(input.source)
        }
    }
  }

  // A model's group is exactly the models of its stage.
  claim every model in @models {
    every other: Size {
      model.group.has(other)
        == (other < @models.size and @models[other].turn.stage == model.turn.stage)
    }
  }

  // A model only waits for those whose turn is earlier, so none ever wait in a circle.
  claim every model in @models {
    every other in model.waits_for {
      other < @models.size and @models[other].turn.is_before(model.turn)
    }
  }

  // A model that waits for part of another loop waits for all of it.
  claim every model in @models {
    every other in model.waits_for {
      every position, partner in @models {
        if partner.turn.stage == @models[other].turn.stage and not model.group.has(other) {
          model.waits_for.has(position)
        }
      }
    }
  }

  // Every limit is between an output and an input that exist.
  claim every limit in @limits {
    has_output(@models, limit.from) and has_input(@models, limit.to)
  }

// When a model steps. The models of a feedback loop share a stage, and go in order of rank. Any
// other model has a stage to itself.
pub data Turn { stage: Size = 0, rank: Size = 0 }

pub fn Turn.is_before(self, other: Turn) -> Bool {
  @stage < other.stage or (@stage == other.stage and @rank < other.rank)
}

// Other models are referred to by their positions in the system.
pub data Model {
  name: Name,
  inputs: List<Input>,
  outputs: List<Name>,
  turn: Turn = Turn {},
  group: List<Size> = [],      // The models of its feedback loop in their order, or just itself.
  waits_for: List<Size> = [],  // The models that have to finish a step before it can begin.
}

// Returns the values in the model's order, or none unless they're exactly its outputs.
pub fn Model.read_outputs(self, values: Values) -> List<F64>? {
  outputs = @outputs.filter_map(name => values.get(name))
  if outputs.size == @outputs.size == values.size { outputs } else { none }
}

pub fn Model.name_inputs(self, values: [F64]) -> Values {
  Map.of_pairs(List.filled_by(values.size, i => (@inputs[i].name, values[i])))
}

pub fn Model.name_outputs(self, values: [F64]) -> Values {
  Map.of_pairs(List.filled_by(values.size, i => (@outputs[i], values[i])))
}

pub data Input {
  name: Name,
  source: Size,
  output: Size,  // A position among the source's outputs.
  tolerance: Tolerance,
  is_feedback: Bool = false,  // The source doesn't step first, so its value has to be guessed.
}

// Whether the value that an input was given is close enough to what its source produced. The
// tolerance is relative, but absolute below 1, or a value that settles at 0 would never agree.
pub fn Input.agrees(self, given: F64, produced: F64) -> Bool {
  claim result == is_within(@tolerance, given, produced)
  claim if result { not given.is_nan() and not produced.is_nan() }
  claim if result and @tolerance == 0.0 { given == produced }

  (given - produced).abs() <= @tolerance * max(1.0, max(given.abs(), produced.abs()))
}

// The rule as README.md gives it.
pub spec fn is_within(tolerance: F64, input: F64, output: F64) -> Bool {
  opaque
  (input - output).abs() <= tolerance * max(1.0, max(input.abs(), output.abs()))
}

pub data BadSystem { reason: Text }

// A model's position, and the position of one of its inputs or outputs.
pub data Place { model: Size, signal: Size }

// How far the signal of one connection may move in a step.
pub data Limit { from: Place, to: Place, max_change: MaxChange }

// The input that a limited connection feeds, as "model.signal".
pub fn System.name_limit(self, limit: Size) -> Text {
  Place { model, signal } = @limits[limit].to
  "{@models[model].name}.{@models[model].inputs[signal].name}"
}

pub fn System.new(declared: [Declaration], connections: [Connection]) -> System fails BadSystem {
  var names = Set<Text>(), inputs = Map<Text, Place>(), outputs = Map<Text, Place>()
  for position, model in declared {
    if not names.add(model.name) {
      fail BadSystem { reason: "two models are named {model.name}" }
    }

    add_signals(edit inputs, "input", position, model.name, model.inputs)
    add_signals(edit outputs, "output", position, model.name, model.outputs)
  }

  var feeds = Map<Place, Input>(), limits = List<Limit>()
  for Connection { from, to, tolerance, max_change } in connections {
    source = outputs.get(from) else fail BadSystem { reason: "there's no output {from}" }
    sink = inputs.get(to) else fail BadSystem { reason: "there's no input {to}" }
    if feeds.has(sink) {
      fail BadSystem { reason: "the input {to} is connected twice" }
    }

    name = declared[sink.model].inputs[sink.signal]
    feeds[sink] = Input { name, source: source.model, output: source.signal, tolerance }
    if max_change is some(most) {
      limits.push(Limit { from: source, to: sink, max_change: most })
    }
  }

  var models = declared.map(model => Model { name: model.name, inputs: [], outputs: model.outputs })
  for path, sink in inputs {
    input = feeds.get(sink) else fail BadSystem { reason: "the input {path} isn't connected" }
    models[sink.model].inputs.push(input)
  }

  System.in_order(models, find_turns(models), limits)
}

fn System.in_order(models: [Model], turns: [Turn], take limits: List<Limit>) -> System {
  require can_take_turns(models, turns)
  require limits.all(limit => has_output(models, limit.from) and has_input(models, limit.to))

  ordered = List.filled_by(models.size, i => put_in_order(models[i], turns[i], turns))
  prove every i in 0..models.size {
    every other: Size {
      if other < turns.size and needs(models[i], turns[i], other, turns) {
        turns[other].is_before(turns[i])
      }
    }
  }

  prove every i, model in ordered {
    every other in model.waits_for {
      other < turns.size and needs(models[i], turns[i], other, turns)
    }
  }

  System { models: ordered, limits }
}

fn add_signals(edit places: Map<Text, Place>, kind: Str, model: Size, name: Str, signals: [Name]) {
  if places.size + signals.size > max_signals {
    fail BadSystem { reason: "a system may have at most {max_signals} {kind}s" }
  }

  for signal, signal_name in signals {
    path = "{name}.{signal_name}"
    if places.has(path) {
      fail BadSystem { reason: "the {kind} {path} is declared twice" }
    }

    places[path] = Place { model, signal }
  }
}

// Groups the models that feed each other, and puts the groups in order.
fn find_turns(models: [Model]) -> List<Turn> {
  var consumers = List.filled(models.size, List<Int>())
  for position, model in models {
    for input in model.inputs { consumers[input.source].push_unique(position) }
  }

  var turns = List.filled(models.size, Turn {})
  components = graph.Graph.of_lists(consumers).strongly_connected_components().to_lists()

  // Reversed, both follow the connections, so a value goes all around a ring in one round.
  for stage, component in components.reversed() {
    for rank, position in component.reversed() { turns[position] = Turn { stage, rank } }
  }

  turns
}

pub fn has_source(models: [Model], input: Input) -> Bool {
  input.source < models.size and input.output < models[input.source].outputs.size
}

pub fn has_output(models: [Model], place: Place) -> Bool {
  place.model < models.size and place.signal < models[place.model].outputs.size
}

fn has_input(models: [Model], place: Place) -> Bool {
  place.model < models.size and place.signal < models[place.model].inputs.size
}

// Whether no value flows to an earlier stage. It's all that the proofs need of the graph library.
fn can_take_turns(models: [Model], turns: [Turn]) -> Bool {
  turns.size == models.size and every position, model in models {
    model.inputs.all(input => {
      has_source(models, input) and turns[input.source].stage <= turns[position].stage
    })
  }
}

// Decides what a model waits for. Inside its loop that is the sources that come before it. For a
// source outside it's the source's whole group, since a loop's values may change until all of its
// models have stepped.
fn put_in_order(model: Model, turn: Turn, turns: [Turn]) -> Model {
  proved require every input in model.inputs { input.source < turns.size }

  claim result.turn == turn and result.outputs == model.outputs
  claim result.inputs.size == model.inputs.size and every i, input in result.inputs {
    input.source == model.inputs[i].source
      and input.output == model.inputs[i].output
      and input.is_feedback == not turns[input.source].is_before(turn)
  }

  claim every other: Size {
    result.group.has(other) == (other < turns.size and turns[other].stage == turn.stage)
  }

  claim every other: Size {
    result.waits_for.has(other) == (other < turns.size and needs(model, turn, other, turns))
  }

  sources = Set.of(model.inputs.map(input => input.source))
  source_stages = Set.of(model.inputs.map(input => turns[input.source].stage))
  positions = List.filled_by(turns.size, i => Size(i))
  Model {
    ..model,
    turn,
    inputs: model.inputs.map(input => Input {
      ..input,
      is_feedback: not turns[input.source].is_before(turn),
    }),
    group: positions
      .filter(other => turns[other].stage == turn.stage)
      .sorted_by(other => turns[other].rank),
    waits_for: positions.filter(other => if turns[other].stage == turn.stage {
      sources.has(other) and turns[other].rank < turn.rank
    } else {
      source_stages.has(turns[other].stage)
    }),
  }
}

spec fn needs(model: Model, turn: Turn, other: Size, turns: [Turn]) -> Bool {
  require other < turns.size and every input in model.inputs { input.source < turns.size }

  any input in model.inputs {
    if turns[other].stage == turn.stage {
      input.source == other and turns[other].rank < turn.rank
    } else {
      turns[input.source].stage == turns[other].stage
    }
  }
}

// The names in each feedback loop, in the order that they step. A loop's first model is the one
// whose inputs from the loop are all guesses.
pub fn System.loops(self) -> List<List<Name>> {
  var loops = List<List<Name>>()
  for position, model in @models {
    if model.group[0] == position and model.inputs.any(input => input.is_feedback) {
      loops.push(model.group.map(member => @models[member].name))
    }
  }

  loops
}
