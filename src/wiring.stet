// A registered system: its models, the output that feeds each input, and the order of stepping.
import graph
import ./protocol { Connection, Declaration, Name, Tolerance, Values }

const max_signals = 4096  // A system may have this many inputs, and as many outputs.

pub type System { pub readonly models: List<Model> }

// Other models are referred to by their positions in the system.
pub data Model {
  name: Name,
  inputs: List<Input>,
  outputs: List<Name>,
  group: List<Size> = [],      // The models of its feedback loop in their order, or just itself.
  waits_for: List<Size> = [],  // The models that have to finish a step before it can begin.
}

// Returns the values in the model's order, or none unless they're exactly its outputs.
pub fn Model.read_outputs(self, values: Values) -> List<F64>? {
  outputs = @outputs.filter_map(name => values.get(name))
  if outputs.size == @outputs.size == values.size { outputs } else { none }
}

pub fn Model.name_inputs(self, values: [F64]) -> Values {
  Map.of_pairs(List.filled_by(values.size, i => (@inputs[i].name, values[i])))
}

pub fn Model.name_outputs(self, values: [F64]) -> Values {
  Map.of_pairs(List.filled_by(values.size, i => (@outputs[i], values[i])))
}

pub data Input {
  name: Name,
  source: Size,
  output: Size,  // A position among the source's outputs.
  tolerance: Tolerance,
  is_feedback: Bool = false,  // The source doesn't step first, so its value has to be guessed.
}

// Whether the value that an input was given is close enough to what its source produced. The
// tolerance is relative, but absolute below 1, or a value that settles at 0 would never agree.
pub fn Input.agrees(self, given: F64, produced: F64) -> Bool {
  (given - produced).abs() <= @tolerance * max(1.0, max(given.abs(), produced.abs()))
}

pub data BadSystem { reason: Text }

// A model's position, and the position of one of its inputs or outputs.
data Place { model: Size, signal: Size }

pub fn System.new(declared: [Declaration], connections: [Connection]) -> System fails BadSystem {
  var names = Set<Text>(), inputs = Map<Text, Place>(), outputs = Map<Text, Place>()
  for position, model in declared {
    if not names.add(model.name) {
      fail BadSystem { reason: "two models are named {model.name}" }
    }

    add_signals(edit inputs, "input", position, model.name, model.inputs)
    add_signals(edit outputs, "output", position, model.name, model.outputs)
  }

  var feeds = Map<Place, Input>()
  for Connection { from, to, tolerance } in connections {
    source = outputs.get(from) else fail BadSystem { reason: "there's no output {from}" }
    sink = inputs.get(to) else fail BadSystem { reason: "there's no input {to}" }
    if feeds.has(sink) {
      fail BadSystem { reason: "the input {to} is connected twice" }
    }

    name = declared[sink.model].inputs[sink.signal]
    feeds[sink] = Input { name, source: source.model, output: source.signal, tolerance }
  }

  var models = declared.map(model => Model { name: model.name, inputs: [], outputs: model.outputs })
  for path, sink in inputs {
    input = feeds.get(sink) else fail BadSystem { reason: "the input {path} isn't connected" }
    models[sink.model].inputs.push(input)
  }

  put_in_order(edit models)
  System { models }
}

fn add_signals(edit places: Map<Text, Place>, kind: Str, model: Size, name: Str, signals: [Name]) {
  if places.size + signals.size > max_signals {
    fail BadSystem { reason: "a system may have at most {max_signals} {kind}s" }
  }

  for signal, signal_name in signals {
    path = "{name}.{signal_name}"
    if places.has(path) {
      fail BadSystem { reason: "the {kind} {path} is declared twice" }
    }

    places[path] = Place { model, signal }
  }
}

// Groups the models that feed each other, and decides what each model waits for. Inside a loop that
// is the sources that come before it. For a source outside it's the source's whole group, since a
// loop's values may change until all of its models have stepped.
fn put_in_order(edit models: List<Model>) {
  var consumers = List.filled(models.size, List<Int>())
  for position, model in models {
    for input in model.inputs { consumers[input.source].push_unique(position) }
  }

  var rank = List.filled(models.size, 0)
  for component in graph.Graph.of_lists(consumers).strongly_connected_components().to_lists() {
    // Reversed, they follow the connections, so a value goes all around a ring in one round.
    group = component.reversed().map(position => Size(position))
    for order, position in group {
      rank[position] = order
      models[position].group = group
    }
  }

  groups = models.map(model => model.group)
  for position, edit model in models {
    var waits_for = Set<Size>()
    for edit input in model.inputs {
      if not model.group.has(input.source) {
        waits_for.extend(groups[input.source])
      } else if rank[input.source] < rank[position] {
        waits_for.add(input.source)
      } else {
        input.is_feedback = true
      }
    }

    model.waits_for = waits_for.keys()
  }
}

// The names in each feedback loop, in the order that they step. A loop's first model is the one
// whose inputs from the loop are all guesses.
pub fn System.loops(self) -> List<List<Name>> {
  var loops = List<List<Name>>()
  for position, model in @models {
    if model.group[0] == position and model.inputs.any(input => input.is_feedback) {
      loops.push(model.group.map(member => @models[member].name))
    }
  }

  loops
}
