// A registered system: its models, and the output that feeds each of their inputs.
import ./protocol { Connection, Declaration, Name }

const max_signals = 4096  // A system may have this many inputs, and as many outputs.

pub type System { pub readonly models: List<Model> }
pub data Model { name: Name, inputs: List<Input>, outputs: List<Name> }

// `source` is a position among the system's models, and `output` among that model's outputs.
pub data Input { name: Name, source: Size, output: Size }

pub data BadSystem { reason: Text }

// A model's position, and the position of one of its inputs or outputs.
data Place { model: Size, signal: Size }

pub fn System.new(declared: [Declaration], connections: [Connection]) -> System fails BadSystem {
  var names = Set<Text>(), inputs = Map<Text, Place>(), outputs = Map<Text, Place>()
  for position, model in declared {
    if not names.add(model.name) {
      fail BadSystem { reason: "two models are named {model.name}" }
    }

    add_signals(edit inputs, "input", position, model.name, model.inputs)
    add_signals(edit outputs, "output", position, model.name, model.outputs)
  }

  var feeds = Map<Place, Input>()
  for Connection { from, to } in connections {
    source = outputs.get(from) else fail BadSystem { reason: "there's no output {from}" }
    sink = inputs.get(to) else fail BadSystem { reason: "there's no input {to}" }
    if feeds.has(sink) {
      fail BadSystem { reason: "the input {to} is connected twice" }
    }

    name = declared[sink.model].inputs[sink.signal]
    feeds[sink] = Input { name, source: source.model, output: source.signal }
  }

  var models = declared.map(model => Model { name: model.name, inputs: [], outputs: model.outputs })
  for path, sink in inputs {
    input = feeds.get(sink) else fail BadSystem { reason: "the input {path} isn't connected" }
    models[sink.model].inputs.push(input)
  }

  System { models }
}

fn add_signals(edit places: Map<Text, Place>, kind: Str, model: Size, name: Str, signals: [Name]) {
  if places.size + signals.size > max_signals {
    fail BadSystem { reason: "a system may have at most {max_signals} {kind}s" }
  }

  for signal, signal_name in signals {
    path = "{name}.{signal_name}"
    if places.has(path) {
      fail BadSystem { reason: "the {kind} {path} is declared twice" }
    }

    places[path] = Place { model, signal }
  }
}
