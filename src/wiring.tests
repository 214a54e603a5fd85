import ./helpers { system_of }

const tire = Declaration { name: "tire", inputs: ["torque"], outputs: ["grip", "slip"] }
const brake = Declaration { name: "brake", inputs: ["slip"], outputs: ["torque"] }
const slip = Connection { from: "tire.slip", to: "brake.slip", tolerance: 0.01 }
const torque = Connection { from: "brake.torque", to: "tire.torque" }

fn problem_with(models: [Declaration], connections: [Connection]) -> Text {
  _ = System(models, connections) catch problem { return problem.reason }
  ""
}

test "each input is tied to its source" {
  system = System([tire, brake], [slip, torque])
  expect system.models[0].inputs
    == [Input { name: "torque", source: 1, output: 0, tolerance: 0.000001, is_feedback: true }]
  expect system.models[1].inputs == [Input { name: "slip", source: 0, output: 1, tolerance: 0.01 }]
}

test "limits are kept in the order of their connections" {
  limited = [Connection { ..slip, max_change: 0.5 }, Connection { ..torque, max_change: 9.0 }]
  expect System([tire, brake], limited).limits == [
    Limit {
      from: Place { model: 0, signal: 1 },
      to: Place { model: 1, signal: 0 },
      max_change: 0.5,
    },
    Limit {
      from: Place { model: 1, signal: 0 },
      to: Place { model: 0, signal: 0 },
      max_change: 9.0,
    },
  ]
  expect System([tire, brake], [slip, torque]).limits == []
}

test "a mistake in the wiring is named" {
  expect problem_with([tire, tire], []) == "two models are named tire"
  expect problem_with([tire, brake], [slip]) == "the input tire.torque isn't connected"
  expect problem_with([tire, brake], [slip, slip]) == "the input brake.slip is connected twice"
  expect problem_with([tire], [slip]) == "there's no input brake.slip"
  expect problem_with([tire], [torque]) == "there's no output brake.torque"
  expect problem_with([Declaration { name: "a", outputs: ["x", "x"] }], [])
    == "the output a.x is declared twice"
}

test "a system may have 4,096 outputs, and no more" {
  wide = Declaration { name: "wide", outputs: List.filled_by(4096, i => "x{i}") }
  expect problem_with([wide], []) == ""
  expect problem_with([wide, brake], []) == "a system may have at most 4096 outputs"
}

test "a ring steps along its connections, however it was listed" {
  ring = system_of(4, [(0, 3), (3, 2), (2, 1), (1, 0)])
  expect ring.loops() == [["m0", "m3", "m2", "m1"]]
  expect ring.models.count(model => model.inputs[0].is_feedback) == 1
}

test "a model that feeds itself is a loop" {
  expect system_of(2, [(0, 1), (1, 1)]).loops() == [["m1"]]
}

test "a model waits for the whole of a loop that feeds it, and for nothing else" {
  system = system_of(4, [(0, 1), (1, 0), (0, 2)])
  expect system.models.map(model => model.waits_for) == [[], [0], [0, 1], []]
}

type Position = Int where 0 <= it < 6

test "models never wait for each other in a circle" (edges: List<(Position, Position)>) {
  system = system_of(6, edges.map(((source, sink)) => (Int(source), Int(sink))))
  var done = Set<Size>()
  for _ in 0..6 {
    for position, model in system.models {
      if model.waits_for.all(other => done.has(other)) { done.add(position) }
    }
  }

  expect done.size == 6
}

fn agree(tolerance: Tolerance, given: F64, produced: F64) -> Bool {
  Input { name: "x", source: 0, output: 0, tolerance }.agrees(given, produced)
}

test agree {
  0.0, 1.5, 1.5                          => true
  0.0, 1.5, 1.5000001                    => false
  0.01, 0.0, -0.01                       => true
  0.01, 0.0, -0.011                      => false
  0.01, 1000.0, 1010.0                   => true
  0.01, 1000.0, 1011.0                   => false
  0.9, F64.max_value(), -F64.max_value() => false
}
