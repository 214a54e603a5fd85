import ./protocol { Connection, Declaration }
import ./wiring { System }

// Models named m0, m1 and so on, with a connection for each (source, sink).
pub fn system_of(size: Size, edges: [(Int, Int)]) -> System {
  var models = List.filled_by(size, i => Declaration { name: "m{i}", outputs: ["out"] })
  var connections = List<Connection>()
  for i, (source, sink) in edges {
    models[sink].inputs.push("in{i}")
    connections.push(Connection { from: "m{source}.out", to: "m{sink}.in{i}" })
  }

  System(models, connections)
}
