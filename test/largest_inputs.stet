// Drives the built server over real sockets, with the largest systems and the longest flawed lines.
// The caller here doesn't read while it writes, which would deadlock a server that did the same.
import exec
import json
import net
import settings
import tasks
import unix
import server/listener

// The first model's inputs come from the last, so each of these systems is one large loop. If it
// has limits, every connection is over its own in every step.
data Shape { models: Size, signals: Size, has_limits: Bool = false }

const long_number = 1.2345678901234567e-100

fn long_name(prefix: Str, number: Int) -> Text { "{prefix}{number}".pad_end(64, '_') }

fn register_line(name: Str, shape: Shape) -> Text {
  signals = List.filled_by(shape.signals, i => long_name("s", i))
  var models = List<Text>(), connections = List<Text>()
  for position in 0..shape.models {
    model = long_name("m", position)
    models.push(
      json.object().put("name", model).put("inputs", signals).put("outputs", signals).finish()
    )
    for i, signal in signals {
      source = long_name("m", (position - 1 - i).floor_mod(shape.models))
      var connection = json.object().put("from", "{source}.{signal}").put("to", "{model}.{signal}")
      if shape.has_limits {
        connection = connection.put("tolerance", long_number).put("max_change", long_number)
      }

      connections.push(connection.finish())
    }
  }

  json.object()
      .put("type", "register")
      .text("system", name)
      .raw_list("models", models)
      .raw_list("connections", connections)
      .finish()
    + "\n"
}

// Every output is the step's last tick, so a loop agrees in its second round.
fn reply_line(kind: Str, call: Int, signals: [Text], tick: Int) -> Text {
  reply = json.object().text("type", kind).put("call", call)
  if kind == "restored" { return reply.finish() + "\n" }
  reply.put("outputs", Map.of(signals, name => (name, F64(tick) + 0.1234567890123))).finish() + "\n"
}

// Registers `runs` systems, and takes a run of each through `steps` steps on one connection.
fn drive(port: net.Port, shape: Shape, runs: Size, steps: Size, report_every: Int? = none) {
  socket = net.connect("127.0.0.1", port)
  var connection = listener.wrap_outgoing(socket.id(), 60s)
  for i in 0..runs {
    connection.send(register_line("s{i}", shape))
    if not connection.read_line(1 << 20).contains("registered") { panic("it wasn't registered") }
  }

  max_step = if shape.has_limits { 2 } else { 1 }  // Limits halve the first step.
  for i in 0..runs {
    var open = json.object().put("type", "open").put("run", "r{i}").put("system", "s{i}")
    if report_every is some(spacing) { open = open.put("report_every", spacing) }
    connection.send(
      open.put("end", steps).put("max_step", max_step).put("timeout_ms", 60_000).finish() + "\n"
    )
  }

  signals = List.filled_by(shape.signals, i => long_name("s", i))
  var moments = 0, finished = 0
  while finished < runs {
    line = connection.read_line(1 << 20)
    message = json.parse(line)
    call = message.at("call").opt_int() else 0
    match message.at("type").text() {
      "opened" => {}
      "step" => connection.send(reply_line("stepped", call, signals, message.at("to").int()))
      "save" => connection.send(reply_line("saved", call, signals, message.at("tick").int()))
      "restore" => connection.send(reply_line("restored", call, signals, 0))
      "moment" => moments += 1
      "ended" if message.at("outcome").text() == "finished" => {
        limits = if shape.has_limits { shape.models * shape.signals } else { 0 }
        if line.utf8_lossy().count("\"retries\":1,\"over\":{steps}\}") != limits {
          panic("a limit's cost is wrong")
        }

        finished += 1
      }
      else => panic("unexpected: {line.utf8_lossy()}")
    }
  }

  if moments != runs * (steps.ceil_div(report_every else 1) + 1) {
    panic("the number of moments is wrong")
  }
}

const max_line_size = 2 << 20

fn longest_line(start: Str, filler: [u8], end: Str) -> List<u8> {
  count = (max_line_size - start.size - end.size) / filler.size
  concat([start, List.filled(count, copy filler).join([]), end, "\n"])
}

// Sends the longest flawed line of each kind, and a flood of blank ones, while two runs wait.
fn send_flawed_lines(port: net.Port) {
  socket = net.connect("127.0.0.1", port)
  var connection = listener.wrap_outgoing(socket.id(), 60s)
  connection.send(register_line("s", Shape { models: 1, signals: 0 }))
  for run in ["p", "q"] {
    open = json.object().put("type", "open").put("run", run).put("system", "s")
    connection.send(open.put("end", 0).put("max_step", 1).put("timeout_ms", 60_000).finish() + "\n")
  }

  for _ in 0..5 { _ = connection.read_line(1 << 20) }

  connection.send("\n".repeat(100_000))
  for filler in ["x", "[", `"`, `\`, "/*", "inf ", "9e99 ", `"\udce9"`] {
    connection.send(longest_line(`{"type":"saved","call":1,"outputs":`, filler, ""))
  }

  for _ in 0..100_008 {
    expect_line(edit connection, `"bad_request","message":"expected JSON with a known type"}`)
  }

  connection.send(longest_line(`{"type":"saved","call":9,"outputs":[`, "-nan,", "1]}"))
  expect_line(edit connection, `"call":9}`)
  for filler in [`"event":1e18,`, `"event":1e308,`, `"\udce9":1,`] {
    connection.send(longest_line(`{"type":"stepped",`, filler, `"call":9.0}`))
    expect_line(edit connection, `"call":9}`)
  }

  // These are read, and would answer a callback that was waiting.
  connection.send(longest_line(`{"type":"saved","call":9.`, "0", "1}"))
  connection.send(longest_line(`{"type":"saved","call":9e`, "0", "}"))
  connection.send(longest_line(`{"type":"failed","call":9.0,"message":"`, `\udce9`, `"}`))
  for _ in 0..3 {
    expect_line(edit connection, `"that call isn't waiting","call":9}`)
  }

  connection.send(longest_line(`{"type":"failed","call":1,"message":"`, [0xFC], `"}`))
  expect_line(edit connection, `"run":"p","outcome":"model_failed"`)
  connection.send(reply_line("saved", 2, [], 0))
  expect_line(edit connection, `"moment"`)
  expect_line(edit connection, `"run":"q","outcome":"finished"`)
}

fn expect_line(edit connection: listener.Connection, part: Str) {
  line = connection.read_line(1 << 20)
  if not line.contains(part) { panic("unexpected: {line.utf8_lossy()}") }
}

fn timed<E>(title: Str, work: fn() fails E) {
  began = Clock.monotonic()
  work()
  Console.print("{title}: {Clock.monotonic() - began}")
}

fn main() {
  program = Env.get("PROGRAM") else panic("PROGRAM isn't set")
  port = settings.port("PORT") else panic("PORT isn't set")
  command = exec.any_program(program, ["--listen", "127.0.0.1:{port}"])
  :started(server) = exec.start(command, exec.Start { output: :pipe, error: :inherit })
    else panic("the server didn't start")
  if Exec.stream(server, :output)?.next() is none { panic("the server didn't start") }

  small = Shape { models: 3, signals: 2 }
  timed("64 runs of 256 models", () => drive(port, Shape { models: 256, signals: 16 }, 64, 1))
  timed("64 runs of 4,096 signals", () => drive(port, Shape { models: 1, signals: 4096 }, 64, 1))
  for shape in [Shape { models: 256, signals: 16 }, Shape { models: 1, signals: 4096 }] {
    timed("64 runs of 4,096 limits", () => drive(port, Shape { ..shape, has_limits: true }, 64, 2))
  }

  timed("5,000 steps", () => drive(port, small, 1, 5000))
  timed("5,000 steps on a grid", () => drive(port, small, 1, 5000, report_every: 300))
  timed("64 runs of 256 models on the widest grid", () => {
    drive(port, Shape { models: 256, signals: 16 }, 64, 2, report_every: (1 << 53) - 1)
  })

  timed("flawed lines", () => send_flawed_lines(port))
  timed("100 callers", () => _ = tasks.map_index(100, _ => drive(port, small, 4, 20)))

  // On Windows, :term is a kill.
  stopped = exec.stop(server, :term, 10s)
  if stopped is not :exited(0) and Process.system() is not :windows {
    panic("the server didn't stop cleanly")
  }
}
