// These tests run the real main on a simulated network and clock.
import json
import tasks
import server/scenarios { checkpoint, close, send_sigterm, wait, write_bytes }

const register_car = `{"type":"register","system":"car","models":[`
  + `{"name":"brake","outputs":["torque"]},{"name":"tire","inputs":["torque"],"outputs":["slip"]}],`
  + `"connections":[{"from":"brake.torque","to":"tire.torque"}]}`

const registered = `{"type":"registered","system":"car","loops":[]}`

fn with_server(scenario: fn()) {
  scenarios.run(main, settings: ["--listen", "127.0.0.1:8090"], scenario)
}

// Sends text on the named connection, and returns the lines that arrive soon after.
fn exchange(connection: Str, text: [u8]) -> List<Text> {
  write_bytes(connection, text, 200ms).bytes().utf8_lossy().lines().map(line => copy line)
}

fn send(connection: Str, line: [u8]) -> List<Text> { exchange(connection, concat([line, "\n"])) }

fn receive(connection: Str) -> List<Text> { exchange(connection, "") }

test "a refused request leaves the connection open" with scenarios {
  with_server(() => {
    expect send("a", register_car.replace("brake.torque", "brake.heat")) == [
      `{"type":"error","code":"bad_system","message":"there's no output brake.heat","system":"car"}`,
    ]

    [refusal] = send("a", `{"type":"register","system":"car","models":[]}`) else panic("no reply")
    expect refusal.contains(`"code":"bad_request"`) and refusal.contains("1 to 256 models")
    expect send("a", register_car) == [registered]
  })
}

test "a line of another protocol closes the connection" with scenarios {
  with_server(() => {
    line = each(
      "HELO",
      "[1]",
      `{"type":"eat"}`,
      "x".repeat((2 << 20) + 1),
      "GET / HTTP/1.1",
      "POST / HTTP/1.1\r\nHost: localhost\r\n\r",  // A web page could send this, with any body.
    )
    reply = write_bytes("a", "{line}\n{register_car}\n", 1s)
    expect reply.bytes().starts_with(`{"type":"error","code":"bad_line"`)
    expect reply.bytes().utf8_lossy().lines().size == 1 and reply.is_closed()
  })
}

test "a connection may register 64 systems, and replace any of them" with scenarios {
  with_server(() => {
    others = List.filled_by(63, i => register_car.replace(`"car"`, "\"s{i}\""))
    expect send("a", others.join("\n")).size == 63
    expect send("a", register_car) == [registered]
    expect send("a", register_car) == [registered]
    expect send("a", register_car.replace(`"car"`, `"van"`))[0].contains("over_quota")
  })
}

test "an idle connection is closed after ten minutes" with scenarios {
  with_server(() => {
    _ = exchange("a", each("{register_car}\n", register_car[..20], ""))
    wait(590s)
    expect receive("a") == []
    wait(20s)
    expect receive("a")[0].contains(`"code":"idle"`)
  })
}

test "a shutdown doesn't wait for an idle caller" with scenarios {
  with_server(() => {
    _ = send("a", register_car)
    since = checkpoint()
    send_sigterm()
    expect since.exit_codes() == [0]
    expect checkpoint().at - since.at < 1000
  })
}

const open_lap = `{"type":"open","run":"lap","system":"car","end":10,"max_step":10}`

// Leaves the run "lap" waiting for its brake's first step, which is call 3.
fn begin_lap(connection: Str) {
  _ = send(connection, register_car)
  expect send(connection, open_lap) == [
    `{"type":"opened","run":"lap"}`,
    `{"type":"save","call":1,"run":"lap","model":"brake","tick":0,"initial":true}`,
    `{"type":"save","call":2,"run":"lap","model":"tire","tick":0,"initial":true}`,
  ]
  expect send(connection, `{"type":"saved","call":1,"outputs":{"torque":0}}`) == []
  expect send(connection, `{"type":"saved","call":2,"outputs":{"slip":0}}`) == [
    `{"type":"moment","run":"lap","tick":0,"values":{"brake":{"torque":0},"tire":{"slip":0}},"events":[]}`,
    `{"type":"step","call":3,"run":"lap","model":"brake","from":0,"to":10,"inputs":{}}`,
  ]
}

test "callers that use the same names at once each get their own run" with scenarios {
  with_server(() => simulate(only: [], () => {
    _ = tasks.map_index(3, i => {
      caller = "caller-{i}"
      own = "{i + 1}.5"
      begin_lap(caller)
      expect send(caller, `{"type":"stepped","call":3,"outputs":{"torque":N}}`.replace("N", own))
        == [
          `{"type":"step","call":4,"run":"lap","model":"tire","from":0,"to":10,"inputs":{"torque":N}}`.replace(
            "N",
            own,
          ),
        ]
      expect send(caller, `{"type":"stepped","call":4,"outputs":{"slip":0.25},"event":10}`).size
        == 2
      expect send(caller, `{"type":"saved","call":6}`) == []
      expect send(caller, `{"type":"saved","call":5}`) == [
        `{"type":"moment","run":"lap","tick":10,"values":{"brake":{"torque":N},"tire":{"slip":0.25}},"events":["tire"]}`.replace(
          "N",
          own,
        ),
        `{"type":"ended","run":"lap","outcome":"finished","tick":10,"unrestored":[]}`,
      ]
    })
  }))
}

test "a silent model ends its run, and the other model is restored" with scenarios {
  with_server(() => {
    begin_lap("a")
    _ = send("a", `{"type":"stepped","call":3,"outputs":{"torque":1}}`)
    expect exchange("a", `{"type":"stepped",`) == []  // Half a line doesn't stop the clock.
    wait(9s)
    expect receive("a") == []
    wait(1s)
    expect receive("a") == [`{"type":"restore","call":5,"run":"lap","model":"brake","tick":0}`]
    expect send("a", `"call":4,"outputs":{"slip":1}}`)[0].contains("unknown_call")
    expect send("a", `{"type":"restored","call":5}`) == [
      `{"type":"ended","run":"lap","outcome":"timed_out","tick":0,"unrestored":["tire"],`
        + `"model":"tire","message":"the model didn't answer in time"}`,
    ]
  })
}

test "a connection isn't idle while a slow model has time left" with scenarios {
  with_server(() => {
    _ = send("a", register_car)
    _ = send("a", open_lap.replace("}", `,"timeout_ms":3600000}`))
    wait(59m, jumps: 10)
    expect receive("a") == []
    wait(2m, jumps: 10)
    expect receive("a")[0].contains(`"outcome":"timed_out"`)
  })
}

test "half a line doesn't close a connection while a slow model has time left" with scenarios {
  with_server(() => {
    _ = send("a", register_car)
    _ = send("a", open_lap.replace("}", `,"timeout_ms":3600000}`))
    expect exchange("a", `{"type":"saved",`) == []
    wait(59m, jumps: 10)
    expect send("a", `"call":1,"outputs":{"torque":0}}`) == []
    expect send("a", `{"type":"saved","call":2,"outputs":{"slip":0}}`)[0].contains("moment")
  })
}

test "a shutdown restores the responding models before it closes the connection" with scenarios {
  with_server(() => {
    begin_lap("a")
    _ = send("a", `{"type":"stepped","call":3,"outputs":{"torque":1}}`)
    since = checkpoint()
    _ = tasks.all(send_sigterm, () => {
      wait(300ms)
      expect receive("a") == [
        `{"type":"abandon","call":4}`,
        `{"type":"restore","call":5,"run":"lap","model":"brake","tick":0}`,
      ]
      expect send("a", open_lap.replace("lap", "new"))[0].contains(`"code":"shutdown"`)
      expect send("a", `{"type":"restored","call":5}`) == []
      wait(3s)
      expect receive("a") == [
        `{"type":"ended","run":"lap","outcome":"shutdown","tick":0,"unrestored":["tire"]}`,
        `{"type":"error","code":"shutdown","message":"the server is shutting down"}`,
      ]
    })

    expect since.exit_codes() == [0]
  })
}

test "a line that never ends is refused at the limit" with scenarios {
  with_server(() => expect exchange("a", "x".repeat((2 << 20) + 2))[0].contains("bad_line"))
}

// The caller has a plain socket, since `write_bytes` would read at once and unblock a send.
fn with_plain_caller(scenario: fn(edit listener.Connection) fails listener.EndReason) {
  with_server(() => {
    socket = net.connect("127.0.0.1", 8090)
    var caller = listener.wrap_outgoing(socket.id(), 1s)
    scenario(edit caller) catch reason { panic("the caller's connection failed: {reason}") }
  })
}

// Opens runs of 256 models. Each run's first saves take 38 KB, and a send waits once 64 KB is
// unread.
fn open_wide_runs(edit caller: listener.Connection, runs: Size, timeout: Duration) {
  models = List.filled_by(256, i => `{"name":"N"}`.replace("N", "m{i}".pad_end(64, '_')))
  caller.send(`{"type":"register","system":"car","models":[M]}`.replace("M", models.join(",")))
  open = open_lap.replace("}", ",\"timeout_ms\":{timeout.ms()}\}")
  for i in 0..runs { caller.send("\n" + open.replace("lap", "lap{i}")) }

  caller.send("\n")
  caller.flush()
}

// Reads the `registered`, and each run's `opened` and first saves.
fn read_openings(edit caller: listener.Connection, runs: Size) {
  for _ in 0..1 + runs * 257 { _ = caller.read_line(1 << 20) }
}

// The runs time out with 69 KB of `ended` messages. So the last send blocks, and afterward there's
// no run left to wake the connection.
test "a line that's read during a blocked send is answered" with scenarios {
  with_plain_caller(caller => {
    open_wide_runs(edit caller, 4, 10s)
    read_openings(edit caller, 4)
    for (part, pause) in [(register_car[..20], 11s), (register_car[20..] + "\n", 1s)] {
      caller.send(part)
      caller.flush()
      wait(pause)
    }

    for _ in 0..4 {
      expect caller.read_line(1 << 20).contains(`"outcome":"timed_out"`)
    }

    expect caller.read_line(1 << 20) == registered.bytes
  })
}

test "a caller that's too busy with a slow model to read keeps its runs" with scenarios {
  with_plain_caller(caller => {
    open_wide_runs(edit caller, 4, 1h)
    wait(2m)
    read_openings(edit caller, 4)
    caller.send("{register_car}\n")
    expect caller.read_line(1 << 20) == registered.bytes
  })
}

// Only a run's own timeout may limit a caller's silence, whatever is left over in either direction.
test "a caller may fall silent at any point, for as long as its runs allow" with scenarios {
  pause = each(61s, 11m, 3595s)
  runs = each(1, 4)
  reads_first = each(false, true)
  early = each(0, 9)  // This much of the first reply is sent before the pause.
  with_plain_caller(caller => {
    open_wide_runs(edit caller, runs, 1h)
    replies =
      List.filled_by(256, i => `{"type":"saved","call":N}`.replace("N", "{i + 1}") + "\n").join("")
    caller.send(replies[..early])
    caller.flush()
    if not reads_first { wait(pause, jumps: 10) }
    read_openings(edit caller, runs)
    if reads_first { wait(pause, jumps: 10) }
    caller.send(replies[early..])
    expect caller.read_line(1 << 20).starts_with(`{"type":"moment","run":"lap0"`)
  })
}

test "a caller that never reads is dropped after an hour, and doesn't hold up a shutdown"
    with scenarios {
  with_plain_caller(caller => {
    open_wide_runs(edit caller, 4, 1h)
    if each(true, false) {
      wait(61m, jumps: 10)
      expect read_openings(edit caller, 4) fails :aborted
    }

    since = checkpoint()
    send_sigterm()
    expect since.exit_codes() == [0] and checkpoint().at - since.at <= 5000
  })
}

// Returns the types of the messages that arrive until the server closes the connection.
fn read_to_end(edit caller: listener.Connection) -> List<Text> {
  var types = List<Text>()
  loop {
    line = caller.read_line(1 << 20) catch :closed { return types }
    types.push(json.parse(line).at("type").as_text() else panic("every message has a type"))
  }
}

// Once a callback's deadline has passed, even an answered one's, the server reads ahead once.
fn let_a_deadline_pass(edit caller: listener.Connection) {
  caller.send("{register_car}\n{open_lap}\n" + `{"type":"cancel","run":"lap"}` + "\n")
  caller.send(`{"type":"saved","call":1}` + "\n" + `{"type":"saved","call":2}` + "\n")
  while not caller.read_line(1 << 20).contains(`"ended"`) {}

  wait(11s)
}

test "a caller that closes its sending side gets the answers to all that it sent" with scenarios {
  with_plain_caller(caller => {
    let_a_deadline_pass(edit caller)
    caller.send("{register_car}\n".repeat(100))
    caller.flush()
    Net.shutdown(caller.socket)
    expect read_to_end(edit caller).size == 100
  })
}

// Both lines are read during a blocked send, so they're handled together.
test "a line before one that's too long is answered" with scenarios {
  with_plain_caller(caller => {
    open_wide_runs(edit caller, 4, 1h)
    wait(1s)
    caller.send("{register_car}\n" + "x".repeat(3 << 20))
    read_openings(edit caller, 4)
    expect read_to_end(edit caller) == ["registered", "error"]
  })
}

type Prelude = nothing | passed_deadline | blocked_send

test "every line is answered, however the input ends after it" with scenarios {
  prelude = each(Prelude.all)
  lines = each(1, 300)
  (ending, goodbye) = each(
    ("", 0),
    (`{"type":`, 0),
    ("HELO\n", 1),
    ("x".repeat((2 << 20) + 1) + "\n", 1),
    ("x".repeat((2 << 20) + 2), 1),
  )
  with_plain_caller(caller => {
    match prelude {
      :nothing => {}
      :passed_deadline => let_a_deadline_pass(edit caller)
      :blocked_send => open_wide_runs(edit caller, 4, 1h)
    }

    wait(1s)
    caller.send("{register_car}\n".repeat(lines) + ending)
    caller.flush()
    Net.shutdown(caller.socket)
    if prelude is :blocked_send { read_openings(edit caller, 4) }
    expect read_to_end(edit caller)
      == List<Text>.filled(lines, "registered") + List<Text>.filled(goodbye, "error")
  })
}

const register_single = `{"type":"register","system":"s","models":[{"name":"m","outputs":["x"]}]}`

// Leaves two runs of one model waiting for their first steps. p's is call 3, and q's is call 4.
fn begin_pair(p_timeout: Duration = 10s) {
  open = `{"type":"open","run":"R","system":"s","end":10,"max_step":10}`
  lines = [
    register_single,
    open.replace("R", "p").replace("}", ",\"timeout_ms\":{p_timeout.ms()}\}"),
    open.replace("R", "q"),
    `{"type":"saved","call":1,"outputs":{"x":0}}`,
    `{"type":"saved","call":2,"outputs":{"x":0}}`,
  ]
  expect send("a", lines.join("\n")).last()
    == `{"type":"step","call":4,"run":"q","model":"m","from":0,"to":10,"inputs":{}}`
}

// Answers the step of one of the pair, and then the save that follows.
fn expect_to_finish(run: Str, step: Int) {
  [save] = send("a", `{"type":"stepped","call":C,"outputs":{"x":1}}`.replace("C", "{step}"))
    else panic("expected a save")
  expect send("a", `{"type":"saved","call":C}`.replace("C", "{json.parse(save).at("call").int()}"))
    == [
      `{"type":"moment","run":"R","tick":10,"values":{"m":{"x":1}},"events":[]}`.replace("R", run),
      `{"type":"ended","run":"R","outcome":"finished","tick":10,"unrestored":[]}`.replace("R", run),
    ]
}

const restore_p = `{"type":"restore","call":5,"run":"p","model":"m","tick":0}`

test "a number that overflowed in C ends only its own run" with scenarios {
  number = each("-nan", "nan", "NAN", "inf", "+Inf", "-nan(ind)")
  with_server(() => {
    begin_pair()
    lines = send("a", `{"type":"stepped","call":3,"outputs":{"x":N}}`.replace("N", number))
    expect lines[0].contains(`"code":"bad_request"`) and lines[0].ends_with(`"call":3}`)
    expect lines[1..] == [restore_p]
    expect send("a", `{"type":"restored","call":5}`)[0]
      .starts_with(`{"type":"ended","run":"p","outcome":"bad_reply","tick":0,"unrestored":[],`)
    expect_to_finish("q", 4)
  })
}

test "a failure whose message is in Latin-1 ends only its own run" with scenarios {
  with_server(() => {
    begin_pair()
    expect send("a", concat([`{"type":"failed","call":3,"message":"nan ung`, [0xFC], `ltig"}`]))
      == [restore_p]
    expect send("a", `{"type":"restored","call":5}`) == [
      `{"type":"ended","run":"p","outcome":"model_failed","tick":0,"unrestored":[],`
        + "\"model\":\"m\",\"message\":\"nan ung\u{FFFD}ltig\"\}",
    ]
    expect_to_finish("q", 4)
  })
}

const skipped = `{"type":"error","code":"bad_request","message":"expected JSON with a known type"}`

test "a line that can't be read is skipped, once a system is registered" with scenarios {
  with_server(() => {
    begin_pair()
    for line in ["", `{"type":"stepped","call":`, `{"type":"ping"}`] {
      expect send("a", line) == [skipped]
    }

    expect_to_finish("p", 3)
    expect_to_finish("q", 4)
  })
}

test "a callback times out if its only reply can't be read" with scenarios {
  with_server(() => {
    begin_pair(p_timeout: 300ms)
    expect send("a", `{"type":"stepped","call":3,"outputs":{"x":1}`) == [skipped]
    wait(300ms)
    expect receive("a") == [
      `{"type":"ended","run":"p","outcome":"timed_out","tick":0,"unrestored":["m"],`
        + `"model":"m","message":"the model didn't answer in time"}`,
    ]
    expect_to_finish("q", 4)
  })
}

// The stray bytes follow part of a real line, as they would if two threads wrote at once. They end
// in a byte that JSON can't end in, and begin no comment that could hide it.
test "stray lines each get one refusal, and change no run" (strays: [(u8, List<u8>)])
    with scenarios {
  real = each(`{"type":"stepped","call":3,"outputs":{"x":1}}`, `{"type":"cancel","run":"q"}`)
  with_server(() => {
    begin_pair()
    lines = strays.map(((cut, bytes)) => concat([
      real[..Int(cut) % real.size],
      bytes.filter(byte => byte is not '\n' | '/'),
      "?\n",
    ]))
    expect exchange("a", lines.join([])) == List<Text>.filled(strays.size, skipped)
    expect_to_finish("q", 4)
    expect_to_finish("p", 3)
  })
}

test "a system that was refused, or is another caller's, doesn't excuse a stray line"
    with scenarios {
  refused = each(register_car.replace("brake.torque", "brake.heat"), `{"type":"register"}`)
  with_server(() => {
    expect send("b", register_car) == [registered]
    expect send("a", refused)[0].contains(`"error"`)
    reply = write_bytes("a", "\n", 1s)
    expect reply.bytes().starts_with(`{"type":"error","code":"bad_line"`) and reply.is_closed()
    expect send("b", "") == [skipped]
  })
}

test "a line that's too long closes even a connection with runs" with scenarios {
  with_server(() => {
    begin_pair()
    reply = write_bytes("a", "x".repeat(3 << 20) + "\n", 1s)
    expect reply.bytes().starts_with(`{"type":"error","code":"bad_line"`)
    expect reply.bytes().utf8_lossy().lines().size == 1 and reply.is_closed()
  })
}

fn serve_two_callers() -> u8 {
  Options { listen: address } = cli.read<Options>("lockstep") catch _ { return 2 }
  serve(address, listener.Options { ..talk.options, max_connections: 2 })
  0
}

test "a full server turns a newcomer away, and keeps the callers that it has" with scenarios {
  scenarios.run(serve_two_callers, settings: ["--listen", "127.0.0.1:8090"], () => {
    expect send("a", "{register_car}\n{open_lap}").size == 4
    expect send("b", register_car) == [registered]
    wait(6s)  // This is long enough for a listener to evict a caller that it takes for unused.
    reply = write_bytes("c", "{register_car}\n", 1s)
    expect reply.bytes().utf8_lossy()
      == `{"type":"error","code":"full","message":"the server is full"}` + "\n"
    expect reply.is_closed()

    expect send("a", `{"type":"saved","call":1,"outputs":{"torque":0}}`) == []
    expect send("a", `{"type":"saved","call":2,"outputs":{"slip":0}}`)[0].contains("moment")
    expect send("b", register_car) == [registered]
    close("b")
    expect send("d", register_car) == [registered]
  })
}
