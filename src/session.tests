import json
import random
import tasks
import ./caller { Caller, Heard, open_line }
import ./fake_caller { FakeRun }
import ./systems { climb, drag, feed, loop_of_a_and_b, step_drag }

// The run "a" has one model, whose first step is call 2.
fn with_stepping_run() -> Caller {
  var caller = Caller(`{"name":"tire","outputs":["x"]}`)
  _ = caller.say(open_line("a"))
  _ = caller.say(`{"type":"saved","call":1,"outputs":{"x":0}}`)
  caller
}

test "a cancel abandons the step, drops its reply and restores the model" {
  var caller = with_stepping_run()
  expect caller.say(`{"type":"cancel","run":"a"}`) == [`{"type":"abandon","call":2}`]
  expect caller.say(`{"type":"cancel","run":"a"}`) == []
  expect caller.say(`{"type":"stepped","call":2,"outputs":{"x":1}}`)
    == [`{"type":"restore","call":3,"run":"a","model":"tire","tick":0}`]
  expect caller.say(`{"type":"restored","call":3}`)
    == [`{"type":"ended","run":"a","outcome":"canceled","tick":0,"unrestored":[]}`]
  expect caller.say(`{"type":"cancel","run":"a"}`)[0].contains("unknown_run")
}

test "a repeated reply isn't taken for a later callback's" {
  var caller = with_stepping_run()
  _ = caller.say(`{"type":"stepped","call":2,"outputs":{"x":1}}`)
  expect caller.say(`{"type":"saved","call":1,"outputs":{"x":0}}`)
    == [`{"type":"error","code":"unknown_call","message":"that call isn't waiting","call":1}`]
}

test "a bad reply ends only its own run" {
  outputs = each(
    `{}`,
    `{"y":1}`,
    `{"x":1,"y":1}`,
    `{"x":"NaN"}`,
    `{"x":1e999}`,
    `{"x":null}`,
    `{"x":NaN}`,
    `{"x":-Infinity}`,
    `{"x":1,"x":2}`,
    "7",
  )
  var caller = with_stepping_run()
  _ = caller.say(open_line("b"))
  expect caller.say(`{"type":"stepped","call":2,"outputs":` + outputs + "}").last()
    == `{"type":"restore","call":4,"run":"a","model":"tire","tick":0}`
  expect caller.say(`{"type":"restored","call":4}`)[0].contains(`"outcome":"bad_reply"`)
  expect caller.say(`{"type":"saved","call":3,"outputs":{"x":0}}`)[0].contains(`"moment"`)
}

test "a model's failure is passed on" {
  var caller = with_stepping_run()
  _ = caller.say(`{"type":"failed","call":2,"message":"flat"}`)
  expect caller.say(`{"type":"restored","call":3}`) == [
    `{"type":"ended","run":"a","outcome":"model_failed","tick":0,"unrestored":[],`
      + `"model":"tire","message":"flat"}`,
  ]
}

test "only the first 1,000 bytes of a failure are passed on" {
  var caller = with_stepping_run()
  _ = caller.say(`{"type":"failed","call":2,"message":"M"}`.replace("M", "x".repeat(1001)))
  expect caller.say(`{"type":"restored","call":3}`)[0].contains("\"{"x".repeat(1000)}\"")
}

test "a failure's 1,000 bytes are counted after U+FFFD has stood in for what isn't UTF-8" {
  var caller = with_stepping_run()
  _ = caller.say(concat([`{"type":"failed","call":2,"message":"`, [u8(0xFC); 500], `"}`]))
  expect caller.say(`{"type":"restored","call":3}`)[0].contains("\"{"\u{FFFD}".repeat(333)}\"")
}

test "a run that can't be opened is refused by name" {
  (line, code) = each(
    (open_line("a"), "run_exists"),
    (open_line("b").replace("car", "van"), "unknown_system"),
    (open_line("b").replace(`"end"`, `"start":11,"end"`), "bad_request"),
    (open_line("b").replace(`"max_step":10`, `"max_step":0`), "bad_request"),
    (open_line("b").replace(`"end":10`, `"end":1.5`), "bad_request"),
    (open_line("b").replace(`"end":10`, `"end":9007199254740992`), "bad_request"),
  )
  var caller = with_stepping_run()
  [refusal] = caller.say(line) else panic("expected one line")
  expect refusal.contains("\"code\":\"{code}\"") and refusal.contains(`"run":`)
}

test "an end that's written as a float must still be whole, and in range" {
  end = each("200.5", "-1.0", "1e300", "1e999", "9007199254740992.0")
  var caller = with_stepping_run()
  [refusal] =
    caller.say(open_line("b").replace(`"end":10`, `"end":` + end)) else panic("expected one line")
  expect refusal.contains("bad_request") and refusal.contains(`"run":"b"`)
  expect not caller.session.runs.has("b")
}

test "a connection may have 64 open runs" {
  var caller = with_stepping_run()
  for i in 0..63 { expect caller.say(open_line("r{i}"))[0].contains("opened") }

  expect caller.say(open_line("b"))[0].contains("over_quota")
}

test "an open run keeps its system when that's replaced" {
  var caller = with_stepping_run()
  _ = caller.say(`{"type":"register","system":"car","models":[{"name":"wheel"}]}`)
  expect caller.say(`{"type":"stepped","call":2,"outputs":{"x":1}}`)[0].contains(`"tire"`)
}

// A model feeds itself twice: x within a half, and y exactly. Its first step is call 2.
fn with_tolerances() -> Caller {
  var caller = Caller(
    `{"name":"m","inputs":["x","y"],"outputs":["y","x"]}`,
    `{"from":"m.y","to":"m.y","tolerance":0},{"from":"m.x","to":"m.x","tolerance":0.5}`,
  )
  _ = caller.say(open_line("a"))
  _ = caller.say(`{"type":"saved","call":1,"outputs":{"x":4,"y":1}}`)
  caller
}

test "a loop's step is saved only if each connection is within its own tolerance" {
  (outputs, next) = each(
    (`{"x":4,"y":1}`, "save"),
    (`{"x":8,"y":1}`, "save"),
    (`{"x":2,"y":1}`, "save"),
    (`{"x":8.001,"y":1}`, "restore"),
    (`{"x":1.999,"y":1}`, "restore"),
    (`{"x":4,"y":1.0000000000000002}`, "restore"),
    (`{"x":-1.7e308,"y":1}`, "restore"),
  )
  var caller = with_tolerances()
  [callback] = caller.say(`{"type":"stepped","call":2,"outputs":` + outputs + "}")
    else panic("expected one line")
  expect callback.contains("\"type\":\"{next}\"")
}

test "a loop repeats with its new values, and publishes what was produced and not the guess" {
  var caller = with_tolerances()
  _ = caller.say(`{"type":"stepped","call":2,"outputs":{"x":9,"y":3}}`)
  expect caller.say(`{"type":"restored","call":3}`)[0].contains(`"inputs":{"x":9,"y":3}`)
  _ = caller.say(`{"type":"stepped","call":4,"outputs":{"x":12,"y":3}}`)
  expect caller.say(`{"type":"saved","call":5}`)[0]
    == `{"type":"moment","run":"a","tick":10,"values":{"m":{"y":3,"x":12}},"events":[]}`
}

test "a loop's step is halved after the run's max_rounds" {
  (max_rounds, to) = each((1, 5), (2, 10))
  var caller = with_tolerances()
  _ = caller.say(open_line("b").replace("}", ",\"max_rounds\":{max_rounds}\}"))
  _ = caller.say(`{"type":"saved","call":3,"outputs":{"x":4,"y":1}}`)
  _ = caller.say(`{"type":"stepped","call":4,"outputs":{"x":4,"y":2}}`)
  expect caller.say(`{"type":"restored","call":5}`)[0].contains("\"to\":{to},")
}

test "a loop whose rounds blow up is tried with a shorter step" {
  var caller = with_tolerances()
  _ = caller.say(`{"type":"stepped","call":2,"outputs":{"x":-1e200,"y":1}}`)
  _ = caller.say(`{"type":"restored","call":3}`)
  [refusal, _] = caller.say(`{"type":"stepped","call":4,"outputs":{"x":Infinity,"y":1}}`)
    else panic("expected an error and a restore")
  expect refusal.contains("bad_request")
  expect caller.say(`{"type":"restored","call":5}`)
    == [`{"type":"step","call":6,"run":"a","model":"m","from":0,"to":5,"inputs":{"x":4,"y":1}}`]
}

test "a loop that blows up even on one tick ends with no_agreement" {
  var caller = with_tolerances()
  _ = caller.say(open_line("b").replace(`"max_step":10`, `"max_step":1`))
  _ = caller.say(`{"type":"saved","call":3,"outputs":{"x":4,"y":1}}`)
  _ = caller.say(`{"type":"stepped","call":4,"outputs":{"x":1e200,"y":1}}`)
  _ = caller.say(`{"type":"restored","call":5}`)
  _ = caller.say(`{"type":"stepped","call":6,"outputs":{"x":NaN,"y":1}}`)
  expect caller.say(`{"type":"restored","call":7}`)[0].contains(`"outcome":"no_agreement"`)
}

// A ring of models holds a speed, and its first model slows that by a drag of speed^power.
data Ring { models: RingSize, power: Power, max_step: LongStep, max_rounds: ManyRounds }

type RingSize = Int where 1 <= it <= 3
type Power = Int where 1 <= it <= 3
type LongStep = Int where 1 <= it <= 500
type ManyRounds = Int where 10 <= it <= 1000

// One tick takes off about 2%, so a step of one tick agrees in a few rounds.
fn Ring.speed_after(self, ticks: Int, given: F64) -> F64 {
  1.0 - 0.02 * F64(ticks) * given * given.abs().powi(@power - 1)
}

fn Ring.caller(self) -> Caller {
  names = List.filled_by(@models, i => "m{i}")
  models = names.map(name => `{"name":"N","inputs":["v"],"outputs":["v"]}`.replace("N", name))
  connections = List.filled_by(@models, i => {
    `{"from":"A.v","to":"B.v"}`.replace("A", names[i]).replace("B", names[(i + 1) % @models])
  })

  Caller(models.join(","), connections.join(","), initial: names.map(name => (name, 1.0)))
}

test "a loop that agrees on a short step advances, however it diverges on a long one" (ring: Ring) {
  overflow = each("Infinity", "null")  // As Python and JavaScript write it.
  var caller = ring.caller()
  heard = caller.run(
    "\"end\":500,\"max_step\":{ring.max_step},\"max_rounds\":{ring.max_rounds}",
    (step, _) => {
      given = step.inputs["v"]
      speed = if step.model == "m0" { ring.speed_after(step.to, given) } else { given }
      if speed.is_finite() { return :to(speed) }
      :reply(`{"type":"stepped","call":C,"outputs":{"v":V}}`.replace("V", overflow))
    },
    cancels_at: message => message is :step(step) and step.from > 0,
  )

  speed = heard.values("m0.v")[1]
  expect (speed - ring.speed_after(heard.moments()[1].tick, speed)).abs() < 0.00001
}

// Runs Drag, whose models send `overflow_reply` when their output overflows. FROM and PAST in it
// are the ticks on either side of those at which the step could have an event.
fn run_drag(overflow_reply: Str) -> Heard {
  var caller = drag()
  caller.run(`"end":200,"max_step":100`, (step, before) => {
    after = step_drag(step, before, mass: 1000.0)
    if after.is_finite() { return :to(after) }
    :reply(overflow_reply.replace("FROM", "{step.from}").replace("PAST", "{step.to + 1}"))
  })
}

const infinite_drag = `{"type":"stepped","call":C,"outputs":{"f":-Infinity}}`

// Each overflow got an error, and the run went just as it does when they're written as -Infinity.
fn expect_refused_like_infinity(heard: Heard) {
  usual = run_drag(infinite_drag)
  expect heard.refused_calls() == heard.scripted_calls and heard.errors() > 0
  expect heard.moments() == usual.moments() and heard.scripted_calls == usual.scripted_calls
  expect heard.refused_calls() == usual.refused_calls()
}

test "a drag that overflows to C's -inf is tried with shorter steps, and reaches the end" {
  heard = run_drag(infinite_drag.replace("Infinity", "inf"))
  expect heard.ticks() == "0 6 12 24 36 48 60 72 96 120 144 168 192 200"
  expect_refused_like_infinity(heard)
}

test "a drag that fails on a wild guess is tried with shorter steps, and reaches the end" {
  heard = run_drag(`{"type":"failed","call":C,"message":"OverflowError"}`)
  expect heard.moments() == run_drag(infinite_drag).moments()
  expect heard.errors() == 0 and not heard.scripted_calls.is_empty()
}

test "any wrong reply to a wild guess is refused, and the drag is tried with shorter steps" {
  reply = each(
    `{"type":"stepped","call":C,"outputs":{}}`,
    `{"type":"stepped","call":C,"outputs":{"f":0,"heat":0}}`,
    `{"type":"stepped","call":C,"outputs":{"f":0},"event":FROM}`,
    `{"type":"stepped","call":C,"outputs":{"f":0},"event":PAST}`,
    `{"type":"saved","call":C}`,
    `{"type":"restored","call":C}`,
  )
  expect_refused_like_infinity(run_drag(reply))
}

// A loop of a (y = u + 1) and b (u = y), in one step of `ticks`. The first step of a is call 3.
fn with_endless_loop(ticks: Int) -> Caller {
  var caller = loop_of_a_and_b(none)
  _ = caller.say(open_line("r").replace("10", "{ticks}"))
  _ = caller.say(`{"type":"saved","call":1,"outputs":{"y":0}}`)
  _ = caller.say(`{"type":"saved","call":2,"outputs":{"u":0}}`)
  caller
}

const ended_by_a = `{"type":"ended","run":"r","outcome":"model_failed","tick":0,"unrestored":[],`
  + `"model":"a","message":"boom"}`

// That loop on one tick, where the second step of a is call 7.
fn with_repeated_tick() -> Caller {
  var caller = with_endless_loop(1)
  _ = caller.say(`{"type":"stepped","call":3,"outputs":{"y":1}}`)
  _ = caller.say(`{"type":"stepped","call":4,"outputs":{"u":1}}`)
  _ = caller.say(`{"type":"restored","call":6}`)
  expect caller.say(`{"type":"restored","call":5}`)
    == [`{"type":"step","call":7,"run":"r","model":"a","from":0,"to":1,"inputs":{"u":1}}`]
  caller
}

test "a failure in a repeated round of one tick is the model's own" {
  var caller = with_repeated_tick()
  expect caller.say(`{"type":"failed","call":7,"message":"boom"}`)
    == [`{"type":"restore","call":8,"run":"r","model":"a","tick":0}`]
  expect caller.say(`{"type":"restored","call":8}`) == [ended_by_a]
}

test "a failure in a loop's first round stops the run, and no shorter step is tried" {
  var caller = with_endless_loop(8)
  expect caller.say(`{"type":"failed","call":3,"message":"boom"}`)
    == [`{"type":"restore","call":4,"run":"r","model":"a","tick":0}`]
  expect caller.say(`{"type":"restored","call":4}`) == [ended_by_a]
}

test "a wrong reply in a repeated round of one tick is refused, and ends the run as no_agreement" {
  var caller = with_repeated_tick()
  expect caller.say(`{"type":"stepped","call":7}`) == [
    `{"type":"error","code":"bad_request",`
      + `"message":"the reply must have exactly the outputs that the model declared","call":7}`,
    `{"type":"restore","call":8,"run":"r","model":"a","tick":0}`,
  ]
  expect caller.say(`{"type":"restored","call":8}`)[0].contains(`"no_agreement","tick":0,`)
}

test "a wrong reply in a loop's first round stops the run, and no shorter step is tried" {
  var caller = with_endless_loop(8)
  expect caller.say(`{"type":"stepped","call":3}`)
    == [`{"type":"restore","call":4,"run":"r","model":"a","tick":0}`]
  expect caller.say(`{"type":"restored","call":4}`)[0].contains(`"bad_reply","tick":0,`)
}

test "a tolerance must be from 0 to under 1" {
  line = `{"type":"register","system":"s","models":[{"name":"m","inputs":["x"],"outputs":["x"]}],`
    + `"connections":[{"from":"m.x","to":"m.x","tolerance":T}]}`
  var caller = Caller.with_no_system()
  expect caller.say(line.replace("T", "0.999"))[0].contains("registered")
  expect caller.say(line.replace("T", each("1", "-0.001", "NaN")))[0].contains("bad_request")
}

test "a max_change must be a finite number above 0" {
  line = `{"type":"register","system":"car","models":[{"name":"m","inputs":["x"],"outputs":["x"]}],`
    + `"connections":[{"from":"m.x","to":"m.x","max_change":M}]}`
  wrong = each("0", "-0.0", "-1", `"5"`, "null", "true", "1e999", "1e-999", "inf", `"Infinity"`)
  var caller = Caller.with_no_system()
  [refusal] = caller.say(line.replace("M", wrong)) else panic("expected one line")
  expect refusal.contains("bad_request") and refusal.contains(`"system":"car"`)
  expect caller.say(open_line("a"))[0].contains("unknown_system")
  expect caller.say(line.replace("M", each("5", "5e-324", "1.7e308")))[0].contains("registered")
}

test "a min_step must be a whole number from 1 to max_step" {
  line = open_line("b").replace("}", `,"min_step":M}`)
  var caller = with_stepping_run()
  [refusal] = caller.say(line.replace("M", each("0", "11", "-1", "1.5", `"5"`, "null")))
    else panic("expected one line")
  expect refusal.contains("bad_request") and refusal.contains(`"run":"b"`)
  expect caller.say(line.replace("M", each("1", "10")))[0] == `{"type":"opened","run":"b"}`
}

test "a report_every must be a whole number from 1 to 2^53 - 1" {
  line = open_line("b").replace("}", `,"report_every":N}`)
  wrong = each("0", "-1", "2.5", `"5"`, "null", "9007199254740992", "true", "inf")
  var caller = with_stepping_run()
  [refusal] = caller.say(line.replace("N", wrong)) else panic("expected one line")
  expect refusal.contains("bad_request") and refusal.contains(`"run":"b"`)
  expect caller.say(line.replace("N", each("1", "9007199254740991")))[0]
    == `{"type":"opened","run":"b"}`
}

test "max_rounds is from 1 to 1,000, and timeout_ms from 1 to an hour" {
  line = open_line("b").replace("}", ",N}")
  wrong = each(`"max_rounds":0`, `"max_rounds":1001`, `"timeout_ms":0`, `"timeout_ms":3600001`)
  var caller = with_stepping_run()
  [refusal] = caller.say(line.replace("N", wrong)) else panic("expected one line")
  expect refusal.contains("bad_request") and refusal.contains(`"run":"b"`)
  expect caller.say(line.replace("N", `"max_rounds":1000,"timeout_ms":3600000`))[0]
    == `{"type":"opened","run":"b"}`
}

// Returns the one line that answers a system of these models.
fn answer_to_register(models: [Text], connections: [Text] = []) -> Text {
  var caller = Caller.with_no_system()
  line = json.object()
    .put("type", "register")
    .put("system", "car")
    .raw_list("models", models)
    .raw_list("connections", connections)
  [answer] = caller.say(line.finish()) else panic("expected one line")
  answer
}

fn model_named(name: Str) -> Text { json.object().text("name", name).finish() }

test "a name may have 64 letters" {
  (letters, answer) = each((64, `"type":"registered"`), (65, `"code":"bad_request"`))
  expect answer_to_register([model_named("m".repeat(letters))]).contains(answer)
}

test "a system may have 256 models" {
  (models, answer) = each((256, `"type":"registered"`), (257, `"code":"bad_request"`))
  expect answer_to_register(List.filled_by(models, i => model_named("m{i}"))).contains(answer)
}

test "a system may have 4,096 inputs" {
  (count, answer) = each(
    (4096, `"type":"registered"`),
    (4097, `"code":"bad_system","message":"a system may have at most 4096 inputs"`),
  )
  inputs = List.filled_by(count, i => "x{i}")
  model = json.object().put("name", "m").put("inputs", inputs).raw("outputs", `["y"]`).finish()
  connections = inputs.map(input => `{"from":"m.y","to":"m.X"}`.replace("X", input))
  expect answer_to_register([model], connections).contains(answer)
}

test "runs that share a connection each have their own report_every" {
  var caller = feed(none)
  numbers = `"end":100,"max_step":10`
  heard = caller.run_together([("a", numbers + `,"report_every":50`), ("b", numbers)], climb)
  expect heard.about("a").ticks() == "0 50 100"
  expect heard.about("a").values("sum.q") == [0.0, 1500.0, 5500.0]
  expect heard.about("b").ticks() == "0 10 20 30 40 50 60 70 80 90 100"
  expect heard.about("b").values("sum.q") == List.filled_by(11, i => F64(50 * i * (i + 1)))
}

fn Caller.wait(edit self, duration: Duration) -> List<Text> {
  _ = tasks.sleep(duration)
  @session.expire_calls(Clock.monotonic())
  @take_lines()
}

test "a cancel doesn't wait past the timeout, and the late reply can't reach a new run" {
  var caller = with_stepping_run()
  _ = caller.say(`{"type":"cancel","run":"a"}`)
  expect caller.wait(9999ms) == []
  expect caller.wait(1ms)
    == [`{"type":"ended","run":"a","outcome":"canceled","tick":0,"unrestored":["tire"]}`]

  _ = caller.say(open_line("a"))
  _ = caller.say(`{"type":"saved","call":3,"outputs":{"x":0}}`)
  expect caller.say(`{"type":"stepped","call":2,"outputs":{"x":1}}`)[0].contains("unknown_call")
}

test "each run times out by its own limit, counted from each callback" {
  var caller = with_stepping_run()
  _ = caller.say(open_line("b").replace("}", `,"timeout_ms":3000}`))
  expect caller.wait(2s) == []
  _ = caller.say(`{"type":"saved","call":3,"outputs":{"x":0}}`)
  for (run, time_left) in [("b", 3s), ("a", 5s)] {
    expect caller.wait(time_left - 1ms) == []
    expect caller.session.next_check == Clock.monotonic() + 1ms
    [ended] = caller.wait(1ms) else panic("expected one line")
    expect ended.contains("\"run\":\"{run}\",\"outcome\":\"timed_out\"")
  }
}

test "the time that the server holds a callback back doesn't count against its model" {
  var caller = with_stepping_run()
  caller.session.handle(:stepped(protocol.Stepped { call: 2, outputs: Map.of_pairs([("x", 1.0)]) }))
  _ = tasks.sleep(9s)  // It's handling the lines that came after that one.
  expect caller.take_lines()[0].contains(`"save"`)
  expect caller.wait(2s) == []
}

// The run "a" has the models m and n, with no signals. Their first steps are calls 3 and 4.
fn with_stepping_pair() -> Caller {
  var caller = Caller(`{"name":"m"},{"name":"n"}`)
  for line in [open_line("a"), `{"type":"saved","call":1}`, `{"type":"saved","call":2}`] {
    _ = caller.say(line)
  }

  caller
}

test "a reply that names two calls is a wrong reply to the last" {
  var caller = with_stepping_pair()
  lines = caller.say(`{"type":"stepped","call":3,"call":4}`)
  expect lines[0].contains(`"code":"bad_request"`) and lines[0].ends_with(`"call":4}`)
  expect lines[1..]
    == [`{"type":"abandon","call":3}`, `{"type":"restore","call":5,"run":"a","model":"n","tick":0}`]
  expect caller.say(`{"type":"stepped","call":3}`)
    == [`{"type":"restore","call":6,"run":"a","model":"m","tick":0}`]
  expect caller.say(`{"type":"restored","call":5}`) == []
  [ended] = caller.say(`{"type":"restored","call":6}`) else panic("expected one line")
  expect ended.contains(`"outcome":"bad_reply","tick":0,"unrestored":[],"model":"n",`)
}

test "a run that has failed keeps that outcome through a cancel and a late wrong reply" {
  var caller = with_stepping_pair()
  expect caller.say(`{"type":"failed","call":3,"message":"flat"}`)
    == [`{"type":"abandon","call":4}`, `{"type":"restore","call":5,"run":"a","model":"m","tick":0}`]
  expect caller.say(`{"type":"cancel","run":"a"}`) == []
  expect caller.say(`{"type":"saved","call":4}`)
    == [`{"type":"restore","call":6,"run":"a","model":"n","tick":0}`]
  expect caller.say(`{"type":"restored","call":5}`) == []
  expect caller.say(`{"type":"restored","call":6}`) == [
    `{"type":"ended","run":"a","outcome":"model_failed","tick":0,"unrestored":[],`
      + `"model":"m","message":"flat"}`,
  ]
}

test "the outputs of a reply with an event partway through its step aren't checked" {
  var caller = with_stepping_pair()
  expect caller.say(`{"type":"stepped","call":3,"event":4,"outputs":{"z":1}}`)
    == [`{"type":"abandon","call":4}`, `{"type":"restore","call":5,"run":"a","model":"m","tick":0}`]
  expect caller.say(`{"type":"restored","call":5}`)
    == [`{"type":"step","call":6,"run":"a","model":"m","from":0,"to":4,"inputs":{}}`]
}

test "a malformed reply that's late gets an error, and doesn't stop its run" {
  var caller = with_stepping_pair()
  expect caller.say(`{"type":"rejected","call":3}`)[0] == `{"type":"abandon","call":4}`
  late = `{"type":"stepped","call":4,"outputs":{"x":NaN}}`
  [refusal, restore] = caller.say(late) else panic("expected two lines")
  expect refusal.contains("bad_request")
  expect restore == `{"type":"restore","call":6,"run":"a","model":"n","tick":0}`
  expect caller.say(late) == [refusal]
  expect caller.say(`{"type":"restored","call":6}`)
    == [`{"type":"step","call":7,"run":"a","model":"n","from":0,"to":5,"inputs":{}}`]
}

// Returns what has been sent, whose only errors must be a bad_request for each of these calls.
fn Caller.take_messages(edit self, refused_calls: [Int]) -> List<Message> {
  messages = @take_lines().map(line => json.decode<Message>(line))
  errors = messages.filter_map(message => if message is :error(error) { error } else { none })
  expect errors.size == refused_calls.size
  for i, error in errors {
    expect error.code is :bad_request and error.call == refused_calls[i]
  }

  messages
}

// Three runs of random systems share a session, and their replies arrive in a random order. Two may
// fail, fall silent or be canceled. The other has to finish without waiting for their timeouts.
test "runs keep the rules, whatever the order of their replies" (seed: u64) {
  var rng = random.new(seed), caller = Caller.with_no_system()
  var runs = List.filled_by(3, i => FakeRun("run{i}", i > 0, edit rng))
  for edit fake in runs {
    for request in fake.first_requests(edit rng) { caller.session.handle(request) }
  }

  var waits = 0
  loop {
    var refused_calls = List<Int>()
    for edit fake in runs { refused_calls.append(fake.take_refused_calls()) }

    for message in caller.take_messages(refused_calls) {
      for edit fake in runs { fake.hear(message) }
    }

    if runs.all(fake => fake.ended is not none) { break }
    called = List.filled_by(3, i => runs[i].called_models().map(model => (i, model))).join([])
    if rng.choice(called) is some((i, model)) {
      if runs[i].has_faults and rng.chance(0.01) {
        caller.session.handle(:cancel(RunName { run: runs[i].name }))
      } else if runs[i].answer(model, edit rng) is some(reply) {
        caller.session.handle(reply)
      }
    } else {
      waits += 1
      expect runs[0].ended is not none and waits <= 10
      _ = tasks.sleep(10s)
      caller.session.expire_calls(Clock.monotonic())
    }
  }

  expect runs[0].ended?.outcome == :finished
  expect caller.session.runs.is_empty() and caller.session.calls.is_empty()
}

// Each break loses the server's latest messages, which may include a moment.
test "a run carries on from its last moment after its connection breaks" (seed: u64) {
  var rng = random.new(seed)
  var fake = FakeRun("run", false, edit rng)
  for replies in [rng.below(10), rng.below(100), rng.below(100), 1_000_000] {
    var caller = Caller.with_no_system()
    fake.recover()
    for request in fake.first_requests(edit rng) { caller.session.handle(request) }

    for _ in 0..replies {
      for message in caller.take_messages(fake.take_refused_calls()) { fake.hear(message) }

      model = rng.choice(fake.called_models()) else break
      caller.session.handle(fake.answer(model, edit rng) else panic("it has no faults"))
    }
  }

  expect fake.ended?.outcome == :finished
}

test "a malformed command isn't taken for a reply" {
  var caller = with_stepping_run()
  expect caller.say(`{"type":"cancel","run":"not a name","call":2}`).size == 1
  expect caller.say(`{"type":"stepped","call":2,"outputs":{"x":1}}`)[0].contains(`"save"`)
}
