// What a connection keeps track of: its callbacks, systems, quotas and timeouts.
import json
import random
import tasks
import ./caller { Caller, open_line }
import ./fake_caller { FakeRun }
import ./systems { with_stepping_pair, with_stepping_run }

test "an open run keeps its system when that's replaced" {
  var caller = with_stepping_run()
  _ = caller.say(`{"type":"register","system":"car","models":[{"name":"wheel"}]}`)
  expect caller.say(`{"type":"stepped","call":2,"outputs":{"x":1}}`)[0].contains(`"tire"`)
}

// ## Which callback a reply answers

test "a cancel abandons the step, drops its reply and restores the model" {
  var caller = with_stepping_run()
  expect caller.say(`{"type":"cancel","run":"a"}`) == [`{"type":"abandon","call":2}`]
  expect caller.say(`{"type":"cancel","run":"a"}`) == []
  expect caller.say(`{"type":"stepped","call":2,"outputs":{"x":1}}`)
    == [`{"type":"restore","call":3,"run":"a","model":"tire","tick":0}`]
  expect caller.say(`{"type":"restored","call":3}`)
    == [`{"type":"ended","run":"a","outcome":"canceled","tick":0,"unrestored":[]}`]
  expect caller.say(`{"type":"cancel","run":"a"}`)[0].contains("unknown_run")
}

test "a repeated reply isn't taken for a later callback's" {
  var caller = with_stepping_run()
  _ = caller.say(`{"type":"stepped","call":2,"outputs":{"x":1}}`)
  expect caller.say(`{"type":"saved","call":1,"outputs":{"x":0}}`)
    == [`{"type":"error","code":"unknown_call","message":"that call isn't waiting","call":1}`]
}

test "a reply that names two calls is a wrong reply to the last" {
  var caller = with_stepping_pair()
  lines = caller.say(`{"type":"stepped","call":3,"call":4}`)
  expect lines[0].contains(`"code":"bad_request"`) and lines[0].ends_with(`"call":4}`)
  expect lines[1..]
    == [`{"type":"abandon","call":3}`, `{"type":"restore","call":5,"run":"a","model":"n","tick":0}`]
  expect caller.say(`{"type":"stepped","call":3}`)
    == [`{"type":"restore","call":6,"run":"a","model":"m","tick":0}`]
  expect caller.say(`{"type":"restored","call":5}`) == []
  [ended] = caller.say(`{"type":"restored","call":6}`) else panic("expected one line")
  expect ended.contains(`"outcome":"bad_reply","tick":0,"unrestored":[],"model":"n",`)
}

test "a malformed reply that's late gets an error, and doesn't stop its run" {
  var caller = with_stepping_pair()
  expect caller.say(`{"type":"rejected","call":3}`)[0] == `{"type":"abandon","call":4}`
  late = `{"type":"stepped","call":4,"outputs":{"x":NaN}}`
  [refusal, restore] = caller.say(late) else panic("expected two lines")
  expect refusal.contains("bad_request")
  expect restore == `{"type":"restore","call":6,"run":"a","model":"n","tick":0}`
  expect caller.say(late) == [refusal]
  expect caller.say(`{"type":"restored","call":6}`)
    == [`{"type":"step","call":7,"run":"a","model":"n","from":0,"to":5,"inputs":{}}`]
}

test "a malformed command isn't taken for a reply" {
  var caller = with_stepping_run()
  expect caller.say(`{"type":"cancel","run":"not a name","call":2}`).size == 1
  expect caller.say(`{"type":"stepped","call":2,"outputs":{"x":1}}`)[0].contains(`"save"`)
}

// ## Refused requests

test "a run that can't be opened is refused by name" {
  (line, code) = each(
    (open_line("a"), "run_exists"),
    (open_line("b").replace("car", "van"), "unknown_system"),
    (open_line("b").replace(`"end"`, `"start":11,"end"`), "bad_request"),
    (open_line("b").replace(`"max_step":10`, `"max_step":0`), "bad_request"),
    (open_line("b").replace(`"end":10`, `"end":1.5`), "bad_request"),
    (open_line("b").replace(`"end":10`, `"end":9007199254740992`), "bad_request"),
  )
  var caller = with_stepping_run()
  [refusal] = caller.say(line) else panic("expected one line")
  expect refusal.contains("\"code\":\"{code}\"") and refusal.contains(`"run":`)
}

test "an end that's written as a float must still be whole, and in range" {
  end = each("200.5", "-1.0", "1e300", "1e999", "9007199254740992.0")
  var caller = with_stepping_run()
  [refusal] =
    caller.say(open_line("b").replace(`"end":10`, `"end":` + end)) else panic("expected one line")
  expect refusal.contains("bad_request") and refusal.contains(`"run":"b"`)
  expect not caller.session.runs.has("b")
}

test "a tolerance must be from 0 to under 1" {
  line = `{"type":"register","system":"s","models":[{"name":"m","inputs":["x"],"outputs":["x"]}],`
    + `"connections":[{"from":"m.x","to":"m.x","tolerance":T}]}`
  var caller = Caller.with_no_system()
  expect caller.say(line.replace("T", "0.999"))[0].contains("registered")
  expect caller.say(line.replace("T", each("1", "-0.001", "NaN")))[0].contains("bad_request")
}

test "a max_change must be a finite number above 0" {
  line = `{"type":"register","system":"car","models":[{"name":"m","inputs":["x"],"outputs":["x"]}],`
    + `"connections":[{"from":"m.x","to":"m.x","max_change":M}]}`
  wrong = each("0", "-0.0", "-1", `"5"`, "null", "true", "1e999", "1e-999", "inf", `"Infinity"`)
  var caller = Caller.with_no_system()
  [refusal] = caller.say(line.replace("M", wrong)) else panic("expected one line")
  expect refusal.contains("bad_request") and refusal.contains(`"system":"car"`)
  expect caller.say(open_line("a"))[0].contains("unknown_system")
  expect caller.say(line.replace("M", each("5", "5e-324", "1.7e308")))[0].contains("registered")
}

test "a min_step must be a whole number from 1 to max_step" {
  line = open_line("b").replace("}", `,"min_step":M}`)
  var caller = with_stepping_run()
  [refusal] = caller.say(line.replace("M", each("0", "11", "-1", "1.5", `"5"`, "null")))
    else panic("expected one line")
  expect refusal.contains("bad_request") and refusal.contains(`"run":"b"`)
  expect caller.say(line.replace("M", each("1", "10")))[0] == `{"type":"opened","run":"b"}`
}

test "a report_every must be a whole number from 1 to 2^53 - 1" {
  line = open_line("b").replace("}", `,"report_every":N}`)
  wrong = each("0", "-1", "2.5", `"5"`, "null", "9007199254740992", "true", "inf")
  var caller = with_stepping_run()
  [refusal] = caller.say(line.replace("N", wrong)) else panic("expected one line")
  expect refusal.contains("bad_request") and refusal.contains(`"run":"b"`)
  expect caller.say(line.replace("N", each("1", "9007199254740991")))[0]
    == `{"type":"opened","run":"b"}`
}

test "max_rounds is from 1 to 1,000, and timeout_ms from 1 to an hour" {
  line = open_line("b").replace("}", ",N}")
  wrong = each(`"max_rounds":0`, `"max_rounds":1001`, `"timeout_ms":0`, `"timeout_ms":3600001`)
  var caller = with_stepping_run()
  [refusal] = caller.say(line.replace("N", wrong)) else panic("expected one line")
  expect refusal.contains("bad_request") and refusal.contains(`"run":"b"`)
  expect caller.say(line.replace("N", `"max_rounds":1000,"timeout_ms":3600000`))[0]
    == `{"type":"opened","run":"b"}`
}

// ## Quotas

test "a connection may have 64 open runs" {
  var caller = with_stepping_run()
  for i in 0..63 { expect caller.say(open_line("r{i}"))[0].contains("opened") }

  expect caller.say(open_line("b"))[0].contains("over_quota")
}

// Returns the one line that answers a system of these models.
fn answer_to_register(models: [Text], connections: [Text] = []) -> Text {
  var caller = Caller.with_no_system()
  line = json.object()
    .put("type", "register")
    .put("system", "car")
    .raw_list("models", models)
    .raw_list("connections", connections)
  [answer] = caller.say(line.finish()) else panic("expected one line")
  answer
}

fn model_named(name: Str) -> Text { json.object().text("name", name).finish() }

test "a name may have 64 letters" {
  (letters, answer) = each((64, `"type":"registered"`), (65, `"code":"bad_request"`))
  expect answer_to_register([model_named("m".repeat(letters))]).contains(answer)
}

test "a system may have 256 models" {
  (models, answer) = each((256, `"type":"registered"`), (257, `"code":"bad_request"`))
  expect answer_to_register(List.filled_by(models, i => model_named("m{i}"))).contains(answer)
}

test "a system may have 4,096 inputs" {
  (count, answer) = each(
    (4096, `"type":"registered"`),
    (4097, `"code":"bad_system","message":"a system may have at most 4096 inputs"`),
  )
  inputs = List.filled_by(count, i => "x{i}")
  model = json.object().put("name", "m").put("inputs", inputs).raw("outputs", `["y"]`).finish()
  connections = inputs.map(input => `{"from":"m.y","to":"m.X"}`.replace("X", input))
  expect answer_to_register([model], connections).contains(answer)
}

// ## Timeouts

fn Caller.wait(edit self, duration: Duration) -> List<Text> {
  _ = tasks.sleep(duration)
  @session.expire_calls(Clock.monotonic())
  @take_lines()
}

test "a cancel doesn't wait past the timeout, and the late reply can't reach a new run" {
  var caller = with_stepping_run()
  _ = caller.say(`{"type":"cancel","run":"a"}`)
  expect caller.wait(9999ms) == []
  expect caller.wait(1ms)
    == [`{"type":"ended","run":"a","outcome":"canceled","tick":0,"unrestored":["tire"]}`]

  _ = caller.say(open_line("a"))
  _ = caller.say(`{"type":"saved","call":3,"outputs":{"x":0}}`)
  expect caller.say(`{"type":"stepped","call":2,"outputs":{"x":1}}`)[0].contains("unknown_call")
}

test "each run times out by its own limit, counted from each callback" {
  var caller = with_stepping_run()
  _ = caller.say(open_line("b").replace("}", `,"timeout_ms":3000}`))
  expect caller.wait(2s) == []
  _ = caller.say(`{"type":"saved","call":3,"outputs":{"x":0}}`)
  for (run, time_left) in [("b", 3s), ("a", 5s)] {
    expect caller.wait(time_left - 1ms) == []
    expect caller.session.next_check == Clock.monotonic() + 1ms
    [ended] = caller.wait(1ms) else panic("expected one line")
    expect ended.contains("\"run\":\"{run}\",\"outcome\":\"timed_out\"")
  }
}

test "the time that the server holds a callback back doesn't count against its model" {
  var caller = with_stepping_run()
  caller.session.handle(:stepped(protocol.Stepped { call: 2, outputs: Map.of_pairs([("x", 1.0)]) }))
  _ = tasks.sleep(9s)  // It's handling the lines that came after that one.
  expect caller.take_lines()[0].contains(`"save"`)
  expect caller.wait(2s) == []
}

// ## Random runs

// Returns what has been sent, whose only errors must be a bad_request for each of these calls.
fn Caller.take_messages(edit self, refused_calls: [Int]) -> List<Message> {
  messages = @take_lines().map(line => json.decode<Message>(line))
  errors = messages.filter_map(message => if message is :error(error) { error } else { none })
  expect errors.size == refused_calls.size
  for i, error in errors {
    expect error.code is :bad_request and error.call == refused_calls[i]
  }

  messages
}

// Three runs of random systems share a session, and their replies arrive in a random order. Two may
// fail, fall silent or be canceled. The other has to finish without waiting for their timeouts.
test "runs keep the rules, whatever the order of their replies" (seed: u64) {
  var rng = random.new(seed), caller = Caller.with_no_system()
  var runs = List.filled_by(3, i => FakeRun("run{i}", i > 0, edit rng))
  for edit fake in runs {
    for request in fake.first_requests(edit rng) { caller.session.handle(request) }
  }

  var waits = 0
  loop {
    var refused_calls = List<Int>()
    for edit fake in runs { refused_calls.append(fake.take_refused_calls()) }

    for message in caller.take_messages(refused_calls) {
      for edit fake in runs { fake.hear(message) }
    }

    if runs.all(fake => fake.ended is not none) { break }
    called = List.filled_by(3, i => runs[i].called_models().map(model => (i, model))).join([])
    if rng.choice(called) is some((i, model)) {
      if runs[i].has_faults and rng.chance(0.01) {
        caller.session.handle(:cancel(RunName { run: runs[i].name }))
      } else if runs[i].answer(model, edit rng) is some(reply) {
        caller.session.handle(reply)
      }
    } else {
      waits += 1
      expect runs[0].ended is not none and waits <= 10
      _ = tasks.sleep(10s)
      caller.session.expire_calls(Clock.monotonic())
    }
  }

  expect runs[0].ended?.outcome == :finished
  expect caller.session.runs.is_empty() and caller.session.calls.is_empty()
}

// Each break loses the server's latest messages, which may include a moment.
test "a run carries on from its last moment after its connection breaks" (seed: u64) {
  var rng = random.new(seed)
  var fake = FakeRun("run", false, edit rng)
  for replies in [rng.below(10), rng.below(100), rng.below(100), 1_000_000] {
    var caller = Caller.with_no_system()
    fake.recover()
    for request in fake.first_requests(edit rng) { caller.session.handle(request) }

    for _ in 0..replies {
      for message in caller.take_messages(fake.take_refused_calls()) { fake.hear(message) }

      model = rng.choice(fake.called_models()) else break
      caller.session.handle(fake.answer(model, edit rng) else panic("it has no faults"))
    }
  }

  expect fake.ended?.outcome == :finished
}
