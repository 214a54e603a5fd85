// Feedback loops as their caller sees them: agreeing, repeating, and diverging until they overflow.
import ./caller { Caller, Heard, open_line }
import ./systems { drag, loop_of_a_and_b, step_drag }

// A model feeds itself twice: x within a half, and y exactly. Its first step is call 2.
fn with_tolerances() -> Caller {
  var caller = Caller(
    `{"name":"m","inputs":["x","y"],"outputs":["y","x"]}`,
    `{"from":"m.y","to":"m.y","tolerance":0},{"from":"m.x","to":"m.x","tolerance":0.5}`,
  )
  _ = caller.say(open_line("a"))
  _ = caller.say(`{"type":"saved","call":1,"outputs":{"x":4,"y":1}}`)
  caller
}

test "a loop's step is saved only if each connection is within its own tolerance" {
  (outputs, next) = each(
    (`{"x":4,"y":1}`, "save"),
    (`{"x":8,"y":1}`, "save"),
    (`{"x":2,"y":1}`, "save"),
    (`{"x":8.001,"y":1}`, "restore"),
    (`{"x":1.999,"y":1}`, "restore"),
    (`{"x":4,"y":1.0000000000000002}`, "restore"),
    (`{"x":-1.7e308,"y":1}`, "restore"),
  )
  var caller = with_tolerances()
  [callback] = caller.say(`{"type":"stepped","call":2,"outputs":` + outputs + "}")
    else panic("expected one line")
  expect callback.contains("\"type\":\"{next}\"")
}

test "a loop repeats with its new values, and publishes what was produced and not the guess" {
  var caller = with_tolerances()
  _ = caller.say(`{"type":"stepped","call":2,"outputs":{"x":9,"y":3}}`)
  expect caller.say(`{"type":"restored","call":3}`)[0].contains(`"inputs":{"x":9,"y":3}`)
  _ = caller.say(`{"type":"stepped","call":4,"outputs":{"x":12,"y":3}}`)
  expect caller.say(`{"type":"saved","call":5}`)[0]
    == `{"type":"moment","run":"a","tick":10,"values":{"m":{"y":3,"x":12}},"events":[]}`
}

test "a loop's step is halved after the run's max_rounds" {
  (max_rounds, to) = each((1, 5), (2, 10))
  var caller = with_tolerances()
  _ = caller.say(open_line("b").replace("}", ",\"max_rounds\":{max_rounds}\}"))
  _ = caller.say(`{"type":"saved","call":3,"outputs":{"x":4,"y":1}}`)
  _ = caller.say(`{"type":"stepped","call":4,"outputs":{"x":4,"y":2}}`)
  expect caller.say(`{"type":"restored","call":5}`)[0].contains("\"to\":{to},")
}

// ## Wild guesses

test "a loop whose rounds blow up is tried with a shorter step" {
  var caller = with_tolerances()
  _ = caller.say(`{"type":"stepped","call":2,"outputs":{"x":-1e200,"y":1}}`)
  _ = caller.say(`{"type":"restored","call":3}`)
  [refusal, _] = caller.say(`{"type":"stepped","call":4,"outputs":{"x":Infinity,"y":1}}`)
    else panic("expected an error and a restore")
  expect refusal.contains("bad_request")
  expect caller.say(`{"type":"restored","call":5}`)
    == [`{"type":"step","call":6,"run":"a","model":"m","from":0,"to":5,"inputs":{"x":4,"y":1}}`]
}

test "a loop that blows up even on one tick ends with no_agreement" {
  var caller = with_tolerances()
  _ = caller.say(open_line("b").replace(`"max_step":10`, `"max_step":1`))
  _ = caller.say(`{"type":"saved","call":3,"outputs":{"x":4,"y":1}}`)
  _ = caller.say(`{"type":"stepped","call":4,"outputs":{"x":1e200,"y":1}}`)
  _ = caller.say(`{"type":"restored","call":5}`)
  _ = caller.say(`{"type":"stepped","call":6,"outputs":{"x":NaN,"y":1}}`)
  expect caller.say(`{"type":"restored","call":7}`)[0].contains(`"outcome":"no_agreement"`)
}

// A ring of models holds a speed, and its first model slows that by a drag of speed^power.
data Ring { models: RingSize, power: Power, max_step: LongStep, max_rounds: ManyRounds }

type RingSize = Int where 1 <= it <= 3
type Power = Int where 1 <= it <= 3
type LongStep = Int where 1 <= it <= 500
type ManyRounds = Int where 10 <= it <= 1000

// One tick takes off about 2%, so a step of one tick agrees in a few rounds.
fn Ring.speed_after(self, ticks: Int, given: F64) -> F64 {
  1.0 - 0.02 * F64(ticks) * given * given.abs().powi(@power - 1)
}

fn Ring.caller(self) -> Caller {
  names = List.filled_by(@models, i => "m{i}")
  models = names.map(name => `{"name":"N","inputs":["v"],"outputs":["v"]}`.replace("N", name))
  connections = List.filled_by(@models, i => {
    `{"from":"A.v","to":"B.v"}`.replace("A", names[i]).replace("B", names[(i + 1) % @models])
  })

  Caller(models.join(","), connections.join(","), initial: names.map(name => (name, 1.0)))
}

test "a loop that agrees on a short step advances, however it diverges on a long one" (ring: Ring) {
  overflow = each("Infinity", "null")  // As Python and JavaScript write it.
  var caller = ring.caller()
  heard = caller.run(
    "\"end\":500,\"max_step\":{ring.max_step},\"max_rounds\":{ring.max_rounds}",
    (step, _) => {
      given = step.inputs["v"]
      speed = if step.model == "m0" { ring.speed_after(step.to, given) } else { given }
      if speed.is_finite() { return :to(speed) }
      :reply(`{"type":"stepped","call":C,"outputs":{"v":V}}`.replace("V", overflow))
    },
    cancels_at: message => message is :step(step) and step.from > 0,
  )

  speed = heard.values("m0.v")[1]
  expect (speed - ring.speed_after(heard.moments()[1].tick, speed)).abs() < 0.00001
}

// Runs Drag, whose models send `overflow_reply` when their output overflows. FROM and PAST in it
// are the ticks on either side of those at which the step could have an event.
fn run_drag(overflow_reply: Str) -> Heard {
  var caller = drag()
  caller.run(`"end":200,"max_step":100`, (step, before) => {
    after = step_drag(step, before, mass: 1000.0)
    if after.is_finite() { return :to(after) }
    :reply(overflow_reply.replace("FROM", "{step.from}").replace("PAST", "{step.to + 1}"))
  })
}

const infinite_drag = `{"type":"stepped","call":C,"outputs":{"f":-Infinity}}`

// Each overflow got an error, and the run went just as it does when they're written as -Infinity.
fn expect_refused_like_infinity(heard: Heard) {
  usual = run_drag(infinite_drag)
  expect heard.refused_calls() == heard.scripted_calls and heard.errors() > 0
  expect heard.moments() == usual.moments() and heard.scripted_calls == usual.scripted_calls
  expect heard.refused_calls() == usual.refused_calls()
}

test "a drag that overflows to C's -inf is tried with shorter steps, and reaches the end" {
  heard = run_drag(infinite_drag.replace("Infinity", "inf"))
  expect heard.ticks() == "0 6 12 24 36 48 60 72 96 120 144 168 192 200"
  expect_refused_like_infinity(heard)
}

test "a drag that fails on a wild guess is tried with shorter steps, and reaches the end" {
  heard = run_drag(`{"type":"failed","call":C,"message":"OverflowError"}`)
  expect heard.moments() == run_drag(infinite_drag).moments()
  expect heard.errors() == 0 and not heard.scripted_calls.is_empty()
}

test "any wrong reply to a wild guess is refused, and the drag is tried with shorter steps" {
  reply = each(
    `{"type":"stepped","call":C,"outputs":{}}`,
    `{"type":"stepped","call":C,"outputs":{"f":0,"heat":0}}`,
    `{"type":"stepped","call":C,"outputs":{"f":0},"event":FROM}`,
    `{"type":"stepped","call":C,"outputs":{"f":0},"event":PAST}`,
    `{"type":"saved","call":C}`,
    `{"type":"restored","call":C}`,
  )
  expect_refused_like_infinity(run_drag(reply))
}

// A loop of a (y = u + 1) and b (u = y), in one step of `ticks`. The first step of a is call 3.
fn with_endless_loop(ticks: Int) -> Caller {
  var caller = loop_of_a_and_b(none)
  _ = caller.say(open_line("r").replace("10", "{ticks}"))
  _ = caller.say(`{"type":"saved","call":1,"outputs":{"y":0}}`)
  _ = caller.say(`{"type":"saved","call":2,"outputs":{"u":0}}`)
  caller
}

const ended_by_a = `{"type":"ended","run":"r","outcome":"model_failed","tick":0,"unrestored":[],`
  + `"model":"a","message":"boom"}`

// That loop on one tick, where the second step of a is call 7.
fn with_repeated_tick() -> Caller {
  var caller = with_endless_loop(1)
  _ = caller.say(`{"type":"stepped","call":3,"outputs":{"y":1}}`)
  _ = caller.say(`{"type":"stepped","call":4,"outputs":{"u":1}}`)
  _ = caller.say(`{"type":"restored","call":6}`)
  expect caller.say(`{"type":"restored","call":5}`)
    == [`{"type":"step","call":7,"run":"r","model":"a","from":0,"to":1,"inputs":{"u":1}}`]
  caller
}

test "a failure in a repeated round of one tick is the model's own" {
  var caller = with_repeated_tick()
  expect caller.say(`{"type":"failed","call":7,"message":"boom"}`)
    == [`{"type":"restore","call":8,"run":"r","model":"a","tick":0}`]
  expect caller.say(`{"type":"restored","call":8}`) == [ended_by_a]
}

test "a failure in a loop's first round stops the run, and no shorter step is tried" {
  var caller = with_endless_loop(8)
  expect caller.say(`{"type":"failed","call":3,"message":"boom"}`)
    == [`{"type":"restore","call":4,"run":"r","model":"a","tick":0}`]
  expect caller.say(`{"type":"restored","call":4}`) == [ended_by_a]
}

test "a wrong reply in a repeated round of one tick is refused, and ends the run as no_agreement" {
  var caller = with_repeated_tick()
  expect caller.say(`{"type":"stepped","call":7}`) == [
    `{"type":"error","code":"bad_request",`
      + `"message":"the reply must have exactly the outputs that the model declared","call":7}`,
    `{"type":"restore","call":8,"run":"r","model":"a","tick":0}`,
  ]
  expect caller.say(`{"type":"restored","call":8}`)[0].contains(`"no_agreement","tick":0,`)
}

test "a wrong reply in a loop's first round stops the run, and no shorter step is tried" {
  var caller = with_endless_loop(8)
  expect caller.say(`{"type":"stepped","call":3}`)
    == [`{"type":"restore","call":4,"run":"r","model":"a","tick":0}`]
  expect caller.say(`{"type":"restored","call":4}`)[0].contains(`"bad_reply","tick":0,`)
}
