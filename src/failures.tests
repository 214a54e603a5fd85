// Runs in which a model fails or gives a wrong reply. Those in a loop's repeated round are in
// loops.tests.
import ./caller { Caller, Move, open_line }
import ./protocol { LimitCost, Outcome, Step }
import ./systems {
  climb, feed, loop_of_a_and_b, step_feed, sum_cost, with_stepping_pair, with_stepping_run,
}

test "a bad reply ends only its own run" {
  outputs = each(
    `{}`,
    `{"y":1}`,
    `{"x":1,"y":1}`,
    `{"x":"NaN"}`,
    `{"x":1e999}`,
    `{"x":null}`,
    `{"x":NaN}`,
    `{"x":-Infinity}`,
    `{"x":1,"x":2}`,
    "7",
  )
  var caller = with_stepping_run()
  _ = caller.say(open_line("b"))
  expect caller.say(`{"type":"stepped","call":2,"outputs":` + outputs + "}").last()
    == `{"type":"restore","call":4,"run":"a","model":"tire","tick":0}`
  expect caller.say(`{"type":"restored","call":4}`)[0].contains(`"outcome":"bad_reply"`)
  expect caller.say(`{"type":"saved","call":3,"outputs":{"x":0}}`)[0].contains(`"moment"`)
}

test "a model's failure is passed on" {
  var caller = with_stepping_run()
  _ = caller.say(`{"type":"failed","call":2,"message":"flat"}`)
  expect caller.say(`{"type":"restored","call":3}`) == [
    `{"type":"ended","run":"a","outcome":"model_failed","tick":0,"unrestored":[],`
      + `"model":"tire","message":"flat"}`,
  ]
}

test "only the first 1,000 bytes of a failure are passed on" {
  var caller = with_stepping_run()
  _ = caller.say(`{"type":"failed","call":2,"message":"M"}`.replace("M", "x".repeat(1001)))
  expect caller.say(`{"type":"restored","call":3}`)[0].contains("\"{"x".repeat(1000)}\"")
}

test "a failure's 1,000 bytes are counted after U+FFFD has stood in for what isn't UTF-8" {
  var caller = with_stepping_run()
  _ = caller.say(concat([`{"type":"failed","call":2,"message":"`, [u8(0xFC); 500], `"}`]))
  expect caller.say(`{"type":"restored","call":3}`)[0].contains("\"{"\u{FFFD}".repeat(333)}\"")
}

test "a run that has failed keeps that outcome through a cancel and a late wrong reply" {
  var caller = with_stepping_pair()
  expect caller.say(`{"type":"failed","call":3,"message":"flat"}`)
    == [`{"type":"abandon","call":4}`, `{"type":"restore","call":5,"run":"a","model":"m","tick":0}`]
  expect caller.say(`{"type":"cancel","run":"a"}`) == []
  expect caller.say(`{"type":"saved","call":4}`)
    == [`{"type":"restore","call":6,"run":"a","model":"n","tick":0}`]
  expect caller.say(`{"type":"restored","call":5}`) == []
  expect caller.say(`{"type":"restored","call":6}`) == [
    `{"type":"ended","run":"a","outcome":"model_failed","tick":0,"unrestored":[],`
      + `"model":"m","message":"flat"}`,
  ]
}

// ## After a jump that a limit forbids

const failure = `{"type":"failed","call":C,"message":"x jumped"}`
const not_a_number = `{"type":"stepped","call":C,"outputs":{"q":NaN}}`
const no_outputs = `{"type":"stepped","call":C}`

// Feed, where `sum` gives this reply if its x is more than 20 above `from`.
fn step_fragile(step: Step, q: F64, reply: Str) -> Move {
  is_jump = step.model == "sum" and step.inputs["x"] > F64(step.from + 20)
  if is_jump { :reply(reply) } else { climb(step, q) }
}

test "a model that breaks down on a jump over its limit is given a shorter step" {
  (reply, errors) = each((failure, 0), (not_a_number, 3), (no_outputs, 3))
  var caller = feed(10.0)
  heard = caller.run(`"end":200,"max_step":100`, (step, q) => step_fragile(step, q, reply))
  expect heard.tries("src")[..6] == [100, 50, 25, 12, 6, 12]
  expect heard.moments().size == 35 and heard.values("sum.q").last() == 20596.0
  expect heard.costs() == sum_cost(retries: 4, over: 0)
  expect heard.errors() == errors
}

test "a failure on a step of min_step stops the run" {
  var caller = feed(10.0)
  numbers = `"end":200,"max_step":100,"min_step":30`
  heard = caller.run(numbers, (step, q) => step_fragile(step, q, failure), ends_as: :model_failed)
  expect heard.tries("src") == [100, 50, 30]
  expect heard.lines.last()
    == `{"type":"ended","run":"r","outcome":"model_failed","tick":0,"unrestored":[],`
      + `"model":"sum","message":"x jumped","limits":[{"to":"sum.x","retries":2,"over":0}]}`
}

test "a wrong reply on a step of min_step stops the run, and is the only one that gets no error" {
  var caller = feed(10.0)
  numbers = `"end":200,"max_step":100,"min_step":30`
  heard = caller.run(numbers, (step, q) => step_fragile(step, q, no_outputs), ends_as: :bad_reply)
  expect heard.tries("src") == [100, 50, 30]
  expect heard.refused_calls() == heard.steps("sum")[..2].map(step => step.call)
  expect heard.ended().tick == 0 and heard.ended().model == "sum"
  expect heard.costs() == sum_cost(retries: 2, over: 0)
}

test "a jump that no step can spare a model stops the run at its last moment" {
  var caller = feed(10.0)
  numbers = `"end":200,"max_step":100,"report_every":100`
  heard = caller.run(numbers, ends_as: :model_failed, (step, q) => {
    if step.model == "sum" and step.inputs["x"] != 0.0 { return :reply(failure) }
    step_feed(step, q, if step.to < 130 { :to(0.0) } else { :event(100.0, 130) })
  })

  expect heard.tries("src") == [100, 200, 130, 115, 130, 122, 129, 143, 130]
  expect heard.ticks() == "0 100" and heard.errors() == 0
  expect heard.messages.last_items(3)
      .count(message => { message is :restore(restore) and restore.tick == 100 })
    == 2

  expect heard.ended().tick == 100 and heard.ended().message == "x jumped"
  expect heard.costs() == sum_cost(retries: 2, over: 0)
}

test "a failure stops the run if its input has no limit, or moved by no more than that" {
  var caller = feed(each(none, 100.0))
  numbers = `"end":200,"max_step":100,"min_step":30`
  heard = caller.run(numbers, (step, q) => step_fragile(step, q, failure), ends_as: :model_failed)
  expect heard.tries("src") == [100]
  expect not heard.lines.any(line => line.contains("limits"))
}

test "only the failed model's own inputs count" {
  (own_limit, outcome, tries) = each(("3", Outcome.finished, 3), ("4", Outcome.model_failed, 1))
  var caller = Caller(
    `{"name":"src","outputs":["x"]},{"name":"a","inputs":["x"]},{"name":"b","inputs":["w","x"]}`,
    `{"from":"src.x","to":"a.x","max_change":2},{"from":"src.x","to":"b.w","max_change":9},`
      + `{"from":"src.x","to":"b.x","max_change":M}`.replace("M", own_limit),
  )
  heard = caller.run(`"end":4,"max_step":4`, ends_as: outcome, (step, _) => {
    if step.model == "b" and step.to - step.from == 4 { :reply(failure) } else { :to(F64(step.to)) }
  })

  expect heard.tries("src").size == tries
  expect heard.costs()
    == if outcome is :finished { [LimitCost { to: "b.x", retries: 1, over: 0 }] } else { [] }
}

test "a failure in a loop counts a retry in its first round, and none in a repeated one" {
  // b is given a y of 8 in the first round, and of 12 in the second.
  (fatal, to, retries) = each((8.0, 6, 1), (12.0, 4, 0))
  var caller = loop_of_a_and_b(7.0)
  heard = caller.run(
    `"end":8,"max_step":8,"min_step":6`,
    (step, _) => {
      if step.model == "a" { return :to(F64(step.to) + step.inputs["u"] / 2.0) }
      if step.inputs["y"] == fatal { :reply(failure) } else { :to(step.inputs["y"]) }
    },
    cancels_at: message => message is :step(step) and step.to < 8,
  )

  expect heard.tries("a").last().map(tick => Int(tick)) == to
  expect heard.costs() == if retries > 0 { [LimitCost { to: "b.y", retries, over: 0 }] } else { [] }
}
