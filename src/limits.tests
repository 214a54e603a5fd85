// Runs of small systems whose connections have a max_change, as their caller sees them.
import ./caller { Caller }
import ./systems {
  climb, feed, loop_of_a_and_b, ramp, reported_jump, silent_jump, step_feed, sum_cost,
}

test "steps stay short while a signal moves fast, and grow once it has settled" {
  var caller = feed(10.0)
  heard = caller.run(`"end":200,"max_step":40`, ramp)
  expect heard.ticks() == "0 10 20 30 40 50 70 110 150 190 200"
  expect heard.costs() == sum_cost(retries: 2, over: 0)
}

test "a canceled run says what its limits cost, and each run has its own counts" {
  var caller = feed(10.0)
  _ = caller.run(`"end":200,"max_step":40`, ramp)
  heard = caller.run(`"end":200,"max_step":40`, ramp, message => {
    message is :step(step) and step.to == 20
  })

  expect heard.messages.all(message => message is not :save(save) or save.initial)
  expect heard.ended().tick == 0
  expect heard.costs() == sum_cost(retries: 1, over: 0)
}

test "a step that's canceled while it's being saved doesn't count as over" {
  var caller = feed(1.0)
  heard = caller.run(`"end":20,"max_step":6,"min_step":6`, climb, message => {
    message is :save(save) and save.tick == 12
  })

  expect heard.ticks() == "0 6!"
  expect heard.costs() == sum_cost(retries: 0, over: 1)
}

test "a step grows after a change of exactly half the limit, and not after more" {
  (max_change, ticks) = each((8.0, "0 4 8 16 24"), (7.999, "0 4 8 12 16 20 24"))
  var caller = feed(max_change)
  heard = caller.run(`"end":24,"max_step":8`, (step, q) => {
    if step.from == 0 and step.to > 4 { :reject } else { climb(step, q) }
  })

  expect heard.ticks() == ticks
}

test "a step that's over is halved to no less than min_step, and then published" {
  var caller = feed(1.0)
  heard = caller.run(`"end":20,"max_step":16,"min_step":6`, climb)
  expect heard.ticks() == "0 6! 12! 18! 20!"
  expect heard.costs() == sum_cost(retries: 2, over: 4)
}

test "a step that rejections took below min_step grows back, though it's over" {
  var caller = feed(1.0)
  heard = caller.run(`"end":20,"max_step":16,"min_step":6`, (step, q) => {
    if step.model == "src" and step.from == 0 and step.to > 1 { :reject } else { climb(step, q) }
  })

  expect heard.ticks() == "0 1 2 4! 8! 14! 20!"
  expect heard.costs() == sum_cost(retries: 1, over: 4)
}

test "a change that's too large for a float is over the largest limit" {
  var caller = Caller(
    `{"name":"src","outputs":["x"]},{"name":"sum","inputs":["x"]}`,
    `{"from":"src.x","to":"sum.x","max_change":1.7976931348623157e308}`,
  )
  heard = caller.run(`"end":2,"max_step":1`, (step, _) => {
    :to(if step.to == 1 { F64.max_value() } else { -F64.max_value() })
  })

  expect heard.ticks() == "0 1 2!"
}

// ## Jumps

test "a jump with no event is found by halving" {
  var caller = feed(0.5)
  heard = caller.run(`"end":200,"max_step":100`, silent_jump)
  expect heard.ticks() == "0 100 125 128 129 130! 131 133 137 145 161 193 200"
  expect heard.costs() == sum_cost(retries: 6, over: 1)
  expect heard.values("sum.q").last() == 71.0
}

test "a jump at an event gets a tick of its own, whatever min_step is" {
  var caller = feed(0.5)
  heard = caller.run(`"end":200,"max_step":100` + each("", `,"min_step":50`), reported_jump)
  expect heard.ticks() == "0 100 129 130! 200"
  expect heard.moments().map(moment => moment.events) == [[], [], [], ["src"], []]
  expect heard.costs() == sum_cost(retries: 1, over: 1)
  expect heard.values("sum.q").last() == 71.0
}

test "with no limit, a jump is felt from the start of its step" {
  var caller = feed(none)
  heard = caller.run(`"end":200,"max_step":100` + each("", `,"min_step":50`), reported_jump)
  expect heard.ticks() == "0 100 130 200"
  expect heard.values("sum.q").last() == 100.0
  expect not heard.lines.any(line => line.contains("over") or line.contains("limits"))
}

test "the event may be any model's, and not just the source's" {
  var caller = feed(0.5)
  heard = caller.run(`"end":200,"max_step":100`, (step, q) => {
    move = silent_jump(step, q)
    if step.model == "sum" and step.from < 130 <= step.to and move is :to(sum) {
      :event(sum, 130)
    } else {
      move
    }
  })

  expect heard.ticks() == "0 100 129 130! 200"
}

test "a step only goes back to the tick before an event once for each accepted step" {
  var caller = feed(30.0)
  heard = caller.run(`"end":100,"max_step":100`, (step, q) => {
    step_feed(step, q, :event(F64(step.to), step.to))
  })

  expect heard.tries("src")[..4] == [100, 99, 49, 24]
  expect heard.ticks() == "0 24 48 72 96 100"
  expect heard.costs() == sum_cost(retries: 3, over: 0)
}

// ## Other systems

test "a loop is judged on the values that it agrees on, and not on its first round" {
  var caller = loop_of_a_and_b(9.0)
  heard = caller.run(`"end":20,"max_step":10`, (step, _) => {
    :to(if step.model == "a" { F64(step.to) - step.inputs["u"] / 4.0 } else { step.inputs["y"] })
  })

  expect heard.ticks() == "0 10 20"
  expect not heard.lines.any(line => line.contains("over") or line.contains("limits"))
}

test "connections that are over are named in the order that they were listed" {
  var caller = Caller(
    `{"name":"src","outputs":["x"]},{"name":"a","inputs":["x"]},{"name":"b","inputs":["x"]},`
      + `{"name":"c","inputs":["x"]}`,
    `{"from":"src.x","to":"b.x","max_change":0.5},{"from":"src.x","to":"c.x","max_change":1},`
      + `{"from":"src.x","to":"a.x","max_change":0.25}`,
  )
  heard = caller.run(`"end":1,"max_step":1`, (_, _) => :to(-1.0))
  expect heard.lines[heard.lines.size - 2].ends_with(`"events":[],"over":["b.x","a.x"]}`)
  expect heard.lines.last()
    == `{"type":"ended","run":"r","outcome":"finished","tick":1,"unrestored":[],`
      + `"limits":[{"to":"b.x","retries":0,"over":1},{"to":"a.x","retries":0,"over":1}]}`
}
