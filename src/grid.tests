// Runs that have a report_every, as their caller sees them.
import ./systems { climb, feed, ramp, reported_jump, silent_jump, sum_cost }

test "the steps between two grid ticks are made and saved, and have no moment" {
  var caller = feed(none)
  heard = caller.run(`"end":100,"max_step":10,"report_every":50`, climb)
  expect heard.tries("src") == [10, 20, 30, 40, 50, 60, 70, 80, 90, 100]
  expect heard.messages.count(message => message is :save(save) and not save.initial) == 20
  expect heard.ticks() == "0 50 100"
  expect heard.values("sum.q") == [0.0, 1500.0, 5500.0]
  expect heard.lines.has(
    `{"type":"moment","run":"r","tick":50,"values":{"src":{"x":50},"sum":{"q":1500}},"events":[]}`
  )
}

test "a step is cut short at a grid tick, and the next is full again" {
  var caller = feed(none)
  heard = caller.run(`"end":60,"max_step":10,"report_every":25`, climb)
  expect heard.tries("src") == [10, 20, 25, 35, 45, 50, 60]
  expect heard.ticks() == "0 25 50 60"
  expect heard.values("sum.q") == [0.0, 425.0, 1475.0, 2075.0]
}

test "a max_step that's longer than report_every steps from grid tick to grid tick" {
  var caller = feed(none)
  heard = caller.run(`"end":60,"max_step":100,"report_every":25`, climb)
  expect heard.tries("src") == [25, 50, 60]
  expect heard.ticks() == "0 25 50 60"
  expect heard.values("sum.q").last() == 2475.0
}

test "the grid is counted from tick 0, whatever the start is" {
  var caller = feed(none)
  heard = caller.run(`"start":30,"end":110,"max_step":40,"report_every":50`, climb)
  expect heard.tries("src") == [50, 90, 100, 110]
  expect heard.ticks() == "30 50 100 110"
  expect heard.values("sum.q").last() == 6700.0
}

test "a run with no grid tick in it only sends its start and its end" {
  var caller = feed(none)
  numbers = `"start":30,"end":110,"max_step":40,"report_every":` + each("1000", "9007199254740991")
  heard = caller.run(numbers, climb)
  expect heard.tries("src") == [70, 110]
  expect heard.ticks() == "30 110"
  expect heard.values("sum.q").last() == 7200.0
}

test "a run of no length has one moment, on the grid or off it" {
  tick = each("50", "51")
  var caller = feed(none)
  heard = caller.run(`"start":T,"end":T,"max_step":10,"report_every":50`.replace("T", tick), climb)
  expect heard.ticks() == tick
}

test "a step with an event has a moment, and only one if that's on the grid" {
  (report_every, ticks, position) = each(("100", "0 100 130 200", 2), ("130", "0 130 200", 1))
  var caller = feed(none)
  heard = caller.run(`"end":200,"max_step":50,"report_every":` + report_every, reported_jump)
  expect heard.ticks() == ticks
  for i, moment in heard.moments() {
    expect moment.events == if i == position { ["src"] } else { [] }
  }

  expect heard.values("sum.q").last() == 100.0
}

test "a step that's over has a moment, and retries are counted in every step" {
  var caller = feed(0.5)
  heard = caller.run(`"end":200,"max_step":100,"report_every":100`, silent_jump)
  expect heard.ticks() == "0 100 130! 200"
  expect heard.values("sum.q").last() == 71.0
  expect heard.costs() == sum_cost(retries: 6, over: 1)
}

test "the step to the tick before an event has no moment" {
  var caller = feed(0.5)
  heard = caller.run(`"end":200,"max_step":100,"report_every":100`, reported_jump)
  expect heard.tries("src") == [100, 200, 130, 129, 200, 130, 200]
  expect heard.ticks() == "0 100 130! 200"
}

test "a limit applies to each step, and not to the change between two moments" {
  var caller = feed(10.0)
  heard = caller.run(`"end":200,"max_step":40,"report_every":100`, ramp)
  expect heard.tries("src") == [40, 20, 10, 20, 30, 40, 50, 70, 100, 140, 180, 200]
  expect heard.ticks() == "0 100 200"
  expect heard.values("sum.q") == [0.0, 3400.0, 7400.0]
  expect heard.costs() == sum_cost(retries: 2, over: 0)
}

test "the step size doubles after a step that a grid tick cut short" {
  var caller = feed(none)
  heard = caller.run(`"end":21,"max_step":16,"report_every":11`, (step, q) => {
    if step.from == 0 and step.to > 2 { :reject } else { climb(step, q) }
  })

  // The step from 8 had a size of 8, so the one from 11 has a size of 16.
  expect heard.tries("src") == [11, 5, 2, 4, 8, 11, 21]
}

test "a grid tick cuts a step to below min_step" {
  var caller = feed(none)
  heard = caller.run(`"end":3,"max_step":10,"min_step":5,"report_every":1`, climb)
  expect heard.ticks() == "0 1 2 3"
  expect heard.values("sum.q").last() == 6.0
}

test "the next grid tick may be past the last tick that there is" {
  var caller = feed(none)
  heard = caller.run(
    `"start":9007199254740988,"end":9007199254740991,"max_step":9007199254740991,`
      + `"report_every":9007199254740989`,
    climb,
  )
  expect heard.ticks() == "9007199254740988 9007199254740989 9007199254740991"
}

// `run` checks that every model ends at the last moment.
test "a cancel between two moments goes back to the last one, and keeps the retries" {
  var caller = feed(10.0)
  heard = caller.run(`"end":200,"max_step":40,"report_every":100`, ramp, message => {
    message is :step(step) and step.to == 70
  })

  expect heard.ticks() == "0"
  expect heard.costs() == sum_cost(retries: 2, over: 0)
}

test "an event's moment is as far back as a cancel goes" {
  var caller = feed(none)
  heard = caller.run(`"end":200,"max_step":20,"report_every":100`, reported_jump, message => {
    message is :save(save) and save.tick == 170
  })

  expect heard.ticks() == "0 100 130"
}

test "runs that share a connection each have their own report_every" {
  var caller = feed(none)
  numbers = `"end":100,"max_step":10`
  heard = caller.run_together([("a", numbers + `,"report_every":50`), ("b", numbers)], climb)
  expect heard.about("a").ticks() == "0 50 100"
  expect heard.about("a").values("sum.q") == [0.0, 1500.0, 5500.0]
  expect heard.about("b").ticks() == "0 10 20 30 40 50 60 70 80 90 100"
  expect heard.about("b").values("sum.q") == List.filled_by(11, i => F64(50 * i * (i + 1)))
}
