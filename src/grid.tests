// Runs that have a report_every, as their caller sees them.
import ./feed { climb, feed, ramp, sum_cost }

test "a step is cut short at a grid tick, and the next is full again" {
  var caller = feed(none)
  heard = caller.run(`"end":60,"max_step":10,"report_every":25`, climb)
  expect heard.tries("src") == [10, 20, 25, 35, 45, 50, 60]
  expect heard.last_sum() == 2075.0
}

test "a max_step that's longer than report_every steps from grid tick to grid tick" {
  var caller = feed(none)
  heard = caller.run(`"end":60,"max_step":100,"report_every":25`, climb)
  expect heard.tries("src") == [25, 50, 60]
  expect heard.ticks() == "0 25 50 60"
  expect heard.last_sum() == 2475.0
}

test "the grid is counted from tick 0, whatever the start is" {
  var caller = feed(none)
  heard = caller.run(`"start":30,"end":110,"max_step":40,"report_every":50`, climb)
  expect heard.tries("src") == [50, 90, 100, 110]
  expect heard.last_sum() == 6700.0
}

test "a run with no grid tick in it steps as usual" {
  var caller = feed(none)
  numbers = `"start":30,"end":110,"max_step":40,"report_every":` + each("1000", "9007199254740991")
  heard = caller.run(numbers, climb)
  expect heard.tries("src") == [70, 110]
  expect heard.last_sum() == 7200.0
}

test "a step that a grid tick cut short doesn't count as halved" {
  var caller = feed(10.0)
  heard = caller.run(`"end":200,"max_step":40,"report_every":100`, ramp)
  expect heard.tries("src") == [40, 20, 10, 20, 30, 40, 50, 70, 100, 140, 180, 200]
  expect heard.costs() == sum_cost(retries: 2, over: 0)
}

test "the step size doubles after a step that a grid tick cut short" {
  var caller = feed(none)
  heard = caller.run(`"end":21,"max_step":16,"report_every":11`, (step, q) => {
    if step.from == 0 and step.to > 2 { :reject } else { climb(step, q) }
  })

  // The step from 8 had a size of 8, so the one from 11 has a size of 16.
  expect heard.tries("src") == [11, 5, 2, 4, 8, 11, 21]
}

test "a grid tick cuts a step to below min_step" {
  var caller = feed(none)
  heard = caller.run(`"end":3,"max_step":10,"min_step":5,"report_every":1`, climb)
  expect heard.ticks() == "0 1 2 3"
  expect heard.last_sum() == 6.0
}

test "the next grid tick may be past the last tick that there is" {
  var caller = feed(none)
  heard = caller.run(
    `"start":9007199254740988,"end":9007199254740991,"max_step":9007199254740991,`
      + `"report_every":9007199254740989`,
    climb,
  )
  expect heard.ticks() == "9007199254740988 9007199254740989 9007199254740991"
}
