// Runs with events, above all those that an input causes, which may not recur on a shorter step.
import random
import ./caller { Heard, Move }
import ./protocol { Step, Tick }
import ./systems { climb, drag, feed, step_drag, with_stepping_pair }

// Feed, where `sum` is a switch that trips for good once it's given an x of at least `threshold`.
fn step_switch(step: Step, q: F64, threshold: Int) -> Move {
  if step.model == "src" { return climb(step, q) }
  if q == 0.0 and step.inputs["x"] >= F64(threshold) { :event(1.0, step.from + 1) } else { :to(q) }
}

fn event_ticks(heard: Heard) -> List<Tick> {
  heard.moments().filter(moment => not moment.events.is_empty()).map(moment => moment.tick)
}

test "an event that doesn't recur halves the step, whatever min_step is" {
  var caller = feed(none)
  numbers = `"end":32,"max_step":16` + each("", `,"min_step":16`)
  heard = caller.run(numbers, (step, q) => step_switch(step, q, 12))
  expect heard.tries("src") == [16, 1, 9, 25, 10, 18, 11, 15, 12, 20, 32]
  expect heard.ticks() == "0 1 9 10 11 12 20 32"
  expect event_ticks(heard) == [12]
}

test "a switch is found between two grid ticks, and the steps that close in on it have no moment" {
  var caller = feed(none)
  numbers = `"end":32,"max_step":16,"report_every":16`
  heard = caller.run(numbers, (step, q) => step_switch(step, q, 12))
  expect heard.tries("src") == [16, 1, 9, 16, 10, 13, 11, 12, 14, 16, 24, 32]
  expect heard.ticks() == "0 12 16 32"
  expect event_ticks(heard) == [12]
}

test "a switch that trips at tick 90,000 is found in 48 moments" {
  var caller = feed(none)
  heard = caller.run(`"end":200000,"max_step":100000`, (step, q) => step_switch(step, q, 90_000))
  expect heard.moments().size == 48
  expect event_ticks(heard) == [90_000]
}

// Halving the distance to the switch takes up to three moments, and growing back takes one.
test "a switch costs a few moments for each doubling of max_step, wherever it is" (seed: u64) {
  var rng = random.new(seed), caller = feed(none)
  max_step = 1 + rng.below(1 << 12)
  (threshold, min_step) = (1 + rng.below(2 * max_step), 1 + rng.below(max_step))
  numbers = "\"end\":{2 * max_step},\"max_step\":{max_step},\"min_step\":{min_step}"
  heard = caller.run(numbers, (step, q) => step_switch(step, q, threshold))
  expect heard.moments().size <= 4 * max_step.bit_width()
  expect event_ticks(heard) == [Tick(threshold)]
}

test "an event that a loop's wild guess causes halves the step" {
  var caller = drag()
  heard = caller.run(`"end":200000,"max_step":100000`, (step, before) => {
    after = step_drag(step, before, mass: 1_000_000.0)
    is_reversing = step.model == "drag" and step.inputs["v"] < 0.0
    if is_reversing { :event(after, step.from + 1) } else { :to(after) }
  })

  expect heard.ticks()
    == "0 1 2 6252 12502 25002 37502 50002 62502 75002 100002 125002 150002 175001 200000"
  expect event_ticks(heard) == []
}

test "the outputs of a reply with an event partway through its step aren't checked" {
  var caller = with_stepping_pair()
  expect caller.say(`{"type":"stepped","call":3,"event":4,"outputs":{"z":1}}`)
    == [`{"type":"abandon","call":4}`, `{"type":"restore","call":5,"run":"a","model":"m","tick":0}`]
  expect caller.say(`{"type":"restored","call":5}`)
    == [`{"type":"step","call":6,"run":"a","model":"m","from":0,"to":4,"inputs":{}}`]
}
