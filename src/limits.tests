// Runs of small systems whose connections have a max_change, as their caller sees them.
import random
import ./caller { Caller, Move }
import ./protocol { LimitCost, Outcome, Step, Tick }
import ./systems {
  climb, feed, loop_of_a_and_b, ramp, reported_jump, silent_jump, step_feed, sum_cost,
}

test "steps stay short while a signal moves fast, and grow once it has settled" {
  var caller = feed(10.0)
  heard = caller.run(`"end":200,"max_step":40`, ramp)
  expect heard.ticks() == "0 10 20 30 40 50 70 110 150 190 200"
  expect heard.costs() == sum_cost(retries: 2, over: 0)
}

test "a canceled run says what its limits cost, and each run has its own counts" {
  var caller = feed(10.0)
  _ = caller.run(`"end":200,"max_step":40`, ramp)
  heard = caller.run(`"end":200,"max_step":40`, ramp, message => {
    message is :step(step) and step.to == 20
  })

  expect heard.messages.all(message => message is not :save(save) or save.initial)
  expect heard.ended().tick == 0
  expect heard.costs() == sum_cost(retries: 1, over: 0)
}

test "a step that's canceled while it's being saved doesn't count as over" {
  var caller = feed(1.0)
  heard = caller.run(`"end":20,"max_step":6,"min_step":6`, climb, message => {
    message is :save(save) and save.tick == 12
  })

  expect heard.ticks() == "0 6!"
  expect heard.costs() == sum_cost(retries: 0, over: 1)
}

test "a step grows after a change of exactly half the limit, and not after more" {
  (max_change, ticks) = each((8.0, "0 4 8 16 24"), (7.999, "0 4 8 12 16 20 24"))
  var caller = feed(max_change)
  heard = caller.run(`"end":24,"max_step":8`, (step, q) => {
    if step.from == 0 and step.to > 4 { :reject } else { climb(step, q) }
  })

  expect heard.ticks() == ticks
}

test "a jump with no event is found by halving" {
  var caller = feed(0.5)
  heard = caller.run(`"end":200,"max_step":100`, silent_jump)
  expect heard.ticks() == "0 100 125 128 129 130! 131 133 137 145 161 193 200"
  expect heard.costs() == sum_cost(retries: 6, over: 1)
  expect heard.values("sum.q").last() == 71.0
}

test "a jump at an event gets a tick of its own, whatever min_step is" {
  var caller = feed(0.5)
  heard = caller.run(`"end":200,"max_step":100` + each("", `,"min_step":50`), reported_jump)
  expect heard.ticks() == "0 100 129 130! 200"
  expect heard.moments().map(moment => moment.events) == [[], [], [], ["src"], []]
  expect heard.costs() == sum_cost(retries: 1, over: 1)
  expect heard.values("sum.q").last() == 71.0
}

test "with no limit, a jump is felt from the start of its step" {
  var caller = feed(none)
  heard = caller.run(`"end":200,"max_step":100` + each("", `,"min_step":50`), reported_jump)
  expect heard.ticks() == "0 100 130 200"
  expect heard.values("sum.q").last() == 100.0
  expect not heard.lines.any(line => line.contains("over") or line.contains("limits"))
}

test "the event may be any model's, and not just the source's" {
  var caller = feed(0.5)
  heard = caller.run(`"end":200,"max_step":100`, (step, q) => {
    move = silent_jump(step, q)
    if step.model == "sum" and step.from < 130 <= step.to and move is :to(sum) {
      :event(sum, 130)
    } else {
      move
    }
  })

  expect heard.ticks() == "0 100 129 130! 200"
}

test "a step only goes back to the tick before an event once between two moments" {
  var caller = feed(30.0)
  heard = caller.run(`"end":100,"max_step":100`, (step, q) => {
    step_feed(step, q, :event(F64(step.to), step.to))
  })

  expect heard.tries("src")[..4] == [100, 99, 49, 24]
  expect heard.ticks() == "0 24 48 72 96 100"
  expect heard.costs() == sum_cost(retries: 3, over: 0)
}

test "a step that's over is halved to no less than min_step, and then published" {
  var caller = feed(1.0)
  heard = caller.run(`"end":20,"max_step":16,"min_step":6`, climb)
  expect heard.ticks() == "0 6! 12! 18! 20!"
  expect heard.costs() == sum_cost(retries: 2, over: 4)
}

test "a step that rejections took below min_step grows back, though it's over" {
  var caller = feed(1.0)
  heard = caller.run(`"end":20,"max_step":16,"min_step":6`, (step, q) => {
    if step.model == "src" and step.from == 0 and step.to > 1 { :reject } else { climb(step, q) }
  })

  expect heard.ticks() == "0 1 2 4! 8! 14! 20!"
  expect heard.costs() == sum_cost(retries: 1, over: 4)
}

test "a change that's too large for a float is over the largest limit" {
  var caller = Caller(
    `{"name":"src","outputs":["x"]},{"name":"sum","inputs":["x"]}`,
    `{"from":"src.x","to":"sum.x","max_change":1.7976931348623157e308}`,
  )
  heard = caller.run(`"end":2,"max_step":1`, (step, _) => {
    :to(if step.to == 1 { F64.max_value() } else { -F64.max_value() })
  })

  expect heard.ticks() == "0 1 2!"
}

// ## Other systems

test "a loop is judged on the values that it agrees on, and not on its first round" {
  var caller = loop_of_a_and_b(9.0)
  heard = caller.run(`"end":20,"max_step":10`, (step, _) => {
    :to(if step.model == "a" { F64(step.to) - step.inputs["u"] / 4.0 } else { step.inputs["y"] })
  })

  expect heard.ticks() == "0 10 20"
  expect not heard.lines.any(line => line.contains("over") or line.contains("limits"))
}

test "connections that are over are named in the order that they were listed" {
  var caller = Caller(
    `{"name":"src","outputs":["x"]},{"name":"a","inputs":["x"]},{"name":"b","inputs":["x"]},`
      + `{"name":"c","inputs":["x"]}`,
    `{"from":"src.x","to":"b.x","max_change":0.5},{"from":"src.x","to":"c.x","max_change":1},`
      + `{"from":"src.x","to":"a.x","max_change":0.25}`,
  )
  heard = caller.run(`"end":1,"max_step":1`, (_, _) => :to(-1.0))
  expect heard.lines[heard.lines.size - 2].ends_with(`"events":[],"over":["b.x","a.x"]}`)
  expect heard.lines.last()
    == `{"type":"ended","run":"r","outcome":"finished","tick":1,"unrestored":[],`
      + `"limits":[{"to":"b.x","retries":0,"over":1},{"to":"a.x","retries":0,"over":1}]}`
}

// ## A plain version of the rules

// Two sources, `a` and `b`, each with a value for every tick and a limit. Only `a` has events and
// rejects steps, and `sink` steps after both, so the order of replies doesn't matter.
data Course {
  values: List<List<F64>>,
  max_changes: List<F64>,
  safe_changes: List<F64>,  // `sink` fails if either input moves by more.
  events: List<Tick>,
  // A step that reaches one of these has an event too, but puts it this many quarters of the way
  // in.
  thresholds: List<(Int, Int)>,
  longest_steps: List<Int>,  // From each tick.
  end: Int,
  max_step: Int,
  min_step: Int,
  report_every: Int?,
}

// Values and limits are whole numbers, so that a change is often exactly a limit or half of one.
fn Course.new(seed: u64) -> Course {
  var rng = random.new(seed), values = List<List<F64>>()
  (end, max_step) = (rng.below(80), 1 + rng.below(40))
  for _ in 0..2 {
    pace = rng.float().powi(3)
    var signal: List<F64> = [0.0]
    for tick in 0..end {
      signal.push(signal[tick] + if rng.chance(pace) { F64(rng.below(9) - 4) } else { 0.0 })
    }

    values.push(signal)
  }

  Course {
    values,
    max_changes: List.filled_by(2, _ => F64(1 + rng.below(6))),
    safe_changes: List.filled_by(2, _ => {
      if rng.chance(0.3) { F64(2 + rng.below(6)) } else { F64.infinity() }
    }),
    events: List.filled_by(rng.below(12), _ => Tick(1 + rng.below(80))),
    thresholds: List.filled_by(rng.below(4), _ => (1 + rng.below(80), rng.below(4))),
    longest_steps: List.filled_by(end, _ => if rng.chance(0.1) { 1 + rng.below(8) } else { end }),
    end,
    max_step,
    min_step: if rng.chance(0.3) { 1 } else { 1 + rng.below(max_step) },
    report_every: if rng.chance(0.5) { none } else { 1 + rng.below(40) },
  }
}

fn Course.is_on_grid(self, tick: Int) -> Bool {
  @report_every is some(spacing) and tick % spacing == 0
}

fn Course.first_event(self, from: Int, to: Int) -> Tick? {
  var reported = @events.filter(tick => from < tick <= to)
  for (tick, quarters) in @thresholds {
    if from < tick <= to { reported.push(Tick(from + 1 + (to - from) * quarters / 4)) }
  }

  reported.min()
}

fn Course.is_fatal(self, from: Int, to: Int) -> Bool {
  [0, 1].any(i => (@values[i][to] - @values[i][from]).abs() > @safe_changes[i])
}

fn Course.step(self, step: Step) -> Move {
  if step.model == "sink" and @is_fatal(step.from, step.to) {
    return :reply(`{"type":"failed","call":C}`)
  }

  if step.model != "a" { return :to(@values[1][step.to]) }
  if step.to - step.from > @longest_steps[step.from] { return :reject }
  value = @values[0][step.to]
  if @first_event(step.from, step.to) is some(tick) { :event(value, tick) } else { :to(value) }
}

data Expected {
  tries: List<Int>,
  moments: List<(Int, List<Text>)>,
  costs: List<LimitCost>,
  outcome: Outcome,
}

fn Course.expected(self) -> Expected {
  var tries = List<Int>(), moments: List<(Int, List<Text>)> = [(0, [])]
  var costs = ["sink.a", "sink.b"].map(to => LimitCost { to, retries: 0, over: 0 })
  var from = 0, size = @max_step, outcome = Outcome.finished
  while from < @end and outcome is :finished {
    var to = from + 1, was_halved = false, was_split = false
    var cut_lengths = Map<Int, Int>()  // How long the step was that was cut short to each event.
    while to < min(from + size, @end) and not @is_on_grid(to) { to += 1 }

    loop {
      tries.push(to)
      event = @first_event(from, to)
      changes = @values.map(signal => (signal[to] - signal[from]).abs())
      over = [0, 1].filter(i => changes[i] > @max_changes[i])
      may_split = event == Tick(to) and to - from > 1 and not was_split
      if to - from > @longest_steps[from] {
        size = (to - from) / 2
        was_halved = true
        to = from + size
      } else if event is some(tick) and tick < to {
        cut_lengths[tick] = to - from
        to = tick
      } else if over.size > 0 and may_split and not @is_fatal(from, to) {
        for i in over { costs[i].retries += 1 }

        was_split = true
        to -= 1
      } else if over.size > 0 and to - from > @min_step {
        for i in over { costs[i].retries += 1 }

        size = max((to - from) / 2, @min_step)
        was_halved = true
        to = from + size
      } else if @is_fatal(from, to) {
        outcome = :model_failed
        break
      } else {
        for i in over { costs[i].over += 1 }

        is_wanted = @report_every is none or @is_on_grid(to) or to == @end
        if is_wanted or event is not none or over.size > 0 {
          moments.push((to, over.map(i => costs[i].to)))
        }

        is_calm = [0, 1].all(i => changes[i] <= @max_changes[i] / 2.0)
        if event is none and cut_lengths.has(to) {
          size = cut_lengths[to] / 2
        } else if not was_halved and (is_calm or size < @min_step) {
          size = min(2 * size, @max_step)
        }

        break
      }
    }

    from = to
  }

  Expected { tries, moments, costs: costs.filter(cost => cost.retries + cost.over > 0), outcome }
}

test "a run tries and publishes the steps that the plain version does" (seed: u64) {
  course = Course(seed)
  var caller = Caller(
    `{"name":"sink","inputs":["b","a"]},{"name":"a","outputs":["x"]},{"name":"b","outputs":["x"]}`,
    `{"from":"a.x","to":"sink.a","max_change":A},{"from":"b.x","to":"sink.b","max_change":B}`
      .replace("A", "{course.max_changes[0]}")
      .replace("B", "{course.max_changes[1]}"),
  )
  numbers = "\"end\":{course.end},\"max_step\":{course.max_step},\"min_step\":{course.min_step}"
  grid = if course.report_every is some(spacing) { ",\"report_every\":{spacing}" } else { "" }
  expected = course.expected()
  heard = caller.run(numbers + grid, (step, _) => course.step(step), ends_as: expected.outcome)
  expect heard.tries("a").map(tick => Int(tick)) == expected.tries
  expect heard.moments().map(moment => (Int(moment.tick), moment.over)) == expected.moments
  expect heard.costs() == expected.costs
}
