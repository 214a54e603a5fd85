// A plain version of the rules for choosing steps and moments: rejections, events, limits, grids
// and failures on a jump. It uses nothing of the server's logic.
import random
import ./caller { Caller, Move }
import ./protocol { LimitCost, Outcome, Step, Tick }

// Two sources, `a` and `b`, each with a value for every tick and a limit. Only `a` has events and
// rejects steps, and `sink` steps after both, so the order of replies doesn't matter.
data Course {
  values: List<List<F64>>,
  max_changes: List<F64>,
  safe_changes: List<F64>,  // `sink` fails if either input moves by more.
  events: List<Tick>,
  // A step that reaches one of these has an event too, but puts it this many quarters of the way
  // in.
  thresholds: List<(Int, Int)>,
  longest_steps: List<Int>,  // From each tick.
  end: Int,
  max_step: Int,
  min_step: Int,
  report_every: Int?,
}

// Values and limits are whole numbers, so that a change is often exactly a limit or half of one.
fn Course.new(seed: u64) -> Course {
  var rng = random.new(seed), values = List<List<F64>>()
  (end, max_step) = (rng.below(80), 1 + rng.below(40))
  for _ in 0..2 {
    pace = rng.float().powi(3)
    var signal: List<F64> = [0.0]
    for tick in 0..end {
      signal.push(signal[tick] + if rng.chance(pace) { F64(rng.below(9) - 4) } else { 0.0 })
    }

    values.push(signal)
  }

  Course {
    values,
    max_changes: List.filled_by(2, _ => F64(1 + rng.below(6))),
    safe_changes: List.filled_by(2, _ => {
      if rng.chance(0.3) { F64(2 + rng.below(6)) } else { F64.infinity() }
    }),
    events: List.filled_by(rng.below(12), _ => Tick(1 + rng.below(80))),
    thresholds: List.filled_by(rng.below(4), _ => (1 + rng.below(80), rng.below(4))),
    longest_steps: List.filled_by(end, _ => if rng.chance(0.1) { 1 + rng.below(8) } else { end }),
    end,
    max_step,
    min_step: if rng.chance(0.3) { 1 } else { 1 + rng.below(max_step) },
    report_every: if rng.chance(0.5) { none } else { 1 + rng.below(40) },
  }
}

fn Course.is_on_grid(self, tick: Int) -> Bool {
  @report_every is some(spacing) and tick % spacing == 0
}

fn Course.first_event(self, from: Int, to: Int) -> Tick? {
  var reported = @events.filter(tick => from < tick <= to)
  for (tick, quarters) in @thresholds {
    if from < tick <= to { reported.push(Tick(from + 1 + (to - from) * quarters / 4)) }
  }

  reported.min()
}

fn Course.is_fatal(self, from: Int, to: Int) -> Bool {
  [0, 1].any(i => (@values[i][to] - @values[i][from]).abs() > @safe_changes[i])
}

fn Course.step(self, step: Step) -> Move {
  if step.model == "sink" and @is_fatal(step.from, step.to) {
    return :reply(`{"type":"failed","call":C}`)
  }

  if step.model != "a" { return :to(@values[1][step.to]) }
  if step.to - step.from > @longest_steps[step.from] { return :reject }
  value = @values[0][step.to]
  if @first_event(step.from, step.to) is some(tick) { :event(value, tick) } else { :to(value) }
}

data Expected {
  tries: List<Int>,
  moments: List<(Int, List<Text>)>,
  costs: List<LimitCost>,
  outcome: Outcome,
}

fn Course.expected(self) -> Expected {
  var tries = List<Int>(), moments: List<(Int, List<Text>)> = [(0, [])]
  var costs = ["sink.a", "sink.b"].map(to => LimitCost { to, retries: 0, over: 0 })
  var from = 0, size = @max_step, outcome = Outcome.finished
  while from < @end and outcome is :finished {
    var to = from + 1, was_halved = false, was_split = false
    var cut_lengths = Map<Int, Int>()  // How long the step was that was cut short to each event.
    while to < min(from + size, @end) and not @is_on_grid(to) { to += 1 }

    loop {
      tries.push(to)
      event = @first_event(from, to)
      changes = @values.map(signal => (signal[to] - signal[from]).abs())
      over = [0, 1].filter(i => changes[i] > @max_changes[i])
      may_split = event == Tick(to) and to - from > 1 and not was_split
      if to - from > @longest_steps[from] {
        size = (to - from) / 2
        was_halved = true
        to = from + size
      } else if event is some(tick) and tick < to {
        cut_lengths[tick] = to - from
        to = tick
      } else if over.size > 0 and may_split and not @is_fatal(from, to) {
        for i in over { costs[i].retries += 1 }

        was_split = true
        to -= 1
      } else if over.size > 0 and to - from > @min_step {
        for i in over { costs[i].retries += 1 }

        size = max((to - from) / 2, @min_step)
        was_halved = true
        to = from + size
      } else if @is_fatal(from, to) {
        outcome = :model_failed
        break
      } else {
        for i in over { costs[i].over += 1 }

        is_wanted = @report_every is none or @is_on_grid(to) or to == @end
        if is_wanted or event is not none or over.size > 0 {
          moments.push((to, over.map(i => costs[i].to)))
        }

        is_calm = [0, 1].all(i => changes[i] <= @max_changes[i] / 2.0)
        if event is none and cut_lengths.has(to) {
          size = cut_lengths[to] / 2
        } else if not was_halved and (is_calm or size < @min_step) {
          size = min(2 * size, @max_step)
        }

        break
      }
    }

    from = to
  }

  Expected { tries, moments, costs: costs.filter(cost => cost.retries + cost.over > 0), outcome }
}

test "a run tries and publishes the steps that the plain version does" (seed: u64) {
  course = Course(seed)
  var caller = Caller(
    `{"name":"sink","inputs":["b","a"]},{"name":"a","outputs":["x"]},{"name":"b","outputs":["x"]}`,
    `{"from":"a.x","to":"sink.a","max_change":A},{"from":"b.x","to":"sink.b","max_change":B}`
      .replace("A", "{course.max_changes[0]}")
      .replace("B", "{course.max_changes[1]}"),
  )
  numbers = "\"end\":{course.end},\"max_step\":{course.max_step},\"min_step\":{course.min_step}"
  grid = if course.report_every is some(spacing) { ",\"report_every\":{spacing}" } else { "" }
  expected = course.expected()
  heard = caller.run(numbers + grid, (step, _) => course.step(step), ends_as: expected.outcome)
  expect heard.tries("a").map(tick => Int(tick)) == expected.tries
  expect heard.moments().map(moment => (Int(moment.tick), moment.over)) == expected.moments
  expect heard.costs() == expected.costs
}
