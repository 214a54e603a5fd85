// The small systems that several files of tests use, and what their models do in a step.
import ./caller { Caller, Move, open_line }
import ./protocol { LimitCost, Step }

// The field that gives a connection this limit, if it has one.
fn limit_field(max_change: F64?) -> Text {
  if max_change is some(most) { ",\"max_change\":{most}" } else { "" }
}

// ## Feed: the model `sum` adds up the output of `src` over time

pub fn feed(max_change: F64?) -> Caller {
  Caller(
    `{"name":"src","outputs":["x"]},{"name":"sum","inputs":["x"],"outputs":["q"]}`,
    `{"from":"src.x","to":"sum.x"` + limit_field(max_change) + "}",
  )
}

pub fn step_feed(step: Step, q: F64, source: Move) -> Move {
  if step.model == "src" { source } else { :to(q + step.inputs["x"] * F64(step.to - step.from)) }
}

pub fn sum_cost(retries: Int, over: Int) -> List<LimitCost> {
  [LimitCost { to: "sum.x", retries, over }]
}

pub fn climb(step: Step, q: F64) -> Move { step_feed(step, q, :to(F64(step.to))) }

pub fn silent_jump(step: Step, q: F64) -> Move {
  step_feed(step, q, :to(if step.to < 130 { 0.0 } else { 1.0 }))
}

pub fn ramp(step: Step, q: F64) -> Move { step_feed(step, q, :to(F64(min(step.to, 40)))) }

pub fn reported_jump(step: Step, q: F64) -> Move {
  if step.from < 130 <= step.to {
    step_feed(step, q, :event(1.0, 130))
  } else {
    silent_jump(step, q)
  }
}

// ## Drag: a loop that slows a body from 30 m/s, and diverges on a long step

pub fn drag() -> Caller {
  Caller(
    `{"name":"body","inputs":["f"],"outputs":["v"]},{"name":"drag","inputs":["v"],"outputs":["f"]}`,
    `{"from":"body.v","to":"drag.v"},{"from":"drag.f","to":"body.f"}`,
    initial: [("body", 30.0), ("drag", -900.0)],
  )
}

pub fn step_drag(step: Step, before: F64, mass: F64) -> F64 {
  if step.model == "drag" { return -step.inputs["v"] * step.inputs["v"] }
  before + step.inputs["f"] * F64(step.to - step.from) / mass
}

// ## A loop: `a` turns u into y, and `b` turns y into u

// Any limit is on y.
pub fn loop_of_a_and_b(max_change: F64?) -> Caller {
  Caller(
    `{"name":"a","inputs":["u"],"outputs":["y"]},{"name":"b","inputs":["y"],"outputs":["u"]}`,
    `{"from":"a.y","to":"b.y"` + limit_field(max_change) + `},{"from":"b.u","to":"a.u"}`,
  )
}

// ## Runs that are waiting for their first steps, for tests that go a line at a time

// The run "a" has one model, whose first step is call 2.
pub fn with_stepping_run() -> Caller {
  var caller = Caller(`{"name":"tire","outputs":["x"]}`)
  _ = caller.say(open_line("a"))
  _ = caller.say(`{"type":"saved","call":1,"outputs":{"x":0}}`)
  caller
}

// The run "a" has the models m and n, with no signals. Their first steps are calls 3 and 4.
pub fn with_stepping_pair() -> Caller {
  var caller = Caller(`{"name":"m"},{"name":"n"}`)
  for line in [open_line("a"), `{"type":"saved","call":1}`, `{"type":"saved","call":2}`] {
    _ = caller.say(line)
  }

  caller
}
