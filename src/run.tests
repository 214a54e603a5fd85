import ./helpers { system_of }

// Returns all that the run wants sent, in short, up to its end.
fn Run.sent(edit self) -> Text {
  var lines = List<Text>()
  while @next() is some(action) {
    lines.push(match action {
      :step(model, from, to, inputs) => "step m{model} {from}-{to} {inputs}"
      :save(model, tick, _) => "save m{model} {tick}"
      :restore(model, tick) => "restore m{model} {tick}"
      :abandon(model) => "abandon m{model}"
      :publish(tick, outputs, [], _) => "publish {tick} {outputs}"
      :publish(tick, outputs, events, _) => "publish {tick} {outputs} with events {events}"
      :pass(tick) => "pass {tick}"
      :end(stop, tick, unrestored, _) => "end {stop.outcome.name} {tick} {unrestored}"
    })

    if action is :end(..) { break }
  }

  lines.join("; ")
}

fn Run.answer(edit self, model: Size, answer: Answer) -> Text {
  _ = @receive(model, answer)
  @sent()
}

fn Run.answer_all(edit self, answer: Answer) -> Text {
  for model in 0..@members.size { _ = @receive(model, answer) }

  @sent()
}

fn Run.cancel(edit self) -> Text {
  @halt(Stop { outcome: :canceled })
  @sent()
}

fn stepped(output: F64) -> Answer { :stepped([output], none) }

fn event_at(tick: Tick) -> Answer { :stepped(none, tick) }

const settings = Settings { start: 0, end: 25, max_step: 10, max_rounds: 3 }

// A run that has published zeros for its start, and has sent its first steps.
fn started(size: Size, edges: [(Int, Int)] = []) -> Run {
  var run = Run(Frozen.of(system_of(size, edges)), settings)
  _ = run.sent()
  _ = run.answer_all(:saved([0.0]))
  run
}

test "independent models step together, and a consumer gets its sources' new values" {
  var run = Run(Frozen.of(system_of(3, [(0, 2), (1, 2)])), settings)
  expect run.sent() == "save m0 0; save m1 0; save m2 0"
  expect run.answer_all(:saved([1.0]))
    == "publish 0 [[1], [1], [1]]; step m0 0-10 []; step m1 0-10 []"
  expect run.answer(1, stepped(3.0)) == ""
  expect run.answer(0, stepped(2.0)) == "step m2 0-10 [2, 3]"
  expect run.answer(2, stepped(5.0)) == "save m0 10; save m1 10; save m2 10"
  expect run.answer(2, :saved(none)) == ""
  expect run.answer(0, :saved([9.0])) == ""
  expect run.answer(1, :saved(none))
    == "publish 10 [[2], [3], [5]]; step m0 10-20 []; step m1 10-20 []"
}

test "the last step stops at the end" {
  var run = started(1)
  for next in ["publish 10 [[1]]; step m0 10-20 []", "publish 20 [[1]]; step m0 20-25 []"] {
    _ = run.answer(0, stepped(1.0))
    expect run.answer(0, :saved(none)) == next
  }

  _ = run.answer(0, stepped(1.0))
  expect run.answer(0, :saved(none)) == "publish 25 [[1]]; end finished 25 []"
}

test "a run of no length publishes its start" {
  var run = Run(Frozen.of(system_of(1, [])), Settings { ..settings, start: 7, end: 7 })
  expect run.sent() == "save m0 7"
  expect run.answer(0, :saved([4.0])) == "publish 7 [[4]]; end finished 7 []"
}

test "a run with a later start steps, shrinks and restores from there" {
  later = Settings { ..settings, start: 100, end: 125 }
  var run = Run(Frozen.of(system_of(1, [(0, 0)])), later)
  expect run.sent() == "save m0 100"
  expect run.answer(0, :saved([4.0])) == "publish 100 [[4]]; step m0 100-110 [4]"
  expect run.answer(0, :rejected) == "restore m0 100"
  expect run.answer(0, :restored) == "step m0 100-105 [4]"
  expect run.answer(0, event_at(each(7, 100))) == "restore m0 100"
  expect run.answer(0, :restored) == "end bad_reply 100 []"
}

test "a cancel restores each model that moved, once it has answered" {
  var run = started(3, [(1, 2)])
  _ = run.answer(0, stepped(1.0))
  expect run.cancel() == "abandon m1; restore m0 0"
  expect run.answer(0, :restored) == ""
  expect run.answer(1, each(stepped(1.0), :failed("oops"))) == "restore m1 0"
  expect run.answer(1, :restored) == "end canceled 0 []"
}

test "a cancel during the saves goes back to the last published moment" {
  var run = started(2)
  _ = run.answer_all(stepped(1.0))
  _ = run.answer(0, :saved(none))
  expect run.cancel() == "abandon m1; restore m0 0"
  expect run.answer(1, :saved(none)) == "restore m1 0"
  expect run.answer_all(:restored) == "end canceled 0 []"
}

test "nothing is restored before the first moment, since nothing has moved" {
  var run = Run(Frozen.of(system_of(2, [])), settings)
  _ = run.sent()
  expect run.answer(0, :saved(none)) == "abandon m1"
  expect run.answer(1, :failed("no disk")) == "end bad_reply 0 []"
}

test "a failure or a bad reply stops the run, and its model is restored too" {
  (answer, outcome) = each(
    (Answer.failed("oops"), "model_failed"),
    (Answer.stepped(none, none), "bad_reply"),
    (Answer.stepped([1.0], 0), "bad_reply"),
    (Answer.stepped([1.0], 11), "bad_reply"),
    (Answer.restored, "bad_reply"),
  )
  var run = started(2)
  _ = run.answer(0, stepped(1.0))
  expect run.answer(1, answer) == "restore m0 0; restore m1 0"
  expect run.answer_all(:restored) == "end {outcome} 0 []"
}

test "a model that fails its restore is named" {
  var run = started(2)
  _ = run.cancel()
  _ = run.answer_all(stepped(1.0))
  expect run.answer(1, :failed("no such save")) == ""
  expect run.answer(0, :restored) == "end canceled 0 [1]"
}

test "a rejected step is halved, and a late reply to it is never used" {
  var run = started(3, [(1, 2)])
  expect run.answer(0, :rejected) == "abandon m1; restore m0 0"
  expect run.answer(0, :restored) == "step m0 0-5 []"
  expect run.answer(1, each(stepped(99.0), :rejected, :failed("oops"))) == "restore m1 0"
  expect run.answer(1, :restored) == "step m1 0-5 []"
  expect run.answer(1, stepped(2.0)) == "step m2 0-5 [2]"
}

test "a step grows back after one that wasn't cut" {
  var run = started(1)
  for _ in 0..2 {
    _ = run.answer(0, :rejected)
    _ = run.answer(0, :restored)
  }

  for span in ["2-4", "4-8", "8-16", "16-25"] {
    _ = run.answer(0, stepped(1.0))
    expect run.answer(0, :saved(none)).ends_with("step m0 {span} []")
  }
}

test "a run stops if a step of one tick is rejected" {
  var run = started(1)
  for next in ["step m0 0-5 []", "step m0 0-2 []", "step m0 0-1 []", "end step_rejected 0 []"] {
    expect run.answer(0, :rejected) == "restore m0 0"
    expect run.answer(0, :restored) == next
  }
}

test "every model backs up to an event, which is published, and then steps are full again" {
  var run = started(2)
  _ = run.answer(0, stepped(99.0))
  expect run.answer(1, event_at(7)) == "restore m0 0; restore m1 0"
  expect run.answer_all(:restored) == "step m0 0-7 []; step m1 0-7 []"
  _ = run.answer(0, stepped(1.0))
  _ = run.answer(1, :stepped([2.0], 7))
  expect run.answer_all(:saved(none))
    == "publish 7 [[1], [2]] with events [1]; step m0 7-17 []; step m1 7-17 []"

  _ = run.answer_all(stepped(3.0))
  expect run.answer_all(:saved(none)).starts_with("publish 17 [[3], [3]];")
}

test "an earlier event in a late reply only counts when it's reported again" {
  var run = started(2)
  expect run.answer(0, event_at(7)) == "abandon m1; restore m0 0"
  _ = run.answer(1, event_at(3))
  expect run.answer_all(:restored) == "step m0 0-7 []; step m1 0-7 []"
  expect run.answer(1, event_at(3)) == "abandon m0; restore m1 0"
  expect run.answer(1, :restored) == "step m1 0-3 []"
}

test "a loop repeats until it agrees, while its consumer waits and the rest keep their work" {
  var run = started(4, [(0, 1), (1, 0), (0, 2)])
  _ = run.answer(3, stepped(7.0))
  expect run.answer(0, stepped(1.0)) == "step m1 0-10 [1]"
  expect run.answer(1, stepped(2.0)) == "restore m0 0; restore m1 0"
  expect run.answer(1, :restored) == ""
  expect run.answer(0, :restored) == "step m0 0-10 [2]"
  expect run.answer(0, stepped(3.0)) == "step m1 0-10 [3]"
  expect run.answer(1, stepped(2.000001)) == "step m2 0-10 [3]"
  _ = run.answer(2, stepped(4.0))
  expect run.answer_all(:saved(none)).starts_with("publish 10 [[3], [2.000001], [4], [7]];")
}

test "a loop that won't agree is tried with shorter steps from fresh guesses, and then stops" {
  var run = started(1, [(0, 0)])
  for next in ["step m0 0-5 [0]", "step m0 0-2 [0]", "step m0 0-1 [0]", "end no_agreement 0 []"] {
    for output in [1.0, 2.0] {
      _ = run.answer(0, stepped(output))
      expect run.answer(0, :restored).ends_with("[{output}]")
    }

    _ = run.answer(0, stepped(3.0))
    expect run.answer(0, :restored) == next
  }
}

// The loop of m0 and m1 feeds m2, and m3 stands alone. The loop is being restored for a second
// round, and m3 is still on its first step.
fn repeating() -> Run {
  var run = started(4, [(0, 1), (1, 0), (0, 2)])
  _ = run.answer(0, stepped(1.0))
  expect run.answer(1, stepped(2.0)) == "restore m0 0; restore m1 0"
  _ = run.answer(1, :restored)
  run
}

test "a failure in a repeated round takes every model back, and a late one changes nothing" {
  var run = repeating()
  _ = run.answer(0, :restored)
  _ = run.answer(0, stepped(3.0))
  expect run.answer(1, :failed("overflow")) == "abandon m3; restore m0 0; restore m1 0"
  expect run.answer(3, :failed("late")) == "restore m3 0"
  expect run.answer(0, :restored) == "step m0 0-5 [0]"
  expect run.answer(3, :restored) == "step m3 0-5 []"
}

type Bystander = restore | unrelated_step | consumer_step | save

test "any other failure stops the run, even though a loop has had to repeat" {
  failing = each(Bystander.all)
  var run = repeating()
  if failing is not :restore { _ = run.answer(0, :restored) }
  if failing is :consumer_step | :save {
    _ = run.answer(0, stepped(3.0))
    _ = run.answer(1, stepped(2.0))
  }

  if failing is :save {
    _ = run.answer(2, stepped(1.0))
    expect run.answer(3, stepped(1.0)).starts_with("save m0 10")
  }

  model: Size = match failing {
    :restore | :save => 0
    :consumer_step => 2
    :unrelated_step => 3
  }

  _ = run.answer(model, :failed("oops"))
  expect run.stop == Stop { outcome: :model_failed, model, message: "oops" }
}

// m0 feeds m1. Both have saved tick 10, which had no moment, and m0 is stepping on to 20.
fn between_moments() -> Run {
  var run = Run(Frozen.of(system_of(2, [(0, 1)])), Settings { ..settings, report_every: 20 })
  _ = run.sent()
  _ = run.answer_all(:saved([0.0]))
  for model in 0..2 { _ = run.answer(model, stepped(1.0)) }

  expect run.answer_all(:saved(none)) == "pass 10; step m0 10-20 []"
  run
}

test "a retry goes back to the last accepted step, and a stop goes on back to the last moment" {
  var run = between_moments()
  expect run.answer(0, :rejected) == "restore m0 10"
  expect run.cancel() == "restore m1 0"
  expect run.answer(0, :restored) == "restore m0 0"
  expect run.answer_all(:restored) == "end canceled 0 []"
}

test "a failure between two moments restores every model to the last one" {
  var run = between_moments()
  expect run.answer(0, :failed("oops")) == "restore m0 0; restore m1 0"
  expect run.answer_all(:restored) == "end model_failed 0 []"
}

test "a timeout between two moments restores the other models to the last one" {
  var run = between_moments()
  run.give_up_on(0)
  expect run.sent() == "restore m1 0"
  expect run.answer(1, :restored) == "end timed_out 0 [0]"
}
