// What a run sends next: a callback, a moment or its end.
part of run

// Returns none if the run is waiting for an answer. After `:end`, drop the run.
pub fn Run.next(edit self) -> Action? {
  claim never panics

  // **Accepting.** A step is accepted only when every model has saved exactly that tick. Ticks only
  // go forward, and nothing is accepted once a run is stopping.
  claim if result is some(:publish(tick, ..) | :pass(tick)) {
    (every member in old @members { member.state is :saved and member.tick == tick })
      and (old @is_starting or old @accepted < tick)
      and tick == @accepted <= @settings.end
      and old @stop is none
      and not @is_starting
  } else {
    @accepted == old @accepted and @is_starting == old @is_starting
  }

  // **Publishing.** A moment has what the models gave for its step. The first is at the start, and
  // no grid tick lies between two in a row.
  claim if result is some(:publish(tick, outputs, events, _)) {
    tick == @published
      and (if old @is_starting { tick == @settings.start } else { old @published < tick })
      and (every between in old @published + 1..tick { not @settings.is_on_grid(between) })
      and identical(outputs, (old @members).map(member => member.outputs))
      and every i, member in old @members { events.has(i) == member.has_event }
  } else {
    @published == old @published and @is_starting == old @is_starting
  }

  // **Leaving out.** An accepted step has no moment exactly when there's nothing to report.
  claim if result is some(:publish(..) | :pass(_)) {
    (result is some(:pass(_))) == (old self).has_nothing_to_report()
  }

  // **Agreeing.** What each model was given for an accepted step agrees with what was produced.
  claim if result is some(:publish(..) | :pass(_)) and not old @is_starting {
    every i, model in @system.models { is_agreed(model, old @members[i], old @members) }
  }

  // **Limits.** A moment names exactly the limits that it's over, in their order. The first is over
  // none, and nor is one that ends a step longer than min_step.
  claim if result is some(:publish(tick, _, _, over)) {
    (over.is_empty() or tick - old @accepted <= @settings.min_step)
      and (every i in 1..over.size { over[i - 1] < over[i] })
      and (every position in over { position < @system.limits.size })
      and every position, limit in @system.limits {
        over.has(position) == (not old @is_starting and is_over(limit, old @members))
      }
  }

  // A step that's over, and longer than min_step, is never saved.
  claim if result is some(:save(_, tick, _)) and tick - @accepted > @settings.min_step {
    every limit in @system.limits { not is_over(limit, @members) }
  }

  // **Costs.** Each moment that names a limit is counted, and a run ends with its counts.
  claim @costs.size == old @costs.size and every position, cost in @costs {
    is_named = result is some(:publish(_, _, _, over)) and over.has(position)
    cost.retries == old @costs[position].retries
      and cost.over == old @costs[position].over + if is_named { 1 } else { 0 }
  }

  claim if result is some(:end(_, _, _, costs)) { costs == @costs }

  // **Finishing.** A run only stops by itself once it has published its end.
  claim if old @stop is none {
    if result is some(:publish(tick, ..)) and tick == @settings.end {
      @stop?.outcome == :finished
    } else {
      @stop is none
    }
  }

  // **Ending.** When a run ends, each model is at the last moment with no callback, or it's named.
  claim if result is some(:end(stop, tick, unrestored, _)) {
    @stop == stop and tick == @published and every i, member in @members {
      if member.state is :lost {
        unrestored.has(i)
      } else {
        member.state is :idle and member.tick == tick and not unrestored.has(i)
      }
    }
  }

  // **Inputs.** A step is given its sources' outputs for the same tick, or inside a loop, a guess.
  claim if result is some(:step(model, _, to, inputs)) {
    model < @members.size
      and inputs.size == @system.models[model].inputs.size
      and every i, input in @system.models[model].inputs {
        is_supplied(inputs[i], input, old @members[input.source], to)
      }
  }

  // **Waiting.** A run only ever waits for an answer, and if it's stopping, not for new work.
  claim if result is none { @is_waiting() }
  claim if result is none and @stop is not none {
    any member in @members { member.state is :restoring | :abandoned }
  }

  // It doesn't hold back a model that could step, so independent models step together.
  claim if result is none and @stop is none {
    every model in 0..@members.size { not @is_ready(model) }
  }

  // **Callbacks.** A model is only called when it has no callback. It only steps from the accepted
  // tick, only saves where it has stepped to, and is only restored to the accepted tick, or to the
  // last moment once the run is stopping.
  claim if result is some(:restore(_, tick)) {
    tick == if @stop is none { @accepted } else { @published }
  }

  claim @members.size == old @members.size
  claim every i, member in @members { follows(old @members[i], member, i, result, @accepted) }

  if @members.find_where(member => member.state is :overtaken) is some(model) {
    @members[model].state = :abandoned
    return :abandon(model)
  }

  moved = @members.find_where(member => member.state is :idle and member.tick != @home())
  if moved is some(model) { return @begin_restore(model) }

  if @stop is some(stop) {
    if @members.any(member => member.is_called()) { return none }
    return :end(stop, @published, @positions_where(member => member.state is :lost), @costs)
  }

  if @members.all(member => member.state is :saved) { return @accept() }
  if @members.all(member => member.has_stepped()) {
    return @begin_save(try @members.find_where(member => member.state is :stepped))
  }

  for model in 0..@members.size {
    invariant every earlier in 0..model { not @is_ready(earlier) }

    if @can_step(model) { return @begin_step(model) }
  }

  prove every model in 0..@members.size {
    if @members[model].state is :idle { @is_waiting() }
  } by {
    waits_on_a_callback(self, model)
  }

  none
}

// Where a model belongs when it has no work that counts. A run that's stopping gives up the steps
// since its last moment, since the caller was never sent their values.
fn Run.home(self) -> Tick {
  if @stop is none { @accepted } else { @published }
}

// Whether the step to the target is one that report_every leaves out.
spec fn Run.has_nothing_to_report(self) -> Bool {
  @settings.report_every is not none
    and not @is_starting
    and @target != @settings.end
    and not @settings.is_on_grid(@target)
    and (every member in @members { not member.has_event })
    and every limit in @system.limits { not is_over(limit, @members) }
}

// Whether the caller owes the run an answer.
pub spec fn Run.is_waiting(self) -> Bool {
  any member in @members {
    member.state is :stepping | :saving | :restoring | :abandoned
  }
}

spec fn Run.is_ready(self, model: Int) -> Bool {
  require 0 <= model < @members.size

  @members[model].state is :idle
    and every other in @system.models[model].waits_for { @members[other].state is :stepped }
}

// A model that can't step waits for one whose turn is earlier, and so on, down to one that's
// called.
proof fn waits_on_a_callback(run: Run, model: Size) {
  require model < run.members.size and run.members[model].state is :idle
  require every other in 0..run.members.size { not run.is_ready(other) }
  require every member in run.members { member.state is not :overtaken | :lost }
  decreases (run.system.models[model].turn.stage, run.system.models[model].turn.rank)

  claim run.is_waiting()

  blocker = run.system.models[model].waits_for.first_where(
    other => run.members[other].state is not :stepped
  )
  if blocker is some(other) and run.members[other].state is :idle {
    waits_on_a_callback(run, other)
  }
}

spec fn is_supplied(value: F64, input: Input, source: Member, tick: Int) -> Bool {
  if input.is_feedback { return identical(source.guess.get(input.output), value) }
  source.state is :stepped
    and source.tick == tick
    and identical(source.outputs.get(input.output), value)
}

// Whether an action may be sent while a model is as `was`, and leaves it as `now`.
spec fn follows(was: Member, now: Member, model: Int, action: Action?, accepted: Int) -> Bool {
  match action {
    some(:step(called, from, to, inputs)) if called == model => was.state is :idle
      and was.tick == from == accepted
      and from < to
      and identical(now, Member { ..was, state: :stepping, tick: to, inputs })
    some(:save(called, tick, _)) if called == model => was.state is :stepped
      and was.tick == tick
      and identical(now, Member { ..was, state: :saving })
    some(:restore(called, tick)) if called == model =>
      was.state is :idle and identical(now, Member { ..was, state: :restoring, tick })
    some(:abandon(called)) if called == model =>
      was.state is :overtaken and identical(now, Member { ..was, state: :abandoned })
    some(:publish(..) | :pass(_)) =>
      now.state is :idle and was.tick == now.tick and identical(now.accepted, was.outputs)
    else => identical(was, now)
  }
}

fn Run.positions_where(self, test: fn(Member) -> Bool) -> List<Size> {
  claim every i, member in @members { result.has(i) == test(member) }

  var positions = List<Size>()
  for position, member in @members {
    if test(member) { positions.push(position) }
  }

  positions
}

fn Run.can_step(self, model: Size) -> Bool {
  proved require model < @members.size

  claim result == @is_ready(model)

  @members[model].state is :idle
    and @system.models[model].waits_for.all(other => @members[other].state is :stepped)
}

fn Run.begin_step(edit self, model: Size) -> Action {
  proved require @stop is none and not @is_starting and model < @members.size and @is_ready(model)

  inputs = @system.models[model].inputs.map(input => {
    source = @members[input.source]
    if input.is_feedback { source.guess[input.output] } else { source.outputs[input.output] }
  })

  edit member = @members[model]
  member.state = :stepping
  member.tick = @target
  member.inputs = inputs
  :step(model, @accepted, @target, inputs)
}

fn Run.begin_save(edit self, model: Size) -> Action {
  proved require model < @members.size and @members[model].state is :stepped
  proved require every member in @members { member.has_stepped() }

  @members[model].state = :saving
  :save(model, @target, @is_starting)
}

fn Run.begin_restore(edit self, model: Size) -> Action {
  proved require not @is_starting and model < @members.size and @members[model].state is :idle

  @members[model].state = :restoring
  @members[model].tick = @home()
  :restore(model, @home())
}

fn Run.accept(edit self) -> Action {
  proved require @stop is none and every member in @members { member.state is :saved }

  claim @accepted == old @target
  claim if (old self).has_nothing_to_report() {
    result is :pass(tick)
      and tick == @accepted
      and @published == old @published
      and @costs == old @costs
  } else {
    result is :publish(tick, outputs, events, over)
      and tick == @published == @accepted
      and identical(outputs, (old @members).map(member => member.outputs))
      and (every i, member in old @members { events.has(i) == member.has_event })
      and over == (if old @is_starting { [] } else { (old self).limits_over() })
      and (over.is_empty() or tick - old @accepted <= @settings.min_step)
      and every position, cost in @costs {
        cost.retries == old @costs[position].retries
          and cost.over == old @costs[position].over + if over.has(position) { 1 } else { 0 }
      }
  }

  claim not @is_starting
    and @stop?.outcome == if @accepted == @settings.end { :finished } else { none }
  claim @members.size == old @members.size
    and every i, member in @members { follows(old @members[i], member, i, result, @accepted) }

  over = if @is_starting { [] } else { @limits_over() }
  events = @positions_where(member => member.has_event)
  has_event = not events.is_empty()
  if not @is_starting {
    Settings { min_step, max_step, .. } = @settings
    @pace = @pace.after_accepting(has_event, @is_calm(), min_step, max_step)
  }

  has_moment = @settings.wants_moment_at(@target) or has_event or not over.is_empty()
  add_cost(edit @costs, over, Cost { over: 1 })
  for edit member in @members {
    member.accepted = member.outputs
    member.reset()
  }

  @is_starting = false
  @accepted = @target
  @target = min(@accepted + @pace.step_size, @settings.bound_after(@accepted))
  if @accepted == @settings.end { @stop = Stop { outcome: :finished } }
  if not has_moment { return :pass(@accepted) }
  @published = @accepted
  :publish(@accepted, @members.map(member => member.outputs), events, over)
}
