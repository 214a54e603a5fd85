// One run of a system, as a state machine that never waits. `next` says what to send, and `receive`
// takes the models' answers. Models, signals and limits go by their positions in the System.
//
// A run goes from its accepted tick to a target. Every model steps there, then every model saves,
// and then the target becomes the accepted tick, and is published unless report_every leaves it
// out. To back up, a run abandons that work, and each model that has moved is restored.
import ./member { Member, State }
import ./protocol { Outcome, Rounds, Span, Tick }
import ./wiring { Input, Limit, Model, System }

pub data Settings {
  start: Tick,
  end: Tick,
  max_step: Span,
  min_step: Span = 1,
  report_every: Span? = none,  // Its multiples are the grid ticks.
  max_rounds: Rounds,
} where start <= end and min_step <= max_step

spec fn Settings.is_on_grid(self, tick: Int) -> Bool {
  @report_every is some(spacing) and tick % spacing == 0
}

// The furthest that a step from this tick may go, which is the next grid tick or the end.
fn Settings.bound_after(self, tick: Tick) -> Tick {
  claim result == @end or (tick < result < @end and @is_on_grid(result))
  claim every between in tick + 1..result { not @is_on_grid(between) }

  spacing = @report_every else return @end
  min(tick - tick % spacing + spacing, @end)
}

// Whether a tick gets a moment even if its step has no event, and is over no limit.
fn Settings.wants_moment_at(self, tick: Tick) -> Bool {
  spacing = @report_every else return true
  tick % spacing == 0 or tick == @start or tick == @end
}

// `outputs` is none unless the model gave exactly the outputs that it declared.
pub type Answer =
  | stepped(outputs: List<F64>?, event: Tick?)
  | saved(outputs: List<F64>?)
  | restored
  | rejected
  | failed(message: Text)
  | malformed(problem: Text)

// Whether it has a value for each of a model's outputs, if it has any.
pub spec fn Answer.fits(self, outputs: Int) -> Bool {
  match self {
    :stepped(some(values), _) | :saved(some(values)) => values.size == outputs
    else => true
  }
}

pub type Action =
  | step(model: Size, from: Tick, to: Tick, inputs: List<F64>)
  | save(model: Size, tick: Tick, is_initial: Bool)
  | restore(model: Size, tick: Tick)
  | abandon(model: Size)
  | publish(tick: Tick, outputs: List<List<F64>>, events: List<Size>, over: List<Size>)
  | pass(tick: Tick)  // A step was accepted with no moment, so there's nothing to send.
  | end(stop: Stop, tick: Tick, unrestored: List<Size>, costs: List<Cost>)

// Why a run is ending, and the model that caused it.
pub data Stop { outcome: Outcome, model: Size? = none, message: Text? = none }

// How many steps were taken back while a limit was over, and how many moments named it.
pub data Cost { retries: Int = 0, over: Int = 0 }

pub type Run {
  pub readonly system: Frozen<System>,
  settings: Settings,
  pub readonly members: List<Member>,
  costs: List<Cost>,  // One for each of the system's limits.
  published: Tick,    // The tick of the last moment, or the start if there has been none.
  accepted: Tick,     // The last tick that every model saved, or the start.
  target: Tick,
  step_size: Span,
  // If the step was cut short to an event at the target, the next step_size unless an event recurs.
  size_if_no_event: Span? = none,
  has_shrunk: Bool = false,  // Whether step_size was cut since the accepted tick.
  has_split: Bool = false,   // Whether a step was cut short of its event since the accepted tick.
  is_starting: Bool = true,  // Nothing has been published yet.
  pub readonly stop: Stop? = none,
}
  claim @accepted <= @target <= @settings.end
  claim @target - @accepted <= @settings.max_step and @step_size <= @settings.max_step
  claim if @size_if_no_event is some(size) { size <= @settings.max_step }
  claim if @is_starting { @accepted == @target } else { @accepted < @target or @stop is not none }
  claim @settings.start <= @published <= @accepted
  claim if @is_starting { @accepted == @settings.start }
  claim if @settings.report_every is none { @published == @accepted }

  // No grid tick lies between the last moment and the target, so none is stepped over or left out.
  claim every tick in @published + 1..@target { not @settings.is_on_grid(tick) }

  // Only accepting a step counts as publishing.
  claim every method except [next, accept] {
    @published == old @published and @is_starting == old @is_starting
  }

  // A run has only finished if it has published its end.
  claim if @stop?.outcome == :finished { @published == @settings.end and not @is_starting }

  // A run never starts over, changes its mind about stopping, or changes its end or its system.
  claim every method {
    (old @is_starting or not @is_starting)
      and (old @stop is none or @stop == old @stop)
      and @settings == old @settings
      and identical(@system, old @system)
  }

  // Until one is accepted, steps only get shorter. So one that was given up is never accepted.
  claim every method {
    @accepted > old @accepted or old @is_starting or @target <= old @target
  }

  // Work only counts if it's for the current target, and none does once the run is stopping.
  claim every member in @members {
    if member.is_working() { member.tick == @target and @stop is none }
  }

  // Nothing moves before the first moment is published.
  claim if @is_starting {
    every member in @members {
      member.tick == @accepted
        and member.state is not :stepping
        and (member.is_working() or @stop is not none)
    }
  }

  // Each model has a value for each of its outputs, from when it first reports them.
  claim @members.size == @system.models.size and every i, member in @members {
    member.has_values(@system.models[i].outputs.size, @is_starting)
  }

  // Each new target starts from a first round, so no guess comes from a step that was given up.
  claim every method {
    (@target == old @target and @accepted == old @accepted)
      or every member in @members { member.rounds == 0 }
  }

  // A loop's first round guesses the values at the accepted tick.
  claim every member in @members {
    member.rounds > 0 or identical(member.guess, member.accepted)
  }

  // Whatever a model's step waited for still counts.
  claim if not @is_starting {
    every i, member in @members {
      if member.is_working() {
        member.inputs.size == @system.models[i].inputs.size
          and every other in @system.models[i].waits_for { @members[other].has_stepped() }
      }
    }
  }

  // A run that has lost a model is stopping.
  claim every member in @members { member.state is not :lost or @stop is not none }

  // No model saves until they have all stepped.
  claim if any member in @members { member.state is :saving | :saved } {
    every member in @members { member.has_stepped() }
  }

  // A loop only counts as having stepped if it agrees, and so does a model that's in no loop.
  claim if not @is_starting {
    every i, model in @system.models {
      if every other in model.group { @members[other].has_stepped() } {
        is_agreed(model, @members[i], @members)
      }
    }
  }

  // A step that's over a limit only counts, and so is only saved, if it's at most min_step long.
  claim if not @is_starting and every member in @members { member.has_stepped() } {
    @target - @accepted <= @settings.min_step
      or every limit in @system.limits { not is_over(limit, @members) }
  }

  // Limits only take back so many steps from each tick, so their counts can't overflow.
  claim @costs.size == @system.limits.size and every cost in @costs {
    0 <= cost.over <= @accepted
      and 0 <= cost.retries
      and cost.retries + @retries_left() <= 64 * (@accepted + 1)
      and (cost == Cost {} or not @is_starting)
  }

// Whether a source's latest output is more than max_change from its output at the accepted tick.
spec fn is_over(limit: Limit, members: [Member]) -> Bool {
  members.get(limit.from.model) is some(source)
    and source.outputs.get(limit.from.signal) is some(now)
    and source.accepted.get(limit.from.signal) is some(before)
    and (now - before).abs() > limit.max_change
}

// Whether a limit is on one of this model's inputs, and its latest step was given a value there
// that's more than max_change from the source's output at the accepted tick.
spec fn is_jump(limit: Limit, model: Int, members: [Member]) -> Bool {
  limit.to.model == model
    and members.get(model) is some(sink)
    and sink.inputs.get(limit.to.signal) is some(given)
    and members.get(limit.from.model) is some(source)
    and source.accepted.get(limit.from.signal) is some(before)
    and (given - before).abs() > limit.max_change
}

// Whether a model was given a jump, on a step that a limit may still shorten.
spec fn Run.has_needless_jump(self, model: Int) -> Bool {
  @target - @accepted > @settings.min_step
    and any limit in @system.limits { is_jump(limit, model, @members) }
}

// The most steps that limits can still take back before one is accepted.
spec fn Run.retries_left(self) -> Int {
  span = @target - @accepted
  (if @has_split { 0 } else { 1 }) + if span <= @settings.min_step { 0 } else { span.bit_width() }
}

// Whether each input of a model's latest step is within its tolerance of its source's output.
spec fn is_agreed(model: Model, member: Member, members: [Member]) -> Bool {
  every i, input in model.inputs {
    member.inputs.get(i) is some(given)
      and members.get(input.source) is some(source)
      and source.outputs.get(input.output) is some(produced)
      and wiring.is_within(input.tolerance, given, produced)
  }
}

// The models are at the start already, so a run begins as if they had just stepped there.
pub fn Run.new(take system: Frozen<System>, settings: Settings) -> Run {
  claim result.is_starting and result.accepted == settings.start and result.settings == settings
  claim identical(result.system, old system) and result.stop is none
  claim every member in result.members { not member.is_called() }
  claim every cost in result.costs { cost == Cost {} }

  members = List.filled(system.models.size, Member { state: :stepped, tick: settings.start })
  costs = List.filled(system.limits.size, Cost {})
  Settings { start, max_step, .. } = settings
  Run {
    system,
    settings,
    members,
    costs,
    published: start,
    accepted: start,
    target: start,
    step_size: max_step,
  }
}

// ## What to send

// Returns none if the run is waiting for an answer. After `:end`, drop the run.
pub fn Run.next(edit self) -> Action? {
  claim never panics

  // **Accepting.** A step is accepted only when every model has saved exactly that tick. Ticks only
  // go forward, and nothing is accepted once a run is stopping.
  claim if result is some(:publish(tick, ..) | :pass(tick)) {
    (every member in old @members { member.state is :saved and member.tick == tick })
      and (old @is_starting or old @accepted < tick)
      and tick == @accepted <= @settings.end
      and old @stop is none
      and not @is_starting
  } else {
    @accepted == old @accepted and @is_starting == old @is_starting
  }

  // **Publishing.** A moment has what the models gave for its step. The first is at the start, and
  // no grid tick lies between two in a row.
  claim if result is some(:publish(tick, outputs, events, _)) {
    tick == @published
      and (if old @is_starting { tick == @settings.start } else { old @published < tick })
      and (every between in old @published + 1..tick { not @settings.is_on_grid(between) })
      and identical(outputs, (old @members).map(member => member.outputs))
      and every i, member in old @members { events.has(i) == member.has_event }
  } else {
    @published == old @published and @is_starting == old @is_starting
  }

  // **Leaving out.** An accepted step has no moment exactly when there's nothing to report.
  claim if result is some(:publish(..) | :pass(_)) {
    (result is some(:pass(_))) == (old self).has_nothing_to_report()
  }

  // **Agreeing.** What each model was given for an accepted step agrees with what was produced.
  claim if result is some(:publish(..) | :pass(_)) and not old @is_starting {
    every i, model in @system.models { is_agreed(model, old @members[i], old @members) }
  }

  // **Limits.** A moment names exactly the limits that it's over, in their order. The first is over
  // none, and nor is one that ends a step longer than min_step.
  claim if result is some(:publish(tick, _, _, over)) {
    (over.is_empty() or tick - old @accepted <= @settings.min_step)
      and (every i in 1..over.size { over[i - 1] < over[i] })
      and (every position in over { position < @system.limits.size })
      and every position, limit in @system.limits {
        over.has(position) == (not old @is_starting and is_over(limit, old @members))
      }
  }

  // A step that's over, and longer than min_step, is never saved.
  claim if result is some(:save(_, tick, _)) and tick - @accepted > @settings.min_step {
    every limit in @system.limits { not is_over(limit, @members) }
  }

  // **Costs.** Each moment that names a limit is counted, and a run ends with its counts.
  claim @costs.size == old @costs.size and every position, cost in @costs {
    is_named = result is some(:publish(_, _, _, over)) and over.has(position)
    cost.retries == old @costs[position].retries
      and cost.over == old @costs[position].over + if is_named { 1 } else { 0 }
  }

  claim if result is some(:end(_, _, _, costs)) { costs == @costs }

  // **Finishing.** A run only stops by itself once it has published its end.
  claim if old @stop is none {
    if result is some(:publish(tick, ..)) and tick == @settings.end {
      @stop?.outcome == :finished
    } else {
      @stop is none
    }
  }

  // **Ending.** When a run ends, each model is at the last moment with no callback, or it's named.
  claim if result is some(:end(stop, tick, unrestored, _)) {
    @stop == stop and tick == @published and every i, member in @members {
      if member.state is :lost {
        unrestored.has(i)
      } else {
        member.state is :idle and member.tick == tick and not unrestored.has(i)
      }
    }
  }

  // **Inputs.** A step is given its sources' outputs for the same tick, or inside a loop, a guess.
  claim if result is some(:step(model, _, to, inputs)) {
    model < @members.size
      and inputs.size == @system.models[model].inputs.size
      and every i, input in @system.models[model].inputs {
        is_supplied(inputs[i], input, old @members[input.source], to)
      }
  }

  // **Waiting.** A run only ever waits for an answer, and if it's stopping, not for new work.
  claim if result is none { @is_waiting() }
  claim if result is none and @stop is not none {
    any member in @members { member.state is :restoring | :abandoned }
  }

  // It doesn't hold back a model that could step, so independent models step together.
  claim if result is none and @stop is none {
    every model in 0..@members.size { not @is_ready(model) }
  }

  // **Callbacks.** A model is only called when it has no callback. It only steps from the accepted
  // tick, only saves where it has stepped to, and is only restored to the accepted tick, or to the
  // last moment once the run is stopping.
  claim if result is some(:restore(_, tick)) {
    tick == if @stop is none { @accepted } else { @published }
  }

  claim @members.size == old @members.size
  claim every i, member in @members { follows(old @members[i], member, i, result, @accepted) }

  if @members.find_where(member => member.state is :overtaken) is some(model) {
    @members[model].state = :abandoned
    return :abandon(model)
  }

  moved = @members.find_where(member => member.state is :idle and member.tick != @home())
  if moved is some(model) { return @begin_restore(model) }

  if @stop is some(stop) {
    if @members.any(member => member.is_called()) { return none }
    return :end(stop, @published, @positions_where(member => member.state is :lost), @costs)
  }

  if @members.all(member => member.state is :saved) { return @accept() }
  if @members.all(member => member.has_stepped()) {
    return @begin_save(try @members.find_where(member => member.state is :stepped))
  }

  for model in 0..@members.size {
    invariant every earlier in 0..model { not @is_ready(earlier) }

    if @can_step(model) { return @begin_step(model) }
  }

  prove every model in 0..@members.size {
    if @members[model].state is :idle { @is_waiting() }
  } by {
    waits_on_a_callback(self, model)
  }

  none
}

// Where a model belongs when it has no work that counts. A run that's stopping gives up the steps
// since its last moment, since the caller was never sent their values.
fn Run.home(self) -> Tick {
  if @stop is none { @accepted } else { @published }
}

// Whether the step to the target is one that report_every leaves out.
spec fn Run.has_nothing_to_report(self) -> Bool {
  @settings.report_every is not none
    and not @is_starting
    and @target != @settings.end
    and not @settings.is_on_grid(@target)
    and (every member in @members { not member.has_event })
    and every limit in @system.limits { not is_over(limit, @members) }
}

// Whether the caller owes the run an answer.
pub spec fn Run.is_waiting(self) -> Bool {
  any member in @members {
    member.state is :stepping | :saving | :restoring | :abandoned
  }
}

spec fn Run.is_ready(self, model: Int) -> Bool {
  require 0 <= model < @members.size

  @members[model].state is :idle
    and every other in @system.models[model].waits_for { @members[other].state is :stepped }
}

// A model that can't step waits for one whose turn is earlier, and so on, down to one that's
// called.
proof fn waits_on_a_callback(run: Run, model: Size) {
  require model < run.members.size and run.members[model].state is :idle
  require every other in 0..run.members.size { not run.is_ready(other) }
  require every member in run.members { member.state is not :overtaken | :lost }
  decreases (run.system.models[model].turn.stage, run.system.models[model].turn.rank)

  claim run.is_waiting()

  blocker = run.system.models[model].waits_for.first_where(
    other => run.members[other].state is not :stepped
  )
  if blocker is some(other) and run.members[other].state is :idle {
    waits_on_a_callback(run, other)
  }
}

spec fn is_supplied(value: F64, input: Input, source: Member, tick: Int) -> Bool {
  if input.is_feedback { return identical(source.guess.get(input.output), value) }
  source.state is :stepped
    and source.tick == tick
    and identical(source.outputs.get(input.output), value)
}

// Whether an action may be sent while a model is as `was`, and leaves it as `now`.
spec fn follows(was: Member, now: Member, model: Int, action: Action?, accepted: Int) -> Bool {
  match action {
    some(:step(called, from, to, inputs)) if called == model => was.state is :idle
      and was.tick == from == accepted
      and from < to
      and identical(now, Member { ..was, state: :stepping, tick: to, inputs })
    some(:save(called, tick, _)) if called == model => was.state is :stepped
      and was.tick == tick
      and identical(now, Member { ..was, state: :saving })
    some(:restore(called, tick)) if called == model =>
      was.state is :idle and identical(now, Member { ..was, state: :restoring, tick })
    some(:abandon(called)) if called == model =>
      was.state is :overtaken and identical(now, Member { ..was, state: :abandoned })
    some(:publish(..) | :pass(_)) =>
      now.state is :idle and was.tick == now.tick and identical(now.accepted, was.outputs)
    else => identical(was, now)
  }
}

fn Run.positions_where(self, test: fn(Member) -> Bool) -> List<Size> {
  claim every i, member in @members { result.has(i) == test(member) }

  var positions = List<Size>()
  for position, member in @members {
    if test(member) { positions.push(position) }
  }

  positions
}

fn Run.can_step(self, model: Size) -> Bool {
  proved require model < @members.size

  claim result == @is_ready(model)

  @members[model].state is :idle
    and @system.models[model].waits_for.all(other => @members[other].state is :stepped)
}

fn Run.begin_step(edit self, model: Size) -> Action {
  proved require @stop is none and not @is_starting and model < @members.size and @is_ready(model)

  inputs = @system.models[model].inputs.map(input => {
    source = @members[input.source]
    if input.is_feedback { source.guess[input.output] } else { source.outputs[input.output] }
  })

  edit member = @members[model]
  member.state = :stepping
  member.tick = @target
  member.inputs = inputs
  :step(model, @accepted, @target, inputs)
}

fn Run.begin_save(edit self, model: Size) -> Action {
  proved require model < @members.size and @members[model].state is :stepped
  proved require every member in @members { member.has_stepped() }

  @members[model].state = :saving
  :save(model, @target, @is_starting)
}

fn Run.begin_restore(edit self, model: Size) -> Action {
  proved require not @is_starting and model < @members.size and @members[model].state is :idle

  @members[model].state = :restoring
  @members[model].tick = @home()
  :restore(model, @home())
}

fn Run.accept(edit self) -> Action {
  proved require @stop is none and every member in @members { member.state is :saved }

  claim @accepted == old @target
  claim if (old self).has_nothing_to_report() {
    result is :pass(tick)
      and tick == @accepted
      and @published == old @published
      and @costs == old @costs
  } else {
    result is :publish(tick, outputs, events, over)
      and tick == @published == @accepted
      and identical(outputs, (old @members).map(member => member.outputs))
      and (every i, member in old @members { events.has(i) == member.has_event })
      and over == (if old @is_starting { [] } else { (old self).limits_over() })
      and (over.is_empty() or tick - old @accepted <= @settings.min_step)
      and every position, cost in @costs {
        cost.retries == old @costs[position].retries
          and cost.over == old @costs[position].over + if over.has(position) { 1 } else { 0 }
      }
  }

  claim not @is_starting
    and @stop?.outcome == if @accepted == @settings.end { :finished } else { none }
  claim @members.size == old @members.size
    and every i, member in @members { follows(old @members[i], member, i, result, @accepted) }

  over = if @is_starting { [] } else { @limits_over() }
  events = @positions_where(member => member.has_event)
  if not @is_starting {
    @step_size = @next_step_size(has_event: not events.is_empty())
  }

  has_moment = @settings.wants_moment_at(@target) or not events.is_empty() or not over.is_empty()
  add_cost(edit @costs, over, Cost { over: 1 })
  for edit member in @members {
    member.accepted = member.outputs
    member.reset()
  }

  @size_if_no_event = none
  @has_shrunk = false
  @has_split = false
  @is_starting = false
  @accepted = @target
  @target = min(@accepted + @step_size, @settings.bound_after(@accepted))
  if @accepted == @settings.end { @stop = Stop { outcome: :finished } }
  if not has_moment { return :pass(@accepted) }
  @published = @accepted
  :publish(@accepted, @members.map(member => member.outputs), events, over)
}

// An event that doesn't recur lies further on in the step that it cut short, or came from a wild
// guess. Either way, another step as long would be cut short too.
fn Run.next_step_size(self, has_event: Bool) -> Span {
  proved require not @is_starting

  if not has_event and @size_if_no_event is some(size) { return size }
  if @may_grow() { min(2 * @step_size, @settings.max_step) } else { @step_size }
}

// A step would probably be taken back if it grew just after it was cut, or while a signal moves by
// more than half of its limit. No limit holds it below min_step.
fn Run.may_grow(self) -> Bool {
  proved require not @is_starting

  if @has_shrunk { return false }
  @step_size < @settings.min_step
    or not @system.limits.any(limit => 2.0 * @change(limit) > limit.max_change)
}

// ## What comes back

// Takes the answer to the one callback that a model has. If that's a wrong reply which the model
// isn't blamed for, this returns what's wrong with it, since the run's end won't say.
pub fn Run.receive(edit self, model: Size, answer: Answer) -> Text? {
  proved require model < @members.size and @members[model].is_called()
  proved require answer.fits(@system.models[model].outputs.size)

  claim never panics

  // **Good replies.** A reply that does what was asked never stops a run, unless its loop
  // disagrees.
  claim if old @stop is none and @stop is some(stop) {
    stop.outcome is :no_agreement or not does_as_asked(old @members[model], answer, @is_starting)
  }

  // **Shrinking.** A run only gives up on a step once it's one tick long.
  claim if old @stop is none and @stop?.outcome is some(:no_agreement | :step_rejected) {
    old @target == @accepted + 1
  }

  // **Late replies.** The answer to an abandoned callback frees its model, and changes nothing
  // else.
  claim if old @members[model].state is :overtaken | :abandoned { @has_only_freed(old self, model) }

  // **Backing up.** After a rejection, or an event partway, no work on that step counts any longer.
  claim if old @members[model].state is :stepping {
    match answer {
      :rejected => @has_no_work()
        and if old @target == @accepted + 1 {
          @stop?.outcome == :step_rejected
        } else {
          @stop is none and @target < old @target
        }
      :stepped(_, some(event)) if @accepted < event < old @target =>
        @has_no_work() and @target == event
      else => true
    }
  }

  // **Failures.** No work counts after a model has failed. If it was given a repeated round's guess
  // the step is halved, down to one tick, and if it was given a jump that a limit forbids, down to
  // min_step. Otherwise the run stops with that model's message.
  spec called = old @members[model]
  spec span = old @target - old @accepted
  spec is_protected =
    called.state is :stepping and called.rounds == 0 and (old self).has_needless_jump(model)
  claim if answer is :failed(message) and called.state is not :overtaken | :abandoned {
    @has_no_work()
      and if called.state is :stepping and called.rounds > 0 and span > 1 {
        @stop is none and @target == @accepted + span / 2
      } else if is_protected {
        @stop is none and @target == @accepted + max(span / 2, @settings.min_step)
      } else {
        @stop == (old @stop else Stop { outcome: :model_failed, model, message })
      }
  }

  // **Wrong replies.** The same goes for every wrong reply to a step, except for the outcome.
  spec is_wrong =
    called.state is :stepping and is_wrong_for_step(answer, old @accepted, old @target)
  claim if is_wrong {
    @has_no_work()
      and if called.rounds > 0 and span > 1 {
        @stop is none and @target == @accepted + span / 2
      } else if is_protected {
        @stop is none and @target == @accepted + max(span / 2, @settings.min_step)
      } else {
        @stop?.outcome == if called.rounds > 0 { :no_agreement } else { :bad_reply }
      }
  }

  // A wrong reply is returned exactly when the model isn't blamed for it, unless it's late.
  claim (result is not none) == (is_wrong and (called.rounds > 0 or is_protected))

  // A failure or a wrong reply counts a retry for exactly the limits that protected the model.
  claim if is_wrong or answer is :failed(_) {
    every position, limit in @system.limits {
      added = if is_protected and is_jump(limit, model, old @members) { 1 } else { 0 }
      @costs[position].over == old @costs[position].over
        and @costs[position].retries == old @costs[position].retries + added
    }
  }

  // A model only counts as having stepped, saved or been restored on its own word.
  claim @members.size == old @members.size and @accepted == old @accepted
  claim every i, member in @members {
    is_earned(old @members[i], member, if i == model { answer } else { none }, @is_starting)
  }

  claim every i, member in @members {
    member.is_called() == (i != model and old @members[i].is_called())
  }

  state = @members[model].state
  var to_report: Text? = none
  match answer {
    _ if state is :overtaken | :abandoned => {}
    _ if @problem_with(state, answer) is some(problem) => {
      is_excused = @excuse(model, :no_agreement, too_short)
      if is_excused { to_report = problem } else { @blame(model, :bad_reply, problem) }
    }
    :failed(message) => if not @excuse(model, :model_failed, message) {
      @blame(model, :model_failed, message)
    }
    :stepped(outputs, event) => @finish_step(model, outputs, event)
    :rejected => @shrink(model, :step_rejected)
    :saved(outputs) => @finish_save(model, outputs)
    :restored => {}
    :malformed(_) => panic("that always has a problem")
  }

  if state is :restoring and answer is not :restored {
    @members[model].state = :lost
  } else if @members[model].is_called() {
    @free(model)
  }

  to_report
}

const wrong_outputs = "the reply must have exactly the outputs that the model declared"
const wrong_event = "an event must be after the step's start, and not past its end"

// What's wrong with an answer from a model in this state, if anything.
fn Run.problem_with(self, state: State, answer: Answer) -> Text? {
  match (state, answer) {
    (_, :malformed(problem)) => problem
    (:stepping, :stepped(_, some(tick))) if tick != @target => if @accepted < tick < @target {
      none
    } else {
      wrong_event
    }
    (:stepping, :stepped(none, _)) => wrong_outputs
    (:saving, :saved(none)) if @is_starting => wrong_outputs
    (:stepping, :stepped(..) | :rejected) | (:saving, :saved(_)) | (:restoring, :restored) => none
    (_, :failed(_)) => none
    else => "that reply doesn't answer the callback"
  }
}

// Gives up the step of a model that failed or answered wrongly, if what it was given may be the
// cause, and returns whether it did. `outcome` and `message` are as for `shrink`.
fn Run.excuse(edit self, model: Size, outcome: Outcome, message: Str) -> Bool {
  proved require model < @members.size and outcome is not :finished

  if @members[model].state is not :stepping { return false }
  if @members[model].rounds == 0 { return @back_up_for_jumps(model) }

  // A loop that diverges feeds its models ever wilder guesses, until they overflow or fail.
  @shrink(model, outcome, message)
  true
}

// Ends a callback that leaves no result.
fn Run.free(edit self, model: Size) {
  proved require model < @members.size
  proved require @members[model].state is :overtaken | :abandoned | :restoring

  claim @has_only_freed(old self, model)

  @members[model].state = :idle
}

pub spec fn Run.has_only_freed(self, was: Run, model: Int) -> Bool {
  identical(self, Run { ..was, members: @members })
    and @members.size == was.members.size
    and every i, member in was.members {
      identical(@members[i], if i == model { Member { ..member, state: :idle } } else { member })
    }
}

spec fn does_as_asked(member: Member, answer: Answer, is_starting: Bool) -> Bool {
  match answer {
    :stepped(outputs, event) =>
      member.state is :stepping and outputs is not none and (event else member.tick) == member.tick
    :saved(outputs) => member.state is :saving and (outputs is not none or not is_starting)
    :restored => member.state is :restoring
    else => false
  }
}

// Whether it's none of the replies that README.md allows to a step.
spec fn is_wrong_for_step(answer: Answer, from: Int, to: Int) -> Bool {
  match answer {
    :rejected | :failed(_) => false
    :stepped(_, some(event)) if from < event < to => false
    :stepped(some(_), event) => (event else to) != to
    else => true
  }
}

spec fn Run.has_no_work(self) -> Bool {
  every member in @members { not member.is_working() }
}

// Whether a model may go from `was` to `now` on giving this answer, or on giving none.
spec fn is_earned(was: Member, now: Member, answer: Answer?, is_starting: Bool) -> Bool {
  is_same_step(was, now) and match answer {
    none => is_kept_or_abandoned(was, now)
    some(given) => match now.state {
      :stepped => was.state is :stepping
        and given is :stepped(some(outputs), event)
        and identical(now.outputs, outputs)
        and (event else now.tick) == now.tick
        and now.has_event == (event is not none)
      :saved => was.state is :saving
        and given is :saved(outputs)
        and identical(now.outputs, if is_starting { outputs } else { was.outputs })
        and now.has_event == was.has_event
      :idle => was.state is not :restoring or given is :restored
      :lost => was.state is :restoring and given is not :restored
      else => false
    }
  }
}

spec fn is_kept_or_abandoned(was: Member, now: Member) -> Bool {
  is_same_step(was, now)
    and identical(now.outputs, was.outputs)
    and now.has_event == was.has_event
    and match now.state {
      :overtaken => was.state is :overtaken | :stepping | :saving
      :idle => was.state is :idle | :stepped | :saved
      else => now.state == was.state
    }
}

// A guess only ever changes to the accepted values, or to those of a round that disagreed.
spec fn is_same_step(was: Member, now: Member) -> Bool {
  now.tick == was.tick
    and identical(now.inputs, was.inputs)
    and identical(now.accepted, was.accepted)
    and (identical(now.guess, was.guess)
      or identical(now.guess, now.accepted)
      or identical(now.guess, now.outputs))
}

fn Run.finish_step(edit self, model: Size, outputs: List<F64>?, event: Tick?) {
  proved require not @is_starting and model < @members.size and @members[model].state is :stepping
  proved require if outputs is some(values) { values.size == @system.models[model].outputs.size }
  proved require not is_wrong_for_step(:stepped(outputs, event), @accepted, @target)

  claim @stop is none or (@stop?.outcome == :no_agreement and old @target == @accepted + 1)
  claim if event is some(tick) and @accepted < tick < old @target {
    @has_no_work() and @target == tick
  }

  claim @members.size == old @members.size and @accepted == old @accepted and not @is_starting
  claim every i, member in @members { i == model or is_kept_or_abandoned(old @members[i], member) }
  claim if @members[model].state is :overtaken {
    is_same_step(old @members[model], @members[model])
  } else {
    @members[model].state is :stepped
      and is_earned(old @members[model], @members[model], :stepped(outputs, event), false)
  }

  if event is some(tick) and tick != @target {
    return @retry(tick, size_if_no_event: (@target - @accepted) / 2)
  }

  @members[model].outputs = outputs else panic("a whole step has outputs")
  @members[model].has_event = event is not none
  @settle(model)
}

fn Run.finish_save(edit self, model: Size, outputs: List<F64>?) {
  proved require model < @members.size and @members[model].state is :saving
  proved require if outputs is some(values) { values.size == @system.models[model].outputs.size }
  proved require outputs is not none or not @is_starting

  claim @stop is none

  if @is_starting {
    @members[model].outputs = outputs else panic("an initial save has outputs")
  }

  @members[model].state = :saved
}

// ## Backing up

// Whether a model's step was given the values that its sources produced.
fn Run.agrees(self, model: Size) -> Bool {
  proved require model < @members.size and not @is_starting and @members[model].is_working()

  claim result == is_agreed(@system.models[model], @members[model], @members)

  every i, input in @system.models[model].inputs {
    input.agrees(@members[model].inputs[i], @members[input.source].outputs[input.output])
  }
}

// Counts a model's step, unless it's the last of its loop and the loop disagrees. Then the loop
// steps again. No other model has seen its values, so the rest of the system keeps its work.
// The last step of all doesn't count either if a limit calls for a shorter one.
fn Run.settle(edit self, model: Size) {
  proved require not @is_starting and model < @members.size and @members[model].state is :stepping

  claim @members.size == old @members.size and @accepted == old @accepted and not @is_starting
  claim @stop is none or (@stop?.outcome == :no_agreement and old @target == @accepted + 1)
  claim every i, member in @members {
    if i == model and member.state is :stepped {
      identical(member, Member { ..old @members[i], state: :stepped })
    } else {
      is_kept_or_abandoned(old @members[i], member) and (i != model or member.state is :overtaken)
    }
  }

  group = @system.models[model].group
  is_last = group.all(other => other == model or @members[other].state is :stepped)
  disagreeing = if is_last { group.first_where(other => not @agrees(other)) } else { none }
  if disagreeing is some(culprit) {
    rounds = @members[culprit].rounds + 1
    if rounds >= @settings.max_rounds { return @shrink(culprit, :no_agreement) }
    return repeat_step(edit @members, group, rounds)
  }

  if @only_waits_for(model) and @back_up_for_limits() { return }
  @members[model].state = :stepped
}

fn Run.only_waits_for(self, model: Size) -> Bool {
  every other, member in @members { other == model or member.state is :stepped }
}

fn repeat_step(edit members: [Member], group: [Size], rounds: Size) {
  proved require every model in group { model < members.size }

  claim every i, member in members {
    identical(member, if group.has(i) { (old members[i]).repeated(rounds) } else { old members[i] })
  }

  for model in group {
    edit member = members[model]
    member.abandon()
    member.guess = member.outputs
    member.rounds = rounds
  }
}

const too_short = "a step of one tick can't be shrunk"

// Tries again with half the step, or stops with `outcome` and `message` if it can't be any shorter.
fn Run.shrink(edit self, model: Size, outcome: Outcome, message: Str = too_short) {
  proved require outcome is not :finished

  claim if old @stop is none and @stop is some(stop) {
    stop.outcome == outcome and @target <= @accepted + 1
  }

  claim @accepted == old @accepted and @members.size == old @members.size
  claim every i, member in @members {
    not member.is_working() and is_kept_or_abandoned(old @members[i], member)
  }

  claim if old @target > @accepted + 1 {
    @stop == old @stop and @target == @accepted + (old @target - @accepted) / 2
  } else {
    @stop == (old @stop else Stop { outcome, model, message })
  }

  half = Span.of((@target - @accepted) / 2) else return @blame(model, outcome, message)
  @cut_step(half)
}

fn Run.cut_step(edit self, size: Span) {
  proved require @accepted + size < @target

  claim @members.size == old @members.size and @target == @accepted + size
  claim identical(self, Run {
    ..old self,
    target: @target,
    step_size: size,
    size_if_no_event: none,
    has_shrunk: true,
    members: @members,
  })

  claim every i, member in @members {
    not member.is_working() and is_kept_or_abandoned(old @members[i], member)
  }

  @step_size = size
  @has_shrunk = true
  @retry(@accepted + size)
}

fn Run.retry(edit self, target: Tick, size_if_no_event: Span? = none) {
  proved require @accepted < target < @target
  proved require if size_if_no_event is some(size) { size <= @settings.max_step }

  claim @members.size == old @members.size
    and identical(self, Run { ..old self, target, size_if_no_event, members: @members })
  claim every i, member in @members {
    not member.is_working() and is_kept_or_abandoned(old @members[i], member)
  }

  @target = target
  @size_if_no_event = size_if_no_event
  for edit member in @members { member.reset() }
}

// ## Limits

// How far a limited signal has moved since the accepted tick.
fn Run.change(self, limit: Limit) -> F64 {
  proved require not @is_starting and wiring.has_output(@system.models, limit.from)

  source = @members[limit.from.model]
  (source.outputs[limit.from.signal] - source.accepted[limit.from.signal]).abs()
}

fn Run.limits_over(self) -> List<Size> {
  proved require not @is_starting

  claim every i in 1..result.size { result[i - 1] < result[i] }
  claim every position in result { position < @system.limits.size }
  claim every position, limit in @system.limits { result.has(position) == is_over(limit, @members) }

  var over = List<Size>()
  for position, limit in @system.limits {
    if @change(limit) > limit.max_change { over.push(position) }
  }

  over
}

// Judges a step that every model has made, and returns whether it was taken back.
fn Run.back_up_for_limits(edit self) -> Bool {
  proved require not @is_starting and every member in @members { member.is_working() }

  // **Judging.** A step that's over goes back to the tick before its event, once, and otherwise is
  // halved down to min_step. Any other step is left alone.
  spec length = old @target - old @accepted
  spec is_any_over = any limit in (old @system).limits { is_over(limit, old @members) }
  spec splits = length > 1
    and not old @has_split
    and any member in old @members { member.has_event }
  claim result == (is_any_over and (splits or length > @settings.min_step))
  claim if not result {
    identical(self, old self)
  } else if splits {
    @target == old @target - 1
      and @has_split
      and @step_size == old @step_size
      and @has_shrunk == old @has_shrunk
  } else {
    @target - @accepted == @step_size == max(length / 2, @settings.min_step) and @has_shrunk
  }

  // A limit never ends a run, and a step that it takes back is given up for a shorter one.
  claim @stop == old @stop and @accepted == old @accepted and not @is_starting
  claim if result { @has_no_work() and @target < old @target }
  claim @members.size == old @members.size
    and every i, member in @members { is_kept_or_abandoned(old @members[i], member) }

  claim every position, limit in @system.limits {
    is_to_blame = result and is_over(limit, old @members)
    @costs[position].over == old @costs[position].over
      and @costs[position].retries == old @costs[position].retries + if is_to_blame { 1 } else { 0 }
  }

  span = @target - @accepted
  over = @limits_over()
  if over.is_empty() { return false }
  if span > 1 and not @has_split and @members.any(member => member.has_event) {
    // The event is probably a jump, which halving would take many tries to find. If it isn't, going
    // back a tick at a time would take far more, so this is only tried once.
    @has_split = true
    @retry(@target - 1)
  } else if span > @settings.min_step {
    @cut_step(max(span / 2, @settings.min_step))
  } else {
    return false
  }

  add_cost(edit @costs, over, Cost { retries: 1 })
  true
}

// The limits on a model's inputs that its step was given too large a change for. A source's latest
// output can't say, since in a loop it may be from a step that was given up.
fn Run.jumps_given(self, model: Size) -> List<Size> {
  proved require model < @members.size and @members[model].state is :stepping

  claim every i in 1..result.size { result[i - 1] < result[i] }
  claim every position in result { position < @system.limits.size }
  claim every position, limit in @system.limits {
    result.has(position) == is_jump(limit, model, @members)
  }

  var jumps = List<Size>()
  for position, Limit { from, to, max_change } in @system.limits {
    if to.model != model { continue }
    change = @members[model].inputs[to.signal] - @members[from.model].accepted[from.signal]
    if change.abs() > max_change { jumps.push(position) }
  }

  jumps
}

// Halves a step that a model couldn't make, if it was given a jump, and returns whether it did.
fn Run.back_up_for_jumps(edit self, model: Size) -> Bool {
  proved require model < @members.size and @members[model].state is :stepping

  claim result == (old self).has_needless_jump(model)
  claim if result {
    @has_no_work() and @target - @accepted == max((old @target - @accepted) / 2, @settings.min_step)
  } else {
    identical(self, old self)
  }

  claim @stop is none and @accepted == old @accepted
  claim @members.size == old @members.size
    and every i, member in @members { is_kept_or_abandoned(old @members[i], member) }
  claim every position, limit in @system.limits {
    added = if result and is_jump(limit, model, old @members) { 1 } else { 0 }
    @costs[position].over == old @costs[position].over
      and @costs[position].retries == old @costs[position].retries + added
  }

  span = @target - @accepted
  jumps = @jumps_given(model)
  if jumps.is_empty() or span <= @settings.min_step { return false }
  @cut_step(max(span / 2, @settings.min_step))
  add_cost(edit @costs, jumps, Cost { retries: 1 })
  true
}

fn add_cost(edit costs: [Cost], limits: [Size], added: Cost) {
  proved require every limit in limits { limit < costs.size }
  proved require every i in 1..limits.size { limits[i - 1] < limits[i] }

  claim every limit, cost in costs {
    cost.retries == old costs[limit].retries + (if limits.has(limit) { added.retries } else { 0 })
      and cost.over == old costs[limit].over + (if limits.has(limit) { added.over } else { 0 })
  }

  for done, limit in limits {
    invariant every other, cost in costs {
      is_done = limits[..done].has(other)
      cost.retries == old costs[other].retries + (if is_done { added.retries } else { 0 })
        and cost.over == old costs[other].over + (if is_done { added.over } else { 0 })
    }

    prove every i in 0..done { limits[i] < limit }

    costs[limit].retries += added.retries
    costs[limit].over += added.over
  }
}

// ## Stopping

// Gives up on a model that hasn't answered in time. It may still be working, so it isn't restored.
pub fn Run.give_up_on(edit self, model: Size) {
  proved require model < @members.size and @members[model].is_called()

  claim never panics
  claim @stop is not none and @accepted == old @accepted and @members.size == old @members.size
  claim every i, member in @members {
    if i == model { member.state is :lost } else { is_kept_or_abandoned(old @members[i], member) }
  }

  @blame(model, :timed_out, "the model didn't answer in time")
  @members[model].state = :lost
}

// Brings the models back to the last moment, and then ends the run. If it was stopping already,
// the first reason stands.
pub fn Run.halt(edit self, stop: Stop) {
  proved require stop.outcome is not :finished

  claim never panics
  claim @stop is not none and @accepted == old @accepted and @members.size == old @members.size
  claim every i, member in @members { is_kept_or_abandoned(old @members[i], member) }

  claim @stop == (old @stop else stop) and @has_no_work()

  if @stop is none { @stop = stop }
  for edit member in @members { member.abandon() }
}

fn Run.blame(edit self, model: Size, outcome: Outcome, message: Str) {
  proved require outcome is not :finished

  @halt(Stop { outcome, model, message })
}
