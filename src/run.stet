// One run of a system, as a state machine that never waits. `next` says what to send, and `receive`
// takes the models' answers. Models and their signals go by their positions in the System.
//
// A run goes from its accepted tick to a target. Every model steps there, then every model saves,
// and then the target is published and becomes the accepted tick. To back up, a run abandons that
// work, and each model that has moved is restored.
import ./member { Member }
import ./protocol { Outcome, Rounds, Span, Tick }
import ./wiring { System }

pub data Settings { start: Tick, end: Tick, max_step: Span, max_rounds: Rounds } where start <= end

// `outputs` is none unless the model gave exactly the outputs that it declared.
pub type Answer =
  | stepped(outputs: List<F64>?, event: Tick?)
  | saved(outputs: List<F64>?)
  | restored
  | rejected
  | failed(message: Text)
  | malformed(problem: Text)

pub type Action =
  | step(model: Size, from: Tick, to: Tick, inputs: List<F64>)
  | save(model: Size, tick: Tick, is_initial: Bool)
  | restore(model: Size, tick: Tick)
  | abandon(model: Size)
  | publish(tick: Tick, outputs: List<List<F64>>, events: List<Size>)
  | end(stop: Stop, tick: Tick, unrestored: List<Size>)

// Why a run is ending, and the model that caused it.
pub data Stop { outcome: Outcome, model: Size? = none, message: Text? = none }

pub type Run {
  pub readonly system: Frozen<System>,
  settings: Settings,
  members: List<Member>,
  accepted: Tick,  // The last tick that was published, or the start if none has been.
  target: Tick,
  step_size: Span,
  has_shrunk: Bool = false,  // Whether step_size was cut since the accepted tick.
  stop: Stop? = none,
}

// The models are at the start already, so a run begins as if they had just stepped there.
pub fn Run.new(take system: Frozen<System>, settings: Settings) -> Run {
  members = List.filled(system.models.size, Member { state: :stepped, tick: settings.start })
  Settings { start, max_step, .. } = settings
  Run { system, settings, members, accepted: start, target: start, step_size: max_step }
}

fn Run.is_starting(self) -> Bool { @target == @accepted }

// ## What to send

// Returns none if the run is waiting for an answer. After `:end`, drop the run.
pub fn Run.next(edit self) -> Action? {
  if @members.find_where(member => member.state is :overtaken) is some(model) {
    @members[model].state = :abandoned
    return :abandon(model)
  }

  moved = @members.find_where(member => member.state is :idle and member.tick != @accepted)
  if moved is some(model) { return @begin_restore(model) }

  if @stop is some(stop) {
    if @members.any(member => member.is_called()) { return none }
    return :end(stop, @accepted, @positions_where(member => member.state is :lost))
  }

  if @members.all(member => member.state is :saved) { return @publish() }
  if @members.all(member => member.has_stepped()) {
    return @begin_save(try @members.find_where(member => member.state is :stepped))
  }

  for model in 0..@members.size {
    if @can_step(model) { return @begin_step(model) }
  }

  none
}

fn Run.positions_where(self, test: fn(Member) -> Bool) -> List<Size> {
  var positions = List<Size>()
  for position, member in @members {
    if test(member) { positions.push(position) }
  }

  positions
}

fn Run.can_step(self, model: Size) -> Bool {
  @members[model].state is :idle
    and @system.models[model].waits_for.all(other => @members[other].state is :stepped)
}

fn Run.begin_step(edit self, model: Size) -> Action {
  inputs = @system.models[model].inputs.map(input => {
    source = @members[input.source]
    if input.is_feedback { source.guess[input.output] } else { source.outputs[input.output] }
  })

  edit member = @members[model]
  member.state = :stepping
  member.tick = @target
  member.inputs = inputs
  :step(model, @accepted, @target, inputs)
}

fn Run.begin_save(edit self, model: Size) -> Action {
  @members[model].state = :saving
  :save(model, @target, @is_starting())
}

fn Run.begin_restore(edit self, model: Size) -> Action {
  @members[model].state = :restoring
  @members[model].tick = @accepted
  :restore(model, @accepted)
}

fn Run.publish(edit self) -> Action {
  if not @is_starting() and not every model in 0..@members.size { @agrees(model) } {
    panic("every loop was repeated until it agreed")
  }

  for edit member in @members {
    member.published = member.outputs
    member.reset()
  }

  // A step that has only just been cut would probably fail again if it grew at once.
  if not @has_shrunk { @step_size = min(2 * @step_size, @settings.max_step) }
  @has_shrunk = false
  @accepted = @target
  @target = min(@accepted + @step_size, @settings.end)
  if @accepted == @settings.end { @stop = Stop { outcome: :finished } }
  events = @positions_where(member => member.has_event)
  :publish(@accepted, @members.map(member => member.outputs), events)
}

// ## What comes back

// Takes the answer to the one callback that a model has.
pub fn Run.receive(edit self, model: Size, answer: Answer) {
  require model < @members.size and @members[model].is_called()

  state = @members[model].state
  @members[model].state = :idle
  if state is :overtaken | :abandoned { return }

  match answer {
    :stepped(outputs, event) if state is :stepping => @finish_step(model, outputs, event)
    :rejected if state is :stepping => @shrink(model, :step_rejected)
    :saved(outputs) if state is :saving => @finish_save(model, outputs)
    :restored if state is :restoring => {}
    :failed(message) => @blame(model, :model_failed, message)
    :malformed(problem) => @blame(model, :bad_reply, problem)
    else => @blame(model, :bad_reply, "that reply doesn't answer the callback")
  }

  if state is :restoring and answer is not :restored { @members[model].state = :lost }
}

const wrong_outputs = "the reply must have exactly the outputs that the model declared"

fn Run.finish_step(edit self, model: Size, outputs: List<F64>?, event: Tick?) {
  if event is some(tick) and tick != @target {
    if @accepted < tick < @target { return @retry(tick) }
    return @blame(
      model,
      :bad_reply,
      "an event must be after the step's start, and not past its end",
    )
  }

  @members[model].outputs = outputs else return @blame(model, :bad_reply, wrong_outputs)
  @members[model].has_event = event is not none
  @members[model].state = :stepped
  @settle(@system.models[model].group)
}

fn Run.finish_save(edit self, model: Size, outputs: List<F64>?) {
  if @is_starting() {
    @members[model].outputs = outputs else return @blame(model, :bad_reply, wrong_outputs)
  }

  @members[model].state = :saved
}

// ## Backing up

// Whether a model's step was given the values that its sources produced.
fn Run.agrees(self, model: Size) -> Bool {
  every i, input in @system.models[model].inputs {
    input.agrees(@members[model].inputs[i], @members[input.source].outputs[input.output])
  }
}

// Repeats a loop's step if all of it has stepped and it disagrees. That's decided before any other
// model can see its values, so the rest of the system keeps its work.
fn Run.settle(edit self, group: [Size]) {
  if not group.all(model => @members[model].state is :stepped) { return }
  culprit = group.first_where(model => not @agrees(model)) else return
  if @members[culprit].rounds + 1 >= @settings.max_rounds { return @shrink(culprit, :no_agreement) }

  for model in group {
    edit member = @members[model]
    member.abandon()
    member.guess = member.outputs
    member.rounds += 1
  }
}

// Tries again with half the step, or stops with `outcome` if it can't be any shorter.
fn Run.shrink(edit self, model: Size, outcome: Outcome) {
  half = Span.of((@target - @accepted) / 2)
    else return @blame(model, outcome, "a step of one tick can't be shrunk")
  @step_size = half
  @has_shrunk = true
  @retry(@accepted + half)
}

fn Run.retry(edit self, target: Tick) {
  @target = target
  for edit member in @members { member.reset() }
}

// ## Stopping

// Gives up on a model that hasn't answered in time. It may still be working, so it isn't restored.
pub fn Run.give_up_on(edit self, model: Size) {
  require model < @members.size

  @members[model].state = :lost
  @blame(model, :timed_out, "the model didn't answer in time")
}

// Brings the models back to the accepted tick, and then ends the run. If it was stopping already,
// the first reason stands.
pub fn Run.halt(edit self, stop: Stop) {
  if @stop is none { @stop = stop }
  for edit member in @members { member.abandon() }
}

fn Run.blame(edit self, model: Size, outcome: Outcome, message: Str) {
  @halt(Stop { outcome, model, message })
}
