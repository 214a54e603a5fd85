// One run of a system, as a state machine that never waits. `next` says what to send, and `receive`
// takes the models' answers. Models, signals and limits go by their positions in the System.
//
// A run goes from its accepted tick to a target. Every model steps there, then every model saves,
// and then the target becomes the accepted tick, and is published unless report_every leaves it
// out. To back up, a run abandons that work, and each model that has moved is restored.
//
// This file has a run's state and its rules, and how it backs up and stops. The rest is in run/,
// and pace.stet decides how long its steps are.
import ./member { Member, State }
import ./pace { Pace, Retry }
import ./protocol { Outcome, Rounds, Span, Tick }
import ./wiring { Input, Limit, Model, System }

part run/sending, run/answers, run/agreeing, run/limits

pub data Settings {
  start: Tick,
  end: Tick,
  max_step: Span,
  min_step: Span = 1,
  report_every: Span? = none,  // Its multiples are the grid ticks.
  max_rounds: Rounds,
} where start <= end and min_step <= max_step

spec fn Settings.is_on_grid(self, tick: Int) -> Bool {
  @report_every is some(spacing) and tick % spacing == 0
}

// The furthest that a step from this tick may go, which is the next grid tick or the end.
fn Settings.bound_after(self, tick: Tick) -> Tick {
  claim result == @end or (tick < result < @end and @is_on_grid(result))
  claim every between in tick + 1..result { not @is_on_grid(between) }

  spacing = @report_every else return @end
  min(tick - tick % spacing + spacing, @end)
}

// Whether a tick gets a moment even if its step has no event, and is over no limit.
fn Settings.wants_moment_at(self, tick: Tick) -> Bool {
  spacing = @report_every else return true
  tick % spacing == 0 or tick == @start or tick == @end
}

// `outputs` is none unless the model gave exactly the outputs that it declared.
pub type Answer =
  | stepped(outputs: List<F64>?, event: Tick?)
  | saved(outputs: List<F64>?)
  | restored
  | rejected
  | failed(message: Text)
  | malformed(problem: Text)

// Whether it has a value for each of a model's outputs, if it has any.
pub spec fn Answer.fits(self, outputs: Int) -> Bool {
  match self {
    :stepped(some(values), _) | :saved(some(values)) => values.size == outputs
    else => true
  }
}

pub type Action =
  | step(model: Size, from: Tick, to: Tick, inputs: List<F64>)
  | save(model: Size, tick: Tick, is_initial: Bool)
  | restore(model: Size, tick: Tick)
  | abandon(model: Size)
  | publish(tick: Tick, outputs: List<List<F64>>, events: List<Size>, over: List<Size>)
  | pass(tick: Tick)  // A step was accepted with no moment, so there's nothing to send.
  | end(stop: Stop, tick: Tick, unrestored: List<Size>, costs: List<Cost>)

// Why a run is ending, and the model that caused it.
pub data Stop { outcome: Outcome, model: Size? = none, message: Text? = none }

pub type Run {
  pub readonly system: Frozen<System>,
  settings: Settings,
  pub readonly members: List<Member>,
  costs: List<Cost>,  // One for each of the system's limits.
  published: Tick,    // The tick of the last moment, or the start if there has been none.
  accepted: Tick,     // The last tick that every model saved, or the start.
  target: Tick,
  pace: Pace,
  is_starting: Bool = true,  // Nothing has been published yet.
  pub readonly stop: Stop? = none,
}
  claim @accepted <= @target <= @settings.end
  claim @target - @accepted <= @settings.max_step and @pace.step_size <= @settings.max_step
  claim if @pace.size_if_no_event is some(size) { size <= @settings.max_step }
  claim if @is_starting { @accepted == @target } else { @accepted < @target or @stop is not none }
  claim @settings.start <= @published <= @accepted
  claim if @is_starting { @accepted == @settings.start }
  claim if @settings.report_every is none { @published == @accepted }

  // No grid tick lies between the last moment and the target, so none is stepped over or left out.
  claim every tick in @published + 1..@target { not @settings.is_on_grid(tick) }

  // Only accepting a step counts as publishing.
  claim every method except [next, accept] {
    @published == old @published and @is_starting == old @is_starting
  }

  // A run has only finished if it has published its end.
  claim if @stop?.outcome == :finished { @published == @settings.end and not @is_starting }

  // A run never starts over, changes its mind about stopping, or changes its end or its system.
  claim every method {
    (old @is_starting or not @is_starting)
      and (old @stop is none or @stop == old @stop)
      and @settings == old @settings
      and identical(@system, old @system)
  }

  // Until one is accepted, steps only get shorter. So one that was given up is never accepted.
  claim every method {
    @accepted > old @accepted or old @is_starting or @target <= old @target
  }

  // Work only counts if it's for the current target, and none does once the run is stopping.
  claim every member in @members {
    if member.is_working() { member.tick == @target and @stop is none }
  }

  // Nothing moves before the first moment is published.
  claim if @is_starting {
    every member in @members {
      member.tick == @accepted
        and member.state is not :stepping
        and (member.is_working() or @stop is not none)
    }
  }

  // Each model has a value for each of its outputs, from when it first reports them.
  claim @members.size == @system.models.size and every i, member in @members {
    member.has_values(@system.models[i].outputs.size, @is_starting)
  }

  // Each new target starts from a first round, so no guess comes from a step that was given up.
  claim every method {
    (@target == old @target and @accepted == old @accepted)
      or every member in @members { member.rounds == 0 }
  }

  // A loop's first round guesses the values at the accepted tick.
  claim every member in @members {
    member.rounds > 0 or identical(member.guess, member.accepted)
  }

  // Whatever a model's step waited for still counts.
  claim if not @is_starting {
    every i, member in @members {
      if member.is_working() {
        member.inputs.size == @system.models[i].inputs.size
          and every other in @system.models[i].waits_for { @members[other].has_stepped() }
      }
    }
  }

  // A run that has lost a model is stopping.
  claim every member in @members { member.state is not :lost or @stop is not none }

  // No model saves until they have all stepped.
  claim if any member in @members { member.state is :saving | :saved } {
    every member in @members { member.has_stepped() }
  }

  // A loop only counts as having stepped if it agrees, and so does a model that's in no loop.
  claim if not @is_starting {
    every i, model in @system.models {
      if every other in model.group { @members[other].has_stepped() } {
        is_agreed(model, @members[i], @members)
      }
    }
  }

  // A step that's over a limit only counts, and so is only saved, if it's at most min_step long.
  claim if not @is_starting and every member in @members { member.has_stepped() } {
    @target - @accepted <= @settings.min_step
      or every limit in @system.limits { not is_over(limit, @members) }
  }

  // Limits only take back so many steps from each tick, so their counts can't overflow.
  claim @costs.size == @system.limits.size and every cost in @costs {
    0 <= cost.over <= @accepted
      and 0 <= cost.retries
      and cost.retries + @retries_left() <= max_retries_per_step * (@accepted + 1)
      and (cost == Cost {} or not @is_starting)
  }

// The models are at the start already, so a run begins as if they had just stepped there.
pub fn Run.new(take system: Frozen<System>, settings: Settings) -> Run {
  claim result.is_starting and result.accepted == settings.start and result.settings == settings
  claim identical(result.system, old system) and result.stop is none
  claim every member in result.members { not member.is_called() }
  claim every cost in result.costs { cost == Cost {} }

  members = List.filled(system.models.size, Member { state: :stepped, tick: settings.start })
  costs = List.filled(system.limits.size, Cost {})
  Settings { start, max_step, .. } = settings
  Run {
    system,
    settings,
    members,
    costs,
    published: start,
    accepted: start,
    target: start,
    pace: Pace(max_step),
  }
}

// ## Backing up

// Gives up all work on the step, and aims for a shorter one.
fn Run.back_up(edit self, retry: Retry) {
  proved require retry.can_shorten(@target - @accepted)

  spec length = old @target - old @accepted
  claim @target == @accepted + retry.shorten(length)
    and @pace == (old @pace).after_retry(retry, length)
  claim @members.size == old @members.size
    and identical(self, Run { ..old self, target: @target, pace: @pace, members: @members })
  claim every i, member in @members {
    not member.is_working() and is_kept_or_abandoned(old @members[i], member)
  }

  span = @target - @accepted
  @pace = @pace.after_retry(retry, span)
  @target = @accepted + retry.shorten(span)
  for edit member in @members { member.reset() }
}

const too_short = "a step of one tick can't be shrunk"

// Tries again with half the step, or stops with `outcome` and `message` if it can't be any shorter.
fn Run.halve_or_blame(edit self, model: Size, outcome: Outcome, message: Str = too_short) {
  proved require outcome is not :finished

  claim if old @stop is none and @stop is some(stop) {
    stop.outcome == outcome and @target <= @accepted + 1
  }

  claim @accepted == old @accepted and @members.size == old @members.size
  claim every i, member in @members {
    not member.is_working() and is_kept_or_abandoned(old @members[i], member)
  }

  claim if old @target > @accepted + 1 {
    @stop == old @stop and @target == @accepted + (old @target - @accepted) / 2
  } else {
    @stop == (old @stop else Stop { outcome, model, message })
  }

  if @target - @accepted > 1 { @back_up(:halved(1)) } else { @blame(model, outcome, message) }
}

// ## Stopping

// Gives up on a model that hasn't answered in time. It may still be working, so it isn't restored.
pub fn Run.give_up_on(edit self, model: Size) {
  proved require model < @members.size and @members[model].is_called()

  claim never panics
  claim @stop is not none and @accepted == old @accepted and @members.size == old @members.size
  claim every i, member in @members {
    if i == model { member.state is :lost } else { is_kept_or_abandoned(old @members[i], member) }
  }

  @blame(model, :timed_out, "the model didn't answer in time")
  @members[model].state = :lost
}

// Brings the models back to the last moment, and then ends the run. If it was stopping already,
// the first reason stands.
pub fn Run.halt(edit self, stop: Stop) {
  proved require stop.outcome is not :finished

  claim never panics
  claim @stop is not none and @accepted == old @accepted and @members.size == old @members.size
  claim every i, member in @members { is_kept_or_abandoned(old @members[i], member) }

  claim @stop == (old @stop else stop) and @has_no_work()

  if @stop is none { @stop = stop }
  for edit member in @members { member.abandon() }
}

fn Run.blame(edit self, model: Size, outcome: Outcome, message: Str) {
  proved require outcome is not :finished

  @halt(Stop { outcome, model, message })
}
