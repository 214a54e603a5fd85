// What a run does with a model's answer.
part of run

// Takes the answer to the one callback that a model has. If that's a wrong reply which the model
// isn't blamed for, this returns what's wrong with it, since the run's end won't say.
pub fn Run.receive(edit self, model: Size, answer: Answer) -> Text? {
  proved require model < @members.size and @members[model].is_called()
  proved require answer.fits(@system.models[model].outputs.size)

  claim never panics

  // **Good replies.** A reply that does what was asked never stops a run, unless its loop
  // disagrees.
  claim if old @stop is none and @stop is some(stop) {
    stop.outcome is :no_agreement or not does_as_asked(old @members[model], answer, @is_starting)
  }

  // **Shrinking.** A run only gives up on a step once it's one tick long.
  claim if old @stop is none and @stop?.outcome is some(:no_agreement | :step_rejected) {
    old @target == @accepted + 1
  }

  // **Late replies.** The answer to an abandoned callback frees its model, and changes nothing
  // else.
  claim if old @members[model].state is :overtaken | :abandoned { @has_only_freed(old self, model) }

  // **Backing up.** After a rejection, or an event partway, no work on that step counts any longer.
  claim if old @members[model].state is :stepping {
    match answer {
      :rejected => @has_no_work()
        and if old @target == @accepted + 1 {
          @stop?.outcome == :step_rejected
        } else {
          @stop is none and @target < old @target
        }
      :stepped(_, some(event)) if @accepted < event < old @target =>
        @has_no_work() and @target == event
      else => true
    }
  }

  // **Failures.** No work counts after a model has failed. If it was given a repeated round's guess
  // the step is halved, down to one tick, and if it was given a jump that a limit forbids, down to
  // min_step. Otherwise the run stops with that model's message.
  spec called = old @members[model]
  spec span = old @target - old @accepted
  spec is_protected =
    called.state is :stepping and called.rounds == 0 and (old self).has_needless_jump(model)
  claim if answer is :failed(message) and called.state is not :overtaken | :abandoned {
    @has_no_work()
      and if called.state is :stepping and called.rounds > 0 and span > 1 {
        @stop is none and @target == @accepted + span / 2
      } else if is_protected {
        @stop is none and @target == @accepted + max(span / 2, @settings.min_step)
      } else {
        @stop == (old @stop else Stop { outcome: :model_failed, model, message })
      }
  }

  // **Wrong replies.** The same goes for every wrong reply to a step, except for the outcome.
  spec is_wrong =
    called.state is :stepping and is_wrong_for_step(answer, old @accepted, old @target)
  claim if is_wrong {
    @has_no_work()
      and if called.rounds > 0 and span > 1 {
        @stop is none and @target == @accepted + span / 2
      } else if is_protected {
        @stop is none and @target == @accepted + max(span / 2, @settings.min_step)
      } else {
        @stop?.outcome == if called.rounds > 0 { :no_agreement } else { :bad_reply }
      }
  }

  // A wrong reply is returned exactly when the model isn't blamed for it, unless it's late.
  claim (result is not none) == (is_wrong and (called.rounds > 0 or is_protected))

  // A failure or a wrong reply counts a retry for exactly the limits that protected the model.
  claim if is_wrong or answer is :failed(_) {
    every position, limit in @system.limits {
      added = if is_protected and is_jump(limit, model, old @members) { 1 } else { 0 }
      @costs[position].over == old @costs[position].over
        and @costs[position].retries == old @costs[position].retries + added
    }
  }

  // A model only counts as having stepped, saved or been restored on its own word.
  claim @members.size == old @members.size and @accepted == old @accepted
  claim every i, member in @members {
    is_earned(old @members[i], member, if i == model { answer } else { none }, @is_starting)
  }

  claim every i, member in @members {
    member.is_called() == (i != model and old @members[i].is_called())
  }

  state = @members[model].state
  var to_report: Text? = none
  match take @check(state, answer) {
    :late | :restored => {}
    :stepped(outputs, has_event) => @finish_step(model, outputs, has_event)
    :event_partway(tick) => @back_up(:to_event(tick - @accepted))
    :rejected => @halve_or_blame(model, :step_rejected)
    :saved(first_outputs) => @finish_save(model, first_outputs)
    :failed(message) => @take_failure(model, message)
    :wrong(problem) => to_report = @take_wrong_reply(model, problem)
  }

  if state is :restoring and answer is not :restored {
    @members[model].state = :lost
  } else if @members[model].is_called() {
    @free(model)
  }

  to_report
}

// What an answer comes to for the callback that it answers, with only the parts that are used.
type Checked =
  | late
  | stepped(outputs: List<F64>, has_event: Bool)  // It reached the target, where any event is.
  | event_partway(Tick)
  | rejected
  | saved(first_outputs: List<F64>?)  // Only an initial save has them.
  | restored
  | failed(message: Text)
  | wrong(problem: Text)

const wrong_outputs = "the reply must have exactly the outputs that the model declared"
const wrong_event = "an event must be after the step's start, and not past its end"

fn Run.check(self, state: State, answer: Answer) -> Checked {
  match (state, answer) {
    (:overtaken | :abandoned, _) => :late
    (_, :malformed(problem)) => :wrong(problem)
    (_, :failed(message)) => :failed(message)
    (:stepping, :stepped(_, some(tick))) if @accepted < tick < @target => :event_partway(tick)
    (:stepping, :stepped(_, some(tick))) if tick != @target => :wrong(wrong_event)
    (:stepping, :stepped(some(outputs), event)) => :stepped(outputs, event is not none)
    (:stepping, :stepped(none, _)) => :wrong(wrong_outputs)
    (:stepping, :rejected) => :rejected
    (:saving, :saved(_)) if not @is_starting => :saved(none)
    (:saving, :saved(some(outputs))) => :saved(outputs)
    (:saving, :saved(none)) => :wrong(wrong_outputs)
    (:restoring, :restored) => :restored
    else => :wrong("that reply doesn't answer the callback")
  }
}

fn Run.finish_step(edit self, model: Size, take outputs: List<F64>, has_event: Bool) {
  proved require not @is_starting and model < @members.size and @members[model].state is :stepping
  proved require outputs.size == @system.models[model].outputs.size

  claim @stop is none or (@stop?.outcome == :no_agreement and old @target == @accepted + 1)
  claim @members.size == old @members.size and @accepted == old @accepted and not @is_starting
  claim every i, member in @members { i == model or is_kept_or_abandoned(old @members[i], member) }
  spec event = if has_event { old @target } else { none }
  claim if @members[model].state is :overtaken {
    is_same_step(old @members[model], @members[model])
  } else {
    @members[model].state is :stepped
      and is_earned(old @members[model], @members[model], :stepped(old outputs, event), false)
  }

  @members[model].outputs = outputs
  @members[model].has_event = has_event
  @settle(model)
}

fn Run.finish_save(edit self, model: Size, take first_outputs: List<F64>?) {
  proved require model < @members.size and @members[model].state is :saving
  proved require first_outputs?.size
    == if @is_starting { @system.models[model].outputs.size } else { none }

  claim @stop is none

  if take first_outputs is some(outputs) { @members[model].outputs = outputs }
  @members[model].state = :saved
}

// Ends a callback that leaves no result.
fn Run.free(edit self, model: Size) {
  proved require model < @members.size
  proved require @members[model].state is :overtaken | :abandoned | :restoring

  claim @has_only_freed(old self, model)

  @members[model].state = :idle
}

pub spec fn Run.has_only_freed(self, was: Run, model: Int) -> Bool {
  identical(self, Run { ..was, members: @members })
    and @members.size == was.members.size
    and every i, member in was.members {
      identical(@members[i], if i == model { Member { ..member, state: :idle } } else { member })
    }
}

// ## Failures and wrong replies

// Why a model may have failed or answered wrongly. A shorter step may cure the first two.
type Cause =
  | wild_guess                // A loop that diverges feeds its models ever wilder guesses.
  | jump(limits: List<Size>)  // Its inputs were over these limits, which can shorten the step.
  | the_model

fn Run.likely_cause(self, model: Size) -> Cause {
  proved require model < @members.size

  spec member = @members[model]
  claim (result is :wild_guess) == (member.state is :stepping and member.rounds > 0)
  claim (result is :jump(_))
    == (member.state is :stepping and member.rounds == 0 and @has_needless_jump(model))

  if @members[model].state is not :stepping { return :the_model }
  if @members[model].rounds > 0 { return :wild_guess }
  jumps = @jumps_given(model)
  if @can_halve_for_limits() and not jumps.is_empty() { :jump(jumps) } else { :the_model }
}

fn Run.take_failure(edit self, model: Size, message: Str) {
  proved require model < @members.size

  match @likely_cause(model) {
    :wild_guess => @halve_or_blame(model, :model_failed, message)
    :jump(limits) => @back_up_and_count(:halved(@settings.min_step), limits)
    :the_model => @blame(model, :model_failed, message)
  }
}

// Returns the problem, unless the run's end will give it.
fn Run.take_wrong_reply(edit self, model: Size, problem: Str) -> Text? {
  proved require model < @members.size

  cause = @likely_cause(model)
  match cause {
    :wild_guess => @halve_or_blame(model, :no_agreement)
    :jump(limits) => @back_up_and_count(:halved(@settings.min_step), limits)
    :the_model => @blame(model, :bad_reply, problem)
  }

  if cause is :the_model { none } else { problem }
}

// ## Terms for the claims

spec fn does_as_asked(member: Member, answer: Answer, is_starting: Bool) -> Bool {
  match answer {
    :stepped(outputs, event) =>
      member.state is :stepping and outputs is not none and (event else member.tick) == member.tick
    :saved(outputs) => member.state is :saving and (outputs is not none or not is_starting)
    :restored => member.state is :restoring
    else => false
  }
}

// Whether it's none of the replies that README.md allows to a step.
spec fn is_wrong_for_step(answer: Answer, from: Int, to: Int) -> Bool {
  match answer {
    :rejected | :failed(_) => false
    :stepped(_, some(event)) if from < event < to => false
    :stepped(some(_), event) => (event else to) != to
    else => true
  }
}

spec fn Run.has_no_work(self) -> Bool {
  every member in @members { not member.is_working() }
}

// Whether a model may go from `was` to `now` on giving this answer, or on giving none.
spec fn is_earned(was: Member, now: Member, answer: Answer?, is_starting: Bool) -> Bool {
  is_same_step(was, now) and match answer {
    none => is_kept_or_abandoned(was, now)
    some(given) => match now.state {
      :stepped => was.state is :stepping
        and given is :stepped(some(outputs), event)
        and identical(now.outputs, outputs)
        and (event else now.tick) == now.tick
        and now.has_event == (event is not none)
      :saved => was.state is :saving
        and given is :saved(outputs)
        and identical(now.outputs, if is_starting { outputs } else { was.outputs })
        and now.has_event == was.has_event
      :idle => was.state is not :restoring or given is :restored
      :lost => was.state is :restoring and given is not :restored
      else => false
    }
  }
}

spec fn is_kept_or_abandoned(was: Member, now: Member) -> Bool {
  is_same_step(was, now)
    and identical(now.outputs, was.outputs)
    and now.has_event == was.has_event
    and match now.state {
      :overtaken => was.state is :overtaken | :stepping | :saving
      :idle => was.state is :idle | :stepped | :saved
      else => now.state == was.state
    }
}

// A guess only ever changes to the accepted values, or to those of a round that disagreed.
spec fn is_same_step(was: Member, now: Member) -> Bool {
  now.tick == was.tick
    and identical(now.inputs, was.inputs)
    and identical(now.accepted, was.accepted)
    and (identical(now.guess, was.guess)
      or identical(now.guess, now.accepted)
      or identical(now.guess, now.outputs))
}
