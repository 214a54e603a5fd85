// Whether a step that a model has made counts. A feedback loop repeats until its values agree.
part of run

// Whether each input of a model's latest step is within its tolerance of its source's output.
spec fn is_agreed(model: Model, member: Member, members: [Member]) -> Bool {
  every i, input in model.inputs {
    member.inputs.get(i) is some(given)
      and members.get(input.source) is some(source)
      and source.outputs.get(input.output) is some(produced)
      and wiring.is_within(input.tolerance, given, produced)
  }
}

// Whether a model's step was given the values that its sources produced.
fn Run.agrees(self, model: Size) -> Bool {
  proved require model < @members.size and not @is_starting and @members[model].is_working()

  claim result == is_agreed(@system.models[model], @members[model], @members)

  every i, input in @system.models[model].inputs {
    input.agrees(@members[model].inputs[i], @members[input.source].outputs[input.output])
  }
}

// Counts a model's step, unless it's the last of its loop and the loop disagrees. Then the loop
// steps again. No other model has seen its values, so the rest of the system keeps its work.
// The last step of all doesn't count either if a limit calls for a shorter one.
fn Run.settle(edit self, model: Size) {
  proved require not @is_starting and model < @members.size and @members[model].state is :stepping

  claim @members.size == old @members.size and @accepted == old @accepted and not @is_starting
  claim @stop is none or (@stop?.outcome == :no_agreement and old @target == @accepted + 1)
  claim every i, member in @members {
    if i == model and member.state is :stepped {
      identical(member, Member { ..old @members[i], state: :stepped })
    } else {
      is_kept_or_abandoned(old @members[i], member) and (i != model or member.state is :overtaken)
    }
  }

  group = @system.models[model].group
  is_last = group.all(other => other == model or @members[other].state is :stepped)
  disagreeing = if is_last { group.first_where(other => not @agrees(other)) } else { none }
  if disagreeing is some(culprit) {
    rounds = @members[culprit].rounds + 1
    if rounds >= @settings.max_rounds { return @halve_or_blame(culprit, :no_agreement) }
    return repeat_step(edit @members, group, rounds)
  }

  if @only_waits_for(model) and @back_up_for_limits() { return }
  @members[model].state = :stepped
}

fn Run.only_waits_for(self, model: Size) -> Bool {
  every other, member in @members { other == model or member.state is :stepped }
}

fn repeat_step(edit members: [Member], group: [Size], rounds: Size) {
  proved require every model in group { model < members.size }

  claim every i, member in members {
    identical(member, if group.has(i) { (old members[i]).repeated(rounds) } else { old members[i] })
  }

  for model in group {
    edit member = members[model]
    member.abandon()
    member.guess = member.outputs
    member.rounds = rounds
  }
}
