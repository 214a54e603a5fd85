// Limits on how far a signal may change in a step, and the steps that they take back.
part of run

// How many steps were taken back while a limit was over, and how many moments named it.
pub data Cost { retries: Int = 0, over: Int = 0 }

// Whether a source's latest output is more than max_change from its output at the accepted tick.
spec fn is_over(limit: Limit, members: [Member]) -> Bool {
  members.get(limit.from.model) is some(source)
    and source.outputs.get(limit.from.signal) is some(now)
    and source.accepted.get(limit.from.signal) is some(before)
    and (now - before).abs() > limit.max_change
}

// Whether a limit is on one of this model's inputs, and its latest step was given a value there
// that's more than max_change from the source's output at the accepted tick.
spec fn is_jump(limit: Limit, model: Int, members: [Member]) -> Bool {
  limit.to.model == model
    and members.get(model) is some(sink)
    and sink.inputs.get(limit.to.signal) is some(given)
    and members.get(limit.from.model) is some(source)
    and source.accepted.get(limit.from.signal) is some(before)
    and (given - before).abs() > limit.max_change
}

// Whether a model was given a jump, on a step that a limit may still shorten.
spec fn Run.has_needless_jump(self, model: Int) -> Bool {
  @target - @accepted > @settings.min_step
    and any limit in @system.limits { is_jump(limit, model, @members) }
}

// Before a step is accepted, limits take back at most one try for an event, and one for each of the
// 53 bits in its length. This rounds that up, and times the last tick it still fits in an Int.
const max_retries_per_step = 64

// The most steps that limits can still take back before one is accepted.
spec fn Run.retries_left(self) -> Int {
  span = @target - @accepted
  halvings = if span <= @settings.min_step { 0 } else { span.bit_width() }
  halvings + if @pace.has_tried_tick_before { 0 } else { 1 }
}

// How far a limited signal has moved since the accepted tick.
fn Run.change(self, limit: Limit) -> F64 {
  proved require not @is_starting and wiring.has_output(@system.models, limit.from)

  source = @members[limit.from.model]
  (source.outputs[limit.from.signal] - source.accepted[limit.from.signal]).abs()
}

// Whether no signal has moved by more than half of its limit.
fn Run.is_calm(self) -> Bool {
  proved require not @is_starting

  not @system.limits.any(limit => 2.0 * @change(limit) > limit.max_change)
}

fn Run.limits_over(self) -> List<Size> {
  proved require not @is_starting

  claim every i in 1..result.size { result[i - 1] < result[i] }
  claim every position in result { position < @system.limits.size }
  claim every position, limit in @system.limits { result.has(position) == is_over(limit, @members) }

  var over = List<Size>()
  for position, limit in @system.limits {
    if @change(limit) > limit.max_change { over.push(position) }
  }

  over
}

// Judges a step that every model has made, and returns whether it was taken back.
fn Run.back_up_for_limits(edit self) -> Bool {
  proved require not @is_starting and every member in @members { member.is_working() }

  // **Judging.** A step that's over goes back to the tick before its event, once, and otherwise is
  // halved down to min_step. Any other step is left alone.
  spec length = old @target - old @accepted
  spec is_any_over = any limit in (old @system).limits { is_over(limit, old @members) }
  spec goes_to_tick_before = length > 1
    and not old @pace.has_tried_tick_before
    and any member in old @members { member.has_event }
  claim result == (is_any_over and (goes_to_tick_before or length > @settings.min_step))
  claim if not result {
    identical(self, old self)
  } else if goes_to_tick_before {
    @target == old @target - 1
      and @pace.has_tried_tick_before
      and @pace.step_size == old @pace.step_size
      and @pace.was_halved == old @pace.was_halved
  } else {
    @target - @accepted == @pace.step_size == max(length / 2, @settings.min_step)
      and @pace.was_halved
  }

  // A limit never ends a run, and a step that it takes back is given up for a shorter one.
  claim @stop == old @stop and @accepted == old @accepted and not @is_starting
  claim if result { @has_no_work() and @target < old @target }
  claim @members.size == old @members.size
    and every i, member in @members { is_kept_or_abandoned(old @members[i], member) }

  claim every position, limit in @system.limits {
    is_to_blame = result and is_over(limit, old @members)
    @costs[position].over == old @costs[position].over
      and @costs[position].retries == old @costs[position].retries + if is_to_blame { 1 } else { 0 }
  }

  over = @limits_over()
  if over.is_empty() { return false }
  @back_up_and_count(@retry_when_over() else return false, over)
  true
}

// How to shorten a step that's over a limit, or none if it has to stand.
fn Run.retry_when_over(self) -> Retry? {
  // An event is probably a jump, which halving would take many tries to find. If it isn't, going
  // back a tick at a time would take far more, so this is only tried once.
  may_go_back = @target - @accepted > 1 and not @pace.has_tried_tick_before
  if may_go_back and @members.any(member => member.has_event) { return :to_tick_before }
  if @can_halve_for_limits() { :halved(@settings.min_step) } else { none }
}

fn Run.can_halve_for_limits(self) -> Bool { @target - @accepted > @settings.min_step }

// The limits on a model's inputs that its step was given too large a change for. A source's latest
// output can't say, since in a loop it may be from a step that was given up.
fn Run.jumps_given(self, model: Size) -> List<Size> {
  proved require model < @members.size and @members[model].state is :stepping

  claim every i in 1..result.size { result[i - 1] < result[i] }
  claim every position in result { position < @system.limits.size }
  claim every position, limit in @system.limits {
    result.has(position) == is_jump(limit, model, @members)
  }

  var jumps = List<Size>()
  for position, Limit { from, to, max_change } in @system.limits {
    if to.model != model { continue }
    change = @members[model].inputs[to.signal] - @members[from.model].accepted[from.signal]
    if change.abs() > max_change { jumps.push(position) }
  }

  jumps
}

// Takes a step back because of these limits, and counts a retry for each.
fn Run.back_up_and_count(edit self, retry: Retry, limits: [Size]) {
  proved require retry.can_shorten(@target - @accepted)
  proved require retry == :halved(@settings.min_step)
    or (retry is :to_tick_before and not @pace.has_tried_tick_before)
  proved require every limit in limits { limit < @costs.size }
  proved require every i in 1..limits.size { limits[i - 1] < limits[i] }

  spec length = old @target - old @accepted
  claim @has_no_work()
    and @target == @accepted + retry.shorten(length)
    and @pace == (old @pace).after_retry(retry, length)
  claim @stop == old @stop and @accepted == old @accepted
  claim @members.size == old @members.size
    and every i, member in @members { is_kept_or_abandoned(old @members[i], member) }
  claim every position, cost in @costs {
    cost.over == old @costs[position].over
      and cost.retries == old @costs[position].retries + if limits.has(position) { 1 } else { 0 }
  }

  @back_up(retry)
  add_cost(edit @costs, limits, Cost { retries: 1 })
}

fn add_cost(edit costs: [Cost], limits: [Size], added: Cost) {
  proved require every limit in limits { limit < costs.size }
  proved require every i in 1..limits.size { limits[i - 1] < limits[i] }

  claim every limit, cost in costs {
    cost.retries == old costs[limit].retries + (if limits.has(limit) { added.retries } else { 0 })
      and cost.over == old costs[limit].over + (if limits.has(limit) { added.over } else { 0 })
  }

  for done, limit in limits {
    invariant every other, cost in costs {
      is_done = limits[..done].has(other)
      cost.retries == old costs[other].retries + (if is_done { added.retries } else { 0 })
        and cost.over == old costs[other].over + (if is_done { added.over } else { 0 })
    }

    prove every i in 0..done { limits[i] < limit }

    costs[limit].retries += added.retries
    costs[limit].over += added.over
  }
}
