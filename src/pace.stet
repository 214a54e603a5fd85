// How long a run's steps are: how one that's taken back is shortened, and how the next one grows.
// A step also ends early at a grid tick or at the run's end, which doesn't affect the pace.
import ./protocol { Span }

// The ways to shorten a step that's taken back.
pub type Retry =
  | halved(floor: Span)     // It's half as long, but no shorter than the floor.
  | to_event(length: Span)  // It ends at an event that was reported partway through it.
  | to_tick_before          // It ends a tick before the event at its end.

// Whether it leaves a shorter step than one of this length.
pub spec fn Retry.can_shorten(self, length: Int) -> Bool {
  match self {
    :halved(shortest) | :to_event(shortest) => shortest < length
    :to_tick_before => 1 < length
  }
}

pub fn Retry.shorten(self, length: Span) -> Span {
  proved require @can_shorten(length)

  claim result < length

  match self {
    :halved(floor) => max(length / 2, floor)
    :to_event(shorter) => shorter
    :to_tick_before => length - 1
  }
}

// The step size, and a mark for each kind of Retry that has been made since a step was accepted.
pub type Pace {
  pub readonly step_size: Span,  // The length of a step that nothing shortens.
  pub readonly was_halved: Bool = false,
  // If the latest retry was to an event, the next step_size unless an event recurs there.
  pub readonly size_if_no_event: Span? = none,
  pub readonly has_tried_tick_before: Bool = false,
}

pub fn Pace.new(step_size: Span) -> Pace { Pace { step_size } }

// The pace once a step of this length has been taken back.
pub fn Pace.after_retry(self, retry: Retry, length: Span) -> Pace {
  proved require retry.can_shorten(length)

  // Only halving changes the step size, and each kind of retry leaves only its own mark.
  claim result.step_size == if retry is :halved(_) { retry.shorten(length) } else { @step_size }
  claim result.was_halved == (@was_halved or retry is :halved(_))
  claim result.size_if_no_event == if retry is :to_event(_) { length / 2 } else { none }
  claim result.has_tried_tick_before == (@has_tried_tick_before or retry is :to_tick_before)

  pace = Pace { ..self, size_if_no_event: none }
  match retry {
    :halved(_) => Pace { ..pace, step_size: retry.shorten(length), was_halved: true }
    :to_event(_) => Pace { ..pace, size_if_no_event: length / 2 }
    :to_tick_before => Pace { ..pace, has_tried_tick_before: true }
  }
}

// The pace once a step has been accepted. That step `is_calm` if no signal moved by more than half
// of its limit.
pub fn Pace.after_accepting(
  self,
  has_event: Bool,
  is_calm: Bool,
  min_step: Span,
  max_step: Span,
) -> Pace {
  // An event that doesn't recur lies further on in the step that it cut short, or came from a wild
  // guess. Either way, another step as long would be cut short too.
  if not has_event and @size_if_no_event is some(size) { return Pace(size) }

  // A step would probably be taken back if it grew just after it was halved, or while it isn't
  // calm. No limit holds it below min_step.
  may_grow = not @was_halved and (is_calm or @step_size < min_step)
  Pace(if may_grow { min(2 * @step_size, max_step) } else { @step_size })
}
