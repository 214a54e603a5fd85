// One model's part in a run: which callback it's answering, where it is, and its latest values.
import ./protocol { Tick }

pub type State =
  | idle  // It has no callback, and no result that counts.
  | stepping
  | stepped
  | saving
  | saved
  | restoring
  | overtaken  // Its callback no longer counts, and the caller has yet to be told.
  | abandoned  // Its callback no longer counts, but it can't be restored until it has answered.
  | lost       // It's never called again, and nobody knows where it is.

pub data Member {
  state: State,
  tick: Tick,                // Where its latest callback takes it.
  inputs: List<F64> = [],    // What its latest step was given.
  outputs: List<F64> = [],   // What its latest step that counted gave back.
  accepted: List<F64> = [],  // Its outputs at the accepted tick.
  guess: List<F64> = [],     // What its loop assumes that its outputs will be, in this round.
  rounds: Size = 0,          // How often its loop has disagreed on the current target.
  has_event: Bool = false,   // Whether that step ended with an event.
}

pub fn Member.is_called(self) -> Bool {
  @state is :stepping | :saving | :restoring | :overtaken | :abandoned
}

pub fn Member.has_stepped(self) -> Bool { @state is :stepped | :saving | :saved }

// Whether it has work on the current step that still counts.
pub spec fn Member.is_working(self) -> Bool { @state is :stepping | :stepped | :saving | :saved }

pub spec fn Member.has_values(self, outputs: Int, is_starting: Bool) -> Bool {
  if is_starting {
    @state is not :saved or @outputs.size == outputs
  } else {
    @outputs.size == @accepted.size == @guess.size == outputs
  }
}

// Gives up its work on the current step, whether that's finished or not.
pub fn Member.abandon(edit self) { @state = state_after_abandoning(@state) }

table state_after_abandoning(state: State) -> State {
  :stepping or :saving => :overtaken
  :stepped or :saved   => :idle
  _                    => state
}

// The same member, when its loop is to step again with its latest outputs as the guess.
pub spec fn Member.repeated(self, rounds: Size) -> Member {
  Member { ..self, state: state_after_abandoning(@state), guess: @outputs, rounds }
}

// Starts over from the accepted tick, so that nothing of an earlier try carries on.
pub fn Member.reset(edit self) {
  @abandon()
  @guess = @accepted
  @rounds = 0
}
