# Notes

## Rules that must always hold
A step is *accepted* once every model has made it and saved it, and *published* if its `moment` is
sent. Without `report_every`, every accepted step is published.

1. A moment is published only after every model has stepped to exactly that tick and saved it.
   Published ticks only go forward, and never past the run's end.
2. The values in an accepted step agree: what each model was given is, within the connection's
   tolerance, what its source produced.
3. A late reply from an abandoned step is never used.
4. However a run ends, every model that still responds is at the last published moment.
5. Every step starts where the last accepted one ended, and a model has one callback at a time.
6. No step is accepted that a model rejected, failed or answered wrongly, or in the middle of which
   it reported an event.
7. A slow, failed or canceled run doesn't hold up or change the others on its connection.
8. Once a connection has registered a system, a line within the size limit that can't be read never
   ends or changes any run but the one that it answers.
9. In an accepted step, a limited signal changes by no more than its `max_change`, unless the step
   was at most `min_step` long and its moment names it in `over`.
10. A step that was taken back for being over is never saved or published.
11. A limit never ends a run.
12. A run that finishes has sent exactly one moment for each grid tick from `start` to `end`, with
    the values that its models gave for exactly that tick.
13. No accepted step's event or `over` goes unreported.
14. How a whole number is spelled never changes a run.

## Other rules
README.md has the rules that a caller needs. These are the finer ones that it leaves out.

**Runs**
- Registering a name again replaces its system, and runs that are open keep the old one. A run's
  name can be used again once it has ended, but a call's number never is on that connection.
- The first moment has the outputs that the models report, whether or not they agree.
- A model that's already where its run is going back to gets no restore.
- A run that's already stopping keeps its first outcome, through a cancel, a timeout or a shutdown.
- A callback's timeout starts when the server sends it, so it includes time that the caller takes to
  read it. A model that times out or fails a restore is never called again.

**Steps**
- If two models ask to back up in the same step, the first reply wins and the other is late. So the
  ticks that are published can depend on the order of replies.
- An event isn't remembered once its step is taken back, even to the tick before it, so its model
  has to report it again. It only counts as not having recurred if a step is accepted at its very
  tick. If that step is first halved, or goes back a tick, the step size follows those rules alone.
- A change is worked out in 64-bit floats, with no allowance for rounding. So 0.1 to 0.4 is over a
  `max_change` of 0.3, and a change that's too large for a float is over any limit.
- A step whose model failed on a jump is halved even if another model had an event at its end. It
  doesn't go back to the tick before, since it was never judged.

**Lines and errors**
- An unknown or repeated field makes a line malformed. A malformed reply answers the last `call`
  that it names, and a line whose `type` is no reply's answers none.
- A malformed reply always gets one error, even if it's late. Any other wrong reply gets none if
  it's late, or if it ends its run as `bad_reply`, where `ended` says what was wrong.
- An error's message may give a position in the line, which `ended` repeats after a `bad_reply`, and
  which moves with a number's spelling. An unknown field's column counts an earlier `1e6` as the
  seven digits that it stands for.
- `-nan(ind)` is read as NaN in any letter case, since Microsoft's `%G` prints it in capitals.
- Only the first 1,000 bytes of a failed model's message are passed on, counted after U+FFFD has
  stood in for any that aren't UTF-8, and for lone halves of surrogate pairs.
- In a shutdown, a caller that isn't reading is reset within 5 seconds, and its runs get no `ended`.
- Every whole line is answered before a bad line or the end of the input closes the connection.
