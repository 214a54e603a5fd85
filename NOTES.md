# Notes

## Open questions
None.

## Rules that must always hold
A step is *accepted* once every model has made it and saved it, and *published* if its `moment` is
sent. Without `report_every`, every accepted step is published.

1. A moment is published only after every model has stepped to exactly that tick and saved it.
   Published ticks only go forward, and never past the run's end.
2. The values in an accepted step agree: what each model was given is, within the connection's
   tolerance, what its source produced.
3. A late reply from an abandoned step is never used.
4. However a run ends, every model that still responds is at the last published moment.
5. Every step starts where the last accepted one ended, and a model has one callback at a time.
6. No step is accepted that a model rejected, failed or answered wrongly, or in the middle of which
   it reported an event.
7. A slow, failed or canceled run doesn't hold up or change the others on its connection.
8. Once a connection has registered a system, a line within the size limit that can't be read never
   ends or changes any run but the one that it answers.
9. In an accepted step, a limited signal changes by no more than its `max_change`, unless the step
   was at most `min_step` long and its moment names it in `over`.
10. A step that was taken back for being over is never saved or published.
11. A limit never ends a run.
12. A run that finishes has sent exactly one moment for each grid tick from `start` to `end`, with
    the values that its models gave for exactly that tick.
13. No accepted step's event or `over` goes unreported.
14. How a whole number is spelled never changes a run.

## Other rules
- A model accepts a moment by stepping to exactly that tick and then confirming a save of it, so
  that any published moment can be restored.
- A run with `report_every` that stops early goes back to the last moment that it sent (rule 4), and
  gives up the steps that it has accepted since. No extra moment is sent for them, and `limits`
  still counts their retries.
- A model is given its sources' values for the *end* of the step, and they agree if those are within
  the connection's tolerance of what the sources produced. Only a feedback loop can disagree. A
  model that finds a step too coarse can reject it, and a caller can give a connection a
  `max_change`.
- A change is worked out in 64-bit floats, with no allowance for rounding. So 0.1 to 0.4 is over a
  `max_change` of 0.3, and a change that's too large for a float is over any limit.
- A step whose model failed on a jump is halved even if another model had an event at its end. It
  doesn't go back to the tick before, since it was never judged.
- After a step to the tick before an event, the next step is an ordinary one. The event isn't
  remembered, so its model has to report it again, as it does after any other retry.
- An event only counts as not having recurred if the step is accepted at its very tick. If that step
  is first halved, or goes back to the tick before, the step size follows those rules alone.
- A model is responding if it answers each callback within the run's timeout and doesn't fail a
  restore. The others are named when the run ends, and aren't called again.
- A run doesn't outlive its connection, since its models are reached through it.
- A tolerance is absolute below 1, since a purely relative one would keep a value that settles at 0
  from agreeing.
- A loop's order follows from its connections and the order in which its models are listed. The
  server doesn't search for a better one, since the wiring can't say which suits a loop best.
- Callers are trusted with memory. The server doesn't budget for all that their quotas allow.
- Registering a name again replaces its system. Runs that are open keep the old one.
- A run's name can be used again once it has ended. A call's number never is, on that connection.
- A model that's already where its run is going back to gets no restore.
- A run that's already stopping keeps its first outcome, through a cancel, a timeout or a shutdown.
- The first moment has the outputs that the models report, whether or not they agree.
- If two models ask to back up in the same step, the first reply wins and the other is late. So the
  ticks that are published can depend on the order of replies.
- A callback's timeout starts when the server sends it, so it includes time that the caller takes to
  read it. A step that times out isn't retried, since the model may still be working on it.
- An unknown field is refused. A malformed reply whose type and call can be read, such as one with
  NaN in it, always gets one error, and also counts as a wrong reply unless it's late.
- Any other wrong reply gets no error if it's late, or if it ends its run as `bad_reply`, where
  `ended` says what was wrong.
- A reply with an event partway through its step isn't wrong for having missing or extra outputs,
  since they aren't used. A line whose `type` is no reply's answers no callback, whatever its
  `call`.
- A reply that gives `call` twice is malformed, and answers the last one that it names.
- A number with a point or an exponent is rounded to a float before it's judged whole. So `-0.0` and
  `1e-999` are 0, and `130.00000000000000001` is 130.
- An error's message may give a position in the line, which `ended` repeats after a `bad_reply`, and
  which moves with a number's spelling. An unknown field's column counts an earlier `1e6` as the
  seven digits that it stands for.
- `-nan(ind)` is read as NaN in any letter case too, since Microsoft's `%G` prints it in capitals.
  Other spellings, such as `nan(ind)`, `nan(snan)` and `1.#INF`, make a line unreadable.
- Only the first 1,000 bytes of a failed model's message are passed on, counted after U+FFFD has
  stood in for any that aren't UTF-8, and for lone halves of surrogate pairs.
- A connection with an open run is never closed as idle, even while half a line is waiting.
- A caller may leave output unread for an hour, the longest timeout. Then its connection is reset.
  In a shutdown that happens within 5 seconds, and its runs get no `ended`.
- Every whole line is answered before a bad line or the end of the input closes the connection.
