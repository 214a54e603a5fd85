# Reviews

## 2027-01-09, at df9b389
**No bug was found.** All of this was tried on the built server, over TCP.

- About 23,000 random runs, up to five to a connection, checked by a caller written from README.md.
  They mixed loops, tolerances, limits, grids, events, rejections, failures, NaN, cancels, shuffled
  replies and ticks up to 2^53 - 1. The caller kept only the three saves that README.md asks for.
- The loops that `registered` lists, for 2,000 random systems.
- About 85 odd lines: the edges of `report_every` and of floats, repeated fields, odd text and deep
  nesting. Lines of exactly 2 MiB, and of a byte more.
- A stranger using another connection's names and numbers, a repeated reply and `open`, a timeout,
  and SIGTERM between two moments.
- Five shapes of 256 models. Also 64 runs of the largest system at once, with a limit on every
  connection and their systems replaced, which took 5 seconds and 270 MB.

### For the owner to decide
None of these breaks a written rule, but each could hurt a caller.

1. **An event that's caused by a loop's wild guess can make a run crawl.** In a loop, `body` has
   `v`, first 30, and a step adds `f × ticks / 1000000`. `drag` has `f`, first -900, and a step sets
   it to `-v × v`. Open it with `end` 200000 and `max_step` 100000, and it finishes with 13 moments
   and 618 `step` callbacks, in 0.1 seconds. Now have `drag` report an event at `from + 1` whenever
   it's given a `v` below 0, as if the car had reversed. The run takes 66,674 moments and 400,262
   callbacks, in 19 seconds at best. No moment has an event, and `v` never falls below 4.6. It tries
   a full step, backs up to one tick, and then tries a full step again. A failure or an overflow on
   such a guess halves the step. Should an event that doesn't recur shrink it too?
2. **A run on a grid that stops early doesn't say where the trouble was.** With `report_every` 1000,
   a loop that couldn't agree on the step from 989 to 990 ended as `no_agreement` with `tick` 0. The
   989 ticks are given up, as NOTES.md says, and only the callbacks show how far the run had got.
3. **A failure's message is lost if it has half of a surrogate pair.** That's how Python's
   `json.dumps` writes a file name that isn't UTF-8, as in
   `{"type":"failed","call":3,"message":"no file caf\udce9.dat"}`. It gets `bad_request`, and the
   run ends as `bad_reply` with `"*": has half of a surrogate pair`. With the raw byte 0xE9, it ends
   as `model_failed` with the model's message.
4. **A limit doesn't see a pulse within one step,** as README.md warns. In Feed (TICKET.md), with
   `x` 1 from tick 120 to 159 and otherwise 0, `max_change` 0.5, `end` 200 and `max_step` 100, the
   run finishes with `q` 0 and no `over` or `limits`. Short steps would give 40.
5. **A caller that writes over 32 MiB without reading can stall,** and README.md doesn't say so. One
   that sent the largest systems and opened runs of them, reading nothing, was blocked after about
   18 runs. Other connections were still served.

## 2027-01-09, a second review, at 7727519
**No bug was found.** This looked where the first didn't, again on the built server, over TCP.

- Eight connections left for ten real minutes or more: with nothing sent, a system, half a line, a
  waiting run, or a run that timed out. Only the idle ones were closed, each on time.
- A full server, whose callers kept their runs, even with half a line waiting. 300 callers at once.
- 89 kills in the middle of runs on a grid, each followed by a restart on the same port and
  README.md's recovery. The moments were those of an unbroken run.
- SIGTERM with a slow restore, a silent model, half a line, a new `open`, a second SIGTERM, and 64
  busy runs of the largest system. Also SIGINT.
- 400,000 values in eight spellings, which came through to inputs and moments bit for bit and under
  the right names. About 40 odd replies, some of 2 MB, and the server's own output fed back to it.
- 40 linear systems built from a known answer, with their four models listed in all 24 orders.
- 400,000 runs opened and canceled on one connection, with no growth in memory.
- Timeouts while eight connections flooded the server. One of 1 second came after 2.2 seconds, and
  no model that answered was timed out.
- README.md's transcript, byte for byte, and the demo 100 times.

### For the owner to decide
None of these clearly breaks a written rule, but each could hurt a caller. The numbers carry on from
the first review's.

6. **A model is given a jump that's over its limit, and failing on it ends the run.** In Feed, let
   `x` be the tick, with `max_change` 10, `end` 200 and `max_step` 100. Have `sum` answer `failed`
   if `x` has moved by more than 20. It's given 100 on the first try, and the run ends as
   `model_failed` at tick 0, with no `limits`. With `max_step` 20, or if `sum` answers `rejected`,
   it finishes. README.md does say that a step is judged once every model has made it, but a caller
   may well set a limit to protect such a model. Should a failure on an input that's over shorten
   the step?
7. **Only some wrong replies to a loop's wild guess halve the step.** Take the loop of case 1,
   without its event, and vary what `drag` answers when `f` overflows. With `-Infinity`, or an
   `event` of -1, the run finishes in 618 `step` callbacks. If it leaves `f` out, or gives `from` as
   its `event`, the run ends as `bad_reply` at tick 0. README.md says that a "malformed" reply
   halves the step, and doesn't say that these two don't count.
8. **The crawl of case 1 needs no loop.** In Feed, let `x` be the tick, with `end` 200000 and
   `max_step` 100000. Make `sum` a switch that trips once, when `x` is at least 90000. Its input
   holds for the whole step, so it reports that event at `from + 1`. The event is found at the right
   tick, but the run takes 90,003 moments, 360,004 `step` callbacks and 15 seconds. README.md
   doesn't say how a model should place an event that an input causes.
9. **A reply whose call can't be read leaves its model unrestored.** A `failed` with a raw tab in
   its message, or a reply with `"call":2.0`, gets a `bad_request` that names no call. Unless the
   caller works out which reply to send again, the run waits out its timeout and ends as
   `timed_out`, with that model in `unrestored` and any message lost. README.md says that such a
   callback still waits.
10. **A whole number can't be written with a point,** and README.md doesn't say so. `"event":130.0`,
    which is how Python writes a tick that was worked out in floats, ends the run as `bad_reply` at
    its first event. `"report_every":100.0` and `"end":1.0E+6` get `bad_request`. The error says
    why.

## Since these reviews
The owner has decided cases 1, 3, 6, 7, 8 and 10, and case 9's `"call":2.0`. README.md has the
rules.
