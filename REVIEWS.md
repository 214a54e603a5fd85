# Reviews

## 2027-01-09, at df9b389
**No bug was found.** All of this was tried on the built server, over TCP.

- About 23,000 random runs, up to five to a connection, checked by a caller written from README.md.
  They mixed loops, tolerances, limits, grids, events, rejections, failures, NaN, cancels, shuffled
  replies and ticks up to 2^53 - 1. The caller kept only the three saves that README.md asks for.
- The loops that `registered` lists, for 2,000 random systems.
- About 85 odd lines: the edges of `report_every` and of floats, repeated fields, odd text and deep
  nesting. Lines of exactly 2 MiB, and of a byte more.
- A stranger using another connection's names and numbers, a repeated reply and `open`, a timeout,
  and SIGTERM between two moments.
- Five shapes of 256 models. Also 64 runs of the largest system at once, with a limit on every
  connection and their systems replaced, which took 5 seconds and 270 MB.

### For the owner to decide
None of these breaks a written rule, but each could hurt a caller.

1. **An event that's caused by a loop's wild guess can make a run crawl.** In a loop, `body` has
   `v`, first 30, and a step adds `f × ticks / 1000000`. `drag` has `f`, first -900, and a step sets
   it to `-v × v`. Open it with `end` 200000 and `max_step` 100000, and it finishes with 13 moments
   and 618 `step` callbacks, in 0.1 seconds. Now have `drag` report an event at `from + 1` whenever
   it's given a `v` below 0, as if the car had reversed. The run takes 66,674 moments and 400,262
   callbacks, in 19 seconds at best. No moment has an event, and `v` never falls below 4.6. It tries
   a full step, backs up to one tick, and then tries a full step again. A failure or an overflow on
   such a guess halves the step. Should an event that doesn't recur shrink it too?
2. **A run on a grid that stops early doesn't say where the trouble was.** With `report_every` 1000,
   a loop that couldn't agree on the step from 989 to 990 ended as `no_agreement` with `tick` 0. The
   989 ticks are given up, as NOTES.md says, and only the callbacks show how far the run had got.
3. **A failure's message is lost if it has half of a surrogate pair.** That's how Python's
   `json.dumps` writes a file name that isn't UTF-8, as in
   `{"type":"failed","call":3,"message":"no file caf\udce9.dat"}`. It gets `bad_request`, and the
   run ends as `bad_reply` with `"*": has half of a surrogate pair`. With the raw byte 0xE9, it ends
   as `model_failed` with the model's message.
4. **A limit doesn't see a pulse within one step,** as README.md warns. In Feed (TICKET.md), with
   `x` 1 from tick 120 to 159 and otherwise 0, `max_change` 0.5, `end` 200 and `max_step` 100, the
   run finishes with `q` 0 and no `over` or `limits`. Short steps would give 40.
5. **A caller that writes over 32 MiB without reading can stall,** and README.md doesn't say so. One
   that sent the largest systems and opened runs of them, reading nothing, was blocked after about
   18 runs. Other connections were still served.
