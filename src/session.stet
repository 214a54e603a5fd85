// All that the server knows about one connection. Nothing here waits: requests come in, and the
// messages that they cause collect in `outbox`.
import ./protocol {
  CallNumber, Ended, LimitCost, Message, Name, Opening, Published, Refusal, Registered,
  Registration, Request, Restore, RunName, Save, Step,
}
import ./run { Action, Answer, Cost, Run, Settings, Stop }
import ./wiring { Model, System }

const max_systems = 64
const max_runs = 64
const max_message_size = 1000  // This much of a model's failure is repeated when its run ends.

pub type Session {
  systems: Map<Name, Frozen<System>> = Map(),
  runs: Map<Name, OpenRun> = Map(),
  // The callbacks that are waiting for a reply. A number is never used twice on a connection, so a
  // reply can't be taken for that of a later step, or of a later run of the same name.
  calls: Map<Int, Call> = Map(),
  last_call: Int = 0,
  last_sent: Int = 0,                // The callbacks with later numbers are still in the outbox.
  closes_at: MonotonicTime? = none,  // Set once the server is shutting down.
  // No call is due sooner.
  pub readonly next_check: MonotonicTime = MonotonicTime.distant_future(),
  pub readonly outbox: Text = "",
}
  // A run needs a system, and a connection that has had one always will.
  claim @runs.is_empty() or not @systems.is_empty()
  claim every method { (old @systems).is_empty() or not @systems.is_empty() }

  // A waiting number is the latest callback of a model in an open run, which is waiting for it too.
  claim every number, call in @calls {
    number <= @last_call and @runs.get(call.run) is some(open) and open.awaits(call.model, number)
  }

  // A model that has a callback can be answered by that number.
  claim every name, open in @runs {
    open.latest_calls.size == open.run.members.size and every model, member in open.run.members {
      if member.is_called() {
        @calls.get(open.latest_calls[model]) is some(call)
          and call.run == name
          and call.model == model
      }
    }
  }

  // A number that's late stays late, so it's never given to another callback.
  claim every method {
    @last_call >= old @last_call and every number: Int {
      if (old self).is_late(number) { @is_late(number) }
    }
  }

  // A waiting number never passes to another run or model.
  claim every method {
    every number, call in @calls {
      number > old @last_call
        or ((old @calls).get(number) is some(was)
          and was.run == call.run
          and was.model == call.model)
    }
  }

  // A callback isn't due while it's still in the outbox, unless a shutdown has run out of time.
  claim @last_sent <= @last_call and every number, call in @calls {
    number <= @last_sent
      or @closes_at is not none
      or call.deadline == MonotonicTime.distant_future()
  }

  // No callback is due before the next check.
  claim every _, call in @calls { @next_check <= call.deadline }

  // An open run always has a callback out. The exceptions are steps that `advance` completes.
  claim every method except [deliver, give_up_on, next_message] {
    every name: Name {
      if @is_stalled(name) { (old self).is_stalled(name) }
    }
  }

spec fn Session.is_stalled(self, name: Name) -> Bool {
  @runs.get(name) is some(open) and not open.run.is_waiting()
}

// Whether a run and its callbacks are just as they were.
spec fn Session.leaves_alone(self, was: Session, name: Name) -> Bool {
  identical(@runs.get(name), was.runs.get(name))
    and every number, call in was.calls { call.run != name or @calls.get(number) == call }
}

// The run that a request is about.
spec fn Session.subject(self, request: Request) -> Name? {
  match request {
    :open(Opening { run, .. }) | :cancel(RunName { run }) => run
    else => @calls.get(try request.call())?.run
  }
}

// Whether a number has been used, and its callback has since been abandoned, answered or timed out.
spec fn Session.is_late(self, number: Int) -> Bool {
  call = @calls.get(number) else return number <= @last_call
  @runs.get(call.run) is some(open)
    and open.run.members.get(call.model) is some(member)
    and member.state is :abandoned
}

// `latest_calls` has the number of each model's latest callback.
data OpenRun { run: Run, timeout: Duration, latest_calls: List<Int> }
data Call { run: Name, model: Size, deadline: MonotonicTime = MonotonicTime.distant_future() }

spec fn OpenRun.awaits(self, model: Int, number: Int) -> Bool {
  @latest_calls.get(model) == number
    and @run.members.get(model) is some(member)
    and member.is_called()
}

pub fn Session.new() -> Session {
  claim result.runs.is_empty()

  Session {}
}

pub fn Session.has_systems(self) -> Bool { not @systems.is_empty() }

pub fn Session.has_runs(self) -> Bool { not @runs.is_empty() }

// Returns the messages to send, which has to be done at once.
pub fn Session.take_outbox(edit self, now: MonotonicTime) -> Text {
  claim result == old @outbox and @outbox.is_empty() and @last_sent == @last_call

  // **Deadlines.** A model has its run's whole timeout from now, or what's left of a shutdown.
  claim every number, call in @calls {
    if number > old @last_sent {
      call.deadline
        == min(now + @runs[call.run].timeout, @closes_at else MonotonicTime.distant_future())
    } else {
      (old @calls).get(number) == call
    }
  }

  closes_at = @closes_at else MonotonicTime.distant_future()
  while @last_sent < @last_call {
    invariant every number: Int {
      @calls.get(number)
        == if old @last_sent < number <= @last_sent {
          (old @calls).get(number)
            .map(call => Call { ..call, deadline: min(now + @runs[call.run].timeout, closes_at) })
        } else {
          (old @calls).get(number)
        }
    }

    @last_sent += 1
    edit call = @calls.get(@last_sent) else continue  // It may have been answered unseen.
    call.deadline = min(now + @runs[call.run].timeout, closes_at)
    @next_check = min(@next_check, call.deadline)
  }

  replace(edit @outbox, "")
}

fn Session.send(edit self, message: Message) { @outbox.add(message.line()) }

// ## Requests

pub fn Session.handle(edit self, request: Request) {
  // A reply only reaches a run through `deliver`, once, and by its own number.
  claim before Session.deliver(_, number, _) { request.call() == number }
  claim Session.deliver.calls.size <= 1
  claim if request.call() is some(number) and (old @calls).has(number) { Session.deliver called }
  claim never uses Run.receive except [Session.deliver]

  // The run is told what the reply said.
  claim before Session.deliver(_, _, answer) { is_answer_in(request, answer) }

  // **Canceling.** A canceled run has ended, or is stopping.
  claim if request is :cancel(RunName { run }) and @runs.get(run) is some(open) {
    open.run.stop is not none
  }

  // **Other runs.** A request changes no run but its own.
  claim every name: Name {
    (old self).subject(request) == name or @leaves_alone(old self, name)
  }

  // A reply that's repeated, or comes after its timeout, changes no run.
  claim if request.call() is some(number) and not (old @calls).has(number) {
    identical(@runs, old @runs) and identical(@calls, old @calls)
  }

  match request {
    :register(registration) => @register(registration)
    :open(opening) => @open(opening)
    :cancel(RunName { run }) => @cancel(run)
    :stepped(reply) =>
      @answer(reply.call, model => :stepped(model.read_outputs(reply.outputs), reply.event))
    :saved(reply) => @answer(reply.call, model => :saved(model.read_outputs(reply.outputs)))
    :restored(reply) => @answer(reply.call, _ => :restored)
    :rejected(reply) => @answer(reply.call, _ => :rejected)
    :failed(reply) => @answer(reply.call, _ => :failed(reply.message.first_bytes(max_message_size)))
  } catch refusal {
    @send(:error(refusal))
  }
}

// Whether an answer has a reply's kind and event. It leaves out the signals' values.
spec fn is_answer_in(request: Request, answer: Answer) -> Bool {
  match (request, answer) {
    (:stepped(reply), :stepped(_, event)) => event == reply.event
    (:saved(_), :saved(_)) | (:restored(_), :restored) | (:rejected(_), :rejected) => true
    (:failed(_), :failed(_)) => true
    else => false
  }
}

// A malformed reply still answers its callback, or the run would wait for one that won't come.
pub fn Session.handle_malformed(edit self, refusal: Refusal) {
  claim before Session.deliver(_, number, answer) {
    refusal.call == number and answer is :malformed(_)
  }

  claim if refusal.call is some(number) and (old @calls).has(number) { Session.deliver called }
  claim never uses Run.receive except [Session.deliver]
  claim every name: Name {
    (refusal.call is some(number) and (old @calls).get(number)?.run == name)
      or @leaves_alone(old self, name)
  }

  if refusal.call is some(number) and @calls.has(number) {
    @take_reply(number, :malformed(refusal.message.first_bytes(max_message_size)), refusal)
  } else {
    @send(:error(refusal))
  }
}

fn Session.register(edit self, registration: Registration) fails Refusal {
  name = registration.system
  if @systems.size >= max_systems and not @systems.has(name) {
    message = "a connection may register at most {max_systems} systems"
    fail Refusal { code: :over_quota, message, system: name }
  }

  system = System(registration.models, registration.connections) catch problem {
    fail Refusal { code: :bad_system, message: problem.reason, system: name }
  }

  @send(:registered(Registered { system: name, loops: system.loops() }))
  @systems[name] = Frozen.of(system)
}

fn Session.open(edit self, opening: Opening) fails Refusal {
  Opening { run: name, start, end, max_step, min_step, report_every, max_rounds, .. } = opening
  if @closes_at is not none {
    fail Refusal { code: :shutdown, message: "the server is shutting down", run: name }
  }

  if @runs.has(name) {
    fail Refusal { code: :run_exists, message: "that run is open", run: name }
  }

  if @runs.size >= max_runs {
    message = "a connection may have at most {max_runs} open runs"
    fail Refusal { code: :over_quota, message, run: name }
  }

  system = @systems.get(opening.system)
    else fail Refusal { code: :unknown_system, message: "that system isn't registered", run: name }
  run = Run(system, Settings { start, end, max_step, min_step, report_every, max_rounds })
  timeout = Duration.from_ms(opening.timeout_ms)
  @runs[name] = OpenRun { timeout, latest_calls: List.filled(system.models.size, 0), run }
  @send(:opened(RunName { run: name }))
  @advance(name)
}

fn Session.cancel(edit self, name: Name) fails Refusal {
  edit open = @runs.get(name)
    else fail Refusal { code: :unknown_run, message: "that run isn't open", run: name }
  open.run.halt(Stop { outcome: :canceled })
  @advance(name)
}

inline fn Session.answer(edit self, number: Int, read_answer: fn(Model) -> Answer) fails Refusal {
  call = @calls.get(number)
    else fail Refusal { code: :unknown_call, message: "that call isn't waiting", call: number }
  @take_reply(number, read_answer(@runs[call.run].run.system.models[call.model]), none)
}

// Gives an answer to its run, and then sends at most one error, and what the run has to say. A
// malformed reply always gets its own `refusal`. Any problem that the run reports with such a reply
// is only the start of the same message.
fn Session.take_reply(edit self, number: Int, answer: Answer, refusal: Refusal?) {
  proved require @calls.get(number) is some(call)
    and answer.fits(@runs[call.run].run.system.models[call.model].outputs.size)

  Delivery { run, problem } = @deliver(number, answer)
  reported = problem.map(message => Refusal { code: :bad_request, message, call: number })
  if (refusal else reported) is some(error) { @send(:error(error)) }
  @advance(run)
}

// The run that was given an answer, and any problem with it that the caller has to be told of.
data Delivery { run: Name, problem: Text? }

// Gives an answer to the model that was called by this number.
fn Session.deliver(edit self, number: Int, answer: Answer) -> Delivery {
  proved require @calls.get(number) is some(call)
    and answer.fits(@runs[call.run].run.system.models[call.model].outputs.size)

  claim result.run == (old @calls)[number].run and @runs.has(result.run)
  claim not @calls.has(number)
  claim Run.receive.calls.size == 1
  claim before Run.receive(_, model, given) {
    model == (old @calls)[number].model and identical(given, answer)
  }

  // **Late replies.** Whatever a late reply says, it frees its model and changes nothing else.
  claim if (old self).is_late(number) {
    @runs[result.run].run.has_only_freed((old @runs)[result.run].run, (old @calls)[number].model)
  }

  claim identical(self, Session { ..old self, runs: @runs, calls: @calls })
  claim every name: Name { name == result.run or @leaves_alone(old self, name) }

  call = @calls.swap_remove(number) else panic("the call is waiting")
  problem = @runs[call.run].run.receive(call.model, answer)
  Delivery { run: call.run, problem }
}

// ## Timeouts and shutdown

// Gives up on the callbacks that were due by `heard_until`. Every reply that had arrived by then
// must have been handled.
pub fn Session.expire_calls(edit self, heard_until: MonotonicTime) {
  // **Timeouts.** Exactly the overdue callbacks are given up, and a run that has none isn't
  // touched.
  claim every number, call in old @calls { @calls.has(number) == (call.deadline > heard_until) }
  claim every name: Name {
    (old self).is_overdue(name, heard_until) or @leaves_alone(old self, name)
  }

  if heard_until < @next_check { return }
  overdue = @calls.keys().filter(number => @calls[number].deadline <= heard_until)
  var affected = Set<Name>()
  for done, number in overdue {
    invariant every other: Int {
      @calls.get(other) == if overdue[..done].has(other) { none } else { (old @calls).get(other) }
    }

    invariant every name: Name { affected.has(name) or @leaves_alone(old self, name) }
    invariant every name in affected { (old self).is_overdue(name, heard_until) }

    affected.add(@give_up_on(number))
  }

  @next_check = earliest_deadline(@calls)
  for name in affected {
    invariant @last_call >= old @last_call
    invariant every number, call in old @calls {
      @calls.has(number) == (call.deadline > heard_until)
    }

    invariant every other: Name { affected.has(other) or @leaves_alone(old self, other) }
    invariant every other: Name {
      if @is_stalled(other) { _rest.has(other) or (old self).is_stalled(other) }
    }

    @advance(name)
  }
}

fn earliest_deadline(calls: Map<Int, Call>) -> MonotonicTime {
  claim every _, call in calls { result <= call.deadline }

  var earliest = MonotonicTime.distant_future()
  for _, call in calls { earliest = min(earliest, call.deadline) }

  earliest
}

spec fn Session.is_overdue(self, name: Name, now: MonotonicTime) -> Bool {
  any _, call in @calls { call.run == name and call.deadline <= now }
}

// Stops waiting for a callback, and returns the name of its run.
fn Session.give_up_on(edit self, number: Int) -> Name {
  claim (old @calls).get(number)?.run == result
  claim every other: Int {
    @calls.get(other) == if other == number { none } else { (old @calls).get(other) }
  }

  claim every name: Name {
    name == result or identical(@runs.get(name), (old @runs).get(name))
  }

  call = @calls.swap_remove(number) else panic("the call is waiting")
  @runs[call.run].run.give_up_on(call.model)
  call.run
}

// Stops every run as a cancel does, and gives the models at most `grace` to be restored.
pub fn Session.shut_down(edit self, now: MonotonicTime, grace: Duration) {
  if @closes_at is not none { return }
  closes_at = now + grace
  @closes_at = closes_at
  @next_check = min(@next_check, closes_at)
  for _, edit call in @calls { call.deadline = min(call.deadline, closes_at) }

  for name in @runs.keys() {
    @runs[name].run.halt(Stop { outcome: :shutdown })
    @advance(name)
  }
}

// ## What a run sends

// Sends all that a run has to say, until it waits or ends.
fn Session.advance(edit self, name: Name) {
  claim not @is_stalled(name)
  claim every number, _ in old @calls { @calls.has(number) }
  claim after Session.next_message(_, _) returned some(message) {
    Session.send(message: message) called
  }

  claim if @runs.get(name) is some(open) and (old @runs)[name].run.stop is not none {
    open.run.stop is not none
  }

  claim every other: Name { other == name or @leaves_alone(old self, other) }

  while @next_message(name) is some(message) {
    @send(message)
    if message is :ended(_) { return }
  }
}

// Gives each callback a new number, and forgets a run when it ends.
fn Session.next_message(edit self, name: Name) -> Message? {
  // **Abandoning.** A number is late from when the caller is told that it's abandoned.
  claim if result is some(:abandon(CallNumber { call })) { @calls.has(call) and @is_late(call) }

  // **Numbering.** A callback has a new number, which leads back to the run and model that it
  // names.
  claim if result?.callback() is some((number, run, model)) {
    number > old @last_call
      and run == name
      and @calls.get(number) is some(call)
      and call.run == name
      and @runs[name].run.system.models[call.model].name == model
  }

  claim if result is none | some(:ended(_)) { not @is_stalled(name) }
  claim @runs.has(name) == (result is not some(:ended(_)))
  claim if @runs.get(name) is some(open) and (old @runs)[name].run.stop is not none {
    open.run.stop is not none
  }

  claim every other: Name { other == name or @leaves_alone(old self, other) }

  // The message reports what the run has just asked for, and only a pass is skipped.
  claim before Run.next(_) {
    Run.next never called or last Run.next returned some(:pass(_))
  }

  claim (result is none) == (last Run.next returned none)
  claim if result is some(message) {
    last Run.next returned some(action)
      and reports(message, action, name, (old @runs)[name].run.system.models)
  }

  edit open = @runs[name]
  action = try next_to_send(edit open.run)
  if action is :step(model, ..) | :save(model, ..) | :restore(model, _) {
    @last_call += 1
    @calls[@last_call] = Call { run: name, model }
    open.latest_calls[model] = @last_call
  }

  message = message_for(name, open.run.system, open.latest_calls, action)
  if action is :end(..) { @runs.swap_remove(name) }
  message
}

// Carries on past a step that has no moment.
fn next_to_send(edit run: Run) -> Action? {
  loop {
    invariant identical(run.system, old run.system)
      and (old run.stop is none or run.stop == old run.stop)
    invariant run.members.size == old run.members.size and every i, member in run.members {
      member.state == old run.members[i].state
        or (old run.members[i].state is :saved and member.state is :idle)
    }

    action = try run.next()
    if action is not :pass(_) { return action }
  }
}

fn message_for(run: Name, system: System, calls: [Int], action: Action) -> Message {
  proved require action is not :pass(_)

  claim reports(result, action, run, system.models)

  models = system.models
  match action {
    :step(model, from, to, values) => {
      inputs = models[model].name_inputs(values)
      :step(Step { call: calls[model], run, model: models[model].name, from, to, inputs })
    }
    :save(model, tick, initial) =>
      :save(Save { call: calls[model], run, model: models[model].name, tick, initial })
    :restore(model, tick) =>
      :restore(Restore { call: calls[model], run, model: models[model].name, tick })
    :abandon(model) => :abandon(CallNumber { call: calls[model] })
    :publish(tick, outputs, events, over) => {
      var values = Map<Name, protocol.Values>()
      for i, model in models { values[model.name] = model.name_outputs(outputs[i]) }

      :moment(Published {
        run,
        tick,
        values,
        events: events.map(model => models[model].name),
        over: over.map(limit => system.name_limit(limit)),
      })
    }
    :pass(_) => panic("that has no message")
    :end(stop, tick, unrestored, costs) => :ended(Ended {
      run,
      outcome: stop.outcome,
      tick,
      unrestored: unrestored.map(model => models[model].name),
      model: stop.model.map(model => models[model].name),
      message: stop.message,
      limits: name_costs(system, costs),
    })
  }
}

// Leaves out the limits that cost nothing.
fn name_costs(system: System, costs: [Cost]) -> List<LimitCost> {
  var named = List<LimitCost>()
  for limit, Cost { retries, over } in costs {
    if retries > 0 or over > 0 {
      named.push(LimitCost { to: system.name_limit(limit), retries, over })
    }
  }

  named
}

// Whether a message has an action's ticks, models and outcome. It leaves out the signals' values.
spec fn reports(message: Message, action: Action, run: Name, models: [Model]) -> Bool {
  match (action, message) {
    (:step(model, from, to, _), :step(step)) => step.run == run
      and models.get(model)?.name == step.model
      and step.from == from
      and step.to == to
    (:save(model, tick, initial), :save(save)) => save.run == run
      and models.get(model)?.name == save.model
      and save.tick == tick
      and save.initial == initial
    (:restore(model, tick), :restore(restore)) =>
      restore.run == run and models.get(model)?.name == restore.model and restore.tick == tick
    (:abandon(_), :abandon(_)) => true
    (:publish(tick, _, events, _), :moment(moment)) =>
      moment.run == run and moment.tick == tick and are_names_of(moment.events, events, models)
    (:end(stop, tick, unrestored, _), :ended(ended)) => ended.run == run
      and ended.outcome == stop.outcome
      and ended.tick == tick
      and ended.model == if stop.model is some(model) { models.get(model)?.name } else { none }
      and are_names_of(ended.unrestored, unrestored, models)
    else => false
  }
}

spec fn are_names_of(names: [Name], positions: [Size], models: [Model]) -> Bool {
  names.size == positions.size and every i, name in names { models.get(positions[i])?.name == name }
}
