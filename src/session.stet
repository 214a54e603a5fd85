// All that the server knows about one connection. Nothing here waits: requests come in, and the
// messages that they cause collect in `outbox`.
import ./protocol {
  CallNumber, Ended, Message, Name, Opening, Published, Refusal, Registered, Registration, Request,
  Restore, RunName, Save, Step,
}
import ./run { Action, Answer, Run, Settings, Stop }
import ./wiring { Model, System }

const max_systems = 64
const max_runs = 64
const max_message_size = 1000  // This much of a model's failure is repeated when its run ends.

pub type Session {
  systems: Map<Name, Frozen<System>> = Map(),
  runs: Map<Name, OpenRun> = Map(),
  // The callbacks that are waiting for a reply. A number is never used twice on a connection, so a
  // reply can't be taken for that of a later step, or of a later run of the same name.
  calls: Map<Int, Call> = Map(),
  last_call: Int = 0,
  now: MonotonicTime,
  closes_at: MonotonicTime? = none,  // Set once the server is shutting down.
  // No call is due sooner.
  pub readonly next_check: MonotonicTime = MonotonicTime.distant_future(),
  pub readonly outbox: Text = "",
}

// `latest_calls` has the number of each model's latest callback.
data OpenRun { run: Run, timeout: Duration, latest_calls: List<Int> }
data Call { run: Name, model: Size, deadline: MonotonicTime }

pub fn Session.new(now: MonotonicTime) -> Session { Session { now } }

pub fn Session.has_runs(self) -> Bool { not @runs.is_empty() }

pub fn Session.take_outbox(edit self) -> Text { replace(edit @outbox, "") }

fn Session.send(edit self, message: Message) { @outbox.add(message.line()) }

fn Session.open_run(self, name: Str) -> edit OpenRun {
  @runs.get(name) else panic("a run stays open until it has no callbacks")
}

// ## Requests

pub fn Session.handle(edit self, request: Request, now: MonotonicTime) {
  @now = now
  match request {
    :register(registration) => @register(registration)
    :open(opening) => @open(opening)
    :cancel(RunName { run }) => @cancel(run)
    :stepped(reply) =>
      @answer(reply.call, model => :stepped(model.read_outputs(reply.outputs), reply.event))
    :saved(reply) => @answer(reply.call, model => :saved(model.read_outputs(reply.outputs)))
    :restored(reply) => @answer(reply.call, _ => :restored)
    :rejected(reply) => @answer(reply.call, _ => :rejected)
    :failed(reply) => @answer(reply.call, _ => :failed(reply.message.first_bytes(max_message_size)))
  } catch refusal {
    @send(:error(refusal))
  }
}

// A malformed reply still answers its callback, or the run would wait for one that won't come.
pub fn Session.handle_malformed(edit self, refusal: Refusal, now: MonotonicTime) {
  @now = now
  @send(:error(refusal))
  call = @calls.swap_remove(refusal.call else return) else return
  @deliver(call, :malformed(refusal.message.first_bytes(max_message_size)))
}

fn Session.register(edit self, registration: Registration) fails Refusal {
  name = registration.system
  if @systems.size >= max_systems and not @systems.has(name) {
    message = "a connection may register at most {max_systems} systems"
    fail Refusal { code: :over_quota, message, system: name }
  }

  system = System(registration.models, registration.connections) catch problem {
    fail Refusal { code: :bad_system, message: problem.reason, system: name }
  }

  @send(:registered(Registered { system: name, loops: system.loops() }))
  @systems[name] = Frozen.of(system)
}

fn Session.open(edit self, opening: Opening) fails Refusal {
  Opening { run: name, start, end, max_step, max_rounds, .. } = opening
  if @closes_at is not none {
    fail Refusal { code: :shutdown, message: "the server is shutting down", run: name }
  }

  if @runs.has(name) {
    fail Refusal { code: :run_exists, message: "that run is open", run: name }
  }

  if @runs.size >= max_runs {
    message = "a connection may have at most {max_runs} open runs"
    fail Refusal { code: :over_quota, message, run: name }
  }

  system = @systems.get(opening.system)
    else fail Refusal { code: :unknown_system, message: "that system isn't registered", run: name }
  run = Run(system, Settings { start, end, max_step, max_rounds })
  timeout = Duration.from_ms(opening.timeout_ms)
  @runs[name] = OpenRun { timeout, latest_calls: List.filled(system.models.size, 0), run }
  @send(:opened(RunName { run: name }))
  @advance(name)
}

fn Session.cancel(edit self, name: Name) fails Refusal {
  edit open = @runs.get(name)
    else fail Refusal { code: :unknown_run, message: "that run isn't open", run: name }
  open.run.halt(Stop { outcome: :canceled })
  @advance(name)
}

fn Session.answer(edit self, number: Int, read_answer: fn(Model) -> Answer) fails Refusal {
  call = @calls.swap_remove(number)
    else fail Refusal { code: :unknown_call, message: "that call isn't waiting", call: number }
  @deliver(call, read_answer(@open_run(call.run).run.system.models[call.model]))
}

fn Session.deliver(edit self, call: Call, answer: Answer) {
  @open_run(call.run).run.receive(call.model, answer)
  @advance(call.run)
}

// ## Timeouts and shutdown

// Gives up on the callbacks that were due by `heard_until`. Every reply that had arrived by then
// must have been handled.
pub fn Session.expire_calls(edit self, heard_until: MonotonicTime) {
  if heard_until < @next_check { return }
  @now = max(@now, heard_until)
  @next_check = MonotonicTime.distant_future()
  var affected = Set<Name>()
  for _, call in @calls {
    if call.deadline <= heard_until {
      edit open = @runs.get(call.run) else panic("a run stays open until it has no callbacks")
      open.run.give_up_on(call.model)
      affected.add(call.run)
    } else {
      @next_check = min(@next_check, call.deadline)
    }
  }

  @calls.retain((_, call) => call.deadline > heard_until)
  for name in affected { @advance(name) }
}

// Stops every run as a cancel does, and gives the models at most `grace` to be restored.
pub fn Session.shut_down(edit self, now: MonotonicTime, grace: Duration) {
  if @closes_at is not none { return }
  closes_at = now + grace
  @now = now
  @closes_at = closes_at
  @next_check = min(@next_check, closes_at)
  for _, edit call in @calls { call.deadline = min(call.deadline, closes_at) }

  for name in @runs.keys() {
    @open_run(name).run.halt(Stop { outcome: :shutdown })
    @advance(name)
  }
}

// ## What a run sends

// Sends all that a run has to say, until it waits or ends.
fn Session.advance(edit self, name: Name) {
  system = copy @open_run(name).run.system
  while @open_run(name).run.next() is some(action) {
    @send(@message_for(name, system.models, action))
    if action is :end(..) { return @runs.swap_remove(name) }
  }
}

fn Session.message_for(edit self, run: Name, models: [Model], action: Action) -> Message {
  match action {
    :step(model, from, to, values) => {
      inputs = models[model].name_inputs(values)
      :step(Step { call: @new_call(run, model), run, model: models[model].name, from, to, inputs })
    }
    :save(model, tick, initial) =>
      :save(Save { call: @new_call(run, model), run, model: models[model].name, tick, initial })
    :restore(model, tick) =>
      :restore(Restore { call: @new_call(run, model), run, model: models[model].name, tick })
    :abandon(model) => :abandon(CallNumber { call: @open_run(run).latest_calls[model] })
    :publish(tick, outputs, events) => {
      var values = Map<Name, protocol.Values>()
      for i, model in models { values[model.name] = model.name_outputs(outputs[i]) }

      :moment(Published { run, tick, values, events: events.map(model => models[model].name) })
    }
    :end(stop, tick, unrestored) => :ended(Ended {
      run,
      outcome: stop.outcome,
      tick,
      unrestored: unrestored.map(model => models[model].name),
      model: stop.model.map(model => models[model].name),
      message: stop.message,
    })
  }
}

fn Session.new_call(edit self, run: Name, model: Size) -> Int {
  @last_call += 1
  deadline = min(@now + @open_run(run).timeout, @closes_at else MonotonicTime.distant_future())
  @calls[@last_call] = Call { run, model, deadline }
  @next_check = min(@next_check, deadline)
  @open_run(run).latest_calls[model] = @last_call
  @last_call
}
