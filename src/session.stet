// All that the server knows about one connection. Nothing here waits: requests come in, and the
// messages that they cause collect in `outbox`.
import ./protocol { Message, Name, Refusal, Registered, Registration, Request }
import ./wiring { System }

const max_systems = 64

pub type Session { systems: Map<Name, Frozen<System>> = Map(), pub readonly outbox: Text = "" }

pub fn Session.new() -> Session { Session {} }

pub fn Session.take_outbox(edit self) -> Text { replace(edit @outbox, "") }

fn Session.send(edit self, message: Message) { @outbox.add(message.line()) }

pub fn Session.handle(edit self, request: Request) {
  match request {
    :register(registration) => @register(registration)
  } catch refusal {
    @refuse(refusal)
  }
}

pub fn Session.refuse(edit self, refusal: Refusal) { @send(:error(refusal)) }

fn Session.register(edit self, registration: Registration) fails Refusal {
  name = registration.system
  if @systems.size >= max_systems and not @systems.has(name) {
    message = "a connection may register at most {max_systems} systems"
    fail Refusal { code: :over_quota, message, system: name }
  }

  system = System(registration.models, registration.connections) catch problem {
    fail Refusal { code: :bad_system, message: problem.reason, system: name }
  }

  @send(:registered(Registered { system: name, loops: system.loops() }))
  @systems[name] = Frozen.of(system)
}
