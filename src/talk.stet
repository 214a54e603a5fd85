// Handles one connection: it feeds each line to the connection's Session, and sends what comes out.
import net
import tasks
import server/listener
import ./protocol { Code, Message, Refusal }
import ./reading
import ./session { Session }

const shutdown_poll = 250ms  // A shutdown doesn't wake a connection that has runs.
const shutdown_grace = 3s    // With the poll, this has to fit in options.shutdown_timeout.
const batch_size = 64 << 10
const max_unhandled_input = 32 << 20    // Enough for the replies of every run at the largest sizes.
const never_woken = tasks.Notify.new()  // Connections share nothing, so none wakes another.

pub const options: listener.Options = listener.Options {
  idle_timeout: 10m,
  read_timeout: forever,  // Half a line mustn't drop runs. wait_for_work ends a silent connection.
  // A caller with one thread reads nothing while its model works.
  write_timeout: Duration.from_ms(protocol.max_timeout_ms),
  shutdown_timeout: 5s,
  // So that HTTP gets its bad_line. That closes the connection, so a web page's body is never read.
  http: true,
  files_per_connection: 0,
  memory_per_connection: 4 << 20,
  limits: tasks.Limits { cpu: :per_slice(10s), memory: 512 << 20 },
}

const foreign_message = "expected JSON with a known type"

// A line that closes its connection.
type BadLine = foreign | too_long

fn BadLine.goodbye(self) -> Text {
  error_line(:bad_line, match self {
    :foreign => foreign_message
    :too_long => "a line may have at most {protocol.max_line_size} bytes"
  })
}

pub fn handle_connection(edit connection: listener.Connection) {
  var session = Session()
  loop {
    wait_for_work(edit connection, session)
    heard_until = Clock.monotonic()
    if heard_until >= session.next_check { read_backlog(edit connection) }
    handle_lines(edit connection, edit session) catch BadLine(line) {
      // The caller may be speaking some other protocol, so nothing more is handled.
      send_outbox(edit connection, edit session)
      return connection.send_while_reading(line.goodbye(), max_unhandled_input)
    }

    if listener.is_draining() { session.shut_down(Clock.monotonic(), shutdown_grace) }
    session.expire_calls(heard_until)
    send_outbox(edit connection, edit session)
  }
}

// Waits until there's input, or a callback may be overdue. The connection is only marked idle when
// it has no runs, so that a shutdown waits for their models to be restored.
fn wait_for_work(edit connection: listener.Connection, session: Session) {
  if connection.buffered().has('\n') { return }  // It was read during a send.
  if session.has_runs() {
    _ = wait_for_input(edit connection, min(session.next_check - Clock.monotonic(), shutdown_poll))
  } else {
    connection.mark_idle()
    if not wait_for_input(edit connection, options.idle_timeout) { fail listener.EndReason.idle }
  }
}

// Buffers all that has arrived, since a reply that came in time may be queued behind other runs'.
fn read_backlog(edit connection: listener.Connection) {
  while connection.buffered_size() < max_unhandled_input {
    if net.read_would_block(connection.socket) { return }  // A wait of 0s may not look.

    // If the input has ended, the next wait says so, after its lines have been answered.
    connection.fill_buffer() catch :closed { return }
  }
}

fn wait_for_input(edit connection: listener.Connection, timeout: Duration) -> Bool {
  connection.wait_for_more_input_or(never_woken, timeout, () => false) is :input
}

// Handles the whole lines that have arrived so far, and no later ones, so that busy runs can't put
// off another's timeout.
fn handle_lines(edit connection: listener.Connection, edit session: Session) {
  // A line that can't be read only closes a connection that has no system, and so no run to lose.
  claim if fails BadLine.foreign { not session.has_systems() and not session.has_runs() }

  var unread = connection.buffered_size()
  while connection.buffered()[..unread].find('\n') is some(end) {
    unread -= end + 1
    line = connection.read_line(protocol.max_line_size) catch :too_long { fail BadLine.too_long }
    match reading.parse(line) {
      :request(request) => session.handle(request)
      :malformed(refusal) => session.handle_malformed(refusal)
      // Nobody can tell which callback it was meant for, so it answers none.
      :foreign if session.has_systems() =>
        session.handle_malformed(Refusal { code: :bad_request, message: foreign_message })
      :foreign => fail BadLine.foreign
    }

    if session.outbox.size >= batch_size { send_outbox(edit connection, edit session) }
  }

  if unread > protocol.max_line_size + "\r".size { fail BadLine.too_long }
}

// A caller may be stuck writing replies and not reading, so this reads on while it waits.
fn send_outbox(edit connection: listener.Connection, edit session: Session) {
  if session.outbox.is_empty() { return }
  connection.send_while_reading(session.take_outbox(Clock.monotonic()), max_unhandled_input)
}

fn error_line(code: Code, message: Str) -> Text { Message.error(Refusal { code, message }).line() }

pub fn send_goodbye(socket: net.Conn, reason: listener.EndReason) {
  goodbye = match reason {
    :full => error_line(:full, "the server is full")
    :idle => error_line(:idle, "the connection was silent for too long")
    :draining => error_line(:shutdown, "the server is shutting down")
    :too_long => BadLine.too_long.goodbye()
    :stopped(_) | :closed | :aborted => return
  }

  _ = Net.write(socket, goodbye)
}
