// Handles one connection: it feeds each line to the connection's Session, and sends what comes out.
import net
import tasks
import server/listener
import ./protocol { Code, Message, Refusal }
import ./session { Session }

pub const options: listener.Options = listener.Options {
  idle_timeout: 10m,
  shutdown_timeout: 5s,
  files_per_connection: 0,
  memory_per_connection: 4 << 20,
  limits: tasks.Limits { cpu: :per_slice(10s), memory: 512 << 20 },
}

pub fn handle_connection(edit connection: listener.Connection) {
  var session = Session()
  loop {
    connection.mark_idle()
    match protocol.parse(connection.read_line(protocol.max_line_size)) {
      :request(request) => session.handle(request)
      :malformed(refusal) => session.handle_malformed(refusal)
      // The caller may be speaking some other protocol, so nothing more is read.
      :foreign => return connection.send(error_line(:bad_line, "expected JSON with a known type"))
    }

    connection.send(session.take_outbox())
  }
}

fn error_line(code: Code, message: Str) -> Text { Message.error(Refusal { code, message }).line() }

pub fn send_goodbye(socket: net.Conn, reason: listener.EndReason) {
  goodbye = match reason {
    :full => error_line(:full, "the server is full")
    :idle => error_line(:idle, "the connection was silent for too long")
    :draining => error_line(:shutdown, "the server is shutting down")
    :too_long => error_line(:bad_line, "a line may have at most {protocol.max_line_size} bytes")
    :stopped(_) | :closed | :aborted => return
  }

  _ = Net.write(socket, goodbye)
}
