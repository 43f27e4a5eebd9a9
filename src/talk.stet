// Handles one connection: it signs the crew in, and then answers each request in order.
import error
import net
import server/auth_throttle
import server/config
import server/listener
import ./commands
import ./protocol
import ./rejection { Rejection }
import ./surveys { SurveyId }

const max_line_size = 8_192

pub const options: listener.Options = listener.Options {
  idle_timeout: 5m,
  request_read_timeout: 10m,
  shutdown_timeout: 10s,
}

pub fn handle_connection(edit connection: listener.Connection, tokens: config.Tokens) {
  crew = sign_in(edit connection, tokens) else return connection.send("ERR auth\n")
  connection.send("OK\n")
  loop {
    connection.mark_idle()  // A shutdown doesn't wait for a connection that is between requests.
    line = connection.read_line(max_line_size)
    reply = respond(crew, line) catch e {
      match e {
        // The client may be speaking another protocol, so its later lines mustn't run as commands.
        Rejection(:unknown) => return connection.send("ERR unknown\n")
        Rejection(reason) => "ERR {reason.name}"
        error.Error(failure) => {
          Log.line("can't carry out a request: {failure}")
          return connection.send("ERR down\n")
        }
        NoAnswer(_) => return connection.send("ERR down\n")
      }
    }

    connection.send("{reply}\n")
  }
}

// Returns the crew's name.
fn sign_in(edit connection: listener.Connection, tokens: config.Tokens) -> Text? {
  connection.mark_idle()
  token = try protocol.parse_sign_in(connection.read_line(max_line_size))
  match auth_throttle.verify_token_text(connection.socket, token, tokens) {
    :valid(crew) => crew
    :invalid | :try_later => none
  }
}

fn respond(crew: Str, line: [u8]) -> Text {
  request = protocol.parse(line)
  commands.run(SurveyId { crew, name: request.survey }, request.command)
}

pub fn send_goodbye(socket: net.Conn, reason: listener.EndReason) {
  match reason {
    :full | :draining => _ = Net.write(socket, "ERR down\n")
    :too_long => _ = Net.write(socket, "ERR unknown\n")
    :idle | :stopped(_) | :closed | :aborted => {}
  }
}
