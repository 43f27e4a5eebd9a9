// Handles one connection: it signs the crew in, and then answers each request in order.
import error
import io
import net
import server/auth_throttle
import server/config
import server/listener
import server/slots
import ./commands
import ./protocol { Command }
import ./rejection { Rejection }
import ./surveys { SurveyId }
import ./uploads
import ./waiting

const max_line_size = 8_192

// A reply stays in memory until the crew reads it. Each connection has room for one of this size.
const max_short_reply = 64 << 10
const long_replies = slots.Limit { name: "a crew's long replies", max_per_key: 8 }

pub const options: listener.Options = listener.Options {
  // A token may end as an HTTP request's line does. A web page that posts here can't sign in, so
  // nothing that it sends is run.
  http: true,
  idle_timeout: 5m,
  write_timeout: 5m,
  request_read_timeout: 10m,
  shutdown_timeout: 10s,
  memory_per_connection: 4 * uploads.piece_size,
}

pub fn handle_connection(
  edit connection: listener.Connection,
  tokens: config.Tokens,
  photo_folder: Path,
) {
  claim before commands.run(folder, id, _, _) {
    folder == photo_folder and any auth_throttle.verify_token_text(_, _, _) returned answer {
      answer is :valid(signed_in) and id.crew == signed_in
    }
  }

  claim never uses listener.Connection.send except [send_short, send_long]

  crew = sign_in(edit connection, tokens) else return send_short(edit connection, "ERR auth\n")
  send_short(edit connection, "OK\n")
  loop {
    connection.mark_idle()  // A shutdown doesn't wait for a connection that is between requests.
    reply = respond(edit connection, crew, photo_folder) catch e {
      match e {
        // What follows may be another protocol or a file's bytes, which mustn't run as commands.
        Rejection(:unknown) => return send_short(edit connection, "ERR unknown\n")
        Rejection(reason) => "ERR {reason.name}"
        listener.EndReason(reason) => fail reason
        error.Error(failure) => return give_up(edit connection, "{failure}")
        io.Error(failure) => return give_up(edit connection, "{failure}")
        NoAnswer(_) => return give_up(edit connection, "the server is busy or stopping")
      }
    }

    lines = reply + "\n"
    if lines.size <= max_short_reply {
      send_short(edit connection, lines)
    } else if not send_long(edit connection, crew, lines) {
      return give_up(edit connection, "the crew has too many long replies unread")
    }
  }
}

fn send_short(edit connection: listener.Connection, reply: Str) {
  proved require reply.size <= max_short_reply

  connection.send(reply)
}

// Returns false if the crew has too many on their way. Waiting would keep this one in memory too.
fn send_long(edit connection: listener.Connection, crew: Str, reply: Str) -> Bool {
  slots.try_run(long_replies, crew, () => connection.send(reply)) is not none
}

fn give_up(edit connection: listener.Connection, why: LogLine) {
  Log.line("can't carry out a request: {why}")
  send_short(edit connection, "ERR down\n")
}

// Returns the crew's name.
fn sign_in(edit connection: listener.Connection, tokens: config.Tokens) -> Text? {
  connection.mark_idle()
  token = try protocol.parse_sign_in(connection.read_line(max_line_size))
  match auth_throttle.verify_token_text(connection.socket, token, tokens) {
    :valid(crew) => crew
    :invalid | :try_later => none
  }
}

fn respond(edit connection: listener.Connection, crew: Str, photo_folder: Path) -> Text {
  claim before commands.run(folder, id, command, _) {
    folder == photo_folder and id.crew == crew and any protocol.parse(_) returned request {
      id.name == request.survey_name and command == request.command
    }
  }

  request = protocol.parse(connection.read_line(max_line_size))
  body = connection.read_exact(request.body_size())
  id = SurveyId { crew, name: request.survey_name }
  waiting.with_lock_and_turn(id, request.command, () => {
    reserve_planning_memory(edit connection, id, request.command)
    commands.run(photo_folder, id, request.command, body)
  })
}

fn reserve_planning_memory(edit connection: listener.Connection, id: SurveyId, command: Command) {
  if command is :next(_) | :report | :risk(_) {
    connection.reserve_memory(commands.planning_memory(id))
  }
}

pub fn send_goodbye(socket: net.Conn, reason: listener.EndReason) {
  match reason {
    :full | :draining => _ = Net.write(socket, "ERR down\n")
    :too_long => _ = Net.write(socket, "ERR unknown\n")
    :idle | :stopped(_) | :closed | :aborted => {}
  }
}
