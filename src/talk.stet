// Handles one connection: it reads each line, parses it, and sends the reply.
import error
import net
import server/listener
import ./access { Role }
import ./booth { Booth }
import ./leader
import ./protocol { Reply }
import ./rejection { Rejection }
import ./saving

const max_login_size = 512
const max_line_size = 32 << 10  // There's room for the longest lists that the limits allow.

// A booth is silent while its taster chews or rests, and so is the leader. Until a client has
// signed in, it only gets the listener's usual minute.
const signed_in_idle_timeout = 2h

pub const options: listener.Options = listener.Options {
  request_read_timeout: 30s,
  shutdown_timeout: 4s,
  files_per_connection: 0,
  memory_per_connection: 2 * max_line_size,
}

pub fn handle_connection(edit connection: listener.Connection, tokens: access.Tokens) {
  connection.mark_idle()  // A shutdown doesn't wait for a connection that is between requests.
  login = connection.read_line(max_login_size)
  role = access.sign_in(connection.socket, login, tokens) catch reason {
    return connection.send("ERR {reason.name}\n")
  }

  connection.send("OK\n")
  connection.idle_timeout = signed_in_idle_timeout
  var station = Booth()
  loop {
    connection.mark_idle()
    line = connection.read_line(max_line_size)
    reply = respond(role, edit station, line) catch e {
      station.abandon_tasting()
      match e {
        // The client may be speaking another protocol, so its later lines mustn't run as commands.
        Rejection(:unknown_command) => return connection.send("ERR unknown_command\n")
        Rejection(reason) => :line("ERR {reason.name}")
        error.Error(failure) => {
          Log.line("can't save a change: {failure}")
          :line(if failure.had_no_effect() { "ERR not_saved" } else { "ERR maybe_saved" })
        }
      }
    }

    match reply {
      :line(text) => connection.send("{text}\n")
      :listing(lines) => connection.send(lines)
    }
  }
}

fn respond(role: Role, edit station: Booth, line: [u8]) -> Reply {
  claim if role is not :leader { leader.respond never called }

  // A booth can only add tastings, and only the leader's DISCARD of a tasting removes it.
  claim before saving.save(change) {
    match change {
      :add_tasting(_, _) => role is :booth
      :open(_, _) | :enroll(_, _) => role is :leader
      :discard(serving) =>
        role is :leader and protocol.parse(line) returned :leader(:discard(serving))
      :close(name) => role is :leader and protocol.parse(line) returned :leader(:close(name))
    }
  }

  match (role, protocol.parse(line)) {
    (:leader, :leader(request)) => leader.respond(request)
    (:booth, :booth(request)) => :line(station.respond(request))
    (:leader, :booth(_)) | (:booth, :leader(_)) => fail Rejection.denied
  }
}

// The listener calls this whenever a connection ends, unless handle_connection returned normally.
pub fn send_goodbye(socket: net.Conn, reason: listener.EndReason) {
  match reason {
    :full => _ = Net.write(socket, "ERR busy\n")
    :too_long => _ = Net.write(socket, "ERR line_too_long\n")
    :draining | :idle | :stopped(_) | :closed | :aborted => {}
  }
}
