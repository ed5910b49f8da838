// Handles one connection. An edit is confirmed, and seen by others, only once it's on disk.
import error
import net
import server/listener
import server/rules
import ./protocol
import ./queries
import ./refusal { Refusal }
import ./state { database }

const max_line_size = 512 << 10

pub const options: listener.Options = listener.Options {
  idle_timeout: 1h,  // A person may be typing the commands.
  request_read_timeout: 30s,
  shutdown_timeout: 4s,
  files_per_connection: 0,
}

pub fn handle_connection(edit connection: listener.Connection) {
  loop {
    connection.mark_idle()  // A shutdown doesn't wait for a connection that is between requests.
    line = connection.read_line(max_line_size).utf8_lossy()
    if line.is_blank() { continue }

    reply = respond(line) catch e {
      match e {
        // The client may be speaking another protocol, so its later lines mustn't run as commands.
        Refusal(refusal) if refusal.reason is :unknown =>
          return connection.send("{refusal.line()}\n")
        Refusal(refusal) => refusal.line()
        error.Error(failure) => {
          Log.line("can't save an edit: {failure}")
          unsaved_reply(failure)
        }
      }
    }

    connection.send("{reply}\n")
  }
}

fn respond(line: Str) -> Text {
  match protocol.parse(line) {
    :change(steps) => {
      database.change(rules.no_caller(), (state, _) => state.apply(steps))
      "OK"
    }
    :query(query) => queries.run(database.state(), query)
  }
}

fn unsaved_reply(failure: error.Error) -> Text {
  if failure.had_no_effect() { return "ERR unsaved the edit wasn't saved" }
  "ERR unsure the edit may or may not have been saved"
}

pub fn send_goodbye(socket: net.Conn, reason: listener.EndReason) {
  match reason {
    :full => _ = Net.write(socket, "ERR busy the server has no room for this connection\n")
    :too_long => _ = Net.write(socket, "ERR long a line can have {max_line_size} bytes\n")
    :draining | :idle | :stopped(_) | :closed | :aborted => {}
  }
}
